// The photos whose refused moves are being undone. A move's albums are restored one at a time, so
// after a failure the half that's left could pass for a clear request of its own.
import io
import json { Json }
import ./layout
import ./records

pub data Undoing { photos: Set<Text> = Set() }

pub Undoing is Json { is_saved = true }

// Returns none if the file is damaged.
pub fn load(top: io.Folder) -> Undoing? {
  records.load(top, layout.undoing_record, blank: Undoing {})
}

pub fn Undoing.save(self, top: io.Folder) {
  records.save(top, layout.undoing_record, self, blank: Undoing {})
}
