// The photos whose refused moves are being undone. A move's albums are restored one at a time, so
// after a failure the half that's left could pass for a clear request of its own.
import io
import json { Json }
import ./layout

pub const path = "{layout.albums}/.undoing"

pub data Undoing { photos: Set<Text> = Set() }

pub Undoing is Json { is_saved = true }

// Returns none if the file is damaged.
pub fn load(top: io.Folder) -> Undoing? {
  text = top.read(path) catch io.Error { reason: :missing, .. } { return Undoing {} }
  json.decode<Undoing>(text) catch _ { return none }
}

// The file is only there while it has something to say.
pub fn Undoing.save(self, top: io.Folder) {
  if @photos.is_empty() { top.remove(path) } else { top.save(path, json.encode(self)) }
}
