// Reads and saves the watcher's small records, which are JSON files that layout.stet lists. Each is
// only there while it has something to say, so a missing one reads as `blank`.
import io
import json { Json }

// Returns none if the file is damaged.
pub fn load<T: Json + Owned>(top: io.Folder, path: Str, take blank: T) -> T? {
  text = top.read(path) catch io.Error { reason: :missing, .. } { return blank }
  json.decode<T>(text) catch _ { return none }
}

pub fn save<T: Json + Equal>(top: io.Folder, path: Str, record: T, blank: T) {
  if record == blank { top.remove(path) } else { top.save(path, json.encode(record)) }
}
