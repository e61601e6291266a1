// A library of beaches and forts, for scenes that run the real main.
import server/scenarios
import ../../main as program
import ../runs { Mode }
import ../staff

const files: [(Str, [u8])] = [
  ("L/albums.txt", "Beaches = beach\nForts = fort\n"),
  ("L/photos/bay.jpg", "bay pixels"),
  ("L/photos/bay.jpg.txt", "tags: beach, print\n"),
  ("L/photos/cove.jpg", "cove pixels"),
  ("L/photos/cove.jpg.txt", "tags: beach, print\n"),
  ("L/photos/crowd.jpg", "crowd pixels"),
  ("L/photos/crowd.jpg.txt", "tags: beach, people\n"),
  ("L/photos/fort.jpg", "fort pixels"),
  ("L/photos/fort.jpg.txt", "tags: fort\n"),
  ("L/photos/reef.jpg", "reef pixels"),
  ("L/photos/reef.jpg.txt", "tags: beach, print\n"),
]

pub const all_beaches = "bay.jpg cove.jpg crowd.jpg reef.jpg"

// Runs a scene once the library has settled.
pub fn in_mode(mode: Mode, scene: fn()) {
  scenarios.run(program.main, autostart: false, settings: ["TZ=UTC"], files: files, () => {
    _watcher = mode.start()
    scene()
  })
}

pub fn in_each_mode(scene: fn(Mode)) {
  mode = each(Mode.all)
  in_mode(mode, () => scene(mode))
}

// The photos and tag files that aren't as they were at the start.
pub fn changed_files() -> List<Text> { staff.changed_files(files) }
