// A library in which one album is part of another, for scenes that run the real main.
import server/scenarios
import ../../main as program
import ../runs { Mode }
import ../staff { album }

const files: [(Str, [u8])] = [
  ("L/albums.txt", "Beaches = beach\nBeaches for print = beach and print\nForts = fort\n"),
  ("L/photos/bay.jpg", "bay pixels"),
  ("L/photos/bay.jpg.txt", "tags: beach, print\n"),
  ("L/photos/cove.jpg", "cove pixels"),
  ("L/photos/cove.jpg.txt", "tags: beach, print\n"),
  ("L/photos/fort.jpg", "fort pixels"),
  ("L/photos/fort.jpg.txt", "tags: fort\n"),
]

// Runs a scene once the library has settled.
pub fn in_mode(mode: Mode, scene: fn()) {
  scenarios.run(program.main, autostart: false, settings: ["TZ=UTC"], files: files, () => {
    _watcher = mode.start()
    scene()
  })
}

pub fn in_each_mode(scene: fn(Mode)) {
  mode = each(Mode.all)
  in_mode(mode, () => scene(mode))
}

// The photos and tag files that aren't as they were at the start.
pub fn changed_files() -> List<Text> { staff.changed_files(files) }

pub fn expect_all_as_at_first() {
  expect changed_files() == []
  expect album("Beaches") == "bay.jpg cove.jpg"
  expect album("Beaches for print") == "bay.jpg cove.jpg"
  expect album("Forts") == "fort.jpg"
}
