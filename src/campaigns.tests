// The library of a campaign that's about to end, for scenes that run the real main.
import server/scenarios { wait }
import ./main as program
import ./staff { Mode, album, note, text_of }

pub const album_list = "Beaches = beach\nSummer = summer\nSummer 2 = summer\n"

const files: [(Str, [u8])] = [
  ("L/albums.txt", album_list),
  ("L/photos/bay.jpg", "bay pixels"),
  ("L/photos/bay.jpg.txt", "tags: beach, summer\n"),
  ("L/photos/cove.jpg", "cove pixels"),
  ("L/photos/cove.jpg.txt", "tags: beach, summer\n"),
]

// Runs a scene once both Summer albums have a note and a set-aside folder. It mustn't change any
// tag file, or anything of Summer 2's.
pub fn in_mode(mode: Mode, scene: fn()) {
  scenarios.run(program.main, autostart: false, settings: ["TZ=UTC"], files: files, () => {
    _watcher = mode.start()
    for name in ["Summer", "Summer 2"] {
      staff.make_folder("albums/{name}/best/old")
      staff.move("albums/{name}/bay.jpg", "albums/{name}/best/old/bay.jpg")
    }

    mode.settle()
    other_note = note("Summer 2")
    scene()
    expect_whole("Summer 2")
    expect note("Summer 2") == other_note and staff.changed_files(files).is_empty()
  })
}

pub fn take_out_summer(added_lines: Str = "") {
  staff.write("albums.txt", "{album_list.replace("Summer = summer\n", "")}{added_lines}")
}

pub fn put_summer_back() { staff.write("albums.txt", album_list) }

pub fn expect_whole(name: Str) {
  expect album(name) == "bay.jpg cove.jpg"
  expect note(name).contains("The link to bay.jpg was moved into a folder")
  expect album("{name}.set-aside/best/old") == "bay.jpg"
}
