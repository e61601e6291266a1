// The library of a campaign that's about to end.
import server/scenarios { HostProcess, wait }
import ../runs { Mode, run_once }
import ../scenes { Sample }
import ../staff { album, note, text_of }

pub const album_list = "Beaches = beach\nSummer = summer\nSummer 2 = summer\n"

const sample = Sample {
  files: [
    ("L/albums.txt", album_list),
    ("L/photos/bay.jpg", "bay pixels"),
    ("L/photos/bay.jpg.txt", "tags: beach, summer\n"),
    ("L/photos/cove.jpg", "cove pixels"),
    ("L/photos/cove.jpg.txt", "tags: beach, summer\n"),
  ],
}

pub data Scene { mode: Mode, watcher: HostProcess? }

// Lets the library settle, and returns what was logged meanwhile.
pub fn Scene.settle(self, has_problems: Bool = false) -> Text {
  log = if @watcher is some(watcher) {
    before = watcher.stderr()
    wait(12s)
    Text(watcher.stderr().trim_prefix(before))
  } else {
    result = run_once()
    expect result.exit_code == if has_problems { 1 } else { 0 }
    result.stderr
  }

  expect staff.exists("problems.txt") == has_problems
  log
}

// Runs a scene in each mode, or in `only` one, once both Summer albums have a note and a set-aside
// folder. It mustn't change any tag file, or anything of Summer 2's.
pub fn during_campaign(only: Mode? = none, scene: fn(Scene)) {
  mode = only else each(Mode.all)
  sample.before_first_run(() => {
    watcher = mode.start()
    for name in ["Summer", "Summer 2"] {
      staff.make_folder("albums/{name}/best/old")
      staff.move("albums/{name}/bay.jpg", "albums/{name}/best/old/bay.jpg")
    }

    mode.settle()
    other_note = note("Summer 2")
    scene(Scene { mode, watcher })
    expect_whole("Summer 2")
    expect note("Summer 2") == other_note and sample.changed_files().is_empty()
  })
}

pub fn take_out_summer(added_lines: Str = "") {
  staff.write("albums.txt", "{album_list.replace("Summer = summer\n", "")}{added_lines}")
}

pub fn put_summer_back() { staff.write("albums.txt", album_list) }

pub fn expect_whole(name: Str) {
  expect album(name) == "bay.jpg cove.jpg"
  expect note(name).contains("The link to bay.jpg was moved into a folder")
  expect album("{name}.set-aside/best/old") == "bay.jpg"
}

// Nothing at all is left of Summer, even under a hidden name. A power cut may bring back the draft
// of another album's ledger.
pub fn expect_summer_gone() {
  expect not text_of("albums/.ledger-draft").contains(`"Summer"`)
  expect staff.names_in("albums").filter(name => name != ".ledger-draft")
    == ["Beaches", "Summer 2", "Summer 2.note.txt", "Summer 2.set-aside"]
}
