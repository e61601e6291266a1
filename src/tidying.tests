// The staff tidy up folders, both while the real main is watching and between runs with --once.
import server/scenarios { start_command, wait }
import ./main as program
import ./staff { album, note, text_of }

const files: [(Str, [u8])] = [
  ("L/albums.txt", "Beaches = beach\nForts = fort\n"),
  ("L/photos/new/bay.jpg", "bay pixels"),
  ("L/photos/new/bay.jpg.txt", "tags: beach, print\n"),
  ("L/photos/new/cove.jpg", "cove pixels"),
  ("L/photos/new/cove.jpg.txt", "tags: beach, print\n"),
  ("L/photos/new/reef.jpg", "reef pixels"),
  ("L/photos/new/reef.jpg.txt", "tags: beach, print\n"),
  ("L/photos/fort.jpg", "fort pixels"),
  ("L/photos/fort.jpg.txt", "tags: fort\n"),
]

const all_beaches = "bay.jpg>new/bay.jpg cove.jpg>new/cove.jpg reef.jpg>new/reef.jpg"

type Mode = watching | once

fn Mode.settle(self) {
  if self is :watching { wait(12s) } else { staff.sync() }
}

// Runs a scene in a settled library, once in each mode.
fn in_each_mode(scene: fn(Mode)) {
  mode = each(Mode.all)
  scenarios.run(program.main, autostart: false, settings: ["TZ=UTC"], files: files, () => {
    _watcher = if mode is :watching { some(start_command("L")) } else { none }
    mode.settle()
    scene(mode)
  })
}

// The photos and tag files that aren't as they were at the start, now that new/ is called `folder`.
fn changed_files(folder: Str = "new") -> List<Text> {
  files.filter_map(((path, text)) => {
    now = (try path.strip_prefix("L/photos/")).replace("new/", "{folder}/")
    if text_of("photos/{now}").bytes == text { none } else { now }
  })
}

// Moves a link within Beaches, to a path whose folders may be new.
fn drag(name: Str, to: Str) {
  (folder, _) = to.cut_last('/')
  staff.make_folder("albums/Beaches/{folder}")
  staff.move("albums/Beaches/{name}", "albums/Beaches/{to}")
}

fn put_back(photo: Str) -> Text {
  "The link to {photo} was moved into a folder, so it has been put back. Its tags weren't changed."
}

test "links that are sorted into a folder come back, and the note names them" with scenarios {
  in_each_mode(mode => {
    names = ["bay.jpg", "cove.jpg", "reef.jpg"]
    moved = each(2, 3)
    for name in names[..moved] { drag(name, "best/{name}") }
    mode.settle()
    expect changed_files().is_empty() and album("Beaches") == all_beaches
    expect staff.exists("albums/Beaches.set-aside/best/bay.jpg")
    for at, name in names {
      expect note("Beaches").contains(put_back("new/{name}")) == (at < moved)
    }

    expect not note("Beaches").contains("deleting")
  })
}

test "a link that's renamed into a deep folder comes back, and a removal beside it counts"
    with scenarios {
  in_each_mode(mode => {
    drag("bay.jpg", "best/print/cover.jpg")
    staff.remove("albums/Beaches/cove.jpg")
    mode.settle()
    expect changed_files() == ["new/cove.jpg.txt"]
    expect text_of("photos/new/cove.jpg.txt") == "tags: print\n"
    expect album("Beaches") == "bay.jpg>new/bay.jpg reef.jpg>new/reef.jpg"
  })
}

test "a link in a folder adds no tag" with scenarios {
  in_each_mode(mode => {
    staff.make_folder("albums/Beaches/best")
    staff.make_link("albums/Beaches/best/fort.jpg", "/here/L/photos/fort.jpg")
    mode.settle()
    expect changed_files().is_empty() and album("Beaches") == all_beaches
    expect staff.exists("albums/Beaches.set-aside/best/fort.jpg")
    expect not note("Beaches").contains("put back")
  })
}

test "a link that's moved into a hidden folder has been removed" with scenarios {
  in_each_mode(mode => {
    drag("bay.jpg", each(".trash/bay.jpg", "best/.trash/bay.jpg"))
    mode.settle()
    expect text_of("photos/new/bay.jpg.txt") == "tags: print\n"
    expect album("Beaches") == "cove.jpg>new/cove.jpg reef.jpg>new/reef.jpg"
  })
}
