// A library with clearances, in scenes that run the real main.
import server/scenarios { move_clock }
import ./board { add_albums }
import ./main as program
import ./staff { Mode, album, note, text_of }

const album_list = """
  clearances: print, web
  Beaches = beach
  Print = print
  Beaches for print = beach and print
  Online = beach and web

  """

const files: [(Str, [u8])] = [
  ("L/albums.txt", album_list),
  ("L/photos/bay.jpg", "bay pixels"),
  ("L/photos/bay.jpg.txt", "tags: beach, print, web\n"),
  ("L/photos/cove.jpg", "cove pixels"),
  ("L/photos/cove.jpg.txt", "tags: beach, web\n"),
  ("L/photos/fort.jpg", "fort pixels"),
  ("L/photos/fort.jpg.txt", "tags: fort, print\nuntil: 2027-06-30\n"),
  ("L/photos/reef.jpg", "reef pixels"),
  ("L/photos/reef.jpg.txt", "tags: beach, print\n"),
]

// Runs a scene once the library has settled on 2027-03-10.
fn in_mode(mode: Mode, scene: fn()) {
  scenarios.run(program.main, autostart: false, settings: ["TZ=UTC"], files: files, () => {
    move_clock(24h * 9)
    _watcher = mode.start()
    scene()
  })
}

fn in_each_mode(scene: fn(Mode)) {
  mode = each(Mode.all)
  in_mode(mode, () => scene(mode))
}

fn changed_files() -> List<Text> { staff.changed_files(files) }

fn expect_all_as_at_first() {
  expect changed_files().is_empty()
  expect album("Beaches") == "bay.jpg cove.jpg reef.jpg"
  expect album("Print") == "bay.jpg fort.jpg reef.jpg"
  expect album("Beaches for print") == "bay.jpg reef.jpg"
  expect album("Online") == "bay.jpg cove.jpg"
}

fn choices_in(name: Str) -> List<Text> {
  note(name).lines().filter_map(line => Text(try line.strip_prefix("  - ")))
}

test "a link adds an ordinary tag, and never a clearance" with scenarios {
  in_each_mode(mode => {
    for photo in ["cove.jpg", "fort.jpg"] { staff.add_link("Beaches for print", photo) }
    mode.settle()
    expect changed_files() == ["fort.jpg.txt"]
    expect text_of("photos/fort.jpg.txt") == "tags: fort, print, beach\nuntil: 2027-06-30\n"
    expect album("Beaches for print") == "bay.jpg fort.jpg reef.jpg"
    expect note("Beaches for print") == """
      2027-03-10: cove.jpg was added to Beaches for print (beach and print), and that has been undone.
        A link can't change a clearance. If its licence says so, edit photos/cove.jpg.txt to clear it for print (it lacks the clearance print).


      """
  })
}

test "a removal takes off no clearance, and no other tag on a guess" with scenarios {
  in_each_mode(mode => {
    staff.remove("albums/Print/reef.jpg")
    mode.settle()
    expect_all_as_at_first()
    expect note("Print").contains("edit photos/reef.jpg.txt to end the clearance print.")

    staff.remove("albums/Beaches for print/bay.jpg")
    mode.settle()
    expect_all_as_at_first()
    expect choices_in("Beaches for print") == ["end the clearance print", `remove the tag "beach"`]

    staff.remove("albums/Beaches/bay.jpg")
    mode.settle()
    expect text_of("photos/bay.jpg.txt") == "tags: print, web\n"
    for name in ["Beaches", "Print", "Beaches for print", "Online"] {
      expect album(name).contains("bay.jpg") == (name == "Print")
    }
  })
}

test "a move that needs a clearance is undone whole, and a clearance is still a choice"
    with scenarios {
  in_each_mode(mode => {
    staff.move("albums/Beaches/cove.jpg", "albums/Print/cove.jpg")
    mode.settle()
    expect_all_as_at_first()
    expect note("Beaches").contains("lacks the clearance print")
      and note("Print") == note("Beaches")

    add_albums("Either = fort or web")
    mode.settle()
    staff.add_link("Either", "reef.jpg")
    mode.settle()
    expect_all_as_at_first()
    expect album("Either") == "bay.jpg cove.jpg fort.jpg"
    expect choices_in("Either")
      == ["clear it for web (it lacks the clearance web)", `add the tag "fort"`]
  })
}
