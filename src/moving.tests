// The staff move links between albums, in ways that leave less to see than a plain move does.
import server/scenarios
import ./coast { changed_files, expect_all_as_at_first, in_each_mode, tags }
import ./staff { Mode, album, note }

const for_print = "Beaches for print"

fn move(from: Str, to: Str) { staff.move("albums/{from}", "albums/{to}") }

fn has_notes() -> Bool {
  staff.names_in("albums").any(name => name.ends_with(".note.txt"))
}

// A plain removal still works afterward.
fn expect_bay_to_come_back(mode: Mode) {
  mode.settle()
  expect_all_as_at_first()
  expect note("Beaches").contains("bay.jpg")

  staff.remove("albums/Beaches/bay.jpg")
  mode.settle()
  expect tags("bay.jpg") == "print"
}

test "a move that can't leave the photo in an album that already had it is undone" with scenarios {
  in_each_mode(mode => {
    move("Beaches/bay.jpg", "{for_print}/{each("bay.jpg", "bay (copy).jpg")}")
    expect_bay_to_come_back(mode)
  })
}

test "a move into an album that had the photo can be clear, and a copy asks for nothing"
    with scenarios {
  in_each_mode(mode => {
    move("{for_print}/bay.jpg", "Beaches/bay.jpg")
    mode.settle()
    expect tags("bay.jpg") == "beach"

    staff.remove("albums/{for_print}/cove.jpg")
    staff.add_link(for_print, "cove.jpg")
    mode.settle()
    expect changed_files() == ["bay.jpg.txt"] and not has_notes()
    expect album("Beaches") == "bay.jpg cove.jpg" and album(for_print) == "cove.jpg"
  })
}
