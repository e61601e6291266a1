// The staff move links between albums, in ways that leave less to see than a plain move does.
import server/scenarios { wait }
import ./board
import ./coast { changed_files, expect_all_as_at_first, in_each_mode, tags }
import ./staff { Mode, album, note, text_of }

const for_print = "Beaches for print"

fn move(from: Str, to: Str) { staff.move("albums/{from}", "albums/{to}") }

fn has_notes() -> Bool {
  staff.names_in("albums").any(name => name.ends_with(".note.txt"))
}

// A plain removal still works afterward.
fn expect_bay_to_come_back(mode: Mode) {
  mode.settle()
  expect_all_as_at_first()
  expect note("Beaches").contains("bay.jpg")

  staff.remove("albums/Beaches/bay.jpg")
  mode.settle()
  expect tags("bay.jpg") == "print"
}

test "a move that can't leave the photo in an album that already had it is undone" with scenarios {
  in_each_mode(mode => {
    move("Beaches/bay.jpg", "{for_print}/{each("bay.jpg", "bay (copy).jpg")}")
    expect_bay_to_come_back(mode)
  })
}

test "a move into an album that had the photo can be clear, and a copy asks for nothing"
    with scenarios {
  in_each_mode(mode => {
    move("{for_print}/bay.jpg", "Beaches/bay.jpg")
    mode.settle()
    expect tags("bay.jpg") == "beach"

    staff.remove("albums/{for_print}/cove.jpg")
    staff.add_link(for_print, "cove.jpg")
    mode.settle()
    expect changed_files() == ["bay.jpg.txt"] and not has_notes()
    expect album("Beaches") == "bay.jpg cove.jpg" and album(for_print) == "cove.jpg"
  })
}

test "a second link doesn't bring back a tag or a date that has been edited" with scenarios {
  in_each_mode(mode => {
    staff.make_link("albums/Beaches/again.jpg", "../../photos/bay.jpg")
    edited = each("tags: print", "tags: beach\nuntil: 2020-01-01")
    staff.write("photos/bay.jpg.txt", edited)
    mode.settle()
    expect text_of("photos/bay.jpg.txt") == edited
    expect album("Beaches") == "cove.jpg" and not has_notes()
  })
}

test "a link that's renamed, or that the watcher has made, doesn't stop a removal" with scenarios {
  in_each_mode(mode => {
    move("{for_print}/bay.jpg", "{for_print}/cover.jpg")
    staff.remove("albums/Beaches/bay.jpg")
    staff.write("photos/bay.jpg.txt", "tags: beach, print, fort")
    mode.settle()
    expect tags("bay.jpg") == "print, fort" and not has_notes()
  })
}

test "an earlier version's ledger tells a move from a removal" with scenarios {
  coast.in_mode(:once, () => {
    ledger = "albums/{for_print}/.ledger"
    (before, some(_)) = text_of(ledger).cut_text(`,"ids"`) else panic("no such field")
    staff.write(ledger, before + "}")
    wait(1s)
    move("Beaches/bay.jpg", "{for_print}/bay.jpg")
    staff.sync()
    expect_all_as_at_first()

    staff.write(ledger, text_of(ledger).cut_text(`,"ids"`).0 + "}")
    staff.remove("albums/Beaches/bay.jpg")
    staff.sync()
    expect tags("bay.jpg") == "print"
  })
}

test "a link can be moved over its twin at any moment" with scenarios {
  set_time_limit(120s)
  coast.in_mode(:once, () => {
    staff.write("photos/fort.jpg.txt", "tags: beach, print, fort")
    _ = staff.meddle(() => move("Beaches/bay.jpg", "{for_print}/bay.jpg"))
    expect changed_files() == ["fort.jpg.txt"] and album("Beaches") == "bay.jpg cove.jpg fort.jpg"
  })
}

fn add_photo(photo: Str, with_tags: Str) {
  if photo.cut('/') is (folder, some(_)) { staff.make_folder("photos/{folder}") }
  staff.write("photos/{photo}", "pixels")
  staff.write("photos/{photo}.txt", "tags: {with_tags}\n")
}

const stages = "Inbox = inbox\nDraft = draft\nFinal = final"

test "a move is granted even if another photo's link takes its old name" with scenarios {
  in_each_mode(mode => {
    board.add_albums(stages)
    add_photo("a/IMG_1.jpg", "draft")
    add_photo("b/IMG_1.jpg", "inbox")
    add_photo("reef.jpg", "draft, inbox")
    mode.settle()
    move("Draft/IMG_1.jpg", "Final/IMG_1.jpg")
    move("Inbox/IMG_1.jpg", "Draft/IMG_1.jpg")
    mode.settle()
    expect tags("a/IMG_1.jpg") == "final" and tags("b/IMG_1.jpg") == "draft"
    expect album("Draft") == "IMG_1.jpg>b/IMG_1.jpg reef.jpg" and not has_notes()
  })
}
