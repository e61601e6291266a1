// These tests run the real main on a simulated machine.
import server/scenarios { CommandResult, main_host, move_clock, run_command }
import ./testing/runs { run_once, sync }
import ./testing/samples/dated_photos { expect_albums_as_at_first, sample }
import ./testing/samples/overlapping_albums
import ./testing/staff { album, note, text_of }

test "albums are filled, and a second run changes nothing" with scenarios {
  sample.in_mode(:once, () => {
    expect_albums_as_at_first()
    expect run_once() == CommandResult {}
    expect_albums_as_at_first()
    expect sample.changed_files().is_empty()
  })
}

test "albums follow tags, dates, photos and definitions" with scenarios {
  sample.in_mode(:once, () => {
    staff.write("photos/town/fort.jpg.txt", "tags: Beach, print")
    for suffix in ["", ".txt"] { staff.move("photos/bay.jpg{suffix}", "photos/b.jpg{suffix}") }
    move_clock(24h)
    sync()
    expect album("Print") == "b.jpg fort.jpg>town/fort.jpg"

    staff.write("albums.txt", "Print = not print")
    sync()
    expect album("Print") == "dunes.jpg"
  })
}

test "a real file in an album is set aside, and never replaces another" with scenarios {
  sample.in_mode(:once, () => {
    for contents in ["first", "second"] {
      staff.write("albums/Print/new.jpg", contents)
      sync()
    }

    expect_albums_as_at_first()
    expect text_of("albums/Print.set-aside/new.jpg") == "first"
    expect text_of("albums/Print.set-aside/new (2).jpg") == "second"
  })
}

test "an album whose folder is a link to the photos is reported, and isn't touched" with scenarios {
  sample.in_mode(:once, () => {
    staff.remove("albums/Print")
    staff.make_link("albums/Print", "../photos")
    result = run_once()
    expect result.exit_code == 1 and result.stderr.contains("albums/Print")
    expect sample.changed_files().is_empty()
  })
}

test "a disk that can't swap names works too" with scenarios {
  sample.in_mode(:once, () => {
    main_host().edit_disk(disk => disk.supports_swaps = false)
    move_clock(24h)
    sync()
    expect album("Print") == "bay.jpg"
  })
}

test "a folder that isn't a library is refused" with scenarios {
  sample.in_mode(:once, () => {
    expect run_command("L/photos --once") == CommandResult {
      exit_code: 2,
      stderr: "albums: \"L/photos/photos\": no such file or folder\n",
    }
  })
}

test "a deleted album comes back, however much of it was deleted, and no tag changes"
    with scenarios {
  sample.in_mode(:once, () => {
    (paths, explanation) = each(
      (["Water/.ledger", "Water/bay.jpg"], "ledger was missing"),
      (["Print/bay.jpg", "Print/cove.jpg"], "counts as deleting it"),
    )
    for path in paths { staff.remove("albums/{path}") }
    staff.remove("albums/Beaches")
    sync()
    expect_albums_as_at_first()
    expect sample.changed_files().is_empty()
      and (note("Water") + note("Print")).contains(explanation)
  })
}

test "a ledger doesn't count in another album, or in a copy of its own" with scenarios {
  sample.in_mode(:once, () => {
    ledger = text_of("albums/Water/.ledger")
    for name in ["Print", "Water"] { staff.remove("albums/{name}") }
    staff.move("albums/Beaches", "albums/Print")
    staff.make_folder("albums/Water")
    staff.write("albums/Water/.ledger", ledger)
    staff.make_link("albums/Water/bay.jpg", "../../photos/bay.jpg")
    sync()
    expect_albums_as_at_first()
    expect sample.changed_files().is_empty()
    expect note("Print").ends_with("no tags were changed.\n  Took out the link to dunes.jpg\n\n")
  })
}

test "a damaged ledger is as good as none" with scenarios {
  sample.in_mode(:once, () => {
    ledger = text_of("albums/Beaches/.ledger")
    damaged = each(
      Text(ledger.first_bytes(ledger.size / 2)),
      ledger.replace(`:"dunes.jpg"`, `:".stamp"`),
      ledger.replace(`:"dunes.jpg"`, `:"../Print/dunes.jpg"`),
    )

    staff.write("albums/Beaches/.ledger", damaged)
    staff.remove("albums/Beaches/dunes.jpg")
    sync()
    expect_albums_as_at_first()
    expect sample.changed_files().is_empty() and note("Beaches").contains("ledger was missing")
  })
}

test "changes by hand wait while the record of refused moves can't be read" with scenarios {
  sample.in_mode(:once, () => {
    staff.make_folder("albums/.undoing")
    staff.remove("albums/Beaches/dunes.jpg")
    move_clock(24h)
    expect run_once().exit_code == 1 and text_of("problems.txt").contains(".undoing")
    expect sample.changed_files().is_empty() and album("Print") == "bay.jpg"

    staff.remove("albums/.undoing")
    sync()
    expect sample.changed_files() == ["dunes.jpg.txt"] and album("Beaches") == "bay.jpg"
  })
}

test "a damaged record of refused moves keeps no expired photo in an album" with scenarios {
  sample.in_mode(:once, () => {
    staff.write("albums/.undoing", "\{")
    staff.remove("albums/Beaches/dunes.jpg")
    move_clock(24h)
    _ = run_once()
    expect album("Beaches") == "bay.jpg dunes.jpg" and sample.changed_files().is_empty()
    expect note("Beaches").contains("may have been part of a move")
  })
}

test "whichever of the watcher's files is damaged, the library mends itself" (junk: Text)
    with scenarios {
  set_time_limit(120s)
  sample.in_mode(:once, () => {
    file = each(
      ".undoing",
      ".moved-folders",
      ".ledger-draft",
      "Print/.ledger",
      "Print/.stamp",
      "Print/.leaving",
    )
    staff.write("albums/{file}", junk)
    staff.move("albums/Beaches/dunes.jpg", "albums/Print/dunes.jpg")
    move_clock(24h)
    expect run_once().exit_code == 0 and sample.changed_files().is_empty()
    expect album("Beaches") == "bay.jpg dunes.jpg" and album("Print") == "bay.jpg"

    staff.remove("albums/Beaches/dunes.jpg")
    sync()
    expect sample.changed_files() == ["dunes.jpg.txt"] and album("Beaches") == "bay.jpg"
  })
}

test "a link that leads nowhere, or round in a circle, goes" with scenarios {
  sample.in_mode(:once, () => {
    staff.make_link("albums/Beaches/odd.jpg", each("nowhere.jpg", "odd.jpg", "bay.jpg/below"))
    sync()
    expect_albums_as_at_first()
    expect sample.changed_files().is_empty()
      and note("Beaches").contains("The link odd.jpg was removed")
  })
}

test "a link that's overwritten comes back, and a link to something else goes" with scenarios {
  sample.in_mode(:once, () => {
    staff.write("retouched.jpg", "retouched")
    staff.move("retouched.jpg", "albums/Beaches/bay.jpg")
    staff.make_link("albums/Beaches/list", "../../albums.txt")
    sync()
    expect_albums_as_at_first()
    expect sample.changed_files().is_empty()
      and text_of("albums/Beaches.set-aside/bay.jpg") == "retouched"
    expect note("Beaches") == """
      2027-03-01: bay.jpg isn't a link, so it has been moved to albums/Beaches.set-aside. Keep photos in photos/, and put links to them in albums.

      2027-03-01: The link list was removed, because ../../albums.txt isn't one of the library's photos.

      2027-03-01: The link to bay.jpg was overwritten, so it has been put back. Its tags weren't changed.


      """
  })
}

test "a link that's added over another keeps its name, however it's written" with scenarios {
  sample.in_mode(:once, () => {
    staff.remove("albums/Beaches/bay.jpg")
    target = each("../../photos/town/fort.jpg", "/here/L/photos/town/fort.jpg")
    staff.make_link("albums/Beaches/bay.jpg", target)
    sync()
    expect album("Beaches") == "bay (2).jpg>bay.jpg bay.jpg>town/fort.jpg cove.jpg dunes.jpg"
    expect sample.changed_files() == ["town/fort.jpg.txt"]
  })
}

test "a renamed link keeps its new name" with scenarios {
  sample.in_mode(:once, () => {
    staff.move("albums/Beaches/bay.jpg", "albums/Beaches/cover.jpg")
    sync()
    expect album("Beaches") == "cove.jpg cover.jpg>bay.jpg dunes.jpg"
    expect sample.changed_files().is_empty() and note("Beaches") == "(missing)"
  })
}

test "a note that can't be written doesn't keep an expired photo in its album" with scenarios {
  sample.in_mode(:once, () => {
    staff.make_folder("albums/Print.note.txt")
    staff.write("albums/Print/new.jpg", "new")
    move_clock(24h)
    expect run_once().exit_code == 1 and album("Print") == "bay.jpg"
  })
}

test "removing a link takes off its one tag, and the other albums follow" with scenarios {
  sample.in_mode(:once, () => {
    staff.remove("albums/Beaches/cove.jpg")
    sync()
    expect sample.changed_files() == ["cove.jpg.txt"] and note("Beaches") == "(missing)"
    expect text_of("photos/cove.jpg.txt") == "# A. Joseph\ntags: print\nuntil: 2027-03-01\n"
    expect album("Beaches") == "bay.jpg dunes.jpg" and album("Print") == "bay.jpg"
  })
}

test "links that the watcher has just made can be removed, if it isn't all of them" with scenarios {
  sample.in_mode(:once, () => {
    for name in ["bay.jpg", "dunes.jpg"] { staff.remove("albums/Beaches/{name}") }
    sync()
    expect sample.changed_files() == ["bay.jpg.txt", "dunes.jpg.txt"]
      and album("Beaches") == "cove.jpg"
  })
}

test "a tag file is edited whichever byte order marks it begins with" with scenarios {
  sample.in_mode(:once, () => {
    marks = "\u{feff}".repeat(each(0..=2))
    staff.write("photos/dunes.jpg.txt", "{marks}tags: beach, sand\r\n")
    staff.remove("albums/Beaches/dunes.jpg")
    sync()
    expect text_of("photos/dunes.jpg.txt") == "{marks}tags: sand\r\n"
  })
}

test "adding a link adds the missing tags, however the link is written" with scenarios {
  sample.in_mode(:once, () => {
    staff.make_link("shortcut", "photos/town")
    target = each(
      "../../photos/town/fort.jpg",
      "/here/L/photos/town/fort.jpg",
      "../../shortcut/fort.jpg",
      "../../photos/town/../town/fort.jpg",
    )
    staff.make_link("albums/Print/cover.jpg", target)
    sync()
    expect sample.changed_files() == ["town/fort.jpg.txt"]
    expect text_of("photos/town/fort.jpg.txt") == "tags: history, beach, print\n"
    expect album("Print") == "bay.jpg cove.jpg cover.jpg>town/fort.jpg"
    expect album("Water") == "bay.jpg cove.jpg dunes.jpg fort.jpg>town/fort.jpg"
  })
}

test "an unclear change is undone, and the note gives the choices" with scenarios {
  sample.in_mode(:once, () => {
    staff.remove("albums/Print/bay.jpg")
    staff.add_link("Water", "town/fort.jpg")
    sync()
    expect_albums_as_at_first()
    expect sample.changed_files().is_empty()
    expect note("Print") == """
      2027-03-01: bay.jpg was removed from Print (beach and print), and that has been undone.
        There's more than one way to do it. Choose one, and make it in photos/bay.jpg.txt:
        - remove the tag "print"
        - remove the tag "beach"


      """
    expect note("Water").contains("- add the tag \"reef\"\n  - add the tag \"beach\"")
  })
}

test "a link can't bring in a photo that's expired, untagged or missing" with scenarios {
  sample.in_mode(:once, () => {
    staff.write("photos/bare.jpg", "pixels")
    for photo in ["expired.jpg", "bare.jpg", "gone.jpg"] { staff.add_link("Print", photo) }
    expect run_once().exit_code == 1
    expect_albums_as_at_first()
    expect sample.changed_files().is_empty()
    for reason in ["only be used until 2027-02-28", "has no tag file", "no such photo"] {
      expect note("Print").contains(reason)
    }
  })
}

test "a link can't bring in a photo before its first day" with scenarios {
  sample.in_mode(:once, () => {
    tag_file = "tags: history\nfrom: 2027-03-02\n"
    staff.write("photos/town/fort.jpg.txt", tag_file)
    staff.add_link("Beaches", "town/fort.jpg")
    sync()
    expect_albums_as_at_first()
    expect text_of("photos/town/fort.jpg.txt") == tag_file
    expect note("Beaches").contains("It may only be used from 2027-03-02. If")
  })
}

test "a note lists ten choices, and says if there are more" with scenarios {
  sample.in_mode(:once, () => {
    choices = each(10, 11)
    staff.write("albums.txt", "Any = {List.filled_by(choices, at => "t{at}").join(" or ")}")
    sync()
    staff.add_link("Any", "bay.jpg")
    sync()
    expect sample.changed_files().is_empty() and album("Any") == ""
    expect note("Any").count("- add the tag") == 10
    expect note("Any").contains("There are other ways too.") == (choices == 11)
  })
}

test "a move that no tags could make is undone in both albums" with scenarios {
  sample.in_mode(:once, () => {
    staff.move("albums/Beaches/dunes.jpg", "albums/Print/dunes.jpg")
    sync()
    expect_albums_as_at_first()
    expect sample.changed_files().is_empty()
    expect note("Beaches").contains("No tags could do it") and note("Print") == note("Beaches")
  })
}

test "a move into an album that has only just been defined is undone in both" with scenarios {
  sample.in_mode(:once, () => {
    staff.write("albums.txt", text_of("albums.txt") + "Sand = sand")
    staff.make_folder("albums/Sand")
    staff.move("albums/Beaches/dunes.jpg", "albums/Sand/dunes.jpg")
    sync()
    expect sample.changed_files().is_empty() and album("Sand") == ""
    expect_albums_as_at_first()
    expect note("Beaches").contains("part of a move") and note("Sand").contains("dunes.jpg")
  })
}

test "moving all of an album's links adds them elsewhere, and its note says so" with scenarios {
  sample.in_mode(:once, () => {
    staff.write("albums.txt", "Beaches = beach\nSand = sand")
    sync()
    for name in staff.links_in("Beaches") {
      staff.move("albums/Beaches/{name}", "albums/Sand/{name}")
    }

    sync()
    expect text_of("photos/dunes.jpg.txt") == "tags: beach, sand\n"
    expect note("Beaches").contains("moved to another album still count as added there")
  })
}

test "a move out of an album that's redefined or has no ledger is only an addition" with scenarios {
  sample.in_mode(:once, () => {
    staff.write("albums.txt", "Beaches = beach\nSand = sand")
    sync()
    staff.move("albums/Beaches/dunes.jpg", "albums/Sand/dunes.jpg")
    if each(true, false) {
      staff.write("albums.txt", "Beaches = beach or reef\nSand = sand")
    } else {
      staff.remove("albums/Beaches/.ledger")
    }

    sync()
    expect text_of("photos/dunes.jpg.txt") == "tags: beach, sand\n"
  })
}

test "deleting a selection after the watcher has added a link removes those links" with scenarios {
  sample.in_mode(:once, () => {
    selection = staff.links_in("Beaches")
    staff.write("photos/town/fort.jpg.txt", "tags: beach")
    sync()
    for name in selection { staff.remove("albums/Beaches/{name}") }
    sync()
    expect album("Beaches") == "fort.jpg>town/fort.jpg"
    expect text_of("photos/bay.jpg.txt") == "tags: print\n"
  })
}

test "a change is undone if its tag file is read-only" with scenarios {
  sample.in_mode(:once, () => {
    staff.make_read_only("photos/dunes.jpg.txt")
    staff.remove("albums/Beaches/dunes.jpg")
    sync()
    expect_albums_as_at_first()
    expect sample.changed_files().is_empty() and note("Beaches").contains("couldn't be saved")
  })
}

test "a change is undone if the definition changed too" with scenarios {
  sample.in_mode(:once, () => {
    staff.remove("albums/Beaches/bay.jpg")
    staff.write("albums.txt", "Beaches = print\nPrint = beach and print\nWater = beach or reef")
    sync()
    expect album("Beaches") == "bay.jpg cove.jpg"
    expect sample.changed_files().is_empty() and note("Beaches").contains("definition was changed")
  })
}

test "an album that's taken off the list goes, and no tag or photo does" with scenarios {
  sample.in_mode(:once, () => {
    staff.write("albums/Water/mine.jpg", "mine")
    staff.remove("albums/Water/bay.jpg")
    staff.write("albums.txt", "Print = beach and print")
    expect run_once().exit_code == 1
    expect text_of("problems.txt").starts_with("albums/Water.set-aside/mine.jpg: it hasn't been")
    expect album("Beaches") == "(missing)" and album("Water") == "(missing)"
    expect sample.changed_files().is_empty()
      and text_of("albums/Water.set-aside/mine.jpg") == "mine"
  })
}

test "while the list has a mistake, albums keep their definitions and photos still expire"
    with scenarios {
  sample.in_mode(:once, () => {
    list = text_of("albums.txt")
    staff.write("albums.txt", list.replace("Print =", "Print:"))
    move_clock(24h)
    problem = "albums.txt, line 2: it should look like NAME = DEFINITION\n"
    result = run_once()
    expect result.exit_code == 1 and result.stderr.ends_with(problem)
    expect album("Print") == "bay.jpg" and text_of("problems.txt") == problem

    staff.write("albums.txt", list)
    sync()
    expect not staff.exists("problems.txt")
  })
}

test "a list with unusual line endings finishes no album" with scenarios {
  sample.in_mode(:once, () => {
    staff.write("albums.txt", "# Ours\n{text_of("albums.txt")}".replace("\n", "\r"))
    expect run_once().exit_code == 1
    expect_albums_as_at_first()
  })
}

test "a folder that isn't an album is reported and left alone" with scenarios {
  sample.in_mode(:once, () => {
    staff.move("albums/Print", "albums/Old print")
    expect run_once().exit_code == 1
    expect_albums_as_at_first()
    expect sample.changed_files().is_empty() and album("Old print") == "bay.jpg cove.jpg"
    expect text_of("problems.txt").starts_with("albums/Old print: it isn't an album")
  })
}

test "a ledger from before it had `restoring` still counts" with scenarios {
  sample.in_mode(:once, () => {
    (before, some(_)) =
      text_of("albums/Beaches/.ledger").cut_text(`,"restoring"`) else panic("no such field")
    staff.write("albums/Beaches/.ledger", before + "}")
    staff.remove("albums/Beaches/dunes.jpg")
    sync()
    expect text_of("photos/dunes.jpg.txt") == "tags:\n"
  })
}

test "it doesn't start without a settling time, or without albums.txt" with scenarios {
  overlapping_albums.sample.in_mode(:once, () => {
    staff.write("photos/fort.jpg.txt", "tags: beach\n")  // So a pass would change links.
    hasty = run_command("L --once --settle 0s")
    expect hasty.exit_code == 2 and hasty.stderr.contains("has to be more than 0s")

    staff.remove("albums.txt")
    unlisted = run_once()
    expect unlisted.exit_code == 2 and unlisted.stderr.contains("albums.txt")

    staff.write("photos/fort.jpg.txt", "tags: fort\n")
    overlapping_albums.expect_all_as_at_first()
    expect not staff.exists("problems.txt")
  })
}

test "a removal keeps a tag that's written in the tag file while it waits" with scenarios {
  overlapping_albums.sample.in_mode(:once, () => {
    staff.remove("albums/Beaches/bay.jpg")
    staff.write("photos/bay.jpg.txt", "tags: beach, print, sunset\n")
    sync()
    expect text_of("photos/bay.jpg.txt") == "tags: print, sunset\n"
  })
}
