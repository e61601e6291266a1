// The library is backed up and restored, while the real main is watching and between its runs.
import server/scenarios { run_command }
import ./testing/runs { Mode, recover, run_once, run_with_faults, run_with_pause, sync }
import ./testing/samples/overlapping_albums { expect_all_as_at_first, sample }
import ./testing/staff { Chore, album, edit_list, note, tags, text_of }

const expired = "tags: beach, print\nuntil: 2020-01-01\n"

test "after a chore, a finished album goes, and a faulty one drops expired photos" with scenarios {
  sample.in_each_mode(mode => {
    chore = each(Chore.all)
    chore.run()
    edit_list("Forts = fort\n", "")
    mode.settle()
    expect album("Forts") == "(missing)" and not staff.exists("problems.txt")

    edit_list("Beaches = beach\n", "Beaches = beach and\n")
    mode.settle_with_problems()
    chore.run()
    staff.write("photos/bay.jpg.txt", expired)
    mode.settle_with_problems()
    expect album("Beaches") == "cove.jpg"
    expect text_of("problems.txt") == "albums.txt, line 1: a tag is missing\n"
    expect sample.changed_files() == ["bay.jpg.txt"] and text_of("photos/bay.jpg.txt") == expired
  })
}

// Something that leaves Beaches with its own ledger, which can no longer show who changed a link.
type Upset = chore(Chore) | stamp_lost | folder_copied

fn copy_beaches(to: Str) {
  staff.make_folder("albums/{to}")
  for name in [".ledger", ".stamp"] {
    staff.write("albums/{to}/{name}", text_of("albums/Beaches/{name}"))
  }

  for photo in staff.links_in("Beaches") { staff.add_link(to, photo) }
}

fn Upset.happen(self) {
  match self {
    :chore(chore) => chore.run()
    :stamp_lost => staff.remove("albums/Beaches/.stamp")
    :folder_copied => {
      copy_beaches(".copy")
      staff.remove("albums/Beaches")
      staff.move("albums/.copy", "albums/Beaches")
    }
  }
}

fn each_upset() -> Upset {
  each(Chore.all.map(chore => Upset.chore(chore)) + [:stamp_lost, :folder_copied])
}

type Line = sound | faulty | doubled | taken_out

test "whatever has upset an album, and whatever its line is, it keeps no expired photo"
    with scenarios {
  sample.in_each_mode(mode => {
    each_upset().happen()
    line = each(Line.all)
    edit_list("Beaches = beach\n", match line {
      :sound => "Beaches = beach\n"
      :faulty => "Beaches: beach\n"
      :doubled => "Beaches = beach\nBeaches = fort\n"
      :taken_out => ""
    })

    staff.write("photos/bay.jpg.txt", expired)
    if line is :faulty | :doubled { mode.settle_with_problems() } else { mode.settle() }
    expect album("Beaches") == if line is :taken_out { "(missing)" } else { "cove.jpg" }
    expect not text_of("problems.txt").contains("albums/")
    expect sample.changed_files() == ["bay.jpg.txt"] and text_of("photos/bay.jpg.txt") == expired
  })
}

test "whatever fails, an album that was upset is cleared away" with scenarios {
  set_time_limit(120s)
  sample.in_mode(:once, () => {
    Upset.stamp_lost.happen()
    edit_list("Beaches = beach\n", "")
    run_with_faults()
    recover()
    expect album("Beaches") == "(missing)" and album(".Beaches.leaving") == "(missing)"
    expect sample.changed_files().is_empty()
  })
}

test "a folder that's renamed, or copied under another name, is left alone" with scenarios {
  sample.in_each_mode(mode => {
    if each(true, false) { copy_beaches("Old") } else { staff.move("albums/Beaches", "albums/Old") }
    each(Chore.all).run()
    edit_list("Beaches = beach\n", each("", "Old = beach and\n"))
    staff.write("photos/bay.jpg.txt", expired)
    mode.settle_with_problems()
    expect album("Old") == "bay.jpg cove.jpg"
    expect text_of("problems.txt").contains("albums/Old: it isn't an album")
  })
}

const ledger = "albums/Beaches/.ledger"

test "a mistake that's taken back from a backup stays taken back" with scenarios {
  sample.in_each_mode(mode => {
    copies = [ledger, "photos/fort.jpg.txt"].map(path => (path, text_of(path)))
    staff.write("photos/fort.jpg.txt", "tags: fort, beach\n")
    mode.settle()
    is_replaced = each(false, true)
    for (path, text) in copies {
      if is_replaced { staff.write(path, text) } else { staff.write_over(path, text) }
    }

    mode.settle()
    expect_all_as_at_first()
    expect note("Beaches").contains("Took out the link to fort.jpg")

    staff.remove("albums/Beaches/cove.jpg")
    mode.settle()
    expect tags("cove.jpg") == "print"
  })
}

test "an earlier ledger doesn't untag a photo that had expired" with scenarios {
  sample.in_mode(:once, () => {
    earlier = text_of(ledger)
    staff.write("photos/bay.jpg.txt", expired)
    sync()
    staff.write("photos/bay.jpg.txt", "tags: beach, print\n")
    staff.write_over(ledger, earlier)
    sync()
    expect_all_as_at_first()
  })
}

// cove.jpg stays in Beaches, so that it's never emptied.
type Photo = bay | fort

fn set_beach(photo: Photo, is_beach: Bool) {
  staff.write("photos/{photo.name}.jpg.txt", if is_beach { "tags: beach" } else { "tags:" })
}

// Puts an earlier ledger back, along with tag files that have just these beaches.
fn expect_restore_to_change_no_tags(mode: Mode, earlier: Str, beaches: [Photo]) {
  for photo in Photo.all { set_beach(photo, beaches.has(photo)) }
  staff.write_over(ledger, earlier)
  mode.settle()
  for photo in Photo.all {
    expect (tags("{photo.name}.jpg") == "beach") == beaches.has(photo)
    expect album("Beaches").contains(photo.name) == beaches.has(photo)
  }
}

// The photo enters Beaches or leaves it.
data Turn { photo: Photo, is_by_link: Bool }

type TurnNumber = Int where 0 <= it < 4

test "whichever earlier ledger is put back, no tag changes" (
  turns: [Turn; 4],
  copied_before: TurnNumber,
  beaches: List<Photo>,
) with scenarios {
  set_time_limit(120s)
  sample.in_each_mode(mode => {
    var copies = List<Text>()
    for Turn { photo, is_by_link } in turns {
      copies.push(text_of(ledger))
      link = "albums/Beaches/{photo.name}.jpg"
      match (is_by_link, staff.exists(link)) {
        (false, is_in) => set_beach(photo, not is_in)
        (true, true) => staff.remove(link)
        (true, false) => staff.add_link("Beaches", "{photo.name}.jpg")
      }

      mode.settle()
    }

    expect_restore_to_change_no_tags(mode, copies[copied_before], beaches)
  })
}

test "a ledger that was copied at any moment can be put back" with scenarios {
  set_time_limit(120s)
  sample.in_mode(:once, () => {
    set_beach(:fort, true)
    earlier = run_with_pause(() => text_of(ledger)) else return
    if each(false, true) {
      set_beach(:bay, false)
      sync()
    }

    expect_restore_to_change_no_tags(:once, earlier, [:bay])
  })
}

test "whatever fails, the ledger from before that run can be put back" with scenarios {
  set_time_limit(120s)
  sample.in_mode(:once, () => {
    earlier = text_of(ledger)
    for photo in Photo.all { set_beach(photo, photo is :fort) }
    run_with_faults()
    expect_restore_to_change_no_tags(:once, earlier, [:bay])
  })
}

test "a removal counts after the library has been renamed, and every link works" with scenarios {
  sample.in_mode(:once, () => {
    staff.remove("albums/Beaches/bay.jpg")
    staff.rename_library("L", "Renamed")
    expect run_command("Renamed --once").exit_code == 0
    links = [("Beaches", "cove"), ("Beaches for print", "cove"), ("Forts", "fort")]
    for (name, photo) in links {
      expect staff.open("Renamed/albums/{name}/{photo}.jpg") == "{photo} pixels"
    }

    staff.rename_library("Renamed", "L")  // That's where the helpers look.
    expect tags("bay.jpg") == "print"
    for (name, photo) in links {
      expect album(name) == "{photo}.jpg" and note(name) == "(missing)"
    }
  })
}

test "an album that's begun with cp -rs is left alone until its .ledger is deleted" with scenarios {
  sample.in_mode(:once, () => {
    staff.make_folder("albums/New")
    for name in staff.names_in("albums/Beaches") {
      staff.make_link("albums/New/{name}", "/here/L/albums/Beaches/{name}")
    }

    staff.add_albums("New = fort")
    expect run_once().exit_code == 1 and text_of("problems.txt").contains("albums/New/.ledger")
    expect staff.links_in("New") == ["bay.jpg", "cove.jpg"]

    staff.remove("albums/New/.ledger")
    sync()
    expect album("New") == "fort.jpg" and note("New").contains("ledger was missing")
    expect_all_as_at_first()
  })
}
