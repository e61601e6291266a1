// The staff drag links into folders inside other albums.
import server/scenarios { main_host, wait }
import ./testing/runs { run_once }
import ./testing/samples/beaches_and_forts { all_beaches, sample }
import ./testing/staff { add_albums, album, drag, keep_busy, note, text_of }

fn expect_bay_to_be_back() {
  expect sample.changed_files().is_empty()
  expect album("Beaches") == all_beaches and note("Beaches").contains("bay.jpg")
}

test "a move into another album's folder is undone, and a removal beside it counts" with scenarios {
  sample.in_each_mode(mode => {
    drag("Beaches/bay.jpg", "Forts/best/old/cover.jpg")
    staff.remove("albums/Beaches/cove.jpg")
    mode.settle()
    expect sample.changed_files() == ["cove.jpg.txt"]
      and text_of("photos/cove.jpg.txt") == "tags: print\n"
    expect album("Beaches") == "bay.jpg crowd.jpg reef.jpg"
    expect note("Beaches").contains("bay.jpg") and not note("Beaches").contains("cove.jpg")
    expect album("Forts") == "fort.jpg" and staff.exists("albums/Forts.set-aside/best")
  })
}

test "it's undone even if the folder is set aside long before the album settles" with scenarios {
  sample.in_mode(:watching, () => {
    drag("Beaches/bay.jpg", "Forts/best/bay.jpg")
    keep_busy("Beaches", :renaming_to_and_fro("reef.jpg", "cover.jpg"))
    expect staff.exists("albums/Forts.set-aside/best")
    wait(12s)
    expect_bay_to_be_back()
  })
}

test "it's undone whichever album is busy, and the link can then be removed" with scenarios {
  sample.in_mode(:watching, () => {
    drag("Beaches/bay.jpg", each("Forts/best/bay.jpg", "Forts/best/old/.cover.jpg"))
    if each(true, false) { staff.remove("albums/Forts/.ledger") }
    (busy, link) = each(("Beaches", "reef.jpg"), ("Forts", "fort.jpg"))

    // While another link has its name, the missing one looks overwritten and not removed.
    keep_busy(busy, :renaming_to_and_fro(link, "bay.jpg"))
    wait(12s)
    expect_bay_to_be_back()

    staff.remove("albums/Beaches/bay.jpg")
    wait(12s)
    expect text_of("photos/bay.jpg.txt") == "tags: print\n"
  })
}

test "such a move adds no tag, and nor does a link that's added along with it" with scenarios {
  sample.in_each_mode(mode => {
    add_albums("Quiet = not people")
    mode.settle()
    drag("Quiet/bay.jpg", "Beaches/best/bay.jpg")
    is_added = each(false, true)
    if is_added { staff.add_link("Forts", "bay.jpg") }
    mode.settle()
    expect sample.changed_files().is_empty()
      and album("Quiet") == "bay.jpg cove.jpg fort.jpg reef.jpg"
    expect note("Quiet").contains("bay.jpg") and note("Forts").contains("bay.jpg") == is_added
  })
}

test "if all of an album's links go into another's folder, its note names each" with scenarios {
  sample.in_each_mode(mode => {
    for link in all_beaches.words() { drag("Beaches/{link}", "Forts/best/{link}") }
    mode.settle()
    expect_bay_to_be_back()
    expect all_beaches.words().all(link => note("Beaches").contains(link))
  })
}

test "a link that may be in another album's unreadable folder comes back" with scenarios {
  sample.in_mode(:watching, () => {
    drag("Beaches/bay.jpg", "Forts/best/private/bay.jpg")
    main_host().edit_disk(disk => {
      disk.denied = ["L/albums/Forts/best/private", "L/albums/Forts.set-aside/best/private"]
    })

    if each(false, true) {
      keep_busy("Beaches", :renaming_to_and_fro("reef.jpg", "cover.jpg"))
    }

    wait(12s)
    expect_bay_to_be_back()
  })
}

test "a link that ends up in a hidden folder, or in no album, has been removed" with scenarios {
  sample.in_each_mode(mode => {
    drag("Beaches/bay.jpg", "Forts/best/bay.jpg")
    wait(2s)
    folder = each("Forts/.trash", "Forts/best/.trash", "Forts.set-aside/old", "Other/best")
    drag("Forts/best/bay.jpg", "{folder}/bay.jpg")
    if mode is :watching { wait(12s) } else { _ = run_once() }
    expect text_of("photos/bay.jpg.txt") == "tags: print\n"
  })
}

test "a link that was set aside earlier doesn't stop a later removal" with scenarios {
  sample.in_mode(:watching, () => {
    drag("Beaches/bay.jpg", "Forts/best/bay.jpg")
    wait(12s)
    drag("Beaches/cove.jpg", "Forts/best/cove.jpg")
    staff.remove("albums/Beaches/bay.jpg")
    keep_busy("Beaches", :renaming_to_and_fro("reef.jpg", "cover.jpg"))
    wait(12s)
    expect sample.changed_files() == ["bay.jpg.txt"] and not staff.exists("albums/.moved-folders")
  })
}

test "the link comes back even if the record of its folder is spoiled" with scenarios {
  sample.in_mode(:watching, () => {
    drag("Beaches/bay.jpg", "Forts/best/bay.jpg")
    keep_busy("Beaches", :renaming_to_and_fro("reef.jpg", "cover.jpg"))
    record = "albums/.moved-folders"
    staff.remove(record)
    if each(true, false) { staff.write(record, "\{") } else { staff.make_folder(record) }
    wait(12s)
    expect_bay_to_be_back()
  })
}
