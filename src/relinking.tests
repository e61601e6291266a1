// These tests stop the real main at each of its file operations in turn, to crash it or to have the
// staff act just then.
import server/scenarios { main_host, move_clock, power_loss, start_command, wait }
import ./ledgers { Doubt }
import ./testing/runs { meddle, recover, run_with_faults_on_one_day, sync }
import ./testing/samples/dated_photos { sample }
import ./testing/staff { album, note, text_of }

const fort_tags = "tags: beach, print\n"

// The albums have been filled, and since then cove.jpg has expired and fort.jpg has been tagged. So
// the next run has a link to take out of each album, and one to make.
fn with_work_to_do(scene: fn()) {
  sample.before_first_run(() => {
    staff.write("albums.txt", "Beaches = beach\nPrint = beach and print")
    sync()
    move_clock(24h)
    staff.write("photos/town/fort.jpg.txt", fort_tags)
    scene()
  })
}

fn expect_work_done_and_no_tags_changed() {
  expect album("Beaches") == "bay.jpg dunes.jpg fort.jpg>town/fort.jpg"
  expect album("Print") == "bay.jpg fort.jpg>town/fort.jpg"
  expect sample.changed_files() == ["town/fort.jpg.txt"]
  expect text_of("photos/town/fort.jpg.txt") == fort_tags
}

test "whatever fails, the watcher's own changes alter no tags" with scenarios {
  set_time_limit(120s)
  with_work_to_do(() => {
    // A link that was half taken out would now be asking for its tags back.
    staff.write("photos/bay.jpg.txt", "tags: beach\n")
    run_with_faults_on_one_day()
    expect text_of("photos/bay.jpg.txt") == "tags: beach\n"
    sync()
    expect text_of("photos/bay.jpg.txt") == "tags: beach\n"
    staff.write("photos/bay.jpg.txt", "tags: beach, print\n")
    sync()
    expect_work_done_and_no_tags_changed()
    expect note("Beaches") == "(missing)" and note("Print") == "(missing)"
  })
}

test "whatever fails, a deleted album comes back and a real file is kept" with scenarios {
  set_time_limit(120s)
  with_work_to_do(() => {
    staff.remove("albums/Beaches")
    staff.write("albums/Print/mine.jpg", "mine")
    run_with_faults_on_one_day()
    recover()
    expect_work_done_and_no_tags_changed()
    expect text_of("albums/Print.set-aside/mine.jpg") == "mine"
  })
}

test "whatever fails, a removal is either made or explained" with scenarios {
  set_time_limit(120s)
  with_work_to_do(() => {
    staff.remove("albums/Beaches/dunes.jpg")
    run_with_faults_on_one_day()
    recover()
    if text_of("photos/dunes.jpg.txt") == "tags:\n" {
      expect album("Beaches") == "bay.jpg fort.jpg>town/fort.jpg"
    } else {
      expect_work_done_and_no_tags_changed()
      expect note("Beaches").contains("dunes.jpg was removed")
    }
  })
}

test "whatever fails, half of a refused move isn't granted" with scenarios {
  set_time_limit(120s)
  with_work_to_do(() => {
    staff.move("albums/Beaches/dunes.jpg", "albums/Print/dunes.jpg")
    run_with_faults_on_one_day()
    recover()
    expect_work_done_and_no_tags_changed()
  })
}

// Moves dunes.jpg from Beaches to Print, which for this reason can't ask for any edit.
fn move_into_doubt(doubt: Doubt) {
  match doubt {
    :no_ledger => staff.remove("albums/Print/.ledger")
    :emptied => remove_all_if_several("Print")
    :redefined => make_removals_clear()
  }

  staff.move("albums/Beaches/dunes.jpg", "albums/Print/dunes.jpg")
}

test "whatever fails, a move is undone in both albums if it's undone where it arrives"
    with scenarios {
  set_time_limit(120s)
  with_work_to_do(() => {
    move_into_doubt(each(Doubt.all))
    run_with_faults_on_one_day()
    recover()
    expect_work_done_and_no_tags_changed()
    expect note("Beaches").contains("dunes.jpg was removed")
  })
}

test "such a move is undone whichever album settles first" with scenarios {
  with_work_to_do(() => {
    move_into_doubt(each(Doubt.all))
    busy = each("Beaches", "Print")
    _watcher = start_command("L")
    for number in 0..5 {
      staff.write("albums/{busy}/{number}.jpg", "pixels")
      wait(3s)
    }

    wait(1m)
    expect_work_done_and_no_tags_changed()

    staff.remove("albums/Beaches/dunes.jpg")
    wait(1m)
    expect text_of("photos/dunes.jpg.txt") == "tags:\n"
  })
}

test "a link that was removed before a power cut still counts" with scenarios {
  with_work_to_do(() => {
    staff.remove("albums/Beaches/dunes.jpg")
    power_loss()
    sync()
    expect text_of("photos/dunes.jpg.txt") == "tags:\n"
  })
}

test "an album can be deleted at any moment" with scenarios {
  set_time_limit(120s)
  with_work_to_do(() => {
    _ = meddle(() => staff.remove("albums/Beaches"))
    expect_work_done_and_no_tags_changed()
  })
}

test "a deletion that misses the newest link changes no tags" with scenarios {
  set_time_limit(120s)
  with_work_to_do(() => {
    can_swap = each(true, false)
    main_host().edit_disk(disk => disk.supports_swaps = can_swap)
    _ = meddle(() => {
      for name in ["bay.jpg", "cove.jpg", "dunes.jpg", ".ledger", ".stamp"] {
        staff.remove("albums/Beaches/{name}")
      }
    })

    expect_work_done_and_no_tags_changed()
  })
}

// Like `rm ALBUM/*`, which leaves the hidden files. Removing a lone link would be a true removal.
fn remove_all_if_several(name: Str) {
  links = staff.links_in(name)
  if links.size > 1 {
    for link in links { staff.remove("albums/{name}/{link}") }
  }
}

// Print keeps the same photos, but taking one out of it by hand would now change a tag.
fn make_removals_clear() { staff.write("albums.txt", "Beaches = beach\nPrint = print") }

test "all of an album's links can be removed at any moment" with scenarios {
  set_time_limit(120s)
  with_work_to_do(() => {
    make_removals_clear()
    name = each("Beaches", "Print")
    _ = meddle(() => remove_all_if_several(name))
    expect_work_done_and_no_tags_changed()
  })
}

test "an album that was once sorted into a folder can be emptied at any moment" with scenarios {
  set_time_limit(120s)
  with_work_to_do(() => {
    staff.make_folder("albums/Beaches.set-aside/best")
    staff.add_link("Beaches.set-aside/best", "bay.jpg")
    staff.make_folder("albums/Beaches/raw")
    _ = meddle(() => remove_all_if_several("Beaches"))
    expect_work_done_and_no_tags_changed()
  })
}

test "an album can be emptied at any moment, whatever is in its folders, old or new"
    with scenarios {
  set_time_limit(120s)
  with_work_to_do(() => {
    staff.make_folder("albums/Beaches/raw")
    folder = each("Beaches/raw/best", "Beaches.set-aside/raw")
    staff.make_folder("albums/{folder}")
    if each(true, false) {
      staff.add_link(folder, "bay.jpg")
    } else {
      staff.make_unreadable("albums/{folder}")
    }

    // This is how a file manager deletes, and it works on what can't be read.
    staff.make_folder("trash")
    _ = meddle(() => {
      for name in staff.links_in("Beaches") { staff.move("albums/Beaches/{name}", "trash/{name}") }
    })

    expect_work_done_and_no_tags_changed()
  })
}

test "all of an album's links can be removed as it's being filled" with scenarios {
  set_time_limit(120s)
  with_work_to_do(() => {
    staff.remove("albums/Beaches")
    _ = meddle(() => remove_all_if_several("Beaches"))
    expect_work_done_and_no_tags_changed()
  })
}

test "whatever fails, all of an album's links can be removed afterward" with scenarios {
  set_time_limit(120s)
  with_work_to_do(() => {
    make_removals_clear()
    run_with_faults_on_one_day()
    remove_all_if_several("Print")
    recover()
    expect_work_done_and_no_tags_changed()
  })
}

test "a real file that's moved over a link at any moment is kept" with scenarios {
  set_time_limit(120s)
  with_work_to_do(() => {
    staff.write("mine.jpg", "mine")
    if meddle(() => staff.move("mine.jpg", "albums/Beaches/cove.jpg")) {
      expect text_of("albums/Beaches.set-aside/cove.jpg") == "mine"
    }

    expect_work_done_and_no_tags_changed()
  })
}

test "a link that's renamed over one that's leaving, at any moment, keeps its tags" with scenarios {
  set_time_limit(120s)
  with_work_to_do(() => {
    if meddle(() => staff.move("albums/Beaches/dunes.jpg", "albums/Beaches/cove.jpg")) {
      expect sample.changed_files() == ["town/fort.jpg.txt"]
      expect album("Beaches") == "bay.jpg cove.jpg>dunes.jpg fort.jpg>town/fort.jpg"
    }
  })
}

type Unwanted = real_file | stray_link | refused_link | second_link | hidden_link

// Puts something in Beaches that the next run will take out, and returns its path.
fn Unwanted.plant(self) -> Text {
  path = if self is :hidden_link { "albums/Beaches/.odd.jpg" } else { "albums/Beaches/odd.jpg" }
  match self {
    :real_file => staff.write(path, "mine")
    :stray_link => staff.make_link(path, "nowhere")
    :refused_link => staff.make_link(path, "../../photos/expired.jpg")
    :second_link => staff.make_link(path, "../../photos/dunes.jpg")
    :hidden_link => staff.move("albums/Beaches/cove.jpg", path)
  }

  path
}

test "whatever the watcher takes out, it never takes a photo's last link by mistake"
    with scenarios {
  set_time_limit(120s)
  with_work_to_do(() => {
    path = each(Unwanted.all).plant()
    _ = meddle(() => staff.move("albums/Beaches/dunes.jpg", path))
    expect sample.changed_files() == ["town/fort.jpg.txt"]
    expect staff.links_in("Beaches").size == 3 and album("Beaches").contains("dunes.jpg")
  })
}

test "a link that's removed at any moment counts" with scenarios {
  set_time_limit(120s)
  with_work_to_do(() => {
    if meddle(() => staff.remove("albums/Beaches/dunes.jpg")) {
      expect text_of("photos/dunes.jpg.txt") == "tags:\n"
      expect album("Beaches") == "bay.jpg fort.jpg>town/fort.jpg"
    }
  })
}

test "a link that's moved into a folder at any moment comes back, and a removal still counts"
    with scenarios {
  set_time_limit(120s)
  with_work_to_do(() => {
    staff.make_folder("albums/Beaches/best")
    has_acted = meddle(() => {
      staff.remove("albums/Beaches/dunes.jpg")
      if staff.exists("albums/Beaches/best") {
        staff.move("albums/Beaches/bay.jpg", "albums/Beaches/best/bay.jpg")
      }
    })

    expect text_of("photos/bay.jpg.txt") == "tags: beach, print\n"
    if has_acted { expect album("Beaches") == "bay.jpg fort.jpg>town/fort.jpg" }
    expect note("Beaches").contains("The link to bay.jpg")
      == staff.exists("albums/Beaches.set-aside/best/bay.jpg")
  })
}

// A photo whose tag file can't be read leaves its albums, and later comes back as a new one.
fn has_left_beaches(photo: Str) -> Bool { not text_of("albums/Beaches/.ledger").contains(photo) }

test "whatever fails, a link that was moved into a folder comes back" with scenarios {
  set_time_limit(120s)
  with_work_to_do(() => {
    staff.make_folder("albums/Beaches/best")
    staff.move("albums/Beaches/dunes.jpg", "albums/Beaches/best/dunes.jpg")
    run_with_faults_on_one_day()
    has_left = has_left_beaches("dunes.jpg")
    recover()
    expect_work_done_and_no_tags_changed()
    expect note("Beaches").contains("The link to dunes.jpg was moved into a folder") != has_left
  })
}

test "whatever fails, moving photos alters no tags and keeps their links' names" with scenarios {
  set_time_limit(120s)
  with_work_to_do(() => {
    sync()
    staff.move("photos/town", "photos/city")
    for suffix in ["", ".txt"] {
      staff.move("photos/bay.jpg{suffix}", "photos/city/bay.jpg{suffix}")
    }

    run_with_faults_on_one_day()
    recover()
    expect album("Beaches") == "bay.jpg>city/bay.jpg dunes.jpg fort.jpg>city/fort.jpg"
    expect album("Print") == "bay.jpg>city/bay.jpg fort.jpg>city/fort.jpg"
    expect note("Beaches") == "(missing)" and note("Print") == "(missing)"

    staff.move("photos/city", "photos/town")
    for suffix in ["", ".txt"] {
      staff.move("photos/town/bay.jpg{suffix}", "photos/bay.jpg{suffix}")
    }

    sync()
    expect_work_done_and_no_tags_changed()
  })
}

test "a photo that's moved at any moment keeps its tags and its link's name" with scenarios {
  set_time_limit(120s)
  with_work_to_do(() => {
    has_acted = meddle(() => {
      for suffix in ["", ".txt"] {
        staff.move("photos/bay.jpg{suffix}", "photos/town/bay.jpg{suffix}")
      }
    })

    if has_acted {
      expect album("Beaches") == "bay.jpg>town/bay.jpg dunes.jpg fort.jpg>town/fort.jpg"
      expect album("Print") == "bay.jpg>town/bay.jpg fort.jpg>town/fort.jpg"
      expect text_of("photos/town/bay.jpg.txt") == "tags: beach, print\n"
    }
  })
}

test "whatever fails, a link that's put back or rewritten keeps its name" with scenarios {
  set_time_limit(120s)
  with_work_to_do(() => {
    staff.move("albums/Beaches/dunes.jpg", "albums/Beaches/cover.jpg")
    sync()
    staff.make_folder("albums/Beaches/best")
    staff.move("albums/Beaches/cover.jpg", "albums/Beaches/best/cover.jpg")
    staff.remove("albums/Beaches/bay.jpg")
    staff.make_link("albums/Beaches/front.jpg", "/here/L/photos/bay.jpg")
    staff.flush("albums/Beaches")  // Or a power cut could lose that link, and keep the removal.
    run_with_faults_on_one_day()
    links: List<Text> = [
      if has_left_beaches("dunes.jpg") { "dunes.jpg" } else { "cover.jpg>dunes.jpg" },
      if has_left_beaches("bay.jpg") { "bay.jpg" } else { "front.jpg>bay.jpg" },
      "fort.jpg>town/fort.jpg",
    ]

    recover()
    expect album("Beaches") == links.sorted().join(" ")
  })
}

test "whatever fails, a link that was moved into another album's folder comes back" with scenarios {
  set_time_limit(120s)
  with_work_to_do(() => {
    make_removals_clear()
    sync()

    // Beaches is updated first, so the folder goes before the link is back.
    staff.make_folder("albums/Beaches/best")
    staff.move("albums/Print/bay.jpg", "albums/Beaches/best/bay.jpg")
    run_with_faults_on_one_day()
    recover()
    expect_work_done_and_no_tags_changed()

    staff.remove("albums/Print/bay.jpg")
    sync()
    expect text_of("photos/bay.jpg.txt") == "tags: beach\n"
  })
}

test "a link that's moved into another album's folder at any moment comes back" with scenarios {
  set_time_limit(120s)
  with_work_to_do(() => {
    staff.make_folder("albums/Print/best")
    if each(false, true) { staff.add_link("Print/best", "dunes.jpg") }
    _ = meddle(() => {
      if staff.exists("albums/Print/best") {
        staff.move("albums/Beaches/dunes.jpg", "albums/Print/best/cover.jpg")
      }
    })

    expect_work_done_and_no_tags_changed()
    expect note("Beaches").contains("The link to dunes.jpg")
      == staff.exists("albums/Print.set-aside/best/cover.jpg")
  })
}

test "a folder that has another album's link can be moved at any moment" with scenarios {
  set_time_limit(120s)
  with_work_to_do(() => {
    staff.make_folder("albums/Print/best")
    staff.move("albums/Beaches/dunes.jpg", "albums/Print/best/dunes.jpg")
    to = each("Print/better", "Beaches/best")
    _ = meddle(() => {
      if staff.exists("albums/Print/best") { staff.move("albums/Print/best", "albums/{to}") }
    })

    expect_work_done_and_no_tags_changed()
  })
}

test "whatever fails, a folder counts in an album whose line has a mistake" with scenarios {
  set_time_limit(120s)
  with_work_to_do(() => {
    list = text_of("albums.txt")
    staff.write("albums.txt", "{list} and")
    staff.make_folder("albums/Print/best")
    staff.move("albums/Beaches/dunes.jpg", "albums/Print/best/dunes.jpg")
    run_with_faults_on_one_day()
    staff.write("albums.txt", list)
    recover()
    expect_work_done_and_no_tags_changed()
  })
}
