// These tests leave the real main running on a simulated machine, while the staff work.
import server/scenarios { HostProcess, main_host, move_clock, start_command, wait }
import ./testing/runs
import ./testing/samples/dated_photos { expect_albums_as_at_first, sample }
import ./testing/scenes { Sample }
import ./testing/staff { album, note, text_of }

// It's 09:00 UTC, which is 05:00 in the eastern Caribbean.
fn while_watching(scene: fn(HostProcess)) {
  Sample { ..sample, time_zone: "AST4" }.before_first_run(() => {
    watcher = start_command("L")
    wait(3s)
    scene(watcher)
  })
}

test "a tag that's edited takes effect at once, and a link once its album is still" with scenarios {
  while_watching(_ => {
    staff.write("photos/dunes.jpg.txt", "tags: beach, print")
    wait(1s)
    expect album("Print") == "bay.jpg cove.jpg dunes.jpg"

    staff.remove("albums/Beaches/bay.jpg")
    wait(4s)
    expect sample.changed_files() == ["dunes.jpg.txt"]
    wait(2s)
    expect text_of("photos/bay.jpg.txt") == "tags: print\n"
      and album("Print") == "cove.jpg dunes.jpg"
  })
}

test "photos leave and arrive at local midnight" with scenarios {
  while_watching(_ => {
    staff.write("photos/town/fort.jpg.txt", "tags: beach, print\nfrom: 2027-03-02")
    move_clock(18h + 58m)
    wait(110s)
    expect album("Print") == "bay.jpg cove.jpg"
    wait(10s)
    expect album("Print") == "bay.jpg fort.jpg>town/fort.jpg"
    wait(1m)
    expect sample.changed_files() == ["town/fort.jpg.txt"] and note("Print") == "(missing)"

    move_clock(-24h)
    wait(61s)
    expect album("Print") == "bay.jpg cove.jpg"
  })
}

test "deleting an album slowly changes no tags, whichever file goes first" with scenarios {
  while_watching(_ => {
    names = ["bay.jpg", "cove.jpg", "dunes.jpg", ".ledger", ".stamp"]
    first = each(0..5)
    for name in names[first..] + names[..first] {
      staff.remove("albums/Beaches/{name}")
      wait(4s)
    }

    staff.remove("albums/Beaches")
    wait(1m)
    expect_albums_as_at_first()
    expect sample.changed_files().is_empty() and note("Beaches").contains("The album was deleted")
  })
}

// The deletion removes one link, and then takes its time over files whose paths have this prefix.
fn expect_slow_deletion_to_change_no_tags(prefix: Str) {
  while_watching(_ => {
    paths = List.filled_by(5, number => "albums/Beaches/{prefix}{number}.jpg")
    staff.make_folder(paths[0].cut_last('/').0)
    for path in paths { staff.write(path, "pixels") }
    staff.remove("albums/Beaches/bay.jpg")
    for path in paths {
      wait(4s)
      staff.remove(path)
    }

    staff.remove("albums/Beaches")
    wait(1m)
    expect sample.changed_files().is_empty()
    expect_albums_as_at_first()
  })
}

test "a deletion that's busy in a folder of real files hasn't stalled" with scenarios {
  expect_slow_deletion_to_change_no_tags("raw/")
}

test "a deletion that's busy among hidden thumbnails hasn't stalled" with scenarios {
  expect_slow_deletion_to_change_no_tags(".thumbnails/")
}

test "a deletion hasn't stalled, wherever in the album it's busy" with scenarios {
  expect_slow_deletion_to_change_no_tags(
    "{each("", "a/", ".a/")}{each("", "b/", ".b/")}{each("", ".")}"
  )
}

test "a folder isn't set aside while it's being copied into an album" with scenarios {
  while_watching(_ => {
    staff.make_folder("albums/Beaches/raw")
    for number in 0..5 {
      wait(4s)
      expect staff.exists("albums/Beaches/raw")
      staff.write("albums/Beaches/raw/{number}.jpg", "pixels")
    }

    wait(1m)
    expect_albums_as_at_first()
    expect staff.exists("albums/Beaches.set-aside/raw/4.jpg")
  })
}

test "deleting every album changes no tags" with scenarios {
  while_watching(_ => {
    staff.remove("albums")
    wait(1m)
    expect_albums_as_at_first()
    expect sample.changed_files().is_empty()
  })
}

test "while the list is missing, no album goes and photos still expire" with scenarios {
  while_watching(_ => {
    staff.remove("albums.txt")
    move_clock(24h)
    wait(2m)
    expect album("Beaches") == "bay.jpg dunes.jpg" and album("Print") == "bay.jpg"
    expect sample.changed_files().is_empty() and text_of("problems.txt").starts_with("albums.txt")
  })
}

test "an album doesn't go while the list is being saved" with scenarios {
  while_watching(_ => {
    staff.move("albums/Print/bay.jpg", "albums/Print/cover.jpg")
    wait(12s)
    list = text_of("albums.txt")
    staff.write("albums.txt", "")
    wait(4s)
    staff.write("albums.txt", list)
    wait(1m)
    expect album("Print") == "cove.jpg cover.jpg>bay.jpg"
  })
}

test "a change that the system doesn't report is noticed within five minutes" with scenarios {
  while_watching(_ => {
    main_host().edit_disk(disk => disk.files["L/photos/bay.jpg.txt"] = "tags: beach".bytes)
    wait(4m)
    expect album("Print") == "bay.jpg cove.jpg"
    wait(1m)
    expect album("Print") == "cove.jpg"
  })
}

test "after the disk fails, the watcher soon tries again by itself" with scenarios {
  set_time_limit(120s)
  while_watching(_ => {
    staff.write("photos/town/fort.jpg.txt", "tags: history, reef\n")
    simulate(only: [:error], () => wait(1s))
    wait(30s)
    expect album("Water") == "bay.jpg cove.jpg dunes.jpg fort.jpg>town/fort.jpg"
    expect sample.changed_files() == ["town/fort.jpg.txt"] and not staff.exists("problems.txt")
  })
}

test "a change that was taken back has to settle afresh if it's made again" with scenarios {
  while_watching(_ => {
    staff.remove("albums/Beaches/bay.jpg")
    wait(3s)
    staff.add_link("Beaches", "bay.jpg")
    wait(1m)
    staff.remove("albums/Beaches/bay.jpg")
    wait(4s)
    expect sample.changed_files().is_empty()
    wait(2s)
    expect sample.changed_files() == ["bay.jpg.txt"]
  })
}

test "a link that's put straight back changes no tags" with scenarios {
  while_watching(_ => {
    staff.remove("albums/Beaches/bay.jpg")
    wait(3s)
    staff.add_link("Beaches", "bay.jpg")
    wait(1m)
    expect sample.changed_files().is_empty() and note("Beaches") == "(missing)"
  })
}

test "a move waits for both its albums, and a busy album holds up no others" with scenarios {
  while_watching(_ => {
    staff.move("albums/Beaches/dunes.jpg", "albums/Print/dunes.jpg")
    staff.remove("albums/Water/cove.jpg")
    for number in 0..5 {
      staff.write("albums/Print/{number}.jpg", "pixels")
      wait(3s)
    }

    expect sample.changed_files() == ["cove.jpg.txt"]
    wait(1m)
    expect sample.changed_files() == ["cove.jpg.txt"]
      and note("Beaches").contains("No tags could do it")
  })
}

test "a second copy is refused, and a signal stops the first" with scenarios {
  while_watching(watcher => {
    result = runs.run_once()
    expect result.exit_code == 2 and result.stderr.contains("another copy")
    watcher.signal(:term)
    expect watcher.wait_for_exit(1s) == 143
  })
}

// Watches the library as `path`, which `divert` then makes lead somewhere else, as to a backup.
fn expect_diverted_watcher_to_stop(path: Str, divert: fn()) {
  sample.before_first_run(() => {
    for folder in ["live", "backup"] {
      staff.make_folder("{folder}/board/photos")
      staff.write("{folder}/board/albums.txt", "Beaches = beach")
      staff.write("{folder}/board/photos/bay.jpg", "pixels")
      staff.write("{folder}/board/photos/bay.jpg.txt", "tags: beach")
    }

    staff.make_link("current", "live")
    watcher = start_command(path)
    wait(3s)
    divert()
    (first, second) = if staff.exists("old") { ("old", "live") } else { ("live", "backup") }
    before = text_of("{second}/board/photos/bay.jpg.txt")
    staff.remove("{first}/board/albums/Beaches/bay.jpg")
    wait(1m)
    expect text_of("{second}/board/photos/bay.jpg.txt") == before
    expect watcher.wait_for_exit(1s) == 2
  })
}

test "a backup that takes the place of a folder above the library isn't edited" with scenarios {
  expect_diverted_watcher_to_stop("L/live/board", () => {
    staff.move("live", "old")
    staff.move("backup", "live")
  })
}

test "the watcher stops however its path ceases to lead to its library" with scenarios {
  expect_diverted_watcher_to_stop("L/current/board", () => {
    (is_moved, is_replaced) = (each(false, true), each(false, true))
    if is_moved {
      staff.move("live", "old")
      if is_replaced { staff.move("backup", "live") }
    } else {
      staff.remove("current")
      if is_replaced { staff.make_link("current", "backup") }
    }
  })
}
