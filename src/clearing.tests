// Campaigns end, both while the real main is watching and between runs with --once.
import server/scenarios { main_host, wait }
import ./testing/runs { run_once, sync }
import ./testing/samples/overlapping_albums
import ./testing/samples/summer_campaign {
  Scene, during_campaign, expect_summer_gone, expect_whole, put_summer_back, take_out_summer,
}
import ./testing/staff { album, note, text_of }

fn expect_summer_to_go(scene: Scene) {
  take_out_summer()
  log = scene.settle()
  expect_summer_gone()
  expect log.count("Summer.note.txt") == 1 and log.count("Summer.set-aside") == 1
}

test "a finished album's folder, note and set-aside folder go" with scenarios {
  during_campaign(scene => expect_summer_to_go(scene))
}

test "file managers' files go with them, however often Thumbs.db was set aside" with scenarios {
  during_campaign(scene => {
    for name in [".DS_Store", ".directory"] { staff.write("albums/Summer/{name}", "") }
    staff.write("albums/Summer.set-aside/best/.DS_Store", "")
    for _ in 0..each(1, 2) {
      staff.write("albums/Summer/Thumbs.db", "")
      _ = scene.settle()
    }

    expect staff.exists("albums/Summer.set-aside/Thumbs.db")
    expect_summer_to_go(scene)
  })
}

test "so does a Thumbs.db that's made as the line is taken out" with scenarios {
  during_campaign(scene => {
    staff.write("albums/Summer.set-aside/Thumbs.db", "")
    staff.write("albums/Summer/Thumbs.db", "")
    take_out_summer()
    _ = scene.settle()
    expect_summer_gone()
  })
}

test "hidden links go, and a hidden file keeps its folder until it's moved" with scenarios {
  during_campaign(scene => {
    staff.make_folder("albums/Summer/.trash/old")
    staff.add_link("Summer/.trash/old", "bay.jpg")
    staff.make_link("albums/Summer/.cover.jpg", "../../photos/bay.jpg")
    staff.write("albums/Summer/.DS_Store", "")
    (file, top) = each((".mine.jpg", ".mine.jpg"), (".trash/mine.jpg", ".trash"))
    staff.write("albums/Summer/{file}", "mine")
    take_out_summer()
    for _ in 0..2 {
      _ = scene.settle(has_problems: true)
      expect Set.of(staff.names_in("albums/Summer")) == Set<Text>.of([".ledger", ".stamp", top])
      expect text_of("problems.txt").starts_with("albums/Summer/{file}: it hasn't been cleared")
      expect note("Summer") == "(missing)" and not staff.exists("albums/Summer.set-aside")
    }

    staff.move("albums/Summer/{top}", "rescued")
    _ = scene.settle()
    expect_summer_gone()
  })
}

test "nothing goes while someone is still busy in the album" with scenarios {
  during_campaign(only: :watching, scene => {
    take_out_summer()
    for (from, to) in [("bay", "a"), ("a", "b"), ("b", "c")] {
      staff.move("albums/Summer/{from}.jpg", "albums/Summer/{to}.jpg")
      wait(4s)
    }

    expect staff.exists("albums/Summer.note.txt")
      and album("Summer.set-aside/best/old") == "bay.jpg"
    _ = scene.settle()
    expect_summer_gone()
  })
}

test "an album that's deleted by hand keeps its note and its set-aside folder" with scenarios {
  during_campaign(scene => {
    had = note("Summer")
    staff.remove("albums/Summer")
    _ = scene.settle()
    expect_whole("Summer")
    expect note("Summer").starts_with(had)
  })
}

test "nothing goes while the list has a mistake" with scenarios {
  during_campaign(scene => {
    take_out_summer("oops")
    _ = scene.settle(has_problems: true)
    expect_whole("Summer")
    expect_summer_to_go(scene)
  })
}

test "nothing goes while the list is missing or can't be read" with scenarios {
  during_campaign(only: :watching, scene => {
    take_out_summer()
    wait(3s)
    if each(true, false) { staff.remove("albums.txt") } else { staff.make_unreadable("albums.txt") }
    _ = scene.settle(has_problems: true)
    expect_whole("Summer")
    staff.remove("albums.txt")
    expect_summer_to_go(scene)
  })
}

test "a note and a set-aside folder that were left earlier go, and another folder stays"
    with scenarios {
  during_campaign(scene => {
    staff.write("albums/Easter.note.txt", "")
    for folder in ["Easter.set-aside/old", "Drafts"] { staff.make_folder("albums/{folder}") }
    log = scene.settle()
    expect not staff.exists("albums/Easter.note.txt")
      and not staff.exists("albums/Easter.set-aside")
    expect log.lines().size == 2
      and log.contains("Easter.note.txt")
      and log.contains("Easter.set-aside")
    expect staff.exists("albums/Drafts")
    expect_whole("Summer")
  })
}

test "what only looks like a finished album's is left alone" with scenarios {
  during_campaign(scene => {
    folders = ["Easter", "Easter.note.txt", ".old.set-aside", ".set-aside"]
    files = ["Easter/.DS_Store", ".note.txt", "Summer.set-aside.note.txt", "note.txt"]
    for folder in folders[..] + ["Easter.set-aside"] { staff.make_folder("albums/{folder}") }
    for file in files { staff.write("albums/{file}", "") }
    _ = scene.settle()
    expect not staff.exists("albums/Easter.set-aside")
    for name in folders[..] + files { expect staff.exists("albums/{name}") }
  })
}

test "an album that comes back after it has gone starts afresh" with scenarios {
  during_campaign(scene => {
    expect_summer_to_go(scene)
    put_summer_back()
    _ = scene.settle()
    expect album("Summer") == "bay.jpg cove.jpg"
    expect note("Summer") == "(missing)" and not staff.exists("albums/Summer.set-aside")
  })
}

test "real files stay and are named, and the rest goes" with scenarios {
  during_campaign(scene => {
    staff.make_folder("albums/Summer.set-aside/Thumbs.db")
    kept = [
      "best/mine.jpg", "best/.leaving", "best/mine.jpg.txt", "Thumbs.db/a.jpg", "Thumbs (x).db",
    ]
    for name in kept { staff.write("albums/Summer.set-aside/{name}", "mine") }
    staff.add_link("Summer.set-aside/best", "cove.jpg")
    staff.write("albums/Summer/new.jpg", "mine")
    take_out_summer()
    log = scene.settle(has_problems: true)
    expect album("Summer") == "(missing)" and note("Summer") == "(missing)"
    expect not log.contains("cleared away albums/Summer.set-aside")
    expect staff.names_in("albums/Summer.set-aside/best")
      == [".leaving", "mine.jpg", "mine.jpg.txt"]
    expect text_of("problems.txt").lines().size == 6
    for name in kept[..] + ["new.jpg"] {
      path = "albums/Summer.set-aside/{name}"
      expect text_of(path) == "mine"
      expect text_of("problems.txt")
        .contains("{path}: it hasn't been cleared away: it's a real file")
      staff.remove(path)
    }

    expect scene.settle().count("Summer.set-aside") == 1
    expect_summer_gone()
  })
}

test "no link is followed" with scenarios {
  during_campaign(scene => {
    staff.make_link("albums/Summer.set-aside/all", "../../photos")
    staff.make_link("albums/Summer.set-aside/other", "../Summer 2.set-aside")
    expect_summer_to_go(scene)

    staff.make_link("albums/Easter.set-aside", "Summer 2.set-aside")
    staff.make_link("albums/Easter.note.txt", "Summer 2.note.txt")
    staff.write("albums/Carnival.set-aside", "mine")
    _ = scene.settle(has_problems: true)
    for name in ["Easter.set-aside", "Easter.note.txt", "Carnival.set-aside"] {
      expect staff.exists("albums/{name}") and text_of("problems.txt").contains("albums/{name}: ")
    }
  })
}

test "a folder that can't be cleared is named, and the rest goes" with scenarios {
  during_campaign(scene => {
    staff.make_folder("albums/Summer.set-aside/locked")
    for folder in ["", "/locked"] { staff.add_link("Summer.set-aside{folder}", "cove.jpg") }
    staff.set_mode("albums/Summer.set-aside/locked", each(0o000, 0o400, 0o500))
    take_out_summer()
    _ = scene.settle(has_problems: true)
    expect album("Summer") == "(missing)" and note("Summer") == "(missing)"
    expect staff.names_in("albums/Summer.set-aside") == ["locked"]
    expect text_of("problems.txt").starts_with("albums/Summer.set-aside/locked")
    expect text_of("problems.txt").ends_with("it hasn't been cleared away: access is denied\n")

    staff.set_mode("albums/Summer.set-aside/locked", 0o700)
    _ = scene.settle()
    expect_summer_gone()
  })
}

test "if the album's own folder is stuck, the rest goes, and only once" with scenarios {
  during_campaign(scene => {
    staff.write("albums/Summer/mine.jpg", "mine")
    staff.set_mode("albums/Summer", 0o500)
    take_out_summer()
    _ = scene.settle(has_problems: true)
    expect note("Summer") == "(missing)" and staff.names_in("albums/Summer.set-aside").is_empty()
    expect text_of("problems.txt").contains("albums/Summer: ")
    expect text_of("problems.txt").contains("albums/Summer.set-aside: ")
    expect not scene.settle(has_problems: true).contains("cleared away albums")
  })
}

test "a link that was moved into a finished album's folder still comes back" with scenarios {
  during_campaign(only: :watching, scene => {
    staff.make_folder("albums/Summer/best")
    staff.move("albums/Beaches/cove.jpg", "albums/Summer/best/cove.jpg")
    take_out_summer()

    // Beaches doesn't settle until the folder has gone.
    staff.keep_busy("Beaches", :saving_hidden_files)
    expect not staff.exists("albums/Summer.set-aside") and album("Beaches") == "bay.jpg"
    _ = scene.settle()
    expect album("Beaches") == "bay.jpg cove.jpg" and note("Beaches").contains("cove.jpg")
  })
}

test "a set-aside folder stays while the record of moved folders can't be read" with scenarios {
  during_campaign(scene => {
    staff.make_folder("albums/.moved-folders")
    take_out_summer()
    _ = scene.settle(has_problems: true)
    expect note("Summer") == "(missing)" and album("Summer.set-aside/best/old") == "bay.jpg"
    expect text_of("problems.txt").contains("albums/Summer.set-aside: ")

    staff.remove("albums/.moved-folders")
    _ = scene.settle()
    expect_summer_gone()
  })
}

test "an album keeps a note and a set-aside folder that the disk spells differently"
    with scenarios {
  during_campaign(only: :once, scene => {
    for suffix in [".note.txt", ".set-aside"] {
      staff.move("albums/Summer{suffix}", "albums/SUMMER{suffix}")
    }

    ignores_case = each(true, false)
    main_host().edit_disk(disk => disk.ignores_case = ignores_case)
    _ = scene.settle()
    expect staff.exists("albums/SUMMER.set-aside/best/old/bay.jpg") == ignores_case
    expect staff.exists("albums/SUMMER.note.txt") == ignores_case
  })
}

test "another album's ledger and stamp keep a set-aside folder until they're deleted"
    with scenarios {
  overlapping_albums.sample.in_mode(:once, () => {
    staff.move("albums/Beaches", "albums/Forts/Beaches")
    sync()
    overlapping_albums.expect_all_as_at_first()
    expect album("Forts.set-aside/Beaches") == "bay.jpg cove.jpg"

    staff.edit_list("Forts = fort\n", "")
    kept = [".stamp", ".ledger"].map(name => "albums/Forts.set-aside/Beaches/{name}")
    expect run_once().exit_code == 1
    expect text_of("problems.txt").lines().map(line => Text(line.cut(':').0)) == kept

    for path in kept { staff.remove(path) }
    sync()
    expect not staff.exists("albums/Forts.set-aside")
    expect overlapping_albums.sample.changed_files().is_empty()
  })
}
