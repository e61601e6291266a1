// These tests run the real main on a simulated machine.
import server/scenarios { CommandResult, main_host, move_clock, run_command }
import ./staff { album, changed_files, expect_albums_as_at_first, sync, text_of }

// Runs a scene in a library whose albums have been filled.
fn in_library(scene: fn()) {
  scenarios.run(main, autostart: false, settings: ["TZ=UTC"], files: staff.files, () => {
    sync()
    scene()
  })
}

test "albums are filled, and a second run changes nothing" with scenarios {
  in_library(() => {
    expect_albums_as_at_first()
    expect staff.run_once() == CommandResult {}
    expect_albums_as_at_first()
    expect changed_files().is_empty()
  })
}

test "albums follow tags, dates, photos and definitions" with scenarios {
  in_library(() => {
    staff.write("photos/town/fort.jpg.txt", "tags: Beach, print")
    for suffix in ["", ".txt"] { staff.move("photos/bay.jpg{suffix}", "photos/b.jpg{suffix}") }
    move_clock(24h)
    sync()
    expect album("Print") == "b.jpg fort.jpg>town/fort.jpg"

    staff.write("albums.txt", "Print = not print")
    sync()
    expect album("Print") == "dunes.jpg"
  })
}

test "a real file in an album is set aside, and never replaces another" with scenarios {
  in_library(() => {
    for contents in ["first", "second"] {
      staff.write("albums/Print/new.jpg", contents)
      sync()
    }

    expect_albums_as_at_first()
    expect text_of("albums/Print.set-aside/new.jpg") == "first"
    expect text_of("albums/Print.set-aside/new (2).jpg") == "second"
  })
}

test "an album whose folder is a link to the photos is reported, and isn't touched" with scenarios {
  in_library(() => {
    staff.remove("albums/Print")
    staff.make_link("albums/Print", "../photos")
    result = staff.run_once()
    expect result.exit_code == 1 and result.stderr.contains("albums/Print")
    expect changed_files().is_empty()
  })
}

test "a disk that can't swap names works too" with scenarios {
  in_library(() => {
    main_host().edit_disk(disk => disk.supports_swaps = false)
    move_clock(24h)
    sync()
    expect album("Print") == "bay.jpg"
  })
}

test "a folder that isn't a library is refused" with scenarios {
  in_library(() => {
    expect run_command("L/photos --once") == CommandResult {
      exit_code: 2,
      stderr: "albums: \"L/photos/photos\": no such file or folder\n",
    }
  })
}
