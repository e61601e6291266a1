// The staff drag links into folders inside other albums.
import server/scenarios { wait }
import ./board { all_beaches, changed_files, in_each_mode, in_mode }
import ./staff { album, note, text_of }

// Moves something within albums/, to a path whose folders may be new.
fn drag(from: Str, to: Str) {
  staff.make_folder("albums/{to.cut_last('/').0}")
  staff.move("albums/{from}", "albums/{to}")
}

// Keeps an album from settling for 18 seconds, by renaming a link to each name in turn.
fn keep_busy(name: Str, link: Str, other_name: Str) {
  for _ in 0..3 {
    for (from, to) in [(link, other_name), (other_name, link)] {
      staff.move("albums/{name}/{from}", "albums/{name}/{to}")
      wait(3s)
    }
  }
}

fn expect_bay_to_be_back() {
  expect changed_files().is_empty()
  expect album("Beaches") == all_beaches and note("Beaches").contains("bay.jpg")
}

test "a move into another album's folder is undone, and a removal beside it counts" with scenarios {
  in_each_mode(mode => {
    drag("Beaches/bay.jpg", "Forts/best/old/cover.jpg")
    staff.remove("albums/Beaches/cove.jpg")
    mode.settle()
    expect changed_files() == ["cove.jpg.txt"] and text_of("photos/cove.jpg.txt") == "tags: print\n"
    expect album("Beaches") == "bay.jpg crowd.jpg reef.jpg"
    expect note("Beaches").contains("bay.jpg") and not note("Beaches").contains("cove.jpg")
    expect album("Forts") == "fort.jpg" and staff.exists("albums/Forts.set-aside/best")
  })
}

test "it's undone even if the folder is set aside long before the album settles" with scenarios {
  in_mode(:watching, () => {
    drag("Beaches/bay.jpg", "Forts/best/bay.jpg")
    keep_busy("Beaches", "reef.jpg", "cover.jpg")
    expect staff.exists("albums/Forts.set-aside/best")
    wait(12s)
    expect_bay_to_be_back()
  })
}
