// The real main is stopped at each of its file operations in turn as it clears an album away, to
// crash it or to have the staff act just then.
import server/scenarios
import ./testing/runs { recover, run_once, run_with_faults, run_with_pause, sync }
import ./testing/samples/summer_campaign {
  during_campaign, expect_summer_gone, put_summer_back, take_out_summer,
}
import ./testing/staff { album, text_of }

// Summer's line has been taken out, and the next run has some of everything to clear away.
fn with_summer_ending(scene: fn()) {
  during_campaign(only: :once, _ => {
    for name in ["Summer/.DS_Store", "Summer/Thumbs.db", "Summer.set-aside/best/.directory"] {
      staff.write("albums/{name}", "")
    }

    take_out_summer()
    scene()
  })
}

test "if it's killed or the disk fails, the next run finishes clearing an album away"
    with scenarios {
  set_time_limit(120s)
  with_summer_ending(() => {
    staff.make_folder("albums/Drafts")
    run_with_faults(except: [:power_loss])
    sync()
    expect staff.exists("albums/Drafts")
    staff.remove("albums/Drafts")
    expect_summer_gone()
  })
}

test "whatever a power cut brings back is cleared away again" with scenarios {
  set_time_limit(120s)
  with_summer_ending(() => {
    run_with_faults()
    recover()
    expect_summer_gone()
  })
}

test "whatever fails, an album whose line is put back is filled again" with scenarios {
  set_time_limit(120s)
  with_summer_ending(() => {
    run_with_faults()
    put_summer_back()
    recover()
    expect album("Summer") == "bay.jpg cove.jpg" and not staff.exists("albums/.Summer.leaving")
  })
}

test "whatever fails, a photo is kept, and another album's link comes back" with scenarios {
  set_time_limit(120s)
  with_summer_ending(() => {
    staff.make_folder("albums/Summer/new")
    staff.write("albums/Summer/new/mine.jpg", "mine")
    staff.move("albums/Beaches/cove.jpg", "albums/Summer/new/cove.jpg")
    run_with_faults()
    expect run_once().exit_code == 1
    expect text_of("albums/Summer.set-aside/new/mine.jpg") == "mine"
    expect album("Beaches") == "bay.jpg cove.jpg" and album("Summer.set-aside") == "new!"
  })
}

test "a photo that's dropped in at any moment is kept, and problems.txt says where" with scenarios {
  set_time_limit(120s)
  with_summer_ending(() => {
    staff.write("mine.jpg", "mine")
    (folder, name) = each(("Summer", "mine.jpg"), ("Summer.set-aside/best/old", "bay.jpg"))
    _ = run_with_pause(() => {
      if staff.exists("albums/{folder}") { staff.move("mine.jpg", "albums/{folder}/{name}") }
    })

    _ = run_once()
    if staff.exists("mine.jpg") { return expect_summer_gone() }
    [problem] = text_of("problems.txt").lines() else panic("there should be one problem")
    expect text_of(problem.cut(':').0) == "mine"
  })
}
