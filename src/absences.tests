import server/scenarios { wait }
import ./testing/runs { run_once, sync }
import ./testing/samples/summer_campaign {
  during_campaign, expect_whole, put_summer_back, take_out_summer,
}
import ./testing/staff { album, note }

test "an album is finished once a sound list has been without it for long enough" {
  var absences = Absences.new(5s)
  start = Clock.monotonic()
  (sound, faulty) = (AlbumList {}, AlbumList { mistakes: ["oops"] })
  absences.start_pass(start)
  expect not absences.is_finished("A", sound, start + 1s)
  absences.start_pass(start + 5s)
  expect not absences.is_finished("A", sound, start + 9s)
  absences.start_pass(start + 6s)
  expect absences.is_finished("A", sound, start + 9s)
  expect not absences.is_finished("B", sound, start + 9s)

  absences.start_pass(start + 20s)
  expect not absences.is_finished("A", faulty, start + 20s)
  absences.start_pass(start + 30s)
  expect not absences.is_finished("A", sound, start + 30s)
}

test "nothing goes if the line is put back in time, however often" with scenarios {
  during_campaign(only: :watching, _ => {
    for _ in 0..3 {
      take_out_summer()
      wait(4s)
      put_summer_back()
      wait(1s)
    }

    wait(1m)
    expect_whole("Summer")
  })
}

test "the wait starts when the line goes, even if the album was already settling" with scenarios {
  during_campaign(only: :watching, _ => {
    staff.move("albums/Summer/bay.jpg", "albums/Summer/cover.jpg")
    wait(3s)
    take_out_summer()
    wait(4s)
    expect album("Summer") == "cove.jpg cover.jpg>bay.jpg"
    wait(8s)
    expect album("Summer") == "(missing)"
  })
}

test "an album that had begun to go stays as it is while the list has a mistake" with scenarios {
  during_campaign(only: :once, _ => {
    // This is how a run that's killed before it takes any link out leaves the ledger.
    ledger = staff.text_of("albums/Summer/.ledger")
    staff.write("albums/Summer/.ledger", ledger.replace(`"definition":"summer"`, `"definition":""`))
    take_out_summer("oops")
    expect run_once().exit_code == 1
    expect_whole("Summer")

    take_out_summer()
    sync()
    expect album("Summer") == "(missing)"
  })
}

test "a move into a finished album whose folder can't go is undone" with scenarios {
  during_campaign(scene => {
    staff.write("albums/Summer/.mine.jpg", "mine")
    take_out_summer()
    _ = scene.settle(has_problems: true)
    staff.drag("Beaches/bay.jpg", "Summer/bay.jpg")
    _ = scene.settle(has_problems: true)
    expect album("Beaches") == "bay.jpg cove.jpg" and album("Summer") == ""
    expect note("Beaches").contains("No tags could do it") and note("Summer") == "(missing)"
  })
}
