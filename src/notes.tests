// The staff read the notes, mostly after the real main has failed to do what they're about.
import server/scenarios { move_clock, wait }
import ./testing/runs { recover, run_once, run_with_faults, sync }
import ./testing/samples/beaches_and_forts { all_beaches, sample }
import ./testing/samples/overlapping_albums
import ./testing/staff { album, note, text_of }

test "a note doesn't say that a file has been moved until it has" with scenarios {
  sample.in_each_mode(mode => {
    staff.write("albums/Beaches.set-aside", "in the way")
    staff.write("albums/Beaches/real.jpg", "pixels")
    if mode is :watching { wait(1m) } else { expect run_once().exit_code == 1 }
    expect album("Beaches").contains("real.jpg!")
    expect text_of("problems.txt").contains("albums/Beaches.set-aside")
    expect note("Beaches").count("real.jpg") == 1 and not note("Beaches").contains("moved")

    staff.remove("albums/Beaches.set-aside")
    mode.settle()
    expect album("Beaches") == all_beaches and not staff.exists("problems.txt")
    expect text_of("albums/Beaches.set-aside/real.jpg") == "pixels"
    expect note("Beaches").count("real.jpg") == 1
    expect note("Beaches").contains("has been moved to albums/Beaches.set-aside")
  })
}

// What someone does to Beaches, what its note then names, and how that says it has been dealt with.
table Mishap   | subject: Str  | report: Str {
  real_file    | "real.jpg"    | "has been moved"
  stray_link   | "odd.jpg"     | "was removed"
  overwritten  | "bay.jpg"     | "has been put back"
  refused_link | "gone.jpg"    | "has been undone"
  doubted_link | "fort.jpg"    | "Took out"
  emptied      | "deleting it" | "has been restored"
}

fn Mishap.happen(self) {
  match self {
    :real_file | :overwritten => {
      staff.write("mine", "pixels")
      staff.move("mine", "albums/Beaches/{@subject}")
    }
    :stray_link => staff.make_link("albums/Beaches/{@subject}", "nowhere")
    :refused_link | :doubted_link => staff.add_link("Beaches", @subject)
    :emptied => for link in all_beaches.words() { staff.remove("albums/Beaches/{link}") }
  }

  if self is :doubted_link { staff.remove("albums/Beaches/.ledger") }
  staff.flush("albums/Beaches")
}

fn Mishap.is_over(self) -> Bool {
  match self {
    :overwritten => album("Beaches").words().has(@subject)
    :emptied => not album("Beaches").is_empty()
    else => not album("Beaches").contains(@subject)
  }
}

test "whatever fails, a note only reports what has been done" with scenarios {
  set_time_limit(120s)
  sample.in_mode(:once, () => {
    mishap = each(Mishap.all)
    mishap.happen()
    run_with_faults()
    expect mishap.is_over() or not note("Beaches").contains(mishap.report)

    // While photos/ can't be read, an empty album is in step, so there's nothing to explain.
    was_in_step = mishap is :emptied and not text_of("albums/Beaches/.ledger").contains(".jpg")
    recover()
    expect album("Beaches") == all_beaches
    expect note("Beaches").contains(mishap.subject) != was_in_step
  })
}

test "a note says a thing once a day, and doesn't come back once it's deleted" with scenarios {
  overlapping_albums.sample.in_mode(:once, () => {
    name = "Beaches for print"
    for (delay, dates) in [(0h, "2027-03-01"), (1h, "2027-03-01"), (24h, "2027-03-01 2027-03-02")] {
      move_clock(delay)
      staff.remove("albums/{name}/bay.jpg")
      sync()
      text = note(name)
      paragraphs = text.trim().split_text("\n\n")
      expect paragraphs.map(paragraph => paragraph.cut(':').0).join(" ") == dates
    }

    staff.remove("albums/{name}.note.txt")
    sync()
    expect note(name) == "(missing)"
    overlapping_albums.expect_all_as_at_first()
  })
}
