// A library with clearances, in scenes that run the real main.
import server/scenarios { move_clock, start_command, wait }
import ./testing/runs { Mode, recover, run_once, run_with_faults, run_with_faults_on_one_day, sync }
import ./testing/samples/beaches_and_forts
import ./testing/samples/overlapping_albums
import ./testing/scenes { Sample }
import ./testing/staff { add_albums, album, edit_list, note, text_of }

const first_list = """
  clearances: print, web
  Beaches = beach
  Print = print
  Beaches for print = beach and print
  Online = beach and web

  """

// Its scenes begin on 2027-03-10.
const sample = Sample {
  days_later: 9,
  files: [
    ("L/albums.txt", first_list),
    ("L/photos/bay.jpg", "bay pixels"),
    ("L/photos/bay.jpg.txt", "tags: beach, print, web\nprint until: 2027-03-31\n"),
    ("L/photos/cove.jpg", "cove pixels"),
    ("L/photos/cove.jpg.txt", "tags: beach, web\n"),
    ("L/photos/fort.jpg", "fort pixels"),
    ("L/photos/fort.jpg.txt", "tags: fort, print\nuntil: 2027-06-30\n"),
    ("L/photos/reef.jpg", "reef pixels"),
    ("L/photos/reef.jpg.txt", "tags: beach, print\n"),
  ],
}

fn pass_days(mode: Mode, days: Int) {
  move_clock(24h * days)
  wait(1m)
  mode.settle()
}

fn expect_all_as_at_first() {
  expect sample.changed_files().is_empty()
  expect album("Beaches") == "bay.jpg cove.jpg reef.jpg"
  expect album("Print") == "bay.jpg fort.jpg reef.jpg"
  expect album("Beaches for print") == "bay.jpg reef.jpg"
  expect album("Online") == "bay.jpg cove.jpg"
}

fn choices_in(name: Str) -> List<Text> {
  note(name).lines().filter_map(line => Text(try line.strip_prefix("  - ")))
}

test "a link adds an ordinary tag, and never a clearance" with scenarios {
  sample.in_each_mode(mode => {
    for photo in ["cove.jpg", "fort.jpg"] { staff.add_link("Beaches for print", photo) }
    mode.settle()
    expect sample.changed_files() == ["fort.jpg.txt"]
    expect text_of("photos/fort.jpg.txt") == "tags: fort, print, beach\nuntil: 2027-06-30\n"
    expect album("Beaches for print") == "bay.jpg fort.jpg reef.jpg"
    expect note("Beaches for print") == """
      2027-03-10: cove.jpg was added to Beaches for print (beach and print), and that has been undone.
        A link can't change a clearance. If its licence says so, edit photos/cove.jpg.txt to clear it for print (it lacks the clearance print).


      """
  })
}

test "a removal takes off no clearance, and no other tag on a guess" with scenarios {
  sample.in_each_mode(mode => {
    staff.remove("albums/Print/reef.jpg")
    mode.settle()
    expect_all_as_at_first()
    expect note("Print").contains("edit photos/reef.jpg.txt to end the clearance print.")

    staff.remove("albums/Beaches for print/bay.jpg")
    mode.settle()
    expect_all_as_at_first()
    expect choices_in("Beaches for print") == ["end the clearance print", `remove the tag "beach"`]

    staff.remove("albums/Beaches/bay.jpg")
    mode.settle()
    expect text_of("photos/bay.jpg.txt") == "tags: print, web\nprint until: 2027-03-31\n"
    for name in ["Beaches", "Print", "Beaches for print", "Online"] {
      expect album(name).contains("bay.jpg") == (name == "Print")
    }
  })
}

test "a move that needs a clearance is undone whole, and a clearance is still a choice"
    with scenarios {
  sample.in_each_mode(mode => {
    staff.move("albums/Beaches/cove.jpg", "albums/Print/cove.jpg")
    mode.settle()
    expect_all_as_at_first()
    expect note("Beaches").contains("lacks the clearance print")
      and note("Print") == note("Beaches")

    add_albums("Either = fort or web")
    mode.settle()
    staff.add_link("Either", "reef.jpg")
    mode.settle()
    expect_all_as_at_first()
    expect album("Either") == "bay.jpg cove.jpg fort.jpg"
    expect choices_in("Either")
      == ["clear it for web (it lacks the clearance web)", `add the tag "fort"`]
  })
}

test "clearances outlast a misspelled line and a restart, and end when a sound list drops them"
    with scenarios {
  sample.before_first_run(() => {
    mode = each(Mode.all)
    first = mode.start()
    edit_list("clearances:", "clearence:")
    if first is some(watcher) {
      watcher.signal(:kill)
      _ = watcher.wait_for_exit(1s)
    }

    _second = if mode is :watching { some(start_command("L")) } else { none }
    mode.settle_with_problems()
    expect text_of("problems.txt") == "albums.txt, line 1: it should look like NAME = DEFINITION\n"
    expect_all_as_at_first()

    staff.add_link("Print", "cove.jpg")
    mode.settle_with_problems()
    expect_all_as_at_first()

    edit_list("clearence: print, web", "clearances: print")
    if each(true, false) { mode.settle() }
    staff.add_link("Online", "reef.jpg")
    mode.settle()
    expect text_of("photos/reef.jpg.txt") == "tags: beach, print, web\n"
  })
}

type Spoiling =
  | missing
  | unreadable
  | other_mistake
  | albums_deleted
  | record_deleted
  | saved_slowly

fn Spoiling.happen(self) {
  match self {
    :missing => return staff.remove("albums.txt")
    :unreadable => return staff.make_unreadable("albums.txt")
    :other_mistake => {}
    :albums_deleted => staff.remove("albums")
    :record_deleted => staff.remove(".clearances")
    :saved_slowly => {
      staff.write("albums.txt", "")
      wait(4s)
    }
  }

  staff.write("albums.txt", first_list.replace("clearances: print, web", "Odd = and"))
}

test "however the list is spoiled, no link grants a clearance after a restart" with scenarios {
  sample.before_first_run(() => {
    first = start_command("L")
    wait(12s)
    spoiling = each(Spoiling.all)
    spoiling.happen()
    wait(1m)

    // The program doesn't start without albums.txt.
    if spoiling is not :missing {
      first.signal(:kill)
      _ = first.wait_for_exit(1s)
    }

    staff.add_link("Print", "cove.jpg")
    mode: Mode = if spoiling is :missing { :watching } else { :once }
    mode.settle_with_problems()
    expect_all_as_at_first()
    expect note("Print").contains("lacks the clearance print")
  })
}

test "a link that settles while the list is half saved grants no clearance" with scenarios {
  sample.in_mode(:watching, () => {
    staff.add_link("Print", "cove.jpg")
    wait(3s)
    for _ in 0..4 {
      edit_list("clearances: print, web\n", "")
      wait(1s)
    }

    expect_all_as_at_first()
    expect note("Print").contains("lacks the clearance print")
  })
}

test "with a mistake and no record to go by, no link changes a tag until it's mended"
    with scenarios {
  sample.in_mode(:once, () => {
    is_damaged = each(true, false)
    if is_damaged { staff.write(".clearances", "\{") } else { staff.make_unreadable(".clearances") }
    edit_list("clearances:", "clearence:")
    for _ in 0..2 {
      staff.add_link("Print", "cove.jpg")
      Mode.once.settle_with_problems()
      expect sample.changed_files().is_empty()
        and note("Print").contains("which tags are clearances")
    }

    edit_list("clearence:", "clearances:")
    staff.add_link("Beaches", "fort.jpg")
    expect run_once().exit_code == if is_damaged { 0 } else { 1 }
    expect sample.changed_files() == ["fort.jpg.txt"]
  })
}

test "whatever fails, a clearance that has been named is remembered" with scenarios {
  set_time_limit(120s)
  sample.in_mode(:once, () => {
    edit_list("print, web", "print, web, beach")
    run_with_faults()
    sync()
    scenarios.power_loss()

    edit_list("clearances:", "clearence:")
    staff.add_link("Beaches", "fort.jpg")
    staff.add_link("Print", "cove.jpg")
    Mode.once.settle_with_problems()
    expect sample.changed_files().is_empty()
  })
}

test "a library with no clearances has no record of them, and its mistakes don't mention them"
    with scenarios {
  beaches_and_forts.sample.in_each_mode(mode => {
    add_albums("Odd = {each("made for print", "print for 30 days")}")
    staff.write("photos/bay.jpg.txt", "tags: beach, print\nprint until: 2027-03-31\n")
    mode.settle_with_problems()
    expect not staff.exists(".clearances")
    expect text_of("problems.txt") == """
      albums.txt, line 3: `and` or `or` is missing, or a tag of several words needs quotes
      photos/bay.jpg: its tag file has a mistake: line 2 should begin with tags:, from:, until: or #

      """
  })
}

test "a clearance lapses after its last day, and a link doesn't renew it" with scenarios {
  sample.in_each_mode(mode => {
    add_albums("To clear = beach and not print")
    for days in [0, 21] {
      pass_days(mode, days)
      expect_all_as_at_first()
      expect album("To clear") == "cove.jpg"
    }

    pass_days(mode, 1)
    for name in ["Beaches", "Print", "Beaches for print", "Online", "To clear"] {
      expect album(name).contains("bay.jpg") == (name is not "Print" | "Beaches for print")
      expect note(name) == "(missing)"
    }

    staff.add_link("Print", "bay.jpg")
    mode.settle()
    expect sample.changed_files().is_empty() and album("Print") == "fort.jpg reef.jpg"
    expect note("Print").contains(
      "bay.jpg.txt to clear it for print (it only has the clearance print until 2027-03-31)"
    )
  })
}

test "a lapsed clearance outlasts an edit, and no choice says to add it" with scenarios {
  sample.in_each_mode(mode => {
    add_albums("Either = fort or print")
    pass_days(mode, 22)
    staff.add_link("Either", "bay.jpg")
    mode.settle()
    expect choices_in("Either") == [
      "clear it for print (it only has the clearance print until 2027-03-31)",
      `add the tag "fort"`,
    ]

    staff.remove("albums/Beaches/bay.jpg")
    mode.settle()
    expect text_of("photos/bay.jpg.txt") == "tags: print, web\nprint until: 2027-03-31\n"
  })
}

test "a clearance starts on its first day, and only a clearance may have dates" with scenarios {
  sample.in_each_mode(mode => {
    staff.write("photos/cove.jpg.txt", "tags: beach, web, “Print”\nPRINT from: 2027-03-11\n")
    mode.settle()
    expect album("Print") == "bay.jpg fort.jpg reef.jpg"
    staff.add_link("Print", "cove.jpg")
    mode.settle()
    expect note("Print").contains("it only has the clearance print from 2027-03-11")
    pass_days(mode, 1)
    expect album("Print") == "bay.jpg cove.jpg fort.jpg reef.jpg"

    staff.write("photos/reef.jpg.txt", "tags: beach, print\nweb until: 2027-12-31\n")
    mode.settle()
    expect album("Online") == "bay.jpg cove.jpg" and not staff.exists("problems.txt")

    staff.write("photos/reef.jpg.txt", "tags: beach, print\nprnt until: 2027-12-31\n")
    mode.settle_with_problems()
    for name in ["Beaches", "Print", "Beaches for print", "Online"] {
      expect not album(name).contains("reef.jpg")
    }

    expect text_of("problems.txt")
      == "photos/reef.jpg: its tag file has a mistake: reef.jpg.txt has a date for prnt, which isn't a clearance\n"
  })
}

test "whatever fails as clearances start and lapse, no tag file changes" with scenarios {
  set_time_limit(120s)
  sample.before_first_run(() => {
    staff.write("albums.txt", "clearances: print\nPrint = print\nTo clear = beach and not print")
    starting = "tags: beach, print\nprint from: 2027-04-01\n"
    staff.write("photos/cove.jpg.txt", starting)
    sync()
    move_clock(24h * 22)
    run_with_faults_on_one_day()
    recover()
    expect sample.changed_files() == ["cove.jpg.txt"] and text_of("photos/cove.jpg.txt") == starting
    expect album("Print") == "cove.jpg fort.jpg reef.jpg" and album("To clear") == "bay.jpg"
    expect note("Print") == "(missing)" and note("To clear") == "(missing)"
  })
}

const looking_ahead = """
  Brochure = print through 2027-06-30
  Summer = print THROUGH 2027-07-01
  Past = print through 2027-01-01
  Renew = print and not print for 22 days
  Urgent = print and not print for 21 days
  """

test "albums look ahead, by the clearance's dates and the photo's" with scenarios {
  sample.in_each_mode(mode => {
    add_albums(looking_ahead)
    mode.settle()
    expect album("Brochure") == "fort.jpg reef.jpg" and album("Summer") == "reef.jpg"
    expect album("Past") == album("Print") and album("Renew") == "bay.jpg" and album("Urgent") == ""

    staff.add_link("Summer", "fort.jpg")
    staff.remove("albums/Brochure/reef.jpg")
    mode.settle()
    expect_all_as_at_first()
    expect album("Brochure") == "fort.jpg reef.jpg" and album("Summer") == "reef.jpg"
    expect note("Summer")
      .contains("through 2027-07-01 (the photo may only be used until 2027-06-30)")
    expect note("Brochure").contains("end the clearance print before 2027-06-30")

    pass_days(mode, 1)
    expect album("Urgent") == "bay.jpg"
  })
}

test "albums go on looking ahead while their clearance is off the line" with scenarios {
  sample.in_each_mode(mode => {
    add_albums(looking_ahead)
    mode.settle()
    edit_list("clearances: print,", each("clearence: print,", "clearances:"))
    move_clock(24h)
    wait(1m)
    staff.add_link("Print", "cove.jpg")
    mode.settle_with_problems()
    expect_all_as_at_first()
    expect album("Brochure") == "fort.jpg reef.jpg" and album("Urgent") == "bay.jpg"
  })
}

test "an album that looks ahead wrongly isn't made, and those words are still tags" with scenarios {
  sample.in_each_mode(mode => {
    add_albums("Odd = beach through 2027-06-30\nLong = print for 3651 days")
    add_albums("Leap = print through 2027-02-29\nWords = for or through or days")
    mode.settle_with_problems()
    for name in ["Odd", "Long", "Leap"] { expect album(name) == "(missing)" }
    expect album("Words") == ""
    expect text_of("problems.txt") == """
      albums.txt, line 6: `through` needs beach to be on the clearances: line, or a tag of several words needs quotes
      albums.txt, line 7: `for` needs from 0 to 3650 days, as in `for 30 days`
      albums.txt, line 8: `through` needs a date such as 2027-12-31

      """
  })
}

test "an album that looks ahead grants no clearance, even if the record has been deleted"
    with scenarios {
  sample.in_mode(:once, () => {
    add_albums(looking_ahead)
    sync()
    staff.remove(".clearances")
    edit_list("clearances:", "clearence:")
    staff.add_link("Brochure", "cove.jpg")
    Mode.once.settle_with_problems()
    expect sample.changed_files().is_empty()
      and note("Brochure").contains("lacks the clearance print")
  })
}

test "an equals sign on the clearances line is reported, and lets no link grant one"
    with scenarios {
  overlapping_albums.sample.in_each_mode(mode => {
    add_albums("{each("clearances = print", "Clearances: print, OOH = billboards")}\nPrint = print")
    mode.settle_with_problems()
    expect text_of("problems.txt").starts_with("albums.txt, line 4: ")
    expect staff.names_in("albums") == ["Beaches", "Beaches for print", "Forts", "Print"]

    staff.add_link("Print", "fort.jpg")
    mode.settle_with_problems()
    overlapping_albums.expect_all_as_at_first()
    expect album("Print") == "bay.jpg cove.jpg" and note("Print").contains("fort.jpg")
  })
}

test "an album's name may begin with the word clearances" with scenarios {
  overlapping_albums.sample.in_each_mode(mode => {
    add_albums("Clearances due = print")
    mode.settle()
    expect album("Clearances due") == "bay.jpg cove.jpg" and not staff.exists("problems.txt")
  })
}
