// The staff write one tag in several ways.
import json
import server/scenarios
import ./testing/runs { run_once, sync }
import ./testing/samples/beaches_and_forts { all_beaches, sample }
import ./testing/samples/overlapping_albums
import ./testing/staff { add_albums, album, text_of }

test "a pasted definition keeps out the photos that it bars" with scenarios {
  sample.in_each_mode(mode => {
    add_albums("A = beach and not “people”\nB = beach and not 'people'")
    add_albums("C = beach and not\u{a0}people")
    mode.settle()
    for name in ["A", "B", "C"] { expect album(name) == "bay.jpg cove.jpg reef.jpg" }
    expect not staff.exists("problems.txt")
  })
}

test "a tag that's quoted in a tag file bars its photo, and can be taken off" with scenarios {
  sample.in_each_mode(mode => {
    staff.write("photos/crowd.jpg.txt", "tags: beach, \"people\"\n")
    add_albums("Quiet = beach and not people")
    mode.settle()
    expect album("Quiet") == "bay.jpg cove.jpg reef.jpg"

    staff.add_link("Quiet", "crowd.jpg")
    mode.settle()
    expect text_of("photos/crowd.jpg.txt") == "tags: beach\n"
  })
}

test "each spelling matches and is kept, and an added tag has the definition's" with scenarios {
  sample.in_each_mode(mode => {
    tags = [("a", "St John’s"), ("b", "st  johns"), ("c", "St\u{a0}John's"), ("d", "St. John's")]
    for (name, tag) in tags { staff.add_photo("{name}.jpg", tag) }
    add_albums("Town = “St John's”")
    mode.settle()
    expect album("Town") == "a.jpg b.jpg c.jpg" and sample.changed_files().is_empty()
    for (name, tag) in tags { expect text_of("photos/{name}.jpg.txt") == "tags: {tag}\n" }

    staff.add_link("Town", "fort.jpg")
    mode.settle()
    expect text_of("photos/fort.jpg.txt") == "tags: fort, St John's\n"
  })
}

test "a removal takes off every spelling of its tag, and leaves the others alone" with scenarios {
  sample.in_each_mode(mode => {
    staff.write("photos/bay.jpg.txt", "tags: ‘Beach’, “print”, '', beach\n")
    mode.settle()
    expect album("Beaches") == all_beaches and not staff.exists("problems.txt")

    staff.remove("albums/Beaches/bay.jpg")
    mode.settle()
    expect text_of("photos/bay.jpg.txt") == "tags: “print”, ''\n"
  })
}

test "single quotes make no tag by themselves, and don't join words" with scenarios {
  sample.in_each_mode(mode => {
    add_albums("Odd = beach and not ''\nLucia = 'St Lucia'")
    mode.settle_with_problems()
    expect album("Odd") == "(missing)" and album("Lucia") == "(missing)"
    expect text_of("problems.txt").starts_with(
      "albums.txt, line 3: a tag can't be empty\nalbums.txt, line 4: `and` or `or` is missing"
    )
  })
}

test "an album keeps a definition that only an earlier version allowed, and photos still expire"
    with scenarios {
  sample.in_mode(:once, () => {
    definition = "beach and not {each("''", "“crowd", "big\u{a0}crowd", `"a “big” crowd"`)}"
    staff.write("albums.txt", "Beaches = {definition}\nForts = fort")
    ledger = text_of("albums/Beaches/.ledger")
    staff.write("albums/Beaches/.ledger", ledger.replace(`"beach"`, json.encode(definition)))
    staff.write("photos/cove.jpg.txt", "tags: beach\nuntil: 2027-02-28\n")
    expect run_once().exit_code == 1 and text_of("problems.txt").contains("line 1")
    expect album("Beaches") == "bay.jpg crowd.jpg reef.jpg"
  })
}

test "a comment at the end of the tags line is part of its last tag" with scenarios {
  overlapping_albums.sample.in_mode(:once, () => {
    staff.write("photos/bay.jpg.txt", "tags: beach, print # checked\n")
    sync()
    expect album("Beaches") == "bay.jpg cove.jpg" and album("Beaches for print") == "cove.jpg"
    expect not staff.exists("problems.txt")
  })
}
