// The staff move photos about in photos/.
import server/scenarios
import ./testing/samples/photos_in_a_folder { all_beaches, sample }
import ./testing/staff { album, note, text_of }

test "renaming a folder of photos keeps their links' names" with scenarios {
  sample.in_each_mode(mode => {
    staff.move("photos/new", "photos/2026")
    mode.settle()
    expect album("Beaches") == all_beaches.replace("new/", "2026/")
    expect sample.changed_files(renamed: ("new", "2026")).is_empty()
      and note("Beaches") == "(missing)"
  })
}

test "a link that's changed by hand asks for nothing once its photo has moved" with scenarios {
  sample.in_each_mode(mode => {
    staff.remove("albums/Beaches/bay.jpg")
    staff.add_link("Forts", "new/cove.jpg")
    staff.move("photos/new", "photos/2026")
    mode.settle()
    expect sample.changed_files(renamed: ("new", "2026")).is_empty()
    expect album("Beaches") == all_beaches.replace("new/", "2026/") and album("Forts") == "fort.jpg"
    expect note("Beaches") == "(missing)" and note("Forts").contains("there's no such photo")
  })
}

test "photos that swap places keep their own tags" with scenarios {
  sample.in_each_mode(mode => {
    for (from, to) in [
      ("fort.jpg", "spare.jpg"),
      ("new/bay.jpg", "fort.jpg"),
      ("spare.jpg", "new/bay.jpg"),
    ] {
      for suffix in ["", ".txt"] { staff.move("photos/{from}{suffix}", "photos/{to}{suffix}") }
    }

    mode.settle()
    expect text_of("photos/fort.jpg.txt") == "tags: beach, print\n"
    expect text_of("photos/new/bay.jpg.txt") == "tags: fort\n"
    expect album("Beaches") == "cove.jpg>new/cove.jpg fort.jpg reef.jpg>new/reef.jpg"
    expect album("Forts") == "bay.jpg>new/bay.jpg"
  })
}
