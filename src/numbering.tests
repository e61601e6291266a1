// Photos that share a file name get numbered links.
import server/scenarios
import ./testing/runs { Mode, sync }
import ./testing/samples/photos_in_a_folder { all_beaches, sample }
import ./testing/staff { add_photo, album, drag, text_of }

test "photos that move together are numbered as when an album is first filled" with scenarios {
  sample.in_each_mode(mode => {
    add_photo("new/x/bay.jpg", "beach")
    mode.settle()
    links = "bay (2).jpg>new/x/bay.jpg {all_beaches}"
    expect album("Beaches") == links

    staff.move("photos/new", "photos/2026")
    mode.settle()
    expect album("Beaches") == links.replace("new/", "2026/")
  })
}

test "a numbered link keeps its name when the plain one goes" with scenarios {
  sample.in_each_mode(mode => {
    add_photo("new/x/bay.jpg", "beach")
    mode.settle()
    staff.write("photos/new/bay.jpg.txt", "tags: print\n")
    mode.settle()
    expect album("Beaches")
      == "bay (2).jpg>new/x/bay.jpg cove.jpg>new/cove.jpg reef.jpg>new/reef.jpg"
  })
}

test "a new link gets the name of one that was removed while the watcher was stopped"
    with scenarios {
  mode = each(Mode.all)
  sample.before_first_run(() => {
    sync()
    staff.remove("albums/Beaches/bay.jpg")
    add_photo("new/x/bay.jpg", "beach")
    _watcher = mode.start()
    expect text_of("photos/new/bay.jpg.txt") == "tags: print\n"
    expect album("Beaches") == all_beaches.replace("new/bay", "new/x/bay")
  })
}

test "a new link gets the name of one that a removal from another album takes out" with scenarios {
  sample.in_each_mode(mode => {
    staff.write("albums.txt", "Beaches = beach\nWater = beach or reef\n")
    mode.settle()
    staff.remove("albums/Beaches/bay.jpg")
    add_photo("new/x/bay.jpg", "beach")
    mode.settle()
    expect album("Water") == all_beaches.replace("new/bay", "new/x/bay")
  })
}

test "a new link waits for a removal that can't be decided yet" with scenarios {
  sample.in_each_mode(mode => {
    staff.write("albums.txt", "Beaches = beach\nWater = beach or reef\n")
    mode.settle()
    staff.make_folder("albums/.undoing")
    staff.remove("albums/Beaches/bay.jpg")
    add_photo("new/x/bay.jpg", "beach")
    mode.settle_with_problems()
    expect album("Water") == all_beaches

    staff.remove("albums/.undoing")
    mode.settle()
    expect album("Water") == all_beaches.replace("new/bay", "new/x/bay")
  })
}

// What happens to a photo named x.jpg, all at the same time as the others.
type Fate = stays | arrives | moves | is_untagged | is_unlinked | is_sorted_away

// The name of each photo's link in an album.
fn link_names(name: Str) -> Map<Text, Text> {
  var names = Map<Text, Text>()
  for shown in album(name).replace(" (", "(").words() {
    (link, some(photo)) = shown.cut('>') else panic("every photo here is in a folder")
    names[photo] = link.replace("(", " (")
  }

  names
}

test "whatever changes at once, new links get the lowest free names" (fates: [Fate; 4])
    with scenarios {
  set_time_limit(120s)
  sample.in_each_mode(mode => {
    staff.write("albums.txt", "Beaches = beach\nWater = beach or reef\n")
    for at, fate in fates {
      if fate is not :arrives { add_photo("{at}/x.jpg", "beach") }
    }

    mode.settle()
    before = [link_names("Beaches"), link_names("Water")]
    for at, fate in fates {
      match fate {
        :stays => {}
        :arrives => add_photo("{at}/x.jpg", "beach")
        :moves => staff.move("photos/{at}", "photos/moved{at}")
        :is_untagged => staff.write("photos/{at}/x.jpg.txt", "tags:\n")
        :is_unlinked => staff.remove("albums/Beaches/{before[0]["{at}/x.jpg"]}")
        :is_sorted_away => drag("Beaches/{before[0]["{at}/x.jpg"]}", "Beaches/best/{at}.jpg")
      }
    }

    mode.settle()
    for at, after in [link_names("Beaches"), link_names("Water")] {
      expect after.size == 3 + fates.count(fate => fate is not :is_untagged | :is_unlinked)
      var free = List.filled_by(4, n => if n == 0 { "x.jpg" } else { "x ({n + 1}).jpg" })
      free.retain(name => not before[at].any((photo, held) => held == name and after.has(photo)))
      for photo in after.keys().sorted() {
        expect after[photo] == (before[at].get(photo) else free.remove(0))
      }
    }
  })
}
