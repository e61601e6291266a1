// The staff tidy up folders, both while the real main is watching and between runs with --once.
import server/scenarios { main_host, wait }
import ./testing/samples/photos_in_a_folder { all_beaches, sample }
import ./testing/runs { Mode, sync }
import ./testing/staff { add_photo, album, drag, note, text_of }

fn put_back(photo: Str) -> Text {
  "The link to {photo} was moved into a folder, so it has been put back. Its tags weren't changed."
}

test "links that are sorted into a folder come back, and the note names them" with scenarios {
  sample.in_each_mode(mode => {
    names = ["bay.jpg", "cove.jpg", "reef.jpg"]
    moved = each(2, 3)
    for name in names[..moved] { drag("Beaches/{name}", "Beaches/best/{name}") }
    mode.settle()
    expect sample.changed_files().is_empty() and album("Beaches") == all_beaches
    expect staff.exists("albums/Beaches.set-aside/best/bay.jpg")
    for at, name in names {
      expect note("Beaches").contains(put_back("new/{name}")) == (at < moved)
    }

    expect not note("Beaches").contains("deleting")
  })
}

test "a link that's renamed into a deep folder comes back, and a removal beside it counts"
    with scenarios {
  sample.in_each_mode(mode => {
    drag("Beaches/bay.jpg", "Beaches/best/print/cover.jpg")
    staff.remove("albums/Beaches/cove.jpg")
    mode.settle()
    expect sample.changed_files() == ["new/cove.jpg.txt"]
    expect text_of("photos/new/cove.jpg.txt") == "tags: print\n"
    expect album("Beaches") == "bay.jpg>new/bay.jpg reef.jpg>new/reef.jpg"
  })
}

test "a link in a folder adds no tag" with scenarios {
  sample.in_each_mode(mode => {
    staff.make_folder("albums/Beaches/best")
    staff.make_link("albums/Beaches/best/fort.jpg", "/here/L/photos/fort.jpg")
    mode.settle()
    expect sample.changed_files().is_empty() and album("Beaches") == all_beaches
    expect staff.exists("albums/Beaches.set-aside/best/fort.jpg")
    expect not note("Beaches").contains("put back")
  })
}

test "a link that's moved into a hidden folder has been removed" with scenarios {
  sample.in_each_mode(mode => {
    drag("Beaches/bay.jpg", "Beaches/{each(".trash", "best/.trash")}/bay.jpg")
    mode.settle()
    expect text_of("photos/new/bay.jpg.txt") == "tags: print\n"
    expect album("Beaches") == "cove.jpg>new/cove.jpg reef.jpg>new/reef.jpg"
  })
}

test "a link that's given a hidden name comes back, and can then be removed" with scenarios {
  sample.in_each_mode(mode => {
    drag("Beaches/bay.jpg", "Beaches/.bay.jpg")
    mode.settle()
    expect sample.changed_files().is_empty() and album("Beaches") == all_beaches
    expect not staff.exists("albums/Beaches/.bay.jpg")
    expect note("Beaches").contains("The link to new/bay.jpg was given a hidden name")

    staff.remove("albums/Beaches/bay.jpg")
    mode.settle()
    expect text_of("photos/new/bay.jpg.txt") == "tags: print\n"
  })
}

test "other hidden links are left alone" with scenarios {
  sample.in_each_mode(mode => {
    staff.make_link("albums/Beaches/.cover.jpg", "../../photos/{each("new/bay.jpg", "fort.jpg")}")
    mode.settle()
    expect sample.changed_files().is_empty() and album("Beaches") == all_beaches
    expect staff.exists("albums/Beaches/.cover.jpg") and note("Beaches") == "(missing)"
  })
}

test "removing all that's visible is deleting the album, whatever is left hidden" with scenarios {
  sample.in_each_mode(mode => {
    staff.make_folder("albums/Beaches/.trash")
    name = each(".cover.jpg", ".leaving", ".trash/bay.jpg")
    staff.make_link("albums/Beaches/{name}", "../../photos/new/bay.jpg")
    for link in staff.links_in("Beaches") { staff.remove("albums/Beaches/{link}") }
    mode.settle()
    expect sample.changed_files().is_empty() and album("Beaches") == all_beaches
  })
}

type Beach = bay | cove | reef

table Place | prefix: Str {
  top       | ""
  hidden    | "."
  best      | "best/"
  deep      | "best/for/print/"
  other     | "other/"
  dotted    | "other/."  // only the link is hidden, and not its folder
}

// Some file managers write a link afresh as they move it, so that it still works.
data Shuffle { photo: Beach, to: Place, is_renamed: Bool, is_rewritten: Bool }

test "however links are moved about in their album, no tag changes" (shuffles: [Shuffle; 5])
    with scenarios {
  set_time_limit(120s)
  sample.in_each_mode(mode => {
    var paths = Map.of(Beach.all, photo => (photo, "{photo.name}.jpg"))
    for at, Shuffle { photo, to, is_renamed, is_rewritten } in shuffles {
      path = if is_renamed { "{to.prefix}{at}.jpg" } else { "{to.prefix}{photo.name}.jpg" }
      drag("Beaches/{paths[photo]}", "Beaches/{path}")
      paths[photo] = path
      if is_rewritten and to is not :top {
        staff.remove("albums/Beaches/{path}")
        staff.make_link("albums/Beaches/{path}", "/here/L/photos/new/{photo.name}.jpg")
      }
    }

    mode.settle()
    expect sample.changed_files().is_empty()
    links = paths.map((photo, path) => {
      (is_nested, is_hidden) = (path.has('/'), path.starts_with("."))
      expect note("Beaches").contains(put_back("new/{photo.name}.jpg")) == is_nested
      expect note("Beaches").contains("{photo.name}.jpg was given a hidden name") == is_hidden
      if is_nested or is_hidden {
        "{photo.name}.jpg>new/{photo.name}.jpg"
      } else {
        "{path}>new/{photo.name}.jpg"
      }
    })

    expect album("Beaches") == links.sorted().join(" ")
  })
}

test "a link that may be in a folder that can't be read comes back" with scenarios {
  sample.in_each_mode(mode => {
    drag("Beaches/bay.jpg", "Beaches/best/private/bay.jpg")
    main_host().edit_disk(disk => disk.denied = ["L/albums/Beaches/best/private"])
    mode.settle()
    expect sample.changed_files().is_empty() and album("Beaches") == all_beaches
    expect note("Beaches").contains("new/bay.jpg may have been moved into a folder")
  })
}

test "renaming a folder of photos keeps their links' names" with scenarios {
  sample.in_each_mode(mode => {
    staff.move("photos/new", "photos/2026")
    mode.settle()
    expect album("Beaches") == all_beaches.replace("new/", "2026/")
    expect sample.changed_files(renamed: ("new", "2026")).is_empty()
      and note("Beaches") == "(missing)"
  })
}

test "a link that's changed by hand asks for nothing once its photo has moved" with scenarios {
  sample.in_each_mode(mode => {
    staff.remove("albums/Beaches/bay.jpg")
    staff.add_link("Forts", "new/cove.jpg")
    staff.move("photos/new", "photos/2026")
    mode.settle()
    expect sample.changed_files(renamed: ("new", "2026")).is_empty()
    expect album("Beaches") == all_beaches.replace("new/", "2026/") and album("Forts") == "fort.jpg"
    expect note("Beaches") == "(missing)" and note("Forts").contains("there's no such photo")
  })
}

test "photos that swap places keep their own tags" with scenarios {
  sample.in_each_mode(mode => {
    for (from, to) in [
      ("fort.jpg", "spare.jpg"),
      ("new/bay.jpg", "fort.jpg"),
      ("spare.jpg", "new/bay.jpg"),
    ] {
      for suffix in ["", ".txt"] { staff.move("photos/{from}{suffix}", "photos/{to}{suffix}") }
    }

    mode.settle()
    expect text_of("photos/fort.jpg.txt") == "tags: beach, print\n"
    expect text_of("photos/new/bay.jpg.txt") == "tags: fort\n"
    expect album("Beaches") == "cove.jpg>new/cove.jpg fort.jpg reef.jpg>new/reef.jpg"
    expect album("Forts") == "bay.jpg>new/bay.jpg"
  })
}

test "photos that move together are numbered as when an album is first filled" with scenarios {
  sample.in_each_mode(mode => {
    add_photo("new/x/bay.jpg", "beach")
    mode.settle()
    links = "bay (2).jpg>new/x/bay.jpg {all_beaches}"
    expect album("Beaches") == links

    staff.move("photos/new", "photos/2026")
    mode.settle()
    expect album("Beaches") == links.replace("new/", "2026/")
  })
}

test "a numbered link keeps its name when the plain one goes" with scenarios {
  sample.in_each_mode(mode => {
    add_photo("new/x/bay.jpg", "beach")
    mode.settle()
    staff.write("photos/new/bay.jpg.txt", "tags: print\n")
    mode.settle()
    expect album("Beaches")
      == "bay (2).jpg>new/x/bay.jpg cove.jpg>new/cove.jpg reef.jpg>new/reef.jpg"
  })
}

test "a new link gets the name of one that was removed while the watcher was stopped"
    with scenarios {
  mode = each(Mode.all)
  sample.before_first_run(() => {
    sync()
    staff.remove("albums/Beaches/bay.jpg")
    add_photo("new/x/bay.jpg", "beach")
    _watcher = mode.start()
    expect text_of("photos/new/bay.jpg.txt") == "tags: print\n"
    expect album("Beaches") == all_beaches.replace("new/bay", "new/x/bay")
  })
}

test "a new link gets the name of one that a removal from another album takes out" with scenarios {
  sample.in_each_mode(mode => {
    staff.write("albums.txt", "Beaches = beach\nWater = beach or reef\n")
    mode.settle()
    staff.remove("albums/Beaches/bay.jpg")
    add_photo("new/x/bay.jpg", "beach")
    mode.settle()
    expect album("Water") == all_beaches.replace("new/bay", "new/x/bay")
  })
}

test "a new link waits for a removal that can't be decided yet" with scenarios {
  sample.in_each_mode(mode => {
    staff.write("albums.txt", "Beaches = beach\nWater = beach or reef\n")
    mode.settle()
    staff.make_folder("albums/.undoing")
    staff.remove("albums/Beaches/bay.jpg")
    add_photo("new/x/bay.jpg", "beach")
    mode.settle_with_problems()
    expect album("Water") == all_beaches

    staff.remove("albums/.undoing")
    mode.settle()
    expect album("Water") == all_beaches.replace("new/bay", "new/x/bay")
  })
}

// What happens to a photo named x.jpg, all at the same time as the others.
type Fate = stays | arrives | moves | is_untagged | is_unlinked | is_sorted_away

// The name of each photo's link in an album.
fn names_in(name: Str) -> Map<Text, Text> {
  var names = Map<Text, Text>()
  for shown in album(name).replace(" (", "(").words() {
    (link, some(photo)) = shown.cut('>') else panic("every photo here is in a folder")
    names[photo] = link.replace("(", " (")
  }

  names
}

test "whatever changes at once, new links get the lowest free names" (fates: [Fate; 4])
    with scenarios {
  set_time_limit(120s)
  sample.in_each_mode(mode => {
    staff.write("albums.txt", "Beaches = beach\nWater = beach or reef\n")
    for at, fate in fates {
      if fate is not :arrives { add_photo("{at}/x.jpg", "beach") }
    }

    mode.settle()
    before = [names_in("Beaches"), names_in("Water")]
    for at, fate in fates {
      match fate {
        :stays => {}
        :arrives => add_photo("{at}/x.jpg", "beach")
        :moves => staff.move("photos/{at}", "photos/moved{at}")
        :is_untagged => staff.write("photos/{at}/x.jpg.txt", "tags:\n")
        :is_unlinked => staff.remove("albums/Beaches/{before[0]["{at}/x.jpg"]}")
        :is_sorted_away => drag("Beaches/{before[0]["{at}/x.jpg"]}", "Beaches/best/{at}.jpg")
      }
    }

    mode.settle()
    for at, after in [names_in("Beaches"), names_in("Water")] {
      expect after.size == 3 + fates.count(fate => fate is not :is_untagged | :is_unlinked)
      var free = List.filled_by(4, n => if n == 0 { "x.jpg" } else { "x ({n + 1}).jpg" })
      free.retain(name => not before[at].any((photo, held) => held == name and after.has(photo)))
      for photo in after.keys().sorted() {
        expect after[photo] == (before[at].get(photo) else free.remove(0))
      }
    }
  })
}

test "a link to another album's link doesn't tag the next photo to get that name" with scenarios {
  sample.in_each_mode(mode => {
    staff.make_link("albums/Forts/bay.jpg", "/here/L/albums/Beaches/bay.jpg")
    wait(1s)
    add_photo("new/x/bay.jpg", "beach")
    staff.write("photos/new/bay.jpg.txt", "tags: beach\nuntil: 2027-02-28\n")
    mode.settle()
    expect text_of("photos/new/x/bay.jpg.txt") == "tags: beach\n" and album("Forts") == "fort.jpg"
    expect note("Forts").contains("The link bay.jpg was removed")
  })
}

test "a link by way of other links only ever tags the photo that it first led to" with scenarios {
  set_time_limit(120s)
  sample.in_each_mode(mode => {
    staff.make_link("albums/Forts/a.jpg", "{each("..", "/here/L/albums")}/Beaches/bay.jpg")
    if each(false, true) {
      staff.make_link("albums/Forts/b.jpg", each("a.jpg", "./a.jpg"))
    }

    wait(1s)
    add_photo("new/x/bay.jpg", "beach")
    fate = each(Fate.stays, Fate.moves, Fate.is_untagged)
    if fate is :is_untagged { staff.write("photos/new/bay.jpg.txt", "tags: print\n") }
    if fate is :moves {
      for suffix in ["", ".txt"] {
        staff.move("photos/new/bay.jpg{suffix}", "photos/old.jpg{suffix}")
      }
    }

    mode.settle()
    expect text_of("photos/new/x/bay.jpg.txt") == "tags: beach\n"
    expect album("Forts") == if fate is :stays { "a.jpg>new/bay.jpg fort.jpg" } else { "fort.jpg" }
  })
}
