// The staff move links about inside their own album, into folders and to hidden names.
import server/scenarios { main_host }
import ./testing/samples/photos_in_a_folder { all_beaches, sample }
import ./testing/staff { album, drag, note, text_of }

fn put_back(photo: Str) -> Text {
  "The link to {photo} was moved into a folder, so it has been put back. Its tags weren't changed."
}

test "links that are sorted into a folder come back, and the note names them" with scenarios {
  sample.in_each_mode(mode => {
    names = ["bay.jpg", "cove.jpg", "reef.jpg"]
    moved = each(2, 3)
    for name in names[..moved] { drag("Beaches/{name}", "Beaches/best/{name}") }
    mode.settle()
    expect sample.changed_files().is_empty() and album("Beaches") == all_beaches
    expect staff.exists("albums/Beaches.set-aside/best/bay.jpg")
    for at, name in names {
      expect note("Beaches").contains(put_back("new/{name}")) == (at < moved)
    }

    expect not note("Beaches").contains("deleting")
  })
}

test "a link that's renamed into a deep folder comes back, and a removal beside it counts"
    with scenarios {
  sample.in_each_mode(mode => {
    drag("Beaches/bay.jpg", "Beaches/best/print/cover.jpg")
    staff.remove("albums/Beaches/cove.jpg")
    mode.settle()
    expect sample.changed_files() == ["new/cove.jpg.txt"]
    expect text_of("photos/new/cove.jpg.txt") == "tags: print\n"
    expect album("Beaches") == "bay.jpg>new/bay.jpg reef.jpg>new/reef.jpg"
  })
}

test "a link in a folder adds no tag" with scenarios {
  sample.in_each_mode(mode => {
    staff.make_folder("albums/Beaches/best")
    staff.make_link("albums/Beaches/best/fort.jpg", "/here/L/photos/fort.jpg")
    mode.settle()
    expect sample.changed_files().is_empty() and album("Beaches") == all_beaches
    expect staff.exists("albums/Beaches.set-aside/best/fort.jpg")
    expect not note("Beaches").contains("put back")
  })
}

test "a link that's moved into a hidden folder has been removed" with scenarios {
  sample.in_each_mode(mode => {
    drag("Beaches/bay.jpg", "Beaches/{each(".trash", "best/.trash")}/bay.jpg")
    mode.settle()
    expect text_of("photos/new/bay.jpg.txt") == "tags: print\n"
    expect album("Beaches") == "cove.jpg>new/cove.jpg reef.jpg>new/reef.jpg"
  })
}

test "a link that's given a hidden name comes back, and can then be removed" with scenarios {
  sample.in_each_mode(mode => {
    drag("Beaches/bay.jpg", "Beaches/.bay.jpg")
    mode.settle()
    expect sample.changed_files().is_empty() and album("Beaches") == all_beaches
    expect not staff.exists("albums/Beaches/.bay.jpg")
    expect note("Beaches").contains("The link to new/bay.jpg was given a hidden name")

    staff.remove("albums/Beaches/bay.jpg")
    mode.settle()
    expect text_of("photos/new/bay.jpg.txt") == "tags: print\n"
  })
}

test "other hidden links are left alone" with scenarios {
  sample.in_each_mode(mode => {
    staff.make_link("albums/Beaches/.cover.jpg", "../../photos/{each("new/bay.jpg", "fort.jpg")}")
    mode.settle()
    expect sample.changed_files().is_empty() and album("Beaches") == all_beaches
    expect staff.exists("albums/Beaches/.cover.jpg") and note("Beaches") == "(missing)"
  })
}

test "removing all that's visible is deleting the album, whatever is left hidden" with scenarios {
  sample.in_each_mode(mode => {
    staff.make_folder("albums/Beaches/.trash")
    name = each(".cover.jpg", ".leaving", ".trash/bay.jpg")
    staff.make_link("albums/Beaches/{name}", "../../photos/new/bay.jpg")
    for link in staff.links_in("Beaches") { staff.remove("albums/Beaches/{link}") }
    mode.settle()
    expect sample.changed_files().is_empty() and album("Beaches") == all_beaches
  })
}

type Beach = bay | cove | reef

table Place | prefix: Str {
  top       | ""
  hidden    | "."
  best      | "best/"
  deep      | "best/for/print/"
  other     | "other/"
  dotted    | "other/."  // only the link is hidden, and not its folder
}

// Some file managers write a link afresh as they move it, so that it still works.
data Shuffle { photo: Beach, to: Place, is_renamed: Bool, is_rewritten: Bool }

test "however links are moved about in their album, no tag changes" (shuffles: [Shuffle; 5])
    with scenarios {
  set_time_limit(120s)
  sample.in_each_mode(mode => {
    var paths = Map.of(Beach.all, photo => (photo, "{photo.name}.jpg"))
    for at, Shuffle { photo, to, is_renamed, is_rewritten } in shuffles {
      path = if is_renamed { "{to.prefix}{at}.jpg" } else { "{to.prefix}{photo.name}.jpg" }
      drag("Beaches/{paths[photo]}", "Beaches/{path}")
      paths[photo] = path
      if is_rewritten and to is not :top {
        staff.remove("albums/Beaches/{path}")
        staff.make_link("albums/Beaches/{path}", "/here/L/photos/new/{photo.name}.jpg")
      }
    }

    mode.settle()
    expect sample.changed_files().is_empty()
    links = paths.map((photo, path) => {
      (is_nested, is_hidden) = (path.has('/'), path.starts_with("."))
      expect note("Beaches").contains(put_back("new/{photo.name}.jpg")) == is_nested
      expect note("Beaches").contains("{photo.name}.jpg was given a hidden name") == is_hidden
      if is_nested or is_hidden {
        "{photo.name}.jpg>new/{photo.name}.jpg"
      } else {
        "{path}>new/{photo.name}.jpg"
      }
    })

    expect album("Beaches") == links.sorted().join(" ")
  })
}

test "a link that may be in a folder that can't be read comes back" with scenarios {
  sample.in_each_mode(mode => {
    drag("Beaches/bay.jpg", "Beaches/best/private/bay.jpg")
    main_host().edit_disk(disk => disk.denied = ["L/albums/Beaches/best/private"])
    mode.settle()
    expect sample.changed_files().is_empty() and album("Beaches") == all_beaches
    expect note("Beaches").contains("new/bay.jpg may have been moved into a folder")
  })
}
