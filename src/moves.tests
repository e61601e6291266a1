// The staff move links between albums, mostly in ways that leave less to see than a plain move.
import server/scenarios { CommandResult, wait }
import ./testing/runs { Mode, meddle, recover, run_once, run_with_faults, sync }
import ./testing/samples/overlapping_albums { expect_all_as_at_first, sample }
import ./testing/staff { add_albums, add_photo, album, drag, keep_busy, note, tags, text_of }

const for_print = "Beaches for print"

fn has_notes() -> Bool {
  staff.names_in("albums").any(name => name.ends_with(".note.txt"))
}

// A plain removal still works afterward.
fn expect_bay_to_come_back(mode: Mode) {
  mode.settle()
  expect_all_as_at_first()
  expect note("Beaches").contains("bay.jpg")

  staff.remove("albums/Beaches/bay.jpg")
  mode.settle()
  expect tags("bay.jpg") == "print"
}

test "a move that can't leave the photo in an album that already had it is undone" with scenarios {
  sample.in_each_mode(mode => {
    drag("Beaches/bay.jpg", "{for_print}/{each("bay.jpg", "bay (copy).jpg")}")
    expect_bay_to_come_back(mode)
  })
}

test "a move into an album that had the photo can be clear, and a copy asks for nothing"
    with scenarios {
  sample.in_each_mode(mode => {
    drag("{for_print}/bay.jpg", "Beaches/bay.jpg")
    mode.settle()
    expect tags("bay.jpg") == "beach"

    staff.remove("albums/{for_print}/cove.jpg")
    staff.add_link(for_print, "cove.jpg")
    mode.settle()
    expect sample.changed_files() == ["bay.jpg.txt"] and not has_notes()
    expect album("Beaches") == "bay.jpg cove.jpg" and album(for_print) == "cove.jpg"
  })
}

test "a second link doesn't bring back a tag or a date that has been edited" with scenarios {
  sample.in_each_mode(mode => {
    staff.make_link("albums/Beaches/again.jpg", "../../photos/bay.jpg")
    edited = each("tags: print", "tags: beach\nuntil: 2020-01-01")
    staff.write("photos/bay.jpg.txt", edited)
    mode.settle()
    expect text_of("photos/bay.jpg.txt") == edited
    expect album("Beaches") == "cove.jpg" and not has_notes()
  })
}

test "a link that's renamed, or that the watcher has made, doesn't stop a removal" with scenarios {
  sample.in_each_mode(mode => {
    drag("{for_print}/bay.jpg", "{for_print}/cover.jpg")
    staff.remove("albums/Beaches/bay.jpg")
    staff.write("photos/bay.jpg.txt", "tags: beach, print, fort")
    mode.settle()
    expect tags("bay.jpg") == "print, fort" and not has_notes()
  })
}

test "an earlier version's ledger tells a move from a removal" with scenarios {
  sample.in_mode(:once, () => {
    ledger = "albums/{for_print}/.ledger"
    (before, some(_)) = text_of(ledger).cut_text(`,"ids"`) else panic("no such field")
    staff.write(ledger, before + "}")
    wait(1s)
    drag("Beaches/bay.jpg", "{for_print}/bay.jpg")
    sync()
    expect_all_as_at_first()

    staff.write(ledger, text_of(ledger).cut_text(`,"ids"`).0 + "}")
    staff.remove("albums/Beaches/bay.jpg")
    sync()
    expect tags("bay.jpg") == "print"
  })
}

test "a link can be moved over its twin at any moment" with scenarios {
  set_time_limit(120s)
  sample.in_mode(:once, () => {
    staff.write("photos/fort.jpg.txt", "tags: beach, print, fort")
    _ = meddle(() => drag("Beaches/bay.jpg", "{for_print}/bay.jpg"))
    expect sample.changed_files() == ["fort.jpg.txt"]
      and album("Beaches") == "bay.jpg cove.jpg fort.jpg"
  })
}

const stages = "Inbox = inbox\nDraft = draft\nFinal = final"

test "a move is granted even if another photo's link takes its old name" with scenarios {
  sample.in_each_mode(mode => {
    add_albums(stages)
    add_photo("a/IMG_1.jpg", "draft")
    add_photo("b/IMG_1.jpg", "inbox")
    add_photo("reef.jpg", "draft, inbox")
    mode.settle()
    drag("Draft/IMG_1.jpg", "Final/IMG_1.jpg")
    drag("Inbox/IMG_1.jpg", "Draft/IMG_1.jpg")
    mode.settle()
    expect tags("a/IMG_1.jpg") == "final" and tags("b/IMG_1.jpg") == "draft"
    expect album("Draft") == "IMG_1.jpg>b/IMG_1.jpg reef.jpg" and not has_notes()
  })
}

table Stage | album: Str {
  inbox     | "Inbox"
  draft     | "Draft"
  final     | "Final"
}

data Place { stage: Stage, is_renamed: Bool }

fn Place.path(self) -> Text {
  "{@stage.album}/{if @is_renamed { "other.jpg" } else { "IMG_1.jpg" }}"
}

type Step = move(Place, Place) | save_file(Place)

// Takes the steps at once.
fn expect_tags_to_follow_links(steps: [Step]) {
  sample.in_each_mode(mode => {
    // Each photo is known by the stage that it starts in. reef.jpg keeps any from being emptied.
    add_albums(stages)
    add_photo("reef.jpg", "inbox, draft, final")
    for photo in Stage.all { add_photo("{photo.name}/IMG_1.jpg", photo.name) }
    mode.settle()

    var held = Map.of(Stage.all, stage => (Place { stage, is_renamed: false }, some(stage)))
    for step in steps {
      match step {
        :move(from, to) => if held.swap_remove(from) is some(moved) {
          drag(from.path(), to.path())
          held[to] = moved
        }
        :save_file(place) => {
          staff.write("albums/mine.jpg", "pixels")
          drag("mine.jpg", place.path())
          held[place] = none
        }
      }
    }

    mode.settle()
    for photo in Stage.all {
      path = "{photo.name}/IMG_1.jpg"
      end = held.keys().first_where(place => held[place] == photo)?.stage
      is_overwritten = end is none and held.has(Place { stage: photo, is_renamed: false })
      expected = if is_overwritten { some(photo) } else { end }
      expect tags(path) == (expected?.name else "")
      expect note(photo.album).contains(path) == is_overwritten
      for stage in Stage.all {
        expect album(stage.album).contains(path) == (stage == expected)
      }
    }
  })
}

fn each_place() -> Place {
  Place { stage: each(Stage.all), is_renamed: each(false, true) }
}

test "whatever follows a move, each photo is tagged for where its link ends up" with scenarios {
  set_time_limit(120s)
  next = if each(true, false) {
    Step.move(each_place(), each_place())
  } else {
    Step.save_file(each_place())
  }

  expect_tags_to_follow_links([
    Step.move(Place { stage: :draft, is_renamed: false }, each_place()),
    next,
  ])
}

test "the same goes for longer shuffles" (steps: [Step; 8]) with scenarios {
  set_time_limit(120s)
  expect_tags_to_follow_links(steps)
}

test "whatever fails, a move whose old name is taken isn't split" with scenarios {
  set_time_limit(120s)
  sample.in_mode(:once, () => {
    to = each("Forts", for_print)
    drag("Beaches/bay.jpg", "{to}/bay.jpg")
    staff.make_link("albums/Beaches/bay.jpg", "../../photos/cove.jpg")
    for name in ["Beaches", to] { staff.flush("albums/{name}") }
    run_with_faults()
    recover()
    if to == "Forts" and tags("bay.jpg") == "print, fort" { return }
    expect_all_as_at_first()
  })
}

test "a move whose old name is taken is undone in both albums, whichever is busy" with scenarios {
  sample.in_mode(:watching, () => {
    add_photo("reef.jpg", "beach")
    wait(12s)
    drag("Beaches/reef.jpg", "{for_print}/reef.jpg")
    drag("Beaches/cove.jpg", "Beaches/reef.jpg")
    keep_busy(each("Beaches", for_print), :saving_hidden_files)
    wait(12s)
    expect tags("reef.jpg") == "beach" and sample.changed_files().is_empty()
    for name in ["Beaches", for_print] { expect note(name).contains("reef.jpg was removed from") }
    expect not note("Beaches").contains("overwritten")
  })
}

test "a move to a hidden name, or by a link to the old link, is undone" with scenarios {
  sample.in_each_mode(mode => {
    if each(true, false) {
      drag("Beaches/bay.jpg", "Forts/.bay.jpg")
    } else {
      staff.make_link("albums/Forts/bay.jpg", "../Beaches/bay.jpg")
      staff.remove("albums/Beaches/bay.jpg")
    }

    mode.settle()
    expect staff.names_in("albums/Forts") == [".ledger", ".stamp", "fort.jpg"]
    expect_bay_to_come_back(mode)
  })
}

// Takes bay.jpg's link out of Beaches, and puts one in another album that can't add a tag.
fn move_astray(to: Str) {
  (name, target) = each(
    (".odd.jpg", "../../photos/bay.jpg"),
    (".odd.jpg", "/here/L/photos/bay.jpg"),
    (".odd.jpg", "../Beaches/bay.jpg"),
    ("odd.jpg", "/here/L/albums/Beaches/./bay.jpg"),
    ("odd/bay.jpg", "../../Beaches/bay.jpg"),
  )

  if name.has('/') { staff.make_folder("albums/{to}/odd") }
  staff.make_link("albums/{to}/{name}", target)
  if name.has('/') { staff.flush("albums/{to}/odd") }
  staff.remove("albums/Beaches/bay.jpg")
  for changed in [to, "Beaches"] { staff.flush("albums/{changed}") }
}

fn expect_no_odd_link_in(name: Str) {
  expect staff.names_in("albums/{name}").filter(link => link.contains("odd")) == []
}

test "a move is undone wherever its link goes astray, and whichever album is busy" with scenarios {
  set_time_limit(120s)
  sample.in_each_mode(mode => {
    to = each("Forts", for_print)
    move_astray(to)
    if each(false, true) { staff.remove("albums/{to}/.ledger") }
    if mode is :watching { keep_busy(each("Beaches", to), :saving_hidden_files) }
    mode.settle()
    expect_no_odd_link_in(to)
    expect_bay_to_come_back(mode)
  })
}

test "whatever fails, a move that has gone astray is undone" with scenarios {
  set_time_limit(120s)
  sample.in_mode(:once, () => {
    move_astray("Forts")
    run_with_faults()
    recover()
    expect_all_as_at_first()
    expect_no_odd_link_in("Forts")
  })
}

test "a link can be moved to a hidden name at any moment" with scenarios {
  set_time_limit(120s)
  sample.in_mode(:once, () => {
    add_photo("reef.jpg", "beach, fort")
    (link, to) = each(("Beaches/bay.jpg", "Forts"), ("Forts/fort.jpg", "Beaches"))
    _ = meddle(() => drag(link, "{to}/.odd.jpg"))
    expect sample.changed_files().is_empty() and staff.exists("albums/{link}")
    expect_no_odd_link_in(to)
  })
}

test "the photo's other changes are undone along with a move that has gone astray" with scenarios {
  sample.in_each_mode(mode => {
    drag("Beaches/bay.jpg", "{for_print}/.odd.jpg")
    if each(true, false) {
      staff.remove("albums/{for_print}/bay.jpg")
    } else {
      staff.add_link("Forts", "bay.jpg")
    }

    expect_bay_to_come_back(mode)
    expect_no_odd_link_in(for_print)
  })
}

test "if all of an album's links go astray, its note names each" with scenarios {
  sample.in_each_mode(mode => {
    for link in ["bay.jpg", "cove.jpg"] { drag("Beaches/{link}", "Forts/.odd {link}") }
    expect_bay_to_come_back(mode)
    expect note("Beaches").contains("cove.jpg")
    expect_no_odd_link_in("Forts")
  })
}

test "a link to the old link doesn't tag another photo that's moved to its name" with scenarios {
  sample.in_each_mode(mode => {
    staff.make_link("albums/Forts/odd.jpg", "../Beaches/bay.jpg")
    wait(1s)
    drag(each("Beaches/cove.jpg", "{for_print}/cove.jpg"), "Beaches/bay.jpg")
    mode.settle()
    expect album("Forts") == "fort.jpg" and not tags("cove.jpg").contains("fort")
    expect tags("bay.jpg") == "beach, print" and note("Beaches").contains("bay.jpg")
  })
}

test "a hidden link that has settled is left alone, and doesn't stop a removal" with scenarios {
  sample.in_each_mode(mode => {
    staff.make_link("albums/Forts/.cover.jpg", each("../../photos/bay.jpg", "../Beaches/bay.jpg"))
    mode.settle()
    staff.remove("albums/Beaches/bay.jpg")
    mode.settle()
    expect tags("bay.jpg") == "print" and not has_notes()
    expect staff.names_in("albums/Forts").has(".cover.jpg")
  })
}

test "a link that only has a hidden name for a moment is moved as usual" with scenarios {
  sample.in_each_mode(mode => {
    drag("Beaches/bay.jpg", "Forts/.bay.jpg")
    wait(2s)
    drag("Forts/.bay.jpg", "Forts/bay.jpg")
    mode.settle()
    expect tags("bay.jpg") == "print, fort" and not has_notes()
  })
}

test "a move isn't split if its album's line is out for a moment" with scenarios {
  sample.in_mode(:watching, () => {
    list = text_of("albums.txt")
    drag("Beaches/bay.jpg", "{for_print}/bay.jpg")
    wait(3s)
    staff.write("albums.txt", list + "# campaigns\n")
    wait(3s)
    staff.write("albums.txt", list.replace("Beaches = beach\n", ""))
    wait(1s)
    staff.write("albums.txt", list)
    expect_bay_to_come_back(:watching)
  })
}

test "a move isn't split, whenever and however either album's line is briefly changed"
    with scenarios {
  set_time_limit(120s)
  sample.in_mode(:watching, () => {
    list = text_of("albums.txt")
    line = each("Beaches = beach", "Forts = fort")
    changed = list.replace(line, each("", "{line} or reef", "{line} or"))
    (start, length) = (each(0..8), each(1, 3))
    drag("Beaches/bay.jpg", "Forts/bay.jpg")
    for second in 0..12 {
      staff.write("albums.txt", if start <= second < start + length { changed } else { list })
      wait(1s)

      // A sound definition takes effect at once, so Beaches may settle under it.
      if note("Beaches").contains("definition was changed") {
        expect changed.contains("beach or reef") and tags("bay.jpg") == "beach, print, fort"
        return
      }

      expect tags("bay.jpg") is "beach, print" | "print, fort"
    }

    wait(12s)
    if tags("bay.jpg") == "print, fort" { return }
    expect_bay_to_come_back(:watching)
  })
}

test "a plain move is one edit, which is logged and keeps the tag file's mode" with scenarios {
  sample.in_mode(:once, () => {
    staff.set_mode("photos/bay.jpg.txt", 0o640)
    drag("Beaches/bay.jpg", "Forts/bay.jpg")
    log = """
      bay.jpg was removed from Beaches (beach) and added to Forts (fort), so: remove the tag "beach" and add the tag "fort"
      Beaches for print: 0 in, 1 out

      """
    expect run_once() == CommandResult { stderr: log }
    expect text_of("photos/bay.jpg.txt") == "tags: print, fort\n"
    expect staff.mode_of("photos/bay.jpg.txt") == 0o640
  })
}
