// Works out what to take out of an album's folder and which links to make, so that it holds one
// link to each photo that it should, and nothing else.
import ./layout

pub type Item =
  // A standard link is written as the watcher would write it, so it works if the library is moved.
  | link(photo: Text, is_standard: Bool)
  | stray_link(target: Text)  // a link that doesn't lead into the photos folder
  | hidden_link(photo: Text)  // a link to a photo, under a hidden name
  | folder
  | not_a_link  // and not a folder either

// Tells a link from any other, even one with the same name and target. Renaming doesn't change it.
pub type LinkId = Int

pub data Entry { name: Text, item: Item, id: LinkId? = none }

pub fn Entry.photo(self) -> Text? {
  if @item is :link(photo, _) { photo } else { none }
}

// A link with a hidden name, at an album's top. It never counts as the photo's link in that album.
pub data HiddenLink {
  entry: Entry,
  is_renamed: Bool = false,  // its photo's own link is missing, so this is taken to be that one
} where entry.item is :hidden_link(_) | :stray_link(_)

// The name of each photo's link, by the photo.
pub type Links = Map<Text, Text>

pub data Plan {
  kept: Links,
  taken_out: List<Entry>,
  made: Links,
  restored: Links,  // those of `made` that get back a name that they had
}

pub fn Plan.is_empty(self) -> Bool { @taken_out.is_empty() and @made.is_empty() }

pub fn Plan.moves_a_folder(self) -> Bool { @taken_out.any(entry => entry.item is :folder) }

// The photos whose new links can't have their file names.
pub fn Plan.numbered_photos(self) -> List<Text> {
  claim every photo in result {
    @made.get(photo) is some(name) and name != layout.file_name(photo)
  }

  @made.filter_map((photo, name) => {
    if name == layout.file_name(photo) or @restored.has(photo) { none } else { photo }
  })
}

pub spec fn has_link(entries: [Entry], photo: Text) -> Bool {
  any entry in entries { entry.item is :link(target, _) and target == photo }
}

spec fn has_link_named(entries: [Entry], photo: Text, name: Text) -> Bool {
  any entry in entries {
    entry.name == name and entry.item is :link(target, _) and target == photo
  }
}

spec fn has_standard_link(entries: [Entry], photo: Text, name: Text) -> Bool {
  any entry in entries { entry.name == name and entry.item == :link(photo, true) }
}

spec fn has_name(links: Links, name: Str) -> Bool {
  any _, used in links { used == name }
}

spec fn had_name(entries: [Entry], earlier: Links, photo: Text, name: Text) -> Bool {
  earlier.get(photo) == name or has_link_named(entries, photo, name)
}

// No link is made under a name that another link in the plan has.
spec fn makes_no_clash(kept: Links, made: Links) -> Bool {
  every photo, name in made {
    not has_name(kept, name) and every other, used in made { other == photo or used != name }
  }
}

// As in any folder's listing.
spec fn has_distinct_names(entries: [Entry]) -> Bool {
  every one in entries {
    every other in entries { one.name != other.name or one == other }
  }
}

// Once the plan has been carried out, the folder has a link to this photo.
pub spec fn Plan.links_to(self, photo: Text) -> Bool { @kept.has(photo) or @made.has(photo) }

// In a folder with these entries, the plan leaves one link to each of its photos, and nothing else.
pub spec fn Plan.fits(self, entries: [Entry]) -> Bool {
  (every photo, name in @kept {
    not @made.has(photo) and has_standard_link(entries, photo, name)
  }) and every entry in entries { @taken_out.has(entry) != is_kept(entry, @kept) }
}

pub spec fn Plan.takes_out(self, links: [HiddenLink]) -> Bool {
  every link in links { @taken_out.has(link.entry) }
}

pub spec fn Plan.is_well_named(self, entries: [Entry], earlier: Links) -> Bool {
  makes_no_clash(@kept, @made)
    and @numbers_only_if_needed(entries, earlier)
    and @keeps_present_names(entries)
    and @restores_old_names(entries, earlier)
}

// A link gets a name that it already had, or its photo's file name unless another link has that.
spec fn Plan.numbers_only_if_needed(self, entries: [Entry], earlier: Links) -> Bool {
  every photo, name in @made {
    had_name(entries, earlier, photo, name)
      or name == layout.file_name(photo)
      or has_name(@kept, layout.file_name(photo))
      or has_name(@made, layout.file_name(photo))
  }
}

// A link that's there keeps its name, even if it has to be written again.
spec fn Plan.keeps_present_names(self, entries: [Entry]) -> Bool {
  not has_distinct_names(entries) or every photo, name in @made {
    not has_link(entries, photo) or has_link_named(entries, photo, name)
  }
}

// A link that's put back gets its old name, unless another link that had the same name keeps it.
spec fn Plan.restores_old_names(self, entries: [Entry], earlier: Links) -> Bool {
  every photo, name in @made {
    if not has_link(entries, photo) and earlier.get(photo) is some(was) {
      name == was
        or has_name(@kept, was)
        or any other, used in @made { used == was and had_name(entries, earlier, other, was) }
    }
  }
}

// `earlier` has the names that links used to have, so that a restored link gets its name back.
// `unwanted` has the hidden links that are to go. Any others stay.
pub fn make(
  entries: [Entry],
  members: Set<Text>,
  earlier: Links,
  unwanted: [HiddenLink] = [],
) -> Plan {
  claim every photo: Text { result.links_to(photo) == members.has(photo) }
  claim result.fits(entries) and result.takes_out(unwanted)
  claim makes_no_clash(result.kept, result.made)
  claim result.numbers_only_if_needed(entries, earlier)
  claim result.keeps_present_names(entries)
  claim result.restores_old_names(entries, earlier)

  kept = links_to_keep(entries, members, earlier)
  taken_out = entries.filter(entry => not is_kept(entry, kept)) + unwanted.map(link => link.entry)
  restored = names_to_restore(entries, members, kept, earlier)
  var names = Names { taken: Set.of(kept.values() + restored.values()) }, made = restored
  for photo in members {
    invariant are_names_of(names.taken, kept, made) and makes_no_clash(kept, made)
    invariant every other, name in restored { made.get(other) == name }
    invariant if has_distinct_names(entries) {
      every other, name in made {
        not has_link(entries, other) or has_link_named(entries, other, name)
      }
    }

    invariant every other, name in made {
      had_name(entries, earlier, other, name)
        or name == layout.file_name(other)
        or names.taken.has(layout.file_name(other))
    }

    if not kept.has(photo) and not made.has(photo) {
      made[photo] = names.choose(layout.file_name(photo))
    }
  }

  Plan { kept, taken_out, made, restored }
}

pub proof fn no_two_links_share_a_name(plan: Plan, entries: [Entry], earlier: Links) {
  require plan.fits(entries), plan.is_well_named(entries, earlier), has_distinct_names(entries)

  claim every photo: Text, other: Text {
    name = plan.kept.get(photo) else plan.made.get(photo)
    other == photo or name is none or (plan.kept.get(other) else plan.made.get(other)) != name
  }
}

// Only a new link is left for later, and only while something is undecided.
pub spec fn may_wait(photo: Text, earlier: Links, undecided: Set<Text>) -> Bool {
  not earlier.has(photo) and not undecided.is_empty()
}

// Like `make`, while the `undecided` photos may be about to leave. A link keeps its number for
// good, and numbers go in turn, so if one depends on them, all are left for a later pass.
pub fn make_for_now(
  entries: [Entry],
  members: Set<Text>,
  earlier: Links,
  undecided: Set<Text>,
  unwanted: [HiddenLink] = [],
) -> Plan {
  claim every photo: Text { members.has(photo) or not result.links_to(photo) }
  claim result.fits(entries) and result.takes_out(unwanted)
  claim result.is_well_named(entries, earlier)

  // Every member gets its link, unless that's a new one which would have been numbered.
  claim every photo in members {
    result.links_to(photo)
      or (may_wait(photo, earlier, undecided)
        and make(entries, members, earlier, unwanted).made.get(photo) is some(name)
        and name != layout.file_name(photo))
  }

  plan = make(entries, members, earlier, unwanted)
  new = plan.numbered_photos().filter(photo => not earlier.has(photo))
  if new.is_empty() or undecided.is_empty() { return plan }

  without = make(entries, members.difference(undecided), earlier)
  if new.all(photo => without.made.get(photo) == plan.made.get(photo)) { return plan }
  make(entries, members.difference(Set.of(new)), earlier, unwanted)
}

pub fn is_kept(entry: Entry, kept: Links) -> Bool {
  claim result == (entry.item is :link(photo, true) and kept.get(photo) == entry.name)

  entry.item is :link(photo, true) and kept.get(photo) == entry.name
}

// If a photo has several links, the one that it had before stays.
fn links_to_keep(entries: [Entry], members: Set<Text>, earlier: Links) -> Links {
  claim every photo, name in result {
    members.has(photo) and has_standard_link(entries, photo, name)
  }

  var kept = Links()
  for entry in entries {
    :link(photo, true) = entry.item else continue
    if members.has(photo) and (not kept.has(photo) or earlier.get(photo) == entry.name) {
      kept[photo] = entry.name
    }
  }

  kept
}

// The names of the links that are in the folder, but have to be written again.
fn names_to_rewrite(entries: [Entry], members: Set<Text>, kept: Links, earlier: Links) -> Links {
  claim every photo, name in result { has_link_named(entries, photo, name) }
  claim every photo: Text {
    result.has(photo) == (members.has(photo) and not kept.has(photo) and has_link(entries, photo))
  }

  var present = Links()
  for entry in entries {
    :link(photo, _) = entry.item else continue
    if kept.has(photo) or not members.has(photo) { continue }
    if not present.has(photo) or earlier.get(photo) == entry.name { present[photo] = entry.name }
  }

  present
}

// The names that go back to links which have to be made again. A link that's leaving holds none,
// and one that's in the folder comes before one that's missing.
fn names_to_restore(entries: [Entry], members: Set<Text>, kept: Links, earlier: Links) -> Links {
  proved require every photo, name in kept { has_link_named(entries, photo, name) }
  claim every photo, name in result {
    members.has(photo) and not kept.has(photo) and had_name(entries, earlier, photo, name)
  }

  claim makes_no_clash(kept, result)
  claim every photo in members {
    if not kept.has(photo) and has_link(entries, photo) and has_distinct_names(entries) {
      result.get(photo) is some(name) and has_link_named(entries, photo, name)
    }
  }

  claim every photo, name in earlier {
    if members.has(photo) and not kept.has(photo) and not has_link(entries, photo) {
      has_name(kept, name) or has_name(result, name)
    }
  }

  present = names_to_rewrite(entries, members, kept, earlier)
  var restored = Links(), taken = Set.of(kept.values())
  for photo, name in present {
    invariant are_names_of(taken, kept, restored) and makes_no_clash(kept, restored)
    invariant every done, used in restored { present.get(done) == used and not _rest.has(done) }
    invariant if has_distinct_names(entries) {
      every other, _ in present { _rest.has(other) or restored.has(other) }
    }

    if taken.add(name) { restored[photo] = name }
  }

  spec rewritten = restored
  for photo, name in earlier {
    invariant are_names_of(taken, kept, restored) and makes_no_clash(kept, restored)
    invariant every done, used in rewritten { restored.get(done) == used }
    invariant every done, used in restored {
      present.get(done) == used
        or (earlier.get(done) == used
          and members.has(done)
          and not kept.has(done)
          and not _rest.has(done))
    }

    invariant every other, was in earlier {
      if not _rest.has(other)
          and members.has(other)
          and not kept.has(other)
          and not present.has(other) {
        taken.has(was)
      }
    }

    is_missing = members.has(photo) and not kept.has(photo) and not present.has(photo)
    if is_missing and taken.add(name) { restored[photo] = name }
  }

  restored
}

spec fn are_names_of(taken: Set<Text>, kept: Links, made: Links) -> Bool {
  (every name in taken { has_name(kept, name) or has_name(made, name) })
    and (every _, name in kept { taken.has(name) })
    and every _, name in made { taken.has(name) }
}

// Hands out names for new links. No two links get the same one.
type Names {
  taken: Set<Text>,
  copies: Map<Text, Int> = Map(),  // the last number that was tried after each file name
}

fn Names.choose(edit self, file_name: Str) -> Text {
  claim not (old @taken).has(result)
  claim result == file_name or (old @taken).has(file_name)
  claim every name: Text {
    @taken.has(name) == (name == result or (old @taken).has(name))
  }

  var name = Text(file_name)
  while not @taken.add(name) {
    edit copies = @copies.get_or_insert(file_name, 1)
    copies += 1
    name = numbered(file_name, copies)
  }

  name
}

// Returns a name such as "bay (2).jpg". A long one is cut to fit in the system's 255 bytes.
pub fn numbered(file_name: Str, number: Int) -> Text {
  (stem, extension) = file_name.cut_last('.')
  ending = if extension is some(letters) { ".{letters.first_bytes(20)}" } else { "" }
  "{stem.first_bytes(200)} ({number}){ending}"
}
