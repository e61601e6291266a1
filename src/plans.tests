fn link(name: Str, photo: Str) -> Entry { Entry { name, item: :link(photo, true) } }
fn set_of(photos: [Text]) -> Set<Text> { Set.of(photos) }

test "photos with the same file name are numbered, and an existing link keeps its name" {
  members = set_of(["a/bay.jpg", "b/bay.jpg", "c/bay.jpg", "bay (2).jpg"])
  plan = make([link("bay.jpg", "c/bay.jpg")], members, Links())
  expect plan.kept.values() == ["bay.jpg"] and plan.taken_out.is_empty()
  expect plan.made.values() == ["bay (2).jpg", "bay (3).jpg", "bay (2) (2).jpg"]
}

test "a link that's restored or rewritten gets the name that it had" {
  absolute = Entry { name: "cover.jpg", item: :link("c.jpg", false) }
  earlier = Links.of_pairs([("b/bay.jpg", "bay.jpg")])
  plan = make([absolute], set_of(["a/bay.jpg", "b/bay.jpg", "c.jpg"]), earlier)
  expect plan.made == Links.of_pairs([
    ("a/bay.jpg", "bay (2).jpg"),
    ("b/bay.jpg", "bay.jpg"),
    ("c.jpg", "cover.jpg"),
  ])
}

test "a link that was renamed and rewritten keeps its new name" {
  absolute = Entry { name: "cover.jpg", item: :link("a.jpg", false) }
  plan = make([absolute], set_of(["a.jpg"]), Links.of_pairs([("a.jpg", "a.jpg")]))
  expect plan.made.values() == ["cover.jpg"]
}

test "of two links to one photo, the new one goes" {
  entries = [link("a copy.jpg", "a.jpg"), link("a.jpg", "a.jpg")]
  plan = make(entries, set_of(["a.jpg"]), Links.of_pairs([("a.jpg", "a.jpg")]))
  expect plan.taken_out == [entries[0]] and plan.made.is_empty()
}

test "a new link doesn't take the number of one that's waiting" {
  members = set_of(["a/x.jpg", "b/x.jpg", "c/x (2).jpg", "d/x.jpg"])
  plan = make_for_now([], members, Links(), set_of(["a/x.jpg"]))
  expect plan.made == Links.of_pairs([("a/x.jpg", "x.jpg")])
}

expect numbered("x".repeat(120) + "." + "é".repeat(65), 1_000_000).size <= 255
expect numbered("é".repeat(125), 1_000_000).size <= 255

table Photo | path: Str {
  first     | "a/x.jpg"
  second    | "b/x.jpg"
  third     | "c/x.jpg"
  second_x  | "x (2).jpg"
}

table Name | text: Str {
  plain    | "x.jpg"
  two      | "x (2).jpg"
  three    | "x (3).jpg"
}

// A folder's entries, the album's members, and the names in its ledger.
data Drawn { found: List<(Name, Photo, Bool)>, wanted: List<Photo>, recorded: List<(Photo, Name)> }

fn Drawn.entries(self) -> List<Entry> {
  by_name =
    Map.of(@found, ((name, photo, is_standard)) => (name, Item.link(photo.path, is_standard)))
  by_name.map((name, item) => Entry { name: name.text, item })
}

fn Drawn.members(self) -> Set<Text> { set_of(@wanted.map(photo => Text(photo.path))) }

fn Drawn.earlier(self) -> Links {
  Links.of(@recorded, ((photo, name)) => (Text(photo.path), Text(name.text)))
}

test "no two links get the same name" (drawn: Drawn) {
  plan = make(drawn.entries(), drawn.members(), drawn.earlier())
  expect set_of(plan.kept.values() + plan.made.values()).size == drawn.members().size
}

test "new links take turns at the lowest name that's free in the settled album" (drawn: Drawn) {
  (entries, earlier) = (drawn.entries(), drawn.earlier())
  plan = make(entries, drawn.members(), earlier)
  known = plan.made.keys().filter(photo => {
    name = plan.made[photo]
    earlier.get(photo) == name
      or entries.any(entry => entry.photo() == photo and entry.name == name)
  })

  var used = plan.kept.values() + known.map(photo => plan.made[photo])
  for photo in drawn.members() {
    if plan.kept.has(photo) or known.has(photo) { continue }
    stem = layout.file_name(photo).trim_suffix(".jpg")
    choices = List.filled_by(9, at => if at == 0 { "{stem}.jpg" } else { "{stem} ({at + 1}).jpg" })
    expect choices.first_where(name => not used.has(name)) == plan.made[photo]
    used.push(plan.made[photo])
  }
}

// `undecided` says of each such photo whether it goes on to leave.
fn expect_numbers_to_be_final(drawn: Drawn, undecided: [(Photo, Bool)]) {
  (entries, members, earlier) = (drawn.entries(), drawn.members(), drawn.earlier())
  now = make_for_now(
    entries,
    members,
    earlier,
    Set.of(undecided.map(((photo, _)) => Text(photo.path))),
  )
  leaving = undecided.filter(((_, leaves)) => leaves).map(((photo, _)) => Text(photo.path))
  settled = make(entries, members.difference(Set.of(leaving)), earlier)
  for photo in now.numbered_photos() {
    if not earlier.has(photo) { expect settled.made.get(photo) == now.made[photo] }
  }
}

test "a link that's numbered now would be, whichever undecided photos leave" (
  drawn: Drawn,
  undecided: List<(Photo, Bool)>,
) {
  expect_numbers_to_be_final(drawn, undecided)
}

test "in an empty album, that's so for every order of the photos and every outcome" {
  var left = Photo.all.map(photo => photo), wanted = List<Photo>()
  var undecided = List<(Photo, Bool)>()
  while not left.is_empty() {
    photo = left.remove(each(0..left.size))
    wanted.push(photo)
    if each(false, true) { undecided.push((photo, each(false, true))) }
  }

  expect_numbers_to_be_final(Drawn { found: [], wanted, recorded: [] }, undecided)
}
