fn link(name: Str, photo: Str) -> Entry { Entry { name, item: :link(photo, true) } }
fn set_of(photos: [Text]) -> Set<Text> { Set.of(photos) }

test "photos with the same file name are numbered, and an existing link keeps its name" {
  members = set_of(["a/bay.jpg", "b/bay.jpg", "c/bay.jpg", "bay (2).jpg"])
  plan = make([link("bay.jpg", "c/bay.jpg")], members, Links())
  expect plan.kept.values() == ["bay.jpg"] and plan.taken_out.is_empty()
  expect plan.made.values() == ["bay (2).jpg", "bay (3).jpg", "bay (2) (2).jpg"]
}

test "a link that's restored or rewritten gets the name that it had" {
  absolute = Entry { name: "cover.jpg", item: :link("c.jpg", false) }
  earlier = Links.of_pairs([("b/bay.jpg", "bay.jpg")])
  plan = make([absolute], set_of(["a/bay.jpg", "b/bay.jpg", "c.jpg"]), earlier)
  expect plan.made.values() == ["bay (2).jpg", "bay.jpg", "cover.jpg"]
}

test "a link that was renamed and rewritten keeps its new name" {
  absolute = Entry { name: "cover.jpg", item: :link("a.jpg", false) }
  plan = make([absolute], set_of(["a.jpg"]), Links.of_pairs([("a.jpg", "a.jpg")]))
  expect plan.made.values() == ["cover.jpg"]
}

test "of two links to one photo, the new one goes" {
  entries = [link("a copy.jpg", "a.jpg"), link("a.jpg", "a.jpg")]
  plan = make(entries, set_of(["a.jpg"]), Links.of_pairs([("a.jpg", "a.jpg")]))
  expect plan.taken_out == [entries[0]] and plan.made.is_empty()
}

expect numbered("x".repeat(120) + "." + "é".repeat(65), 1_000_000).size <= 255
expect numbered("é".repeat(125), 1_000_000).size <= 255

table Photo | path: Str {
  first     | "a/x.jpg"
  second    | "b/x.jpg"
  third     | "c/x.jpg"
  second_x  | "x (2).jpg"
}

table Name | text: Str {
  plain    | "x.jpg"
  two      | "x (2).jpg"
  three    | "x (3).jpg"
}

test "no two links get the same name" (
  found: List<(Name, Photo, Bool)>,
  wanted: List<Photo>,
  recorded: List<(Photo, Name)>,
) {
  by_name =
    Map.of(found, ((name, photo, is_standard)) => (name, Item.link(photo.path, is_standard)))
  entries = by_name.map((name, item) => Entry { name: name.text, item })
  members = set_of(wanted.map(photo => Text(photo.path)))
  earlier = Links.of(recorded, ((photo, name)) => (Text(photo.path), Text(name.text)))
  plan = make(entries, members, earlier)
  expect set_of(plan.kept.values() + plan.made.values()).size == members.size
}
