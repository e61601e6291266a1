fn id_of(photo: Str) -> LinkId { photo[0] }

fn link(photo: Str) -> Entry {
  Entry { name: photo, item: :link(photo, true), id: id_of(photo) }
}

fn added(photo: Str) -> HandChange { HandChange { photo, act: :added } }
fn removed(photo: Str) -> HandChange { HandChange { photo, act: :removed } }

// An album whose ledger has these photos, and whose folder now has these entries.
fn album(recorded: [Text], entries: [Entry], changing: [Text] = []) -> Contents {
  stamp = StampId { folder_inode: 1, changed_at: none }
  links = Links.of(recorded, photo => (photo, photo))
  ids = Set.of(recorded.map(photo => id_of(photo)))
  ledger = Ledger { album: "A", stamp, definition: "beach", links, changing: Set.of(changing), ids }

  Contents { stamp, ledger, entries: copy entries }
}

test "links that differ from the ledger were added or removed by hand" {
  expect album(["a", "b"], [link("a"), link("b")]).is_undisturbed()
  changed = album(["a", "b"], [link("a"), link("c")])
  expect changed.hand_changes("beach") == [removed("b"), added("c")]
  expect not changed.is_undisturbed()
}

test "renaming a link asks for nothing" {
  contents = album(["a", "b"], [link("a"), Entry { ..link("b"), name: "cover" }])
  expect contents.hand_changes("beach").is_empty() and not contents.is_undisturbed()
}

test "a link whose name has been taken was overwritten, and not removed" {
  contents = album(["a", "b"], [link("a"), Entry { name: "b", item: :not_a_link }])
  expect contents.hand_changes("beach") == [HandChange { photo: "b", act: :overwritten }]
  expect not contents.is_undisturbed()
}

test "another link to a photo is noticed, whether it's over the first or beside it" {
  other = Entry { ..link("b"), id: 1 }
  for rest in [List.filled(1, other), [link("b"), Entry { ..other, name: "cover" }]] {
    contents = album(["a", "b"], [link("a")] + rest)
    expect contents.hand_changes("beach") == [HandChange { photo: "b", act: :repeated }]
    expect contents.doubted_additions("print").keys() == ["b"] and not contents.is_undisturbed()
  }
}

test "the watcher's unfinished changes ask for nothing, and others beside them still count" {
  expect album(["a", "b"], [link("a"), link("c")], ["c", "d"]).hand_changes("beach")
    == [removed("b")]
}

test "removing every link is deleting the album, unless it had only one" {
  expect album(["a", "b"], []).doubt("beach") == :emptied
  expect album(["a"], []).hand_changes("beach") == [removed("a")]
}

test "a link that the watcher was changing counts as one of several, but not as one that's left" {
  expect album(["a"], [], ["b"]).doubt("beach") == :emptied
  expect album(["a"], [link("c")], ["b", "c"]).doubt("beach") == :emptied
  expect album(["a"], [link("b")], ["b"]).hand_changes("beach") == [removed("a")]
  expect album([], [], ["a", "b"]).doubt("beach") is none
}

test "a link that was made as the others were removed doesn't keep the album from being emptied" {
  var contents = album(["a", "b", "c"], [link("c")])
  expect contents.hand_changes("beach") == [removed("a"), removed("b")]
  if edit contents.ledger is some(ledger) { ledger.made_meanwhile.add("c") }
  expect contents.doubt("beach") == :emptied

  contents.entries.push(link("b"))
  expect contents.hand_changes("beach") == [removed("a")]
}

test "a change that was made under another definition asks for nothing" {
  expect album(["a", "b"], [link("a")]).hand_changes("print").is_empty()
}

test "a ledger's stamp is saved under the names that earlier versions used" {
  saved = `{"album":"A","folder":{"inode":7,"created":9},"definition":"a","links":{},"changing":[]}`
  ledger = json.decode<Ledger>(saved)
  expect ledger.stamp == StampId { folder_inode: 7, changed_at: 9 }
  expect json.encode(ledger).starts_with(saved.trim_suffix("}"))
}
