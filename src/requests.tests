const today = Date { year: 2027, month: 1, day: 7 }

fn request(definition: Str, is_added: Bool) -> Request {
  Request { album: "A", definition: Frozen.of(definitions.parse(definition)), is_added }
}

fn verdict(requests: [Request], tag_file: Str) -> Verdict {
  decide(requests, tag_files.parse(tag_file), Set(), today)
}

test "a move can be clear where its removal alone isn't" {
  removal = request("beach and draft", false)
  expect verdict([removal], "tags: beach, draft") is :refuse(:several_ways(_, false))
  expect verdict([removal, request("beach and final", true)], "tags: beach, draft")
    == :retag(Set.of<Text>(["beach", "final"]))
}

test "a move into part of the same album is impossible" {
  expect verdict([request("beach", false), request("beach and print", true)], "tags: beach")
    == :refuse(:impossible)
}

test "a photo outside its dates can't be added, and removing it isn't about its tags" {
  file = "tags: beach\n{each("until: 2027-01-06", "from: 9999-12-31")}"
  expect verdict([request("beach", true)], file) is :refuse(:outside_dates(_))
  expect verdict([request("beach", false)], file) == :nothing_to_do
}
