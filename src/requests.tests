import ./definitions

const today = Date { year: 2027, month: 1, day: 7 }
const clearances = Set.of<Text>(["web"])

fn request(definition: Str, is_added: Bool) -> Request {
  Request {
    album: "A",
    standing: Frozen.of(Standing.defined(definitions.parse(definition, today, clearances))),
    act: if is_added { :added } else { :removed },
  }
}

fn verdict(requests: [Request], tag_file: Str) -> Verdict {
  decide(requests, tag_files.parse(tag_file), clearances, today)
}

test "a move can be clear where its removal alone isn't" {
  removal = request("beach and draft", false)
  expect verdict([removal], "tags: beach, draft") is :refuse(:several_ways(_, false))
  expect verdict([removal, request("beach and final", true)], "tags: beach, draft")
    == :retag(Set.of<Text>(["beach", "final"]))
}

test "a move into part of the same album is impossible" {
  expect verdict([request("beach", false), request("beach and print", true)], "tags: beach")
    == :refuse(:impossible)
}

test "a photo outside its dates can't be added, and removing it isn't about its tags" {
  file = "tags: beach\n{each("until: 2027-01-06", "from: 9999-12-31")}"
  expect verdict([request("beach", true)], file) is :refuse(:outside_dates(_))
  expect verdict([request("beach", false)], file) == :nothing_to_do
}

test "a term that looks no further than today is just its clearance, and any other is a choice" {
  term = each("web", "web through 2020-01-01", "web for 0 days", "web for 1 day")
  move = [request("beach and {term}", false), request("fort and web", true)]
  if term == "web for 1 day" {
    expect verdict(move, "tags: beach, web") is :refuse(:several_ways(_, false))
  } else {
    expect verdict(move, "tags: beach, web") == :retag(Set.of<Text>(["fort", "web"]))
  }
}

test "a link changes no clearance term, in either direction" {
  (term, file) = each(
    ("web", "tags:"),
    ("not web", "tags: web"),
    ("web", "tags: web\nweb from: 2027-01-08"),
    ("web for 1 day", "tags: web\nweb until: 2027-01-07"),
    ("not web for 1 day", "tags: web"),
  )
  asked = each(request("beach and {term}", true), request("not (beach and {term})", false))
  expect verdict([asked], file) is :refuse(:changes_clearance(_))
}
