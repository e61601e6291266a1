fn date(text: Str) -> Date { Date.parse(text) else panic("the test's date is valid") }

fn mistake_in(text: Str) -> Text {
  _ = parse(text) catch Mistake(mistake) { return mistake.message }
  "none"
}

test "tags and dates are read, whichever editor wrote them" {
  expected = TagFile {
    tags: Set.of<Text>(["beach", "st lucia"]),
    dates: Dates { until: date("2027-12-31") },
  }

  expect parse("# A. Joseph\n\ntags: beach, St Lucia\nuntil: 2027-12-31\n") == expected
  expect parse("\u{feff}Until : 2027-12-31 \r\nTAGS:Beach,,st lucia,beach,\r\n") == expected
  expect parse("tags:") == TagFile { tags: Set() }
  expect parse("tags: '', “ ”") == TagFile { tags: Set() }
}

test "a photo may be used on its first and last days" {
  file = parse("tags:\nfrom: 2027-12-31\nuntil: 2028-01-01")
  days = ["0000-01-01", "2027-12-30", "2027-12-31", "2028-01-01", "2028-01-02", "9999-12-31"]
  expect days.filter(day => file.is_usable_on(date(day))) == ["2027-12-31", "2028-01-01"]
  expect days.all(day => parse("tags:").is_usable_on(date(day)))
}

test "a mistake never reads as having no limit" {
  expect mistake_in("tags: a\nuntill: 2020-01-01").starts_with("line 2 should begin")
  for value in ["", "31/12/2027", "2027-02-30", "2027-12-3", "2027-12-31 or so"] {
    expect mistake_in("tags: a\nuntil: {value}") == "until: needs a date such as 2027-12-31"
  }

  expect mistake_in("tags:\nuntil: 2020-01-01\nuntil: 2030-01-01").contains("more than one until")
  expect mistake_in("tags:\nfrom: 2027-01-02\nuntil: 2027-01-01").contains("is before")
  expect mistake_in("") == "it has no tags: line"
  expect mistake_in("tags: a\runtil: 2020-01-01\r") == "line 1 has an unusual line ending"
}

test "a clearance is in force within both its own dates and the photo's" {
  file = parse("""
    “Paid”\u{a0} SOCIAL From : 2027-01-02
    tags: paid social, print
    until: 2027-01-04
    paid social until: 2027-01-03
    print until: 9999-12-31
    web from: 2027-01-01
    """)
  days = date("2027-01-01").through(date("2027-01-05"))
  (key, expected) = each(("paid social", "23"), ("print", "1234"), ("web", ""))
  expect days.filter(day => file.has(Term { key }, day)).map(day => "{day.day}").join("")
    == expected
}

test "a term that looks ahead needs each day from today, and no earlier one" {
  file = parse("tags: print\nprint from: 2027-01-02\n{each("", "print ")}until: 2027-01-04")
  (today, last) = (each(1..=5), each(1..=5))
  term = Term { key: "print", through: date("2027-01-0{last}") }
  expect file.has(term, date("2027-01-0{today}")) == (2 <= today <= 4 and last <= 4)
}

test "a mistake in a clearance's dates never reads as having no limit" {
  expect mistake_in("tags:\nprint until: 2027-02-29")
    == "print until: needs a date such as 2027-12-31"
  expect mistake_in("tags:\nprint from: 2027-01-01\n'Print' from: 2027-01-01")
    == "it has more than one print from: line"
  expect mistake_in("tags:\nprint until: 2027-01-01\nprint from: 2027-01-02")
    == "its print until: date is before its print from: date"
  for label in ["print untill", "print", "print tags", "'' until"] {
    expect mistake_in("tags:\n{label}: 2027-01-01").starts_with("line 2 should begin")
  }
}

test "any text is read or refused without a panic" (text: Text) { _ = mistake_in(text) }

test "an edit keeps the spelling of other tags, and removes every copy of one" {
  changes: List<Change<Text>> = [
    Change { key: "print", is_added: false },
    Change { key: "web", is_added: true },
  ]
  expect edited("Tags: Print,St Lucia , print\n", changes, Map.of_pairs([("web", "Web")]))
    == "Tags: St Lucia, Web\n"
}

table Tag | spelling: Str {
  beach   | "beach"
  island  | "St Lucia"
  accent  | "Curaçao"
  odd     | "#1: until: x"
}

test "an edit changes its tags and nothing else" (
  had: List<Tag>,
  edits: List<(Tag, Bool)>,
  is_windows: Bool,
  tags_come_first: Bool,
) {
  newline = if is_windows { "\r\n" } else { "\n" }
  rest = "# tags: old{newline}from: 2027-01-01{newline}{newline}until:2027-12-31"
  mark = if is_windows { "\u{feff}" } else { "" }
  (before, after) = if tags_come_first {
    (Text(mark), "{newline}{rest}")
  } else {
    ("{mark}{rest}{newline}", "")
  }

  original = "{before}tags: {had.map(tag => tag.spelling).join(", ")}{after}"

  var expected = parse(original)
  changes = edits.map(((tag, is_added)) => Change { key: rules.key_of(tag.spelling), is_added })
  for Change { key, is_added } in changes {
    if is_added { expected.tags.add(key) } else { expected.tags.swap_remove(key) }
  }

  spellings = Map.of(Tag.all, tag => (rules.key_of(tag.spelling), Text(tag.spelling)))
  text = edited(original, changes, spellings)
  expect parse(text) == expected
  expect text.starts_with("{before}tags:") and text.ends_with(after)
  expect text.count("\n") == original.count("\n")
}
