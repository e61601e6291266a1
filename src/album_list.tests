test "albums are read, and comments and blank lines aren't" {
  list = parse("\u{feff}# Ours\r\n\r\nSt. Lucia = \"St Lucia\" \r\n  Print=print\r\n")
  expect list.albums.keys() == ["St. Lucia", "Print"] and list.mistakes.is_empty()
  expect list.albums["St. Lucia"].text == `"St Lucia"`
}

test "a mistake is reported by its line, and spoils only that album" {
  list = parse("A = a\nB = b and\nC: c\nD = d\nD = e\nE = e")
  expect list.albums.keys() == ["A", "E"]
  expect list.mistakes == [
    "albums.txt, line 2: a tag is missing",
    "albums.txt, line 3: it should look like NAME = DEFINITION",
    "albums.txt, line 5: there's already an album named D",
  ]
}

test "a name can't lead to another folder, or to another album's files" {
  name = each("", "..", "../photos", "a/b", "a\u{0}", "A.note.txt", "A.set-aside", "x".repeat(201))
  list = parse("{name} = a")
  expect list.albums.is_empty() and list.mistakes[0].contains("an album's name can't")
}

test "whatever ends the line before it, an album is either read or reported" {
  ending = each("\n", "\r\n", "\r", "\u{85}", "\u{2028}", "\u{2029}")
  list = parse("{each("", "# Ours", "A = a")}{ending}B = b{ending}")
  expect list.albums.has("B") == list.mistakes.is_empty()
}

test "clearances are named anywhere, and are compared as tags are" {
  list = parse("A = a\n Clearances : “Print”, paid\u{a0} Social,, ''\r\n# clearances: web\nB = b")
  expect list.clearances.keys() == ["print", "paid social"]
  expect list.albums.keys() == ["A", "B"] and list.mistakes.is_empty()
}

test "a line with an equals sign is an album, whatever it begins with" {
  list = parse("clearances: print = print")
  expect list.albums.keys() == ["clearances: print"] and list.clearances.is_empty()
}

test "a colon or a second line is a mistake, and the other tags there are still clearances" {
  list = parse("clearances: print, web: 2027\nclearances: social")
  expect list.clearances.keys() == ["print", "social"]
  expect list.mistakes == [
    "albums.txt, line 1: a clearance can't have a colon",
    "albums.txt, line 2: there's already a clearances: line",
  ]
}
