const today = Date { year: 2027, month: 3, day: 10 }

test "albums are read, and comments and blank lines aren't" {
  list = parse("\u{feff}# Ours\r\n\r\nSt. Lucia = \"St Lucia\" \r\n  Print=print\r\n", today)
  expect list.albums.keys() == ["St. Lucia", "Print"] and list.mistakes.is_empty()
  expect list.albums["St. Lucia"].text == `"St Lucia"`
}

test "a mistake is reported by its line, and spoils only that album" {
  list = parse("A = a\nB = b and\nC: c\nD = d\nD = e\nE = e", today)
  expect list.albums.keys() == ["A", "E"]
  expect list.mistakes == [
    "albums.txt, line 2: a tag is missing",
    "albums.txt, line 3: it should look like NAME = DEFINITION",
    "albums.txt, line 5: there's already an album named D",
  ]
}

test "a name can't lead to another folder, or to another album's files" {
  name = each("", "..", "../photos", "a/b", "a\u{0}", "A.note.txt", "A.set-aside", "x".repeat(201))
  list = parse("{name} = a", today)
  expect list.albums.is_empty() and list.mistakes[0].contains("an album's name can't")
}

test "whatever ends the line before it, an album is either read or reported" {
  ending = each("\n", "\r\n", "\r", "\u{85}", "\u{2028}", "\u{2029}")
  list = parse("{each("", "# Ours", "A = a")}{ending}B = b{ending}", today)
  expect list.albums.has("B") == list.mistakes.is_empty()
}

test "clearances are named anywhere, and are compared as tags are" {
  list =
    parse("A = a\n Clearances : “Print”, paid\u{a0} Social,, ''\r\n# clearances: web\nB = b", today)
  expect list.clearances.keys() == ["print", "paid social"]
  expect list.albums.keys() == ["A", "B"] and list.mistakes.is_empty()
}

test "however the clearances line is typed, it's no album, and its tags are clearances" {
  label = "{each("", " ")}{each("clearances", "CLEARances")}{each("", " \t", "\u{a0}")}"
  line = "{label}{each(":", "=", ":=", "==")} print{each(",", " =", ", a = b,")} web{each("", "=")}"
  list = parse("A = a\n{line}", today)
  expect list.albums.keys() == ["A"]
  expect list.clearances.has("print") and list.clearances.has("web")
  expect list.mistakes.size == if line.has('=') { 1 } else { 0 }
}

test "any other line that has the word clearances is an album" {
  name = each("Clearances due", "clearances2", "clearances, old", "Old clearances", "A: clearances")
  list = parse("{name} = clearances", today)
  expect list.albums.keys() == [name] and list.clearances.is_empty() and list.mistakes.is_empty()
}

test "a colon or a second line is a mistake, and the other tags there are still clearances" {
  list = parse("clearances: print, web: 2027\nclearances: social", today)
  expect list.clearances.keys() == ["print", "social"]
  expect list.mistakes == [
    "albums.txt, line 1: a clearance can't have a colon",
    "albums.txt, line 2: there's already a clearances: line",
  ]
}

test "only a tag on the clearances: line may look ahead, wherever that line is" {
  list = parse("A = print for 1 day\nB = web through 2020-01-01\nclearances: print", today)
  expect list.albums.keys() == ["A"] and list.mistakes.size == 1
  expect list.mistakes[0].contains("line 2: `through` needs web to be on the clearances: line")
}
