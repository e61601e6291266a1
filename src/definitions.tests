fn matches(text: Str, tags: [Str]) -> Bool {
  parse(text).rule.matches(Set.of(tags.map(tag => Term { key: rules.key_of(tag) })))
}

fn mistake_in(text: Str) -> Text {
  _ = parse(text) catch Mistake(mistake) { return mistake.message }
  "none"
}

test "not binds more tightly than and, and that more tightly than or" {
  (a, b, c) = (each(false, true), each(false, true), each(false, true))
  tags = [if a { "a" } else { "x" }, if b { "b" } else { "x" }, if c { "c" } else { "x" }]
  expect matches("a or b and c", tags) == (a or (b and c))
  expect matches("not a and b or c", tags) == (((not a) and b) or c)
  expect matches("not(a OR b)And c", tags) == ((not (a or b)) and c)
  expect matches("not not a", tags) == a
}

test "a tag in quotes may have spaces and keywords" {
  expect matches(`"Trinidad and Tobago"`, ["trinidad and tobago"])
  expect not matches(`"Trinidad and Tobago"`, ["trinidad", "tobago"])
}

test "case and the way that an accent was typed don't matter, and the spelling is kept" {
  expect matches("Curaçao", ["CURAC\u{327}AO"])
  expect parse("Curaçao or curaçao").spellings.values() == ["Curaçao"]
}

test "each mistake is explained" {
  for text in ["", "a and", "or a", "not", "()"] { expect mistake_in(text) == "a tag is missing" }
  for text in ["(a", "a)"] { expect mistake_in(text) == "the parentheses don't match" }
  expect mistake_in("St Lucia").contains("needs quotes")
  expect mistake_in("a, b").contains("comma")
  for text in [`"a`, "“a", "a”"] { expect mistake_in(text) == "a quote isn't closed" }
  for text in [`" "`, "“”", "‘’", `"' '"`] { expect mistake_in(text) == "a tag can't be empty" }
  expect mistake_in("a\rb") == "a tag can't have a control character"
}

test "the deepest rule is read, and a longer one is refused" {
  expect matches("not ".repeat(999) + "a", [])
  expect matches("(".repeat(499) + "a" + ")".repeat(499), ["a"])
  expect mistake_in("(".repeat(100_000)) == "it has more than 1000 words"
}

test "any text is read or refused without a panic" (text: Text) { _ = mistake_in(text) }
