const today = Date { year: 2027, month: 3, day: 10 }
const clearances = Set.of<Text>(["print", "paid social", "for"])

fn matches(text: Str, tags: [Str]) -> Bool {
  parse(text, today, clearances).rule
    .matches(Set.of(tags.map(tag => Term { key: rules.key_of(tag) })))
}

fn mistake_in(text: Str) -> Text {
  _ = parse(text, today, clearances) catch Mistake(mistake) { return mistake.message }
  "none"
}

test "not binds more tightly than and, and that more tightly than or" {
  (a, b, c) = (each(false, true), each(false, true), each(false, true))
  tags = [if a { "a" } else { "x" }, if b { "b" } else { "x" }, if c { "c" } else { "x" }]
  expect matches("a or b and c", tags) == (a or (b and c))
  expect matches("not a and b or c", tags) == (((not a) and b) or c)
  expect matches("not(a OR b)And c", tags) == ((not (a or b)) and c)
  expect matches("not not a", tags) == a
}

test "a tag in quotes may have spaces and keywords" {
  expect matches(`"Trinidad and Tobago"`, ["trinidad and tobago"])
  expect not matches(`"Trinidad and Tobago"`, ["trinidad", "tobago"])
}

test "case and the way that an accent was typed don't matter, and the spelling is kept" {
  expect matches("Curaçao", ["CURAC\u{327}AO"])
  expect parse("Curaçao or curaçao", today).spellings.values() == ["Curaçao"]
}

test "each mistake is explained" {
  for text in ["", "a and", "or a", "not", "()"] { expect mistake_in(text) == "a tag is missing" }
  for text in ["(a", "a)"] { expect mistake_in(text) == "the parentheses don't match" }
  expect mistake_in("St Lucia").contains("needs quotes")
  expect mistake_in("a, b").contains("comma")
  for text in [`"a`, "“a", "a”"] { expect mistake_in(text) == "a quote isn't closed" }
  for text in [`" "`, "“”", "‘’", `"' '"`] { expect mistake_in(text) == "a tag can't be empty" }
  expect mistake_in("a\rb") == "a tag can't have a control character"
}

fn rule_of(text: Str) -> Rule { parse(text, today, clearances).rule }

test "a number of days stands for a date, and both bind more tightly than not" {
  expect rule_of(`not "Paid social" THROUGH 2027-03-11`)
    == :negated(:tagged(Term { key: "paid social", through: Date.parse("2027-03-11") }))
  expect rule_of("not print For 1 DAY") == rule_of("not (print through 2027-03-11)")
  expect rule_of("print for 30 day") == rule_of("print through 2027-04-09")
  expect rule_of("print for 3650 days") == rule_of("print through 2037-03-07")
  expect parse("print for 2 days", end_of_calendar.with_day(30), clearances).rule
    == rule_of("print through 9999-12-31")
}

test "the words for looking ahead are only special after a tag, and without quotes" {
  expect matches("for and not through and (day or days)", ["for", "days"])
  expect rule_of("for for 1 day") == rule_of("for through 2027-03-11")
  for text in [`print "for" 1 day`, "(print) for 1 day", "print for 1 day for 1 day"] {
    expect mistake_in(text).starts_with("`and` or `or` is missing")
  }

  expect mistake_in("made for print").ends_with("a tag of several words needs quotes")
}

test "looking ahead needs a real date, or a whole number of days" {
  for rest in ["", "2027-02-29", "2027-6-30", "June", `"2027-06-30"`] {
    expect mistake_in("print through {rest}") == "`through` needs a date such as 2027-12-31"
  }

  for number in ["", "3651", "-1", "+1", "1.5", "one", "9".repeat(19), "9".repeat(30)] {
    expect mistake_in("print for {number} days").starts_with("`for` needs from 0 to 3650 days")
  }

  for unit in ["", "weeks", "and a"] {
    expect mistake_in("print for 3 {unit}").starts_with("`for` needs from 0 to 3650 days")
  }
}

test "the deepest rule is read, and a longer one is refused" {
  expect matches("not ".repeat(999) + "a", [])
  expect matches("(".repeat(499) + "a" + ")".repeat(499), ["a"])
  expect mistake_in("(".repeat(100_000)) == "it has more than 1000 words"
}

test "any text is read or refused without a panic" (text: Text) { _ = mistake_in(text) }
