import time { Date }
import ./definitions

const today = Date { year: 2027, month: 3, day: 10 }

fn describe(way: [Change<Term>]) -> Text {
  way.map(change => "{if change.is_added { "+" } else { "-" }}{change.key.key}").sorted().join(" ")
}

// Lists the ways as in ["+a -b", "+c"], which ends with "more" if some were left out.
fn ways_for(rule: Rule, tags: [Text]) -> List<Text> {
  terms = Set.of(tags.map(key => Term { key }))
  match find(rule, terms) {
    :impossible => []
    :clear(after) => [describe(changes_between(terms, after))]
    :several(listed, has_more) => {
      var described = listed.map(way => describe(way)).sorted()
      if has_more { described.push("more") }
      described
    }
  }
}

fn ways(definition: Str, tags: [Text]) -> List<Text> {
  ways_for(definitions.parse(definition, today).rule, tags)
}

test "some rules have one way, some have several and some have none" {
  expect ways("beach and print", ["beach", "sunset"]) == ["+print"]
  expect ways("beach and not people", ["people"]) == ["+beach -people"]
  expect ways("not (beach or reef)", ["beach", "reef"]) == ["-beach -reef"]
  expect ways("not (beach and print)", ["beach", "print"]) == ["-beach", "-print"]
  expect ways("beach and not beach", []) == []
  expect ways("beach", ["beach"]) == [""]
}

test "a shorter way isn't clear just because it's shorter" {
  expect ways("(beach and print) or cover", []) == ["+beach +print", "+cover"]
  expect ways("(beach and print) or beach", []) == ["+beach"]
}

test "long definitions are quick, and at most ten ways are listed" {
  groups = List.filled_by(150, i => "(a{i} or b{i})").join(" and ")
  listed = ways(groups, [])
  expect listed.size == 11 and listed.last() == "more"
  expect ways("{groups} and print", List.filled_by(150, i => "a{i}")) == ["+print"]
}

type Name = a | b | c | d
type Formula = has(Name) | lacks(Name) | all_of(Formula, Formula) | none_of(Formula, Formula)

// In the model, each bit of a number is one tag.
fn Formula.is_true(self, bits: Int) -> Bool {
  match self {
    :has(name) => ((bits >> Int(name)) & 1) == 1
    :lacks(name) => ((bits >> Int(name)) & 1) == 0
    :all_of(left, right) => left.is_true(bits) and right.is_true(bits)
    :none_of(left, right) => not left.is_true(bits) and not right.is_true(bits)
  }
}

fn Formula.rule(self) -> Rule {
  match self {
    :has(name) => :tagged(Term { key: name.name })
    :lacks(name) => :negated(:tagged(Term { key: name.name }))
    :all_of(left, right) => :both(left.rule(), right.rule())
    :none_of(left, right) => :negated(:either(left.rule(), right.rule()))
  }
}

fn names_in(bits: Int) -> List<Text> {
  Name.all.filter(name => ((bits >> Int(name)) & 1) == 1).map(name => Text(name.name))
}

test "the ways are those that trying every change would find" (formula: Formula) {
  for had in 0..16 {
    working = List.filled_by(16, flips => flips).filter(flips => formula.is_true(had ^ flips))
    least =
      working.filter(flips => not working.any(part => part != flips and (part & flips) == part))
    expected = least.map(flips => {
      added = names_in(flips & ~had).map(name => "+{name}")
      (added + names_in(flips & had).map(name => "-{name}")).join(" ")
    })

    expect ways_for(formula.rule(), names_in(had)) == expected.sorted()
  }
}
