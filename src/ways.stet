// Finds the ways to change which terms a photo matches so that a rule holds. Each term counts as a
// tag of its own. A way makes no change that it could do without, and it's *clear* if it's the only
// one.
import ./rules { Change, Rule, Term, Terms, holds, mentions }

// The most ways that a note lists. There may be millions.
const max_listed = 10

pub type Way = List<Change<Term>>

pub type Ways = impossible | clear(after: Terms) | several(listed: List<Way>, has_more: Bool)

// These terms satisfy the rule, and any others that do would also make every change that these
// make.
pub spec fn is_clear_way(rule: Rule, terms: Terms, after: Terms) -> Bool {
  holds(rule, after) and every other: Terms {
    if holds(rule, other) { is_between(terms, after, other) }
  }
}

// Each change that leads from `start` to `middle` is also needed to get to `end`.
pub spec fn is_between(start: Terms, middle: Terms, end: Terms) -> Bool {
  every key: Term {
    middle.has(key) == start.has(key) or middle.has(key) == end.has(key)
  }
}

pub fn find(rule: Rule, terms: Terms) -> Ways {
  claim if result is :clear(after) { is_clear_way(rule, terms, after) }
  claim every after: Terms {
    if is_clear_way(rule, terms, after) { result is :clear(_) }
  }

  claim if result is :impossible {
    every other: Terms { not holds(rule, other) }
  }

  after = nearest(rule, terms) else return :impossible
  way = changes_between(terms, after)
  others = excluding(way, rule)
  if nearest(others, terms) is none { return :clear(after) }

  (listed, has_more) = list_ways(rule, terms)
  :several(listed, has_more)
}

fn list_ways(take rule: Rule, terms: Terms) -> (List<Way>, Bool) {
  var listed = List<Way>()
  while nearest(rule, terms) is some(after) {
    if listed.size == max_listed { return (listed, true) }
    way = changes_between(terms, after)
    rule = excluding(way, rule)
    listed.push(way)
  }

  (listed, false)
}

pub fn changes_between<K: Key + Copy>(before: Set<K>, after: Set<K>) -> List<Change<K>> {
  claim every change in result {
    after.has(change.key) == change.is_added and before.has(change.key) != change.is_added
  }

  claim every key: K {
    if before.has(key) != after.has(key) { result.has(Change { key, is_added: after.has(key) }) }
  }

  var changes = List<Change<K>>()
  for key in before {
    if not after.has(key) { changes.push(Change { key, is_added: false }) }
  }

  for key in after {
    if not before.has(key) { changes.push(Change { key, is_added: true }) }
  }

  changes
}

// Narrows a rule to the terms that leave out at least one of this way's changes. Those terms come
// first, so that `nearest` decides them first and gives up early.
fn excluding(way: [Change<Term>], take rule: Rule) -> Rule {
  claim every terms: Terms {
    holds(result, terms)
      == (holds(rule, terms) and way.any(change => terms.has(change.key) != change.is_added))
  }

  :both(skips_one(way), rule)
}

fn skips_one(way: [Change<Term>]) -> Rule {
  claim every terms: Terms {
    holds(result, terms) == way.any(change => terms.has(change.key) != change.is_added)
  }

  Change { key, is_added } = way.first() else return :constant(false)
  :either(if is_added { :negated(:tagged(key)) } else { :tagged(key) }, skips_one(way[1..]))
}

// Returns terms that satisfy the rule, with no needless change. It decides one term at a time, and
// changes that term only if nothing works without doing so.
fn nearest(rule: Rule, terms: Terms) -> Terms? {
  claim if result is none {
    every other: Terms { not holds(rule, other) }
  }

  claim if result is some(found) {
    holds(rule, found) and every key: Term {
      if not mentions(rule, key) { found.has(key) == terms.has(key) }
    }
  }

  claim if result is some(found) {
    every other: Terms {
      if holds(rule, other) and is_between(terms, other, found) { is_between(terms, found, other) }
    }
  }

  if rule.matches(terms) { return copy terms }
  key = try first_key(rule)
  if nearest(given(rule, key, terms.has(key)), terms) is some(found) { return found }

  var changed = copy terms
  if terms.has(key) { changed.swap_remove(key) } else { changed.add(key) }
  nearest(given(rule, key, not terms.has(key)), changed)
}

fn first_key(rule: Rule) -> Term? {
  claim if result is some(key) { mentions(rule, key) }
  claim if result is none {
    every a: Terms, b: Terms { holds(rule, a) == holds(rule, b) }
  }

  match rule {
    :constant(_) => none
    :tagged(key) => key
    :negated(inner) => first_key(inner)
    :both(left, right) | :either(left, right) => first_key(left) else first_key(right)
  }
}

// Returns what's left of a rule once it's known whether the photo has one term.
fn given(rule: Rule, key: Term, has_it: Bool) -> Rule {
  claim every terms: Terms {
    if terms.has(key) == has_it { holds(result, terms) == holds(rule, terms) }
  }

  claim every other: Term {
    if mentions(result, other) { other != key and mentions(rule, other) }
  }

  match rule {
    :constant(_) => rule
    :tagged(own) => if own == key { :constant(has_it) } else { rule }
    :negated(inner) => match given(inner, key, has_it) {
      :constant(value) => :constant(not value)
      rest => :negated(rest)
    }
    :both(left, right) => match (given(left, key, has_it), given(right, key, has_it)) {
      (:constant(false), _) | (_, :constant(false)) => :constant(false)
      (:constant(true), rest) | (rest, :constant(true)) => rest
      (first, second) => :both(first, second)
    }
    :either(left, right) => match (given(left, key, has_it), given(right, key, has_it)) {
      (:constant(true), _) | (_, :constant(true)) => :constant(true)
      (:constant(false), rest) | (rest, :constant(false)) => rest
      (first, second) => :either(first, second)
    }
  }
}
