// Finds the ways to change a photo's tags so that a rule holds. A way makes no change that it could
// do without, and it's *clear* if it's the only one.
import ./rules { Change, Rule, Tags, holds }

// The most ways that a note lists. There may be millions.
const max_listed = 10

pub type Way = List<Change>

pub type Ways = impossible | clear(after: Tags) | several(listed: List<Way>, has_more: Bool)

// These tags satisfy the rule, and any others that do would also make every change that these make.
pub spec fn is_clear_way(rule: Rule, tags: Tags, after: Tags) -> Bool {
  holds(rule, after) and every other: Tags {
    if holds(rule, other) { is_between(tags, after, other) }
  }
}

// Each change that leads from `start` to `middle` is also needed to get to `end`.
pub spec fn is_between(start: Tags, middle: Tags, end: Tags) -> Bool {
  every key: Text {
    middle.has(key) == start.has(key) or middle.has(key) == end.has(key)
  }
}

pub fn find(rule: Rule, tags: Tags) -> Ways {
  claim if result is :clear(after) { is_clear_way(rule, tags, after) }
  claim every after: Tags {
    if is_clear_way(rule, tags, after) { result is :clear(_) }
  }

  claim if result is :impossible {
    every other: Tags { not holds(rule, other) }
  }

  after = nearest(rule, tags) else return :impossible
  way = changes_between(tags, after)
  others = excluding(way, rule)
  if nearest(others, tags) is none { return :clear(after) }

  (listed, has_more) = list_ways(rule, tags)
  :several(listed, has_more)
}

fn list_ways(take rule: Rule, tags: Tags) -> (List<Way>, Bool) {
  var listed = List<Way>()
  while nearest(rule, tags) is some(after) {
    if listed.size == max_listed { return (listed, true) }
    way = changes_between(tags, after)
    rule = excluding(way, rule)
    listed.push(way)
  }

  (listed, false)
}

pub fn changes_between(before: Tags, after: Tags) -> Way {
  claim every change in result {
    after.has(change.key) == change.is_added and before.has(change.key) != change.is_added
  }

  claim every key: Text {
    if before.has(key) != after.has(key) { result.has(Change { key, is_added: after.has(key) }) }
  }

  var changes = List<Change>()
  for key in before {
    if not after.has(key) { changes.push(Change { key, is_added: false }) }
  }

  for key in after {
    if not before.has(key) { changes.push(Change { key, is_added: true }) }
  }

  changes
}

// Narrows a rule to the tags that leave out at least one of this way's changes. Those tags come
// first, so that `nearest` decides them first and gives up early.
fn excluding(way: [Change], take rule: Rule) -> Rule {
  claim every tags: Tags {
    holds(result, tags)
      == (holds(rule, tags) and way.any(change => tags.has(change.key) != change.is_added))
  }

  :both(skips_one(way), rule)
}

fn skips_one(way: [Change]) -> Rule {
  claim every tags: Tags {
    holds(result, tags) == way.any(change => tags.has(change.key) != change.is_added)
  }

  Change { key, is_added } = way.first() else return :constant(false)
  :either(if is_added { :negated(:tagged(key)) } else { :tagged(key) }, skips_one(way[1..]))
}

// Returns tags that satisfy the rule, with no needless change. It decides one tag at a time, and
// changes that tag only if nothing works without doing so.
fn nearest(rule: Rule, tags: Tags) -> Tags? {
  claim if result is none {
    every other: Tags { not holds(rule, other) }
  }

  claim if result is some(found) {
    holds(rule, found) and every key: Text {
      if not mentions(rule, key) { found.has(key) == tags.has(key) }
    }
  }

  claim if result is some(found) {
    every other: Tags {
      if holds(rule, other) and is_between(tags, other, found) { is_between(tags, found, other) }
    }
  }

  if rule.matches(tags) { return copy tags }
  key = try first_key(rule)
  if nearest(given(rule, key, tags.has(key)), tags) is some(found) { return found }

  var changed = copy tags
  if tags.has(key) { changed.swap_remove(key) } else { changed.add(key) }
  nearest(given(rule, key, not tags.has(key)), changed)
}

spec fn mentions(rule: Rule, key: Text) -> Bool {
  match rule {
    :constant(_) => false
    :tagged(own) => own == key
    :negated(inner) => mentions(inner, key)
    :both(left, right) | :either(left, right) => mentions(left, key) or mentions(right, key)
  }
}

fn first_key(rule: Rule) -> Text? {
  claim if result is some(key) { mentions(rule, key) }
  claim if result is none {
    every a: Tags, b: Tags { holds(rule, a) == holds(rule, b) }
  }

  match rule {
    :constant(_) => none
    :tagged(key) => key
    :negated(inner) => first_key(inner)
    :both(left, right) | :either(left, right) => first_key(left) else first_key(right)
  }
}

// Returns what's left of a rule once it's known whether the photo has one tag.
fn given(rule: Rule, key: Text, has_it: Bool) -> Rule {
  claim every tags: Tags {
    if tags.has(key) == has_it { holds(result, tags) == holds(rule, tags) }
  }

  claim every other: Text {
    if mentions(result, other) { other != key and mentions(rule, other) }
  }

  match rule {
    :constant(_) => rule
    :tagged(own) => if own == key { :constant(has_it) } else { rule }
    :negated(inner) => match given(inner, key, has_it) {
      :constant(value) => :constant(not value)
      rest => :negated(rest)
    }
    :both(left, right) => match (given(left, key, has_it), given(right, key, has_it)) {
      (:constant(false), _) | (_, :constant(false)) => :constant(false)
      (:constant(true), rest) | (rest, :constant(true)) => rest
      (first, second) => :both(first, second)
    }
    :either(left, right) => match (given(left, key, has_it), given(right, key, has_it)) {
      (:constant(true), _) | (_, :constant(true)) => :constant(true)
      (:constant(false), rest) | (rest, :constant(false)) => rest
      (first, second) => :either(first, second)
    }
  }
}
