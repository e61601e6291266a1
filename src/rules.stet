// A rule says which tags a photo must have, or must not have, to be in an album.
import unicode

// Tags are compared by their keys, so "Curaçao" and "curaçao" are the same tag.
pub fn key_of(tag: Str) -> Text { unicode.name_key(tag) }

// The keys of a photo's tags.
pub type Tags = Set<Text>

pub type Rule =
  | constant(Bool)
  | tagged(key: Text)
  | negated(Rule)
  | both(Rule, Rule)
  | either(Rule, Rule)

// What a rule means. Claims use this, and the program uses `matches`.
pub spec fn holds(rule: Rule, tags: Tags) -> Bool {
  match rule {
    :constant(value) => value
    :tagged(key) => tags.has(key)
    :negated(inner) => not holds(inner, tags)
    :both(left, right) => holds(left, tags) and holds(right, tags)
    :either(left, right) => holds(left, tags) or holds(right, tags)
  }
}

pub fn Rule.matches(self, tags: Tags) -> Bool {
  claim result == holds(self, tags)

  match self {
    :constant(value) => value
    :tagged(key) => tags.has(key)
    :negated(inner) => not inner.matches(tags)
    :both(left, right) => left.matches(tags) and right.matches(tags)
    :either(left, right) => left.matches(tags) or right.matches(tags)
  }
}

// One tag to add to a photo, or to take off it.
pub data Change { key: Text, is_added: Bool }
