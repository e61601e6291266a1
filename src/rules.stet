// A rule says which tags a photo must have, or must not have, to be in an album.
import unicode

// Tags are compared by their keys, so `St John’s` and `st  johns` are the same tag. A tag that's
// all quote marks and spacing has an empty key.
pub fn key_of(tag: Str) -> Text {
  var plain = ""
  for c in tag.chars {
    if is_spacing(c) {
      if not plain.ends_with(" ") { plain.push(' ') }
    } else if not is_double_quote(c) and c is not '\'' | '‘' | '’' {
      plain.push_char(c)
    }
  }

  unicode.name_key(plain)
}

pub fn is_spacing(c: Char) -> Bool { c is ' ' | '\t' | '\u{a0}' }
pub fn is_double_quote(c: Char) -> Bool { c is '"' | '“' | '”' }

// The keys of a photo's tags.
pub type Tags = Set<Text>

pub type Rule =
  | constant(Bool)
  | tagged(key: Text)
  | negated(Rule)
  | both(Rule, Rule)
  | either(Rule, Rule)

// What a rule means. Claims use this, and the program uses `matches`.
pub spec fn holds(rule: Rule, tags: Tags) -> Bool {
  match rule {
    :constant(value) => value
    :tagged(key) => tags.has(key)
    :negated(inner) => not holds(inner, tags)
    :both(left, right) => holds(left, tags) and holds(right, tags)
    :either(left, right) => holds(left, tags) or holds(right, tags)
  }
}

pub fn Rule.matches(self, tags: Tags) -> Bool {
  claim result == holds(self, tags)

  match self {
    :constant(value) => value
    :tagged(key) => tags.has(key)
    :negated(inner) => not inner.matches(tags)
    :both(left, right) => left.matches(tags) and right.matches(tags)
    :either(left, right) => left.matches(tags) or right.matches(tags)
  }
}

// One tag to add to a photo, or to take off it.
pub data Change { key: Text, is_added: Bool }
