// A rule says which tags a photo must have, or must not have, to be in an album.
import time { Date }
import unicode

// Tags are compared by their keys, so `St John’s` and `st  johns` are the same tag. A tag that's
// all quote marks and spacing has an empty key.
pub fn key_of(tag: Str) -> Text {
  var plain = ""
  for c in tag.chars {
    if is_spacing(c) {
      if not plain.ends_with(" ") { plain.push(' ') }
    } else if not is_double_quote(c) and c is not '\'' | '‘' | '’' {
      plain.push_char(c)
    }
  }

  unicode.name_key(plain)
}

pub fn is_spacing(c: Char) -> Bool { c is ' ' | '\t' | '\u{a0}' }
pub fn is_double_quote(c: Char) -> Bool { c is '"' | '“' | '”' }

// The keys of a photo's tags.
pub type Tags = Set<Text>

// A tag that's in force today, and on each later day up to `through`. Only a clearance has that.
pub data Term { key: Text, through: Date? = none }

pub type Terms = Set<Term>

pub fn Term.last_day(self, today: Date) -> Date {
  if @through is some(last) and today < last { last } else { today }
}

pub type Rule =
  | constant(Bool)
  | tagged(Term)
  | negated(Rule)
  | both(Rule, Rule)
  | either(Rule, Rule)

// What a rule means. Claims use this, and the program uses `matches`.
pub spec fn holds(rule: Rule, terms: Terms) -> Bool {
  match rule {
    :constant(value) => value
    :tagged(term) => terms.has(term)
    :negated(inner) => not holds(inner, terms)
    :both(left, right) => holds(left, terms) and holds(right, terms)
    :either(left, right) => holds(left, terms) or holds(right, terms)
  }
}

pub fn Rule.matches(self, terms: Terms) -> Bool {
  claim result == holds(self, terms)

  match self {
    :constant(value) => value
    :tagged(term) => terms.has(term)
    :negated(inner) => not inner.matches(terms)
    :both(left, right) => left.matches(terms) and right.matches(terms)
    :either(left, right) => left.matches(terms) or right.matches(terms)
  }
}

pub spec fn mentions(rule: Rule, term: Term) -> Bool {
  match rule {
    :constant(_) => false
    :tagged(own) => own == term
    :negated(inner) => mentions(inner, term)
    :both(left, right) | :either(left, right) => mentions(left, term) or mentions(right, term)
  }
}

pub fn Rule.add_terms_to(self, edit terms: Terms) {
  claim every term: Term {
    terms.has(term) == ((old terms).has(term) or mentions(self, term))
  }

  match self {
    :constant(_) => {}
    :tagged(term) => _ = terms.add(term)
    :negated(inner) => inner.add_terms_to(edit terms)
    :both(left, right) | :either(left, right) => {
      left.add_terms_to(edit terms)
      right.add_terms_to(edit terms)
    }
  }
}

// One tag or term to add to a photo, or to take off it.
pub data Change<K> { key: K, is_added: Bool }
