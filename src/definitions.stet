// Reads an album's definition, such as `beach and (print or web) and not "Trinidad and Tobago"`.
// `through` and `for` bind most tightly, and then `not`, and then `and`, and then `or`.
import time { Date }
import unicode
import ./rules { Rule, Tags, Term }

// This bounds the depth of a rule, and so of each recursion over one.
const max_words = 1000

const max_days_ahead = 3650
const end_of_calendar = Date { year: 9999, month: 12, day: 31 }

// A definition is read afresh for each pass, so its rule has `print for 30 days` as a date.
pub data Definition {
  text: Text,
  rule: Rule,
  spellings: Map<Text, Text>,  // how the definition writes each tag, by its key
}

// What's wrong with something that a person wrote, in words for that person.
pub data Mistake { message: Text }

type Word = bare(Text) | quoted(Text) | and_word | or_word | not_word | open | close

// In the earlier one, curly quotes and no-break spaces are part of a word, and `''` is a tag.
type Syntax = current | earlier

pub fn parse(text: Str, today: Date, clearances: Tags = Set()) -> Definition {
  parse_as(text, :current, today, clearances)
}

// An album's ledger may have a definition that only an earlier version of the program allowed, or
// an earlier clearances: line.
pub fn parse_saved(text: Str, today: Date) -> Definition {
  parse_as(text, :current, today, none) catch _ { parse_as(text, :earlier, today, none) }
}

fn parse_as(text: Str, syntax: Syntax, today: Date, clearances: Tags?) -> Definition {
  words = split_words(text, syntax)
  if words.size > max_words {
    fail Mistake { message: "it has more than {max_words} words" }
  }

  var parser = Parser { words, today, clearances }
  rule = parser.alternatives()
  parser.end_group(none)
  Definition { text: unicode.trim(text), rule, spellings: parser.spellings }
}

fn split_words(text: Str, syntax: Syntax) -> List<Word> {
  var words = List<Word>(), rest = unicode.trim(text)
  while not rest.is_empty() {
    (word, after) = first_word(rest, syntax)
    words.push(word)
    rest = unicode.trim(after)
  }

  words
}

// Returns the word that the text starts with, and what follows it.
fn first_word(text: Str, syntax: Syntax) -> (Word, Str) {
  if text.strip_prefix("(") is some(rest) { return (:open, rest) }
  if text.strip_prefix(")") is some(rest) { return (:close, rest) }
  if after_quote(text, syntax) is some(quoted) {
    (name, closing) = unicode.split_prefix_where(quoted, c => not is_quote(c, syntax))
    rest = after_quote(closing, syntax) else fail Mistake { message: "a quote isn't closed" }
    return (:quoted(tag_named(name, syntax)), rest)
  }

  (name, rest) = unicode.split_prefix_where(text, c => not ends_word(c, syntax))
  word: Word = match name.lower_ascii() {
    "and" => :and_word
    "or" => :or_word
    "not" => :not_word
    else => :bare(tag_named(name, syntax))
  }

  (word, rest)
}

fn after_quote(text: Str, syntax: Syntax) -> Str? {
  (first, size) = try text.decode_char(0)
  if is_quote(first, syntax) { text[size..] } else { none }
}

fn ends_word(c: Char, syntax: Syntax) -> Bool {
  c is '(' | ')' | ' ' | '\t' or is_quote(c, syntax) or (syntax is :current and rules.is_spacing(c))
}

fn is_quote(c: Char, syntax: Syntax) -> Bool {
  c == '"' or (syntax is :current and rules.is_double_quote(c))
}

// Any of these tags may be written to a tag file, so each has to read back from there as one tag.
fn tag_named(name: Str, syntax: Syntax) -> Text {
  tag = unicode.trim(name)
  if rules.key_of(tag).is_empty() and syntax is :current {
    fail Mistake { message: "a tag can't be empty" }
  }

  if tag.has(',') {
    fail Mistake { message: "join tags with `and` or `or`, and not with a comma" }
  }

  if tag.chars.any(c => c.is_unsafe_to_print() and not rules.is_spacing(c)) {
    fail Mistake { message: "a tag can't have a control character" }
  }

  tag
}

type Parser {
  words: List<Word>,
  today: Date,
  clearances: Tags?,  // with none, any tag may look ahead
  at: Int = 0,
  spellings: Map<Text, Text> = Map(),
}

fn Parser.eat(edit self, word: Word) -> Bool {
  if @words.get(@at) != word { return false }
  @at += 1
  true
}

fn Parser.alternatives(edit self) -> Rule {
  var rule = @requirements()
  while @eat(:or_word) { rule = :either(rule, @requirements()) }
  rule
}

fn Parser.requirements(edit self) -> Rule {
  var rule = @term()
  while @eat(:and_word) { rule = :both(rule, @term()) }
  rule
}

fn Parser.term(edit self) -> Rule {
  if @eat(:not_word) { return :negated(@term()) }
  if @eat(:open) {
    rule = @alternatives()
    @end_group(:close)
    return rule
  }

  some(:bare(tag) | :quoted(tag)) = @words.get(@at)
    else fail Mistake { message: "a tag is missing" }
  key = rules.key_of(tag)
  if not @spellings.has(key) { @spellings[key] = tag }
  @at += 1
  last = @last_day(tag)

  // A term that looks no further than today is the tag itself, and not a second one.
  :tagged(Term { key, through: if @today < last { last } else { none } })
}

// Reads any `through DATE` or `for N days` after a tag, and returns the day that it looks ahead to.
fn Parser.last_day(edit self, tag: Str) -> Date {
  some(:bare(word)) = @words.get(@at) else return @today
  keyword = word.lower_ascii()
  if keyword is not "through" | "for" { return @today }
  if @clearances is some(named) and not named.has(rules.key_of(tag)) {
    if named.is_empty() { return @today }  // It's then a stray word, like any other.
    fail Mistake {
      message: "`{keyword}` needs {tag} to be on the clearances: line, or a tag of several words needs quotes",
    }
  }

  @at += 1
  if keyword == "through" {
    return @date() else fail Mistake { message: "`through` needs a date such as 2027-12-31" }
  }

  days = @days() else fail Mistake {
    message: "`for` needs from 0 to {max_days_ahead} days, as in `for 30 days`",
  }

  // No date can be later than that, so what's in force then has no end.
  @today.plus_days(days) else end_of_calendar
}

fn Parser.date(edit self) -> Date? { Date.parse(try @bare_word()) }

fn Parser.days(edit self) -> Int? {
  (digits, unit) = (try @bare_word(), try @bare_word())
  days = try digits.parse_digits(10)
  if days <= max_days_ahead and unit.lower_ascii() is "day" | "days" { Int(days) } else { none }
}

fn Parser.bare_word(edit self) -> Text? {
  some(:bare(word)) = @words.get(@at) else return none
  @at += 1
  word
}

// Steps over what has to follow a whole rule: a closing parenthesis, or none for the end.
fn Parser.end_group(edit self, expected: Word?) {
  next = @words.get(@at)
  if next is none | some(:close) and next != expected {
    fail Mistake { message: "the parentheses don't match" }
  }

  if next != expected {
    fail Mistake { message: "`and` or `or` is missing, or a tag of several words needs quotes" }
  }

  @at += 1
}
