// The small text file beside each photo:
//
//     # Shot by A. Joseph
//     tags: beach, print, St Lucia
//     from: 2027-01-01
//     until: 2027-12-31
//     print until: 2027-03-31
//
// It's read strictly, since skipping a misspelled `until` would clear the photo for ever.
import time { Date }
import unicode
import ./definitions { Mistake }
import ./rules { Change, Rule, Tags, Term }

pub data Dates { from: Date? = none, until: Date? = none }

// Both days count.
pub fn Dates.include(self, day: Date) -> Bool {
  claim result
    == not ((@from is some(first) and day < first) or (@until is some(last) and last < day))

  (@from else day) <= day <= (@until else day)
}

pub data TagFile { tags: Tags, dates: Dates = Dates {}, clearance_dates: Map<Text, Dates> = Map() }

pub fn TagFile.is_usable_on(self, day: Date) -> Bool { @dates.include(day) }

// An ordinary tag has no dates of its own, so it's in force whenever the photo may be used.
pub spec fn TagFile.is_in_force(self, key: Text, day: Date) -> Bool {
  @tags.has(key)
    and @dates.include(day)
    and not (@clearance_dates.get(key) is some(own) and not own.include(day))
}

pub fn TagFile.has(self, term: Term, today: Date) -> Bool {
  claim result == every day: Date {
    if day == today or (term.through is some(last) and today < day <= last) {
      @is_in_force(term.key, day)
    }
  }

  if not @tags.has(term.key) { return false }
  own = @dates_of(term.key)
  [today, term.last_day(today)].all(day => @dates.include(day) and own.include(day))
}

pub fn TagFile.dates_of(self, key: Str) -> Dates { @clearance_dates.get(key) else Dates {} }

pub fn TagFile.belongs(self, rule: Rule, today: Date) -> Bool {
  claim result == (@satisfies(rule, today) and @is_usable_on(today))

  @is_usable_on(today) and @matches(rule, today)
}

// What a rule means for a photo. Claims use this, and the program uses `matches`.
pub spec fn TagFile.satisfies(self, rule: Rule, today: Date) -> Bool {
  match rule {
    :constant(value) => value
    :tagged(term) => @has(term, today)
    :negated(inner) => not @satisfies(inner, today)
    :both(left, right) => @satisfies(left, today) and @satisfies(right, today)
    :either(left, right) => @satisfies(left, today) or @satisfies(right, today)
  }
}

fn TagFile.matches(self, rule: Rule, today: Date) -> Bool {
  claim result == @satisfies(rule, today)

  match rule {
    :constant(value) => value
    :tagged(term) => @has(term, today)
    :negated(inner) => not @matches(inner, today)
    :both(left, right) => @matches(left, today) and @matches(right, today)
    :either(left, right) => @matches(left, today) or @matches(right, today)
  }
}

type Field = tags | from | until

// What's before a line's colon. The photo's own lines name no clearance.
data Label { clearance: Text? = none, field: Field }

fn Label.name(self) -> Text {
  if @clearance is some(key) { "{key} {@field.name}" } else { @field.name }
}

// Some Windows editors begin a file with this.
pub const byte_order_mark = "\u{feff}"

pub fn parse(text: Str, has_clearances: Bool = true) -> TagFile {
  var values = Map<Label, Str>()
  for index, line in text.trim_prefix(byte_order_mark).lines() {
    // With another kind of line ending, the dates would pass for part of a tag or a comment.
    if has_unusual_ending(line) {
      fail Mistake { message: "line {index + 1} has an unusual line ending" }
    }

    if is_blank_or_comment(line) { continue }
    (label, value) = split_label(line, has_clearances)
      else fail Mistake { message: "line {index + 1} should begin with tags:, from:, until: or #" }

    if values.has(label) {
      fail Mistake { message: "it has more than one {label.name()}: line" }
    }

    values[label] = value
  }

  // This also keeps a file that's empty, or that has only just been created, out of every album.
  listed = values.get(Label { field: :tags }) else fail Mistake { message: "it has no tags: line" }
  var file = TagFile { tags: parse_tags(listed), dates: parse_dates(values, none) }
  for label, _ in values {
    if label.clearance is some(key) { file.clearance_dates[key] = parse_dates(values, key) }
  }

  file
}

// Reads tags that have commas between them.
pub fn parse_tags(listed: Str) -> Tags {
  var tags = Set.of(split_tags(listed).map(tag => rules.key_of(tag)))
  tags.swap_remove("")
  tags
}

pub fn reads_as(text: [u8], expected: TagFile) -> Bool {
  claim if result {
    text.utf8() is some(valid) and parse(valid) returns read and read == expected
  }

  file = parse(text.utf8() else return false) catch _ { return false }
  file == expected
}

pub fn has_unusual_ending(line: Str) -> Bool {
  line.chars.any(c => c is '\r' | '\u{85}' | '\u{2028}' | '\u{2029}')
}

pub fn is_blank_or_comment(line: Str) -> Bool { line.is_blank() or line.trim().starts_with("#") }

fn split_label(line: Str, has_clearances: Bool) -> (Label, Str)? {
  (name, value) = line.cut(':')
  label = try parse_label(name)
  if label.clearance is not none and not has_clearances { return none }
  (label, try value)
}

fn parse_label(name: Str) -> Label? {
  if Field.from_name(name.trim().lower_ascii()) is some(field) { return Label { field } }
  words = rules.key_of(name)
  (clearance, last_word) = words.cut_last(' ')
  field = try Field.from_name(try last_word)
  if field is :tags { none } else { Label { clearance, field } }
}

fn split_tags(listed: Str) -> List<Text> {
  claim listed.has('\n') or every tag in result { not tag.has('\n') }

  proof parts_lack(listed, ',', '\n')
  listed.split(',').map(tag => Text(unicode.trim(tag))).filter(tag => not tag.is_empty())
}

fn parse_dates(values: Map<Label, Str>, clearance: Text?) -> Dates {
  (from, until) = (Label { clearance, field: :from }, Label { clearance, field: :until })
  dates = Dates { from: parse_date(values, from), until: parse_date(values, until) }
  if dates.from is some(first) and dates.until is some(last) and last < first {
    fail Mistake { message: "its {until.name()}: date is before its {from.name()}: date" }
  }

  dates
}

fn parse_date(values: Map<Label, Str>, label: Label) -> Date? {
  value = try values.get(label)
  Date.parse(value.trim())
    else fail Mistake { message: "{label.name()}: needs a date such as 2027-12-31" }
}

// The two texts have the same lines, except for what follows the colon of a tags: line.
pub spec fn differ_only_in_tags(before: [u8], after: [u8]) -> Bool {
  (was, now) = (before.parts('\n'), after.parts('\n'))
  now.size == was.size and every at in 0..was.size { is_same_but_for_tags(was[at], now[at]) }
}

spec fn is_same_but_for_tags(was: [u8], now: [u8]) -> Bool {
  now == was
    or (was.cut(':') is (label, some(_))
      and label.replace("\u{feff}", "").trim().lower_ascii() == "tags"
      and now.starts_with(label + ":"))
}

// Returns the text of a valid tag file with the changes made. `spellings` says how to write each
// tag that's added.
pub fn edited(text: Str, changes: [Change<Text>], spellings: Map<Text, Text>) -> Text {
  require every _, spelling in spellings { not spelling.has('\n') }
  claim differ_only_in_tags(text, result)

  lines = text.split('\n').map(line => edited_line(line, changes, spellings))
  proof joined_lines_split(lines)
  lines.join("\n")
}

fn edited_line(line: Str, changes: [Change<Text>], spellings: Map<Text, Text>) -> Text {
  claim is_same_but_for_tags(line, result)
  claim if not line.has('\n') and every _, spelling in spellings { not spelling.has('\n') } {
    not result.has('\n')
  }

  (label, some(listed)) = line.cut(':') else return line
  if label.replace(byte_order_mark, "").trim().lower_ascii() != "tags" { return line }
  ending = if line.ends_with("\r") { "\r" } else { "" }
  tags = changed_tags(split_tags(listed), changes, spellings)
  spaced = tags.map(tag => " {tag}")
  proof join_lacks(spaced, ',', '\n')
  "{label}:{spaced.join(",")}{ending}"
}

fn changed_tags(
  take tags: List<Text>,
  changes: [Change<Text>],
  spellings: Map<Text, Text>,
) -> List<Text> {
  // A tag stays, as it's spelled, unless there's a change to it. The only others are those added.
  claim every tag in old tags {
    result.has(tag) or any change in changes { change.key == rules.key_of(tag) }
  }

  claim every tag in result {
    (old tags).has(tag)
      or any change in changes { change.is_added and spellings.get(change.key) == tag }
  }

  for change in changes {
    tags.retain(tag => rules.key_of(tag) != change.key)
    if change.is_added {
      tags.push(spellings.get(change.key) else panic("an added tag comes from a definition"))
    }
  }

  tags
}

// These three show that an edit can't begin a new line.
proof fn parts_lack(text: [u8], separator: u8, byte: u8) {
  claim text.has(byte) or every part in text.parts(separator) { not part.has(byte) }
}

proof fn join_lacks(parts: [[u8]], separator: u8, byte: u8) {
  claim if separator != byte and every part in parts { not part.has(byte) } {
    not parts.join([separator]).has(byte)
  }
}

proof fn joined_lines_split(lines: [[u8]]) {
  claim if lines.size > 0 and every line in lines { not line.has('\n') } {
    lines.join("\n").parts('\n') == lines
  }

  if lines.size > 1 { joined_lines_split(lines[..lines.size - 1]) }
}
