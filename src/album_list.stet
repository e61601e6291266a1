// Reads albums.txt, which has a line such as `Beaches for print = beach and print` for each album,
// and may have one such as `clearances: print, web`.
import time { Date }
import unicode
import ./definitions { Definition, Mistake }
import ./layout
import ./rules { Tags }
import ./tag_files

// A file's name can have 255 bytes, and this leaves room for the suffixes.
const max_name_bytes = 200

pub data AlbumList {
  albums: Map<Text, Definition> = Map(),
  clearances: Tags = Set(),
  mistakes: List<Text> = [],
  has_failed: Bool = false,  // the file couldn't be read, and may be readable in a moment
}

// What the earlier lines had.
type Seen { names: Set<Text> = Set(), has_clearances: Bool = false }

// A mistake in one line doesn't stop the others from being read.
pub fn parse(text: Str, today: Date) -> AlbumList {
  lines = text.trim_prefix(tag_files.byte_order_mark).lines()
  var list = AlbumList { clearances: named_clearances(lines) }, seen = Seen {}
  for index, line in lines {
    list.add_line(line, today, edit seen) catch Mistake(mistake) {
      list.mistakes.push("{layout.album_list}, line {index + 1}: {mistake.message}")
    }
  }

  list
}

// Those on a faulty line count too, so that a slip doesn't let a link grant one.
fn named_clearances(lines: [Str]) -> Tags {
  var named = Tags()
  for line in lines {
    if clearances_on(line) is some(keys) { named.add_all(keys.filter(key => not key.has(':'))) }
  }

  named
}

const label_endings = ascii_set(":=")

// Returns none unless it's a clearances: line, even a faulty one. An = among its tags may be part
// of one, or a slip for a comma, so it's read both ways.
fn clearances_on(line: Str) -> Tags? {
  end = try line.bytes.find_in(label_endings)
  if unicode.trim(line[..end]).lower_ascii() != "clearances" { return none }
  listed = line[end + 1..]
  tag_files.parse_tags(listed).union(tag_files.parse_tags(listed.replace("=", ",")))
}

fn AlbumList.add_line(edit self, line: Str, today: Date, edit seen: Seen) {
  // The albums after it would pass for part of a comment, and so be finished.
  if tag_files.has_unusual_ending(unicode.trim(line)) {
    fail Mistake { message: "it has an unusual line ending" }
  }

  if tag_files.is_blank_or_comment(line) { return }
  if clearances_on(line) is some(keys) {
    if seen.has_clearances {
      fail Mistake { message: "there's already a clearances: line" }
    }

    seen.has_clearances = true
    if line.has('=') {
      fail Mistake { message: "a clearances: line can't have an equals sign" }
    }

    if keys.any(key => key.has(':')) { fail Mistake { message: "a clearance can't have a colon" } }
    return
  }

  (before, some(definition)) = line.cut('=')
    else fail Mistake { message: "it should look like NAME = DEFINITION" }

  name = unicode.trim(before)
  if name_problem(name) is some(problem) { fail Mistake { message: "an album's name {problem}" } }
  if not seen.names.add(name) {
    @albums.retain((other, _) => other != name)  // There's no telling which line was meant.
    fail Mistake { message: "there's already an album named {name}" }
  }

  @albums[name] = definitions.parse(definition, today, @clearances)
}

pub fn name_problem(name: Str) -> Text? {
  if name.is_empty() { return "can't be empty" }
  if name.size > max_name_bytes { return "can't be longer than {max_name_bytes} bytes" }
  if layout.is_hidden(name) { return "can't begin with a dot" }
  if name.chars.any(c => c == '/' or c.is_unsafe_to_print()) {
    return "can't have a slash or a control character"
  }

  for suffix in [layout.note_suffix, layout.set_aside_suffix] {
    if name.ends_with(suffix) { return "can't end in {suffix}" }
  }

  none
}
