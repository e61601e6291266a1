// Reads albums.txt, which has a line such as `Beaches for print = beach and print` for each album.
import unicode
import ./definitions { Definition, Mistake }
import ./layout
import ./tag_files

// A file's name can have 255 bytes, and this leaves room for the suffixes.
const max_name_bytes = 200

pub data AlbumList {
  albums: Map<Text, Definition> = Map(),
  mistakes: List<Text> = [],
  has_failed: Bool = false,  // the file couldn't be read, and may be readable in a moment
}

// A mistake in one line doesn't stop the others from being read.
pub fn parse(text: Str) -> AlbumList {
  var list = AlbumList {}, names = Set<Text>()
  for index, line in text.trim_prefix(tag_files.byte_order_mark).lines() {
    list.add_line(line, edit names) catch Mistake(mistake) {
      list.mistakes.push("{layout.album_list}, line {index + 1}: {mistake.message}")
    }
  }

  list
}

fn AlbumList.add_line(edit self, line: Str, edit names: Set<Text>) {
  // The albums after it would pass for part of a comment, and so be retired.
  if tag_files.has_unusual_ending(unicode.trim(line)) {
    fail Mistake { message: "it has an unusual line ending" }
  }

  if tag_files.is_blank_or_comment(line) { return }
  (before, some(definition)) = line.cut('=')
    else fail Mistake { message: "it should look like NAME = DEFINITION" }

  name = unicode.trim(before)
  if name_problem(name) is some(problem) { fail Mistake { message: "an album's name {problem}" } }
  if not names.add(name) {
    @albums.retain((other, _) => other != name)  // There's no telling which line was meant.
    fail Mistake { message: "there's already an album named {name}" }
  }

  @albums[name] = definitions.parse(definition)
}

fn name_problem(name: Str) -> Text? {
  if name.is_empty() { return "can't be empty" }
  if name.size > max_name_bytes { return "can't be longer than {max_name_bytes} bytes" }
  if layout.is_hidden(name) { return "can't begin with a dot" }
  if name.chars.any(c => c == '/' or c.is_unsafe_to_print()) {
    return "can't have a slash or a control character"
  }

  for suffix in [layout.note_suffix, layout.set_aside_suffix] {
    if name.ends_with(suffix) { return "can't end in {suffix}" }
  }

  none
}
