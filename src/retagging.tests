import system { FakeDisk }
import unicode
import ./clearances { Clearances }
import ./definitions { Definition }
import ./standings { Standing }

with Fs, Disk, FileInfo, FileControl = FakeDisk.new()

const tag_file = "L/photos/bay.jpg.txt"
const today = Date { year: 2027, month: 1, day: 7 }

// A library with one photo, which has this tag file.
fn library_with(text: Str) -> (Library, Catalog) {
  for name in ["L/albums.txt", "L/photos/bay.jpg", tag_file] { Fs.files[name] = text.bytes }
  opened = Library.open("L")
  catalog = photos.read_catalog(opened.top, Clearances {})
  (opened, catalog)
}

fn request(definition: Definition, is_added: Bool = true) -> Request {
  Request {
    album: "A",
    standing: Frozen.of(Standing.defined(definition)),
    act: if is_added { :added } else { :removed },
  }
}

test "a tag file that someone else has just edited, or is still writing, is left alone" {
  (opened, found) = library_with("tags: beach")
  var catalog = found

  is_still_writing = each(false, true)
  text = if is_still_writing {
    "tags: beach"
  } else {
    each("tags: beach\nuntil: 2020-01-01", "tags: beach\nunt", "")
  }

  Fs.files[tag_file] = text.bytes
  _writer = if is_still_writing { some(io.open_to_write("L/photos/bay.jpg.txt")) } else { none }

  asked = [request(definitions.parse("print", today))]
  expect grant(opened, edit catalog, "bay.jpg", asked, today) fails Refusal.edited_meanwhile
  expect Fs.files[tag_file] == text
}

test "a tag file that has just been moved away isn't made again" {
  (opened, found) = library_with("tags: beach")
  var catalog = found
  io.remove("L/photos/bay.jpg.txt")
  asked = [request(definitions.parse("print", today))]
  expect grant(opened, edit catalog, "bay.jpg", asked, today) fails Refusal.edited_meanwhile
  expect not Fs.files.has(tag_file)
}

test "an edit that would read back as other tags isn't saved" {
  (opened, found) = library_with("tags: beach")
  var catalog = found, definition = definitions.parse("print", today)
  definition.spellings["print"] = "print, web"
  expect grant(
    opened,
    edit catalog,
    "bay.jpg",
    [request(definition)],
    today,
  ) fails Refusal.unusable(_)
  expect Fs.files[tag_file] == "tags: beach"
}

table Piece  | text: Str {
  letter     | "x"
  capital    | "\u{130}"
  accent     | "\u{301}"
  space      | " "
  wide_space | "\u{a0}"
  tab        | "\t"
  apostrophe | "’"
  mark       | "\u{feff}"
  comment    | "#"
  field      | "until: 2020-01-01"
  comma      | ","
  line_feed  | "\n"
  line_break | "\u{2028}"
  next_line  | "\u{85}"
}

test "any tag that a definition may have can be added and taken off again" (pieces: List<Piece>) {
  name = pieces.map(piece => piece.text).join("")
  definition = definitions.parse("\"{name}\"", today) catch _ { return }
  original = "# Ours\r\nTags: beach\r\nuntil: 2027-12-31\r\n"
  (opened, found) = library_with(original)
  var catalog = found
  expect grant(opened, edit catalog, "bay.jpg", [request(definition)], today).size == 1
  expect photos.read_catalog(opened.top, Clearances {})
    .members(definition.rule, today)
    .has("bay.jpg")
  expect grant(opened, edit catalog, "bay.jpg", [request(definition, false)], today).size == 1
  expect Fs.files[tag_file] == original
}

table Mark     | text: Str {
  nothing      | ""
  single       | "'"
  left_single  | "‘"
  right_single | "’"
  double       | "\""
  left_double  | "“"
  right_double | "”"
}

table Gap  | text: Str {
  space    | " "
  tab      | "\t"
  no_break | "\u{a0}"
}

// One way to write the tag `st johns`.
data Spelling { marks: [Mark; 3], gap: Gap, padding: [List<(Mark, Gap)>; 3], is_upper: Bool }

fn Spelling.text(self) -> Text {
  pads = @padding.map(pad => pad.map(((mark, gap)) => mark.text + gap.text).join(""))
  text =
    "{pads[0]}St{@gap.text}{pads[1]}{@marks[0].text}John{@marks[1].text}s{pads[2]}{@marks[2].text}"
  if @is_upper { text.upper_ascii() } else { text }
}

// In a definition, a double quote would end the tag.
fn Spelling.for_definition(self) -> Text {
  @text().replace("\"", "").replace("“", "").replace("”", "")
}

test "however a tag is spelled, it's one tag, and other tags keep their spelling" (
  in_file: [Spelling; 2],
  in_definition: [Spelling; 2],
) {
  (open, close) = (each("\"", "“", "”"), each("\"", "“", "”"))
  gap = each(Gap.all).text
  wanted = in_definition.map(spelling => spelling.for_definition())
  definition =
    definitions.parse(wanted.map(tag => "{open}{tag}{close}").join("{gap}or{gap}"), today)
  others = "“St. John’s”, '', StJohns, \"St  Kitts\""
  original = "tags: {in_file[0].text()}, {others}, {in_file[1].text()}\n"
  (opened, found) = library_with(original)
  var catalog = found
  expect catalog.members(definition.rule, today).has("bay.jpg")

  _ = grant(opened, edit catalog, "bay.jpg", [request(definition)], today)
  expect Fs.files[tag_file] == original
  _ = grant(opened, edit catalog, "bay.jpg", [request(definition, false)], today)
  expect Fs.files[tag_file] == "tags: {others}\n"
  _ = grant(opened, edit catalog, "bay.jpg", [request(definition)], today)
  expect Fs.files[tag_file] == "tags: {others}, {unicode.trim(wanted[0])}\n"
}
