import system { FakeDisk }
import ./definitions

with Fs, Disk, FileInfo, FileControl = FakeDisk.new()

test "a tag file that someone else has just edited, or is still writing, is left alone" {
  tag_file = "L/photos/bay.jpg.txt"
  for name in ["L/albums.txt", "L/photos/bay.jpg", tag_file] {
    Fs.files[name] = "tags: beach".bytes
  }

  opened = Library.open("L")
  var catalog = photos.read_catalog(opened.top)

  is_still_writing = each(false, true)
  text = if is_still_writing { "tags: beach" } else { "tags: beach\nuntil: 2020-01-01" }
  Fs.files[tag_file] = text.bytes
  _writer = if is_still_writing { some(io.open_to_write("L/photos/bay.jpg.txt")) } else { none }

  request = Request {
    album: "A",
    definition: Frozen.of(definitions.parse("print")),
    is_added: true,
  }

  today = Date { year: 2027, month: 1, day: 7 }
  expect grant(opened, edit catalog, "bay.jpg", [request], today) fails Refusal.edited_meanwhile
  expect Fs.files[tag_file] == text
}
