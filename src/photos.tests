import file_details
import system { FakeDisk }
import ./rules { Term }

with Fs, Disk, FileInfo, FileControl = FakeDisk.new()

fn add_photo(photo: Str, tag_file: Str) {
  Fs.files["library/photos/{photo}"] = "pixels".bytes
  Fs.files["library/photos/{photo}.txt"] = tag_file.bytes
}

fn catalog() -> Catalog {
  read_catalog(io.Folder.open_to_read("library"), Clearances {})
}

test "an album's members match its rule and are within their dates" {
  add_photo("a.jpg", "tags: beach")
  add_photo("2026/may/b.jpg", "tags: beach\nfrom: 2027-01-07\nuntil: 2027-01-07")
  add_photo("expired.jpg", "tags: beach\nuntil: 2027-01-06")
  add_photo("embargoed.jpg", "tags: beach\nfrom: 2027-01-08")
  add_photo("reef.jpg", "tags: reef")
  for hidden in [".thumbnails/a.jpg", ".b.jpg", "c.jpg~"] { add_photo(hidden, "tags: beach") }
  members = catalog().members(:tagged(Term { key: "beach" }), Date { year: 2027, month: 1, day: 7 })
  expect members.keys() == ["2026/may/b.jpg", "a.jpg"] and catalog().problems().is_empty()
}

test "what can't be read is reported, and left out" {
  for photo in ["denied.jpg", "closed/a.jpg"] { add_photo(photo, "tags:") }
  add_photo("typo.jpg", "tag: a")
  Fs.files["library/photos/bare.jpg"] = []
  Fs.files["library/photos/orphan.jpg.txt"] = "tags:".bytes
  file_details.make_symlink("typo.jpg", "library/photos/link.jpg")
  file_details.chmod("library/photos/denied.jpg.txt", 0)
  file_details.chmod("library/photos/closed", 0)
  expect catalog().tag_files.is_empty()
  expect catalog().problems() == [
    "photos/bare.jpg: it has no tag file, which would be named bare.jpg.txt",
    "photos/closed/: the folder can't be read: access is denied",
    "photos/denied.jpg: its tag file can't be read: access is denied",
    "photos/link.jpg: it's a link or a special file, and not a photo",
    "photos/typo.jpg: its tag file has a mistake: line 1 should begin with tags:, from:, until: or #",
  ]
}
