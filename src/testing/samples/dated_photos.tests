// A library in which one photo has expired, and another is on its last day.
import ../scenes { Sample }
import ../staff { album }

pub const sample = Sample {
  files: [
    ("L/albums.txt", "Beaches = beach\nPrint = beach and print\nWater = beach or reef\n"),
    ("L/photos/bay.jpg", "bay pixels"),
    ("L/photos/bay.jpg.txt", "tags: beach, print\n"),
    ("L/photos/cove.jpg", "cove pixels"),
    ("L/photos/cove.jpg.txt", "# A. Joseph\ntags: beach, print\nuntil: 2027-03-01\n"),
    ("L/photos/dunes.jpg", "dunes pixels"),
    ("L/photos/dunes.jpg.txt", "tags: beach\n"),
    ("L/photos/expired.jpg", "expired pixels"),
    ("L/photos/expired.jpg.txt", "tags: print\nuntil: 2027-02-28\n"),
    ("L/photos/town/fort.jpg", "fort pixels"),
    ("L/photos/town/fort.jpg.txt", "tags: history\n"),
  ],
}

pub fn expect_albums_as_at_first() {
  expect album("Beaches") == "bay.jpg cove.jpg dunes.jpg"
  expect album("Print") == "bay.jpg cove.jpg"
  expect album("Water") == "bay.jpg cove.jpg dunes.jpg"
}
