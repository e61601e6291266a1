// A library in which one album is part of another.
import ../scenes { Sample }
import ../staff { album }

pub const sample = Sample {
  files: [
    ("L/albums.txt", "Beaches = beach\nBeaches for print = beach and print\nForts = fort\n"),
    ("L/photos/bay.jpg", "bay pixels"),
    ("L/photos/bay.jpg.txt", "tags: beach, print\n"),
    ("L/photos/cove.jpg", "cove pixels"),
    ("L/photos/cove.jpg.txt", "tags: beach, print\n"),
    ("L/photos/fort.jpg", "fort pixels"),
    ("L/photos/fort.jpg.txt", "tags: fort\n"),
  ],
}

pub fn expect_all_as_at_first() {
  expect sample.changed_files() == []
  expect album("Beaches") == "bay.jpg cove.jpg"
  expect album("Beaches for print") == "bay.jpg cove.jpg"
  expect album("Forts") == "fort.jpg"
}
