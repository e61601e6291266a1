// A library whose beaches are in photos/new, so that they can all be moved at once.
import ../scenes { Sample }

pub const sample = Sample {
  files: [
    ("L/albums.txt", "Beaches = beach\nForts = fort\n"),
    ("L/photos/new/bay.jpg", "bay pixels"),
    ("L/photos/new/bay.jpg.txt", "tags: beach, print\n"),
    ("L/photos/new/cove.jpg", "cove pixels"),
    ("L/photos/new/cove.jpg.txt", "tags: beach, print\n"),
    ("L/photos/new/reef.jpg", "reef pixels"),
    ("L/photos/new/reef.jpg.txt", "tags: beach, print\n"),
    ("L/photos/fort.jpg", "fort pixels"),
    ("L/photos/fort.jpg.txt", "tags: fort\n"),
  ],
}

pub const all_beaches = "bay.jpg>new/bay.jpg cove.jpg>new/cove.jpg reef.jpg>new/reef.jpg"
