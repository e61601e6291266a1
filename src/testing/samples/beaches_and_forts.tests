// A library whose two albums share no photo.
import ../scenes { Sample }

pub const sample = Sample {
  files: [
    ("L/albums.txt", "Beaches = beach\nForts = fort\n"),
    ("L/photos/bay.jpg", "bay pixels"),
    ("L/photos/bay.jpg.txt", "tags: beach, print\n"),
    ("L/photos/cove.jpg", "cove pixels"),
    ("L/photos/cove.jpg.txt", "tags: beach, print\n"),
    ("L/photos/crowd.jpg", "crowd pixels"),
    ("L/photos/crowd.jpg.txt", "tags: beach, people\n"),
    ("L/photos/fort.jpg", "fort pixels"),
    ("L/photos/fort.jpg.txt", "tags: fort\n"),
    ("L/photos/reef.jpg", "reef pixels"),
    ("L/photos/reef.jpg.txt", "tags: beach, print\n"),
  ],
}

pub const all_beaches = "bay.jpg cove.jpg crowd.jpg reef.jpg"
