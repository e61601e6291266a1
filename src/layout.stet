// Where things are in a library:
//
//     albums.txt               the definitions
//     problems.txt             what needs a person's attention, if anything does
//     .clearances              the watcher's record of which tags are clearances
//     photos/                  the photos, in any folders, each beside its tag file
//     albums/NAME/             an album's links, and its hidden ledger
//     albums/NAME.note.txt     why changes to that album were undone
//     albums/NAME.set-aside/   the real files and folders that were put in that album
//     albums/.NAME.leaving/    a finished album's folder, for its last moment

pub const album_list = "albums.txt"
pub const problems = "problems.txt"
pub const photos = "photos"
pub const albums = "albums"

pub const tag_file_suffix = ".txt"
pub const note_suffix = ".note.txt"
pub const set_aside_suffix = ".set-aside"

pub fn tag_file(photo: Str) -> Text { "{photos}/{photo}{tag_file_suffix}" }
pub fn album_folder(album: Str) -> Text { "{albums}/{album}" }
pub fn in_album(album: Str, name: Str) -> Text { "{albums}/{album}/{name}" }
pub fn set_aside_folder(album: Str) -> Text { "{albums}/{album}{set_aside_suffix}" }

// File managers, editors and this program keep their own files under such names.
pub fn is_hidden(name: Str) -> Bool { name.starts_with(".") }

pub fn file_name(path: Str) -> Str {
  (before, after) = path.cut_last('/')
  after else before
}

// A hidden name in the same folder, for something that's about to be removed.
pub fn leaving_name_for(path: Str) -> Text {
  if path.cut_last('/') is (folder, some(_)) { "{folder}/.leaving" } else { ".leaving" }
}

// Whether it's named as file managers name their own files. Thumbs.db isn't hidden, so it's set
// aside each time that it's made, and all but the first are numbered.
pub fn is_litter(path: Str) -> Bool {
  name = file_name(path)
  if name is ".DS_Store" | ".directory" | "Thumbs.db" { return true }
  number = name.strip_prefix("Thumbs (")?.strip_suffix(").db") else return false
  number.parse_digits(10) is not none
}

// These spell the names out, so that a slip in a constant can't change what's claimed.
pub spec fn is_own_file(path: Str) -> Bool {
  path == "problems.txt"
    or path == ".clearances"
    or path == "albums/.undoing"
    or path == "albums/.moved-folders"
    or path == "albums/.ledger-draft"
    or (path.starts_with("albums/")
      and (path.ends_with("/.ledger")
        or path.ends_with("/.stamp")
        or path.ends_with("/.spare-stamp")))
}

pub spec fn is_note(path: Str) -> Bool {
  path.starts_with("albums/") and path.ends_with(".note.txt")
}

pub spec fn is_file_managers(path: Str) -> Bool {
  name = file_name(path)
  name == ".DS_Store"
    or name == ".directory"
    or name == "Thumbs.db"
    or (name.starts_with("Thumbs (") and name.ends_with(").db"))
}
