// Where things are in a library. People use these:
//
//     albums.txt                 the definitions
//     problems.txt               what needs a person's attention, if anything does
//     photos/                    the photos, in any folders, each beside its tag file
//     albums/NAME/               an album's links
//     albums/NAME.note.txt       why changes to that album were undone
//     albums/NAME.set-aside/     the real files and folders that were put in that album
//
// The watcher keeps these for itself:
//
//     .clearances                which tags are clearances, if any are (clearances.stet)
//     albums/.undoing            the refused moves that aren't fully undone, if any (undoing.stet)
//     albums/.moved-folders      the set-aside folders whose links still count (moved_folders.stet)
//     albums/NAME/.ledger        the links that it left in that album (ledgers.stet)
//     albums/NAME/.stamp         what that ledger has to match (ledger_files.stet)
//
// And these are only there for a moment, unless it's stopped just then:
//
//     albums/.ledger-draft       a ledger that's about to take another's place
//     albums/NAME/.spare-stamp   what the ledger matches while .stamp is being made afresh
//     albums/NAME/.leaving       a link that's being checked before it's removed. Clearing away
//                                does the same in any folder, and adds ~ until the name is free
//     albums/.NAME.leaving/      a finished album's folder, once it has been emptied

pub const album_list = "albums.txt"
pub const problems = "problems.txt"
pub const photos = "photos"
pub const albums = "albums"

pub const tag_file_suffix = ".txt"
pub const note_suffix = ".note.txt"
pub const set_aside_suffix = ".set-aside"

// This one isn't in albums/, which the staff may delete.
pub const clearances_record = ".clearances"
pub const undoing_record = "{albums}/.undoing"
pub const moved_folders_record = "{albums}/.moved-folders"

pub const ledger_name = ".ledger"
pub const ledger_draft = "{albums}/.ledger-draft"
pub const stamp_name = ".stamp"
pub const spare_stamp_name = ".spare-stamp"

// These two are unrelated. Neither can be respelled, since a crash may have left it behind.
pub const outgoing_link_name = ".leaving"
pub const released_folder_suffix = ".leaving"

pub fn tag_file(photo: Str) -> Text { "{photos}/{photo}{tag_file_suffix}" }
pub fn album_folder(album: Str) -> Text { "{albums}/{album}" }
pub fn in_album(album: Str, name: Str) -> Text { "{albums}/{album}/{name}" }
pub fn note(album: Str) -> Text { "{albums}/{album}{note_suffix}" }
pub fn set_aside_folder(album: Str) -> Text { "{albums}/{album}{set_aside_suffix}" }

// File managers, editors and this program keep their own files under such names.
pub fn is_hidden(name: Str) -> Bool { name.starts_with(".") }

pub fn file_name(path: Str) -> Str {
  (before, after) = path.cut_last('/')
  after else before
}

// Where the link at this path goes just before it's removed.
pub fn outgoing_path_for(path: Str) -> Text {
  (folder, some(_)) = path.cut_last('/') else return outgoing_link_name
  "{folder}/{outgoing_link_name}"
}

// Whether it's named as file managers name their own files. Thumbs.db isn't hidden, so it's set
// aside each time that it's made, and all but the first are numbered.
pub fn is_litter(path: Str) -> Bool {
  name = file_name(path)
  if name is ".DS_Store" | ".directory" | "Thumbs.db" { return true }
  number = name.strip_prefix("Thumbs (")?.strip_suffix(").db") else return false
  number.parse_digits(10) is not none
}

// These spell the names out, so that a slip in a constant can't change what's claimed.
pub spec fn is_own_file(path: Str) -> Bool {
  path == "problems.txt"
    or path == ".clearances"
    or path == "albums/.undoing"
    or path == "albums/.moved-folders"
    or path == "albums/.ledger-draft"
    or (path.starts_with("albums/")
      and (path.ends_with("/.ledger")
        or path.ends_with("/.stamp")
        or path.ends_with("/.spare-stamp")))
}

pub spec fn is_note(path: Str) -> Bool {
  path.starts_with("albums/") and path.ends_with(".note.txt")
}

pub spec fn is_file_managers(path: Str) -> Bool {
  name = file_name(path)
  name == ".DS_Store"
    or name == ".directory"
    or name == "Thumbs.db"
    or (name.starts_with("Thumbs (") and name.ends_with(").db"))
}
