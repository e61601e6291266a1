// A folder may be set aside with a link in it from another album, which has yet to settle. This
// record keeps that link from counting as removed, until its album has it back.
import io
import json { Json }
import ./album_folders
import ./layout
import ./ledgers { Nested }
import ./library { Library, may_pass }
import ./records

data MovedFolders {
  // Each album whose folders are being set aside, with the names that were set aside before them.
  names_before: Map<Text, Set<Text>> = Map(),

  // The links that went with folders in earlier passes, and that some album was still missing.
  links: Nested = Nested {},
}

MovedFolders is Json { is_saved = true }

// Call this before setting an album's folders aside. It notes where they'll be and not what they
// hold, since a link may be dropped on one at the last moment.
pub fn begin(top: io.Folder, album: Str) {
  var record = load(top)
  if not record.names_before.has(album) {
    top.make_folders(layout.set_aside_folder(album))
    record.names_before[album] = Set.of(top.list_names(layout.set_aside_folder(album)))
  }

  record.save(top)
}

// The links that still count as being in a folder inside an album.
pub fn links(library: Library) -> Nested {
  record = load(library.top) catch e {
    if may_pass(e) { fail e } else { return Nested { is_partial: true } }
  }

  record.find_links(library)
}

// Forgets all but the links that some album is missing. It looks afresh, since one may have left
// its album during the pass.
pub fn forget_restored(library: Library) {
  record = load(library.top)
  if record == MovedFolders {} { return }
  found = record.find_links(library)
  var left = MovedFolders {}
  if found != Nested {} {
    left.links.photos = missing_photos(library).filter(photo => found.may_have(photo))
  }

  if left != record { left.save(library.top) }
}

// Whether an album's set-aside folder can go, without the loss of a link that still counts.
pub fn is_done_with(top: io.Folder, album: Str) -> Bool {
  record = load(top) catch e {
    if may_pass(e) { fail e } else { return false }
  }

  top.sync(layout.albums)  // A run that was killed may have saved the record, and not synced it.
  not record.names_before.has(album)
}

fn MovedFolders.find_links(self, library: Library) -> Nested {
  var found = @links
  for album, names in @names_before {
    (nested, _) = album_folders.find_nested(library, layout.set_aside_folder(album), except: names)
    found.add_all(nested)
  }

  found
}

fn missing_photos(library: Library) -> Set<Text> {
  var missing = Set<Text>()
  for album in library.album_folder_names() {
    seen = album_folders.look(library, album) catch e {
      if may_pass(e) { fail e } else { continue }
    }

    missing.extend(seen.missing_photos())
  }

  missing
}

// If the file is damaged, any link may have been in it.
fn load(top: io.Folder) -> MovedFolders {
  saved = records.load(top, layout.moved_folders_record, blank: MovedFolders {})
  saved else MovedFolders { links: Nested { is_partial: true } }
}

fn MovedFolders.save(self, top: io.Folder) {
  records.save(top, layout.moved_folders_record, self, blank: MovedFolders {})
}
