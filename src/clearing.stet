// Clears away what a finished album leaves behind. Any real file there may be the only copy of a
// photo, so only links, empty folders and files that are known by their names are removed.
import io
import system
import unicode
import ./album_list { AlbumList }
import ./layout { ledger_draft, ledger_name, stamp_name }
import ./moved_folders

pub table Part | prefix: Str | suffix: Str                   | kind: system.FileKind {
  note         | ""          | layout.note_suffix            | :file
  set_aside    | ""          | layout.set_aside_suffix       | :folder
  released     | "."         | layout.released_folder_suffix | :folder
}

// Something in albums/ that's named for an album, which may or may not be finished.
pub data Leftover { album: Text, part: Part }

pub fn Leftover.path(self) -> Text { "{layout.albums}/{@part.prefix}{@album}{@part.suffix}" }

// Whether it belongs to an album in the list. On a disk that ignores case, it keeps the spelling
// that it was made with, even if its album has been respelled since.
pub fn Leftover.is_listed(self, top: io.Folder, list: AlbumList) -> Bool {
  if list.albums.has(@album) { return true }
  key = unicode.name_key(@album)
  list.albums.any((album, _) => {
    unicode.name_key(album) == key
      and top.stat(Leftover { album, part: @part }.path()) is some(theirs)
      and top.stat(@path()) is some(own)
      and theirs.is_same_file(own)
  })
}

// Something that couldn't be cleared away.
pub data Remnant { path: Text, reason: Reason }

pub type Reason = real_file | wrong_kind | not_emptied | in_use | on_record | failed(system.FsError)

pub fn Remnant.problem(self) -> Text {
  why = match @reason {
    :real_file => "it's a real file, and may be the only copy of a photo. Move it or delete it"
    :wrong_kind => "it has the name of a note or a set-aside folder, but isn't one"
    :not_emptied => "it has yet to be emptied, because of another problem that's listed here"
    :in_use => "something in its album has yet to be set aside"
    :on_record => "{layout.moved_folders_record} may still need it"
    :failed(reason) => "{reason}"
  }

  "{@path}: it hasn't been cleared away: {why}"
}

// The system looks up each name in a path, so below this a folder is opened and paths start afresh.
// Opening every one would run out of handles in a deep tree.
const max_path_bytes = 512

pub fn leftovers(top: io.Folder) -> List<Leftover> {
  names = top.list_names(layout.albums) catch io.Error { reason: :missing, .. } { [] }
  Part.all.flat_map(part => {
    names.filter_map(name => {
      album = try name.strip_prefix(part.prefix)?.strip_suffix(part.suffix)
      if album_list.name_problem(album) is none { Leftover { album, part } } else { none }
    })
  })
}

// Clears what's hidden from an album that has been emptied, and then renames its folder, which
// makes it a leftover. Only the ledger shows that the folder is the watcher's, so if that were
// removed first, a crash could leave the folder for good.
pub fn release_folder(top: io.Folder, album: Str, edit left: List<Remnant>) {
  path = layout.album_folder(album)
  inside = empty(top, top, path, path, is_album: true)
  {
    if top.list_names(path).all(name => name == ledger_name or name == stamp_name) {
      return top.rename_new(path, Leftover { album, part: :released }.path())
    }

    left += what_keeps(path, inside)
  } catch e {
    add_failure(path, e, edit left)
  }
}

// Returns whether it has been removed. A set-aside folder that's `in_use` is only emptied, since
// each pass would make it again.
pub fn clear(top: io.Folder, leftover: Leftover, in_use: Bool, edit left: List<Remnant>) -> Bool {
  // Clearing a note away removes that album's note, and nothing else.
  claim before io.Folder.remove(_, removed, _) {
    leftover.part is not :note or removed == "albums/{leftover.album}.note.txt"
  }

  // A set-aside folder isn't touched while it may have a link that another album is missing.
  claim before empty(_, _, _, _, _) {
    leftover.part is :released or moved_folders.is_done_with(_, leftover.album) returned true
  }

  path = leftover.path()
  {
    stat = top.stat(path) else return false
    if stat.kind != leftover.part.kind {
      // A folder is treated like any other that isn't an album.
      if stat.kind is not :folder { left.push(Remnant { path, reason: :wrong_kind }) }
      return false
    }

    match leftover.part {
      :note => {
        top.remove(path)
        return true
      }
      :set_aside => if not moved_folders.is_done_with(top, leftover.album) {
        left.push(Remnant { path, reason: :on_record })
        return false
      }
      :released => {
        top.remove(ledger_draft, durable: false)  // A crash may have left an old ledger there.
        top.sync(layout.albums)  // A power cut mustn't give it its old name back, with no ledger.
        top.remove("{path}/{ledger_name}", durable: false)
        top.remove("{path}/{stamp_name}", durable: false)
      }
    }

    inside = empty(top, top, path, path)
    if in_use {
      left += inside + [Remnant { path, reason: :in_use }]
    } else if top.remove_folder_if_empty(path) {
      return true
    } else {
      left += what_keeps(path, inside)
    }
  } catch e {
    add_failure(path, e, edit left)
  }

  false
}

// If nothing was left inside a folder that isn't empty, then something has only just arrived.
fn what_keeps(path: Str, take inside: List<Remnant>) -> List<Remnant> {
  if inside.is_empty() { [Remnant { path, reason: :failed(:not_empty) }] } else { inside }
}

// Removes all that it may from the folder that's at `name` in `parent`, and at `path` in the
// library. Returns the rest.
fn empty(
  top: io.Folder,
  parent: io.Folder,
  name: Str,
  path: Str,
  is_album: Bool = false,
) -> List<Remnant> {
  proved require is_in_albums(top, parent, name)

  var left = List<Remnant>()
  {
    folder = open_in_albums(top, parent, name)
    found = folder.walk(
      enter: below => below.size <= max_path_bytes and not (is_album and belongs_to_album(below)),
      on_failure: (below, e) => add_failure("{path}/{below}", e, edit left),
    )

    // They're sorted by name, so this reaches a folder after all that's in it.
    for entry in reverse found {
      if is_album and belongs_to_album(entry.name) { continue }
      remove(top, folder, entry, "{path}/{entry.name}", edit left)
    }

    folder.sync()
  } catch e {
    add_failure(path, e, edit left)
  }

  left
}

// Whatever is visible in an emptied album has only just arrived, and may be half of a move. It's
// left for the next pass to look at.
fn belongs_to_album(path: Str) -> Bool {
  path == ledger_name or path == stamp_name or not layout.is_hidden(path)
}

fn add_failure(path: Str, failure: io.Error, edit left: List<Remnant>) {
  if failure.reason is not :missing { left.push(Remnant { path, reason: :failed(failure.reason) }) }
}

// `path` is the entry's.
fn remove(top: io.Folder, folder: io.Folder, entry: io.Entry, path: Str, edit left: List<Remnant>) {
  proved require is_below_albums(top, folder)

  {
    if entry.stat.kind is :folder {
      if entry.name.size > max_path_bytes { left += empty(top, folder, entry.name, path) }
      if not folder.remove_folder_if_empty(entry.name, durable: false) { folder.sync(entry.name) }
    } else if entry.stat.kind is :file and layout.is_litter(entry.name) {
      folder.remove(entry.name, durable: false)
    } else if entry.stat.kind is not :link or not remove_link(folder, entry.name) {
      left.push(Remnant { path, reason: :real_file })
    }
  } catch e {
    add_failure(path, e, edit left)
  }
}

// Someone may have moved a real file over the link since we looked. So it's first given a name that
// others don't use, and is judged there. Returns false if it wasn't a link after all.
fn remove_link(folder: io.Folder, name: Str) -> Bool {
  var spare = layout.outgoing_path_for(name)
  while folder.exists(spare) { spare.add("~") }
  folder.rename_new(name, spare, durable: false)
  stat = folder.stat(spare) else return true
  if stat.kind is :link {
    folder.remove(spare, durable: false)
  } else {
    folder.rename_new(spare, name)
  }

  stat.kind is :link
}

// A folder is named by the path that it was opened by, which follows no link from `top` on.
spec fn is_below_albums(top: io.Folder, folder: io.Folder) -> Bool {
  opaque
  if top.name_of("albums/") returns prefix { folder.name.starts_with(prefix) }
}

// No path can lead out of the folder that it starts from.
spec fn is_in_albums(top: io.Folder, folder: io.Folder, path: Str) -> Bool {
  (folder.name == top.name and path.starts_with("albums/")) or is_below_albums(top, folder)
}

// Main's claim only allows a rename inside such a folder, or between paths that begin with albums/.
fn open_in_albums(top: io.Folder, parent: io.Folder, path: Str) -> io.Folder {
  proved require is_in_albums(top, parent, path)
  claim if succeeds { is_below_albums(top, result) }

  parent.subfolder(path)
}
