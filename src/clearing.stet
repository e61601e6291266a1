// Clears away what a finished album leaves behind. Any real file there may be the only copy of a
// photo, so only links, empty folders and files that are known by their names are removed.
import io
import system
import ./album_list
import ./layout
import ./moved_folders

pub table Part | suffix: Str             | kind: system.FileKind {
  note         | layout.note_suffix      | :file
  set_aside    | layout.set_aside_suffix | :folder
}

// Something in albums/ that's named for an album, which may or may not be finished.
pub data Leftover { album: Text, part: Part }

pub fn Leftover.path(self) -> Text { "{layout.albums}/{@album}{@part.suffix}" }

// Something that couldn't be cleared away.
pub data Remnant { path: Text, reason: Reason }

pub type Reason = real_file | wrong_kind | not_emptied | in_use | on_record | failed(system.FsError)

pub fn Remnant.problem(self) -> Text {
  why = match @reason {
    :real_file => "it's a real file, and may be the only copy of a photo. Move it or delete it"
    :wrong_kind => "it has the name of a note or a set-aside folder, but isn't one"
    :not_emptied => "it has yet to be emptied, because of another problem that's listed here"
    :in_use => "something in its album has yet to be set aside"
    :on_record => "{moved_folders.path} may still need it"
    :failed(reason) => "{reason}"
  }

  "{@path}: it hasn't been cleared away: {why}"
}

// The system looks up each name in a path, so below this a folder is opened and paths start afresh.
// Opening every one would run out of handles in a deep tree.
const max_path_bytes = 512

pub fn leftovers(top: io.Folder) -> List<Leftover> {
  names = top.list_names(layout.albums) catch io.Error { reason: :missing, .. } { [] }
  Part.all.flat_map(part => {
    names.filter_map(name => {
      album = try name.strip_suffix(part.suffix)
      if album_list.name_problem(album) is none { Leftover { album, part } } else { none }
    })
  })
}

// Returns whether it has been removed. A set-aside folder that's `in_use` is only emptied, since
// each pass would make it again.
pub fn clear(top: io.Folder, leftover: Leftover, in_use: Bool, edit left: List<Remnant>) -> Bool {
  path = leftover.path()
  reason: Reason = {
    stat = top.stat(path) else return false
    if stat.kind != leftover.part.kind {
      if stat.kind is :folder { return false }  // It's like any other folder that isn't an album.
      :wrong_kind
    } else if leftover.part is :note {
      top.remove(path)
      return true
    } else if not moved_folders.is_done_with(top, leftover.album) {
      :on_record
    } else {
      var inside = List<Remnant>()
      empty(top, path, path, edit inside)
      if not in_use and top.remove_folder_if_empty(path) { return true }
      if not inside.is_empty() {
        left += inside
        return false
      }

      if in_use { :in_use } else { :failed(:not_empty) }
    }
  } catch e {
    :failed(e.reason)
  }

  left.push(Remnant { path, reason })
  false
}

// Removes all that it may from the folder that's at `name` in `parent`, and at `path` in the
// library.
fn empty(parent: io.Folder, name: Str, path: Str, edit left: List<Remnant>) {
  {
    folder = parent.subfolder(name)
    found = folder.walk(
      enter: below => below.size <= max_path_bytes,
      on_failure: (below, e) => add_failure("{path}/{below}", e, edit left),
    )

    // They're sorted by name, so this reaches a folder after all that's in it.
    for entry in reverse found { remove(folder, entry, "{path}/{entry.name}", edit left) }
  } catch e {
    add_failure(path, e, edit left)
  }
}

fn add_failure(path: Str, failure: io.Error, edit left: List<Remnant>) {
  if failure.reason is not :missing { left.push(Remnant { path, reason: :failed(failure.reason) }) }
}

// `path` is the entry's.
fn remove(folder: io.Folder, entry: io.Entry, path: Str, edit left: List<Remnant>) {
  {
    if entry.stat.kind is :folder {
      if entry.name.size > max_path_bytes { empty(folder, entry.name, path, edit left) }
      _ = folder.remove_folder_if_empty(entry.name, durable: false)
    } else if entry.stat.kind is :file and layout.is_litter(entry.name) {
      folder.remove(entry.name, durable: false)
    } else if entry.stat.kind is not :link or not remove_link(folder, entry.name) {
      left.push(Remnant { path, reason: :real_file })
    }
  } catch e {
    add_failure(path, e, edit left)
  }
}

// Someone may have moved a real file over the link since we looked. So it's first given a name that
// others don't use, and is judged there. Returns false if it wasn't a link after all.
fn remove_link(folder: io.Folder, name: Str) -> Bool {
  var spare = layout.leaving_name_for(name)
  while folder.exists(spare) { spare.add("~") }
  folder.rename_new(name, spare, durable: false)
  stat = folder.stat(spare) else return true
  if stat.kind is :link {
    folder.remove(spare, durable: false)
  } else {
    folder.rename_new(spare, name)
  }

  stat.kind is :link
}
