// The folder that has the photos and the albums.
import io
import time { Date }
import ./album_list { AlbumList }
import ./layout

// All changes go through `top`, which follows no links, so that none can land outside the folder
// that its path names.
pub type Library { pub readonly path: Path, pub readonly top: io.Folder }

// Fails unless the folder looks like a library.
pub fn Library.open(path: Path) -> Library {
  top = io.Folder.open_to_edit(path)
  _ = top.subfolder(layout.photos)
  if not top.exists(layout.album_list) { fail top.error(layout.album_list, :missing) }
  Library { path, top }
}

// The system doesn't report it if a folder above the library is moved, or a link to it is changed.
pub fn Library.has_left_its_path(self) -> Bool {
  {
    (there, own) = (io.stat(@path), @top.stat())
    not (there is some(found) and own is some(opened) and found.is_same_file(opened))
  } catch e {
    e.reason is :not_folder
  }
}

pub fn Library.read_album_list(self, today: Date) -> AlbumList {
  text = @top.read_text(layout.album_list) catch e {
    return AlbumList {
      mistakes: ["{layout.album_list}: it can't be read: {e.reason}"],
      has_failed: may_pass(e),
    }
  }

  album_list.parse(text, today)
}

// The folders in albums/ that are albums, or that look as if they were.
pub fn Library.album_folder_names(self) -> List<Text> {
  entries = @top.list(layout.albums) catch io.Error { reason: :missing, .. } { [] }
  names = entries.filter(entry => entry.stat.kind is :folder).map(entry => entry.name)
  names.filter(name => not layout.is_hidden(name) and not name.ends_with(layout.set_aside_suffix))
}

// The file is only there while there are problems.
pub fn Library.publish_problems(self, problems: [Text]) {
  text = problems.map(problem => "{problem}\n").join("")
  earlier = @top.read(layout.problems) catch io.Error { reason: :missing, .. } { [] }
  if earlier == text.bytes { return }
  if problems.is_empty() { @top.remove(layout.problems) } else { @top.save(layout.problems, text) }
}

// Whether the disk may do what was asked in a moment, with nobody's help.
pub fn may_pass(failure: io.Error) -> Bool {
  failure.reason is :other | :busy | :too_many | :changed
}
