// The folder that has the photos and the albums.
import io
import ./album_list { AlbumList }
import ./layout

// All changes go through `top`, which follows no links, so that none can land outside the folder
// that its path names.
pub type Library { pub readonly path: Path, pub readonly top: io.Folder }

// Fails unless the folder looks like a library.
pub fn Library.open(path: Path) -> Library {
  top = io.Folder.open_to_edit(path)
  _ = top.subfolder(layout.photos)
  if not top.exists(layout.album_list) { fail top.error(layout.album_list, :missing) }
  Library { path, top }
}

pub fn Library.read_album_list(self) -> AlbumList {
  text = @top.read_text(layout.album_list) catch e {
    return AlbumList { mistakes: ["{layout.album_list}: it can't be read: {e.reason}"] }
  }

  album_list.parse(text)
}
