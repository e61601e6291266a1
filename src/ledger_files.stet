// Reads and saves an album's ledger.
import file_details
import io
import json
import ./layout
import ./ledgers { Contents, FolderId, Ledger }
import ./plans { Links }

pub const ledger_name = ".ledger"
pub const ledger_draft = "{layout.albums}/.ledger-draft"

// An empty file, whose time of last change is in the ledger. No copy can have that time, and the
// file is made again whenever the ledger changes, so neither a copy nor an earlier ledger counts.
pub const stamp_name = ".stamp"

// The ledger rests on this while the stamp is being made again, so that it counts after a crash.
pub const spare_stamp_name = ".spare-stamp"

pub fn id_of(folder: io.Folder, stamp: Str) -> FolderId {
  created = file_details.metadata_in(folder, stamp)?.changed.to_nanos()
  FolderId { inode: file_details.metadata_of(folder).inode, created }
}

// A ledger that's damaged, or that's another album's, is as good as none.
pub fn read_ledger(folder: io.Folder, album: Str) -> Ledger? {
  text = folder.read(ledger_name) catch io.Error { reason: :missing, .. } { return none }
  ledger = json.decode<Ledger>(text) catch _ { return none }
  is_damaged = has_bad_name(ledger.links) or has_bad_name(ledger.restoring)
  if ledger.album != album or is_damaged { none } else { ledger }
}

fn has_bad_name(links: Links) -> Bool {
  links.any((_, name) => layout.is_hidden(name) or name.has('/'))
}

pub spec fn has_saved(ledger: Ledger) -> Bool {
  (last start_ledger(_, first) returned _ and identical(first, ledger))
    or (last replace_ledger(_, next) returned _ and identical(next, ledger))
}

// The id for the ledger that's saved first. A crash may have left the old one on the spare stamp.
pub fn id_while_changing(top: io.Folder, album: Str, seen: Contents) -> FolderId {
  id = seen.ledger?.folder else {
    top.make_folders(layout.album_folder(album))
    return make_stamp(top, album, stamp_name)
  }

  if id == seen.folder { make_stamp(top, album, spare_stamp_name) } else { id }
}

// Its name isn't durable until the album's folder is synced.
pub fn make_stamp(top: io.Folder, album: Str, name: Str) -> FolderId {
  path = layout.in_album(album, name)
  top.remove(path, durable: false)
  top.stage(path, [], path)
  id = id_of(top.subfolder(layout.album_folder(album)), name)
  if id.created is none { fail top.error(path, :missing) }
  id
}

spec fn is_ledger_of(path: Str, ledger: Ledger) -> Bool { path == "albums/{ledger.album}/.ledger" }

spec fn is_ready_to_save(draft: Str, path: Str, ledger: Ledger) -> Bool {
  draft == ledger_draft
    and is_ledger_of(path, ledger)
    and io.Folder.stage returned _
    and any io.Folder.sync(_, folder) returned _ { folder == "albums/{ledger.album}" }
}

pub fn start_ledger(top: io.Folder, ledger: Ledger) {
  claim if succeeds {
    any io.Folder.save(_, path, text, _, durable) returned _ {
      is_ledger_of(path, ledger) and json.spells(text, ledger) and durable
    }
  }

  top.sync(layout.album_folder(ledger.album))
  top.save(layout.in_album(ledger.album, ledger_name), json.encode(ledger))
}

// Fails if the old ledger has gone. The album is then being deleted, and a new ledger would make
// the rest of that look like links being removed one by one.
pub fn replace_ledger(top: io.Folder, ledger: Ledger) {
  claim before io.Folder.stage(_, _, text, draft, _, durable, _) {
    draft == ledger_draft and json.spells(text, ledger) and durable
  }

  claim before io.Folder.swap(_, draft, path, durable) {
    is_ready_to_save(draft, path, ledger) and durable
  }

  claim before io.Folder.rename(_, draft, path, durable, _) {
    is_ready_to_save(draft, path, ledger) and durable
  }

  claim if succeeds { io.Folder.swap returned true or io.Folder.rename returned _ }

  // A ledger mustn't survive a power cut without the links that it describes.
  top.sync(layout.album_folder(ledger.album))

  path = layout.in_album(ledger.album, ledger_name)
  top.remove(ledger_draft, durable: false)
  top.stage(path, json.encode(ledger), ledger_draft)
  if top.swap(ledger_draft, path) { return top.remove(ledger_draft, durable: false) }

  // This disk can't swap, so the check and the rename are two steps.
  if not top.exists(path) { fail top.error(path, :missing) }
  top.rename(ledger_draft, path)
}
