// Reads and saves an album's ledger, so that it still counts after a crash, but not in a copy or
// once a later one has been saved.
//
// A ledger only counts beside its stamp, which is an empty file whose time of last change is in the
// ledger. No copy can have that time. The stamp is made afresh for each update, so the ledger needs
// a spare one to rest on meanwhile. An update goes in this order:
//
// 1. Make the spare stamp.
// 2. Save a ledger that rests on the spare, and marks the links that are about to change.
// 3. Make the stamp afresh. No earlier ledger counts from here on.
// 4. Change the links, which relinking.stet does.
// 5. Save a ledger that rests on the new stamp, and has the links as they've been left.
// 6. Remove the spare, so that the ledger from step 2 no longer counts.
//
// Wherever that stops, the saved ledger rests on a stamp that's there, and marks every link that
// the watcher may have changed.
import file_details
import io
import json
import ./layout { ledger_draft, ledger_name, spare_stamp_name, stamp_name }
import ./ledgers { Contents, Ledger, StampId }
import ./plans { Links, Plan }

// Begins a look at an album, with all that its ledger and stamps show.
pub fn read(folder: io.Folder, album: Str) -> Contents {
  (stamp, spare) = (stamp_id(folder, stamp_name), stamp_id(folder, spare_stamp_name))
  has_spare = spare.changed_at is not none
  var contents = Contents { stamp, needs_saving: has_spare }
  if read_ledger(folder, album) is some(ledger) {
    contents.last_definition = ledger.definition
    if ledger.stamp == stamp or (has_spare and ledger.stamp == spare) { contents.ledger = ledger }
  }

  contents
}

fn stamp_id(folder: io.Folder, name: Str) -> StampId {
  changed_at = file_details.metadata_in(folder, name)?.changed.to_nanos()
  StampId { folder_inode: file_details.metadata_of(folder).inode, changed_at }
}

// A ledger that's damaged, or that's another album's, is as good as none.
fn read_ledger(folder: io.Folder, album: Str) -> Ledger? {
  text = folder.read(ledger_name) catch io.Error { reason: :missing, .. } { return none }
  ledger = json.decode<Ledger>(text) catch _ { return none }
  is_damaged = has_bad_name(ledger.links) or has_bad_name(ledger.restoring)
  if ledger.album != album or is_damaged { none } else { ledger }
}

fn has_bad_name(links: Links) -> Bool {
  links.any((_, name) => layout.is_hidden(name) or name.has('/'))
}

pub spec fn has_saved(ledger: Ledger) -> Bool {
  (last start_ledger(_, first) returned _ and identical(first, ledger))
    or (last replace_ledger(_, next) returned _ and identical(next, ledger))
}

// Whether an update would change no link, and would save the very same ledger again.
pub fn is_up_to_date(album: Str, definition: Str, seen: Contents, plan: Plan) -> Bool {
  plan.is_empty()
    and not seen.needs_saving
    and seen.ledger is some(saved)
    and saved == ledgers.before_plan(album, saved.stamp, definition, seen, plan)
}

// Takes steps 1 to 3. Returns the ledger that it saved, changed to rest on the new stamp.
pub fn begin_update(
  top: io.Folder,
  album: Str,
  definition: Str,
  seen: Contents,
  plan: Plan,
) -> Ledger {
  // If no ledger counts yet, then there's none to keep, and so no need for a spare.
  rests_on = seen.ledger?.stamp else {
    top.make_folders(layout.album_folder(album))
    first = ledgers.before_plan(album, make_stamp(top, album, stamp_name), definition, seen, plan)
    start_ledger(top, first)
    return first
  }

  // A crash may have left the ledger on the spare, which then mustn't be made again.
  spare = if rests_on == seen.stamp { make_stamp(top, album, spare_stamp_name) } else { rests_on }
  var ledger = ledgers.before_plan(album, spare, definition, seen, plan)
  replace_ledger(top, ledger)
  ledger.stamp = make_stamp(top, album, stamp_name)
  top.sync(layout.album_folder(album))
  ledger
}

// Takes steps 5 and 6.
pub fn end_update(top: io.Folder, ledger: Ledger) {
  replace_ledger(top, ledger)
  top.remove(layout.in_album(ledger.album, spare_stamp_name), durable: false)
}

// Its name isn't durable until the album's folder is synced.
fn make_stamp(top: io.Folder, album: Str, name: Str) -> StampId {
  path = layout.in_album(album, name)
  top.remove(path, durable: false)
  top.stage(path, [], path)
  id = stamp_id(top.subfolder(layout.album_folder(album)), name)
  if id.changed_at is none { fail top.error(path, :missing) }
  id
}

spec fn is_ledger_of(path: Str, ledger: Ledger) -> Bool { path == "albums/{ledger.album}/.ledger" }

spec fn is_ready_to_save(draft: Str, path: Str, ledger: Ledger) -> Bool {
  draft == ledger_draft
    and is_ledger_of(path, ledger)
    and io.Folder.stage returned _
    and any io.Folder.sync(_, folder) returned _ { folder == "albums/{ledger.album}" }
}

fn start_ledger(top: io.Folder, ledger: Ledger) {
  claim if succeeds {
    any io.Folder.save(_, path, text, _, durable) returned _ {
      is_ledger_of(path, ledger) and json.spells(text, ledger) and durable
    }
  }

  top.sync(layout.album_folder(ledger.album))
  top.save(layout.in_album(ledger.album, ledger_name), json.encode(ledger))
}

// Fails if the old ledger has gone. The album is then being deleted, and a new ledger would make
// the rest of that look like links being removed one by one.
fn replace_ledger(top: io.Folder, ledger: Ledger) {
  claim before io.Folder.stage(_, _, text, draft, _, durable, _) {
    draft == ledger_draft and json.spells(text, ledger) and durable
  }

  claim before io.Folder.swap(_, draft, path, durable) {
    is_ready_to_save(draft, path, ledger) and durable
  }

  claim before io.Folder.rename(_, draft, path, durable, _) {
    is_ready_to_save(draft, path, ledger) and durable
  }

  claim if succeeds { io.Folder.swap returned true or io.Folder.rename returned _ }

  // A ledger mustn't survive a power cut without the links that it describes.
  top.sync(layout.album_folder(ledger.album))

  path = layout.in_album(ledger.album, ledger_name)
  top.remove(ledger_draft, durable: false)
  top.stage(path, json.encode(ledger), ledger_draft)
  if top.swap(ledger_draft, path) { return top.remove(ledger_draft, durable: false) }

  // This disk can't swap, so the check and the rename are two steps.
  if not top.exists(path) { fail top.error(path, :missing) }
  top.rename(ledger_draft, path)
}
