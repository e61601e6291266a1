// Looks at an album's folder, and changes it in an order that's safe to stop at any point.
import file_details
import io
import json
import system
import ./layout
import ./ledgers { Contents, FolderId, Ledger, Nested }
import ./library { Library, may_pass }
import ./moved_folders
import ./plans { Entry, HiddenLink, Item, LinkId, Links, Plan }

pub const ledger_name = ".ledger"
pub const ledger_draft = "{layout.albums}/.ledger-draft"

// An empty file, whose time of last change is in the ledger. No copy can have that time, and the
// file is made again whenever the ledger changes, so neither a copy nor an earlier ledger counts.
pub const stamp_name = ".stamp"

// The ledger rests on this while the stamp is being made again, so that it counts after a crash.
const spare_stamp_name = ".spare-stamp"

// Whatever is being taken out of an album has this name for a moment.
const leaving_name = ".leaving"

// What a standard link's target begins with.
const way_to_photos = "../../{layout.photos}/"

// The system can't resolve a path of over 4096 bytes, which have to include the library's own path.
// A folder that's deeper than this counts as one that can't be read.
const max_path_bytes = 3072

// Linux follows no more than this.
const max_links_in_chain = 40

pub fn look(library: Library, album: Str) -> Contents {
  path = layout.album_folder(album)
  folder = library.top.subfolder(path) catch io.Error { reason: :missing, .. } {
    return Contents {}
  }

  (id, spare) = (id_of(folder, stamp_name), id_of(folder, spare_stamp_name))
  has_spare = spare.created is not none
  var contents = Contents { folder: id, needs_saving: has_spare }
  if read_ledger(folder, album) is some(ledger) {
    contents.last_definition = ledger.definition
    if ledger.folder == id or (has_spare and ledger.folder == spare) { contents.ledger = ledger }
  }

  listed = folder.list()
  if edit contents.ledger is some(ledger)
      and ledger.ids.is_empty()
      and not ledger.links.is_empty() {
    ledger.ids = links_older_than_ledger(folder, listed)
    contents.needs_saving = true
  }

  for entry in listed {
    if layout.is_hidden(entry.name) { continue }
    item = item_of(library, folder, path, entry) catch io.Error { reason: :missing, .. } {
      continue
    }

    contents.entries.push(Entry { name: entry.name, item, id: link_id(entry.stat) })
    if item is :folder {
      contents.nested_strays += find_nested(
        library,
        layout.in_album(album, entry.name),
        edit contents.nested,
      )
    }
  }

  contents.hidden_links = find_hidden(library, folder, path, listed, contents)
  if not contents.is_undisturbed() { contents.count = count_everything(folder, path) }
  contents
}

// It's a hash of the inode and the time when the link was made, since inodes are soon used again.
fn link_id(stat: system.Stat) -> LinkId? {
  if stat.kind is not :link { return none }
  made = stat.modified.seconds *% 1_000_000_000 +% stat.modified.subsecond_nanos
  stat.inode *% 0x5851_f42d_4c95_7f2d +% made
}

// An earlier version saved no ids. The links that it left haven't been made or moved since then.
fn links_older_than_ledger(folder: io.Folder, listed: [io.Entry]) -> Set<LinkId> {
  ledger =
    file_details.metadata_in(folder, ledger_name) else fail folder.error(ledger_name, :changed)
  Set.of(listed.filter_map(entry => {
    link = try file_details.metadata_in(folder, entry.name)
    if link.changed <= ledger.changed { link_id(entry.stat) } else { none }
  }))
}

fn count_everything(folder: io.Folder, path: Str) -> Int {
  found = folder.walk(
    enter: below => not is_too_deep(path, below),
    on_failure: (_, e) => if may_pass(e) { fail e },
  )

  found.size
}

// `seen` has the album's ledger and its visible entries.
fn find_hidden(
  library: Library,
  folder: io.Folder,
  path: Str,
  listed: [io.Entry],
  seen: Contents,
) -> List<HiddenLink> {
  hidden = listed.filter(entry => layout.is_hidden(entry.name) and entry.stat.kind is :link)
  if hidden.is_empty() { return [] }

  (earlier, linked) = (seen.earlier_names(), ledgers.linked_photos(seen.entries))
  var links = List<HiddenLink>()
  for entry in hidden {
    item = item_of(library, folder, path, entry) catch io.Error { reason: :missing, .. } {
      continue
    }

    (name, id) = (entry.name, link_id(entry.stat))
    :link(photo, _) = item else {
      links.push(HiddenLink { entry: Entry { name, item, id } })
      continue
    }

    is_renamed = earlier.has(photo) and not linked.has(photo)
    is_own = name == leaving_name and seen.ledger is some(ledger) and ledger.changing.has(photo)
    if is_renamed or not is_own {
      links.push(HiddenLink { entry: Entry { name, item: :hidden_link(photo), id }, is_renamed })
    }
  }

  links
}

// Adds the links that are in a folder, and in those below it that aren't hidden. It skips the names
// in `except`. Returns the links that lead to no photo.
pub fn find_nested(
  library: Library,
  path: Str,
  edit nested: Nested,
  except: Set<Text> = Set(),
) -> ignorable List<Item> {
  folder = library.top.subfolder(path) catch e {
    pass_over(e, edit nested)
    return []
  }

  found = folder.walk(
    enter: below => {
      not (layout.is_hidden(layout.file_name(below))
        or is_too_deep(path, below)
        or except.has(below))
    },
    on_failure: (_, e) => pass_over(e, edit nested),
  ) catch e {
    pass_over(e, edit nested)
    return []
  }

  var strays = List<Item>()
  for entry in found {
    if except.has(entry.name) { continue }
    if is_too_deep(path, entry.name) { nested.is_partial = true }
    item = item_of(library, folder, path, entry) catch e {
      pass_over(e, edit nested)
      continue
    }

    if item is :link(photo, _) { nested.photos.add(photo) }
    if item is :stray_link(_) { strays.push(item) }
  }

  strays
}

fn is_too_deep(path: Str, below: Str) -> Bool { path.size + below.size > max_path_bytes }

// Something that can never be read mustn't stop its album from being kept up to date.
fn pass_over(failure: io.Error, edit nested: Nested) {
  claim fails or failure.reason is :missing or nested.is_partial

  if may_pass(failure) { fail failure }
  if failure.reason is not :missing { nested.is_partial = true }
}

fn id_of(folder: io.Folder, stamp: Str) -> FolderId {
  created = file_details.metadata_in(folder, stamp)?.changed.to_nanos()
  FolderId { inode: file_details.metadata_of(folder).inode, created }
}

// A ledger that's damaged, or that's another album's, is as good as none.
fn read_ledger(folder: io.Folder, album: Str) -> Ledger? {
  text = folder.read(ledger_name) catch io.Error { reason: :missing, .. } { return none }
  ledger = json.decode<Ledger>(text) catch _ { return none }
  is_damaged = has_bad_name(ledger.links) or has_bad_name(ledger.restoring)
  if ledger.album != album or is_damaged { none } else { ledger }
}

fn has_bad_name(links: Links) -> Bool {
  links.any((_, name) => layout.is_hidden(name) or name.has('/'))
}

// `path` is the folder's. A standard link is known by its text, since moving it to another depth
// breaks it.
fn item_of(library: Library, folder: io.Folder, path: Str, entry: io.Entry) -> Item {
  if entry.stat.kind is :folder { return :folder }
  if entry.stat.kind is not :link { return :not_a_link }
  target = system.decode_file_name(file_details.link_target_in(folder, entry.name))
  if target.strip_prefix(way_to_photos) is some(photo) and is_plain_path(photo) {
    return :link(photo, true)
  }

  photo = photo_behind(library, "{path}/{entry.name}") else return :stray_link(target)
  is_direct = target.ends_with("/{layout.photos}/{photo}")
  if not is_direct and passes_newer_link(library.top, path, target, entry.stat.modified) {
    return :stray_link(target)
  }

  :link(photo, false)
}

// A link may lead to an album's link. If that one has been made or moved since, it may be another
// photo's. `path` is the folder that has the link, and albums are known by their names.
fn passes_newer_link(top: io.Folder, path: Str, take target: Text, made: system.FileTime) -> Bool {
  var album = Text(layout.file_name(path))
  for _ in 0..max_links_in_chain {
    (parent, name) = album_link_at(target, album) else return false
    album = parent
    next = layout.in_album(album, name)
    found = file_details.metadata_in(top, next) catch e {
      if may_pass(e) { fail e } else { none }
    }

    link = found else return false
    if link.kind is not :link { return false }
    if link.changed > made { return true }
    target = system.decode_file_name(file_details.link_target_in(top, next))
  }

  false
}

// The album and the name that a link in `album` leads to, supposing that it leads to an album's
// link.
pub fn album_link_at(target: Str, album: Str) -> (Text, Text)? {
  var names = target.split('/').filter(name => name is not "" | ".").map(name => Text(name))
  name = try names.pop()
  (names.pop() else Text(album), name)
}

fn is_plain_path(path: Str) -> Bool { path.split('/').all(name => name is not "" | "." | "..") }

// People's links may be absolute, or may go by way of other links, so the system resolves them.
fn photo_behind(library: Library, path: Str) -> Text? {
  link = library.path.inside(path) else panic("a link's path is made of listed names")
  file = io.real_path(link.any_links()) catch e {
    if e.reason is :missing | :not_folder | :invalid | :denied { return none }
    fail e
  }

  Text(try file.strip_prefix("{io.real_path("{library.path}/photos")}/"))
}

spec fn has_saved(ledger: Ledger) -> Bool {
  (last start_ledger(_, first) returned _ and identical(first, ledger))
    or (last replace_ledger(_, next) returned _ and identical(next, ledger))
}

// Carries out a plan that was made from `seen`. If one link can't be changed the others still are,
// and then it fails.
pub fn carry_out(library: Library, album: Str, definition: Str, seen: Contents, plan: Plan) {
  proved require plan.fits(seen.entries)

  // No link is changed until the folder has a ledger which says that it's being changed.
  claim before change_links(_, name, changes) {
    name == album
      and identical(changes, plan)
      and last ledgers.before_plan returned ledger
      and ledger.is_ready_for(plan)
      and ledger.knows_kept(seen.entries, plan)
      and ledger.album == album
      and has_saved(ledger)
  }

  // Nor until it has a new stamp, which no earlier ledger matches.
  claim before change_links(_, _, _) { make_stamp(_, album, stamp_name) returned _ }

  // The ledger only says that the plan is done once it is, and then not for the links that failed.
  claim before replace_ledger(_, ledger) {
    if change_links called {
      last change_links returned (made, failed, _)
        and ledger.is_done_with(plan)
        and ledger.knows_kept(seen.entries, plan)
        and ledger.ids.has_all(made)
        and ledger.changing.has_all(failed)
    } else {
      ledger.is_ready_for(plan)
    }
  }

  top = library.top
  if plan.is_empty()
      and not seen.needs_saving
      and seen.ledger is some(saved)
      and saved == ledgers.before_plan(album, saved.folder, definition, seen, plan) {
    return finish_leaving(top, album)
  }

  var ledger =
    ledgers.before_plan(album, id_while_changing(top, album, seen), definition, seen, plan)
  if seen.ledger is none {
    start_ledger(top, ledger)
  } else {
    replace_ledger(top, ledger)
    ledger.folder = make_stamp(top, album, stamp_name)
    top.sync(layout.album_folder(album))
  }

  finish_leaving(top, album)
  aside_before = links_set_aside(library, album, plan)
  (made, failed, failure) = change_links(library, album, plan)
  lost = lost_links(top, album, plan).filter(photo => not failed.has(photo))

  // A link may have been moved into a folder after the look, and set aside with it. The next pass
  // puts it back. Only a link that's new in there shows that the album isn't being emptied.
  aside = links_set_aside(library, album, plan)
  moved = Set.of(lost.filter(photo => plan.kept.has(photo) and aside.may_have(photo)))
  arrived = aside.photos.difference(aside_before.photos.union(seen.nested.photos))
  may_be_emptying = not lost.is_empty() and not moved.has_any(arrived)
  replace_ledger(top, ledger.after_plan(plan, made, failed.union(moved), may_be_emptying))
  top.remove(layout.in_album(album, spare_stamp_name), durable: false)
  if failure is some(e) { fail e }
}

// The photos whose links should be there now that the plan has been carried out, and aren't.
fn lost_links(top: io.Folder, album: Str, plan: Plan) -> List<Text> {
  names = Set.of(top.list_names(layout.album_folder(album)))
  missing_from(plan.kept, names) + missing_from(plan.made, names)
}

fn missing_from(links: Links, names: Set<Text>) -> List<Text> {
  links.filter_map((photo, name) => if names.has(name) { none } else { photo })
}

// The links in an album's set-aside folders, which only matter to a plan that adds to those.
fn links_set_aside(library: Library, album: Str, plan: Plan) -> Nested {
  var nested = Nested {}
  if plan.moves_a_folder() {
    find_nested(library, layout.set_aside_folder(album), edit nested)
  }

  nested
}

// The id for the ledger that's saved first. A crash may have left the old one on the spare stamp.
fn id_while_changing(top: io.Folder, album: Str, seen: Contents) -> FolderId {
  id = seen.ledger?.folder else {
    top.make_folders(layout.album_folder(album))
    return make_stamp(top, album, stamp_name)
  }

  if id == seen.folder { make_stamp(top, album, spare_stamp_name) } else { id }
}

// Its name isn't durable until the album's folder is synced.
fn make_stamp(top: io.Folder, album: Str, name: Str) -> FolderId {
  path = layout.in_album(album, name)
  top.remove(path, durable: false)
  top.stage(path, [], path)
  id = id_of(top.subfolder(layout.album_folder(album)), name)
  if id.created is none { fail top.error(path, :missing) }
  id
}

spec fn is_ledger_of(path: Str, ledger: Ledger) -> Bool { path == "albums/{ledger.album}/.ledger" }

spec fn is_ready_to_save(draft: Str, path: Str, ledger: Ledger) -> Bool {
  draft == ledger_draft
    and is_ledger_of(path, ledger)
    and io.Folder.stage returned _
    and any io.Folder.sync(_, folder) returned _ { folder == "albums/{ledger.album}" }
}

fn start_ledger(top: io.Folder, ledger: Ledger) {
  claim if succeeds {
    any io.Folder.save(_, path, text, _, durable) returned _ {
      is_ledger_of(path, ledger) and json.spells(text, ledger) and durable
    }
  }

  top.sync(layout.album_folder(ledger.album))
  top.save(layout.in_album(ledger.album, ledger_name), json.encode(ledger))
}

// Fails if the old ledger has gone. The album is then being deleted, and a new ledger would make
// the rest of that look like links being removed one by one.
fn replace_ledger(top: io.Folder, ledger: Ledger) {
  claim before io.Folder.stage(_, _, text, draft, _, durable, _) {
    draft == ledger_draft and json.spells(text, ledger) and durable
  }

  claim before io.Folder.swap(_, draft, path, durable) {
    is_ready_to_save(draft, path, ledger) and durable
  }

  claim before io.Folder.rename(_, draft, path, durable, _) {
    is_ready_to_save(draft, path, ledger) and durable
  }

  claim if succeeds { io.Folder.swap returned true or io.Folder.rename returned _ }

  // A ledger mustn't survive a power cut without the links that it describes.
  top.sync(layout.album_folder(ledger.album))

  path = layout.in_album(ledger.album, ledger_name)
  top.remove(ledger_draft, durable: false)
  top.stage(path, json.encode(ledger), ledger_draft)
  if top.swap(ledger_draft, path) { return top.remove(ledger_draft, durable: false) }

  // This disk can't swap, so the check and the rename are two steps.
  if not top.exists(path) { fail top.error(path, :missing) }
  top.rename(ledger_draft, path)
}

// Returns the links that it made, the photos whose links couldn't be changed, and the first
// failure.
fn change_links(library: Library, album: Str, plan: Plan) -> (Set<LinkId>, Set<Text>, io.Error?) {
  // A folder may have another album's link, so it isn't set aside until that's on record.
  claim before take_out(_, name, entry, _) {
    name == album and (entry.item is not :folder or moved_folders.begin(_, album) returned _)
  }

  var failed = Set<Text>(), failure: io.Error? = none, may_move_folders = false
  for entry in plan.taken_out {
    {
      if entry.item is :folder and not may_move_folders {
        moved_folders.begin(library.top, album)
        may_move_folders = true
      }

      take_out(library, album, entry, plan.kept)
    } catch e {
      if entry.photo() is some(photo) { failed.add(photo) }
      if failure is none { failure = e }
    }
  }

  var made = Set<LinkId>()
  for photo, name in plan.made {
    path = layout.in_album(album, name)
    {
      file_details.make_symlink_below(library.top, path, "{way_to_photos}{photo}")
      if library.top.stat(path) is some(stat) and link_id(stat) is some(id) { made.add(id) }
    } catch e {
      failed.add(photo)
      if failure is none { failure = e }
    }
  }

  (made, failed, failure)
}

// Someone may have moved something else over the entry since we looked. So it's first moved to a
// name that others don't use, and is judged there.
fn take_out(library: Library, album: Str, entry: Entry, kept: Links) {
  if entry.name == leaving_name { return }  // `carry_out` has already seen to it.
  top = library.top
  path = layout.in_album(album, entry.name)
  var folder = layout.album_folder(album), name = Text(leaving_name)
  if entry.item is :folder | :not_a_link {
    folder = layout.set_aside_folder(album)
    name = set_aside(top, album, entry.name, entry.name)
  } else {
    top.rename_new(path, "{folder}/{name}", durable: false)
  }

  // It has to stay if it's another photo's link, or a second link whose first has since gone.
  has_to_stay = photo_at(library, folder, name) is some(photo) and match kept.get(photo) {
    some(first) => photo_at(library, layout.album_folder(album), first) != photo
    none => entry.photo() != photo and entry.item != :hidden_link(photo)
  }

  if has_to_stay {
    top.rename_new("{folder}/{name}", path)
  } else {
    finish_leaving(top, album, entry.name)
  }
}

// Returns none unless the folder at `path` has a link to a photo under this name.
fn photo_at(library: Library, path: Str, name: Str) -> Text? {
  folder = library.top.subfolder(path)
  entry = io.Entry { name, stat: try folder.stat(name) }
  if item_of(library, folder, path, entry) is :link(photo, _) { photo } else { none }
}

// After a crash, the name that it had is no longer known.
fn finish_leaving(top: io.Folder, album: Str, name: Str = "recovered") {
  path = layout.in_album(album, leaving_name)
  stat = top.stat(path) else return
  if stat.kind is :link {
    top.remove(path, durable: false)
  } else {
    _ = set_aside(top, album, leaving_name, name)
  }
}

// It may be the only copy of a photo, so it's moved, and never over another file. Returns the name
// that it got.
fn set_aside(top: io.Folder, album: Str, name: Str, new_name: Str) -> Text {
  folder = layout.set_aside_folder(album)
  top.make_folders(folder)
  var free_name = Text(new_name), copies = 1
  while top.exists("{folder}/{free_name}") {
    copies += 1
    free_name = plans.numbered(new_name, copies)
  }

  destination = "{folder}/{free_name}"
  top.rename_new(layout.in_album(album, name), destination)
  Log.line("{album}: set aside {destination}")
  free_name
}
