// Looks at an album's folder, and finds which photo each link stands for. It changes nothing.
import file_details
import io
import system
import ./layout { ledger_name, outgoing_link_name }
import ./ledger_files
import ./ledgers { Contents, Nested }
import ./library { Library, may_pass }
import ./plans { Entry, HiddenLink, Item, LinkId }

// What a standard link's target begins with.
pub const way_to_photos = "../../{layout.photos}/"

// The system can't resolve a path of over 4096 bytes, which have to include the library's own path.
// A folder that's deeper than this counts as one that can't be read.
const max_path_bytes = 3072

// Linux follows no more than this.
const max_links_in_chain = 40

pub fn look(library: Library, album: Str) -> Contents {
  path = layout.album_folder(album)
  folder = library.top.subfolder(path) catch io.Error { reason: :missing, .. } {
    return Contents {}
  }

  var contents = ledger_files.read(folder, album)
  listed = folder.list()
  if edit contents.ledger is some(ledger)
      and ledger.ids.is_empty()
      and not ledger.links.is_empty() {
    ledger.ids = links_older_than_ledger(folder, listed)
    contents.needs_saving = true
  }

  for entry in listed {
    if layout.is_hidden(entry.name) { continue }
    item = item_of(library, folder, path, entry) catch io.Error { reason: :missing, .. } {
      continue
    }

    contents.entries.push(Entry { name: entry.name, item, id: link_id(entry.stat) })
    if item is :folder {
      (nested, strays) = find_nested(library, layout.in_album(album, entry.name))
      contents.nested.add_all(nested)
      contents.nested_strays += strays
    }
  }

  contents.hidden_links = find_hidden(library, folder, path, listed, contents)
  if not contents.is_undisturbed() { contents.count = count_everything(folder, path) }
  contents
}

// It's a hash of the inode and the time when the link was made, since inodes are soon used again.
pub fn link_id(stat: system.Stat) -> LinkId? {
  if stat.kind is not :link { return none }
  made = stat.modified.seconds *% 1_000_000_000 +% stat.modified.subsecond_nanos
  stat.inode *% 0x5851_f42d_4c95_7f2d +% made
}

// An earlier version saved no ids. The links that it left haven't been made or moved since then.
fn links_older_than_ledger(folder: io.Folder, listed: [io.Entry]) -> Set<LinkId> {
  ledger =
    file_details.metadata_in(folder, ledger_name) else fail folder.error(ledger_name, :changed)
  Set.of(listed.filter_map(entry => {
    link = try file_details.metadata_in(folder, entry.name)
    if link.changed <= ledger.changed { link_id(entry.stat) } else { none }
  }))
}

fn count_everything(folder: io.Folder, path: Str) -> Int {
  found = folder.walk(
    enter: below => not is_too_deep(path, below),
    on_failure: (_, e) => if may_pass(e) { fail e },
  )

  found.size
}

// `seen` has the album's ledger and its visible entries.
fn find_hidden(
  library: Library,
  folder: io.Folder,
  path: Str,
  listed: [io.Entry],
  seen: Contents,
) -> List<HiddenLink> {
  hidden = listed.filter(entry => layout.is_hidden(entry.name) and entry.stat.kind is :link)
  if hidden.is_empty() { return [] }

  (earlier, linked) = (seen.earlier_names(), ledgers.linked_photos(seen.entries))
  var links = List<HiddenLink>()
  for entry in hidden {
    item = item_of(library, folder, path, entry) catch io.Error { reason: :missing, .. } {
      continue
    }

    (name, id) = (entry.name, link_id(entry.stat))
    :link(photo, _) = item else {
      links.push(HiddenLink { entry: Entry { name, item, id } })
      continue
    }

    is_renamed = earlier.has(photo) and not linked.has(photo)
    is_own =
      name == outgoing_link_name and seen.ledger is some(ledger) and ledger.changing.has(photo)
    if is_renamed or not is_own {
      links.push(HiddenLink { entry: Entry { name, item: :hidden_link(photo), id }, is_renamed })
    }
  }

  links
}

// Finds the links that are in a folder, and in those below it that aren't hidden. It skips the
// names in `except`. Returns the links that lead to photos, and the strays.
pub fn find_nested(library: Library, path: Str, except: Set<Text> = Set()) -> (Nested, List<Item>) {
  var nested = Nested {}, strays = List<Item>()
  folder = library.top.subfolder(path) catch e {
    pass_over(e, edit nested)
    return (nested, strays)
  }

  found = folder.walk(
    enter: below => {
      not (layout.is_hidden(layout.file_name(below))
        or is_too_deep(path, below)
        or except.has(below))
    },
    on_failure: (_, e) => pass_over(e, edit nested),
  ) catch e {
    pass_over(e, edit nested)
    return (nested, strays)
  }

  for entry in found {
    if except.has(entry.name) { continue }
    if is_too_deep(path, entry.name) { nested.is_partial = true }
    item = item_of(library, folder, path, entry) catch e {
      pass_over(e, edit nested)
      continue
    }

    if item is :link(photo, _) { nested.photos.add(photo) }
    if item is :stray_link(_) { strays.push(item) }
  }

  (nested, strays)
}

fn is_too_deep(path: Str, below: Str) -> Bool { path.size + below.size > max_path_bytes }

// Something that can never be read mustn't stop its album from being kept up to date.
fn pass_over(failure: io.Error, edit nested: Nested) {
  claim fails or failure.reason is :missing or nested.is_partial

  if may_pass(failure) { fail failure }
  if failure.reason is not :missing { nested.is_partial = true }
}

// `path` is the folder's. A standard link is known by its text, since moving it to another depth
// breaks it.
fn item_of(library: Library, folder: io.Folder, path: Str, entry: io.Entry) -> Item {
  if entry.stat.kind is :folder { return :folder }
  if entry.stat.kind is not :link { return :not_a_link }
  target = system.decode_file_name(file_details.link_target_in(folder, entry.name))
  if target.strip_prefix(way_to_photos) is some(photo) and is_plain_path(photo) {
    return :link(photo, true)
  }

  photo = photo_behind(library, "{path}/{entry.name}") else return :stray_link(target)
  is_direct = target.ends_with("/{layout.photos}/{photo}")
  if not is_direct and passes_newer_link(library.top, path, target, entry.stat.modified) {
    return :stray_link(target)
  }

  :link(photo, false)
}

// A link may lead to an album's link. If that one has been made or moved since, it may be another
// photo's. `path` is the folder that has the link, and albums are known by their names.
fn passes_newer_link(top: io.Folder, path: Str, take target: Text, made: system.FileTime) -> Bool {
  var album = Text(layout.file_name(path))
  for _ in 0..max_links_in_chain {
    (parent, name) = album_link_at(target, album) else return false
    album = parent
    next = layout.in_album(album, name)
    found = file_details.metadata_in(top, next) catch e {
      if may_pass(e) { fail e } else { none }
    }

    link = found else return false
    if link.kind is not :link { return false }
    if link.changed > made { return true }
    target = system.decode_file_name(file_details.link_target_in(top, next))
  }

  false
}

// The album and the name that a link in `album` leads to, supposing that it leads to an album's
// link.
pub fn album_link_at(target: Str, album: Str) -> (Text, Text)? {
  var names = target.split('/').filter(name => name is not "" | ".").map(name => Text(name))
  name = try names.pop()
  (names.pop() else Text(album), name)
}

fn is_plain_path(path: Str) -> Bool { path.split('/').all(name => name is not "" | "." | "..") }

// People's links may be absolute, or may go by way of other links, so the system resolves them.
fn photo_behind(library: Library, path: Str) -> Text? {
  link = library.path.inside(path) else panic("a link's path is made of listed names")
  file = io.real_path(link.any_links()) catch e {
    if e.reason is :missing | :not_folder | :invalid | :denied { return none }
    fail e
  }

  Text(try file.strip_prefix("{io.real_path("{library.path}/photos")}/"))
}

// Returns none unless the folder at `path` has a link to a photo under this name.
pub fn photo_at(library: Library, path: Str, name: Str) -> Text? {
  folder = library.top.subfolder(path)
  entry = io.Entry { name, stat: try folder.stat(name) }
  if item_of(library, folder, path, entry) is :link(photo, _) { photo } else { none }
}
