// Changes an album's links as a plan says, in an order that's safe to stop at any point.
import file_details
import io
import ./album_folders { find_nested, link_id, photo_at, way_to_photos }
import ./layout { outgoing_link_name, stamp_name }
import ./ledger_files
import ./ledgers { Contents, Nested }
import ./library { Library }
import ./moved_folders
import ./plans { Entry, LinkId, Links, Plan }

// Carries out a plan that was made from `seen`. If one link can't be changed the others still are,
// and then it fails.
pub fn carry_out(library: Library, album: Str, definition: Str, seen: Contents, plan: Plan) {
  proved require plan.fits(seen.entries)

  // No link is changed until the folder has a ledger which says that it's being changed.
  claim before change_links(_, name, changes) {
    name == album
      and identical(changes, plan)
      and last ledgers.before_plan returned ledger
      and ledger.is_ready_for(plan)
      and ledger.knows_kept(seen.entries, plan)
      and ledger.album == album
      and ledger_files.has_saved(ledger)
  }

  // Nor until it has a new stamp, which no earlier ledger matches.
  claim before change_links(_, _, _) { ledger_files.make_stamp(_, album, stamp_name) returned _ }

  // The ledger only says that the plan is done once it is, and then not for the links that failed.
  claim before ledger_files.replace_ledger(_, ledger) {
    if change_links called {
      last change_links returned (made, failed, _)
        and ledger.is_done_with(plan)
        and ledger.knows_kept(seen.entries, plan)
        and ledger.ids.has_all(made)
        and ledger.changing.has_all(failed)
    } else {
      ledger.is_ready_for(plan)
    }
  }

  top = library.top
  if ledger_files.is_up_to_date(album, definition, seen, plan) {
    return finish_taking_out(top, album)
  }

  ledger = ledger_files.begin_update(top, album, definition, seen, plan)
  finish_taking_out(top, album)
  aside_before = links_set_aside(library, album, plan)
  (made, failed, failure) = change_links(library, album, plan)
  lost = lost_links(top, album, plan).filter(photo => not failed.has(photo))

  // A link may have been moved into a folder after the look, and set aside with it. The next pass
  // puts it back. Only a link that's new in there shows that the album isn't being emptied.
  aside = links_set_aside(library, album, plan)
  moved = Set.of(lost.filter(photo => plan.kept.has(photo) and aside.may_have(photo)))
  arrived = aside.photos.difference(aside_before.photos.union(seen.nested.photos))
  may_be_emptying = not lost.is_empty() and not moved.has_any(arrived)
  ledger_files.end_update(top, ledger.after_plan(plan, made, failed.union(moved), may_be_emptying))
  if failure is some(e) { fail e }
}

// The photos whose links should be there now that the plan has been carried out, and aren't.
fn lost_links(top: io.Folder, album: Str, plan: Plan) -> List<Text> {
  names = Set.of(top.list_names(layout.album_folder(album)))
  missing_from(plan.kept, names) + missing_from(plan.made, names)
}

fn missing_from(links: Links, names: Set<Text>) -> List<Text> {
  links.filter_map((photo, name) => if names.has(name) { none } else { photo })
}

// The links in an album's set-aside folders, which only matter to a plan that adds to those.
fn links_set_aside(library: Library, album: Str, plan: Plan) -> Nested {
  if not plan.moves_a_folder() { return Nested {} }
  (nested, _) = find_nested(library, layout.set_aside_folder(album))
  nested
}

// Returns the links that it made, the photos whose links couldn't be changed, and the first
// failure.
fn change_links(library: Library, album: Str, plan: Plan) -> (Set<LinkId>, Set<Text>, io.Error?) {
  // A folder may have another album's link, so it isn't set aside until that's on record.
  claim before take_out(_, name, entry, _) {
    name == album and (entry.item is not :folder or moved_folders.begin(_, album) returned _)
  }

  var failed = Set<Text>(), failure: io.Error? = none, may_move_folders = false
  for entry in plan.taken_out {
    {
      if entry.item is :folder and not may_move_folders {
        moved_folders.begin(library.top, album)
        may_move_folders = true
      }

      take_out(library, album, entry, plan.kept)
    } catch e {
      if entry.photo() is some(photo) { failed.add(photo) }
      if failure is none { failure = e }
    }
  }

  var made = Set<LinkId>()
  for photo, name in plan.made {
    path = layout.in_album(album, name)
    {
      file_details.make_symlink_below(library.top, path, "{way_to_photos}{photo}")
      if library.top.stat(path) is some(stat) and link_id(stat) is some(id) { made.add(id) }
    } catch e {
      failed.add(photo)
      if failure is none { failure = e }
    }
  }

  (made, failed, failure)
}

// Someone may have moved something else over the entry since we looked. So it's first moved to a
// name that others don't use, and is judged there.
fn take_out(library: Library, album: Str, entry: Entry, kept: Links) {
  if entry.name == outgoing_link_name { return }  // `carry_out` has already seen to it.
  top = library.top
  path = layout.in_album(album, entry.name)
  var folder = layout.album_folder(album), name = Text(outgoing_link_name)
  if entry.item is :folder | :not_a_link {
    folder = layout.set_aside_folder(album)
    name = set_aside(top, album, entry.name, entry.name)
  } else {
    top.rename_new(path, "{folder}/{name}", durable: false)
  }

  // It has to stay if it's another photo's link, or a second link whose first has since gone.
  has_to_stay = photo_at(library, folder, name) is some(photo) and match kept.get(photo) {
    some(first) => photo_at(library, layout.album_folder(album), first) != photo
    none => entry.photo() != photo and entry.item != :hidden_link(photo)
  }

  if has_to_stay {
    top.rename_new("{folder}/{name}", path)
  } else {
    finish_taking_out(top, album, entry.name)
  }
}

// After a crash, the name that it had is no longer known.
fn finish_taking_out(top: io.Folder, album: Str, name: Str = "recovered") {
  path = layout.in_album(album, outgoing_link_name)
  stat = top.stat(path) else return
  if stat.kind is :link {
    top.remove(path, durable: false)
  } else {
    _ = set_aside(top, album, outgoing_link_name, name)
  }
}

// It may be the only copy of a photo, so it's moved, and never over another file. Returns the name
// that it got.
fn set_aside(top: io.Folder, album: Str, name: Str, new_name: Str) -> Text {
  folder = layout.set_aside_folder(album)
  top.make_folders(folder)
  var free_name = Text(new_name), copies = 1
  while top.exists("{folder}/{free_name}") {
    copies += 1
    free_name = plans.numbered(new_name, copies)
  }

  destination = "{folder}/{free_name}"
  top.rename_new(layout.in_album(album, name), destination)
  Log.line("{album}: set aside {destination}")
  free_name
}
