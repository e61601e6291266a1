// A move is a link that leaves one album and arrives in another. Each album only shows one half,
// which could pass for a clear request. This module has the rules that keep the halves together.
//
// A photo's changes by hand wait, along with the albums that have them (`hold_back`), while:
// - it has another change in an album that has yet to settle,
// - its link is missing from such an album, or
// - its link was in a folder at the last pass, and now seems not to be.
//
// They're undone without being decided (`to_undo` and `course_for`) if:
// - its move was refused earlier, and isn't undone in every album yet,
// - its link has arrived in an album that's in doubt,
// - its link has arrived hidden, or as a link to the old link, or
// - its link has left an album, and may be in a folder inside any album.
import ./album_folders
import ./albums { Album, are_held_back, changed_photos }
import ./ledgers { Nested }
import ./notes
import ./requests { Request }
import ./undoing { Undoing }

// A link to another album's link leads nowhere once that has gone, but its ledger knows the photo.
pub fn trace_odd_links(edit albums: List<Album>) {
  if albums.all(album => album.seen.odd_links().is_empty()) { return }
  var photo_at = Map<(Text, Text), Text>()
  for album in albums {
    for photo, name in album.seen.earlier_names() { photo_at[(album.name, name)] = photo }
  }

  for edit album in albums {
    for item in album.seen.odd_links() {
      if item is :hidden_link(photo) { album.meant_for[item] = photo }
      if item is :stray_link(target)
          and album_folders.album_link_at(target, album.name) is some(link)
          and photo_at.get(link) is some(photo) {
        album.meant_for[item] = photo
      }
    }
  }
}

pub spec fn has_nested_links_of(links: Nested, albums: [Album]) -> Bool {
  every album in albums {
    every photo: Text {
      links.may_have(photo) or not album.seen.nested.may_have(photo)
    }
  }
}

// The links in the folders inside every album, and in those that have just been set aside.
pub fn links_in_folders(albums: [Album], set_aside: Nested) -> Nested {
  claim has_nested_links_of(result, albums)
  claim every photo: Text { result.may_have(photo) or not set_aside.may_have(photo) }

  var links = set_aside
  for album in albums { links.add_all(album.seen.nested) }
  links
}

// No photo has changes by hand both in an album that's settled and in one that isn't.
pub spec fn splits_no_move(albums: [Album]) -> Bool {
  every album in albums {
    every other in albums {
      album.is_settled == other.is_settled
        or every change in album.hand_changes { not other.has_changed(change.photo) }
    }
  }
}

// An album that waits holds back all of its changes, and so it may make other albums wait too.
pub fn hold_back(edit albums: List<Album>, were_in_folders: Nested, in_folders: Nested) {
  claim are_held_back(old albums, albums)
  claim splits_no_move(albums)

  unsure = unaccounted_for(albums, were_in_folders, in_folders)
  loop {
    held = changed_photos(albums, album => not album.is_settled).union(unsure)
    at = albums.find_where(album => {
      album.is_settled and album.hand_changes.any(change => held.has(change.photo))
    }) else return

    albums[at].is_settled = false
  }
}

// The photos that may have half of a move which doesn't show as a change by hand just now.
fn unaccounted_for(albums: [Album], were_in_folders: Nested, in_folders: Nested) -> Set<Text> {
  // A look can miss a folder that's being moved, so it takes another pass to be sure.
  var photos = changed_photos(albums, _ => true)
    .filter(photo => were_in_folders.may_have(photo) and not in_folders.may_have(photo))

  // An album that's in doubt has no changes by hand, but the doubt may pass before it settles.
  for album in albums {
    if not album.is_settled { photos.add_all(album.missing) }
  }

  photos
}

// The moves that can't be granted, whatever they ask. `earlier` is none if its record is damaged,
// and then any change by hand may be what's left of a refused move.
pub fn to_undo(albums: [Album], earlier: Undoing?) -> Undoing {
  half_undone = earlier?.photos else changed_photos(albums, _ => true)
  Undoing { photos: half_undone.union(moved_into_doubt(albums)).union(moved_to_odd_links(albums)) }
}

// The photos whose links may have been moved to an album that's in doubt. That half of the move
// asks for nothing, so the other half mustn't be granted alone.
fn moved_into_doubt(albums: [Album]) -> Set<Text> {
  var arrived = Set<Text>(), removed = Set<Text>()
  for album in albums {
    arrived.add_all(album.doubted_additions)
    for change in album.hand_changes {
      if not change.act.is_added { removed.add(change.photo) }
    }
  }

  removed.intersection(arrived)
}

// The photos whose links have left one album, and are odd links in another. Until one of the two
// has settled, the link may yet be given a proper name.
fn moved_to_odd_links(albums: [Album]) -> Set<Text> {
  var astray = Set<Text>()
  for to in albums {
    if to.meant_for.is_empty() { continue }
    arrived = Set.of(to.meant_for.values())
    for from in albums {
      if from.name != to.name and (from.is_settled or to.is_settled) {
        astray.add_all(from.missing.intersection(arrived))
      }
    }
  }

  astray
}

// What to do about one photo's requests.
pub type Course =
  | decide
  | refuse
  | put_back  // There are only removals, which are explained as their links are put back.

pub fn course_for(photo: Str, asked: [Request], undoing: Undoing, in_folders: Nested) -> Course {
  if in_folders.may_have(photo) and asked.any(request => not request.act.is_added) {
    return if asked.any(request => request.act.is_added) { :refuse } else { :put_back }
  }

  if undoing.photos.has(photo) { :refuse } else { :decide }
}

// Sees to the halves of refused moves that made no request. A link that arrived has to go even if
// it's hidden, and one that left needs a note even if its album is in doubt.
pub fn undo_silent_halves(edit album: Album, undoing: Undoing) {
  for item, photo in album.meant_for {
    if undoing.photos.has(photo) { album.refused_links.add(item) }
  }

  var unexplained = album.missing.intersection(undoing.photos)
  for change in album.hand_changes { unexplained.swap_remove(change.photo) }
  for photo in unexplained {
    removal = Request { album: album.name, standing: Frozen.of(album.standing), act: :removed }
    album.refusals[photo] = notes.for_refusal(photo, [removal], :half_undone)
  }
}

// The refused moves that still have a half in some album which this pass hasn't updated.
pub fn left_to_undo(albums: [Album], undoing: Undoing) -> Undoing {
  var pending = changed_photos(albums, album => not album.is_updated)
  for album in albums {
    if album.is_updated { continue }
    pending.extend(album.missing.keys() + album.doubted_additions.keys() + album.meant_for.values())
  }

  Undoing { photos: undoing.photos.filter(photo => pending.has(photo)) }
}
