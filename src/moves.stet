// Keeps the two halves of a move together.
import ./album_folders
import ./albums { Album, are_held_back, changed_photos }
import ./ledgers { Nested }
import ./library { Library }
import ./notes
import ./requests { Request }
import ./undoing { Undoing }

// A link to another album's link leads nowhere once that has gone, but its ledger knows the photo.
pub fn trace_strays(edit albums: List<Album>) {
  if albums.all(album => album.seen.strays().is_empty()) { return }
  var photo_at = Map<(Text, Text), Text>()
  for album in albums {
    for photo, name in album.seen.earlier_names() { photo_at[(album.name, name)] = photo }
  }

  for edit album in albums {
    for item in album.seen.strays() {
      if item is :hidden_link(photo) { album.strays[item] = photo }
      if item is :stray_link(target)
          and album_folders.album_link_at(target, album.name) is some(link)
          and photo_at.get(link) is some(photo) {
        album.strays[item] = photo
      }
    }
  }
}

pub spec fn has_nested_links_of(links: Nested, albums: [Album]) -> Bool {
  every album in albums {
    every photo: Text {
      links.may_have(photo) or not album.seen.nested.may_have(photo)
    }
  }
}

pub fn links_in_folders(albums: [Album], set_aside: Nested) -> Nested {
  claim has_nested_links_of(result, albums)
  claim every photo: Text { result.may_have(photo) or not set_aside.may_have(photo) }

  var links = set_aside
  for album in albums { links.add_all(album.seen.nested) }
  links
}

// The changed photos whose links were in folders, and now seem not to be. A look can miss a folder
// that's being moved, so it takes another pass to be sure.
pub fn lost_from_folders(albums: [Album], before: Nested, now: Nested) -> Set<Text> {
  changed_photos(albums, _ => true)
    .filter(photo => before.may_have(photo) and not now.may_have(photo))
}

// An album that's in doubt has no changes by hand, but the doubt may pass before it settles.
pub fn missing_from_unsettled(albums: [Album]) -> Set<Text> {
  var missing = Set<Text>()
  for album in albums {
    if not album.is_settled { missing.add_all(album.missing) }
  }

  missing
}

// No photo has changes by hand both in an album that's settled and in one that isn't.
pub spec fn splits_no_move(albums: [Album]) -> Bool {
  every album in albums {
    every other in albums {
      album.is_settled == other.is_settled
        or every change in album.hand_changes { not other.has_changed(change.photo) }
    }
  }
}

// The two halves of a move have to be decided together, so an album waits for any other in which
// the same photo has been added or removed. It also waits if it has changed an `unsure` photo.
pub fn hold_back_related(edit albums: List<Album>, unsure: Set<Text>) {
  claim are_held_back(old albums, albums)
  claim splits_no_move(albums)

  loop {
    held = changed_photos(albums, album => not album.is_settled).union(unsure)
    at = albums.find_where(album => {
      album.is_settled and album.hand_changes.any(change => held.has(change.photo))
    }) else return

    albums[at].is_settled = false
  }
}

// The photos whose links may have been moved to an album that's in doubt. That half of the move
// asks for nothing, so the other half mustn't be granted alone.
pub fn moved_into_doubt(albums: [Album]) -> Set<Text> {
  var arrived = Set<Text>(), removed = Set<Text>()
  for album in albums {
    arrived.add_all(album.doubted_additions)
    for change in album.hand_changes {
      if not change.act.is_added { removed.add(change.photo) }
    }
  }

  removed.intersection(arrived)
}

// The photos whose links have left one album, and are strays in another. Until one of the two has
// settled, the link may yet be given a proper name.
pub fn gone_astray(albums: [Album]) -> Set<Text> {
  var astray = Set<Text>()
  for to in albums {
    if to.strays.is_empty() { continue }
    arrived = Set.of(to.strays.values())
    for from in albums {
      if from.name != to.name and (from.is_settled or to.is_settled) {
        astray.add_all(from.missing.intersection(arrived))
      }
    }
  }

  astray
}

// Sees to the parts of refused moves that made no request. Only their stray links are to go, and a
// link that has left needs a note even if its album is in doubt.
pub fn undo_rest_of(edit album: Album, moves: Undoing) {
  album.strays.retain((_, photo) => moves.photos.has(photo))
  var unexplained = album.missing.intersection(moves.photos)
  for change in album.hand_changes { unexplained.swap_remove(change.photo) }
  for photo in unexplained {
    removal = Request { album: album.name, definition: Frozen.of(album.definition), act: :removed }
    album.refusals[photo] = notes.for_refusal(photo, [removal], :half_undone)
  }
}

pub fn forget_undone(library: Library, moves: Undoing, albums: [Album]) {
  var pending = changed_photos(albums, album => not album.is_updated)
  for album in albums {
    if album.is_updated { continue }
    pending.extend(album.missing.keys() + album.doubted_additions.keys() + album.strays.values())
  }

  left = Undoing { photos: moves.photos.filter(photo => pending.has(photo)) }
  if left != moves { left.save(library.top) }
}
