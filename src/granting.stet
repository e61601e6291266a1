// Decides the changes by hand in the albums that have settled, a photo at a time.
import time { Date }
import ./albums { Album, changed_photos }
import ./ledgers { HandChange, Nested }
import ./library { Library }
import ./moves { gone_astray, has_nested_links_of, moved_into_doubt, splits_no_move, undo_rest_of }
import ./notes
import ./outcomes { log }
import ./photos { Catalog }
import ./requests { Refusal, Request }
import ./retagging
import ./undoing { Undoing }

// Edits the tags that can be edited, and gives the albums notes about the rest. Returns the refused
// moves, which it has saved.
pub fn grant_requests(
  library: Library,
  edit albums: List<Album>,
  edit catalog: Catalog,
  in_folders: Nested,
  today: Date,
) -> Undoing {
  proved require splits_no_move(albums)
  proved require has_nested_links_of(in_folders, albums)

  // A photo's changes are decided together, whichever albums they're in. Only an overwritten link
  // is left out, and only if the photo hasn't been put in any album.
  claim before retagging.grant(_, _, photo, asked, _) {
    every album in old albums {
      every change in album.hand_changes {
        change.photo != photo
          or album.has_asked(asked, change)
          or (change.act is :overwritten and every request in asked { not request.act.is_added })
      }
    }
  }

  claim before retagging.grant(_, _, photo, asked, _) {
    every request in asked {
      any album in old albums { album.is_settled and album.makes(request, photo) }
    }
  }

  // No removal changes a photo's tags while any album has a folder that may have its link.
  claim before retagging.grant(_, _, photo, asked, _) {
    (every request in asked { request.act.is_added })
      or (not in_folders.may_have(photo)
        and every album in old albums { not album.seen.nested.may_have(photo) })
  }

  claim before retagging.grant(_, current, _, _, _) {
    identical(current.clearances, (old catalog).clearances)
  }

  // If the record is damaged, any change by hand may be what's left of a refused move.
  earlier = undoing.load(library.top)
  half_undone = earlier?.photos else changed_photos(albums, _ => true)
  var moves = Undoing {
    photos: half_undone.union(moved_into_doubt(albums)).union(gone_astray(albums)),
  }

  by_photo = requests_by_photo(albums)

  // So by `splits_no_move`, none of these photos has a change in an album that's left out.
  prove every photo, _ in by_photo {
    any album in albums { album.is_settled and album.has_changed(photo) }
  }

  for photo, made in by_photo {
    asked = requests.that_count(made)
    if asked.is_empty() { continue }

    // Such a link is explained as it's put back, so only an addition along with it needs a refusal.
    is_in_folder = in_folders.may_have(photo) and asked.any(request => not request.act.is_added)
    if is_in_folder and not asked.any(request => request.act.is_added) { continue }

    changes = {
      if is_in_folder or moves.photos.has(photo) { fail Refusal.half_undone }
      retagging.grant(library, edit catalog, photo, asked, today)
    } catch refusal {
      if asked.size > 1 { moves.photos.add(photo) }
      note = notes.for_refusal(photo, asked, refusal)
      for edit album in albums {
        if asked.any(request => request.album == album.name) { album.refusals[photo] = note }
      }

      continue
    }

    if changes.is_empty() { continue }
    edit_made = notes.describe_changes(changes, requests.spellings(asked))
    log("{photo} was {notes.describe_requests(asked)}, so: {edit_made}")
  }

  for edit album in albums { undo_rest_of(edit album, moves) }
  if moves != earlier { moves.save(library.top) }
  moves
}

fn requests_by_photo(albums: [Album]) -> Map<Text, List<Request>> {
  claim every _, asked in result { not asked.is_empty() }
  claim every photo, asked in result {
    every request in asked {
      any album in albums { album.is_settled and album.makes(request, photo) }
    }
  }

  claim every album in albums {
    not album.is_settled or every change in album.hand_changes {
      result.get(change.photo) is some(asked) and album.has_asked(asked, change)
    }
  }

  var by_photo = Map<Text, List<Request>>()
  for album in albums {
    if not album.is_settled { continue }
    definition = Frozen.of(album.definition)
    for HandChange { photo, act } in album.hand_changes {
      by_photo.get_or_insert(photo, []).push(Request { album: album.name, definition, act })
    }
  }

  by_photo
}
