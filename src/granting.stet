// Decides the changes by hand in the albums that have settled, a photo at a time.
import time { Date }
import ./albums { Album }
import ./ledgers { HandChange, Nested }
import ./library { Library }
import ./moves { has_nested_links_of, splits_no_move }
import ./notes
import ./outcomes { log }
import ./photos { Catalog }
import ./requests { Refusal, Request }
import ./retagging
import ./undoing { Undoing }

// Edits the tags that can be edited, and gives the albums notes about the rest. Returns the refused
// moves, which it has saved.
pub fn grant_requests(
  library: Library,
  edit albums: List<Album>,
  edit catalog: Catalog,
  in_folders: Nested,
  today: Date,
) -> Undoing {
  proved require splits_no_move(albums)
  proved require has_nested_links_of(in_folders, albums)

  // A photo's changes are decided together, whichever albums they're in. Only an overwritten link
  // is left out, and only if the photo hasn't been put in any album.
  claim before retagging.grant(_, _, photo, asked, _) {
    every album in old albums {
      every change in album.hand_changes {
        change.photo != photo
          or album.has_asked(asked, change)
          or (change.act is :overwritten and every request in asked { not request.act.is_added })
      }
    }
  }

  claim before retagging.grant(_, _, photo, asked, _) {
    every request in asked {
      any album in old albums { album.is_settled and album.makes(request, photo) }
    }
  }

  // No removal changes a photo's tags while any album has a folder that may have its link.
  claim before retagging.grant(_, _, photo, asked, _) {
    (every request in asked { request.act.is_added })
      or (not in_folders.may_have(photo)
        and every album in old albums { not album.seen.nested.may_have(photo) })
  }

  claim before retagging.grant(_, current, _, _, _) {
    identical(current.clearances, (old catalog).clearances)
  }

  earlier = undoing.load(library.top)
  var refused_moves = moves.to_undo(albums, earlier)
  by_photo = requests_by_photo(albums)

  // So by `splits_no_move`, none of these photos has a change in an album that's left out.
  prove every photo, _ in by_photo {
    any album in albums { album.is_settled and album.has_changed(photo) }
  }

  for photo, made in by_photo {
    asked = requests.that_count(made)
    if asked.is_empty() { continue }
    changes = {
      match moves.course_for(photo, asked, refused_moves, in_folders) {
        :decide => retagging.grant(library, edit catalog, photo, asked, today)
        :refuse => fail Refusal.half_undone
        :put_back => continue
      }
    } catch refusal {
      if asked.size > 1 { refused_moves.photos.add(photo) }
      note = notes.for_refusal(photo, asked, refusal)
      for edit album in albums {
        if asked.any(request => request.album == album.name) { album.refusals[photo] = note }
      }

      continue
    }

    if changes.is_empty() { continue }
    edit_made = notes.describe_changes(changes, requests.spellings(asked))
    log("{photo} was {notes.describe_requests(asked)}, so: {edit_made}")
  }

  for edit album in albums { moves.undo_silent_halves(edit album, refused_moves) }
  if refused_moves != earlier { refused_moves.save(library.top) }
  refused_moves
}

fn requests_by_photo(albums: [Album]) -> Map<Text, List<Request>> {
  claim every _, asked in result { not asked.is_empty() }
  claim every photo, asked in result {
    every request in asked {
      any album in albums { album.is_settled and album.makes(request, photo) }
    }
  }

  claim every album in albums {
    not album.is_settled or every change in album.hand_changes {
      result.get(change.photo) is some(asked) and album.has_asked(asked, change)
    }
  }

  var by_photo = Map<Text, List<Request>>()
  for album in albums {
    if not album.is_settled { continue }
    standing = Frozen.of(album.standing)
    for HandChange { photo, act } in album.hand_changes {
      by_photo.get_or_insert(photo, []).push(Request { album: album.name, standing, act })
    }
  }

  by_photo
}
