// Decides which of a finished album's folders and notes are to go in this pass. clearing.stet
// removes them.
import ./absences { Absences }
import ./album_list { AlbumList }
import ./albums { Album }
import ./clearing { Remnant }
import ./layout
import ./library { Library }
import ./outcomes { Outcome, log }

// Clears away what finished albums have left, whether in this pass or long ago.
pub fn clear_away(
  library: Library,
  list: AlbumList,
  albums: [Album],
  edit absences: Absences,
  edit outcome: Outcome,
) {
  if not list.mistakes.is_empty() { return }
  var left = List<Remnant>(), busy = Set<Text>(), setting_aside = Set<Text>()
  for album in albums {
    if not absences.is_finished(album.name, list, Clock.monotonic()) { continue }
    if not album.is_settled {
      busy.add(album.name)
    } else if album.is_updated {
      clearing.release_folder(library.top, album.name, edit left)
    } else {
      left.push(Remnant { path: layout.album_folder(album.name), reason: :not_emptied })
      if album.seen.entries.any(entry => entry.item is :folder | :not_a_link) {
        setting_aside.add(album.name)
      }
    }
  }

  for leftover in clearing.leftovers(library.top) {
    // That's already on its way out, even if its album has come back since a crash.
    if leftover.part is :released {
      _ = clearing.clear(library.top, leftover, false, edit left)
      continue
    }

    if leftover.is_listed(library.top, list) { continue }
    name = leftover.album
    if not absences.is_finished(name, list, Clock.monotonic()) or busy.has(name) {
      outcome.is_waiting = true
      continue
    }

    if clearing.clear(library.top, leftover, setting_aside.has(name), edit left) {
      log("cleared away {leftover.path()}")
    }
  }

  for remnant in Set.of(left) { outcome.add_remnant(remnant) }
}
