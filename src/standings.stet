// Where an album stands with albums.txt. It has a definition, or else it's on its way out.
import time { Date }
import ./absences { Absences }
import ./album_list { AlbumList }
import ./definitions { Definition }
import ./ledgers { Contents }
import ./rules { Rule }

pub type Standing =
  | defined(Definition)
  | absent    // Its line has only just gone, and may yet be put back.
  | finished  // Its line has been gone for the settling time, so it's emptied and cleared away.
  | paused    // It had begun to go, and stays as it is while the list has a mistake.

// As notes and the ledger have it. No definition is empty, so a ledger with no text shows that its
// album had begun to go.
pub fn Standing.definition_text(self) -> Str {
  claim if self is :defined(definition) { result == definition.text } else { result.is_empty() }

  if self is :defined(definition) { definition.text } else { "" }
}

const no_photos: Rule = :constant(false)

// Which photos the album may hold.
pub fn Standing.rule(self) -> read Rule {
  claim if self is :defined(definition) { identical(result, definition.rule) }
  claim self is :defined(_) or result is :constant(false)

  if self is :defined(definition) { definition.rule } else { no_photos }
}

// Returns none for a folder that isn't the watcher's.
pub fn of(
  album: Str,
  seen: Contents,
  list: AlbumList,
  edit absences: Absences,
  today: Date,
  now: MonotonicTime,
) -> Standing? {
  if list.albums.get(album) is some(definition) { return :defined(definition) }
  last = try seen.last_definition
  if list.mistakes.is_empty() {
    return if absences.is_finished(album, list, now) { :finished } else { :absent }
  }

  if last.is_empty() { return :paused }

  // The mistake may be in its line, so it keeps its last definition, and its photos still expire.
  :defined(definitions.parse_saved(last, today) catch _ { return none })
}
