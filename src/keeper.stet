// Brings a library's albums into step, a pass at a time. Each pass looks at everything afresh.
import system
import time { Date }
import ./album_folders
import ./definitions { Definition }
import ./ledgers { Contents, HandChange }
import ./library { Library }
import ./notes
import ./photos { Catalog }
import ./plans { Links }
import ./requests { Request }
import ./retagging
import ./settling { Settler }

pub type Keeper {
  settler: Settler,
  filled: Set<Text> = Set(),  // the albums that this run has had in step
}

pub fn Keeper.new(settling_time: Duration) -> Keeper {
  Keeper { settler: Settler.new(settling_time) }
}

pub data Outcome {
  is_waiting: Bool = false,   // some album has yet to settle
  problems: List<Text> = [],  // what needs a person's attention
}

// An album as one pass finds it.
type Album {
  name: Text,
  definition: Definition,
  seen: Contents,
  hand_changes: List<HandChange>,
  is_settled: Bool,
  refusals: List<Text> = [],  // the notes about hand changes that have to be undone
}

pub fn Keeper.pass(edit self, library: Library, today: Date) -> Outcome {
  list = library.read_album_list()
  var outcome = Outcome { problems: list.mistakes }, albums = List<Album>()
  for name, definition in list.albums {
    albums.push(@look(library, name, definition) catch e {
      outcome.problems.push(e.unquoted())
      continue
    })
  }

  hold_back_related(edit albums)
  var catalog = photos.read_catalog(library.top)
  outcome.problems += catalog.problems()

  // Tags are saved before any ledger, so a crash can't lose a change by hand. The next run finds it
  // again, and has nothing left to edit.
  grant_requests(library, edit albums, edit catalog, today)
  outcome.is_waiting = albums.any(album => not album.is_settled)
  for album in albums {
    if album.is_settled { @update(library, album, catalog, today, edit outcome) }
  }

  outcome
}

fn Keeper.look(edit self, library: Library, name: Str, definition: Definition) -> Album {
  started = Clock.monotonic()
  seen = album_folders.look(library, name)
  is_new = seen.folder is none and not @filled.has(name)
  is_settled =
    is_new or seen.is_undisturbed() or @settler.has_settled(name, seen, started, Clock.monotonic())
  Album { name, definition, seen, hand_changes: seen.hand_changes(definition.text), is_settled }
}

// The two halves of a move have to be decided together, so an album waits for any other in which
// the same photo has been added or removed.
fn hold_back_related(edit albums: List<Album>) {
  loop {
    waiting = albums.filter(album => not album.is_settled)
    held = Set.of(waiting.flat_map(album => album.hand_changes.map(change => change.photo)))
    at = albums.find_where(album => {
      album.is_settled and album.hand_changes.any(change => held.has(change.photo))
    }) else return

    albums[at].is_settled = false
  }
}

fn requests_by_photo(albums: [Album]) -> Map<Text, List<Request>> {
  var by_photo = Map<Text, List<Request>>()
  for album in albums {
    if not album.is_settled { continue }
    definition = Frozen.of(album.definition)
    for HandChange { photo, is_added } in album.hand_changes {
      by_photo.get_or_insert(photo, []).push(Request { album: album.name, definition, is_added })
    }
  }

  by_photo
}

fn grant_requests(library: Library, edit albums: List<Album>, edit catalog: Catalog, today: Date) {
  for photo, asked in requests_by_photo(albums) {
    changes = retagging.grant(library, edit catalog, photo, asked, today) catch refusal {
      note = notes.for_refusal(photo, asked, refusal)
      for edit album in albums {
        if asked.any(request => request.album == album.name) { album.refusals.push(note) }
      }

      continue
    }

    if changes.is_empty() { continue }
    edit_made = notes.describe_changes(changes, requests.spellings(asked))
    log("{photo} was {notes.describe_requests(asked)}, so: {edit_made}")
  }
}

fn Keeper.update(
  edit self,
  library: Library,
  album: Album,
  catalog: Catalog,
  today: Date,
  edit outcome: Outcome,
) {
  Album { name, definition, seen, .. } = album
  members = catalog.members(definition.rule, today)
  plan = plans.make(seen.entries, members, seen.ledger?.links else Links())
  var reasons = album.refusals + notes.for_plan(name, definition.text, seen, plan)
  if seen.folder is none and @filled.has(name) { reasons.push(notes.deleted) }

  // The note comes first, so that a crash can't leave an album restored with no explanation. But
  // one that can't be written mustn't keep an expired photo in the album.
  for reason in reasons { log("{name}: {reason.replace("\n ", "")}") }
  notes.add(library, name, reasons, today) catch e { outcome.problems.push(e.unquoted()) }
  album_folders.carry_out(library, name, definition.text, seen, plan) catch e {
    return outcome.problems.push(e.unquoted())
  }

  if not plan.is_empty() {
    log("{name}: {plan.made.size} in, {plan.taken_out.size} out")
  }

  @filled.add(name)
  @settler.forget(name)
}

pub fn log(message: Str) { Log.line("{system.unquoted_line(message)}") }
