// Brings a library's albums into step, a pass at a time. Each pass looks at everything afresh.
import system
import time { Date }
import ./album_folders
import ./definitions { Definition }
import ./ledgers { Contents }
import ./library { Library }
import ./notes
import ./photos { Catalog }
import ./plans { Links }
import ./settling { Settler }

pub type Keeper {
  settler: Settler,
  filled: Set<Text> = Set(),  // the albums that this run has had in step
}

pub fn Keeper.new(settling_time: Duration) -> Keeper {
  Keeper { settler: Settler.new(settling_time) }
}

pub data Outcome {
  is_waiting: Bool = false,   // some album has yet to settle
  problems: List<Text> = [],  // what needs a person's attention
}

// An album as one pass finds it.
type Album { name: Text, definition: Definition, seen: Contents, is_settled: Bool }

pub fn Keeper.pass(edit self, library: Library, today: Date) -> Outcome {
  list = library.read_album_list()
  var outcome = Outcome { problems: list.mistakes }, albums = List<Album>()
  for name, definition in list.albums {
    albums.push(@look(library, name, definition) catch e {
      outcome.problems.push(e.unquoted())
      continue
    })
  }

  catalog = photos.read_catalog(library.top)
  outcome.problems += catalog.problems()
  outcome.is_waiting = albums.any(album => not album.is_settled)
  for album in albums {
    if album.is_settled { @update(library, album, catalog, today, edit outcome) }
  }

  outcome
}

fn Keeper.look(edit self, library: Library, name: Str, definition: Definition) -> Album {
  started = Clock.monotonic()
  seen = album_folders.look(library, name)
  is_new = seen.folder is none and not @filled.has(name)
  is_settled =
    is_new or seen.is_undisturbed() or @settler.has_settled(name, seen, started, Clock.monotonic())
  Album { name, definition, seen, is_settled }
}

fn Keeper.update(
  edit self,
  library: Library,
  album: Album,
  catalog: Catalog,
  today: Date,
  edit outcome: Outcome,
) {
  Album { name, definition, seen, .. } = album
  members = catalog.members(definition.rule, today)
  plan = plans.make(seen.entries, members, seen.ledger?.links else Links())
  var reasons = notes.for_plan(name, definition.text, seen, plan)
  if seen.folder is none and @filled.has(name) { reasons.push(notes.deleted) }

  // The note comes first, so that a crash can't leave an album restored with no explanation. But
  // one that can't be written mustn't keep an expired photo in the album.
  for reason in reasons { log("{name}: {reason.replace("\n ", "")}") }
  notes.add(library, name, reasons, today) catch e { outcome.problems.push(e.unquoted()) }
  album_folders.carry_out(library, name, definition.text, seen, plan) catch e {
    return outcome.problems.push(e.unquoted())
  }

  if not plan.is_empty() {
    log("{name}: {plan.made.size} in, {plan.taken_out.size} out")
  }

  @filled.add(name)
  @settler.forget(name)
}

pub fn log(message: Str) { Log.line("{system.unquoted_line(message)}") }
