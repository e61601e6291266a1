// Decides when to make a pass. The system's events only say that it's time to look again, so one
// that's lost or out of order can't lead to a wrong change.
import error
import file_watch { TreeWatch }
import sockets
import system
import tasks
import time { Date }
import unix { Change, SignalKind }
import zone { Zone }
import ./keeper { Keeper }
import ./layout
import ./library { Library }
import ./outcomes { Outcome }

// Saving a file takes several steps, so a pass waits for a lull, though not for ever.
const lull = 200ms
const max_wait_for_lull = 2s

const retry_interval = 10s

// Some changes aren't reported, such as those that another machine makes to a network disk.
const rescan_interval = 5m

// Makes passes until no album is waiting to settle, and returns the last one's outcome.
pub fn run_once(library: Library, local: Zone, settling_time: Duration) -> Outcome {
  var keeper = Keeper.new(settling_time)
  loop {
    outcome = make_pass(edit keeper, library, today_in(local))
    if not outcome.is_waiting { return outcome }
    _ = tasks.sleep(settling_time)
  }
}

// Returns the signal that stopped it, which it heeds between passes. Fails if the library's folder
// is moved or removed.
pub fn run(
  library: Library,
  local: Zone,
  settling_time: Duration,
  signals: sockets.SignalQueue,
) -> SignalKind {
  var watch = file_watch.watch_tree(library.path, []), keeper = Keeper.new(settling_time)
  loop {
    today = today_in(local)
    outcome = make_pass(edit keeper, library, today)
    var interval = if outcome.has_failed { retry_interval } else { rescan_interval }
    if outcome.is_waiting { interval = min(interval, settling_time) }

    (has_library, _, _, signal) = tasks.race(
      () => wait_for_changes(library, edit watch, outcome.in_the_way),
      () => tasks.sleep(interval),
      () => wait_for_another_day(local, today),
      () => signals.next(),
    )

    if signal is some(received) { return received }
    if not has_library { fail library_has_gone() }
  }
}

// Tag files are saved by their paths, which mustn't have come to be another library's.
fn make_pass(edit keeper: Keeper, library: Library, today: Date) -> Outcome {
  if library.has_left_its_path() { fail library_has_gone() }
  keeper.pass(library, today)
}

fn library_has_gone() -> error.Error { error.other("the library's folder was moved or removed") }

fn today_in(local: Zone) -> Date { local.to_local(Clock.now()).date }

// Usage dates turn at local midnight. This also notices the clock being set, or a machine that has
// slept through midnight.
fn wait_for_another_day(local: Zone, today: Date) {
  midnight = local.start_of_day(today.plus_days(1) else panic("the calendar has run out"))
  while today_in(local) == today {
    if tasks.sleep(max(min(midnight - Clock.now(), 1m), 1s)) is not :woke { return }
  }
}

// Returns false if the library's folder has gone.
fn wait_for_changes(library: Library, edit watch: TreeWatch, in_the_way: [Text]) -> Bool {
  {
    while watch.next() is some(changes)
      and not changes.any(change => matters(library, change, in_the_way)) {}
    tasks.limit_waits(max_wait_for_lull, () => {
      while tasks.limit_waits(lull, () => watch.next()) is not none {}
    })
  } catch e {
    if e.reason is :closed { return false }

    // The system may be out of watches. Until it has more, this amounts to polling.
    Log.line("can't watch for changes: {e}")
    _ = tasks.sleep(retry_interval)
  }

  true
}

// Hidden files don't matter, unless they're links in an album or someone has been asked to move
// them.
fn matters(library: Library, change: Change, in_the_way: [Text]) -> Bool {
  if change.kind is :events_lost | :watch_ended { return true }
  path = system.decode_file_name(change.name)
  (top, _) = path.cut('/')
  [layout.album_list, layout.photos, layout.albums].has(top)
    and (not layout.is_hidden(layout.file_name(path))
      or in_the_way.any(file => "{file}/".starts_with("{path}/"))
      or is_link_in_album(library, path))
}

fn is_link_in_album(library: Library, path: Str) -> Bool {
  if not path.starts_with("{layout.albums}/") or path.count("/") != 2 { return false }
  stat = library.top.stat(path) catch _ { return true }
  stat is some(found) and found.kind is :link
}
