// Brings a library's albums into step, a pass at a time. Each pass looks at everything afresh.
// Then it:
// 1. holds back the albums that may have half of a move (moves.stet),
// 2. edits tags for the other albums' changes by hand, or refuses them (granting.stet),
// 3. brings those albums into step (updating.stet), and
// 4. clears away the albums that are finished (finishing.stet).
import time { Date }
import ./absences { Absences }
import ./album_folders
import ./album_list { AlbumList }
import ./albums { Album, changed_photos }
import ./clearances { Register }
import ./clearing
import ./finishing { clear_away }
import ./granting { grant_requests }
import ./layout
import ./ledgers { Contents, HandChange, Nested }
import ./library { Library, may_pass }
import ./moved_folders
import ./moves
import ./outcomes { Outcome, log }
import ./photos { Catalog }
import ./retagging
import ./settling { Settler }
import ./standings
import ./undoing { Undoing }
import ./updating { update }

pub type Keeper {
  settler: Settler,
  register: Register,
  absences: Absences,
  filled: Set<Text> = Set(),  // the albums that this run has had in step
  logged: Set<Text> = Set(),  // the problems that have been logged, and that haven't gone since
  in_folders: Nested = Nested {},  // the links that the last pass found in albums' folders
}

pub fn Keeper.new(settling_time: Duration) -> Keeper {
  Keeper {
    settler: Settler.new(settling_time),
    register: Register.new(settling_time),
    absences: Absences.new(settling_time),
  }
}

// Whether a pass has decided the changes by hand in the albums that have settled.
type Decisions =
  | made(refused_moves: Undoing)
  | put_off  // Something that may have half of a move couldn't be read or saved.

// In this pass, the Settler has said that the album has had these contents for long enough.
spec fn was_still(name: Text, seen: Contents) -> Bool {
  any Settler.has_settled(_, album, contents, _, _) returned true {
    album == name and identical(contents, seen)
  }
}

spec fn has_waited(album: Album) -> Bool {
  not album.is_settled or album.hand_changes.is_empty() or was_still(album.name, album.seen)
}

pub fn Keeper.pass(edit self, library: Library, today: Date) -> Outcome {
  // A tag edit is only ever asked for by changes by hand, in albums that have since been still.
  claim before retagging.grant(_, _, photo, asked, _) {
    every request in asked {
      any Settler.has_settled(_, album, seen, _, _) returned true {
        album == request.album
          and seen.asks_for(
            HandChange { photo, act: request.act },
            request.standing.definition_text(),
          )
      }
    }
  }

  // Putting a link where its photo already is changes no tag by itself.
  claim before retagging.grant(_, _, _, asked, _) {
    any request in asked { request.act is not :repeated }
  }

  // Nor does overwriting a link, unless its photo has been put in an album.
  claim before retagging.grant(_, _, _, asked, _) {
    (every request in asked { request.act is not :overwritten })
      or any request in asked { request.act.is_added }
  }

  // No removal changes a photo's tags while its link may be in a folder that has been set aside.
  claim before retagging.grant(_, _, photo, asked, _) {
    (every request in asked { request.act.is_added })
      or (last moved_folders.links returned links and not links.may_have(photo))
  }

  // Each edit goes by the clearances that are known once the list has been read.
  claim before retagging.grant(_, catalog, _, _, _) {
    last Library.read_album_list returned list
      and catalog.clearances.keys.has_all(list.clearances)
      and (list.mistakes.is_empty() or catalog.clearances.keys.has_all((old @register).known.keys))
  }

  // The next pass starts from those.
  claim last photos.read_catalog returned read and identical(read.clearances, @register.known)

  // Updating an album forgets its changes by hand, so that waits until they've been decided.
  claim before update(album: album, today: day) {
    day == today
      and album.is_settled
      and (album.hand_changes.is_empty() or grant_requests returned _)
  }

  // A change that's made again afterward has to settle afresh.
  claim after update(album: album) returned true { Settler.forget(_, album.name) called }

  // Nothing is cleared away unless the list that was just read is sound, and is without its album.
  claim before clearing.release_folder(_, album, _) {
    last Library.read_album_list returned list
      and list.mistakes.is_empty()
      and not list.albums.has(album)
  }

  claim before clearing.clear(_, leftover, _, _) {
    last Library.read_album_list returned list
      and list.mistakes.is_empty()
      and (leftover.part is :released or not list.albums.has(leftover.album))
  }

  @absences.start_pass(Clock.monotonic())
  list = library.read_album_list(today)
  var outcome = Outcome { problems: list.mistakes, has_failed: list.has_failed }
  @register.update(library.top, list) catch e { outcome.add_failure(e) }
  (found, saw_all_albums) = @look_at_albums(library, list, today, edit outcome)
  var albums = found, saw_all = saw_all_albums
  set_aside = moved_folders.links(library) catch e {
    outcome.add_failure(e)
    saw_all = false
    Nested {}
  }

  moves.trace_odd_links(edit albums)
  in_folders = moves.links_in_folders(albums, set_aside)
  moves.hold_back(edit albums, @in_folders, in_folders)
  @in_folders = in_folders
  var catalog = photos.read_catalog(library.top, @register.known)
  outcome.problems += catalog.problems()
  if catalog.has_failed { outcome.has_failed = true }

  // Tags are saved before any ledger, so a crash can't lose a change by hand. The next run finds it
  // again, and has nothing left to edit.
  var decisions: Decisions = :put_off
  if saw_all {
    {
      decisions = :made(grant_requests(library, edit albums, edit catalog, in_folders, today))
    } catch e {
      outcome.add_failure(e)
    }
  }

  outcome.is_waiting = @register.is_waiting() or albums.any(album => not album.is_settled)
  @update_albums(library, edit albums, catalog, decisions, today, edit outcome)
  if decisions is :made(refused_moves) {
    left = moves.left_to_undo(albums, refused_moves)
    if left != refused_moves {
      left.save(library.top) catch e { outcome.add_failure(e) }
    }
  }

  moved_folders.forget_restored(library) catch e { outcome.add_failure(e) }
  clear_away(library, list, albums, edit @absences, edit outcome) catch e { outcome.add_failure(e) }
  @report(library, edit outcome)
  outcome
}

// Also returns false if an album couldn't be seen just now, since it may have half of a move.
fn Keeper.look_at_albums(
  edit self,
  library: Library,
  list: AlbumList,
  today: Date,
  edit outcome: Outcome,
) -> (List<Album>, Bool) {
  claim every album in result.0 { has_waited(album) }

  // The Settler is shown what the latest look found, and is told when that look ended.
  claim before Settler.has_settled(_, album, contents, _, ended) {
    last album_folders.look(_, name) returned seen
      and name == album
      and identical(seen, contents)
      and last Clock.monotonic returned now
      and now == ended
  }

  var names = Set.of(list.albums.keys()), saw_all = true
  names.extend(library.album_folder_names()) catch e {
    outcome.add_failure(e)
    if may_pass(e) { saw_all = false }
  }

  @filled.retain_all(names)

  var albums = List<Album>()
  for name in names {
    started = Clock.monotonic()
    seen = album_folders.look(library, name) catch e {
      outcome.add_failure(e)
      if may_pass(e) { saw_all = false }
      continue
    }

    ended = Clock.monotonic()
    standing = standings.of(name, seen, list, edit @absences, today, ended) else {
      if list.has_failed { saw_all = false }  // It may be a listed album that has no ledger.
      if not seen.is_empty() {
        outcome.problems.push(
          "{layout.album_folder(name)}: it isn't an album, so it isn't kept up to date"
        )
      }

      continue
    }

    var album = Album(name, standing, seen)
    is_new = album.seen.is_folder_missing() and not @filled.has(name)
    needs_no_wait = (is_new or album.is_undisturbed) and album.hand_changes.is_empty()

    // The Settler isn't shown this look, so it mustn't count across it from an earlier one.
    if needs_no_wait { @settler.forget(name) }
    is_still = needs_no_wait or @settler.has_settled(name, album.seen, started, ended)
    album.is_settled = is_still and album.standing is not :absent
    albums.push(album)
  }

  (albums, saw_all)
}

fn Keeper.update_albums(
  edit self,
  library: Library,
  edit albums: List<Album>,
  catalog: Catalog,
  decisions: Decisions,
  today: Date,
  edit outcome: Outcome,
) {
  undecided = changed_photos(albums, album => not album.is_settled or decisions is :put_off)
  for edit album in albums {
    if not album.is_settled or album.standing is :paused { continue }
    if decisions is :put_off and album.may_have_half_a_move() { continue }

    (name, was_filled) = (album.name, @filled.has(album.name))
    if update(library, album, was_filled, catalog, undecided, @in_folders, today, edit outcome) {
      if album.standing is :finished { @filled.swap_remove(name) } else { @filled.add(name) }
      @settler.forget(name)
      album.is_updated = true
    }
  }
}

// A problem is logged once, for as long as it lasts.
fn Keeper.report(edit self, library: Library, edit outcome: Outcome) {
  library.publish_problems(outcome.problems) catch e { outcome.add_failure(e) }
  for problem in outcome.problems {
    if not @logged.has(problem) { log(problem) }
  }

  @logged = Set.of(outcome.problems)
}
