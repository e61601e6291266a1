// Brings a library's albums into step, a pass at a time. Each pass looks at everything afresh.
import io
import time { Date }
import ./absences { Absences }
import ./album_folders
import ./album_list { AlbumList }
import ./albums { Album, changed_photos, retired }
import ./clearances { Register }
import ./clearing { Remnant }
import ./definitions { Definition }
import ./granting { grant_requests }
import ./layout
import ./ledgers { Contents, HandChange, Nested }
import ./library { Library, may_pass }
import ./moved_folders
import ./moves {
  forget_undone, hold_back_related, links_in_folders, lost_from_folders, missing_from_unsettled,
  trace_strays,
}
import ./notes
import ./outcomes { Outcome, log }
import ./photos { Catalog }
import ./plans { Plan }
import ./retagging
import ./settling { Settler }
import ./undoing { Undoing }

pub type Keeper {
  settler: Settler,
  register: Register,
  absences: Absences,
  filled: Set<Text> = Set(),  // the albums that this run has had in step
  logged: Set<Text> = Set(),  // the problems that have been logged, and that haven't gone since
  in_folders: Nested = Nested {},  // the links that the last pass found in albums' folders
}

pub fn Keeper.new(settling_time: Duration) -> Keeper {
  Keeper {
    settler: Settler.new(settling_time),
    register: Register.new(settling_time),
    absences: Absences.new(settling_time),
  }
}

// In this pass, the Settler has said that the album has had these contents for long enough.
spec fn was_still(name: Text, seen: Contents) -> Bool {
  any Settler.has_settled(_, album, contents, _, _) returned true {
    album == name and identical(contents, seen)
  }
}

spec fn has_waited(album: Album) -> Bool {
  not album.is_settled or album.hand_changes.is_empty() or was_still(album.name, album.seen)
}

pub fn Keeper.pass(edit self, library: Library, today: Date) -> Outcome {
  // A tag edit is only ever asked for by changes by hand, in albums that have since been still.
  claim before retagging.grant(_, _, photo, asked, _) {
    every request in asked {
      any Settler.has_settled(_, album, seen, _, _) returned true {
        album == request.album
          and seen.asks_for(HandChange { photo, act: request.act }, request.definition.text)
      }
    }
  }

  // Putting a link where its photo already is changes no tag by itself.
  claim before retagging.grant(_, _, _, asked, _) {
    any request in asked { request.act is not :repeated }
  }

  // Nor does overwriting a link, unless its photo has been put in an album.
  claim before retagging.grant(_, _, _, asked, _) {
    (every request in asked { request.act is not :overwritten })
      or any request in asked { request.act.is_added }
  }

  // No removal changes a photo's tags while its link may be in a folder that has been set aside.
  claim before retagging.grant(_, _, photo, asked, _) {
    (every request in asked { request.act.is_added })
      or (last moved_folders.links returned links and not links.may_have(photo))
  }

  // Each edit goes by the clearances that are known once the list has been read.
  claim before retagging.grant(_, catalog, _, _, _) {
    last Library.read_album_list returned list
      and catalog.clearances.keys.has_all(list.clearances)
      and (list.mistakes.is_empty() or catalog.clearances.keys.has_all((old @register).known.keys))
  }

  // The next pass starts from those.
  claim last photos.read_catalog returned read and identical(read.clearances, @register.known)

  // Updating an album forgets its changes by hand, so that waits until they've been decided.
  claim before Keeper.update(_, _, album, _, _, _, day, _) {
    day == today
      and album.is_settled
      and (album.hand_changes.is_empty() or grant_requests returned _)
  }

  // Nothing is cleared away unless the list that was just read is sound, and is without its album.
  claim before clearing.release_folder(_, album, _) {
    last Library.read_album_list returned list
      and list.mistakes.is_empty()
      and not list.albums.has(album)
  }

  claim before clearing.clear(_, leftover, _, _) {
    last Library.read_album_list returned list
      and list.mistakes.is_empty()
      and (leftover.part is :leaving or not list.albums.has(leftover.album))
  }

  @absences.start_pass(Clock.monotonic())
  list = library.read_album_list(today)
  var outcome = Outcome { problems: list.mistakes, has_failed: list.has_failed }
  @register.update(library.top, list) catch e { outcome.add_failure(e) }
  (found, saw_all_albums) = @look_at_albums(library, list, today, edit outcome)
  var albums = found, saw_all = saw_all_albums
  set_aside = moved_folders.links(library) catch e {
    outcome.add_failure(e)
    saw_all = false
    Nested {}
  }

  trace_strays(edit albums)
  in_folders = links_in_folders(albums, set_aside)
  unsure = lost_from_folders(albums, @in_folders, in_folders).union(missing_from_unsettled(albums))
  hold_back_related(edit albums, unsure)
  @in_folders = in_folders
  var catalog = photos.read_catalog(library.top, @register.known)
  outcome.problems += catalog.problems()
  if catalog.has_failed { outcome.has_failed = true }

  // Tags are saved before any ledger, so a crash can't lose a change by hand. The next run finds it
  // again, and has nothing left to edit.
  var refused: Undoing? = none
  if saw_all {
    refused = grant_requests(library, edit albums, edit catalog, in_folders, today) catch e {
      outcome.add_failure(e)
      none
    }
  }

  outcome.is_waiting = @register.is_waiting() or albums.any(album => not album.is_settled)
  undecided = changed_photos(albums, album => not album.is_settled or refused is none)
  for edit album in albums {
    is_decided = refused is not none or not album.may_have_half_a_move()

    // One that had begun to go stays as it is while the list has a mistake.
    is_paused = album.definition == retired and not list.mistakes.is_empty()
    if album.is_settled and is_decided and not is_paused {
      album.is_updated =
        @update(library, album, catalog, undecided, in_folders, today, edit outcome)
    }
  }

  if refused is some(moves) {
    forget_undone(library, moves, albums) catch e { outcome.add_failure(e) }
  }

  moved_folders.forget_restored(library) catch e { outcome.add_failure(e) }
  @clear_away(library, list, albums, edit outcome) catch e { outcome.add_failure(e) }
  library.publish_problems(outcome.problems) catch e { outcome.add_failure(e) }
  for problem in outcome.problems {
    if not @logged.has(problem) { log(problem) }
  }

  @logged = Set.of(outcome.problems)
  outcome
}

// Also returns false if an album couldn't be seen just now, since it may have half of a move.
fn Keeper.look_at_albums(
  edit self,
  library: Library,
  list: AlbumList,
  today: Date,
  edit outcome: Outcome,
) -> (List<Album>, Bool) {
  claim every album in result.0 { has_waited(album) }

  // The Settler is shown what the latest look found, and is told when that look ended.
  claim before Settler.has_settled(_, album, contents, _, ended) {
    last album_folders.look(_, name) returned seen
      and name == album
      and identical(seen, contents)
      and last Clock.monotonic returned now
      and now == ended
  }

  var names = Set.of(list.albums.keys()), saw_all = true
  names.extend(library.album_folder_names()) catch e {
    outcome.add_failure(e)
    if may_pass(e) { saw_all = false }
  }

  @filled.retain_all(names)

  var albums = List<Album>()
  for name in names {
    started = Clock.monotonic()
    seen = album_folders.look(library, name) catch e {
      outcome.add_failure(e)
      if may_pass(e) { saw_all = false }
      continue
    }

    definition = definition_of(name, list, seen, today) else {
      if list.has_failed { saw_all = false }  // It may be a listed album that has no ledger.
      if not seen.entries.is_empty() {
        outcome.problems.push(
          "{layout.album_folder(name)}: it isn't an album, so it isn't kept up to date"
        )
      }

      continue
    }

    var album = Album(name, definition, seen)
    is_new = album.seen.folder is none and not @filled.has(name)
    needs_no_wait = (is_new or album.is_undisturbed) and album.hand_changes.is_empty()

    // The Settler isn't shown this look, so it mustn't count across it from an earlier one.
    if needs_no_wait { @settler.forget(name) }
    ended = Clock.monotonic()
    is_still = needs_no_wait or @settler.has_settled(name, album.seen, started, ended)
    may_return = album.definition == retired
      and list.mistakes.is_empty()
      and not @absences.is_finished(name, list, ended)
    album.is_settled = is_still and not may_return
    albums.push(album)
  }

  (albums, saw_all)
}

// Returns none for a folder that isn't the watcher's. While the list has a mistake, an album that
// seems to be missing from it keeps its last definition, so that its photos still expire.
fn definition_of(name: Str, list: AlbumList, seen: Contents, today: Date) -> Definition? {
  if list.albums.get(name) is some(definition) { return definition }
  last = try seen.last_definition
  if list.mistakes.is_empty() or last == retired.text { return retired }
  definitions.parse_saved(last, today) catch _ { return none }
}

// Returns whether the album is now in step. The `undecided` photos have changes by hand that may
// yet alter their tags.
fn Keeper.update(
  edit self,
  library: Library,
  album: Album,
  catalog: Catalog,
  undecided: Set<Text>,
  in_folders: Nested,
  today: Date,
  edit outcome: Outcome,
) -> Bool {
  // What's carried out is a plan for this album, with just the photos that belong in it today.
  claim before album_folders.carry_out(_, name, definition, seen, plan) {
    name == album.name
      and definition == album.definition.text
      and identical(seen, album.seen)
      and plan.is_well_named(seen.entries, seen.earlier_names())
      and every photo: Text {
        if catalog.belongs(photo, album.definition.rule, today) {
          plan.links_to(photo)
            or plans.may_wait(photo, seen.earlier_names(), undecided)
            or was_found_missing(photo)
        } else {
          not plan.links_to(photo)
        }
      }
  }

  claim if result {
    album_folders.carry_out returned _ and Settler.forget(_, album.name) called
  }

  // Its note is only worded as done once the whole plan has been carried out.
  claim before notes.add(_, _, _, stage, _) {
    stage is :planned or album_folders.carry_out returned _
  }

  Album { name, definition, seen, .. } = album
  var plan = plan_for(library, seen, catalog.members(definition.rule, today), undecided) catch e {
    outcome.add_failure(e)
    return false
  }

  plan.take_out_hidden(
    seen.hidden_links.filter(link => seen.is_new(link) and album.strays.has(link.item))
  )
  var reasons = notes.for_plan(name, definition.text, seen, plan, in_folders, album.refusals)
  if seen.folder is none and @filled.has(name) { reasons.push(notes.deleted) }

  // The note comes first, so that no failure leaves an album restored with no explanation. But one
  // that can never be written mustn't keep an expired photo in the album, and then the log has to
  // do.
  for reason in reasons { log("{name}: {reason.planned.replace("\n ", "")}") }
  var has_note = definition != retired  // A finished album's would only be cleared away.
  if has_note {
    notes.add(library, name, reasons, :planned, today) catch e {
      outcome.add_failure(e)
      if e.reason is not :denied | :is_folder | :link | :not_file { return false }
      has_note = false
    }
  }

  album_folders.carry_out(library, name, definition.text, seen, plan) catch e {
    outcome.add_failure(e)
    return false
  }

  if has_note {
    notes.add(library, name, reasons, :done, today) catch e { outcome.add_failure(e) }
  }

  if not plan.is_empty() {
    log("{name}: {plan.made.size} in, {plan.taken_out.size} out")
  }

  if definition == retired { @filled.swap_remove(name) } else { @filled.add(name) }
  @settler.forget(name)
  true
}

// Clears away what finished albums have left, whether in this pass or long ago.
fn Keeper.clear_away(
  edit self,
  library: Library,
  list: AlbumList,
  albums: [Album],
  edit outcome: Outcome,
) {
  if not list.mistakes.is_empty() { return }
  var left = List<Remnant>(), busy = Set<Text>(), setting_aside = Set<Text>()
  for album in albums {
    if not @absences.is_finished(album.name, list, Clock.monotonic()) { continue }
    if not album.is_settled {
      busy.add(album.name)
    } else if album.is_updated {
      clearing.release_folder(library.top, album.name, edit left)
    } else {
      left.push(Remnant { path: layout.album_folder(album.name), reason: :not_emptied })
      if album.seen.entries.any(entry => entry.item is :folder | :not_a_link) {
        setting_aside.add(album.name)
      }
    }
  }

  for leftover in clearing.leftovers(library.top) {
    // That's already on its way out, even if its album has come back since a crash.
    if leftover.part is :leaving {
      _ = clearing.clear(library.top, leftover, false, edit left)
      continue
    }

    if leftover.is_listed(library.top, list) { continue }
    name = leftover.album
    if not @absences.is_finished(name, list, Clock.monotonic()) or busy.has(name) {
      outcome.is_waiting = true
      continue
    }

    if clearing.clear(library.top, leftover, setting_aside.has(name), edit left) {
      log("cleared away {leftover.path()}")
    }
  }

  for remnant in Set.of(left) { outcome.add_remnant(remnant) }
}

spec fn was_found_missing(photo: Text) -> Bool {
  any io.Folder.exists(_, path) returned false { path == "photos/{photo}" }
}

// A photo that's moved while the catalog is being read may be in it twice, so before a link is
// numbered, this checks that the photos with its file name are all still there.
fn plan_for(library: Library, seen: Contents, members: Set<Text>, undecided: Set<Text>) -> Plan {
  claim if succeeds {
    result.fits(seen.entries) and result.is_well_named(seen.entries, seen.earlier_names())
  }

  claim if succeeds {
    every photo: Text { members.has(photo) or not result.links_to(photo) }
  }

  claim if succeeds {
    every photo in members {
      result.links_to(photo)
        or plans.may_wait(photo, seen.earlier_names(), undecided)
        or was_found_missing(photo)
    }
  }

  earlier = seen.earlier_names()
  plan = plans.make_for_now(seen.entries, members, earlier, undecided)
  contested = Set.of(plan.numbered_photos().map(photo => Text(layout.file_name(photo))))
  if contested.is_empty() { return plan }

  var gone = Set<Text>()
  for photo in members {
    invariant every other in gone { was_found_missing(other) }

    if not contested.has(layout.file_name(photo)) { continue }
    if not library.top.exists("{layout.photos}/{photo}") { gone.add(photo) }
  }

  if gone.is_empty() { return plan }
  plans.make_for_now(seen.entries, members.difference(gone), earlier, undecided)
}
