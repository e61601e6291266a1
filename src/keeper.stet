// Brings a library's albums into step, a pass at a time. Each pass looks at everything afresh.
import io
import system
import time { Date }
import ./absences { Absences }
import ./album_folders
import ./album_list { AlbumList }
import ./clearances { Register }
import ./clearing { Remnant }
import ./definitions { Definition }
import ./layout
import ./ledgers { Contents, HandChange, Nested }
import ./library { Library, may_pass }
import ./moved_folders
import ./notes { Note }
import ./photos { Catalog }
import ./plans { Item, Plan }
import ./requests { Refusal, Request }
import ./retagging
import ./settling { Settler }
import ./undoing { Undoing }

pub type Keeper {
  settler: Settler,
  register: Register,
  absences: Absences,
  filled: Set<Text> = Set(),  // the albums that this run has had in step
  logged: Set<Text> = Set(),  // the problems that have been logged, and that haven't gone since
  in_folders: Nested = Nested {},  // the links that the last pass found in albums' folders
}

pub fn Keeper.new(settling_time: Duration) -> Keeper {
  Keeper {
    settler: Settler.new(settling_time),
    register: Register.new(settling_time),
    absences: Absences.new(settling_time),
  }
}

pub data Outcome {
  is_waiting: Bool = false,     // some album, or a change to albums.txt, has yet to settle
  problems: List<Text> = [],    // what needs a person's attention
  has_failed: Bool = false,     // the system refused something, which may be worth trying again
  in_the_way: List<Text> = [],  // the real files that keep a finished album from going
}

fn Outcome.add_failure(edit self, failure: io.Error) {
  @problems.push(failure.unquoted())
  @has_failed = true
}

fn Outcome.add_remnant(edit self, remnant: Remnant) {
  @problems.push(remnant.problem())
  if remnant.reason is :failed(_) { @has_failed = true }
  if remnant.reason is :real_file { @in_the_way.push(remnant.path) }
}

// Stands for the definition of an album that's no longer listed.
const retired = Definition { text: "", rule: :constant(false), spellings: Map() }

// An album as one pass finds it.
type Album {
  name: Text,
  definition: Definition,
  seen: Contents,
  hand_changes: List<HandChange>,
  doubted_additions: Set<Text>,
  missing: Set<Text>,  // the photos whose links have left it, even if that asks for nothing
  is_settled: Bool,
  strays: Map<Item, Text> = Map(),    // the photo that each of its stray links was meant for
  refusals: Map<Text, Note> = Map(),  // why each of these photos' hand changes has to be undone
  is_updated: Bool = false,
}
  claim every change: HandChange {
    @hand_changes.has(change) == @seen.asks_for(change, @definition.text)
  }

fn Album.may_have_half_a_move(self) -> Bool {
  not (@hand_changes.is_empty() and @doubted_additions.is_empty() and @seen.strays().is_empty())
}

// In this pass, the Settler has said that the album has had these contents for long enough.
spec fn was_still(name: Text, seen: Contents) -> Bool {
  any Settler.has_settled(_, album, contents, _, _) returned true {
    album == name and identical(contents, seen)
  }
}

spec fn Album.has_waited(self) -> Bool {
  not @is_settled or @hand_changes.is_empty() or was_still(@name, @seen)
}

// The request is one of this album's changes by hand.
spec fn Album.makes(self, request: Request, photo: Text) -> Bool {
  request.album == @name
    and identical(request.definition, Frozen.of(@definition))
    and @hand_changes.has(HandChange { photo, act: request.act })
}

spec fn Album.has_asked(self, asked: [Request], change: HandChange) -> Bool {
  any request in asked { @makes(request, change.photo) and request.act == change.act }
}

pub fn Keeper.pass(edit self, library: Library, today: Date) -> Outcome {
  // A tag edit is only ever asked for by changes by hand, in albums that have since been still.
  claim before retagging.grant(_, _, photo, asked, _) {
    every request in asked {
      any Settler.has_settled(_, album, seen, _, _) returned true {
        album == request.album
          and seen.asks_for(HandChange { photo, act: request.act }, request.definition.text)
      }
    }
  }

  // Putting a link where its photo already is changes no tag by itself.
  claim before retagging.grant(_, _, _, asked, _) {
    any request in asked { request.act is not :repeated }
  }

  // Nor does overwriting a link, unless its photo has been put in an album.
  claim before retagging.grant(_, _, _, asked, _) {
    (every request in asked { request.act is not :overwritten })
      or any request in asked { request.act.is_added }
  }

  // No removal changes a photo's tags while its link may be in a folder that has been set aside.
  claim before retagging.grant(_, _, photo, asked, _) {
    (every request in asked { request.act.is_added })
      or (last moved_folders.links returned links and not links.may_have(photo))
  }

  // Each edit goes by the clearances that are known once the list has been read.
  claim before retagging.grant(_, catalog, _, _, _) {
    last Library.read_album_list returned list
      and catalog.clearances.keys.has_all(list.clearances)
      and (list.mistakes.is_empty() or catalog.clearances.keys.has_all((old @register).known.keys))
  }

  // The next pass starts from those.
  claim last photos.read_catalog returned read and identical(read.clearances, @register.known)

  // Updating an album forgets its changes by hand, so that waits until they've been decided.
  claim before Keeper.update(_, _, album, _, _, _, day, _) {
    day == today
      and album.is_settled
      and (album.hand_changes.is_empty() or grant_requests returned _)
  }

  // Nothing is cleared away unless the list that was just read is sound, and is without its album.
  claim before clearing.release_folder(_, album, _) {
    last Library.read_album_list returned list
      and list.mistakes.is_empty()
      and not list.albums.has(album)
  }

  claim before clearing.clear(_, leftover, _, _) {
    last Library.read_album_list returned list
      and list.mistakes.is_empty()
      and (leftover.part is :leaving or not list.albums.has(leftover.album))
  }

  @absences.start_pass(Clock.monotonic())
  list = library.read_album_list(today)
  var outcome = Outcome { problems: list.mistakes, has_failed: list.has_failed }
  @register.update(library.top, list) catch e { outcome.add_failure(e) }
  (found, saw_all_albums) = @look_at_albums(library, list, today, edit outcome)
  var albums = found, saw_all = saw_all_albums
  set_aside = moved_folders.links(library) catch e {
    outcome.add_failure(e)
    saw_all = false
    Nested {}
  }

  trace_strays(edit albums)
  in_folders = links_in_folders(albums, set_aside)
  unsure = lost_from_folders(albums, @in_folders, in_folders).union(missing_from_unsettled(albums))
  hold_back_related(edit albums, unsure)
  @in_folders = in_folders
  var catalog = photos.read_catalog(library.top, @register.known)
  outcome.problems += catalog.problems()
  if catalog.has_failed { outcome.has_failed = true }

  // Tags are saved before any ledger, so a crash can't lose a change by hand. The next run finds it
  // again, and has nothing left to edit.
  var refused: Undoing? = none
  if saw_all {
    refused = grant_requests(library, edit albums, edit catalog, in_folders, today) catch e {
      outcome.add_failure(e)
      none
    }
  }

  outcome.is_waiting = @register.is_waiting() or albums.any(album => not album.is_settled)
  undecided = changed_photos(albums, album => not album.is_settled or refused is none)
  for edit album in albums {
    is_decided = refused is not none or not album.may_have_half_a_move()

    // One that had begun to go stays as it is while the list has a mistake.
    is_paused = album.definition == retired and not list.mistakes.is_empty()
    if album.is_settled and is_decided and not is_paused {
      album.is_updated =
        @update(library, album, catalog, undecided, in_folders, today, edit outcome)
    }
  }

  if refused is some(moves) {
    forget_undone(library, moves, albums) catch e { outcome.add_failure(e) }
  }

  moved_folders.forget_restored(library) catch e { outcome.add_failure(e) }
  @clear_away(library, list, albums, edit outcome) catch e { outcome.add_failure(e) }
  library.publish_problems(outcome.problems) catch e { outcome.add_failure(e) }
  for problem in outcome.problems {
    if not @logged.has(problem) { log(problem) }
  }

  @logged = Set.of(outcome.problems)
  outcome
}

// Also returns false if an album couldn't be seen just now, since it may have half of a move.
fn Keeper.look_at_albums(
  edit self,
  library: Library,
  list: AlbumList,
  today: Date,
  edit outcome: Outcome,
) -> (List<Album>, Bool) {
  claim every album in result.0 { album.has_waited() }

  // The Settler is shown what the latest look found, and is told when that look ended.
  claim before Settler.has_settled(_, album, contents, _, ended) {
    last album_folders.look(_, name) returned seen
      and name == album
      and identical(seen, contents)
      and last Clock.monotonic returned now
      and now == ended
  }

  var names = Set.of(list.albums.keys()), saw_all = true
  names.extend(library.album_folder_names()) catch e {
    outcome.add_failure(e)
    if may_pass(e) { saw_all = false }
  }

  @filled.retain_all(names)

  var albums = List<Album>()
  for name in names {
    started = Clock.monotonic()
    seen = album_folders.look(library, name) catch e {
      outcome.add_failure(e)
      if may_pass(e) { saw_all = false }
      continue
    }

    definition = definition_of(name, list, seen, today) else {
      if list.has_failed { saw_all = false }  // It may be a listed album that has no ledger.
      if not seen.entries.is_empty() {
        outcome.problems.push(
          "{layout.album_folder(name)}: it isn't an album, so it isn't kept up to date"
        )
      }

      continue
    }

    is_new = seen.folder is none and not @filled.has(name)
    hand_changes = seen.hand_changes(definition.text)
    needs_no_wait = (is_new or seen.is_undisturbed()) and hand_changes.is_empty()

    // The Settler isn't shown this look, so it mustn't count across it from an earlier one.
    if needs_no_wait { @settler.forget(name) }
    ended = Clock.monotonic()
    is_still = needs_no_wait or @settler.has_settled(name, seen, started, ended)
    may_return = definition == retired
      and list.mistakes.is_empty()
      and not @absences.is_finished(name, list, ended)
    is_settled = is_still and not may_return
    doubted_additions = seen.doubted_additions(definition.text)
    missing = if needs_no_wait { Set<Text>() } else { Set.of(seen.missing_photos()) }
    albums.push(Album {
      name,
      definition,
      seen,
      hand_changes,
      doubted_additions,
      missing,
      is_settled,
    })
  }

  (albums, saw_all)
}

// Returns none for a folder that isn't the watcher's. While the list has a mistake, an album that
// seems to be missing from it keeps its last definition, so that its photos still expire.
fn definition_of(name: Str, list: AlbumList, seen: Contents, today: Date) -> Definition? {
  if list.albums.get(name) is some(definition) { return definition }
  last = try seen.last_definition
  if list.mistakes.is_empty() or last == retired.text { return retired }
  definitions.parse_saved(last, today) catch _ { return none }
}

// A link to another album's link leads nowhere once that has gone, but its ledger knows the photo.
fn trace_strays(edit albums: List<Album>) {
  if albums.all(album => album.seen.strays().is_empty()) { return }
  var photo_at = Map<(Text, Text), Text>()
  for album in albums {
    for photo, name in album.seen.earlier_names() { photo_at[(album.name, name)] = photo }
  }

  for edit album in albums {
    for item in album.seen.strays() {
      if item is :hidden_link(photo) { album.strays[item] = photo }
      if item is :stray_link(target)
          and album_folders.album_link_at(target, album.name) is some(link)
          and photo_at.get(link) is some(photo) {
        album.strays[item] = photo
      }
    }
  }
}

spec fn has_nested_links_of(links: Nested, albums: [Album]) -> Bool {
  every album in albums {
    every photo: Text {
      links.may_have(photo) or not album.seen.nested.may_have(photo)
    }
  }
}

fn links_in_folders(albums: [Album], set_aside: Nested) -> Nested {
  claim has_nested_links_of(result, albums)
  claim every photo: Text { result.may_have(photo) or not set_aside.may_have(photo) }

  var links = set_aside
  for album in albums { links.add_all(album.seen.nested) }
  links
}

// The changed photos whose links were in folders, and now seem not to be. A look can miss a folder
// that's being moved, so it takes another pass to be sure.
fn lost_from_folders(albums: [Album], before: Nested, now: Nested) -> Set<Text> {
  changed_photos(albums, _ => true)
    .filter(photo => before.may_have(photo) and not now.may_have(photo))
}

// An album that's in doubt has no changes by hand, but the doubt may pass before it settles.
fn missing_from_unsettled(albums: [Album]) -> Set<Text> {
  var missing = Set<Text>()
  for album in albums {
    if not album.is_settled { missing.add_all(album.missing) }
  }

  missing
}

// They're the same albums, except that some are no longer settled.
spec fn are_held_back(before: [Album], after: [Album]) -> Bool {
  after.size == before.size and every at in 0..after.size {
    identical(after[at], before[at])
      or identical(after[at], Album { ..before[at], is_settled: false })
  }
}

// No photo has changes by hand both in an album that's settled and in one that isn't.
spec fn splits_no_move(albums: [Album]) -> Bool {
  every album in albums {
    every other in albums {
      album.is_settled == other.is_settled
        or every change in album.hand_changes { not other.has_changed(change.photo) }
    }
  }
}

spec fn Album.has_changed(self, photo: Text) -> Bool {
  any change in @hand_changes { change.photo == photo }
}

// The two halves of a move have to be decided together, so an album waits for any other in which
// the same photo has been added or removed. It also waits if it has changed an `unsure` photo.
fn hold_back_related(edit albums: List<Album>, unsure: Set<Text>) {
  claim are_held_back(old albums, albums)
  claim splits_no_move(albums)

  loop {
    held = changed_photos(albums, album => not album.is_settled).union(unsure)
    at = albums.find_where(album => {
      album.is_settled and album.hand_changes.any(change => held.has(change.photo))
    }) else return

    albums[at].is_settled = false
  }
}

// The photos that have been added or removed by hand in some of the albums.
fn changed_photos(albums: [Album], includes: fn(Album) -> Bool) -> Set<Text> {
  claim every album in albums {
    not includes(album) or every change in album.hand_changes { result.has(change.photo) }
  }

  var changed = Set<Text>()
  for album in albums {
    if includes(album) {
      changed.extend(album.hand_changes.map(change => change.photo))
    }
  }

  changed
}

fn requests_by_photo(albums: [Album]) -> Map<Text, List<Request>> {
  claim every _, asked in result { not asked.is_empty() }
  claim every photo, asked in result {
    every request in asked {
      any album in albums { album.is_settled and album.makes(request, photo) }
    }
  }

  claim every album in albums {
    not album.is_settled or every change in album.hand_changes {
      result.get(change.photo) is some(asked) and album.has_asked(asked, change)
    }
  }

  var by_photo = Map<Text, List<Request>>()
  for album in albums {
    if not album.is_settled { continue }
    definition = Frozen.of(album.definition)
    for HandChange { photo, act } in album.hand_changes {
      by_photo.get_or_insert(photo, []).push(Request { album: album.name, definition, act })
    }
  }

  by_photo
}

// Edits the tags that can be edited, and gives the albums notes about the rest. Returns the refused
// moves, which it has saved.
fn grant_requests(
  library: Library,
  edit albums: List<Album>,
  edit catalog: Catalog,
  in_folders: Nested,
  today: Date,
) -> Undoing {
  proved require splits_no_move(albums)
  proved require has_nested_links_of(in_folders, albums)

  // A photo's changes are decided together, whichever albums they're in. Only an overwritten link
  // is left out, and only if the photo hasn't been put in any album.
  claim before retagging.grant(_, _, photo, asked, _) {
    every album in old albums {
      every change in album.hand_changes {
        change.photo != photo
          or album.has_asked(asked, change)
          or (change.act is :overwritten and every request in asked { not request.act.is_added })
      }
    }
  }

  claim before retagging.grant(_, _, photo, asked, _) {
    every request in asked {
      any album in old albums { album.is_settled and album.makes(request, photo) }
    }
  }

  // No removal changes a photo's tags while any album has a folder that may have its link.
  claim before retagging.grant(_, _, photo, asked, _) {
    (every request in asked { request.act.is_added })
      or (not in_folders.may_have(photo)
        and every album in old albums { not album.seen.nested.may_have(photo) })
  }

  claim before retagging.grant(_, current, _, _, _) {
    identical(current.clearances, (old catalog).clearances)
  }

  // If the record is damaged, any change by hand may be what's left of a refused move.
  earlier = undoing.load(library.top)
  half_undone = earlier?.photos else changed_photos(albums, _ => true)
  var moves = Undoing {
    photos: half_undone.union(moved_into_doubt(albums)).union(gone_astray(albums)),
  }

  by_photo = requests_by_photo(albums)

  // So by `splits_no_move`, none of these photos has a change in an album that's left out.
  prove every photo, _ in by_photo {
    any album in albums { album.is_settled and album.has_changed(photo) }
  }

  for photo, made in by_photo {
    asked = requests.that_count(made)
    if asked.is_empty() { continue }

    // Such a link is explained as it's put back, so only an addition along with it needs a refusal.
    is_in_folder = in_folders.may_have(photo) and asked.any(request => not request.act.is_added)
    if is_in_folder and not asked.any(request => request.act.is_added) { continue }

    changes = {
      if is_in_folder or moves.photos.has(photo) { fail Refusal.half_undone }
      retagging.grant(library, edit catalog, photo, asked, today)
    } catch refusal {
      if asked.size > 1 { moves.photos.add(photo) }
      note = notes.for_refusal(photo, asked, refusal)
      for edit album in albums {
        if asked.any(request => request.album == album.name) { album.refusals[photo] = note }
      }

      continue
    }

    if changes.is_empty() { continue }
    edit_made = notes.describe_changes(changes, requests.spellings(asked))
    log("{photo} was {notes.describe_requests(asked)}, so: {edit_made}")
  }

  for edit album in albums { album.undo_rest_of(moves) }
  if moves != earlier { moves.save(library.top) }
  moves
}

// The photos whose links may have been moved to an album that's in doubt. That half of the move
// asks for nothing, so the other half mustn't be granted alone.
fn moved_into_doubt(albums: [Album]) -> Set<Text> {
  var arrived = Set<Text>(), removed = Set<Text>()
  for album in albums {
    arrived.add_all(album.doubted_additions)
    for change in album.hand_changes {
      if not change.act.is_added { removed.add(change.photo) }
    }
  }

  removed.intersection(arrived)
}

// The photos whose links have left one album, and are strays in another. Until one of the two has
// settled, the link may yet be given a proper name.
fn gone_astray(albums: [Album]) -> Set<Text> {
  var astray = Set<Text>()
  for to in albums {
    if to.strays.is_empty() { continue }
    arrived = Set.of(to.strays.values())
    for from in albums {
      if from.name != to.name and (from.is_settled or to.is_settled) {
        astray.add_all(from.missing.intersection(arrived))
      }
    }
  }

  astray
}

// Sees to the parts of refused moves that made no request. Only their stray links are to go, and a
// link that has left needs a note even if its album is in doubt.
fn Album.undo_rest_of(edit self, moves: Undoing) {
  @strays.retain((_, photo) => moves.photos.has(photo))
  var unexplained = @missing.intersection(moves.photos)
  for change in @hand_changes { unexplained.swap_remove(change.photo) }
  for photo in unexplained {
    removal = Request { album: @name, definition: Frozen.of(@definition), act: :removed }
    @refusals[photo] = notes.for_refusal(photo, [removal], :half_undone)
  }
}

fn forget_undone(library: Library, moves: Undoing, albums: [Album]) {
  var pending = changed_photos(albums, album => not album.is_updated)
  for album in albums {
    if album.is_updated { continue }
    pending.extend(album.missing.keys() + album.doubted_additions.keys() + album.strays.values())
  }

  left = Undoing { photos: moves.photos.filter(photo => pending.has(photo)) }
  if left != moves { left.save(library.top) }
}

// Returns whether the album is now in step. The `undecided` photos have changes by hand that may
// yet alter their tags.
fn Keeper.update(
  edit self,
  library: Library,
  album: Album,
  catalog: Catalog,
  undecided: Set<Text>,
  in_folders: Nested,
  today: Date,
  edit outcome: Outcome,
) -> Bool {
  // What's carried out is a plan for this album, with just the photos that belong in it today.
  claim before album_folders.carry_out(_, name, definition, seen, plan) {
    name == album.name
      and definition == album.definition.text
      and identical(seen, album.seen)
      and plan.is_well_named(seen.entries, seen.earlier_names())
      and every photo: Text {
        if catalog.belongs(photo, album.definition.rule, today) {
          plan.links_to(photo)
            or plans.may_wait(photo, seen.earlier_names(), undecided)
            or was_found_missing(photo)
        } else {
          not plan.links_to(photo)
        }
      }
  }

  claim if result {
    album_folders.carry_out returned _ and Settler.forget(_, album.name) called
  }

  // Its note is only worded as done once the whole plan has been carried out.
  claim before notes.add(_, _, _, stage, _) {
    stage is :planned or album_folders.carry_out returned _
  }

  Album { name, definition, seen, .. } = album
  var plan = plan_for(library, seen, catalog.members(definition.rule, today), undecided) catch e {
    outcome.add_failure(e)
    return false
  }

  plan.take_out_hidden(
    seen.hidden_links.filter(link => seen.is_new(link) and album.strays.has(link.item))
  )
  var reasons = notes.for_plan(name, definition.text, seen, plan, in_folders, album.refusals)
  if seen.folder is none and @filled.has(name) { reasons.push(notes.deleted) }

  // The note comes first, so that no failure leaves an album restored with no explanation. But one
  // that can never be written mustn't keep an expired photo in the album, and then the log has to
  // do.
  for reason in reasons { log("{name}: {reason.planned.replace("\n ", "")}") }
  var has_note = definition != retired  // A finished album's would only be cleared away.
  if has_note {
    notes.add(library, name, reasons, :planned, today) catch e {
      outcome.add_failure(e)
      if e.reason is not :denied | :is_folder | :link | :not_file { return false }
      has_note = false
    }
  }

  album_folders.carry_out(library, name, definition.text, seen, plan) catch e {
    outcome.add_failure(e)
    return false
  }

  if has_note {
    notes.add(library, name, reasons, :done, today) catch e { outcome.add_failure(e) }
  }

  if not plan.is_empty() {
    log("{name}: {plan.made.size} in, {plan.taken_out.size} out")
  }

  if definition == retired { @filled.swap_remove(name) } else { @filled.add(name) }
  @settler.forget(name)
  true
}

// Clears away what finished albums have left, whether in this pass or long ago.
fn Keeper.clear_away(
  edit self,
  library: Library,
  list: AlbumList,
  albums: [Album],
  edit outcome: Outcome,
) {
  if not list.mistakes.is_empty() { return }
  var left = List<Remnant>(), busy = Set<Text>(), setting_aside = Set<Text>()
  for album in albums {
    if not @absences.is_finished(album.name, list, Clock.monotonic()) { continue }
    if not album.is_settled {
      busy.add(album.name)
    } else if album.is_updated {
      clearing.release_folder(library.top, album.name, edit left)
    } else {
      left.push(Remnant { path: layout.album_folder(album.name), reason: :not_emptied })
      if album.seen.entries.any(entry => entry.item is :folder | :not_a_link) {
        setting_aside.add(album.name)
      }
    }
  }

  for leftover in clearing.leftovers(library.top) {
    // That's already on its way out, even if its album has come back since a crash.
    if leftover.part is :leaving {
      _ = clearing.clear(library.top, leftover, false, edit left)
      continue
    }

    if leftover.is_listed(library.top, list) { continue }
    name = leftover.album
    if not @absences.is_finished(name, list, Clock.monotonic()) or busy.has(name) {
      outcome.is_waiting = true
      continue
    }

    if clearing.clear(library.top, leftover, setting_aside.has(name), edit left) {
      log("cleared away {leftover.path()}")
    }
  }

  for remnant in Set.of(left) { outcome.add_remnant(remnant) }
}

spec fn was_found_missing(photo: Text) -> Bool {
  any io.Folder.exists(_, path) returned false { path == "photos/{photo}" }
}

// A photo that's moved while the catalog is being read may be in it twice, so before a link is
// numbered, this checks that the photos with its file name are all still there.
fn plan_for(library: Library, seen: Contents, members: Set<Text>, undecided: Set<Text>) -> Plan {
  claim if succeeds {
    result.fits(seen.entries) and result.is_well_named(seen.entries, seen.earlier_names())
  }

  claim if succeeds {
    every photo: Text { members.has(photo) or not result.links_to(photo) }
  }

  claim if succeeds {
    every photo in members {
      result.links_to(photo)
        or plans.may_wait(photo, seen.earlier_names(), undecided)
        or was_found_missing(photo)
    }
  }

  earlier = seen.earlier_names()
  plan = plans.make_for_now(seen.entries, members, earlier, undecided)
  contested = Set.of(plan.numbered_photos().map(photo => Text(layout.file_name(photo))))
  if contested.is_empty() { return plan }

  var gone = Set<Text>()
  for photo in members {
    invariant every other in gone { was_found_missing(other) }

    if not contested.has(layout.file_name(photo)) { continue }
    if not library.top.exists("{layout.photos}/{photo}") { gone.add(photo) }
  }

  if gone.is_empty() { return plan }
  plans.make_for_now(seen.entries, members.difference(gone), earlier, undecided)
}

fn log(message: Str) { Log.line("{system.unquoted_line(message)}") }
