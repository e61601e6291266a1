// Each album's folder has a ledger of the links that the watcher left there. The system doesn't say
// who changed a folder, so a change by hand is whatever differs from the ledger.
//
// The ledger is inside the folder so that deleting the album deletes it too, and with no ledger
// there's nothing to differ from.
import json { Json }
import ./plans { Entry, HiddenLink, Item, LinkId, Links, Plan, has_link }

// Tells an album's stamp file from a copy, and from the one before it. So an album gets a new id
// whenever it's updated, as ledger_files.stet explains.
pub data StampId {
  folder_inode: Int,
  changed_at: Int?,  // in nanoseconds, or none if the stamp is missing
}

pub StampId is Json {
  folder_inode as "inode"
  changed_at as "created"
}

pub data Ledger {
  // A ledger only counts beside the stamp that it was written for, and not in a copy.
  album: Text,
  stamp: StampId,
  definition: Text,
  links: Links,
  changing: Set<Text>,       // the photos whose links the watcher had begun to change
  restoring: Links = Map(),  // the names that some of those are to get back

  // The links that the watcher made while someone was removing others. Whoever was removing them
  // all may never have seen these.
  made_meanwhile: Set<Text> = Set(),

  ids: Set<LinkId> = Set(),  // of the links that the watcher left there
}

pub Ledger is Json {
  is_saved = true
  stamp as "folder"
}

// Whether this very link was there, under any name.
pub fn Ledger.knows(self, entry: Entry) -> Bool { entry.id is some(id) and @ids.has(id) }

// What one look at an album found.
pub data Contents {
  stamp: StampId? = none,  // none if the album's folder is missing
  ledger: Ledger? = none,
  needs_saving: Bool = false,  // saving the ledger was cut short, or an earlier version did it

  // Even a ledger that doesn't count shows that the folder is this album's, and how it was defined.
  last_definition: Text? = none,

  entries: List<Entry> = [],            // all that's visible at its top
  hidden_links: List<HiddenLink> = [],  // the only hidden things that matter there
  nested: Nested = Nested {},           // the links in its folders that lead to photos
  nested_strays: List<Item> = [],       // and those that don't

  // How many things a disturbed album has at any depth, hidden or not, so that it doesn't settle
  // while any part of it is being filled or emptied.
  count: Int = 0,
}

pub fn Contents.is_folder_missing(self) -> Bool { @stamp is none }

// The names that the album's links had, before any changes by hand or unfinished ones.
pub fn Contents.earlier_names(self) -> Links {
  claim if @ledger is some(ledger) {
    every photo: Text {
      result.get(photo) == (ledger.restoring.get(photo) else ledger.links.get(photo))
    }
  } else {
    result.is_empty()
  }

  ledger = @ledger else return Links()
  var names = ledger.links
  for photo, name in ledger.restoring { names[photo] = name }
  names
}

// The photos that have links in folders inside an album, at any depth.
pub data Nested {
  photos: Set<Text> = Set(),
  is_partial: Bool = false,  // some folder can't be read, so any link may be in there
}

pub fn Nested.may_have(self, photo: Str) -> Bool { @is_partial or @photos.has(photo) }

pub fn Nested.add_all(edit self, other: Nested) {
  claim every photo: Text {
    @may_have(photo) == ((old self).may_have(photo) or other.may_have(photo))
  }

  @photos.add_all(other.photos)
  if other.is_partial { @is_partial = true }
}

// What someone has done with a photo's link, and whether that's to have the photo in the album.
pub table Act | is_added: Bool {
  added       | true
  repeated    | true  // put over the link that the album had, or beside it
  removed     | false
  overwritten | false  // it has gone, and something else has its name
}

pub data HandChange { photo: Text, act: Act }

// Why none of an album's changes may alter tags.
pub type Doubt =
  | no_ledger  // the album is new, or a copy, or is being deleted
  | emptied    // all of its links have gone, which counts as deleting it
  | redefined  // they were made under another definition

pub fn linked_photos(entries: [Entry]) -> Set<Text> {
  claim every photo: Text { result.has(photo) == has_link(entries, photo) }

  var photos = Set<Text>()
  for entry in entries {
    if entry.item is :link(photo, _) { photos.add(photo) }
  }

  photos
}

spec fn Contents.has_hidden_link(self, photo: Text) -> Bool {
  any link in @hidden_links { link.entry.item is :hidden_link(target) and target == photo }
}

pub fn Contents.hidden_photos(self) -> Set<Text> {
  claim every photo: Text { result.has(photo) == @has_hidden_link(photo) }

  var photos = Set<Text>()
  for link in @hidden_links {
    if link.entry.item is :hidden_link(photo) { photos.add(photo) }
  }

  photos
}

spec fn is_gone(seen: Contents, photo: Text) -> Bool {
  not has_link(seen.entries, photo) and not seen.nested.photos.has(photo)
}

// Several links have gone, and all that are left are ones that the watcher has only just made.
pub spec fn is_emptied(ledger: Ledger, seen: Contents) -> Bool {
  (every photo, _ in ledger.links { is_gone(seen, photo) or ledger.made_meanwhile.has(photo) })
    and any photo: Text, other: Text {
      photo != other
        and ledger.links.has(photo)
        and (ledger.links.has(other) or ledger.changing.has(other))
        and is_gone(seen, photo)
        and is_gone(seen, other)
    }
}

fn Contents.has_been_emptied(self, ledger: Ledger) -> Bool {
  claim result == is_emptied(ledger, self)

  var left = linked_photos(@entries)
  left.add_all(@nested.photos)
  if ledger.links.any((photo, _) => left.has(photo) and not ledger.made_meanwhile.has(photo)) {
    return false
  }

  first = ledger.links.keys().first_where(photo => not left.has(photo)) else return false
  ledger.links.any((photo, _) => photo != first and not left.has(photo))
    or ledger.changing.any(photo => photo != first and not left.has(photo))
}

pub fn Contents.doubt(self, definition: Str) -> Doubt? {
  claim (result is none)
    == (@ledger is some(ledger)
      and not is_emptied(ledger, self)
      and ledger.definition == definition)

  ledger = @ledger else return :no_ledger
  if @has_been_emptied(ledger) { return :emptied }
  if ledger.definition != definition { :redefined } else { none }
}

// The photo's link has gone from the album, and wasn't hidden or moved into a folder.
spec fn has_left(ledger: Ledger, seen: Contents, photo: Text, is_name_taken: Bool) -> Bool {
  ledger.links.get(photo) is some(name)
    and not has_link(seen.entries, photo)
    and not (seen.nested.photos.has(photo) or seen.nested.is_partial)
    and not seen.has_hidden_link(photo)
    and is_name_taken == any entry in seen.entries { entry.name == name }
}

spec fn is_added(ledger: Ledger, seen: Contents, photo: Text) -> Bool {
  has_link(seen.entries, photo) and not ledger.links.has(photo)
}

// The photo has a link that the watcher didn't leave there.
spec fn has_new_link(ledger: Ledger, entries: [Entry], photo: Text) -> Bool {
  any entry in entries {
    entry.item is :link(target, _) and target == photo and not ledger.knows(entry)
  }
}

fn Ledger.newly_linked(self, entries: [Entry]) -> Set<Text> {
  claim every photo: Text { result.has(photo) == has_new_link(self, entries, photo) }

  var photos = Set<Text>()
  for entry in entries {
    if entry.item is :link(photo, _) and not @knows(entry) { photos.add(photo) }
  }

  photos
}

// Someone has made this change to an album that they haven't deleted or redefined.
pub spec fn Contents.asks_for(self, change: HandChange, definition: Str) -> Bool {
  @ledger is some(ledger)
    and ledger.definition == definition
    and not is_emptied(ledger, self)
    and not ledger.changing.has(change.photo)
    and match change.act {
      :added => is_added(ledger, self, change.photo)
      :repeated => ledger.links.has(change.photo) and has_new_link(ledger, @entries, change.photo)
      :removed => has_left(ledger, self, change.photo, false)
      :overwritten => has_left(ledger, self, change.photo, true)
    }
}

// The changes that may ask for a tag edit. Nothing else does.
pub fn Contents.hand_changes(self, definition: Str) -> List<HandChange> {
  // Every change by hand is noticed, and nothing else is taken for one.
  claim every change: HandChange { result.has(change) == @asks_for(change, definition) }

  // An album that has been redefined asks for none.
  claim if @ledger is some(ledger) and ledger.definition != definition { result.is_empty() }

  // Deleting an album asks for none, once its ledger has gone or all of its links have.
  claim if @ledger is none { result.is_empty() }
  claim if @ledger is some(ledger) and is_emptied(ledger, self) { result.is_empty() }
  claim if @ledger is some(ledger)
      and ledger.links.size > 1
      and every photo, _ in ledger.links { is_gone(self, photo) } {
    result.is_empty()
  }

  // Each is a real difference from the ledger, in a link that the watcher wasn't changing.
  claim every change in result {
    @ledger is some(ledger)
      and not ledger.changing.has(change.photo)
      and has_link(@entries, change.photo) == change.act.is_added
      and (ledger.links.has(change.photo) != change.act.is_added
        or has_new_link(ledger, @entries, change.photo))
  }

  // No photo counts as removed while its link is, or may be, in a folder inside the album.
  claim every change in result {
    change.act.is_added or not (@nested.photos.has(change.photo) or @nested.is_partial)
  }

  // Nor while its link is there under a hidden name.
  claim every change in result { change.act.is_added or not @has_hidden_link(change.photo) }

  if @doubt(definition) is not none { return [] }
  ledger = @ledger else panic("a missing ledger is a doubt")
  (linked, hidden) = (linked_photos(@entries), @hidden_photos())
  names = Set.of(@entries.map(entry => entry.name))
  var changes = List<HandChange>()
  for photo, name in ledger.links {
    invariant every change in changes { @asks_for(change, definition) }
    invariant every change: HandChange {
      if @asks_for(change, definition) and not change.act.is_added {
        _rest.has(change.photo) or changes.has(change)
      }
    }

    if linked.has(photo) or ledger.changing.has(photo) { continue }
    if @nested.may_have(photo) or hidden.has(photo) { continue }
    changes.push(HandChange { photo, act: if names.has(name) { :overwritten } else { :removed } })
  }

  newly_linked = ledger.newly_linked(@entries)
  for photo in linked {
    invariant every change in changes { @asks_for(change, definition) }
    invariant every change: HandChange {
      if @asks_for(change, definition) {
        (change.act.is_added and _rest.has(change.photo)) or changes.has(change)
      }
    }

    if ledger.changing.has(photo) { continue }
    if not ledger.links.has(photo) {
      changes.push(HandChange { photo, act: :added })
    } else if newly_linked.has(photo) {
      changes.push(HandChange { photo, act: :repeated })
    }
  }

  changes
}

// The photos whose links may have been added by hand to an album that's in doubt.
pub fn Contents.doubted_additions(self, definition: Str) -> Set<Text> {
  // A link that isn't the watcher's either asks for an edit, or is one of these.
  claim every photo: Text {
    if has_link(@entries, photo) {
      (@ledger is some(ledger)
          and (ledger.changing.has(photo)
            or (ledger.links.has(photo) and not has_new_link(ledger, @entries, photo))))
        or (@asks_for(HandChange { photo, act: :added }, definition)
            or @asks_for(HandChange { photo, act: :repeated }, definition))
          != result.has(photo)
    }
  }

  if @doubt(definition) is none { return Set() }
  linked = linked_photos(@entries)
  ledger = @ledger else return linked
  newly_linked = ledger.newly_linked(@entries)
  linked.filter(photo => {
    (newly_linked.has(photo) or not ledger.links.has(photo)) and not ledger.changing.has(photo)
  })
}

// The photos whose links have left the album's top, whether or not that asks for an edit just now.
pub fn Contents.missing_photos(self) -> List<Text> {
  ledger = @ledger else return []
  linked = linked_photos(@entries)
  ledger.links.keys().filter(photo => not linked.has(photo))
}

// An odd link is a new one that's hidden, or is a stray. It can't add a tag, but may be half of a
// move.
pub fn Contents.odd_links(self) -> List<Item> {
  at_top =
    @entries.filter(entry => entry.item is :stray_link(_)) + @hidden_links.map(link => link.entry)
  at_top.filter(entry => @is_new(entry)).map(entry => entry.item) + @nested_strays
}

pub fn Contents.is_new(self, entry: Entry) -> Bool {
  not (@ledger is some(ledger) and ledger.knows(entry))
}

// Whether the folder is exactly as the watcher left it.
pub fn Contents.is_undisturbed(self) -> Bool {
  ledger = @ledger else return false
  @entries.size == ledger.links.size
    and @entries.all(entry => plans.is_kept(entry, ledger.links) and ledger.knows(entry))
    and @hidden_links.all(link => ledger.knows(link.entry) and not link.is_renamed)
}

// Hidden things don't count, unless they're the album's own links.
pub fn Contents.is_empty(self) -> Bool {
  @entries.is_empty() and not @hidden_links.any(link => link.is_renamed)
}

// Whether carrying out the plan may make or take out a link to this photo. Someone may move any
// link into a folder just before it's set aside.
pub spec fn touches(plan: Plan, photo: Text) -> Bool {
  plan.made.has(photo)
    or has_link(plan.taken_out, photo)
    or (plan.kept.has(photo) and any entry in plan.taken_out { entry.item is :folder })
}

// The ledger has the links that the plan keeps, and marks each one that it may change.
pub spec fn Ledger.is_ready_for(self, plan: Plan) -> Bool {
  every photo: Text {
    @changing.has(photo) == touches(plan, photo) and @links.has(photo) == plan.kept.has(photo)
  }
}

// The ledger will know each of these links again, if the plan keeps it.
pub spec fn Ledger.knows_kept(self, entries: [Entry], plan: Plan) -> Bool {
  every entry in entries {
    entry.id is none or not plans.is_kept(entry, plan.kept) or @knows(entry)
  }
}

// The ledger has the links that the plan leaves, apart from those that it still marks.
pub spec fn Ledger.is_done_with(self, plan: Plan) -> Bool {
  every photo: Text {
    @changing.has(photo) or @links.has(photo) == plan.links_to(photo)
  }
}

// The ledger to save before any of a plan is carried out.
pub fn before_plan(
  album: Str,
  stamp: StampId,
  definition: Str,
  seen: Contents,
  plan: Plan,
) -> Ledger {
  claim result.knows_kept(seen.entries, plan)
  claim every photo: Text { result.changing.has(photo) == touches(plan, photo) }
  claim result.album == album and result.definition == definition
  claim identical(result.links, plan.kept) and identical(result.restoring, plan.restored)

  var changing = linked_photos(plan.taken_out)
  for photo, _ in plan.made { changing.add(photo) }
  if plan.moves_a_folder() {
    for photo, _ in plan.kept { changing.add(photo) }
  }

  ids = seen.ids_kept_by(plan)
  Ledger { album, stamp, definition, links: plan.kept, changing, restoring: plan.restored, ids }
}

fn Contents.ids_kept_by(self, plan: Plan) -> Set<LinkId> {
  claim every entry in @entries {
    if entry.id is some(id) and plans.is_kept(entry, plan.kept) { result.has(id) }
  }

  leaving = Set.of(plan.taken_out.map(entry => entry.name))
  staying = @hidden_links.filter(link => not leaving.has(link.entry.name))
  var ids = Set.of(staying.filter_map(link => link.entry.id))
  for entry in @entries {
    if entry.id is some(id) and plans.is_kept(entry, plan.kept) { ids.add(id) }
  }

  ids
}

// The ledger to save afterward. It has what the watcher did, and not what a new look would find,
// so that a change that someone made meanwhile still stands out. `may_be_emptying` says that they
// may be removing all of the links.
pub fn Ledger.after_plan(
  take self,
  plan: Plan,
  made: Set<LinkId>,
  failed: Set<Text>,
  may_be_emptying: Bool,
) -> Ledger {
  claim if (old self).is_ready_for(plan) { result.is_done_with(plan) }
  claim identical(result.changing, failed)
  claim result.ids.has_all((old self).ids) and result.ids.has_all(made)
  claim every photo: Text {
    result.links.has(photo)
      == ((old self).links.has(photo) or (plan.made.has(photo) and not failed.has(photo)))
  }

  // It remembers each name, for when that link has to be put back.
  claim every photo, name in plan.made { failed.has(photo) or result.links.get(photo) == name }
  claim every photo, name in (old self).links {
    plan.made.has(photo) or result.links.get(photo) == name
  }

  for photo, name in plan.made {
    if not failed.has(photo) { @links[photo] = name }
  }

  @ids.add_all(made)
  @restoring.retain((photo, _) => failed.has(photo))
  @changing = failed
  if may_be_emptying { @made_meanwhile = Set.of(plan.made.keys()) }
  self
}

// However little or much of a plan was carried out before a crash, none of it is taken for a change
// by hand. `later` is any state of the folder in which the other photos' links are as they were.
pub proof fn own_changes_ask_for_nothing(
  entries: [Entry],
  plan: Plan,
  later: Contents,
  definition: Text,
) {
  require plan.fits(entries)
  require later.ledger is some(ledger)
    and ledger.is_ready_for(plan)
    and ledger.knows_kept(entries, plan)
  require every photo: Text {
    touches(plan, photo) or has_link(later.entries, photo) == has_link(entries, photo)
  }

  require every entry in later.entries {
    if entry.item is :link(photo, _) and not touches(plan, photo) {
      entry.id is not none and any was in entries { was.id == entry.id and was.item == entry.item }
    }
  }

  claim later.hand_changes(definition).is_empty()
}

// Nor is a plan that has been carried out, apart from the photos for which that failed.
pub proof fn finished_changes_ask_for_nothing(plan: Plan, later: Contents, definition: Text) {
  claim if later.ledger is some(ledger) and ledger.is_done_with(plan) and every photo: Text {
    ledger.changing.has(photo)
      or (has_link(later.entries, photo) == plan.links_to(photo)
        and not has_new_link(ledger, later.entries, photo))
  } {
    later.hand_changes(definition).is_empty()
  }
}
