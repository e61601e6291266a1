// Which tags are clearances. They're remembered, since a slip in albums.txt would otherwise make
// them ordinary tags, which any link can grant.
import io
import json { Json }
import ./album_list { AlbumList }
import ./layout
import ./records
import ./rules { Tags }

pub data Clearances {
  keys: Set<Text> = Set(),
  is_partial: Bool = false,  // their record has been lost, so any other tag may be one too
}

pub Clearances is Json { is_saved = true }

pub spec fn Clearances.may_have(self, key: Text) -> Bool { @is_partial or @keys.has(key) }

const unknown = Clearances { is_partial: true }

pub type Register {
  settling_time: Duration,
  pub readonly known: Clearances = unknown,
  sighting: Sighting? = none,
}

// The list has named just these, and has had no mistakes, since then.
type Sighting { named: Tags, since: MonotonicTime }

pub fn Register.new(settling_time: Duration) -> Register { Register { settling_time } }

// Whether some tag will stop being a clearance if the list stays as it is.
pub fn Register.is_waiting(self) -> Bool {
  @sighting is some(sighting) and @known != Clearances { keys: sighting.named }
}

// Brings `known` up to date with a list that has just been read, even if the record fails.
pub fn Register.update(edit self, top: io.Folder, list: AlbumList) {
  claim @known.keys.has_all(list.clearances)

  // While the list has a mistake, none is lost that this run knew of, or that an earlier one saved.
  claim list.mistakes.is_empty() or @known.keys.has_all((old @known).keys)
  claim list.mistakes.is_empty()
    or if last load returned saved {
      @known.keys.has_all(saved.keys)
        and @known.is_partial == ((old @known).is_partial and saved.is_partial)
    } else {
      @known.is_partial == (old @known).is_partial
    }

  claim if succeeds {
    (last load returned saved and saved == @known)
      or (last Clearances.save(saved, _) returned _ and saved == @known)
  }

  now = Clock.monotonic()
  saved = load(top) catch e {
    @follow(list, unknown, now)
    fail e
  }

  @follow(list, saved, now)
  if @known != saved {
    @known.save(top)
  } else if saved != Clearances {} {
    top.sync("")  // A run that was killed may have saved it, and not have got as far as syncing it.
  }
}

// Dropping a clearance waits, since the list may be in the middle of being saved.
fn Register.follow(edit self, list: AlbumList, saved: Clearances, now: MonotonicTime) {
  @known = Clearances {
    keys: @known.keys.union(saved.keys).union(list.clearances),
    is_partial: @known.is_partial and saved.is_partial,
  }

  if not list.mistakes.is_empty() {
    @sighting = none
  } else if @sighting is some(first) and first.named == list.clearances {
    if now - first.since >= @settling_time { @known = Clearances { keys: list.clearances } }
  } else {
    @sighting = Sighting { named: list.clearances, since: now }
  }
}

fn load(top: io.Folder) -> Clearances {
  records.load(top, layout.clearances_record, blank: Clearances {}) else unknown
}

fn Clearances.save(self, top: io.Folder) {
  records.save(top, layout.clearances_record, self, blank: Clearances {})
}
