// A change by hand counts only once its album has stopped changing. That's what tells the removal
// of one link from the start of deleting them all.
//
// It compares looks, and doesn't count events, so it works even if the system drops events.
import ./ledgers { Contents }

pub type Settler {
  settling_time: Duration,
  sightings: Map<Text, Sighting> = Map(),
  looks: ProofOnly<List<Look>> = proof_only([]),  // all that it has been told of, in order
}
  claim every album, sighting in @sightings {
    any at in 0..@looks.size {
      @looks[at].ended == sighting.since and is_still_from(@looks, at, album, sighting.contents)
    }
  }

type Sighting { contents: Contents, since: MonotonicTime }

data Look { album: Text, contents: Contents, ended: MonotonicTime }

// This look at the album found these contents, and so did each one since.
spec fn is_still_from(looks: [Look], at: Int, album: Str, contents: Contents) -> Bool {
  0 <= at < looks.size and looks[at].album == album and every later in at..looks.size {
    looks[later].album != album or looks[later].contents == contents
  }
}

pub fn Settler.new(settling_time: Duration) -> Settler {
  claim result.settling_time == settling_time and result.looks.is_empty()

  Settler { settling_time }
}

// Notes what a look at an album found, and returns whether it has been like that for the settling
// time. A look takes a while, so that's from the end of the first one to the start of this one.
pub fn Settler.has_settled(
  edit self,
  album: Str,
  contents: Contents,
  started: MonotonicTime,
  ended: MonotonicTime,
) -> Bool {
  claim @settling_time == old @settling_time
  claim identical(@looks, old @looks + [Look { album, contents, ended }])

  // An album has settled only if every look at it has found the same for the whole settling time.
  claim if result {
    any at in 0..(old @looks).size {
      started - @looks[at].ended >= @settling_time and is_still_from(@looks, at, album, contents)
    }
  }

  // One that stays the same does settle: its wait starts once, and other albums don't restart it.
  claim if (old self).still_since(album, contents) is some(since) {
    result == (started - since >= @settling_time) and @still_since(album, contents) == since
  } else {
    not result and @still_since(album, contents) == ended
  }

  claim every other: Text {
    other == album or identical(@sightings.get(other), (old @sightings).get(other))
  }

  @looks = proof_only(@looks + [Look { album, contents, ended }])
  if @sightings.get(album) is some(first) and first.contents == contents {
    return started - first.since >= @settling_time
  }

  @sightings[album] = Sighting { contents, since: ended }
  false
}

spec fn Settler.still_since(self, album: Str, contents: Contents) -> MonotonicTime? {
  if @sightings.get(album) is some(first) and first.contents == contents {
    first.since
  } else {
    none
  }
}

// Call this once an album is in step, so that the same change has to settle again if it's repeated.
pub fn Settler.forget(edit self, album: Str) {
  claim @settling_time == old @settling_time and identical(@looks, old @looks)
  claim every other: Text {
    identical(
      @sightings.get(other),
      if other == album { none } else { (old @sightings).get(other) },
    )
  }

  _ = @sightings.swap_remove(album)
}
