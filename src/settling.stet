// A change by hand counts only once its album has stopped changing. That's what tells the removal
// of one link from the start of deleting them all.
//
// It compares looks, and doesn't count events, so it works even if the system drops events.
import ./ledgers { Contents }

pub type Settler { settling_time: Duration, sightings: Map<Text, Sighting> = Map() }

type Sighting { contents: Contents, since: MonotonicTime }

pub fn Settler.new(settling_time: Duration) -> Settler { Settler { settling_time } }

// Notes what a look at an album found, and returns whether it has been like that for the settling
// time. A look takes a while, so that's from the end of the first one to the start of this one.
pub fn Settler.has_settled(
  edit self,
  album: Str,
  contents: Contents,
  started: MonotonicTime,
  ended: MonotonicTime,
) -> Bool {
  if @sightings.get(album) is some(first) and first.contents == contents {
    return started - first.since >= @settling_time
  }

  @sightings[album] = Sighting { contents, since: ended }
  false
}

// Call this once an album is in step, so that the same change has to settle again if it's repeated.
pub fn Settler.forget(edit self, album: Str) { _ = @sightings.swap_remove(album) }
