// An album is only finished once albums.txt has been without it, and without mistakes, for the
// settling time, since the file may be in the middle of being saved.
import ./album_list { AlbumList }

// When each album was first found to be absent.
type Sightings = Map<Text, MonotonicTime>

pub type Absences {
  settling_time: Duration,
  read_at: MonotonicTime? = none,  // when this pass began to read the list, if that's sound
  listed: Set<Text> = Set(),
  last_pass: Sightings = Map(),
  this_pass: Sightings = Map(),
}

pub fn Absences.new(settling_time: Duration) -> Absences { Absences { settling_time } }

// Call this at the start of each pass.
pub fn Absences.follow(edit self, list: AlbumList, read_at: MonotonicTime) {
  @read_at = if list.mistakes.is_empty() { read_at } else { none }
  @listed = Set.of(list.albums.keys())
  @last_pass = replace(edit @this_pass, Map())
}

// An album's wait starts again unless each pass asks about it, and finds it absent.
pub fn Absences.is_finished(edit self, album: Str, now: MonotonicTime) -> Bool {
  read_at = @read_at else return false
  if @listed.has(album) { return false }
  since = @this_pass.get_or_insert(album, @last_pass.get(album) else now)
  read_at - since >= @settling_time
}
