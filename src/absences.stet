// An album is only finished once albums.txt has been without it, and without mistakes, for the
// settling time, since the file may be in the middle of being saved.
import ./album_list { AlbumList }

// When each album was first found to be absent.
type Sightings = Map<Text, MonotonicTime>

pub type Absences {
  settling_time: Duration,
  read_at: MonotonicTime? = none,  // when this pass began to read the list
  last_pass: Sightings = Map(),
  this_pass: Sightings = Map(),
}

pub fn Absences.new(settling_time: Duration) -> Absences { Absences { settling_time } }

pub fn Absences.start_pass(edit self, read_at: MonotonicTime) {
  claim @read_at == read_at and @settling_time == old @settling_time
  claim identical(@last_pass, old @this_pass) and @this_pass.is_empty()

  @read_at = read_at
  @last_pass = replace(edit @this_pass, Map())
}

// An album's wait starts again unless each pass asks about it, and finds it absent.
pub fn Absences.is_finished(edit self, album: Str, list: AlbumList, now: MonotonicTime) -> Bool {
  claim if result {
    list.mistakes.is_empty()
      and not list.albums.has(album)
      and @read_at is some(read_at)
      and @this_pass.get(album) is some(since)
      and read_at - since >= @settling_time
  }

  if not list.mistakes.is_empty() or list.albums.has(album) { return false }
  read_at = @read_at else panic("no pass has started")
  since = @this_pass.get_or_insert(album, @last_pass.get(album) else now)
  read_at - since >= @settling_time
}
