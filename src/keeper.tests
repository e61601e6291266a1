// Compares the running watcher with a model that's written from the spec, over generated days of
// work.
import server/scenarios { move_clock, start_command, wait }
import ./testing/scenes { Sample }
import ./testing/staff

type Tag = beach | print | web
type Photo = bay | cove | fort

table Collection | definition: Str {
  single         | "beach"
  both           | "beach and print"
  either         | "print or web"
  except         | "web and not beach"
  brochure       | "beach and print through 2027-03-02"
  renewal        | "web and print and not print for 1 day"
}

// In the model, each bit of a number is one tag.
type Bits = Int where 0 <= it < 8

// A fourth bit is the term for print being in force both today and tomorrow.
const lasting = 8

fn has(bits: Int, tag: Tag) -> Bool { ((bits >> Int(tag)) & 1) == 1 }

fn Collection.accepts(self, bits: Int, today: Int) -> Bool {
  lasts = (bits & lasting) != 0
  match self {
    :single => has(bits, :beach)
    :both => has(bits, :beach) and has(bits, :print)
    :either => has(bits, :print) or has(bits, :web)
    :except => has(bits, :web) and not has(bits, :beach)
    :brochure => has(bits, :beach) and if today == 1 { lasts } else { has(bits, :print) }
    :renewal => has(bits, :web) and has(bits, :print) and not lasts
  }
}

type Day = Int where 1 <= it <= 3  // of March 2027

// Where a link goes in an album that already has its photo.
type Landing = over | beside

type Step =
  | describe(Photo, Bits, [Day; 2], print: [Day; 2])
  | add_or_remove(Collection, Photo)
  | move(Collection, Collection, Photo, Landing)
  | sort_into_folder(Collection, Collection, Photo)
  | delete(Collection)
  | finish_or_revive(Collection)
  | next_day
  | kill

data Span { from: Int, until: Int }

fn span(days: [Day; 2]) -> Span {
  Span { from: min(days[0], days[1]), until: max(days[0], days[1]) }
}

data Facts { bits: Int, own: Span, print: Span }

// In a library that's licensed, print is a clearance.
type Model {
  is_licensed: Bool,
  photos: Map<Photo, Facts> = Map(),
  today: Int = 1,
  finished: Set<Collection> = Set(),   // the albums whose lines have been taken out
  set_aside: Set<Collection> = Set(),  // those that have a set-aside folder
}

fn Model.album_list(self) -> Text {
  listed = Collection.all.filter(album => not @finished.has(album))
  lines = listed.map(album => "{album.name} = {@defined_as(album).definition}\n").join("")
  if @is_licensed { "{lines}clearances: print\n" } else { lines }
}

// Without a clearance, the albums that would look ahead are defined as another is.
fn Model.defined_as(self, album: Collection) -> Collection {
  if not @is_licensed and album is :brochure | :renewal { :both } else { album }
}

fn Model.is_usable(self, photo: Photo) -> Bool {
  @photos[photo].own.from <= @today <= @photos[photo].own.until
}

// The terms that a photo matches today.
fn Model.terms(self, photo: Photo) -> Int {
  Facts { bits, own, print } = @photos[photo]
  if not @is_licensed or not has(bits, :print) { return bits }
  in_force = [@today, @today + 1].map(
    day => own.from <= day <= own.until and print.from <= day <= print.until
  )
  if not in_force[0] { return bits ^ (1 << Int(Tag.print)) }
  if in_force[1] { bits | lasting } else { bits }
}

fn Model.holds(self, album: Collection, photo: Photo) -> Bool {
  not @finished.has(album)
    and @is_usable(photo)
    and @defined_as(album).accepts(@terms(photo), @today)
}

fn Span.lines(self, prefix: Str) -> Text {
  "{prefix}from: 2027-03-0{@from}\n{prefix}until: 2027-03-0{@until}\n"
}

fn Model.dates(self, facts: Facts) -> Text {
  facts.own.lines("") + if @is_licensed { facts.print.lines("print ") } else { "" }
}

fn Model.describe(edit self, photo: Photo, facts: Facts) {
  @photos[photo] = facts
  tags = Tag.all.filter(tag => has(facts.bits, tag)).map(tag => tag.name).join(", ")
  staff.write("photos/{photo.name}.txt", "{@dates(facts)}tags: {tags}")
}

// Each album is to gain the photo or lose it. Returns whether that's granted.
fn Model.ask(edit self, photo: Photo, wishes: [(Collection, Bool)]) -> Bool {
  bits = @terms(photo)
  working = List.filled_by(16, flips => flips).filter(flips => {
    @is_usable(photo)
      and wishes.all(((album, gains)) => @defined_as(album).accepts(bits ^ flips, @today) == gains)
  })

  [flips] = working.filter(all => not working.any(part => part != all and (part & all) == part))
    else return false
  if @is_licensed and (has(flips, :print) or (flips & lasting) != 0) { return false }
  @photos[photo].bits ^= flips
  true
}

// Takes the step in the library and in the model, and returns the albums that should get a note.
fn Model.take(edit self, step: Step) -> List<Collection> {
  match step {
    :describe(photo, bits, own, print) =>
      @describe(photo, Facts { bits, own: span(own), print: span(print) })
    :add_or_remove(album, photo) => if not @finished.has(album) {
      gains = not @holds(album, photo)
      if gains {
        staff.add_link(album.name, photo.name)
      } else {
        staff.remove("albums/{album.name}/{photo.name}")
      }

      if not @ask(photo, [(album, gains)]) { return [album] }
    }
    :move(from, to, photo, landing) => if @holds(from, photo)
        and from != to
        and not @finished.has(to) {
      name = if landing is :beside and @holds(to, photo) { "a copy" } else { photo.name }
      staff.move("albums/{from.name}/{photo.name}", "albums/{to.name}/{name}")
      if not @ask(photo, [(from, false), (to, true)]) { return [from, to] }
      expect @holds(to, photo) and not @holds(from, photo)
    }
    :sort_into_folder(from, to, photo) => if @holds(from, photo) and not @finished.has(to) {
      @set_aside.add(to)
      staff.make_folder("albums/{to.name}/best")
      staff.move("albums/{from.name}/{photo.name}", "albums/{to.name}/best/{photo.name}")
      return [from, to]
    }
    :delete(album) => if not @finished.has(album) {
      staff.remove("albums/{album.name}")
      return [album]
    }
    :finish_or_revive(album) => {
      if @finished.add(album) {
        staff.write("albums/{album.name}/.DS_Store", "")
        staff.write("albums/{album.name}.note.txt", "Nobody has read this.")
        _ = @set_aside.swap_remove(album)
      } else {
        _ = @finished.swap_remove(album)
      }

      staff.write("albums.txt", @album_list())
    }
    :next_day => {
      move_clock(24h)
      @today += 1
    }
    :kill => {}
  }

  []
}

fn Model.expect_library_to_match(self, noted: [Collection]) {
  for album in Collection.all {
    members = Photo.all.filter(photo => @holds(album, photo))
    links = if @finished.has(album) {
      "(missing)"
    } else {
      members.map(photo => photo.name).join(" ")
    }

    expect staff.album(album.name) == links
    expect staff.exists("albums/{album.name}.set-aside") == @set_aside.has(album)
    expect staff.exists("albums/{album.name}.note.txt") == noted.has(album)
    staff.remove("albums/{album.name}.note.txt")
  }

  for photo, facts in @photos {
    expect staff.text_of("photos/{photo.name}") == "pixels"
    (before, some(tags)) =
      staff.text_of("photos/{photo.name}.txt").cut_text("tags:") else panic("no tags")
    expect before == @dates(facts)
      and Tag.all.all(tag => tags.contains(tag.name) == has(facts.bits, tag))
  }
}

fn follow_model(take model: Model, at_first: [Facts], steps: [Step]) {
  list = model.album_list()
  files: [(Str, [u8])] = [("L/albums.txt", list.bytes)]
  Sample { files }.before_first_run(() => {
    staff.make_folder("photos")
    for photo in Photo.all {
      staff.write("photos/{photo.name}", "pixels")
      model.describe(photo, at_first[Int(photo)])
    }

    var watcher = start_command("L")
    wait(3s)
    for step in steps {
      noted = model.take(step)
      if step is :kill {
        watcher.signal(:kill)
        _ = watcher.wait_for_exit(1s)
        watcher = start_command("L")
      }

      wait(if step is :next_day { 70s } else { 12s })
      model.expect_library_to_match(noted)
    }
  })
}

const all_days = Span { from: 1, until: 3 }

test "the library follows the model" (at_first: [Bits; 3], steps: [Step; 8]) with scenarios {
  set_time_limit(120s)
  facts = at_first.map(bits => Facts { bits, own: all_days, print: all_days })
  follow_model(Model { is_licensed: false }, facts, steps)
}

test "a library with a clearance follows the model" (
  at_first: [(Bits, [Day; 2]); 3],
  steps: [Step; 8],
) with scenarios {
  set_time_limit(120s)
  facts = at_first.map(((bits, print)) => Facts { bits, own: all_days, print: span(print) })
  follow_model(Model { is_licensed: true }, facts, steps)
}

// Few drawn steps are moves that can be made, so this tries each of those.
test "every move follows the model" with scenarios {
  set_time_limit(120s)
  albums = Collection.all[..4]
  step = Step.move(each(albums), each(albums), :bay, each(Landing.all))
  facts = [each(1..8), 7, 6].map(bits => Facts { bits, own: all_days, print: all_days })
  follow_model(Model { is_licensed: false }, facts, [step])
}
