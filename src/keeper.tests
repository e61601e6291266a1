// Compares the running watcher with a model that's written from the spec, over generated days of
// work.
import server/scenarios { move_clock, start_command, wait }
import ./main as program
import ./staff

type Tag = beach | print | web
type Photo = bay | cove | fort

table Collection | definition: Str {
  single         | "beach"
  both           | "beach and print"
  either         | "print or web"
  except         | "web and not beach"
}

// In the model, each bit of a number is one tag.
type Bits = Int where 0 <= it < 8

fn has(bits: Int, tag: Tag) -> Bool { ((bits >> Int(tag)) & 1) == 1 }

fn Collection.accepts(self, bits: Int) -> Bool {
  match self {
    :single => has(bits, :beach)
    :both => has(bits, :beach) and has(bits, :print)
    :either => has(bits, :print) or has(bits, :web)
    :except => has(bits, :web) and not has(bits, :beach)
  }
}

type Day = Int where 1 <= it <= 3  // of March 2027

type Step =
  | describe(Photo, Bits, Day, Day)
  | add_or_remove(Collection, Photo)
  | move(Collection, Collection, Photo)
  | sort_into_folder(Collection, Collection, Photo)
  | delete(Collection)
  | next_day
  | kill

data Facts { bits: Int, from: Int, until: Int }

type Model { photos: Map<Photo, Facts> = Map(), today: Int = 1 }

fn Model.is_usable(self, photo: Photo) -> Bool {
  @photos[photo].from <= @today <= @photos[photo].until
}

fn Model.holds(self, album: Collection, photo: Photo) -> Bool {
  @is_usable(photo) and album.accepts(@photos[photo].bits)
}

fn dates(facts: Facts) -> Text {
  "from: 2027-03-0{facts.from}\nuntil: 2027-03-0{facts.until}\n"
}

fn Model.describe(edit self, photo: Photo, facts: Facts) {
  @photos[photo] = facts
  tags = Tag.all.filter(tag => has(facts.bits, tag)).map(tag => tag.name).join(", ")
  staff.write("photos/{photo.name}.txt", "{dates(facts)}tags: {tags}")
}

// Each album is to gain the photo or lose it. Returns whether there's one clear way.
fn Model.ask(edit self, photo: Photo, wishes: [(Collection, Bool)]) -> Bool {
  bits = @photos[photo].bits
  working = List.filled_by(8, flips => flips).filter(flips => {
    @is_usable(photo) and wishes.all(((album, gains)) => album.accepts(bits ^ flips) == gains)
  })

  [flips] = working.filter(all => not working.any(part => part != all and (part & all) == part))
    else return false
  @photos[photo].bits = bits ^ flips
  true
}

// Takes the step in the library and in the model, and returns the albums that should get a note.
fn Model.take(edit self, step: Step) -> List<Collection> {
  match step {
    :describe(photo, bits, one, other) =>
      @describe(photo, Facts { bits, from: min(one, other), until: max(one, other) })
    :add_or_remove(album, photo) => {
      gains = not @holds(album, photo)
      if gains {
        staff.add_link(album.name, photo.name)
      } else {
        staff.remove("albums/{album.name}/{photo.name}")
      }

      if not @ask(photo, [(album, gains)]) { return [album] }
    }
    :move(from, to, photo) => if @holds(from, photo) and not @holds(to, photo) {
      staff.move("albums/{from.name}/{photo.name}", "albums/{to.name}/{photo.name}")
      if not @ask(photo, [(from, false), (to, true)]) { return [from, to] }
    }
    :sort_into_folder(from, to, photo) => if @holds(from, photo) {
      staff.make_folder("albums/{to.name}/best")
      staff.move("albums/{from.name}/{photo.name}", "albums/{to.name}/best/{photo.name}")
      return [from, to]
    }
    :delete(album) => {
      staff.remove("albums/{album.name}")
      return [album]
    }
    :next_day => {
      move_clock(24h)
      @today += 1
    }
    :kill => {}
  }

  []
}

fn Model.expect_library_to_match(self, noted: [Collection]) {
  for album in Collection.all {
    members = Photo.all.filter(photo => @holds(album, photo))
    expect staff.album(album.name) == members.map(photo => photo.name).join(" ")
    expect staff.exists("albums/{album.name}.note.txt") == noted.has(album)
    staff.remove("albums/{album.name}.note.txt")
  }

  for photo, facts in @photos {
    expect staff.text_of("photos/{photo.name}") == "pixels"
    (before, some(tags)) =
      staff.text_of("photos/{photo.name}.txt").cut_text("tags:") else panic("no tags")
    expect before == dates(facts)
      and Tag.all.all(tag => tags.contains(tag.name) == has(facts.bits, tag))
  }
}

test "the library follows the model" (at_first: [Bits; 3], steps: [Step; 8]) with scenarios {
  set_time_limit(120s)
  list = Collection.all.map(album => "{album.name} = {album.definition}\n").join("")
  scenarios.run(
    program.main,
    autostart: false,
    settings: ["TZ=UTC"],
    files: [("L/albums.txt", list.bytes)],
    () => {
      var model = Model {}
      staff.make_folder("photos")
      for photo in Photo.all {
        staff.write("photos/{photo.name}", "pixels")
        model.describe(photo, Facts { bits: at_first[Int(photo)], from: 1, until: 3 })
      }

      var watcher = start_command("L")
      wait(3s)
      for step in steps {
        noted = model.take(step)
        if step is :kill {
          watcher.signal(:kill)
          _ = watcher.wait_for_exit(1s)
          watcher = start_command("L")
        }

        wait(if step is :next_day { 70s } else { 12s })
        model.expect_library_to_match(noted)
      }
    },
  )
}
