// One pass over a library, which brings its albums into step.
import time { Date }
import ./album_folders
import ./definitions { Definition }
import ./library { Library }
import ./photos { Catalog }
import ./plans { Links }

// Returns the problems that need a person's attention.
pub fn pass(library: Library, today: Date) -> List<Text> {
  list = library.read_album_list()
  catalog = photos.read_catalog(library.top)
  var problems = list.mistakes + catalog.problems()
  for album, definition in list.albums {
    update(library, album, definition, catalog, today) catch e { problems.push(e.unquoted()) }
  }

  problems
}

fn update(library: Library, album: Str, definition: Definition, catalog: Catalog, today: Date) {
  seen = album_folders.look(library, album)
  members = catalog.members(definition.rule, today)
  plan = plans.make(seen.entries, members, seen.ledger?.links else Links())
  album_folders.carry_out(library, album, definition.text, seen, plan)
}
