// Brings one album that has settled into step with the catalog, and explains whatever that undoes.
import io
import time { Date }
import ./albums { Album }
import ./layout
import ./ledgers { Contents, Nested }
import ./library { Library }
import ./notes
import ./outcomes { Outcome, log }
import ./photos { Catalog }
import ./plans { HiddenLink, Plan }
import ./relinking

// Returns whether the album is now in step. `was_filled` says that it has been before, in this run.
// The `undecided` photos have changes by hand that may yet alter their tags.
pub fn update(
  library: Library,
  album: Album,
  was_filled: Bool,
  catalog: Catalog,
  undecided: Set<Text>,
  in_folders: Nested,
  today: Date,
  edit outcome: Outcome,
) -> Bool {
  // What's carried out is a plan for this album, with just the photos that belong in it today.
  claim before relinking.carry_out(_, name, definition, seen, plan) {
    name == album.name
      and definition == album.standing.definition_text()
      and identical(seen, album.seen)
      and plan.is_well_named(seen.entries, seen.earlier_names())
      and (every link in seen.hidden_links {
        not link.is_renamed or plan.taken_out.has(link.entry)
      })
      and every photo: Text {
        if catalog.belongs(photo, album.standing.rule(), today) {
          plan.links_to(photo)
            or plans.may_wait(photo, seen.earlier_names(), undecided)
            or was_found_missing(photo)
        } else {
          not plan.links_to(photo)
        }
      }
  }

  claim if result { relinking.carry_out returned _ }

  // Its note is only worded as done once the whole plan has been carried out.
  claim before notes.add(_, _, _, stage, _) { stage is :planned or relinking.carry_out returned _ }

  Album { name, standing, seen, .. } = album
  members = catalog.members(standing.rule(), today)
  plan = plan_for(library, seen, members, undecided, album.unwanted_hidden_links()) catch e {
    outcome.add_failure(e)
    return false
  }

  var reasons =
    notes.for_plan(name, standing.definition_text(), seen, plan, in_folders, album.refusals)
  if seen.is_folder_missing() and was_filled { reasons.push(notes.deleted) }

  // The note comes first, so that no failure leaves an album restored with no explanation. But one
  // that can never be written mustn't keep an expired photo in the album, and then the log has to
  // do.
  for reason in reasons { log("{name}: {reason.planned.replace("\n ", "")}") }
  var has_note = standing is not :finished  // A finished album's would only be cleared away.
  if has_note {
    notes.add(library, name, reasons, :planned, today) catch e {
      outcome.add_failure(e)
      if e.reason is not :denied | :is_folder | :link | :not_file { return false }
      has_note = false
    }
  }

  relinking.carry_out(library, name, standing.definition_text(), seen, plan) catch e {
    outcome.add_failure(e)
    return false
  }

  if has_note {
    notes.add(library, name, reasons, :done, today) catch e { outcome.add_failure(e) }
  }

  if not plan.is_empty() {
    log("{name}: {plan.made.size} in, {plan.taken_out.size} out")
  }

  true
}

spec fn was_found_missing(photo: Text) -> Bool {
  any io.Folder.exists(_, path) returned false { path == "photos/{photo}" }
}

// A photo that's moved while the catalog is being read may be in it twice, so before a link is
// numbered, this checks that the photos with its file name are all still there.
fn plan_for(
  library: Library,
  seen: Contents,
  members: Set<Text>,
  undecided: Set<Text>,
  unwanted: [HiddenLink],
) -> Plan {
  claim if succeeds { result.takes_out(unwanted) }
  claim if succeeds {
    result.fits(seen.entries) and result.is_well_named(seen.entries, seen.earlier_names())
  }

  claim if succeeds {
    every photo: Text { members.has(photo) or not result.links_to(photo) }
  }

  claim if succeeds {
    every photo in members {
      result.links_to(photo)
        or plans.may_wait(photo, seen.earlier_names(), undecided)
        or was_found_missing(photo)
    }
  }

  earlier = seen.earlier_names()
  plan = plans.make_for_now(seen.entries, members, earlier, undecided, unwanted)
  contested = Set.of(plan.numbered_photos().map(photo => Text(layout.file_name(photo))))
  if contested.is_empty() { return plan }

  var gone = Set<Text>()
  for photo in members {
    invariant every other in gone { was_found_missing(other) }

    if not contested.has(layout.file_name(photo)) { continue }
    if not library.top.exists("{layout.photos}/{photo}") { gone.add(photo) }
  }

  if gone.is_empty() { return plan }
  plans.make_for_now(seen.entries, members.difference(gone), earlier, undecided, unwanted)
}
