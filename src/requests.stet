// Decides what to do about the links to one photo that were added and removed by hand. They're
// taken together, so that moving a link from one album to another is a single request.
import time { Date }
import ./choices { Choice }
import ./definitions { Definition }
import ./rules { Rule, Tags, holds }
import ./tag_files { Dates, TagFile }
import ./ways { Way, is_between }

// Someone wants the photo in this album, or out of it.
pub data Request { album: Text, definition: Frozen<Definition>, is_added: Bool }

pub type Verdict = nothing_to_do | retag(after: Tags) | refuse(Refusal)

pub type Refusal =
  | outside_dates(Dates)
  | impossible
  | several_ways(listed: List<Choice>, has_more: Bool)
  | changes_clearance(Choice)
  | unknown_clearances
  | too_intricate
  | unusable(reason: Text)
  | edited_meanwhile
  | half_undone
  | not_saved(reason: Text)

// With these tags, the photo matches each album that it was added to and none that it was removed
// from.
pub spec fn grants(requests: [Request], tags: Tags) -> Bool {
  every request in requests { holds(request.definition.rule, tags) == request.is_added }
}

// Any tags that grant the requests have to make every change that `after` makes.
pub spec fn is_clear_way(requests: [Request], tags: Tags, after: Tags) -> Bool {
  grants(requests, after) and every other: Tags {
    if grants(requests, other) { is_between(tags, after, other) }
  }
}

pub fn decide(requests: [Request], file: TagFile, clearances: Tags, today: Date) -> Verdict {
  // Tags change if there's one clear way, and only then.
  claim if result is :retag(after) { is_clear_way(requests, file.tags, after) }
  claim every after: Tags {
    if file.is_usable_on(today)
        and not grants(requests, file.tags)
        and is_clear_way(requests, file.tags, after) {
      result is :retag(_)
    }
  }

  // They don't change if nobody asked, or for a photo that no tags could put in an album today.
  claim if result is :retag(_) { not requests.is_empty() and file.is_usable_on(today) }

  // A request is only passed over in silence if the albums will be as it asked anyway.
  claim if result is :nothing_to_do {
    every request in requests {
      file.belongs(request.definition.rule, today) == request.is_added
    }
  }

  if not file.is_usable_on(today) {
    is_wanted = requests.any(request => request.is_added)
    return if is_wanted { :refuse(:outside_dates(file.dates)) } else { :nothing_to_do }
  }

  wish = combined(requests)
  had = file.tags.filter(key => file.is_in_force(key, today))
  if wish.matches(had) { return :nothing_to_do }
  match ways.find(wish, had) {
    :clear(wanted) => {
      way = ways.changes_between(had, wanted)
      if way.any(change => clearances.has(change.key)) {
        return :refuse(:changes_clearance(choices.of(way, file, clearances, today)))
      }

      :retag(changed(file.tags, way))
    }
    :impossible => :refuse(:impossible)
    :several(listed, has_more) =>
      :refuse(:several_ways(listed.map(way => choices.of(way, file, clearances, today)), has_more))
  }
}

fn changed(take tags: Tags, way: Way) -> Tags {
  for change in way {
    if change.is_added { tags.add(change.key) } else { tags.retain(key => key != change.key) }
  }

  tags
}

fn combined(requests: [Request]) -> Rule {
  claim every tags: Tags { holds(result, tags) == grants(requests, tags) }

  first = requests.first() else return :constant(true)
  rule = first.definition.rule
  :both(if first.is_added { rule } else { :negated(rule) }, combined(requests[1..]))
}

// How the albums' definitions write each of their tags.
pub fn spellings(requests: [Request]) -> Map<Text, Text> {
  var all = Map<Text, Text>()
  for request in requests {
    for key, spelling in request.definition.spellings { all[key] = spelling }
  }

  all
}
