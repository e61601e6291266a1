// Decides what to do about the links to one photo that were added and removed by hand. They're
// taken together, so that moving a link from one album to another is a single request.
import time { Date }
import ./choices { Choice }
import ./definitions { Definition }
import ./rules { Change, Rule, Tags, Term, Terms, holds, mentions }
import ./tag_files { Dates, TagFile }
import ./ways { Way }

// Someone wants the photo in this album, or out of it.
pub data Request { album: Text, definition: Frozen<Definition>, is_added: Bool }

pub type Verdict = nothing_to_do | retag(after: Tags) | refuse(Refusal)

pub type Refusal =
  | outside_dates(Dates)
  | impossible
  | several_ways(listed: List<Choice>, has_more: Bool)
  | changes_clearance(Choice)
  | unknown_clearances
  | too_intricate
  | unusable(reason: Text)
  | edited_meanwhile
  | half_undone
  | not_saved(reason: Text)

// With these terms, the photo matches each album that it was added to and none that it was removed
// from.
pub spec fn grants(requests: [Request], terms: Terms) -> Bool {
  every request in requests { holds(request.definition.rule, terms) == request.is_added }
}

spec fn are_met(requests: [Request], file: TagFile, today: Date) -> Bool {
  every request in requests {
    file.satisfies(request.definition.rule, today) == request.is_added
  }
}

// These tags meet the requests, and any way to grant them has to make every change that these make.
// That includes the ways that change a clearance term.
pub spec fn is_clear_way(requests: [Request], file: TagFile, today: Date, after: Tags) -> Bool {
  are_met(requests, TagFile { ..file, tags: after }, today) and every other: Terms, key: Text {
    if grants(requests, other) and after.has(key) != file.tags.has(key) {
      other.has(Term { key }) == after.has(key)
    }
  }
}

// A tag that has dates or looks ahead was a clearance, even if the record of them has been deleted.
spec fn is_clearance(key: Text, named: Tags, requests: [Request], file: TagFile) -> Bool {
  named.has(key) or file.clearance_dates.has(key) or any term: Term {
    term.key == key and term.through is not none and are_about(requests, term)
  }
}

spec fn are_about(requests: [Request], term: Term) -> Bool {
  any request in requests { mentions(request.definition.rule, term) }
}

spec fn keeps_clearances(named: Tags, requests: [Request], file: TagFile, after: Tags) -> Bool {
  every key: Text {
    after.has(key) == file.tags.has(key) or not is_clearance(key, named, requests, file)
  }
}

pub fn decide(requests: [Request], file: TagFile, named: Tags, today: Date) -> Verdict {
  // Tags change if there's one clear way that leaves the clearances alone, and only then.
  claim if result is :retag(after) {
    is_clear_way(requests, file, today, after) and keeps_clearances(named, requests, file, after)
  }

  claim every after: Tags {
    if file.is_usable_on(today)
        and not are_met(requests, file, today)
        and is_clear_way(requests, file, today, after)
        and keeps_clearances(named, requests, file, after) {
      result is :retag(_)
    }
  }

  // They don't change if nobody asked, or for a photo that no tags could put in an album today.
  claim if result is :retag(_) { not requests.is_empty() and file.is_usable_on(today) }

  // A request is only passed over in silence if the albums will be as it asked anyway.
  claim if result is :nothing_to_do {
    every request in requests {
      file.belongs(request.definition.rule, today) == request.is_added
    }
  }

  if not file.is_usable_on(today) {
    is_wanted = requests.any(request => request.is_added)
    return if is_wanted { :refuse(:outside_dates(file.dates)) } else { :nothing_to_do }
  }

  wish = combined(requests)
  var terms = Set.of(file.tags.keys().map(key => Term { key }))
  wish.add_terms_to(edit terms)
  had = terms.filter(term => file.has(term, today))
  if wish.matches(had) { return :nothing_to_do }

  clearances = clearances_among(terms, named, file)
  match ways.find(wish, had) {
    :clear(wanted) => {
      way = ways.changes_between(had, wanted)
      if way.any(change => clearances.has(change.key.key)) {
        return :refuse(:changes_clearance(choices.of(way, file, clearances, today)))
      }

      :retag(changed(file.tags, way))
    }
    :impossible => :refuse(:impossible)
    :several(listed, has_more) =>
      :refuse(:several_ways(listed.map(way => choices.of(way, file, clearances, today)), has_more))
  }
}

fn clearances_among(terms: Terms, named: Tags, file: TagFile) -> Tags {
  var keys = named.union(Set.of(file.clearance_dates.keys()))
  for term in terms {
    if term.through is not none { keys.add(term.key) }
  }

  keys
}

fn changed(take tags: Tags, way: Way) -> Tags {
  for Change { key: term, is_added } in way {
    if is_added { tags.add(term.key) } else { tags.retain(key => key != term.key) }
  }

  tags
}

fn combined(requests: [Request]) -> Rule {
  claim every terms: Terms { holds(result, terms) == grants(requests, terms) }
  claim every term: Term { mentions(result, term) == are_about(requests, term) }

  first = requests.first() else return :constant(true)
  rule = first.definition.rule
  :both(if first.is_added { rule } else { :negated(rule) }, combined(requests[1..]))
}

// How the albums' definitions write each of their tags.
pub fn spellings(requests: [Request]) -> Map<Text, Text> {
  var all = Map<Text, Text>()
  for request in requests {
    for key, spelling in request.definition.spellings { all[key] = spelling }
  }

  all
}
