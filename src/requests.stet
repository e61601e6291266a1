// Decides what to do about the links to one photo that were added and removed by hand. They're
// taken together, so that moving a link from one album to another is a single request.
import time { Date }
import ./choices { Choice }
import ./ledgers { Act }
import ./rules { Rule, Tags, Term, Terms, holds, mentions }
import ./standings { Standing }
import ./tag_files { Dates, TagFile }
import ./ways

// Someone wants the photo in this album, or out of it.
pub data Request { album: Text, standing: Frozen<Standing>, act: Act }

pub type Verdict = nothing_to_do | retag(after: Tags) | refuse(Refusal)

pub type Refusal =
  | outside_dates(Dates)
  | impossible
  | several_ways(listed: List<Choice>, has_more: Bool)
  | changes_clearance(Choice)
  | unknown_clearances
  | too_intricate
  | unusable(reason: Text)
  | edited_meanwhile
  | half_undone
  | not_saved(reason: Text)

// Which of the changes to one photo's links are to be decided. A link that was overwritten, as by
// saving a file over it, wasn't meant to be removed, unless it has turned up in another album.
pub fn that_count(changes: [Request]) -> List<Request> {
  if changes.all(change => change.act is :repeated) { return [] }
  if changes.any(change => change.act.is_added) { return copy changes }
  changes.filter(change => change.act is :removed)
}

// With these terms, the photo matches each album that it was added to and none that it was removed
// from.
pub spec fn grants(requests: [Request], terms: Terms) -> Bool {
  every request in requests {
    holds(request.standing.rule(), terms) == request.act.is_added
  }
}

spec fn are_met(requests: [Request], file: TagFile, today: Date) -> Bool {
  every request in requests {
    file.satisfies(request.standing.rule(), today) == request.act.is_added
  }
}

// These tags meet the requests, and any way to grant them has to make every change that these make.
// That includes the ways that change a clearance term.
pub spec fn is_clear_way(requests: [Request], file: TagFile, today: Date, after: Tags) -> Bool {
  are_met(requests, TagFile { ..file, tags: after }, today) and every other: Terms, key: Text {
    if grants(requests, other) and after.has(key) != file.tags.has(key) {
      other.has(Term { key }) == after.has(key)
    }
  }
}

// A tag that has dates or looks ahead was a clearance, even if the record of them has been deleted.
spec fn is_clearance(key: Text, named: Tags, requests: [Request], file: TagFile) -> Bool {
  named.has(key) or file.clearance_dates.has(key) or any term: Term {
    term.key == key and term.through is not none and are_about(requests, term)
  }
}

spec fn are_about(requests: [Request], term: Term) -> Bool {
  any request in requests { mentions(request.standing.rule(), term) }
}

spec fn keeps_clearances(named: Tags, requests: [Request], file: TagFile, after: Tags) -> Bool {
  every key: Text {
    after.has(key) == file.tags.has(key) or not is_clearance(key, named, requests, file)
  }
}

pub fn decide(requests: [Request], file: TagFile, named: Tags, today: Date) -> Verdict {
  // Tags change if there's one clear way that leaves the clearances alone, and only then.
  claim if result is :retag(after) {
    is_clear_way(requests, file, today, after) and keeps_clearances(named, requests, file, after)
  }

  claim every after: Tags {
    if file.is_usable_on(today)
        and not are_met(requests, file, today)
        and is_clear_way(requests, file, today, after)
        and keeps_clearances(named, requests, file, after) {
      result is :retag(_)
    }
  }

  // They don't change if nobody asked, or for a photo that no tags could put in an album today.
  claim if result is :retag(_) { not requests.is_empty() and file.is_usable_on(today) }

  // A request is only passed over in silence if the albums will be as it asked anyway.
  claim if result is :nothing_to_do {
    every request in requests {
      file.belongs(request.standing.rule(), today) == request.act.is_added
    }
  }

  if not file.is_usable_on(today) {
    is_wanted = requests.any(request => request.act.is_added)
    return if is_wanted { :refuse(:outside_dates(file.dates)) } else { :nothing_to_do }
  }

  wish = combined(requests)
  terms = terms_in_play(wish, file)
  (had, clearances) = (matched(terms, file, today), clearances_among(terms, named, file))
  prove every key: Text {
    clearances.has(key) == is_clearance(key, named, requests, file)
  }

  proof terms_tell_all(requests, had, file, today)
  if wish.matches(had) { return :nothing_to_do }

  found = ways.find(wish, had)
  prove every after: Tags {
    if is_clear_way(requests, file, today, after)
        and keeps_clearances(named, requests, file, after) {
      found is :clear(wanted) and spares(clearances, had, wanted)
    }
  } by {
    clear_tags_give_clear_terms(requests, terms, clearances, file, today, after)
  }

  match found {
    :clear(wanted) => {
      way = ways.changes_between(had, wanted)
      if way.any(change => clearances.has(change.key.key)) {
        return :refuse(:changes_clearance(choices.of(way, file, clearances, today)))
      }

      prove spares(clearances, had, wanted)
      after = retagged(file.tags, had, wanted)
      proof clear_terms_give_clear_tags(requests, terms, clearances, file, today, wanted)
      :retag(after)
    }
    :impossible => :refuse(:impossible)
    :several(listed, has_more) =>
      :refuse(:several_ways(listed.map(way => choices.of(way, file, clearances, today)), has_more))
  }
}

// The photo's tags come first, so that a note lists them in the tag file's order.
fn terms_in_play(wish: Rule, file: TagFile) -> Terms {
  claim every term: Term {
    if mentions(wish, term) {
      result.has(term)
    } else {
      term.through is none or not result.has(term)
    }
  }

  var terms = Terms()
  for key in file.tags { terms.add(Term { key }) }
  wish.add_terms_to(edit terms)
  terms
}

fn matched(terms: Terms, file: TagFile, today: Date) -> Terms {
  claim every term: Term {
    result.has(term) == (terms.has(term) and file.has(term, today))
  }

  terms.filter(term => file.has(term, today))
}

fn clearances_among(terms: Terms, named: Tags, file: TagFile) -> Tags {
  claim every key: Text {
    result.has(key)
      == (named.has(key)
        or file.clearance_dates.has(key)
        or any term in terms { term.key == key and term.through is not none })
  }

  var keys = named.union(Set.of(file.clearance_dates.keys()))
  for term in terms {
    if term.through is not none { keys.add(term.key) }
  }

  keys
}

// A clearance that isn't in force is in neither set of terms, and so it stays.
fn retagged(take tags: Tags, had: Terms, wanted: Terms) -> Tags {
  claim every key: Text {
    result.has(key)
      == if had.has(Term { key }) == wanted.has(Term { key }) {
        (old tags).has(key)
      } else {
        wanted.has(Term { key })
      }
  }

  tags.retain(key => wanted.has(Term { key }) or not had.has(Term { key }))
  var added = Tags()
  for term in wanted {
    invariant every key: Text {
      added.has(key)
        == (wanted.has(Term { key }) and not had.has(Term { key }) and not _rest.has(Term { key }))
    }

    if term.through is none and not had.has(term) { added.add(term.key) }
  }

  tags.union(added)
}

fn combined(requests: [Request]) -> Rule {
  claim every terms: Terms { holds(result, terms) == grants(requests, terms) }
  claim every term: Term { mentions(result, term) == are_about(requests, term) }

  first = requests.first() else return :constant(true)
  rule = first.standing.rule()
  :both(if first.act.is_added { rule } else { :negated(rule) }, combined(requests[1..]))
}

// How the albums' definitions write each of their tags.
pub fn spellings(requests: [Request]) -> Map<Text, Text> {
  var all = Map<Text, Text>()
  for request in requests {
    :defined(definition) = request.standing else continue
    for key, spelling in definition.spellings { all[key] = spelling }
  }

  all
}

// The rest shows that searching among terms finds the clear way among tags.
proof fn terms_tell(rule: Rule, terms: Terms, file: TagFile, today: Date) {
  require every term: Term {
    not mentions(rule, term) or terms.has(term) == file.has(term, today)
  }

  claim holds(rule, terms) == file.satisfies(rule, today)
}

proof fn terms_tell_all(requests: [Request], terms: Terms, file: TagFile, today: Date) {
  require every term: Term {
    not are_about(requests, term) or terms.has(term) == file.has(term, today)
  }

  claim every request in requests {
    holds(request.standing.rule(), terms) == file.satisfies(request.standing.rule(), today)
  } by {
    terms_tell(request.standing.rule(), terms, file, today)
  }
}

// These are all of the requests' terms, and any that isn't a clearance's is a plain tag.
spec fn are_complete(requests: [Request], terms: Terms, clearances: Tags, file: TagFile) -> Bool {
  (every term: Term { terms.has(term) or not are_about(requests, term) })
    and (every term in terms {
      clearances.has(term.key) or (term.through is none and not file.clearance_dates.has(term.key))
    })
}

spec fn spares(clearances: Tags, had: Terms, wanted: Terms) -> Bool {
  every term: Term {
    wanted.has(term) == had.has(term) or not clearances.has(term.key)
  }
}

proof fn clear_tags_give_clear_terms(
  requests: [Request],
  terms: Terms,
  clearances: Tags,
  file: TagFile,
  today: Date,
  after: Tags,
) {
  require are_complete(requests, terms, clearances, file), file.is_usable_on(today)
  require is_clear_way(requests, file, today, after)
  require every key in clearances { after.has(key) == file.tags.has(key) }

  spec edited = TagFile { ..file, tags: after }
  spec had = matched(terms, file, today)
  spec wanted = matched(terms, edited, today)
  claim ways.is_clear_way(combined(requests), had, wanted) and spares(clearances, had, wanted)

  terms_tell_all(requests, wanted, edited, today)
}

proof fn clear_terms_give_clear_tags(
  requests: [Request],
  terms: Terms,
  clearances: Tags,
  file: TagFile,
  today: Date,
  wanted: Terms,
) {
  spec had = matched(terms, file, today)
  spec after = retagged(file.tags, had, wanted)

  require are_complete(requests, terms, clearances, file), file.is_usable_on(today)
  require ways.is_clear_way(combined(requests), had, wanted), spares(clearances, had, wanted)

  claim is_clear_way(requests, file, today, after)
  claim every key in clearances { after.has(key) == file.tags.has(key) }

  terms_tell_all(requests, wanted, TagFile { ..file, tags: after }, today)
}
