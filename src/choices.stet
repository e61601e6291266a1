// A way to grant a request, as the steps that a person would take in the tag file.
import time { Date }
import ./rules { Change, Tags, Term }
import ./tag_files { TagFile }
import ./ways { Way }

pub type Choice = List<Step>

// A link may only lead to a `tag` step. The others change a clearance.
pub type Step = tag(Change<Text>) | obtain(Term, List<Obstacle>) | withdraw(Term)

// Why a photo doesn't match a clearance term.
pub type Obstacle = lacking | starts(Date) | ends(Date) | photo_ends(Date)

pub fn Step.key(self) -> Text {
  match self {
    :tag(change) => change.key
    :obtain(term, _) | :withdraw(term) => term.key
  }
}

pub fn of(way: Way, file: TagFile, clearances: Tags, today: Date) -> Choice {
  way.map(change => step_for(change, file, clearances, today))
}

fn step_for(change: Change<Term>, file: TagFile, clearances: Tags, today: Date) -> Step {
  Change { key: term, is_added } = change
  if not clearances.has(term.key) { return :tag(Change { key: term.key, is_added }) }
  if is_added { :obtain(term, obstacles(term, file, today)) } else { :withdraw(term) }
}

fn obstacles(term: Term, file: TagFile, today: Date) -> List<Obstacle> {
  // There's always a reason to give, and it's never that the photo lacks a tag which it has.
  claim result.is_empty() == file.has(term, today) or not file.is_usable_on(today)
  claim result.has(:lacking) != file.tags.has(term.key)

  if not file.tags.has(term.key) { return [:lacking] }
  (dates, needed) = (file.dates_of(term.key), term.last_day(today))
  var found = List<Obstacle>()
  if dates.from is some(first) and today < first { found.push(:starts(first)) }
  if dates.until is some(last) and last < needed { found.push(:ends(last)) }
  if file.dates.until is some(last) and last < needed { found.push(:photo_ends(last)) }
  found
}
