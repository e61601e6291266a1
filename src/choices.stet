// A way to grant a request, as the steps that a person would take in the tag file.
import time { Date }
import ./rules { Change, Tags }
import ./tag_files { TagFile }
import ./ways { Way }

pub type Choice = List<Step>

// A link may only lead to a `tag` step. The others change a clearance.
pub type Step = tag(Change) | obtain(clearance: Text, List<Obstacle>) | withdraw(clearance: Text)

// Why a clearance isn't in force.
pub type Obstacle = lacking | starts(Date) | ends(Date)

pub fn Step.key(self) -> Text {
  match self {
    :tag(change) => change.key
    :obtain(clearance, _) | :withdraw(clearance) => clearance
  }
}

pub fn of(way: Way, file: TagFile, clearances: Tags, today: Date) -> Choice {
  way.map(change => step_for(change, file, clearances, today))
}

fn step_for(change: Change, file: TagFile, clearances: Tags, today: Date) -> Step {
  Change { key, is_added } = change
  if not clearances.has(key) { return :tag(change) }
  if is_added { :obtain(key, obstacles(key, file, today)) } else { :withdraw(key) }
}

fn obstacles(key: Str, file: TagFile, today: Date) -> List<Obstacle> {
  if not file.tags.has(key) { return [:lacking] }
  dates = file.dates_of(key)
  var found = List<Obstacle>()
  if dates.from is some(first) and today < first { found.push(:starts(first)) }
  if dates.until is some(last) and last < today { found.push(:ends(last)) }
  found
}
