// A way to grant a request, as the steps that a person would take in the tag file.
import ./rules { Change, Tags }
import ./ways { Way }

pub type Choice = List<Step>

// A link may only lead to a `tag` step. The others change a clearance.
pub type Step = tag(Change) | obtain(clearance: Text) | withdraw(clearance: Text)

pub fn Step.key(self) -> Text {
  match self {
    :tag(change) => change.key
    :obtain(clearance) | :withdraw(clearance) => clearance
  }
}

pub fn of(way: Way, clearances: Tags) -> Choice { way.map(change => step_for(change, clearances)) }

fn step_for(change: Change, clearances: Tags) -> Step {
  if not clearances.has(change.key) { return :tag(change) }
  if change.is_added { :obtain(change.key) } else { :withdraw(change.key) }
}
