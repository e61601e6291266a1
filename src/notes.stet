// The notes that tell the staff why an album was put back as it was.
import io
import time { Date }
import ./choices { Choice, Obstacle, Step }
import ./layout
import ./ledgers { Contents, Doubt, Nested }
import ./library { Library }
import ./plans { Entry, Plan }
import ./requests { Refusal, Request }
import ./rules { Change }

// A note is written before its album is changed, and that may fail. So it only says that something
// has been done once the whole album is in step.
pub table Stage | has_been: Str | was: Str   | took: Str | moved_to: Str {
  planned       | "is to be"    | "is to be" | "To take" | "set aside in"
  done          | "has been"    | "was"      | "Took"    | "moved to"
}

pub data Note { planned: Text, done: Text }

fn Note.new(words: fn(Stage) -> Text) -> Note {
  Note { planned: words(:planned), done: words(:done) }
}

const for_good = "To be rid of an album, take its line out of {layout.album_list}."

pub const deleted = Note(stage => {
  "The album was deleted, so it {stage.has_been} made again. No tags were changed. {for_good}"
})

table doubted(doubt: Doubt) -> Text {
  :no_ledger => "The album's hidden ledger was missing, or was another folder's or an earlier copy, so there's no telling which links were changed by hand."
  :emptied   => "All of the album's links were removed at once, which counts as deleting it. To untag every photo, remove them in two goes. {for_good}"
  :redefined => "The album's definition was changed at the same time as its links."
}

// Explains the parts of a plan that undo what someone did to a folder, starting with the photos
// that were refused a tag edit. `in_folders` has the links in the folders inside every album.
pub fn for_plan(
  album: Str,
  definition: Str,
  seen: Contents,
  plan: Plan,
  in_folders: Nested,
  refusals: Map<Text, Note>,
) -> List<Note> {
  var notes = refusals.values() + plan.taken_out.filter_map(entry => for_unwanted(album, entry))
  if seen.is_folder_missing() or seen.is_undisturbed() or plan.is_empty() { return notes }
  doubt = seen.doubt(definition)
  if doubt is some(reason) { notes.push(for_doubt(reason, plan)) }

  ledger = seen.ledger else return notes
  names = Set.of(seen.entries.map(entry => entry.name))
  (linked, hidden) = (ledgers.linked_photos(seen.entries), seen.hidden_photos())
  for photo, _ in plan.made {
    if linked.has(photo) { continue }
    name = ledger.links.get(photo) else continue
    if hidden.has(photo) {
      notes.push(put_back(photo, "was given a hidden name"))
    } else if seen.nested.photos.has(photo) {
      notes.push(put_back(photo, "was moved into a folder"))
    } else if doubt is none and names.has(name) and not refusals.has(photo) {
      notes.push(put_back(photo, "was overwritten"))
    } else if seen.nested.is_partial or ledger.changing.has(photo) {
      notes.push(put_back(photo, "may have been moved into a folder"))
    } else if in_folders.may_have(photo) {
      notes.push(put_back(photo, "may have been moved into a folder in another album"))
    }
  }

  notes
}

fn for_doubt(doubt: Doubt, plan: Plan) -> Note {
  Note(stage => {
    var text = "{doubted(doubt)} Links that were moved to another album still count as added there. Apart from that, the album {stage.has_been} restored, and no tags were changed."
    for entry in plan.taken_out {
      if entry.photo() is some(photo) { text.add("\n  {stage.took} out the link to {photo}") }
    }

    text
  })
}

fn put_back(photo: Str, what_happened: Str) -> Note {
  Note(stage => {
    "The link to {photo} {what_happened}, so it {stage.has_been} put back. Its tags weren't changed."
  })
}

fn for_unwanted(album: Str, entry: Entry) -> Note? {
  match entry.item {
    :link(_, _) | :hidden_link(_) => none
    :stray_link(target) => Note(stage => {
      "The link {entry.name} {stage.was} removed, because {target} isn't one of the library's photos."
    })
    :folder | :not_a_link => Note(stage => {
      "{entry.name} isn't a link, so it {stage.has_been} {stage.moved_to} {layout.set_aside_folder(album)}. Keep photos in {layout.photos}/, and put links to them in albums."
    })
  }
}

// Explains why a photo's links were put back, and what the person can do instead.
pub fn for_refusal(photo: Str, asked: [Request], refusal: Refusal) -> Note {
  tag_file = layout.tag_file(photo)
  why = match refusal {
    :several_ways(listed, has_more) => {
      spellings = requests.spellings(asked)
      var text = "There's more than one way to do it. Choose one, and make it in {tag_file}:"
      for choice in listed { text.add("\n  - {describe_choice(choice, spellings)}") }
      if has_more { text.add("\n  There are other ways too.") }
      text
    }
    :changes_clearance(choice) => {
      steps = describe_choice(choice, requests.spellings(asked))
      "A link can't change a clearance. If its licence says so, edit {tag_file} to {steps}."
    }
    :outside_dates(dates) => {
      first = if dates.from is some(day) { " from {day}" } else { "" }
      last = if dates.until is some(day) { " until {day}" } else { "" }
      "It may only be used{first}{last}. If that has changed, change the dates in {tag_file}."
    }
    :impossible => "No tags could do it. Check the definitions in {layout.album_list}."
    :unknown_clearances => "There's no telling which tags are clearances just now. Mend what's in {layout.problems}, and try again."
    :too_intricate => "The definitions were too intricate to work out. Edit the tags in {tag_file}."
    :unusable(reason) => "The photo can't be used, because {reason}."
    :edited_meanwhile => "Someone was editing {tag_file} at the same time. Try again."
    :half_undone => "It may have been part of a move that couldn't be made. Try again."
    :not_saved(reason) => "{tag_file} couldn't be saved: {reason}. If the disk took the edit after all, the albums will follow it."
  }

  what_happened = "{photo} was {describe_requests(asked)}"
  Note(stage => "{what_happened}, and that {stage.has_been} undone.\n  {why}")
}

pub fn describe_requests(asked: [Request]) -> Text {
  phrases = asked.map(request => {
    verb = if request.act.is_added { "added to" } else { "removed from" }
    "{verb} {request.album} ({request.standing.definition_text()})"
  })

  phrases.join(" and ")
}

pub fn describe_changes(changes: [Change<Text>], spellings: Map<Text, Text>) -> Text {
  describe_choice(changes.map(change => Step.tag(change)), spellings)
}

fn describe_choice(choice: Choice, spellings: Map<Text, Text>) -> Text {
  choice.map(step => describe_step(step, spellings)).join(" and ")
}

fn describe_step(step: Step, spellings: Map<Text, Text>) -> Text {
  tag = spellings.get(step.key()) else panic("only a definition's tags are changed")
  match step {
    :tag(change) => "{if change.is_added { "add" } else { "remove" }} the tag \"{tag}\""
    :obtain(term, obstacles) => {
      run = if term.through is some(last) { " through {last}" } else { "" }
      reasons = obstacles.map(obstacle => describe_obstacle(obstacle, tag))
      "clear it for {tag}{run} ({reasons.join(", and ")})"
    }
    :withdraw(term) => {
      when = if term.through is some(last) { " before {last}" } else { "" }
      "end the clearance {tag}{when}"
    }
  }
}

fn describe_obstacle(obstacle: Obstacle, clearance: Str) -> Text {
  match obstacle {
    :lacking => "it lacks the clearance {clearance}"
    :starts(first) => "it only has the clearance {clearance} from {first}"
    :ends(last) => "it only has the clearance {clearance} until {last}"
    :photo_ends(last) => "the photo may only be used until {last}"
  }
}

// Adds to the end of an album's note, where what's done takes the place of what was planned. Trying
// a change again doesn't repeat what it said that day.
pub fn add(library: Library, album: Str, notes: [Note], stage: Stage, today: Date) {
  if notes.is_empty() { return }
  path = layout.note(album)
  earlier = library.top.read(path) catch io.Error { reason: :missing, .. } { [] }
  var kept = earlier.split_bytes("\n\n")
  if stage is :done {
    planned = Set.of(notes.map(note => note.paragraph(:planned, today)))
    kept.retain(paragraph => not planned.has(paragraph.utf8_lossy()))
  }

  written = Set.of(kept.map(paragraph => paragraph.utf8_lossy()))
  var text = kept.join("\n\n")
  for note in notes {
    paragraph = note.paragraph(stage, today)
    if not written.has(paragraph) { text.extend("{paragraph}\n\n") }
  }

  if text == earlier { return }
  library.top.make_folders(layout.albums)
  library.top.save(path, text)
}

fn Note.paragraph(self, stage: Stage, today: Date) -> Text {
  match stage {
    :planned => "{today}: {@planned}\n  If that doesn't happen, see {layout.problems}."
    :done => "{today}: {@done}"
  }
}
