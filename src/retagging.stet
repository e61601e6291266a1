// Turns requests into edits of tag files. Nothing else writes in the photos folder.
import file_changes
import io
import tasks
import time { Date }
import ./layout
import ./library { Library }
import ./photos { Catalog }
import ./requests { Refusal, Request, Verdict }
import ./tag_files { TagFile }
import ./ways { Way }

// A search takes microseconds, but definitions can be written for which it would take years.
const search_limits = tasks.Limits { cpu: :total(1s) }

// Edits the photo's tags as its requests ask, and keeps the catalog up to date. Returns the changes
// that it made, or fails with a Refusal.
pub fn grant(
  library: Library,
  edit catalog: Catalog,
  photo: Str,
  asked: [Request],
  today: Date,
) -> Way {
  edit file = catalog.tag_files.get(photo) else {
    if catalog.why_unusable(photo) is some(reason) { fail Refusal.unusable(reason) }
    if asked.any(request => request.is_added) { fail Refusal.unusable("there's no such photo") }
    return []
  }

  match decide_in_time(asked, file, today) {
    :nothing_to_do => {
      // A run that was killed may have made this edit, and not have got as far as syncing it.
      io.sync_parent(tag_file_path(library, photo)) catch e { fail Refusal.not_saved("{e.reason}") }
      []
    }
    :refuse(refusal) => fail refusal
    :retag(after) => {
      changes = ways.changes_between(file.tags, after)
      save(library, photo, file, changes, requests.spellings(asked)) catch io.Error(e) {
        fail if e.reason is :changed {
          Refusal.edited_meanwhile
        } else {
          Refusal.not_saved("{e.reason}")
        }
      }

      file.tags = after
      changes
    }
  }
}

fn decide_in_time(asked: [Request], file: TagFile, today: Date) -> Verdict {
  tasks.isolated(
    limits: search_limits,
    () => requests.decide(asked, file, today),
  ) catch tasks.StopReport(report) {
    if report.reason is not :cpu { panic("the search for tags was stopped: {report}") }
    :refuse(:too_intricate)
  }
}

// Fails with :changed if the file is no longer the one that the changes were worked out for, or if
// someone is in the middle of writing it.
fn save(library: Library, photo: Str, expected: TagFile, changes: Way, spellings: Map<Text, Text>) {
  name = layout.tag_file(photo)
  path = tag_file_path(library, photo)
  snapshot = file_changes.snapshot(path)
  text = snapshot.bytes?.utf8() else fail library.top.error(name, :changed)
  current = tag_files.parse(text) catch _ { fail library.top.error(name, :changed) }
  if current != expected or library.top.is_open_for_writing(name) == true {
    fail library.top.error(name, :changed)
  }

  snapshot.replace_if_unchanged(path, tag_files.edited(text, changes, spellings))
}

fn tag_file_path(library: Library, photo: Str) -> Path {
  library.path.inside(layout.tag_file(photo)) else panic("a photo's path is made of listed names")
}
