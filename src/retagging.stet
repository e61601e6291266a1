// Turns requests into edits of tag files. Nothing else writes in the photos folder.
import file_changes
import io
import system
import tasks
import time { Date }
import ./layout
import ./library { Library }
import ./photos { Catalog }
import ./requests { Refusal, Request, Verdict }
import ./rules { Change, Tags }
import ./tag_files { TagFile }
import ./ways

// A search takes microseconds, but definitions can be written for which it would take years.
const search_limits = tasks.Limits { cpu: :total(1s) }

// The new text has these tags and the same dates, and its other lines are just as they were.
spec fn is_edit(was: [u8], now: [u8], file: TagFile, after: Tags) -> Bool {
  tag_files.reads_as(was, file)
    and tag_files.reads_as(now, TagFile { ..file, tags: after })
    and tag_files.differ_only_in_tags(was, now)
}

spec fn is_cleared_alike(was: [u8], now: [u8], key: Text) -> Bool {
  any before: TagFile, after: TagFile {
    tag_files.reads_as(was, before)
      and tag_files.reads_as(now, after)
      and after.tags.has(key) == before.tags.has(key)
      and every day: Date { after.is_in_force(key, day) == before.is_in_force(key, day) }
  }
}

// Edits the photo's tags as its requests ask, and keeps the catalog up to date. Returns the changes
// that it made, or fails with a Refusal.
pub fn grant(
  library: Library,
  edit catalog: Catalog,
  photo: Str,
  asked: [Request],
  today: Date,
) -> List<Change<Text>> {
  // The only file that it writes is this photo's tag file, and it writes that at most once.
  claim file_changes.Snapshot.replace_if_unchanged.calls.size <= 1
  claim before file_changes.Snapshot.replace_if_unchanged(_, path, _, _) {
    path.bytes == system.joined_inside(library.path.bytes, "photos/{photo}.txt")
  }

  // What it writes is what the file held, with the one clear way to grant the requests.
  claim before file_changes.Snapshot.replace_if_unchanged(snapshot, _, now, _) {
    snapshot.bytes is some(was)
      and (old catalog).tag_files.get(photo) is some(file)
      and last decide_in_time returned :retag(after)
      and requests.is_clear_way(asked, file, today, after)
      and not asked.is_empty()
      and is_edit(was, now, file, after)
  }

  // No edit changes the days on which any clearance is in force, or whether it's among the tags.
  claim before file_changes.Snapshot.replace_if_unchanged(snapshot, _, now, _) {
    snapshot.bytes is some(was) and every key: Text {
      not (old catalog).clearances.may_have(key) or is_cleared_alike(was, now, key)
    }
  }

  // A photo that's in the catalog gets a decision, on these requests and its own tags and dates.
  claim not (old catalog).tag_files.has(photo) or decide_in_time called
  claim before decide_in_time(wishes, file, clearances, day) {
    identical(wishes, asked)
      and (old catalog).tag_files.get(photo) is some(own)
      and identical(file, own)
      and identical(clearances, (old catalog).clearances.keys)
      and day == today
  }

  // An edit that's decided on is saved, or else the requests are refused.
  claim if succeeds {
    not decide_in_time returned :retag(_) or file_changes.Snapshot.replace_if_unchanged returned _
  }

  // The albums follow the catalog, in which only this photo's tags change, and only once saved.
  claim identical(catalog.clearances, (old catalog).clearances)
  claim every other: Text {
    other == photo or identical(catalog.tag_files.get(other), (old catalog).tag_files.get(other))
  }

  claim if (old catalog).tag_files.get(photo) is some(was) {
    catalog.tag_files.get(photo) is some(now)
      and now.dates == was.dates
      and identical(now.clearance_dates, was.clearance_dates)
      and if succeeds and last decide_in_time returned :retag(after) {
        identical(now.tags, after)
      } else {
        identical(now.tags, was.tags)
      }
  }

  edit file = catalog.tag_files.get(photo) else {
    if catalog.why_unusable(photo) is some(reason) { fail Refusal.unusable(reason) }
    if asked.any(request => request.act.is_added) { fail Refusal.unusable("there's no such photo") }
    return []
  }

  match decide_in_time(asked, file, catalog.clearances.keys, today) {
    :nothing_to_do => {
      // A run that was killed may have made this edit, and not have got as far as syncing it.
      io.sync_parent(tag_file_path(library, photo)) catch e { fail Refusal.not_saved("{e.reason}") }
      []
    }
    :refuse(refusal) => fail refusal
    :retag(after) => {
      if catalog.clearances.is_partial { fail Refusal.unknown_clearances }
      changes = ways.changes_between(file.tags, after)
      save(library, photo, file, after, requests.spellings(asked)) catch io.Error(e) {
        fail if e.reason is :changed {
          Refusal.edited_meanwhile
        } else {
          Refusal.not_saved("{e.reason}")
        }
      }

      file.tags = after
      changes
    }
  }
}

fn decide_in_time(asked: [Request], file: TagFile, clearances: Tags, today: Date) -> Verdict {
  claim result is :refuse(:too_intricate)
    or identical(result, requests.decide(asked, file, clearances, today))
  claim if result is :retag(after) {
    requests.is_clear_way(asked, file, today, after) and not asked.is_empty()
  }

  claim if result is :retag(after) {
    every key in clearances { after.has(key) == file.tags.has(key) }
  }

  tasks.isolated(
    limits: search_limits,
    () => requests.decide(asked, file, clearances, today),
  ) catch tasks.StopReport(report) {
    if report.reason is not :cpu { panic("the search for tags was stopped: {report}") }
    :refuse(:too_intricate)
  }
}

// Fails with :changed if the file is no longer the one that the changes were worked out for, or if
// someone is in the middle of writing it.
fn save(library: Library, photo: Str, file: TagFile, after: Tags, spellings: Map<Text, Text>) {
  name = layout.tag_file(photo)
  path = tag_file_path(library, photo)
  snapshot = file_changes.snapshot(path)
  text = snapshot.bytes?.utf8() else fail library.top.error(name, :changed)
  if not tag_files.reads_as(text, file) or library.top.is_open_for_writing(name) == true {
    fail library.top.error(name, :changed)
  }

  edited = tag_files.edited(text, ways.changes_between(file.tags, after), spellings)
  if not tag_files.reads_as(edited, TagFile { ..file, tags: after }) {
    fail Refusal.unusable("its tag file wouldn't read back as it should after the edit")
  }

  snapshot.replace_if_unchanged(path, edited)
}

fn tag_file_path(library: Library, photo: Str) -> Path {
  library.path.inside(layout.tag_file(photo)) else panic("a photo's path is made of listed names")
}
