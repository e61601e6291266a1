// The photos folder. A photo is known by its path in there, such as 2026/grace-bay.jpg.
import io
import time { Date }
import ./clearances { Clearances }
import ./definitions { Mistake }
import ./layout
import ./library { may_pass }
import ./rules { Rule }
import ./tag_files { TagFile }

pub data Catalog {
  clearances: Clearances,
  tag_files: Map<Text, TagFile> = Map(),
  unusable: Map<Text, Text> = Map(),  // why each of the other files or folders is in no album
  has_failed: Bool = false,           // something couldn't be read, and may be readable in a moment
}

// Says why a photo has no tags in the catalog, or returns none if there's no such photo.
pub fn Catalog.why_unusable(self, photo: Str) -> Text? {
  if @unusable.get(photo) is some(reason) { return reason }
  for path, reason in @unusable {
    if (path.is_empty() or path.ends_with("/")) and photo.starts_with(path) { return reason }
  }

  none
}

pub spec fn Catalog.belongs(self, photo: Text, rule: Rule, today: Date) -> Bool {
  @tag_files.get(photo) is some(file) and file.satisfies(rule, today) and file.is_usable_on(today)
}

// The photos that an album with this rule should hold.
pub fn Catalog.members(self, rule: Rule, today: Date) -> Set<Text> {
  claim every photo: Text { result.has(photo) == @belongs(photo, rule, today) }

  var members = Set<Text>()
  for photo, file in @tag_files {
    if file.belongs(rule, today) { members.add(photo) }
  }

  members
}

pub fn Catalog.problems(self) -> List<Text> {
  @unusable.map((path, reason) => "{layout.photos}/{path}: {reason}")
}

// A photo that can't be read about is left out, since nobody knows whether it may be used.
pub fn read_catalog(library: io.Folder, clearances: Clearances) -> Catalog {
  claim identical(result.clearances, clearances)

  var catalog = Catalog { clearances }
  catalog.add_folder(library, layout.photos, "")
  catalog
}

// `prefix` is what the paths of the photos in this folder begin with.
fn Catalog.add_folder(edit self, parent: io.Folder, name: Str, prefix: Str) {
  @add_entries(parent.subfolder(name), prefix) catch e {
    @unusable[prefix] = "the folder can't be read: {e.reason}"
    if may_pass(e) { @has_failed = true }
  }
}

fn Catalog.add_entries(edit self, folder: io.Folder, prefix: Str) fails io.Error {
  for entry in folder.list() {
    name = entry.name
    if layout.is_hidden(name) or name.ends_with("~") { continue }
    if entry.stat.kind is :folder {
      @add_folder(folder, name, "{prefix}{name}/")
    } else if not name.ends_with(layout.tag_file_suffix) {
      @add_photo(folder, entry, "{prefix}{name}")
    }
  }
}

fn Catalog.add_photo(edit self, folder: io.Folder, entry: io.Entry, photo: Str) {
  if entry.stat.kind is not :file {
    @unusable[photo] = "it's a link or a special file, and not a photo"
    return
  }

  name = "{entry.name}{layout.tag_file_suffix}"
  @tag_files[photo] = read_tag_file(folder, name, @clearances) catch e {
    if e is io.Error(failure) and may_pass(failure) { @has_failed = true }
    @unusable[photo] = match e {
      Mistake(mistake) => "its tag file has a mistake: {mistake.message}"
      io.Error { reason: :missing, .. } => "it has no tag file, which would be named {name}"
      io.Error(failure) => "its tag file can't be read: {failure.reason}"
    }

    return
  }
}

// Dates for a misspelled clearance would leave the real one in force for ever.
fn read_tag_file(folder: io.Folder, name: Str, clearances: Clearances) -> TagFile {
  file = tag_files.parse(folder.read_text(name), has_clearances: not clearances.keys.is_empty())
  for key, _ in file.clearance_dates {
    if not clearances.keys.has(key) {
      fail Mistake { message: "{name} has a date for {key}, which isn't a clearance" }
    }
  }

  file
}
