// What the staff do and see, on the simulated machine of a scenario test. The library is L, and
// paths start from there.
import file_details
import io
import system
import server/scenarios { main_host, read_file, wait }

fn on_machine<R>(work: fn() -> R fails io.Error) -> R {
  main_host().run_function(() => work() catch e { panic("the staff couldn't do that: {e}") })
}

fn top() -> io.Folder { io.Folder.open_to_edit("L") }

pub fn remove(path: Str) { on_machine(() => top().remove_tree(path)) }
pub fn move(from: Str, to: Str) { on_machine(() => top().rename(from, to)) }
pub fn exists(path: Str) -> Bool { on_machine(() => top().exists(path)) }
pub fn write(path: Str, text: Str) { on_machine(() => top().save(path, text)) }
pub fn flush(path: Str) { on_machine(() => top().sync(path)) }
pub fn make_folder(path: Str) { on_machine(() => top().make_folders(path)) }

pub fn rename_library(from: Path, to: Path) { on_machine(() => io.rename(from, to)) }

// Unlike `text_of`, this follows links, and its path begins with the library's name.
pub fn open(path: Str) -> Text { on_machine(() => io.read_text(system.any_path(path))) }

// Unlike `write`, this doesn't replace the file.
pub fn write_over(path: Str, text: Str) {
  on_machine(() => {
    file = top().open_to_write(path)
    file.resize(0)
    file.write_at(0, text)
  })
}

pub fn names_in(path: Str) -> List<Text> { on_machine(() => top().list_names(path)) }

pub fn set_mode(path: Str, mode: Int) {
  on_machine(() => file_details.set_metadata(top(), path, mode: mode))
}

pub fn mode_of(path: Str) -> Int? {
  on_machine(() => file_details.metadata_in(top(), path).map(found => found.mode & 0o777))
}

pub fn make_read_only(path: Str) { set_mode(path, 0o444) }
pub fn make_unreadable(path: Str) { set_mode(path, 0o200) }

// The ways to go over a whole library that leave its files' contents as they were.
pub type Chore = chmod | back_up_by_hard_links | restore_from_copy

pub fn Chore.run(self) {
  on_machine(() => {
    backup = "backup {top().list_names().size}"
    if self is :back_up_by_hard_links { top().make_folders(backup) }
    for at, entry in top().walk(enter: path => not path.starts_with("backup")) {
      if entry.stat.kind is not :file { continue }
      match self {
        :chmod => file_details.set_metadata(top(), entry.name, mode: 0o664)
        :back_up_by_hard_links => file_details.make_hard_link_in(top(), entry.name, "{backup}/{at}")
        :restore_from_copy => top().save(entry.name, top().read(entry.name))
      }
    }
  })
}

pub fn text_of(path: Str) -> Text { read_file("L/{path}") else "(missing)" }

pub fn make_link(path: Str, target: Str) {
  on_machine(() => file_details.make_symlink(system.any_path(target), system.any_path("L/{path}")))
}

// Lists an album as in "bay.jpg fort.jpg>town/fort.jpg", where > shows a link's target if that
// isn't the photo of the same name. Anything but a link has a ! after it.
pub fn album(name: Str) -> Text {
  on_machine(() => {
    if not top().exists("albums/{name}") { return "(missing)" }
    folder = top().subfolder("albums/{name}")
    shown = folder.list().filter(entry => not entry.name.starts_with(".")).map(entry => {
      if entry.stat.kind is not :link { return "{entry.name}!" }
      target = file_details.link_target_in(folder, entry.name).utf8_lossy()
      photo = target.trim_prefix("../../photos/")
      if photo == entry.name and photo != target { entry.name } else { "{entry.name}>{photo}" }
    })

    shown.join(" ")
  })
}

// The names in an album that aren't hidden.
pub fn links_in(name: Str) -> List<Text> {
  on_machine(() => {
    if not top().exists("albums/{name}") { return [] }
    top().list_names("albums/{name}").filter(link => not link.starts_with("."))
  })
}

pub fn note(name: Str) -> Text { text_of("albums/{name}.note.txt") }

pub fn add_link(name: Str, photo: Str) {
  (_, file_name) = photo.cut_last('/')
  make_link("albums/{name}/{file_name else photo}", "../../photos/{photo}")
}

// Moves something within albums/, to a path whose folders may be new.
pub fn drag(from: Str, to: Str) {
  (folder, _) = to.cut_last('/')
  if not exists("albums/{folder}") { make_folder("albums/{folder}") }
  move("albums/{from}", "albums/{to}")
}

// The ways to disturb an album that ask for no tag edit.
pub type Activity = saving_hidden_files | renaming_to_and_fro(link: Text, other_name: Text)

// Keeps an album from settling for 18 seconds.
pub fn keep_busy(name: Str, activity: Activity) {
  for step in 0..6 {
    match activity {
      :saving_hidden_files => write("albums/{name}/.{step}", "")
      :renaming_to_and_fro(link, other_name) => {
        (from, to) = if step % 2 == 0 { (link, other_name) } else { (other_name, link) }
        move("albums/{name}/{from}", "albums/{name}/{to}")
      }
    }

    wait(3s)
  }
}

pub fn add_photo(photo: Str, with_tags: Str) {
  if photo.cut_last('/') is (folder, some(_)) { make_folder("photos/{folder}") }
  write("photos/{photo}", "pixels")
  write("photos/{photo}.txt", "tags: {with_tags}\n")
}

// What follows `tags:` in a tag file that has no other line.
pub fn tags(photo: Str) -> Text { text_of("photos/{photo}.txt").trim_prefix("tags:").trim() }

pub fn add_albums(lines: Str) { write("albums.txt", "{text_of("albums.txt")}{lines}\n") }

pub fn edit_list(was: Str, now: Str) {
  write("albums.txt", text_of("albums.txt").replace(was, now))
}
