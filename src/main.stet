import cli
import file_changes
import file_details
import io
import sockets
import system
import zone
import ./clearing
import ./keeper
import ./layout
import ./library { Library }
import ./relinking
import ./retagging
import ./updating
import ./watching

// These are the only ways in which the program changes files.
claim never uses files except [
  files.read,
  io.Folder.open_to_edit,
  io.Folder.lock,
  io.Folder.sync,
  io.sync_parent,
  io.Folder.make_folders,
  io.Folder.remove_folder_if_empty,
  file_details.make_symlink_below,
  io.Folder.remove,
  io.Folder.save,
  io.Folder.stage,
  io.Folder.rename_new,
  io.Folder.rename,
  io.Folder.swap,
  file_changes.Snapshot.replace_if_unchanged,
]

// Whatever it removes has just been seen to be a link, or is named as one of the program's own
// files, a note or a file manager's file.
claim before io.Folder.remove(_, path, _) {
  layout.is_own_file(path)
    or layout.is_note(path)
    or layout.is_file_managers(path)
    or (last io.Folder.stat(_, seen) returned some(stat) and seen == path and stat.kind is :link)
}

// It only writes over its own files and notes, and only moves what's in albums/.
claim before io.Folder.save(_, path, _, _, _) { layout.is_own_file(path) or layout.is_note(path) }
claim before io.Folder.stage(_, _, _, at, _, _, _) { layout.is_own_file(at) }

claim before io.Folder.rename(_, from, to, _, _) {
  layout.is_own_file(from) and layout.is_own_file(to)
}

claim before io.Folder.swap(_, from, to, _) { layout.is_own_file(from) and layout.is_own_file(to) }

claim before io.Folder.rename_new(folder, from, to, _, into) {
  into is none
    and ((from.starts_with("albums/") and to.starts_with("albums/"))
      or any clearing.open_in_albums returned opened { opened.name == folder.name })
}

// An album's links are only made and taken out by `carry_out`, whose claims say that the ledger
// comes first.
claim never uses file_details.make_symlink_below except [relinking.change_links]
claim never uses relinking.take_out except [relinking.change_links]
claim never uses relinking.change_links except [relinking.carry_out]
claim never uses relinking.carry_out except [updating.update]
claim never uses updating.update except [keeper.Keeper.pass]

// Nothing is cleared away except by a pass, whose claims say which albums it may clear.
claim never uses clearing.empty except [clearing.clear, clearing.release_folder]
claim never uses clearing.clear except [keeper.Keeper.pass]
claim never uses clearing.release_folder except [keeper.Keeper.pass]

// Tag files are only written by `grant`, whose claims say which file and what it's given.
claim never uses file_changes.Snapshot.replace_if_unchanged except [retagging.grant]
claim never uses retagging.grant except [keeper.Keeper.pass]

// It only writes a tag file when the latest decision was that there's a clear way.
claim before file_changes.Snapshot.replace_if_unchanged(_, _, _, _) {
  last retagging.decide_in_time returned :retag(_)
}

// Keeps folders of links in step with photo tags and usage dates.
data Options {
  library: cli.File,          // the folder that has albums.txt and photos/
  once: Bool,                 // bring the albums into step, and then exit
  settle: SettlingTime = 5s,  // how long an album has to be still before changes to it count
}

Options is cli.Cli { library as "LIBRARY", settle as "--settle DURATION" }

type SettlingTime = Duration where it > 0s, "has to be more than 0s"

fn run(options: Options) -> u8 {
  local = zone.local(system.time_zone())
  library = Library.open(options.library.path())

  // The system releases the lock however this process ends, so it's never left stale.
  _lock = library.top.lock(0s) catch io.Error { reason: :busy, .. } {
    return io.report(2, "albums: another copy is already looking after {options.library}")
  }

  if options.once {
    return if watching.run_once(library, local, options.settle).problems.is_empty() { 0 } else { 1 }
  }

  signal = sockets.receive_signals(
    [:int, :term],
    signals => watching.run(library, local, options.settle, signals),
  )
  Signals.exit_with_signal(signal)
  0
}

fn main() -> u8 {
  options = cli.read<Options>("albums") catch e { return cli.report(e) }
  run(options) catch e { io.report(2, "albums: {e}") }
}
