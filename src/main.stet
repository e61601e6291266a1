import cli
import io
import system
import zone
import ./keeper
import ./library { Library }

// Keeps folders of links in step with photo tags and usage dates.
data Options {
  library: cli.File,  // the folder that has albums.txt and photos/
  once: Bool,         // bring the albums into step, and then exit
}

Options is cli.Cli { library as "LIBRARY" }

fn run(options: Options) -> u8 {
  local = zone.local(system.time_zone())
  library = Library.open(options.library.path())

  // The system releases the lock however this process ends, so it's never left stale.
  _lock = library.top.lock(0s) catch io.Error { reason: :busy, .. } {
    return io.report(2, "albums: another copy is already looking after {options.library}")
  }

  problems = keeper.pass(library, local.to_local(Clock.now()).date)
  for problem in problems { Log.line("{system.unquoted_line(problem)}") }
  if problems.is_empty() { 0 } else { 1 }
}

fn main() -> u8 {
  options = cli.read<Options>("albums") catch e { return cli.report(e) }
  run(options) catch e { io.report(2, "albums: {e}") }
}
