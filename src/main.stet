import cli
import io
import sockets
import system
import zone
import ./library { Library }
import ./watching

// Keeps folders of links in step with photo tags and usage dates.
data Options {
  library: cli.File,          // the folder that has albums.txt and photos/
  once: Bool,                 // bring the albums into step, and then exit
  settle: SettlingTime = 5s,  // how long an album has to be still before changes to it count
}

Options is cli.Cli { library as "LIBRARY", settle as "--settle DURATION" }

type SettlingTime = Duration where it > 0s, "has to be more than 0s"

fn run(options: Options) -> u8 {
  local = zone.local(system.time_zone())
  library = Library.open(options.library.path())

  // The system releases the lock however this process ends, so it's never left stale.
  _lock = library.top.lock(0s) catch io.Error { reason: :busy, .. } {
    return io.report(2, "albums: another copy is already looking after {options.library}")
  }

  if options.once {
    return if watching.run_once(library, local, options.settle).problems.is_empty() { 0 } else { 1 }
  }

  signal = sockets.receive_signals(
    [:int, :term],
    signals => watching.run(library, local, options.settle, signals),
  )
  Signals.exit_with_signal(signal)
  0
}

fn main() -> u8 {
  options = cli.read<Options>("albums") catch e { return cli.report(e) }
  run(options) catch e { io.report(2, "albums: {e}") }
}
