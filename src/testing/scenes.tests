// Sets up the simulated machine of a scenario test, with a library and the real main. The libraries
// that several test files use are in samples/.
import server/scenarios { move_clock, read_file }
import ../main as program
import ./runs { Mode }

// A library as it is before the program's first run.
pub data Sample {
  files: [(Str, [u8])],
  time_zone: Str = "UTC",
  days_later: Int = 0,  // than 2027-03-01
}

pub fn Sample.before_first_run(self, scene: fn()) {
  zone = "TZ={@time_zone}"
  scenarios.run(program.main, autostart: false, settings: [zone], files: @files, () => {
    if @days_later > 0 { move_clock(24h * @days_later) }
    scene()
  })
}

// Runs a scene once the library has settled.
pub fn Sample.in_mode(self, mode: Mode, scene: fn()) {
  @before_first_run(() => {
    _watcher = mode.start()
    scene()
  })
}

pub fn Sample.in_each_mode(self, scene: fn(Mode)) {
  mode = each(Mode.all)
  @in_mode(mode, () => scene(mode))
}

// The photos and tag files that aren't as they were at the start. If a folder of photos has been
// renamed since, give its old and new names.
pub fn Sample.changed_files(self, renamed: (Str, Str)? = none) -> List<Text> {
  @files.filter_map(((path, text)) => {
    var name = Text(try path.strip_prefix("L/photos/"))
    if renamed is some((was, now)) { name = name.replace("{was}/", "{now}/") }
    if read_file("L/photos/{name}")?.bytes == text { none } else { name }
  })
}
