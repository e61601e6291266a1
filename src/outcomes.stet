// What a pass has to report.
import io
import system
import ./clearing { Remnant }

pub data Outcome {
  is_waiting: Bool = false,     // some album, or a change to albums.txt, has yet to settle
  problems: List<Text> = [],    // what needs a person's attention
  has_failed: Bool = false,     // the system refused something, which may be worth trying again
  in_the_way: List<Text> = [],  // the real files that keep a finished album from going
}

pub fn Outcome.add_failure(edit self, failure: io.Error) {
  @problems.push(failure.unquoted())
  @has_failed = true
}

pub fn Outcome.add_remnant(edit self, remnant: Remnant) {
  @problems.push(remnant.problem())
  if remnant.reason is :failed(_) { @has_failed = true }
  if remnant.reason is :real_file { @in_the_way.push(remnant.path) }
}

pub fn log(message: Str) { Log.line("{system.unquoted_line(message)}") }
