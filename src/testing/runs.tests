// The ways to run the program in a scenario test: to its end, as a watcher, with faults, or with a
// pause in which the staff can act.
import sim
import server/scenarios { CommandResult, HostProcess, power_loss, run_command, start_command, wait }

pub fn run_once() -> CommandResult { run_command("L --once") }

pub fn sync() {
  result = run_once()
  if result.exit_code != 0 { panic("{result.stderr}") }
}

// The power cut loses whatever a failed run left unsynced, even though a later run has built on it.
pub fn recover() {
  sync()
  power_loss()
  sync()
}

pub type Mode = watching | once

pub fn Mode.settle(self) {
  if self is :watching { wait(12s) } else { sync() }
}

pub fn Mode.settle_with_problems(self) {
  if self is :watching { wait(12s) } else { expect run_once().exit_code == 1 }
}

// Lets the library settle, and returns the watcher if it's still running.
pub fn Mode.start(self) -> HostProcess? {
  watcher = if self is :watching { some(start_command("L")) } else { none }
  @settle()
  watcher
}

// The run may be killed, or may fail, so its result isn't looked at.
pub fn run_with_faults(except: [sim.FaultKind] = []) {
  simulate(except: except, () => { _ = run_once() })
}

// A jump in the date is left out, since it rightly changes what the albums should hold.
pub fn run_with_faults_on_one_day() { run_with_faults(except: [:clock_jump]) }

const max_operations = 500

// Runs the program, and pauses it for `act` before one of its file operations. The test is repeated
// for each of them. Returns none if the run had fewer operations than that.
pub fn run_with_pause<R>(act: concurrent fn() -> R) -> R? {
  operation = each(1..=max_operations)
  (_, acted) = sim.pause_at_file_operation(operation, 1m, () => run_once(), _ => act())
  if operation == max_operations { expect acted is none }  // So no operation was left out.
  acted
}

// Has the staff act in such a pause, and then runs the program again. Returns whether they acted.
pub fn meddle(act: concurrent fn()) -> Bool {
  acted = run_with_pause(() => act())
  sync()
  acted is not none
}
