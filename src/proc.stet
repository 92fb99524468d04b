// Reads /proc, to learn about processes that aren't our children.
import io
import unix

// `start_ticks` tells this process from a later one with the same pid.
pub data Running { pid: Int, session: Int, start_ticks: Int, is_suspended: Bool = false }
  where pid > 0

// Linux reports these times in hundredths of a second since boot.
pub fn Running.started(self) -> Duration { 10ms * @start_ticks }

pub fn all() -> List<Running> {
  var found = List<Running>()
  for name in io.list_names("/proc") {
    if find(name.to_int() else continue) is some(process) { found.push(process) }
  }

  found
}

// Returns none if there's no such process, or it has exited and only waits to be reaped.
pub fn find(pid: Int) -> Running? { parse_stat(pid, try read_file(pid, "stat")) }

pub fn Running.is_alive(self) -> Bool { find(@pid)?.start_ticks == @start_ticks }

// `variable` is NAME=value.
pub fn Running.has_variable(self, variable: Str) -> Bool {
  read_file(@pid, "environ") is some(environment) and environment.split(0).has(variable.bytes)
}

// The process may have just exited, or be another user's. Callers look again to see if it's gone.
pub fn Running.signal(self, kind: unix.SignalKind) {
  if @pid > 1 { _ = ProcessControl.signal_exact(@pid, @start_ticks, kind) }
}

// A process that exits during the read gives ESRCH, which arrives as :other.
fn read_file(pid: Int, name: Str) -> List<u8>? {
  io.read("/proc/{pid}/{name}") catch io.Error { reason: :missing | :denied | :other, .. } { none }
}

fn parse_stat(pid: Int, stat: [u8]) -> Running? {
  // The program's name is in parentheses, and may have spaces and parentheses of its own.
  (_, after_name) = stat.cut_last(')')
  fields = (try after_name).words().list()
  if pid <= 0 or fields.size < 20 { return none }
  (state, session, threads, start) = (fields[0], fields[3], fields[17], fields[19])

  // A process shows as a zombie once its first thread has exited, though others may run on.
  if state[0] is 'Z' | 'X' and try threads.to_int() <= 1 { return none }
  Running {
    pid,
    session: try session.to_int(),
    start_ticks: try start.to_int(),
    is_suspended: state[0] == 'T',
  }
}
