// Reads /proc, to learn about processes that aren't our children.
import io
import unix

// `start_ticks` tells this process from a later one with the same pid.
pub data Running { pid: Int, session: Int, start_ticks: Int, is_suspended: Bool = false }
  where pid > 0

// Linux reports these times in hundredths of a second since boot.
const tick = 10ms

pub fn Running.started(self) -> Duration { tick * @start_ticks }

// Unlike `find`, this also knows a process that has exited and waits to be reaped.
pub fn start_of(pid: Int) -> Duration? {
  stat = try read_file(pid, "stat")
  tick * try (try split_stat(stat)).start.to_int()
}

pub fn all() -> List<Running> {
  var found = List<Running>()
  for name in io.list_names("/proc") {
    if find(name.to_int() else continue) is some(process) { found.push(process) }
  }

  found
}

// Returns none if there's no such process, or it has exited and only waits to be reaped.
pub fn find(pid: Int) -> Running? { parse_stat(pid, try read_file(pid, "stat")) }

pub fn Running.is_alive(self) -> Bool { find(@pid)?.start_ticks == @start_ticks }

// `variable` is NAME=value.
pub fn Running.has_variable(self, variable: Str) -> Bool {
  read_file(@pid, "environ") is some(environment) and environment.split(0).has(variable.bytes)
}

// The process may have just exited, or be another user's. Callers look again to see if it's gone.
pub fn Running.signal(self, kind: unix.SignalKind) {
  if @pid > 1 { _ = ProcessControl.signal_exact(@pid, @start_ticks, kind) }
}

// A process that exits during the read gives ESRCH, which arrives as :other.
fn read_file(pid: Int, name: Str) -> List<u8>? {
  io.read("/proc/{pid}/{name}") catch io.Error { reason: :missing | :denied | :other, .. } { none }
}

data StatFields { state: [u8], session: [u8], threads: [u8], start: [u8] }

fn split_stat(stat: [u8]) -> StatFields? {
  // The program's name is in parentheses, and may have spaces and parentheses of its own.
  (_, after_name) = stat.cut_last(')')
  fields = (try after_name).words().list()
  if fields.size < 20 { return none }
  StatFields { state: fields[0], session: fields[3], threads: fields[17], start: fields[19] }
}

fn parse_stat(pid: Int, stat: [u8]) -> Running? {
  if pid <= 0 { return none }
  StatFields { state, session, threads, start } = try split_stat(stat)

  // A process shows as a zombie once its first thread has exited, though others may run on.
  if state[0] is 'Z' | 'X' and try threads.to_int() <= 1 { return none }
  Running {
    pid,
    session: try session.to_int(),
    start_ticks: try start.to_int(),
    is_suspended: state[0] == 'T',
  }
}
