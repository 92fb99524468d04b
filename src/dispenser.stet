// Starts the dispensing command, and watches it or one that an earlier leader left running.
//
// A dispenser outlives its leader on purpose, since SIGKILL could leave a motor turning. It doesn't
// inherit the lock, so it can't keep that from the next leader. A dispenser is every process that
// has been seen with the farm's mark in its environment, or is in a session that one of those leads
// or that the journal names.
import exec
import net
import system
import unix
import ./entries { Dispenser, Feeding, Outcome }
import ./ledger { OpenFeeding }
import ./proc { Running }
import ./stamp

// From SIGTERM to SIGKILL, and from then until it counts as unkillable.
const grace = 3s

// A process's environment reads as empty during an exec, so one empty look isn't enough.
const quiet_time = 50ms

// A leader that died before it recorded a pid may have left a child that hasn't reached its exec.
const long_quiet_time = 1s

// A session's number can be reused once it's empty, though not this soon after it was given out.
const session_trust_time = 1m

const mark_name = "FEEDER_FARM"

pub type Progress = running | unkillable | gone

pub type Watch {
  mark: Text,
  time_limit: Duration,
  quiet_needed: Duration = quiet_time,
  // A dispenser with no recorded pid may have hidden its mark, so it's given its whole time limit.
  pub readonly may_be_unseen: Bool = false,
  // Dropping an exec.Child would kill it. If a watch is given up, its child stays a zombie instead.
  child: exec.ChildId? = none,
  pub readonly recorded: Dispenser? = none,
  pub readonly found: List<Running> = [],
  // These are uptimes.
  began: Duration? = none,
  terminated_at: Duration? = none,
  quiet_since: Duration? = none,
}
  // A child's time limit runs from its own start.
  claim if @child is not none { @recorded is some(own) and @began == own.started }

pub data CannotRun { reason: system.FsError }

pub CannotRun is Shown {
  fn text(self) -> LogLine { "the dispensing command can't be run: {@reason}" }
}

pub data NotStarted {}

pub NotStarted is Shown {
  fn text(self) -> LogLine { "the dispensing command is there, but didn't start" }
}

pub fn check_exists(program: Setting) {
  exec.check_exists(exec.any_program(program)) catch reason { fail CannotRun { reason } }
}

// Returns none if the command couldn't be started.
pub fn start(
  program: Setting,
  feeding: Feeding,
  log: net.ConnId?,
  mark: Str,
  time_limit: Duration,
) -> Watch? {
  claim if result is some(watch) { watch.recorded?.feeding == feeding }
  claim exec.start_detached.calls.size <= 1

  options = exec.Start {
    // The leader's terminal or pipe may close before the dispenser is done.
    output: if log is some(stream) { :conn(stream) } else { :discard },
    error: :same_as_output,
    group: :new_session,
    env: [exec.Variable { name: mark_name, value: mark }],
  }

  command = exec.any_program(program, [feeding.tank, "{feeding.grams}"])
  earliest = stamp.uptime()
  :started(child) = exec.start_detached(command, options) else return none

  // The leader may be held up on either side of the start, so it asks the system when that was.
  pid = Exec.pid(child)
  reported = proc.start_of(pid) catch _ { none }
  recorded = Dispenser { pid, started: max(earliest, reported else earliest), feeding }
  Watch { mark, time_limit, child, recorded, began: recorded.started }
}

// What to do if an unfinished feeding has no recorded pid, and no dispenser is found.
pub type IfUnseen = wait_out_limit | move_on

// Watches for whatever an earlier leader left. `open` is the journal's unfinished feeding, if that
// began since the machine booted.
pub fn adopt(
  open: OpenFeeding?,
  mark: Str,
  time_limit: Duration,
  if_unseen: IfUnseen = :wait_out_limit,
) -> Watch {
  recorded = open?.dispenser
  may_be_unseen = open is not none and recorded is none and if_unseen is :wait_out_limit
  quiet_needed = if may_be_unseen { long_quiet_time } else { quiet_time }
  Watch { mark, time_limit, quiet_needed, may_be_unseen, recorded, began: recorded?.started }
}

// Call this often until it returns :gone. It stops a dispenser that has run past its time limit.
pub fn Watch.check(edit self) -> Progress {
  // A dispenser that was stopped may still exit with 0, so that's never forgotten.
  claim if Watch.signal_all called or (old @terminated_at) is not none {
    @terminated_at is not none
  }

  now = stamp.uptime()
  if not @is_overdue(now) and @found.first() is some(first) and first.is_alive() { return :running }

  @scan()
  if @found.is_empty() and not (@child is some(child) and not Exec.has_ended(child)) {
    // The clock is read again, since the leader may have been held up before it looked.
    since = @quiet_since else stamp.uptime()
    @quiet_since = since
    if @may_be_unseen and now - since < @time_limit { return :running }
    return if now - since >= @quiet_needed { :gone } else { :running }
  }

  @quiet_since = none
  @may_be_unseen = false
  if not @is_overdue(now) { return :running }

  terminated_at = @terminated_at else {
    @terminated_at = now
    @signal_all(:term)
    @signal_all(:cont)  // One that's suspended has to run to stop its motor.
    return :running
  }

  if now - terminated_at >= grace { @signal_all(:kill) }
  if now - terminated_at >= grace * 2 { :unkillable } else { :running }
}

// How the feeding went, once `check` has returned :gone.
pub fn Watch.outcome(self) -> Outcome {
  claim if result is :given {
    @is_own_child() and @terminated_at is none and last exec.wait_for_end returned :exited(0)
  }

  claim if result is :given {
    @quiet_since is some(seen_gone)
      and @recorded is some(own)
      and seen_gone - own.started < @time_limit
  }

  // This reaps the child, so it comes first.
  end = if @child is some(child) { some(exec.wait_for_end(child)) } else { none }
  if @terminated_at is not none { return :overran }

  // A leader that was held up can't tell when the dispenser ended, but only when it saw that.
  is_late = @is_overdue(@quiet_since else panic("it has gone"))
  match end {
    none => :leader_lost
    some(:exited(code)) if is_late => :exited_late(code)
    some(:killed(signal)) if is_late => :killed_late(signal)
    some(:exited(0)) => :given
    some(:exited(code)) => :exited(code)
    some(:killed(signal)) => :killed(signal)
    some(:gone | :timed_out) => panic("the child has ended, and nothing else waits for it")
  }
}

pub fn Watch.is_own_child(self) -> Bool { @child is not none }

fn Watch.is_overdue(self, now: Duration) -> Bool {
  @began is some(began) and now - began >= @time_limit
}

fn Watch.scan(edit self) {
  processes = proc.all()
  session = @recorded_session(processes)
  own_pid = Process.pid()
  @found = processes.filter(process => {
    process.pid != own_pid
      and (process.session == session
        or @is_followed(process)
        or process.has_variable("{mark_name}={@mark}"))
  })

  if @began is none { @began = @found.map(process => process.started()).min() }
}

// A process that has been found may drop its mark, or start another without it.
fn Watch.is_followed(self, process: Running) -> Bool {
  @found.any(seen => (seen.pid == process.pid or seen.pid == process.session) and seen.is_alive())
}

// The recorded pid is also the number of the dispenser's session, which is how to find a process
// that has cleared its environment or hides it. Returns none if the number may be a stranger's now.
fn Watch.recorded_session(self, processes: [Running]) -> Int? {
  recorded = try @recorded
  is_ours = @found.any(process => process.session == recorded.pid) or processes.any(process => {
    process.session == recorded.pid and process.started() <= recorded.started + session_trust_time
  })

  if is_ours { recorded.pid } else { none }
}

fn Watch.signal_all(self, kind: unix.SignalKind) {
  // Our own child can be signaled even where /proc hides it.
  if @child is some(child) and not @found.any(process => process.pid == Exec.pid(child)) {
    _ = Exec.signal(child, kind, false)
  }

  for process in @found { process.signal(kind) }
}
