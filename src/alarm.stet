// Runs the technician's alarm command. Nothing waits for it, so one that hangs delays no takeover.
import cli
import cores
import exec
import io
import system
import tasks

// The case's name is the command's first argument.
pub type Reason = frozen | stuck | trouble | flagged

// While its cause lasts, an alarm is repeated. That's sooner if the command failed.
const repeat_after = 10m
const retry_after = 30s

// A cause that hasn't been seen for this long has passed. A controller in trouble tries far sooner.
// Flags are the exception, since only `ack` ends them, and a standby doesn't look.
const forget_after = 1m

// How long an alarm waits for the disk that has its log.
const log_wait = 500ms

// There are many kinds of trouble, which their messages tell apart.
data Cause { reason: Reason, trouble: Text? }

data Sounded { last_seen: MonotonicTime, quiet_until: MonotonicTime, has_failed: Bool = false }

type Ringing { cause: Cause, child: exec.ChildId }

pub type Alarm {
  program: cli.Setting,
  log: Path,
  causes: Map<Cause, Sounded> = Map(),
  ringing: List<Ringing> = [],
}

pub fn Alarm.new(program: cli.Setting, folder: Path) -> Alarm {
  Alarm { program, log: "{folder}/alarm.log" }
}

pub data CannotRun { reason: system.FsError }

pub CannotRun is Shown {
  fn text(self) -> LogLine { "the alarm command can't be run: {@reason}" }
}

pub fn check_exists(program: cli.Setting) {
  exec.check_exists(exec.any_program(program.setting())) catch reason { fail CannotRun { reason } }
}

// Call this for as long as the cause lasts.
pub fn Alarm.sound(edit self, reason: Reason, message: Str, pid: Int? = none) {
  now = Clock.monotonic()
  cause = Cause { reason, trouble: if reason is :trouble { message } else { none } }
  @causes.retain(
    (kept, sounded) => kept.reason is :flagged or now - sounded.last_seen < forget_after
  )
  edit sounded = @causes.get_or_insert(cause, Sounded { last_seen: now, quiet_until: now })
  sounded.last_seen = now
  if now < sounded.quiet_until { return }
  sounded.quiet_until = now + repeat_after
  has_failed = sounded.has_failed

  var arguments: List<Text> = [reason.name, message]
  if pid is some(number) { arguments.push("{number}") }

  // Printing mustn't fail the command or hold it up, so it never shares our own output.
  is_logged = @try_to_log("{Clock.now()} {reason.name}: {message}\n") and not has_failed
  output: exec.Stdio = if is_logged { :file(@log, :append) } else { :discard }
  options = exec.Start { output, error: :same_as_output, group: :new_session }
  started = exec.start_detached(exec.any_program(@program.setting(), arguments), options)

  Log.line("ALARM: {system.unquoted_line(message)}")
  match started {
    :started(child) => @ringing.push(Ringing { cause, child })
    :not_runnable | :failed(_) => @note_failure(cause)
  }
}

// The farm's disk may be full or hung, which may be just what the alarm is about.
fn Alarm.try_to_log(self, line: Str) -> Bool {
  with Log = system.Off {} {
    tasks.limit_waits(log_wait, () => {
      cores.without_blocking(() => io.append_lines(@log, line))
    }) catch _ {
      return false
    }
  }

  true
}

// The cause has passed, so if it comes back, that's a new alarm.
pub fn Alarm.clear(edit self, reason: Reason) {
  @causes.retain((cause, _) => cause.reason != reason)
}

// Collects the commands that have exited.
pub fn Alarm.reap(edit self) {
  while @ringing.find_where(ringing => Exec.has_ended(ringing.child)) is some(index) {
    ended = @ringing.remove(index)
    if exec.wait_for_end(ended.child) is not :exited(0) { @note_failure(ended.cause) }
  }
}

fn Alarm.note_failure(edit self, cause: Cause) {
  Log.line("the alarm command failed")
  if edit @causes.get(cause) is some(sounded) {
    sounded.quiet_until = Clock.monotonic() + retry_after
    sounded.has_failed = true
  }
}
