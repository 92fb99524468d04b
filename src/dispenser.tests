// These tests fill a fake /proc by hand.
import exec { FakeChildren, FakeExec, FakeStreams, Script, Scripts }
import io
import system { Disks, FakeDisk }
import tasks
import unix { Children, FakeProcess }
import ./examples { at, meal, stat_line }

with Fs, Disk, Disks, FileInfo, FileControl = FakeDisk.new(),
  Exec, Scripts = FakeExec.new(),
  Net = FakeStreams.new(),
  Children = FakeChildren.new(),
  Process, ProcessControl = FakeProcess.new()

fn breakfast() -> Feeding {
  Feeding { tank: "a", meal: meal("08:00"), grams: 100, day: meal("08:00").date }
}

fn add_process(pid: Int, session: Int, environment: Str) {
  io.make_folders("/proc/{pid}")
  io.save("/proc/{pid}/stat", stat_line(pid, session, stamp.uptime()))
  io.save("/proc/{pid}/environ", environment.replace(" ", "\0"))
  Process.live_pids.push(pid)
}

fn recorded_as(pid: Int) -> OpenFeeding {
  dispenser = Dispenser { pid, started: stamp.uptime() }
  OpenFeeding { feeding: breakfast(), at: at("08:00"), dispenser }
}

fn Watch.check_after(edit self, time: Duration) -> Progress {
  _ = tasks.sleep(time)
  @check()
}

fn signals_sent() -> Text {
  Process.sent_signals.map(sent => "{sent.what} {sent.pid}").join(", ")
}

test "a dispenser is found by its mark or its session, and is left to finish" {
  add_process(70, 70, "")
  add_process(71, 71, "HOME=/ FEEDER_FARM=1:2")
  add_process(72, 72, "FEEDER_FARM=1:23")
  var watch = adopt(recorded_as(70), "1:2", 1m)
  expect watch.check() == :running and watch.found.map(process => process.pid) == [70, 71]

  for pid in [70, 71] { io.remove_tree("/proc/{pid}") }
  expect watch.check_after(1s) == :running and watch.check_after(1s) == :gone
  expect watch.outcome() == :leader_lost and signals_sent() == ""
}

test "a stranger that has reused the pid is left alone" {
  open = recorded_as(70)
  _ = tasks.sleep(1h)
  add_process(70, 70, "")
  var watch = adopt(open, "1:2", 1m)
  expect watch.check() == :running and watch.check_after(1s) == :gone and signals_sent() == ""
}

test "past its time limit a dispenser is asked to stop, then killed, then reported" {
  add_process(70, 70, "FEEDER_FARM=1:2")
  _ = tasks.sleep(50s)
  var watch = adopt(none, "1:2", 1m)
  expect watch.check() == :running and signals_sent() == ""
  expect watch.check_after(10s) == :running and signals_sent() == "term 70, cont 70"
  expect watch.check_after(3s) == :running and signals_sent() == "term 70, cont 70, kill 70"
  expect watch.check_after(3s) == :unkillable
}

test "a child's outcome is how it ended" {
  io.make_folders("/proc")
  (script, expected) = each(
    (Script {}, Outcome.given),
    (Script { code: 3 }, Outcome.exited(3)),
    (Script { steps: [:sleep(1h)], ignores_signals: true }, Outcome.overran),
  )

  Exec.register("dispense", script)
  var watch = start("dispense", breakfast(), none, "1:2", 1m) else panic("it didn't start")
  while watch.check_after(1s) is not :gone {}
  expect watch.outcome() == expected and Exec.calls == [["dispense", "a", "100"]]
  expect Exec.wait.calls.size == 1
}

test "a session that has been seen is followed, however late its processes start" {
  add_process(70, 70, "")
  var watch = adopt(recorded_as(70), "1:2", 1h)
  expect watch.check() == :running and watch.check_after(5m) == :running
  add_process(71, 70, "")
  io.remove_tree("/proc/70")
  expect watch.check() == :running and watch.check_after(2s) == :running
  expect watch.found.map(process => process.pid) == [71]
}

test "a dispenser whose pid wasn't recorded is given time to appear" {
  io.make_folders("/proc")
  var watch = adopt(OpenFeeding { feeding: breakfast(), at: at("08:00") }, "1:2", 1m)
  expect watch.check() == :running and watch.check_after(900ms) == :running
  add_process(70, 70, "FEEDER_FARM=1:2")
  expect watch.check_after(200ms) == :running

  // The quiet time begins again once it has been seen.
  io.remove_tree("/proc/70")
  expect watch.check_after(1s) == :running and watch.check_after(1s) == :gone
}

test "a dispenser that was found by its mark isn't lost if it, or a child in its session, hides" {
  add_process(70, 70, "FEEDER_FARM=1:2")
  add_process(71, 70, "")
  add_process(72, 72, "")
  var watch = adopt(OpenFeeding { feeding: breakfast(), at: at("08:00") }, "1:2", 1m)
  expect watch.check() == :running
  io.save("/proc/70/environ", "")
  expect watch.check_after(1m) == :running
    and signals_sent() == "term 70, term 71, cont 70, cont 71"

  io.remove_tree("/proc/70")
  expect watch.check_after(3s) == :running and watch.check_after(3s) == :unkillable
}

type Stage = not_started | watched | seen_to_end

// Holds a leader up for 9 seconds, just before or just after one of its readings of the clock.
type Holdup { steps_left: Int, stage: Stage? = none }

fn Holdup.step(edit self) {
  @steps_left -= 1
  if @steps_left != 0 { return }
  Process.time_asleep += 9s
  @stage = if Exec.calls.is_empty() {
    :not_started
  } else if Exec.has_ended.calls.any(call => call.result == true) {
    :seen_to_end
  } else {
    :watched
  }
}

Holdup is Process {
  fn read_clock(edit self, which: unix.SystemClock) -> Int {
    @step()
    reading = Process.read_clock(which)
    @step()
    reading
  }

  forward pid, user, group, identity, groups, is_alive, resource_limit, priority, host_name
  forward program_name, program_path, system, uname, cpu_count, cpus, resource_usage
}

test "wherever a leader is held up, it flags a dispenser that it didn't see end within the limit" {
  io.make_folders("/proc")
  code = each(0, 3)
  Exec.register("dispense", Script { steps: [:sleep(70ms)], code })
  var holdup = Holdup { steps_left: each(1..=16) }, outcome = Outcome.given
  with Process = edit holdup {
    var watch = start("dispense", breakfast(), none, "1:2", 2s) else panic("it didn't start")
    while watch.check_after(50ms) is not :gone {}
    outcome = watch.outcome()
  }

  if holdup.stage is :watched { expect outcome.description().contains("time limit") }
  if holdup.stage is none {
    expect outcome == if code == 0 { :given } else { :exited(code) }
  }

  if outcome is not :overran {
    expect outcome.description().contains("code 3") == (code == 3)
  }
}

test "a dispenser's time runs from when the system started it, if its leader was held up till then" {
  io.make_folders("/proc/70")
  io.save("/proc/70/stat", stat_line(70, 70, stamp.uptime() + 9s, state: "Z"))
  Exec.pid.answer_next(70)
  Exec.register("dispense", Script {})
  var holdup = Holdup { steps_left: 2 }
  with Process = edit holdup {
    var watch = start("dispense", breakfast(), none, "1:2", 2s) else panic("it didn't start")
    while watch.check_after(50ms) is not :gone {}
    expect watch.outcome() == :given
  }

  expect holdup.stage == :not_started
}
