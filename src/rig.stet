// A pretend farm for the drill. Its controllers are real processes, and its dispenser is a script
// that keeps its own record of what it did.
import exec { any_argument }
import file_details
import io
import tasks
import zone { Zone }
import ./controller { DrillPoint }
import ./entries { Entry, Schedule }
import ./journal { Journal }
import ./schedule
import ./stamp
import ./status { Status }

pub data Failed { problem: Text }

pub Failed is Shown {
  fn text(self) -> Text { @problem }
}

pub fn check(is_true: Bool, problem: Str) {
  if not is_true { fail Failed { problem } }
}

pub fn wait_until<E>(what: Str, is_done: fn() -> Bool fails E) {
  deadline = Clock.monotonic() + 30s
  while not is_done() {
    check(Clock.monotonic() < deadline and tasks.sleep(10ms) is :woke, "gave up waiting for {what}")
  }
}

// What the dispenser does for the first tank. A slow one runs until the drill releases it, and a
// hidden one clears its environment first.
pub type Behavior = quick | slow | hidden | stuck

pub const first_tank = "tank-0"

pub type Rig { folder: Path, behavior: Behavior, pub readonly tanks: List<Text> }

// Each tank has one meal, which has just fallen due. Its gap and ration would allow a second, so
// only the journal stands in the way of one.
pub fn Rig.new(folder: Path, tank_count: Size, behavior: Behavior) -> Rig {
  io.make_folders("{folder}/farm")
  save_script("{folder}/dispense", dispenser_script(behavior))
  save_script("{folder}/alarm", `echo "$1 $3" >> alarms`)

  now = stamp.now(stamp.read_boot_id())
  due = Zone.new_utc().format("%H:%M:%S", now.wall)
  tanks = List.filled_by(tank_count, number => "tank-{number}")
  text = tanks.map(tank => "{tank} gap=0s ration=1000 {due}=10\n").join("")
  io.save("{folder}/schedule", text)

  var journal = Journal("{folder}/farm")
  journal.record(Entry { event: :scheduled(Schedule { plans: schedule.parse(text) }), at: now })
  Rig { folder, behavior, tanks }
}

fn save_script(path: Path, body: Str) {
  io.save(path, "#!/bin/sh\ncd \"$(dirname \"$0\")\" || exit\n{body}\n")
  file_details.chmod(path, 0o755)
}

fn dispenser_script(behavior: Behavior) -> Text {
  until_released = "for _ in $(seq 600); do test -e released && break; sleep 0.1; done"
  delay: Text = match behavior {
    :quick => ":"
    :slow => until_released
    :hidden => "exec env -i /bin/sh -c '{until_released}; echo finished {first_tank} >> fed'"
    :stuck => "trap '' TERM; sleep 60"
  }

  // Every process of a dispenser inherits its lock on the hopper, so any overlap shows.
  """
    exec 9> hopper
    flock -n 9 || echo overlapped >> fed
    echo "began $1" >> fed
    if test "$1" = {first_tank}; then {delay}; fi
    echo "finished $1" >> fed
    """
}

// The controller is killed when the result is dropped.
pub fn Rig.start_controller(self, freeze_at: DrillPoint? = none) -> exec.Child {
  var points = List<Text>()
  if freeze_at is some(point) { points.push(point.name.replace("_", "-")) }

  // A leader that can't find a dispenser waits this long, so it's short where that may happen.
  seconds = if @behavior is :quick | :stuck { 4 } else { 60 }
  farm: Path = "{@folder}/farm"
  plans: Path = "{@folder}/schedule"
  dispense: Path = "{@folder}/dispense"
  alarm: Path = "{@folder}/alarm"
  command: Command = """
    /proc/self/exe run --folder={any_argument(farm)} --schedule={any_argument(plans)}
    --dispense={any_argument(dispense)} --alarm={any_argument(alarm)}
    --time-limit={any_argument("{seconds}s")} --freeze-after=1s --freeze-at={any_argument(points)}
    """

  options = exec.Start {
    output: :file("{@folder}/controllers.log", :append),
    error: :same_as_output,
    settings: [exec.EnvVar { name: "TZ", value: "UTC" }],
  }

  :started(child) = exec.start(command, options)
    else fail Failed { problem: "a controller didn't start" }
  child
}

pub fn Rig.status(self) -> Status { status.read("{@folder}/farm") }

pub fn Rig.release_dispenser(self) { io.save("{@folder}/released", "") }

// Leaves the journal as if its writer had died halfway through the last line.
pub fn Rig.tear_last_entry(self) {
  file = io.open_to_write("{@folder}/farm/journal")
  contents = file.read_all()
  (earlier, _) = contents[..contents.size - 1].cut_last('\n')
  file.resize((earlier.size + contents.size) / 2)
}

pub fn Rig.times_dispenser_said(self, line: Str) -> Int { count_lines("{@folder}/fed", line) }
pub fn Rig.times_alarm_said(self, line: Str) -> Int { count_lines("{@folder}/alarms", line) }

fn count_lines(path: Path, wanted: Str) -> Int {
  text = io.read_text(path) catch io.Error { reason: :missing, .. } { "" }
  text.lines().count(line => line == wanted)
}

// Waits for every meal to end, and compares the journal with the dispenser's own record. Returns
// the tanks that are flagged.
pub fn Rig.audit(self) -> List<Text> {
  wait_until("every meal to end", () => {
    ledger = @status().ledger
    ledger.open is none and @tanks.all(tank => ledger.last_dispensed(tank) is not none)
  })

  check(@times_dispenser_said("overlapped") == 0, "two dispensers ran at once")
  flagged = @status().ledger.flags().map(flag => copy flag.name.cut(' ').0)
  for tank in @tanks {
    check(@times_dispenser_said("began {tank}") <= 1, "{tank} was fed twice")
    is_fed = @times_dispenser_said("finished {tank}") == 1
    check(is_fed or flagged.has(tank), "{tank} wasn't fed, and wasn't flagged")
  }

  flagged
}
