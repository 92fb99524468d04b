// The farm for the tests that run the real main on a simulated machine. Its /proc only has the
// processes that a test puts there.
import exec { Script }
import server/scenarios {
  CommandResult, HostProcess, becomes_true, main_host, move_clock, read_file, remove_file,
  run_command, start_command, wait, write_file,
}
import time { Date, TimeOfDay }
import /src/examples { stat_line }
import /src/main as feeder

with scenarios

const boot_id = "/proc/sys/kernel/random/boot_id"

pub const run_line = "run --folder farm --schedule tanks --dispense dispense --alarm alarm"

fn with_machine(tanks: Str, dispenser: Script, settings: [Str], scene: fn()) {
  files: [(Str, [u8])] = [("tanks", tanks), (boot_id, "first\n")]
  scenarios.run(feeder.main, autostart: false, settings: settings, files: files, () => {
    Exec.register("dispense", dispenser)
    Exec.register("alarm", Script {})
    scene()
  })
}

pub const quick_tanks = """
  a gap=5s ration=200 09:00:05=100 09:00:30=100
  b gap=5s ration=50 09:00:05=50
  """

pub const quick_run_line = "{run_line} --time-limit 5s"

// It's just after 09:00 on 2027-03-01, and the meals are seconds away. The dispenser takes 2
// seconds, and no controller has started.
pub fn with_quick_farm(scene: fn()) {
  with_machine(quick_tanks, Script { steps: [:sleep(2s)] }, [], scene)
}

pub fn start_controller(line: Str = quick_run_line) -> HostProcess {
  process = start_command(line)
  wait(500ms)
  process
}

// Starts a leader and a standby, and puts them in /proc for the status view to find.
pub fn start_visible_pair(line: Str) -> (HostProcess, HostProcess) {
  pair = (start_controller(line), start_controller(line))
  for pid in standby_pids() + [leader_pid()] { show_process(pid) }
  pair
}

pub const even_meals = """
  a gap=2h ration=300 08:00=100 12:00=100 17:00=100
  b gap=2h ration=300 08:00=100 12:00=100 17:00=100
  """

pub const uneven_meals = """
  a gap=2h ration=300 08:00=60 12:00=100 17:00=140
  b gap=2h ration=300 08:00=60 12:00=100 17:00=140
  """

// It's 06:00 on 2027-01-08 in London, and the meals are hours apart. The dispenser takes no time,
// and no controller has started. The scene's times are on that date.
pub fn with_new_daily_farm(tanks: Str, scene: fn()) {
  with_machine(tanks, Script {}, ["TZ=GMT0BST,M3.5.0/1,M10.5.0"], () => {
    move_clock(time_until("06:00"))
    scene()
  })
}

// The same, once two controllers have started. The scene is given the leader.
pub fn with_daily_farm(tanks: Str = even_meals, scene: fn(HostProcess)) {
  with_new_daily_farm(tanks, () => scene(start_both()))
}

// Returns the leader.
pub fn start_both() -> HostProcess { start_visible_pair(run_line).0 }

// Returns the new leader.
pub fn restart_with_limit(limit: Duration) -> HostProcess {
  main_host().send_sigterm()
  start_visible_pair("{run_line} --time-limit {limit}").0
}

// A time on another date is written as 2027-01-09T08:00.
pub fn time_until(when: Str) -> Duration {
  (date, clock) = if when.cut('T') is (day, some(rest)) {
    (day, rest)
  } else {
    ("2027-01-08", when)
  }

  (some(day), some(time)) = (Date.parse(date), TimeOfDay.parse(clock)) else panic("bad time")
  day.at(time) - main_host().run_function(() => Clock.now())
}

// The controllers sleep until each of these times, and then run for a second. That wakes one that
// was suspended.
pub fn visit(clocks: Str) {
  for clock in clocks.words() {
    time = time_until(clock)
    main_host().pause(time)
    wait(time)
    wait(1s)
  }
}

pub fn attempt(command: Str, tank: Str = "a") -> CommandResult {
  run_command("{command.replace("@", "2027-01-08T")} --folder farm --tank {tank}")
}

// Runs a command that should succeed with no warning. In its text, @ stands for the date.
pub fn order(command: Str, tank: Str = "a") -> Text {
  result = attempt(command, tank)
  expect result.exit_code == 0 and result.stderr == ""
  result.stdout
}

// A line for each command that gives an order.
pub const every_command: List<Text> = [
  "fast --folder farm --tank a --from 2027-01-08T11:00 --until 2027-01-08T13:00",
  "fed --folder farm --tank a --grams 7 --at 2027-01-08T05:00",
  "resume --folder farm --tank a",
  "serve --folder farm --tank a",
]

// Runs a `fed` that should succeed, and returns what it warns of.
pub fn warnings(options: Str, tank: Str = "a") -> Text {
  result = attempt("fed {options}", tank)
  subjects = ["gap", "ration", "fast"].filter(subject => result.stderr.contains(subject))
  expect result.exit_code == 0 and result.stderr.lines().size == subjects.size
  subjects.join(" ")
}

pub fn expect_refusal(result: CommandResult, why: Str) {
  expect result.exit_code == 2 and result.stdout == "" and result.stderr.contains(why)
  expect order_paths().is_empty()
}

pub fn has_said(process: HostProcess, words: Str) -> Bool { process.stderr().contains(words) }

fn arguments_of(program: Str) -> List<List<Text>> {
  Exec.calls.filter(call => call[0] == program).map(call => copy call[1..])
}

// Each run of the dispenser so far, as in "a 100, b 50".
pub fn dispensed() -> Text {
  arguments_of("dispense").map(call => call.join(" ")).join(", ")
}

// The same without the grams, as in "a b".
pub fn tanks_fed() -> Text { arguments_of("dispense").map(call => copy call[0]).join(" ") }

// Each alarm's reason, as in "flagged, trouble".
pub fn alarms() -> Text { arguments_of("alarm").map(call => copy call[0]).join(", ") }

// Each `flagged` alarm's message.
pub fn flagged_alarms() -> List<Text> {
  arguments_of("alarm")
    .filter(call => call[0] == "flagged")
    .map(call => call[1..].join(" and pid "))
}

pub fn status() -> CommandResult { run_command("status --folder farm") }

// The tank's line in the status view, with single spaces.
pub fn row(tank: Str = "a") -> Text {
  view = status().stdout
  line = view.lines().first_where(text => text.starts_with("{tank} ")) else panic("no such row")
  line.words().list()[1..].join(" ")
}

pub fn order_paths() -> List<Text> { paths_in("farm/orders/") }

pub fn paths_in(folder: Str) -> List<Text> {
  main_host().edit_disk(disk => disk.files.keys().filter(path => path.starts_with(folder)))
}

pub fn read_journal() -> Text { read_file("farm/journal") else panic("there's no journal") }
pub fn write_journal(text: Str) { write_file("farm/journal", text) }
pub fn journal_has(words: Str) -> Bool { read_file("farm/journal")?.contains(words) == true }
pub fn has_started() -> Bool { journal_has(`"type":"started"`) }

// Kills the leader as if just after it started the first dispenser, and returns its journal.
pub fn kill_before_pid_is_recorded(leader: HostProcess) -> Text {
  expect becomes_true(10s, () => dispensed() == "a 100")
  leader.signal(:kill)
  kept = read_journal().lines().filter(line => not line.contains(`"type":"running"`)).join("\n")
  write_journal("{kept}\n")
  "{kept}\n"
}

// From now on, it looks as if the machine has restarted.
pub fn change_boot_id() { write_file(boot_id, "second\n") }

pub fn remove_dispensing_command() {
  Exec.only_scripts = true
  Exec.scripts.retain(script => script.program != "dispense")
}

fn first_pid_in(json: Str) -> Int {
  json.cut_text(`"pid":`).1?.cut(',').0.to_int() else panic("there's no pid")
}

pub fn leader_pid() -> Int {
  first_pid_in(read_file("farm/heartbeat") else panic("nobody has led"))
}

pub fn standby_pids() -> List<Int> {
  paths_in("farm/standbys/").filter_map(path => path.cut_last('/').1?.to_int())
}

// Puts a process in /proc. Its state is S if it's well, T if it's suspended, D if it can't be
// killed and Z if it has exited. `started` is an uptime.
pub fn show_process(pid: Int, state: Str = "S", started: Duration = 0s) {
  write_file("/proc/{pid}/stat", stat_line(pid, pid, started, state))
}

pub fn remove_process(pid: Int) { remove_file("/proc/{pid}/stat") }

// Adds a process with the mark that the first dispenser was given, and returns its pid.
pub fn add_marked_dispenser(state: Str = "S", started: Duration = 0s) -> Int {
  (pid, mark) = (70, copy Exec.start_settings.flat_map(start => copy start.env)[0].value)
  show_process(pid, state, started)
  write_file("/proc/{pid}/environ", "FEEDER_FARM={mark}")
  pid
}

// Shows the running dispenser with no mark, so that only the journal leads to it. Returns its pid.
pub fn add_hidden_dispenser(state: Str = "S") -> Int {
  wait(200ms)
  pid = first_pid_in(read_journal())
  show_process(pid, state)
  pid
}
