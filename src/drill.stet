// Kills real leaders at awkward moments, and checks what their standbys then do.
import exec
import file_details
import tasks
import ./controller { DrillPoint }
import ./rig { Behavior, Rig, check, first_tank, wait_until }

// The leader freezes at `point` in the first tank's feeding, and is killed there. The last three
// columns are what should become of that feeding.
table Round | point: DrillPoint | is_torn: Bool | dispenser: Behavior | begins: Int | finishes: Int
    | is_flagged: Bool {
  before_the_first_entry     | :before_start | false | :quick  | 1 | 1 | false
  during_the_first_entry     | :after_start  | true  | :quick  | 1 | 1 | false
  after_the_first_entry      | :after_start  | false | :quick  | 0 | 0 | true
  before_the_pid_is_recorded | :after_spawn  | false | :slow   | 1 | 1 | true
  while_the_pid_is_recorded  | :dispensing   | true  | :slow   | 1 | 1 | true
  with_a_slow_dispenser      | :dispensing   | false | :slow   | 1 | 1 | true
  with_a_hidden_dispenser    | :dispensing   | false | :hidden | 1 | 1 | true
  with_a_stuck_dispenser     | :dispensing   | false | :stuck  | 1 | 0 | true
  before_the_last_entry      | :before_end   | false | :quick  | 1 | 1 | true
  during_the_last_entry      | :after_end    | true  | :quick  | 1 | 1 | true
  after_the_last_entry       | :after_end    | false | :quick  | 1 | 1 | false
}

// Returns whether every round passed. The folder has to be new, so it can't be a real farm's.
pub fn run(folder: Path) -> Bool {
  file_details.make_folder(folder, 0o777)
  results = tasks.map(Round.all, 4, round => {
    report(round.name, () => play(round, "{folder}/{round.name}"))
  })

  twice = report("and_then_its_successor", () => kill_twice("{folder}/twice"))
  at_random = report("again_and_again_at_random", () => kill_at_random("{folder}/at_random"))
  results.all(has_passed => has_passed) and twice and at_random
}

fn report<E: Shown>(name: Str, play_round: fn() fails E) -> Bool {
  title = "leader killed {name.replace("_", " ")}"
  play_round() catch e {
    Console.print("FAILED  {title}: {e}")
    return false
  }

  Console.print("ok      {title}")
  true
}

fn play(round: Round, folder: Path) {
  farm = Rig(folder, 2, round.dispenser)
  leader = farm.start_controller(round.point)
  wait_for_freeze(leader)
  if round.is_torn { farm.tear_last_entry() }

  standby = farm.start_controller()
  wait_until("the alarm", () => farm.times_alarm_said("frozen {Exec.pid(leader)}") == 1)
  check(farm.times_dispenser_said("began tank-1") == 0, "the standby fed without the lock")
  kill(leader)
  wait_until("the takeover", () => farm.status().leader?.pid == Exec.pid(standby))

  // This gives a new leader that has overlooked the dispenser time to start another.
  _ = tasks.sleep(1.5s)
  farm.release_dispenser()

  flagged = farm.audit()
  begins = farm.times_dispenser_said("began {first_tank}")
  finishes = farm.times_dispenser_said("finished {first_tank}")
  check(begins == round.begins, "the dispenser began {begins} times")
  check(finishes == round.finishes, "the dispenser finished {finishes} times")
  check(
    flagged.size == Int(round.is_flagged) and flagged.all(tank => tank == first_tank),
    "the flagged tanks were {flagged}",
  )
}

// The second leader dies during its takeover, so the third finds the first one's dispenser.
fn kill_twice(folder: Path) {
  farm = Rig(folder, 2, :hidden)
  first = farm.start_controller(:dispensing)
  wait_for_freeze(first)
  kill(first)

  second = farm.start_controller()
  wait_until("the takeover", () => farm.status().leader?.pid == Exec.pid(second))
  third = farm.start_controller()
  kill(second)
  _ = tasks.sleep(1.5s)
  farm.release_dispenser()

  flagged = farm.audit()
  kill(third)
  check(flagged == [first_tank], "the flagged tanks were {flagged}")
}

// Until every tank has been fed, one controller or the other is killed and replaced, or is asked to
// hand over.
fn kill_at_random(folder: Path) {
  farm = Rig(folder, 40, :quick)
  var controllers: List<exec.Child> = [farm.start_controller(), farm.start_controller()]
  deadline = Clock.monotonic() + 20s
  while Clock.monotonic() < deadline and farm.times_dispenser_said("began tank-39") == 0 {
    _ = tasks.sleep(1ms * Random.below(300))

    // Each new leader waits afresh for an unseen dispenser, so one has to be left to finish that.
    view = farm.status()
    if view.ledger.open is some(open) and view.now.since(open.at) > 1s { continue }

    chosen = Random.below(2)
    if Random.below(5) == 0 and farm.status().leader?.pid == Exec.pid(controllers[chosen]) {
      _ = Exec.signal(controllers[chosen], :usr1, false)
    } else {
      kill(controllers[chosen])
      controllers[chosen] = farm.start_controller()
    }
  }

  _ = farm.audit()
}

fn wait_for_freeze(leader: exec.Child) {
  check(tasks.limit_waits(30s, () => Exec.wait(leader)) is :stopped(_), "the leader didn't freeze")
}

fn kill(controller: exec.Child) { _ = exec.stop(controller, :kill, 0s) }
