import cli
import io
import system
import zone
import ./controller
import ./dispenser
import ./schedule

// Feeds a fish farm's tanks from two controllers, a leader and a standby.
type Feeder =
  | run(Run)  // run a controller, which leads if no other does

data Run {
  folder: cli.File,            // where both controllers keep the journal
  schedule: cli.File,          // the tanks and their meals
  dispense: cli.Setting,       // feeds one meal, given the tank and the grams
  time_limit: TimeLimit = 2m,  // how long a dispenser may run
}

type TimeLimit = Duration where it > 0s

Feeder is cli.Cli

Run is cli.Cli {
  folder as "--folder FOLDER"
  schedule as "--schedule FILE"
  dispense as "--dispense PROGRAM"
  time_limit as "--time-limit DURATION"
}

fn run_controller(run: Run) {
  plans = schedule.parse(io.read_text(run.schedule.path()))
  dispenser.check_exists(run.dispense.setting())
  controller.run(controller.Options {
    folder: run.folder.path(),
    plans,
    zone: zone.local(system.time_zone()),
    dispense: run.dispense,
    time_limit: run.time_limit,
  })
}

fn main() -> u8 {
  command = cli.read<Feeder>("feeder") catch e { return cli.report(e) }
  match command {
    :run(run) => run_controller(run) catch e { return io.report(2, "feeder: {e}") }
  }

  0
}
