import cli
import exec
import io
import system
import zone
import ./alarm
import ./commands { Report, Tank }
import ./controller
import ./dispenser
import ./drill
import ./output { LossyLog }
import ./schedule
import ./status

// Every feeding goes through the one function whose claims cover it.
claim never uses dispenser.start except [controller.Controller.feed]
claim never uses Exec.spawn except [dispenser.start, alarm.Alarm.sound, drill.run]

// Feeds a fish farm's tanks from two controllers, a leader and a standby.
type Feeder =
  | run(Run)         // run a controller, which leads if no other does
  | status(Farm)     // show the controllers, today's meals and the flagged feedings
  | ack(Farm)        // clear the flagged feedings and their alarm, once you've checked them
  | fast(Fast)       // keep a tank from being fed for a time
  | resume(OneTank)  // end a tank's fasts, and cancel those to come
  | fed(Fed)         // record feed that you gave by hand
  | serve(OneTank)   // serve a tank's next meal now, ahead of its time
  | drill(Drill)     // kill leaders at awkward moments, on a pretend farm

data Run {
  folder: cli.File,                   // where both controllers keep the journal
  schedule: cli.File,                 // the tanks and their meals
  dispense: cli.Setting,              // feeds one meal, given the tank and the grams
  alarm: cli.Setting,                 // calls for help, given a reason, a message and perhaps a pid
  time_limit: TimeLimit = 2m,         // how long a dispenser may run
  freeze_after: FreezeTime = 10s,     // how long the leader may be silent
  freeze_at: controller.DrillPoint?,  // only for the drill: freeze at this point in a feeding
}

data Farm {
  folder: cli.File,  // the controllers' folder
}

data Fast {
  folder: cli.File,  // the controllers' folder
  tank: Text,        // its name in the schedule
  until: Text,       // when the fast ends, in local time, such as 2027-01-08T06:00
  from: Text?,       // when it starts, if that's later than now
}

data OneTank {
  folder: cli.File,  // the controllers' folder
  tank: Text,        // its name in the schedule
}

data Fed {
  folder: cli.File,  // the controllers' folder
  tank: Text,        // its name in the schedule
  grams: Text,       // how much you gave
  at: Text?,         // when you gave it, in local time, if that wasn't just now
}

data Drill {
  folder: cli.File,  // a new folder, for the drill's journals and logs
}

type TimeLimit = Duration where it > 0s

// A healthy leader beats four times a second.
type FreezeTime = Duration where it >= 1s

Feeder is cli.Cli
Drill is cli.Cli { folder as "--folder FOLDER" }
Farm is cli.Cli { folder as "--folder FOLDER" }
OneTank is cli.Cli { folder as "--folder FOLDER", tank as "--tank TANK" }

Fast is cli.Cli {
  folder as "--folder FOLDER"
  tank as "--tank TANK"
  until as "--until TIME"
  from as "--from TIME"
}

Fed is cli.Cli {
  folder as "--folder FOLDER"
  tank as "--tank TANK"
  grams as "--grams N"
  at as "--at TIME"
}

Run is cli.Cli {
  folder as "--folder FOLDER"
  schedule as "--schedule FILE"
  dispense as "--dispense PROGRAM"
  alarm as "--alarm PROGRAM"
  time_limit as "--time-limit DURATION"
  freeze_after as "--freeze-after DURATION"
  freeze_at as "--freeze-at POINT"
}

fn run_controller(run: Run) -> u8 {
  plans = schedule.parse(io.read_text(run.schedule.path()))
  dispenser.check_exists(run.dispense.setting())
  alarm.check_exists(run.alarm)
  options = controller.Options {
    folder: run.folder.path(),
    plans,
    zone: zone.local(system.time_zone()),
    dispense: run.dispense,
    time_limit: run.time_limit,
    alarm: run.alarm,
    freeze_after: run.freeze_after,
    freeze_at: run.freeze_at,
  }

  match Exec.standard_stream(:error) {
    :ok(stream) => with Log = LossyLog { stream } { controller.run(options) }
    :failed(_) => controller.run(options)  // There's no such stream, as on a simulated machine.
  }

  0
}

fn show_status(folder: Path) -> u8 {
  farm = status.read(folder)
  io.write_stdout(farm.text(zone.local(system.time_zone())))
  if farm.needs_attention() { 1 } else { 0 }
}

fn acknowledge(folder: Path) -> u8 {
  for flag in status.acknowledge(folder) { Console.print("acknowledged {flag.name}: {flag.doubt}") }
  0
}

fn find_tank(folder: Path, name: Str) -> Tank {
  Tank.find(folder, name, zone.local(system.time_zone()))
}

fn print_report(report: Report) -> u8 {
  for line in report.lines { Console.print(line) }
  for warning in report.warnings { io.print_error("warning: {warning}") }
  0
}

pub fn main() -> u8 {
  command = cli.read<Feeder>("feeder", reject_repeats: true) catch e { return cli.report(e) }
  {
    match command {
      :run(run) => run_controller(run)
      :status(farm) => show_status(farm.folder.path())
      :ack(farm) => acknowledge(farm.folder.path())
      :fast(fast) =>
        print_report(find_tank(fast.folder.path(), fast.tank).fast(fast.from, fast.until))
      :resume(resume) => print_report(find_tank(resume.folder.path(), resume.tank).resume())
      :fed(fed) => print_report(find_tank(fed.folder.path(), fed.tank).fed(fed.grams, fed.at))
      :serve(serve) => print_report(find_tank(serve.folder.path(), serve.tank).serve())
      :drill(options) => if drill.run(options.folder.path()) { 0 } else { 1 }
    }
  } catch e {
    io.report(2, "feeder: {e}")
  }
}
