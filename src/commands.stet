// The commands that record an order. They take no lock, and never write the journal.
import codec
import system
import time { Date, TimeOfDay }
import zone { LocalTime, Zone }
import ./breaches
import ./calendar { moment_text }
import ./entries { clock_text, meal_name }
import ./journal { Journal }
import ./ledger { OpenFeeding }
import ./order_files
import ./orders { Action, Fast, HandFeeding, Order, Period, Resume, Serve }
import ./rules { Obstacle }
import ./schedule { Plan, Problem }
import ./stamp { Stamp }

pub type Refusal =
  | unknown_tank(Text)
  | malformed_time(Text)
  | skipped_time(Text)
  | repeated_time(Text)
  | empty_fast
  | future_feeding
  | bad_grams
  | cannot_serve(tank: Text, Obstacle, Zone)

pub Refusal is Shown {
  fn text(self) -> LogLine {
    match self {
      :unknown_tank(tank) => "tank {tank} isn't in the farm's schedule"
      :malformed_time(text) => "{text} isn't a time like 2027-01-08T06:00"
      :skipped_time(text) => "the clocks skip {text}"
      :repeated_time(text) => "the clocks repeat {text}"
      :empty_fast => "--until has to be after the fast's start"
      :future_feeding => "--at is in the future"
      :bad_grams => Problem.bad_grams.message
      :cannot_serve(tank, obstacle, zone) => system.unquoted_line(match obstacle {
        :no_meal_left => "tank {tank} has no meal left today"
        :under_way(meal) => "{meal_name(tank, meal)}: this feeding hasn't ended"
        :still_due(meal) => "{meal_name(tank, meal)}: this meal is still due, and comes first"
        :settled(meal) =>
          "{meal_name(tank, meal)}: this meal has been served, fed by hand or dropped already"
        :ruled_out(_, :fasting) => "tank {tank} is fasting"
        :ruled_out(meal, reason) =>
          "{meal_name(tank, meal)}: this meal can't be served, as {reason.message}"
        :too_soon(gap_ends) => "tank {tank}'s minimum gap lasts until {moment_text(gap_ends, zone)}"
      })
    }
  }
}

// A tank, as a command finds it.
pub type Tank { name: Text, plan: Plan, folder: Path, zone: Zone, journal: Journal, now: Stamp }

pub fn Tank.find(folder: Path, name: Str, local_zone: Zone) -> Tank {
  // The controllers report damage, and it mustn't keep an order from being recorded.
  farm = Journal.open(folder, :read_past)
  plan = copy farm.ledger.plans.first_where(line => line.tank == name)
    else fail Refusal.unknown_tank(name)
  Tank { name, plan, folder, zone: local_zone, journal: farm, now: stamp.now(stamp.read_boot_id()) }
}

pub data Report { lines: List<Text>, warnings: List<Text> = [] }

pub fn Tank.fast(take self, from_text: Text?, until_text: Str) -> Report {
  claim if succeeds { order_files.save returned _ and Journal.follow called }
  claim before Journal.follow(_) { order_files.save returned _ }
  claim if fails Refusal(_) { order_files.save never called }

  from = if from_text is some(text) { max(parse_time(text, @zone), @now.wall) } else { @now.wall }
  until = parse_time(until_text, @zone)
  if until <= from { fail Refusal.empty_fast }

  order = @record("fast", :fast(Period { from, until }))
  fast = Fast { id: order.id, from, until }
  @report(order, ["{@name}: fasting {fast.text(@zone)}"])
}

pub fn Tank.resume(take self) -> Report {
  fasts = @journal.ledger.orders.fasts_left(@name, @now.wall)
  if fasts.is_empty() {
    @journal.sync_orders()
    return Report { lines: ["{@name}: there's no fast to end"], warnings: @damage_warnings() }
  }

  order = @record("resume", :resume(Resume { fasts: fasts.map(fast => copy fast.id) }))
  @report(order, fasts.map(fast => {
    "{@name}: {if fast.from <= @now.wall { "ended" } else { "canceled" }} the fast {fast.text(@zone)}"
  }))
}

pub fn Tank.fed(take self, grams_text: Str, at_text: Text?) -> Report {
  claim if succeeds { order_files.save returned _ and Journal.follow called }
  claim before Journal.follow(_) { order_files.save returned _ }
  claim if fails Refusal(_) { order_files.save never called }

  grams = schedule.parse_grams(grams_text) catch _ { fail Refusal.bad_grams }
  at = if at_text is some(text) { parse_time(text, @zone) } else { @now.wall }
  if at > @now.wall { fail Refusal.future_feeding }

  // The meal before it might be off the start of the calendar.
  if at_text is some(text) and text.starts_with("0000") { fail Refusal.malformed_time(text) }

  fed = rules.hand_feeding(grams, at, @plan, @journal.ledger, @zone)
  order = @record("fed", :fed(fed))
  var report = @report(order, ["{@name}: fed {grams} g at {moment_text(at, @zone)}"])
  if fed.replaces is some(replaced) and @journal.ledger.fate(@name, replaced.meal) == :by_hand {
    report.lines[0].add(", in place of the {clock_text(replaced.meal.time)} meal")
  }

  report.warnings += breaches.warnings(HandFeeding(fed, order), @plan, @journal.ledger, @now)
  report
}

pub fn Tank.serve(take self) -> Report {
  claim if succeeds { order_files.save returned _ }
  claim if fails Refusal(_) { order_files.save never called }

  // Its one order names the meal that the rules chose, and nothing else.
  claim order_files.save.calls.size <= 1
  claim before order_files.save(_, saved) {
    last rules.meal_to_serve returned chosen
      and saved.tank == @name
      and saved.action == :serve(Serve { meal: chosen.due })
  }

  meal = rules.meal_to_serve(@plan, @journal.ledger, @zone, @now) catch obstacle {
    fail Refusal.cannot_serve(@name, obstacle, @zone)
  }

  order = @record("serve", :serve(Serve { meal: meal.due }))
  line = "{@name}: serving the {clock_text(meal.due.time)} meal early, {meal.grams} g"
  Report { lines: [line, @receipt(order)], warnings: @damage_warnings() }
}

fn Tank.record(self, command: Str, action: Action) -> Order {
  id = "{command}-{@zone.to_local(@now.wall).date}-{codec.hex(Random.bytes(8))}"
  order = Order { id, tank: @name, action, at: @now, under_way: @under_way()?.at }
  order_files.save(@folder, order)
  order
}

// A feeding that started before the order was saved may go ahead, so this has to look again.
fn Tank.report(edit self, order: Order, take lines: List<Text>) -> Report {
  claim Journal.follow called

  var warnings = @damage_warnings()
  earlier = @under_way()
  @journal.catch_up(:read_past) catch e {
    warnings.push("a feeding may be under way, as the farm couldn't be read again: {e}")
  }

  lines.push(@receipt(order))
  if (@under_way() else earlier) is some(open) {
    name = meal_name(@name, open.feeding.meal)
    lines.push("{name}: this feeding was already under way, and is left to finish")
  }

  Report { lines, warnings }
}

fn Tank.receipt(self, order: Order) -> Text {
  "recorded in {@folder}/orders/{order_files.name_of(order)}"
}

fn Tank.under_way(self) -> OpenFeeding? {
  open = try @journal.ledger.open
  if open.feeding.tank == @name and open.at.boot == @now.boot { open } else { none }
}

// It may be a fast that `resume` should have ended, and that comes back if it's restored.
fn Tank.damage_warnings(self) -> List<Text> {
  @journal.orders.check_undamaged() catch e { return ["{e}, and was left out"] }
  []
}

fn parse_time(text: Str, local_zone: Zone) -> Moment {
  local = parse_local(text) else fail Refusal.malformed_time(text)
  match local_zone.to_moment(local) {
    :unique(moment) => moment
    :skipped(_, _) => fail Refusal.skipped_time(text)
    :ambiguous(_, _) => fail Refusal.repeated_time(text)
  }
}

fn parse_local(text: Str) -> LocalTime? {
  (date, some(clock)) = text.cut('T') else return none
  if clock.size > "HH:MM:SS".size { return none }
  LocalTime { date: try Date.parse(date), time: try TimeOfDay.parse(clock) }
}
