// The commands that record an order. They take no lock, and never write the journal.
import codec
import system
import time { Date, TimeOfDay }
import zone { LocalTime, Zone }
import ./breaches
import ./calendar { moment_text }
import ./entries { clock_text, meal_name }
import ./journal { Journal }
import ./ledger { OpenFeeding }
import ./order_files
import ./orders { Action, Fast, Fed, HandFeeding, Order, Period, Resume, Serve }
import ./rules { Obstacle }
import ./schedule { Plan, Problem }
import ./stamp { Stamp }

pub type Refusal =
  | unknown_tank(Text)
  | malformed_time(Text)
  | skipped_time(Text)
  | repeated_time(Text)
  | empty_fast
  | future_feeding
  | bad_grams
  | cannot_serve(tank: Text, Obstacle, Zone)

pub Refusal is Shown {
  fn text(self) -> LogLine {
    match self {
      :unknown_tank(tank) => "tank {tank} isn't in the farm's schedule"
      :malformed_time(text) => "{text} isn't a time like 2027-01-08T06:00"
      :skipped_time(text) => "the clocks skip {text}"
      :repeated_time(text) => "the clocks repeat {text}"
      :empty_fast => "--until has to be after the fast's start"
      :future_feeding => "--at is in the future"
      :bad_grams => Problem.bad_grams.message
      :cannot_serve(tank, obstacle, zone) => system.unquoted_line(match obstacle {
        :no_meal_left => "tank {tank} has no meal left today"
        :under_way(meal) => "{meal_name(tank, meal)}: this feeding hasn't ended"
        :still_due(meal) => "{meal_name(tank, meal)}: this meal is still due, and comes first"
        :settled(meal) =>
          "{meal_name(tank, meal)}: this meal has been served, fed by hand or dropped already"
        :ruled_out(_, :fasting) => "tank {tank} is fasting"
        :ruled_out(meal, reason) =>
          "{meal_name(tank, meal)}: this meal can't be served, as {reason.message}"
        :too_soon(gap_ends) => "tank {tank}'s minimum gap lasts until {moment_text(gap_ends, zone)}"
      })
    }
  }
}

// A tank, as a command finds it.
pub type Tank { name: Text, plan: Plan, folder: Path, zone: Zone, journal: Journal, now: Stamp }

pub fn Tank.find(folder: Path, name: Str, local_zone: Zone) -> Tank {
  // The controllers report damage, and it mustn't keep an order from being recorded.
  farm = Journal.open(folder, :read_past)
  plan = copy farm.ledger.plans.first_where(line => line.tank == name)
    else fail Refusal.unknown_tank(name)
  Tank { name, plan, folder, zone: local_zone, journal: farm, now: stamp.now(stamp.read_boot_id()) }
}

pub data Report { lines: List<Text>, warnings: List<Text> = [] }

pub fn Tank.fast(take self, from_text: Text?, until_text: Str) -> Report {
  claim if succeeds { order_files.save returned _ and Journal.follow called }
  claim before Journal.follow(_) { order_files.save returned _ }
  claim if fails Refusal(_) { order_files.save never called }

  from = if from_text is some(text) { max(parse_time(text, @zone), @now.wall) } else { @now.wall }
  until = parse_time(until_text, @zone)
  if until <= from { fail Refusal.empty_fast }

  var receipt = @record("fast", :fast(Period { from, until }))
  @look_for_feeding(edit receipt)
  fast = Fast { id: receipt.order.id, from, until }
  @report(["{@name}: fasting {fast.text(@zone)}"], receipt)
}

pub fn Tank.resume(take self) -> Report {
  fasts = @journal.ledger.orders.fasts_left(@name, @now.wall)
  if fasts.is_empty() {
    @journal.sync_orders()
    return Report { lines: ["{@name}: there's no fast to end"], warnings: @damage_warnings() }
  }

  var receipt = @record("resume", :resume(Resume { fasts: fasts.map(fast => copy fast.id) }))
  @look_for_feeding(edit receipt)
  lines = fasts.map(fast => {
    "{@name}: {if fast.from <= @now.wall { "ended" } else { "canceled" }} the fast {fast.text(@zone)}"
  })

  @report(lines, receipt)
}

pub fn Tank.fed(take self, grams_text: Str, at_text: Text?) -> Report {
  claim if succeeds { order_files.save returned _ and Journal.follow called }
  claim before Journal.follow(_) { order_files.save returned _ }
  claim if fails Refusal(_) { order_files.save never called }

  grams = schedule.parse_grams(grams_text) catch _ { fail Refusal.bad_grams }
  at = if at_text is some(text) { @parse_feeding_time(text) } else { @now.wall }
  fed = rules.hand_feeding(grams, at, @plan, @journal.ledger, @zone)
  var receipt = @record("fed", :fed(fed))
  @look_for_feeding(edit receipt)

  feeding = HandFeeding(fed, receipt.order)
  receipt.warnings += breaches.warnings(feeding, @plan, @journal.ledger, @now)
  @report(["{@name}: fed {grams} g at {moment_text(at, @zone)}{@replacement_text(fed)}"], receipt)
}

fn Tank.parse_feeding_time(self, text: Str) -> Moment {
  at = parse_time(text, @zone)
  if at > @now.wall { fail Refusal.future_feeding }

  // The meal before it might be off the start of the calendar.
  if @zone.to_local(at).date.year == 0 { fail Refusal.malformed_time(text) }
  at
}

// The order may name a meal that a leader has begun to serve, and then it takes no meal's place.
fn Tank.replacement_text(self, fed: Fed) -> Text {
  meal = fed.replaces?.meal else return ""
  if @journal.ledger.fate(@name, meal) != :by_hand { return "" }
  ", in place of the {clock_text(meal.time)} meal"
}

pub fn Tank.serve(take self) -> Report {
  claim if succeeds { order_files.save returned _ }
  claim if fails Refusal(_) { order_files.save never called }

  // Its one order names the meal that the rules chose, and nothing else.
  claim order_files.save.calls.size <= 1
  claim before order_files.save(_, saved) {
    last rules.meal_to_serve returned chosen
      and saved.tank == @name
      and saved.action == :serve(Serve { meal: chosen.due })
  }

  meal = rules.meal_to_serve(@plan, @journal.ledger, @zone, @now) catch obstacle {
    fail Refusal.cannot_serve(@name, obstacle, @zone)
  }

  // This order stops no feeding, so there's no need to look for one that it came too late for.
  receipt = @record("serve", :serve(Serve { meal: meal.due }))
  @report(["{@name}: serving the {clock_text(meal.due.time)} meal early, {meal.grams} g"], receipt)
}

// A saved order, and what the technician has to be told with it.
data Receipt { order: Order, warnings: List<Text>, under_way: OpenFeeding? = none }

fn Tank.record(self, command: Str, action: Action) -> Receipt {
  id = "{command}-{@zone.to_local(@now.wall).date}-{codec.hex(Random.bytes(8))}"
  order = Order { id, tank: @name, action, at: @now, under_way: @under_way()?.at }
  order_files.save(@folder, order)
  Receipt { order, warnings: @damage_warnings() }
}

// Reads the farm again, once the order is saved. A leader records a feeding and then reads the
// orders, so either it sees this order in time, or this finds its feeding. That's why `fast` and
// `fed` can promise that no feeding goes ahead regardless, except one that they report.
fn Tank.look_for_feeding(edit self, edit receipt: Receipt) {
  claim Journal.follow called

  earlier = @under_way()
  @journal.catch_up(:read_past) catch e {
    receipt.warnings.push("a feeding may be under way, as the farm couldn't be read again: {e}")
  }

  receipt.under_way = @under_way() else earlier
}

fn Tank.report(self, take lines: List<Text>, receipt: Receipt) -> Report {
  lines.push("recorded in {@folder}/orders/{order_files.name_of(receipt.order)}")
  if receipt.under_way is some(open) {
    name = meal_name(@name, open.feeding.meal)
    lines.push("{name}: this feeding was already under way, and is left to finish")
  }

  Report { lines, warnings: receipt.warnings }
}

fn Tank.under_way(self) -> OpenFeeding? {
  open = try @journal.ledger.open
  if open.feeding.tank == @name and open.at.boot == @now.boot { open } else { none }
}

// It may be a fast that `resume` should have ended, and that comes back if it's restored.
fn Tank.damage_warnings(self) -> List<Text> {
  @journal.check_orders() catch e { return ["{e}, and was left out"] }
  []
}

fn parse_time(text: Str, local_zone: Zone) -> Moment {
  local = parse_local(text) else fail Refusal.malformed_time(text)
  match local_zone.to_moment(local) {
    :unique(moment) => moment
    :skipped(_, _) => fail Refusal.skipped_time(text)
    :ambiguous(_, _) => fail Refusal.repeated_time(text)
  }
}

fn parse_local(text: Str) -> LocalTime? {
  (date, some(clock)) = text.cut('T') else return none
  if clock.size > "HH:MM:SS".size { return none }
  LocalTime { date: try Date.parse(date), time: try TimeOfDay.parse(clock) }
}
