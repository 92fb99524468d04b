// The technician's view of the farm. It takes no lock, so it can't hold a controller up.
import unicode
import zone { LocalTime, Zone }
import ./calendar { Meal }
import ./entries { DropReason }
import ./flags
import ./forecast
import ./journal { Journal }
import ./ledger { Flag, Ledger }
import ./presence { Presence }
import ./rules
import ./schedule { Plan }
import ./stamp { Stamp }

pub data Status {
  now: Stamp,
  leader: Presence?,
  standbys: List<Presence>,
  suspended: List<Presence> = [],  // those of the standbys
  ledger: Ledger,
  acknowledged: Set<Text> = Set(),
}

pub fn read(folder: Path) -> Status {
  journal = Journal.open(folder, :stop)
  boot = stamp.read_boot_id()
  standbys = presence.standbys(folder, boot)
  var leader = presence.last_beat(folder)
  if leader is some(last)
      and (standbys.any(standby => standby.pid == last.pid) or not last.is_alive(boot)) {
    leader = none
  }

  acknowledged = flags.read_acknowledged(folder)
  suspended = standbys.filter(standby => standby.is_suspended())
  Status { now: stamp.now(boot), leader, standbys, suspended, ledger: journal.ledger, acknowledged }
}

// Takes the current flags off the view, and returns them.
pub fn acknowledge(folder: Path) -> List<Flag> {
  current = read(folder).flags()
  flags.acknowledge(folder, current)
  current
}

fn Status.flags(self) -> List<Flag> { flags.unacknowledged(@ledger, @acknowledged) }

pub fn Status.needs_attention(self) -> Bool {
  claim every tank: Text, meal: LocalTime {
    if @ledger.is_in_doubt(tank, meal) and not @acknowledged.has(entries.meal_name(tank, meal)) {
      result
    }
  }

  @leader is none
    or @is_frozen()
    or @is_stuck()
    or @standbys.is_empty()
    or not @suspended.is_empty()
    or @standbys.any(standby => @disagrees(standby))
    or not @flags().is_empty()
}

pub fn Status.text(self, local_zone: Zone) -> Text {
  standbys = @standbys.map(standby => @standby_text(standby)).join(", ")
  var text = "Leader:  {@leader_text()}\n"
  text.add("Standby: {if standbys == "" { "NONE" } else { standbys }}\n")
  if @ledger.open is some(open) {
    name = entries.meal_name(open.feeding.tank, open.feeding.meal)
    text.add("Feeding: {name}, begun {@now.since(open.at).seconds()}s ago\n")
  }

  var rows: List<List<Text>> = [["Tank", "Today", "Last fed", "Today's meals"]]
  for plan in @ledger.plans { rows.push(@tank_row(plan, local_zone)) }
  text.add("\n{unicode.format_table(rows, [])}")
  text.add(section("Fasts", @fast_lines(local_zone)))
  text.add(section("Today's hand feedings", @hand_feeding_lines(local_zone)))

  current = @flags()
  if not current.is_empty() {
    text.add("\nCheck these feedings, which were counted as given:\n")
  }

  for flag in current { text.add("  {flag.name}: {flag.doubt}\n") }
  text
}

fn section(title: Str, lines: [Text]) -> Text {
  if lines.is_empty() { "" } else { "\n{title}:\n  {lines.join("\n  ")}\n" }
}

fn Status.fast_lines(self, local_zone: Zone) -> List<Text> {
  @ledger.orders.tanks().flat_map(tank => {
    @ledger.orders.fasts_left(tank, @now.wall).map(fast => "{tank} {fast.text(local_zone)}")
  })
}

fn Status.hand_feeding_lines(self, local_zone: Zone) -> List<Text> {
  today = local_zone.to_local(@now.wall).date
  @ledger.orders.tanks().flat_map(tank => {
    feedings = @ledger.orders.hand_feedings(tank).filter(fed => fed.day == today)
    feedings
      .sorted_by(fed => fed.at.wall)
      .map(fed => "{tank} {calendar.moment_text(fed.at.wall, local_zone)}: {fed.grams} g")
  })
}

// A takeover by this standby would change the schedule.
fn Status.disagrees(self, standby: Presence) -> Bool {
  @leader is some(leader) and leader.schedule != standby.schedule
}

fn Status.is_frozen(self) -> Bool {
  @leader is some(leader) and @now.uptime - leader.uptime >= leader.freeze_after
}

fn Status.is_stuck(self) -> Bool { @leader?.is_stuck else false }

fn Status.leader_text(self) -> Text {
  leader = @leader else return "NONE"
  var text = "pid {leader.pid}"
  if @is_frozen() {
    text.add(", FROZEN for {(@now.uptime - leader.uptime).seconds()}s")
  }

  if @is_stuck() {
    text.add(", waiting for a STUCK dispenser that can't be killed")
  }

  text
}

fn Status.standby_text(self, standby: Presence) -> Text {
  var text = "pid {standby.pid}"
  if @suspended.has(standby) { text.add(" (SUSPENDED)") }
  if @disagrees(standby) { text.add(" (with a DIFFERENT schedule)") }
  text
}

fn Status.tank_row(self, plan: Plan, local_zone: Zone) -> List<Text> {
  local = local_zone.to_local(@now.wall)
  current = calendar.latest_meal(plan, local).due
  times = Set.of(plan.timetable() + @ledger.times_had(plan.tank, local.date)).keys().sorted()
  foreseen = forecast.drops(plan, @ledger, local_zone, @now)
  early = rules.early_meal(plan, @ledger, local_zone, @now.wall)?.due
  meals = times.map(time => {
    meal = LocalTime { date: local.date, time }
    state = @meal_state(plan, meal, current, early, foreseen.get(time))
    "{entries.clock_text(time)} {state}"
  })

  [
    plan.tank,
    "{@ledger.grams_on(plan.tank, local.date)} of {plan.ration} g",
    @ledger.last_fed(plan.tank, @now).map(fed => local_zone.format("%Y-%m-%d %H:%M", fed.wall))
      else "never",
    meals.join(", "),
  ]
}

fn Status.meal_state(
  self,
  plan: Plan,
  meal: LocalTime,
  current: LocalTime,
  early: LocalTime?,
  foreseen: DropReason?,
) -> Text {
  match @ledger.fate(plan.tank, meal) {
    some(:feeding) => "under way"
    some(:ended(:given)) => "given"
    some(:by_hand) => "by hand"
    some(:ended(_) | :ending_lost) => "in doubt"
    some(:dropped(:not_scheduled)) => "not owed"
    some(:dropped(reason)) => "dropped ({reason.name})"
    none if meal == early => "due"  // It goes before any fast that covers its own time.
    none if foreseen is some(reason) => "dropped ({reason.name})"
    none if meal == current => "due"
    none => if calendar.is_before(meal, current) { "not served" } else { "to come" }
  }
}
