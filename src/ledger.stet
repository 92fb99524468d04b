// What the journal's entries and the technician's orders add up to. Nothing else changes a Ledger,
// so a leader, a standby and the status view that have read the same ones believe the same things.
import time { Date, TimeOfDay }
import zone { LocalTime }
import ./entries { Dispenser, DropReason, Entry, Event, Feeding, Outcome }
import ./orders { Orders }
import ./schedule { Plan }
import ./stamp { Stamp }
import ./timetable { Timetable }

pub type Fate =
  | feeding
  | ended(Outcome)
  | ending_lost  // The line that said how it ended was damaged, and has been deleted.
  | dropped(DropReason)
  | by_hand

// Says why a meal is flagged, if it is.
fn Fate.doubt(self) -> Text? {
  match self {
    :ended(outcome) => outcome.doubt()
    :ending_lost => "the journal has lost how it ended"
    :feeding | :dropped(_) | :by_hand => none
  }
}

// A feeding that has started and hasn't ended. If it's withdrawn, the gap runs from
// `dispensed_before` again.
pub data OpenFeeding {
  feeding: Feeding,
  at: Stamp,
  dispenser: Dispenser? = none,
  dispensed_before: Stamp? = none,
}

type History {
  // Old meals and days are kept too, since the clock may be set back to any of them.
  fates: Map<LocalTime, Fate> = Map(),
  grams_by_day: Map<Date, Int> = Map(),
  timetables: Map<Timetable, Set<Date>> = Map(),  // the dates that had a meal given by each
  last_dispensed: Stamp? = none,
  last_meal: LocalTime? = none,
  runs: List<(Moment, Moment)> = [],  // when each feeding began and ended
}

pub type Ledger {
  pub readonly plans: List<Plan> = [],
  pub readonly open: OpenFeeding? = none,
  pub readonly orders: Orders,
  tanks: Map<Text, History> = Map(),
}
  // The open feeding is the only one that's unfinished, so no meal is left "under way".
  claim every tank: Text, meal: LocalTime {
    (@tanks.get(tank) is some(history) and history.fates.get(meal) is some(:feeding))
      == (@open is some(open) and open.feeding.tank == tank and open.feeding.meal == meal)
  }

pub fn Ledger.new() -> Ledger { Ledger { orders: Orders.of([]) } }

pub fn Ledger.set_orders(edit self, take current: Orders) { @orders = current }

// A leader may have decided a meal before it learned that a hand feeding had taken its place.
pub fn Ledger.fate(self, tank: Str, meal: LocalTime) -> Fate? {
  recorded = @recorded_fate(tank, meal)
  is_undispensed = recorded is none | some(:dropped(_))
  if is_undispensed and @orders.has_replaced(tank, meal) { :by_hand } else { recorded }
}

fn Ledger.recorded_fate(self, tank: Str, meal: LocalTime) -> Fate? {
  copy (try @tanks.get(tank)).fates.get(meal)
}

// A settled meal is never served, whatever its fate was.
pub fn Ledger.is_settled(self, tank: Str, meal: LocalTime) -> Bool { @fate(tank, meal) is not none }

// Whether a feeding for that meal has begun, however it ended.
pub fn Ledger.has_had(self, tank: Str, meal: LocalTime) -> Bool {
  @fate(tank, meal) is some(:feeding | :ended(_) | :ending_lost | :by_hand)
}

// Whether the tank may have had this meal of the plan already, at another time on the same date.
pub spec fn Ledger.had_before_move(self, plan: Plan, meal: LocalTime) -> Bool {
  @moved_times(plan, meal.date).has(meal.time)
}

// The plan's times whose meals the tank may have had already, at other times on that date.
pub fn Ledger.moved_times(self, plan: Plan, date: Date) -> List<TimeOfDay> {
  claim every earlier: Timetable, from: TimeOfDay, to: TimeOfDay {
    if @was_fed_by(plan.tank, earlier, date)
        and @has_had(plan.tank, LocalTime { date, time: from })
        and timetable.is_only_move(from, to, earlier, plan.timetable()) {
      result.has(to)
    }
  }

  // So it doesn't hold up a meal whose time has been the same all day.
  claim every to in result {
    any earlier: Timetable {
      @was_fed_by(plan.tank, earlier, date) and not earlier.has(to)
    }
  }

  @timetables_on(plan.tank, date).flat_map(earlier => @moved_since(earlier, plan, date))
}

fn Ledger.moved_since(self, earlier: Timetable, plan: Plan, date: Date) -> List<TimeOfDay> {
  claim every from: TimeOfDay, to: TimeOfDay {
    if @has_had(plan.tank, LocalTime { date, time: from })
        and timetable.is_only_move(from, to, earlier, plan.timetable()) {
      result.has(to)
    }
  }

  claim every to in result { not earlier.has(to) }

  had = earlier.filter(time => @has_had(plan.tank, LocalTime { date, time }))
  timetable.moved_times(had, earlier, plan.timetable())
}

// The times of that date's meals that the tank has had, which may have left the schedule since.
pub fn Ledger.times_had(self, tank: Str, date: Date) -> List<TimeOfDay> {
  @timetables_on(tank, date)
    .flat_map(times => times.filter(time => @has_had(tank, LocalTime { date, time })))
}

// Whether one of that date's meals was given while the tank's schedule had these times.
pub spec fn Ledger.was_fed_by(self, tank: Str, times: Timetable, date: Date) -> Bool {
  @was_dispensed_by(tank, times, date) or @orders.timetables_on(tank, date).has(times)
}

pub spec fn Ledger.was_dispensed_by(self, tank: Str, times: Timetable, date: Date) -> Bool {
  @tanks.get(tank) is some(history)
    and history.timetables.get(times) is some(dates)
    and dates.has(date)
}

fn Ledger.timetables_on(self, tank: Str, date: Date) -> List<Timetable> {
  claim every times: Timetable { result.has(times) == @was_fed_by(tank, times, date) }

  by_hand = copy @orders.timetables_on(tank, date)
  history = @tanks.get(tank) else return by_hand
  by_hand + history.timetables.keys().filter(times => history.timetables[times].has(date))
}

pub fn Ledger.grams_on(self, tank: Str, day: Date) -> Int {
  @grams_dispensed(tank, day) + @orders.grams_on(tank, day)
}

pub fn Ledger.grams_dispensed(self, tank: Str, day: Date) -> Int {
  history = @tanks.get(tank) else return 0
  history.grams_by_day.get(day) else 0
}

// The latest time at which feed may have entered the tank, from the dispenser or by hand. It goes
// by the clocks that measure a gap.
pub fn Ledger.last_fed(self, tank: Str, now: Stamp) -> Stamp? {
  claim if @last_dispensed(tank) is some(fed) {
    result is some(last) and now.since(last) <= now.since(fed)
  }

  claim every fed in @orders.hand_feedings(tank) {
    result is some(last) and now.since(last) <= now.since(fed.at)
  }

  var latest = @last_dispensed(tank)
  for fed in @orders.hand_feedings(tank) {
    if not (latest is some(last) and last.is_after(fed.at, now)) { latest = fed.at }
  }

  latest
}

// The same for the dispenser alone.
pub fn Ledger.last_dispensed(self, tank: Str) -> Stamp? {
  copy (try @tanks.get(tank)).last_dispensed
}

// Whether any finished feeding ran less than this far from that time, by the wall clock.
pub fn Ledger.dispensed_near(self, tank: Str, moment: Moment, distance: Duration) -> Bool {
  @tanks.get(tank) is some(history)
    and history.runs.any(((began, ended)) => began - distance < moment < ended + distance)
}

// The meal that the tank's latest entry was about.
pub fn Ledger.last_meal(self, tank: Str) -> LocalTime? { (try @tanks.get(tank)).last_meal }

// A feeding that was counted as given, but may not have been given in full.
pub data Flag { name: Text, meal: LocalTime, doubt: Text }

// A feeding is in doubt once it's over, unless its dispenser was seen to succeed.
pub spec fn Ledger.is_in_doubt(self, tank: Str, meal: LocalTime) -> Bool {
  @has_had(tank, meal) and @fate(tank, meal) is not some(:feeding | :ended(:given) | :by_hand)
}

pub fn Ledger.flags(self) -> List<Flag> {
  claim every tank: Text, meal: LocalTime {
    if @is_in_doubt(tank, meal) {
      any flag in result { flag.name == entries.meal_name(tank, meal) }
    }
  }

  var flags = List<Flag>()
  for tank, history in @tanks {
    invariant every done: Text, meal: LocalTime {
      if @is_in_doubt(done, meal) and not _rest.has(done) {
        any flag in flags { flag.name == entries.meal_name(done, meal) }
      }
    }

    flags += history.flags(tank)
  }

  flags
}

fn History.flags(self, tank: Str) -> List<Flag> {
  claim every meal, fate in @fates {
    if fate.doubt() is not none {
      any flag in result { flag.name == entries.meal_name(tank, meal) }
    }
  }

  var flags = List<Flag>()
  for meal, fate in @fates {
    if fate.doubt() is some(doubt) {
      flags.push(Flag { name: entries.meal_name(tank, meal), meal, doubt })
    }
  }

  flags
}

// What holds just after this event. A feeding is open from its first entry until its last, and then
// has the outcome that was recorded.
pub spec fn Ledger.reflects(self, event: Event) -> Bool {
  match event {
    :started(feeding) => @open?.feeding == feeding
    :running(dispenser) => if dispenser.feeding is some(feeding) {
      @open is some(open) and open.feeding == feeding and open.dispenser == dispenser
    }
    :ended(ending) => @open is none and @fate(ending.tank, ending.meal) == :ended(ending.outcome)
    :scheduled(_) | :dropped(_) | :missed(_) | :withdrawn(_) => @open is none
  }
}

pub fn Ledger.apply(edit self, entry: Entry) {
  claim @plans == if entry.event is :scheduled(schedule) { schedule.plans } else { old @plans }
  claim identical(@orders, old @orders)
  claim @reflects(entry.event)
  claim @opens_feeding(entry, old self)
  claim @settles_its_meal(entry.event)
  claim @forgets_no_meal(entry.event, old self)
  claim @keeps_other_fates(entry.event, old self)
  claim @keeps_timetables(entry.event, old self)
  claim @counts_grams(entry.event, old self)
  claim @times_gaps(entry, old self)

  if entry.event is :withdrawn(feeding) and @open?.feeding == feeding { return @withdraw() }
  prove @withdrawn_by(entry.event) is none
  if @cut_short_by(entry.event) is some(feeding) {
    @end(feeding.tank, feeding.meal, :ending_lost, entry.at)
  }

  if @begun_by(entry.event) is some(feeding) { @begin(feeding, entry.at) }
  match entry.event {
    :scheduled(schedule) => @plans = schedule.plans
    :started(_) => {}
    :running(dispenser) => if edit @open is some(open) { open.dispenser = dispenser }
    :ended(ending) => @end(ending.tank, ending.meal, :ended(ending.outcome), entry.at)
    :dropped(dropped) => {
      edit history = @tanks.get_or_insert(dropped.tank, History {})
      history.settle(
        dropped.meal,
        copy history.fates.get(dropped.meal) else :dropped(dropped.reason),
      )
    }
    :missed(missed) => @tanks.get_or_insert(missed.tank, History {}).last_meal = missed.last
    :withdrawn(_) => {}  // Its `started` line has been deleted.
  }
}

// Each of these compares the ledger just after an entry with the one `before` it.

// A `started` entry opens its feeding, and notes what a withdrawal would have to put back.
spec fn Ledger.opens_feeding(self, entry: Entry, before: Ledger) -> Bool {
  if entry.event is :started(feeding) {
    @open == OpenFeeding { feeding, at: entry.at, dispensed_before: @open?.dispensed_before }
      and if before.open is none {
        @open?.dispensed_before == before.last_dispensed(feeding.tank)
      }
  }
}

// Any of a feeding's entries counts its meal as had, in case the others were deleted.
spec fn Ledger.settles_its_meal(self, event: Event) -> Bool {
  (if event.feeding() is some(feeding) { @has_had(feeding.tank, feeding.meal) })
    and if event is :dropped(dropped) { @is_settled(dropped.tank, dropped.meal) }
}

// Only a withdrawal can make a meal owed again.
spec fn Ledger.forgets_no_meal(self, event: Event, before: Ledger) -> Bool {
  every tank: Text, meal: LocalTime {
    if not is_for(before.withdrawn_by(event), tank, meal) {
      (if before.is_settled(tank, meal) { @is_settled(tank, meal) })
        and if before.has_had(tank, meal) { @has_had(tank, meal) }
    }
  }
}

// Only an entry for its own feeding can count a meal as had, or take a doubt away.
spec fn Ledger.keeps_other_fates(self, event: Event, before: Ledger) -> Bool {
  every tank: Text, meal: LocalTime {
    if not is_about(event, tank, meal) and not is_for(before.withdrawn_by(event), tank, meal) {
      match before.fate(tank, meal) {
        some(:feeding) => @fate(tank, meal) is some(:feeding | :ending_lost)
        none | some(:dropped(_)) => not @has_had(tank, meal)
        some(fate) => @fate(tank, meal) == fate
      }
    }
  }
}

// The times that the schedule had when a meal was given are noted, and never forgotten.
spec fn Ledger.keeps_timetables(self, event: Event, before: Ledger) -> Bool {
  is_noted = if event is :started(feeding)
      and before.plans.first_where(plan => plan.tank == feeding.tank) is some(plan)
      and plan.timetable().has(feeding.meal.time) {
    @was_fed_by(feeding.tank, plan.timetable(), feeding.meal.date)
  } else {
    true
  }

  is_noted and every tank: Text, times: Timetable, date: Date {
    if before.was_dispensed_by(tank, times, date) { @was_dispensed_by(tank, times, date) }
  }
}

// A feeding's grams are counted once, at its first entry, however it ends. Only a withdrawal takes
// them back, and nothing else is counted.
spec fn Ledger.counts_grams(self, event: Event, before: Ledger) -> Bool {
  every tank: Text, day: Date {
    @grams_dispensed(tank, day)
      == before.grams_dispensed(tank, day)
        + grams_for(before.begun_by(event), tank, day)
        - grams_for(before.withdrawn_by(event), tank, day)
  }
}

// A gap runs from a feeding's first entry, and then from the one that shows that it's over. A
// withdrawal puts it back as it was.
spec fn Ledger.times_gaps(self, entry: Entry, before: Ledger) -> Bool {
  every tank: Text {
    @last_dispensed(tank)
      == if before.begun_by(entry.event)?.tank == tank
          or before.cut_short_by(entry.event)?.tank == tank
          or (entry.event is :ended(ending) and ending.tank == tank) {
            some(entry.at)
          } else if before.withdrawn_by(entry.event)?.tank == tank {
            before.open?.dispensed_before
          } else {
            before.last_dispensed(tank)
          }
  }
}

// Only the open feeding can be withdrawn.
spec fn Ledger.withdrawn_by(self, event: Event) -> Feeding? {
  if event is :withdrawn(feeding) and @open?.feeding == feeding { feeding } else { none }
}

spec fn grams_for(feeding: Feeding?, tank: Str, day: Date) -> Int {
  if feeding is some(known) and known.tank == tank and known.day == day { known.grams } else { 0 }
}

spec fn is_for(feeding: Feeding?, tank: Str, meal: LocalTime) -> Bool {
  feeding is some(known) and known.tank == tank and known.meal == meal
}

// Whether this is one of the entries of that meal's feeding.
spec fn is_about(event: Event, tank: Str, meal: LocalTime) -> Bool {
  (event.feeding() is some(feeding) and feeding.tank == tank and feeding.meal == meal)
    or (event is :ended(ending) and ending.tank == tank and ending.meal == meal)
}

// The feeding of which this is the first entry. That's `started`, unless its line has been deleted.
fn Ledger.begun_by(self, event: Event) -> Feeding? {
  claim if event is :started(feeding) { result == feeding }

  if @open is some(open) and event.continues(open.feeding) { none } else { event.feeding() }
}

// A leader records nothing else during a feeding. So an entry about something else shows that the
// open feeding is over, and that its `ended` line has been deleted.
fn Ledger.cut_short_by(self, event: Event) -> Feeding? {
  feeding = (try @open).feeding
  if event.continues(feeding) { none } else { feeding }
}

fn Ledger.begin(edit self, feeding: Feeding, at: Stamp) {
  proved require @open is none
  claim every tank: Text, meal: LocalTime {
    @fate(tank, meal)
      == if tank == feeding.tank and meal == feeding.meal {
        some(Fate.feeding)
      } else {
        (old self).fate(tank, meal)
      }
  }

  claim every tank: Text, day: Date {
    @grams_dispensed(tank, day)
      == (old self).grams_dispensed(tank, day)
        + if tank == feeding.tank and day == feeding.day { feeding.grams } else { 0 }
  }

  claim every tank: Text {
    @last_dispensed(tank)
      == if tank == feeding.tank { some(at) } else { (old self).last_dispensed(tank) }
  }

  claim every tank: Text, earlier: Timetable, date: Date {
    if (old self).was_dispensed_by(tank, earlier, date) { @was_dispensed_by(tank, earlier, date) }
  }

  times = timetable_of(feeding, @plans)
  edit history = @tanks.get_or_insert(feeding.tank, History {})
  history.settle(feeding.meal, :feeding)
  history.timetables.get_or_insert(times, Set()).add(feeding.meal.date)
  history.grams_by_day.get_or_insert(feeding.day, 0) += feeding.grams
  dispensed_before = replace(edit history.last_dispensed, at)
  @open = OpenFeeding { feeding, at, dispensed_before }
}

fn Ledger.withdraw(edit self) {
  proved require @open is not none
  spec undone = (old @open)?.feeding
  claim every tank: Text, meal: LocalTime {
    if not is_for(undone, tank, meal) { @fate(tank, meal) == (old self).fate(tank, meal) }
  }

  claim every tank: Text, day: Date {
    @grams_dispensed(tank, day)
      == (old self).grams_dispensed(tank, day) - grams_for(undone, tank, day)
  }

  claim every tank: Text, times: Timetable, date: Date {
    @was_dispensed_by(tank, times, date) == (old self).was_dispensed_by(tank, times, date)
  }

  claim every tank: Text {
    @last_dispensed(tank)
      == if undone?.tank == tank {
        (old @open)?.dispensed_before
      } else {
        (old self).last_dispensed(tank)
      }
  }

  open = copy @open else panic("a feeding is open")
  edit history = @tanks.get_or_insert(open.feeding.tank, History {})
  _ = history.fates.swap_remove(open.feeding.meal)
  history.grams_by_day.get_or_insert(open.feeding.day, 0) -= open.feeding.grams
  history.last_dispensed = open.dispensed_before
  @open = none
}

// If the line with the feeding's schedule has been deleted, its own time is all that's known.
fn timetable_of(feeding: Feeding, plans: [Plan]) -> Timetable {
  times = plans.first_where(plan => plan.tank == feeding.tank)?.timetable() else []
  if times.has(feeding.meal.time) { times } else { [feeding.meal.time] }
}

fn Ledger.end(edit self, tank: Str, meal: LocalTime, fate: Fate, at: Stamp) {
  proved require fate is :ended(_) | :ending_lost
  proved require if @open is some(open) { open.feeding.tank == tank and open.feeding.meal == meal }
  claim every other: Text, due: LocalTime {
    @fate(other, due)
      == if other == tank and due == meal { some(fate) } else { (old self).fate(other, due) }
  }

  claim every other: Text, day: Date {
    @grams_dispensed(other, day) == (old self).grams_dispensed(other, day)
  }

  claim every other: Text {
    @last_dispensed(other)
      == if other == tank { some(at) } else { (old self).last_dispensed(other) }
  }

  claim every other: Text, times: Timetable, date: Date {
    @was_dispensed_by(other, times, date) == (old self).was_dispensed_by(other, times, date)
  }

  edit history = @tanks.get_or_insert(tank, History {})
  history.settle(meal, fate)
  history.runs.push((@open?.at.wall else at.wall, at.wall))
  history.last_dispensed = at
  @open = none
}

fn History.settle(edit self, meal: LocalTime, fate: Fate) {
  @fates[meal] = fate
  @last_meal = meal
}
