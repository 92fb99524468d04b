// What the journal's entries add up to. Only `apply` changes a Ledger, so a leader, a standby and
// the status view that have read the same entries believe the same things.
import time { Date, TimeOfDay }
import zone { LocalTime }
import ./entries { Dispenser, DropReason, Entry, Event, Feeding, Outcome }
import ./schedule { Plan }
import ./stamp { Stamp }
import ./timetable { Timetable }

pub type Fate =
  | feeding
  | ended(Outcome)
  | ending_lost  // The line that said how it ended was damaged, and has been deleted.
  | dropped(DropReason)

// Says why a meal is flagged, if it is.
fn Fate.doubt(self) -> Text? {
  match self {
    :ended(outcome) => outcome.doubt()
    :ending_lost => "the journal has lost how it ended"
    :feeding | :dropped(_) => none
  }
}

// A feeding that has started and hasn't ended.
pub data OpenFeeding { feeding: Feeding, at: Stamp, dispenser: Dispenser? = none }

type History {
  // Old meals and days are kept too, since the clock may be set back to any of them.
  fates: Map<LocalTime, Fate> = Map(),
  grams_by_day: Map<Date, Int> = Map(),
  timetables: Map<Timetable, Set<Date>> = Map(),  // the dates that had a meal given by each
  last_fed: Stamp? = none,
  last_meal: LocalTime? = none,
}

pub type Ledger {
  pub readonly plans: List<Plan> = [],
  pub readonly open: OpenFeeding? = none,
  tanks: Map<Text, History> = Map(),
}

pub fn Ledger.new() -> Ledger { Ledger {} }

pub fn Ledger.fate(self, tank: Str, meal: LocalTime) -> Fate? {
  copy (try @tanks.get(tank)).fates.get(meal)
}

// A settled meal is never served, whatever its fate was.
pub fn Ledger.is_settled(self, tank: Str, meal: LocalTime) -> Bool {
  @tanks.get(tank) is some(history) and history.fates.has(meal)
}

// Whether a feeding for that meal has begun, however it ended.
pub fn Ledger.has_had(self, tank: Str, meal: LocalTime) -> Bool {
  @fate(tank, meal) is some(:feeding | :ended(_) | :ending_lost)
}

// Whether the tank may have had this meal of the plan already, at another time on the same date.
pub fn Ledger.had_before_move(self, plan: Plan, meal: LocalTime) -> Bool {
  @timetables_on(plan.tank, meal.date).any(earlier => earlier.any(from => {
    @has_had(plan.tank, LocalTime { date: meal.date, time: from })
      and timetable.may_have_moved(from, meal.time, earlier, plan.timetable())
  }))
}

// The times of that date's meals that the tank has had, which may have left the schedule since.
pub fn Ledger.times_had(self, tank: Str, date: Date) -> List<TimeOfDay> {
  @timetables_on(tank, date)
    .flat_map(times => times.filter(time => @has_had(tank, LocalTime { date, time })))
}

fn Ledger.timetables_on(self, tank: Str, date: Date) -> List<Timetable> {
  history = @tanks.get(tank) else return []
  history.timetables.keys().filter(times => history.timetables[times].has(date))
}

pub fn Ledger.grams_on(self, tank: Str, day: Date) -> Int {
  history = @tanks.get(tank) else return 0
  history.grams_by_day.get(day) else 0
}

// The latest time at which feed may have entered the tank.
pub fn Ledger.last_fed(self, tank: Str) -> Stamp? { copy (try @tanks.get(tank)).last_fed }

// The meal that the tank's latest entry was about.
pub fn Ledger.last_meal(self, tank: Str) -> LocalTime? { (try @tanks.get(tank)).last_meal }

// A feeding that was counted as given, but may not have been given in full.
pub data Flag { name: Text, doubt: Text }

pub fn Ledger.flags(self) -> List<Flag> {
  var flags = List<Flag>()
  for tank, history in @tanks {
    for meal, fate in history.fates {
      if fate.doubt() is some(doubt) {
        flags.push(Flag { name: entries.meal_name(tank, meal), doubt })
      }
    }
  }

  flags
}

pub fn Ledger.apply(edit self, entry: Entry) {
  // A meal is settled as soon as its feeding may have begun, and stays so for good.
  claim if entry.event is :started(feeding) { @is_settled(feeding.tank, feeding.meal) }
  claim every tank: Text, meal: LocalTime {
    if (old self).is_settled(tank, meal) { @is_settled(tank, meal) }
  }

  // Its grams count from then on too, however it ends.
  claim every tank: Text, day: Date {
    @grams_on(tank, day)
      == (old self).grams_on(tank, day) + match (old self).begun_by(entry.event) {
        some(feeding) if feeding.tank == tank and feeding.day == day => feeding.grams
        else => 0
      }
  }

  claim every tank: Text {
    @last_fed(tank)
      == if (old self).begun_by(entry.event)?.tank == tank
          or (old self).cut_short_by(entry.event)?.tank == tank
          or (entry.event is :ended(ending) and ending.tank == tank) {
            some(entry.at)
          } else {
            (old self).last_fed(tank)
          }
  }

  if @cut_short_by(entry.event) is some(feeding) {
    @end(feeding.tank, feeding.meal, :ending_lost, entry.at)
  }

  if @begun_by(entry.event) is some(feeding) { @begin(feeding, entry.at) }
  match entry.event {
    :scheduled(schedule) => @plans = schedule.plans
    :started(_) => {}
    :running(dispenser) => if edit @open is some(open) { open.dispenser = dispenser }
    :ended(ending) => @end(ending.tank, ending.meal, :ended(ending.outcome), entry.at)
    :dropped(dropped) => {
      @tanks.get_or_insert(dropped.tank, History {}).settle(dropped.meal, :dropped(dropped.reason))
    }
    :missed(missed) => @tanks.get_or_insert(missed.tank, History {}).last_meal = missed.last
  }
}

// The feeding of which this is the first entry. That's `started`, unless its line has been deleted.
fn Ledger.begun_by(self, event: Event) -> Feeding? {
  if @open is some(open) and event.continues(open.feeding) { none } else { event.feeding() }
}

// A leader records nothing else during a feeding. So an entry about something else shows that the
// open feeding is over, and that its `ended` line has been deleted.
fn Ledger.cut_short_by(self, event: Event) -> Feeding? {
  feeding = (try @open).feeding
  if event.continues(feeding) { none } else { feeding }
}

fn Ledger.begin(edit self, feeding: Feeding, at: Stamp) {
  times = timetable_of(feeding, @plans)
  edit history = @tanks.get_or_insert(feeding.tank, History {})
  history.settle(feeding.meal, :feeding)
  history.timetables.get_or_insert(times, Set()).add(feeding.meal.date)
  history.grams_by_day.get_or_insert(feeding.day, 0) += feeding.grams
  history.last_fed = at
  @open = OpenFeeding { feeding, at }
}

// If the line with the feeding's schedule has been deleted, its own time is all that's known.
fn timetable_of(feeding: Feeding, plans: [Plan]) -> Timetable {
  times = plans.first_where(plan => plan.tank == feeding.tank)?.timetable() else []
  if times.has(feeding.meal.time) { times } else { [feeding.meal.time] }
}

fn Ledger.end(edit self, tank: Str, meal: LocalTime, fate: Fate, at: Stamp) {
  edit history = @tanks.get_or_insert(tank, History {})
  history.settle(meal, fate)
  history.last_fed = at
  @open = none
}

fn History.settle(edit self, meal: LocalTime, fate: Fate) {
  @fates[meal] = fate
  @last_meal = meal
}
