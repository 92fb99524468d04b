// What the journal records.
import json { Json }
import time { Date }
import zone { LocalTime }
import ./schedule { Grams, Plan }
import ./stamp { Stamp }

pub data Entry { event: Event, at: Stamp }
pub Entry is Json { is_saved = true }

pub type Event =
  | scheduled(Schedule)  // A leader began to use a different schedule.
  | started(Feeding)     // This is on the disk before the dispenser starts.
  | running(Dispenser)
  | ended(Ending)  // Nothing of the dispenser is running any more.
  | dropped(Dropped)
  | missed(Missed)
  | withdrawn(Feeding)  // An order overtook its `started`, and no dispenser was started.

pub Event is Json { tag = :member("type") }

pub data Schedule { plans: List<Plan> }

// A meal is named by its tank and its time in the schedule. `day` is the day whose ration it counts
// against, which is a later one for a meal that's served after midnight.
pub data Feeding { tank: Text, meal: LocalTime, grams: Grams, day: Date }

// The process that was started for a feeding. `started` is an uptime.
pub data Dispenser { pid: Int, started: time.Milliseconds, feeding: Feeding? = none }

pub data Ending {
  tank: Text,
  meal: LocalTime,
  outcome: Outcome,
  grams: Grams? = none,
  day: Date? = none,
}

pub fn Feeding.ending(self, outcome: Outcome) -> Event {
  claim result is :ended(ending) and ending.outcome == outcome and result.feeding() == self

  :ended(Ending { tank: @tank, meal: @meal, outcome, grams: @grams, day: @day })
}

pub type Outcome =
  | given
  | leader_lost
  | held_up
  | not_started
  | overran
  | exited(Int)
  | killed(Int)
  | exited_late(Int)  // The leader didn't see these two within the time limit.
  | killed_late(Int)

// Every outcome counts as given. This says why one is flagged, if it is.
pub fn Outcome.doubt(self) -> Text? {
  claim (result is none) == (self is :given)

  match self {
    :given => none
    :leader_lost => "the leader was lost during the feeding"
    :held_up => "the leader was held up past midnight, and didn't dispense"
    :not_started => "the dispenser couldn't be started"
    :overran => "the dispenser ran past its time limit, and was stopped"
    :exited(code) => "the dispenser exited with code {code}"
    :killed(signal) => "the dispenser was killed by signal {signal}"
    :exited_late(code) =>
      "the dispenser may have overrun its time limit, and exited with code {code}"
    :killed_late(signal) =>
      "the dispenser may have overrun its time limit, and was killed by signal {signal}"
  }
}

pub data Dropped { tank: Text, meal: LocalTime, reason: DropReason }

pub table DropReason | message: Str {
  gap                | "serving it would break the minimum gap"
  ration             | "serving it would break the daily ration"
  not_scheduled      | "its time had passed when it was added to the schedule"
  moved              | "the tank may have had it before it was moved in the schedule"
  fasting            | "the tank was fasting"
}

// Meals that were still unserved when the tank's next one fell due. One entry covers an outage of
// any length.
pub data Missed { tank: Text, first: LocalTime, last: LocalTime, count: Int }

// Each of a feeding's entries describes it in full, so that it still counts if the others are
// damaged and deleted. In a journal from an earlier release, only `started` does.
pub fn Event.feeding(self) -> Feeding? {
  match self {
    :started(feeding) => feeding
    :running(dispenser) => dispenser.feeding
    :ended(ending) => Feeding {
      tank: ending.tank,
      meal: ending.meal,
      grams: try ending.grams,
      day: try ending.day,
    }
    :scheduled(_) | :dropped(_) | :missed(_) | :withdrawn(_) => none
  }
}

// Whether this is the second or the third of that feeding's entries.
pub fn Event.continues(self, feeding: Feeding) -> Bool {
  match self {
    :running(dispenser) => dispenser.feeding is none or dispenser.feeding == feeding
    :ended(ending) => ending.tank == feeding.tank and ending.meal == feeding.meal
    :withdrawn(withdrawn) => withdrawn == feeding
    :scheduled(_) | :started(_) | :dropped(_) | :missed(_) => false
  }
}

// A meal as the log and the status view name it.
pub fn meal_name(tank: Str, meal: LocalTime) -> Text {
  "{tank} {meal.date} {clock_text(meal.time)}"
}

pub fn clock_text(clock: time.TimeOfDay) -> Text { "{clock}".trim_suffix(":00") }

pub fn Event.description(self) -> Text {
  match self {
    :scheduled(schedule) =>
      "using a new schedule of {schedule.plans.size.with_noun("tank", "tanks")}"
    :started(feeding) => "{meal_name(feeding.tank, feeding.meal)}: feeding {feeding.grams} g"
    :running(dispenser) => "the dispenser is pid {dispenser.pid}"
    :ended(ending) => "{meal_name(ending.tank, ending.meal)}: {ending.outcome.description()}"
    :withdrawn(feeding) =>
      "{meal_name(feeding.tank, feeding.meal)}: withdrawn, with nothing dispensed"
    :dropped(dropped) =>
      "{meal_name(dropped.tank, dropped.meal)}: dropped, as {dropped.reason.message}"
    :missed(missed) => {
      "{meal_name(missed.tank, missed.first)}: dropped {missed.count.with_noun("meal", "meals")} "
        + "from this one on, as a later meal is now due"
    }
  }
}

pub fn Outcome.description(self) -> Text {
  if @doubt() is some(doubt) { "FLAGGED and counted as given, as {doubt}" } else { "given" }
}
