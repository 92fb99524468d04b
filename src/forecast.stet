// Which of today's meals the status view shows as dropped before a leader has recorded that.
import time { TimeOfDay }
import zone { Zone }
import ./calendar
import ./entries { DropReason }
import ./ledger { Ledger }
import ./rules
import ./schedule { Plan }
import ./stamp { Stamp }

// Stamps are in whole milliseconds, so this far before a moment is the last one that precedes it.
const tick = 1ms

// The times of the meals that a move or a fast has dropped, or will if nothing changes. It doesn't
// leave out those that are settled.
pub fn drops(plan: Plan, ledger: Ledger, zone: Zone, now: Stamp) -> Map<TimeOfDay, DropReason> {
  date = zone.to_local(now.wall).date
  var reasons = Map.of(ledger.moved_times(plan, date), time => (time, DropReason.moved))
  if ledger.orders.fasts_of(plan.tank).is_empty() { return reasons }

  meals = plan.meals.map(daily => calendar.meal_on(date, daily))
  moments = meals.map(meal => calendar.moment_of(meal.due, zone))
  for at, meal in meals {
    due = moments[at]
    last_owed = if moments.get(at + 1) is some(next) and next <= now.wall {
      // It was overtaken, so a fast that began with the next meal isn't what dropped it. Two meals
      // in an hour that the clocks skip are due at the same moment.
      max(due, next - tick)
    } else {
      then = now.moved_to(max(due, now.wall))
      then.wall + rules.time_to_wait(meal, plan, ledger, zone, then)
    }

    if rules.is_stopped_by_fast(plan.tank, meal.due, ledger, zone, last_owed) {
      reasons[meal.due.time] = :fasting
    }
  }

  reasons
}
