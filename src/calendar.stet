// Lays a tank's daily meals out on the calendar, in local time.
import time { Date }
import zone { LocalTime, Zone }
import ./schedule { DailyMeal, Grams, Plan }

pub data Meal { due: LocalTime, grams: Grams }

pub fn is_before(a: LocalTime, b: LocalTime) -> Bool { (a.date, a.time) < (b.date, b.time) }

pub spec fn is_scheduled(meal: Meal, plan: Plan) -> Bool {
  any daily in plan.meals { daily.time == meal.due.time and daily.grams == meal.grams }
}

// Claims count the days, where the code compares dates.
pub spec fn precedes(a: LocalTime, b: LocalTime) -> Bool {
  (day_a, day_b) = (a.date.day_number(), b.date.day_number())
  day_a < day_b or (day_a == day_b and a.time < b.time)
}

// Its time has come, and that of no later meal has.
pub spec fn is_latest(meal: Meal, plan: Plan, now: LocalTime) -> Bool {
  is_scheduled(meal, plan) and not precedes(now, meal.due) and every other: Meal {
    if is_scheduled(other, plan) and precedes(meal.due, other.due) { precedes(now, other.due) }
  }
}

// Its time is still to come, and that of every earlier meal has come.
pub spec fn is_next(meal: Meal, plan: Plan, now: LocalTime) -> Bool {
  is_scheduled(meal, plan) and precedes(now, meal.due) and every other: Meal {
    if is_scheduled(other, plan) and precedes(other.due, meal.due) { not precedes(now, other.due) }
  }
}

// The last meal that's due at or before `now`.
pub fn latest_meal(plan: Plan, now: LocalTime) -> Meal {
  claim is_latest(result, plan, now)

  if plan.meals.filter(meal => meal.time <= now.time).max_by(meal => meal.time) is some(today) {
    return meal_on(now.date, today)
  }

  yesterday = now.date.plus_days(-1) else panic("the clock is past the year 0")
  meal_on(yesterday, plan.meals.max_by(meal => meal.time) else panic("a plan has meals"))
}

// The first meal that's due after `now`.
pub fn next_meal(plan: Plan, now: LocalTime) -> Meal {
  claim is_next(result, plan, now)

  if plan.meals.filter(meal => meal.time > now.time).min_by(meal => meal.time) is some(today) {
    return meal_on(now.date, today)
  }

  tomorrow = now.date.plus_days(1) else panic("the clock is before the year 9999")
  meal_on(tomorrow, plan.meals.min_by(meal => meal.time) else panic("a plan has meals"))
}

// When the local clock first reaches `due`, or jumps over it.
pub fn moment_of(due: LocalTime, zone: Zone) -> Moment {
  claim every moment: Moment {
    if 0 < due.date.year < 9999 and zone.shows(moment, due) {
      zone.shows(result, due) and result <= moment
    }
  }

  match zone.to_moment(due) {
    :unique(moment) | :ambiguous(moment, _) => moment
    :skipped(before, _) => zone.next_change(before) else panic("a change skipped this time")
  }
}

// A time as the commands and the status view print it.
pub fn moment_text(moment: Moment, local_zone: Zone) -> Text {
  local_zone.format("%Y-%m-%d %H:%M:%S", moment).trim_suffix(":00")
}

pub fn meal_on(date: Date, daily: DailyMeal) -> Meal {
  Meal { due: LocalTime { date, time: daily.time }, grams: daily.grams }
}
