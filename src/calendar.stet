// Lays a tank's daily meals out on the calendar, in local time.
import time { Date }
import zone { LocalTime, Zone }
import ./schedule { DailyMeal, Grams, Plan }

pub data Meal { due: LocalTime, grams: Grams }

pub fn is_before(a: LocalTime, b: LocalTime) -> Bool { (a.date, a.time) < (b.date, b.time) }

// The last meal that's due at or before `now`.
pub fn latest_meal(plan: Plan, now: LocalTime) -> Meal {
  if plan.meals.last_where(meal => meal.time <= now.time) is some(today) {
    return meal_on(now.date, today)
  }

  yesterday = now.date.plus_days(-1) else panic("the clock is past the year 0")
  meal_on(yesterday, plan.meals[plan.meals.size - 1])
}

// The first meal that's due after `now`.
pub fn next_meal(plan: Plan, now: LocalTime) -> Meal {
  if plan.meals.first_where(meal => meal.time > now.time) is some(today) {
    return meal_on(now.date, today)
  }

  tomorrow = now.date.plus_days(1) else panic("the clock is before the year 9999")
  meal_on(tomorrow, plan.meals[0])
}

pub fn grams_later_today(plan: Plan, now: LocalTime) -> Int {
  claim result >= 0

  plan.meals.sum(meal => if meal.time > now.time { Int(meal.grams) } else { 0 })
}

// When the local clock first reaches `due`, or jumps over it.
pub fn moment_of(due: LocalTime, zone: Zone) -> Moment {
  match zone.to_moment(due) {
    :unique(moment) | :ambiguous(moment, _) => moment
    :skipped(before, _) => zone.next_change(before) else panic("a change skipped this time")
  }
}

fn meal_on(date: Date, daily: DailyMeal) -> Meal {
  Meal { due: LocalTime { date, time: daily.time }, grams: daily.grams }
}
