// A meal is named by its time, so one that the technician moves looks like a new meal. This tells
// which of a schedule's new times may be an old meal.
import time { TimeOfDay }

// The times of one tank's daily meals.
pub type Timetable = List<TimeOfDay>

// A time that's in both timetables hasn't moved. Those that have gone are paired with the new ones
// in order, counting from each end of the day, since meals may have been added or removed too. A
// new time is taken to be the meal that was at `from`, unless both counts make it a later one.
pub fn may_have_moved(
  from: TimeOfDay,
  to: TimeOfDay,
  earlier: Timetable,
  later: Timetable,
) -> Bool {
  // If only one meal was moved, it's recognized wherever it went, and no unchanged time ever is.
  claim if is_only_move(from, to, earlier, later) { result }
  claim if result { not earlier.has(to) and not later.has(from) }

  gone = earlier.filter(time => not later.has(time))
  added = later.filter(time => not earlier.has(time))
  is_later_meal = added.count(time => time < to) > gone.count(time => time < from)
    and added.count(time => time > to) < gone.count(time => time > from)
  gone.has(from) and added.has(to) and not is_later_meal
}

// `from` is the only time that has gone, and `to` is a new one.
pub spec fn is_only_move(
  from: TimeOfDay,
  to: TimeOfDay,
  earlier: [TimeOfDay],
  later: [TimeOfDay],
) -> Bool {
  earlier.has(from)
    and later.has(to)
    and not earlier.has(to)
    and every time in earlier { later.has(time) == (time != from) }
}
