// A meal is named by its time, so one that the technician moves looks like a new meal. This tells
// which of a schedule's new times may be an old meal.
import time { TimeOfDay }

// The times of one tank's daily meals.
pub type Timetable = List<TimeOfDay>

// Returns the new times in `later` that may be one of the meals that were `had`.
//
// A time that's in both timetables hasn't moved. Those that have gone are paired with the new ones
// in order, counting from each end of the day, since meals may have been added or removed too. A
// new time is taken to be a meal that was had, unless both counts make it a later one.
pub fn moved_times(had: [TimeOfDay], earlier: Timetable, later: Timetable) -> List<TimeOfDay> {
  // If only one meal was moved, it's recognized wherever it went, and no unchanged time ever is.
  claim every from: TimeOfDay, to: TimeOfDay {
    if had.has(from) and is_only_move(from, to, earlier, later) { result.has(to) }
  }

  claim every to in result {
    not earlier.has(to) and any from in had { not later.has(from) }
  }

  (gone, added) = (sorted_except(earlier, later), sorted_except(later, earlier))
  had_set = Set.of(had)
  last_had = gone.find_last_where(time => had_set.has(time)) else return []
  copy added.first_items(last_had + 1 + max(added.size - gone.size, 0))
}

fn sorted_except(times: Timetable, others: Timetable) -> List<TimeOfDay> {
  claim every time: TimeOfDay {
    result.has(time) == (times.has(time) and not others.has(time))
  }

  left_out = Set.of(others)
  times.filter(time => not left_out.has(time)).sorted()
}

// `from` is the only time that has gone, and `to` is a new one.
pub spec fn is_only_move(
  from: TimeOfDay,
  to: TimeOfDay,
  earlier: [TimeOfDay],
  later: [TimeOfDay],
) -> Bool {
  earlier.has(from)
    and later.has(to)
    and not earlier.has(to)
    and every time in earlier { later.has(time) == (time != from) }
}
