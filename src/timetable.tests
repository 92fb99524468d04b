fn hour(number: Int) -> TimeOfDay { TimeOfDay.of(number, 0, 0) else panic("bad hour") }

// The hours in `later` that may be the meal that was at `from`.
fn moved_to(from: Int, earlier: List<Int>, later: List<Int>) -> List<Int> {
  moved_times([hour(from)], earlier.map(hour), later.map(hour)).map(time => Int(time.hour))
}

test moved_to {
  8, [8, 17], [8, 17]         => []
  8, [8, 17], [9, 17]         => [9]
  8, [8, 17], [8, 16]         => []
  8, [8, 17], [17]            => []
  8, [8, 17], [8, 12, 17]     => []
  8, [8, 17], [17, 20]        => [20]
  8, [8, 12, 17], [7, 11, 16] => [7]
  8, [8, 12, 17], [9, 13, 18] => [9]
  8, [8, 12, 17], [9, 18]     => [9]
  12, [8, 12, 17], [9, 18]    => [9, 18]
  8, [8, 17], [6, 9, 18]      => [6, 9]
}

// The pairing, for one meal and one new time.
fn may_have_moved(from: TimeOfDay, to: TimeOfDay, earlier: Timetable, later: Timetable) -> Bool {
  gone = earlier.filter(time => not later.has(time))
  added = later.filter(time => not earlier.has(time))
  is_later_meal = added.count(time => time < to) > gone.count(time => time < from)
    and added.count(time => time > to) < gone.count(time => time > from)
  gone.has(from) and added.has(to) and not is_later_meal
}

fn chosen_hours(choices: [Bool]) -> Timetable {
  List.filled_by(choices.size, at => at).filter(at => choices[at]).map(hour)
}

test "the moved times are those that pair with a meal that was had" (choices: [[Bool; 10]; 3]) {
  (had, earlier, later) =
    (chosen_hours(choices[0]), chosen_hours(choices[1]), chosen_hours(choices[2]))
  expect moved_times(had, earlier, later)
    == later.filter(to => had.any(from => may_have_moved(from, to, earlier, later)))
}
