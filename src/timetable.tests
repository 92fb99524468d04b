fn hour(number: Int) -> TimeOfDay { TimeOfDay.of(number, 0, 0) else panic("bad hour") }

// The hours in `later` that may be the meal that was at `from`.
fn moved_to(from: Int, earlier: List<Int>, later: List<Int>) -> List<Int> {
  later.filter(to => may_have_moved(hour(from), hour(to), earlier.map(hour), later.map(hour)))
}

test moved_to {
  8, [8, 17], [8, 17]         => []
  8, [8, 17], [9, 17]         => [9]
  8, [8, 17], [8, 16]         => []
  8, [8, 17], [17]            => []
  8, [8, 17], [8, 12, 17]     => []
  8, [8, 17], [17, 20]        => [20]
  8, [8, 12, 17], [7, 11, 16] => [7]
  8, [8, 12, 17], [9, 13, 18] => [9]
  8, [8, 12, 17], [9, 18]     => [9]
  12, [8, 12, 17], [9, 18]    => [9, 18]
  8, [8, 17], [6, 9, 18]      => [6, 9]
}
