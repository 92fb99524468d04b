fn daily(at: Str, grams: Grams) -> DailyMeal {
  DailyMeal { time: TimeOfDay.parse(at) else panic("bad time"), grams }
}

test "comments and blank lines are skipped, and meals are sorted" {
  text = "# Hall A\r\n\r\nfry-1 12:00=80 gap=2h30m ration=300 08:00:30=100  # new\r\n"
  meals: List<DailyMeal> = [daily("08:00:30", 100), daily("12:00", 80)]
  expect parse(text) == [Plan { tank: "fry-1", gap: 150m, ration: 300, meals }]
}

fn problem_in(line: Str) -> Problem? {
  _ = parse("first gap=1h ration=9 08:00=9\n{line}") catch e {
    expect e.line_number == 2
    return e.problem
  }

  none
}

expect parse("# nothing\n") fails Invalid { problem: :no_tanks, .. }
expect problem_in("-a gap=1h ration=9 08:00=9") == :bad_name
expect problem_in("gap=1h ration=9 08:00=9") == :bad_name
expect problem_in("first gap=1h ration=9 08:00=9") == :repeated_tank
expect problem_in("a gap=1h ration=9 24:00=9") == :bad_word
expect problem_in("a gap=1h ration=9 08:00") == :bad_word
expect problem_in("a ration=9 08:00=9") == :bad_gap
expect problem_in("a gap=-1h ration=9 08:00=9") == :bad_gap
expect problem_in("a gap=1h ration=9 ration=10 08:00=9") == :bad_ration
expect problem_in("a gap=1h ration=9 08:00=0") == :bad_grams
expect problem_in("a gap=1h ration=9") == :no_meals
expect problem_in("a gap=1h ration=9 08:00=5 12:00=5") == :over_ration
expect problem_in("a gap=0s ration=9 08:00=1 08:00=1") == :meals_too_near
expect problem_in("a gap=4h ration=9 08:00=1 12:00=1") == :meals_too_near
expect problem_in("a gap=3h ration=9 01:00=1 23:00=1") == :meals_too_near
expect problem_in("a gap=3h59m ration=2 08:00=1 12:00=1") is none

test "damaged text is refused or read, without a panic" (position: u8, inserted: Text) {
  var text = "fry-1 gap=2h ration=300 08:00=100 12:00=100\n"
  text.insert(Int(position) % text.size, inserted)
  plans = parse(text) catch _ { return }
  expect plans.all(plan => plan.meals.sum(meal => Int(meal.grams)) <= plan.ration)
}
