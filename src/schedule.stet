// The technician's schedule. It has a line for each tank, such as
//
//     fry-1  gap=2h  ration=300  08:00=100  12:00=100  17:30=80
import json { Json }
import time { TimeOfDay }
import ./timetable { Timetable }

// The upper bound only keeps totals from overflowing.
pub type Grams = Int where 1 <= it <= 1_000_000_000

pub data DailyMeal is Json { time: TimeOfDay, grams: Grams }

// One tank's line. Its meals are in order of time.
pub data Plan is Json { tank: Text, gap: time.Seconds, ration: Grams, meals: List<DailyMeal> }
  where meals.size > 0

pub fn Plan.timetable(self) -> Timetable {
  claim every time: TimeOfDay {
    result.has(time) == any meal in @meals { meal.time == time }
  }

  @meals.map(meal => meal.time)
}

pub table Problem | message: LogLine {
  no_tanks        | "there are no tanks"
  bad_name        | "a tank's name begins with a letter or a digit, and may also have - _ and ."
  repeated_tank   | "this tank already has a line"
  bad_word        | "expected gap=DURATION, ration=GRAMS or HH:MM=GRAMS"
  bad_gap         | "a tank needs one gap, such as gap=2h30m"
  bad_ration      | "a tank needs one ration, such as ration=300"
  bad_grams       | "grams are a whole number from 1 to 1,000,000,000"
  no_meals        | "a tank needs at least one meal, such as 08:00=100"
  meals_too_near  | "the meals have to be further apart than the gap, since feeding takes time"
  over_ration     | "the meals add up to more than the ration"
}

pub data Invalid { line_number: Int, problem: Problem }

pub Invalid is Shown {
  fn text(self) -> LogLine { "line {@line_number} of the schedule: {@problem.message}" }
}

pub fn parse(text: Str) -> List<Plan> {
  var plans = List<Plan>(), names = Set<Text>()
  for index, line in text.trim_prefix("\u{feff}").lines() {
    (content, _) = line.cut('#')
    [name, ..] = content.words().list() else continue
    line_number = index + 1
    if names.has(name) { fail Invalid { line_number, problem: :repeated_tank } }
    names.add(name)
    plan = parse_plan(content.words().list()) catch problem {
      fail Invalid { line_number, problem }
    }

    plans.push(plan)
  }

  if plans.is_empty() { fail Invalid { line_number: 1, problem: :no_tanks } }
  plans
}

fn parse_plan(words: [Str]) -> Plan {
  tank = words[0]
  if not is_tank_name(tank) { fail Problem.bad_name }

  var gaps = List<Duration>(), rations = List<Grams>(), meals = List<DailyMeal>()
  for word in words[1..] {
    (key, some(value)) = word.cut('=') else fail Problem.bad_word
    match key {
      "gap" => gaps.push(time.parse_duration(value) else fail Problem.bad_gap)
      "ration" => rations.push(parse_grams(value))
      else => {
        at = TimeOfDay.parse(key) else fail Problem.bad_word
        meals.push(DailyMeal { time: at, grams: parse_grams(value) })
      }
    }
  }

  [gap] = gaps else fail Problem.bad_gap
  [ration] = rations else fail Problem.bad_ration
  if gap < 0s { fail Problem.bad_gap }
  if meals.is_empty() { fail Problem.no_meals }
  if meals.sum(meal => Int(meal.grams)) > ration { fail Problem.over_ration }

  meals.sort_by(meal => meal.time)
  if shortest_interval(meals) <= gap { fail Problem.meals_too_near }
  Plan { tank, gap, ration, meals }
}

// The name is the dispenser's first argument, so it mustn't look like an option.
fn is_tank_name(word: Str) -> Bool {
  word[0] is not '-' | '_' | '.'
    and word.bytes.all(byte => byte.is_letter() or byte.is_digit() or byte is '-' | '_' | '.')
}

pub fn parse_grams(text: Str) -> Grams {
  number = text.parse_digits(10) else fail Problem.bad_grams
  Grams.of(number) else fail Problem.bad_grams
}

// The night between one day's last meal and the next day's first counts too.
fn shortest_interval(meals: [DailyMeal]) -> Duration {
  times = meals.map(meal => Duration.from_ms(meal.time.ms_since_midnight()))
  var shortest = times[0] + 24h - times[times.size - 1]
  for index in 1..times.size { shortest = min(shortest, times[index] - times[index - 1]) }
  shortest
}
