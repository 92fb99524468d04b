import time
import ./entries { Ending, Entry, Schedule }
import ./examples { after, at, fast, meal, serve }
import ./orders { Order, Orders }
import ./schedule

const three_meals = "a gap=2h ration=300 08:00=100 12:00=100 18:00=100"

// A leader whose feedings take no time.
type Farm { ledger: Ledger = Ledger.new(), zone: Zone = Zone.new_utc(), given: List<Entry> = [] }

fn Farm.new(text: Str) -> Farm {
  var farm = Farm {}
  farm.ledger.apply(Entry {
    event: :scheduled(Schedule { plans: schedule.parse(text) }),
    at: at("00:00"),
  })

  farm
}

// Does all that there is to do at this time, and says what that was.
fn Farm.run(edit self, now: Stamp) -> Text {
  var done = List<Text>()
  while next_event(@ledger, @zone, now) is some(event) {
    @ledger.apply(Entry { event, at: now })
    match event {
      :started(feeding) => {
        @given.push(Entry { event, at: now })
        ending = Ending { tank: feeding.tank, meal: feeding.meal, outcome: :given }
        @ledger.apply(Entry { event: :ended(ending), at: now })
        done.push("fed {feeding.tank} {feeding.meal.time.hour}")
      }
      :dropped(dropped) => done.push("dropped {dropped.meal.time.hour} for {dropped.reason}")
      :missed(missed) => done.push("missed {missed.count}")
      else => panic("unexpected event")
    }
  }

  done.join(", ")
}

test "each meal is served at its time, once" {
  var farm = Farm(three_meals)
  expect farm.run(at("08:00")) == "fed a 8"
  expect farm.run(at("11:59")) == ""
  expect farm.run(at("12:00")) == "fed a 12"
}

test "a late meal is served until one gap before the next" {
  expect Farm(three_meals).run_once(at("10:00")) == "fed a 8"
  expect Farm(three_meals).run_once(at("10:00:01")) == "dropped 8 for gap"
}

fn Farm.run_once(take self, now: Stamp) -> Text { @run(now) }

test "a meal after midnight needs room in the new day's ration, beside that day's meals" {
  expect Farm(three_meals).run_once(at("01:00", 1)) == "dropped 18 for ration"

  var generous = Farm(three_meals.replace("300", "400"))
  expect generous.run(at("01:00", 1)) == "fed a 18"
  expect generous.ledger.grams_on("a", meal("01:00", 1).date) == 100
}

test "a long outage is one entry, and only the latest meal is served" {
  var farm = Farm(three_meals)
  expect farm.run(at("08:00")) == "fed a 8"
  expect farm.run(at("12:30", 10)) == "missed 30, fed a 12"
}

test "an outage's entry covers just the unserved meals between the last entry and the latest" {
  meals = [0, 1, 2].flat_map(day => ["08:00", "12:00", "18:00"].map(clock => meal(clock, day)))
  (last, current, ahead) = (each(0..meals.size), each(0..meals.size), each(0..meals.size))
  var farm = Farm(three_meals)
  for index in [ahead, last] {
    dropped = Dropped { tank: "a", meal: meals[index], reason: :gap }
    farm.ledger.apply(Entry { event: :dropped(dropped), at: at("00:00") })
  }

  between = meals[min(last + 1, current)..current].filter(due => due != meals[ahead])
  missed = missed_before(meals[current], farm.ledger.plans[0], farm.ledger)
  expect missed?.first == between.first() and missed?.last == between.last()
  expect (missed?.count else 0) == between.size
}

test "a clock that's set forward doesn't shorten the gap" {
  var farm = Farm(three_meals)
  expect farm.run(at("08:00")) == "fed a 8"
  expect farm.run(Stamp { ..at("08:01"), wall: at("12:00").wall }) == ""
  expect farm.run(Stamp { ..at("10:00"), wall: at("13:59").wall }) == "fed a 12"
}

test "a clock that's set back repeats no meal" {
  var farm = Farm(three_meals)
  expect farm.run(at("08:00")) == "fed a 8" and farm.run(at("12:00")) == "fed a 12"
  expect farm.run(Stamp { ..at("15:00"), wall: at("08:00").wall }) == ""
  expect farm.run(Stamp { ..at("19:00"), wall: at("12:00").wall }) == ""
}

test "feeding goes on after a clock that was years ahead is corrected" {
  var farm = Farm(three_meals)
  expect farm.run(Stamp { ..at("08:00"), wall: at("08:00", 4000).wall }) == "fed a 8"
  expect farm.run(Stamp { ..at("12:00"), boot: "second", uptime: 3h }) == "fed a 12"
}

test "the tank with the least time to spare goes first" {
  farm = Farm("{three_meals}\nb gap=50m ration=9 08:00=1 09:00=1")
  expect farm.run_once(at("08:00")) == "fed b 8, fed a 8"
}

test "a meal in the hour that the clocks skip or repeat is served once" {
  var farm = Farm("a gap=10m ration=9 02:30=1")
  farm.zone = zone.parse_posix("CET-1CEST,M3.5.0,M10.5.0/3") else panic("bad zone")
  day = each(27, 244)
  for step in 0..48 { _ = farm.run(after(at("00:00", day), 5m * step)) }
  expect farm.given.count(entry => entry.event is :started(f) and f.meal == meal("02:30", day)) == 1
}

fn Farm.adopt(edit self, text: Str, now: Stamp) {
  for event in adoption(schedule.parse(text), @ledger, @zone.to_local(now.wall)) {
    @ledger.apply(Entry { event, at: now })
  }
}

test "a meal that's moved before it's given is served at its new time" {
  var farm = Farm(three_meals)
  expect farm.run(at("08:00")) == "fed a 8"
  farm.adopt(three_meals.replace("12:00", "13:00"), at("11:00"))
  expect farm.run(at("12:00")) == "" and farm.run(at("13:00")) == "fed a 13"
}

test "a meal that was given isn't served again, in however many steps it's moved" {
  var farm = Farm(three_meals.replace("300", "900"))
  expect farm.run(at("08:00")) == "fed a 8"
  between = each(
    "a gap=0s ration=900 08:30=100 12:00=100 18:00=100",
    "a gap=0s ration=900 12:00=100 18:00=100",
    "b gap=0s ration=1 01:00=1",
  )
  farm.adopt(between, at("08:10"))
  farm.adopt("a gap=0s ration=900 09:00=100 12:00=100 19:00=100", at("08:20"))
  expect farm.run(at("09:00")) == "dropped 9 for moved"
  expect farm.run(at("12:00")) == "fed a 12" and farm.run(at("19:00")) == "fed a 19"
  expect farm.run(at("09:00", 1)) == "fed a 9"
}

test "a meal that was given isn't served again if it's moved and its schedule's line is lost" {
  var farm = Farm(three_meals), forgetful = Farm {}
  expect farm.run(at("08:00")) == "fed a 8"
  forgetful.ledger.apply(farm.given[0])
  forgetful.adopt("a gap=0s ration=900 09:00=100", at("08:20"))
  expect forgetful.run(at("09:00")) == "dropped 9 for moved"
}

test "a meal that was given and then moved past lunch doesn't take lunch's room in the ration" {
  var farm = Farm(three_meals)
  expect farm.run(at("08:00")) == "fed a 8"
  farm.adopt(three_meals.replace("08:00", "15:00"), at("09:00"))
  expect farm.run(at("12:00")) == "fed a 12"
  expect farm.run(at("15:00")) == "dropped 15 for moved" and farm.run(at("18:00")) == "fed a 18"
}

test "a meal that was given while the clock was ahead doesn't take its room in the ration twice" {
  var farm = Farm(three_meals)
  expect farm.run(at("08:00")) == "fed a 8"
  expect farm.run(Stamp { ..at("10:00"), wall: at("18:00").wall }) == "missed 1, fed a 18"
  expect farm.run(at("12:00")) == "fed a 12" and farm.run(at("18:00")) == ""
}

test "a meal needs room in the ration until its time comes" {
  ledger = Farm(three_meals).ledger
  plan = ledger.plans[0]
  expect meals_still_owed(plan, ledger, Zone.new_utc(), meal("07:59")) == plan.meals
  expect meals_still_owed(plan, ledger, Zone.new_utc(), meal("08:00")) == plan.meals[1..]
}

type Portion = Int where 1 <= it <= 20

test "a meal that's dropped for the ration wouldn't fit in what's left when the day ends" (
  portions: [Portion; 6],
  snack: Portion,
  snacks: [Bool; 6],
) {
  ration = portions.sum() + each(0, 7)
  meals = List.filled_by(6, index => "1{index}:00={portions[index]}")
  var farm = Farm("a gap=0s ration={ration} {meals.join(" ")}"), ordered = List<Order>()
  day = meal("00:00").date
  var dropped = List<Int>()
  for index, portion in portions {
    now = at("1{index}:00")
    if snacks[index] {
      fed = Fed { grams: snack, time: now.wall - 30m, day, replaces: none }
      ordered.push(Order { id: "{index}", tank: "a", action: :fed(fed), at: now })
      farm.ledger.set_orders(Orders.of(ordered))
      dropped.clear()  // Those were decided before anyone knew of this.
    }

    if farm.run(now) == "fed a 1{index}" {
      expect farm.ledger.grams_on("a", day) <= ration
    } else {
      dropped.push(portion)
    }
  }

  expect dropped.all(portion => farm.ledger.grams_on("a", day) + portion > ration)
}

type Step = wait_minutes(u8) | outage_hours(u8) | set_clock_hours(i8)

test "whatever the outages and the clock do, the tank isn't overfed" (steps: List<Step>) {
  var farm = Farm(three_meals.replace("300", "400")), now = at("00:00")
  for step in steps {
    match step {
      :wait_minutes(minutes) => now = after(now, 1m * minutes)
      :outage_hours(hours) => now = after(now, 1h * hours)
      :set_clock_hours(hours) => now.wall += 1h * hours
    }

    _ = farm.run(now)
  }

  meals = farm.given.filter_map(entry => if entry.event is :started(f) { f.meal } else { none })
  expect Set.of(meals).size == meals.size
  for index, entry in farm.given {
    if index > 0 {
      expect entry.at.uptime - farm.given[index - 1].at.uptime >= 2h
    }

    expect farm.given.count(other => time.date(other.at.wall) == time.date(entry.at.wall)) <= 4
  }
}

test "a new schedule owes a meal that has passed only if the old one did" {
  var farm = Farm("{three_meals}\nb gap=1h ration=9 08:00=1")
  changed = schedule.parse("""
    a gap=1h ration=300 08:00=50 12:00=100
    b gap=1h ration=9 08:15=1
    c gap=1h ration=9 08:00=1
    """)
  for event in adoption(changed, farm.ledger, meal("08:30")) {
    farm.ledger.apply(Entry { event, at: at("08:30") })
  }

  expect farm.run(at("08:30")) == "fed a 8"
  expect adoption(changed, farm.ledger, meal("08:30")).is_empty()
}

// Breakfast has been given, and lunch was asked for at 11:00.
fn with_early_lunch(others: List<Order> = []) -> Farm {
  var farm = Farm(three_meals)
  _ = farm.run(at("08:00"))
  farm.ledger.set_orders(Orders.of(others + [serve("a", "12:00", "11:00")]))
  farm
}

test "a meal that's asked for is served early, once, and no other is" {
  var farm = with_early_lunch([serve("a", "12:00", "11:00:01")])
  expect farm.run(at("10:59")) == "" and farm.run(at("11:05")) == "fed a 12"
  expect farm.run(at("12:00")) == "" and farm.run(at("17:59")) == ""
  expect farm.run(at("18:00")) == "fed a 18" and farm.run(at("08:00", 1)) == "fed a 8"
  expect farm.run(at("11:59", 1)) == "" and farm.run(at("12:00", 1)) == "fed a 12"
}

test "a meal that was asked for is like any other once its time has come" {
  expect with_early_lunch().run_once(at("16:00")) == "fed a 12"
  expect with_early_lunch().run_once(at("16:01")) == "dropped 12 for gap"
  expect with_early_lunch().run_once(at("18:00")) == "missed 1, fed a 18"
}

test "an early meal waits for the one before it, and then for the gap" {
  var farm = Farm(three_meals)
  farm.ledger.set_orders(Orders.of([serve("a", "12:00", "08:30")]))
  expect farm.run(at("09:00")) == "fed a 8" and farm.run(at("10:59")) == ""
  expect farm.run(at("11:00")) == "fed a 12"
}

test "an early meal that the ration has no room for isn't dropped until its time" {
  var farm = with_early_lunch()
  farm.adopt("a gap=2h ration=250 08:00=50 12:00=100 18:00=100", at("11:10"))
  expect farm.run(at("11:20")) == "" and farm.run(at("12:00")) == "dropped 12 for ration"
}

test "a fast cancels a request, and the meal goes back to its own time" {
  var farm = with_early_lunch([fast("a", "11:10", "11:30")])
  expect farm.run(at("11:20")) == "" and farm.run(at("11:30")) == ""
  expect farm.run(at("12:00")) == "fed a 12"
}

test "a fast that's over or yet to start doesn't stop an early meal" {
  farm = with_early_lunch([fast("a", "10:00", "11:00"), fast("a", "11:30", "13:00")])
  expect farm.run_once(at("11:00")) == "fed a 12"
}

test "a fast stops an early meal that has been chosen, even if it's over by the last check" {
  farm = with_early_lunch([fast("a", "11:10", "11:30")])
  some(:started(feeding)) = next_event(farm.ledger, farm.zone, at("11:00")) else panic("not fed")
  clock = each("11:09", "11:10", "11:40")
  expect still_stands(feeding, at("11:00"), [], farm.ledger, farm.zone, at(clock).wall)
    == (clock == "11:09")
}

test "a request never comes to mean another meal when the schedule changes" {
  var farm = with_early_lunch()
  (meals, expected) = each(
    ("13:00=100 18:00=100", ""),
    ("18:00=100", ""),
    ("11:30=1 12:00=100", ""),
    ("12:00=70 18:00=100", "fed a 12"),
  )

  farm.adopt("a gap=10m ration=300 08:00=100 {meals}", at("11:10"))
  expect farm.run(at("11:20")) == expected
  expect farm.ledger.grams_on("a", meal("12:00").date) == if expected == "" { 100 } else { 170 }
}

test "a meal that was served early isn't served again if its time is changed" {
  var farm = with_early_lunch()
  expect farm.run(at("11:00")) == "fed a 12"
  farm.adopt("a gap=0s ration=900 08:00=100 13:00=100 18:00=100", at("11:10"))
  farm.ledger.set_orders(Orders.of([serve("a", "13:00", "11:20")]))
  expect farm.run(at("11:20")) == "" and farm.run(at("13:00")) == "dropped 13 for moved"
}
