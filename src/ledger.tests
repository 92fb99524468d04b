import ./entries { Dropped, Ending, Schedule }
import ./examples { at, meal }

fn during_breakfast() -> Ledger {
  var ledger = Ledger.new()
  feeding = Feeding { tank: "a", meal: meal("08:00"), grams: 100, day: meal("08:00").date }
  ledger.apply(Entry { event: :started(feeding), at: at("08:00") })
  ledger
}

test "a feeding counts from its first entry, and only for its tank and day" {
  ledger = during_breakfast()
  expect ledger.open?.feeding.tank == "a" and ledger.fate("a", meal("08:00")) == :feeding
  expect ledger.grams_on("a", meal("08:00").date) == 100
  expect ledger.grams_on("a", meal("08:00", 1).date) == 0
  expect not ledger.is_settled("b", meal("08:00")) and not ledger.is_settled("a", meal("08:00", 1))
}

test "a feeding counts as given however it ends, and the gap runs from its end" (outcome: Outcome) {
  var ledger = during_breakfast()
  ending = Ending { tank: "a", meal: meal("08:00"), outcome }
  ledger.apply(Entry { event: :ended(ending), at: at("08:02") })
  expect ledger.open is none and ledger.last_dispensed("a") == at("08:02")
  expect ledger.is_settled("a", meal("08:00")) and ledger.grams_on("a", meal("08:00").date) == 100
}

test "a dropped meal is settled, and isn't a feeding" {
  var ledger = Ledger.new()
  dropped = Dropped { tank: "a", meal: meal("08:00"), reason: :gap }
  ledger.apply(Entry { event: :dropped(dropped), at: at("11:00") })
  expect ledger.is_settled("a", meal("08:00")) and ledger.last_dispensed("a") is none
}

test "a feeding with no ending is flagged once the journal goes on to something else" {
  var ledger = during_breakfast()
  other = Feeding { tank: "b", meal: meal("08:00"), grams: 1, day: meal("08:00").date }
  event = each(
    Event.started(other),
    Event.ended(Ending { tank: "b", meal: meal("08:00"), outcome: :given }),
    Event.dropped(Dropped { tank: "b", meal: meal("08:00"), reason: :gap }),
    Event.scheduled(Schedule { plans: [] }),
  )

  ledger.apply(Entry { event, at: at("08:05") })
  expect ledger.flags().map(flag => copy flag.name) == ["a 2027-03-01 08:00"]
  expect ledger.open?.feeding.tank != "a" and ledger.last_dispensed("a") == at("08:05")
}

test "whichever lines of two feedings are left, each is counted once, and flagged if it has no end" {
  var ledger = Ledger.new(), flagged = List<Text>()
  day = meal("08:00").date
  var total = 0
  for clock in ["08:00", "12:00"] {
    feeding = Feeding { tank: "a", meal: meal(clock), grams: 100, day }
    events: List<Event> = [
      :started(feeding),
      :running(Dispenser { pid: 7, started: 0s, feeding }),
      feeding.ending(:given),
    ]

    left = events.filter(_ => each(true, false))
    for event in left { ledger.apply(Entry { event, at: at(clock) }) }
    if not left.is_empty() { total += 100 }
    if left.last() is some(:started(_) | :running(_)) { flagged.push("a 2027-03-01 {clock}") }
    expect ledger.is_settled("a", meal(clock)) == not left.is_empty()
  }

  ledger.apply(Entry { event: :scheduled(Schedule { plans: [] }), at: at("13:00") })
  expect ledger.grams_on("a", day) == total and ledger.open is none
  expect ledger.flags().map(flag => copy flag.name) == flagged
}

test "a withdrawn feeding counts for nothing, unless that line is deleted" {
  var ledger = during_breakfast()
  breakfast = copy ledger.open?.feeding else panic("it's open")
  ledger.apply(Entry { event: breakfast.ending(:given), at: at("08:02") })

  lunch = Feeding { ..breakfast, meal: meal("12:00") }
  (has_start, has_withdrawal) = (each(true, false), each(true, false))
  if has_start {
    ledger.apply(Entry { event: :started(lunch), at: at("12:00") })
  }

  if has_withdrawal {
    ledger.apply(Entry { event: :withdrawn(lunch), at: at("12:01") })
  }

  // Nor can a feeding be withdrawn once it has ended.
  ledger.apply(Entry { event: :withdrawn(breakfast), at: at("12:02") })
  counts = has_start and not has_withdrawal
  expect ledger.open is none and ledger.fate("a", breakfast.meal) == :ended(:given)
  expect ledger.is_settled("a", lunch.meal) == counts and ledger.flags().size == Int(counts)
  expect ledger.grams_on("a", lunch.day) == if counts { 200 } else { 100 }
  expect ledger.last_dispensed("a") == at(if counts { "12:02" } else { "08:02" })
}
