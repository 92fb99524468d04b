import ./entries { Dropped, Ending, Entry, Event, Feeding, Outcome, Schedule }
import ./examples { at, fast, meal }
import ./orders { Orders }
import ./schedule

fn Status.add(edit self, event: Event, clock: Str) { @ledger.apply(Entry { event, at: at(clock) }) }

fn Status.feed(edit self, tank: Str, clock: Str, outcome: Outcome?) {
  @add(:started(Feeding { tank, meal: meal(clock), grams: 10, day: meal(clock).date }), clock)
  if outcome is some(known) {
    @add(:ended(Ending { tank, meal: meal(clock), outcome: known }), clock)
  }
}

fn healthy_at_noon() -> Status {
  now = at("12:00:05")
  leader = Presence { pid: 7, boot: now.boot, uptime: now.uptime, freeze_after: 10s, schedule: 1 }
  var status = Status {
    now,
    leader,
    standbys: [Presence { ..leader, pid: 8 }],
    ledger: Ledger.new(),
  }

  plans = schedule.parse("""
    fry gap=1h ration=40 06:00=10 08:00=10 12:00=10 18:00=10
    smolt gap=1h ration=90 06:00=10 08:00=10 12:00=10
    """)
  status.add(:scheduled(Schedule { plans }), "00:00")
  status
}

test "the view shows each of today's meals, and the flags" {
  var status = healthy_at_noon()
  status.feed("fry", "06:00", :given)
  status.feed("fry", "08:00", :leader_lost)
  status.add(:dropped(Dropped { tank: "smolt", meal: meal("08:00"), reason: :gap }), "11:30")
  status.feed("fry", "12:00", none)
  expect status.needs_attention()
  expect status.text(Zone.new_utc()) == """
    Leader:  pid 7
    Standby: pid 8
    Feeding: fry 2027-03-01 12:00, begun 5s ago

    Tank   Today       Last fed          Today's meals
    fry    30 of 40 g  2027-03-01 12:00  06:00 given, 08:00 in doubt, 12:00 under way, 18:00 to come
    smolt  0 of 90 g   never             06:00 not served, 08:00 dropped (gap), 12:00 due

    Check these feedings, which were counted as given:
      fry 2027-03-01 08:00: the leader was lost during the feeding

    """
}

test "a missing controller or a frozen leader needs attention" {
  expect not healthy_at_noon().needs_attention()
  expect Status { ..healthy_at_noon(), leader: none }.needs_attention()
  expect Status { ..healthy_at_noon(), standbys: [] }.needs_attention()

  frozen = Status { ..healthy_at_noon(), now: at("12:00:17") }
  expect frozen.needs_attention() and frozen.leader_text() == "pid 7, FROZEN for 12s"
}

test "a standby with another schedule needs attention" {
  var status = healthy_at_noon()
  status.standbys[0].schedule = 2
  expect status.needs_attention()
  expect status.text(Zone.new_utc()).contains("Standby: pid 8 (with a DIFFERENT schedule)\n")
}

test "a meal that was given stays in the view when it's moved or removed" {
  var status = healthy_at_noon()
  status.feed("fry", "08:00", :given)
  for tank in ["fry", "smolt"] { status.feed(tank, "12:00", :given) }
  plans = schedule.parse("""
    fry gap=1h ration=40 06:00=10 08:00=10 13:00=10 18:00=10
    smolt gap=1h ration=90 06:00=10
    """)
  status.add(:scheduled(Schedule { plans }), "12:00:01")
  view = status.text(Zone.new_utc())
  expect view.contains("08:00 given, 12:00 given, 13:00 dropped (moved), 18:00 to come\n")
  expect view.ends_with("06:00 due, 12:00 given\n")
}

test "the view lists the fasts that are left, and the meals that any has dropped or will" {
  var status = healthy_at_noon()
  status.ledger.set_orders(Orders.of([
    fast("smolt", "08:00", "08:10"),
    fast("fry", "18:00", "19:00:30"),
    fast("fry", "11:00", "13:00"),
  ]))

  expect not status.needs_attention()
  view = status.text(Zone.new_utc())
  expect view.contains(
    "06:00 not served, 08:00 dropped (fasting), 12:00 dropped (fasting), 18:00 dropped (fasting)\n"
  )
  expect view.ends_with("""
    06:00 not served, 08:00 dropped (fasting), 12:00 due

    Fasts:
      fry from 2027-03-01 11:00 until 2027-03-01 13:00
      fry from 2027-03-01 18:00 until 2027-03-01 19:00:30

    """)
}

test "the view foresees that a fast will start while a meal waits for its gap" {
  var status = healthy_at_noon()
  status.add(:ended(Ending { tank: "fry", meal: meal("08:00"), outcome: :given }), "11:30")
  status.now = at(each("11:45", "12:10"))
  from = each("12:30", "12:30:01")
  status.ledger.set_orders(Orders.of([fast("fry", from, "13:00")]))
  expect status.text(Zone.new_utc()).contains("12:00 dropped (fasting)") == (from == "12:30")
}
