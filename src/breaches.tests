import ./entries { Entry, Feeding }
import ./examples { after, at, meal }
import ./orders { Fed, Order, Orders }
import ./schedule

type Farm { ledger: Ledger = Ledger.new(), ordered: List<Order> = [] }

type Source = dispensed | fed_just_now | fed_at

// How far one reading of the wall clock is from that of the uptime beside it.
type Skew = Int where -400 <= it <= 400

// Records a feeding that happened at that time, when the wall clock was ahead by this much.
fn Farm.note(edit self, source: Source, when: Stamp, ahead: Duration) {
  (time, day) = (when.wall + ahead, meal("00:00").date)
  if source is :dispensed {
    feeding = Feeding { tank: "a", meal: meal("08:00"), grams: 1, day }
    return @ledger.apply(Entry { event: feeding.ending(:given), at: Stamp { ..when, wall: time } })
  }

  fed = Fed { grams: 1, time, day, replaces: none }
  noted = after(Stamp { ..when, wall: time }, if source is :fed_at { 5h } else { 0s })
  @ordered.push(Order { id: "{@ordered.size}", tank: "a", action: :fed(fed), at: noted })
  @ledger.set_orders(Orders.of(@ordered))
}

// Whether the latest hand feeding broke a gap of 2 hours.
fn Farm.warns_of_gap(self) -> Bool {
  fed = @ledger.orders.hand_feedings("a").last() else panic("there's none")
  (plan, now) = (schedule.parse("a gap=2h ration=300 08:00=100")[0], @ordered[@ordered.size - 1].at)
  warnings(fed, plan, @ledger, now).any(warning => warning.contains("gap"))
}

test "however the clocks were read, a gap is broken just if the times are less than a gap apart" (
  skews: [Skew; 2],
) {
  distance = (2h + each(-1s, -1ms, 0s, 1ms, 1s)) * each(-1, 1)
  var farm = Farm {}
  for index, source in [each(Source.all), each(Source.fed_just_now, :fed_at)] {
    when = after(at("08:00"), distance * index)
    farm.note(source, Stamp { ..when, uptime: when.uptime + 1ms * skews[index] }, 0s)
  }

  expect farm.warns_of_gap() == (distance.abs() < 2h)
}

test "a clock that's set doesn't hide a broken gap, or change two times that she gave" {
  (first, second) = (each(Source.all), each(Source.fed_just_now, :fed_at))
  var farm = Farm {}
  farm.note(first, at("08:00"), 0s)
  farm.note(second, at("09:00"), each(1h, -3h))
  expect farm.warns_of_gap() == ((first, second) != (:fed_at, :fed_at))
}
