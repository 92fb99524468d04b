import ./examples { meal }
import ./schedule

fn plan() -> Plan { schedule.parse("a gap=2h ration=300 08:00=100 18:00=50")[0] }

expect latest_meal(plan(), meal("07:59")) == Meal { due: meal("18:00", -1), grams: 50 }
expect latest_meal(plan(), meal("08:00")) == Meal { due: meal("08:00"), grams: 100 }
expect next_meal(plan(), meal("08:00")).due == meal("18:00")
expect next_meal(plan(), meal("18:00")).due == meal("08:00", 1)

test "when the clocks change, a skipped time comes at the jump and a repeated one comes first" {
  oslo = zone.parse_posix("CET-1CEST,M3.5.0,M10.5.0/3") else panic("bad zone")
  expect moment_of(meal("02:30", 27), oslo) == time.parse("2027-03-28T01:00:00Z")
  expect moment_of(meal("02:30", 244), oslo) == time.parse("2027-10-31T00:30:00Z")
}
