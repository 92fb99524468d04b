import ./examples { at, fast }

fn resume(ended: [Order], clock: Str) -> Order {
  action = Action.resume(Resume { fasts: ended.map(order => copy order.id) })
  Order { id: "resume {clock}", tank: "a", action, at: at(clock) }
}

test "a fast includes its start and excludes its end, and is for one tank" {
  orders = Orders.of([fast("a", "08:00", "12:00"), fast("b", "00:00", "23:00")])
  for clock in ["08:00", "11:59:59.999"] { expect orders.is_fasting("a", at(clock).wall) }
  for clock in ["07:59:59.999", "12:00"] { expect not orders.is_fasting("a", at(clock).wall) }
}

test "a fast ends at the first resume that names it, whichever is read first" {
  ended = [fast("a", "06:00", "07:00"), fast("a", "08:00", "12:00"), fast("a", "14:00", "15:00")]
  var all =
    ended[..] + [resume(ended, "09:00"), resume(ended, "10:00"), fast("a", "16:00", "17:00")]
  if each(false, true) { all.reverse() }
  orders = Orders.of(all)
  expect orders.fasts_of("a").map(kept => kept.until).sorted()
    == ["07:00", "09:00", "17:00"].map(clock => at(clock).wall)
}
