// `fast` and `resume`.
import server/scenarios { main_host, power_loss, write_file }
import ./farm {
  alarms, even_meals, order, order_paths, row, start_both, status, tanks_fed, visit,
  with_daily_farm,
}
import ./holdups { Point, suspend_at, wake }

with scenarios

test "a fast outlasts a takeover, and its meals aren't made up" {
  with_daily_farm(leader => {
    visit("07:00")
    until = each("12:30", "12:00")
    expect order("fast --until @{until}").starts_with(
      "a: fasting from 2027-01-08 07:00:01 until 2027-01-08 {until}\nrecorded in farm/orders/fast-2027-01-08-"
    )
    visit("07:30")
    leader.signal(:kill)
    visit("08:00 12:00 12:30 17:00")
    if until == "12:30" {
      expect tanks_fed() == "b b a b"
      expect row().ends_with("08:00 dropped (fasting), 12:00 dropped (fasting), 17:00 given")
    } else {
      expect tanks_fed() == "b a b a b"
    }

    expect row("b").starts_with("300 of 300 g") and alarms() == ""
  })
}

test "a fast outlasts a power cut, and a schedule that leaves its tank out for a time" {
  with_daily_farm(_ => {
    _ = order("fast --until @12:30")
    for tanks in [copy even_meals.lines()[1], even_meals.replace("08:00", "09:00")] {
      power_loss()
      write_file("tanks", tanks)
      _ = start_both()
      expect status().stdout.contains("Fasts:\n  a from")
    }

    visit("09:00")
    expect tanks_fed() == "b" and row().contains("09:00 dropped (fasting)")
  })
}

test "a fast whose --from is past starts now, and may last to the end of the calendar" {
  with_daily_farm(_ => {
    expect order("fast --from 0000-01-01T00:00 --until 9999-12-31T23:59:59")
      .starts_with("a: fasting from 2027-01-08 06:00:01 until 9999-12-31 23:59:59\n")
    visit("08:00")
    expect tanks_fed() == "b" and alarms() == ""
  })
}

test "a meal that was due when a fast started is dropped, though no controller ran during it" {
  with_daily_farm(_ => {
    visit("07:00")
    main_host().send_sigterm()
    visit("08:10")
    is_resumed = each(false, true)
    _ = order(if is_resumed { "fast --until @20:00" } else { "fast --until @08:20" })
    visit("08:20")
    if is_resumed { _ = order("resume") }
    visit("08:30")
    _ = start_both()
    expect tanks_fed() == "b"
    expect row() == "0 of 300 g never 08:00 dropped (fasting), 12:00 to come, 17:00 to come"
  })
}

test "resume ends a fast and cancels those to come, and a dropped meal stays dropped" {
  with_daily_farm(_ => {
    visit("07:00")
    _ = order("fast --from @11:00 --until @13:00")
    _ = order("fast --from @16:00 --until 2027-01-09T09:00")
    expect status().exit_code == 0 and status().stdout.ends_with("""
      Fasts:
        a from 2027-01-08 11:00 until 2027-01-08 13:00
        a from 2027-01-08 16:00 until 2027-01-09 09:00

      """)
    expect row().ends_with("08:00 to come, 12:00 dropped (fasting), 17:00 dropped (fasting)")

    visit("08:00 12:00 12:10")
    expect order("resume").starts_with("""
      a: ended the fast from 2027-01-08 11:00 until 2027-01-08 13:00
      a: canceled the fast from 2027-01-08 16:00 until 2027-01-09 09:00
      """)
    expect not status().stdout.contains("Fasts")
    visit("12:11 17:00")
    expect row().ends_with("08:00 given, 12:00 dropped (fasting), 17:00 given")
    expect order("resume") == "a: there's no fast to end\n" and order_paths().size == 3
    expect tanks_fed() == "a b b a b" and alarms() == ""
  })
}

test "a fast stops a meal that a suspended leader has chosen, even if it's over when that wakes" {
  with_daily_farm(_ => {
    leader = suspend_at(:before_start)
    expect not order("fast --until @09:00").contains("under way")
    visit(each("08:01", "09:01"))
    wake(leader)
    expect tanks_fed() == "b" and alarms() == ""
    expect row() == "0 of 300 g never 08:00 dropped (fasting), 12:00 to come, 17:00 to come"
  })
}

test "no dispenser starts in a fast that began while its leader was held up" {
  with_daily_farm(_ => {
    _ = order("fast --from @08:05 --until @09:00")
    leader = suspend_at(each(Point.all))
    is_late = each(false, true)
    visit(if is_late { "08:05" } else { "08:04" })
    wake(leader)
    expect alarms() == "" and tanks_fed() == if is_late { "b" } else { "a b" }
  })
}
