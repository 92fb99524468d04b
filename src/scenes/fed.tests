// `fed`, which records a hand feeding.
import server/scenarios { main_host, move_clock, power_loss, remove_file, write_file }
import ./farm {
  alarms, attempt, change_boot_id, dispensed, order, order_paths, row, start_both, status,
  tanks_fed, uneven_meals, visit, warnings, with_daily_farm,
}
import ./holdups { suspend_at, wake }

with scenarios

test "a hand feeding takes the place of the meal that's due, and outlasts a power cut" {
  with_daily_farm(_ => {
    visit("07:00")
    main_host().send_sigterm()
    visit("08:20")
    expect order("fed --grams 100 --at @08:05")
      .starts_with("a: fed 100 g at 2027-01-08 08:05, in place of the 08:00 meal\n")
    power_loss()
    change_boot_id()
    visit("08:30")
    _ = start_both()
    expect tanks_fed() == "b"
    expect row() == "100 of 300 g 2027-01-08 08:05 08:00 by hand, 12:00 to come, 17:00 to come"
    expect status().exit_code == 0
    expect status().stdout.ends_with("Today's hand feedings:\n  a 2027-01-08 08:05: 100 g\n")
    visit("12:00 17:00")
    expect tanks_fed() == "b a b a b" and alarms() == ""
  })
}

test "a hand feeding doesn't take the place of a meal that a fast dropped, though no leader saw that" {
  with_daily_farm(uneven_meals, _ => {
    visit("07:00")
    _ = order("fast --until @09:00")
    main_host().send_sigterm()
    visit("08:20")
    fasting = attempt("fed --grams 60")
    expect fasting.exit_code == 0 and fasting.stderr == "warning: this broke a fast\n"
    expect not fasting.stdout.contains("in place of")
    expect order("fed --grams 60", "b").contains("in place of the 08:00 meal")

    visit("08:30")
    _ = start_both()
    expect dispensed() == ""
    expect row().starts_with("60 of 300 g") and row().contains("08:00 dropped (fasting)")
    expect row("b").starts_with("60 of 300 g") and row("b").contains("08:00 by hand")
  })
}

test "a meal that was fed by hand isn't given when its time is changed" {
  with_daily_farm(_ => {
    main_host().send_sigterm()
    visit("08:05")
    _ = order("fed --grams 1")
    write_file("tanks", "a gap=0s ration=900 09:00=100 12:00=100 17:00=100")
    _ = start_both()
    visit("09:00")
    expect tanks_fed() == "" and row().contains("08:00 by hand, 09:00 dropped (moved)")
  })
}

test "a meal that a suspended leader has chosen is decided again after a hand feeding" {
  with_daily_farm(_ => {
    leader = suspend_at(:before_start)
    (options, given, shown) = each(
      ("--grams 100", "b", "100 of 300 g 2027-01-08 08:00 08:00 by hand,"),
      ("--grams 1 --at @05:00", "b", "1 of 300 g 2027-01-08 05:00 08:00 dropped (ration),"),
      ("--grams 1 --at 2027-01-07T22:00", "a b", "100 of 300 g 2027-01-08 08:00 08:00 given,"),
    )

    expect not order("fed {options}").contains("under way")
    wake(leader)
    expect tanks_fed() == given and alarms() == "" and row().starts_with(shown)
  })
}

test "a mistyped hand feeding is corrected by recording it again, and deleting its file" {
  with_daily_farm(_ => {
    main_host().send_sigterm()
    visit("08:10")
    expect warnings("--grams 1000 --at @08:05") == "ration"
    mistake = copy order_paths()[0]
    _ = start_both()
    _ = warnings("--grams 100 --at @08:05")
    remove_file(mistake)
    visit("12:00")
    expect row() == "200 of 300 g 2027-01-08 12:00 08:00 by hand, 12:00 given, 17:00 to come"
  })
}

test "a hand feeding is recorded whatever it broke, and only counts toward its own date" {
  with_daily_farm(_ => {
    visit("08:00 09:00")
    expect warnings("--grams 250") == "gap ration" and row().starts_with("350 of 300 g")
    visit("11:00")
    expect warnings("--grams 40 --at 2027-01-07T22:00", "b") == ""
    expect row("b").starts_with("100 of 300 g 2027-01-08 08:00")
    expect status().exit_code == 0
      and status().stdout.ends_with("feedings:\n  a 2027-01-08 09:00:01: 250 g\n")
    visit("12:00 17:00")
    expect tanks_fed() == "a b b b"
      and row().ends_with("12:00 dropped (ration), 17:00 dropped (ration)")
    visit("2027-01-09T08:00")
    expect tanks_fed() == "a b b b a b" and alarms() == ""
  })
}

test "a hand feeding's warnings go by its own time, whatever the tank has had since" {
  with_daily_farm("a gap=1h ration=207 08:00=100 12:00=100", _ => {
    _ = order("fast --from @10:00 --until @10:30")
    visit("08:00 12:00 16:00")
    for (clock, expected) in [
      ("07:10", "gap"),
      ("08:50", "gap"),
      ("10:00", "fast"),
      ("10:30", "gap"),
      ("14:00", ""),
      ("15:00", ""),
      ("15:00", "gap"),
      ("10:29", "gap ration fast"),
    ] {
      expect warnings("--grams 1 --at @{clock}") == expected
    }
  })
}

test "hand feedings that are exactly one gap apart break nothing" {
  with_daily_farm(uneven_meals, _ => {
    visit("07:00")
    main_host().send_sigterm()
    visit("11:00")
    (first, second, expected) = each(
      ("08:00", "10:00", ""),
      ("10:00", "08:00", ""),
      ("08:00", "09:59:59", "gap"),
      ("09:59:59", "08:00", "gap"),
    )

    // A stamp's two clocks are rounded apart, so two stamps may disagree by a millisecond.
    expect warnings("--grams 50 --at @{first}") == ""
    move_clock(each(-1ms, 0ms, 1ms))
    expect warnings("--grams 50 --at @{second}") == expected
  })
}
