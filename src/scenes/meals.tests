// Which meals are served, after outages, moves and feed that was given by hand.
import server/scenarios {
  becomes_true, move_clock, set_disk_fault, start_command, wait, write_file,
}
import ./farm {
  alarms, dispensed, even_meals, has_said, order, quick_run_line, row, start_both, start_controller,
  status, tanks_fed, time_until, uneven_meals, visit, warnings, with_daily_farm,
  with_new_daily_farm, with_quick_farm,
}

with scenarios

test "a new farm owes no meal whose time has passed" {
  with_new_daily_farm(uneven_meals, () => {
    move_clock(time_until("12:30"))
    _ = start_both()
    expect dispensed() == "" and status().exit_code == 0
    for tank in ["a", "b"] {
      expect row(tank) == "0 of 300 g never 08:00 not served, 12:00 not owed, 17:00 to come"
    }
  })
}

test "after an outage, one missed meal is served late and one is dropped" {
  with_quick_farm(() => {
    start_controller().signal(:kill)
    wait(26s)
    next = start_controller()
    wait(10s)
    expect dispensed() == "b 50, a 100"
    expect has_said(
      next,
      "a 2027-03-01 09:00:05: dropped, as serving it would break the minimum gap",
    )
  })
}

test "the gap runs from when a feeding is seen to be over" {
  with_quick_farm(() => {
    write_file("tanks", "a gap=4s ration=200 09:00:05=100 09:00:10=100")
    leader = start_controller()
    expect becomes_true(10s, () => dispensed() == "a 100")
    if each(true, false) {
      leader.signal(:kill)
      wait(2s)
      _ = start_command(quick_run_line)
    } else {
      wait(2s)
    }

    wait(3.8s)
    expect dispensed() == "a 100"
    wait(2s)
    expect dispensed() == "a 100, a 100"
  })
}

test "a meal isn't dispensed if the flush of its entry lasts until the next day" {
  with_quick_farm(() => {
    leader = start_controller()
    set_disk_fault(:slow(3s))
    wait(6s)
    move_clock(20h)
    set_disk_fault(:ok)
    wait(10s)
    expect has_said(leader, "held up past midnight") and not dispensed().contains("a 100")
  })
}

test "a meal that's moved after it was given isn't given again that day" {
  with_quick_farm(() => {
    write_file("tanks", "a gap=2s ration=300 09:00:05=100 09:00:30=70")
    both = [start_controller(), start_controller()]
    wait(7s)
    for process in both { process.signal(:kill) }
    write_file("tanks", "a gap=2s ration=300 09:00:11=100 09:00:30=70")
    (leader, _) = (start_controller(), start_controller())
    wait(30s)
    expect dispensed() == "a 100, a 70"
    expect has_said(leader, "09:00:11: dropped, as the tank may have had it before it was moved")
    expect status().stdout.contains("09:00:05 given, 09:00:11 dropped (moved), 09:00:30 given")

    move_clock(24h - 30s)
    wait(30s)
    expect dispensed() == "a 100, a 70, a 100, a 70"
  })
}

test "a snack by hand costs the next meal its room in the ration" {
  with_daily_farm(_ => {
    visit("08:00 11:00")
    expect warnings("--grams 50") == ""
    visit("12:00 13:00:02 17:00")
    expect row() == "250 of 300 g 2027-01-08 17:00 08:00 given, 12:00 dropped (ration), 17:00 given"
  })
}

test "if the ration or a fast leaves room, the next meal waits for the gap after a snack" {
  has_fast = each(false, true)
  with_daily_farm(even_meals.replace("300", if has_fast { "300" } else { "350" }), _ => {
    visit("07:00")
    if has_fast { _ = order("fast --from @16:00 --until @18:00") }
    visit("08:00 10:59:59")
    expect warnings("--grams 50") == ""
    visit("12:00 12:59:58")
    expect tanks_fed() == "a b b"
    visit("13:00")
    expect tanks_fed() == "a b b a"
    visit("17:00")
    expect row().starts_with(if has_fast { "250 of 300 g" } else { "350 of 350 g" })
  })
}

test "no room is kept in the ration for a later meal that won't fit" {
  with_daily_farm(uneven_meals, _ => {
    (grams, total, lunch, dinner) = each(
      (120, 280, "given", "dropped (ration)"),
      (100, 300, "dropped (ration)", "given"),
      (141, 201, "dropped (ration)", "dropped (ration)"),
    )

    visit("08:00 10:05")
    expect warnings("--grams {grams} --at @10:05") == ""
    visit("12:00 12:04:58")
    expect dispensed() == "a 60, b 60, b 100"
    visit("12:05")
    expect dispensed().ends_with("a 100") == (lunch == "given")
    visit("17:00")
    expect row().starts_with("{total} of 300 g")
    expect row().ends_with("12:00 {lunch}, 17:00 {dinner}") and alarms() == ""
  })
}

test "room is kept for the day's last meal first" {
  with_daily_farm("c gap=2h ration=300 08:00=60 12:00=40 15:00=100 18:00=100", _ => {
    (grams, total, lunch) = each((90, 290, "given"), (101, 261, "dropped (ration)"))
    visit("08:00 10:05")
    expect warnings("--grams {grams} --at @10:05", "c") == ""
    visit("12:00 12:05 15:00 18:00")
    expect row("c")
      == "{total} of 300 g 2027-01-08 18:00 08:00 given, 12:00 {lunch}, 15:00 dropped (ration), 18:00 given"
  })
}

test "a meal that won't fit beside the last keeps no room, so a smaller one before it is served" {
  with_daily_farm("c gap=2h ration=270 08:00=60 12:00=40 15:00=100 18:00=70", _ => {
    visit("08:00 10:05")
    expect warnings("--grams 80 --at @10:05", "c") == ""
    visit("12:00 12:04:58")
    expect dispensed() == "c 60"
    visit("12:05")
    expect dispensed() == "c 60, c 40"
    visit("15:00 18:00")
    expect row("c")
      == "250 of 270 g 2027-01-08 18:00 08:00 given, 12:00 given, 15:00 dropped (ration), 18:00 given"
  })
}
