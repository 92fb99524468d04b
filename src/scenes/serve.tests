// `serve`, which brings a meal forward.
import exec { Script }
import io
import server/scenarios {
  CommandResult, main_host, power_loss, run_command, set_disk_fault, start_command, wait,
}
import ./farm {
  alarms, attempt, change_boot_id, dispensed, every_command, expect_refusal, has_started, order,
  order_paths, row, run_line, start_both, status, tanks_fed, time_until, uneven_meals, visit,
  warnings, with_daily_farm,
}
import ./holdups { wake }

with scenarios

test "serve brings the next meal forward, and every other keeps its time" {
  with_daily_farm(uneven_meals, _ => {
    visit("08:00 11:00")
    expect order("serve").starts_with(
      "a: serving the 12:00 meal early, 100 g\nrecorded in farm/orders/serve-2027-01-08-"
    )
    wait(2s)
    expect dispensed() == "a 60, b 60, a 100" and status().exit_code == 0
    expect row() == "160 of 300 g 2027-01-08 11:00 08:00 given, 12:00 given, 17:00 to come"
    visit("12:00 16:59")
    expect dispensed() == "a 60, b 60, a 100, b 100"
    visit("17:00 2027-01-09T07:59")
    expect dispensed() == "a 60, b 60, a 100, b 100, a 140, b 140"
    visit("2027-01-09T08:00 2027-01-09T11:59")
    expect tanks_fed() == "a b a b a b a b"
    visit("2027-01-09T12:00 2027-01-09T17:00")
    expect dispensed().ends_with("b 140, a 60, b 60, a 100, b 100, a 140, b 140") and alarms() == ""
  })
}

test "each of a day's meals can be served early" {
  with_daily_farm(uneven_meals, _ => {
    for (early, usual, grams) in [
      ("06:30", "08:00", 60),
      ("10:30", "12:00", 100),
      ("15:00", "17:00", 140),
    ] {
      visit(early)
      expect order("serve").starts_with("a: serving the {usual} meal early, {grams} g\n")
      wait(2s)
      expect dispensed().ends_with("a {grams}")
      visit(usual)
    }

    expect dispensed() == "a 60, b 60, a 100, b 100, a 140, b 140" and alarms() == ""
    expect row().starts_with("300 of 300 g 2027-01-08 15:00")
    expect row("b").starts_with("300 of 300 g 2027-01-08 17:00")
  })
}

test "a meal that's asked for with no leader outlasts a power cut, until a later one overtakes it" {
  with_daily_farm(uneven_meals, _ => {
    visit("08:00 10:30")
    main_host().send_sigterm()
    visit("11:00")
    _ = order("serve")
    expect time_until("11:00:02") > 0s and row().ends_with("08:00 given, 12:00 due, 17:00 to come")
    power_loss()
    change_boot_id()
    (restart, given, shown) = each(
      ("11:20", "a 100", "160 of 300 g 2027-01-08 11:20 08:00 given, 12:00 given, 17:00 to come"),
      (
        "17:30",
        "a 140, b 140",
        "200 of 300 g 2027-01-08 17:30 08:00 given, 12:00 not served, 17:00 given",
      ),
    )

    visit(restart)
    _ = start_both()
    expect dispensed() == "a 60, b 60, {given}" and row() == shown and alarms() == ""
  })
}

test "an early meal whose dispenser fails or whose leader dies is flagged, and isn't tried again" {
  with_daily_farm(uneven_meals, leader => {
    visit("08:00 11:00")
    is_killed = each(false, true)
    Exec.register_once("dispense", Script {
      code: 1,
      steps: if is_killed { [:sleep(5s)] } else { [] },
    })

    _ = order("serve")
    wait(2s)
    if is_killed { leader.signal(:kill) }
    wait(5s)
    expect row() == "160 of 300 g 2027-01-08 11:00 08:00 given, 12:00 in doubt, 17:00 to come"
    expect alarms() == "flagged"
    visit("12:00 14:00")
    expect dispensed() == "a 60, b 60, a 100, b 100"
  })
}

fn expect_no_serving(why: Str, tank: Str = "a") {
  kept = order_paths()
  expect attempt("serve", tank) == CommandResult { exit_code: 2, stderr: "feeder: {why}\n" }
  expect order_paths() == kept
}

test "serve is refused for a wrong folder or tank, a meal that's still due, or none left" {
  with_daily_farm(uneven_meals, _ => {
    expect_refusal(run_command("serve --folder typo --tank a"), "no such file")
    expect_no_serving("tank c isn't in the farm's schedule", "c")
    visit("07:00")
    main_host().send_sigterm()
    visit("08:10")
    expect_no_serving("a 2027-01-08 08:00: this meal is still due, and comes first")
    _ = start_both()
    visit("12:00 17:00 20:00")
    expect_no_serving("tank a has no meal left today")
  })
}

test "serve is refused within the gap, in a fast, and if the ration has no room" {
  with_daily_farm(uneven_meals, _ => {
    visit("07:59:59")
    wait(1s)
    visit("09:59")
    refusal = attempt("serve")
    expect_refusal(refusal, "tank a's minimum gap lasts until 2027-01-08 10:00")
    expect warnings("--grams 1 --at @05:00", "b") == ""
    _ = order("fast --until @11:30")
    visit("11:00")
    expect_no_serving("tank a is fasting")
    expect_no_serving(
      "b 2027-01-08 12:00: this meal can't be served, as serving it would break the daily ration",
      "b",
    )
    visit("11:59")
    expect tanks_fed() == "a b"
  })
}

test "a second serve doesn't repeat the meal, or go on to the next" {
  with_daily_farm(uneven_meals.replace("2h", "0s"), leader => {
    visit("08:00 09:00")
    Exec.register("dispense", Script { steps: [:sleep(5s)] })
    leader.signal(:stop)
    _ = order("serve")
    expect_no_serving("a 2027-01-08 12:00: this meal is still due, and comes first")
    wake(leader)
    expect_no_serving("a 2027-01-08 12:00: this feeding hasn't ended")
    wait(5s)
    expect_no_serving(
      "a 2027-01-08 12:00: this meal has been served, fed by hand or dropped already"
    )
    visit("11:59")
    expect dispensed() == "a 60, b 60, a 100"
  })
}

test "serve isn't held back by a meal that a fast has dropped, or by a fast that's to come" {
  with_daily_farm(uneven_meals, _ => {
    main_host().send_sigterm()
    _ = (order("fast --until @09:00"), order("fast --from @11:30 --until @18:00"))
    visit("11:00")
    _ = order("serve")
    expect row().ends_with("08:00 dropped (fasting), 12:00 due, 17:00 dropped (fasting)")
    _ = start_both()
    expect dispensed() == "a 100"
  })
}

test "serve keeps no room for a later meal that won't fit" {
  with_daily_farm(uneven_meals, _ => {
    visit("08:00 09:00")
    expect warnings("--grams 120") == "gap"
    visit("11:30")
    expect order("serve").starts_with("a: serving the 12:00 meal early, 100 g\n")
    wait(2s)
    expect dispensed() == "a 60, b 60, a 100"
  })
}

test "a fast cancels an early meal that hasn't been served, and it can be asked for again" {
  with_daily_farm(uneven_meals, _ => {
    visit("08:00 11:00")
    main_host().send_sigterm()
    _ = (order("serve"), order("fast --until @11:30"))
    _ = start_both()
    visit("11:40")
    expect tanks_fed() == "a b" and row().ends_with("12:00 to come, 17:00 to come")
    if each(true, false) { _ = order("serve") } else { visit("12:00") }
    wait(2s)
    expect row().ends_with("12:00 given, 17:00 to come")
  })
}

test "a hand feeding takes the place of an early meal that was due by then" {
  with_daily_farm(uneven_meals.replace("300", "900"), _ => {
    visit("08:00 10:30")
    main_host().send_sigterm()
    _ = order("serve")
    visit("11:00")
    is_replaced = each(true, false)
    report = order(if is_replaced { "fed --grams 90" } else { "fed --grams 90 --at @10:20" })
    expect report.contains("in place of the 12:00 meal") == is_replaced
    _ = start_both()
    visit("12:00 12:19")
    expect tanks_fed() == "a b b"
    visit("12:20 14:00")
    expect row()
      == if is_replaced {
        "150 of 900 g 2027-01-08 11:00 08:00 given, 12:00 by hand, 17:00 to come"
      } else {
        "250 of 900 g 2027-01-08 12:20 08:00 given, 12:00 given, 17:00 to come"
      }
  })
}

test "a fast or a hand feeding stops an early meal that a suspended leader has chosen" {
  with_daily_farm(uneven_meals, _ => {
    main_host().send_sigterm()
    leader = start_command(run_line)
    wait(1s)
    main_host().run_function(() => {
      _lock = io.lock("farm/journal") catch _ { panic("the journal is locked") }
      _ = order("serve")
      wait(1s)
      leader.signal(:stop)
    })

    (command, shown) = each(("fast --until @06:30", "to come"), ("fed --grams 60", "by hand"))
    expect not order(command).contains("under way")
    visit(each("06:01", "06:31"))
    wake(leader)
    expect has_started()
      and tanks_fed() == ""
      and alarms() == ""
      and row().contains("08:00 {shown}")
  })
}

test "serves that run together bring one meal forward, once" {
  with_daily_farm(uneven_meals.replace("2h", "0s"), _ => {
    set_disk_fault(:slow(100ms))
    pause = each(0ms, 150ms, 400ms)
    commands = List.filled_by(4, _ => {
      wait(pause)
      start_command(every_command[3])
    })

    codes = commands.map(command => command.wait_for_exit(10s))
    set_disk_fault(:ok)
    expect codes.count(code => code == 0) == order_paths().size and codes.all(code => code is 0 | 2)
    wait(2s)
    visit("07:00 08:00 11:00")
    expect dispensed() == "a 60, b 60" and row().starts_with("60 of 300 g 2027-01-08 06:00")
  })
}

test "a serve that's held up past its meal's time doesn't bring the next one forward" {
  with_daily_farm(uneven_meals.replace("2h", "0s"), _ => {
    visit("07:59:40")
    set_disk_fault(:slow(1s))
    suspended = start_command(every_command[3])
    wait(500ms)
    suspended.signal(:stop)
    set_disk_fault(:ok)
    wait(30s)
    wake(suspended)
    expect suspended.stdout().starts_with("a: serving the 08:00 meal")
      and dispensed() == "a 60, b 60"
  })
}
