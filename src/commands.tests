// These run the real main on a simulated machine.
import exec { Script }
import io
import server/scenarios {
  CommandResult, main_host, move_clock, power_loss, remove_file, run_command, set_disk_fault,
  start_command, wait, write_file,
}
import ./scenes/farm {
  alarms, attempt, change_boot_id, dispensed, even_meals, expect_refusal, has_started, order,
  order_paths, paths_in, read_journal, row, run_line, start_both, status, tanks_fed, time_until,
  uneven_meals, visit, warnings, with_daily_farm, write_journal,
}
import ./scenes/holdups { Point, suspend_at, wake }

with scenarios

test "a fast outlasts a takeover, and its meals aren't made up" {
  with_daily_farm(leader => {
    visit("07:00")
    until = each("12:30", "12:00")
    expect order("fast --until @{until}").starts_with(
      "a: fasting from 2027-01-08 07:00:01 until 2027-01-08 {until}\nrecorded in farm/orders/fast-2027-01-08-"
    )
    visit("07:30")
    leader.signal(:kill)
    visit("08:00 12:00 12:30 17:00")
    if until == "12:30" {
      expect tanks_fed() == "b b a b"
      expect row().ends_with("08:00 dropped (fasting), 12:00 dropped (fasting), 17:00 given")
    } else {
      expect tanks_fed() == "b a b a b"
    }

    expect row("b").starts_with("300 of 300 g") and alarms() == ""
  })
}

test "resume ends a fast and cancels those to come, and a dropped meal stays dropped" {
  with_daily_farm(_ => {
    visit("07:00")
    _ = order("fast --from @11:00 --until @13:00")
    _ = order("fast --from @16:00 --until 2027-01-09T09:00")
    expect status().exit_code == 0 and status().stdout.ends_with("""
      Fasts:
        a from 2027-01-08 11:00 until 2027-01-08 13:00
        a from 2027-01-08 16:00 until 2027-01-09 09:00

      """)
    expect row().ends_with("08:00 to come, 12:00 dropped (fasting), 17:00 dropped (fasting)")

    visit("08:00 12:00 12:10")
    expect order("resume").starts_with("""
      a: ended the fast from 2027-01-08 11:00 until 2027-01-08 13:00
      a: canceled the fast from 2027-01-08 16:00 until 2027-01-09 09:00
      """)
    expect not status().stdout.contains("Fasts")
    visit("12:11 17:00")
    expect row().ends_with("08:00 given, 12:00 dropped (fasting), 17:00 given")
    expect order("resume") == "a: there's no fast to end\n" and order_paths().size == 3
    expect tanks_fed() == "a b b a b" and alarms() == ""
  })
}

test "a meal that was due when a fast started is dropped, though no controller ran during it" {
  with_daily_farm(_ => {
    visit("07:00")
    main_host().send_sigterm()
    visit("08:10")
    is_resumed = each(false, true)
    _ = order(if is_resumed { "fast --until @20:00" } else { "fast --until @08:20" })
    visit("08:20")
    if is_resumed { _ = order("resume") }
    visit("08:30")
    _ = start_both()
    expect tanks_fed() == "b"
    expect row() == "0 of 300 g never 08:00 dropped (fasting), 12:00 to come, 17:00 to come"
  })
}

test "a fast whose --from is past starts now, and may last to the end of the calendar" {
  with_daily_farm(_ => {
    expect order("fast --from 0000-01-01T00:00 --until 9999-12-31T23:59:59")
      .starts_with("a: fasting from 2027-01-08 06:00:01 until 9999-12-31 23:59:59\n")
    visit("08:00")
    expect tanks_fed() == "b" and alarms() == ""
  })
}

test "a fast outlasts a power cut, and a schedule that leaves its tank out for a time" {
  with_daily_farm(_ => {
    _ = order("fast --until @12:30")
    for tanks in [copy even_meals.lines()[1], even_meals.replace("08:00", "09:00")] {
      power_loss()
      write_file("tanks", tanks)
      _ = start_both()
      expect status().stdout.contains("Fasts:\n  a from")
    }

    visit("09:00")
    expect tanks_fed() == "b" and row().contains("09:00 dropped (fasting)")
  })
}

test "a command that's refused says why, and changes nothing" {
  with_daily_farm(_ => {
    visit("07:00")
    expect_refusal(run_command("resume --folder typo --tank a"), "no such file")
    expect_refusal(attempt("fast --until @09:00", "c"), "tank c isn't in the farm's schedule")
    expect_refusal(attempt("resume", "c"), "tank c isn't in the farm's schedule")
    for times in [
      "--until @06:59",
      "--from @10:00 --until @10:00",
      "--from @06:00 --until @06:30",
    ] {
      expect_refusal(attempt("fast {times}"), "--until has to be after the fast's start")
    }

    expect_refusal(attempt("fed --grams 100", "c"), "tank c isn't in the farm's schedule")
    expect_refusal(attempt("fed --grams 100 --at @07:01"), "--at is in the future")
    expect_refusal(attempt("fed --grams 100 --at 0000-01-01T00:00"), "isn't a time like")
    for grams in ["0", "1.5", "-1", "+1", "1000000001", "99999999999999999999"] {
      expect_refusal(attempt("fed --grams {grams}"), "grams are a whole number")
    }

    for command in ["fed --grams 1 --at", "fast --until", "fast --until 2028-01-01T00:00 --from"] {
      for time in ["2027-02-30T08:00", "2027-01-09", "09:00", "@24:00", "@09:00Z", "@09:00:00.5"] {
        expect_refusal(attempt("{command} {time}"), "isn't a time like")
      }

      expect_refusal(attempt("{command} 2027-03-28T01:30"), "the clocks skip")
      expect_refusal(attempt("{command} 2027-10-31T01:30"), "the clocks repeat")
    }
  })
}

test "a damaged order is trouble, and stops the feeding until it's given again and deleted" {
  with_daily_farm(_ => {
    _ = order("fast --until @09:00")
    path = copy order_paths()[0]
    write_file(path, "rubbish\n")
    visit("08:00")
    expect tanks_fed() == "" and alarms() == "trouble, trouble"
    damage = "the file {path.trim_prefix("farm/")} is damaged"
    expect Exec.calls[0][2].ends_with(damage)
    expect status() == CommandResult { exit_code: 2, stderr: "feeder: {damage}\n" }

    for command in ["resume", "fast --until @09:00"] {
      result = attempt(command)
      expect result.exit_code == 0 and result.stderr == "warning: {damage}, and was left out\n"
    }

    remove_file(path)
    wait(6s)
    expect tanks_fed() == "b" and row().contains("08:00 dropped (fasting)")
  })
}

test "a fast stops a meal that a suspended leader has chosen, even if it's over when that wakes" {
  with_daily_farm(_ => {
    leader = suspend_at(:before_start)
    expect not order("fast --until @09:00").contains("under way")
    visit(each("08:01", "09:01"))
    wake(leader)
    expect tanks_fed() == "b" and alarms() == ""
    expect row() == "0 of 300 g never 08:00 dropped (fasting), 12:00 to come, 17:00 to come"
  })
}

test "no dispenser starts in a fast that began while its leader was held up" {
  with_daily_farm(_ => {
    _ = order("fast --from @08:05 --until @09:00")
    leader = suspend_at(each(Point.all))
    is_late = each(false, true)
    visit(if is_late { "08:05" } else { "08:04" })
    wake(leader)
    expect alarms() == "" and tanks_fed() == if is_late { "b" } else { "a b" }
  })
}

test "a feeding that's under way is reported, and left to finish" {
  with_daily_farm(first => {
    Exec.register("dispense", Script { steps: [:sleep(2s)] }, ["a"])
    is_running = each(true, false)
    leader = if is_running { first } else { suspend_at(:after_start) }
    if is_running { visit("08:00") }
    command = each("fast --until @09:00", "fed --grams 100")
    expect attempt(command).stdout
      .ends_with("a 2027-01-08 08:00: this feeding was already under way, and is left to finish\n")
    expect not order(command, "b").contains("under way")
    wake(leader)
    wait(1s)
    expect tanks_fed() == "a" and alarms() == "" and row().contains("08:00 given")
  })
}

test "a feeding is reported if it starts while the order is being saved" {
  with_daily_farm(_ => {
    Exec.register("dispense", Script { steps: [:sleep(30s)] })
    visit("07:59:50")
    set_disk_fault(:slow(15s))
    command = start_command("fast --folder farm --tank a --until 2027-01-08T09:00")
    wait(1s)
    set_disk_fault(:ok)
    expect command.wait_for_exit(20s) == 0
    expect tanks_fed() == "a" and command.stdout().contains("under way")
  })
}

test "an order that's found damaged at the last moment uses up no meal" {
  with_daily_farm(_ => {
    leader = suspend_at(:after_start)
    write_file("farm/orders/lost.order", "")
    wake(leader)
    expect tanks_fed() == "" and alarms() == "trouble"
    remove_file("farm/orders/lost.order")
    wait(5s)
    expect tanks_fed() == "a b" and alarms() == "trouble" and row().starts_with("100 of 300 g")
  })
}

test "a hand feeding takes the place of the meal that's due, and outlasts a power cut" {
  with_daily_farm(_ => {
    visit("07:00")
    main_host().send_sigterm()
    visit("08:20")
    expect order("fed --grams 100 --at @08:05")
      .starts_with("a: fed 100 g at 2027-01-08 08:05, in place of the 08:00 meal\n")
    power_loss()
    change_boot_id()
    visit("08:30")
    _ = start_both()
    expect tanks_fed() == "b"
    expect row() == "100 of 300 g 2027-01-08 08:05 08:00 by hand, 12:00 to come, 17:00 to come"
    expect status().exit_code == 0
    expect status().stdout.ends_with("Today's hand feedings:\n  a 2027-01-08 08:05: 100 g\n")
    visit("12:00 17:00")
    expect tanks_fed() == "b a b a b" and alarms() == ""
  })
}

test "a meal that was fed by hand isn't given when its time is changed" {
  with_daily_farm(_ => {
    main_host().send_sigterm()
    visit("08:05")
    _ = order("fed --grams 1")
    write_file("tanks", "a gap=0s ration=900 09:00=100 12:00=100 17:00=100")
    _ = start_both()
    visit("09:00")
    expect tanks_fed() == "" and row().contains("08:00 by hand, 09:00 dropped (moved)")
  })
}

test "a hand feeding is recorded whatever it broke, and only counts toward its own date" {
  with_daily_farm(_ => {
    visit("08:00 09:00")
    expect warnings("--grams 250") == "gap ration" and row().starts_with("350 of 300 g")
    visit("11:00")
    expect warnings("--grams 40 --at 2027-01-07T22:00", "b") == ""
    expect row("b").starts_with("100 of 300 g 2027-01-08 08:00")
    expect status().exit_code == 0
      and status().stdout.ends_with("feedings:\n  a 2027-01-08 09:00:01: 250 g\n")
    visit("12:00 17:00")
    expect tanks_fed() == "a b b b"
      and row().ends_with("12:00 dropped (ration), 17:00 dropped (ration)")
    visit("2027-01-09T08:00")
    expect tanks_fed() == "a b b b a b" and alarms() == ""
  })
}

test "a hand feeding's warnings go by its own time, whatever the tank has had since" {
  with_daily_farm("a gap=1h ration=207 08:00=100 12:00=100", _ => {
    _ = order("fast --from @10:00 --until @10:30")
    visit("08:00 12:00 16:00")
    for (clock, expected) in [
      ("07:10", "gap"),
      ("08:50", "gap"),
      ("10:00", "fast"),
      ("10:30", "gap"),
      ("14:00", ""),
      ("15:00", ""),
      ("15:00", "gap"),
      ("10:29", "gap ration fast"),
    ] {
      expect warnings("--grams 1 --at @{clock}") == expected
    }
  })
}

test "a meal that a suspended leader has chosen is decided again after a hand feeding" {
  with_daily_farm(_ => {
    leader = suspend_at(:before_start)
    (options, given, shown) = each(
      ("--grams 100", "b", "100 of 300 g 2027-01-08 08:00 08:00 by hand,"),
      ("--grams 1 --at @05:00", "b", "1 of 300 g 2027-01-08 05:00 08:00 dropped (ration),"),
      ("--grams 1 --at 2027-01-07T22:00", "a b", "100 of 300 g 2027-01-08 08:00 08:00 given,"),
    )

    expect not order("fed {options}").contains("under way")
    wake(leader)
    expect tanks_fed() == given and alarms() == "" and row().starts_with(shown)
  })
}

test "a mistyped hand feeding is corrected by recording it again, and deleting its file" {
  with_daily_farm(_ => {
    main_host().send_sigterm()
    visit("08:10")
    expect warnings("--grams 1000 --at @08:05") == "ration"
    mistake = copy order_paths()[0]
    _ = start_both()
    _ = warnings("--grams 100 --at @08:05")
    remove_file(mistake)
    visit("12:00")
    expect row() == "200 of 300 g 2027-01-08 12:00 08:00 by hand, 12:00 given, 17:00 to come"
  })
}

type Outage =
  | leader_frozen
  | leader_frozen_in_flush
  | no_controller
  | outer_lines_damaged
  | last_lines_damaged
  | line_torn

test "the commands work at once, whatever is wrong with the controllers or the journal" {
  with_daily_farm(leader => {
    (outage, journal_text) = (each(Outage.all), read_journal())
    match outage {
      :leader_frozen => leader.signal(:stop)
      :leader_frozen_in_flush => _ = suspend_at(:after_start)
      :no_controller => main_host().kill()
      :outer_lines_damaged => write_journal("rubbish\n{journal_text}more rubbish\n")
      :last_lines_damaged => write_journal("{journal_text}rubbish\nmore rubbish\n")
      :line_torn => write_journal("{journal_text}0123")
    }

    // That flush is of a's own feeding, so `serve` would be refused.
    can_serve = outage is not :leader_frozen_in_flush
    earlier = time_until("23:00")
    if can_serve { _ = order("serve") }
    _ = (order("fed --grams 1", "b"), order("fast --until @09:00", "b"), order("resume", "b"))
    expect order_paths().size == 3 + Int(can_serve) and earlier - time_until("23:00") < 500ms
  })
}

const every_command: List<Text> = [
  "fast --folder farm --tank a --from 2027-01-08T11:00 --until 2027-01-08T13:00",
  "fed --folder farm --tank a --grams 7 --at 2027-01-08T05:00",
  "resume --folder farm --tank a",
  "serve --folder farm --tank a",
]

test "whatever fails, a command counts in full or not at all, and for good if it exits with 0" {
  set_time_limit(120s)
  with_daily_farm(_ => {
    main_host().send_sigterm()
    command = each(every_command)
    if command.starts_with("resume") {
      _ = (order("fast --from @08:00 --until @09:00"), order("fast --from @17:00 --until @18:00"))
    }

    // A trial run shows what the command does in full.
    power_loss()
    (before, kept) = (status(), order_paths())
    expect run_command(command).exit_code == 0
    after = status()
    for path in order_paths() {
      if not kept.has(path) { remove_file(path) }
    }

    power_loss()
    expect status() == before and before != after

    var exit_code = 1
    simulate(() => { exit_code = run_command(command).exit_code })
    expect [before, after].has(status())
    if command.starts_with("resume") and each(false, true) {
      exit_code = run_command(command).exit_code
    }

    power_loss()
    expect status() == after or (exit_code != 0 and status() == before)
  })
}

test "commands that run together all count" {
  with_daily_farm(_ => {
    commands = [0, 1, 1, 0, 1].map(index => start_command(every_command[index]))
    for command in commands { expect command.wait_for_exit(1s) == 0 }
    expect row().starts_with("21 of 300 g") and status().stdout.count("  a from ") == 2
  })
}

test "a command that's suspended midway holds up no feeding and no other command" {
  with_daily_farm(_ => {
    visit("07:59:20")
    set_disk_fault(:slow(1s))
    suspended = start_command(every_command[0])
    wait(500ms + 1s * each(0..3))
    suspended.signal(:stop)
    set_disk_fault(:ok)

    _ = order("fast --until @09:00", "b")
    wait(40s)
    expect tanks_fed() == "a" and alarms() == "" and suspended.exit_code() is none
    suspended.signal(:cont)
    expect suspended.wait_for_exit(1s) == 0 and row().contains("12:00 dropped (fasting)")
  })
}

test "however a command races the leader, no dispenser starts after it, unless it said so" {
  set_time_limit(120s)
  with_daily_farm(even_meals.lines()[0], _ => {
    main_host().send_sigterm()
    visit("08:00")
    (command, delay) = (each("fast --until @09:00", "fed --grams 100"), 20ms * each(1..5))
    var result = CommandResult {}, by_then = ""
    simulate(() => {
      _ = start_command(run_line)
      wait(delay)
      result = attempt(command)
      by_then = tanks_fed()
    })

    _ = start_command(run_line)
    wait(3s)
    expect tanks_fed() is "" | "a"
    if result.exit_code == 0 and not (result.stdout + result.stderr).contains("under way") {
      expect tanks_fed() == by_then
    }
  })
}

test "serve brings the next meal forward, and every other keeps its time" {
  with_daily_farm(uneven_meals, _ => {
    visit("08:00 11:00")
    expect order("serve").starts_with(
      "a: serving the 12:00 meal early, 100 g\nrecorded in farm/orders/serve-2027-01-08-"
    )
    wait(2s)
    expect dispensed() == "a 60, b 60, a 100" and status().exit_code == 0
    expect row() == "160 of 300 g 2027-01-08 11:00 08:00 given, 12:00 given, 17:00 to come"
    visit("12:00 16:59")
    expect dispensed() == "a 60, b 60, a 100, b 100"
    visit("17:00 2027-01-09T07:59")
    expect dispensed() == "a 60, b 60, a 100, b 100, a 140, b 140"
    visit("2027-01-09T08:00 2027-01-09T11:59")
    expect tanks_fed() == "a b a b a b a b"
    visit("2027-01-09T12:00 2027-01-09T17:00")
    expect dispensed().ends_with("b 140, a 60, b 60, a 100, b 100, a 140, b 140") and alarms() == ""
  })
}

test "each of a day's meals can be served early" {
  with_daily_farm(uneven_meals, _ => {
    for (early, usual, grams) in [
      ("06:30", "08:00", 60),
      ("10:30", "12:00", 100),
      ("15:00", "17:00", 140),
    ] {
      visit(early)
      expect order("serve").starts_with("a: serving the {usual} meal early, {grams} g\n")
      wait(2s)
      expect dispensed().ends_with("a {grams}")
      visit(usual)
    }

    expect dispensed() == "a 60, b 60, a 100, b 100, a 140, b 140" and alarms() == ""
    expect row().starts_with("300 of 300 g 2027-01-08 15:00")
    expect row("b").starts_with("300 of 300 g 2027-01-08 17:00")
  })
}

test "a meal that's asked for with no leader outlasts a power cut, until a later one overtakes it" {
  with_daily_farm(uneven_meals, _ => {
    visit("08:00 10:30")
    main_host().send_sigterm()
    visit("11:00")
    _ = order("serve")
    expect time_until("11:00:02") > 0s and row().ends_with("08:00 given, 12:00 due, 17:00 to come")
    power_loss()
    change_boot_id()
    (restart, given, shown) = each(
      ("11:20", "a 100", "160 of 300 g 2027-01-08 11:20 08:00 given, 12:00 given, 17:00 to come"),
      (
        "17:30",
        "a 140, b 140",
        "200 of 300 g 2027-01-08 17:30 08:00 given, 12:00 not served, 17:00 given",
      ),
    )

    visit(restart)
    _ = start_both()
    expect dispensed() == "a 60, b 60, {given}" and row() == shown and alarms() == ""
  })
}

test "an early meal whose dispenser fails or whose leader dies is flagged, and isn't tried again" {
  with_daily_farm(uneven_meals, leader => {
    visit("08:00 11:00")
    is_killed = each(false, true)
    Exec.register_once("dispense", Script {
      code: 1,
      steps: if is_killed { [:sleep(5s)] } else { [] },
    })

    _ = order("serve")
    wait(2s)
    if is_killed { leader.signal(:kill) }
    wait(5s)
    expect row() == "160 of 300 g 2027-01-08 11:00 08:00 given, 12:00 in doubt, 17:00 to come"
    expect alarms() == "flagged"
    visit("12:00 14:00")
    expect dispensed() == "a 60, b 60, a 100, b 100"
  })
}

fn expect_no_serving(why: Str, tank: Str = "a") {
  kept = order_paths()
  expect attempt("serve", tank) == CommandResult { exit_code: 2, stderr: "feeder: {why}\n" }
  expect order_paths() == kept
}

test "serve is refused for a wrong folder or tank, a meal that's still due, or none left" {
  with_daily_farm(uneven_meals, _ => {
    expect_refusal(run_command("serve --folder typo --tank a"), "no such file")
    expect_no_serving("tank c isn't in the farm's schedule", "c")
    visit("07:00")
    main_host().send_sigterm()
    visit("08:10")
    expect_no_serving("a 2027-01-08 08:00: this meal is still due, and comes first")
    _ = start_both()
    visit("12:00 17:00 20:00")
    expect_no_serving("tank a has no meal left today")
  })
}

test "serve is refused within the gap, in a fast, and if the ration has no room" {
  with_daily_farm(uneven_meals, _ => {
    visit("07:59:59")
    wait(1s)
    visit("09:59")
    refusal = attempt("serve")
    expect_refusal(refusal, "tank a's minimum gap lasts until 2027-01-08 10:00")
    expect warnings("--grams 1 --at @05:00", "b") == ""
    _ = order("fast --until @11:30")
    visit("11:00")
    expect_no_serving("tank a is fasting")
    expect_no_serving(
      "b 2027-01-08 12:00: this meal can't be served, as serving it would break the daily ration",
      "b",
    )
    visit("11:59")
    expect tanks_fed() == "a b"
  })
}

test "a second serve doesn't repeat the meal, or go on to the next" {
  with_daily_farm(uneven_meals.replace("2h", "0s"), leader => {
    visit("08:00 09:00")
    Exec.register("dispense", Script { steps: [:sleep(5s)] })
    leader.signal(:stop)
    _ = order("serve")
    expect_no_serving("a 2027-01-08 12:00: this meal is still due, and comes first")
    wake(leader)
    expect_no_serving("a 2027-01-08 12:00: this feeding hasn't ended")
    wait(5s)
    expect_no_serving(
      "a 2027-01-08 12:00: this meal has been served, fed by hand or dropped already"
    )
    visit("11:59")
    expect dispensed() == "a 60, b 60, a 100"
  })
}

test "serve isn't held back by a meal that a fast has dropped, or by a fast that's to come" {
  with_daily_farm(uneven_meals, _ => {
    main_host().send_sigterm()
    _ = (order("fast --until @09:00"), order("fast --from @11:30 --until @18:00"))
    visit("11:00")
    _ = order("serve")
    expect row().ends_with("08:00 dropped (fasting), 12:00 due, 17:00 dropped (fasting)")
    _ = start_both()
    expect dispensed() == "a 100"
  })
}

test "a fast cancels an early meal that hasn't been served, and it can be asked for again" {
  with_daily_farm(uneven_meals, _ => {
    visit("08:00 11:00")
    main_host().send_sigterm()
    _ = (order("serve"), order("fast --until @11:30"))
    _ = start_both()
    visit("11:40")
    expect tanks_fed() == "a b" and row().ends_with("12:00 to come, 17:00 to come")
    if each(true, false) { _ = order("serve") } else { visit("12:00") }
    wait(2s)
    expect row().ends_with("12:00 given, 17:00 to come")
  })
}

test "a hand feeding takes the place of an early meal that was due by then" {
  with_daily_farm(uneven_meals.replace("300", "900"), _ => {
    visit("08:00 10:30")
    main_host().send_sigterm()
    _ = order("serve")
    visit("11:00")
    is_replaced = each(true, false)
    report = order(if is_replaced { "fed --grams 90" } else { "fed --grams 90 --at @10:20" })
    expect report.contains("in place of the 12:00 meal") == is_replaced
    _ = start_both()
    visit("12:00 12:19")
    expect tanks_fed() == "a b b"
    visit("12:20 14:00")
    expect row()
      == if is_replaced {
        "150 of 900 g 2027-01-08 11:00 08:00 given, 12:00 by hand, 17:00 to come"
      } else {
        "250 of 900 g 2027-01-08 12:20 08:00 given, 12:00 given, 17:00 to come"
      }
  })
}

test "serves that run together bring one meal forward, once" {
  with_daily_farm(uneven_meals.replace("2h", "0s"), _ => {
    set_disk_fault(:slow(100ms))
    pause = each(0ms, 150ms, 400ms)
    commands = List.filled_by(4, _ => {
      wait(pause)
      start_command(every_command[3])
    })

    codes = commands.map(command => command.wait_for_exit(10s))
    set_disk_fault(:ok)
    expect codes.count(code => code == 0) == order_paths().size and codes.all(code => code is 0 | 2)
    wait(2s)
    visit("07:00 08:00 11:00")
    expect dispensed() == "a 60, b 60" and row().starts_with("60 of 300 g 2027-01-08 06:00")
  })
}

test "a serve that's held up past its meal's time doesn't bring the next one forward" {
  with_daily_farm(uneven_meals.replace("2h", "0s"), _ => {
    visit("07:59:40")
    set_disk_fault(:slow(1s))
    suspended = start_command(every_command[3])
    wait(500ms)
    suspended.signal(:stop)
    set_disk_fault(:ok)
    wait(30s)
    wake(suspended)
    expect suspended.stdout().starts_with("a: serving the 08:00 meal")
      and dispensed() == "a 60, b 60"
  })
}

test "a fast or a hand feeding stops an early meal that a suspended leader has chosen" {
  with_daily_farm(uneven_meals, _ => {
    main_host().send_sigterm()
    leader = start_command(run_line)
    wait(1s)
    main_host().run_function(() => {
      _lock = io.lock("farm/journal") catch _ { panic("the journal is locked") }
      _ = order("serve")
      wait(1s)
      leader.signal(:stop)
    })

    (command, shown) = each(("fast --until @06:30", "to come"), ("fed --grams 60", "by hand"))
    expect not order(command).contains("under way")
    visit(each("06:01", "06:31"))
    wake(leader)
    expect has_started()
      and tanks_fed() == ""
      and alarms() == ""
      and row().contains("08:00 {shown}")
  })
}

test "serve keeps no room for a later meal that won't fit" {
  with_daily_farm(uneven_meals, _ => {
    visit("08:00 09:00")
    expect warnings("--grams 120") == "gap"
    visit("11:30")
    expect order("serve").starts_with("a: serving the 12:00 meal early, 100 g\n")
    wait(2s)
    expect dispensed() == "a 60, b 60, a 100"
  })
}

test "every command refuses each of its options if it's given twice, and changes nothing" {
  with_daily_farm(_ => {
    visit("07:00")
    expect_refusal(attempt("fast --until @09:00 --tank a", "b"), "--tank was given twice")
    expect_refusal(attempt("fed --grams 50 --grams 70"), "--grams was given twice")
    expect_refusal(attempt("resume --tank b", "b"), "--tank was given twice")
    expect_refusal(attempt("serve --tank=a", "b"), "--tank was given twice")

    others: List<Text> = [
      "{run_line} --time-limit 2m --freeze-after 10s --freeze-at after-end",
      "status --folder farm",
      "ack --folder farm",
      "drill --folder drill",
    ]

    (files, view) = (paths_in(""), status())
    for line in every_command + others {
      for option in line.words().list()[1..].chunks(2) {
        expect_refusal(run_command("{line} {option.join(" ")}"), "{option[0]} was given twice")
      }
    }

    expect paths_in("") == files and status() == view and tanks_fed() == ""
  })
}

test "hand feedings that are exactly one gap apart break nothing" {
  with_daily_farm(uneven_meals, _ => {
    visit("07:00")
    main_host().send_sigterm()
    visit("11:00")
    (first, second, expected) = each(
      ("08:00", "10:00", ""),
      ("10:00", "08:00", ""),
      ("08:00", "09:59:59", "gap"),
      ("09:59:59", "08:00", "gap"),
    )

    // A stamp's two clocks are rounded apart, so two stamps may disagree by a millisecond.
    expect warnings("--grams 50 --at @{first}") == ""
    move_clock(each(-1ms, 0ms, 1ms))
    expect warnings("--grams 50 --at @{second}") == expected
  })
}
