// What the commands that give orders have in common. scenes/ has the tests of each one.
import exec { Script }
import server/scenarios {
  CommandResult, main_host, power_loss, remove_file, run_command, set_disk_fault, start_command,
  wait, write_file,
}
import ./scenes/farm {
  alarms, attempt, even_meals, every_command, expect_refusal, order, order_paths, read_journal, row,
  run_line, status, tanks_fed, time_until, visit, with_daily_farm, write_journal,
}
import ./scenes/holdups { suspend_at, wake }

with scenarios

test "a command that's refused says why, and changes nothing" {
  with_daily_farm(_ => {
    visit("07:00")
    expect_refusal(run_command("resume --folder typo --tank a"), "no such file")
    expect_refusal(attempt("fast --until @09:00", "c"), "tank c isn't in the farm's schedule")
    expect_refusal(attempt("resume", "c"), "tank c isn't in the farm's schedule")
    for times in [
      "--until @06:59",
      "--from @10:00 --until @10:00",
      "--from @06:00 --until @06:30",
    ] {
      expect_refusal(attempt("fast {times}"), "--until has to be after the fast's start")
    }

    expect_refusal(attempt("fed --grams 100", "c"), "tank c isn't in the farm's schedule")
    expect_refusal(attempt("fed --grams 100 --at @07:01"), "--at is in the future")
    expect_refusal(attempt("fed --grams 100 --at 0000-01-01T00:00"), "isn't a time like")
    for grams in ["0", "1.5", "-1", "+1", "1000000001", "99999999999999999999"] {
      expect_refusal(attempt("fed --grams {grams}"), "grams are a whole number")
    }

    for command in ["fed --grams 1 --at", "fast --until", "fast --until 2028-01-01T00:00 --from"] {
      for time in ["2027-02-30T08:00", "2027-01-09", "09:00", "@24:00", "@09:00Z", "@09:00:00.5"] {
        expect_refusal(attempt("{command} {time}"), "isn't a time like")
      }

      expect_refusal(attempt("{command} 2027-03-28T01:30"), "the clocks skip")
      expect_refusal(attempt("{command} 2027-10-31T01:30"), "the clocks repeat")
    }
  })
}

test "a damaged order is trouble, and stops the feeding until it's given again and deleted" {
  with_daily_farm(_ => {
    _ = order("fast --until @09:00")
    path = copy order_paths()[0]
    write_file(path, "rubbish\n")
    visit("08:00")
    expect tanks_fed() == "" and alarms() == "trouble, trouble"
    damage = "the file {path.trim_prefix("farm/")} is damaged"
    expect Exec.calls[0][2].ends_with(damage)
    expect status() == CommandResult { exit_code: 2, stderr: "feeder: {damage}\n" }

    for command in ["resume", "fast --until @09:00"] {
      result = attempt(command)
      expect result.exit_code == 0 and result.stderr == "warning: {damage}, and was left out\n"
    }

    remove_file(path)
    wait(6s)
    expect tanks_fed() == "b" and row().contains("08:00 dropped (fasting)")
  })
}

test "a feeding that's under way is reported, and left to finish" {
  with_daily_farm(first => {
    Exec.register("dispense", Script { steps: [:sleep(2s)] }, ["a"])
    is_running = each(true, false)
    leader = if is_running { first } else { suspend_at(:after_start) }
    if is_running { visit("08:00") }
    command = each("fast --until @09:00", "fed --grams 100")
    expect attempt(command).stdout
      .ends_with("a 2027-01-08 08:00: this feeding was already under way, and is left to finish\n")
    expect not order(command, "b").contains("under way")
    wake(leader)
    wait(1s)
    expect tanks_fed() == "a" and alarms() == "" and row().contains("08:00 given")
  })
}

test "a feeding is reported if it starts while the order is being saved" {
  with_daily_farm(_ => {
    Exec.register("dispense", Script { steps: [:sleep(30s)] })
    visit("07:59:50")
    set_disk_fault(:slow(15s))
    command = start_command("fast --folder farm --tank a --until 2027-01-08T09:00")
    wait(1s)
    set_disk_fault(:ok)
    expect command.wait_for_exit(20s) == 0
    expect tanks_fed() == "a" and command.stdout().contains("under way")
  })
}

test "an order that's found damaged at the last moment uses up no meal" {
  with_daily_farm(_ => {
    leader = suspend_at(:after_start)
    write_file("farm/orders/lost.order", "")
    wake(leader)
    expect tanks_fed() == "" and alarms() == "trouble"
    remove_file("farm/orders/lost.order")
    wait(5s)
    expect tanks_fed() == "a b" and alarms() == "trouble" and row().starts_with("100 of 300 g")
  })
}

type Outage =
  | leader_frozen
  | leader_frozen_in_flush
  | no_controller
  | outer_lines_damaged
  | last_lines_damaged
  | line_torn

test "the commands work at once, whatever is wrong with the controllers or the journal" {
  with_daily_farm(leader => {
    (outage, journal_text) = (each(Outage.all), read_journal())
    match outage {
      :leader_frozen => leader.signal(:stop)
      :leader_frozen_in_flush => _ = suspend_at(:after_start)
      :no_controller => main_host().kill()
      :outer_lines_damaged => write_journal("rubbish\n{journal_text}more rubbish\n")
      :last_lines_damaged => write_journal("{journal_text}rubbish\nmore rubbish\n")
      :line_torn => write_journal("{journal_text}0123")
    }

    // That flush is of a's own feeding, so `serve` would be refused.
    can_serve = outage is not :leader_frozen_in_flush
    earlier = time_until("23:00")
    if can_serve { _ = order("serve") }
    _ = (order("fed --grams 1", "b"), order("fast --until @09:00", "b"), order("resume", "b"))
    expect order_paths().size == 3 + Int(can_serve) and earlier - time_until("23:00") < 500ms
  })
}

test "whatever fails, a command counts in full or not at all, and for good if it exits with 0" {
  set_time_limit(120s)
  with_daily_farm(_ => {
    main_host().send_sigterm()
    command = each(every_command)
    if command.starts_with("resume") {
      _ = (order("fast --from @08:00 --until @09:00"), order("fast --from @17:00 --until @18:00"))
    }

    // A trial run shows what the command does in full.
    power_loss()
    (before, kept) = (status(), order_paths())
    expect run_command(command).exit_code == 0
    after = status()
    for path in order_paths() {
      if not kept.has(path) { remove_file(path) }
    }

    power_loss()
    expect status() == before and before != after

    var exit_code = 1
    simulate(() => { exit_code = run_command(command).exit_code })
    expect [before, after].has(status())
    if command.starts_with("resume") and each(false, true) {
      exit_code = run_command(command).exit_code
    }

    power_loss()
    expect status() == after or (exit_code != 0 and status() == before)
  })
}

test "commands that run together all count" {
  with_daily_farm(_ => {
    commands = [0, 1, 1, 0, 1].map(index => start_command(every_command[index]))
    for command in commands { expect command.wait_for_exit(1s) == 0 }
    expect row().starts_with("21 of 300 g") and status().stdout.count("  a from ") == 2
  })
}

test "a command that's suspended midway holds up no feeding and no other command" {
  with_daily_farm(_ => {
    visit("07:59:20")
    set_disk_fault(:slow(1s))
    suspended = start_command(every_command[0])
    wait(500ms + 1s * each(0..3))
    suspended.signal(:stop)
    set_disk_fault(:ok)

    _ = order("fast --until @09:00", "b")
    wait(40s)
    expect tanks_fed() == "a" and alarms() == "" and suspended.exit_code() is none
    suspended.signal(:cont)
    expect suspended.wait_for_exit(1s) == 0 and row().contains("12:00 dropped (fasting)")
  })
}

test "however a command races the leader, no dispenser starts after it, unless it said so" {
  set_time_limit(120s)
  with_daily_farm(even_meals.lines()[0], _ => {
    main_host().send_sigterm()
    visit("08:00")
    (command, delay) = (each("fast --until @09:00", "fed --grams 100"), 20ms * each(1..5))
    var result = CommandResult {}, by_then = ""
    simulate(() => {
      _ = start_command(run_line)
      wait(delay)
      result = attempt(command)
      by_then = tanks_fed()
    })

    _ = start_command(run_line)
    wait(3s)
    expect tanks_fed() is "" | "a"
    if result.exit_code == 0 and not (result.stdout + result.stderr).contains("under way") {
      expect tanks_fed() == by_then
    }
  })
}
