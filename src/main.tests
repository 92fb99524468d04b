// These run the real main on a simulated machine.
import exec { Script }
import server/scenarios {
  becomes_true, main_host, read_file, run_command, set_disk_fault, start_command, wait, write_file,
}
import ./scenes/farm {
  add_hidden_dispenser, add_marked_dispenser, alarms, dispensed, flagged_alarms, has_said,
  leader_pid, quick_run_line, read_journal, remove_dispensing_command, remove_process, run_line,
  show_process, standby_pids, start_controller, start_visible_pair, status, with_quick_farm,
  write_journal,
}

with scenarios

test "a standby sounds the alarm once for each freeze, and doesn't feed" {
  with_quick_farm(() => {
    (leader, _) = (start_controller(), start_controller())
    leader.signal(:stop)
    wait(9s)
    expect alarms() == ""
    wait(6s)
    expect alarms() == "frozen" and dispensed() == ""

    leader.signal(:cont)
    wait(6s)
    expect dispensed() == "a 100, b 50"
    leader.signal(:stop)
    wait(11s)
    expect alarms() == "frozen, frozen"
  })
}

test "an alarm that fails is tried again, and one that hangs delays no takeover" {
  with_quick_farm(() => {
    Exec.register("alarm", Script { steps: [:sleep(24h)] })
    Exec.register_once("alarm", Script { code: 1 })
    (leader, standby) = (start_controller(), start_controller())
    leader.signal(:stop)
    wait(45s)
    expect alarms() == "frozen, frozen"
    leader.signal(:kill)
    wait(100ms)
    expect has_said(standby, "leading")
  })
}

test "the alarm command prints to the farm's folder, unless the disk is what's wrong" {
  with_quick_farm(() => {
    (leader, _) = (start_controller(), start_controller())
    leader.signal(:stop)
    write_file("farm/alarm.log", "")
    fault = each(scenarios.DiskFault.ok, :full, :error, :stalled("farm/alarm.log"))
    set_disk_fault(fault)
    wait(11s)
    [start] = Exec.start_settings else panic("expected one alarm")
    if fault is :ok {
      expect start.output is :file(_, :append)
      expect read_file("farm/alarm.log")?.contains("frozen: the leader has been silent") == true
    } else {
      expect start.output is :discard
    }
  })
}

test "the alarm is repeated every 10 minutes while the leader stays frozen" {
  with_quick_farm(() => {
    (leader, _) = (start_controller(), start_controller())
    leader.signal(:stop)
    wait(10m)
    expect alarms() == "frozen"
    wait(20s)
    expect alarms() == "frozen, frozen"
  })
}

test "a second dispenser that can't be killed sounds the alarm again" {
  with_quick_farm(() => {
    _ = start_controller()
    expect becomes_true(10s, () => dispensed() == "a 100")
    for expected in ["stuck", "stuck, flagged, stuck"] {
      pid = add_marked_dispenser("D")
      wait(13s)
      expect alarms() == expected
      remove_process(pid)
      wait(1s)
    }
  })
}

type Cause = frozen_leader | stuck_dispenser | missing_command | emptied_journal

test "whatever its cause, an alarm is sounded once while that lasts, and again if it comes back" {
  with_quick_farm(() => {
    write_file("tanks", "a gap=0s ration=900 09:00:02=1 09:00:20=2 09:02:00=3")
    leader = start_controller()
    cause = each(Cause.all)
    if cause is :frozen_leader { _ = start_controller() }
    wait(8s)

    // Each time, it begins just before a meal.
    var stuck_pid = 0
    for count in [1, 2] {
      journal = read_journal()
      match cause {
        :frozen_leader => leader.signal(:stop)
        :stuck_dispenser => stuck_pid = add_marked_dispenser("D")
        :missing_command => remove_dispensing_command()
        :emptied_journal => write_journal("")
      }

      wait(30s)

      // The first stuck dispenser's feeding was flagged when it had gone.
      expect flagged_alarms().size == Int(cause is :stuck_dispenser and count == 2)
      messages = Exec.calls
        .filter(call => call[0] == "alarm" and call[1] != "flagged")
        .map(call => copy call[2])
      expect not messages.is_empty()
      expect messages.all(message => messages.count(other => other == message) == count)
      match cause {
        :frozen_leader => leader.signal(:cont)
        :stuck_dispenser => remove_process(stuck_pid)
        :missing_command => Exec.register("dispense", Script {})
        :emptied_journal => write_journal(journal)
      }

      if count == 1 { wait(75s) }
    }
  })
}

test "a pause of the whole machine isn't a frozen leader" {
  with_quick_farm(() => {
    _ = (start_controller(), start_controller())
    main_host().pause(20s)
    wait(25s)
    expect alarms() == ""
  })
}

test "the status view says when a dispenser that can't be killed has stopped the feeding" {
  with_quick_farm(() => {
    _ = start_visible_pair(quick_run_line)
    expect becomes_true(10s, () => dispensed() == "a 100")
    expect status().exit_code == 0
    _ = add_hidden_dispenser("D")
    expect becomes_true(15s, () => alarms() == "stuck")
    wait(100ms)
    result = status()
    expect result.exit_code == 1 and result.stdout.contains("STUCK")
  })
}

test "the status view says when the standby is suspended" {
  with_quick_farm(() => {
    (_, standby) = start_visible_pair(quick_run_line)
    standby.signal(:stop)
    show_process(standby_pids()[0], "T")
    result = status()
    expect result.exit_code == 1 and result.stdout.contains("SUSPENDED")
  })
}

type Mishap =
  | nothing
  | leader_killed
  | leader_suspended
  | standby_killed
  | standby_suspended
  | dispenser_stuck
  | leftover_stuck
  | command_missing
  | disk_failing
  | journal_emptied

test "status exits with 0 just when the tanks are being fed, and would be if the leader died" {
  with_quick_farm(() => {
    write_file("tanks", "a gap=1s ration=900 09:00:05=1 09:00:10=2 09:00:30=3")
    (leader, standby) = start_visible_pair(quick_run_line)
    expect becomes_true(10s, () => dispensed() == "a 1")
    mishap = each(Mishap.all)
    match mishap {
      :nothing => {}
      :leader_killed => {
        leader.signal(:kill)
        show_process(leader_pid(), "Z")
      }
      :leader_suspended => {
        show_process(leader_pid(), "T")
        leader.signal(:stop)
      }
      :standby_killed => {
        standby.signal(:kill)
        show_process(standby_pids()[0], "Z")
      }
      :standby_suspended => {
        standby.signal(:stop)
        show_process(standby_pids()[0], "T")
      }
      :dispenser_stuck => _ = add_hidden_dispenser("D")
      :leftover_stuck => {
        wait(3s)
        _ = add_marked_dispenser("D")
        leader.signal(:usr1)
      }
      :command_missing => remove_dispensing_command()
      :disk_failing => set_disk_fault(:error, checks_next_run: false)
      :journal_emptied => write_journal("")
    }

    wait(18s)
    is_well = status().exit_code == 0
    expect is_well == (mishap is :nothing)
    if is_well {
      leader.signal(:kill)
      wait(15s)
      expect dispensed() == "a 1, a 2, a 3"
    }
  })
}

test "a long feeding isn't a frozen leader" {
  with_quick_farm(() => {
    Exec.register("dispense", Script { steps: [:sleep(15s)] }, ["a"])
    _ = (start_command("{run_line} --time-limit 1m"), start_command("{run_line} --time-limit 1m"))
    wait(22s)
    expect dispensed() == "a 100, b 50" and alarms() == ""
  })
}

test "the alarm is given a frozen leader's pid, but not once a stranger has that pid" {
  with_quick_farm(() => {
    (leader, _) = (start_controller(), start_controller())
    leader.signal(:stop)
    pid = leader_pid()
    is_stranger = each(false, true)
    show_process(pid, started: if is_stranger { 1000h } else { 0s })
    wait(11s)
    [call] = Exec.calls else panic("expected one alarm")
    expect call[3..].join(" ") == if is_stranger { "" } else { "{pid}" }
  })
}

test "acknowledging clears the flags so far, and not later ones" {
  with_quick_farm(() => {
    Exec.register("dispense", Script { code: 3 }, ["a"])
    _ = start_controller()
    wait(10s)
    flag = "a 2027-03-01 09:00:05: the dispenser exited with code 3\n"
    expect status().stdout.ends_with(flag)
    write_file("farm/acknowledged", [0xff, 0])  // A power cut may leave anything at its end.
    expect run_command("ack --folder farm").stdout == "acknowledged {flag}"
    expect run_command("ack --folder farm").stdout == ""

    wait(25s)
    view = status().stdout
    expect view.ends_with("counted as given:\n  {flag.replace(":05", ":30")}")
  })
}

fn acknowledge_flags() { expect run_command("ack --folder farm").exit_code == 0 }

test "flags are one alarm, which is repeated until they're acknowledged" {
  set_time_limit(120s)
  with_quick_farm(() => {
    write_file(
      "tanks",
      """
        a gap=1h ration=100 09:00:05=100
        b gap=1h ration=100 09:00:05=100
        c gap=1h ration=100 09:15:05=100
        """,
    )
    Exec.register("dispense", Script { code: 1 })
    _ = (start_controller(), start_controller())
    wait(10m)
    failure = "the dispenser exited with code 1"
    expect dispensed() == "a 100, b 100"
    expect flagged_alarms()
      == ["1 unacknowledged flag, and the latest is a 2027-03-01 09:00:05: {failure}"]

    wait(6s)
    expect flagged_alarms() is [_, second] and second.starts_with("2 unacknowledged flags")
    wait(4m + 57s)
    acknowledge_flags()
    wait(2s)
    expect flagged_alarms()[2..]
      == ["1 unacknowledged flag, and the latest is c 2027-03-01 09:15:05: {failure}"]

    wait(1m)
    acknowledge_flags()
    wait(11m)
    expect alarms() == "flagged, flagged, flagged"
  })
}

test "the first flag after an `ack` rings at once, however soon it comes, and no other does" {
  with_quick_farm(() => {
    write_file("tanks", "a gap=0s ration=9 09:00:01=1 09:00:02=1")
    Exec.register("dispense", Script { code: 1 })
    _ = start_controller()
    wait(1.3s + 20ms * each(0..40))
    has_cleared_both = run_command("ack --folder farm").stdout.lines().size == 2
    wait(1s)
    expect dispensed() == "a 1, a 1"
      and flagged_alarms().size == if has_cleared_both { 1 } else { 2 }
  })
}

test "a standby only rings for flags when it takes over, unless they've been acknowledged" {
  with_quick_farm(() => {
    Exec.register("dispense", Script { code: 1 })
    (leader, standby) = (start_controller(), start_controller())
    wait(10s)
    is_acknowledged = each(false, true)
    if is_acknowledged { acknowledge_flags() }
    expect alarms() == "flagged" and not has_said(standby, "ALARM")
    leader.signal(:kill)
    wait(200ms)
    expect flagged_alarms()[1..].map(message => copy message.cut(',').0).join("")
      == if is_acknowledged { "" } else { "2 unacknowledged flags" }
  })
}

test "a controller that leads again only rings at once for flags that it hasn't rung for" {
  with_quick_farm(() => {
    Exec.register("dispense", Script { code: 1 })
    (first, second) = (start_controller(), start_controller())
    wait(10s)
    first.signal(:usr1)
    has_new_flag = each(false, true)
    if not has_new_flag { Exec.register("dispense", Script {}) }
    wait(70s)
    expect alarms() == "flagged, flagged"
    second.signal(:usr1)
    wait(200ms)
    expect flagged_alarms().size == 2 + Int(has_new_flag)
  })
}

type Busy = idle | feeding | waiting_for_unseen | unable_to_read_acks

test "a flagged alarm that fails is tried again, whatever the leader is doing" {
  with_quick_farm(() => {
    Exec.register("dispense", Script { code: 1 }, ["a"])
    Exec.register("alarm", Script { code: 1 })
    busy = each(Busy.all)
    if busy is :unable_to_read_acks { write_file("farm/acknowledged/in-a-folder", "") }
    if busy is :feeding | :waiting_for_unseen {
      Exec.register("dispense", Script { steps: [:sleep(50s)] }, ["b"])
    }

    leader = start_command("{run_line} --time-limit 1m")
    wait(6s)
    if busy is :waiting_for_unseen {
      leader.signal(:kill)
      journal = read_journal()
      write_journal(journal[..journal.size - 9])
      _ = start_command("{run_line} --time-limit 1m")
      wait(200ms)
    }

    count = if busy is :waiting_for_unseen { 2 } else { 1 }
    expect dispensed() == "a 100, b 50" and flagged_alarms().size == count
    wait(28s)
    expect flagged_alarms().size == count
    wait(3s)
    expect flagged_alarms().size == count + 1
  })
}

test "a leader that's stopping rings for the flag of its last feeding" {
  with_quick_farm(() => {
    Exec.register("dispense", Script { steps: [:sleep(2s)], code: 1 })
    leader = start_controller()
    wait(5.5s)
    leader.signal(:term)
    expect leader.wait_for_exit(3s) == 0 and alarms() == "flagged"
  })
}

test "the alarm names the flag whose meal is latest, whichever tank that is" {
  with_quick_farm(() => {
    Exec.register("dispense", Script { code: 1 })
    (leader, _) = (start_controller(), start_controller())
    wait(31s)
    leader.signal(:kill)
    wait(200ms)
    expect flagged_alarms()[1]
      .starts_with("3 unacknowledged flags, and the latest is a 2027-03-01 09:00:30")
  })
}

test "a feeding isn't rung for because its ending is damaged" {
  with_quick_farm(() => {
    leader = start_controller()
    wait(10s)
    acknowledge_flags()
    leader.signal(:kill)
    journal = read_journal()
    write_journal(journal.replace("given", "gixen"))
    _ = start_controller()
    write_journal(journal)
    wait(10s)
    expect alarms() == "trouble"
  })
}

test "the status of a folder that has no journal is an error" {
  with_quick_farm(() => {
    result = run_command("status --folder typo")
    expect result.exit_code == 2 and result.stderr.contains("no such file")
  })
}

test "a mistake in the schedule stops a controller from starting" {
  with_quick_farm(() => {
    write_file("tanks", "a gap=1h ration=5 08:00=6")
    result = run_command(quick_run_line)
    expect result.exit_code == 2
    expect result.stderr
      == "feeder: line 1 of the schedule: the meals add up to more than the ration\n"
  })
}
