// These run the real main on a simulated machine.
import exec { Script }
import server/scenarios {
  becomes_true, main_host, move_clock, power_loss, read_file, run_command, set_disk_fault,
  start_command, wait, write_file,
}
import ./scenes/farm {
  add_hidden_dispenser, add_marked_dispenser, alarms, dispensed, flagged_alarms, has_said,
  journal_has, kill_before_pid_is_recorded, leader_pid, quick_run_line, quick_tanks, read_journal,
  remove_dispensing_command, remove_process, run_line, show_process, standby_pids, start_controller,
  start_visible_pair, status, with_quick_farm, write_journal,
}

with scenarios

test "of two controllers that start together, one gives every meal" {
  with_quick_farm(() => {
    both = [start_command(quick_run_line), start_command(quick_run_line)]
    wait(40s)
    expect dispensed() == "a 100, b 50, a 100"
    expect alarms() == ""
    expect both.count(process => has_said(process, "leading")) == 1
  })
}

test "the standby takes over at once, and flags the feeding that was under way" {
  with_quick_farm(() => {
    (leader, standby) = (start_controller(), start_controller())
    expect becomes_true(10s, () => dispensed() == "a 100")
    leader.signal(:kill)
    wait(100ms)
    expect has_said(standby, "leading")
    wait(35s)
    expect dispensed() == "a 100, b 50, a 100"
    expect has_said(standby, "a 2027-03-01 09:00:05: FLAGGED and counted as given")
  })
}

test "after an outage, one missed meal is served late and one is dropped" {
  with_quick_farm(() => {
    start_controller().signal(:kill)
    wait(26s)
    next = start_controller()
    wait(10s)
    expect dispensed() == "b 50, a 100"
    expect has_said(
      next,
      "a 2027-03-01 09:00:05: dropped, as serving it would break the minimum gap",
    )
  })
}

test "a power cut at any time repeats no meal" {
  with_quick_farm(() => {
    _ = start_controller()
    wait(4s + 250ms * each(0..22))
    power_loss()
    _ = start_controller()
    wait(10s)
    expect dispensed() == "a 100, b 50"
  })
}

test "a handover waits for the feeding to end, even if both controllers get the signal" {
  with_quick_farm(() => {
    (first, second) = (start_controller(), start_controller())
    expect becomes_true(10s, () => dispensed() == "a 100")
    first.signal(:usr1)
    if each(true, false) { second.signal(:usr1) }
    wait(6s)
    expect has_said(first, "09:00:05: given\n") and not has_said(first, "b 2027-03-01")
    expect has_said(second, "b 2027-03-01 09:00:05: given") and not has_said(second, "FLAGGED")

    // The old leader is now the standby.
    second.signal(:kill)
    wait(30s)
    expect has_said(first, "a 2027-03-01 09:00:30: given") and dispensed() == "a 100, b 50, a 100"
  })
}

test "a leader with nobody to hand over to leads again" {
  with_quick_farm(() => {
    start_controller().signal(:usr1)
    wait(10s)
    expect dispensed() == "a 100, b 50"
  })
}

test "SIGTERM stops a standby at once, and a leader after its feeding" {
  with_quick_farm(() => {
    (leader, standby) = (start_controller(), start_controller())
    expect becomes_true(10s, () => dispensed() == "a 100")
    for process in [leader, standby] { process.signal(:term) }
    expect standby.wait_for_exit(100ms) == 0 and leader.wait_for_exit(3s) == 0
    expect has_said(leader, "09:00:05: given") and dispensed() == "a 100"
  })
}

test "a standby sounds the alarm once for each freeze, and doesn't feed" {
  with_quick_farm(() => {
    (leader, _) = (start_controller(), start_controller())
    leader.signal(:stop)
    wait(9s)
    expect alarms() == ""
    wait(6s)
    expect alarms() == "frozen" and dispensed() == ""

    leader.signal(:cont)
    wait(6s)
    expect dispensed() == "a 100, b 50"
    leader.signal(:stop)
    wait(11s)
    expect alarms() == "frozen, frozen"
  })
}

test "an alarm that fails is tried again, and one that hangs delays no takeover" {
  with_quick_farm(() => {
    Exec.register("alarm", Script { steps: [:sleep(24h)] })
    Exec.register_once("alarm", Script { code: 1 })
    (leader, standby) = (start_controller(), start_controller())
    leader.signal(:stop)
    wait(45s)
    expect alarms() == "frozen, frozen"
    leader.signal(:kill)
    wait(100ms)
    expect has_said(standby, "leading")
  })
}

test "the alarm command prints to the farm's folder, unless the disk is what's wrong" {
  with_quick_farm(() => {
    (leader, _) = (start_controller(), start_controller())
    leader.signal(:stop)
    write_file("farm/alarm.log", "")
    fault = each(scenarios.DiskFault.ok, :full, :error, :stalled("farm/alarm.log"))
    set_disk_fault(fault)
    wait(11s)
    [start] = Exec.start_settings else panic("expected one alarm")
    if fault is :ok {
      expect start.output is :file(_, :append)
      expect read_file("farm/alarm.log")?.contains("frozen: the leader has been silent") == true
    } else {
      expect start.output is :discard
    }
  })
}

test "the alarm is repeated every 10 minutes while the leader stays frozen" {
  with_quick_farm(() => {
    (leader, _) = (start_controller(), start_controller())
    leader.signal(:stop)
    wait(10m)
    expect alarms() == "frozen"
    wait(20s)
    expect alarms() == "frozen, frozen"
  })
}

test "once a damaged line is deleted, the alarm names the next one" {
  with_quick_farm(() => {
    start_controller().signal(:kill)
    journal = read_journal()
    write_journal("rubbish\n{journal}more rubbish\n{journal}")
    _ = start_controller()
    write_journal("{journal}more rubbish\n{journal}")
    wait(10s)
    expect alarms() == "trouble, trouble"
    expect Exec.calls[1][2].ends_with("line 4 of the journal is damaged")
  })
}

test "a second dispenser that can't be killed sounds the alarm again" {
  with_quick_farm(() => {
    _ = start_controller()
    expect becomes_true(10s, () => dispensed() == "a 100")
    for expected in ["stuck", "stuck, flagged, stuck"] {
      pid = add_marked_dispenser("D")
      wait(13s)
      expect alarms() == expected
      remove_process(pid)
      wait(1s)
    }
  })
}

type Cause = frozen_leader | stuck_dispenser | missing_command | emptied_journal

test "whatever its cause, an alarm is sounded once while that lasts, and again if it comes back" {
  with_quick_farm(() => {
    write_file("tanks", "a gap=0s ration=900 09:00:02=1 09:00:20=2 09:02:00=3")
    leader = start_controller()
    cause = each(Cause.all)
    if cause is :frozen_leader { _ = start_controller() }
    wait(8s)

    // Each time, it begins just before a meal.
    var stuck_pid = 0
    for count in [1, 2] {
      journal = read_journal()
      match cause {
        :frozen_leader => leader.signal(:stop)
        :stuck_dispenser => stuck_pid = add_marked_dispenser("D")
        :missing_command => remove_dispensing_command()
        :emptied_journal => write_journal("")
      }

      wait(30s)

      // The first stuck dispenser's feeding was flagged when it had gone.
      expect flagged_alarms().size == Int(cause is :stuck_dispenser and count == 2)
      messages = Exec.calls
        .filter(call => call[0] == "alarm" and call[1] != "flagged")
        .map(call => copy call[2])
      expect not messages.is_empty()
      expect messages.all(message => messages.count(other => other == message) == count)
      match cause {
        :frozen_leader => leader.signal(:cont)
        :stuck_dispenser => remove_process(stuck_pid)
        :missing_command => Exec.register("dispense", Script {})
        :emptied_journal => write_journal(journal)
      }

      if count == 1 { wait(75s) }
    }
  })
}

test "a pause of the whole machine isn't a frozen leader" {
  with_quick_farm(() => {
    _ = (start_controller(), start_controller())
    main_host().pause(20s)
    wait(25s)
    expect alarms() == ""
  })
}

test "nothing is dispensed while the disk fails, and the meals are served late when it recovers" {
  with_quick_farm(() => {
    _ = start_controller()
    set_disk_fault(each(:full, :error))
    wait(10s)
    expect dispensed() == "" and alarms() == "trouble"
    set_disk_fault(:ok)
    wait(12s)
    expect dispensed() == "a 100, b 50"
  })
}

test "a damaged journal stops the feeding until its bad line is removed" {
  with_quick_farm(() => {
    start_controller().signal(:kill)
    journal = read_journal()
    write_journal("rubbish\n{journal}")
    next = start_controller()
    wait(10s)
    expect dispensed() == "" and alarms() == "trouble"
    expect has_said(next, "line 1 of the journal is damaged")
    write_journal(journal)
    wait(12s)
    expect dispensed() == "a 100, b 50"
  })
}

// Spoils the journal's first line that has these words, so that a new controller asks for help, and
// then deletes that line as README.md advises.
fn damage_and_delete(words: Str) {
  journal = read_journal()
  line = journal.lines().first_where(text => text.contains(words)) else panic("no such line")
  write_journal(journal.replace(line, line.replace("event", "evenu")))
  expect has_said(start_controller(), "of the journal is damaged")
  write_journal(journal.replace("{line}\n", ""))
}

test "a feeding whose ending is deleted from the journal is flagged" {
  with_quick_farm(() => {
    Exec.register("dispense", Script { code: 3 }, ["a"])
    leader = start_controller()
    wait(10s)
    leader.signal(:kill)
    damage_and_delete(`"type":"ended","tank":"a"`)
    wait(7s)
    expect status().stdout.contains("09:00:05 in doubt, 09:00:30 to come")
    expect status().stdout.ends_with("a 2027-03-01 09:00:05: the journal has lost how it ended\n")

    wait(20s)
    expect dispensed() == "a 100, b 50, a 100"
  })
}

test "each feeding counts once, whichever kind of line is deleted" {
  with_quick_farm(() => {
    leader = start_controller()
    wait(10s)
    leader.signal(:kill)
    kind = each("started", "running", "ended", "dropped", "scheduled")
    damage_and_delete("\"type\":\"{kind}\"")
    wait(7s)
    expect status().stdout.contains("100 of 200 g") and status().stdout.contains("50 of 50 g")
    wait(20s)
    expect dispensed() == "a 100, b 50, a 100"
  })
}

test "a meal isn't repeated if its leader died feeding it, and its first line is deleted" {
  with_quick_farm(() => {
    leader = start_controller()
    wait(5.5s)
    leader.signal(:kill)
    damage_and_delete(`"type":"started"`)
    wait(15s)
    expect dispensed() == "a 100, b 50" and status().stdout.contains("100 of 200 g")
    expect status().stdout
      .ends_with("a 2027-03-01 09:00:05: the leader was lost during the feeding\n")
  })
}

test "a feeding that has lost all its lines isn't repeated if it's out of the schedule for a time" {
  with_quick_farm(() => {
    leader = start_controller()
    wait(10s)
    leader.signal(:kill)
    journal = read_journal()
    kept = journal.lines().filter(line => not line.contains(`"a","meal":"2027-03-01T09:00:05"`))
    expect kept.size == journal.lines().size - 3
    write_journal(kept.map(line => "{line}\n").join(""))
    write_file("tanks", quick_tanks.replace("09:00:05=100", ""))
    next = start_controller()
    wait(25s)
    next.signal(:kill)
    write_file("tanks", quick_tanks)
    _ = start_controller()
    wait(10s)
    expect dispensed() == "a 100, b 50, a 100"
  })
}

test "a meal isn't repeated if it's given while the damaged journal is open in an editor" {
  with_quick_farm(() => {
    leader = start_controller()
    journal = read_journal()
    line = journal.lines()[0]
    write_journal(journal.replace(line, line.replace("event", "evenu")))
    standby = start_controller()
    expect has_said(standby, "line 1 of the journal is damaged")

    // The leader read that line while it was whole, so it feeds on until the editor saves.
    wait(10s)
    write_journal(journal.replace("{line}\n", ""))
    leader.signal(:usr1)
    wait(10s)
    expect dispensed() == "a 100, b 50"
    expect has_said(standby, "the journal has lost entries")
  })
}

test "a meal isn't repeated if the journal's last lines turn to zeros" {
  with_quick_farm(() => {
    leader = start_controller()
    wait(10s)
    leader.signal(:kill)
    journal = read_journal()
    (kept, _) = journal.cut_text(`"a","meal":"2027-03-01T09:00:05"`)
    write_journal(kept + "\0".repeat(journal.size - kept.size))
    next = start_controller()
    wait(10s)
    expect dispensed() == "a 100, b 50"
    expect alarms() == "trouble" and has_said(next, "line 4 of the journal is damaged")
  })
}

test "a meal isn't repeated if a digit changes in the journal's last line" {
  with_quick_farm(() => {
    journal = kill_before_pid_is_recorded(start_controller())
    spoiled = journal.replace(`"grams":100,"day"`, `"grams":900,"day"`)
    write_journal(spoiled)
    next = start_controller()
    wait(3s)
    expect dispensed() == "a 100" and read_journal() == spoiled
    expect alarms() == "trouble" and Exec.calls[1][2].ends_with("line 4 of the journal is damaged")

    write_journal(journal)
    wait(10s)
    expect dispensed() == "a 100, b 50" and has_said(next, "a 2027-03-01 09:00:05: FLAGGED")
  })
}

test "a half-written `started` line is cut off, and its meal is given at once with no flag" {
  with_quick_farm(() => {
    leader = start_controller()
    set_disk_fault(:slow(3s))
    wait(5s)
    leader.signal(:kill)
    set_disk_fault(:ok)
    wait(3s)

    journal = read_journal()
    line = journal.lines()[3]
    torn = each(copy line[..60], line.replace("grams", "gr\0ms") + "\n")
    write_journal(journal.replace("{line}\n", torn))
    next = start_controller()
    expect dispensed() == "a 100"
    wait(5s)
    expect dispensed() == "a 100, b 50" and alarms() == "" and not has_said(next, "FLAGGED")
  })
}

test "a meal isn't dispensed if the flush of its entry lasts until the next day" {
  with_quick_farm(() => {
    leader = start_controller()
    set_disk_fault(:slow(3s))
    wait(6s)
    move_clock(20h)
    set_disk_fault(:ok)
    wait(10s)
    expect has_said(leader, "held up past midnight") and not dispensed().contains("a 100")
  })
}

test "the gap runs from when a feeding is seen to be over" {
  with_quick_farm(() => {
    write_file("tanks", "a gap=4s ration=200 09:00:05=100 09:00:10=100")
    leader = start_controller()
    expect becomes_true(10s, () => dispensed() == "a 100")
    if each(true, false) {
      leader.signal(:kill)
      wait(2s)
      _ = start_command(quick_run_line)
    } else {
      wait(2s)
    }

    wait(3.8s)
    expect dispensed() == "a 100"
    wait(2s)
    expect dispensed() == "a 100, a 100"
  })
}

test "the status view says when a dispenser that can't be killed has stopped the feeding" {
  with_quick_farm(() => {
    _ = start_visible_pair(quick_run_line)
    expect becomes_true(10s, () => dispensed() == "a 100")
    expect status().exit_code == 0
    _ = add_hidden_dispenser("D")
    expect becomes_true(15s, () => alarms() == "stuck")
    wait(100ms)
    result = status()
    expect result.exit_code == 1 and result.stdout.contains("STUCK")
  })
}

test "the status view says when the standby is suspended" {
  with_quick_farm(() => {
    (_, standby) = start_visible_pair(quick_run_line)
    standby.signal(:stop)
    show_process(standby_pids()[0], "T")
    result = status()
    expect result.exit_code == 1 and result.stdout.contains("SUSPENDED")
  })
}

type Mishap =
  | nothing
  | leader_killed
  | leader_suspended
  | standby_killed
  | standby_suspended
  | dispenser_stuck
  | leftover_stuck
  | command_missing
  | disk_failing
  | journal_emptied

test "status exits with 0 just when the tanks are being fed, and would be if the leader died" {
  with_quick_farm(() => {
    write_file("tanks", "a gap=1s ration=900 09:00:05=1 09:00:10=2 09:00:30=3")
    (leader, standby) = start_visible_pair(quick_run_line)
    expect becomes_true(10s, () => dispensed() == "a 1")
    mishap = each(Mishap.all)
    match mishap {
      :nothing => {}
      :leader_killed => {
        leader.signal(:kill)
        show_process(leader_pid(), "Z")
      }
      :leader_suspended => {
        show_process(leader_pid(), "T")
        leader.signal(:stop)
      }
      :standby_killed => {
        standby.signal(:kill)
        show_process(standby_pids()[0], "Z")
      }
      :standby_suspended => {
        standby.signal(:stop)
        show_process(standby_pids()[0], "T")
      }
      :dispenser_stuck => _ = add_hidden_dispenser("D")
      :leftover_stuck => {
        wait(3s)
        _ = add_marked_dispenser("D")
        leader.signal(:usr1)
      }
      :command_missing => remove_dispensing_command()
      :disk_failing => set_disk_fault(:error, checks_next_run: false)
      :journal_emptied => write_journal("")
    }

    wait(18s)
    is_well = status().exit_code == 0
    expect is_well == (mishap is :nothing)
    if is_well {
      leader.signal(:kill)
      wait(15s)
      expect dispensed() == "a 1, a 2, a 3"
    }
  })
}

test "a long feeding isn't a frozen leader" {
  with_quick_farm(() => {
    Exec.register("dispense", Script { steps: [:sleep(15s)] }, ["a"])
    _ = (start_command("{run_line} --time-limit 1m"), start_command("{run_line} --time-limit 1m"))
    wait(22s)
    expect dispensed() == "a 100, b 50" and alarms() == ""
  })
}

test "the alarm is given a frozen leader's pid, but not once a stranger has that pid" {
  with_quick_farm(() => {
    (leader, _) = (start_controller(), start_controller())
    leader.signal(:stop)
    pid = leader_pid()
    is_stranger = each(false, true)
    show_process(pid, started: if is_stranger { 1000h } else { 0s })
    wait(11s)
    [call] = Exec.calls else panic("expected one alarm")
    expect call[3..].join(" ") == if is_stranger { "" } else { "{pid}" }
  })
}

test "a meal that's moved after it was given isn't given again that day" {
  with_quick_farm(() => {
    write_file("tanks", "a gap=2s ration=300 09:00:05=100 09:00:30=70")
    both = [start_controller(), start_controller()]
    wait(7s)
    for process in both { process.signal(:kill) }
    write_file("tanks", "a gap=2s ration=300 09:00:11=100 09:00:30=70")
    (leader, _) = (start_controller(), start_controller())
    wait(30s)
    expect dispensed() == "a 100, a 70"
    expect has_said(leader, "09:00:11: dropped, as the tank may have had it before it was moved")
    expect status().stdout.contains("09:00:05 given, 09:00:11 dropped (moved), 09:00:30 given")

    move_clock(24h - 30s)
    wait(30s)
    expect dispensed() == "a 100, a 70, a 100, a 70"
  })
}

test "whatever fails, no meal is given twice, and none is lost without a flag" {
  set_time_limit(120s)
  with_quick_farm(() => {
    write_file("tanks", "a gap=0s ration=900 09:00:02=100")
    Exec.register("dispense", Script { steps: [:sleep(100ms)] })
    _ = start_controller()
    simulate(() => {
      _ = start_controller()
      wait(1.5s)
    })

    main_host().kill()
    _ = start_controller()
    wait(if journal_has(`"running"`) { 2s } else { 7s })

    journal = read_journal()
    expect dispensed() is "" | "a 100"
    expect journal.count(`"type":"started"`) == 1 and journal.count(`"type":"ended"`) == 1
    if dispensed() == "" { expect not journal.contains(`"given"`) }
  })
}

test "acknowledging clears the flags so far, and not later ones" {
  with_quick_farm(() => {
    Exec.register("dispense", Script { code: 3 }, ["a"])
    _ = start_controller()
    wait(10s)
    flag = "a 2027-03-01 09:00:05: the dispenser exited with code 3\n"
    expect status().stdout.ends_with(flag)
    write_file("farm/acknowledged", [0xff, 0])  // A power cut may leave anything at its end.
    expect run_command("ack --folder farm").stdout == "acknowledged {flag}"
    expect run_command("ack --folder farm").stdout == ""

    wait(25s)
    view = status().stdout
    expect view.ends_with("counted as given:\n  {flag.replace(":05", ":30")}")
  })
}

fn acknowledge_flags() { expect run_command("ack --folder farm").exit_code == 0 }

test "flags are one alarm, which is repeated until they're acknowledged" {
  set_time_limit(120s)
  with_quick_farm(() => {
    write_file(
      "tanks",
      """
        a gap=1h ration=100 09:00:05=100
        b gap=1h ration=100 09:00:05=100
        c gap=1h ration=100 09:15:05=100
        """,
    )
    Exec.register("dispense", Script { code: 1 })
    _ = (start_controller(), start_controller())
    wait(10m)
    failure = "the dispenser exited with code 1"
    expect dispensed() == "a 100, b 100"
    expect flagged_alarms()
      == ["1 unacknowledged flag, and the latest is a 2027-03-01 09:00:05: {failure}"]

    wait(6s)
    expect flagged_alarms() is [_, second] and second.starts_with("2 unacknowledged flags")
    wait(4m + 57s)
    acknowledge_flags()
    wait(2s)
    expect flagged_alarms()[2..]
      == ["1 unacknowledged flag, and the latest is c 2027-03-01 09:15:05: {failure}"]

    wait(1m)
    acknowledge_flags()
    wait(11m)
    expect alarms() == "flagged, flagged, flagged"
  })
}

test "the first flag after an `ack` rings at once, however soon it comes, and no other does" {
  with_quick_farm(() => {
    write_file("tanks", "a gap=0s ration=9 09:00:01=1 09:00:02=1")
    Exec.register("dispense", Script { code: 1 })
    _ = start_controller()
    wait(1.3s + 20ms * each(0..40))
    has_cleared_both = run_command("ack --folder farm").stdout.lines().size == 2
    wait(1s)
    expect dispensed() == "a 1, a 1"
      and flagged_alarms().size == if has_cleared_both { 1 } else { 2 }
  })
}

test "a standby only rings for flags when it takes over, unless they've been acknowledged" {
  with_quick_farm(() => {
    Exec.register("dispense", Script { code: 1 })
    (leader, standby) = (start_controller(), start_controller())
    wait(10s)
    is_acknowledged = each(false, true)
    if is_acknowledged { acknowledge_flags() }
    expect alarms() == "flagged" and not has_said(standby, "ALARM")
    leader.signal(:kill)
    wait(200ms)
    expect flagged_alarms()[1..].map(message => copy message.cut(',').0).join("")
      == if is_acknowledged { "" } else { "2 unacknowledged flags" }
  })
}

test "a controller that leads again only rings at once for flags that it hasn't rung for" {
  with_quick_farm(() => {
    Exec.register("dispense", Script { code: 1 })
    (first, second) = (start_controller(), start_controller())
    wait(10s)
    first.signal(:usr1)
    has_new_flag = each(false, true)
    if not has_new_flag { Exec.register("dispense", Script {}) }
    wait(70s)
    expect alarms() == "flagged, flagged"
    second.signal(:usr1)
    wait(200ms)
    expect flagged_alarms().size == 2 + Int(has_new_flag)
  })
}

type Busy = idle | feeding | waiting_for_unseen | unable_to_read_acks

test "a flagged alarm that fails is tried again, whatever the leader is doing" {
  with_quick_farm(() => {
    Exec.register("dispense", Script { code: 1 }, ["a"])
    Exec.register("alarm", Script { code: 1 })
    busy = each(Busy.all)
    if busy is :unable_to_read_acks { write_file("farm/acknowledged/in-a-folder", "") }
    if busy is :feeding | :waiting_for_unseen {
      Exec.register("dispense", Script { steps: [:sleep(50s)] }, ["b"])
    }

    leader = start_command("{run_line} --time-limit 1m")
    wait(6s)
    if busy is :waiting_for_unseen {
      leader.signal(:kill)
      journal = read_journal()
      write_journal(journal[..journal.size - 9])
      _ = start_command("{run_line} --time-limit 1m")
      wait(200ms)
    }

    count = if busy is :waiting_for_unseen { 2 } else { 1 }
    expect dispensed() == "a 100, b 50" and flagged_alarms().size == count
    wait(28s)
    expect flagged_alarms().size == count
    wait(3s)
    expect flagged_alarms().size == count + 1
  })
}

test "a leader that's stopping rings for the flag of its last feeding" {
  with_quick_farm(() => {
    Exec.register("dispense", Script { steps: [:sleep(2s)], code: 1 })
    leader = start_controller()
    wait(5.5s)
    leader.signal(:term)
    expect leader.wait_for_exit(3s) == 0 and alarms() == "flagged"
  })
}

test "the alarm names the flag whose meal is latest, whichever tank that is" {
  with_quick_farm(() => {
    Exec.register("dispense", Script { code: 1 })
    (leader, _) = (start_controller(), start_controller())
    wait(31s)
    leader.signal(:kill)
    wait(200ms)
    expect flagged_alarms()[1]
      .starts_with("3 unacknowledged flags, and the latest is a 2027-03-01 09:00:30")
  })
}

test "a feeding isn't rung for because its ending is damaged" {
  with_quick_farm(() => {
    leader = start_controller()
    wait(10s)
    acknowledge_flags()
    leader.signal(:kill)
    journal = read_journal()
    write_journal(journal.replace("given", "gixen"))
    _ = start_controller()
    write_journal(journal)
    wait(10s)
    expect alarms() == "trouble"
  })
}

test "the status of a folder that has no journal is an error" {
  with_quick_farm(() => {
    result = run_command("status --folder typo")
    expect result.exit_code == 2 and result.stderr.contains("no such file")
  })
}

test "a mistake in the schedule stops a controller from starting" {
  with_quick_farm(() => {
    write_file("tanks", "a gap=1h ration=5 08:00=6")
    result = run_command(quick_run_line)
    expect result.exit_code == 2
    expect result.stderr
      == "feeder: line 1 of the schedule: the meals add up to more than the ration\n"
  })
}
