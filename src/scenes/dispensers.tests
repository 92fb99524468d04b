// Dispensers that fail, stick or overrun, and those that a dead leader left running.
import exec { Script }
import unix
import server/scenarios { HostProcess, becomes_true, set_disk_fault, start_command, wait }
import ./farm {
  add_hidden_dispenser, add_marked_dispenser, alarms, change_boot_id, dispensed, has_said,
  kill_before_pid_is_recorded, quick_run_line, read_journal, remove_dispensing_command,
  remove_process, restart_with_limit, row, show_process, start_controller, status, tanks_fed,
  uneven_meals, visit, with_daily_farm, with_quick_farm, write_journal,
}
import ./holdups { suspend_before_dispensing, wake }

with scenarios

test "a dispenser that fails or sticks is flagged, and isn't tried again" {
  with_quick_farm(() => {
    Exec.register("dispense", Script { steps: [:sleep(1h)], ignores_signals: true }, ["a"])
    Exec.register("dispense", Script { code: 3 }, ["b"])
    leader = start_controller()
    wait(20s)
    expect dispensed() == "a 100, b 50"
    expect has_said(leader, "ran past its time limit") and has_said(leader, "exited with code 3")
  })
}

test "a dispensing command that goes missing uses up no meal" {
  with_quick_farm(() => {
    _ = start_controller()
    remove_dispensing_command()
    wait(10s)
    expect dispensed() == "" and alarms() == "trouble"
    Exec.register("dispense", Script {})
    wait(10s)
    expect dispensed() == "a 100, b 50"
  })
}

test "a dispenser that won't start is flagged, and sounds the alarm" {
  with_quick_farm(() => {
    leader = start_controller()
    Exec.spawn.answer_next(:failed(:other))
    wait(15s)
    expect has_said(leader, "FLAGGED and counted as given, as the dispenser couldn't be started")
    expect alarms() == "flagged, trouble" and dispensed() == "b 50"
  })
}

test "a dispenser that ends while its leader is suspended past the time limit is flagged" {
  with_daily_farm(uneven_meals, _ => {
    Exec.register("dispense", Script { steps: [:sleep(each(8s, 1s))] }, ["a"])
    leader = restart_with_limit(2s)
    visit("07:59:58")
    expect becomes_true(2s, () => tanks_fed() == "a")
    leader.signal(:stop)
    wait(9s)
    wake(leader)
    expect row().starts_with("60 of 300 g") and row().contains("08:00 in doubt")
    expect alarms() == "flagged" and tanks_fed() == "a b"
    expect status().exit_code == 1 and status().stdout.contains("may have overrun")
  })
}

test "a dispenser that's killed is flagged, and may have overrun if its leader didn't see when" {
  with_daily_farm(uneven_meals, _ => {
    Exec.register("dispense", Script { steps: [:sleep(1s)] }, ["a"])
    leader = restart_with_limit(2s)
    visit("07:59:58")
    expect becomes_true(2s, () => tanks_fed() == "a")
    Exec.wait.answer_next(:killed(9))
    is_suspended = each(false, true)
    if is_suspended { leader.signal(:stop) }
    wait(5s)
    wake(leader)
    doubt = if is_suspended {
      "may have overrun its time limit, and was killed by signal 9"
    } else {
      "was killed by signal 9"
    }

    expect status().stdout.ends_with("a 2027-01-08 08:00: the dispenser {doubt}\n")
    expect row().starts_with("60 of 300 g") and row().contains("08:00 in doubt")
    expect alarms() == "flagged" and dispensed() == "a 60, b 60"
  })
}

test "the time limit doesn't count a suspension before the dispenser's start" {
  with_daily_farm(uneven_meals, _ => {
    Exec.register("dispense", Script { steps: [:sleep(1s)] })
    leader = restart_with_limit(2s)
    suspend_before_dispensing(leader)
    wait(9s)
    wake(leader)
    expect tanks_fed() == "a b" and row().contains("08:00 given") and status().exit_code == 0
    expect not alarms().contains("flagged")
  })
}

test "a dispenser that can't be killed stops the feeding, but doesn't keep the lock" {
  with_quick_farm(() => {
    (leader, standby) = (start_controller(), start_controller())
    expect becomes_true(10s, () => dispensed() == "a 100")
    pid = add_marked_dispenser("D")
    leader.signal(:kill)
    wait(15s)
    expect has_said(standby, "leading") and alarms() == "stuck" and dispensed() == "a 100"

    show_process(pid, "Z")
    wait(1s)
    expect dispensed() == "a 100, b 50"
  })
}

test "a new leader waits for the dispenser that the journal names, unless the machine restarted" {
  with_quick_farm(() => {
    leader = start_controller()
    expect becomes_true(10s, () => dispensed() == "a 100")
    pid = add_hidden_dispenser()
    leader.signal(:kill)
    has_restarted = each(false, true)
    if has_restarted { change_boot_id() }
    _ = start_controller()
    wait(3s)
    expect dispensed() == if has_restarted { "a 100, b 50" } else { "a 100" }
    remove_process(pid)
    wait(1s)
    expect dispensed() == "a 100, b 50"
  })
}

test "a new leader finds a dispenser by entries that were added after its last read as a standby" {
  with_quick_farm(() => {
    leader = start_controller()
    earlier = read_journal()
    expect becomes_true(10s, () => dispensed() == "a 100")
    pid = add_hidden_dispenser()
    leader.signal(:kill)
    journal = read_journal()

    // The standby reads a journal without the feeding, and is held up before its first heartbeat.
    write_journal(earlier)
    set_disk_fault(:stalled("farm/heartbeat"))
    next = start_controller()
    expect has_said(next, "standing by") and not has_said(next, "leading")
    write_journal(journal)
    set_disk_fault(:ok)

    wait(7s)
    expect dispensed() == "a 100" and not has_said(next, "FLAGGED")
    remove_process(pid)
    wait(500ms)
    expect dispensed() == "a 100, b 50"
    expect status().stdout.contains("a 2027-03-01 09:00:05: the dispenser ran past its time limit")
  })
}

test "a leader can be stopped while it waits for a dispenser that isn't its own, or can't be killed" {
  with_quick_farm(() => {
    var leader = start_controller()
    expect becomes_true(10s, () => dispensed() == "a 100")
    _ = add_hidden_dispenser("D")
    if each(true, false) {
      leader.signal(:kill)
      leader = start_controller()
    } else {
      expect becomes_true(15s, () => alarms() == "stuck")
    }

    leader.signal(:term)
    expect leader.wait_for_exit(200ms) == 0 and dispensed() == "a 100"
    expect status().stdout.contains("09:00:05 under way")
  })
}

test "the next tank isn't fed beside a hidden dispenser whose pid wasn't recorded" {
  with_quick_farm(() => {
    _ = kill_before_pid_is_recorded(start_controller())
    next = start_command(quick_run_line)
    wait(4.9s)
    expect dispensed() == "a 100" and not has_said(next, "FLAGGED")
    wait(300ms)
    expect dispensed() == "a 100, b 50" and has_said(next, "a 2027-03-01 09:00:05: FLAGGED")
  })
}

// Returns within 10ms of the controller's taking the lock for that turn.
fn wait_for_lead(process: HostProcess, turn: Int) {
  while process.stderr().count("leading") < turn { wait(10ms) }
}

type PidLoss = never_written | torn | spoiled_until_mended | mended_during_takeover

test "however the pid was lost, a leader that finds no dispenser waits out the time limit" {
  with_quick_farm(() => {
    journal = kill_before_pid_is_recorded(start_controller())
    loss = each(PidLoss.all)
    write_journal(match loss {
      :never_written => journal
      :torn => journal + `0123abcd {"event":{"type":"running","pid":7`
      :spoiled_until_mended | :mended_during_takeover => journal.replace("started", "starved")
    })

    // The wait runs from the takeover, however long ago the feeding began.
    wait(each(0s, 8s))
    next = start_command(quick_run_line)
    if loss is :spoiled_until_mended | :mended_during_takeover {
      wait_for_lead(next, 1)
      wait(if loss is :spoiled_until_mended { 1s } else { 20ms })
      write_journal(journal)
      wait_for_lead(next, 2)
    }

    wait(4.8s)
    expect dispensed() == "a 100"
    wait(400ms)
    expect dispensed() == "a 100, b 50"
  })
}

test "a leader that waits for an unseen dispenser isn't frozen, and its successor waits afresh" {
  with_quick_farm(() => {
    _ = kill_before_pid_is_recorded(start_controller())
    (leader, standby) = (start_controller(), start_command("{quick_run_line} --freeze-after 1s"))
    wait(3s)
    signal = each(unix.SignalKind.term, :usr1, :kill)
    leader.signal(signal)
    wait(200ms)
    expect has_said(standby, "leading") and (leader.exit_code() == 0) == (signal is :term)
    wait(4.6s)
    expect dispensed() == "a 100" and alarms() == ""
    wait(500ms)
    expect dispensed() == "a 100, b 50"
  })
}

test "there's no such wait if the dispenser is found, or the machine has restarted" {
  with_quick_farm(() => {
    _ = kill_before_pid_is_recorded(start_controller())
    if each(true, false) {
      change_boot_id()
      _ = start_controller()
    } else {
      pid = add_marked_dispenser(started: 1000h)
      _ = start_controller()
      expect dispensed() == "a 100"
      remove_process(pid)
      wait(1.2s)
    }

    expect dispensed() == "a 100, b 50"
  })
}
