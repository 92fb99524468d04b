// Who leads, through kills, power cuts and signals.
import exec { Script }
import unix
import server/scenarios { becomes_true, main_host, power_loss, start_command, wait, write_file }
import ./farm {
  alarms, dispensed, has_said, journal_has, leader_pid, quick_run_line, read_journal,
  remove_process, row, run_line, show_process, standby_pids, start_controller, start_visible_pair,
  status, uneven_meals, visit, with_daily_farm, with_new_daily_farm, with_quick_farm,
}

with scenarios

test "of two controllers that start together, one gives every meal" {
  with_quick_farm(() => {
    both = [start_command(quick_run_line), start_command(quick_run_line)]
    wait(40s)
    expect dispensed() == "a 100, b 50, a 100"
    expect alarms() == ""
    expect both.count(process => has_said(process, "leading")) == 1
  })
}

test "the standby takes over at once, and flags the feeding that was under way" {
  with_quick_farm(() => {
    (leader, standby) = (start_controller(), start_controller())
    expect becomes_true(10s, () => dispensed() == "a 100")
    leader.signal(:kill)
    wait(100ms)
    expect has_said(standby, "leading")
    wait(35s)
    expect dispensed() == "a 100, b 50, a 100"
    expect has_said(standby, "a 2027-03-01 09:00:05: FLAGGED and counted as given")
  })
}

test "of two standbys, one takes over and the other stands by" {
  with_daily_farm(uneven_meals, leader => {
    _ = start_controller(run_line)
    [one, another] = standby_pids() else panic("expected two standbys")
    for pid in [one, another] { show_process(pid) }
    expect status().exit_code == 0
      and status().stdout.contains("Standby: pid {one}, pid {another}\n")

    visit("07:59")
    leader.signal(:kill)
    visit("08:00")
    (next, left) = if leader_pid() == one { (one, another) } else { (another, one) }
    expect status().stdout.starts_with("Leader:  pid {next}\nStandby: pid {left}\n")
    expect dispensed() == "a 60, b 60" and alarms() == "" and status().exit_code == 0
  })
}

test "a power cut at any time repeats no meal" {
  with_quick_farm(() => {
    _ = start_controller()
    wait(4s + 250ms * each(0..22))
    power_loss()
    _ = start_controller()
    wait(10s)
    expect dispensed() == "a 100, b 50"
  })
}

test "whatever fails, no meal is given twice, and none is lost without a flag" {
  set_time_limit(120s)
  with_quick_farm(() => {
    write_file("tanks", "a gap=0s ration=900 09:00:02=100")
    Exec.register("dispense", Script { steps: [:sleep(100ms)] })
    _ = start_controller()
    simulate(() => {
      _ = start_controller()
      wait(1.5s)
    })

    main_host().kill()
    _ = start_controller()
    wait(if journal_has(`"running"`) { 2s } else { 7s })

    journal = read_journal()
    expect dispensed() is "" | "a 100"
    expect journal.count(`"type":"started"`) == 1 and journal.count(`"type":"ended"`) == 1
    if dispensed() == "" { expect not journal.contains(`"given"`) }
  })
}

test "a handover waits for the feeding to end, even if both controllers get the signal" {
  with_quick_farm(() => {
    (first, second) = (start_controller(), start_controller())
    expect becomes_true(10s, () => dispensed() == "a 100")
    first.signal(:usr1)
    if each(true, false) { second.signal(:usr1) }
    wait(6s)
    expect has_said(first, "09:00:05: given\n") and not has_said(first, "b 2027-03-01")
    expect has_said(second, "b 2027-03-01 09:00:05: given") and not has_said(second, "FLAGGED")

    // The old leader is now the standby.
    second.signal(:kill)
    wait(30s)
    expect has_said(first, "a 2027-03-01 09:00:30: given") and dispensed() == "a 100, b 50, a 100"
  })
}

test "a leader with nobody to hand over to leads again" {
  with_quick_farm(() => {
    start_controller().signal(:usr1)
    wait(10s)
    expect dispensed() == "a 100, b 50"
  })
}

test "SIGTERM stops a standby at once, and a leader after its feeding" {
  with_quick_farm(() => {
    (leader, standby) = (start_controller(), start_controller())
    expect becomes_true(10s, () => dispensed() == "a 100")
    for process in [leader, standby] { process.signal(:term) }
    expect standby.wait_for_exit(100ms) == 0 and leader.wait_for_exit(3s) == 0
    expect has_said(leader, "09:00:05: given") and dispensed() == "a 100"
  })
}

test "SIGINT and SIGHUP stop a leader after its feeding, and leave the next tank's meal due" {
  with_new_daily_farm(uneven_meals, () => {
    Exec.register("dispense", Script { steps: [:sleep(3s)] })
    (leader, standby) = start_visible_pair(run_line)
    pids = standby_pids() + [leader_pid()]
    visit("08:00")
    signal = each(unix.SignalKind.int, :hup)
    for process in [leader, standby] { process.signal(signal) }
    expect standby.wait_for_exit(100ms) == 0 and leader.wait_for_exit(1s) is none
    expect leader.wait_for_exit(2s) == 0
    for pid in pids { remove_process(pid) }
    expect row().contains("08:00 given") and row("b").contains("08:00 due")
    expect dispensed() == "a 60" and alarms() == "" and status().exit_code == 1
  })
}
