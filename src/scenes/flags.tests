// Flagged feedings, their alarm and `ack`.
import exec { Script }
import server/scenarios { run_command, start_command, wait, write_file }
import ./farm {
  alarms, dispensed, flagged_alarms, has_said, read_journal, run_line, start_controller, status,
  with_quick_farm, write_journal,
}

with scenarios

fn acknowledge_flags() { expect run_command("ack --folder farm").exit_code == 0 }

test "acknowledging clears the flags so far, and not later ones" {
  with_quick_farm(() => {
    Exec.register("dispense", Script { code: 3 }, ["a"])
    _ = start_controller()
    wait(10s)
    flag = "a 2027-03-01 09:00:05: the dispenser exited with code 3\n"
    expect status().stdout.ends_with(flag)
    write_file("farm/acknowledged", [0xff, 0])  // A power cut may leave anything at its end.
    expect run_command("ack --folder farm").stdout == "acknowledged {flag}"
    expect run_command("ack --folder farm").stdout == ""

    wait(25s)
    view = status().stdout
    expect view.ends_with("counted as given:\n  {flag.replace(":05", ":30")}")
  })
}

test "flags are one alarm, which is repeated until they're acknowledged" {
  set_time_limit(120s)
  with_quick_farm(() => {
    write_file(
      "tanks",
      """
        a gap=1h ration=100 09:00:05=100
        b gap=1h ration=100 09:00:05=100
        c gap=1h ration=100 09:15:05=100
        """,
    )
    Exec.register("dispense", Script { code: 1 })
    _ = (start_controller(), start_controller())
    wait(10m)
    failure = "the dispenser exited with code 1"
    expect dispensed() == "a 100, b 100"
    expect flagged_alarms()
      == ["1 unacknowledged flag, and the latest is a 2027-03-01 09:00:05: {failure}"]

    wait(6s)
    expect flagged_alarms() is [_, second] and second.starts_with("2 unacknowledged flags")
    wait(4m + 57s)
    acknowledge_flags()
    wait(2s)
    expect flagged_alarms()[2..]
      == ["1 unacknowledged flag, and the latest is c 2027-03-01 09:15:05: {failure}"]

    wait(1m)
    acknowledge_flags()
    wait(11m)
    expect alarms() == "flagged, flagged, flagged"
  })
}

test "the first flag after an `ack` rings at once, however soon it comes, and no other does" {
  with_quick_farm(() => {
    write_file("tanks", "a gap=0s ration=9 09:00:01=1 09:00:02=1")
    Exec.register("dispense", Script { code: 1 })
    _ = start_controller()
    wait(1.3s + 20ms * each(0..40))
    has_cleared_both = run_command("ack --folder farm").stdout.lines().size == 2
    wait(1s)
    expect dispensed() == "a 1, a 1"
      and flagged_alarms().size == if has_cleared_both { 1 } else { 2 }
  })
}

test "a standby only rings for flags when it takes over, unless they've been acknowledged" {
  with_quick_farm(() => {
    Exec.register("dispense", Script { code: 1 })
    (leader, standby) = (start_controller(), start_controller())
    wait(10s)
    is_acknowledged = each(false, true)
    if is_acknowledged { acknowledge_flags() }
    expect alarms() == "flagged" and not has_said(standby, "ALARM")
    leader.signal(:kill)
    wait(200ms)
    expect flagged_alarms()[1..].map(message => copy message.cut(',').0).join("")
      == if is_acknowledged { "" } else { "2 unacknowledged flags" }
  })
}

test "a controller that leads again only rings at once for flags that it hasn't rung for" {
  with_quick_farm(() => {
    Exec.register("dispense", Script { code: 1 })
    (first, second) = (start_controller(), start_controller())
    wait(10s)
    first.signal(:usr1)
    has_new_flag = each(false, true)
    if not has_new_flag { Exec.register("dispense", Script {}) }
    wait(70s)
    expect alarms() == "flagged, flagged"
    second.signal(:usr1)
    wait(200ms)
    expect flagged_alarms().size == 2 + Int(has_new_flag)
  })
}

type Busy = idle | feeding | waiting_for_unseen | unable_to_read_acks

test "a flagged alarm that fails is tried again, whatever the leader is doing" {
  with_quick_farm(() => {
    Exec.register("dispense", Script { code: 1 }, ["a"])
    Exec.register("alarm", Script { code: 1 })
    busy = each(Busy.all)
    if busy is :unable_to_read_acks { write_file("farm/acknowledged/in-a-folder", "") }
    if busy is :feeding | :waiting_for_unseen {
      Exec.register("dispense", Script { steps: [:sleep(50s)] }, ["b"])
    }

    leader = start_command("{run_line} --time-limit 1m")
    wait(6s)
    if busy is :waiting_for_unseen {
      leader.signal(:kill)
      journal = read_journal()
      write_journal(journal[..journal.size - 9])
      _ = start_command("{run_line} --time-limit 1m")
      wait(200ms)
    }

    count = if busy is :waiting_for_unseen { 2 } else { 1 }
    expect dispensed() == "a 100, b 50" and flagged_alarms().size == count
    wait(28s)
    expect flagged_alarms().size == count
    wait(3s)
    expect flagged_alarms().size == count + 1
  })
}

test "a leader that's stopping rings for the flag of its last feeding" {
  with_quick_farm(() => {
    Exec.register("dispense", Script { steps: [:sleep(2s)], code: 1 })
    leader = start_controller()
    wait(5.5s)
    leader.signal(:term)
    expect leader.wait_for_exit(3s) == 0 and alarms() == "flagged"
  })
}

test "the alarm names the flag whose meal is latest, whichever tank that is" {
  with_quick_farm(() => {
    Exec.register("dispense", Script { code: 1 })
    (leader, _) = (start_controller(), start_controller())
    wait(31s)
    leader.signal(:kill)
    wait(200ms)
    expect flagged_alarms()[1]
      .starts_with("3 unacknowledged flags, and the latest is a 2027-03-01 09:00:30")
  })
}

test "a feeding isn't rung for because its ending is damaged" {
  with_quick_farm(() => {
    leader = start_controller()
    wait(10s)
    acknowledge_flags()
    leader.signal(:kill)
    journal = read_journal()
    write_journal(journal.replace("given", "gixen"))
    _ = start_controller()
    write_journal(journal)
    wait(10s)
    expect alarms() == "trouble"
  })
}
