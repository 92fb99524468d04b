// When the alarm sounds, and what it's told.
import exec { Script }
import server/scenarios {
  becomes_true, main_host, read_file, set_disk_fault, start_command, wait, write_file,
}
import ./farm {
  add_marked_dispenser, alarms, dispensed, flagged_alarms, has_said, leader_pid, read_journal,
  remove_dispensing_command, remove_process, run_line, show_process, start_controller,
  with_quick_farm, write_journal,
}

with scenarios

test "a standby sounds the alarm once for each freeze, and doesn't feed" {
  with_quick_farm(() => {
    (leader, _) = (start_controller(), start_controller())
    leader.signal(:stop)
    wait(9s)
    expect alarms() == ""
    wait(6s)
    expect alarms() == "frozen" and dispensed() == ""

    leader.signal(:cont)
    wait(6s)
    expect dispensed() == "a 100, b 50"
    leader.signal(:stop)
    wait(11s)
    expect alarms() == "frozen, frozen"
  })
}

test "the alarm is repeated every 10 minutes while the leader stays frozen" {
  with_quick_farm(() => {
    (leader, _) = (start_controller(), start_controller())
    leader.signal(:stop)
    wait(10m)
    expect alarms() == "frozen"
    wait(20s)
    expect alarms() == "frozen, frozen"
  })
}

test "the alarm is given a frozen leader's pid, but not once a stranger has that pid" {
  with_quick_farm(() => {
    (leader, _) = (start_controller(), start_controller())
    leader.signal(:stop)
    pid = leader_pid()
    is_stranger = each(false, true)
    show_process(pid, started: if is_stranger { 1000h } else { 0s })
    wait(11s)
    [call] = Exec.calls else panic("expected one alarm")
    expect call[3..].join(" ") == if is_stranger { "" } else { "{pid}" }
  })
}

test "a pause of the whole machine isn't a frozen leader" {
  with_quick_farm(() => {
    _ = (start_controller(), start_controller())
    main_host().pause(20s)
    wait(25s)
    expect alarms() == ""
  })
}

test "a long feeding isn't a frozen leader" {
  with_quick_farm(() => {
    Exec.register("dispense", Script { steps: [:sleep(15s)] }, ["a"])
    _ = (start_command("{run_line} --time-limit 1m"), start_command("{run_line} --time-limit 1m"))
    wait(22s)
    expect dispensed() == "a 100, b 50" and alarms() == ""
  })
}

test "an alarm that fails is tried again, and one that hangs delays no takeover" {
  with_quick_farm(() => {
    Exec.register("alarm", Script { steps: [:sleep(24h)] })
    Exec.register_once("alarm", Script { code: 1 })
    (leader, standby) = (start_controller(), start_controller())
    leader.signal(:stop)
    wait(45s)
    expect alarms() == "frozen, frozen"
    leader.signal(:kill)
    wait(100ms)
    expect has_said(standby, "leading")
  })
}

test "the alarm command prints to the farm's folder, unless the disk is what's wrong" {
  with_quick_farm(() => {
    (leader, _) = (start_controller(), start_controller())
    leader.signal(:stop)
    write_file("farm/alarm.log", "")
    fault = each(scenarios.DiskFault.ok, :full, :error, :stalled("farm/alarm.log"))
    set_disk_fault(fault)
    wait(11s)
    [start] = Exec.start_settings else panic("expected one alarm")
    if fault is :ok {
      expect start.output is :file(_, :append)
      expect read_file("farm/alarm.log")?.contains("frozen: the leader has been silent") == true
    } else {
      expect start.output is :discard
    }
  })
}

test "a second dispenser that can't be killed sounds the alarm again" {
  with_quick_farm(() => {
    _ = start_controller()
    expect becomes_true(10s, () => dispensed() == "a 100")
    for expected in ["stuck", "stuck, flagged, stuck"] {
      pid = add_marked_dispenser("D")
      wait(13s)
      expect alarms() == expected
      remove_process(pid)
      wait(1s)
    }
  })
}

type Cause = frozen_leader | stuck_dispenser | missing_command | emptied_journal

test "whatever its cause, an alarm is sounded once while that lasts, and again if it comes back" {
  with_quick_farm(() => {
    write_file("tanks", "a gap=0s ration=900 09:00:02=1 09:00:20=2 09:02:00=3")
    leader = start_controller()
    cause = each(Cause.all)
    if cause is :frozen_leader { _ = start_controller() }
    wait(8s)

    // Each time, it begins just before a meal.
    var stuck_pid = 0
    for count in [1, 2] {
      journal = read_journal()
      match cause {
        :frozen_leader => leader.signal(:stop)
        :stuck_dispenser => stuck_pid = add_marked_dispenser("D")
        :missing_command => remove_dispensing_command()
        :emptied_journal => write_journal("")
      }

      wait(30s)

      // The first stuck dispenser's feeding was flagged when it had gone.
      expect flagged_alarms().size == Int(cause is :stuck_dispenser and count == 2)
      messages = Exec.calls
        .filter(call => call[0] == "alarm" and call[1] != "flagged")
        .map(call => copy call[2])
      expect not messages.is_empty()
      expect messages.all(message => messages.count(other => other == message) == count)
      match cause {
        :frozen_leader => leader.signal(:cont)
        :stuck_dispenser => remove_process(stuck_pid)
        :missing_command => Exec.register("dispense", Script {})
        :emptied_journal => write_journal(journal)
      }

      if count == 1 { wait(75s) }
    }
  })
}
