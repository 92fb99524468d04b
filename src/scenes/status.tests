// What `status` says of running controllers.
import server/scenarios { becomes_true, run_command, set_disk_fault, wait, write_file }
import ./farm {
  add_hidden_dispenser, add_marked_dispenser, alarms, dispensed, leader_pid, quick_run_line,
  remove_dispensing_command, show_process, standby_pids, start_visible_pair, status,
  with_quick_farm, write_journal,
}

with scenarios

test "the status of a folder that has no journal is an error" {
  with_quick_farm(() => {
    result = run_command("status --folder typo")
    expect result.exit_code == 2 and result.stderr.contains("no such file")
  })
}

test "the status view says when a dispenser that can't be killed has stopped the feeding" {
  with_quick_farm(() => {
    _ = start_visible_pair(quick_run_line)
    expect becomes_true(10s, () => dispensed() == "a 100")
    expect status().exit_code == 0
    _ = add_hidden_dispenser("D")
    expect becomes_true(15s, () => alarms() == "stuck")
    wait(100ms)
    result = status()
    expect result.exit_code == 1 and result.stdout.contains("STUCK")
  })
}

test "the status view says when the standby is suspended" {
  with_quick_farm(() => {
    (_, standby) = start_visible_pair(quick_run_line)
    standby.signal(:stop)
    show_process(standby_pids()[0], "T")
    result = status()
    expect result.exit_code == 1 and result.stdout.contains("SUSPENDED")
  })
}

type Mishap =
  | nothing
  | leader_killed
  | leader_suspended
  | standby_killed
  | standby_suspended
  | dispenser_stuck
  | leftover_stuck
  | command_missing
  | disk_failing
  | journal_emptied

test "status exits with 0 just when the tanks are being fed, and would be if the leader died" {
  with_quick_farm(() => {
    write_file("tanks", "a gap=1s ration=900 09:00:05=1 09:00:10=2 09:00:30=3")
    (leader, standby) = start_visible_pair(quick_run_line)
    expect becomes_true(10s, () => dispensed() == "a 1")
    mishap = each(Mishap.all)
    match mishap {
      :nothing => {}
      :leader_killed => {
        leader.signal(:kill)
        show_process(leader_pid(), "Z")
      }
      :leader_suspended => {
        show_process(leader_pid(), "T")
        leader.signal(:stop)
      }
      :standby_killed => {
        standby.signal(:kill)
        show_process(standby_pids()[0], "Z")
      }
      :standby_suspended => {
        standby.signal(:stop)
        show_process(standby_pids()[0], "T")
      }
      :dispenser_stuck => _ = add_hidden_dispenser("D")
      :leftover_stuck => {
        wait(3s)
        _ = add_marked_dispenser("D")
        leader.signal(:usr1)
      }
      :command_missing => remove_dispensing_command()
      :disk_failing => set_disk_fault(:error, checks_next_run: false)
      :journal_emptied => write_journal("")
    }

    wait(18s)
    is_well = status().exit_code == 0
    expect is_well == (mishap is :nothing)
    if is_well {
      leader.signal(:kill)
      wait(15s)
      expect dispensed() == "a 1, a 2, a 3"
    }
  })
}
