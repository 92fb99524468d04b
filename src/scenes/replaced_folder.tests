// The farm's folder is replaced under a leader.
import exec { Script }
import io
import server/scenarios { becomes_true, main_host, read_file, set_disk_fault, wait, write_file }
import ./farm {
  alarms, even_meals, has_started, paths_in, restart_with_limit, row, status, tanks_fed,
  uneven_meals, visit, with_daily_farm,
}
import ./holdups { suspend_before_dispensing, wake }

with scenarios

// Copies the farm's folder to copy/.
fn copy_folder() {
  for path in paths_in("farm/") {
    write_file("copy/{path.trim_prefix("farm/")}", read_file(path) else panic("it was listed"))
  }
}

fn replace_folder() {
  main_host().run_function(() => {
    {
      io.rename("farm", "old")
      io.rename("copy", "farm")
    } catch e {
      panic("{e}")
    }
  })
}

test "a leader whose folder was replaced while it was suspended starts no dispenser" {
  with_daily_farm(uneven_meals, _ => {
    Exec.register("dispense", Script { steps: [:sleep(3s)] })
    leader = restart_with_limit(4s)
    visit("07:59")
    is_copied_first = each(true, false)
    if is_copied_first { copy_folder() }
    suspend_before_dispensing(leader)
    if not is_copied_first { copy_folder() }
    replace_folder()
    expect becomes_true(8s, () => tanks_fed().ends_with("b"))
    wake(leader)
    wait(10s)
    expect leader.stderr().ends_with("standing by\n") and row().starts_with("60 of 300 g")
    if is_copied_first {
      expect tanks_fed() == "a b" and alarms() == "trouble" and status().exit_code == 0
    } else {
      expect tanks_fed() == "b" and alarms() == "flagged, trouble"
      expect row().contains("08:00 in doubt") and status().exit_code == 1
    }
  })
}

test "wherever a leader is held up, it doesn't dispense until it has the new folder's lock" {
  with_daily_farm(even_meals.lines()[0], _ => {
    leader = restart_with_limit(4s)
    for name in ["orders/not-an-order", "acknowledged", "dispenser.log"] {
      write_file("farm/{name}", "")
    }

    visit("07:59")
    is_copied_first = each(true, false)
    if is_copied_first { copy_folder() }

    // It's suspended at its next use of one of the farm's files, or before that if it dispenses.
    if each(true, false) {
      set_disk_fault(:slow(2s))
      visit("08:00")
      expect becomes_true(5s, has_started)
    } else {
      visit("07:59:58")
    }

    name = each("heartbeat", "journal", "orders", "acknowledged", "dispenser.log")
    set_disk_fault(:stalled("farm/{name}"), optional: true)
    wait(3s)
    leader.signal(:stop)
    set_disk_fault(:ok)
    if tanks_fed() != "" { return }

    if not is_copied_first { copy_folder() }
    main_host().run_function(() => {
      _lock = io.lock("copy/") catch _ { panic("the copy is locked") }
      replace_folder()
      wake(leader)
      expect tanks_fed() == "" and alarms() == "trouble"
      expect leader.stderr().ends_with("standing by\n")
    })

    wait(10s)
    expect row().contains(if tanks_fed() == "a" { "08:00 given" } else { "08:00 in doubt" })
    expect row().starts_with("100 of 300 g") and tanks_fed() is "" | "a"
  })
}
