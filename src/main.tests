// The command line, and the checks at startup. scenes/ has the tests of a running farm.
import io
import server/scenarios { main_host, run_command, write_file }
import ./scenes/farm {
  attempt, dispensed, every_command, expect_refusal, leader_pid, paths_in, quick_run_line, run_line,
  show_process, standby_pids, start_controller, status, tanks_fed, uneven_meals, visit,
  with_daily_farm, with_new_daily_farm, with_quick_farm,
}

with scenarios

test "a mistake in the schedule stops a controller from starting" {
  with_quick_farm(() => {
    write_file("tanks", "a gap=1h ration=5 08:00=6")
    result = run_command(quick_run_line)
    expect result.exit_code == 2
    expect result.stderr
      == "feeder: line 1 of the schedule: the meals add up to more than the ration\n"
  })
}

test "a missing command or too short a time stops a controller, before it creates the folder" {
  with_new_daily_farm(uneven_meals, () => {
    Exec.only_scripts = true
    (line, why) = each(
      (
        run_line.replace("--dispense dispense", "--dispense typo"),
        "the dispensing command can't be run",
      ),
      (run_line.replace("--alarm alarm", "--alarm typo"), "the alarm command can't be run"),
      ("{run_line} --time-limit 0s", "must be more than 0s"),
      ("{run_line} --freeze-after 999ms", "must be at least 1s"),
    )

    expect_refusal(run_command(line), why)
    expect not main_host().run_function(() => io.exists("farm") catch e { panic("{e}") })
  })
}

test "a byte order mark and Windows line endings don't make another schedule" {
  with_new_daily_farm("\u{feff}{uneven_meals}\n".replace("\n", "\r\n"), () => {
    _ = start_controller(run_line)
    write_file("tanks", uneven_meals)
    _ = start_controller(run_line)
    for pid in standby_pids() + [leader_pid()] { show_process(pid) }
    visit("08:00")
    expect dispensed() == "a 60, b 60"
    expect status().exit_code == 0 and not status().stdout.contains("DIFFERENT")
  })
}

test "every command refuses each of its options if it's given twice, and changes nothing" {
  with_daily_farm(_ => {
    visit("07:00")
    expect_refusal(attempt("fast --until @09:00 --tank a", "b"), "--tank was given twice")
    expect_refusal(attempt("fed --grams 50 --grams 70"), "--grams was given twice")
    expect_refusal(attempt("resume --tank b", "b"), "--tank was given twice")
    expect_refusal(attempt("serve --tank=a", "b"), "--tank was given twice")

    others: List<Text> = [
      "{run_line} --time-limit 2m --freeze-after 10s --freeze-at after-end",
      "status --folder farm",
      "ack --folder farm",
      "drill --folder drill",
    ]

    (files, view) = (paths_in(""), status())
    for line in every_command + others {
      for option in line.words().list()[1..].chunks(2) {
        expect_refusal(run_command("{line} {option.join(" ")}"), "{option[0]} was given twice")
      }
    }

    expect paths_in("") == files and status() == view and tanks_fed() == ""
  })
}
