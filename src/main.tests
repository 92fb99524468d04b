// The command line, and the checks at startup. scenes/ has the tests of a running farm.
import server/scenarios { run_command, write_file }
import ./scenes/farm {
  attempt, every_command, expect_refusal, paths_in, quick_run_line, run_line, status, tanks_fed,
  visit, with_daily_farm, with_quick_farm,
}

with scenarios

test "a mistake in the schedule stops a controller from starting" {
  with_quick_farm(() => {
    write_file("tanks", "a gap=1h ration=5 08:00=6")
    result = run_command(quick_run_line)
    expect result.exit_code == 2
    expect result.stderr
      == "feeder: line 1 of the schedule: the meals add up to more than the ration\n"
  })
}

test "every command refuses each of its options if it's given twice, and changes nothing" {
  with_daily_farm(_ => {
    visit("07:00")
    expect_refusal(attempt("fast --until @09:00 --tank a", "b"), "--tank was given twice")
    expect_refusal(attempt("fed --grams 50 --grams 70"), "--grams was given twice")
    expect_refusal(attempt("resume --tank b", "b"), "--tank was given twice")
    expect_refusal(attempt("serve --tank=a", "b"), "--tank was given twice")

    others: List<Text> = [
      "{run_line} --time-limit 2m --freeze-after 10s --freeze-at after-end",
      "status --folder farm",
      "ack --folder farm",
      "drill --folder drill",
    ]

    (files, view) = (paths_in(""), status())
    for line in every_command + others {
      for option in line.words().list()[1..].chunks(2) {
        expect_refusal(run_command("{line} {option.join(" ")}"), "{option[0]} was given twice")
      }
    }

    expect paths_in("") == files and status() == view and tanks_fed() == ""
  })
}
