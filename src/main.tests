// These run the real main on a simulated machine.
import server/scenarios { run_command, write_file }
import ./scenes/farm { quick_run_line, with_quick_farm }

with scenarios

test "a mistake in the schedule stops a controller from starting" {
  with_quick_farm(() => {
    write_file("tanks", "a gap=1h ration=5 08:00=6")
    result = run_command(quick_run_line)
    expect result.exit_code == 2
    expect result.stderr
      == "feeder: line 1 of the schedule: the meals add up to more than the ration\n"
  })
}
