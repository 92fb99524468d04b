#!/usr/bin/env python3
# Records two hand feedings for each of 200 tanks. Real clocks are never read at quite the same time.
import time
from harness import (
    kill_controllers, play, run_command, set_local_hour, start_controller, wait_for, write_schedule,
)

set_local_hour(12)
tanks = [f"tank-{number}" for number in range(200)]


def warnings(tank, clock):
    result = run_command(f"fed --tank {tank} --grams 50 --at {time.strftime('%F')}T{clock}")
    assert result.returncode == 0, result
    return result.stderr


def feed_twice(first, second, expected):
    write_schedule(tanks, "gap=2h ration=300 08:00=60 12:00=100 17:00=140")
    start_controller("log", dispense="true", alarm="true")
    wait_for("log", "using a new schedule", seconds=60)
    kill_controllers()
    for tank in tanks:
        assert (warnings(tank, first), warnings(tank, second)) == ("", expected), tank


play(feed_twice, "08:00", "10:00", "")
play(feed_twice, "10:00", "08:00", "")
play(feed_twice, "08:00", "09:59:59", "warning: this broke the minimum gap between feedings\n")
