#!/usr/bin/env python3
# A computer may start with its clock at 1970. Once that's set right, the leader has decades of
# meals to write off, and mustn't look frozen meanwhile.
from harness import (
    entry, play, read, scheduled, set_time_zone, start_controller, wait_for, write, write_schedule,
)

set_time_zone("UTC")
epoch = "1970-01-01T00:00:00"


def catch_up(tank_count, minutes):
    tanks = [f"tank-{number}" for number in range(tank_count)]
    clocks = [f"{minute // 60:02}:{minute % 60:02}:00" for minute in range(0, 24 * 60, minutes)]
    events = [scheduled(tanks, clocks, grams=1, gap=0, ration=9000)]
    events += [{"type": "dropped", "tank": tank, "meal": epoch, "reason": "gap"} for tank in tanks]
    write("journal", "".join(entry(event, epoch) for event in events))
    write_schedule(tanks, "gap=0s ration=9000 " + " ".join(f"{clock}=1" for clock in clocks))

    # Any longer, and the leader would look frozen.
    start_controller("log", dispense="true", alarm="true", folder=".")
    taken = wait_for("log", ": given", seconds=10)
    assert read("log").count("meals from this one on") == tank_count
    print(f"{tank_count} tanks, every {minutes}m: fed in {taken:.2f} s")


play(catch_up, 1, 1)
play(catch_up, 50, 120)
