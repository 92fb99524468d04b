#!/usr/bin/env python3
# Fry may be fed every few minutes. It's the afternoon, the morning's meals have been given, and the
# times may have been changed since. Neither the status view nor the leader may take long.
import os, time
from harness import (
    entry, play, read, run_command, scheduled, set_local_hour, start_controller, wait_until, write,
    write_schedule,
)

set_local_hour(15)
today = time.strftime("%F")


def every(minutes, shift):
    seconds = range(shift, 24 * 3600, minutes * 60)
    return [time.strftime("%T", time.gmtime(second)) for second in seconds]


# Each shift is a later schedule, whose times are that many seconds after the first one's.
def trickle(tank_count, minutes, shifts):
    tanks = [f"tank-{number}" for number in range(tank_count)]
    timetables = [every(minutes, shift) for shift in [0, *shifts]]
    first, *later = (scheduled(tanks, times, grams=1, gap=0, ration=9000) for times in timetables)
    morning = timetables[0][: len(timetables[0]) // 2]
    alike = {"type": "ended", "grams": 1, "day": today, "outcome": "given"}
    given = [
        {**alike, "tank": tank, "meal": f"{today}T{clock}"} for clock in morning for tank in tanks
    ]

    os.mkdir("farm")
    events = [first, *given, *later]
    write("farm/journal", "".join(entry(event, "2020-01-01T00:00:00") for event in events))

    began = time.monotonic()
    view = run_command("status", seconds=10).stdout
    assert view.count(" given") == len(given), view
    assert view.count("dropped (moved)") == (len(given) if shifts else 0), view
    print(f"{tank_count} tanks, every {minutes}m: status in {time.monotonic() - began:.2f} s")

    # Every tank is owed a meal, and a leader that takes a second over one looks frozen.
    meals = " ".join(f"{clock}=1" for clock in timetables[-1])
    write_schedule(tanks, f"gap=0s ration=9000 {meals}")
    start_controller("log", dispense="true", alarm="true")
    has_kept_up = lambda: read("log").count(": given") >= min(tank_count, 20)
    taken = wait_until(has_kept_up, lambda: "the leader has fallen behind", seconds=15)
    print(f"  and fed in {taken:.2f} s")


for tank_count, minutes in [(50, 5), (4, 1), (500, 60)]:
    for shifts in [[], [10, 20]]:
        play(trickle, tank_count, minutes, shifts)
