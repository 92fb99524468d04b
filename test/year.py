#!/usr/bin/env python3
# A year's journal for 50 tanks with 12 meals a day, which ends in a torn line. The status view has
# to read it, and a standby that has followed it has to take over.
import datetime, os
from harness import (
    entry, play, read, run_command, scheduled, set_time_zone, start_controller, wait_for,
    wait_until, write_schedule,
)

set_time_zone("UTC")
tanks = [f"tank-{number}" for number in range(50)]
clocks = [f"{hour:02}:00:00" for hour in range(0, 24, 2)]


def journal_lines():
    yield entry(scheduled(tanks, clocks, grams=10, gap=1800, ration=120), "2020-01-01T00:00:00")
    for days_ago in range(366, 1, -1):
        day = str(datetime.date.today() - datetime.timedelta(days_ago))
        for meal in (f"{day}T{clock}" for clock in clocks):
            for tank in tanks:
                named = {"tank": tank, "meal": meal, "grams": 10, "day": day}
                yield entry({"type": "started", **named}, meal)
                yield entry({"type": "running", "pid": 99, "started": 1000, "feeding": named}, meal)
                yield entry({"type": "ended", **named, "outcome": "given"}, meal)
    yield '0123abcd {"event":{"ty'


def take_over():
    write_schedule(tanks, "gap=1h ration=120 " + " ".join(f"{clock}=10" for clock in clocks))
    os.mkdir("farm")
    with open("farm/journal", "w") as journal:
        journal.writelines(journal_lines())

    logs = ["first.log", "second.log"]
    controllers = {log: start_controller(log, dispense="true", alarm="true") for log in logs}
    has_led = lambda: any("using a new schedule" in read(log) for log in logs)
    taken = wait_until(has_led, lambda: "nobody led", seconds=60)
    print(f"{os.path.getsize('farm/journal') >> 20} MB, read in {taken:.1f} s")

    view = run_command("status", seconds=60)
    assert view.stdout.count("of 120 g") == 50, view
    leader_log, standby_log = logs if "leading" in read(logs[0]) else reversed(logs)
    leader = controllers[leader_log]
    print(*(line for line in read(f"/proc/{leader.pid}/status").splitlines() if "VmHWM" in line))

    leader.kill()
    taken = wait_for(standby_log, "leading", seconds=10)
    print(f"took over in {taken * 1000:.0f} ms")
    assert taken < 10


play(take_over)
