#!/usr/bin/env python3
# A computer may start with its clock at 1970. Once that's set right, the leader has decades of
# meals to write off, and mustn't look frozen meanwhile.
import json, os, subprocess, tempfile, time, zlib

program = os.environ["PROGRAM"]
os.environ["TZ"] = "UTC"


def line(event):
    at = {"wall": "1970-01-01T00:00:00.000Z", "boot": "earlier", "uptime": 1000}
    body = json.dumps({"event": event, "at": at}, separators=(",", ":")).encode()
    return b"%08x %s\n" % (zlib.crc32(body), body)


def play(tank_count, minutes):
    folder = tempfile.mkdtemp(dir=".")
    tanks = [f"tank-{number}" for number in range(tank_count)]
    clocks = [f"{minute // 60:02}:{minute % 60:02}:00" for minute in range(0, 24 * 60, minutes)]
    meals = [{"time": clock, "grams": 1} for clock in clocks]
    plans = [{"tank": tank, "gap": 0, "ration": 9000, "meals": meals} for tank in tanks]
    with open(f"{folder}/journal", "wb") as journal, open(f"{folder}/tanks", "w") as schedule:
        journal.write(line({"type": "scheduled", "plans": plans}))
        for tank in tanks:
            named = {"tank": tank, "meal": "1970-01-01T00:00:00"}
            journal.write(line({"type": "dropped", **named, "reason": "gap"}))
            print(tank, "gap=0s ration=9000", *(f"{clock}=1" for clock in clocks), file=schedule)

    began = time.monotonic()
    arguments = "run --folder . --schedule tanks --dispense true --alarm true".split()
    leader = subprocess.Popen([program, *arguments], cwd=folder, stderr=open(f"{folder}/log", "w"))
    try:
        while ": given" not in open(f"{folder}/log").read():
            assert time.monotonic() - began < 10, "the leader looks frozen"
            time.sleep(0.05)
    finally:
        leader.kill()
        leader.wait()
    assert open(f"{folder}/log").read().count("meals from this one on") == tank_count
    print(f"{tank_count} tanks, every {minutes}m: fed in {time.monotonic() - began:.2f} s")


play(1, 1)
play(50, 120)
