#!/usr/bin/env python3
# Fry may be fed every few minutes. It's the afternoon, the morning's meals have been given, and the
# times may have been changed since. Neither the status view nor the leader may take long.
import json, os, subprocess, tempfile, time, zlib

program = os.environ["PROGRAM"]
offset = 15 - time.gmtime().tm_hour
os.environ["TZ"] = f"FARM{-offset}"
now = time.gmtime(time.time() + offset * 3600)
today = time.strftime("%F", now)


def clock(second):
    return time.strftime("%T", time.gmtime(second))


def line(event):
    at = {"wall": "2020-01-01T00:00:00.000Z", "boot": "earlier", "uptime": 1000}
    body = json.dumps({"event": event, "at": at}, separators=(",", ":")).encode()
    return b"%08x %s\n" % (zlib.crc32(body), body)


def scheduled(tanks, seconds):
    meals = [{"time": clock(second), "grams": 1} for second in seconds]
    plans = [{"tank": tank, "gap": 0, "ration": 9000, "meals": meals} for tank in tanks]
    return line({"type": "scheduled", "plans": plans})


def play(tank_count, minutes, shifts):
    folder = tempfile.mkdtemp(dir=".")
    tanks = [f"tank-{number}" for number in range(tank_count)]
    seconds = range(0, 24 * 3600, minutes * 60)
    given = seconds[: len(seconds) // 2]
    with open(f"{folder}/journal", "wb") as journal:
        journal.write(scheduled(tanks, seconds))
        for second in given:
            for tank in tanks:
                named = {"tank": tank, "meal": f"{today}T{clock(second)}", "grams": 1, "day": today}
                journal.write(line({"type": "ended", **named, "outcome": "given"}))
        for shift in shifts:
            seconds = range(shift, 24 * 3600, minutes * 60)
            journal.write(scheduled(tanks, seconds))

    began = time.monotonic()
    command = [program, "status", "--folder", folder]
    view = subprocess.run(command, capture_output=True, text=True, timeout=10).stdout
    assert view.count(" given") == len(given) * tank_count, view
    assert view.count("dropped (moved)") == (len(given) * tank_count if shifts else 0), view
    print(f"{tank_count} tanks, every {minutes}m: status in {time.monotonic() - began:.2f} s")

    # Every tank is owed a meal, and a leader that takes a second over one looks frozen.
    with open(f"{folder}/tanks", "w") as schedule:
        for tank in tanks:
            meals = (f"{clock(second)}=1" for second in seconds)
            print(tank, "gap=0s ration=9000", *meals, file=schedule)

    began = time.monotonic()
    arguments = "run --folder . --schedule tanks --dispense true --alarm true".split()
    leader = subprocess.Popen([program, *arguments], cwd=folder, stderr=open(f"{folder}/log", "w"))
    try:
        while open(f"{folder}/log").read().count(": given") < min(tank_count, 20):
            assert time.monotonic() - began < 15, "the leader has fallen behind"
            time.sleep(0.05)
    finally:
        leader.kill()
        leader.wait()
    print(f"  and fed in {time.monotonic() - began:.2f} s")


for tank_count, minutes in [(50, 5), (4, 1), (500, 60)]:
    for shifts in [[], [10, 20]]:
        play(tank_count, minutes, shifts)
