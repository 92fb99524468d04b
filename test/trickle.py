#!/usr/bin/env python3
# Fry may be fed every few minutes. It's the afternoon, the morning's meals have been given, and the
# status view mustn't take long.
import json, os, subprocess, tempfile, time, zlib

program = os.environ["PROGRAM"]
offset = 15 - time.gmtime().tm_hour
os.environ["TZ"] = f"FARM{-offset}"
now = time.gmtime(time.time() + offset * 3600)
today = time.strftime("%F", now)


def clock(second):
    return time.strftime("%T", time.gmtime(second))


def line(event):
    at = {"wall": "2020-01-01T00:00:00.000Z", "boot": "earlier", "uptime": 1000}
    body = json.dumps({"event": event, "at": at}, separators=(",", ":")).encode()
    return b"%08x %s\n" % (zlib.crc32(body), body)


def scheduled(tanks, seconds):
    meals = [{"time": clock(second), "grams": 1} for second in seconds]
    plans = [{"tank": tank, "gap": 0, "ration": 9000, "meals": meals} for tank in tanks]
    return line({"type": "scheduled", "plans": plans})


def play(tank_count, minutes):
    folder = tempfile.mkdtemp(dir=".")
    tanks = [f"tank-{number}" for number in range(tank_count)]
    seconds = range(0, 24 * 3600, minutes * 60)
    given = seconds[: len(seconds) // 2]
    with open(f"{folder}/journal", "wb") as journal:
        journal.write(scheduled(tanks, seconds))
        for second in given:
            for tank in tanks:
                named = {"tank": tank, "meal": f"{today}T{clock(second)}", "grams": 1, "day": today}
                journal.write(line({"type": "ended", **named, "outcome": "given"}))

    began = time.monotonic()
    command = [program, "status", "--folder", folder]
    view = subprocess.run(command, capture_output=True, text=True, timeout=10).stdout
    assert view.count(" given") == len(given) * tank_count, view
    print(f"{tank_count} tanks, every {minutes}m: status in {time.monotonic() - began:.2f} s")


play(50, 5)
