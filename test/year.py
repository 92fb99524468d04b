#!/usr/bin/env python3
# A year's journal for 50 tanks with 12 meals a day, which ends in a torn line. The status view has
# to read it, and a standby that has followed it has to take over.
import datetime, json, os, subprocess, time, zlib

program = os.environ["PROGRAM"]
os.environ["TZ"] = "UTC"
tanks = [f"tank-{number}" for number in range(50)]
clocks = [f"{hour:02}:00:00" for hour in range(0, 24, 2)]


def line(event, wall):
    at = {"wall": f"{wall}.000Z", "boot": "94bca9e7-0000-0000-0000-2c4b77f2317b", "uptime": 1000}
    body = json.dumps({"event": event, "at": at}, separators=(",", ":")).encode()
    return b"%08x %s\n" % (zlib.crc32(body), body)


def wait_for(log, words):
    began = time.monotonic()
    while words not in open(log).read():
        assert time.monotonic() - began < 60, f"{log} never said {words}"
        time.sleep(0.005)
    return time.monotonic() - began


def start(log):
    arguments = "run --folder farm --schedule tanks --dispense true --alarm true".split()
    return subprocess.Popen([program, *arguments], stderr=open(log, "w"))


with open("tanks", "w") as schedule:
    for tank in tanks:
        print(tank, "gap=1h ration=120", *(f"{clock}=10" for clock in clocks), file=schedule)

os.mkdir("farm")
with open("farm/journal", "wb") as journal:
    meals = [{"time": clock, "grams": 10} for clock in clocks]
    plans = [{"tank": tank, "gap": 1800, "ration": 120, "meals": meals} for tank in tanks]
    journal.write(line({"type": "scheduled", "plans": plans}, "2020-01-01T00:00:00"))
    for days_ago in range(366, 1, -1):
        day = str(datetime.date.today() - datetime.timedelta(days_ago))
        for meal in (f"{day}T{clock}" for clock in clocks):
            for tank in tanks:
                named = {"tank": tank, "meal": meal, "grams": 10, "day": day}
                journal.write(line({"type": "started", **named}, meal))
                dispenser = {"pid": 99, "started": 1000, "feeding": named}
                journal.write(line({"type": "running", **dispenser}, meal))
                journal.write(line({"type": "ended", **named, "outcome": "given"}, meal))
    journal.write(b'0123abcd {"event":{"ty')

controllers = [start("first.log"), start("second.log")]
try:
    began = time.monotonic()
    while "using a new schedule" not in open("first.log").read() + open("second.log").read():
        assert time.monotonic() - began < 60, "nobody led"
        time.sleep(0.1)
    print(f"{os.path.getsize('farm/journal') >> 20} MB, read in {time.monotonic() - began:.1f} s")

    view = subprocess.run([program, "status", "--folder", "farm"], capture_output=True, text=True)
    assert view.stdout.count("of 120 g") == 50, view
    leader = 0 if "leading" in open("first.log").read() else 1
    print([l for l in open(f"/proc/{controllers[leader].pid}/status") if "VmHWM" in l][0].strip())

    controllers[leader].kill()
    takeover = wait_for(["second.log", "first.log"][leader], "leading")
    print(f"took over in {takeover * 1000:.0f} ms")
    assert takeover < 10
finally:
    for controller in controllers:
        controller.kill()
        controller.wait()
