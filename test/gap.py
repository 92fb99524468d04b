#!/usr/bin/env python3
# Records two hand feedings for each of 200 tanks. Real clocks are never read at quite the same time.
import os, subprocess, time

program = os.environ["PROGRAM"]

# In this zone it's about noon.
os.environ["TZ"] = f"XXX{time.gmtime().tm_hour - 12}"
time.tzset()
tanks = [f"tank-{number}" for number in range(200)]
with open("tanks", "w") as schedule:
    schedule.writelines(f"{tank} gap=2h ration=300 08:00=60 12:00=100 17:00=140\n" for tank in tanks)


def warnings(farm, tank, clock):
    at = f"{time.strftime('%F')}T{clock}"
    command = [program, "fed", "--folder", farm, "--tank", tank, "--grams", "50", "--at", at]
    return subprocess.run(command, capture_output=True, text=True, check=True).stderr


broken = "warning: this broke the minimum gap between feedings\n"
cases = [("08:00", "10:00", ""), ("10:00", "08:00", ""), ("08:00", "09:59:59", broken)]
for number, (first, second, expected) in enumerate(cases):
    farm = f"farm-{number}"
    arguments = f"run --folder {farm} --schedule tanks --dispense true --alarm true".split()
    leader = subprocess.Popen([program, *arguments], stderr=open("log", "w"))
    try:
        deadline = time.monotonic() + 60
        while "using a new schedule" not in open("log").read():
            assert time.monotonic() < deadline, "nobody led"
            time.sleep(0.05)
    finally:
        leader.kill()
        leader.wait()

    for tank in tanks:
        assert (warnings(farm, tank, first), warnings(farm, tank, second)) == ("", expected), tank
