#!/usr/bin/env python3
# A leader that can't read /proc has to leave its dispenser to stop the motor.
import os, resource, subprocess, tempfile, time

program = os.environ["PROGRAM"]
os.environ["TZ"] = "UTC"

dispenser = """#!/bin/sh
trap 'echo stopped >> motor; exit 1' TERM
echo on >> motor
for _ in $(seq 600); do test -e released && break; sleep 0.1; done
echo finished >> motor
"""


def read(path):
    return open(path).read() if os.path.exists(path) else ""


def wait_for(path, words):
    deadline = time.monotonic() + 30
    while words not in read(path):
        assert time.monotonic() < deadline, f"{path} never said {words!r}, but {read(path)!r}"
        time.sleep(0.01)


def start(folder, log, time_limit):
    arguments = "run --folder farm --schedule tanks --dispense ./dispense --alarm true".split()
    command = [program, *arguments, "--time-limit", time_limit]
    return subprocess.Popen(command, cwd=folder, stderr=open(f"{folder}/{log}", "w"))


def runs_out_of_files(leader, folder):
    resource.prlimit(leader.pid, resource.RLIMIT_NOFILE, (3, 3))
    wait_for(f"{folder}/leader.log", "too many files are open")


def play(mishap):
    folder = tempfile.mkdtemp(prefix=mishap.__name__, dir=".")
    with open(f"{folder}/dispense", "w") as script:
        script.write(dispenser)
    os.chmod(f"{folder}/dispense", 0o755)
    with open(f"{folder}/tanks", "w") as schedule:
        due = time.strftime("%T", time.gmtime(time.time() + 5))
        schedule.write(f"fry gap=1h ration=200 {due}=100\n")

    controllers = [start(folder, "leader.log", "1m")]
    try:
        wait_for(f"{folder}/leader.log", "leading")
        controllers.append(start(folder, "standby.log", "1m"))
        wait_for(f"{folder}/motor", "on")
        mishap(controllers[0], folder)
        time.sleep(0.5)
        open(f"{folder}/released", "w").close()
        wait_for(f"{folder}/farm/journal", '"ended"')
        motor = read(f"{folder}/motor").split()
        assert motor == ["on", "finished"], f"the leader {mishap.__name__}: {motor}"
    finally:
        for controller in controllers:
            controller.kill()
            controller.wait()


play(runs_out_of_files)
