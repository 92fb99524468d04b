#!/usr/bin/env python3
# Whatever befalls a leader during a feeding, the dispenser has to get to stop its motor. It either
# finishes, or gets SIGTERM at its time limit. A simulated child wouldn't show every kind of kill.
import os, resource, signal, time
from harness import (
    clock_in, play_together, read, set_time_zone, start_controller, wait_for, write, write_schedule,
    write_script,
)

set_time_zone("UTC")

dispenser = """#!/bin/sh
trap 'echo stopped >> motor; exit 0' TERM
echo on >> motor
for _ in $(seq 600); do test -e released && break; sleep 0.1; done
echo finished >> motor
"""


def runs_out_of_files(leader):
    resource.prlimit(leader.pid, resource.RLIMIT_NOFILE, (3, 3))
    wait_for("leader.log", "too many files are open")


def finds_the_journal_changed(leader):
    with open("farm/journal", "a") as journal:
        journal.write("rubbish")


def is_killed(leader):
    leader.kill()


def is_stopped(leader):
    leader.terminate()


def hands_over(leader):
    leader.send_signal(signal.SIGUSR1)


def has_it_suspended(leader):
    pid = read("leader.log").split("the dispenser is pid ")[1].split()[0]
    os.killpg(int(pid), signal.SIGSTOP)


def feed(mishap, overruns):
    write_script("dispense", dispenser)
    write_schedule(["fry"], f"gap=1h ration=200 {clock_in(8)}=100")
    time_limit = "--time-limit 5s" if overruns else "--time-limit 1m"
    leader = start_controller("leader.log", time_limit, alarm="true")
    wait_for("leader.log", "leading")
    start_controller("standby.log", time_limit, alarm="true")
    wait_for("leader.log", "the dispenser is pid")
    wait_for("motor", "on")

    mishap(leader)
    time.sleep(0.5)
    if not overruns:
        write("released", "")
    wait_for("farm/journal", '"ended"')

    motor = read("motor").split()
    expected = ["on", "stopped" if overruns else "finished"]
    assert motor == expected, f"the leader {mishap.__name__}: {motor}"
    assert not (overruns and '"given"' in read("farm/journal")), "it wasn't flagged"


mishaps = [runs_out_of_files, finds_the_journal_changed, is_killed, is_stopped, hands_over]
rounds = [(feed, mishap, overruns) for mishap in mishaps for overruns in (False, True)]
play_together(rounds + [(feed, has_it_suspended, True)])
