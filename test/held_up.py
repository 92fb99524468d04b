#!/usr/bin/env python3
# Suspends a real leader on either side of its dispenser's start. A simulated machine has no real
# lock to leave behind, and its /proc doesn't say when a dispenser started.
import os, shutil, signal, time
from harness import (
    clock_in, play_together, read, run_command, set_local_hour, start_controller, wait_for,
    wait_for_suspension, write_schedule, write_script,
)

set_local_hour(12)


def check_status(exit_code, *words):
    view = run_command("status")
    assert view.returncode == exit_code and all(word in view.stdout for word in words), view


def start_farm(tanks, seconds, time_limit, point):
    write_schedule(tanks, f"gap=2h ration=300 {clock_in(8)}=60")
    write_script("dispense", f'#!/bin/sh\necho "$1" >> fed\nsleep {seconds}\n')
    write_script("alarm", '#!/bin/sh\necho "$1" >> alarms\n')
    options = f"--freeze-after 1m --time-limit {time_limit}"
    leader = start_controller("leader.log", f"{options} --freeze-at {point}")
    wait_for("leader.log", "using a new schedule")
    standby = start_controller("standby.log", options)
    wait_for("standby.log", "standing by")
    return leader, standby


def replace_the_folder(point, is_copied_first):
    leader, standby = start_farm("ab", 3, "6s", point)
    if is_copied_first:
        shutil.copytree("farm", "copy")
    wait_for_suspension(leader)
    if not is_copied_first:
        shutil.copytree("farm", "copy")
    os.rename("farm", "old")
    os.rename("copy", "farm")

    wait_for("fed", "b")
    leader.send_signal(signal.SIGCONT)
    wait_for("alarms", "trouble")
    wait_for("farm/journal", '"type":"ended","tank":"b"')
    is_in_doubt = point == "after-start" and not is_copied_first
    assert read("fed") == ("b\n" if is_in_doubt else "a\nb\n"), os.getcwd()
    assert "ALARM" in read("leader.log")
    roles = [f"Leader:  pid {standby.pid}\n", f"Standby: pid {leader.pid}\n"]
    check_status(int(is_in_doubt), *roles, "in doubt" if is_in_doubt else "given")


def sleep_through_the_limit(point, seconds):
    leader, _ = start_farm("a", seconds, "4s", point)
    wait_for_suspension(leader)
    time.sleep(9)
    leader.send_signal(signal.SIGCONT)
    wait_for("farm/journal", '"ended"')
    if point in ["after-spawn", "dispensing"]:
        wait_for("alarms", "flagged")
        check_status(1, "60 of 300 g", "in doubt", "may have overrun")
    else:
        check_status(0, "60 of 300 g", "given")


early, late = ["before-start", "after-start"], ["after-spawn", "dispensing"]
rounds = [(replace_the_folder, point, is_first) for point in early for is_first in [True, False]]
rounds += [(sleep_through_the_limit, point, 1) for point in early + late + ["before-end"]]
rounds += [(sleep_through_the_limit, point, 8) for point in late]
play_together(rounds)
