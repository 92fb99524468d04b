#!/usr/bin/env python3
# The alarm has to reach the technician, whatever has become of the standby's own output.
import os, signal, tempfile
from harness import play_together, start_controller, wait_for, write_schedule, write_script

alarm = """#!/bin/sh
set -e
echo calling
echo calling >&2
echo "$1" >> calls
"""


def closed_pipe():
    reader, writer = os.pipe()
    os.close(reader)
    return writer


def closed_terminal():
    window, terminal = os.openpty()
    os.close(window)
    return terminal


def full_disk():
    return open("/dev/full", "w")


def freeze(open_output):
    write_script("alarm", alarm)
    write_schedule(["fry"], "gap=1h ration=100 08:00=100")
    leader = start_controller("leader.log", "--freeze-after 1s", dispense="true")
    wait_for("leader.log", "leading", seconds=45)
    leader.send_signal(signal.SIGSTOP)
    start_controller(open_output(), "--freeze-after 1s", dispense="true")
    wait_for("calls", "frozen", seconds=45)


outputs = [closed_pipe, closed_terminal, full_disk, tempfile.TemporaryFile]
play_together([(freeze, output) for output in outputs])
