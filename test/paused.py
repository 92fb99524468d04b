#!/usr/bin/env python3
# Output that nobody reads mustn't hold anything up. Both controllers share it, as on one terminal.
import functools, os, signal, socket, termios
import harness
from harness import (
    clock_in, play_together, read, set_time_zone, start_controller, write, write_schedule,
    write_script,
)

set_time_zone("UTC")

# This is too soon for an alarm's second try.
wait_for = functools.partial(harness.wait_for, seconds=25)

dispenser = """#!/bin/sh
echo feeding
echo "$1" >> fed
if test -e "$1-sticks"; then exec sleep 30; fi
"""

alarm = """#!/bin/sh
set -e
echo calling
echo still calling >&2
echo "$1" >> calls
if test "$1" = frozen; then kill -KILL "$3"; fi
"""


def paused_terminal():
    _, terminal = os.openpty()
    termios.tcflow(terminal, termios.TCOOFF)
    return terminal


def filled(writer):
    os.set_blocking(writer, False)
    try:
        while True:
            os.write(writer, b"x")
    except BlockingIOError:
        os.set_blocking(writer, True)
        return writer


def full_pipe():
    return filled(os.pipe()[1])


# A service manager's log is one of these.
def full_socket():
    _, writer = (end.detach() for end in socket.socketpair())
    return filled(writer)


def check_each_tank_is_fed_once():
    wait_for("farm/journal", '"type":"ended","tank":"b"')
    assert read("fed") == "a\nb\n", os.getcwd()


def feeding(leader, standby):
    check_each_tank_is_fed_once()
    assert read("calls") == "", os.getcwd()


def freeze(leader, standby):
    leader.send_signal(signal.SIGSTOP)
    check_each_tank_is_fed_once()
    assert read("calls") == "frozen\n", os.getcwd()


def overrun(leader, standby):
    write("a-sticks", "")
    check_each_tank_is_fed_once()
    assert '"overran"' in read("farm/journal"), os.getcwd()
    wait_for("calls", "flagged")
    wait_for("farm/alarm.log", "was stopped\ncalling\nstill calling\n")


def handover(leader, standby):
    leader.send_signal(signal.SIGUSR1)
    wait_for("farm/heartbeat", f'"pid":{standby.pid},')
    check_each_tank_is_fed_once()


def stop(leader, standby):
    leader.terminate()
    assert leader.wait(25) == 0, os.getcwd()
    check_each_tank_is_fed_once()


def trouble(leader, standby):
    os.remove("dispense")
    wait_for("calls", "trouble")
    write_script("mended", dispenser)
    os.rename("mended", "dispense")
    check_each_tank_is_fed_once()


def unusable_log(leader, standby):
    os.symlink("/dev/null", "farm/dispenser.log")
    feeding(leader, standby)


def share_output(open_output, scene):
    write_schedule("ab", f"gap=1h ration=100 {clock_in(8)}=100")
    write_script("dispense", dispenser)
    write_script("alarm", alarm)
    output, options = open_output(), "--freeze-after 2s --time-limit 4s"
    leader = start_controller(output, options)
    wait_for("farm/journal", "scheduled")
    standby = start_controller(output, options)
    wait_for(f"farm/standbys/{standby.pid}", "pid")
    scene(leader, standby)


outputs = [paused_terminal, full_pipe, full_socket]
scenes = [feeding, freeze, overrun, handover, stop, trouble, unusable_log]
play_together([(share_output, output, scene) for output in outputs for scene in scenes])
