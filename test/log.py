#!/usr/bin/env python3
# Whatever is at farm/dispenser.log, the tanks are fed as usual. A simulated dispenser wouldn't print.
import fcntl, os, signal, socket
from harness import (
    clock_in, play_together, read, run_command, set_time_zone, start_controller, wait_for, write,
    write_schedule, write_script,
)

set_time_zone("UTC")
log = "farm/dispenser.log"

dispenser = """#!/bin/sh
set -e
head -c 100000 /dev/zero
head -c 100000 /dev/zero >&2
echo "$1" >> fed
"""


# Each of these makes something at a path.
def nothing(path):
    pass


def ordinary_file(path):
    write(path, "earlier\n")


def backed_up_file(path):
    ordinary_file(path)
    os.link(path, "backup")


def locked_file(path):
    ordinary_file(path)
    fcntl.flock(os.open(path, os.O_RDONLY), fcntl.LOCK_EX)


# A file server takes a lease, and opening the file then waits for it to let go.
def leased_file(path):
    ordinary_file(path)
    signal.signal(signal.SIGIO, signal.SIG_IGN)
    fcntl.fcntl(os.open(path, os.O_RDONLY), fcntl.F_SETLEASE, fcntl.F_RDLCK)


def directory(path):
    os.mkdir(path)


def pipe_with_no_reader(path):
    os.mkfifo(path)


def pipe_that_is_never_read(path):
    os.mkfifo(path)
    os.open(path, os.O_RDONLY | os.O_NONBLOCK)


def listening_socket(path):
    listener = socket.socket(socket.AF_UNIX)
    listener.bind(path)
    listener.listen()
    listener.detach()


# Every arrangement, as what to make, where, and the kind of link that leads there from the log.
files = [nothing, ordinary_file, backed_up_file, locked_file]
others = [leased_file, directory, pipe_with_no_reader, pipe_that_is_never_read, listening_socket]
arrangements = [(make, log, None) for make in files + others]
arrangements += [
    (make, at, os.symlink) for make in files + others for at in ["farm/other", "outside"]
]
arrangements += [(nothing, at, os.symlink) for at in ["/dev/null", "/dev/full", log, "farm/orders"]]
arrangements += [
    (nothing, at, link)
    for at in ["farm/journal", "farm/heartbeat"]
    for link in [os.symlink, os.link]
]


def feed(make, at, link):
    write_schedule("ab", f"gap=2h ration=300 {clock_in(12)}=60")
    write_script("dispense", dispenser)
    write_script("alarm", '#!/bin/sh\necho "$1" >> alarms\n')
    start_controller("leader.log")
    wait_for("leader.log", "using a new schedule")
    start_controller("standby.log")

    make(at)
    if link:
        link(os.path.relpath(at, "farm") if link is os.symlink else at, log)
    is_kept = make in files and not link
    earlier = read(log) if is_kept else ""
    wait_for("farm/journal", '"type":"ended","tank":"b"')

    status = run_command("status")
    said = f"{make.__name__} at {at}, by {link}: {read('leader.log')}"
    assert read("fed") == "a\nb\n" and read("alarms") == "", said
    assert status.returncode == 0 and status.stdout.count(" given") == 2, status
    assert read("leader.log").count("output is discarded") == (0 if is_kept else 2), said
    assert not is_kept or read(log) == earlier + "\0" * 400_000, said


play_together([(feed, *arrangement) for arrangement in arrangements])
