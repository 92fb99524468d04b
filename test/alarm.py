#!/usr/bin/env python3
# The alarm has to reach the technician, whatever has become of the standby's own output.
import multiprocessing, os, signal, subprocess, tempfile, time

program = os.environ["PROGRAM"]

alarm = """#!/bin/sh
set -e
echo calling
echo calling >&2
echo "$1" >> calls
"""


def read(path):
    return open(path).read() if os.path.exists(path) else ""


def wait_for(path, words):
    deadline = time.monotonic() + 45
    while words not in read(path):
        assert time.monotonic() < deadline, f"{path} never said {words!r}"
        time.sleep(0.05)


def start(folder, output):
    arguments = "run --folder farm --schedule tanks --dispense true --alarm ./alarm".split()
    command = [program, *arguments, "--freeze-after", "1s"]
    return subprocess.Popen(command, cwd=folder, stdout=output, stderr=output)


def closed_pipe():
    reader, writer = os.pipe()
    os.close(reader)
    return writer


def closed_terminal():
    window, terminal = os.openpty()
    os.close(window)
    return terminal


def full_disk():
    return open("/dev/full", "w")


def play(open_output):
    folder = tempfile.mkdtemp(prefix=open_output.__name__, dir=".")
    with open(f"{folder}/alarm", "w") as script:
        script.write(alarm)
    os.chmod(f"{folder}/alarm", 0o755)
    with open(f"{folder}/tanks", "w") as schedule:
        schedule.write("fry gap=1h ration=100 08:00=100\n")

    controllers = [start(folder, open(f"{folder}/leader.log", "w"))]
    try:
        wait_for(f"{folder}/leader.log", "leading")
        controllers[0].send_signal(signal.SIGSTOP)
        controllers.append(start(folder, open_output()))
        wait_for(f"{folder}/calls", "frozen")
    finally:
        for controller in controllers:
            controller.kill()
            controller.wait()


outputs = [closed_pipe, closed_terminal, full_disk, tempfile.TemporaryFile]
with multiprocessing.get_context("fork").Pool(len(outputs)) as pool:
    pool.map(play, outputs, chunksize=1)
