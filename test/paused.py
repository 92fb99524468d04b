#!/usr/bin/env python3
# Output that nobody reads mustn't hold anything up. Both controllers share it, as on one terminal.
import multiprocessing, os, signal, socket, subprocess, tempfile, termios, time

program = os.environ["PROGRAM"]
os.environ["TZ"] = "UTC"

dispenser = """#!/bin/sh
echo feeding
echo "$1" >> fed
if test -e "$1-sticks"; then exec sleep 30; fi
"""

alarm = """#!/bin/sh
set -e
echo calling
echo still calling >&2
echo "$1" >> calls
if test "$1" = frozen; then kill -KILL "$3"; fi
"""


def paused_terminal():
    _, terminal = os.openpty()
    termios.tcflow(terminal, termios.TCOOFF)
    return terminal


def filled(writer):
    os.set_blocking(writer, False)
    try:
        while True:
            os.write(writer, b"x")
    except BlockingIOError:
        os.set_blocking(writer, True)
        return writer


def full_pipe():
    return filled(os.pipe()[1])


# A service manager's log is one of these.
def full_socket():
    _, writer = (end.detach() for end in socket.socketpair())
    return filled(writer)


class Farm:
    def __init__(self, name, output):
        self.folder = tempfile.mkdtemp(prefix=name, dir=".")
        self.output = output
        self.controllers = []
        due = time.strftime("%T", time.gmtime(time.time() + 8))
        self.write("tanks", "".join(f"{tank} gap=1h ration=100 {due}=100\n" for tank in "ab"))
        self.write("dispense", dispenser)
        self.write("alarm", alarm)

    def write(self, name, text):
        with open(f"{self.folder}/{name}", "w") as file:
            file.write(text)
        os.chmod(file.name, 0o755)

    def read(self, name):
        path = f"{self.folder}/{name}"
        return open(path).read() if os.path.exists(path) else ""

    # This is too soon for an alarm's second try.
    def wait_for(self, name, words):
        deadline = time.monotonic() + 25
        while words not in self.read(name):
            assert time.monotonic() < deadline, f"{self.folder}/{name} never said {words!r}"
            time.sleep(0.05)

    def start(self):
        arguments = "run --folder farm --schedule tanks --dispense ./dispense --alarm ./alarm"
        command = [program, *arguments.split(), "--freeze-after", "2s", "--time-limit", "4s"]
        streams = {"stdout": self.output, "stderr": self.output}
        self.controllers.append(subprocess.Popen(command, cwd=self.folder, **streams))
        return self.controllers[-1]

    def check_each_tank_is_fed_once(self):
        self.wait_for("farm/journal", '"type":"ended","tank":"b"')
        assert self.read("fed") == "a\nb\n", self.folder


def feeding(farm, leader, standby):
    farm.check_each_tank_is_fed_once()
    assert farm.read("calls") == "", farm.folder


def freeze(farm, leader, standby):
    leader.send_signal(signal.SIGSTOP)
    farm.check_each_tank_is_fed_once()
    assert farm.read("calls") == "frozen\n", farm.folder


def overrun(farm, leader, standby):
    farm.write("a-sticks", "")
    farm.check_each_tank_is_fed_once()
    assert '"overran"' in farm.read("farm/journal"), farm.folder
    farm.wait_for("calls", "flagged")
    farm.wait_for("farm/alarm.log", "was stopped\ncalling\nstill calling\n")


def handover(farm, leader, standby):
    leader.send_signal(signal.SIGUSR1)
    farm.wait_for("farm/heartbeat", f'"pid":{standby.pid},')
    farm.check_each_tank_is_fed_once()


def stop(farm, leader, standby):
    leader.terminate()
    assert leader.wait(25) == 0, farm.folder
    farm.check_each_tank_is_fed_once()


def trouble(farm, leader, standby):
    os.remove(f"{farm.folder}/dispense")
    farm.wait_for("calls", "trouble")
    farm.write("mended", dispenser)
    os.rename(f"{farm.folder}/mended", f"{farm.folder}/dispense")
    farm.check_each_tank_is_fed_once()


def unusable_log(farm, leader, standby):
    os.symlink("/dev/null", f"{farm.folder}/farm/dispenser.log")
    feeding(farm, leader, standby)


def play(open_output, scene):
    farm = Farm(f"{open_output.__name__}-{scene.__name__}-", open_output())
    try:
        leader = farm.start()
        farm.wait_for("farm/journal", "scheduled")
        standby = farm.start()
        farm.wait_for(f"farm/standbys/{standby.pid}", "pid")
        scene(farm, leader, standby)
    finally:
        for controller in farm.controllers:
            controller.kill()
            controller.wait()


outputs = [paused_terminal, full_pipe, full_socket]
scenes = [feeding, freeze, overrun, handover, stop, trouble, unusable_log]
rounds = [(output, scene) for output in outputs for scene in scenes]
with multiprocessing.get_context("fork").Pool(len(rounds)) as pool:
    pool.starmap(play, rounds, chunksize=1)
