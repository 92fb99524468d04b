#!/usr/bin/env python3
# Whatever befalls a leader during a feeding, the dispenser has to get to stop its motor. It either
# finishes, or gets SIGTERM at its time limit. A simulated child wouldn't show every kind of kill.
import multiprocessing, os, resource, signal, subprocess, tempfile, time

program = os.environ["PROGRAM"]
os.environ["TZ"] = "UTC"

dispenser = """#!/bin/sh
trap 'echo stopped >> motor; exit 0' TERM
echo on >> motor
for _ in $(seq 600); do test -e released && break; sleep 0.1; done
echo finished >> motor
"""


def read(path):
    return open(path).read() if os.path.exists(path) else ""


def wait_for(path, words):
    deadline = time.monotonic() + 30
    while words not in read(path):
        assert time.monotonic() < deadline, f"{path} never said {words!r}, but {read(path)!r}"
        time.sleep(0.01)


def start(folder, log, time_limit):
    arguments = "run --folder farm --schedule tanks --dispense ./dispense --alarm true".split()
    command = [program, *arguments, "--time-limit", time_limit]
    return subprocess.Popen(command, cwd=folder, stderr=open(f"{folder}/{log}", "w"))


def runs_out_of_files(leader, folder):
    resource.prlimit(leader.pid, resource.RLIMIT_NOFILE, (3, 3))
    wait_for(f"{folder}/leader.log", "too many files are open")


def finds_the_journal_changed(leader, folder):
    with open(f"{folder}/farm/journal", "a") as journal:
        journal.write("rubbish")


def is_killed(leader, folder):
    leader.kill()


def is_stopped(leader, folder):
    leader.terminate()


def hands_over(leader, folder):
    leader.send_signal(signal.SIGUSR1)


def has_it_suspended(leader, folder):
    pid = read(f"{folder}/leader.log").split("the dispenser is pid ")[1].split()[0]
    os.killpg(int(pid), signal.SIGSTOP)


def play(mishap, overruns):
    folder = tempfile.mkdtemp(prefix=mishap.__name__, dir=".")
    with open(f"{folder}/dispense", "w") as script:
        script.write(dispenser)
    os.chmod(f"{folder}/dispense", 0o755)
    with open(f"{folder}/tanks", "w") as schedule:
        due = time.strftime("%T", time.gmtime(time.time() + 8))
        schedule.write(f"fry gap=1h ration=200 {due}=100\n")

    time_limit = "5s" if overruns else "1m"
    controllers = [start(folder, "leader.log", time_limit)]
    try:
        wait_for(f"{folder}/leader.log", "leading")
        controllers.append(start(folder, "standby.log", time_limit))
        wait_for(f"{folder}/leader.log", "the dispenser is pid")
        wait_for(f"{folder}/motor", "on")
        mishap(controllers[0], folder)
        time.sleep(0.5)
        if not overruns:
            open(f"{folder}/released", "w").close()
        wait_for(f"{folder}/farm/journal", '"ended"')
        motor = read(f"{folder}/motor").split()
        expected = ["on", "stopped" if overruns else "finished"]
        assert motor == expected, f"the leader {mishap.__name__}: {motor}"
        assert not (overruns and '"given"' in read(f"{folder}/farm/journal")), "it wasn't flagged"
    finally:
        for controller in controllers:
            controller.kill()
            controller.wait()


mishaps = [runs_out_of_files, finds_the_journal_changed, is_killed, is_stopped, hands_over]
rounds = [(mishap, overruns) for mishap in mishaps for overruns in (False, True)]
rounds.append((has_it_suspended, True))
with multiprocessing.get_context("fork").Pool(len(rounds)) as pool:
    pool.starmap(play, rounds, chunksize=1)
