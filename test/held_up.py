#!/usr/bin/env python3
# Suspends a real leader on either side of its dispenser's start. A simulated machine has no real
# lock to leave behind, and its /proc doesn't say when a dispenser started.
import multiprocessing, os, shutil, signal, subprocess, tempfile, time

program = os.environ["PROGRAM"]

# In this zone it's about noon, so the date can't change during the test.
os.environ["TZ"] = f"XXX{time.gmtime().tm_hour - 12}"
time.tzset()


def read(path):
    return open(path).read() if os.path.exists(path) else ""


def write(path, text):
    with open(path, "w") as file:
        file.write(text)
    os.chmod(path, 0o755)


def wait_for(path, words):
    deadline = time.monotonic() + 30
    while words not in read(path):
        assert time.monotonic() < deadline, f"{os.getcwd()}/{path} never said {words!r}"
        time.sleep(0.01)


def check_status(exit_code, *words):
    view = subprocess.run([program, "status", "--folder", "farm"], capture_output=True, text=True)
    assert view.returncode == exit_code and all(word in view.stdout for word in words), view


def start(log, options):
    arguments = "run --folder farm --schedule tanks --dispense ./dispense --alarm ./alarm"
    command = [program, *arguments.split(), "--freeze-after", "1m", *options.split()]
    controllers.append(subprocess.Popen(command, stderr=open(log, "w")))
    return controllers[-1]


def start_farm(tanks, seconds, time_limit, point):
    due = time.strftime("%T", time.localtime(time.time() + 8))
    write("tanks", "".join(f"{tank} gap=2h ration=300 {due}=60\n" for tank in tanks))
    write("dispense", f'#!/bin/sh\necho "$1" >> fed\nsleep {seconds}\n')
    write("alarm", '#!/bin/sh\necho "$1" >> alarms\n')
    leader = start("leader.log", f"--time-limit {time_limit} --freeze-at {point}")
    wait_for("leader.log", "using a new schedule")
    standby = start("standby.log", f"--time-limit {time_limit}")
    wait_for("standby.log", "standing by")
    return leader, standby


def wait_for_freeze(leader):
    wait_for(f"/proc/{leader.pid}/status", "(stopped)")


def replace_the_folder(point, is_copied_first):
    leader, standby = start_farm("ab", 3, "6s", point)
    if is_copied_first:
        shutil.copytree("farm", "copy")
    wait_for_freeze(leader)
    if not is_copied_first:
        shutil.copytree("farm", "copy")
    os.rename("farm", "old")
    os.rename("copy", "farm")

    wait_for("fed", "b")
    leader.send_signal(signal.SIGCONT)
    wait_for("alarms", "trouble")
    wait_for("farm/journal", '"type":"ended","tank":"b"')
    is_in_doubt = point == "after-start" and not is_copied_first
    assert read("fed") == ("b\n" if is_in_doubt else "a\nb\n"), os.getcwd()
    assert "ALARM" in read("leader.log")
    roles = [f"Leader:  pid {standby.pid}\n", f"Standby: pid {leader.pid}\n"]
    check_status(int(is_in_doubt), *roles, "in doubt" if is_in_doubt else "given")


def sleep_through_the_limit(point, seconds):
    leader, _ = start_farm("a", seconds, "4s", point)
    wait_for_freeze(leader)
    time.sleep(9)
    leader.send_signal(signal.SIGCONT)
    wait_for("farm/journal", '"ended"')
    if point in ["after-spawn", "dispensing"]:
        wait_for("alarms", "flagged")
        check_status(1, "60 of 300 g", "in doubt", "may have overrun")
    else:
        check_status(0, "60 of 300 g", "given")


def play(scene, *arguments):
    os.chdir(tempfile.mkdtemp(prefix=scene.__name__, dir=top))
    try:
        scene(*arguments)
    finally:
        for controller in controllers:
            controller.kill()
            controller.wait()


top, controllers = os.getcwd(), []
early, late = ["before-start", "after-start"], ["after-spawn", "dispensing"]
rounds = [(replace_the_folder, point, is_first) for point in early for is_first in [True, False]]
rounds += [(sleep_through_the_limit, point, 1) for point in early + late + ["before-end"]]
rounds += [(sleep_through_the_limit, point, 8) for point in late]
with multiprocessing.get_context("fork").Pool(len(rounds)) as pool:
    pool.starmap(play, rounds, chunksize=1)
