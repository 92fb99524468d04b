#!/usr/bin/env python3
# Whatever is at farm/dispenser.log, the tanks are fed as usual. A simulated dispenser wouldn't print.
import multiprocessing, os, subprocess, tempfile, time

program = os.environ["PROGRAM"]
os.environ["TZ"] = "UTC"
log = "farm/dispenser.log"

dispenser = """#!/bin/sh
set -e
head -c 100000 /dev/zero
head -c 100000 /dev/zero >&2
echo "$1" >> fed
"""


def read(path):
    return open(path).read() if os.path.exists(path) else ""


def write(path, text):
    with open(path, "w") as file:
        file.write(text)
    os.chmod(path, 0o755)


def wait_for(path, words):
    deadline = time.monotonic() + 25
    while words not in read(path):
        assert time.monotonic() < deadline, f"{os.getcwd()}/{path} never said {words!r}"
        time.sleep(0.05)


def start(output):
    arguments = "run --folder farm --schedule tanks --dispense ./dispense --alarm ./alarm".split()
    return subprocess.Popen([program, *arguments], stderr=open(output, "w"))


def ordinary_file():
    write(log, "earlier\n")


def link_to_dev_null():
    os.symlink("/dev/null", log)


def link_out_of_the_folder():
    write("outside", "")
    os.symlink("../outside", log)


def directory():
    os.mkdir(log)


def pipe_with_no_reader():
    os.mkfifo(log)


def pipe_that_is_never_read():
    os.mkfifo(log)
    os.open(log, os.O_RDONLY | os.O_NONBLOCK)


def play(make_log, is_kept):
    os.chdir(tempfile.mkdtemp(prefix=make_log.__name__, dir=top))
    due = time.strftime("%T", time.gmtime(time.time() + 8))
    write("tanks", "".join(f"{tank} gap=2h ration=300 {due}=60\n" for tank in "ab"))
    write("dispense", dispenser)
    write("alarm", '#!/bin/sh\necho "$1" >> alarms\n')

    controllers = [start("leader.log")]
    try:
        wait_for("leader.log", "using a new schedule")
        controllers.append(start("standby.log"))
        make_log()
        earlier = read(log) if is_kept else ""
        wait_for("farm/journal", '"type":"ended","tank":"b"')
        status = subprocess.run([program, "status", "--folder", "farm"], capture_output=True)
        said = f"{make_log.__name__}: {read('leader.log')}"
        assert read("fed") == "a\nb\n" and read("alarms") == "", said
        assert status.returncode == 0 and status.stdout.count(b" given") == 2, status
        assert read("leader.log").count("output is discarded") == (0 if is_kept else 2), said
        assert not is_kept or read(log) == earlier + "\0" * 400_000, said
    finally:
        for controller in controllers:
            controller.kill()
            controller.wait()


top = os.getcwd()
kept = [ordinary_file]
discarded = [link_to_dev_null, link_out_of_the_folder, directory]
discarded += [pipe_with_no_reader, pipe_that_is_never_read]
rounds = [(make_log, make_log in kept) for make_log in kept + discarded]
with multiprocessing.get_context("fork").Pool(len(rounds)) as pool:
    pool.starmap(play, rounds, chunksize=1)
