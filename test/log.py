#!/usr/bin/env python3
# Whatever is at farm/dispenser.log, the tanks are fed as usual. A simulated dispenser wouldn't print.
import fcntl, multiprocessing, os, signal, socket, subprocess, tempfile, time

program = os.environ["PROGRAM"]
os.environ["TZ"] = "UTC"
log = "farm/dispenser.log"

dispenser = """#!/bin/sh
set -e
head -c 100000 /dev/zero
head -c 100000 /dev/zero >&2
echo "$1" >> fed
"""


def read(path):
    return open(path).read() if os.path.exists(path) else ""


def write(path, text):
    with open(path, "w") as file:
        file.write(text)
    os.chmod(path, 0o755)


def wait_for(path, words):
    deadline = time.monotonic() + 30
    while words not in read(path):
        assert time.monotonic() < deadline, f"{os.getcwd()}/{path} never said {words!r}"
        time.sleep(0.05)


def start(output):
    arguments = "run --folder farm --schedule tanks --dispense ./dispense --alarm ./alarm".split()
    return subprocess.Popen([program, *arguments], stderr=open(output, "w"))


# Each of these makes something at a path.
def nothing(path):
    pass


def ordinary_file(path):
    write(path, "earlier\n")


def backed_up_file(path):
    ordinary_file(path)
    os.link(path, "backup")


def locked_file(path):
    ordinary_file(path)
    fcntl.flock(os.open(path, os.O_RDONLY), fcntl.LOCK_EX)


# A file server takes a lease, and opening the file then waits for it to let go.
def leased_file(path):
    ordinary_file(path)
    signal.signal(signal.SIGIO, signal.SIG_IGN)
    fcntl.fcntl(os.open(path, os.O_RDONLY), fcntl.F_SETLEASE, fcntl.F_RDLCK)


def directory(path):
    os.mkdir(path)


def pipe_with_no_reader(path):
    os.mkfifo(path)


def pipe_that_is_never_read(path):
    os.mkfifo(path)
    os.open(path, os.O_RDONLY | os.O_NONBLOCK)


def listening_socket(path):
    listener = socket.socket(socket.AF_UNIX)
    listener.bind(path)
    listener.listen()
    listener.detach()


# Every arrangement, as what to make, where, and the kind of link that leads there from the log.
files = [nothing, ordinary_file, backed_up_file, locked_file]
others = [leased_file, directory, pipe_with_no_reader, pipe_that_is_never_read, listening_socket]
rounds = [(make, log, None) for make in files + others]
rounds += [(make, at, os.symlink) for make in files + others for at in ["farm/other", "outside"]]
rounds += [(nothing, at, os.symlink) for at in ["/dev/null", "/dev/full", log, "farm/orders"]]
rounds += [
    (nothing, at, link)
    for at in ["farm/journal", "farm/heartbeat"]
    for link in [os.symlink, os.link]
]


def play(make, at, link):
    os.chdir(tempfile.mkdtemp(prefix=make.__name__, dir=top))
    due = time.strftime("%T", time.gmtime(time.time() + 12))
    write("tanks", "".join(f"{tank} gap=2h ration=300 {due}=60\n" for tank in "ab"))
    write("dispense", dispenser)
    write("alarm", '#!/bin/sh\necho "$1" >> alarms\n')

    controllers = [start("leader.log")]
    try:
        wait_for("leader.log", "using a new schedule")
        controllers.append(start("standby.log"))
        make(at)
        if link:
            link(os.path.relpath(at, "farm") if link is os.symlink else at, log)
        is_kept = make in files and not link
        earlier = read(log) if is_kept else ""
        wait_for("farm/journal", '"type":"ended","tank":"b"')
        status = subprocess.run([program, "status", "--folder", "farm"], capture_output=True)
        said = f"{make.__name__} at {at}, by {link}: {read('leader.log')}"
        assert read("fed") == "a\nb\n" and read("alarms") == "", said
        assert status.returncode == 0 and status.stdout.count(b" given") == 2, status
        assert read("leader.log").count("output is discarded") == (0 if is_kept else 2), said
        assert not is_kept or read(log) == earlier + "\0" * 400_000, said
    finally:
        for controller in controllers:
            controller.kill()
            controller.wait()


top = os.getcwd()
with multiprocessing.get_context("fork").Pool(len(rounds)) as pool:
    pool.starmap(play, rounds, chunksize=1)
