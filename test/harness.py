# What the Python scripts share. Each round of a script has a directory of its own, with the
# schedule in tanks, the controllers' folder in farm, and any ./dispense and ./alarm that it needs.
import json, multiprocessing, os, subprocess, tempfile, time, zlib

program = os.environ["PROGRAM"]
top = os.getcwd()
controllers = []


def set_time_zone(zone):
    os.environ["TZ"] = zone
    time.tzset()


# Picks a zone in which it's that hour now. Near noon, the date can't change during a test.
def set_local_hour(hour):
    set_time_zone(f"FARM{time.gmtime().tm_hour - hour}")


def clock_in(seconds):
    return time.strftime("%T", time.localtime(time.time() + seconds))


def read(path):
    return open(path).read() if os.path.exists(path) else ""


def write(path, text):
    with open(path, "w") as file:
        file.write(text)


def write_script(path, text):
    write(path, text)
    os.chmod(path, 0o755)


def write_schedule(tanks, plan):
    write("tanks", "".join(f"{tank} {plan}\n" for tank in tanks))


# A line of the journal, or all of an order's file.
def seal(record):
    body = json.dumps(record, separators=(",", ":"))
    return f"{zlib.crc32(body.encode()):08x} {body}\n"


# A line of the journal from an earlier boot. `wall` is in UTC.
def entry(event, wall):
    at = {"wall": f"{wall}.000Z", "boot": "94bca9e7-0000-0000-0000-2c4b77f2317b", "uptime": 1000}
    return seal({"event": event, "at": at})


# The event for a schedule in which all the tanks and all the meals are alike. `gap` is in seconds.
def scheduled(tanks, clocks, grams, gap, ration):
    meals = [{"time": clock, "grams": grams} for clock in clocks]
    plans = [{"tank": tank, "gap": gap, "ration": ration, "meals": meals} for tank in tanks]
    return {"type": "scheduled", "plans": plans}


# Returns how long that took. `complain` says what's wrong if it takes too long.
def wait_until(condition, complain, seconds=30):
    began = time.monotonic()
    while not condition():
        assert time.monotonic() - began < seconds, f"in {os.getcwd()}: {complain()}"
        time.sleep(0.01)
    return time.monotonic() - began


def wait_for(path, words, seconds=30):
    complain = lambda: f"{path} never said {words!r}, but {read(path)[-2000:]!r}"
    return wait_until(lambda: words in read(path), complain, seconds)


def wait_for_suspension(process):
    wait_for(f"/proc/{process.pid}/status", "(stopped)")


# `output` is a log's name, or something that's open. The controller is killed when its round ends.
def start_controller(output, options="", dispense="./dispense", alarm="./alarm", folder="farm"):
    arguments = f"run --folder {folder} --schedule tanks --dispense {dispense} --alarm {alarm}"
    stream = open(output, "w") if isinstance(output, str) else output
    command = [program, *arguments.split(), *options.split()]
    controllers.append(subprocess.Popen(command, stdout=stream, stderr=stream))
    return controllers[-1]


def kill_controllers():
    while controllers:
        controller = controllers.pop()
        controller.kill()
        controller.wait()


def run_command(command, seconds=30):
    arguments = [program, *command.split(), "--folder", "farm"]
    return subprocess.run(arguments, capture_output=True, text=True, timeout=seconds)


# Plays a scene as one round.
def play(scene, *arguments):
    names = [part.__name__ for part in [scene, *arguments] if callable(part)]
    os.chdir(tempfile.mkdtemp(prefix="-".join([*names, ""]), dir=top))
    try:
        scene(*arguments)
    finally:
        kill_controllers()


# Each round is a scene and its arguments, and has a process of its own.
def play_together(rounds):
    with multiprocessing.get_context("fork").Pool(len(rounds)) as pool:
        pool.starmap(play, rounds, chunksize=1)
