#!/usr/bin/env python3
# Gives orders to a farm of real processes, whose leader is suspended just before it records a
# feeding, and times an early meal. Then it does so again beside 20,000 earlier orders.
import datetime, json, os, signal, subprocess, time, zlib

program = os.environ["PROGRAM"]

# In this zone it's about noon, so the date can't change during the test.
os.environ["TZ"] = f"XXX{time.gmtime().tm_hour - 12}"
time.tzset()


def local(**offset):
    return (datetime.datetime.now() + datetime.timedelta(**offset)).isoformat(timespec="seconds")


def start(command):
    arguments = [program, *command.split(), "--folder", farm]
    return subprocess.Popen(arguments, stdout=subprocess.PIPE, stderr=subprocess.STDOUT, text=True)


def finish(process):
    output, _ = process.communicate(timeout=30)
    assert process.returncode == 0, output
    return output


def status():
    return " ".join(start("status").communicate(timeout=30)[0].split())


def wait_until(condition):
    began = time.monotonic()
    while not condition():
        assert time.monotonic() - began < 30, status()
        time.sleep(0.05)


def is_suspended(process):
    return open(f"/proc/{process.pid}/stat").read().rsplit(")")[-1].split()[0] == "T"


def add_earlier_orders(count):
    os.makedirs(f"{farm}/orders")
    for number in range(count):
        wall = local(days=-3, hours=-number) + ".000Z"
        action = {"type": "fed", "grams": 1, "time": wall, "day": wall[:10], "replaces": None}
        order = {"id": str(number), "tank": "c", "action": action}
        body = json.dumps({**order, "at": {"wall": wall, "boot": boot, "uptime": -10**9}}).encode()
        with open(f"{farm}/orders/{number}.order", "wb") as file:
            file.write(b"%08x %s\n" % (zlib.crc32(body), body))


boot = open("/proc/sys/kernel/random/boot_id").read().strip()
for count in [0, 20_000]:
    farm = f"farm-{count}"
    if count:
        add_earlier_orders(count)
    with open("tanks", "w") as schedule:
        meal = local(seconds=8)[11:]
        schedule.writelines(f"{tank} gap=1h ration=300 {meal}=100\n" for tank in "abc")

    leader = start("run --schedule tanks --dispense echo --alarm echo --freeze-at before-start")
    try:
        wait_until(lambda: is_suspended(leader))
        began = time.monotonic()
        commands = [start(f"fast --tank a --until {local(hours=1)}")]
        commands += [start("fed --tank b --grams 10") for _ in range(12)]
        assert not any("under way" in finish(command) for command in commands)
        print(f"beside {count} orders, 13 commands took {time.monotonic() - began:.2f} s")

        wait_until(lambda: leader.send_signal(signal.SIGCONT) or " given" in status())
        view = status()
        for expected in ["a 0 of 300 g never", "dropped (fasting) b 120 of 300 g", "by hand c 100"]:
            assert expected in view, view
        assert open(f"{farm}/dispenser.log").read() == "c 100\n"
        assert open(f"{farm}/journal").read().count('"withdrawn"') == 1
        assert not os.path.exists(f"{farm}/alarm.log")

        finish(start("resume --tank a"))
        assert "Fasts" not in status()
    finally:
        leader.kill()
        leader.wait()

    with open("tanks", "w") as schedule:
        schedule.write(f"d gap=1h ration=300 {local(hours=3)[11:]}=70\n")

    leader = start("run --schedule tanks --dispense echo --alarm echo")
    try:
        wait_until(lambda: "d 0 of 300 g" in status())
        assert "70 g" in finish(start("serve --tank d"))
        began = time.monotonic()
        wait_until(lambda: open(f"{farm}/dispenser.log").read() == "c 100\nd 70\n")
        delay = time.monotonic() - began
        print(f"beside {count} orders, an early meal started in {delay:.2f} s")
        assert delay < 2
    finally:
        leader.kill()
        leader.wait()
