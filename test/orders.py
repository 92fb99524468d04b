#!/usr/bin/env python3
# Gives orders to a farm of real processes, whose leader is suspended just before it records a
# feeding, and times an early meal. Then it does so again beside 20,000 earlier orders.
import datetime, os, signal, time
from concurrent.futures import ThreadPoolExecutor
from harness import (
    clock_in, kill_controllers, play, read, run_command, seal, set_local_hour, start_controller,
    wait_for_suspension, wait_until, write, write_schedule,
)

set_local_hour(12)


def local(**offset):
    return (datetime.datetime.now() + datetime.timedelta(**offset)).isoformat(timespec="seconds")


# Returns all that the command printed.
def order(command):
    result = run_command(command)
    assert result.returncode == 0, result
    return result.stdout + result.stderr


def status():
    return " ".join(run_command("status").stdout.split())


def add_earlier_orders(count):
    boot = read("/proc/sys/kernel/random/boot_id").strip()
    os.makedirs("farm/orders")
    for number in range(count):
        wall = local(days=-3, hours=-number) + ".000Z"
        action = {"type": "fed", "grams": 1, "time": wall, "day": wall[:10], "replaces": None}
        at = {"wall": wall, "boot": boot, "uptime": -10**9}
        earlier = {"id": str(number), "tank": "c", "action": action, "at": at}
        write(f"farm/orders/{number}.order", seal(earlier))


def overtake_a_chosen_meal(count):
    write_schedule("abc", f"gap=1h ration=300 {clock_in(8)}=100")
    leader = start_controller("log", "--freeze-at before-start", dispense="echo", alarm="echo")
    wait_for_suspension(leader)
    began = time.monotonic()
    commands = [f"fast --tank a --until {local(hours=1)}"] + ["fed --tank b --grams 10"] * 12
    with ThreadPoolExecutor(len(commands)) as together:
        assert not any(["under way" in output for output in together.map(order, commands)])
    print(f"beside {count} orders, 13 commands took {time.monotonic() - began:.2f} s")

    # It suspends itself again before each meal.
    wait_until(lambda: leader.send_signal(signal.SIGCONT) or " given" in status(), status)
    view = status()
    for expected in ["a 0 of 300 g never", "dropped (fasting) b 120 of 300 g", "by hand c 100"]:
        assert expected in view, view
    assert read("farm/dispenser.log") == "c 100\n"
    assert read("farm/journal").count('"withdrawn"') == 1
    assert not os.path.exists("farm/alarm.log")

    order("resume --tank a")
    assert "Fasts" not in status()


def serve_early(count):
    write_schedule("d", f"gap=1h ration=300 {clock_in(3 * 3600)}=70")
    start_controller("log", dispense="echo", alarm="echo")
    wait_until(lambda: "d 0 of 300 g" in status(), status)
    assert "70 g" in order("serve --tank d")
    delay = wait_until(lambda: read("farm/dispenser.log") == "c 100\nd 70\n", status)
    print(f"beside {count} orders, an early meal started in {delay:.2f} s")
    assert delay < 2


def give_orders(count):
    if count:
        add_earlier_orders(count)
    overtake_a_chosen_meal(count)
    kill_controllers()
    serve_early(count)


for count in [0, 20_000]:
    play(give_orders, count)
