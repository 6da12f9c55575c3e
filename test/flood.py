#!/usr/bin/env python3
"""Has one carrier flood a full station, and then many rush it, and times another's requests.

RUSH sets how many carriers rush. phones.py has the other settings.
"""
import itertools
import os
import random
import threading
import time

from phones import SHIPPED_PALETTE, Phone, ids, start

RUSH = int(os.environ.get("RUSH", 150))
CARRIERS = RUSH + 100

rng = random.Random(1890)
unused_carriers = iter(range(CARRIERS))


def new_phone():
    """Returns the phone of a carrier who has sent nothing yet."""
    return Phone(next(unused_carriers))


def through_dadar():
    arrives = rng.choice([0, 5, 10, 15])
    dadar = f"dadar@10:{arrives:02}-10:{arrives + 20}"
    return f"from{rng.randrange(12)}@09:30-09:45 {dadar} to{rng.randrange(4)}@11:00-11:15"


def report_painted(phone):
    for entry in phone.ask("DUE *")[3:]:
        box, _, mark, version = entry.split(":")
        assert phone.ask(f"PAINTED {box} {version}") == ["DONE", box, mark]


def fill_dadar():
    """Returns a route for which there's no mark."""
    phones = [new_phone() for _ in range(8)]  # One carrier would be too fast.
    for box, phone in enumerate(itertools.cycle(phones)):
        number, route = next(ids), through_dadar()
        reply = phone.ask(f"JOIN b{box} {route}", number)
        if reply == ["ERR", "no_mark"]:
            return route
        if reply[0] == "PROPOSAL":
            reply = phone.ask("CONFIRM", number)
            report_painted(phone)
        assert reply[0] in ["MARK", "CONFIRMED"], reply


def expect_quickly(label, phone, request, kind):
    began = time.monotonic()
    reply = phone.ask(request)
    took = time.monotonic() - began
    print(f"{label}: {reply[0]} in {took:.2f} s", flush=True)
    assert reply[0] == kind and took < 1, (reply, took)


def check_another_carrier(label):
    phone = new_phone()
    expect_quickly(label, phone, "SHOW b0", "BOX")
    expect_quickly(label, phone, f"JOIN quiet{next(ids)} thane@10:00-10:10", "MARK")


def check_burst_of_joins():
    phone = new_phone()
    for box in range(120):
        phone.send(next(ids), f"JOIN extra{box} {through_dadar()}")
    check_another_carrier("120 JOINs at once")


def check_steady_flood(kind, full_route):
    """Keeps sending requests that each need a search, so that a new one is always waiting."""
    phone, box = new_phone(), f"own{next(ids)}"
    version = phone.ask(f"JOIN {box} {box}@10:00-10:10")[3]
    if kind == "REJOIN":
        assert phone.ask(f"LEAVE {box} {version}") == ["LEFT", box]
    command = "JOIN extra" if kind == "JOIN" else f"{kind} {box} {version}"
    assert phone.ask(f"{command} {full_route}") == ["ERR", "no_mark"]
    is_over = threading.Event()

    def flood():
        while not is_over.wait(0.01):
            for _ in range(rng.randrange(100)):
                phone.send(next(ids), f"{command} {full_route}")

    sender = threading.Thread(target=flood)
    sender.start()
    try:
        for _ in range(3):
            time.sleep(0.2)
            check_another_carrier(f"a flood of {kind}s")
    finally:
        is_over.set()
        sender.join()


def check_rush():
    """Has many carriers each send one JOIN that needs a search, while another asks questions."""
    rush = [(new_phone(), next(ids)) for _ in range(RUSH)]
    for phone, number in rush:
        phone.send(number, f"JOIN rush{number} {through_dadar()}")

    asker = new_phone()
    for request, kind in [("CHECK b0", "CLEAR"), ("SHOW b0", "BOX"), ("DUE *", "LIDS")] * 8:
        expect_quickly("a rush", asker, request, kind)
        time.sleep(0.5)

    for phone, number in rush:
        reply = phone.receive(number)
        assert reply in [["ERR", "no_mark"], ["RETRY", "unavailable"]] or reply[0] == "PROPOSAL"


def check_never_busy():
    """Sends each request the moment that the last one's reply has come."""
    phone = new_phone()
    for box in range(100):
        assert phone.ask(f"JOIN steady{box} place{box}@10:00-10:10")[0] == "MARK"


server = start(SHIPPED_PALETTE, CARRIERS)
try:
    full_route = fill_dadar()
    check_never_busy()
    check_burst_of_joins()
    for kind in ["JOIN", "MOVE", "REJOIN"]:
        check_steady_flood(kind, full_route)
    check_rush()
finally:
    server.kill()
