#!/usr/bin/env python3
"""Has one carrier flood a full station, and then many rush it, and times another's requests.

PROGRAM is the server's path, and PORT is a free port. RUSH sets how many carriers rush. It writes
its files in the current folder, which should be empty.
"""
import itertools
import os
import pathlib
import random
import socket
import subprocess
import threading
import time

PORT = int(os.environ["PORT"])
PALETTE = pathlib.Path(__file__).resolve().parent.parent / "palette.txt"
RUSH = int(os.environ.get("RUSH", 150))
CARRIERS = RUSH + 100

rng = random.Random(1890)
ids = itertools.count()
unused_carriers = iter(range(CARRIERS))


def token(carrier):
    return f"{carrier:032}"


class Phone:
    """The phone of a carrier who has sent nothing yet."""

    def __init__(self):
        self.token = token(next(unused_carriers))
        self.socket = socket.socket(socket.AF_INET, socket.SOCK_DGRAM)
        self.socket.connect(("127.0.0.1", PORT))
        self.socket.settimeout(30)

    def send(self, number, request):
        self.socket.send(f"{self.token} {number} {request}".encode())

    def ask(self, request, number=None):
        """Sends a request once, and returns its reply's words."""
        number = next(ids) if number is None else number
        self.send(number, request)
        return self.receive(number)

    def receive(self, number):
        answered, *words = self.socket.recv(4_096).decode().split()
        assert int(answered) == number
        return words


def through_dadar():
    arrives = rng.choice([0, 5, 10, 15])
    dadar = f"dadar@10:{arrives:02}-10:{arrives + 20}"
    return f"from{rng.randrange(12)}@09:30-09:45 {dadar} to{rng.randrange(4)}@11:00-11:15"


def report_painted(phone):
    for entry in phone.ask("DUE *")[3:]:
        box, _, mark, version = entry.split(":")
        assert phone.ask(f"PAINTED {box} {version}") == ["DONE", box, mark]


def fill_dadar():
    """Returns a route for which there's no mark."""
    phones = [Phone() for _ in range(8)]  # One carrier would be too fast.
    for box, phone in enumerate(itertools.cycle(phones)):
        number, route = next(ids), through_dadar()
        reply = phone.ask(f"JOIN b{box} {route}", number)
        if reply == ["ERR", "no_mark"]:
            return route
        if reply[0] == "PROPOSAL":
            reply = phone.ask("CONFIRM", number)
            report_painted(phone)
        assert reply[0] in ["MARK", "CONFIRMED"], reply


def expect_quickly(label, phone, request, kind):
    began = time.monotonic()
    reply = phone.ask(request)
    took = time.monotonic() - began
    print(f"{label}: {reply[0]} in {took:.2f} s", flush=True)
    assert reply[0] == kind and took < 1, (reply, took)


def check_another_carrier(label):
    phone = Phone()
    expect_quickly(label, phone, "SHOW b0", "BOX")
    expect_quickly(label, phone, f"JOIN quiet{next(ids)} thane@10:00-10:10", "MARK")


def check_burst_of_joins():
    phone = Phone()
    for box in range(120):
        phone.send(next(ids), f"JOIN extra{box} {through_dadar()}")
    check_another_carrier("120 JOINs at once")


def check_steady_flood(kind, full_route):
    """Keeps sending requests that each need a search, so that a new one is always waiting."""
    phone, box = Phone(), f"own{next(ids)}"
    version = phone.ask(f"JOIN {box} {box}@10:00-10:10")[3]
    if kind == "REJOIN":
        assert phone.ask(f"LEAVE {box} {version}") == ["LEFT", box]
    start = "JOIN extra" if kind == "JOIN" else f"{kind} {box} {version}"
    assert phone.ask(f"{start} {full_route}") == ["ERR", "no_mark"]
    is_over = threading.Event()

    def flood():
        while not is_over.wait(0.01):
            for _ in range(rng.randrange(100)):
                phone.send(next(ids), f"{start} {full_route}")

    sender = threading.Thread(target=flood)
    sender.start()
    try:
        for _ in range(3):
            time.sleep(0.2)
            check_another_carrier(f"a flood of {kind}s")
    finally:
        is_over.set()
        sender.join()


def check_rush():
    """Has many carriers each send one JOIN that needs a search, while another asks questions."""
    rush = [(Phone(), next(ids)) for _ in range(RUSH)]
    for phone, number in rush:
        phone.send(number, f"JOIN rush{number} {through_dadar()}")

    asker = Phone()
    for request, kind in [("CHECK b0", "CLEAR"), ("SHOW b0", "BOX"), ("DUE *", "LIDS")] * 8:
        expect_quickly("a rush", asker, request, kind)
        time.sleep(0.5)

    for phone, number in rush:
        reply = phone.receive(number)
        assert reply in [["ERR", "no_mark"], ["RETRY", "unavailable"]] or reply[0] == "PROPOSAL"


def check_never_busy():
    """Sends each request the moment that the last one's reply has come."""
    phone = Phone()
    for box in range(100):
        assert phone.ask(f"JOIN steady{box} place{box}@10:00-10:10")[0] == "MARK"


with open("carriers", "w") as file:
    file.writelines(f"carrier{carrier} 0 {token(carrier)}\n" for carrier in range(CARRIERS))

options = ["--listen", f"127.0.0.1:{PORT}", "--data", "data", "--carriers", "carriers"]
server = subprocess.Popen(
    [os.environ["PROGRAM"], *options, "--palette", PALETTE], stdout=subprocess.PIPE
)
try:
    assert server.stdout.readline().startswith(b"listening")
    full_route = fill_dadar()
    check_never_busy()
    check_burst_of_joins()
    for kind in ["JOIN", "MOVE", "REJOIN"]:
        check_steady_flood(kind, full_route)
    check_rush()
finally:
    server.kill()
