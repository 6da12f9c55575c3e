"""Starts the built server for a script, and sends it requests from thousands of carriers."""
import collections
import itertools
import os
import socket
import subprocess
import time

PORT = int(os.environ["PORT"])
CARRIERS = 5_000
IN_FLIGHT = 32

phone = socket.socket(socket.AF_INET, socket.SOCK_DGRAM)
phone.connect(("127.0.0.1", PORT))
phone.settimeout(2)
ids = itertools.count()


def token(carrier):
    return f"{carrier % CARRIERS:032}"


def write_carriers():
    with open("carriers", "w") as file:
        file.writelines(f"carrier{carrier} 0 {token(carrier)}\n" for carrier in range(CARRIERS))


def launch(stderr=None):
    options = f"--listen 127.0.0.1:{PORT} --data data --palette palette --carriers carriers"
    command = [os.environ["PROGRAM"], *options.split()]
    return subprocess.Popen(command, stdout=subprocess.PIPE, stderr=stderr)


def start():
    server = launch()
    assert server.stdout.readline().startswith(b"listening")
    return server


def exchange(requests):
    """Sends each (id, request) until it's answered, as a phone does. Returns the replies' words."""
    unsent, waiting, replies, silences = collections.deque(requests), {}, {}, 0
    while unsent or waiting:
        while unsent and len(waiting) < IN_FLIGHT:
            number, request = unsent.popleft()
            waiting[number] = f"{token(number)} {number:032} {request}".encode()
            phone.send(waiting[number])
        try:
            datagram = phone.recv(65_536)
        except socket.timeout:
            silences += 1
            assert silences < 15, "the server has stopped answering"
            for again in waiting.values():
                phone.send(again)
            continue
        silences = 0
        assert len(datagram) <= 1_232, "a reply may be fragmented"
        number, *words = datagram.decode().split()
        if words != ["RETRY", "busy"] and waiting.pop(int(number), None):
            replies[int(number)] = words
    return [replies[number] for number, _ in requests]


def numbered(requests):
    return [(next(ids), request) for request in requests]


def timed(label, requests):
    began = time.monotonic()
    replies = exchange(requests)
    kinds = dict(collections.Counter(words[0] for words in replies))
    print(f"{label}: {time.monotonic() - began:.2f} s, {kinds}", flush=True)
    return replies


def stop_text(place, arrives, leaves):
    return f"{place}@{arrives // 60:02}:{arrives % 60:02}-{leaves // 60:02}:{leaves % 60:02}"
