"""What the scripts share: starting the built server, and sending it requests as phones do.

PROGRAM is the server's path, and PORT is a free port. A script writes its files in the current
folder, which should be empty.
"""
import collections
import itertools
import os
import pathlib
import socket
import subprocess
import time

PORT = int(os.environ["PORT"])
SHIPPED_PALETTE = (pathlib.Path(__file__).resolve().parent.parent / "palette.txt").read_text()
CARRIERS = 5_000
IN_FLIGHT = 32

ids = itertools.count()


def token(carrier):
    return f"{carrier:032}"


def launch(palette, carriers=CARRIERS, stderr=None):
    """Runs the server with this text as its palette, on any data that's already there."""
    pathlib.Path("palette").write_text(palette)
    with open("carriers", "w") as file:
        file.writelines(f"carrier{carrier} 0 {token(carrier)}\n" for carrier in range(carriers))
    options = f"--listen 127.0.0.1:{PORT} --data data --palette palette --carriers carriers"
    command = [os.environ["PROGRAM"], *options.split()]
    return subprocess.Popen(command, stdout=subprocess.PIPE, stderr=stderr)


def comes_up(server):
    """Waits until the server is listening or has exited, and returns whether it's listening."""
    return server.stdout.readline().startswith(b"listening")


def start(palette, carriers=CARRIERS):
    server = launch(palette, carriers)
    assert comes_up(server)
    return server


def connect(timeout):
    connection = socket.socket(socket.AF_INET, socket.SOCK_DGRAM)
    connection.connect(("127.0.0.1", PORT))
    connection.settimeout(timeout)
    return connection


def datagram(carrier, number, request):
    return f"{token(carrier)} {number:032} {request}".encode()


def read_reply(connection):
    """Returns the next reply's id, and its other words."""
    reply = connection.recv(65_536)
    assert len(reply) <= 1_232, "a reply may be fragmented"
    number, *words = reply.decode().split()
    return int(number), words


class Phone:
    """One carrier's phone, which sends each request just once."""

    def __init__(self, carrier):
        self.carrier = carrier
        self.socket = connect(timeout=30)

    def send(self, number, request):
        self.socket.send(datagram(self.carrier, number, request))

    def receive(self, number):
        answered, words = read_reply(self.socket)
        assert answered == number
        return words

    def ask(self, request, number=None):
        """Returns the reply's words."""
        number = next(ids) if number is None else number
        self.send(number, request)
        return self.receive(number)


shared_socket = connect(timeout=2)


def carrier_for(number):
    """`exchange` spreads its requests over the carriers, so that none of them is too fast."""
    return number % CARRIERS


def exchange(requests):
    """Sends each (id, request) until it's answered, as a phone does. Returns the replies' words."""
    unsent, waiting, replies, silences = collections.deque(requests), {}, {}, 0
    while unsent or waiting:
        while unsent and len(waiting) < IN_FLIGHT:
            number, request = unsent.popleft()
            waiting[number] = datagram(carrier_for(number), number, request)
            shared_socket.send(waiting[number])
        try:
            number, words = read_reply(shared_socket)
        except socket.timeout:
            silences += 1
            assert silences < 15, "the server has stopped answering"
            for again in waiting.values():
                shared_socket.send(again)
            continue
        silences = 0
        if words != ["RETRY", "busy"] and waiting.pop(number, None):
            replies[number] = words
    return [replies[number] for number, _ in requests]


def numbered(requests):
    return [(next(ids), request) for request in requests]


def timed(label, requests):
    began = time.monotonic()
    replies = exchange(requests)
    kinds = dict(collections.Counter(words[0] for words in replies))
    print(f"{label}: {time.monotonic() - began:.2f} s, {kinds}", flush=True)
    return replies


def stop_text(place, arrives, leaves):
    return f"{place}@{arrives // 60:02}:{arrives % 60:02}-{leaves // 60:02}:{leaves % 60:02}"
