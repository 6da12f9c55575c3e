#!/usr/bin/env python3
"""Times the built server on a busy line, where boxes share stations at different times of day.

PROGRAM is the server's path, and PORT is a free port. TRAINS sets how many trains there are, up to
200, with 100 boxes on each. It writes its files in the current folder, which should be empty.
"""
import os
import pathlib
import re
import time

from phones import exchange, launch, numbered, stop_text, timed, write_carriers

SHIPPED = (pathlib.Path(__file__).resolve().parent.parent / "palette.txt").read_text()
TRAINS = range(6 * 60, 6 * 60 + 3 * int(os.environ.get("TRAINS", 60)), 3)  # when each starts
OFFICE = "office@12:30-12:45"

server = None


def train(start):
    """Returns the stops at twelve stations, and at the same ones on the way home."""
    out = [(f"s{k}", start + 3 * k) for k in range(12)]
    home = [(f"s{11 - k}", start + 3 * k + 12 * 60) for k in range(12)]
    return [stop_text(place, at % 1440, (at + 2) % 1440) for place, at in out + home]


def restart(palette):
    """Returns what the server logged if it refused the palette, and None if it's serving."""
    global server
    if server:
        server.terminate()
        server.wait()
    pathlib.Path("palette").write_text(palette)
    began = time.monotonic()
    with open("log", "w") as log:
        server = launch(stderr=log)
    is_serving = server.stdout.readline().startswith(b"listening")
    took = time.monotonic() - began
    print(f"{'started' if is_serving else 'refused'} in {took:.2f} s", flush=True)
    assert took < 10, palette
    if not is_serving:
        assert server.wait() == 2
        return pathlib.Path("log").read_text()


def fill_line():
    """Returns each box's mark. Two boxes meet just if their names are the same up to the dash."""
    # The last train's boxes are first by name, so the server soon finds the marks that are taken.
    joins = [
        f"JOIN t{1440 - start:04}-{seat} {' '.join(train(start))}"
        for start in TRAINS
        for seat in range(100)
    ]
    joins += [f"JOIN office-{seat} {OFFICE}" for seat in range(108)]
    replies = timed("the line fills", numbered(joins))
    assert all(words[0] == "MARK" for words in replies)
    return {words[1]: words[2] for words in replies}


def named_pair(refusal):
    first, second = re.search(r"boxes (\S+) and (\S+) meet", refusal).groups()
    assert first != second and first.split("-")[0] == second.split("-")[0], refusal
    return first, second


def check_new_symbol(marks):
    assert restart(SHIPPED) is None
    shows = numbered(f"SHOW {box}" for box in marks)
    before = exchange(shows)
    for added in ["symbols kite", "symbols kite\nalike kite flag"]:
        assert restart(SHIPPED + added) is None
        assert exchange(shows) == before

    pair = named_pair(restart(SHIPPED + "alike circle cross"))
    assert {marks[box].split("-")[1] for box in pair} == {"circle", "cross"}


write_carriers()
try:
    assert restart(SHIPPED) is None
    marks = fill_line()
    check_new_symbol(marks)
finally:
    if server:
        server.kill()
