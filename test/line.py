#!/usr/bin/env python3
"""Times the built server on a busy line, where boxes share stations at different times of day.

TRAINS sets how many trains there are, up to 200, with 100 boxes on each. phones.py has the other
settings.
"""
import itertools
import os
import pathlib
import random
import re
import time

from phones import (
    SHIPPED_PALETTE, Phone, carrier_for, comes_up, exchange, ids, launch, numbered, stop_text,
    timed,
)

TRAINS = range(6 * 60, 6 * 60 + 3 * int(os.environ.get("TRAINS", 60)), 3)  # when each starts
OFFICE = "office@12:30-12:45"

server = None


def train(start):
    """Returns the stops at twelve stations, and at the same ones on the way home."""
    out = [(f"s{k}", start + 3 * k) for k in range(12)]
    home = [(f"s{11 - k}", start + 3 * k + 12 * 60) for k in range(12)]
    return [stop_text(place, at % 1440, (at + 2) % 1440) for place, at in out + home]


def restart(palette, seconds=10):
    """Returns what the server logged if it refused the palette, and None if it's serving."""
    global server
    if server:
        server.terminate()
        server.wait()
    began = time.monotonic()
    with open("log", "w") as log:
        server = launch(palette, stderr=log)
    is_serving = comes_up(server)
    took = time.monotonic() - began
    print(f"{'started' if is_serving else 'refused'} in {took:.2f} s", flush=True)
    assert took < seconds, palette
    if not is_serving:
        assert server.wait() == 2
        return pathlib.Path("log").read_text()


def fill_line():
    """Returns each box's mark. Two boxes meet just if their names are the same up to the dash."""
    # The last train's boxes are first by name, so the server soon finds the marks that are taken.
    joins = [
        f"JOIN t{1440 - start:04}-{seat} {' '.join(train(start))}"
        for start in TRAINS
        for seat in range(100)
    ]
    joins += [f"JOIN office-{seat} {OFFICE}" for seat in range(108)]
    replies = timed("the line fills", numbered(joins))
    assert all(words[0] == "MARK" for words in replies)
    return {words[1]: words[2] for words in replies}


def named_pair(refusal):
    first, second = re.search(r"boxes (\S+) and (\S+) meet", refusal).groups()
    assert first != second and first.split("-")[0] == second.split("-")[0], refusal
    return first, second


def check_new_symbol(marks):
    assert restart(SHIPPED_PALETTE) is None
    shows = numbered(f"SHOW {box}" for box in marks)
    before = exchange(shows)
    for added in ["symbols kite", "symbols kite\nalike kite flag"]:
        assert restart(SHIPPED_PALETTE + added) is None
        assert exchange(shows) == before

    pair = named_pair(restart(SHIPPED_PALETTE + "alike circle cross"))
    assert {marks[box].split("-")[1] for box in pair} == {"circle", "cross"}


def through_office(start, position):
    stops = train(start)
    stops[position] = OFFICE
    return " ".join(stops)


def ask_beside_another(number, request):
    """Returns a request's reply, once another carrier's JOIN has been answered in good time."""
    first = Phone(carrier_for(number))
    first.send(number, request)
    time.sleep(0.05)

    other = next(ids)
    began = time.monotonic()
    [reply] = timed("another's JOIN", [(other, f"JOIN q{other} thane{other}@10:00-10:10")])
    assert reply[0] == "MARK" and time.monotonic() - began < 1, request
    return first.receive(number)


def check_full_office():
    reply = ask_beside_another(next(ids), f"JOIN late {through_office(6 * 60 - 3, 12)}")
    assert reply[0] == "PROPOSAL" and len(reply) == 4, reply


class Palette:
    """The shipped palette, to be edited."""

    def __init__(self):
        lines = [line.split() for line in SHIPPED_PALETTE.splitlines() if line]
        self.colors = [word for kind, *words in lines if kind == "colors" for word in words]
        self.symbols = [word for kind, *words in lines if kind == "symbols" for word in words]
        self.alike = [words for kind, *words in lines if kind == "alike"]

    def text(self):
        lines = [["colors", *self.colors], ["symbols", *self.symbols]]
        lines += [["alike", *words] for words in self.alike if len(words) > 1]
        return "\n".join(" ".join(line) for line in lines)

    def add_symbols(self, count):
        """There's room for 78."""
        names = ["".join(pair) for pair in itertools.product("abcdefghi", repeat=2)][:count]
        self.symbols += names
        return names

    def drop_symbol(self, symbol):
        self.symbols.remove(symbol)
        self.alike = [
            [word for word in words if symbol not in word.split("-")] for words in self.alike
        ]

    def confuses(self, a, b):
        def are_alike(x, y):
            return x == y or any(x in words and y in words for words in self.alike)

        return are_alike(a, b) or all(map(are_alike, a.split("-"), b.split("-")))

    def suits(self, crowd):
        listed = {f"{color}-{symbol}" for color in self.colors for symbol in self.symbols}
        pairs = itertools.combinations(crowd, 2)
        return crowd <= listed and not any(self.confuses(a, b) for a, b in pairs)


def draw_palette(rng):
    palette = Palette()
    added = palette.add_symbols(rng.choice([0, 1, 78]))
    if rng.randrange(2):
        palette.alike.append([rng.choice(palette.symbols[:8]), *added])
    if rng.randrange(2):
        palette.alike.append(rng.sample(palette.symbols[:16], 2))
    if rng.randrange(2):
        palette.alike.pop(rng.randrange(len(palette.alike)))
    if rng.randrange(2):
        palette.drop_symbol(rng.choice(["ring", "sun", "circle"]))
    if rng.randrange(2):
        rng.shuffle(palette.colors)
        rng.shuffle(palette.symbols)
    return palette


def check_most_look_alikes():
    """Starts with over a thousand marks that all look alike, and again once those are saved."""
    palette = Palette()
    palette.add_symbols(78)
    palette.alike = [palette.colors, palette.symbols]
    for _ in range(2):
        assert restart(palette.text(), seconds=5) is None


def check_any_change(rng):
    """Draws changes whose routes follow the line, and pass the full office at any point."""
    for kind in ["JOIN", "MOVE", "REJOIN"]:
        box = f"drawn{next(ids)}"
        [[_, _, _, version]] = exchange(numbered([f"JOIN {box} {box}@10:00-10:10"]))
        if kind == "REJOIN":
            exchange(numbered([f"LEAVE {box} {version}"]))
        command = f"JOIN new{box}" if kind == "JOIN" else f"{kind} {box} {version}"
        start = rng.choice([TRAINS.start - 3, TRAINS.stop, rng.choice(TRAINS)])
        route = through_office(start, rng.randrange(24))
        reply = ask_beside_another(next(ids), f"{command} {route}")
        assert reply[0] == "PROPOSAL" or reply == ["ERR", "no_mark"], reply


def check_changes():
    """Tries the shipped palette, and one in which the circles have all the look-alikes that fit."""
    rng, crowded = random.Random(1890), Palette()
    crowded.alike.append(["circle", *crowded.add_symbols(78)])
    for palette in [SHIPPED_PALETTE, crowded.text()]:
        assert restart(palette) is None
        for _ in range(2):
            check_any_change(rng)

    number = next(ids)
    assert exchange([(number, f"JOIN last {through_office(TRAINS.stop, 23)}")])[0][0] == "PROPOSAL"
    assert ask_beside_another(number, "CONFIRM")[0] == "CONFIRMED"


def check_any_palette(marks):
    # Each train has the same marks, and they're all at the office too.
    crowd = set(marks.values())
    assert len(crowd) == 108

    rng, outcomes = random.Random(1890), set()
    for _ in range(12):
        palette = draw_palette(rng)
        refusal = restart(palette.text())
        assert (refusal is None) == palette.suits(crowd), (refusal, palette.text())
        if refusal and "meet" in refusal:
            assert palette.confuses(*(marks[box] for box in named_pair(refusal))), refusal
        outcomes.add(refusal and "meet" in refusal)
    assert outcomes == {None, False, True}, "the palettes have to reach every outcome"


try:
    check_most_look_alikes()
    assert restart(SHIPPED_PALETTE) is None
    marks = fill_line()
    check_full_office()
    check_any_palette(marks)
    check_new_symbol(marks)
    check_changes()
finally:
    if server:
        server.kill()
