#!/usr/bin/env python3
"""Runs the built server on real sockets, with the largest requests and a city's worth of boxes.

BOXES sets the size of the city. phones.py has the other settings.
"""
import collections
import itertools
import os
import random
import time

from phones import exchange, numbered, shared_socket, start, stop_text, timed

BOXES = int(os.environ.get("BOXES", 10_000))

# The largest palette, with the longest names. Its first two colors look alike.
WORDS = ["".join(pair) for pair in itertools.product("abcdefgh", repeat=2)]
COLORS = [word + "c" * 13 for word in WORDS[:16]]
SYMBOLS = [word + "s" * 13 for word in WORDS]
PALETTE = f"colors {' '.join(COLORS)}\nsymbols {' '.join(SYMBOLS)}\nalike {COLORS[0]} {COLORS[1]}"
DISTINCT_MARKS = 15 * 64
HUB = "h" * 32


def check_longest_routes():
    """Fills 24 places, so that the next box's search has to run until it gives up."""
    route = " ".join(stop_text(f"{place:032}", 0, 720) for place in range(24))
    joins = numbered(f"JOIN {box:032} {route}" for box in range(DISTINCT_MARKS))
    assert len({words[2] for words in timed("longest routes", joins)}) == DISTINCT_MARKS
    assert timed("no room", numbered([f"JOIN extra {route}"])) == [["ERR", "no_mark"]]
    [shown] = exchange(numbered([f"SHOW {0:032}"]))
    assert " ".join(shown[4:]) == route


def check_proposal():
    """Uses half of the marks at each of two places, and then sends a box through both."""
    half = DISTINCT_MARKS // 2
    exchange(numbered(f"JOIN w{box} west@10:00-10:10" for box in range(half)))
    exchange(numbered(f"JOIN s{box} east@10:00-10:10" for box in range(half)))
    exchange(numbered(f"JOIN e{box} east@10:10-10:20" for box in range(half)))
    [(number, _)] = join = numbered(["JOIN both west@10:00-10:10 east@10:20-10:30"])
    [proposal] = timed("a proposal", join)
    assert proposal[0] == "PROPOSAL" and len(proposal) == 4, proposal
    [confirmed] = exchange([(number, "CONFIRM")])
    assert confirmed[0] == "CONFIRMED" and confirmed[4:] == proposal[3:], confirmed

    box, _, mark = confirmed[4].split(":")
    [[_, _, _, version, *_]] = exchange(numbered([f"SHOW {box}"]))
    assert exchange(numbered([f"PAINTED {box} {version}"])) == [["DONE", box, mark]]


def check_rejoin():
    """Brings back a box from check_longest_routes, by the longest request that there is."""
    [[_, box, mark, version, *stops]] = exchange(numbered([f"SHOW {0:032}"]))
    route = " ".join(stops)
    assert exchange(numbered([f"LEAVE {box} {version}"])) == [["LEFT", box]]
    assert exchange(numbered([f"JOIN {box} {route}"])) == [["ERR", "has_left"]]
    [rejoined] = exchange(numbered([f"REJOIN {box} {version} {route}"]))
    assert rejoined[:3] == ["MARK", box, mark] and int(rejoined[3]) > int(version), rejoined


def make_due(boxes, stops):
    """Moves each new box to a stop where its mark is taken. Returns the entries that DUE lists."""
    joined = exchange(numbered(f"JOIN {box} {box}@06:00-06:00" for box in boxes))
    moves = numbered(f"MOVE {words[1]} {words[3]} {stop}" for words, stop in zip(joined, stops))
    assert all(words[0] == "PROPOSAL" and len(words) == 4 for words in exchange(moves))
    confirmed = exchange([(number, "CONFIRM") for number, _ in moves])
    assert all(words[0] == "CONFIRMED" for words in confirmed)
    return [f"{words[4]}:{words[3]}" for words in confirmed]


def make_due_at_hub():
    """Crowds a hub with lids that all hold the first mark. Returns their entries, by name."""
    minutes = range(min(BOXES // 100, 24 * 60))
    stops = [stop_text(HUB, minute, minute) for minute in minutes]
    exchange(numbered(f"JOIN first{minute} {stops[minute]}" for minute in minutes))
    due = []
    while len(due) < BOXES // 10:
        due += make_due([f"d{len(due) + minute:031}" for minute in minutes], stops)
    return due


def make_due_elsewhere():
    """Makes one lid due that doesn't stop at the hub, and is last by name. Returns its entry."""
    stop = "depot@10:00-10:10"
    exchange(numbered([f"JOIN first-at-depot {stop}"]))
    return make_due(["elsewhere"], [stop])[0]


def quickly(request):
    began = time.monotonic()
    [reply] = timed(request.split()[0], numbered([request]))
    assert time.monotonic() - began < 1, request
    return reply


def check_due_lids(due, elsewhere):
    names = [entry.split(":")[0] for entry in due]
    assert quickly(f"DUE {HUB}") == ["LIDS", HUB, str(len(due)), *due[:10]]
    assert quickly(f"DUE {HUB} {names[-11]}") == ["LIDS", HUB, str(len(due)), *due[-10:]]
    assert quickly("DUE * d")[2:] == [str(len(due) + 1), *due[:10]]
    assert quickly(f"DUE * {names[-1]}")[3:] == [elsewhere]
    assert quickly("CHECK first0") == ["WAIT", "first0", names[0]]
    assert quickly(f"CHECK {names[-1]}")[:2] == ["WAIT", names[-1]]
    assert quickly("CHECK b0") == ["CLEAR", "b0"]

    box, _, mark, version = due[0].split(":")
    assert quickly(f"PAINTED {box} {version}") == ["DONE", box, mark]
    assert quickly(f"DUE {HUB}") == ["LIDS", HUB, str(len(due) - 1), *due[1:11]]


def city_routes():
    """Each box has three stops on its way to work, and the same three on its way home."""
    rng = random.Random(1890)
    for _ in range(BOXES):
        places = [f"{kind}{rng.randrange(BOXES // share)}" for kind, share in
                  [("street", 40), ("station", 1_000), ("office", 100)]]
        starts = [hour * 60 + rng.randrange(40) for hour in [9, 10, 11, 14, 15, 16]]
        yield [(place, at, at + 15) for place, at in zip(places + places[::-1], starts)]


def check_returns(shown):
    """Brings back the boxes that have left, last first, so that simpler marks are still free."""
    away = shown[::-1]
    rejoins = numbered(" ".join(["REJOIN", words[1], *words[3:]]) for words in away)
    replies = timed("the city comes back", rejoins)
    assert [words[:3] for words in replies] == [["MARK", *words[1:3]] for words in away]


def check_readable(routes, marks):
    stays = collections.defaultdict(list)
    for route, mark in zip(routes, marks):
        for place, arrives, leaves in route:
            stays[place, mark.replace(COLORS[1], COLORS[0])].append((arrives, leaves))
    for where, times in stays.items():
        times.sort()
        assert all(a[1] < b[0] for a, b in zip(times, times[1:])), where


server = start(PALETTE)
try:
    shared_socket.send(b"x" * 65_000)
    check_longest_routes()
    check_proposal()
    check_rejoin()

    routes = list(city_routes())
    joins = numbered(
        f"JOIN b{box} {' '.join(stop_text(*stop) for stop in route)}"
        for box, route in enumerate(routes)
    )
    answers = timed("the city joins", joins)
    assert all(words[0] == "MARK" for words in answers)
    check_readable(routes, [words[2] for words in answers])
    due, elsewhere = make_due_at_hub(), make_due_elsewhere()

    server.kill()
    server.wait()
    server = start(PALETTE)
    assert timed("repeats after a kill", joins) == answers
    shown = timed("shows", numbered(f"SHOW b{box}" for box in range(BOXES)))
    assert [words[1:4] for words in shown] == [words[1:] for words in answers]
    check_due_lids(due, elsewhere)

    left = timed("the city leaves", numbered(f"LEAVE {words[1]} {words[3]}" for words in shown))
    assert all(words[0] == "LEFT" for words in left)
    server.kill()
    server.wait()
    server = start(PALETTE)
    check_returns(shown)

    server.terminate()
    assert server.wait(30) == 0
finally:
    server.kill()
