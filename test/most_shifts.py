#!/usr/bin/env python3
"""Runs the built server with the most requests that it allows, in the shifts that take longest."""
import random
import sys

sys.dont_write_bytecode = True
from largest import SIDE, YEAR, call, create_quilt, join, start, stop_and_report


def first_days(curator, quilt):
    live = call("list requests", curator, "GET", f"{quilt}/requests")["requests"]
    return {request["id"]: request["turn"]["first_day"] for request in live if "turn" in request}


def ragged_chains(curator, artists):
    """Free days have gaps, so some turns of each chain can stay, and it takes many plans."""
    rng = random.Random(1)
    quilt = create_quilt(curator, artists, starts=[{"x": 32, "y": 32}], turn_days=1)
    everywhere = {"x": 0, "y": 0, "columns": SIDE, "rows": SIDE}
    made = []
    for artist in list(artists.values()) * 20:
        free_days = [day for day in YEAR if not made or rng.random() > 0.1]
        wanted = {"region": everywhere, "free_days": free_days}
        made.append(call("ask", artist, "POST", f"{quilt}/requests", wanted)["id"])

    changes = [("PUT", f"{made[0]}/last-day", {"last_day": YEAR[day]}) for day in [1, 2, 4]]
    changes += [("DELETE", id, None) for id in made[1:8] + made[:1]]
    given = first_days(curator, quilt)
    for method, path, body in changes:
        call(f"{method}, ragged chains", curator, method, f"{quilt}/requests/{path}", body)
        later = first_days(curator, quilt)
        assert later and all(day >= given.get(id, day) for id, day in later.items())
        given.update(later)


def crowd_at_a_gate(curator, artists):
    """Hundreds wait for a tile that would enclose a shifted turn, and only the last is in time."""
    top, center = {"x": 32, "y": 31}, {"x": 32, "y": 32}
    sides = [{"x": 31, "y": 32}, {"x": 33, "y": 32}, {"x": 32, "y": 33}]
    quilt = create_quilt(curator, artists, starts=[top] + sides, turn_days=1)
    ana, bia, caio, *crowd = artists.values()

    def ask(artist, tile, free_days):
        wanted = {"tile": tile, "free_days": free_days}
        return call("ask", artist, "POST", f"{quilt}/requests", wanted)["id"]

    first, second = ask(ana, top, YEAR[4:5]), ask(bia, center, YEAR[5:7])
    for side in sides:
        ask(caio, side, YEAR[20:])
    for artist in (crowd * 20)[1:]:
        ask(artist, top, YEAR[6:])
    last = ask(crowd[0], top, YEAR[5:])
    path = f"{quilt}/requests/{first}/free-days"
    call("free days, crowd at a gate", ana, "PUT", path, {"free_days": YEAR[300:]})
    booked = first_days(curator, quilt)
    assert (len(booked), booked[last], booked[second]) == (5, YEAR[5], YEAR[6])


def main():
    server = start()
    try:
        curator = join("cora")
        artists = {f"artist{n}": join(f"artist{n}") for n in range(50)}
        ragged_chains(curator, artists)
        crowd_at_a_gate(curator, artists)
    finally:
        stop_and_report(server)


main()
