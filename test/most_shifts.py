#!/usr/bin/env python3
"""Runs the built server with the most requests that it allows, in the shifts that take longest."""
import random

from harness import MIDDLE, YEAR
from harness import ask, call, create_quilt, fill_queue, join_collective, live_requests, server


def first_days(curator, quilt):
    live = live_requests(curator, quilt)
    return {request["id"]: request["turn"]["first_day"] for request in live if "turn" in request}


def ragged_chains(curator, artists):
    """Free days have gaps, so some turns of each chain can stay, and it takes many plans."""
    rng = random.Random(1)
    quilt = create_quilt(curator, artists, starts=[MIDDLE], turn_days=1)

    def ragged_days(number):
        return [day for day in YEAR if number == 0 or rng.random() > 0.1]

    made = [request["id"] for request in fill_queue(artists.values(), quilt, free_days=ragged_days)]
    changes = [("PUT", f"{made[0]}/last-day", {"last_day": YEAR[day]}) for day in [1, 2, 4]]
    changes += [("DELETE", id, None) for id in made[1:8] + made[:1]]
    given = first_days(curator, quilt)
    for method, path, body in changes:
        call(f"{method}, ragged chains", curator, method, f"{quilt}/requests/{path}", body)
        later = first_days(curator, quilt)
        assert later and all(day >= given.get(id, day) for id, day in later.items())
        given.update(later)


def crowd_at_a_gate(curator, artists):
    """Hundreds wait for a tile that would enclose a shifted turn, and only the last is in time."""
    top = {"x": 32, "y": 31}
    sides = [{"x": 31, "y": 32}, {"x": 33, "y": 32}, {"x": 32, "y": 33}]
    quilt = create_quilt(curator, artists, starts=[top] + sides, turn_days=1)
    ana, bia, caio, *crowd = artists.values()
    first, second = ask(ana, quilt, top, YEAR[4:5]), ask(bia, quilt, MIDDLE, YEAR[5:7])
    for side in sides:
        ask(caio, quilt, side, YEAR[20:])

    def days_in_line(number):
        return YEAR[5:] if number == 20 * len(crowd) - 1 else YEAR[6:]

    last = fill_queue(crowd, quilt, top, days_in_line)[-1]
    path = f"{quilt}/requests/{first['id']}/free-days"
    call("free days, crowd at a gate", ana, "PUT", path, {"free_days": YEAR[300:]})
    booked = first_days(curator, quilt)
    assert (len(booked), booked[last["id"]], booked[second["id"]]) == (5, YEAR[5], YEAR[6])


def main():
    with server():
        curator, artists = join_collective()
        ragged_chains(curator, artists)
        crowd_at_a_gate(curator, artists)


main()
