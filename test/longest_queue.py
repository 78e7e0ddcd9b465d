#!/usr/bin/env python3
"""Runs the built server with the most requests and free days that it allows."""
import itertools
import sys

sys.dont_write_bytecode = True
from largest import SIDE, YEAR, call, create_quilt, join, start, stop_and_report


def has_opening(live, artist, first_day):
    """Whether this artist could have a one-day turn on any tile, from this day to the 28th."""
    turns = {
        (turn["tile"]["x"], turn["tile"]["y"]): (request["artist"], turn["first_day"])
        for request in live
        if (turn := request.get("turn"))
    }
    days = [day for day in YEAR[1:29] if day >= first_day and (artist, day) not in turns.values()]
    for x, y in itertools.product(range(SIDE), repeat=2):
        beside = [turns[at] for at in [(x - 1, y), (x + 1, y), (x, y - 1), (x, y + 1)] if at in turns]
        names, taken = [name for name, _ in beside], [day for _, day in beside]
        if beside and (x, y) not in turns and artist not in names:
            if any(day > min(taken) and day not in taken for day in days):
                return True
    return False


def longest_queue(curator, artists, turn_days, starts, first_free=0):
    """Makes 1,000 requests, and withdraws the first, on which many of the others depend."""
    quilt = create_quilt(curator, artists, starts=starts, turn_days=turn_days)
    everywhere = {"x": 0, "y": 0, "columns": SIDE, "rows": SIDE}
    wanted = {"region": everywhere, "free_days": YEAR[first_free:]}
    label = f"{turn_days}-day turns from {len(starts)}, free from day {first_free}"
    made = [
        call(f"ask, {label}", artist, "POST", f"{quilt}/requests", wanted)
        for _ in range(20)
        for artist in artists.values()
    ]
    call(f"ask, {label}", artists["artist0"], "POST", f"{quilt}/requests", wanted, status=409)
    before = call("list requests", curator, "GET", f"{quilt}/requests")["requests"]
    assert turn_days > 1 or all(("turn" in request) == (first_free == 0) for request in before)
    call(f"withdraw, {label}", curator, "DELETE", f"{quilt}/requests/{made[0]['id']}")
    live = call("list requests", curator, "GET", f"{quilt}/requests")["requests"]
    assert len(live) == 999
    for was, now in zip(before[1:], live) if turn_days == 1 else []:
        if "turn" in now:
            assert now["turn"]["first_day"] >= was["turn"]["first_day"]
        elif "turn" in was:
            assert not has_opening(live, now["artist"], was["turn"]["first_day"])
    call("forecast", curator, "GET", f"{quilt}/forecast")


def main():
    server = start()
    try:
        curator = join("cora")
        artists = {f"artist{n}": join(f"artist{n}") for n in range(50)}
        longest_queue(curator, artists, 1, [{"x": 32, "y": 32}])
        scattered = [{"x": x, "y": y} for x in range(4, SIDE, 8) for y in range(4, SIDE, 8)]
        longest_queue(curator, artists, 60, scattered)
        longest_queue(curator, artists, 1, scattered, first_free=29)
    finally:
        stop_and_report(server)


main()
