#!/usr/bin/env python3
"""Runs the built server with the most requests and free days that it allows."""
import itertools

from harness import EVERYWHERE, MIDDLE, MOST_STARTS, SIDE, YEAR
from harness import ask, call, create_quilt, fill_queue, join_collective, live_requests, server


def has_opening(live, artist, first_day):
    """Whether this artist could have a one-day turn on any tile, from this day to the 28th."""
    turns = {
        (turn["tile"]["x"], turn["tile"]["y"]): (request["artist"], turn["first_day"])
        for request in live
        if (turn := request.get("turn"))
    }
    days = [day for day in YEAR[1:29] if day >= first_day and (artist, day) not in turns.values()]
    for x, y in itertools.product(range(SIDE), repeat=2):
        beside = [turns[at] for at in [(x - 1, y), (x + 1, y), (x, y - 1), (x, y + 1)] if at in turns]
        names, taken = [name for name, _ in beside], [day for _, day in beside]
        if beside and (x, y) not in turns and artist not in names:
            if any(day > min(taken) and day not in taken for day in days):
                return True
    return False


def withdraw_first(curator, artists, turn_days, starts, first_free=0):
    """Makes 1,000 requests, and withdraws the first, on which many of the others depend.

    Returns the requests that were under way before that, and those that are after it.
    """
    quilt = create_quilt(curator, artists, starts=starts, turn_days=turn_days)
    free_days = YEAR[first_free:]
    label = f"{turn_days}-day turns from {len(starts)}, free from day {first_free}"
    made = fill_queue(artists.values(), quilt, EVERYWHERE, lambda _: free_days, f"ask, {label}")
    ask(artists["artist0"], quilt, EVERYWHERE, free_days, f"ask, {label}", status=409)
    before = live_requests(curator, quilt)
    call(f"withdraw, {label}", curator, "DELETE", f"{quilt}/requests/{made[0]['id']}")
    after = live_requests(curator, quilt)
    assert len(after) == 999
    call("forecast", curator, "GET", f"{quilt}/forecast")
    return before, after


def shortest_turns(curator, artists):
    """Everyone is booked. None then begins sooner, or is left waiting if there's an opening."""
    before, after = withdraw_first(curator, artists, 1, [MIDDLE])
    assert all("turn" in request for request in before)
    for was, now in zip(before[1:], after):
        if "turn" in now:
            assert now["turn"]["first_day"] >= was["turn"]["first_day"]
        else:
            assert not has_opening(after, now["artist"], was["turn"]["first_day"])


def longest_turns(curator, artists):
    """Only some are booked, and none of those then begins sooner."""
    before, after = withdraw_first(curator, artists, 60, MOST_STARTS)
    for was, now in zip(before[1:], after):
        if "turn" in was and "turn" in now:
            assert now["turn"]["first_day"] >= was["turn"]["first_day"]


def distant_days(curator, artists):
    """Nobody is free within 28 days, so nobody is booked."""
    before, after = withdraw_first(curator, artists, 1, MOST_STARTS, first_free=29)
    assert not any("turn" in request for request in before + after)


def main():
    with server():
        curator, artists = join_collective()
        shortest_turns(curator, artists)
        longest_turns(curator, artists)
        distant_days(curator, artists)


main()
