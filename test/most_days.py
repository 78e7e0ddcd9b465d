#!/usr/bin/env python3
"""Runs the built server with the most requests that it allows, and gives turns the most days."""
from harness import MIDDLE, YEAR
from harness import call, create_quilt, fill_queue, join_collective, live_requests, server


def most_days(curator, artists):
    """Makes 1,000 requests. The first gains a day and then 13 more, and each time the rest shift."""
    quilt = create_quilt(curator, artists, starts=[MIDDLE], turn_days=1)
    made = fill_queue(artists.values(), quilt)
    path = f"{quilt}/requests/{made[0]['id']}/last-day"
    for last_day in [YEAR[1], YEAR[14]]:
        call("more days", curator, "PUT", path, {"last_day": last_day})
        first, *rest = live_requests(curator, quilt)
        assert (first["status"], first["turn"]["last_day"], len(rest)) == ("open", last_day, 999)
        booked = [request["turn"]["first_day"] for request in rest if "turn" in request]
        assert last_day < min(booked) and max(booked) <= YEAR[28]
    call("more days", curator, "PUT", path, {"last_day": YEAR[15]}, status=400)
    call("forecast", curator, "GET", f"{quilt}/forecast")


def main():
    with server():
        curator, artists = join_collective()
        most_days(curator, artists)


main()
