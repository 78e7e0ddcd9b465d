#!/usr/bin/env python3
"""Runs the built server with the most requests that it allows, and gives turns the most days."""
import sys

sys.dont_write_bytecode = True
from largest import SIDE, YEAR, call, create_quilt, join, start, stop_and_report


def most_days(curator, artists):
    """Makes 1,000 requests. The first gains a day and then 13 more, and each time the rest shift."""
    quilt = create_quilt(curator, artists, starts=[{"x": 32, "y": 32}], turn_days=1)
    wanted = {"region": {"x": 0, "y": 0, "columns": SIDE, "rows": SIDE}, "free_days": YEAR}
    made = [
        call("ask", artist, "POST", f"{quilt}/requests", wanted)
        for _ in range(20)
        for artist in artists.values()
    ]
    path = f"{quilt}/requests/{made[0]['id']}/last-day"
    for last_day in [YEAR[1], YEAR[14]]:
        call("more days", curator, "PUT", path, {"last_day": last_day})
        first, *rest = call("list requests", curator, "GET", f"{quilt}/requests")["requests"]
        assert (first["status"], first["turn"]["last_day"], len(rest)) == ("open", last_day, 999)
        booked = [request["turn"]["first_day"] for request in rest if "turn" in request]
        assert last_day < min(booked) and max(booked) <= YEAR[28]
    call("more days", curator, "PUT", path, {"last_day": YEAR[15]}, status=400)
    call("forecast", curator, "GET", f"{quilt}/forecast")


def main():
    server = start()
    try:
        curator = join("cora")
        artists = {f"artist{n}": join(f"artist{n}") for n in range(50)}
        most_days(curator, artists)
    finally:
        stop_and_report(server)


main()
