#!/usr/bin/env python3
"""Runs the built server with the most requests that it allows, in a quilt that has reviews."""
import sys

sys.dont_write_bytecode = True
from largest import LONGEST_NOTE, SIDE, YEAR, call, create_quilt, join, ppm, start, stop_and_report


def most_reviews(curator, artists, starts):
    """With 1,000 requests under way, each artist hands in a tile twice, and then it's decided."""
    quilt = create_quilt(curator, artists, starts=starts, turn_days=1, review_days=14)
    wanted = {"region": {"x": 0, "y": 0, "columns": SIDE, "rows": SIDE}, "free_days": YEAR}
    made = [
        call("ask, with reviews", artist, "POST", f"{quilt}/requests", wanted)
        for _ in range(20)
        for artist in artists.values()
    ]
    drawn = [(request, f"{quilt}/requests/{request['id']}") for request in made[: len(artists)]]
    for request, path in drawn:
        artist = artists[request["artist"]]
        tile = "{}/tiles/{x}/{y}".format(quilt, **request["turn"]["tile"])
        call("hand in", artist, "PUT", tile, ppm(64, 7))
        call("send back", curator, "POST", f"{path}/send-back", LONGEST_NOTE)
        call("hand in", artist, "PUT", tile, ppm(64, 8))
    assert call("forecast", curator, "GET", f"{quilt}/forecast")["handed_in"] == 50
    for _, path in drawn[:25]:
        call("approve", curator, "POST", f"{path}/approve")
    for _, path in drawn[25:]:
        call("withdraw, with reviews", curator, "DELETE", path)
    forecast = call("forecast", curator, "GET", f"{quilt}/forecast")
    assert (forecast["finished"], forecast["handed_in"]) == (25, 0)


def main():
    server = start()
    try:
        curator = join("cora")
        artists = {f"artist{n}": join(f"artist{n}") for n in range(50)}
        scattered = [{"x": x, "y": y} for x in range(4, SIDE, 8) for y in range(4, SIDE, 8)]
        most_reviews(curator, artists, scattered)
    finally:
        stop_and_report(server)


main()
