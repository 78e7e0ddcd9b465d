#!/usr/bin/env python3
"""Runs the built server with the most requests that it allows, in a quilt that has reviews."""
from harness import LONGEST_NOTE, MOST_STARTS
from harness import call, create_quilt, fill_queue, join_collective, ppm, server


def most_reviews(curator, artists):
    """With 1,000 requests under way, each artist hands in a tile twice, and then it's decided."""
    quilt = create_quilt(curator, artists, starts=MOST_STARTS, turn_days=1, review_days=14)
    made = fill_queue(artists.values(), quilt, label="ask, with reviews")
    drawn = [(request, f"{quilt}/requests/{request['id']}") for request in made[: len(artists)]]
    for request, path in drawn:
        artist = artists[request["artist"]]
        tile = "{}/tiles/{x}/{y}".format(quilt, **request["turn"]["tile"])
        call("hand in", artist, "PUT", tile, ppm(64, 7))
        call("send back", curator, "POST", f"{path}/send-back", LONGEST_NOTE)
        call("hand in", artist, "PUT", tile, ppm(64, 8))
    assert call("forecast", curator, "GET", f"{quilt}/forecast")["handed_in"] == 50
    for _, path in drawn[:25]:
        call("approve", curator, "POST", f"{path}/approve")
    for _, path in drawn[25:]:
        call("withdraw, with reviews", curator, "DELETE", path)
    forecast = call("forecast", curator, "GET", f"{quilt}/forecast")
    assert (forecast["finished"], forecast["handed_in"]) == (25, 0)


def main():
    with server():
        curator, artists = join_collective()
        most_reviews(curator, artists)


main()
