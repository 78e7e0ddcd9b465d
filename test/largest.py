#!/usr/bin/env python3
"""Runs the built server with the largest canvas and quilt that it allows.

The full quilt has small tiles unless TILE_SIZE says otherwise. At 256, it needs several GB of disk.
It has no reviews unless REVIEW_DAYS says otherwise.
"""
import os

from harness import LONGEST_NOTE, SIDE, YEAR, ask, call, create_quilt, join_collective, ppm, server

TILE_SIZE = int(os.environ.get("TILE_SIZE", 3))
REVIEW_DAYS = int(os.environ.get("REVIEW_DAYS", 0))


def largest_canvas(curator, artists):
    corner = {"x": 0, "y": 0}
    quilt = create_quilt(curator, ["artist0"], starts=[corner], tile_size=256, strip_width=127)
    ask(artists["artist0"], quilt, corner, YEAR)
    assert call("canvas", artists["artist0"], "GET", f"{quilt}/tiles/0/0/canvas") == ppm(510, 128)
    call("hand in", artists["artist0"], "PUT", f"{quilt}/tiles/0/0", ppm(510, 7))
    assert call("tile", curator, "GET", f"{quilt}/tiles/0/0") == ppm(256, 7)


def largest_review(curator, artists):
    corner, artist = {"x": 0, "y": 0}, artists["artist0"]
    quilt = create_quilt(
        curator, ["artist0"], starts=[corner], tile_size=256, strip_width=127, review_days=14
    )
    made = ask(artist, quilt, corner, YEAR)
    request = f"{quilt}/requests/{made['id']}"
    call("hand in", artist, "PUT", f"{quilt}/tiles/0/0", ppm(510, 7))
    call("send back", curator, "POST", f"{request}/send-back", LONGEST_NOTE)
    call("tile", curator, "GET", f"{quilt}/tiles/0/0", status=404)
    call("hand in", artist, "PUT", f"{quilt}/tiles/0/0", ppm(510, 8))
    assert call("approve", curator, "POST", f"{request}/approve")["note"] == LONGEST_NOTE["note"]
    assert call("tile", curator, "GET", f"{quilt}/tiles/0/0") == ppm(256, 8)


def fill_quilt(curator, artists, review_days):
    """Two artists draw every tile, as the squares of a chessboard. Returns the quilt's path."""
    names = ["artist0", "artist1"]
    settings = dict(turn_days=1, review_days=review_days, tile_size=TILE_SIZE, strip_width=1)
    quilt = create_quilt(curator, names, starts=[{"x": 0, "y": 0}], **settings)
    for y in range(SIDE):
        for x in range(SIDE):
            artist = artists[names[(x + y) % 2]]
            made = ask(artist, quilt, {"x": x, "y": y}, YEAR[:1])
            call("hand in", artist, "PUT", f"{quilt}/tiles/{x}/{y}", ppm(TILE_SIZE, x + 3 * y))
            if review_days:
                call("approve", curator, "POST", f"{quilt}/requests/{made['id']}/approve")
    return quilt


def check_full_quilt(curator, quilt):
    assert call("forecast", curator, "GET", f"{quilt}/forecast")["basis"] == "complete"
    assert len(call("list tiles", curator, "GET", f"{quilt}/tiles")["tiles"]) == SIDE * SIDE
    assert len(call("history", curator, "GET", f"{quilt}/history")["requests"]) == 100
    lines = (b"".join(bytes([x + 3 * y]) * TILE_SIZE * 3 for x in range(SIDE)) for y in range(SIDE))
    pixels = b"".join(line * TILE_SIZE for line in lines)
    header = b"P6\n%d %d\n255\n" % (SIDE * TILE_SIZE, SIDE * TILE_SIZE)
    assert call("picture", curator, "GET", f"{quilt}/picture") == header + pixels


def main():
    with server():
        curator, artists = join_collective(2)
        largest_canvas(curator, artists)
        largest_review(curator, artists)
        quilt = fill_quilt(curator, artists, REVIEW_DAYS)
    with server():
        check_full_quilt(curator, quilt)


main()
