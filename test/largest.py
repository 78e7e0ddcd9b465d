#!/usr/bin/env python3
"""Runs the built server with the largest canvas and quilt that it allows.

The full quilt has small tiles unless TILE_SIZE says otherwise. At 256, it needs several GB of disk.
It has no reviews unless REVIEW_DAYS says otherwise.
"""
import datetime
import http.client
import json
import os
import subprocess
import time

SIDE = 64
TILE_SIZE = int(os.environ.get("TILE_SIZE", 3))
REVIEW_DAYS = int(os.environ.get("REVIEW_DAYS", 0))
TODAY = datetime.datetime.now(datetime.timezone.utc)

# It's about noon in this zone, so no midnight passes during the run.
ZONE = f"Etc/GMT{TODAY.hour - 12:+d}"
YEAR = [str(TODAY.date() + datetime.timedelta(n)) for n in range(367)]
LONGEST_NOTE = {"note": "\N{ARTIST PALETTE}" * 500}
slowest = {}


def start():
    server = subprocess.Popen(
        [os.environ["PROGRAM"]], stdout=subprocess.PIPE, stderr=open("server.log", "a")
    )
    assert server.stdout.readline(), "the server didn't start"
    return server


def stop_and_report(server):
    server.kill()
    server.wait()
    for label, seconds in slowest.items():
        print(f"{seconds * 1000:6.0f} ms  {label}")


def call(label, token, method, path, body=None, status=None):
    headers = {"Authorization": f"Bearer {token}"} if token else {}
    if isinstance(body, dict):
        body, headers["Content-Type"] = json.dumps(body), "application/json"
    began = time.monotonic()
    connection = http.client.HTTPConnection("127.0.0.1", int(os.environ["PORT"]), timeout=60)
    connection.request(method, path, body, headers)
    reply = connection.getresponse()
    data = reply.read()
    connection.close()
    slowest[label] = max(slowest.get(label, 0), time.monotonic() - began)
    assert reply.status == status if status else reply.status < 300, (label, reply.status, data)
    return json.loads(data) if "json" in reply.getheader("content-type", "") else data


def join(name):
    return call("join", None, "POST", "/join", {"name": name, "password": "a long password"})["token"]


def create_quilt(curator, names, **settings):
    wanted = {"title": "Rio", "columns": SIDE, "rows": SIDE, "time_zone": ZONE, **settings}
    quilt = "/quilts/" + call("create", curator, "POST", "/quilts", wanted)["id"]
    for name in names:
        call("add artist", curator, "PUT", f"{quilt}/artists/{name}")
    return quilt


def ppm(size, shade):
    return b"P6\n%d %d\n255\n" % (size, size) + bytes([shade]) * (size * size * 3)


def largest_canvas(curator, artists):
    corner = {"x": 0, "y": 0}
    quilt = create_quilt(curator, ["artist0"], starts=[corner], tile_size=256, strip_width=127)
    call("ask", artists["artist0"], "POST", f"{quilt}/requests", {"tile": corner, "free_days": YEAR})
    assert call("canvas", artists["artist0"], "GET", f"{quilt}/tiles/0/0/canvas") == ppm(510, 128)
    call("hand in", artists["artist0"], "PUT", f"{quilt}/tiles/0/0", ppm(510, 7))
    assert call("tile", curator, "GET", f"{quilt}/tiles/0/0") == ppm(256, 7)


def largest_review(curator, artists):
    corner, artist = {"x": 0, "y": 0}, artists["artist0"]
    quilt = create_quilt(
        curator, ["artist0"], starts=[corner], tile_size=256, strip_width=127, review_days=14
    )
    made = call("ask", artist, "POST", f"{quilt}/requests", {"tile": corner, "free_days": YEAR})
    request = f"{quilt}/requests/{made['id']}"
    call("hand in", artist, "PUT", f"{quilt}/tiles/0/0", ppm(510, 7))
    call("send back", curator, "POST", f"{request}/send-back", LONGEST_NOTE)
    call("tile", curator, "GET", f"{quilt}/tiles/0/0", status=404)
    call("hand in", artist, "PUT", f"{quilt}/tiles/0/0", ppm(510, 8))
    assert call("approve", curator, "POST", f"{request}/approve")["note"] == LONGEST_NOTE["note"]
    assert call("tile", curator, "GET", f"{quilt}/tiles/0/0") == ppm(256, 8)


def fill_quilt(curator, artists, review_days):
    """Two artists draw every tile, as the squares of a chessboard. Returns the quilt's path."""
    names = ["artist0", "artist1"]
    settings = dict(turn_days=1, review_days=review_days, tile_size=TILE_SIZE, strip_width=1)
    quilt = create_quilt(curator, names, starts=[{"x": 0, "y": 0}], **settings)
    for y in range(SIDE):
        for x in range(SIDE):
            artist = artists[names[(x + y) % 2]]
            wanted = {"tile": {"x": x, "y": y}, "free_days": YEAR[:1]}
            made = call("ask", artist, "POST", f"{quilt}/requests", wanted)
            call("hand in", artist, "PUT", f"{quilt}/tiles/{x}/{y}", ppm(TILE_SIZE, x + 3 * y))
            if review_days:
                call("approve", curator, "POST", f"{quilt}/requests/{made['id']}/approve")
    return quilt


def check_full_quilt(curator, quilt):
    assert call("forecast", curator, "GET", f"{quilt}/forecast")["basis"] == "complete"
    assert len(call("list tiles", curator, "GET", f"{quilt}/tiles")["tiles"]) == SIDE * SIDE
    assert len(call("history", curator, "GET", f"{quilt}/history")["requests"]) == 100
    lines = (b"".join(bytes([x + 3 * y]) * TILE_SIZE * 3 for x in range(SIDE)) for y in range(SIDE))
    pixels = b"".join(line * TILE_SIZE for line in lines)
    header = b"P6\n%d %d\n255\n" % (SIDE * TILE_SIZE, SIDE * TILE_SIZE)
    assert call("picture", curator, "GET", f"{quilt}/picture") == header + pixels


def main():
    server = start()
    try:
        curator = join("cora")
        artists = {f"artist{n}": join(f"artist{n}") for n in range(2)}
        largest_canvas(curator, artists)
        largest_review(curator, artists)
        quilt = fill_quilt(curator, artists, REVIEW_DAYS)
        server.kill()
        server.wait()
        server = start()
        check_full_quilt(curator, quilt)
    finally:
        stop_and_report(server)


if __name__ == "__main__":
    main()
