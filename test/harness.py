"""What the Python scripts share: running the built server, calling it and timing the calls."""
import contextlib
import datetime
import http.client
import json
import os
import subprocess
import time

SIDE = 64
EVERYWHERE = {"x": 0, "y": 0, "columns": SIDE, "rows": SIDE}
MIDDLE = {"x": 32, "y": 32}
MOST_STARTS = [{"x": x, "y": y} for x in range(4, SIDE, 8) for y in range(4, SIDE, 8)]
LONGEST_NOTE = {"note": "\N{ARTIST PALETTE}" * 500}
TODAY = datetime.datetime.now(datetime.timezone.utc)

# It's about noon in this zone, so no midnight passes during the run.
ZONE = f"Etc/GMT{TODAY.hour - 12:+d}"
YEAR = [str(TODAY.date() + datetime.timedelta(n)) for n in range(367)]
slowest = {}


@contextlib.contextmanager
def server():
    """Runs the server on this folder's data, and kills it at the end."""
    process = subprocess.Popen(
        [os.environ["PROGRAM"]], stdout=subprocess.PIPE, stderr=open("server.log", "a")
    )
    try:
        assert process.stdout.readline(), "the server didn't start"
        yield
    finally:
        process.kill()
        process.wait()
        for label, seconds in slowest.items():
            print(f"{seconds * 1000:6.0f} ms  {label}")
        slowest.clear()


def call(label, token, method, path, body=None, status=None):
    """The slowest call with each label is printed when the server stops."""
    headers = {"Authorization": f"Bearer {token}"} if token else {}
    if isinstance(body, dict):
        body, headers["Content-Type"] = json.dumps(body), "application/json"
    began = time.monotonic()
    connection = http.client.HTTPConnection("127.0.0.1", int(os.environ["PORT"]), timeout=60)
    connection.request(method, path, body, headers)
    reply = connection.getresponse()
    data = reply.read()
    connection.close()
    slowest[label] = max(slowest.get(label, 0), time.monotonic() - began)
    assert reply.status == status if status else reply.status < 300, (label, reply.status, data)
    return json.loads(data) if "json" in reply.getheader("content-type", "") else data


def join(name):
    return call("join", None, "POST", "/join", {"name": name, "password": "a long password"})["token"]


def join_collective(size=50):
    """Returns the curator's token, and each artist's by name. It takes 50 to fill a queue."""
    return join("cora"), {f"artist{n}": join(f"artist{n}") for n in range(size)}


def create_quilt(curator, names, **settings):
    wanted = {"title": "Rio", "columns": SIDE, "rows": SIDE, "time_zone": ZONE, **settings}
    quilt = "/quilts/" + call("create", curator, "POST", "/quilts", wanted)["id"]
    for name in names:
        call("add artist", curator, "PUT", f"{quilt}/artists/{name}")
    return quilt


def ask(artist, quilt, place, free_days, label="ask", status=None):
    """Asks for a tile or a region."""
    wanted = {"region" if "columns" in place else "tile": place, "free_days": free_days}
    return call(label, artist, "POST", f"{quilt}/requests", wanted, status)


def fill_queue(artists, quilt, place=EVERYWHERE, free_days=lambda _: YEAR, label="ask"):
    """These artists take turns to make 20 requests each. `free_days` gets a request's number."""
    line = list(artists) * 20
    return [ask(artist, quilt, place, free_days(n), label) for n, artist in enumerate(line)]


def live_requests(curator, quilt):
    return call("list requests", curator, "GET", f"{quilt}/requests")["requests"]


def ppm(size, shade):
    return b"P6\n%d %d\n255\n" % (size, size) + bytes([shade]) * (size * size * 3)
