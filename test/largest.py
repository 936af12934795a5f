#!/usr/bin/env python3
"""Sends the largest requests that the limits allow to the built server, over real sockets.

Each scenario gets a new server with no data, so none depends on another.
"""
import collections
import csv
import http.server
import io
import json
import os
import pathlib
import subprocess
import sys
import tempfile
import threading
import time
import urllib.error
import urllib.request

sys.path.append(str(pathlib.Path(__file__).resolve().parent.parent / "demo"))
from flat_ground import FlatGround

ROWS = 10_000
FILE_BYTES = 4 << 20
JSON_BYTES = 2 << 20
HEADER = ("id,upstream_x,upstream_y,upstream_invert,"
          "downstream_x,downstream_y,downstream_invert,diameter_mm,note\n")
SOUTH, NORTH = 4_500_000, 4_500_050  # the northings of the district's two streets
token = ""


class Terrain(FlatGround):
    route = "/terrain/elevations"  # ELEVATION_URL may have a path.


def call(method, path, body=None, status=200, padded_to=0):
    headers = {"authorization": f"Bearer {token}"} if token else {}
    if isinstance(body, dict):
        body, headers["content-type"] = json.dumps(body).encode().ljust(padded_to), "application/json"
    request = urllib.request.Request(os.environ["URL"] + path, body, headers, method=method)
    began = time.monotonic()
    try:
        reply = urllib.request.urlopen(request, timeout=120)
    except urllib.error.HTTPError as refusal:
        reply = refusal
    content = reply.read()
    assert reply.status == status, (method, path, reply.status, content[:300])
    if method != "GET":
        print(f"{method} {path}: {time.monotonic() - began:.2f} s", flush=True)
    return json.loads(content) if "json" in reply.headers["content-type"] else content


class Server:
    """The built server, on a data folder of its own. It runs for the length of a `with`."""

    def __init__(self, elevation_port, **more):
        self.settings = dict(os.environ, **more, DATA=tempfile.mkdtemp(dir="."),
                             ADMIN_NAME="admin", ADMIN_PASSWORD="a long password",
                             ELEVATION_URL=f"http://127.0.0.1:{elevation_port}/terrain")

    def __enter__(self):
        self.start()
        return self

    def __exit__(self, *_):
        self.kill()

    def start(self):
        self.process = subprocess.Popen([os.environ["PROGRAM"]], env=self.settings,
                                        stdout=subprocess.PIPE)
        assert self.process.stdout.readline(), "the server didn't start"

    def kill(self):
        self.process.kill()
        self.process.wait()

    def crash_and_restart(self):
        self.kill()
        self.start()

    def stop_cleanly(self):
        self.process.terminate()
        assert self.process.wait(30) == 0, "the server didn't stop cleanly"


def log_in():
    global token
    token = ""
    token = call("POST", "/login", {"name": "admin", "password": "a long password"})["token"]


def register(name, points):
    """Sends the longest list, with the longest ids."""
    manholes = [{"id": f"{name}-{i}".ljust(100, "m"), "x": round(x, 3), "y": round(y, 3)}
                for i, (x, y) in enumerate(points)]
    assert call("POST", "/manholes", {"manholes": manholes})["added"] == ROWS


def survey(ends):
    """The largest file, whose row i has the longest id and the six numbers in ends(i)."""
    rows = (f"S{i:099},{','.join(map(str, ends(i)))},200,".ljust(400, "n") for i in range(ROWS))
    return (HEADER + "\n".join(rows)).encode().ljust(FILE_BYTES, b"n")


def packed(tolerance):
    """The largest file whose ends are each just too far from the next to share a proposal."""
    def ends(i):
        x, y, far_x = (round(n * (tolerance + 0.001), 3) for n in (i % 100, i // 100, i % 100 + 100))
        return (x, y, 98, far_x, y, 97)

    return survey(ends)


def wait_for(upload, status, count):
    deadline = time.monotonic() + 120
    while (counts := call("GET", f"/uploads/{upload}")["counts"])[status] != count:
        assert time.monotonic() < deadline, (upload, counts)
        time.sleep(0.1)


def wait_for_tie(segment, count):
    deadline = time.monotonic() + 60
    while len(call("GET", segment)["upstream"]["tied"]) != count:
        assert time.monotonic() < deadline, f"{segment} has a tie that's out of date"
        time.sleep(0.1)


def listed(status):
    """Follows `next`, since a page of long items ends early."""
    cursor = ""
    while cursor is not None:
        page = call("GET", f"/segments?status={status}&limit=1000&from={cursor}")
        yield from page["segments"]
        cursor = page.get("next")


def resurvey(upload, ends):
    call("PUT", f"/uploads/{upload}", survey(ends), 201)
    wait_for(upload, "conflicting", ROWS)


def replace_all(upload, replaced, left):
    assert call("POST", f"/uploads/{upload}/replace", b"") == {"replaced": replaced, "left": left}


def sheet_of(upload):
    return call("GET", f"/uploads/{upload}/rejected.csv").decode("utf-8-sig")


def count_reasons(sheet):
    return collections.Counter(row["reason"] for row in csv.DictReader(io.StringIO(sheet)))


def first_proposal(upload):
    return call("GET", f"/uploads/{upload}/segments/2")["downstream"]["proposed"][0]["id"]


def register_district():
    for y in (SOUTH, NORTH):
        register(f"M{y}", ((i * 50, y) for i in range(ROWS)))


def sound_survey():
    """A pipe from each manhole in the south street to the one across from it."""
    return survey(lambda i: (i * 50 + 0.25, SOUTH, 98, i * 50, NORTH + 0.25, 97))


def build_district():
    register_district()
    call("PUT", "/uploads/sound", sound_survey(), 201)
    wait_for("sound", "accepted", ROWS)


def upload_twins():
    """Finds half the district's pipes unchanged, each with a twin of the same id."""
    rows = "".join(f"S{i:099},{i * 50},{SOUTH},98,{i * 50},{NORTH},97,{diameter},\n"
                   for i in range(ROWS // 2) for diameter in (200, 600))
    call("PUT", "/uploads/twins", (HEADER + rows).encode(), 201)
    wait_for("twins", "awaiting_elevation", 0)


def crash_while_checking(server):
    register_district()
    sound = sound_survey()
    call("PUT", "/uploads/sound", sound, 201)
    server.crash_and_restart()
    wait_for("sound", "accepted", ROWS)
    assert call("GET", "/uploads/sound/file") == sound
    assert len(call("GET", "/segments?status=accepted&limit=1000")["segments"]) == 1000


def full_sheet_sent_back(_server):
    build_district()
    call("PUT", "/uploads/again", sound_survey(), 201)
    wait_for("again", "rejected", ROWS)
    sheet = sheet_of("again")
    assert count_reasons(sheet) == {"duplicate": ROWS}
    assert call("PUT", "/uploads/resent", sheet.encode(), 201)["counts"]["rejected"] == ROWS


def files_of_quote_marks(_server):
    """Each note is all inch marks, and then two ditto marks span the whole file."""
    build_district()
    sound = sound_survey()
    call("PUT", "/uploads/inches", sound.replace(b"nn", b'n"'), 201)
    wait_for("inches", "rejected", ROWS)
    call("PUT", "/uploads/dittos", sound.replace(b",nn", b',"n', 1)[:-1] + b'"', 400)


def twins_replace_nothing(_server):
    build_district()
    upload_twins()
    reply = call("POST", "/uploads/twins/replace", {}, padded_to=FILE_BYTES)
    assert reply == {"replaced": 0, "left": ROWS // 2}


def district_is_replaced(server):
    """It's surveyed twice more, 10 mm lower, under the longest names, while twins conflict too."""
    build_district()
    upload_twins()
    lower, copy = "lower".ljust(100, "r"), "copy".ljust(100, "y")
    for name in (lower, copy):
        resurvey(name, lambda i: (i * 50 + 0.25, SOUTH, 97.99, i * 50, NORTH + 0.25, 96.99))
    assert [len(it["conflicts"]) for it in listed("conflicting")] == [1] * (2 * ROWS + ROWS // 2)

    replace_all(lower, ROWS, 0)
    server.crash_and_restart()
    assert call("GET", f"/uploads/{lower}")["counts"]["accepted"] == ROWS
    assert call("GET", "/uploads/sound")["counts"]["superseded"] == ROWS
    wait_for(copy, "rejected", ROWS)


def every_end_proposes(_server):
    """The proposals are packed as closely as they can be."""
    register_district()
    call("PUT", "/uploads/new", packed(0.5), 201)
    wait_for("new", "awaiting_manhole", ROWS)
    assert len(call("GET", "/manholes?status=proposed&limit=1000")["manholes"]) == 1000


def all_join_the_same_manholes(_server):
    """Every segment waits for the same proposal, and then all but one conflict."""
    register_district()
    call("PUT", "/uploads/hub", survey(lambda i: (0, SOUTH, 98, -50, SOUTH, 97)), 201)
    call("POST", f"/manholes/{first_proposal('hub')}/confirm", b"")
    wait_for("hub", "conflicting", ROWS - 1)

    # One of them takes the place of the pipe that's retired.
    [pipe] = call("GET", "/segments?status=conflicting&limit=1")["segments"][0]["conflicts"]
    call("POST", f"/uploads/hub/segments/{pipe['row']}/retire", {"note": "n" * 1000})
    wait_for("hub", "conflicting", ROWS - 2)

    resurvey("hub-again", lambda i: (0, SOUTH, 97.99, -50, SOUTH, 96.99))
    replace_all("hub-again", 1, ROWS - 1)
    call("POST", f"/uploads/hub-again/segments/{pipe['row']}/keep-both", b"")
    assert call("GET", "/uploads/hub-again")["counts"]["accepted"] == 2


def shared_proposal_is_corrected(_server):
    """Every segment waits for one proposal, whose correction is out of half the ends' reach."""
    register_district()
    moved = survey(lambda i: (i * 50, NORTH, 98, -50 + i % 2 * 0.4, NORTH, 97))
    call("PUT", "/uploads/moved", moved, 201)
    wait_for("moved", "awaiting_manhole", ROWS)

    confirm = f"/manholes/{first_proposal('moved')}/confirm"
    call("POST", confirm, {"x": -50.2, "y": NORTH}, padded_to=JSON_BYTES)
    wait_for("moved", "rejected", ROWS - 2)  # Just the two shortest pipes are steep enough.
    wait_for("moved", "accepted", 2)
    reasons = count_reasons(sheet_of("moved"))
    assert reasons == {"manhole_moved": ROWS // 2, "too_flat": ROWS // 2 - 2}, reasons


def full_list_ends_every_tie(server):
    """Every segment is held at both ends, until closer manholes are registered."""
    for side in (-1, 1):
        register(f"T{side}", ((i * 50, 100 + side * 0.3) for i in range(ROWS)))
    tied = survey(lambda i: (i // 2 * 100, 100, 98, i // 2 * 100 + 50, 100, 97))
    assert call("PUT", "/uploads/tied", tied, 201)["counts"]["held"] == ROWS

    register("T0", ((i * 50 + 0.1, 100) for i in range(ROWS)))
    server.crash_and_restart()
    wait_for("tied", "accepted", ROWS // 2)  # Two rows join each pair of manholes.
    wait_for("tied", "conflicting", ROWS // 2)


def full_list_joins_a_batch_of_ties(_server):
    """The list is all at one position, so the ties grow by more than one change can hold."""
    manholes = [{"id": id, "x": 0, "y": y} for id, y in (("P", 200), ("Q", 200), ("R", 100))]
    call("POST", "/manholes", {"manholes": manholes})
    rows = "".join(f"S{i},0,200,98,0,100,97,200,\n" for i in range(100))
    call("PUT", "/uploads/pile", (HEADER + rows).encode(), 201)

    register("P", [(0, 200)] * ROWS)
    for row in range(2, 102):
        wait_for_tie(f"/uploads/pile/segments/{row}", ROWS + 2)


SCENARIOS = [
    crash_while_checking,
    full_sheet_sent_back,
    files_of_quote_marks,
    twins_replace_nothing,
    district_is_replaced,
    every_end_proposes,
    all_join_the_same_manholes,
    shared_proposal_is_corrected,
    full_list_ends_every_tie,
    full_list_joins_a_batch_of_ties,
]


def cost_of_packed(elevation_port, tolerance):
    """The CPU time that a new server takes for a packed file, which other load hardly changes."""
    before = os.times().children_user
    with Server(elevation_port, SNAP_TOLERANCE=str(tolerance)):
        log_in()
        call("PUT", f"/uploads/within-{tolerance}", packed(tolerance), 201)
    return os.times().children_user - before


def compare_tolerances(elevation_port):
    """Every other writer waits for an upload, so no tolerance may make one much slower."""
    usual = cost_of_packed(elevation_port, 0.5)
    for tolerance in (0, 0.002, 0.02, 0.05, 0.2, 2, 9, 25, 100):
        cost = cost_of_packed(elevation_port, tolerance)
        assert cost < 8 * usual, f"{cost:.1f} s at {tolerance} m, and {usual:.1f} s at 0.5 m"


def main():
    ground = http.server.ThreadingHTTPServer(("127.0.0.1", 0), Terrain)
    threading.Thread(target=ground.serve_forever, daemon=True).start()
    for scenario in SCENARIOS:
        print(f"{scenario.__name__}:", flush=True)
        with Server(ground.server_port) as server:
            log_in()
            scenario(server)
            server.stop_cleanly()

    compare_tolerances(ground.server_port)


main()
