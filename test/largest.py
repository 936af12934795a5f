#!/usr/bin/env python3
"""Sends the largest requests that the limits allow to the built server, over real sockets."""
import csv
import http.server
import io
import json
import os
import subprocess
import threading
import time
import urllib.error
import urllib.request

ROWS = 10_000
FILE_BYTES = 4 << 20
HEADER = ("id,upstream_x,upstream_y,upstream_invert,"
          "downstream_x,downstream_y,downstream_invert,diameter_mm,note\n")
token = ""


class FlatGround(http.server.BaseHTTPRequestHandler):
    def do_POST(self):
        points = json.loads(self.rfile.read(int(self.headers["content-length"])))["points"]
        body = json.dumps({"elevations": [100.0] * len(points)}).encode()
        self.send_response(200 if self.path == "/terrain/elevations" else 404)
        self.send_header("content-length", str(len(body)))
        self.end_headers()
        self.wfile.write(body)

    def log_message(self, *_):
        pass


def call(method, path, body=None, status=200):
    headers = {"authorization": f"Bearer {token}"} if token else {}
    if isinstance(body, dict):
        body, headers["content-type"] = json.dumps(body).encode(), "application/json"
    request = urllib.request.Request(os.environ["URL"] + path, body, headers, method=method)
    began = time.monotonic()
    try:
        reply = urllib.request.urlopen(request, timeout=120)
    except urllib.error.HTTPError as refusal:
        reply = refusal
    content = reply.read()
    assert reply.status == status, (method, path, reply.status, content[:300])
    if method != "GET":
        print(f"{method} {path}: {time.monotonic() - began:.2f} s", flush=True)
    return json.loads(content) if "json" in reply.headers["content-type"] else content


def start(elevation_port):
    settings = dict(os.environ, ADMIN_NAME="admin", ADMIN_PASSWORD="a long password",
                    ELEVATION_URL=f"http://127.0.0.1:{elevation_port}/terrain")
    server = subprocess.Popen([os.environ["PROGRAM"]], env=settings, stdout=subprocess.PIPE)
    assert server.stdout.readline(), "the server didn't start"
    return server


def survey(ends):
    """The largest file, whose row i has the longest id and the six numbers in ends(i)."""
    rows = (f"S{i:099},{','.join(map(str, ends(i)))},200,".ljust(400, "n") for i in range(ROWS))
    return (HEADER + "\n".join(rows)).encode().ljust(FILE_BYTES, b"n")


def wait_for(upload, status, count):
    deadline = time.monotonic() + 120
    while (counts := call("GET", f"/uploads/{upload}")["counts"])[status] != count:
        assert time.monotonic() < deadline, (upload, counts)
        time.sleep(0.1)


def main():
    global token
    ground = http.server.ThreadingHTTPServer(("127.0.0.1", 0), FlatGround)
    threading.Thread(target=ground.serve_forever, daemon=True).start()
    server = start(ground.server_port)
    try:
        token = call("POST", "/login", {"name": "admin", "password": "a long password"})["token"]
        for y in (4_500_000, 4_500_050):
            manholes = [{"id": f"M{y}-{i:091}", "x": i * 50, "y": y} for i in range(ROWS)]
            assert call("POST", "/manholes", {"manholes": manholes})["added"] == ROWS

        # The server is killed while it's still checking these.
        sound = survey(lambda i: (i * 50 + 0.25, 4_500_000, 98, i * 50, 4_500_050.25, 97))
        call("PUT", "/uploads/sound", sound, 201)
        server.kill()
        server.wait()
        server = start(ground.server_port)
        wait_for("sound", "accepted", ROWS)
        assert call("GET", "/uploads/sound/file") == sound
        assert len(call("GET", "/segments?status=accepted&limit=1000")["segments"]) == 1000

        call("PUT", "/uploads/again", sound, 201)
        wait_for("again", "rejected", ROWS)
        sheet = call("GET", "/uploads/again/rejected.csv").decode("utf-8-sig")
        assert [row["reason"] for row in csv.DictReader(io.StringIO(sheet))] == ["duplicate"] * ROWS

        # Every end proposes a manhole, packed as closely as proposals can be.
        def packed(i):
            x, y = round(i % 100 * 0.501, 3), round(i // 100 * 0.501, 3)
            return (x, y, 98, round(x + 100, 3), y, 97)

        call("PUT", "/uploads/new", survey(packed), 201)
        wait_for("new", "awaiting_manhole", ROWS)
        assert len(call("GET", "/manholes?status=proposed&limit=1000")["manholes"]) == 1000

        # Every segment waits for the same proposal.
        call("PUT", "/uploads/hub", survey(lambda i: (0, 4_500_000, 98, -50, 4_500_000, 97)), 201)
        hub = call("GET", "/uploads/hub/segments/2")["downstream"]["proposed"][0]["id"]
        call("POST", f"/manholes/{hub}/confirm", b"")
        wait_for("hub", "accepted", ROWS)

        server.terminate()
        assert server.wait(30) == 0, "the server didn't stop cleanly"
    finally:
        server.kill()


main()
