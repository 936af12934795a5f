"""A stand-in for the city's elevation service, which says that all the ground is at 100 m.

Usage: python3 demo/flat_ground.py PORT
"""
import http.server
import json
import sys


class FlatGround(http.server.BaseHTTPRequestHandler):
    route = "/elevations"

    def do_POST(self):
        points = json.loads(self.rfile.read(int(self.headers["content-length"])))["points"]
        body = json.dumps({"elevations": [100.0] * len(points)}).encode()
        self.send_response(200 if self.path == self.route else 404)
        self.send_header("content-length", str(len(body)))
        self.end_headers()
        self.wfile.write(body)

    def log_message(self, *_):
        pass


if __name__ == "__main__":
    http.server.ThreadingHTTPServer(("127.0.0.1", int(sys.argv[1])), FlatGround).serve_forever()
