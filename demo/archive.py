"""A made-up survey archive to try the tool on: python3 demo/archive.py PORT"""
import http.server
import json
import math
import sys
import time
import urllib.parse


def hills(x, y):
    """Returns the elevation in centimetres, at a place in metres."""
    peaks = [(600, 700, 300, 9000), (1400, 1200, 420, 12000), (1500, 400, 160, -3000)]
    bumps = sum(top * math.exp(-((x - px) ** 2 + (y - py) ** 2) / r**2) for px, py, r, top in peaks)
    return round(bumps + 250 * math.sin(x / 70) * math.cos(y / 90))


class Archive(http.server.HTTPServer):
    def __init__(self, port, ground, requests, window_ms):
        super().__init__(("127.0.0.1", port), Handler)
        self.ground, self.requests, self.window_ms = ground, requests, window_ms
        self.tiles, self.arrivals, self.refusals = [], [], 0

    def used(self):
        since = time.monotonic() - self.window_ms / 1000
        self.arrivals = [arrival for arrival in self.arrivals if arrival >= since]
        return len(self.arrivals)


class Handler(http.server.BaseHTTPRequestHandler):
    def do_GET(self):
        archive, url = self.server, urllib.parse.urlsplit(self.path)
        used = archive.used()
        if url.path == "/limit":
            return self.reply(200, {"requests": archive.requests, "window_ms": archive.window_ms, "used": used})
        if url.path != "/tile":
            return self.reply(404, {})
        if used >= archive.requests:
            archive.refusals += 1
            return self.reply(429, {})

        query = dict(urllib.parse.parse_qsl(url.query))
        x, y, size = (int(query[name]) for name in ("x", "y", "size"))
        archive.arrivals.append(time.monotonic())
        archive.tiles.append((x, y, size))
        places = [(x + column * size / 10, y + row * size / 10) for row in range(11) for column in range(11)]
        self.reply(200, {"elevations": [archive.ground(*place) for place in places]})

    def reply(self, status, value):
        body = json.dumps(value).encode()
        self.send_response(status)
        self.send_header("Content-Length", str(len(body)))
        self.end_headers()
        self.wfile.write(body)

    def log_message(self, *_):
        pass


if __name__ == "__main__":
    Archive(int(sys.argv[1]), hills, requests=100, window_ms=1000).serve_forever()
