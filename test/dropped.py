#!/usr/bin/env python3
# Runs the built program against servers that send no Content-Length, which the fake ones can't do.
import http.server
import json
import sys
import threading

sys.dont_write_bytecode = True
from program import turtles

RECORD = {"id": "1", "night": "2019-07-01", "beach": "Playa Norte", "activity": "nest",
          "species": "green", "tags": [{"number": "A100", "flipper": "front_left"}]}


def run_with(drops, error=None, chunk=None):
    """Returns the exit code, the report, and how many times north was asked for A100.

    With `chunk`, that's all the body of each dropped reply, whose chunks still end properly.
    """
    tries = 0

    class Handler(http.server.BaseHTTPRequestHandler):
        def do_GET(self):
            nonlocal tries
            is_the_search = self.path == "/north/sightings?tags=A100"
            tries += is_the_search
            reply = {"project": self.path.split("/")[1], "sightings": [RECORD] if is_the_search else []}
            body = json.dumps(reply).encode()
            is_dropped = is_the_search and tries <= drops
            if is_dropped and chunk is not None:
                self.wfile.write(b"HTTP/1.1 200 OK\r\nConnection: close\r\nTransfer-Encoding: chunked\r\n\r\n"
                                 + (b"%x\r\n%s\r\n" % (len(chunk), chunk) if chunk else b"") + b"0\r\n\r\n")
                return
            if is_dropped and error:
                # Only a length can show that an error was cut short.
                self.send_response(error)
                self.send_header("Content-Length", str(len(body)))
            else:
                self.send_response(200)
            self.end_headers()
            self.wfile.write(body[:len(body) * tries // 5] if is_dropped else body)

        def log_message(self, *_):
            pass

    server = http.server.ThreadingHTTPServer(("127.0.0.1", 0), Handler)
    threading.Thread(target=server.serve_forever, daemon=True).start()
    run = turtles(server, "A100", timeout=60)
    server.shutdown()
    return run.returncode, run.stdout, tries


exit_code, usual, tries = run_with(drops=0)
assert (exit_code, tries) == (0, 1) and "1 nest, tagged A100\n" in usual, (exit_code, usual, tries)

for drops, expected in [(3, (0, usual, 4)), (4, (3, "", 4))]:
    outcome = run_with(drops)
    assert outcome == expected, (drops, outcome)

for error in [404, 503]:
    outcome = run_with(drops=1, error=error)
    assert outcome == (0, usual, 2), (error, outcome)

midway = b'{"project": "north", "sightings": [{"id": "1", "ni'
for drops, chunk, expected in [(3, midway, (0, usual, 4)), (1, b"", (0, usual, 2)), (4, midway, (3, "", 4)),
                               (1, b"<html>no</html>", (3, "", 1))]:
    outcome = run_with(drops, chunk=chunk)
    assert outcome == expected, (drops, chunk, outcome)
