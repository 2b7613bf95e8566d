"""Serves two made-up projects, at /north and /south, from the JSON files beside this one.

    python3 demo/serve.py [PORT]

It listens on the loopback address only, and stops by itself after ten minutes.
"""
import collections
import http.server
import json
import pathlib
import sys
import threading
import time
import urllib.parse


def start(port, projects):
    """Serves each project's list of records under its name, and returns the server."""
    index = collections.defaultdict(list)
    for project, records in projects.items():
        for record in records:
            index[project, "ids", record["id"]].append(record)
            for tag in record["tags"]:
                number = tag["number"].upper().replace(" ", "").replace("-", "")
                index[project, "tags", number].append(record)

    class Handler(http.server.BaseHTTPRequestHandler):
        def do_GET(self):
            url = urllib.parse.urlsplit(self.path)
            project, _, route = url.path.strip("/").partition("/")
            if project not in projects or route != "sightings":
                return self.send_error(404)

            found = {}
            for field, values in urllib.parse.parse_qsl(url.query):
                for value in values.split(","):
                    for record in index.get((project, field, value), []):
                        found[record["id"]] = record

            body = json.dumps({"project": project, "sightings": list(found.values())}).encode()
            self.send_response(200)
            self.send_header("Content-Type", "application/json")
            self.send_header("Content-Length", str(len(body)))
            self.end_headers()
            self.wfile.write(body)

        def log_message(self, *_):
            pass

    server = http.server.ThreadingHTTPServer(("127.0.0.1", port), Handler)
    threading.Thread(target=server.serve_forever, daemon=True).start()
    return server


def demo_projects():
    folder = pathlib.Path(__file__).parent
    return {name: json.loads((folder / f"{name}.json").read_text()) for name in ["north", "south"]}


if __name__ == "__main__":
    start(int(sys.argv[1]) if len(sys.argv) > 1 else 8471, demo_projects())
    time.sleep(600)
