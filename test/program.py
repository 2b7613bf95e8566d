# Runs the built program for the scripts beside this file, and gives them the demo's server.
import os
import pathlib
import subprocess
import sys

TOP = pathlib.Path(__file__).resolve().parent.parent
sys.path.insert(0, str(TOP / "demo"))
import serve


def turtles(server, *arguments, partner="south", timeout=120):
    """Runs the command against the projects at /north and /south on a local server."""
    url = f"http://127.0.0.1:{server.server_port}"
    settings = {"HOME_PROJECT_URL": f"{url}/north", "PARTNER_PROJECT_URL": f"{url}/{partner}"}
    return subprocess.run([os.environ["PROGRAM"], *arguments], env={**os.environ, **settings},
                          capture_output=True, text=True, timeout=timeout)
