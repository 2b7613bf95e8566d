#!/usr/bin/env python3
# Runs README.md's examples with the built program, over a real socket.
import pathlib
import sys

sys.dont_write_bytecode = True
from program import serve, turtles

server = serve.start(0, serve.demo_projects())

run = turtles(server, "NT5561", "NT4915", "PS7179")
assert run.returncode == 0, run
for line in [
    "Turtle 1: green turtle, 5 nests, tagged CR4102, CR4103, NT2207, PS7719, NT5561\n",
    "Turtle 2: green turtle, 2 nests, tagged NT3340, CR1284, NT4915\n",
    "north/433 = south/301\n",
    "Turtles 1 and 3 share CR4103, but they're of different species:\n",
    "Tonight's PS7179 may be PS7719, on Turtle 1.\n",
    "To accept: --approve north/610:CR1284=CR1234\n",
]:
    assert line in run.stdout, (line, run.stdout)

pathlib.Path("approved.txt").write_text("north/610:CR1284=CR1234\n")
for option in [["--approve", "north/610:CR1284=CR1234"], ["--approvals", "approved.txt"]]:
    run = turtles(server, "NT4915", *option)
    assert run.returncode == 0 and "3 nests, tagged CR1233, CR1234, NT3340, NT4915\n" in run.stdout, run

run = turtles(server, "NT5561", "--seasons", "1")
assert run.returncode == 0 and run.stdout.endswith("""
Nests by season
  Turtle 1, 2016: 1 nest (south 1)
  Turtle 1, 2019: 2 nests (north 2)
  Turtle 1, 2022: 1 nest (south 1)
  Turtle 1, 2025: 1 nest (north 1)
  Turtle 2, 2023: 1 nest (south 1)
  In all: 6 nests (north 3, south 3)
"""), run

run = turtles(server, "NT4915", partner="nowhere")
assert (run.returncode, run.stdout) == (3, ""), run
