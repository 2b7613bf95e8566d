#!/usr/bin/env python3
# Runs README.md's examples with the built program, over a real socket.
import pathlib
import re
import subprocess
import sys

sys.dont_write_bytecode = True
from program import TOP, serve, turtles

server = serve.start(0, serve.demo_projects())

# In README.md, a command follows "$ ". Its output is under it, where "..." stands for any lines.
examples = re.findall(r"^    \$ (.*)\n((?:    (?!\$ ).*\n|\n)*)", (TOP / "README.md").read_text(), re.M)
assert len(examples) == 5, examples
for command, shown in examples:
    if not command.startswith("tmp/main "):
        subprocess.run(command, shell=True, check=True)
        continue

    lines = [line[4:] for line in shown.rstrip().splitlines()]
    pattern = "".join(r"(.*\n)*" if line == "..." else re.escape(line) + "\n" for line in lines)
    run = turtles(server, *command.split()[1:])
    assert run.returncode == 0 and re.fullmatch(pattern, run.stdout), run

run = turtles(server, "NT5561", "NT4915", "PS7179")
assert run.returncode == 0, run
for line in [
    "Turtle 1: green turtle, 5 nests, tagged CR4102, CR4103, NT2207, PS7719, NT5561\n",
    "Turtle 2: green turtle, 2 nests, tagged NT3340, CR1284, NT4915\n",
    "north/433 = south/301\n",
    "Turtles 1 and 3 share CR4103, but they're of different species:\n",
    "Tonight's PS7179 may be PS7719, on Turtle 1.\n",
    "To accept: --approve north/610:CR1284=CR1234\n",
]:
    assert line in run.stdout, (line, run.stdout)

pathlib.Path("approved.txt").write_text("north/610:CR1284=CR1234\n")
for option in [["--approve", "north/610:CR1284=CR1234"], ["--approvals", "approved.txt"]]:
    run = turtles(server, "NT4915", *option)
    assert run.returncode == 0 and "3 nests, tagged CR1233, CR1234, NT3340, NT4915\n" in run.stdout, run

run = turtles(server, "NT4915", partner="nowhere")
assert (run.returncode, run.stdout) == (3, ""), run
