#!/usr/bin/env python3
"""Runs the event at the top of README.md as it's shown there, and expects the output that's shown."""
import pathlib
import re
import textwrap

import program

project = pathlib.Path(__file__).resolve().parent.parent
blocks = re.findall(r"^    .*\n(?:\n*    .*\n)*", (project / "README.md").read_text(), re.MULTILINE)
event, commands, output = map(textwrap.dedent, blocks[:3])
_, path = commands.splitlines()[-1].split()
assert (project / path).read_text() == event

done = program.run(event.splitlines())
assert (done.returncode, done.stdout) == (0, output), done
