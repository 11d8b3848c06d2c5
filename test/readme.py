#!/usr/bin/env python3
"""Runs the example in README.md, and looks for each reply that it quotes."""
import os
import pathlib
import re
import subprocess
import sys

sys.dont_write_bytecode = True
from support.server import PORT, TOKEN, running

readme = (pathlib.Path(__file__).parent.parent / "README.md").read_text()

# `running` stands in for the first block, which starts the service, and the line that stops it.
_, *blocks = re.findall(r"```sh\n(.*?)```", readme, re.DOTALL)
commands = "".join(blocks).replace(":8080", f":{PORT}").replace("kill $!\n", "")
with running():
    settings = {**os.environ, "ADMIN_TOKEN": TOKEN}
    printed = subprocess.check_output(["bash", "-ec", commands], env=settings, text=True)

quotes = re.findall(r"^> (.*)", readme, re.MULTILINE)
assert quotes and all(quote in printed.splitlines() for quote in quotes), printed
assert '"error"' not in printed, printed
