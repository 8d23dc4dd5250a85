#!/usr/bin/env python3
"""Runs the example in README.md, on the built server and a free port."""
import os
import re
import signal
import subprocess
from pathlib import Path

from built import PORT

readme = (Path(__file__).parent.parent / "README.md").read_text().replace("9000", str(PORT))
first_terminal, second_terminal = re.findall(r"```sh\n(.*?)```", readme, re.DOTALL)

os.mkdir("tmp")
os.symlink(os.environ["PROGRAM"], "tmp/main")
server = subprocess.Popen(
    ["bash", "-c", first_terminal.removeprefix("stet build\n").replace("tmp/main", "exec tmp/main")],
    env={**os.environ, "TMPDIR": os.getcwd()},
    stdout=subprocess.PIPE,
)
try:
    assert server.stdout.readline().startswith(b"listening")
    printed = subprocess.run(["bash", "-ec", second_terminal], stdout=subprocess.PIPE, text=True, check=True, timeout=60).stdout
    shown = re.findall(r"^#> (.*)", second_terminal, re.MULTILINE)
    assert re.sub(r"\S+T\d\d:\d\d:\d\dZ", "TIME", printed).splitlines() == shown, printed
    server.send_signal(signal.SIGINT)
    assert server.wait(30) == 0
finally:
    server.kill()
