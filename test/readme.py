#!/usr/bin/env python3
"""Follows README.md as a reader would, in a copy of the project, and expects what it shows."""
import os
import re
import shlex
import shutil
import subprocess
from pathlib import Path

PROJECT = Path(__file__).resolve().parent.parent
here = Path("project").resolve()
shutil.copytree(PROJECT / "src", here / "src")
shutil.copytree(PROJECT / "examples", here / "examples")
for name in ["change_windows.stet", "package.stet"]:
    shutil.copy(PROJECT / name, here)

(here / "tmp").mkdir()
shutil.copy(os.environ["PROGRAM"], here / "tmp" / "main")

# A step is a command with the lines under it, or a block that the reader puts in a file.
STEP = r"^    \$ ([^\n]+)\n((?:    [^$][^\n]*\n)*)|^```(\w+)\n(.*?)^```$"
variables, ran = dict(os.environ), []
for command, shown, language, block in re.findall(STEP, (PROJECT / "README.md").read_text(), re.M | re.S):
    if language == "json":
        copy = here / "tmp" / "granted.json"
        copy.write_text(copy.read_text().replace('"exceptions": {\n', '"exceptions": {\n' + block))
    elif language == "stet":
        (here / "src" / "main.stet").write_text(block)
    elif command == "library=$PWD":
        variables["library"] = str(here)
    elif command.startswith("cd "):
        here = (here / shlex.split(command)[1]).resolve()
    else:
        done = subprocess.run(command, shell=True, cwd=here, env=variables, capture_output=True, text=True)
        exit_code = 1 if shown.lstrip().startswith(("Rejected", "Ask for")) else 0
        assert done.returncode == exit_code, (command, done.stdout, done.stderr)
        if command.startswith("tmp/main"):
            assert done.stdout == re.sub(r"(?m)^    ", "", shown), (command, done.stdout)
        ran.append(command)

# No example has been passed over, and the last one, the library's, gave an answer.
assert [command.split()[1] for command in ran if command.startswith("tmp/main")] == ["next", "check", "ask", "check"]
assert ran[-1] == "stet run" and done.stdout, ran
