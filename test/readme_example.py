#!/usr/bin/env python3
"""Runs the example under "Try it" in README.md, and compares what it prints with what's shown."""
import os
import re
import subprocess
import sys

sys.dont_write_bytecode = True
from queue_harness import PROGRAM, case, read


def without_what_varies(text):
    """Returns each line's words, without the user, the peak and the time in a row of the list."""
    row = r"^( *1 +)\S+( .* )1[01]\d\.\dM( .* )0:00:0\d"
    return [line.split() for line in re.sub(row, r"\1USER\2PEAK\3TIME", text, flags=re.MULTILINE).splitlines()]


@case()
def the_example_runs_as_shown():
    readme = read(os.path.join(os.path.dirname(__file__), "..", "README.md"))
    section = readme.partition("## Try it")[2].partition("\n## ")[0]
    lines = [line.removeprefix("    ") for line in section.splitlines(True) if line.startswith("    ")]
    commands = "".join(line.removeprefix("$ ") for line in lines if line.startswith("$ "))
    shown = "".join(line for line in lines if not line.startswith("$ "))
    assert "memq submit" in commands

    os.mkdir("bin")
    os.symlink(PROGRAM, "bin/memq")
    variables = {**os.environ, "PATH": os.path.abspath("bin") + os.pathsep + os.environ["PATH"]}
    # If the example hangs, `timeout` stops its daemon too.
    result = subprocess.run(["timeout", "60", "sh", "-c", commands + "wait"], env=variables, capture_output=True, text=True)
    assert result.returncode == 0 and result.stderr == "", result
    assert without_what_varies(result.stdout) == without_what_varies(shown), result.stdout
