#!/usr/bin/env python3
"""Runs each example of README.md in a new tool, by the steps that the page gives."""
import re
import subprocess
import tempfile
from pathlib import Path

PACKAGE = Path.cwd()


def stet(folder, *arguments):
    done = subprocess.run(["stet", *arguments], cwd=folder, capture_output=True, text=True)
    assert done.returncode == 0, done.stdout + done.stderr
    return done.stdout


def run_example(code, uses_files):
    with tempfile.TemporaryDirectory() as folder:
        stet(folder, "new", "my_tool", "tool", "empty")
        tool = Path(folder, "my_tool")
        stet(tool, "add", PACKAGE, "local/rangefilter")
        (tool / "src/main.stet").write_text(code)
        if uses_files:
            stet(tool, "needs", "--fix")
        return stet(tool, "run").splitlines()


if __name__ == "__main__":
    querying, saving = re.findall(r"```stet\n(.*?)```", Path("README.md").read_text(), re.DOTALL)
    assert run_example(querying, uses_files=False) == [
        "nothing there",
        "look, starting at 30000",
        "nothing there",
        "keys from 0 to 9990000",
    ]
    assert run_example(saving, uses_files=True) == ["possibly_occupied(matched(22000))"]
