#!/usr/bin/env python3
"""Runs each example in README.md on a copy of example/, and compares what it prints with what's shown."""
import os
import re
import shutil
import subprocess
from pathlib import Path

PROJECT = Path(__file__).resolve().parent.parent


def contents(folder):
    return {path.name: path.read_bytes() for path in folder.iterdir()}


if __name__ == "__main__":
    shutil.copytree(PROJECT / "example", "example")
    os.makedirs("tmp", exist_ok=True)

    readme = (PROJECT / "README.md").read_text()
    examples = re.findall(r"```sh\ntmp/main (.*)\n```\n\n```text\n([^`]*)```", readme)
    assert examples and len(examples) == readme.count("```sh"), examples
    for arguments, shown in examples:
        printed = subprocess.check_output([os.environ["PROGRAM"], *arguments.split()], text=True)
        assert printed == shown, printed
        assert contents(Path("example")) == contents(PROJECT / "example"), arguments
