"""Runs README.md's steps for backing up and restoring, just as they're printed."""
import pathlib
import re
import subprocess

README = (pathlib.Path(__file__).resolve().parent.parent / "README.md").read_text()
SECTION = README.split("### Backing up and restoring\n")[1].split("\n#")[0]
BACK_UP, RESTORE = re.findall(r"(?:^    .*\n)+", SECTION, re.MULTILINE)


def follow(steps):
    return subprocess.run(["sh"], input=steps, capture_output=True, text=True)


def complete(steps):
    outcome = follow(steps)
    assert outcome.returncode == 0 and not outcome.stderr, outcome
