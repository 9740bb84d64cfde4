"""Reads README.md's examples, and runs its steps for backing up and restoring as they're printed."""
import pathlib
import re
import subprocess
import textwrap

README = (pathlib.Path(__file__).resolve().parent.parent / "README.md").read_text()


def blocks(heading):
    """Returns the indented blocks in a section."""
    section = README.split(f"\n## {heading}\n")[1].split("\n## ")[0]
    return [textwrap.dedent(block) for block in re.findall(r"(?:^    .*\n)+", section, re.MULTILINE)]


BACK_UP, RESTORE = blocks("Backing up and restoring")


def follow(steps):
    return subprocess.run(["sh"], input=steps, capture_output=True, text=True)


def complete(steps):
    outcome = follow(steps)
    assert outcome.returncode == 0 and not outcome.stderr, outcome
