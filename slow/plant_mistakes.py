#!/usr/bin/env python3
"""Plants each mistake of mistakes.txt in a copy of the project, and sees that it's caught.

With arguments, it plants only the mistakes whose titles contain one of them.
"""
import shutil
import subprocess
import sys
import tempfile
from pathlib import Path

HERE = Path(__file__).resolve().parent


def read_mistakes(words):
    for block in (HERE / "mistakes.txt").read_text().split("\n\n")[1:]:
        title, where, right, wrong = block.splitlines()
        file, check = where.split(", caught by ")
        if not words or any(word in title for word in words):
            yield title, file, check, right.removeprefix("- "), wrong.removeprefix("+ ")


def passes(project, *command):
    return subprocess.run(["stet", *command], cwd=project, capture_output=True).returncode == 0


def command_for(check):
    return ["prove", "--time-limit", "90"] if check == "proof" else ["test", f"site/src/{check}"]


def plant(project, file, check, right, wrong):
    path = project / "site/src" / file
    source = path.read_text()
    if source.count(right) != 1:
        return "OUT OF DATE"
    path.write_text(source.replace(right, wrong))
    try:
        if not passes(project, "check"):
            return "DOESN'T COMPILE"
        return "MISSED" if passes(project, *command_for(check)) else "caught"
    finally:
        path.write_text(source)


def main():
    mistakes = list(read_mistakes(sys.argv[1:]))
    with tempfile.TemporaryDirectory() as folder:
        project = Path(folder, "project")
        shutil.copytree(HERE.parent, project, ignore=shutil.ignore_patterns(".git", "tmp", "dist"))
        for check in sorted({mistake[2] for mistake in mistakes}):
            if not passes(project, *command_for(check)):
                sys.exit(f"{check} fails with nothing planted")

        caught = 0
        for title, *mistake in mistakes:
            outcome = plant(project, *mistake)
            caught += outcome == "caught"
            print(f"{outcome}: {title}", flush=True)

    print(f"{caught} of {len(mistakes)} were caught.")
    sys.exit(0 if caught == len(mistakes) else 1)


main()
