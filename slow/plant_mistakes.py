#!/usr/bin/env python3
"""Plants each mistake of mistakes.txt in a copy of the project, and sees that something catches it.

Run it from the project's top. With words, it only plants the mistakes whose lines have one of them.
"""
import re
import shutil
import subprocess
import sys
import tempfile
from collections import namedtuple
from pathlib import Path

Mistake = namedtuple("Mistake", "file catcher title right wrong")


def read_mistakes():
    mistakes = []
    for block in (Path(__file__).parent / "mistakes.txt").read_text().split("\n\n"):
        lines = [line for line in block.splitlines() if not line.startswith("#")]
        if not lines:
            continue
        title, place, *edit = lines
        file, catcher = place.split(", caught by ")
        right, wrong = ("\n".join(line[2:] for line in edit if line[0] == sign) for sign in "-+")
        mistakes.append(Mistake(f"site/{file}", catcher, title, right, wrong))
    return mistakes


def copy_project(folder):
    listing = ["git", "ls-files", "--cached", "--others", "--exclude-standard"]
    for name in subprocess.check_output(listing, text=True).splitlines():
        (folder / name).parent.mkdir(parents=True, exist_ok=True)
        shutil.copy(name, folder / name)


def stet(folder, *arguments):
    done = subprocess.run(["stet", *arguments], cwd=folder, capture_output=True, text=True)
    return done.returncode == 0, done.stdout + done.stderr


def try_catcher(folder, mistake):
    if mistake.catcher == "proof":
        return stet(folder, "prove", "--time-limit", "90")
    return stet(folder, "test", f"site/src/{mistake.catcher}")


def verdict(folder, mistake):
    path = folder / mistake.file
    source = path.read_text()
    if source.count(mistake.right) != 1:
        return "STALE: its text isn't in the file just once"
    if not try_catcher(folder, mistake)[0]:
        return "STALE: its check fails without it"

    path.write_text(source.replace(mistake.right, mistake.wrong))
    try:
        if not stet(folder, "check")[0]:
            return "STALE: it doesn't compile"
        passed, report = try_catcher(folder, mistake)
        if passed:
            return "MISSED"
        place = re.search(r"^(site/\S+?:\d+): (failed|not proved|.*false)", report, re.M)
        return f"caught at {place[1]}" if place else f"UNCLEAR: {report.splitlines()[-1]}"
    finally:
        path.write_text(source)


def main(words):
    mistakes = [
        mistake for mistake in read_mistakes()
        if not words or any(word in " ".join(mistake[:3]) for word in words)
    ]
    caught = 0
    with tempfile.TemporaryDirectory() as folder:
        copy_project(Path(folder))
        for mistake in mistakes:
            outcome = verdict(Path(folder), mistake)
            caught += outcome.startswith("caught")
            print(f"{mistake.title}: {outcome}", flush=True)

    print(f"{caught} of {len(mistakes)} were caught.")
    return 0 if mistakes and caught == len(mistakes) else 1


if __name__ == "__main__":
    sys.exit(main(sys.argv[1:]))
