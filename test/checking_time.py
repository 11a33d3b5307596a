#!/usr/bin/env python3
"""Checks that holding a history against the published guides adds at most half to a build."""
import json
import os
import resource
import subprocess

RUNS = 5


def event(kind, number, **fields):
    return json.dumps(dict(date="2027-01-01", type=kind, app=f"a{number}", **fields)) + "\n"


def build_seconds(*options):
    """Returns the processor's time, which other work on the machine disturbs the least."""
    before = sum(resource.getrusage(resource.RUSAGE_CHILDREN)[:2])
    command = [os.environ["PROGRAM"], "history.jsonl", "mirror", "--budget", "1GB", "--shared"]
    subprocess.run([*command, *options], check=True, stdout=subprocess.DEVNULL)
    return sum(resource.getrusage(resource.RUSAGE_CHILDREN)[:2]) - before


def main():
    with open("history.jsonl", "w") as history:
        for number in range(5000):
            history.write(event("listing", number, name="N", summary="0" * 2400))
        for language in range(100):
            history.write(event("translation", 0, language=f"l{language}", name="Notas"))
    build_seconds()
    runs = [(build_seconds("--force"), build_seconds()) for _ in range(RUNS)]
    forced, checked = map(min, zip(*runs))
    print(f"{forced:.2f} s with --force, and {checked:.2f} s without")
    assert checked <= 1.5 * forced


main()
