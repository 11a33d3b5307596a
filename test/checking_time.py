#!/usr/bin/env python3
"""Checks that holding a history against the published guides adds at most half to a build."""
import json
import os
import resource
import shutil
import subprocess
import sys
from collections import namedtuple
from pathlib import Path

RUNS = 5

# Each app has a summary of `letters` and that many `releases`. Each language translates the first
# `translated` apps.
Shape = namedtuple("Shape", "apps letters releases languages translated")
SHAPES = [
    Shape(apps=5000, letters=2400, releases=0, languages=100, translated=1),
    Shape(apps=10000, letters=2400, releases=0, languages=3, translated=1),
    Shape(apps=500, letters=20000, releases=1, languages=30, translated=5),
    Shape(apps=4000, letters=40, releases=5, languages=50, translated=1),
    Shape(apps=2000, letters=1200, releases=0, languages=10, translated=2000),
]


def event(kind, number, day=1, **fields):
    return json.dumps(dict(date=f"2027-01-0{day}", type=kind, app=f"a{number}", **fields)) + "\n"


def events_of(shape):
    for number in range(shape.apps):
        yield event("listing", number, name="N", summary="0" * shape.letters)
        for version in range(shape.releases):
            yield event("release", number, version=str(version), url="a", bytes=1, sha256="0f" * 32)
    for language in range(shape.languages):
        for number in range(shape.translated):
            yield event("translation", number, language=f"l{language}", name="Notas")


def build_seconds(history, folder, *options):
    """Returns the processor's time, which other work on the machine disturbs the least."""
    before = sum(resource.getrusage(resource.RUSAGE_CHILDREN)[:2])
    command = [os.environ["PROGRAM"], history, folder, "--budget", "1GB", "--shared", *options]
    subprocess.run(command, check=True, stdout=subprocess.DEVNULL)
    return sum(resource.getrusage(resource.RUSAGE_CHILDREN)[:2]) - before


def rebuild_seconds(*options):
    shutil.copytree("published", "mirror", copy_function=os.link)
    seconds = build_seconds("today.jsonl", "mirror", *options)
    shutil.rmtree("mirror")
    return seconds


def is_quick(shape):
    events = "".join(events_of(shape))
    Path("yesterday.jsonl").write_text(events)
    Path("today.jsonl").write_text(events + event("listing", "new", day=2, name="N", summary="S"))
    build_seconds("yesterday.jsonl", "published")
    runs = [(rebuild_seconds("--force"), rebuild_seconds()) for _ in range(RUNS)]
    shutil.rmtree("published")
    forced, checked = map(min, zip(*runs))
    print(f"{shape}: {forced:.2f} s with --force, and {checked:.2f} s without")
    return checked <= 1.5 * forced


def main():
    slow = [shape for shape in SHAPES if not is_quick(shape)]
    if slow:
        sys.exit(f"the checks added more than half for {slow}")


main()
