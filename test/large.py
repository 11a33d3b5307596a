#!/usr/bin/env python3
"""Builds ten years of a large catalog with $PROGRAM, and follows the guides as phones would."""
import datetime
import hashlib
import json
import os
import random
import re
import subprocess
import sys
from pathlib import Path

DAYS = 3650
EVENTS_PER_DAY = 20
LANGUAGES = "ar de es fr hi ja pl pt-br ru zh-hans".split()
CHECKED_LANGUAGES = ["en", "pt-br"]
MIRROR = Path("mirror")
rng = random.Random(1)


def words(count):
    return " ".join(rng.choices(["free", "notes", "карта", "音楽", '"fast"', "sync\n"], k=count))


def new_name(names, number):
    """Some apps are named after another, so that they sort between it and its releases."""
    if names and rng.random() < 0.2:
        return f"{rng.choice(names)}{rng.choice('.-_')}Beta{number}"
    return f"org.example.app{number}"


def next_event(apps, names, number):
    """Returns an event that's valid for these apps, without its date."""
    roll = rng.random()
    if roll < 0.08 or not names:
        name = new_name(names, number) if roll < 0.06 or not names else rng.choice(names)
        return dict(type="listing", app=name, name=words(2), summary=words(6), description=words(60))
    name = rng.choice(names)
    releases, translations = apps[name]["release"], apps[name]["translation"]
    if roll < 0.09:
        return dict(type="withdrawal", app=name)
    if roll < 0.11 and translations:
        return dict(type="withdrawal", app=name, language=rng.choice(list(translations)))
    if roll < 0.35:
        return dict(type="translation", app=name, language=rng.choice(LANGUAGES), summary=words(6))
    if len(releases) >= 3:
        return dict(type="withdrawal", app=name, version=next(iter(releases)))
    return dict(type="release", app=name, version=f"1.{number}", url=f"apks/{number}.apk",
                bytes=rng.randrange(10**8), sha256=f"{rng.getrandbits(256):064x}")


def apply_event(apps, names, event):
    name, kind = event["app"], event["type"]
    if name not in apps:
        apps[name] = {"release": {}, "translation": {}}
        names.append(name)
    app = apps[name]
    if kind == "listing":
        app["listing"] = event
    elif kind == "release":
        app["release"][event["version"]] = event
    elif kind == "translation":
        app["translation"][event["language"]] = event
    elif "version" in event:
        del app["release"][event["version"]]
    elif "language" in event:
        del app["translation"][event["language"]]
    else:
        del apps[name]
        names.remove(name)


def index_lines(apps, language):
    entries = {}
    for name, app in apps.items():
        listing = app["listing"] | app["translation"].get(language, {}) | {"type": "listing"}
        entries[name] = {key: listing[key] for key in ["type", "name", "summary", "description"]}
        for version, release in app["release"].items():
            fields = ["type", "date", "url", "bytes", "sha256"]
            entries[f"{name}/{version}"] = {key: release[key] for key in fields}
    encode = json.JSONEncoder(ensure_ascii=False, separators=(",", ":")).encode
    return {id: encode({"id": id, "entry": entry}).encode() + b"\n" for id, entry in entries.items()}


def write_history():
    """Returns some phones, each as its edition, its language and the lines that it holds."""
    last = DAYS * EVENTS_PER_DAY
    editions = {last - days * EVENTS_PER_DAY for days in [0, 1, 7, 30, 365, 3000]} | {last - 1}
    apps, names, phones = {}, [], []
    with open("history.jsonl", "w") as history:
        for number in range(last):
            date = datetime.date(2017, 1, 1) + datetime.timedelta(number // EVENTS_PER_DAY)
            event = next_event(apps, names, number) | {"date": str(date)}
            print(json.dumps(event), file=history)
            apply_event(apps, names, event)
            if number + 1 in editions:
                phones += [(number + 1, tag, index_lines(apps, tag)) for tag in CHECKED_LANGUAGES]
    return phones


def build(budget, history="history.jsonl"):
    command = [os.environ["PROGRAM"], history, MIRROR, "--budget", str(budget)]
    return subprocess.run(command, capture_output=True, text=True)


def catch_up(edition, language, held):
    """Checks that the phone gets the current index, and returns its download as a share of that."""
    guide = json.loads((MIRROR / f"{language}.guide.json").read_bytes())
    if edition < guide["changes_since"]:
        return 1.0
    lines, downloaded = dict(held), 0
    for link in guide["changes"]:
        if link["until"] > edition:
            for line in (MIRROR / link["file"]).read_bytes().splitlines(keepends=True):
                downloaded += len(line)
                change = json.loads(line)
                lines.pop(change["id"], None)
                if "entry" in change:
                    lines[change["id"]] = line
    index = b"".join(lines[id] for id in sorted(lines, key=str.encode))
    assert guide["index"]["file"] == f"{language}.index.{hashlib.sha256(index).hexdigest()}.jsonl"
    assert downloaded <= len(index)
    return downloaded / len(index)


def check_mirror(budget):
    named = set()
    for language in ["en"] + LANGUAGES:
        path = MIRROR / f"{language}.guide.json"
        guide = json.loads(path.read_bytes())
        assert path.stat().st_size < 1500
        assert len(guide["changes"]) <= 8
        assert guide["changes"], f"{language} got none of the room"
        named |= {path.name} | {link["file"] for link in [guide["index"]] + guide["changes"]}
    assert {path.name for path in MIRROR.iterdir()} == named
    assert sum(path.stat().st_size for path in MIRROR.iterdir()) <= budget


def main():
    phones = write_history()
    smallest = int(re.search(r"need (\d+) bytes", build(0).stderr)[1])
    events = Path("history.jsonl").read_bytes().splitlines(keepends=True)
    Path("yesterday.jsonl").write_bytes(b"".join(events[:-EVENTS_PER_DAY]))
    assert build(smallest * 3, "yesterday.jsonl").returncode == 0
    for budget in [smallest * 3, smallest * 21 // 20]:
        result = build(budget)
        if result.returncode != 0:
            sys.exit(result.stderr)
        print(result.stdout)
        check_mirror(budget)
        for edition, language, held in phones:
            share = catch_up(edition, language, held)
            days_behind = DAYS - edition / EVENTS_PER_DAY
            print(f"{language}, {days_behind:.2f} days behind: {share:.2%} of the index")
            assert days_behind > 7 or share < 0.02

    stale = build(smallest * 3, "yesterday.jsonl")
    assert stale.returncode == 1 and "but edition 73000 is published" in stale.stderr
    check_mirror(budget)


main()
