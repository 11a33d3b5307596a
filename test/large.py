#!/usr/bin/env python3
"""Builds ten years of a large catalog with $PROGRAM, and follows the guides as phones would."""
import datetime
import hashlib
import json
import os
import random
import re
import subprocess
import sys
from pathlib import Path

DAYS = 3650
EVENTS_PER_DAY = 20
LANGUAGES = "ar de es fr hi ja pl pt-br ru zh-hans".split()
CHECKED_LANGUAGES = ["en", "pt-br"]
MIRROR = Path("mirror")
rng = random.Random(1)


def words(count):
    return " ".join(rng.choices(["free", "notes", "карта", "音楽", '"fast"', "sync\n"], k=count))


def new_name(names, number):
    """Some apps are named after another, so that they sort between it and its releases."""
    if names and rng.random() < 0.2:
        return f"{rng.choice(names)}{rng.choice('.-_')}Beta{number}"
    return f"org.example.app{number}"


def next_event(apps, names, number):
    """Returns an event that's valid for these apps, without its date."""
    roll = rng.random()
    if roll < 0.08 or not names:
        name = new_name(names, number) if roll < 0.06 or not names else rng.choice(names)
        return dict(type="listing", app=name, name=words(2), summary=words(6), description=words(60))
    name = rng.choice(names)
    releases, translations = apps[name]["release"], apps[name]["translation"]
    if roll < 0.09:
        return dict(type="withdrawal", app=name)
    if roll < 0.11 and translations:
        return dict(type="withdrawal", app=name, language=rng.choice(list(translations)))
    if roll < 0.35:
        return dict(type="translation", app=name, language=rng.choice(LANGUAGES), summary=words(6))
    if len(releases) >= 3:
        return dict(type="withdrawal", app=name, version=next(iter(releases)))
    return dict(type="release", app=name, version=f"1.{number}", url=f"apks/{number}.apk",
                bytes=rng.randrange(10**8), sha256=f"{rng.getrandbits(256):064x}")


def apply_event(apps, names, event):
    name, kind = event["app"], event["type"]
    if name not in apps:
        apps[name] = {"release": {}, "translation": {}}
        names.append(name)
    app = apps[name]
    if kind == "listing":
        app["listing"] = event
    elif kind == "release":
        app["release"][event["version"]] = event
    elif kind == "translation":
        app["translation"][event["language"]] = event
    elif "version" in event:
        del app["release"][event["version"]]
    elif "language" in event:
        del app["translation"][event["language"]]
    else:
        del apps[name]
        names.remove(name)


def index_lines(apps, language):
    entries = {}
    for name, app in apps.items():
        listing = app["listing"] | app["translation"].get(language, {}) | {"type": "listing"}
        entries[name] = {key: listing[key] for key in ["type", "name", "summary", "description"]}
        for version, release in app["release"].items():
            fields = ["type", "date", "url", "bytes", "sha256"]
            entries[f"{name}/{version}"] = {key: release[key] for key in fields}
    encode = json.JSONEncoder(ensure_ascii=False, separators=(",", ":")).encode
    return {id: encode({"id": id, "entry": entry}).encode() + b"\n" for id, entry in entries.items()}


def write_history():
    """Returns the lines that some phones hold, by their editions and languages."""
    last = DAYS * EVENTS_PER_DAY
    editions = {last - days * EVENTS_PER_DAY for days in [0, 1, 7, 30, 365, 3000]} | {last - 1}
    apps, names, phones = {}, [], {}
    with open("history.jsonl", "w") as history:
        for number in range(last):
            date = datetime.date(2017, 1, 1) + datetime.timedelta(number // EVENTS_PER_DAY)
            event = next_event(apps, names, number) | {"date": str(date)}
            print(json.dumps(event), file=history)
            apply_event(apps, names, event)
            if number + 1 in editions:
                phones |= {(number + 1, tag): index_lines(apps, tag) for tag in CHECKED_LANGUAGES}
    return phones


def build(budget, history="history.jsonl", options=()):
    command = [os.environ["PROGRAM"], history, MIRROR, "--budget", str(budget), *options]
    return subprocess.run(command, capture_output=True, text=True)


def smallest_budget(options=()):
    return int(re.search(r"need (\d+) bytes", build(0, options=options).stderr)[1])


def read_guide(language):
    return json.loads((MIRROR / f"{language}.guide.json").read_bytes())


def apply_file(lines, link):
    for line in (MIRROR / link["file"]).read_bytes().splitlines(keepends=True):
        change = json.loads(line)
        lines.pop(change["id"], None)
        if "entry" in change:
            lines[change["id"]] = line


def follow(part, edition, language, held):
    """Checks that the phone gets the part's index, and returns its lines and the bytes it took."""
    if edition < part["changes_since"]:
        lines, links = {}, [part["index"]]
    else:
        lines, links = dict(held), [link for link in part["changes"] if link["until"] > edition]
    for link in links:
        apply_file(lines, link)
    index = b"".join(lines[id] for id in sorted(lines, key=str.encode))
    assert part["index"]["file"] == f"{language}.index.{hashlib.sha256(index).hexdigest()}.jsonl"
    downloaded = sum((MIRROR / link["file"]).stat().st_size for link in links)
    assert downloaded <= len(index)
    return lines, downloaded


def catch_up(phones, edition, language):
    """Checks that the phone gets the current index, and returns its download as a share of that."""
    guide, held = read_guide(language), phones[edition, language]
    if "shared" in guide:
        shared = phones[edition, "en"]
        own = {id: line for id, line in held.items() if line != shared[id]}
        shared, shared_bytes = follow(guide["shared"], edition, "en", shared)
        own, own_bytes = follow(guide["own"], edition, language, own)
        lines, downloaded = shared | own, shared_bytes + own_bytes
    else:
        lines, downloaded = follow(guide, edition, language, held)
    assert lines == phones[DAYS * EVENTS_PER_DAY, language]
    return downloaded / sum(map(len, lines.values()))


def check_list(names):
    """Checks the list as the README tells volunteers to, and that it has just these names."""
    subprocess.run(["sha256sum", "-c", "--quiet", "--strict", "SHA256SUMS"], cwd=MIRROR, check=True)
    lines = (MIRROR / "SHA256SUMS").read_text().splitlines()
    assert [line.split("  ")[1] for line in lines] == sorted(names)


def check_mirror(budget, options):
    named = set()
    for language in ["en"] + LANGUAGES:
        path = MIRROR / f"{language}.guide.json"
        guide = read_guide(language)
        parts = [guide["shared"], guide["own"]] if "shared" in guide else [guide]
        assert path.stat().st_size < 1500 * len(parts)
        named.add(path.name)
        for part in parts:
            assert len(part["changes"]) <= 8
            assert part["changes"], f"{language} got none of the room"
            named |= {link["file"] for link in [part["index"]] + part["changes"]}
    if "--checksums" in options:
        check_list(named)
        named.add("SHA256SUMS")
    assert {path.name for path in MIRROR.iterdir()} == named
    assert sum(path.stat().st_size for path in MIRROR.iterdir()) <= budget


def main():
    phones = write_history()
    smallest, smallest_shared = smallest_budget(), smallest_budget(["--shared"])
    assert smallest_shared < smallest / 3
    events = Path("history.jsonl").read_bytes().splitlines(keepends=True)
    Path("yesterday.jsonl").write_bytes(b"".join(events[:-EVENTS_PER_DAY]))
    assert build(smallest * 3, "yesterday.jsonl").returncode == 0
    for budget, options in [
        (smallest * 3, []),
        (smallest_shared * 21 // 20, ["--shared"]),
        (smallest_shared * 21 // 20, ["--shared", "--checksums"]),
        (smallest * 21 // 20, ["--checksums"]),
        (smallest, ["--shared", "--whole", "de,fr"]),
        (smallest * 21 // 20, []),
    ]:
        result = build(budget, options=options)
        if result.returncode != 0:
            sys.exit(result.stderr)
        print(result.stdout)
        check_mirror(budget, options)
        for edition, language in phones:
            share = catch_up(phones, edition, language)
            days_behind = DAYS - edition / EVENTS_PER_DAY
            print(f"{language}, {days_behind:.2f} days behind: {share:.2%} of the index")
            assert days_behind > 7 or share < 0.02

    stale = build(smallest * 3, "yesterday.jsonl")
    assert stale.returncode == 1 and "but edition 73000 is published" in stale.stderr
    check_mirror(budget, options)


main()
