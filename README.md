# catchup

Builds a static app catalog from its dated history. For each language it publishes the current
index, up to eight change files, and a guide of about a kilobyte that tells a phone what to
download. All of it fits a storage budget, and any server of plain files can host it.

    stet build
    tmp/main example/history.jsonl tmp/mirror --budget 5kB

prints

    edition 13 of 2027-01-08: 2,822 of 5,000 bytes
    de: index of 1,066 bytes, 1 change file, catches up from edition 11
    en: index of 1,064 bytes, 1 change file, catches up from edition 11

`--budget` is in bytes, or has a unit such as `20MB` or `1.5GiB`. `--language` names the language
that the listings are written in, and is `en` by default. The exit code is 1 for a mistake in the
history or a budget that the indexes and guides alone exceed, 2 for a wrong command line, and 3 if
a file can't be read or written.

Run it again on the same folder whenever the history grows. It removes its old files and leaves
yours alone. When you copy the folder to a mirror, send the `.jsonl` files first, then the guides,
and delete last.

## The history
One JSON event on each line, oldest first, as in [example/history.jsonl](example/history.jsonl).
Add events only at the end. **Edition N is the catalog after the first N events.** Every event has
a `date`, a `type` and an `app`, and the fields in brackets may be left out.

| `type` | Other fields | What it does |
|-|-|-|
| `listing` | `name`, `summary`, [`description`], [`license`] | Lists an app, or replaces its listing |
| `release` | `version`, `url`, `bytes`, `sha256` | Adds a release, or replaces that version |
| `translation` | `language`, [`name`], [`summary`], [`description`] | Adds or replaces the app's translation |
| `withdrawal` | [`version`] or [`language`] | Removes that release or translation, or with neither, the whole app |

## What a phone does
An index has a line `{"id":…,"entry":{…}}` for each listing and release, sorted by the bytes of the
id, which is `APP` or `APP/VERSION`. A change file has the same lines, and `{"id":…}` alone for a
removal. Each of these files has its SHA-256 in its name, shortened here in `de.guide.json`:

    {"edition":13,"date":"2027-01-08",
     "index":{"file":"de.index.d5ffe2….jsonl","bytes":1066},
     "changes_since":11,
     "changes":[{"until":13,"file":"de.changes.7008b1….jsonl","bytes":53}]}

1. Download your language's guide. If its `edition` is before yours, that mirror is behind.
2. If you have no index, or your edition is before `changes_since`, download the `index`.
3. Otherwise download each change file whose `until` is after your edition. In any order, put each
   line in place of the one with its id, or remove that one if the new line has no `entry`.
4. Check your sorted lines against the hash in the index's name. They differ only if your copy was
   damaged or the history was rewritten, and then you download the `index`.
5. Remember the guide's `edition`.

If a file is gone, a newer build has replaced it, so start again.

## How spans are chosen
A change file holds the changes of one span of history that still stand, so no line is stored in
two of them. For each language and amount of storage, the planner finds the spans that make the
average phone's download smallest, supposing that most phones are only a few days behind. The
budget then goes to the languages where a byte saves the most. Some may be left unspent.

Ten years of history (73,000 events, 11 languages, indexes of 3.8 MB) take about 1.5 s and 150 MB.
With 5% more storage than the indexes need, a phone that's a week behind downloads under 1% of one.

## What's proved, checked and tested
**Proved**
- For any edits to a language's index and any choice of spans, a phone at any edition that follows
  the guide ends up with just the current entries, removals included. This is about the entries
  that go into each file. Turning events into edits, and entries and guides into JSON, is only
  tested.
- The change files that a phone is sent to never add up to more bytes than the index.
- A guide gives its files' true sizes, and is saved only after all of them have been. That they
  aren't removed while it still names them is only tested.

**Checked on every build,** before anything is saved: the files add up to no more than the budget.

**Tested**
- Phones at every edition of generated histories get a simple model's index, byte for byte, and
  the files fit the budget. Sample phones do so on the ten-year catalog.
- No choice of spans beats the planner's, on small cases. The split among languages is a heuristic.
- Every guide still works after a kill, a power loss or a failing disk, and the next build clears
  up. Two builds at once take turns.
- A refused build leaves the published files as they were, and other people's files are left alone.
