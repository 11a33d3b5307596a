# catchup

`catchup` publishes an app catalog on mirrors that can only serve plain files. You write the
catalog's history, which is a dated list of listings, releases, translations and withdrawals. For
each language, a build turns that into three kinds of file, and keeps them all within your budget
for storage.

- The **index** is the whole catalog as it is now.
- Up to eight **change files** let a phone that's behind catch up without downloading the index.
- The **guide**, of about a kilobyte, tells a phone which of those to download.

## A first catalog
Run this in the project's folder. It builds the program, writes a history of three events and
publishes it in tmp/mirror.

    stet build
    cat > tmp/history.jsonl <<'END'
    {"date":"2027-01-02","type":"listing","app":"notes","name":"Notes","summary":"Jot things down"}
    {"date":"2027-01-02","type":"listing","app":"maps","name":"Maps","summary":"Find your way"}
    {"date":"2027-01-05","type":"translation","app":"notes","language":"de","name":"Notizen"}
    END
    tmp/main tmp/history.jsonl tmp/mirror --budget 5kB

The last command prints a summary:

    edition 3 of 2027-01-05: 686 of 5,000 bytes
    de: index of 168 bytes, 0 change files, catches up from edition 3
    en: index of 166 bytes, 0 change files, catches up from edition 2

Whenever something changes, add an event at the end and run the same command again. It replaces its
old files, and the folder is then ready to serve or to copy to a mirror.

## Writing a history
A history has one JSON event on each line, oldest first, and blank lines are skipped. Add events
only at the end. **Edition N is the catalog after the first N events,** so you can publish several
editions in a day. Every event has a `date`, a `type` and an `app`, and the fields in brackets may
be left out. [example/history.jsonl](example/history.jsonl) has each type.

| `type` | Other fields | What it does |
|-|-|-|
| `listing` | `name`, `summary`, [`description`], [`license`] | It lists an app, or replaces its listing and keeps its releases and translations. |
| `release` | `version`, `url`, `bytes`, `sha256` | It adds a release, or replaces that version. |
| `translation` | `language`, [`name`], [`summary`], [`description`] | It adds or replaces the app's translation. |
| `withdrawal` | [`version`] or [`language`] | It removes that release or translation. With neither, it removes the app and all that it had. |

An app's id has only ASCII letters, digits, `.`, `_` and `-`. A language's tag, such as `de` or
`pt-br`, starts with a letter and has at most 64 lower-case letters, digits and `-`. A field that
isn't translated keeps the listing's words, and `pt-br` doesn't fall back on `pt`.

A build stops at a mistake, and says which line has it. It's a mistake for an event to be about an
app that isn't listed, to withdraw what isn't there, to have an unknown field or a blank text, or to
be dated before the event above it. An empty history is refused too.

To undo an event, add another, such as a withdrawal or the old listing again. Take care over three
things that a build can't notice.
- **A mistyped year holds up later events,** since their true dates come before it. It also costs
  most of the change files, since every phone seems years behind. Correcting it can need `--force`.
- **A mistyped language stays.** Every language that has ever had a translation is published, even
  once that's been withdrawn.
- **An old translation hides a newer listing's words,** even a warning. So when you change a
  listing, replace or withdraw its translations too.

## Publishing
    tmp/main HISTORY FOLDER --budget SIZE [OPTIONS]

| Option | What it does |
|-|-|
| `--budget SIZE` | It limits the catalog's files. The size is in bytes, or has a unit, as in `20MB` or `1.5GiB`. |
| `--language TAG` | It names the language that the listings are written in, which is `en` by default. |
| `--force` | It publishes even if that [undoes what's published](#undoing-whats-published). |
| `--checksums` | It also publishes `SHA256SUMS`, for [checking a mirror](#checking-a-mirror). |
| `--shared` | It [stores the lines that languages share only once](#storing-shared-lines-once). |
| `--whole TAG,TAG` | With `--shared`, these languages keep a whole index and the usual guide. |

| Exit code | What it means |
|-|-|
| 1 | The history has a mistake or lacks a `--whole` language, the budget is too small even with no change files, or the build would undo what's published. |
| 2 | The command line is wrong. |
| 3 | A file can't be read or written, or something else has a name that the build needs. |
| 101 | The program panicked, or it published the catalog but couldn't print the summary. |

A build locks the folder itself, and waits for any other that's using it. So **don't run it under
`flock` on that folder,** where it hangs.

### Undoing what's published
Before it changes anything, a build holds the history against each guide in the folder. So **a build
into a fresh folder can't notice a stale history,** and you should keep the folder between builds.
If nothing else has stopped a build, it's refused for the first of these that applies, and among
guides for the one whose name sorts first.

1. A guide's edition is after the history's last.
2. It would replace a guide of edition N, and the first N events don't give that guide's index. For
   a guide that `--shared` made, they have to give both of its indexes, with this build's listings'
   language as the shared one.
3. It would remove a guide, as with a wrong `--language`, or a copy of a guide under another name.
4. It would remove a language's index or change file while something other than a guide has that
   language's guide's name, such as a damaged guide or a link.

Each guide is judged by its own edition, so a build that was cut short can simply be run again. A
missing or damaged index is published anew, and files whose guide is missing are cleared away. An
edit to an old event isn't noticed if it leaves those indexes the same, such as one to an app that
has since been withdrawn. A phone that's behind may then fail its check of the hash, and download
the index.

`--force` skips these four checks and no others. After a forced rollback, phones that are ahead take
the mirror to be behind, and keep what they have until the history reaches their edition again. Then
they download the whole index if their lines don't match its hash. Phones whose language was removed
find no guide.

### Other files in the folder
A build only removes or replaces the catalog's own files, even with `--force`. If something else has
a name that it needs, it's refused before anything changes, until you've moved that away. That goes
for anything but a guide at a guide's name, anything but a build's list at `SHA256SUMS`, and
anything but a plain file at the name of an index or a change file.

Where an index's or a change file's name isn't needed, a folder is left alone, but **a symbolic link
is removed as an old file.** Its target may go first, which breaks the link's guide until that's
replaced too. So keep tools that turn identical files into links away from the folder.

**Compressed copies of guides go stale.** A build leaves `en.guide.json.gz` as it was, and a server
that prefers it would send phones to files that are gone. Make such copies again after each build.

### Room for a build
A build replaces one language at a time, and removes that one's old files before it starts the next.
Languages that `--force` removes go first. So **leave room beyond the budget for your largest
language's files,** which take at most about twice its index. If some languages shrink, add what
they shrink by, since they may come last. That happens when a new one takes part of their room, when
you start to use `--shared`, or when you lower the budget.

If the folder was built with `--shared`, the old shared files stay until the last guide that names
them has been replaced. So leave room for those and for the largest of the other languages, and
again for what those shrink by. A build that's cut short can leave one more set of shared files,
until a later build finishes.

## Copying to a mirror
To copy the folder in as little room as a build needs, and keep every guide working, go in this
order. In steps 2 to 4, keep any file that a guide on the mirror still names.
1. Delete an earlier build's `SHA256SUMS`, even if the folder no longer has one.
2. For each language that's gone, delete its guide, and then its `.jsonl` files.
3. Send the listings' language's new `.jsonl` files, then its guide, and then delete its `.jsonl`
   files that the folder no longer has.
4. Do the same for each other language, one at a time.
5. Delete the old shared files, which are any `.jsonl` files of the catalog's that the folder no
   longer has.
6. Send the new `SHA256SUMS` last, if there is one, and check the mirror.

### Checking a mirror
With `--checksums`, a build lists the hash of each of its indexes, change files and guides in
`SHA256SUMS`. Phones never download the list. It counts toward the budget, at about 150 bytes for
each index or change file.

    tmp/main example/history.jsonl tmp/checked --budget 5kB --checksums

The summary then ends with the number of files that are listed:

    edition 13 of 2027-01-08: 3,570 of 5,000 bytes
    de: index of 1,066 bytes, 1 change file, catches up from edition 11
    en: index of 1,064 bytes, 1 change file, catches up from edition 11
    SHA256SUMS: 6 files listed, 748 bytes

Once you've copied the catalog, run this in its folder on the mirror:

    sha256sum -c --strict SHA256SUMS

It prints `OK` for each file that arrived whole. If one is missing or damaged, it prints `FAILED`
and exits with 1, so send that one again. It doesn't look at other files, such as the apps.

- **`sha256sum -c` can pass a list that arrived cut short.** So use `--strict`, and compare the
  number of `OK`s with the summary's.
- **A list that someone added to goes stale.** It then counts as theirs, so a build leaves it as it
  is, or with `--checksums` is refused. Keep the hashes of your apps under another name.
- A build removes the old list before it changes any published file, and writes the new one last. So
  one that's cut short may leave none, and one without `--checksums` does. Neither needs `--force`.

## Storing shared lines once
Most lines of an index are the same in every language. With `--shared`, the index and change files
of the listings' language are the **shared part**, and that language's guide stays as it is. Every
other language gets a two-part guide, and publishes only its **own part**, which has the lines that
differ and change files for those.

    tmp/main example/translations.jsonl tmp/shared --budget 10kB --shared --whole de

Here French shares the English files, and German stays whole:

    edition 13 of 2027-02-02: 4,119 of 10,000 bytes
    de: index of 1,269 bytes, 1 change file, catches up from edition 10
    en: index of 1,256 bytes, 1 change file, catches up from edition 10
    fr: own index of 0 bytes, 0 change files, catches up from edition 12

**Phone apps must know the two-part guide before you use `--shared`.** An older app finds no `index`
in it, and can't update. A language can change form from one build to the next, without `--force`.

Sharing costs the phones of a two-part language something, so keep one whole if that's too much.
- **A first download can be twice the whole index,** since each translated listing comes in both
  parts. A changed listing can come twice as well.
- When its language changes to two parts, a phone downloads both indexes, even if it's up to date.
  When it changes back, the phone carries on from what it has.
- The guide can be twice as large, and can name up to eight change files for each part.

## What a phone does
An index has a line `{"id":…,"entry":{…}}` for each listing and release, sorted by the bytes of the
id, which is `APP` or `APP/VERSION`. A change file has the same lines, and `{"id":…}` alone for a
removal. Each of these files has its SHA-256 in its name, which is shortened here in the
`de.guide.json` of example/history.jsonl:

    {"edition":13,"date":"2027-01-08",
     "index":{"file":"de.index.d5ffe2….jsonl","bytes":1066},
     "changes_since":11,
     "changes":[{"until":13,"file":"de.changes.7008b1….jsonl","bytes":53}]}

1. Download your language's guide. If its `edition` is before yours, that mirror is behind.
2. If you have no index, or your edition is before `changes_since`, download the `index`.
3. Otherwise download each change file whose `until` is after your edition. In any order, put each
   line in place of the one with its id, or remove that one if the new line has no `entry`.
4. Check your sorted lines against the hash in the index's name. They differ only if your copy was
   damaged or the history was rewritten, and then you download the `index`.
5. Remember the guide's `edition`.

If a file is gone, a newer build has replaced it, so start again.

A two-part guide has the same three fields for each part, and `shared` repeats those of the
listings' language's guide from the same build:

    {"edition":…,"date":…,
     "shared":{"index":…,"changes_since":…,"changes":…},
     "own":{"index":…,"changes_since":…,"changes":…}}

- Store the two parts separately, and follow steps 2 to 4 for each. Then remember the `edition`.
- Your index is the shared lines, with your own lines in place of those with the same ids. An own
  index may be empty. A removal in the own part means that the shared line applies again, if any.
- If you hold only a whole index, download both parts' indexes.
- If you hold two parts and find a guide of the first form, merge them and carry on from step 2.

In a part with no change files, `changes_since` is the last edition that changed that part, or 0.

## How spans are chosen
A change file holds the changes of one span of history that still stand, so no line is stored in
two of them. For each language and amount of storage, the planner finds the spans that make the
average phone's download smallest, supposing that most phones are only a few days behind. Each
part's spans are chosen in that way, and what a shared span saves counts for every language that
uses it.

The room is then given out a step at a time. Each step moves one language or part to a larger choice
of spans: of all the moves that still fit, the one where a byte saves the most. A tie goes to the
tag that sorts first, though a longer tag makes a link cost a little more. By the planner's count a
larger budget never saves less in all, but it may trade one language's change file for another's.

The split isn't always the best possible, since no step is taken back. A small change file that
saves more for each byte can take the last bytes that a far larger one needed. The larger one is
then left out, even if it would have saved much more in all, and its room may stay unspent. That
matters most when the budget has room for only a few change files.

Spans start only where a day ends. So a phone that updated during a day downloads that day's changes
again, or the index if they're too large.

## Time and memory
These figures are for the kind of history that [test/large.py](test/large.py) makes. Ten years of it
have 73,000 events, 11 languages and indexes of 3.8 MB, and take about 1.5 s and 150 MB to build.
With 5% more storage than the indexes need, a phone that's a week behind downloads under 1% of one.
With `--shared`, the indexes and guides take 10 MB in place of 41 MB.

The time grows with events times languages, and a build holds all its files in memory. So 400,000
such events in 100 languages took 77 to 103 s, and 2.6 GB. With `--shared` they take somewhat less
time, and far less memory.

Checking the published guides adds up to about 40% with one language, and about 10% with many. Two
builds can take longer. **The checks may add more than half to the first build with `--shared`,**
and can more than double its time, since they hash each language's old whole index. A build that
follows one that was cut short replays the history again wherever a guide's edition differs from
that of the one before it.

## What's proved, checked and tested
The proofs start from the events and options once they've been read, and end at the calls that save
and remove files. They suppose that nothing else changes the folder during a build, and they don't
rule out a panic. [src/meaning.stet](src/meaning.stet) says what a history means.

The proved rules rely on three jobs that are only tested. One is reading the history's lines and the
options. Another is telling the catalog's file names from others, and a build's `SHA256SUMS` from
someone else's. The third is clearing away the hidden files of interrupted saves, which is left to
Stet's library.

### Proved
- Each language that has been used gets a guide. A phone at any edition of the same history that
  follows it ends up with just the current entries, in whatever order it applies the lines. A
  withdrawn app leaves no release behind, and takes nothing of another app's.
- With `--shared`, every language but the listings' and the `--whole` ones gets a two-part guide.
  Its shared part is that of the listings' language, and its own index has just the entries that
  differ. A phone that follows both parts and merges them has just the entries that it would have
  without sharing, so no withdrawn translation stays.
- A phone that's up to date downloads only the guide, unless its language has just changed to two
  parts. It's only tested that phones that are behind get change files in place of the whole index.
- An index has one line for each of its current entries, in the order of the ids' bytes. Each line
  of an index or a change file is the JSON of its change, and the file's name has the hash of its
  bytes. The names of the JSON fields, and that a line is spelled alike in every file, are only
  tested.
- A guide gives its files' true names and sizes.
- A history is refused if it's empty, if its dates go back, if an event is about an app that isn't
  listed or withdraws what isn't there, or if it lacks a `--whole` language. Any other gets its
  files made, unless the budget is too small. It's only tested that the smallest possible budget is
  accepted.
- Without `--force`, nothing is saved or removed unless each guide in the folder is for one of the
  build's languages, isn't of a later edition, and has the index hashes that the history gives at
  the guide's edition. Editions before that one aren't compared. Each language that has an index or
  a change file in the folder must also have a real guide, or nothing at that name. It's only tested
  that a build that passes these checks goes ahead, and which refusal the others get.
- Nothing is saved or removed until all of a build's files have been made, and only those are saved.
  A build that succeeds has saved every guide, each one after all the files that it names, shared
  ones too.
- An index or a change file isn't removed while a guide in the folder links to it.
- Only files with the catalog's kinds of name are removed. A file with a guide's name is removed or
  replaced only if it held a guide. A folder that's named like an index or a change file is never
  removed.
- Nothing is saved or removed unless each index and change file of the build has a name that's free
  or holds a plain file.
- A build that succeeds has removed any earlier build's `SHA256SUMS`, before it changed any other
  published file. Someone else's is never removed or replaced.
- With `--checksums`, a build that succeeds has saved a new list, after all its other files. Without
  the option it saves none. The list has one line for each index, change file and guide, with the
  hash of the bytes that were saved, in the order of the names' bytes, and no other line. That the
  list is still there when the build ends is only tested.

### Checked on every build
- The change files that a phone is sent to never add up to more bytes than the index. With a
  two-part guide that goes for each part alone, so the two together may cost more than a whole
  index.
- A build's files never add up to more than the budget.

It's proved that no build gets past these two checks. A change file that would break either rule is
left out. If two-part guides or the list then took the total over the budget, the build would panic
before it saved anything. It's only tested that the planner counts well enough to avoid both.

### Only tested
- Phones at every edition of generated histories get a simple model's index, byte for byte, from
  guides of either form. Those histories have every field, and ids such as `maps.beta` beside
  `maps/v1`. Sample phones do so on the ten-year catalog.
- A finished build leaves none of its old files, so the folder itself fits the budget.
- At every moment of a build, shared files aside, at most one language has both old and new files,
  even after a power loss, with guides copied over each other, or with tags such as `br` and
  `pt-br`. A rebuild of a finished build needs no more room than is given above.
- No choice of spans beats the planner's, on small cases, and its count of bytes is enough for
  editions of up to 16 digits.
- The split among languages is that of a slow model of the steps above, on small cases. More room
  never saves less, and the languages' order only breaks ties.
- Every guide still works after a kill, a power loss or a failing disk, even in a build that changes
  languages' forms or is forced. So it does after a kill and then a power loss in the next build. A
  later build clears up, and running the same one again needs no `--force`. Two builds at once take
  turns.
- A build leaves a true list or none, even after a kill, a power loss or a failing disk. The real
  `sha256sum` accepts it on the ten-year catalog.
- A refused build leaves the published files as they were, and other people's files are left alone.
- With `--shared`, checking two-part guides adds at most half to the processor's time, on large
  catalogs of five shapes.

## Working on it
`stet prove` proves the claims, and `stet test --scripts` runs the tests. [NOTES.md](NOTES.md) has
the rules that must always hold.

A build starts in src/main.stet. `history` reads the events, and `site` makes every file in memory.
`obstacles` and `continuity` then check the folder, and `publish` puts the files there. Each module
has its tests beside it, and src/scenes/ tests the whole command, with a file for each subject.
