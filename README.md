# catchup

Builds a static app catalog from its dated history. For each language it publishes the current
index, up to eight change files, and a guide of about a kilobyte that tells a phone what to
download. All of it fits a storage budget, and any server of plain files can host it.

    stet build
    tmp/main example/history.jsonl tmp/mirror --budget 5kB

prints

    edition 13 of 2027-01-08: 2,822 of 5,000 bytes
    de: index of 1,066 bytes, 1 change file, catches up from edition 11
    en: index of 1,064 bytes, 1 change file, catches up from edition 11

`--budget` is in bytes, or has a unit such as `20MB` or `1.5GiB`. `--language` names the language
that the listings are written in, and is `en` by default. The exit code is 1 for a mistake in the
history, a `--whole` language that the catalog lacks, a budget that the indexes, guides and any list
of checksums alone exceed, or a build that would undo what's published. It's 2 for a wrong command
line, and 3 if a file can't be read or written, or something else has a name that's needed. It's 101
for a panic, or if the catalog was published but the summary couldn't be printed.

Run it again on the same folder whenever the history grows. It removes its old files and leaves
yours alone. If one of yours has the name of a guide that the build needs, it's refused until you've
moved that away, even with `--force`. A build waits for another that's using the same folder.

If a symbolic link, a folder or anything else but a file has the name of an index or a change file
that the build needs, it's refused before anything changes, even with `--force`. At such a name that
isn't needed, a folder is left alone, and a link is removed as an old file. Its target may go first,
which breaks the link's guide until that's replaced too. So keep tools that turn identical files
into symbolic links away from the folder.

## Storing shared lines once
Most lines are the same in every language. With `--shared`, the index and change files of the
listings' language are the **shared part**, and that language's guide stays as it is. Every other
language publishes only its **own part**: the lines that differ, and change files for those. A
five-year catalog of 21 languages then needs 12 MB for its indexes, in place of 102 MB.

    tmp/main example/translations.jsonl tmp/shared --budget 10kB --shared --whole de

prints

    edition 13 of 2027-02-02: 4,119 of 10,000 bytes
    de: index of 1,269 bytes, 1 change file, catches up from edition 10
    en: index of 1,256 bytes, 1 change file, catches up from edition 10
    fr: own index of 0 bytes, 0 change files, catches up from edition 12

**Phone apps must know the two-part guide before you use `--shared`.** An older app finds no `index`
in it, and can't update. `--whole de,fr` keeps the named languages whole, with guides of the old
form. A language can change form from one build to the next, without `--force`.

Sharing costs the phones of a two-part language something, so keep one whole if that's too much.
- A first download is larger, since each translated listing comes in both parts. In that five-year
  catalog it's 38% larger in German. A changed listing can come twice as well.
- When its language changes to two parts, a phone downloads both indexes, even if it's up to date.
  When it changes back, the phone carries on from what it has.
- The guide can be twice as large, and can name up to eight change files for each part.

## Room for a build, and copying to a mirror
A build replaces one language at a time, and removes that one's old files before it starts the next.
Languages that `--force` removes go first. So **leave room beyond the budget for your largest
language's files:** its index, change files and guide, which is at most about twice its index. With
21 languages in 44 MB, that's a little over 2 MB. If some languages shrink, as when a new one takes
part of their room, they change to two parts or you lower the budget, add what they shrink by, since
they may come last.

New shared files are published first, and the old ones stay until the last guide that names them has
been replaced. So **if the folder has two-part guides, leave room beyond the budget for the old
shared files and the largest of the other languages,** and again for what those shrink by. A build
that's cut short can leave one more set of shared files, until a later build finishes.

To copy the folder to a mirror in as little room, go in the same order. In steps 2 to 4, keep any
file that a guide on the mirror still names.
1. Delete an earlier build's `SHA256SUMS`, even if the folder no longer has one.
2. For each language that's gone, delete its guide, and then its `.jsonl` files.
3. Send the listings' language's new `.jsonl` files, then its guide, and then delete its `.jsonl`
   files that the folder no longer has.
4. Do the same for each other language, one at a time.
5. Delete the old shared files, which are any `.jsonl` files of the catalog's that the folder no
   longer has.
6. Send the new `SHA256SUMS` last, if there is one, and check the mirror.

## Checking a mirror
With `--checksums`, a build also publishes `SHA256SUMS`, which lists the hash of each of its
indexes, change files and guides. Guides don't mention it, and phones never download it.

    tmp/main example/checksums.jsonl tmp/checked --budget 20kB --shared --checksums

prints

    edition 11 of 2027-03-02: 3,752 of 20,000 bytes
    en: index of 1,224 bytes, 1 change file, catches up from edition 7
    pt: own index of 292 bytes, 0 change files, catches up from edition 7
    pt-br: own index of 0 bytes, 0 change files, catches up from edition 11
    SHA256SUMS: 7 files listed, 832 bytes

Once you've copied the catalog, run this in its folder on the mirror:

    sha256sum -c SHA256SUMS

It prints `OK` for each file that arrived whole. If any is missing or damaged, it prints `FAILED`
for that one and exits with 1, so send it again. It doesn't look at other files, such as the apps or
old files that you haven't deleted.

- The list counts toward the budget, at about 150 bytes for each index or change file.
- A build removes the old list before it changes any published file, and writes the new one last. So
  one that's cut short may leave none, and one without `--checksums` does. Neither needs `--force`.
- A `SHA256SUMS` of your own, such as one that lists the apps, is never removed or replaced. Give it
  another name before you use `--checksums`, or the build is refused. The same goes for a build's
  list that you've added other files to.

## The history
One JSON event on each line, oldest first, as in [example/history.jsonl](example/history.jsonl).
Add events only at the end. **Edition N is the catalog after the first N events.** Every event has
a `date`, a `type` and an `app`, and the fields in brackets may be left out.

| `type` | Other fields | What it does |
|-|-|-|
| `listing` | `name`, `summary`, [`description`], [`license`] | Lists an app, or replaces its listing |
| `release` | `version`, `url`, `bytes`, `sha256` | Adds a release, or replaces that version |
| `translation` | `language`, [`name`], [`summary`], [`description`] | Adds or replaces the app's translation |
| `withdrawal` | [`version`] or [`language`] | Removes that release or translation, or with neither, the whole app |

## Undoing what's published
Before it changes anything, a build holds the history against each guide in the folder. If nothing
else has stopped it, it's refused for the first of these that applies, and among guides for the one
whose name sorts first.

1. A guide's edition is after the history's last.
2. It would replace a guide of edition N, and the first N events don't give that guide's index. For
   a two-part guide they have to give both, with this build's listings' language as the shared one.
3. It would remove a guide, as with a wrong `--language`, or a copy of a guide under another name.
4. It would remove a language's index or change file while something other than a guide has that
   language's guide's name, such as a damaged guide or a link. That's never touched, even by force.

Each guide is judged by its own edition, so a build that was cut short can simply be run again. A
missing or damaged index is published anew, and files whose guide is missing are cleared away. An
edit to an old event isn't noticed if it leaves those indexes the same, such as one to an app that
has since been withdrawn. A phone that's behind may then fail its check of the hash, and download
the index.

**The usual way to undo an event is to add another,** such as a withdrawal or the old listing again.
`--force` skips these four checks and no others. After a forced rollback, phones that are ahead
take the mirror to be behind, and keep what they have until the history reaches their edition again.
Then they download the whole index if their lines don't match its hash. Phones whose language was
removed find no guide.

## What a phone does
An index has a line `{"id":…,"entry":{…}}` for each listing and release, sorted by the bytes of the
id, which is `APP` or `APP/VERSION`. A change file has the same lines, and `{"id":…}` alone for a
removal. Each of these files has its SHA-256 in its name, shortened here in `de.guide.json`:

    {"edition":13,"date":"2027-01-08",
     "index":{"file":"de.index.d5ffe2….jsonl","bytes":1066},
     "changes_since":11,
     "changes":[{"until":13,"file":"de.changes.7008b1….jsonl","bytes":53}]}

1. Download your language's guide. If its `edition` is before yours, that mirror is behind.
2. If you have no index, or your edition is before `changes_since`, download the `index`.
3. Otherwise download each change file whose `until` is after your edition. In any order, put each
   line in place of the one with its id, or remove that one if the new line has no `entry`.
4. Check your sorted lines against the hash in the index's name. They differ only if your copy was
   damaged or the history was rewritten, and then you download the `index`.
5. Remember the guide's `edition`.

If a file is gone, a newer build has replaced it, so start again.

A two-part guide has the same three fields for each part, and `shared` repeats those of the
listings' language's guide from the same build:

    {"edition":…,"date":…,
     "shared":{"index":…,"changes_since":…,"changes":…},
     "own":{"index":…,"changes_since":…,"changes":…}}

- Store the two parts separately, and follow steps 2 to 4 for each. Then remember the `edition`.
- Your index is the shared lines, with your own lines in place of those with the same ids. An own
  index may be empty. A removal in the own part means that the shared line applies again, if any.
- If you hold only a whole index, download both parts' indexes.
- If you hold two parts and find a guide of the first form, merge them and carry on from step 2.

In a part with no change files, `changes_since` is the last edition that changed that part, or 0.

## How spans are chosen
A change file holds the changes of one span of history that still stand, so no line is stored in
two of them. For each language and amount of storage, the planner finds the spans that make the
average phone's download smallest, supposing that most phones are only a few days behind. Each
part's spans are chosen in that way, and what a shared span saves counts for every language that
uses it.

The room is then given out a step at a time. Each step moves one language or part to a larger choice
of spans: of all the moves that still fit, the one where a byte saves the most. A tie goes to the
tag that sorts first, though a longer tag makes a link cost a little more. By the planner's count a
larger budget never saves less in all, but it may trade one language's change file for another's.

The split isn't always the best possible, since no step is taken back. A small change file that
saves more for each byte can take the last bytes that a far larger one needed. The larger one is
then left out, even if it would have saved much more in all, and its room may stay unspent. That
matters most when the budget has room for only a few change files.

Spans start only where a day ends. So a phone that updated during a day downloads that day's changes
again, or the index if they're too large.

Ten years of history (73,000 events, 11 languages, indexes of 3.8 MB) take about 1.5 s and 150 MB.
With 5% more storage than the indexes need, a phone that's a week behind downloads under 1% of one.
The time grows with events times languages, so 400,000 events in 100 languages take about 30 s.
With `--shared`, the ten years' indexes and guides take 10 MB in place of 41 MB, and a build of many
languages takes less time and memory.

Checking the published guides adds up to about 40% with one language, and about 10% with many. Two
builds can take longer. The first with `--shared` has to hash each language's old whole index, which
can more than double its time. One that follows a build that was cut short replays the history again
wherever a guide's edition differs from that of the one before it.

## What's proved, checked and tested
The proofs start from the events and options once they've been read, and end at the calls that save
and remove files. They suppose that nothing else changes the folder during a build, and they don't
rule out a panic. [src/meaning.stet](src/meaning.stet) says what a history means.

These jobs are only tested, and the proved rules rely on them:
- reading the history's lines and the options
- telling the catalog's file names from others, and a build's `SHA256SUMS` from someone else's
- clearing away the hidden files of interrupted saves, which is left to Stet's library

**Proved**
- Each language that has been used gets a guide. A phone at any edition of the same history that
  follows it ends up with just the current entries, in whatever order it applies the lines. A
  withdrawn app leaves no release behind, and takes nothing of another app's.
- With `--shared`, every language but the listings' and the `--whole` ones gets a two-part guide.
  Its shared part is that of the listings' language, and its own index has just the entries that
  differ. A phone that follows both parts and merges them has just the entries that it would have
  without sharing, so no withdrawn translation stays.
- A phone that's up to date downloads only the guide, unless its language has just changed to two
  parts. It's only tested that phones that are behind get change files in place of the whole index.
- An index has one line for each of its current entries, in the order of the ids' bytes. Each line
  of an index or a change file is the JSON of its change, and the file's name has the hash of its
  bytes. The names of the JSON fields, and that a line is spelled alike in every file, are only
  tested.
- A guide gives its files' true names and sizes.
- A history is refused if it's empty, if its dates go back, if an event is about an app that isn't
  listed or withdraws what isn't there, or if it lacks a `--whole` language. Any other gets its
  files made, unless the budget is too small. It's only tested that the smallest possible budget is
  accepted.
- Without `--force`, nothing is saved or removed unless each guide in the folder is for one of the
  build's languages, isn't of a later edition, and has the index hashes that the history gives at
  the guide's edition. Editions before that one aren't compared. Each language that has an index or
  a change file in the folder must also have a real guide, or nothing at that name. It's only tested
  that a build that passes these checks goes ahead, and which refusal the others get.
- Nothing is saved or removed until all of a build's files have been made, and only those are saved.
  A build that succeeds has saved every guide, each one after all the files that it names, shared
  ones too.
- An index or a change file isn't removed while a guide in the folder links to it.
- Only files with the catalog's kinds of name are removed. A file with a guide's name is removed or
  replaced only if it held a guide. A folder that's named like an index or a change file is never
  removed.
- Nothing is saved or removed unless each index and change file of the build has a name that's free
  or holds a plain file.
- A build that succeeds has removed any earlier build's `SHA256SUMS`, before it changed any other
  published file. Someone else's is never removed or replaced.
- With `--checksums`, a build that succeeds has saved a new list, after all its other files. Without
  the option it saves none. The list has one line for each index, change file and guide, with the
  hash of the bytes that were saved, in the order of the names' bytes, and no other line. That the
  list is still there when the build ends is only tested.

**Checked on every build**
- The change files that a phone is sent to never add up to more bytes than the index. With a
  two-part guide that goes for each part alone, so the two together may cost more than a whole
  index.
- A build's files never add up to more than the budget.

It's proved that no build gets past these two checks. A change file that would break either rule is
left out. If two-part guides or the list then took the total over the budget, the build would panic
before it saved anything. It's only tested that the planner counts well enough to avoid both.

**Tested**
- Phones at every edition of generated histories get a simple model's index, byte for byte, from
  guides of either form. Those histories have every field, and ids such as `maps.beta` beside
  `maps/v1`. Sample phones do so on the ten-year catalog.
- A finished build leaves none of its old files, so the folder itself fits the budget.
- At every moment of a build, shared files aside, at most one language has both old and new files,
  even after a power loss, with guides copied over each other, or with tags such as `br` and
  `pt-br`. A rebuild of a finished build needs no more room than is given above.
- No choice of spans beats the planner's, on small cases, and its count of bytes is enough for
  editions of up to 16 digits.
- The split among languages is that of a slow model of the steps above, on small cases. More room
  never saves less, and the languages' order only breaks ties.
- Every guide still works after a kill, a power loss or a failing disk, even in a build that changes
  languages' forms or is forced. So it does after a kill and then a power loss in the next build. A
  later build clears up, and running the same one again needs no `--force`. Two builds at once take
  turns.
- A build leaves a true list or none, even after a kill, a power loss or a failing disk. The real
  `sha256sum` accepts it on the ten-year catalog.
- A refused build leaves the published files as they were, and other people's files are left alone.
- With `--shared`, checking two-part guides adds at most half to the processor's time, on large
  catalogs of five shapes.
