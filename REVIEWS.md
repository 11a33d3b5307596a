# Reviews
The three bugs below have been fixed, and so has question 6. On the other questions, the owner has
decided that the program stays as it is.

## 2027-01-09, at 64503d3
One bug, which costs room during a build. No wrong index, guide or list, lost data or panic was
seen.

### Bug: with `br` and `pt-br`, two languages have old and new files at once
    sed '10{s/"de"/"br"/p;s/"br"/"pt-br"/;s/Notizen/Notas/}' example/history.jsonl > tmp/h.jsonl
    tmp/main tmp/h.jsonl tmp/m --budget 20kB
    echo '{"date":"2027-01-08","type":"withdrawal","app":"maps","version":"3.1"}' >> tmp/h.jsonl
    strace -f -o /dev/null -e inject=renameat:signal=KILL:when=5 tmp/main tmp/h.jsonl tmp/m --budget 20kB
    ls tmp/m

**Right:** Breton's old files are gone before any new English one is written. Rule 8 in NOTES.md
says that at most one language has both, even if a build is cut short, and README.md's room depends
on it.

**Seen:** the folder has the old `br.changes.7008b1….jsonl`, which no guide names, and the new
`br.changes.cec729….jsonl`, as well as both English indexes. Without the kill, that old file stays
until `pt-br` has been published. With `pt` in place of `pt-br`, it goes on time. A finished build
leaves nothing over.

So a build can need more room than README.md says to leave. Take 1,000 listings, a `br` and a
`pt-br` translation of one, and 500 releases on the next day. Publish that with `--budget 720kB`,
add one more release on that day, and publish again. No language shrinks, and the largest takes
225,302 bytes, so 945,302 should do. The folder peaked at 980,261, and with `pt` at 900,853.

### For the owner to decide
Each was tried, and none is counted as a bug.
1. **A mirror can pass its check with files missing, if the list itself arrived cut short.** With
   the first 400 bytes of the example's `SHA256SUMS` and no English files, `sha256sum -c` prints a
   warning and exits with 0. Should README.md tell volunteers to compare the number of `OK`s with
   the summary's?
2. **A list that someone added a line to goes out of date without a word.** After
   `sha256sum app.apk >> SHA256SUMS`, the next build without `--checksums` succeeds and keeps it,
   and a sound mirror then fails its check. The other way round, a volunteer's own list of just the
   catalog's files, sorted by name, is removed without a word. Should a build say so in either case?
3. **A mistyped year holds up later events, even a withdrawal.** Once a release dated 2072 is
   published, any event with a true date is refused, and correcting the year needs `--force`.
4. **A mistyped language is published for good.** A translation to `dee` that's withdrawn at once
   still takes an index and a guide from the budget in every build.
5. **With `--shared`, a first download can be twice the whole index,** where SPEC.md sends a phone
   to the full index if that's smaller. With every app's name translated and no releases, it was
   72,780 bytes in place of 36,390, and no storage was saved. README.md's example is 38%.
6. **A link at the name of a needed change file stops a build halfway,** as after a tool has turned
   identical files into symbolic links. It exits with 3, even with `--force`, and has already
   removed the list. A link at a guide's name is refused before anything changes.
7. **`--force` deletes a copy of a guide,** such as `backup.guide.json`, and doesn't say so.
8. **An edit to an old event can pass unnoticed.** Renaming the example's withdrawn `torch` needs no
   `--force`, and the change file then no longer removes it. Only the phone's check of the hash
   helps.

README.md gives about 30 s for 400,000 events in 100 languages. With test/large.py's kind of
history, a single run took 87 s and 2.6 GB, and a rebuild with `--shared --checksums` took 66 s and
480 MB. The ten years took 1.3 s, as it says.

### Tried, with nothing found
- 1,200 random histories, each built four times as it grew, against a separate model, with phones at
  every edition. They had odd ids, versions, text and tags, budgets down to the smallest, and
  changes of form, `--language` and `--checksums`.
- 775 builds with a kill, a signal or an error at one system call. Every guide and list stayed true,
  and the next build cleared up. Four builds at once, 30 times.
- About 55 odd or damaged lines, and odd budgets. A history from a pipe or a link, a folder through
  a link, one catalog inside another, pipes with the catalog's names, and names that aren't UTF-8.

## 2027-01-09, a second look, at d7ad087
This looked where the review above didn't: at how well the budget is spent, and at time. It found
two bugs. In both, every phone still gets the right index. The commands use these bash functions:

    e() { echo "{\"date\":\"2027-01-$1\",\"type\":\"$2\",\"app\":\"a$3\",$4}"; }
    list() { for n in $(seq $2 $3); do e $1 listing $n '"name":"Notes","summary":"Jot things down"'; done; }
    to() { for n in $(seq $3 $4); do e $2 translation $n "\"language\":\"$1\",\"name\":\"$5\""; done; }

### Bug 1: a larger budget takes away the change files that save the most
    { list 01 1000 2999; to de 01 1000 1299 Notizen
      list 08 3000 3069; list 09 3070 3169; to de 09 1300 1409 Notizen; } > tmp/h.jsonl
    tmp/main tmp/h.jsonl tmp/m --shared --budget 230kB
    tmp/main tmp/h.jsonl tmp/m --shared --budget 231kB

**Right:** the second build keeps the first one's shared change file, which still fits. README.md
says that the budget goes "where a byte saves the most", and that a shared span's saving counts for
every language. It also calls the split a heuristic, but here it pays more for far less.

**Seen:** from 231 to 235 kB the shared part has no change file, and German's own part has one. With
`fr` in place of `de`, 231 kB keeps the shared one. A phone that updated yesterday downloads:

| Budget | English | German |
|-|-|-|
| 230 kB | 8,500 bytes | 44,170 bytes |
| 231 kB | 184,450 bytes | 194,020 bytes |

It happens without `--shared` too, here with indexes of equal size:

    { list 01 1000 2999; for l in ca da es fi gl it nl pt ro sv; do to $l 01 1000 1000 Notas; done
      list 02 3000 3179; list 09 3180 3199; } > tmp/t.jsonl
    tmp/main tmp/t.jsonl tmp/t --budget 2076kB
    tmp/main tmp/t.jsonl tmp/t --budget 2077kB

At 2,076 kB, nine of the 11 languages have a change file. At 2,077 kB, `ca` has two and the other
ten have none, so by the planner's own model the average phone downloads four times as much.

Both histories were made to show this, and both need a tight budget. On the ten-year catalog, at 60
budgets with and without `--shared`, the split was within 8% of the best mix of those builds' spans,
apart from one budget that was a few bytes short of a shared span.

### Bug 2: with `--shared`, checking the guides can triple a build's time
    { for n in $(seq 5000); do e 01 listing $n "\"name\":\"N\",\"summary\":\"$(printf %2400d 0)\""; done
      for l in $(seq 100); do to l$l 01 1 1 Notas; done; } > tmp/b.jsonl
    tmp/main tmp/b.jsonl tmp/b --shared --budget 20MB
    time tmp/main tmp/b.jsonl tmp/b --shared --budget 20MB --force
    time tmp/main tmp/b.jsonl tmp/b --shared --budget 20MB

**Right:** README.md says that checking "adds up to about 40% with one language, and much less with
many". The ticket that asked for the checks (be0d4a8) allowed half as much again.

**Seen:** 0.7 s with `--force` and 2.1 s without, in each of three runs. A more ordinary catalog of
4,000 apps with five releases each took 55% longer in 21 languages, and 70% longer in 101. Without
`--shared` those took about 20% and 10% longer. The ten years stay under 20%. It only costs seconds.

### For the owner to decide
Each was tried, and none is counted as a bug. The numbers carry on from the list above.

9. **A translation hides a warning in a newer listing.** Once `maps` has a German summary, listing
   it again with the summary "Unsafe, do not install" changes nothing for German phones. Should a
   build name the translations that are older than their listings?
10. **A mistyped year also costs nearly all the change files.** One event dated 2072 takes the ten
    years' English from eight change files to one of 63 bytes, and leaves 2 MB of the budget unused.
    Every phone that's more than that one event behind downloads 3.7 MB.
11. **After a forced rollback, a withdrawal doesn't reach phones that are ahead.** The example's
    first 9 lines and a withdrawal of `radio` are edition 10. A phone at 13 keeps offering `radio`
    until three more events have been added.
12. **A stale history is published without a word if the folder has no guides,** so a job that
    builds into a fresh folder each time has none of the three checks. The example's first 9 lines
    then put `torch` back, and drop German.
13. **On a catalog's first day, any change costs the whole index.** After 2,000 listings, one more
    event on the same day sends phones to 170 kB, even with a budget of 1 GB.
14. **A build that's waiting its turn follows a folder that's renamed.** After `mv m old; mkdir m`,
    it publishes in `old`, leaves `m` empty and reports success. And `flock m tmp/main … m`, as a
    cron job might have it, just hangs, since the build waits for that same lock.
15. **Compressed copies go stale.** After `gzip -k` in the folder, the next build leaves an
    `en.guide.json.gz` that names files which are gone. A server that prefers such copies would send
    it to phones. Should README.md warn of that?

### Tried, with nothing found
- 37 more odd lines: misplaced, escaped and repeated fields in withdrawals, far dates, a 40 MB text,
  deep nesting and 300,000 fields. No mistake withdrew a whole app.
- One app with 200,000 releases, 200,000 separate days, steady releases and withdrawals, 4,000
  languages, and a folder with 300,000 other files. Each took under 6 s.
- Options before the paths, missing parent folders, the history inside the folder, a hard-linked
  snapshot, dangling links, rsync's and editors' hidden files, and a guide that can't be written.
