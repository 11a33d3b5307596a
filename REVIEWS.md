# Reviews

## 2027-01-09, at 64503d3
One bug, which costs room during a build. No wrong index, guide or list, lost data or panic was
seen.

### Bug: with `br` and `pt-br`, two languages have old and new files at once
    sed '10{s/"de"/"br"/p;s/"br"/"pt-br"/;s/Notizen/Notas/}' example/history.jsonl > tmp/h.jsonl
    tmp/main tmp/h.jsonl tmp/m --budget 20kB
    echo '{"date":"2027-01-08","type":"withdrawal","app":"maps","version":"3.1"}' >> tmp/h.jsonl
    strace -f -o /dev/null -e inject=renameat:signal=KILL:when=5 tmp/main tmp/h.jsonl tmp/m --budget 20kB
    ls tmp/m

**Right:** Breton's old files are gone before any new English one is written. Rule 8 in NOTES.md
says that at most one language has both, even if a build is cut short, and README.md's room depends
on it.

**Seen:** the folder has the old `br.changes.7008b1….jsonl`, which no guide names, and the new
`br.changes.cec729….jsonl`, as well as both English indexes. Without the kill, that old file stays
until `pt-br` has been published. With `pt` in place of `pt-br`, it goes on time. A finished build
leaves nothing over.

So a build can need more room than README.md says to leave. Take 1,000 listings, a `br` and a
`pt-br` translation of one, and 500 releases on the next day. Publish that with `--budget 720kB`,
add one more release on that day, and publish again. No language shrinks, and the largest takes
225,302 bytes, so 945,302 should do. The folder peaked at 980,261, and with `pt` at 900,853.

### For the owner to decide
Each was tried, and none is counted as a bug.
1. **A mirror can pass its check with files missing, if the list itself arrived cut short.** With
   the first 400 bytes of the example's `SHA256SUMS` and no English files, `sha256sum -c` prints a
   warning and exits with 0. Should README.md tell volunteers to compare the number of `OK`s with
   the summary's?
2. **A list that someone added a line to goes out of date without a word.** After
   `sha256sum app.apk >> SHA256SUMS`, the next build without `--checksums` succeeds and keeps it,
   and a sound mirror then fails its check. The other way round, a volunteer's own list of just the
   catalog's files, sorted by name, is removed without a word. Should a build say so in either case?
3. **A mistyped year holds up later events, even a withdrawal.** Once a release dated 2072 is
   published, any event with a true date is refused, and correcting the year needs `--force`.
4. **A mistyped language is published for good.** A translation to `dee` that's withdrawn at once
   still takes an index and a guide from the budget in every build.
5. **With `--shared`, a first download can be twice the whole index,** where SPEC.md sends a phone
   to the full index if that's smaller. With every app's name translated and no releases, it was
   72,780 bytes in place of 36,390, and no storage was saved. README.md's example is 38%.
6. **A link at the name of a needed change file stops a build halfway,** as after a tool has turned
   identical files into symbolic links. It exits with 3, even with `--force`, and has already
   removed the list. A link at a guide's name is refused before anything changes.
7. **`--force` deletes a copy of a guide,** such as `backup.guide.json`, and doesn't say so.
8. **An edit to an old event can pass unnoticed.** Renaming the example's withdrawn `torch` needs no
   `--force`, and the change file then no longer removes it. Only the phone's check of the hash
   helps.

README.md gives about 30 s for 400,000 events in 100 languages. With test/large.py's kind of
history, a single run took 87 s and 2.6 GB, and a rebuild with `--shared --checksums` took 66 s and
480 MB. The ten years took 1.3 s, as it says.

### Tried, with nothing found
- 1,200 random histories, each built four times as it grew, against a separate model, with phones at
  every edition. They had odd ids, versions, text and tags, budgets down to the smallest, and
  changes of form, `--language` and `--checksums`.
- 775 builds with a kill, a signal or an error at one system call. Every guide and list stayed true,
  and the next build cleared up. Four builds at once, 30 times.
- About 55 odd or damaged lines, and odd budgets. A history from a pipe or a link, a folder through
  a link, one catalog inside another, pipes with the catalog's names, and names that aren't UTF-8.
