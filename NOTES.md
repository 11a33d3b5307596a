# Notes

## Open questions
1. **Should a link at a name that the build doesn't need stop it too, if a published guide names
   it?** The ticket has it removed as an old file, so it is. But if English's old change file is a
   link to German's, it leads nowhere from when German is replaced until English is, or until the
   next build if this one is cut short. Keeping its target that long would break rule 8, so rule 4
   holds for the link's name and not for what it leads to.
2. **May the checks add more than half to the first build with `--shared`?** They do on a catalog of
   long listings in 100 languages, since each old whole index has to be hashed for them to catch
   what they do. They're left as they are.

## Rules that must always hold
1. Whichever earlier edition my phone has, following the guide gives it exactly the current index.
   A two-part guide gives it, byte for byte, the index that it would get without `--shared`. Nothing
   that was withdrawn stays behind, not even a translation.
2. My phone never downloads more bytes of changes than the full index would have cost. With a
   two-part guide, that goes for each part and its own index.
3. A finished build never takes more of our mirror than the budget.
4. A guide never names a file that isn't there, even if a build is cut short, and even one that
   changes a language's form or is forced.
5. A refused build leaves what we published as it was, even one that's refused for something in its
   way.
6. A build never removes or replaces a file that isn't one of the catalog's.
7. Unless I force it, a build never takes a language back to an earlier edition, or carries on from
   a different catalog than the one it published. Nor does it remove a language, even one whose
   guide is damaged or a link.
8. Whatever the tags, and shared files aside, the folder never holds both the old and the new files
   of more than one language, even if a build is cut short. Old shared files stay while any guide
   names them, and a finished build leaves none.
9. Once a build with `--checksums` has finished, `SHA256SUMS` names every index, change file and
   guide that it published, each with its true hash.
10. A finished build never leaves an earlier build's list out of date.

## Other rules
- The budget covers indexes, change files, guides and the list of checksums, by their sizes in
  bytes. A shared file counts once, and every guide in full. It binds a finished build, and not one
  that's running or was cut short.
- With `--checksums`, a change file also has to have room for its line in the list, so a tight
  budget may buy fewer. The bytes that a refusal says are needed include the list.
- Edition N is the catalog after the first N events, and not a date, so that a catalog can be
  published twice in a day.
- Spans are chosen as if the share of phones that are at least d days behind were 1/d, and every
  language had as many phones. They start only where a day ends. What a shared span saves counts for
  the listings' language and each two-part one, and its link takes room in each of their guides.
- An index is published for the listings' language and for each that has ever had a translation.
- A field that isn't translated keeps the listing's words. `pt-br` doesn't fall back on `pt`.
- The shared part has the translations to the listings' language. Any other language that keeps the
  listing's words there has that line in its own part.
- `--whole` may be given more than once, and its lists are joined. An empty tag is malformed.
- After a change of `--language`, a two-part phone that's behind may hold parts of the old shared
  language. It then fails its check of the hash, and downloads that part's index.
- A new listing keeps the app's releases and translations. Withdrawing the app drops them, so it
  starts afresh if it's listed again.
- It's a mistake for an event to be about an app that isn't listed, to withdraw what isn't there,
  to have an unknown field or a blank text, or to be dated before the event above it. Any
  mistake stops the build, and so does an empty history. Blank lines aren't events.
- A date in the future doesn't hold an event back. The clock plays no part, so the same history and
  options always give the same files.
- An app's id has only ASCII letters, digits, `.`, `_` and `-`. A language tag starts with a letter,
  and has at most 64 lower-case letters, digits and `-`, since it's part of a file's name.
- The catalog's files are any `TAG.guide.json` that holds a guide, even a copy of one, anything but
  a folder that's named `TAG.index.HASH.jsonl` or `TAG.changes.HASH.jsonl`, a `SHA256SUMS` that
  holds a build's list, and the hidden files that an interrupted save leaves. No other file counts
  toward the budget.
- The names that a build needs are checked in this order: the guides', the list's, and then those of
  the indexes and change files. The checks that `--force` skips come after them.
- A file that only has a guide's name is someone else's, and so is a link or a damaged guide. A
  build that needs that name is refused until it's been moved away. Any other leaves it alone, and
  needs `--force` only if the folder has an index or a change file of that name's language.
- A `SHA256SUMS` holds a build's list if it has just that form, whoever made it and however old it
  is: sorted lines for one guide, one index and any change files of each of its languages, where a
  hash in a name is that line's hash. Any other is someone else's, such as a list of the apps, an
  edited or damaged one, or a link. A build with `--checksums` is refused until that's been moved
  away, even with `--force`, and any other leaves it alone. One that can't be read stops any build.
- A copy of a guide at a name that the build needs is judged as that language's guide, by the hashes
  that it names.
- The listings' language is published first if another shares its files. Then comes any language
  whose name holds a copy of a guide, since the copy keeps another's old files. The rest go in the
  order of their tags, whether they grow or shrink.
- A phone may be sent to the index although changes would be smaller, if its span doesn't fit the
  budget or would save phones too little on average.
- A build waits for another that's using the same folder. It creates the folder even if it's then
  refused. One that's cut short may leave some languages at the old edition, and a forced one may
  have removed a language before it has published any other.
