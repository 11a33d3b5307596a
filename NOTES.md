# Notes

## Rules that must always hold
1. Whichever earlier edition my phone has, following the guide gives it exactly the current index.
   A two-part guide gives it, byte for byte, the index that it would get without `--shared`. Nothing
   that was withdrawn stays behind, not even a translation.
2. My phone never downloads more bytes of changes than the full index would have cost. With a
   two-part guide, that goes for each part and its own index.
3. A finished build never takes more of our mirror than the budget.
4. A guide never names a file that isn't there, even if a build is cut short, and even one that
   changes a language's form or is forced. If someone has put a link in a file's place, that goes
   for the link and not for what it leads to.
5. A refused build leaves what we published as it was, even one that's refused for something in its
   way.
6. A build never removes or replaces a file that isn't one of the catalog's.
7. Unless I force it, a build never takes a language back to an earlier edition, or carries on from
   a different catalog than the one it published. Nor does it remove a language, even one whose
   guide is damaged or a link.
8. Whatever the tags, and shared files aside, the folder never holds both the old and the new files
   of more than one language, even if a build is cut short. Old shared files stay while any guide
   names them, and a finished build leaves none.
9. A finished build never leaves an earlier build's `SHA256SUMS` out of date. With `--checksums`,
   the list names every index, change file and guide that it published, each with its true hash.

## Other rules

### The history
- A date in the future doesn't hold an event back. The clock plays no part, so the same history and
  options always give the same files.

### The budget
- The budget counts the catalog's files by their sizes in bytes, a shared file once and every guide
  in full. So a change file needs room for its link in each guide that names it, and for its line in
  any list of checksums. The bytes that a refusal says are needed include the list.
- Spans are chosen as if the share of phones that are at least d days behind were 1/d, and every
  language had as many phones. A phone may be sent to the index although changes would be smaller,
  if its span doesn't fit the budget or would save phones too little on average.

### Sharing
- The shared part has the translations to the listings' language. Any other language that keeps the
  listing's words there has that line in its own part.
- `--whole` may be given more than once, and its lists are joined. An empty tag is malformed.
- After a change of `--language`, a two-part phone that's behind may hold parts of the old shared
  language. It then fails its check of the hash, and downloads that part's index.

### Whose a file is
- The catalog's files are any `TAG.guide.json` that holds a guide, anything but a folder that's
  named `TAG.index.HASH.jsonl` or `TAG.changes.HASH.jsonl`, a `SHA256SUMS` that holds a build's
  list, and the hidden files that an interrupted save leaves. Anything else is someone else's, such
  as a damaged guide or list, or a link at either's name.
- A copy of a guide is a guide. At a name that the build needs, it's judged as that language's, by
  the hashes that it names.
- A `SHA256SUMS` holds a build's list if it has just that form, whoever made it and however old it
  is: sorted lines for one guide, one index and any change files of each of its languages, where a
  hash in a name is that line's hash. One that can't be read stops any build.

### The order of a build
- A build creates the folder first, even if it's then refused.
- The names that a build needs are checked in this order: the guides', the list's, and then those of
  the indexes and change files. The checks that `--force` skips come after them.
- The listings' language is published first if another shares its files. Then comes any language
  whose name holds a copy of a guide, since the copy keeps another's old files. The rest go in the
  order of their tags, whether they grow or shrink.
- A build that's cut short may leave some languages at the old edition, and a forced one may have
  removed a language before it has published any other.
