// Makes a language's bundle from the history, and proves that its guide leads to the current index.
import ./bundle { Bundle, Current, covers, is_from }
import ./catalog { Change, Edit, Edition, Entry, entry_at }
import ./guide_format { Guide, Part }
import ./history { Event }
import ./ledger { Ledger }
import ./meaning { entry_in_part, entry_of }

// What a phone that held an entry for an id has once it has applied these lines.
spec fn applied(lines: [Change], id: Str, held: Entry?) -> Entry? {
  claim (result == held and every line in lines { line.id != id })
    or any line in lines { line.id == id and line.entry == result }

  last = lines.last() else return held
  if last.id == id { last.entry } else { applied(lines[..lines.size - 1], id, held) }
}

spec fn is_downloaded(bundle: Bundle, edition: Int, line: Change) -> Bool {
  any at in 0..bundle.change_files.size {
    bundle.guide.own.changes[at].until > edition and bundle.change_files[at].changes.has(line)
  }
}

// Take a phone at any edition that the guide sends to change files. Whatever order it applies their
// lines in, each id ends up as it is in the current edition.
spec fn changes_catch_up(bundle: Bundle, events: [Event], shared_language: Str?) -> Bool {
  every edition: Edition, lines: List<Change>, id: Text {
    if bundle.guide.own.changes_since <= edition <= events.size
        and every line: Change { lines.has(line) == is_downloaded(bundle, edition, line) } {
      applied(lines, id, entry_in_part(events[..edition], bundle.language, shared_language, id))
        == entry_in_part(events, bundle.language, shared_language, id)
    }
  }
}

// The index has one line for each current entry, in order, and no other line.
spec fn index_is_current(bundle: Bundle, events: [Event], shared_language: Str?) -> Bool {
  ledger.is_in_order(bundle.index.changes)
    and (every line in bundle.index.changes { line.entry is not none })
    and every id: Text {
      applied(bundle.index.changes, id, none)
        == entry_in_part(events, bundle.language, shared_language, id)
    }
}

// A phone at the current edition is sent neither to the index nor to a change file.
spec fn spares_current_phones(guide: Guide) -> Bool {
  guide.own.changes_since <= guide.edition
    and every link in guide.own.changes { link.until <= guide.edition }
}

// True if every phone that follows the guide to the bundle's own files gets what the history says
// that part has, and learns its edition.
pub spec fn serves(bundle: Bundle, events: [Event], shared_language: Str?) -> Bool {
  opaque

  bundle.guide.edition == events.size
    and index_is_current(bundle, events, shared_language)
    and changes_catch_up(bundle, events, shared_language)
    and spares_current_phones(bundle.guide)
}

// What a phone that held an entry for an id has once it has followed one part's links, and applied
// these lines.
spec fn followed(links: Part, edition: Int, lines: [Change], id: Str, held: Entry?) -> Entry? {
  applied(lines, id, if edition < links.changes_since { none } else { held })
}

// True if the lines are those of the bundle's files that a phone at this edition is sent to.
spec fn is_download(lines: [Change], bundle: Bundle, edition: Int) -> Bool {
  if edition < bundle.guide.own.changes_since { return lines == bundle.index.changes }
  every line: Change { lines.has(line) == is_downloaded(bundle, edition, line) }
}

// A phone at any edition that follows both parts of a guide, and puts its own lines in place of the
// shared ones, has the entries that it would have without sharing.
pub proof fn two_parts_catch_up(
  shared: Bundle,
  bundle: Bundle,
  events: [Event],
  edition: Edition,
  shared_lines: List<Change>,
  own_lines: List<Change>,
  id: Text,
) {
  require serves(shared, events, none), serves(bundle, events, shared.language)
  require edition <= events.size
  require is_download(shared_lines, shared, edition), is_download(own_lines, bundle, edition)

  spec held_shared = entry_of(events[..edition], shared.language, id)
  spec held_own = entry_in_part(events[..edition], bundle.language, shared.language, id)
  claim (followed(bundle.guide.own, edition, own_lines, id, held_own)
      else followed(shared.guide.own, edition, shared_lines, id, held_shared))
    == entry_of(events, bundle.language, id)

  // Each part catches up by itself, which leaves only the merging.
  meaning.parts_make_the_whole(events, bundle.language, shared.language, id)
}

pub proof fn linked_bundle_serves(
  before: Bundle,
  after: Bundle,
  events: [Event],
  shared_language: Str?,
) {
  require serves(before, events, shared_language), after.has_own_part_of(before)
  claim serves(after, events, shared_language)
}

proof fn one_id_catches_up(
  bundle: Bundle,
  edits: [Edit],
  ledger: Ledger,
  current: Edition,
  edition: Edition,
  lines: [Change],
  id: Text,
) {
  require ledger.summarizes(edits), every past in edits { past.edition <= current }
  require every file in bundle.change_files { is_from(ledger, file) }
  require covers(
    ledger, bundle.guide.own.changes_since, bundle.guide.own.changes, bundle.change_files,
  )
  require edition >= bundle.guide.own.changes_since
  require every line: Change { lines.has(line) == is_downloaded(bundle, edition, line) }
  claim applied(lines, id, entry_at(edits, edition, id)) == entry_at(edits, current, id)

  // Every line is the last edit to its id, so it's current.
  prove every line in lines {
    any last in ledger.last_edits { last.change == line }
  }

  // Every edit that the phone hasn't seen is among the lines.
  prove every last in ledger.last_edits {
    last.edition <= edition or is_downloaded(bundle, edition, last.change)
  }

  prove every last in ledger.last_edits { last.edition <= edition or lines.has(last.change) }
}

// Returns the ledger of a language's own part, or of its whole index if it shares nothing.
pub fn ledger_of(events: [Event], language: Str, shared_language: Str?) -> Ledger {
  Ledger(catalog.edits(events, language, shared_language))
}

// The claims hold for any choice of spans, so a poor plan can only cost bytes. The guide has no
// links to a shared part yet.
pub fn bundle_of(
  events: [Event],
  language: Str,
  shared_language: Str?,
  current: Current,
  starts: [Edition],
  room: Size,
) -> Bundle {
  proved require current.edition == events.size
  claim succeeds == meaning.is_valid(events)
  claim if succeeds {
    result.language == language and serves(result, events, shared_language)
  }

  claim if succeeds { result.guide.shared is none }
  claim if succeeds {
    result.bytes()
      <= Bundle.index_only(language, current, ledger_of(events, language, shared_language)).bytes()
        + room
  }

  edits = catalog.edits(events, language, shared_language)
  ledger = Ledger(edits)
  bundle = Bundle(language, current, ledger, starts, room)
  prove every id: Text {
    entry_at(edits, events.size, id) == entry_in_part(events, language, shared_language, id)
  }

  prove every edition: Edition, lines: List<Change>, id: Text {
    if bundle.guide.own.changes_since <= edition <= events.size
        and every line: Change { lines.has(line) == is_downloaded(bundle, edition, line) } {
      applied(lines, id, entry_in_part(events[..edition], language, shared_language, id))
        == entry_in_part(events, language, shared_language, id)
    }
  } by {
    one_id_catches_up(bundle, edits, ledger, current.edition, edition, lines, id)
  }

  prove every id: Text {
    applied(bundle.index.changes, id, none) == entry_in_part(events, language, shared_language, id)
  }

  bundle
}
