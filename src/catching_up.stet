// Makes a language's bundle from the history, and proves that its guide leads to the current index.
import ./bundle { Bundle, Current, Guide, Part }
import ./catalog { Change, Edit, Edition, Entry, entry_at }
import ./history { Event }
import ./ledger { Ledger }
import ./meaning { entry_of }

// What a phone that held an entry for an id has once it has applied these lines.
spec fn applied(lines: [Change], id: Str, held: Entry?) -> Entry? {
  claim (result == held and every line in lines { line.id != id })
    or any line in lines { line.id == id and line.entry == result }

  last = lines.last() else return held
  if last.id == id { last.entry } else { applied(lines[..lines.size - 1], id, held) }
}

spec fn is_downloaded(made: Bundle, edition: Int, line: Change) -> Bool {
  any at in 0..made.change_files.size {
    made.guide.own.changes[at].until > edition and made.change_files[at].changes.has(line)
  }
}

// Take a phone at any edition that the guide sends to change files. Whatever order it applies their
// lines in, each id ends up as it is in the current edition.
spec fn changes_catch_up(made: Bundle, events: [Event]) -> Bool {
  every edition: Edition, lines: List<Change>, id: Text {
    if made.guide.own.changes_since <= edition <= events.size
        and every line: Change { lines.has(line) == is_downloaded(made, edition, line) } {
      applied(lines, id, entry_of(events[..edition], made.language, id))
        == entry_of(events, made.language, id)
    }
  }
}

// The index has one line for each current entry, in order, and no other line.
spec fn index_is_current(made: Bundle, events: [Event]) -> Bool {
  ledger.is_in_order(made.index.changes)
    and (every line in made.index.changes { line.entry is not none })
    and every id: Text {
      applied(made.index.changes, id, none) == entry_of(events, made.language, id)
    }
}

// A phone at the current edition is sent neither to the index nor to a change file.
spec fn spares_current_phones(guide: Guide) -> Bool {
  guide.own.changes_since <= guide.edition
    and every link in guide.own.changes { link.until <= guide.edition }
}

// True if every phone that follows the guide gets what the history says, and learns its edition.
pub spec fn serves(made: Bundle, events: [Event]) -> Bool {
  opaque

  made.guide.edition == events.size
    and index_is_current(made, events)
    and changes_catch_up(made, events)
    and spares_current_phones(made.guide)
}

proof fn one_id_catches_up(
  made: Bundle,
  edits: [Edit],
  latest: Ledger,
  current: Edition,
  edition: Edition,
  lines: [Change],
  id: Text,
) {
  require latest.summarizes(edits), every past in edits { past.edition <= current }
  require every file in made.change_files { bundle.is_from(latest, file) }
  require bundle.covers(
    latest, made.guide.own.changes_since, made.guide.own.changes, made.change_files,
  )
  require edition >= made.guide.own.changes_since
  require every line: Change { lines.has(line) == is_downloaded(made, edition, line) }
  claim applied(lines, id, entry_at(edits, edition, id)) == entry_at(edits, current, id)

  // Every line is the last edit to its id, so it's current.
  prove every line in lines {
    any last in latest.latest { last.change == line }
  }

  // Every edit that the phone hasn't seen is among the lines.
  prove every last in latest.latest {
    last.edition <= edition or is_downloaded(made, edition, last.change)
  }

  prove every last in latest.latest { last.edition <= edition or lines.has(last.change) }
}

// The language whose files another one shares, and the links to them.
pub data Shared { language: Text, links: Part }

// Returns the ledger of a language's own part, or of its whole index if it shares nothing.
pub fn ledger_of(events: [Event], language: Str, shared: Shared?) -> Ledger {
  Ledger(catalog.edits(events, language, shared?.language))
}

// The claims hold for any choice of spans, so a poor plan can only cost bytes.
pub fn bundle_of(
  events: [Event],
  language: Str,
  shared: Shared?,
  current: Current,
  starts: [Edition],
  room: Size,
) -> Bundle {
  proved require current.edition == events.size
  claim succeeds == meaning.is_valid(events)
  claim if succeeds { result.language == language and serves(result, events) }
  claim if succeeds {
    result.bytes()
      <= Bundle.index_only(language, current, ledger_of(events, language, shared), shared?.links)
          .bytes()
        + room
  }

  edits = catalog.edits(events, language, shared?.language)
  latest = Ledger(edits)
  made = Bundle(language, current, latest, starts, room, shared?.links)
  prove every id: Text {
    entry_at(edits, events.size, id) == entry_of(events, language, id)
  }

  prove every edition: Edition, lines: List<Change>, id: Text {
    if made.guide.own.changes_since <= edition <= events.size
        and every line: Change { lines.has(line) == is_downloaded(made, edition, line) } {
      applied(lines, id, entry_of(events[..edition], language, id))
        == entry_of(events, language, id)
    }
  } by {
    one_id_catches_up(made, edits, latest, current.edition, edition, lines, id)
  }

  prove every id: Text {
    applied(made.index.changes, id, none) == entry_of(events, language, id)
  }

  made
}
