// Reduces a language's edits to the last one for each id. The index and the change files are both
// selections from these, so a change file holds nothing that a later edition has replaced, and
// files for neighboring spans share no lines.
import json
import ./catalog { Change, Edit, Edition, entry_at }

// True if the id has had this edit's entry at every edition since the edit.
pub spec fn still_stands(edits: [Edit], last: Edit) -> Bool {
  every edition: Int {
    if edition >= last.edition {
      entry_at(edits, edition, last.change.id) == last.change.entry
    }
  }
}

// True if the ids are in the order of their bytes, and none is there twice. A phone sorts its lines
// that way to check them against the index's hash.
pub spec fn is_in_order(changes: [Change]) -> Bool {
  every later in 0..changes.size {
    every earlier in 0..later { changes[earlier].id.bytes < changes[later].id.bytes }
  }
}

// Removals are kept, for the phones that still have those entries.
pub type Ledger { pub readonly last_edits: List<Edit> }
  claim is_in_order(@last_edits.map(last => last.change))

// True if the ledger has an edit that still stands for each id that ever had an entry.
pub spec fn Ledger.summarizes(self, edits: [Edit]) -> Bool {
  (every last in @last_edits { edits.has(last) and still_stands(edits, last) })
    and every edition: Int, id: Text {
      entry_at(edits, edition, id) is none or any last in @last_edits { last.change.id == id }
    }
}

pub fn Ledger.new(edits: [Edit]) -> Ledger {
  claim result.summarizes(edits)

  var by_id = Map<Str, read Edit>()
  for at, next in edits {
    invariant every id, last in by_id { last.change.id == id and still_stands(edits[..at], last) }
    invariant every _, last in by_id { edits.has(last) }
    invariant every edition: Int, id: Text {
      entry_at(edits[..at], edition, id) is none or by_id.has(id)
    }

    // An edit that changes nothing shouldn't cost a phone a download.
    if by_id.get(next.change.id) is some(known) and known.change == next.change { continue }
    by_id[next.change.id] = next
  }

  Ledger { last_edits: by_id.values().sorted_by(last => last.change.id[..]).map(last => copy last) }
}

// A phone at this edition or a later one already has the current index.
pub fn Ledger.last_changed(self) -> Edition {
  claim every last in @last_edits { last.edition <= result }
  claim result == 0 or any last in @last_edits { last.edition == result }

  var newest: Edition = 0
  for last in @last_edits { newest = max(newest, last.edition) }
  newest
}

pub fn Ledger.index(self) -> List<Change> {
  claim is_in_order(result)
  claim every change in result { change.entry is not none }
  claim every change in result {
    any last in @last_edits { last.change == change }
  }

  claim every last in @last_edits { last.change.entry is none or result.has(last.change) }

  @last_edits.filter(last => last.change.entry is not none).map(last => last.change)
}

// Returns the changes that were made after one edition, up to another, and still stand.
pub fn Ledger.span(self, after: Edition, until: Edition) -> List<Change> {
  claim every change in result {
    any last in @last_edits { last.change == change }
  }

  claim every last in @last_edits {
    if after < last.edition <= until { result.has(last.change) }
  }

  @last_edits.filter(last => after < last.edition <= until).map(last => last.change)
}

// True if the text is a line of JSON for each of the changes, in order, and nothing else.
pub spec fn spells_lines(text: [u8], changes: [Change]) -> Bool {
  lines = text.parts('\n')
  (text.size == 0 or text[text.size - 1] == '\n')
    and lines.size == changes.size + 1
    and lines[changes.size].size == 0
    and every at, change in changes { json.spells(lines[at], change) }
}

proof fn one_more_line(text: [u8], changes: [Change], line: [u8], next: Change) {
  require spells_lines(text, changes), json.spells(line, next)
  claim spells_lines(text + line + ['\n'], changes + [next])

  // Splitting the text at its last newline shows that its earlier lines stay as they were.
  if text.size > 0 { prove text == text[..text.size - 1] + ['\n'] + [] }
}

pub fn line_of(change: Change) -> Text { json.encode(change) + "\n" }

pub fn text_of(changes: [Change]) -> Text {
  claim spells_lines(result, changes)

  var text = ""
  for at, change in changes {
    line = line_of(change)
    proof one_more_line(text, changes[..at], line.bytes[..line.size - 1], change)
    text.add(line)
  }

  text
}
