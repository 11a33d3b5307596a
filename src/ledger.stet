// Reduces a language's edits to the last one for each id. The index and the change files are both
// selections from these, so a change file holds nothing that a later edition has replaced, and
// files for neighboring spans share no lines.
import json
import ./catalog { Change, Edit, Edition }

// The edits are sorted by id. Removals are kept, for the phones that still have those entries.
pub type Ledger { pub readonly latest: List<Edit> }

pub fn Ledger.new(edits: [Edit]) -> Ledger {
  var latest = Map<Text, Edit>()
  for next in edits {
    // An edit that changes nothing shouldn't cost a phone a download.
    if latest.get(next.change.id) is some(known) and known.change == next.change { continue }
    latest[next.change.id] = next
  }

  Ledger { latest: latest.values().sorted_by(last => last.change.id[..]) }
}

// A phone at this edition or a later one already has the current index.
pub fn Ledger.last_changed(self) -> Edition {
  var newest: Edition = 0
  for last in @latest { newest = max(newest, last.edition) }
  newest
}

pub fn Ledger.index(self) -> List<Change> {
  @latest.filter(last => last.change.entry is not none).map(last => last.change)
}

// Returns the changes that were made after one edition, up to another, and still stand.
pub fn Ledger.span(self, after: Edition, until: Edition) -> List<Change> {
  @latest.filter(last => after < last.edition <= until).map(last => last.change)
}

pub fn line_of(change: Change) -> Text { json.encode(change) + "\n" }

pub fn text_of(changes: [Change]) -> Text {
  var text = ""
  for change in changes { text.add(line_of(change)) }
  text
}
