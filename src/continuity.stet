// Holds a history against the guides that are already published, so that a build doesn't undo them.
import ./bundle { FoundGuide }
import ./catalog { Catalog, Change, Edition, Replay }
import ./history { Event }
import ./ledger { Ledger }
import ./site { Site }

pub type Conflict =
  | ends_early(last: Edition, published: Edition)
  | mismatch(name: Text, edition: Edition)
  | would_remove(name: Text)

// A past edition, from which each language's index can be made without another replay. A replay for
// each guide would make a large build half as slow again.
type Snapshot { catalog: Catalog, lines: List<Change> }

fn Snapshot.new(events: [Event]) -> Snapshot {
  replay = Replay(events, "")  // No translation is to this language.
  lines = Ledger(replay.edits).index()
  Snapshot { catalog: replay.catalog, lines }
}

fn Snapshot.index(edit self, language: Str) -> Text {
  @catalog.translate(edit @lines, language)
  ledger.text_of(@lines)
}

// Returns the language whose new guide would take this name.
fn language_at(built: Site, name: Str) -> Str? {
  made = try built.bundles.first_where(made => name == "{made.language}.guide.json")
  made.language
}

// Each guide is judged by its own edition, since a build that was cut short leaves a mix of them.
// Of those that break a rule, the first is reported.
pub fn check(guides: [FoundGuide], events: [Event], built: Site) {
  for found in guides {
    if found.guide.edition > events.size {
      fail Conflict.ends_early(events.size, found.guide.edition)
    }
  }

  var edition: Edition = 0, past = Snapshot([])
  for found in guides {
    language = language_at(built, found.name) else continue
    if found.guide.edition != edition {
      edition = found.guide.edition
      past = Snapshot(events[..edition])
    }

    if not found.guide.has_hash_of(past.index(language)) {
      fail Conflict.mismatch(found.name, edition)
    }
  }

  for found in guides {
    if language_at(built, found.name) is none { fail Conflict.would_remove(found.name) }
  }
}
