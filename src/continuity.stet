// Holds a history against the guides that are already published, so that a build doesn't undo them.
import codec
import sha256
import ./bundle { FoundGuide, Guide, Part }
import ./catalog { Catalog, Change, Edition, Replay }
import ./history { Event }
import ./ledger { Ledger }
import ./site { Site }

pub type Conflict =
  | ends_early(last: Edition, published: Edition)
  | mismatch(name: Text, edition: Edition)
  | would_remove(name: Text)

spec fn spells_index(text: Str, events: [Event], language: Str, base: Str?) -> Bool {
  any lines: List<Change> {
    catalog.is_index(lines, events, language, base)
      and ledger.is_in_order(lines)
      and ledger.spells_lines(text, lines)
  }
}

spec fn has_index_of(links: Part, events: [Event], language: Str, base: Str?) -> Bool {
  any index: Text {
    spells_index(index, events, language, base)
      and links.index.file.ends_with(".index.{codec.hex_of(sha256.sha256_of(index))}.jsonl")
  }
}

// True if each part of the guide has the hash of the index that these events give it.
spec fn has_indexes_of(
  guide: Guide,
  events: [Event],
  language: Str,
  listing_language: Str,
) -> Bool {
  shared = guide.shared else return has_index_of(guide.own, events, language, none)
  has_index_of(shared, events, listing_language, none)
    and has_index_of(guide.own, events, language, listing_language)
}

spec fn is_edition_of(guide: Guide, events: [Event], language: Str, listing_language: Str) -> Bool {
  guide.edition <= events.size
    and has_indexes_of(guide, events[..guide.edition], language, listing_language)
}

// True if each guide's language is in the site, and the guide is an edition of the site's history.
pub spec fn carries_on(guides: [FoundGuide], events: [Event], built: Site) -> Bool {
  every found in guides {
    any made in built.bundles {
      found.name == "{made.language}.guide.json"
        and is_edition_of(found.guide, events, made.language, built.listing_language)
    }
  }
}

// A past edition, from which each language's index can be made without another replay. A replay for
// each guide would make a large build half as slow again.
type Snapshot { catalog: Catalog, lines: List<Change>, events: ProofOnly<List<Event>> }
  claim @catalog.reflects(@events) and ledger.is_in_order(@lines)
  claim any language: Text { catalog.is_index(@lines, @events, language, none) }

fn Snapshot.new(events: [Event]) -> Snapshot {
  claim if succeeds { result.events == events }

  replay = Replay(events, "")  // No translation is to this language.
  lines = Ledger(replay.edits).index()
  Snapshot { catalog: replay.catalog, lines, events: proof_only(events) }
}

fn Snapshot.index(edit self, language: Str) -> Text {
  claim @events == old @events and spells_index(result, @events, language, none)

  @catalog.translate(edit @lines, language, @events)
  ledger.text_of(@lines)
}

fn Snapshot.own_index(edit self, language: Str, base: Str) -> Text {
  claim @events == old @events and spells_index(result, @events, language, base)

  @catalog.translate(edit @lines, language, @events)
  own = @lines.filter(line => @catalog.own_entry(line.id, language, base, @events) is not none)
  prove ledger.is_in_order(own)
  prove catalog.is_index(own, @events, language, base)
  ledger.text_of(own)
}

// A guide is judged in the form that it has, whichever the new one will have.
fn Snapshot.matches(edit self, guide: Guide, language: Str, listing_language: Str) -> Bool {
  claim @events == old @events
  claim if result { has_indexes_of(guide, @events, language, listing_language) }

  shared = guide.shared else return guide.own.has_hash_of(@index(language))
  shared.has_hash_of(@index(listing_language))
    and guide.own.has_hash_of(@own_index(language, listing_language))
}

// Returns the language whose new guide would take this name.
fn language_at(built: Site, name: Str) -> Str? {
  made = try built.bundles.first_where(made => name == "{made.language}.guide.json")
  made.language
}

// Each guide is judged by its own edition, since a build that was cut short leaves a mix of them.
// Of those that break a rule, the first is reported.
pub fn check(guides: [FoundGuide], events: [Event], built: Site) {
  claim if succeeds { carries_on(guides, events, built) }

  for found in guides {
    if found.guide.edition > events.size {
      fail Conflict.ends_early(events.size, found.guide.edition)
    }
  }

  var edition: Edition = 0, past = Snapshot([])
  for at, found in guides {
    invariant edition <= events.size and past.events == events[..edition]
    invariant every done in guides[..at] {
      language_at(built, done.name) is not some(language)
        or is_edition_of(done.guide, events, language, built.listing_language)
    }

    language = language_at(built, found.name) else continue
    if found.guide.edition != edition {
      edition = found.guide.edition
      past = Snapshot(events[..edition])
    }

    if not past.matches(found.guide, language, built.listing_language) {
      fail Conflict.mismatch(found.name, edition)
    }
  }

  for found in guides {
    if language_at(built, found.name) is none { fail Conflict.would_remove(found.name) }
  }
}
