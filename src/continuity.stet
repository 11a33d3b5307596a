// Holds a history against the guides that are already published, so that a build doesn't undo them.
import codec
import sha256
import ./bundle
import ./catalog { Catalog, Change, Edition, Replay }
import ./guide_format { Guide, Part }
import ./history { Event }
import ./inventory { FoundGuide }
import ./ledger { Ledger }
import ./naming
import ./site { Site }

pub type Conflict =
  | ends_early(last: Edition, published: Edition)
  | mismatch(name: Text, edition: Edition)
  | would_remove(name: Text)

spec fn spells_index(text: Str, events: [Event], language: Str, base: Str?) -> Bool {
  any lines: List<Change> {
    catalog.is_index(lines, events, language, base)
      and ledger.is_in_order(lines)
      and ledger.spells_lines(text, lines)
  }
}

spec fn is_index_hash(hash: Str, events: [Event], language: Str, base: Str?) -> Bool {
  any index: Text {
    spells_index(index, events, language, base) and hash == codec.hex_of(sha256.sha256_of(index))
  }
}

spec fn has_index_of(links: Part, events: [Event], language: Str, base: Str?) -> Bool {
  any index: Text {
    spells_index(index, events, language, base)
      and links.index.file.ends_with(".index.{codec.hex_of(sha256.sha256_of(index))}.jsonl")
  }
}

// True if each part of the guide has the hash of the index that these events give it.
spec fn has_indexes_of(
  guide: Guide,
  events: [Event],
  language: Str,
  listing_language: Str,
) -> Bool {
  shared = guide.shared else return has_index_of(guide.own, events, language, none)
  has_index_of(shared, events, listing_language, none)
    and has_index_of(guide.own, events, language, listing_language)
}

spec fn is_edition_of(guide: Guide, events: [Event], language: Str, listing_language: Str) -> Bool {
  guide.edition <= events.size
    and has_indexes_of(guide, events[..guide.edition], language, listing_language)
}

// True if each guide's language is in the site, and the guide is an edition of the site's history.
pub spec fn carries_on(guides: [FoundGuide], events: [Event], built: Site) -> Bool {
  every found in guides {
    any made in built.bundles {
      found.name == "{made.language}.guide.json"
        and is_edition_of(found.guide, events, made.language, built.listing_language)
    }
  }
}

// A past edition, from which each language's index can be made without another replay. A replay for
// each guide would make a large build half as slow again. Every two-part guide names the listings'
// language's index, so that's hashed just once.
type Snapshot {
  catalog: Catalog,
  lines: List<Change>,
  listing_language: Text,
  listing_hash: Text,
  events: ProofOnly<List<Event>>,
}
  claim @catalog.reflects(@events) and ledger.is_in_order(@lines)
  claim any language: Text { catalog.is_index(@lines, @events, language, none) }
  claim is_index_hash(@listing_hash, @events, @listing_language, none)

fn Snapshot.new(events: [Event], listing_language: Str) -> Snapshot {
  claim if succeeds {
    result.events == events and result.listing_language == listing_language
  }

  replay = Replay(events, listing_language)
  lines = Ledger(replay.edits).index()
  listing_hash = naming.hash_of(ledger.text_of(lines))
  Snapshot {
    catalog: replay.catalog,
    lines,
    listing_language,
    listing_hash,
    events: proof_only(events),
  }
}

fn Snapshot.whole_hash(edit self, language: Str) -> Text {
  claim @events == old @events and @listing_language == old @listing_language
  claim is_index_hash(result, @events, language, none)

  if language == @listing_language { return @listing_hash }
  @catalog.translate(edit @lines, language, @events)
  naming.hash_of(ledger.text_of(@lines))
}

// Only the lines that differ are made, since copying every listing would cost more than building
// the language does.
fn Snapshot.own_hash(self, language: Str) -> Text {
  claim is_index_hash(result, @events, language, @listing_language)

  own = @lines.filter_map(line => {
    entry = try @catalog.own_entry(line.id, language, @listing_language, @events)
    Change { id: line.id, entry }
  })

  prove ledger.is_in_order(own)
  prove catalog.is_index(own, @events, language, @listing_language)
  naming.hash_of(ledger.text_of(own))
}

// A guide is judged in the form that it has, whichever the new one will have.
fn Snapshot.matches(edit self, guide: Guide, language: Str) -> Bool {
  claim @events == old @events and @listing_language == old @listing_language
  claim if result { has_indexes_of(guide, @events, language, @listing_language) }

  own_index = guide.own.index.file
  shared = guide.shared else return naming.is_index_with_hash(own_index, @whole_hash(language))
  naming.is_index_with_hash(shared.index.file, @listing_hash)
    and naming.is_index_with_hash(own_index, @own_hash(language))
}

// Returns the language whose new guide would take this name.
fn language_at(built: Site, name: Str) -> Str? {
  made = try built.bundles.first_where(made => name == naming.guide_name(made.language))
  made.language
}

// Each guide is judged by its own edition, since a build that was cut short leaves a mix of them.
// Of those that break a rule, the first is reported.
pub fn check(guides: [FoundGuide], events: [Event], built: Site) {
  claim if succeeds { carries_on(guides, events, built) }

  for found in guides {
    if found.guide.edition > events.size {
      fail Conflict.ends_early(events.size, found.guide.edition)
    }
  }

  var edition: Edition = 0, past = Snapshot([], built.listing_language)
  for at, found in guides {
    invariant edition <= events.size and past.events == events[..edition]
    invariant past.listing_language == built.listing_language
    invariant every done in guides[..at] {
      language_at(built, done.name) is not some(language)
        or is_edition_of(done.guide, events, language, built.listing_language)
    }

    language = language_at(built, found.name) else continue
    if found.guide.edition != edition {
      edition = found.guide.edition
      past = Snapshot(events[..edition], built.listing_language)
    }

    if not past.matches(found.guide, language) { fail Conflict.mismatch(found.name, edition) }
  }

  for found in guides {
    if language_at(built, found.name) is none { fail Conflict.would_remove(found.name) }
  }
}
