// Holds a build against what's already published, so that it doesn't undo that. These are the four
// checks that `--force` skips.
import codec
import io
import sha256
import ./bundle
import ./catalog { Catalog, Change, Edition, Replay }
import ./guide_format { Guide, Part }
import ./history { Event }
import ./inventory { FoundGuide }
import ./ledger { Ledger }
import ./naming
import ./site { Site }

pub type Conflict =
  | ends_early(last: Edition, published: Edition)
  | mismatch(name: Text, edition: Edition)
  | would_remove(name: Text)
  | damaged_guide(language: Text)

spec fn spells_index(text: Str, events: [Event], language: Str, shared_language: Str?) -> Bool {
  any lines: List<Change> {
    catalog.is_index(lines, events, language, shared_language)
      and ledger.is_in_order(lines)
      and ledger.spells_lines(text, lines)
  }
}

spec fn is_index_hash(hash: Str, events: [Event], language: Str, shared_language: Str?) -> Bool {
  any index: Text {
    spells_index(index, events, language, shared_language)
      and hash == codec.hex_of(sha256.sha256_of(index))
  }
}

spec fn has_index_of(links: Part, events: [Event], language: Str, shared_language: Str?) -> Bool {
  any index: Text {
    spells_index(index, events, language, shared_language)
      and links.index.file.ends_with(".index.{codec.hex_of(sha256.sha256_of(index))}.jsonl")
  }
}

// True if each part of the guide has the hash of the index that these events give it.
spec fn has_indexes_of(
  guide: Guide,
  events: [Event],
  language: Str,
  listing_language: Str,
) -> Bool {
  shared = guide.shared else return has_index_of(guide.own, events, language, none)
  has_index_of(shared, events, listing_language, none)
    and has_index_of(guide.own, events, language, listing_language)
}

spec fn is_edition_of(guide: Guide, events: [Event], language: Str, listing_language: Str) -> Bool {
  guide.edition <= events.size
    and has_indexes_of(guide, events[..guide.edition], language, listing_language)
}

// True if each guide's language is in the site, and the guide is an edition of the site's history.
pub spec fn carries_on(guides: [FoundGuide], events: [Event], site: Site) -> Bool {
  every found in guides {
    any bundle in site.bundles {
      found.name == "{bundle.language}.guide.json"
        and is_edition_of(found.guide, events, bundle.language, site.listing_language)
    }
  }
}

// A past edition, from which each language's index can be made without another replay. A replay for
// each guide would make a large build half as slow again. Every two-part guide names the listings'
// language's index, so that's hashed just once.
type Snapshot {
  catalog: Catalog,
  lines: List<Change>,
  listing_language: Text,
  listing_hash: Text,
  events: ProofOnly<List<Event>>,
}
  claim @catalog.reflects(@events) and ledger.is_in_order(@lines)
  claim any language: Text { catalog.is_index(@lines, @events, language, none) }
  claim is_index_hash(@listing_hash, @events, @listing_language, none)

fn Snapshot.new(events: [Event], listing_language: Str) -> Snapshot {
  claim if succeeds {
    result.events == events and result.listing_language == listing_language
  }

  replay = Replay(events, listing_language)
  lines = Ledger(replay.edits).index()
  listing_hash = naming.hash_of(ledger.text_of(lines))
  Snapshot {
    catalog: replay.catalog,
    lines,
    listing_language,
    listing_hash,
    events: proof_only(events),
  }
}

fn Snapshot.whole_hash(edit self, language: Str) -> Text {
  claim @events == old @events and @listing_language == old @listing_language
  claim is_index_hash(result, @events, language, none)

  if language == @listing_language { return @listing_hash }
  @catalog.translate(edit @lines, language, @events)
  naming.hash_of(ledger.text_of(@lines))
}

// Only the lines that differ are made, since copying every listing would cost more than building
// the language does.
fn Snapshot.own_hash(self, language: Str) -> Text {
  claim is_index_hash(result, @events, language, @listing_language)

  own = @lines.filter_map(line => {
    entry = try @catalog.own_entry(line.id, language, @listing_language, @events)
    Change { id: line.id, entry }
  })

  prove ledger.is_in_order(own)
  prove catalog.is_index(own, @events, language, @listing_language)
  naming.hash_of(ledger.text_of(own))
}

// A guide is judged in the form that it has, whichever the new one will have.
fn Snapshot.matches(edit self, guide: Guide, language: Str) -> Bool {
  claim @events == old @events and @listing_language == old @listing_language
  claim if result { has_indexes_of(guide, @events, language, @listing_language) }

  own_index = guide.own.index.file
  shared = guide.shared else return naming.is_index_with_hash(own_index, @whole_hash(language))
  naming.is_index_with_hash(shared.index.file, @listing_hash)
    and naming.is_index_with_hash(own_index, @own_hash(language))
}

// Returns the language whose new guide would take this name.
fn language_at(site: Site, name: Str) -> Str? {
  bundle = try site.bundles.first_where(bundle => name == naming.guide_name(bundle.language))
  bundle.language
}

fn check_editions(guides: [FoundGuide], events: [Event]) {
  claim if succeeds {
    every found in guides { found.guide.edition <= events.size }
  }

  for found in guides {
    if found.guide.edition > events.size {
      fail Conflict.ends_early(events.size, found.guide.edition)
    }
  }
}

// True unless the site would replace the guide, and the history doesn't give the guide's indexes.
spec fn agrees_with(found: FoundGuide, events: [Event], site: Site) -> Bool {
  language_at(site, found.name) is not some(language)
    or is_edition_of(found.guide, events, language, site.listing_language)
}

// Each guide is judged by its own edition, since a build that was cut short leaves a mix of them.
fn check_indexes(guides: [FoundGuide], events: [Event], site: Site) {
  proved require every found in guides { found.guide.edition <= events.size }
  claim if succeeds {
    every found in guides { agrees_with(found, events, site) }
  }

  var edition: Edition = 0, past = Snapshot([], site.listing_language)
  for at, found in guides {
    invariant edition <= events.size and past.events == events[..edition]
    invariant past.listing_language == site.listing_language
    invariant every done in guides[..at] { agrees_with(done, events, site) }

    language = language_at(site, found.name) else continue
    if found.guide.edition != edition {
      edition = found.guide.edition
      past = Snapshot(events[..edition], site.listing_language)
    }

    if not past.matches(found.guide, language) { fail Conflict.mismatch(found.name, edition) }
  }
}

fn check_removed_guides(guides: [FoundGuide], site: Site) {
  claim if succeeds {
    every found in guides { language_at(site, found.name) is not none }
  }

  for found in guides {
    if language_at(site, found.name) is none { fail Conflict.would_remove(found.name) }
  }
}

// True if the site has the language, or its guide's name was found to hold a real guide or nothing.
spec fn is_kept_or_sound(language: Str, site: Site) -> Bool {
  (any bundle in site.bundles { bundle.language == language })
    or inventory.was_guide_or_free(language)
}

// True if that goes for each language with an index or a change file in the folder.
pub spec fn drops_no_damaged_language(site: Site) -> Bool {
  any io.Folder.list_names(_, _) returned names {
    every name in names {
      naming.kind_of(name) != :data
        or inventory.was_folder(name)
        or is_kept_or_sound(name.cut('.').0, site)
    }
  }
}

// A language that the site lacks loses all its files, and the other checks can't see that if its
// guide is damaged or a link.
fn check_damaged_guides(folder: io.Folder, site: Site) {
  claim if succeeds { drops_no_damaged_language(site) }

  var passed = Set.of(site.bundles.map(bundle => bundle.language))
  names = folder.list_names()
  for at, name in names {
    invariant every language in passed { is_kept_or_sound(language, site) }
    invariant every done in names[..at] {
      naming.kind_of(done) != :data
        or inventory.was_folder(done)
        or is_kept_or_sound(done.cut('.').0, site)
    }

    language = naming.language_of(name)
    if naming.kind_of(name) != :data or passed.has(language) or inventory.is_folder(folder, name) {
      continue
    }

    if inventory.is_guide_name_taken(folder, language) { fail Conflict.damaged_guide(language) }
    passed.add(language)
  }
}

// The first check that fails reports the first name that breaks its rule.
pub fn check(folder: io.Folder, events: [Event], site: Site) {
  claim if succeeds {
    any inventory.read_guides(_) returned guides { carries_on(guides, events, site) }
  }

  claim if succeeds { drops_no_damaged_language(site) }

  guides = inventory.read_guides(folder)
  check_editions(guides, events)
  check_indexes(guides, events, site)
  check_removed_guides(guides, site)
  check_damaged_guides(folder, site)
}
