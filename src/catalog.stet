// Replays the history, to find what each event does to one language's index.
import json { Json }
import time
import ./history { Event, Listing, Mistake, Release, Translation, Withdrawal }
import ./meaning { entry_in_part, entry_of }

// Edition N is the catalog after the first N events.
pub type Edition = Size

pub data Download { date: time.Date, url: Text, bytes: Size, sha256: Text }
pub type Entry = listing(Listing) | release(Download)

// Puts an entry in the index, or removes it if there's none. A listing's id is its app's, and a
// release's is APP/VERSION.
pub data Change { id: Text, entry: Entry? = none }

pub Entry is Json { tag = :member("type") }
pub Change is Json { is_saved = true }

pub data Edit { edition: Edition, change: Change }

// What the index had for an id at an edition, which is whatever the last edit until then left.
pub spec fn entry_at(edits: [Edit], edition: Int, id: Str) -> Entry? {
  last = edits.last() else return none
  if last.edition <= edition and last.change.id == id { return last.change.entry }
  entry_at(edits[..edits.size - 1], edition, id)
}

type App {
  listing: Listing,
  versions: Set<Text> = Set(),
  translations: Map<Text, Translation> = Map(),
}

// A field that isn't translated keeps the listing's own words.
fn App.listing_in(self, language: Str) -> Listing {
  translation = @translations.get(language) else return @listing
  Listing {
    ..@listing,
    name: translation.name else @listing.name,
    summary: translation.summary else @listing.summary,
    description: translation.description else @listing.description,
  }
}

fn mistake(event: Event, problem: Str) -> Mistake {
  Mistake { line_number: event.line_number, reason: "{event.app} {problem}" }
}

fn release_id(app: Str, version: Str) -> Text { "{app}/{version}" }

pub type Catalog { language: Text, apps: Map<Text, App> = Map() }

// True if the catalog holds just what these events leave of an app.
spec fn Catalog.reflects_app(self, events: [Event], id: Text) -> Bool {
  app = @apps.get(id) else return meaning.listing_of(events, id) is none
  meaning.listing_of(events, id) == app.listing
    and (every version: Text {
      app.versions.has(version) == (meaning.release_of(events, id, version) is not none)
    })
    and every language: Text {
      app.translations.get(language) == meaning.translation_of(events, id, language)
    }
}

pub spec fn Catalog.reflects(self, events: [Event]) -> Bool {
  every id: Text { @reflects_app(events, id) }
}

// True if the changes are all right after the event, and it changes no other id.
spec fn are_changes_of(changes: [Change], past: [Event], event: Event, language: Str) -> Bool {
  (every change in changes {
    change.entry == entry_of(past + [event], language, change.id)
  })
    and every id: Text {
      entry_of(past + [event], language, id) == entry_of(past, language, id)
        or any change in changes { change.id == id }
    }
}

fn Catalog.listing_change(self, app: Str) -> Change {
  Change { id: app, entry: :listing(@apps[app].listing_in(@language)) }
}

// For the proof, `past` is the events that have been applied so far.
fn Catalog.apply(edit self, event: Event, past: ProofOnly<List<Event>>) -> List<Change> {
  proved require @reflects(past) and meaning.is_valid(past)
  claim @language == old @language
  claim succeeds == meaning.is_allowed(past, event)
  claim if succeeds { @reflects(past + [event]) }
  claim if succeeds { are_changes_of(result, past, event, @language) }

  proof meaning.id_has_no_slash(event.app)
  proof meaning.unlisted_app_has_nothing(past, event.app)
  if event.action is not :listing(_) and not @apps.has(event.app) {
    fail mistake(event, "isn't listed")
  }

  match event.action {
    :listing(listing) => {
      @apps.get_or_insert(event.app, App { listing }).listing = listing
      [@listing_change(event.app)]
    }
    :release(release) => [@add_release(event, release)]
    :translation(translation) => {
      @apps[event.app].translations[translation.language] = translation
      if translation.language == @language { [@listing_change(event.app)] } else { [] }
    }
    :withdrawal(withdrawal) => @withdraw(event, withdrawal)
  }
}

fn Catalog.add_release(edit self, event: Event, release: Release) -> Change {
  @apps[event.app].versions.add(release.version)
  download = Download {
    date: event.date,
    url: release.url,
    bytes: release.bytes,
    sha256: release.sha256,
  }

  Change { id: release_id(event.app, release.version), entry: :release(download) }
}

// Withdrawing what isn't there is a mistake, since a misspelling would leave the real one up.
fn Catalog.withdraw(edit self, event: Event, withdrawal: Withdrawal) -> List<Change> {
  edit app = @apps[event.app]
  if withdrawal.version is some(version) {
    if not app.versions.has(version) { fail mistake(event, "has no release {version}") }
    app.versions.swap_remove(version)
    return [Change { id: release_id(event.app, version) }]
  }

  if withdrawal.language is some(language) {
    if not app.translations.has(language) {
      fail mistake(event, "has no translation to {language}")
    }

    app.translations.swap_remove(language)
    return if language == @language { [@listing_change(event.app)] } else { [] }
  }

  var removals = app.versions.map(version => Change { id: release_id(event.app, version) })
  removals.push(Change { id: event.app })
  @apps.swap_remove(event.app)
  removals
}

// True if there's a line for just the ids that a part's index has after these events.
pub spec fn is_index(
  lines: [Change],
  events: [Event],
  language: Str,
  shared_language: Str?,
) -> Bool {
  (every line in lines {
    line.entry is not none
      and line.entry == entry_in_part(events, language, shared_language, line.id)
  })
    and every id: Text {
      entry_in_part(events, language, shared_language, id) is none
        or any line in lines { line.id == id }
    }
}

// Turns any language's index into this language's. Only the listings differ.
pub fn Catalog.translate(
  self,
  edit index: [Change],
  language: Str,
  events: ProofOnly<List<Event>>,
) {
  proved require @reflects(events) and any other: Text { is_index(index, events, other, none) }
  claim is_index(index, events, language, none)
  claim index.size == (old index).size and every at, line in index { line.id == (old index)[at].id }

  for at, edit line in index {
    invariant every done in 0..at {
      index[done].entry == entry_of(events, language, index[done].id)
    }

    proof meaning.listed_id_has_no_slash(events, line.id)
    prove @reflects_app(events, line.id)
    if @apps.get(line.id) is some(app) { line.entry = :listing(app.listing_in(language)) }
  }
}

// The catalog that some events lead to, and all that they did to a language's index, oldest first.
pub data Replay { catalog: Catalog, edits: List<Edit> }

pub fn Replay.new(events: [Event], language: Str) -> Replay {
  claim succeeds == meaning.is_valid(events)
  claim if succeeds { result.catalog.reflects(events) }
  claim if succeeds {
    every each_edit in result.edits { each_edit.edition <= events.size }
  }

  claim if succeeds {
    every edition in 0..=events.size {
      every id: Text {
        entry_at(result.edits, edition, id) == entry_of(events[..edition], language, id)
      }
    }
  }

  var catalog = Catalog { language }, found = List<Edit>()
  for at, event in events {
    // The catalog and the edits both stand for the events so far.
    invariant catalog.reflects(events[..at])
    invariant every edition: Edition, id: Text {
      entry_at(found, edition, id) == entry_of(events[..min(edition, at)], language, id)
    }

    changes = catalog.apply(event, proof_only(events[..at]))
    for done, change in changes {
      invariant every edition: Edition, id: Text {
        entry_at(found, edition, id)
          == if edition > at and (any known in changes[..done] { known.id == id }) {
            entry_of(events[..at + 1], language, id)
          } else {
            entry_of(events[..min(edition, at)], language, id)
          }
      }

      found.push(Edit { edition: at + 1, change })
    }
  }

  Replay { catalog, edits: found }
}

// Returns a language's entry for an id if it differs from the shared language's. Only a translated
// listing can.
pub fn Catalog.own_entry(
  self,
  id: Text,
  language: Str,
  shared_language: Str,
  events: ProofOnly<List<Event>>,
) -> Entry? {
  claim if @reflects(events) {
    result == entry_in_part(events, language, shared_language, id)
  }

  proof meaning.listed_id_has_no_slash(events, id)
  prove if @reflects(events) { @reflects_app(events, id) }
  app = try @apps.get(id)
  if not app.translations.has(language) and not app.translations.has(shared_language) {
    return none
  }

  listing = app.listing_in(language)
  if listing == app.listing_in(shared_language) { none } else { :listing(listing) }
}

// True if the edits up to each edition leave just the entries that the part has then.
pub spec fn are_edits_of(
  all: [Edit],
  events: [Event],
  language: Str,
  shared_language: Str?,
) -> Bool {
  (every each_edit in all { each_edit.edition <= events.size })
    and every edition in 0..=events.size {
      every id: Text {
        entry_at(all, edition, id)
          == entry_in_part(events[..edition], language, shared_language, id)
      }
    }
}

// A translation to the shared language changes the own part too, so every event is looked at.
fn own_edits(events: [Event], language: Str, shared_language: Str) -> List<Edit> {
  claim succeeds == meaning.is_valid(events)
  claim if succeeds { are_edits_of(result, events, language, shared_language) }

  var catalog = Catalog { language }, found = List<Edit>()
  for at, event in events {
    // The catalog and the edits both stand for the events so far.
    invariant catalog.reflects(events[..at])
    invariant every edition: Edition, id: Text {
      entry_at(found, edition, id)
        == entry_in_part(events[..min(edition, at)], language, shared_language, id)
    }

    prove every id: Text {
      id == event.app
        or entry_in_part(events[..at + 1], language, shared_language, id)
          == entry_in_part(events[..at], language, shared_language, id)
    } by {
      if id != event.app {
        meaning.own_part_changes_by_app(events[..at], event, language, shared_language, id)
      }
    }

    before = catalog.own_entry(event.app, language, shared_language, proof_only(events[..at]))
    _ = catalog.apply(event, proof_only(events[..at]))
    entry = catalog.own_entry(event.app, language, shared_language, proof_only(events[..at + 1]))
    if entry != before {
      found.push(Edit { edition: at + 1, change: Change { id: event.app, entry } })
    }
  }

  found
}

// Returns the edits to a language's whole index, or to its own part if it shares another's.
pub fn edits(events: [Event], language: Str, shared_language: Str? = none) -> List<Edit> {
  claim succeeds == meaning.is_valid(events)
  claim if succeeds { are_edits_of(result, events, language, shared_language) }

  other = shared_language else return Replay(events, language).edits
  own_edits(events, language, other)
}

// A language stays after its last translation is withdrawn, since phones still ask for it.
pub fn languages(events: [Event], listing_language: Str) -> List<Text> {
  claim every language: Text {
    result.has(language) == meaning.has_language(events, listing_language, language)
  }

  claim every later in 0..result.size {
    every earlier in 0..later { result[earlier] != result[later] }
  }

  var found = Set<Text>()
  found.add(listing_language)
  for at, event in events {
    invariant every language: Text {
      found.has(language) == meaning.has_language(events[..at], listing_language, language)
    }

    if event.action is :translation(translation) { found.add(translation.language) }
  }

  found.keys().sorted()
}
