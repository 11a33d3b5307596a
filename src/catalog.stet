// Replays the history, to find what each event does to one language's index.
import json { Json }
import time
import ./history { Event, Listing, Mistake, Release, Translation, Withdrawal }

// Edition N is the catalog after the first N events.
pub type Edition = Size

pub data Download { date: time.Date, url: Text, bytes: Size, sha256: Text }
pub type Entry = listing(Listing) | release(Download)

// Puts an entry in the index, or removes it if there's none. A listing's id is its app's, and a
// release's is APP/VERSION.
pub data Change { id: Text, entry: Entry? = none }

pub Entry is Json { tag = :member("type") }
pub Change is Json { is_saved = true }

pub data Edit { edition: Edition, change: Change }

type App {
  listing: Listing,
  versions: Set<Text> = Set(),
  translations: Map<Text, Translation> = Map(),
}

// A field that isn't translated keeps the listing's own words.
fn App.listing_in(self, language: Str) -> Listing {
  translation = @translations.get(language) else return @listing
  Listing {
    ..@listing,
    name: translation.name else @listing.name,
    summary: translation.summary else @listing.summary,
    description: translation.description else @listing.description,
  }
}

fn mistake(event: Event, problem: Str) -> Mistake {
  Mistake { line_number: event.line_number, reason: "{event.app} {problem}" }
}

fn release_id(app: Str, version: Str) -> Text { "{app}/{version}" }

type Catalog { language: Text, apps: Map<Text, App> = Map() }

fn Catalog.listing_change(self, app: Str) -> Change {
  Change { id: app, entry: :listing(@apps[app].listing_in(@language)) }
}

fn Catalog.apply(edit self, event: Event) -> List<Change> {
  if event.action is not :listing(_) and not @apps.has(event.app) {
    fail mistake(event, "isn't listed")
  }

  match event.action {
    :listing(listing) => {
      @apps.get_or_insert(event.app, App { listing }).listing = listing
      [@listing_change(event.app)]
    }
    :release(release) => [@add_release(event, release)]
    :translation(translation) => {
      @apps[event.app].translations[translation.language] = translation
      if translation.language == @language { [@listing_change(event.app)] } else { [] }
    }
    :withdrawal(withdrawal) => @withdraw(event, withdrawal)
  }
}

fn Catalog.add_release(edit self, event: Event, release: Release) -> Change {
  @apps[event.app].versions.add(release.version)
  download = Download {
    date: event.date,
    url: release.url,
    bytes: release.bytes,
    sha256: release.sha256,
  }

  Change { id: release_id(event.app, release.version), entry: :release(download) }
}

// Withdrawing what isn't there is a mistake, since a misspelling would leave the real one up.
fn Catalog.withdraw(edit self, event: Event, withdrawal: Withdrawal) -> List<Change> {
  edit app = @apps[event.app]
  if withdrawal.version is some(version) {
    if not app.versions.has(version) { fail mistake(event, "has no release {version}") }
    app.versions.swap_remove(version)
    return [Change { id: release_id(event.app, version) }]
  }

  if withdrawal.language is some(language) {
    if not app.translations.has(language) {
      fail mistake(event, "has no translation to {language}")
    }

    app.translations.swap_remove(language)
    return if language == @language { [@listing_change(event.app)] } else { [] }
  }

  var removals = app.versions.map(version => Change { id: release_id(event.app, version) })
  removals.push(Change { id: event.app })
  @apps.swap_remove(event.app)
  removals
}

// Returns all that has happened to a language's index, oldest first.
pub fn edits(events: [Event], language: Str) -> List<Edit> {
  claim if succeeds {
    every made in result { made.edition <= events.size }
  }

  var catalog = Catalog { language }, found = List<Edit>()
  for at, event in events {
    for change in catalog.apply(event) { found.push(Edit { edition: at + 1, change }) }
  }

  found
}

// A language stays after its last translation is withdrawn, since phones still ask for it.
pub fn languages(events: [Event], listing_language: Str) -> List<Text> {
  var found = Set<Text>()
  found.add(listing_language)
  for event in events {
    if event.action is :translation(translation) { found.add(translation.language) }
  }

  found.keys().sorted()
}
