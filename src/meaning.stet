// Says what a history means, one app at a time. Only claims use this. It shares no code with the
// replay in catalog.stet, so that one slip can't change both.
import ./catalog { Download, Entry }
import ./history { Event, Listing, Translation }

pub spec fn withdraws_app(event: Event) -> Bool {
  event.action is :withdrawal(what) and what.version is none and what.language is none
}

pub spec fn listing_of(events: [Event], app: [u8]) -> Listing? {
  last = events.last() else return none
  if last.app.bytes == app {
    if last.action is :listing(listing) { return listing }
    if withdraws_app(last) { return none }
  }

  listing_of(events[..events.size - 1], app)
}

pub spec fn release_of(events: [Event], app: [u8], version: [u8]) -> Download? {
  last = events.last() else return none
  if last.app.bytes == app {
    if last.action is :release(release) and release.version.bytes == version {
      return Download {
        date: last.date,
        url: release.url,
        bytes: release.bytes,
        sha256: release.sha256,
      }
    }

    if last.action is :withdrawal(what) and what.version is some(gone) and gone.bytes == version {
      return none
    }

    if withdraws_app(last) { return none }
  }

  release_of(events[..events.size - 1], app, version)
}

pub spec fn translation_of(events: [Event], app: [u8], language: Str) -> Translation? {
  last = events.last() else return none
  if last.app.bytes == app {
    if last.action is :translation(words) and words.language == language { return words }
    if last.action is :withdrawal(what) and what.language is some(gone) and gone == language {
      return none
    }

    if withdraws_app(last) { return none }
  }

  translation_of(events[..events.size - 1], app, language)
}

// What a language's index has for an id after these events.
pub spec fn entry_of(events: [Event], language: Str, id: Str) -> Entry? {
  (app, after_slash) = id.bytes.cut('/')
  if after_slash is some(version) { return :release(try release_of(events, app, version)) }
  listing = try listing_of(events, app)
  words = translation_of(events, app, language) else return :listing(listing)
  :listing(Listing {
    name: words.name else listing.name,
    summary: words.summary else listing.summary,
    description: words.description else listing.description,
    license: listing.license,
  })
}

// What a part's index has for an id. A language's own part has just the entries that differ from
// those of the `shared_language`. With none, the part is the whole index.
pub spec fn entry_in_part(
  events: [Event],
  language: Str,
  shared_language: Str?,
  id: Str,
) -> Entry? {
  entry = entry_of(events, language, id)
  if shared_language is some(other) and entry == entry_of(events, other, id) { none } else { entry }
}

// True unless the next event is about an app that isn't listed, or withdraws what isn't there.
pub spec fn is_allowed(events: [Event], next: Event) -> Bool {
  if next.action is :listing(_) { return true }
  if next.action is :withdrawal(what) {
    if what.version is some(version) and release_of(events, next.app, version) is none {
      return false
    }

    if what.language is some(language) and translation_of(events, next.app, language) is none {
      return false
    }
  }

  listing_of(events, next.app) is not none
}

pub spec fn is_valid(events: [Event]) -> Bool {
  every at, event in events { is_allowed(events[..at], event) }
}

// True if the listings are in this language, or it has ever had a translation.
pub spec fn has_language(events: [Event], listing_language: Str, language: Str) -> Bool {
  language == listing_language or any event in events {
    event.action is :translation(words) and words.language == language
  }
}

pub proof fn id_has_no_slash(app: history.AppId) { claim not app.bytes.has('/') }

// A release's id is never taken for a listed app's.
pub proof fn listed_id_has_no_slash(events: [Event], id: Text) {
  claim listing_of(events, id) is none or not id.bytes.has('/')

  if events.size > 0 { listed_id_has_no_slash(events[..events.size - 1], id) }
}

// Nothing of an app is left unless it's listed.
pub proof fn unlisted_app_has_nothing(events: [Event], app: Text) {
  require is_valid(events)
  claim if listing_of(events, app) is none {
    every version: Text { release_of(events, app, version) is none }
  }

  claim if listing_of(events, app) is none {
    every language: Text { translation_of(events, app, language) is none }
  }
}

// A withdrawn app leaves nothing under its id, and takes nothing of another app's with it.
pub proof fn withdrawal_is_exact(events: [Event], next: Event, language: Str, id: Str) {
  require withdraws_app(next)
  claim if id == next.app or id.bytes.starts_with(next.app.bytes + ['/']) {
    entry_of(events + [next], language, id) is none
  } else {
    entry_of(events + [next], language, id) == entry_of(events, language, id)
  }
}

// No index offers a release of an app that it doesn't list.
pub proof fn no_release_without_listing(
  events: [Event],
  language: Str,
  app: history.AppId,
  id: Str,
) {
  require is_valid(events), id.bytes.starts_with(app.bytes + ['/'])
  claim entry_of(events, language, id) is none or entry_of(events, language, app) is not none
}

// A language's own lines, put in place of the shared ones, give just its whole index.
pub proof fn parts_make_the_whole(events: [Event], language: Str, shared_language: Str, id: Str) {
  claim (entry_in_part(events, language, shared_language, id)
      else entry_of(events, shared_language, id))
    == entry_of(events, language, id)
}

// Only an event about an app can change which of its lines differ between languages.
pub proof fn own_part_changes_by_app(
  past: [Event],
  next: Event,
  language: Str,
  shared_language: Str,
  id: Text,
) {
  require id != next.app
  claim entry_in_part(past + [next], language, shared_language, id)
    == entry_in_part(past, language, shared_language, id)
}
