// Builds every language's files in memory, within the budget.
import ./budget
import ./bundle { Bundle, Current }
import ./catalog
import ./catching_up { Shared }
import ./history { Event }
import ./meaning
import ./planner { Demand, Plan }

// This keeps a guide near a kilobyte, and a phone's catching up to a few requests.
const max_change_files = 8

// Whether the other languages share the listings' language's files, and which stay whole if so.
pub type Sharing = off | on(whole: List<Text>)

pub type Refusal = empty_history | unknown_language(tag: Text) | budget_too_small(needed_bytes: Int)

pub type Site {
  pub readonly current: Current,
  pub readonly listing_language: Text,
  pub readonly bundles: List<Bundle>,
}
  // No language's guide takes the place of another's.
  claim every later in 0..@bundles.size {
    every earlier in 0..later { @bundles[earlier].language != @bundles[later].language }
  }

// True if the site has a bundle for just the history's languages, and each brings phones up to
// date.
pub spec fn Site.serves(self, events: [Event], listing_language: Str) -> Bool {
  (every made in @bundles { catching_up.serves(made, events) }) and every language: Text {
    meaning.has_language(events, listing_language, language)
      == any made in @bundles { made.language == language }
  }
}

pub fn Site.bytes(self) -> Int { @bundles.sum(language => language.bytes()) }

// Returns what each language shares, as it is before any span has been chosen.
fn shared_parts(
  events: [Event],
  listing_language: Str,
  languages: [Text],
  current: Current,
  sharing: Sharing,
) -> List<Shared?> {
  :on(whole) = sharing else return List<Shared?>.filled(languages.size, none)
  latest = catching_up.ledger_of(events, listing_language, none)
  links = Bundle.index_only(listing_language, current, latest).guide.own
  languages.map(language => {
    if language == listing_language or whole.has(language) { return none }
    Shared { language: listing_language, links }
  })
}

// Repeats the shared part's spans in each two-part guide. The shared part's plan set room aside for
// those links.
fn link_shared_spans(edit bundles: List<Bundle>, listing_language: Str, budget_bytes: Size) {
  at = bundles.find_where(made => made.language == listing_language)
    else panic("the listings' language is always built")
  links = copy bundles[at].guide.own
  for edit made in bundles { made.relink(links) }
  if bundles.sum(made => made.bytes()) > budget_bytes { panic("the plan counts every link") }
}

// Each language is replayed once to plan and again to build, so that only one ledger is in memory.
pub fn build(
  events: [Event],
  listing_language: Str,
  budget_bytes: Size,
  sharing: Sharing = :off,
) -> Site {
  claim if succeeds { result.bytes() <= budget_bytes }
  claim if succeeds { result.serves(events, listing_language) }

  // A history is refused if it has a mistake, and a good one only for the budget's sake.
  claim if succeeds { events.size > 0 and meaning.is_valid(events) }
  claim if events.size > 0 and meaning.is_valid(events) {
    succeeds or fails Refusal.budget_too_small(_)
  }

  newest = events.last() else fail Refusal.empty_history
  current = Current { edition: events.size, date: newest.date }
  languages = catalog.languages(events, listing_language)
  prove languages.has(listing_language)
  cohorts = planner.cohorts(events)
  shared = shared_parts(events, listing_language, languages, current, sharing)
  two_part_count = shared.count(found => found is not none)

  var smallest = List<Int>(), offers = List<List<Plan>>()
  for at, language in languages {
    invariant at == 0 or meaning.is_valid(events)
    invariant smallest.size == at and offers.size == at
    invariant every done, bytes in smallest {
      bytes
        == Bundle.index_only(
          languages[done],
          current,
          catching_up.ledger_of(events, languages[done], shared[done]),
          shared[done]?.links,
        ).bytes()
    }

    latest = catching_up.ledger_of(events, language, shared[at])
    index_only = Bundle.index_only(language, current, latest, shared[at]?.links)
    smallest.push(index_only.bytes())
    users = if language == listing_language { 1 + two_part_count } else { 1 }
    offers.push(Demand(latest, cohorts).plans(max_change_files, index_only.max_link_bytes(), users))
  }

  if sharing is :on(whole) and whole.first_where(tag => not languages.has(tag)) is some(tag) {
    fail Refusal.unknown_language(tag)
  }

  needed_bytes = smallest.sum()
  if needed_bytes > budget_bytes { fail Refusal.budget_too_small(needed_bytes) }
  plans = budget.choose(offers, budget_bytes - needed_bytes)

  var bundles = List<Bundle>()
  for at, language in languages {
    invariant bundles.size == at and every done, made in bundles {
      made.language == languages[done] and catching_up.serves(made, events)
    }

    invariant bundles.sum(made => made.bytes())
      <= smallest[..at].sum() + plans[..at].sum(plan => plan.bytes)

    bundles.push(
      catching_up.bundle_of(
        events,
        language,
        shared[at],
        current,
        plans[at].starts,
        plans[at].bytes,
      )
    )
  }

  if two_part_count > 0 {
    link_shared_spans(edit bundles, listing_language, budget_bytes)
  }

  Site { current, listing_language, bundles }
}
