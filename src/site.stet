// Builds every language's files in memory, within the budget.
import ./budget
import ./bundle { Bundle, Current }
import ./catalog
import ./catching_up
import ./history { Event }
import ./ledger { Ledger }
import ./meaning
import ./planner { Demand, Plan }

// This keeps a guide near a kilobyte, and a phone's catching up to a few requests.
const max_change_files = 8

pub type Refusal = empty_history | budget_too_small(needed_bytes: Int)

pub type Site { pub readonly current: Current, pub readonly bundles: List<Bundle> }
  // No language's guide takes the place of another's.
  claim every later in 0..@bundles.size {
    every earlier in 0..later { @bundles[earlier].language != @bundles[later].language }
  }

// True if the site has a bundle for just the history's languages, and each brings phones up to
// date.
pub spec fn Site.serves(self, events: [Event], listing_language: Str) -> Bool {
  (every made in @bundles { catching_up.serves(made, events) }) and every language: Text {
    meaning.has_language(events, listing_language, language)
      == any made in @bundles { made.language == language }
  }
}

pub fn Site.bytes(self) -> Int { @bundles.sum(language => language.bytes()) }

// Each language is replayed once to plan and again to build, so that only one ledger is in memory.
pub fn build(events: [Event], listing_language: Str, budget_bytes: Size) -> Site {
  claim if succeeds { result.bytes() <= budget_bytes }
  claim if succeeds { result.serves(events, listing_language) }

  // A history is refused if it has a mistake, and a good one only for the budget's sake.
  claim if succeeds { events.size > 0 and meaning.is_valid(events) }
  claim if events.size > 0 and meaning.is_valid(events) {
    succeeds or fails Refusal.budget_too_small(_)
  }

  newest = events.last() else fail Refusal.empty_history
  current = Current { edition: events.size, date: newest.date }
  languages = catalog.languages(events, listing_language)
  prove languages.has(listing_language)
  cohorts = planner.cohorts(events)

  var smallest = List<Int>(), offers = List<List<Plan>>()
  for at, language in languages {
    invariant at == 0 or meaning.is_valid(events)
    invariant smallest.size == at and offers.size == at
    invariant every done, bytes in smallest {
      bytes
        == Bundle.index_only(
          languages[done],
          current,
          Ledger(catalog.edits(events, languages[done])),
        ).bytes()
    }

    latest = Ledger(catalog.edits(events, language))
    index_only = Bundle.index_only(language, current, latest)
    smallest.push(index_only.bytes())
    offers.push(Demand(latest, cohorts).plans(max_change_files, index_only.max_link_bytes()))
  }

  needed_bytes = smallest.sum()
  if needed_bytes > budget_bytes { fail Refusal.budget_too_small(needed_bytes) }
  plans = budget.choose(offers, budget_bytes - needed_bytes)

  var bundles = List<Bundle>()
  for at, language in languages {
    invariant bundles.size == at and every done, made in bundles {
      made.language == languages[done] and catching_up.serves(made, events)
    }

    invariant bundles.sum(made => made.bytes())
      <= smallest[..at].sum() + plans[..at].sum(plan => plan.bytes)

    bundles.push(
      catching_up.bundle_of(events, language, current, plans[at].starts, plans[at].bytes)
    )
  }

  Site { current, bundles }
}
