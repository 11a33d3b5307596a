// Builds every language's files in memory, within the budget.
import ./budget
import ./bundle { Bundle, Current }
import ./catalog
import ./catching_up { Shared }
import ./checksums { Checksums }
import ./history { Event }
import ./meaning
import ./naming
import ./planner { Demand, Plan }

// This keeps a guide near a kilobyte, and a phone's catching up to a few requests.
const max_change_files = 8

// Whether the other languages share the listings' language's files, and which stay whole if so.
pub type Sharing = off | on(whole: List<Text>)

pub type Refusal = empty_history | unknown_language(tag: Text) | budget_too_small(needed_bytes: Int)

// True if each two-part guide repeats the links of the listings' language's guide.
spec fn are_linked(bundles: [Bundle], listing_language: Str) -> Bool {
  every made in bundles {
    made.guide.shared is not some(links) or any base in bundles {
      base.language == listing_language and base.guide.shared is none and base.guide.own == links
    }
  }
}

pub type Site {
  pub readonly current: Current,
  pub readonly listing_language: Text,
  pub readonly bundles: List<Bundle>,
  pub readonly list: Checksums?,
}
  // No language's guide takes the place of another's.
  claim every later in 0..@bundles.size {
    every earlier in 0..later { @bundles[earlier].language != @bundles[later].language }
  }

  claim are_linked(@bundles, @listing_language)
  claim @list is not some(sums) or sums.lists(@bundles)

// True if the bundle brings phones up to date, in the form that its guide has.
spec fn serves_its_part(made: Bundle, events: [Event], listing_language: Str) -> Bool {
  catching_up.serves(made, events, if made.guide.shared is none { none } else { listing_language })
}

// True if the site has a bundle for just the history's languages, and each brings phones up to
// date.
pub spec fn Site.serves(self, events: [Event], listing_language: Str) -> Bool {
  @listing_language == listing_language
    and (every made in @bundles { serves_its_part(made, events, listing_language) })
    and every language: Text {
      meaning.has_language(events, listing_language, language)
        == any made in @bundles { made.language == language }
    }
}

pub fn Site.bytes(self) -> Int {
  @bundles.sum(language => language.bytes()) + (@list?.text.size else 0)
}

spec fn has_two_parts(language: Str, listing_language: Str, sharing: Sharing) -> Bool {
  sharing is :on(whole) and language != listing_language and every tag in whole { tag != language }
}

spec fn names_unknown_language(sharing: Sharing, events: [Event], listing_language: Str) -> Bool {
  sharing is :on(whole)
    and any tag in whole { not meaning.has_language(events, listing_language, tag) }
}

// Returns what each language shares, as it is before any span has been chosen.
fn shared_parts(
  events: [Event],
  listing_language: Str,
  languages: [Text],
  current: Current,
  sharing: Sharing,
) -> List<Shared?> {
  claim succeeds or not meaning.is_valid(events)
  claim if succeeds {
    result.size == languages.size and every at, found in result {
      (found is not none) == has_two_parts(languages[at], listing_language, sharing)
        and (found is not some(shared) or shared.language == listing_language)
    }
  }

  :on(whole) = sharing else return List<Shared?>.filled(languages.size, none)
  latest = catching_up.ledger_of(events, listing_language, none)
  links = Bundle.index_only(listing_language, current, latest).guide.own
  languages.map(language => {
    if language == listing_language or whole.has(language) { return none }
    Shared { language: listing_language, links }
  })
}

// Repeats the shared part's spans in each two-part guide. The shared part's plan set room aside for
// those links.
fn link_shared_spans(edit bundles: List<Bundle>, listing_language: Str, budget_bytes: Size) {
  proved require every made in bundles {
    made.language != listing_language or made.guide.shared is none
  }

  claim bundles.sum(made => made.bytes()) <= budget_bytes
  claim are_linked(bundles, listing_language)
  claim bundles.size == (old bundles).size and every at, made in bundles {
    made.has_own_part_of((old bundles)[at])
      and (made.guide.shared is none) == ((old bundles)[at].guide.shared is none)
  }

  base = bundles.find_where(made => made.language == listing_language)
    else panic("the listings' language is always built")
  links = copy bundles[base].guide.own
  for edit made in bundles { made.relink(links) }
  if bundles.sum(made => made.bytes()) > budget_bytes { panic("the plan counts every link") }
}

// Each language is replayed once to plan and again to build, so that only one ledger is in memory.
pub fn build(
  events: [Event],
  listing_language: Str,
  budget_bytes: Size,
  sharing: Sharing = :off,
  has_list: Bool = false,
) -> Site {
  claim if succeeds { result.bytes() <= budget_bytes }
  claim if succeeds { result.serves(events, listing_language) }
  claim if succeeds { (result.list is not none) == has_list }
  claim if succeeds {
    every made in result.bundles {
      (made.guide.shared is not none) == has_two_parts(made.language, listing_language, sharing)
    }
  }

  // A history is refused if it has a mistake, and a good one only for a language that it lacks or
  // for the budget's sake.
  claim if succeeds { events.size > 0 and meaning.is_valid(events) }
  claim if events.size > 0 and meaning.is_valid(events) {
    if names_unknown_language(sharing, events, listing_language) {
      fails Refusal.unknown_language(_)
    } else {
      succeeds or fails Refusal.budget_too_small(_)
    }
  }

  newest = events.last() else fail Refusal.empty_history
  current = Current { edition: events.size, date: newest.date }
  languages = catalog.languages(events, listing_language)
  prove languages.has(listing_language)
  cohorts = planner.cohorts(events)
  shared = shared_parts(events, listing_language, languages, current, sharing)
  two_part_count = shared.count(found => found is not none)

  var smallest = List<Int>(), offers = List<List<Plan>>(), smallest_list: Size = 0
  for at, language in languages {
    invariant smallest.size == at and offers.size == at
    invariant every done, bytes in smallest {
      bytes
        == Bundle.index_only(
          languages[done],
          current,
          catching_up.ledger_of(events, languages[done], shared[done]),
          shared[done]?.links,
        ).bytes()
    }

    latest = catching_up.ledger_of(events, language, shared[at])
    index_only = Bundle.index_only(language, current, latest, shared[at]?.links)
    smallest.push(index_only.bytes())
    var change_line_bytes: Size = 0
    if has_list {
      smallest_list += checksums.line_bytes(naming.guide_name(language))
        + checksums.line_bytes(index_only.index.name)
      change_line_bytes =
        checksums.line_bytes(naming.data_name(language, :changes, naming.placeholder_hash))
    }

    users = if language == listing_language { 1 + two_part_count } else { 1 }
    link_bytes = index_only.max_link_bytes()
    offers.push(
      Demand(latest, cohorts).plans(max_change_files, link_bytes, users, change_line_bytes)
    )
  }

  if sharing is :on(whole) and whole.first_where(tag => not languages.has(tag)) is some(tag) {
    fail Refusal.unknown_language(tag)
  }

  needed_bytes = smallest.sum() + smallest_list
  if needed_bytes > budget_bytes { fail Refusal.budget_too_small(needed_bytes) }
  plans = budget.choose(offers, budget_bytes - needed_bytes)

  var bundles = List<Bundle>()
  for at, language in languages {
    invariant bundles.size == at and every done, made in bundles {
      made.language == languages[done]
        and made.guide.shared == shared[done]?.links
        and serves_its_part(made, events, listing_language)
    }

    invariant bundles.sum(made => made.bytes())
      <= smallest[..at].sum() + plans[..at].sum(plan => plan.bytes)

    bundles.push(
      catching_up.bundle_of(
        events,
        language,
        shared[at],
        current,
        plans[at].starts,
        plans[at].bytes,
      )
    )
  }

  if two_part_count > 0 {
    spec unlinked = bundles
    link_shared_spans(edit bundles, listing_language, budget_bytes)
    prove every at, made in bundles { serves_its_part(made, events, listing_language) } by {
      catching_up.relinked_bundle_serves(
        unlinked[at],
        made,
        events,
        if made.guide.shared is none { none } else { listing_language },
      )
    }
  }

  // The list is made last, since linking changes the guides.
  list = if has_list { Checksums.of(bundles) } else { none }
  built = Site { current, listing_language, bundles, list }
  if has_list and built.bytes() > budget_bytes { panic("the plan counts every line of the list") }
  built
}
