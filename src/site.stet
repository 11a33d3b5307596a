// Builds every language's files in memory, within the budget.
import ./budget
import ./bundle { Bundle, Current }
import ./catalog
import ./catching_up
import ./checksums { Checksums }
import ./history { Event }
import ./ledger { Ledger }
import ./meaning
import ./planner { Cohort, Demand, Plan }

// This keeps a guide near a kilobyte, and a phone's catching up to a few requests.
const max_change_files = 8

// Whether the other languages share the listings' language's files, and which stay whole if so.
pub type Sharing = off | on(whole: List<Text>)

pub type Refusal = empty_history | unknown_language(tag: Text) | budget_too_small(needed_bytes: Int)

// True if each two-part guide repeats the links of the listings' language's guide.
spec fn are_linked(bundles: [Bundle], listing_language: Str) -> Bool {
  every bundle in bundles {
    bundle.guide.shared is not some(links) or any shared in bundles {
      shared.language == listing_language
        and shared.guide.shared is none
        and shared.guide.own == links
    }
  }
}

pub type Site {
  pub readonly current: Current,
  pub readonly listing_language: Text,
  pub readonly bundles: List<Bundle>,
  pub readonly list: Checksums?,
}
  // No language's guide takes the place of another's.
  claim every later in 0..@bundles.size {
    every earlier in 0..later { @bundles[earlier].language != @bundles[later].language }
  }

  claim are_linked(@bundles, @listing_language)
  claim @list is not some(sums) or sums.lists(@bundles)

pub fn Site.bytes(self) -> Int {
  @bundles.sum(bundle => bundle.bytes()) + (@list?.text.size else 0)
}

spec fn has_two_parts(language: Str, listing_language: Str, sharing: Sharing) -> Bool {
  sharing is :on(whole) and language != listing_language and every tag in whole { tag != language }
}

// True if the bundle brings phones up to date, in the form that its language should have.
spec fn serves_its_part(
  bundle: Bundle,
  events: [Event],
  listing_language: Str,
  sharing: Sharing,
) -> Bool {
  is_own_part = has_two_parts(bundle.language, listing_language, sharing)
  catching_up.serves(bundle, events, if is_own_part { listing_language } else { none })
}

// True if the site has a bundle for just the history's languages, and each brings phones up to
// date.
pub spec fn Site.serves(self, events: [Event], listing_language: Str, sharing: Sharing) -> Bool {
  @listing_language == listing_language
    and (every bundle in @bundles { serves_its_part(bundle, events, listing_language, sharing) })
    and every language: Text {
      meaning.has_language(events, listing_language, language)
        == any bundle in @bundles { bundle.language == language }
    }
}

// What each step of a build works from.
data Inputs {
  events: [Event],
  current: Current,
  listing_language: Str,
  sharing: read Sharing,
  has_list: Bool,
}

// Returns the language whose files this one shares, or none if it has a whole index.
fn Inputs.shared_language(self, language: Str) -> Str? {
  claim result
    == if has_two_parts(language, @listing_language, @sharing) { @listing_language } else { none }

  :on(whole) = @sharing else return none
  if language == @listing_language or whole.any(tag => tag == language) { return none }
  @listing_language
}

fn Inputs.ledger_of(self, language: Str) -> Ledger {
  catching_up.ledger_of(@events, language, @shared_language(language))
}

// What a language needs with no change files, and what more room could buy it.
type Draft {
  language: Text,
  own_bytes: Int,       // its index and its guide
  sharing_bytes: Size,  // the links to that index in the guides that share it
  plans: List<Plan>,
}
  claim planner.has_free_plan(@plans)

// `sharer_count` is how many other languages share this one's files.
fn Inputs.make_draft(self, language: Str, sharer_count: Size, cohorts: [Cohort]) -> Draft {
  claim succeeds == meaning.is_valid(@events)
  claim if succeeds {
    result.language == language
      and result.own_bytes == Bundle.index_only(language, @current, @ledger_of(language)).bytes()
  }

  ledger = @ledger_of(language)
  smallest = Bundle.index_only(language, @current, ledger)
  list_bytes = if @has_list { checksums.change_file_bytes(language) } else { 0 }
  Draft {
    language,
    own_bytes: smallest.bytes(),
    sharing_bytes: sharer_count * smallest.guide.bytes_to_share(),
    plans: Demand(ledger, cohorts)
      .plans(max_change_files, smallest.max_link_bytes(), 1 + sharer_count, list_bytes),
  }
}

fn Inputs.make_drafts(self, languages: [Text]) -> List<Draft> {
  proved require languages.size > 0
  claim succeeds == meaning.is_valid(@events)
  claim if succeeds {
    result.size == languages.size and every at, draft in result {
      draft.language == languages[at]
        and draft.own_bytes
          == Bundle.index_only(draft.language, @current, @ledger_of(draft.language)).bytes()
    }
  }

  cohorts = planner.cohorts(@events)
  two_part_count = languages.count(language => @shared_language(language) is not none)
  languages.map(language => {
    @make_draft(language, if language == @listing_language { two_part_count } else { 0 }, cohorts)
  })
}

spec fn names_unknown_language(sharing: Sharing, events: [Event], listing_language: Str) -> Bool {
  sharing is :on(whole)
    and any tag in whole { not meaning.has_language(events, listing_language, tag) }
}

fn check_whole_languages(sharing: Sharing, languages: [Text]) {
  if sharing is :on(whole) and whole.first_where(tag => not languages.has(tag)) is some(tag) {
    fail Refusal.unknown_language(tag)
  }
}

// Returns what the budget leaves for change files.
fn Inputs.room_for_changes(self, drafts: [Draft], budget_bytes: Size) -> Size {
  claim if succeeds {
    drafts.sum(draft => draft.own_bytes) + result <= budget_bytes
  }

  list_bytes: Size = if @has_list {
    drafts.sum(draft => checksums.smallest_bytes(draft.language))
  } else {
    0
  }

  needed_bytes =
    drafts.sum(draft => draft.own_bytes) + drafts.sum(draft => draft.sharing_bytes) + list_bytes
  if needed_bytes > budget_bytes { fail Refusal.budget_too_small(needed_bytes) }
  budget_bytes - needed_bytes
}

// A language with the one plan that it gets room for.
data Choice { language: Text, own_bytes: Int, plan: Plan }

// This takes the drafts, so that their other plans aren't in memory while the files are made.
fn give_out(take drafts: List<Draft>, room: Size) -> List<Choice> {
  claim result.sum(choice => choice.own_bytes + choice.plan.bytes)
    <= drafts.sum(draft => draft.own_bytes) + room
  claim result.size == drafts.size and every at, choice in result {
    choice.language == drafts[at].language and choice.own_bytes == drafts[at].own_bytes
  }

  plans = budget.choose(drafts.map(draft => draft.plans[..]), room)
  var choices = List<Choice>()
  for at, draft in drafts {
    choices.push(Choice { language: draft.language, own_bytes: draft.own_bytes, plan: plans[at] })
  }

  choices
}

// Makes each language's own files.
fn Inputs.make_bundles(self, choices: [Choice]) -> List<Bundle> {
  proved require @current.edition == @events.size and meaning.is_valid(@events)
  proved require every choice in choices {
    choice.own_bytes
      == Bundle.index_only(choice.language, @current, @ledger_of(choice.language)).bytes()
  }

  claim succeeds
    and result.sum(bundle => bundle.bytes())
      <= choices.sum(choice => choice.own_bytes + choice.plan.bytes)
  claim succeeds and result.size == choices.size and every at, bundle in result {
    bundle.language == choices[at].language
      and bundle.guide.shared is none
      and serves_its_part(bundle, @events, @listing_language, @sharing)
  }

  var bundles = List<Bundle>()
  for at, choice in choices {
    invariant bundles.size == at and every done, bundle in bundles {
      bundle.language == choices[done].language
        and bundle.guide.shared is none
        and serves_its_part(bundle, @events, @listing_language, @sharing)
    }

    invariant bundles.sum(bundle => bundle.bytes())
      <= choices[..at].sum(done => done.own_bytes + done.plan.bytes)

    Choice { language, plan, .. } = choice
    shared_language = @shared_language(language)
    bundles.push(
      catching_up.bundle_of(@events, language, shared_language, @current, plan.starts, plan.bytes)
    )
  }

  bundles
}

// Repeats the listings' language's links in each guide that shares its files. That language's draft
// and plan set room aside for them.
fn Inputs.link_shared_part(self, edit bundles: List<Bundle>, budget_bytes: Size) {
  proved require every bundle in bundles {
    bundle.guide.shared is none and serves_its_part(bundle, @events, @listing_language, @sharing)
  }

  claim bundles.sum(bundle => bundle.bytes()) <= budget_bytes
  claim are_linked(bundles, @listing_language)
  claim bundles.size == (old bundles).size and every at, bundle in bundles {
    bundle.language == (old bundles)[at].language
      and (bundle.guide.shared is not none)
        == has_two_parts(bundle.language, @listing_language, @sharing)
      and serves_its_part(bundle, @events, @listing_language, @sharing)
  }

  spec unlinked = bundles
  shared_at = bundles.find_where(bundle => bundle.language == @listing_language)
    else panic("the listings' language is always built")
  links = copy bundles[shared_at].guide.own
  for edit bundle in bundles {
    if @shared_language(bundle.language) is not none { bundle.link_to(links) }
  }

  prove bundles[shared_at].language == @listing_language
    and bundles[shared_at].guide.shared is none
    and bundles[shared_at].guide.own == links
  prove every at, bundle in bundles {
    serves_its_part(bundle, @events, @listing_language, @sharing)
  } by {
    catching_up.linked_bundle_serves(
      unlinked[at],
      bundle,
      @events,
      @shared_language(bundle.language),
    )
  }

  if bundles.sum(bundle => bundle.bytes()) > budget_bytes { panic("the plan counts every link") }
}

// Each language is replayed once to plan and again to build, so that only one ledger is in memory.
pub fn build(
  events: [Event],
  listing_language: Str,
  budget_bytes: Size,
  sharing: Sharing = :off,
  has_list: Bool = false,
) -> Site {
  claim if succeeds { result.bytes() <= budget_bytes }
  claim if succeeds { result.serves(events, listing_language, sharing) }
  claim if succeeds { (result.list is not none) == has_list }
  claim if succeeds {
    every bundle in result.bundles {
      (bundle.guide.shared is not none) == has_two_parts(bundle.language, listing_language, sharing)
    }
  }

  // A history is refused if it has a mistake, and a good one only for a language that it lacks or
  // for the budget's sake.
  claim if succeeds { events.size > 0 and meaning.is_valid(events) }
  claim if events.size > 0 and meaning.is_valid(events) {
    if names_unknown_language(sharing, events, listing_language) {
      fails Refusal.unknown_language(_)
    } else {
      succeeds or fails Refusal.budget_too_small(_)
    }
  }

  newest = events.last() else fail Refusal.empty_history
  current = Current { edition: events.size, date: newest.date }
  inputs = Inputs { events, current, listing_language, sharing, has_list }
  languages = catalog.languages(events, listing_language)
  prove languages.has(listing_language)

  // Drafting finds the history's mistakes, which are reported before any other refusal.
  drafts = inputs.make_drafts(languages)
  check_whole_languages(sharing, languages)
  room = inputs.room_for_changes(drafts, budget_bytes)
  var bundles = inputs.make_bundles(give_out(drafts, room))
  if sharing is :on(_) { inputs.link_shared_part(edit bundles, budget_bytes) }

  // The list is made last, since linking changes the guides.
  list = if has_list { Checksums.of(bundles) } else { none }
  site = Site { current, listing_language, bundles, list }
  if has_list and site.bytes() > budget_bytes { panic("the plan counts every line of the list") }
  site
}
