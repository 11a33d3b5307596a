import time
import ./fixtures { Form, mirror_of, parsed, plenty, total_bytes }
import ./model { App, Dated, Step, Version }
import ./phone
import ./volunteer

const translated: List<Step> = [:translate(:maps, :de, :full), :translate(:notes, :fr, :full)]

// With six releases listed first, the index is large enough for change files to pay.
fn stocked(steps: [Step]) -> List<Dated> {
  var first = List<Step>()
  for app in [App.notes, :maps] {
    for version in Version.all { first.push(:release(app, version, :plain)) }
  }

  model.events_of(first + [:next_day] + steps)
}

fn site_within(
  events: [Dated],
  budget_bytes: Size,
  sharing: Sharing = :off,
  language: Str = "en",
  has_list: Bool = false,
) -> Site {
  build(parsed(events), language, budget_bytes, sharing, has_list)
}

fn smallest_budget(
  events: [Dated],
  sharing: Sharing = :off,
  language: Str = "en",
  has_list: Bool = false,
) -> Int {
  _ = site_within(events, 0, sharing, language, has_list) catch failure {
    Refusal(:budget_too_small(needed_bytes)) = failure else panic("the history is valid")
    return needed_bytes
  }

  panic("a guide takes some room")
}

type Room = Int where 0 <= it <= 4000

// The long tag makes the most of every name in a guide or the list.
const listing_languages: List<Text> = ["en", "de", "fr", "x".repeat(64)]

test "with any budget, the files and any list fit, and every phone catches up" (
  steps: List<Step>,
  room: Room,
  language_at: u8,
  whole_tag: model.Tag?,
) {
  language = listing_languages[language_at % listing_languages.size]
  whole: List<Text> = if whole_tag is some(tag) { [tag.name] } else { [] }
  (first, sharing) =
    each<(List<Step>, Sharing)>(([], :off), (translated, :off), (translated, :on(whole)))
  has_list = each(false, true)

  events = stocked(first + steps)
  budget_bytes = smallest_budget(events, sharing, language, has_list) + room
  site = site_within(events, budget_bytes, sharing, language, has_list)
  mirror = mirror_of(site.bundles)
  list: Text? = if has_list { volunteer.list_of(mirror) } else { none }
  expect site.list?.text == list
  expect total_bytes(mirror) + (list?.size else 0) == site.bytes()
  expect site.bytes() <= budget_bytes

  shared = site.bundles.first_where(bundle => bundle.language == language)?.guide.own
  for bundle in site.bundles {
    is_whole = sharing == :off or bundle.language == language or whole.has(bundle.language)
    expect bundle.guide.shared == if is_whole { none } else { shared }
    phone.check_every_edition(mirror, bundle.language, events)
  }
}

test "each budget near the smallest is met to the byte, and buys a span as soon as it can" {
  (first, form) = each<(List<Step>, Form)>(
    ([:translate(:maps, :de, :odd)], :whole),
    (translated, :whole),
    (translated, :shared),
    (translated, :but_de),
  )
  has_list = each(false, true)

  events = stocked(first + [:next_day, :withdraw_release(:maps, :v1)])
  smallest = smallest_budget(events, form.sharing, has_list: has_list)
  expect site_within(events, smallest, form.sharing, has_list: has_list).bytes() == smallest
  expect site_within(
    events,
    smallest - 1,
    form.sharing,
    has_list: has_list,
  ) fails Refusal.budget_too_small(smallest)

  var previous_bytes = smallest
  for budget_bytes in smallest..smallest + 700 {
    bytes = site_within(events, budget_bytes, form.sharing, has_list: has_list).bytes()
    expect bytes <= budget_bytes

    // Each of the three guides' links may be two digits and a comma shorter than the plan supposes.
    expect bytes <= previous_bytes or budget_bytes - bytes <= 3 * 3
    previous_bytes = bytes
  }

  expect previous_bytes > smallest
}

test "a tight budget serves the phones that are least behind" {
  events = stocked([:release(:maps, :v1, :odd), :next_day, :withdraw_release(:notes, :v1)])
  smallest = smallest_budget(events)
  expect site_within(events, smallest).bundles[0].guide.own.changes_since == 10
  expect site_within(events, smallest + 200).bundles[0].guide.own.changes_since == 9
  expect site_within(events, plenty).bundles[0].guide.own.changes_since == 8
}

test "scarce room goes to a shared span, since it serves more phones" {
  events = stocked(translated + [:next_day, :release(:maps, :v1, :odd)])
  smallest = smallest_budget(events, :on(["de"]))

  // German's span costs less than the shared one, but more for each language that it serves.
  site = site_within(events, smallest + 500, :on(["de"]))
  expect site.bundles.map(bundle => bundle.change_files.size) == [0, 1, 0]
}

test "with room to spare, sharing doesn't change a whole language's files" (steps: List<Step>) {
  events = stocked(translated + steps)
  unshared = mirror_of(site_within(events, plenty).bundles)
  expect mirror_of(site_within(events, plenty, :on(["fr", "en", "de", "fr"])).bundles) == unshared
  for name, contents in mirror_of(site_within(events, plenty, :on(["de"])).bundles) {
    expect name.starts_with("fr.") or unshared.get(name) == contents
  }
}

test "with room to spare, the list changes no other file" (steps: List<Step>, form: Form) {
  events = stocked(translated + steps)
  expect mirror_of(site_within(events, plenty, form.sharing, has_list: true).bundles)
    == mirror_of(site_within(events, plenty, form.sharing).bundles)
}

test "dates far in the past and the future hold nothing back" {
  var events = stocked([:release(:maps, :v1, :odd), :withdraw(:notes)])
  events[0].date = time.Date.from_day_number(-700_000)
  events[events.size - 1].date = time.Date.from_day_number(2_900_000)
  site = site_within(events, plenty)
  expect site.bundles[0].change_files.size > 0
  phone.check_every_edition(mirror_of(site.bundles), "en", events)
}

test "an empty history is refused, since it would wipe every phone's catalog" {
  expect build([], "en", plenty) fails Refusal.empty_history
}

test "the first whole language that the catalog lacks is refused, before the budget" {
  expect site_within(stocked(translated), 0, :on([
    "de", "xx", "es",
  ])) fails Refusal.unknown_language("xx")
}
