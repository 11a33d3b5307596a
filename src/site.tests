import time
import ./fixtures { Form, mirror_of, parsed, plenty, total_bytes }
import ./model { App, Dated, Step, Version }
import ./phone
import ./volunteer

// With six releases listed first, the index is large enough for change files to pay.
fn stocked(steps: [Step]) -> List<Dated> {
  var first = List<Step>()
  for app in [App.notes, :maps] {
    for version in Version.all { first.push(:release(app, version, :plain)) }
  }

  model.events_of(first + [:next_day] + steps)
}

fn site_of(
  events: [Dated],
  budget_bytes: Size,
  sharing: Sharing = :off,
  language: Str = "en",
  has_list: Bool = false,
) -> Site {
  build(parsed(events), language, budget_bytes, sharing, has_list)
}

fn smallest_budget(
  events: [Dated],
  sharing: Sharing = :off,
  language: Str = "en",
  has_list: Bool = false,
) -> Int {
  _ = site_of(events, 0, sharing, language, has_list) catch failure {
    Refusal(:budget_too_small(needed_bytes)) = failure else panic("the history is valid")
    return needed_bytes
  }

  panic("a guide takes some room")
}

type Room = Int where 0 <= it <= 4000

test "with any budget, the files fit and every phone catches up" (steps: List<Step>, room: Room) {
  events = stocked(steps)
  budget_bytes = smallest_budget(events) + room
  site = site_of(events, budget_bytes)
  mirror = mirror_of(site.bundles)
  expect total_bytes(mirror) == site.bytes()
  expect site.bytes() <= budget_bytes
  for made in site.bundles { phone.check_every_edition(mirror, made.language, events) }
}

test "each budget near the smallest is met, down to the byte" {
  events = stocked([:translate(:maps, :de, :odd), :next_day, :withdraw_release(:maps, :v1)])
  smallest = smallest_budget(events)
  expect site_of(events, smallest).bytes() == smallest
  expect site_of(events, smallest - 1) fails Refusal.budget_too_small(smallest)
  for room in 0..700 {
    expect site_of(events, smallest + room).bytes() <= smallest + room
  }
}

test "a tight budget serves the phones that are least behind" {
  events = stocked([:release(:maps, :v1, :odd), :next_day, :withdraw_release(:notes, :v1)])
  smallest = smallest_budget(events)
  expect site_of(events, smallest).bundles[0].guide.own.changes_since == 10
  expect site_of(events, smallest + 200).bundles[0].guide.own.changes_since == 9
  expect site_of(events, plenty).bundles[0].guide.own.changes_since == 8
}

test "an empty history is refused, since it would wipe every phone's catalog" {
  expect build([], "en", plenty) fails Refusal.empty_history
}

test "dates far in the past and the future hold nothing back" {
  var events = stocked([:release(:maps, :v1, :odd), :withdraw(:notes)])
  events[0].date = time.Date.from_day_number(-700_000)
  events[events.size - 1].date = time.Date.from_day_number(2_900_000)
  site = site_of(events, plenty)
  expect site.bundles[0].change_files.size > 0
  phone.check_every_edition(mirror_of(site.bundles), "en", events)
}

const translated: List<Step> = [:translate(:maps, :de, :full), :translate(:notes, :fr, :full)]

test "with sharing and any budget, the files fit and every phone catches up" (
  steps: List<Step>,
  room: Room,
  listing_tag: model.Tag?,
  whole_tag: model.Tag?,
) {
  events = stocked(translated + steps)
  language = listing_tag?.name else "en"
  whole: List<Text> = if whole_tag is some(tag) { [tag.name] } else { [] }
  budget_bytes = smallest_budget(events, :on(whole), language) + room
  site = site_of(events, budget_bytes, :on(whole), language)
  mirror = mirror_of(site.bundles)
  expect total_bytes(mirror) == site.bytes()
  expect site.bytes() <= budget_bytes

  shared = site.bundles.first_where(made => made.language == language)?.guide.own
  for made in site.bundles {
    is_whole = made.language == language or whole.has(made.language)
    expect made.guide.shared == if is_whole { none } else { shared }
    phone.check_every_edition(mirror, made.language, events)
  }
}

test "with sharing, each budget near the smallest is met, down to the byte" {
  events = stocked(translated + [:next_day, :withdraw_release(:maps, :v1)])
  smallest = smallest_budget(events, :on([]))
  expect site_of(events, smallest, :on([])).bytes() == smallest
  expect site_of(events, smallest - 1, :on([])) fails Refusal.budget_too_small(smallest)
  for room in 0..700 {
    expect site_of(events, smallest + room, :on([])).bytes() <= smallest + room
  }
}

test "with room to spare, sharing doesn't change a whole language's files" (steps: List<Step>) {
  events = stocked(translated + steps)
  unshared = mirror_of(site_of(events, plenty).bundles)
  expect mirror_of(site_of(events, plenty, :on(["fr", "en", "de", "fr"])).bundles) == unshared
  for name, contents in mirror_of(site_of(events, plenty, :on(["de"])).bundles) {
    expect name.starts_with("fr.") or unshared.get(name) == contents
  }
}

test "scarce room goes to a shared span, since it serves more phones" {
  events = stocked(translated + [:next_day, :release(:maps, :v1, :odd)])
  smallest = smallest_budget(events, :on(["de"]))

  // German's span costs less than the shared one, but more for each language that it serves.
  site = site_of(events, smallest + 500, :on(["de"]))
  expect site.bundles.map(made => made.change_files.size) == [0, 1, 0]
}

test "the first whole language that the catalog lacks is refused, before the budget" {
  expect site_of(stocked(translated), 0, :on(["de", "xx", "es"])) fails Refusal.unknown_language(
    "xx"
  )
}

test "with any budget, the list fits too, and has each file's hash" (
  steps: List<Step>,
  room: Room,
  form: Form,
  has_long_tag: Bool,
) {
  events = stocked(translated + steps)
  language = if has_long_tag { "x".repeat(64) } else { "en" }
  budget_bytes = smallest_budget(events, form.sharing, language, has_list: true) + room
  site = site_of(events, budget_bytes, form.sharing, language, has_list: true)
  mirror = mirror_of(site.bundles)
  list = volunteer.list_of(mirror)
  expect site.list?.text == list
  expect total_bytes(mirror) + list.size == site.bytes()
  expect site.bytes() <= budget_bytes
  for made in site.bundles { phone.check_every_edition(mirror, made.language, events) }
}

test "with a list, each budget near the smallest is met, and buys a span as soon as it can" {
  sharing = each(Form.all).sharing
  events = stocked(translated + [:next_day, :withdraw_release(:maps, :v1)])
  smallest = smallest_budget(events, sharing, has_list: true)
  expect site_of(events, smallest, sharing, has_list: true).bytes() == smallest
  expect site_of(events, smallest - 1, sharing, has_list: true) fails Refusal.budget_too_small(
    smallest
  )

  var previous_bytes = smallest
  for budget_bytes in smallest..smallest + 700 {
    bytes = site_of(events, budget_bytes, sharing, has_list: true).bytes()
    expect bytes <= budget_bytes

    // Each of the three guides' links may be two digits and a comma shorter than the plan supposes.
    expect bytes <= previous_bytes or budget_bytes - bytes <= 3 * 3
    previous_bytes = bytes
  }

  expect previous_bytes > smallest
}

test "with room to spare, the list changes no other file" (steps: List<Step>, form: Form) {
  events = stocked(translated + steps)
  expect mirror_of(site_of(events, plenty, form.sharing, has_list: true).bundles)
    == mirror_of(site_of(events, plenty, form.sharing).bundles)
}
