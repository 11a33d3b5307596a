import time
import ./model { App, Dated, Step, Version }
import ./phone { Mirror }

const plenty = 1_000_000

// With six releases listed first, the index is large enough for change files to pay.
fn stocked(steps: [Step]) -> List<Dated> {
  var first = List<Step>()
  for app in [App.notes, :maps] {
    for version in Version.all { first.push(:release(app, version, :plain)) }
  }

  model.events_of(first + [:next_day] + steps)
}

fn site_of(events: [Dated], budget_bytes: Size) -> Site {
  build(history.parse(model.history_text(events)), "en", budget_bytes)
}

fn mirror_of(site: Site) -> Mirror {
  files = site.bundles.flat_map(made => made.change_files + [made.index, made.guide_file()])
  Map.of(files, file => (file.name, file.contents))
}

fn smallest_budget(events: [Dated]) -> Int {
  _ = site_of(events, 0) catch failure {
    Refusal(:budget_too_small(needed_bytes)) = failure else panic("the history is valid")
    return needed_bytes
  }

  panic("a guide takes some room")
}

type Room = Int where 0 <= it <= 4000

test "with any budget, the files fit and every phone catches up" (steps: List<Step>, room: Room) {
  events = stocked(steps)
  budget_bytes = smallest_budget(events) + room
  site = site_of(events, budget_bytes)
  mirror = mirror_of(site)
  expect mirror.values().sum(contents => contents.size) == site.bytes()
  expect site.bytes() <= budget_bytes
  for made in site.bundles { phone.check_every_edition(mirror, made.language, events) }
}

test "each budget near the smallest is met, down to the byte" {
  events = stocked([:translate(:maps, :de, :odd), :next_day, :withdraw_release(:maps, :v1)])
  smallest = smallest_budget(events)
  expect site_of(events, smallest).bytes() == smallest
  expect site_of(events, smallest - 1) fails Refusal.budget_too_small(smallest)
  for room in 0..700 {
    expect site_of(events, smallest + room).bytes() <= smallest + room
  }
}

test "a tight budget serves the phones that are least behind" {
  events = stocked([:release(:maps, :v1, :odd), :next_day, :withdraw_release(:notes, :v1)])
  smallest = smallest_budget(events)
  expect site_of(events, smallest).bundles[0].guide.own.changes_since == 10
  expect site_of(events, smallest + 200).bundles[0].guide.own.changes_since == 9
  expect site_of(events, plenty).bundles[0].guide.own.changes_since == 8
}

test "an empty history is refused, since it would wipe every phone's catalog" {
  expect build([], "en", plenty) fails Refusal.empty_history
}

test "dates far in the past and the future hold nothing back" {
  var events = stocked([:release(:maps, :v1, :odd), :withdraw(:notes)])
  events[0].date = time.Date.from_day_number(-700_000)
  events[events.size - 1].date = time.Date.from_day_number(2_900_000)
  site = site_of(events, plenty)
  expect site.bundles[0].change_files.size > 0
  phone.check_every_edition(mirror_of(site), "en", events)
}
