import ./catalog
import ./history
import ./model { Dated, Step }
import ./phone

fn ledger_of(events: [Dated]) -> Ledger {
  Ledger(catalog.edits(history.parse(model.history_text(events)), "de"))
}

fn bundle_of(events: [Dated], starts: [Edition], room: Size = 1_000_000) -> Bundle {
  current = Current { edition: events.size, date: events[events.size - 1].date }
  Bundle("de", current, ledger_of(events), starts, room)
}

test "whichever spans are chosen, every phone catches up" (steps: List<Step>, chosen: List<Bool>) {
  events = model.events_of(steps)
  var starts = List<Edition>()
  for edition in reverse 0..ledger_of(events).last_changed() {
    if chosen.get(edition) != false { starts.push(edition) }
  }

  bundle = bundle_of(events, starts)
  files = bundle.change_files + [bundle.index, bundle.guide_file()]
  phone.check_every_edition(Map.of(files, file => (file.name, file.contents)), "de", events)
  expect bundle.bytes() == files.sum(file => file.contents.size)
}

test "a span is dropped if its phones would download more than the index" {
  events = model.events_of([:withdraw(:maps), :list(:notes, :odd)])

  // The last event's line is the whole index, and the removal before it would add to that.
  own = bundle_of(events, [3, 2]).guide.own
  expect own.changes_since == 3
  expect own.changes.map(link => (link.until, link.bytes)) == [(4, own.index.bytes)]
}

test "when all is withdrawn, phones get the empty index" {
  own = bundle_of(model.events_of([:withdraw(:maps), :withdraw(:notes)]), [3]).guide.own
  expect own.index.bytes == 0 and own.changes_since == 4 and own.changes.is_empty()
}

test "a span is kept just if it fits the room, to the byte" {
  events = model.events_of([:release(:maps, :v1, :plain), :list(:maps, :odd), :list(:notes, :odd)])
  smallest = bundle_of(events, []).bytes()
  one = bundle_of(events, [4]).bytes() - smallest
  two = bundle_of(events, [4, 3]).bytes() - smallest
  for (room, spans) in [(0, 0), (one - 1, 0), (one, 1), (two - 1, 1), (two, 2)] {
    expect bundle_of(events, [4, 3], room).change_files.size == spans
  }
}

// A guide that wasn't known as one would lose its files, and any other file would never be removed.
test "a bundle's files are known as the catalog's, and its guide has their names as they are" {
  language = each("x", "pt-br", "es-419", "guide", "index", "a-", "x".repeat(64))
  events = model.events_of([:release(:maps, :v1, :plain)])
  current = Current { edition: 3, date: events[2].date }
  made = Bundle(language, current, ledger_of(events), [2], 1000)
  guide = made.guide_file()
  expect kind_of(guide.name) == :guide
  for file in [made.index, made.change_files[0]] {
    expect kind_of(file.name) == :data and guide.contents.contains(file.name)
  }
}
