import ./catalog
import ./fixtures { mirror_of, parsed, plenty, total_bytes }
import ./model { Dated, Step }
import ./phone

fn ledger_of(events: [Dated]) -> Ledger { Ledger(catalog.edits(parsed(events), "de")) }

fn bundle_of(events: [Dated], starts: [Edition], room: Size = plenty) -> Bundle {
  current = Current { edition: events.size, date: events[events.size - 1].date }
  Bundle("de", current, ledger_of(events), starts, room)
}

fn chosen_starts(ledger: Ledger, chosen: [Bool]) -> List<Edition> {
  var starts = List<Edition>()
  for edition in reverse 0..ledger.last_changed() {
    if chosen.get(edition) != false { starts.push(edition) }
  }

  starts
}

test "whichever spans are chosen, every phone catches up" (steps: List<Step>, chosen: List<Bool>) {
  events = model.events_of(steps)
  bundle = bundle_of(events, chosen_starts(ledger_of(events), chosen))
  mirror = mirror_of([bundle])
  phone.check_every_edition(mirror, "de", events)
  expect bundle.bytes() == total_bytes(mirror)
}

// Makes the German bundle, and one for French that shares it.
fn two_parts(events: [Dated], shared_spans: [Bool], own_spans: [Bool]) -> (Bundle, Bundle) {
  shared = bundle_of(events, chosen_starts(ledger_of(events), shared_spans))
  ledger = Ledger(catalog.edits(parsed(events), "fr", "de"))
  current = Current { edition: events.size, date: shared.guide.date }
  starts = chosen_starts(ledger, own_spans)
  var own = Bundle("fr", current, ledger, starts, plenty)
  own.link_to(shared.guide.own)
  (shared, own)
}

test "whichever spans each part has, every phone catches up" (
  steps: List<Step>,
  shared_spans: List<Bool>,
  own_spans: List<Bool>,
) {
  events = model.events_of(steps)
  (shared, own) = two_parts(events, shared_spans, own_spans)
  phone.check_every_edition(mirror_of([shared, own]), "fr", events)
  expect own.index.contents == model.own_text(events, "fr", "de")
  for bundle in [shared, own] {
    expect guide_format.parse_guide(bundle.guide_file().contents) == bundle.guide
  }
}

test "a two-part guide is compact, with the shared part first" {
  (shared, own) = two_parts(model.events_of([:list(:maps, :brief)]), [false, false], [])
  (index, changes) = (shared.index, shared.change_files[0])
  pieces: List<Text> = [
    `{"edition":3,"date":"2024-10-04","shared":{"index":{`,
    "\"file\":\"{index.name}\",\"bytes\":{index.contents.size}",
    `},"changes_since":2,"changes":[{"until":3,`,
    "\"file\":\"{changes.name}\",\"bytes\":{changes.contents.size}",
    `}]},"own":{"index":{"file":"fr.index.`,
    "e3b0c44298fc1c149afbf4c8996fb92427ae41e4649b934ca495991b7852b855",
    `.jsonl","bytes":0},"changes_since":0,"changes":[]}}`,
  ]

  expect own.guide_file().contents == pieces.join("") + "\n"
}

test "a guide that lacks one of its two parts isn't a guide" {
  text = two_parts(model.events_of([]), [], []).1.guide_file().contents
  expect guide_format.parse_guide(text.replace(each(`"shared"`, `"own"`), `"other"`)) is none
}

test "a span is dropped if its phones would download more than the index" {
  events = model.events_of([:withdraw(:maps), :list(:notes, :odd)])

  // The last event's line is the whole index, and the removal before it would add to that.
  own = bundle_of(events, [3, 2]).guide.own
  expect own.changes_since == 3
  expect own.changes.map(link => (link.until, link.bytes)) == [(4, own.index.bytes)]
}

test "when all is withdrawn, phones get the empty index" {
  own = bundle_of(model.events_of([:withdraw(:maps), :withdraw(:notes)]), [3]).guide.own
  expect own.index.bytes == 0 and own.changes_since == 4 and own.changes.is_empty()
}

test "a span is kept just if it fits the room, to the byte" {
  events = model.events_of([:release(:maps, :v1, :plain), :list(:maps, :odd), :list(:notes, :odd)])
  smallest = bundle_of(events, []).bytes()
  one = bundle_of(events, [4]).bytes() - smallest
  two = bundle_of(events, [4, 3]).bytes() - smallest
  for (room, spans) in [(0, 0), (one - 1, 0), (one, 1), (two - 1, 1), (two, 2)] {
    expect bundle_of(events, [4, 3], room).change_files.size == spans
  }
}

// A guide that wasn't known as one would lose its files, and any other file would never be removed.
test "a bundle's files are known as the catalog's, and its guide has their names as they are" {
  language = each("x", "pt-br", "es-419", "guide", "index", "a-", "x".repeat(64))
  events = model.events_of([:release(:maps, :v1, :plain)])
  current = Current { edition: 3, date: events[2].date }
  bundle = Bundle(language, current, ledger_of(events), [2], 1000)
  guide = bundle.guide_file()
  expect naming.kind_of(guide.name) == :guide
  for file in [bundle.index, bundle.change_files[0]] {
    expect naming.kind_of(file.name) == :data and guide.contents.contains(file.name)
  }
}
