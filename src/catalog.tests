import ./fixtures { parsed }
import ./model { App, Dated, Step }

fn replay(source: Str, language: Str) -> List<Edit> { edits(history.parse(source), language) }

fn index_text(all: [Edit], edition: Int) -> Text {
  var latest = Map<Text, Change>()
  for each_edit in all {
    if each_edit.edition <= edition { latest[each_edit.change.id] = each_edit.change }
  }

  kept = latest.values().filter(change => change.entry is not none)
  kept.sorted_by(change => change.id).map(change => json.encode(change) + "\n").join("")
}

test "the edits up to each edition make the model's index" (steps: List<Step>) {
  events = model.events_of(steps)
  for language in ["en", "de"] {
    all = replay(model.history_text(events), language)
    for edition in 0..=events.size {
      expect index_text(all, edition) == model.index_text(events[..edition], language)
    }
  }
}

test "an own part has the lines that differ, and an edit only when one changes" (
  steps: List<Step>,
) {
  events = model.events_of(steps)
  for (language, shared_language) in [("de", "en"), ("de", "fr"), ("en", "de")] {
    all = edits(parsed(events), language, shared_language)
    var before = ""
    for edition in 0..=events.size {
      own = model.own_text(events[..edition], language, shared_language)
      expect index_text(all, edition) == own
      expect all.any(each_edit => each_edit.edition == edition) == (own != before)
      before = own
    }
  }
}

test "a line leaves the own part however it stops differing" {
  last =
    each<Step>(:withdraw_translation(:maps, :de), :translate(:maps, :de, :bare), :withdraw(:maps))

  events = model.events_of([:translate(:maps, :de, :plain), last])
  all = edits(parsed(events), "de", "en")
  expect all.size == 2 and all[1] == Edit { edition: 4, change: Change { id: "maps" } }
}

test "a line leaves the own part when the listing takes the translation's words" {
  source = """
    \{"date":"2027-01-01","type":"listing","app":"a","name":"N","summary":"S"}
    \{"date":"2027-01-02","type":"translation","app":"a","language":"de","name":"N2"}
    \{"date":"2027-01-03","type":"listing","app":"a","name":"N2","summary":"S"}
    """

  all = edits(history.parse(source), "de", "en")
  expect all.map(each_edit => (each_edit.edition, each_edit.change.entry is none))
    == [(2, false), (3, true)]
}

test "an event about something that isn't there is refused" (steps: List<Step>, last: Step) {
  var events = model.events_of(steps)
  if model.is_allowed(events, last) { return }
  events.push(Dated { date: events[events.size - 1].date, step: last })
  source = model.history_text(events)
  expect replay(source, "en") fails Mistake { line_number: events.size, .. }
  expect edits(history.parse(source), "de", "en") fails Mistake { line_number: events.size, .. }
}

// Drawn steps seldom withdraw the same thing twice.
test "any four events about one app are refused or give the model's index" {
  choices: List<Step> = [
    :list(:maps, :full),
    :release(:maps, :v1, :plain),
    :translate(:maps, :de, :brief),
    :withdraw(:maps),
    :withdraw_release(:maps, :v1),
    :withdraw_translation(:maps, :de),
  ]

  var events = model.events_of([])
  for _ in 0..4 {
    step = choices[each(0..choices.size)]
    is_allowed = model.is_allowed(events, step)
    events.push(Dated { date: events[0].date, step })
    source = model.history_text(events)
    if not is_allowed {
      expect replay(source, "de") fails Mistake { line_number: events.size, .. }
      return
    }

    expect index_text(replay(source, "de"), events.size) == model.index_text(events, "de")
  }
}

test "a translation replaces only the fields that it has, and replaces the one before it" {
  all = replay(
    """
      \{"date":"2027-01-01","type":"listing","app":"a","name":"N","summary":"S","description":"D","license":"MIT"}
      \{"date":"2027-01-02","type":"translation","app":"a","language":"de","summary":"S2"}
      \{"date":"2027-01-03","type":"translation","app":"a","language":"de","description":"D2"}
      """,
    "de",
  )

  listing = Listing { name: "N", summary: "S", description: "D", license: "MIT" }
  expect all[1].change.entry == :listing(Listing { ..listing, summary: "S2" })
  expect all[2].change.entry == :listing(Listing { ..listing, description: "D2" })
}

test "a language is still published after its translations are withdrawn" {
  events = model.events_of([
    :translate(:maps, :fr, :plain),
    :translate(:notes, :de, :plain),
    :withdraw(:maps),
  ])
  expect languages(parsed(events), "en") == ["de", "en", "fr"]
}

test "withdrawing an app takes all its releases, and none of an app with a longer id" {
  var steps = List<Step>()
  for app in App.all {
    steps.extend([:release(app, :v1, :plain), :release(app, :v2, :plain)])
  }

  events = model.events_of(steps + [:withdraw(:maps)])
  last =
    replay(model.history_text(events), "en").filter(each_edit => each_edit.edition == events.size)
  expect last.all(each_edit => each_edit.change.entry is none)
  expect last.map(each_edit => each_edit.change.id).sorted() == ["maps", "maps/v1", "maps/v2"]
}

test "an app that's listed again has none of its old releases or translations" {
  events = model.events_of([
    :release(:maps, :v1, :plain),
    :translate(:maps, :de, :full),
    :withdraw(:maps),
    :list(:maps, :plain),
  ])

  all = replay(model.history_text(events), "de")
  expect index_text(all, events.size) == index_text(all, 2)
}
