import random
import ./fixtures { history_of }
import ./history
import ./model { Step }

fn ledger_of(steps: [Step], language: Str) -> Ledger {
  Ledger(catalog.edits(history_of(steps), language))
}

test "the index is the model's, byte for byte" (steps: List<Step>) {
  expect text_of(ledger_of(steps, "de").index()) == model.index_text(model.events_of(steps), "de")
}

test "a release that came and went within a span is still removed" {
  ledger = ledger_of([:release(:maps, :v1, :plain), :withdraw_release(:maps, :v1)], "en")
  expect text_of(ledger.span(2, 4)) == `{"id":"maps/v1"}` + "\n"
}

test "a change that was undone is still sent, for the phones that saw it" {
  ledger = ledger_of([:list(:maps, :odd), :list(:maps, :plain)], "en")
  expect ledger.span(2, 4).map(change => change.id) == ["maps"]
}

test "a span leaves out what a later edition replaced" {
  ledger = ledger_of([:list(:maps, :odd)], "en")
  expect ledger.span(0, 2).map(change => change.id) == ["notes"]
}

test "a repeated listing and another language's translation change nothing" {
  steps: List<Step> = [:list(:maps, :plain), :translate(:maps, :fr, :plain)]
  expect ledger_of(steps, "de").last_changed() == 2
  expect ledger_of(steps, "fr").last_changed() == 4
}

test "lines are in the order of their ids' bytes, however they were listed" (seed: u64) {
  ids: List<Text> = [
    "9", "Zoo", "a", "a-b", "a-b/1", "a.b", "a.b/1", "a/1", "a/1 b", "a/1.10", "a/1.9", "a/1/2",
    "a/B", "a/a", "a/z", "a/é", "a/～", "a/😀", "a0", "aB", "a_b", "aa",
  ]

  var shuffled = copy ids, rng = random.new(seed)
  rng.shuffle(edit shuffled)
  entry = catalog.Entry.listing(history.Listing { name: "Name", summary: "Summary" })
  ledger = Ledger(shuffled.map(id => Edit { edition: 1, change: Change { id, entry } }))
  expect ledger.index().map(change => change.id) == ids
  expect ledger.span(0, 1).map(change => change.id) == ids
}
