import time
import ./bundle { Bundle, Current }
import ./catalog { Change, Edit }
import ./fixtures { history_of }
import ./ledger { text_of }
import ./model { Step }

test "an edition's share covers every day on which it was current" {
  again: Step = :list(:maps, :plain)
  found = cohorts(history_of([:next_day, :next_day, again, again, :next_day, again]))

  // Edition 4 is one day behind, and edition 2 is two or three.
  expect found
    == [Cohort { edition: 4, share: 1.0 - 0.5 }, Cohort { edition: 2, share: 0.5 - 0.25 }]
}

test "the planner's sizes are those of the real files" (steps: List<Step>) {
  events = history_of(steps)
  ledger = Ledger(catalog.edits(events, "de"))
  index_bytes = text_of(ledger.index()).size
  var expected = List<Start>()
  for cohort in cohorts(events) {
    bytes_behind = text_of(ledger.span(cohort.edition, events.size)).size
    if 0 < bytes_behind < index_bytes {
      expected.push(Start { edition: cohort.edition, share: cohort.share, bytes_behind })
    }
  }

  expect Demand(ledger, cohorts(events)) == Demand { index_bytes, starts: expected }
}

// Works out a plan's cost and saving phone by phone.
fn priced(
  demand: Demand,
  chosen: [Start],
  link_bytes: Int,
  language_count: Size,
  list_bytes: Size,
) -> Plan {
  var saving = -F64(chosen.size * link_bytes)
  for phones in demand.starts {
    used = chosen.first_where(start => start.edition <= phones.edition) else continue
    saving += phones.share * F64(demand.index_bytes - used.bytes_behind)
  }

  // The files are stored once, but each language has its own guide and its own phones.
  file_bytes = (chosen.last()?.bytes_behind else 0) + chosen.size * list_bytes
  bytes = file_bytes + chosen.size * link_bytes * language_count
  Plan { starts: chosen.map(start => start.edition), bytes, saving: saving * F64(language_count) }
}

type SpanCount = Int where 0 <= it <= 5

// The shares are whole numbers here, so the floats are exact.
test "no choice of spans beats the plans" (
  days: [(u8, u8); 8],
  max_spans: SpanCount,
  link_bytes: u8,
) {
  language_count = each(1, 21)
  list_bytes = each(0, 148)
  var starts = List<Start>(), bytes_behind = 1
  for age, (new_bytes, share) in days {
    bytes_behind += new_bytes
    starts.push(Start { edition: 100 - age, share: F64(share), bytes_behind })
  }

  demand = Demand { index_bytes: bytes_behind + 10, starts }
  plans = demand.plans(max_spans, link_bytes, language_count, list_bytes)
  expect plans[0].bytes == 0
  for plan in plans {
    expect plan.starts.size <= max_spans
    expect plan == priced(
      demand,
      starts.filter(start => plan.starts.has(start.edition)),
      link_bytes,
      language_count,
      list_bytes,
    )
  }

  for subset in 0..1 << starts.size {
    chosen = starts.filter(start => ((subset >> (100 - start.edition)) & 1) == 1)
    if chosen.size > max_spans { continue }
    rival = priced(demand, chosen, link_bytes, language_count, list_bytes)
    expect plans.any(plan => plan.bytes <= rival.bytes and plan.saving >= rival.saving)
  }
}

type Power = Int where 0 <= it <= 15
type LinePower = Int where 0 <= it <= 4
type LineSizes = List<(LinePower, u8)> where it.size <= 10

// Makes a listing at each of the editions around a power of ten, in lines of up to 10 kB.
fn edits_around(power: Power, sizes: LineSizes) -> List<Edit> {
  var edits = List<Edit>()
  for at, (line_power, extra) in sizes {
    listing = history.Listing { name: "x".repeat(10.pow(line_power) + extra), summary: "Summary" }
    edition = max(10.pow(power) - sizes.size / 2, 1) + at
    edits.push(Edit { edition, change: Change { id: "app{at}", entry: :listing(listing) } })
  }

  edits
}

// A plan that counted too few bytes would lose its oldest span, and one that counted too many would
// waste the budget.
test "a plan's bytes are enough, however many digits the guide's numbers have" (
  power: Power,
  sizes: LineSizes,
  has_long_tag: Bool,
) {
  edits = edits_around(power, sizes)
  ledger = Ledger(edits)
  language = if has_long_tag { "x".repeat(64) } else { "de" }
  current = Current { edition: ledger.last_changed(), date: time.Date.from_day_number(20_000) }
  smallest = Bundle.index_only(language, current, ledger)
  phones =
    edits.reversed().map(each_edit => Cohort { edition: each_edit.edition - 1, share: 100.0 })
  for plan in Demand(ledger, phones).plans(8, smallest.max_link_bytes()) {
    bundle = Bundle(language, current, ledger, plan.starts, plan.bytes)
    expect bundle.change_files.size == plan.starts.size

    // A link's numbers may be a few digits shorter than the plan supposes.
    expect plan.bytes - (bundle.bytes() - smallest.bytes()) <= 6 * plan.starts.size
  }
}
