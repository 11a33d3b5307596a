import ./model { Step }

fn events_of(steps: [Step]) -> List<Event> {
  history.parse(model.history_text(model.events_of(steps)))
}

test "an edition's share covers every day on which it was current" {
  again: Step = :list(:maps, :plain)
  found = cohorts(events_of([:next_day, :next_day, again, again, :next_day, again]))

  // Edition 4 is one day behind, and edition 2 is two or three.
  expect found
    == [Cohort { edition: 4, share: 1.0 - 0.5 }, Cohort { edition: 2, share: 0.5 - 0.25 }]
}

test "the planner's sizes are those of the real files" (steps: List<Step>) {
  events = events_of(steps)
  latest = Ledger(catalog.edits(events, "de"))
  index_bytes = ledger.text_of(latest.index()).size
  var expected = List<Start>()
  for cohort in cohorts(events) {
    bytes_behind = ledger.text_of(latest.span(cohort.edition, events.size)).size
    if 0 < bytes_behind < index_bytes {
      expected.push(Start { edition: cohort.edition, share: cohort.share, bytes_behind })
    }
  }

  expect Demand(latest, cohorts(events)) == Demand { index_bytes, starts: expected }
}

// Works out a plan's cost and saving phone by phone.
fn priced(demand: Demand, chosen: [Start], link_bytes: Int) -> Plan {
  var saving = -F64(chosen.size * link_bytes)
  for phones in demand.starts {
    used = chosen.first_where(start => start.edition <= phones.edition) else continue
    saving += phones.share * F64(demand.index_bytes - used.bytes_behind)
  }

  bytes = (chosen.last()?.bytes_behind else 0) + chosen.size * link_bytes
  Plan { starts: chosen.map(start => start.edition), bytes, saving }
}

type SpanCount = Int where 0 <= it <= 5

// The shares are whole numbers here, so the floats are exact.
test "no choice of spans beats the plans" (
  days: [(u8, u8); 8],
  max_spans: SpanCount,
  link_bytes: u8,
) {
  var starts = List<Start>(), bytes_behind = 1
  for age, (new_bytes, share) in days {
    bytes_behind += new_bytes
    starts.push(Start { edition: 100 - age, share: F64(share), bytes_behind })
  }

  demand = Demand { index_bytes: bytes_behind + 10, starts }
  plans = demand.plans(max_spans, link_bytes)
  expect plans[0].bytes == 0
  for plan in plans {
    expect plan.starts.size <= max_spans
    expect plan
      == priced(demand, starts.filter(start => plan.starts.has(start.edition)), link_bytes)
  }

  for subset in 0..1 << starts.size {
    chosen = starts.filter(start => ((subset >> (100 - start.edition)) & 1) == 1)
    if chosen.size > max_spans { continue }
    rival = priced(demand, chosen, link_bytes)
    expect plans.any(plan => plan.bytes <= rival.bytes and plan.saving >= rival.saving)
  }
}
