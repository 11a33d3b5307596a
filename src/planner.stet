// Works out which spans would save one part's phones the most, for each amount of storage.
import ./catalog { Edition }
import ./history { Event }
import ./ledger { Ledger, line_of }

// The edition that an earlier day ended with, and the share of all phones that have it.
pub data Cohort { edition: Edition, share: F64 }

// Returns the cohorts, newest first. Most phones are nearly up to date, so this supposes that 1/d
// of them are at least d days behind. That leads to short recent spans and long old ones.
pub fn cohorts(events: [Event]) -> List<Cohort> {
  var found = List<Cohort>()
  for edition in reverse 1..events.size {
    reached_on = events[edition - 1].date
    replaced_on = events[edition].date
    if reached_on == replaced_on { continue }
    today = events[events.size - 1].date.day_number()
    fewest_days_behind = today - replaced_on.day_number() + 1
    most_days_behind = today - reached_on.day_number()
    share = 1.0 / F64(fewest_days_behind) - 1.0 / F64(most_days_behind + 1)
    found.push(Cohort { edition, share })
  }

  found
}

// An edition where a span could start, with the size of all that has changed since.
data Start { edition: Edition, share: F64, bytes_behind: Int }

// The starts are newest first, so `bytes_behind` never falls.
pub type Demand { index_bytes: Int, starts: List<Start> }

pub fn Demand.new(ledger: Ledger, all_cohorts: [Cohort]) -> Demand {
  var index_bytes = 0, lines = List<(Edition, Int)>()
  for last in ledger.last_edits {
    line_bytes = line_of(last.change).size
    if last.change.entry is not none { index_bytes += line_bytes }
    lines.push((last.edition, line_bytes))
  }

  lines.sort()
  var starts = List<Start>(), bytes_behind = 0
  for cohort in all_cohorts {
    while lines.last() is some((edition, line_bytes)) and edition > cohort.edition {
      bytes_behind += line_bytes
      _ = lines.pop()
    }

    // The other phones need nothing, or do as well with the index.
    if 0 < bytes_behind < index_bytes {
      starts.push(Start { edition: cohort.edition, share: cohort.share, bytes_behind })
    }
  }

  Demand { index_bytes, starts }
}

// A choice of spans, by their starts, newest first. `bytes` is the storage that they take, and
// `saving` is how many bytes less the average phone downloads, added up over the languages.
pub data Plan { starts: List<Edition> = [], bytes: Size = 0, saving: F64 = 0.0 }

// True if the first plan takes no storage, so that any room will do.
pub spec fn has_free_plan(plans: [Plan]) -> Bool { plans.size > 0 and plans[0].bytes == 0 }

// `shares[n]` is the share of phones at the newest n starts, and each link makes the guides of
// `language_count` languages longer by `link_bytes`. Each span also adds `list_bytes` to the list
// of checksums, which takes storage but costs the phones nothing.
type Search {
  demand: read Demand,
  shares: List<F64>,
  link_bytes: Int,
  language_count: Size,
  list_bytes: Size,
}

// Returns what a plan for the newest `covered` starts would save with one more span, which extends
// it to the newest `reach`. All the new span's phones download as much as its oldest need.
fn Search.saving(self, plan: Plan, covered: Size, reach: Size) -> F64 {
  spared_bytes = @demand.index_bytes - @demand.starts[reach - 1].bytes_behind
  phones = (@shares[reach] - @shares[covered]) * F64(@language_count)
  plan.saving + phones * F64(spared_bytes) - F64(@link_bytes * @language_count)
}

// `shorter[n]` is the best plan with some number of spans that covers n starts. This fills in
// `longer[n]`, with one more span, for each n in `reach_range`, from the shorter plans in
// `covered_range`. A plan that reaches further never builds on one that covers less, so the middle
// one's answer halves the search for the others.
fn Search.add_span(
  self,
  shorter: [Plan],
  edit longer: [Plan],
  reach_range: (Size, Size),
  covered_range: (Size, Size),
) {
  if reach_range.0 > reach_range.1 { return }
  reach = (reach_range.0 + reach_range.1) / 2
  var best = covered_range.0
  for covered in covered_range.0..=min(covered_range.1, reach - 1) {
    if @saving(shorter[covered], covered, reach) > @saving(shorter[best], best, reach) {
      best = covered
    }
  }

  start = @demand.starts[reach - 1]
  starts = shorter[best].starts + [start.edition]
  bytes = start.bytes_behind + starts.size * (@link_bytes * @language_count + @list_bytes)
  longer[reach] = Plan { starts, bytes, saving: @saving(shorter[best], best, reach) }

  @add_span(shorter, edit longer, (reach_range.0, reach - 1), (covered_range.0, best))
  @add_span(shorter, edit longer, (reach + 1, reach_range.1), (best, covered_range.1))
}

// Returns the plans that are worth considering. The first has no spans, and each of the others
// takes more storage and saves more than the one before it. `language_count` is how many
// languages use the part.
pub fn Demand.plans(
  self,
  max_spans: Size,
  link_bytes: Int,
  language_count: Size = 1,
  list_bytes: Size = 0,
) -> List<Plan> {
  claim has_free_plan(result)

  var shares: List<F64> = [0.0]
  for at, start in @starts { shares.push(shares[at] + start.share) }
  search = Search { demand: self, shares, link_bytes, language_count, list_bytes }

  var found = List<Plan>(), shorter: List<Plan> = [Plan {}]
  for spans in 1..=min(max_spans, @starts.size) {
    var longer = List.filled(@starts.size + 1, Plan {})
    search.add_span(shorter, edit longer, (spans, @starts.size), (spans - 1, shorter.size - 1))
    found.extend(longer[spans..])
    shorter = longer
  }

  without_waste(found)
}

// Returns the empty plan, and those of the others that save more than any cheaper one.
fn without_waste(take plans: List<Plan>) -> List<Plan> {
  plans.sort_by(plan => (plan.bytes, -plan.saving))
  var kept: List<Plan> = [Plan {}]
  for plan in take plans {
    if plan.saving > kept[kept.size - 1].saving { kept.push(plan) }
  }

  kept
}
