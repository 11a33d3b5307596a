// Shares the room that's left after the indexes among the languages' change files.
import ./planner { Plan }

// Each step halves the range that the price is in, so this many leave it as exact as a float can
// be.
const price_steps = 64

// Returns the plan that gains the most if each byte of storage costs `price`.
fn best_at_price(plans: [Plan], price: F64) -> read Plan {
  plans.max_by(plan => plan.saving - price * F64(plan.bytes)) else panic("there's an empty plan")
}

// Returns the bytes that each language wants at the lowest price of storage at which they together
// want no more than the room.
fn fair_shares(offers: [List<Plan>], room: Size) -> List<Size> {
  claim result.size == offers.size and result.sum() <= room

  // At a price above every saving, no plan that takes a byte is worth having.
  var low = 0.0, high = 1.0, shares = List<Size>.filled(offers.size, 0)
  for plans in offers {
    for plan in plans { high = max(high, plan.saving + 1.0) }
  }

  for _ in 0..price_steps {
    middle = (low + high) / 2.0
    wanted = offers.map(plans => best_at_price(plans, middle).bytes)
    if wanted.sum() <= room { (high, shares) = (middle, wanted) } else { low = middle }
  }

  shares
}

fn best_within(plans: [Plan], allowed: Int) -> read Plan {
  proved require planner.has_free_plan(plans) and allowed >= 0
  claim never panics
  claim result.bytes <= allowed

  plans.last_where(plan => plan.bytes <= allowed) else panic("the empty plan fits")
}

// Chooses one of each language's plans, which are as `Demand.plans` returns them. Storage goes
// where a byte saves the most, and then each language in turn may use what's left over.
pub fn choose(offers: [List<Plan>], room: Size) -> List<Plan> {
  proved require every plans in offers { planner.has_free_plan(plans) }
  claim result.size == offers.size and result.sum(plan => plan.bytes) <= room

  shares = fair_shares(offers, room)
  var spare = room - shares.sum(), chosen = List<Plan>()
  for at, plans in offers {
    invariant spare >= 0 and chosen.sum(plan => plan.bytes) + spare + shares[at..].sum() == room

    allowed = shares[at] + spare
    best = best_within(plans, allowed)
    spare = allowed - best.bytes
    chosen.push(best)
  }

  chosen
}
