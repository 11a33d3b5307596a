// Shares the room that's left after the indexes among the languages' change files.
import ./planner { Plan }

// Each step halves the range that the price is in, so this many leave it as exact as a float can
// be.
const price_steps = 64

// Returns the plan that gains the most if each byte of storage costs `price`.
fn best_at_price(plans: [Plan], price: F64) -> read Plan {
  plans.max_by(plan => plan.saving - price * F64(plan.bytes)) else panic("there's an empty plan")
}

fn bytes_at_price(offers: [List<Plan>], price: F64) -> Int {
  offers.sum(plans => best_at_price(plans, price).bytes)
}

// Returns the lowest price of storage at which the languages together want no more than the room.
fn clearing_price(offers: [List<Plan>], room: Size) -> F64 {
  // At a price above every saving, no plan that takes a byte is worth having.
  var low = 0.0, high = 1.0
  for plans in offers {
    for plan in plans { high = max(high, plan.saving + 1.0) }
  }

  for _ in 0..price_steps {
    middle = (low + high) / 2.0
    if bytes_at_price(offers, middle) <= room { high = middle } else { low = middle }
  }

  high
}

// Chooses one of each language's plans, which are as `Demand.plans` returns them. Storage goes
// where a byte saves the most, and then each language in turn may use what's left over.
pub fn choose(offers: [List<Plan>], room: Size) -> List<Plan> {
  price = clearing_price(offers, room)
  var spare = room - bytes_at_price(offers, price), chosen = List<Plan>()
  for plans in offers {
    allowed = best_at_price(plans, price).bytes + spare
    best = plans.last_where(plan => plan.bytes <= allowed) else panic("its first choice fits")
    spare = allowed - best.bytes
    chosen.push(best)
  }

  chosen
}
