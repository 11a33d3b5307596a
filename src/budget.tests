// Each step is how much more the next plan takes and saves, less one.
fn offer(steps: [(u8, u8)]) -> List<Plan> {
  var plans: List<Plan> = [Plan {}]
  for at, (bytes, saving) in steps {
    plans.push(Plan {
      bytes: plans[at].bytes + bytes + 1,
      saving: plans[at].saving + F64(saving) + 1.0,
    })
  }

  plans
}

test "the choice fits, and leaves no room that a language could use" (
  steps: List<List<(u8, u8)>>,
  room: u16,
) {
  offers = steps.map(each_language => offer(each_language))
  chosen = choose(offers, room)
  spare = room - chosen.sum(plan => plan.bytes)
  expect spare >= 0 and chosen.size == offers.size
  for at, plans in offers {
    expect plans.has(chosen[at])
    expect plans.all(
      plan => plan.saving <= chosen[at].saving or plan.bytes > chosen[at].bytes + spare
    )
  }
}

test "scarce room goes to the language that it helps most, wherever that's listed" {
  poor = offer([(99, 10)])
  rich = offer([(99, 200)])
  expect choose([poor, rich], 150).map(plan => plan.bytes) == [0, 100]
  expect choose([rich, poor], 150).map(plan => plan.bytes) == [100, 0]
}

test "every language gets its recent changes before any gets its old ones" {
  plans = offer([(9, 200), (99, 20)])
  expect choose([plans, plans, plans], 120).map(plan => plan.bytes) == [10, 10, 10]
}
