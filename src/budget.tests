// Each step is how much more the next plan takes and saves, less one.
fn offer(steps: [(u8, u8)]) -> List<Plan> {
  var plans: List<Plan> = [Plan {}]
  for at, (bytes, saving) in steps {
    plans.push(Plan {
      bytes: plans[at].bytes + bytes + 1,
      saving: plans[at].saving + F64(saving) + 1.0,
    })
  }

  plans
}

fn choose_from(offers: [List<Plan>], room: Size) -> List<Plan> {
  choose(offers.map(plans => plans[..]), room)
}

test "the choice fits, and leaves no room that a language could use" (
  steps: List<List<(u8, u8)>>,
  room: u16,
) {
  offers = steps.map(each_language => offer(each_language))
  chosen = choose_from(offers, room)
  spare = room - chosen.sum(plan => plan.bytes)
  expect spare >= 0 and chosen.size == offers.size
  for at, plans in offers {
    expect plans.has(chosen[at])
    expect plans.all(
      plan => plan.saving <= chosen[at].saving or plan.bytes > chosen[at].bytes + spare
    )
  }
}

test "scarce room goes to the language that it helps most, wherever that's listed" {
  poor = offer([(99, 10)])
  rich = offer([(99, 200)])
  expect choose_from([poor, rich], 150).map(plan => plan.bytes) == [0, 100]
  expect choose_from([rich, poor], 150).map(plan => plan.bytes) == [100, 0]
}

test "every language gets its recent changes before any gets its old ones" {
  plans = offer([(9, 200), (99, 20)])
  expect choose_from([plans, plans, plans], 120).map(plan => plan.bytes) == [10, 10, 10]
}

type FewSteps = List<(u8, u8)> where it.size <= 4

// Every room up to that for all the largest plans is tried, since a fault may show in just a few.
fn most_bytes(offers: [List<Plan>]) -> Int { offers.sum(plans => plans[plans.size - 1].bytes) }

test "more room never saves less" (steps: [FewSteps; 3]) {
  offers = steps.map(each_language => offer(each_language))
  var previous = 0.0
  for room in 0..=most_bytes(offers) {
    saving = choose_from(offers, room).sum(plan => plan.saving)
    expect saving >= previous
    previous = saving
  }
}

test "without ties, the order of the languages plays no part" (steps: [FewSteps; 3]) {
  // No ratio of these is a fraction, so a byte never saves the same in two languages.
  scales = [2.0, 3.0, 5.0].map(prime => prime.sqrt())
  offers = List.filled_by(3, at => {
    offer(steps[at]).map(plan => Plan { ..plan, saving: plan.saving * scales[at] })
  })

  for room in 0..=most_bytes(offers) {
    expect choose_from(offers.reversed(), room).reversed() == choose_from(offers, room)
  }
}

test "of languages that are alike, an earlier one never gets less" (steps: FewSteps) {
  offers = List.filled(3, offer(steps))
  for room in 0..=most_bytes(offers) {
    expect choose_from(offers, room).map(plan => plan.bytes).reversed().is_sorted()
  }
}

// A slow model, which looks at every plan of every language for each move.
fn choose_slowly(offers: [List<Plan>], room: Int) -> List<Plan> {
  var chosen = List.filled(offers.size, Plan {})
  loop {
    spare = room - chosen.sum(plan => plan.bytes)
    var best: (Size, Plan)? = none, best_rate = 0.0
    for at, plans in offers {
      for plan in plans {
        added_bytes = plan.bytes - chosen[at].bytes
        if added_bytes <= 0 or added_bytes > spare { continue }
        rate = (plan.saving - chosen[at].saving) / F64(added_bytes)
        if rate > best_rate { (best, best_rate) = ((at, plan), rate) }
      }
    }

    (at, plan) = best else return chosen
    chosen[at] = plan
  }
}

test "all of the room goes where a byte saves the most" (steps: [FewSteps; 3]) {
  offers = steps.map(each_language => offer(each_language))
  for room in 0..=most_bytes(offers) {
    expect choose_from(offers, room) == choose_slowly(offers, room)
  }
}
