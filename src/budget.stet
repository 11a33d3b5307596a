// Shares the room that's left after the indexes among the languages' change files.
import ./planner { Plan }

// A language's move to a larger plan, and what each of the added bytes saves.
data Upgrade { language_at: Size, plan: read Plan, rate: F64 }

fn rate_between(smaller: Plan, larger: Plan) -> F64 {
  (larger.saving - smaller.saving) / F64(larger.bytes - smaller.bytes)
}

// Returns the moves that a language would make if it had all the spare room, each to the plan where
// the added bytes save the most. So their rates never rise.
fn upgrades_of(language_at: Size, plans: [Plan], present: Plan, spare: Int) -> List<Upgrade> {
  from plans

  var found = List<Upgrade>()
  for plan in plans {
    if plan.bytes <= present.bytes { continue }
    if plan.bytes - present.bytes > spare { break }
    while found.last() is some(last) and rate_between(last.plan, plan) > last.rate {
      _ = found.pop()
    }

    rate = rate_between(found.last()?.plan else present, plan)
    found.push(Upgrade { language_at, plan, rate })
  }

  found
}

// Chooses one of each language's plans, which are as `Demand.plans` returns them. Of the moves to a
// larger plan that still fit, it makes the one where a byte saves the most, until none is left. A
// tie goes to the first language.
pub fn choose(offers: [[Plan]], room: Size) -> List<Plan> {
  proved require every plans in offers { planner.has_free_plan(plans) }
  claim result.size == offers.size and result.sum(plan => plan.bytes) <= room

  var chosen = offers.map(plans => copy plans[0]), spare: Int = room
  loop {
    var upgrades = List<Upgrade>()
    for at, plans in offers { upgrades.append(upgrades_of(at, plans, chosen[at], spare)) }
    if upgrades.is_empty() { return chosen }

    upgrades.sort_by(upgrade => -upgrade.rate)
    for upgrade in upgrades {
      added_bytes = upgrade.plan.bytes - chosen[upgrade.language_at].bytes

      // This language may have a smaller move that beats the rest, so they're all found again.
      if added_bytes > spare { break }
      chosen[upgrade.language_at] = upgrade.plan
      spare -= added_bytes
    }
  }
}
