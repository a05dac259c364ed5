// Finds a plan for a load, or says why it has none.
import ./misses { NotFound }
import ./pallets { Pallet }
import ./plan { Plan }
import ./puzzle
import ./rows { Slot }
import ./schedule { Effort }
import ./stowage { Placed }
import ./truck { Truck }
import ./windows { Impossible }

pub type Refusal = impossible(Impossible) | not_found(NotFound)

// Fails with a Refusal. One load always gets one answer.
pub fn find_plan(truck: Truck, listed: [Pallet], effort: Effort = 1) -> Plan {
  require listed.size > 0
  claim if succeeds {
    result.truck == truck and is_permutation(result.load.map(placed => placed.pallet), listed)
  }

  // The same rules judge a plan that's found and a load that's called impossible.
  claim if succeeds {
    plan.keeps_every_rule(truck, listed, result.hole_mm, result.load)
  }

  claim if fails :impossible(reason) {
    windows.is_true_of(reason, truck, listed) and plan.has_no_plan(truck, listed)
  }

  // The search gets all of the effort, and `solve` says what that buys.
  claim if succeeds or fails :not_found(_) { schedule.solve(effort: effort) called }

  given = puzzle.of(truck, listed) catch reason { fail Refusal.impossible(reason) }
  best = schedule.solve(given, effort) catch reason { fail Refusal.not_found(reason) }
  sources = puzzle.sources(listed)
  slots = best.slots.map(slot => Slot { ..slot, pallet: sources[slot.pallet] })
  Plan.of(truck, listed, best.score.hole_mm, rows.place(truck.floor, listed, slots))
    else panic("a sequence that scores as legal breaks a rule")
}

// This is only for claims, which judge the shortcuts of `--fill` by it. It's what `find_plan` fails
// with, or none if that finds a plan.
pub fn refusal(truck: Truck, load: [Pallet], effort: Effort) -> Refusal? {
  claim if result is none {
    any hole_mm: Int {
      any placed: List<Placed> { plan.keeps_every_rule(truck, load, hole_mm, placed) }
    }
  }

  claim if result is some(:impossible(reason)) {
    windows.is_true_of(reason, truck, load) and plan.has_no_plan(truck, load)
  }

  _ = find_plan(truck, load, effort) catch reason { return reason }
  none
}
