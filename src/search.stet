// Finds a plan for a load, or says why it has none.
import ./misses { NotFound }
import ./pallets { Pallet }
import ./plan { Plan }
import ./puzzle { Puzzle }
import ./rows { Slot }
import ./schedule { Effort }
import ./stowage { Placed }
import ./truck { Truck }
import ./windows { Impossible }

pub type Refusal = impossible(Impossible) | not_found(NotFound)
pub type Outcome = found(Plan) | refused(Refusal)

// Fails with Impossible or NotFound.
pub fn find_plan(truck: Truck, listed: [Pallet], effort: Effort = 1) -> Plan {
  require listed.size > 0
  claim if succeeds {
    result.truck == truck and is_permutation(result.load.map(placed => placed.pallet), listed)
  }

  // The same rules judge a plan that's found and a load that's called impossible.
  claim if succeeds {
    plan.keeps_every_rule(truck, listed, result.hole_mm, result.load)
  }

  claim if fails Impossible(reason) {
    windows.is_true_of(reason, truck, listed) and plan.has_no_plan(truck, listed)
  }

  // The search gets all of the effort, and `solve` says what that buys.
  claim if succeeds or fails NotFound(_) { schedule.solve(effort: effort) called }

  best = schedule.solve(puzzle.of(truck, listed), effort)
  sources = puzzle.sources(listed)
  slots = best.slots.map(slot => Slot { ..slot, pallet: sources[slot.pallet] })
  Plan.of(truck, listed, best.score.hole_mm, rows.place(truck.floor, listed, slots))
    else panic("a sequence that scores as legal breaks a rule")
}

// Returns how the search falls short on a puzzle, or none if it finds a plan.
pub fn miss(given: Puzzle, effort: Effort) -> NotFound? {
  claim if schedule.is_soon_found(given) { result is none }

  _ = schedule.solve(given, effort) catch reason { return reason }
  none
}

// Returns what `find_plan` says, for a caller that carries on after a refusal.
pub fn outcome(truck: Truck, listed: [Pallet], effort: Effort) -> Outcome {
  require listed.size > 0
  claim match result {
    :found(found) =>
      found.truck == truck and plan.keeps_every_rule(truck, listed, found.hole_mm, found.load)
    :refused(:impossible(reason)) =>
      windows.is_true_of(reason, truck, listed) and plan.has_no_plan(truck, listed)
    :refused(:not_found(_)) => true
  }

  found = find_plan(truck, listed, effort) catch e {
    return :refused(match e {
      Impossible(reason) => :impossible(reason)
      NotFound(reason) => :not_found(reason)
    })
  }

  :found(found)
}

// What the whole search says of a load, with no shortcut. Only claims use it.
pub fn refusal(truck: Truck, load: [Pallet], effort: Effort) -> Refusal? {
  claim if result is none {
    any hole_mm: Int {
      any placed: List<Placed> { plan.keeps_every_rule(truck, load, hole_mm, placed) }
    }
  }

  claim if result is some(:impossible(reason)) {
    windows.is_true_of(reason, truck, load) and plan.has_no_plan(truck, load)
  }

  if outcome(truck, load, effort) is :refused(reason) { reason } else { none }
}
