// Asks the search about one load after another, and never lets it give up twice on one puzzle.
import ./misses { NotFound }
import ./pallets { Pallet }
import ./puzzle { Puzzle }
import ./schedule { Effort }
import ./search { Refusal }
import ./truck { Truck }

pub type Trials {
  pub readonly truck: Truck,
  pub readonly effort: Effort,
  misses: Map<Puzzle, NotFound> = Map(),
}
  claim every given, reason in @misses {
    schedule.solve(given, @effort) fails missed and missed == reason
  }

pub fn Trials.new(truck: Truck, effort: Effort) -> Trials { Trials { truck, effort } }

// Fails just as `search.find_plan` would, but makes no plan.
pub fn Trials.check(edit self, load: [Pallet]) {
  require load.size > 0
  claim @truck == old @truck and @effort == old @effort
  claim if succeeds { search.refusal(@truck, load, @effort) is none }
  claim if fails reason { search.refusal(@truck, load, @effort) == reason }

  given = puzzle.of(@truck, load) catch reason { fail Refusal.impossible(reason) }
  if @misses.get(given) is some(reason) { fail Refusal.not_found(reason) }
  if schedule.is_soon_found(given) { return }

  _ = schedule.solve(given, @effort) catch reason {
    @misses[given] = reason
    fail Refusal.not_found(reason)
  }
}
