// Asks the search about one load after another, and never lets it give up twice on one puzzle.
import ./misses { NotFound }
import ./pallets { Pallet }
import ./puzzle { Puzzle }
import ./schedule { Effort }
import ./search { Refusal }
import ./truck { Truck }

pub type Trials {
  pub readonly truck: Truck,
  pub readonly effort: Effort,
  misses: Map<Puzzle, NotFound> = Map(),
}
  claim every given, reason in @misses { search.miss(given, @effort) == reason }

pub fn Trials.new(truck: Truck, effort: Effort) -> Trials { Trials { truck, effort } }

// Returns why the search refuses a load, or none if it finds a plan.
pub fn Trials.refusal(edit self, load: [Pallet]) -> Refusal? {
  require load.size > 0
  claim @truck == old @truck and @effort == old @effort
  claim result == search.refusal(@truck, load, @effort)

  given = puzzle.of(@truck, load) catch reason { return :impossible(reason) }
  if @misses.get(given) is some(reason) { return :not_found(reason) }
  if schedule.is_soon_found(given) { return none }

  reason = try search.miss(given, @effort)
  @misses[given] = reason
  :not_found(reason)
}
