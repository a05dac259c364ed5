// Asks about one load after another, and gives the search's answers with as little searching as it
// can. All the shortcuts of `--fill` are here:
// - A load that overflows the floor is searched only for the words of its refusal.
// - A load that's soon found isn't searched to the end, unless its plan is wanted.
// - A puzzle that the search gave up on is remembered, which also answers for like loads.
import ./misses { NotFound }
import ./pallets { Pallet }
import ./plan { Plan }
import ./puzzle { Puzzle }
import ./schedule { Effort }
import ./search { Refusal, refusal }
import ./tiles
import ./truck { Truck }

data Question { given: Puzzle, effort: Effort }

pub type Trials { given_up: Map<Question, NotFound> = Map() }
  claim every question, reason in @given_up { miss(question.given, question.effort) == reason }

// This is only for that claim. It's what `schedule.solve` fails with, or none if that succeeds.
fn miss(given: Puzzle, effort: Effort) -> NotFound? {
  _ = schedule.solve(given, effort) catch reason { return reason }
  none
}

pub fn Trials.new() -> Trials { Trials {} }

// Whether the whole search would find no plan.
pub spec fn is_refused(truck: Truck, load: [Pallet], effort: Effort) -> Bool {
  opaque
  if refusal(truck, load, effort) returns answer { answer is not none }
}

// Returns the plan that the search finds for a load, if there is one.
pub fn Trials.plan_for(edit self, truck: Truck, load: [Pallet], effort: Effort) -> Plan? {
  require load.size > 0
  claim if result is some(found) {
    found.truck == truck and plan.keeps_every_rule(truck, load, found.hole_mm, found.load)
  } else {
    is_refused(truck, load, effort)
  }

  if tiles.overflow(truck.floor, load) { return none }
  given = puzzle.of(truck, load) catch _ { return none }
  found = search.find_plan(truck, load, effort) catch reason {
    if reason is :not_found(fault) { @given_up[Question { given, effort }] = fault }
    return none
  }

  found
}

// Whether the search would find a plan for a load.
pub fn Trials.gets_plan(edit self, truck: Truck, load: [Pallet], effort: Effort) -> Bool {
  require load.size > 0
  claim if result { refusal(truck, load, effort) is none } else { is_refused(truck, load, effort) }

  if tiles.overflow(truck.floor, load) { return false }
  @check(truck, load, effort) catch _ { return false }
  true
}

pub fn Trials.why_refused(edit self, truck: Truck, load: [Pallet], effort: Effort) -> Refusal {
  require load.size > 0
  proved require is_refused(truck, load, effort)
  claim refusal(truck, load, effort) == result

  @check(truck, load, effort) catch reason { return reason }
  panic("the caller has proved that the load is refused")
}

// Fails just as `search.find_plan` would, but makes no plan.
fn Trials.check(edit self, truck: Truck, load: [Pallet], effort: Effort) {
  require load.size > 0
  claim if succeeds { refusal(truck, load, effort) is none }
  claim if fails reason { refusal(truck, load, effort) == reason }

  given = puzzle.of(truck, load) catch reason { fail Refusal.impossible(reason) }
  question = Question { given, effort }
  if @given_up.get(question) is some(reason) { fail Refusal.not_found(reason) }
  if schedule.is_soon_found(question.given) { return }

  _ = schedule.solve(question.given, effort) catch reason {
    @given_up[question] = reason
    fail Refusal.not_found(reason)
  }
}
