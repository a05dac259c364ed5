// Looks for a plan by simulated annealing. The seeds are fixed, so one load always gets one plan.
import parallel
import random { Rng }
import ./axles { Group }
import ./judge { Judge, Score }
import ./moves
import ./pallets { Pallet }
import ./plan { Plan }
import ./puzzle { Puzzle }
import ./rows { Slot }
import ./stowage { Placed }
import ./truck { Mm, Truck }
import ./windows { Impossible }

pub type Effort = Int where 1 <= it <= 1_000

// The search gave up, though a plan may exist. This is the worst fault of its best try.
pub type NotFound = too_long(overhang_mm: Int) | axle(after_stop: Int, group: Group, excess_kg: Int)

pub type Refusal = impossible(Impossible) | not_found(NotFound)
pub type Outcome = found(Plan) | refused(Refusal)

const steps_per_round = 40_000
const tidy_rounds = 6
const rescue_rounds = 30
const lane_rounds = 10
const polish_rounds = 2
const rounds_at_once = 4

data Attempt { slots: List<Slot>, score: Score }

// How a round cools. A temperature is the cost, in braces, of a worse sequence that's often
// accepted.
data Cooling {
  hot: F64,
  cold: F64,
  tidiness: F64,
  makes_lanes: Bool = false,
  stops_if_legal: Bool = false,  // No more such rounds are run once the best sequence is legal.
}

fn Cooling.is_content_with(self, best: Attempt) -> Bool {
  @stops_if_legal and best.score.is_legal()
}

const tidy = Cooling { hot: 1.5, cold: 0.01, tidiness: 1.0 }
const rescue = Cooling { hot: 2.0, cold: 0.05, tidiness: 0.02, stops_if_legal: true }

const lanes = Cooling {
  hot: 10.0,
  cold: 0.5,
  tidiness: 0.02,
  makes_lanes: true,
  stops_if_legal: true,
}

const polish = Cooling { hot: 0.3, cold: 0.002, tidiness: 1.0 }

// Fails with Impossible or NotFound.
pub fn find_plan(truck: Truck, listed: [Pallet], effort: Effort = 1) -> Plan {
  require listed.size > 0
  claim if succeeds {
    result.truck == truck and is_permutation(result.load.map(placed => placed.pallet), listed)
  }

  // The same rules judge a plan that's found and a load that's called impossible.
  claim if succeeds {
    plan.keeps_every_rule(truck, listed, result.hole_mm, result.load)
  }

  claim if fails Impossible(reason) {
    windows.is_true_of(reason, truck, listed) and plan.has_no_plan(truck, listed)
  }

  // Each unit of effort buys its own rounds.
  claim if succeeds or fails NotFound(_) {
    every round in 0..tidy_rounds * effort {
      any run_rounds(_, _, used, first, count) returned _ {
        identical(used, tidy) and first <= round < first + count
      }
    }
  }

  claim if succeeds or fails NotFound(_) {
    every round in 0..polish_rounds * effort {
      any run_rounds(_, _, used, first, count) returned _ {
        identical(used, polish) and first <= round < first + count
      }
    }
  }

  best = solve(puzzle.of(truck, listed), effort)
  sources = puzzle.sources(listed)
  slots = best.slots.map(slot => Slot { ..slot, pallet: sources[slot.pallet] })
  Plan.of(truck, listed, best.score.hole_mm, rows.place(truck.floor, listed, slots))
    else panic("a sequence that scores as legal breaks a rule")
}

// Returns a legal sequence, or fails with NotFound.
fn solve(given: Puzzle, effort: Effort) -> Attempt {
  best = best_attempt(given, effort)
  if best.score.overhang_mm > 0 { fail NotFound.too_long(best.score.overhang_mm) }
  if not best.score.is_legal() {
    load = rows.place(given.truck.floor, given.pallets, best.slots)
    fail worst_axle(given.truck, given.pallets, best.score.hole_mm, load)
  }

  best
}

// Returns how the search falls short on a puzzle, or none if it finds a plan.
pub fn miss(given: Puzzle, effort: Effort) -> NotFound? {
  claim if is_soon_found(given) { result is none }

  _ = solve(given, effort) catch reason { return reason }
  none
}

// Returns what `find_plan` says, for a caller that carries on after a refusal.
pub fn outcome(truck: Truck, listed: [Pallet], effort: Effort) -> Outcome {
  require listed.size > 0
  claim match result {
    :found(found) =>
      found.truck == truck and plan.keeps_every_rule(truck, listed, found.hole_mm, found.load)
    :refused(:impossible(reason)) =>
      windows.is_true_of(reason, truck, listed) and plan.has_no_plan(truck, listed)
    :refused(:not_found(_)) => true
  }

  found = find_plan(truck, listed, effort) catch e {
    return :refused(match e {
      Impossible(reason) => :impossible(reason)
      NotFound(reason) => :not_found(reason)
    })
  }

  :found(found)
}

// What the whole search says of a load, with no shortcut. Only claims use it.
pub fn refusal(truck: Truck, load: [Pallet], effort: Effort) -> Refusal? {
  claim if result is none {
    any hole_mm: Int {
      any placed: List<Placed> { plan.keeps_every_rule(truck, load, hole_mm, placed) }
    }
  }

  claim if result is some(:impossible(reason)) {
    windows.is_true_of(reason, truck, load) and plan.has_no_plan(truck, load)
  }

  if outcome(truck, load, effort) is :refused(reason) { reason } else { none }
}

// Whether the first round from either start passes a legal sequence. The rest of the search only
// improves on that, so the load gets a plan. False only means that a search is needed to tell.
pub fn is_soon_found(given: Puzzle) -> Bool {
  judge = Judge.new(given.truck, given.pallets, given.holes)
  passes_legal(judge, first_sequences(judge))
}

fn passes_legal(judge: Judge, starts: [List<Slot>]) -> Bool {
  claim if result {
    any round in 0..starts.size { gets_legal(judge, starts[round], tidy, round) }
  }

  parallel
    .filled_by(starts.size, at => until_legal(judge, starts[at], tidy, at).best.score.is_legal())
    .has(true)
}

fn first_sequences(judge: Judge) -> List<List<Slot>> {
  claim result.size == 2

  [false, true].map(is_dense => moves.first_sequence(judge.truck.floor, judge.pallets, is_dense))
}

fn best_attempt(given: Puzzle, effort: Effort) -> Attempt {
  claim if is_soon_found(given) { result.score.is_legal() }

  judge = Judge.new(given.truck, given.pallets, given.holes)
  starts = first_sequences(judge)
  var best = Round.new(judge, starts[0], tidy, 0).best

  // If no tidy round finds a legal sequence, later ones look for any, however many braces it needs.
  tidy_end = tidy_rounds * effort
  best = improved(judge, starts, best, tidy, 0, tidy_end)
  prove best.score.is_legal() or not passes_legal(judge, starts)
  best = improved(judge, starts, best, rescue, tidy_end, tidy_end + rescue_rounds * effort)

  best = polished(judge, best, effort)
  if best.score.is_legal() { return best }

  // A row at a wall or in the middle can't make a lane between two others. Rows that stand anywhere
  // can, but they're harder to load and brace, so they're the last resort.
  best = improved(judge, starts, best, lanes, 0, lane_rounds * effort)
  polished(judge, best, effort)
}

// Returns the best of `so_far` and the rounds from..to. No round depends on another, so several run
// at once, and the answer is the same on any number of cores.
fn improved(
  judge: Judge,
  starts: [List<Slot>],
  take so_far: Attempt,
  cooling: Cooling,
  from: Int,
  to: Int,
) -> Attempt {
  claim cooling.stops_if_legal or every round in from..to {
    any run_rounds(_, _, used, first, count) returned _ {
      identical(used, cooling) and first <= round < first + count
    }
  }

  // No legal sequence is lost.
  claim if so_far.score.is_legal() { result.score.is_legal() }
  claim result.score.is_legal() or every round in from..to {
    not gets_legal(judge, starts[round % starts.size], cooling, round)
  }

  var best = so_far, done = from
  while done < to and not cooling.is_content_with(best) {
    invariant best.score.is_legal() or every round in from..done {
      not gets_legal(judge, starts[round % starts.size], cooling, round)
    }

    batch = run_rounds(judge, starts, cooling, done, min(rounds_at_once, to - done))
    done += batch.size
    for found in take batch {
      if not cooling.is_content_with(best) and found.score.beats(best.score) { best = found }
    }
  }

  best
}

fn polished(judge: Judge, take start: Attempt, effort: Effort) -> Attempt {
  claim every round in 0..polish_rounds * effort {
    any run_rounds(_, _, used, first, count) returned _ {
      identical(used, polish) and first <= round < first + count
    }
  }

  claim if start.score.is_legal() { result.score.is_legal() }

  var best = start
  for round in 0..polish_rounds * effort {
    found = run_rounds(judge, [copy best.slots], polish, round, 1)[0]
    if found.score.beats(best.score) { best = found }
  }

  best
}

// A round's number is its seed, and picks its start.
fn run_rounds(
  judge: Judge,
  starts: [List<Slot>],
  cooling: Cooling,
  first: Int,
  count: Size,
) -> List<Attempt> {
  require starts.size > 0, first >= 0
  claim result.size == count
  claim every at in 0..count {
    identical(result[at], anneal(judge, starts[(first + at) % starts.size], cooling, first + at))
  }

  claim every at in 0..count {
    if gets_legal(judge, starts[(first + at) % starts.size], cooling, first + at) {
      result[at].score.is_legal()
    }
  }

  parallel.filled_by(
    count,
    at => anneal(judge, starts[(first + at) % starts.size], cooling, first + at),
  )
}

// Returns the best sequence that it passes, which is no worse than `start`.
fn anneal(judge: Judge, start: [Slot], cooling: Cooling, seed: Int) -> Attempt {
  claim if gets_legal(judge, start, cooling, seed) { result.score.is_legal() }

  var round = until_legal(judge, start, cooling, seed)
  while round.steps_left > 0 { round.step() }
  round.best
}

spec fn gets_legal(judge: Judge, start: [Slot], cooling: Cooling, seed: Int) -> Bool {
  opaque
  until_legal(judge, start, cooling, seed) returns _
    and until_legal(judge, start, cooling, seed).best.score.is_legal()
}

// Begins a round, and returns it once it has passed a legal sequence, or is over.
fn until_legal(judge: Judge, start: [Slot], cooling: Cooling, seed: Int) -> Round {
  var round = Round.new(judge, start, cooling, seed)
  while round.steps_left > 0 and not round.best.score.is_legal() { round.step() }
  round
}

type Round {
  judge: Judge,
  cooling: Cooling,
  rng: Rng,
  current: Attempt,
  best: Attempt,
  trial: List<Slot> = [],  // Its memory is used again for each step.
  temperature: F64,
  decay: F64,
  steps_left: Int = steps_per_round,
}

fn Round.new(take judge: Judge, start: [Slot], cooling: Cooling, seed: Int) -> Round {
  current = Attempt { slots: copy start, score: judge.score(start) }
  Round {
    judge,
    cooling,
    rng: random.new(seed),
    current,
    best: current,
    temperature: cooling.hot,
    decay: (cooling.cold / cooling.hot).pow(1.0 / F64(steps_per_round)),
  }
}

fn Round.step(edit self) {
  claim if (old @best).score.is_legal() { @best.score.is_legal() }

  @trial.clear()
  @trial.extend(@current.slots)
  vary(@judge, @cooling, edit @trial, edit @rng)
  if @rng.chance(0.2) { vary(@judge, @cooling, edit @trial, edit @rng) }

  score = @judge.score(@trial)
  if score.beats(@best.score) { @best = Attempt { slots: @trial, score } }

  rise = energy(score, @cooling, @temperature) - energy(@current.score, @cooling, @temperature)
  if rise <= 0.0 or @rng.float() < (-rise / @temperature).exp() {
    swap(edit @current.slots, edit @trial)
    @current.score = score
  }

  @temperature *= @decay
  @steps_left -= 1
}

fn vary(judge: Judge, cooling: Cooling, edit slots: List<Slot>, edit rng: Rng) {
  if cooling.makes_lanes and rng.chance(0.5) {
    moves.move_to_lane(judge.truck.floor, judge.pallets, edit slots, edit rng)
  } else {
    moves.change(judge.truck.floor, judge.pallets, edit slots, edit rng)
  }
}

// A hot search passes freely through illegal sequences, and a cold one is driven out of them.
fn energy(score: Score, cooling: Cooling, temperature: F64) -> F64 {
  cooling.tidiness * score.flaws + 0.01 * score.distance() / temperature.sqrt()
}

spec fn excess_on(truck: Truck, hole_mm: Mm, load: [Placed], after_stop: Int, group: Group) -> Int {
  axles.weigh(truck, hole_mm, plan.freight_aboard(load, after_stop)).excess_kg(truck, group)
}

fn worst_axle(truck: Truck, listed: [Pallet], hole_mm: Mm, load: [Placed]) -> NotFound {
  require hole_mm > truck.kingpin_mm

  // What's named is so, and no group on any leg is further outside its limits.
  claim result is :axle(after_stop, group, excess_kg)
    and excess_kg == excess_on(truck, hole_mm, load, after_stop, group)
    and every other_stop in pallets.leg_starts(listed) {
      every other: Group {
        excess_on(truck, hole_mm, load, other_stop, other).abs() <= excess_kg.abs()
      }
    }

  var worst_stop = 0, worst_group = Group.steer, worst_kg = 0
  legs = pallets.leg_starts(listed)
  for done, after_stop in legs {
    invariant worst_kg == 0 or worst_kg == excess_on(truck, hole_mm, load, worst_stop, worst_group)
    invariant every at in 0..done {
      every other: Group {
        excess_on(truck, hole_mm, load, legs[at], other).abs() <= worst_kg.abs()
      }
    }

    weights = axles.weigh(truck, hole_mm, plan.freight_aboard(load, after_stop))
    for group in Group.all {
      kg = weights.excess_kg(truck, group)
      if kg.abs() > worst_kg.abs() {
        (worst_stop, worst_group, worst_kg) = (after_stop, group, kg)
      }
    }
  }

  if worst_kg == 0 {
    panic("a sequence that misses a window has every axle within its limits")
  }

  :axle(worst_stop, worst_group, worst_kg)
}
