// Chooses which rounds of annealing to run on a puzzle. The seeds are fixed, so one puzzle always
// gets one answer.
import parallel
import ./annealing { Attempt, Cooling, anneal, gets_legal }
import ./judge { Judge }
import ./misses { NotFound }
import ./moves
import ./puzzle { Puzzle }
import ./rows { Slot }

pub type Effort = Int where 1 <= it <= 1_000

const tidy_rounds = 6
const rescue_rounds = 30
const lane_rounds = 10
const polish_rounds = 2
const rounds_at_once = 4

const tidy = Cooling { hot: 1.5, cold: 0.01, tidiness: 1.0 }
const rescue = Cooling { hot: 2.0, cold: 0.05, tidiness: 0.02, stops_if_legal: true }

const lanes = Cooling {
  hot: 10.0,
  cold: 0.5,
  tidiness: 0.02,
  makes_lanes: true,
  stops_if_legal: true,
}

const polish = Cooling { hot: 0.3, cold: 0.002, tidiness: 1.0 }

fn is_enough(cooling: Cooling, best: Attempt) -> Bool {
  cooling.stops_if_legal and best.score.is_legal()
}

// Returns a legal sequence, or fails with NotFound.
pub fn solve(given: Puzzle, effort: Effort) -> Attempt {
  claim if is_soon_found(given) { succeeds }

  // Each unit of effort buys its own rounds.
  claim every round in 0..tidy_rounds * effort {
    any run_rounds(_, _, used, first, count) returned _ {
      identical(used, tidy) and first <= round < first + count
    }
  }

  claim every round in 0..polish_rounds * effort {
    any run_rounds(_, _, used, first, count) returned _ {
      identical(used, polish) and first <= round < first + count
    }
  }

  best = best_attempt(given, effort)
  if not best.score.is_legal() { fail misses.worst_fault(given, best) }
  best
}

// Whether the first round from either start passes a legal sequence. The rest of the search only
// improves on that, so the load gets a plan. False only means that a search is needed to tell.
pub fn is_soon_found(given: Puzzle) -> Bool {
  judge = Judge.new(given.truck, given.pallets, given.holes)
  any_passes_legal(judge, first_sequences(judge))
}

fn any_passes_legal(judge: Judge, starts: [List<Slot>]) -> Bool {
  claim if result {
    any round in 0..starts.size { gets_legal(judge, starts[round], tidy, round) }
  }

  parallel
    .filled_by(starts.size, at => annealing.passes_legal(judge, starts[at], tidy, at))
    .has(true)
}

fn first_sequences(judge: Judge) -> List<List<Slot>> {
  claim result.size == 2

  [false, true].map(is_dense => moves.first_sequence(judge.truck.floor, judge.pallets, is_dense))
}

fn best_attempt(given: Puzzle, effort: Effort) -> Attempt {
  claim if is_soon_found(given) { result.score.is_legal() }

  judge = Judge.new(given.truck, given.pallets, given.holes)
  starts = first_sequences(judge)
  var best = Attempt.of(judge, starts[0])

  // If no tidy round finds a legal sequence, later ones look for any, however many braces it needs.
  tidy_end = tidy_rounds * effort
  best = improved(judge, starts, best, tidy, 0, tidy_end)
  prove best.score.is_legal() or not any_passes_legal(judge, starts)
  best = improved(judge, starts, best, rescue, tidy_end, tidy_end + rescue_rounds * effort)

  best = polished(judge, best, effort)
  if best.score.is_legal() { return best }

  // A row at a wall or in the middle can't make a lane between two others. Rows that stand anywhere
  // can, but they're harder to load and brace, so they're the last resort.
  best = improved(judge, starts, best, lanes, 0, lane_rounds * effort)
  polished(judge, best, effort)
}

// Returns the best of `so_far` and the rounds from..to. No round depends on another, so several run
// at once, and the answer is the same on any number of cores.
fn improved(
  judge: Judge,
  starts: [List<Slot>],
  take so_far: Attempt,
  cooling: Cooling,
  from: Int,
  to: Int,
) -> Attempt {
  claim cooling.stops_if_legal or every round in from..to {
    any run_rounds(_, _, used, first, count) returned _ {
      identical(used, cooling) and first <= round < first + count
    }
  }

  // No legal sequence is lost.
  claim if so_far.score.is_legal() { result.score.is_legal() }
  claim result.score.is_legal() or every round in from..to {
    not gets_legal(judge, starts[round % starts.size], cooling, round)
  }

  var best = so_far, done = from
  while done < to and not is_enough(cooling, best) {
    invariant best.score.is_legal() or every round in from..done {
      not gets_legal(judge, starts[round % starts.size], cooling, round)
    }

    batch = run_rounds(judge, starts, cooling, done, min(rounds_at_once, to - done))
    done += batch.size
    for found in take batch {
      if not is_enough(cooling, best) and found.score.beats(best.score) { best = found }
    }
  }

  best
}

fn polished(judge: Judge, take start: Attempt, effort: Effort) -> Attempt {
  claim every round in 0..polish_rounds * effort {
    any run_rounds(_, _, used, first, count) returned _ {
      identical(used, polish) and first <= round < first + count
    }
  }

  claim if start.score.is_legal() { result.score.is_legal() }

  var best = start
  for round in 0..polish_rounds * effort {
    found = run_rounds(judge, [copy best.slots], polish, round, 1)[0]
    if found.score.beats(best.score) { best = found }
  }

  best
}

// A round's number is its seed, and picks its start.
fn run_rounds(
  judge: Judge,
  starts: [List<Slot>],
  cooling: Cooling,
  first: Int,
  count: Size,
) -> List<Attempt> {
  require starts.size > 0, first >= 0
  claim result.size == count
  claim every at in 0..count {
    identical(result[at], anneal(judge, starts[(first + at) % starts.size], cooling, first + at))
  }

  claim every at in 0..count {
    if gets_legal(judge, starts[(first + at) % starts.size], cooling, first + at) {
      result[at].score.is_legal()
    }
  }

  parallel.filled_by(
    count,
    at => anneal(judge, starts[(first + at) % starts.size], cooling, first + at),
  )
}
