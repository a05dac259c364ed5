// One round of simulated annealing, which varies a loading sequence and keeps the best that it
// passes.
import random { Rng }
import ./judge { Judge, Score }
import ./moves
import ./rows { Slot }

const steps_per_round = 40_000

pub data Attempt { slots: List<Slot>, score: Score }

// It takes its own judge, since scoring writes in a judge's lists.
pub fn Attempt.of(take judge: Judge, slots: [Slot]) -> Attempt {
  Attempt { slots: copy slots, score: judge.score(slots) }
}

// How a round cools. A temperature is the cost, in braces, of a worse sequence that's often
// accepted.
pub data Cooling {
  hot: F64,
  cold: F64,
  tidiness: F64,
  makes_lanes: Bool = false,
  stops_if_legal: Bool = false,  // No more such rounds are run once the best sequence is legal.
}

// Runs a whole round, and returns the best sequence that it passes, which is no worse than `start`.
pub fn anneal(judge: Judge, start: [Slot], cooling: Cooling, seed: Int) -> Attempt {
  claim if gets_legal(judge, start, cooling, seed) { result.score.is_legal() }

  // The pause changes nothing in the round. It makes the round begin with the very call that
  // `passes_legal` makes, which is how that shortcut is proved to agree with this.
  var round = until_legal(judge, start, cooling, seed)
  while round.steps_left > 0 { round.step() }
  round.best
}

// Whether `anneal` would return a legal sequence. It's quicker, since it stops at the first.
pub fn passes_legal(judge: Judge, start: [Slot], cooling: Cooling, seed: Int) -> Bool {
  claim if result { gets_legal(judge, start, cooling, seed) }

  until_legal(judge, start, cooling, seed).best.score.is_legal()
}

pub spec fn gets_legal(judge: Judge, start: [Slot], cooling: Cooling, seed: Int) -> Bool {
  opaque
  until_legal(judge, start, cooling, seed) returns _
    and until_legal(judge, start, cooling, seed).best.score.is_legal()
}

// Begins a round, and returns it once it has passed a legal sequence, or is over.
fn until_legal(judge: Judge, start: [Slot], cooling: Cooling, seed: Int) -> Round {
  var round = Round.new(judge, start, cooling, seed)
  while round.steps_left > 0 and not round.best.score.is_legal() { round.step() }
  round
}

type Round {
  judge: Judge,
  cooling: Cooling,
  rng: Rng,
  current: Attempt,
  best: Attempt,
  trial: List<Slot> = [],  // Its memory is used again for each step.
  temperature: F64,
  decay: F64,
  steps_left: Int = steps_per_round,
}

fn Round.new(take judge: Judge, start: [Slot], cooling: Cooling, seed: Int) -> Round {
  current = Attempt.of(judge, start)
  Round {
    judge,
    cooling,
    rng: random.new(seed),
    current,
    best: current,
    temperature: cooling.hot,
    decay: (cooling.cold / cooling.hot).pow(1.0 / F64(steps_per_round)),
  }
}

fn Round.step(edit self) {
  claim if (old @best).score.is_legal() { @best.score.is_legal() }

  @trial.clear()
  @trial.extend(@current.slots)
  vary(@judge, @cooling, edit @trial, edit @rng)
  if @rng.chance(0.2) { vary(@judge, @cooling, edit @trial, edit @rng) }

  score = @judge.score(@trial)
  if score.beats(@best.score) { @best = Attempt { slots: @trial, score } }

  rise = energy(score, @cooling, @temperature) - energy(@current.score, @cooling, @temperature)
  if rise <= 0.0 or @rng.float() < (-rise / @temperature).exp() {
    swap(edit @current.slots, edit @trial)
    @current.score = score
  }

  @temperature *= @decay
  @steps_left -= 1
}

fn vary(judge: Judge, cooling: Cooling, edit slots: List<Slot>, edit rng: Rng) {
  if cooling.makes_lanes and rng.chance(0.5) {
    moves.move_to_lane(judge.truck.floor, judge.pallets, edit slots, edit rng)
  } else {
    moves.change(judge.truck.floor, judge.pallets, edit slots, edit rng)
  }
}

// A hot search passes freely through illegal sequences, and a cold one is driven out of them.
fn energy(score: Score, cooling: Cooling, temperature: F64) -> F64 {
  cooling.tidiness * score.flaws + 0.01 * score.distance() / temperature.sqrt()
}
