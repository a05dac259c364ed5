// Scores a loading sequence, quickly enough for the search to try millions.
import ./pallets { Pallet }
import ./rows { Layout, Row, Slot }
import ./truck { Mm, Truck }
import ./windows { Hole }

// What each flaw of a legal plan costs, in braces. Only their sizes next to each other matter.
const lengthwise_gap = 2.0  // It needs a bulkhead across the row.
const gap_meter = 0.15      // A long gap is harder to brace than a short one.
const uneven_row = 0.3      // It's packed to one side.
const odd_gap = 0.02        // It isn't a round number to measure out.
const turned_pallet = 0.02  // Enough that no pallet is turned for nothing.
const lopsided_kg = 0.005   // For weight that's moved from one side's wheels to the other's.
const tight_kg = 0.015      // For each kilogram short of `wanted_spare_kg`.
const spare_kg_bonus = 0.00002

// No pallet is weighed or set down exactly, so a plan should stay legal if this much moves between
// the kingpin and the trailer's axles.
const wanted_spare_kg = 200.0

pub data Score {
  hole_mm: Mm,       // The hole that suits this sequence best.
  overhang_mm: Int,  // How far the load sticks out of the door.
  miss_kg: F64,      // How much weight is on the wrong axles, added up over the legs.
  flaws: F64,
} where overhang_mm >= 0 and miss_kg >= 0.0

pub fn Score.is_legal(self) -> Bool { @overhang_mm == 0 and @miss_kg == 0.0 }

// Returns how far the sequence is from being legal, where a millimeter counts as a kilogram.
pub fn Score.distance(self) -> F64 { F64(@overhang_mm) + @miss_kg }

// Fitting the floor comes first, so that a load which fits is never said to be too long.
pub fn Score.beats(self, other: Score) -> Bool {
  // A legal sequence beats any other, and only another legal one can beat it.
  claim if @is_legal() != other.is_legal() { result == @is_legal() }

  (@overhang_mm, @miss_kg, @flaws) < (other.overhang_mm, other.miss_kg, other.flaws)
}

pub type Judge {
  pub readonly truck: Truck,
  pub readonly pallets: List<Pallet>,
  holes: List<Hole>,
  layout: Layout = Layout.new(),
  moments: List<Int> = [],  // For each stop, of the leg that leads to it.
}

pub fn Judge.new(truck: Truck, pallets: [Pallet], holes: [Hole]) -> Judge {
  Judge { truck, pallets: copy pallets, holes: copy holes }
}

// The slots have to load later stops first.
pub fn Judge.score(edit self, slots: [Slot]) -> Score {
  @layout.arrange(@truck.floor, @pallets, slots)
  worst_side_kg = @add_up_legs(slots)
  (hole_mm, miss_kg, spare_kg) = @best_hole()

  flaws = @layout.rows.sum(row => @bracing(row) + awkwardness(row, slots[row.first]))
    + turned_pallet * F64(slots.count(slot => slot.is_turned))
    + lopsided_kg * worst_side_kg
    + tight_kg * (wanted_spare_kg - spare_kg.clamp(0.0, wanted_spare_kg))
    - spare_kg_bonus * spare_kg
  Score {
    hole_mm,
    overhang_mm: max(@layout.reach_mm() - @truck.floor.length_mm, 0),
    miss_kg,
    flaws,
  }
}

// Fills in `moments`, and returns the most weight that any leg moves to one side. What's aboard on
// a leg is always the slots up to some point.
fn Judge.add_up_legs(edit self, slots: [Slot]) -> F64 {
  width = @truck.floor.width_mm
  var moment = 0, side_moment = 0, worst = 0
  @moments.clear()
  for at, slot in slots {
    pallet = @pallets[slot.pallet]
    spot = @layout.spots[at]
    moment += pallet.weight_kg * (spot.front + spot.rear)
    side_moment += pallet.weight_kg * (spot.left + spot.right - width)
    if at + 1 == slots.size or @pallets[slots[at + 1].pallet].stop != pallet.stop {
      @moments.push(moment)
      worst = max(worst, side_moment.abs())
    }
  }

  @moments.reverse()
  F64(worst) / F64(2 * width)
}

// Returns the hole that misses the windows by least, or else has most to spare, with both amounts.
fn Judge.best_hole(self) -> (Mm, F64, F64) {
  var best_mm = @holes[0].mm, best_miss = F64.infinity(), best_spare = 0.0
  for hole in @holes {
    var miss = 0, spare = Int.max_value()
    for leg, window in hole.windows {
      room = min(@moments[leg] - window.least, window.most - @moments[leg])
      miss += max(-room, 0)
      spare = min(spare, room)
    }

    span = F64(2 * (hole.mm - @truck.kingpin_mm))
    miss_kg = F64(miss) / span
    spare_kg = F64(spare) / span
    if miss_kg < best_miss or (miss_kg == best_miss and spare_kg > best_spare) {
      (best_mm, best_miss, best_spare) = (hole.mm, miss_kg, spare_kg)
    }
  }

  (best_mm, best_miss, best_spare)
}

// Estimates what a row needs. Finding its real gaps would be too slow.
fn Judge.bracing(self, row: Row) -> F64 {
  allowed = @truck.max_gap_mm
  spots = @layout.spots[row.first..row.end]
  lead = spots[0]
  is_centered = spots.size == 1 and lead.left > 0 and lead.right < @truck.floor.width_mm

  var braces = 0.0
  if is_centered {
    if row.spare_mm > 2 * allowed { braces += 2.0 }
  } else if row.spare_mm > allowed {
    braces += 1.0
  }

  // Even a small gap counts, or many would add up to a loose load.
  if row.gap_mm > 0 {
    braces += lengthwise_gap + gap_meter * F64(row.gap_mm) / 1_000.0
  }

  if spots.any(spot => (spot.rear - lead.rear).abs() > allowed) { braces += 1.0 }
  braces
}

fn awkwardness(row: Row, lead: Slot) -> F64 {
  (if lead.packing is :even { 0.0 } else { uneven_row })
    + (if row.gap_mm % 50 != 0 { odd_gap } else { 0.0 })
}
