// Trucks and pallets that several modules' tests use.
import random
import ./pallets { Pallet, Stop, Weight }
import ./plan { Plan }
import ./stowage { Placed }
import ./truck { Axle, Floor, Mm, Slider, Tractor, Truck }

// Its round numbers can be worked by hand. In the first hole, the trailer's axles are 10 m behind
// the kingpin, and the steer axle takes a tenth of what's on the kingpin.
pub fn round_truck() -> Truck {
  Truck {
    floor: Floor { length_mm: 14_000, width_mm: 2_500 },
    kingpin_mm: 1_000,
    tractor: Tractor { wheelbase_mm: 5_000, fifth_wheel_mm: 500 },
    slider: Slider { holes_mm: [11_000, 12_000], weight_kg: 1_100, weighed_at_mm: 11_000 },
    steer: Axle { empty_kg: 5_000, min_kg: 4_500, max_kg: 6_500 },
    drive: Axle { empty_kg: 5_000, max_kg: 15_000 },
    trailer: Axle { empty_kg: 4_400, max_kg: 15_000 },
    max_total_kg: 36_000,
  }
}

// A pallet that's 1,200 mm long and 1,000 mm wide.
pub fn pallet(stop: Stop = 1, weight_kg: Weight = 1_000) -> Pallet {
  Pallet { id: "P", length_mm: 1_200, width_mm: 1_000, weight_kg, stop }
}

pub fn at(front: Int, left: Int, stop: Stop = 1, weight_kg: Weight = 1_000) -> Placed {
  Placed { pallet: pallet(stop, weight_kg), front, left, is_turned: false }
}

// Returns the plan that has the pallets just where they're placed, or none if that breaks a rule.
pub fn plan_of(load: [Placed], truck: Truck = round_truck(), hole_mm: Mm = 11_000) -> Plan? {
  Plan.of(truck, load.map(placed => placed.pallet), hole_mm, load)
}

pub fn legal_plan(load: [Placed], truck: Truck = round_truck(), hole_mm: Mm = 11_000) -> Plan {
  plan_of(load, truck, hole_mm) else panic("a sample keeps every rule")
}

// Returns a legal plan that's far less tidy than the search's, with pallets dropped wherever they
// fit. Half of the plans are on a coarse grid, so that edges meet and gaps tie.
pub fn scattered(seed: Int) -> Plan {
  var rng = random.new(seed)
  grid = if rng.chance(0.5) { 100 } else { 1 }
  var truck = Truck {
    ..round_truck(),
    floor: Floor { length_mm: rng.between(3_000, 14_000), width_mm: rng.between(2_000, 2_600) },
    max_gap_mm: 100 * rng.below(4),
  }

  truck.slider.holes_mm = [12_000, 10_500, 11_000, 11_500]
  if rng.chance(0.5) { truck.steer.min_kg = 0 }

  var load = List<Placed>()
  while load.is_empty() or rng.chance(0.98) {
    is_turned = rng.chance(0.4)
    placed = Placed {
      pallet: Pallet {
        id: "P {load.size}",
        length_mm: grid * rng.between(1, 1_500 / grid),
        width_mm: grid * rng.between(1, 1_200 / grid),
        weight_kg: rng.between(1, 800),
        stop: [1, 2, 5, 1_000][rng.below(4)],
        can_turn: is_turned or rng.chance(0.5),
      },
      front: grid * rng.below(truck.floor.length_mm / grid),
      left: grid * rng.below(truck.floor.width_mm / grid),
      is_turned,
    }

    // Nine such pallets are too light to overload an axle, wherever they stand.
    if load.size < 9 and stowage.follows_rules(truck.floor, load + [placed]) { load.push(placed) }
  }

  legal_plan(load, truck, hole_mm: truck.slider.holes_mm[rng.below(4)])
}

// Returns a legal plan whose pallets stand close together, in uneven rows on a small floor, so that
// narrow gaps line up in both directions. Half of the plans are on a grid, so that gaps tie.
pub fn crowded(seed: Int) -> Plan {
  var rng = random.new(seed)
  grid = if rng.chance(0.5) { 50 } else { 1 }
  floor = Floor { length_mm: grid * rng.between(800 / grid, 2_000 / grid), width_mm: 1_500 }
  truck = Truck { ..round_truck(), floor, max_gap_mm: 50 * rng.below(4) }

  var load = List<Placed>(), next_left = 0
  for number in 0..30 {
    length_mm = grid * rng.between(50 / grid, 600 / grid)
    width_mm = grid * rng.between(50 / grid, 600 / grid)
    if next_left + width_mm > floor.width_mm { next_left = 0 }
    left = next_left + grid * rng.between(0, 100 / grid)
    next_left = left + width_mm

    ahead = load.filter(other => other.left < next_left and left < other.right())
    latest_stop = ahead.map(other => Int(other.pallet.stop)).min() else 4
    stop = max(latest_stop - rng.below(2), 1)
    placed = Placed {
      pallet: Pallet { id: "P {number}", length_mm, width_mm, weight_kg: 10, stop },
      front: (ahead.map(other => other.rear()).max() else 0) + grid * rng.between(0, 100 / grid),
      left,
      is_turned: false,
    }

    if stowage.follows_rules(floor, load + [placed]) { load.push(placed) }
  }

  legal_plan(load, truck)
}
