// Works out, before any pallet is placed, where the freight's center has to be on each leg.
//
// What's aboard on a leg is fixed, so the axles' limits come down to a window for its moment. The
// search aims at those windows, and a load that has none is impossible.
import ./axles { Freight }
import ./pallets { Pallet }
import ./stowage { breadth, depth }
import ./truck { Floor, Mm, Truck, longest_mm }

// The moments that keep every axle within its limits, in the units of Freight.
pub data Window { least: Int, most: Int }

// A hole that might serve the whole trip.
pub data Hole {
  mm: Mm,
  windows: List<Window>,  // For each stop, the leg that leads to it.
}

pub type Impossible =
  | too_big(id: Text)
  | too_much_floor
  | too_heavy(total_kg: Int, max_kg: Int)
  | unbalanced(after_stop: Int)  // In any hole, and wherever the freight stands.
  | no_common_hole

pub fn can_stand(floor: Floor, pallet: Pallet, is_turned: Bool) -> Bool {
  (pallet.can_turn or not is_turned)
    and depth(pallet, is_turned) <= floor.length_mm
    and breadth(pallet, is_turned) <= floor.width_mm
}

// Returns the holes that are worth searching, or fails if no plan can exist.
pub fn usable_holes(truck: Truck, listed: [Pallet]) -> List<Hole> {
  check_room_and_total(truck, listed)

  var holes = truck.slider.holes_mm.map(mm => Hole { mm, windows: [] })
  var is_ruled_out = List.filled(holes.size, false)
  for after_stop in pallets.leg_starts(listed) {
    aboard = listed.filter(pallet => pallet.stop > after_stop)
    kg = aboard.sum(pallet => Int(pallet.weight_kg))
    reach = reachable(truck.floor, aboard)

    var suits_any = false
    for at in 0..holes.size {
      legal = window(truck, holes[at].mm, kg)
      suits = max(legal.least, reach.least) <= min(legal.most, reach.most)
      if suits { suits_any = true } else { is_ruled_out[at] = true }
      if kg > 0 { holes[at].windows.push(legal) }
    }

    if not suits_any { fail Impossible.unbalanced(after_stop) }
  }

  var usable = List<Hole>()
  for at, hole in take holes {
    if not is_ruled_out[at] { usable.push(hole) }
  }

  if usable.is_empty() { fail Impossible.no_common_hole }
  usable
}

fn check_room_and_total(truck: Truck, listed: [Pallet]) {
  floor = truck.floor
  for pallet in listed {
    if not can_stand(floor, pallet, false) and not can_stand(floor, pallet, true) {
      fail Impossible.too_big(pallet.id)
    }
  }

  total_kg = truck.empty_kg() + listed.sum(pallet => Int(pallet.weight_kg))
  if total_kg > truck.max_total_kg { fail Impossible.too_heavy(total_kg, truck.max_total_kg) }

  area = listed.sum(pallet => pallet.length_mm * pallet.width_mm)
  if area > floor.length_mm * floor.width_mm { fail Impossible.too_much_floor }
}

// Returns the moments with every pallet against the front wall, and with every one at the door.
fn reachable(floor: Floor, aboard: [Pallet]) -> Window {
  var reach = Window { least: 0, most: 0 }
  for pallet in aboard {
    shortest = if pallet.can_turn {
      min(pallet.length_mm, pallet.width_mm)
    } else {
      pallet.length_mm
    }

    reach.least += pallet.weight_kg * shortest
    reach.most += pallet.weight_kg * (2 * floor.length_mm - shortest)
  }

  reach
}

// As freight moves back, the trailer's axles only gain weight and the tractor's only lose it, so
// each end can be found by halving. If no moment is legal, `least` is above `most`.
fn window(truck: Truck, hole_mm: Mm, kg: Int) -> Window {
  // This is past both ends of any floor, so that a window also shows how much there is to spare.
  far = 4 * longest_mm * kg
  least =
    first_where(-far, far + 1, moment => not is_nose_heavy(truck, hole_mm, Freight { kg, moment }))
  past = first_where(-far, far + 1, moment => is_tail_heavy(truck, hole_mm, Freight { kg, moment }))
  Window { least, most: past - 1 }
}

fn is_nose_heavy(truck: Truck, hole_mm: Mm, freight: Freight) -> Bool {
  weights = axles.weigh(truck, hole_mm, freight)
  weights.excess_kg(truck, :steer) > 0
    or weights.excess_kg(truck, :drive) > 0
    or weights.excess_kg(truck, :trailer) < 0
}

fn is_tail_heavy(truck: Truck, hole_mm: Mm, freight: Freight) -> Bool {
  weights = axles.weigh(truck, hole_mm, freight)
  weights.excess_kg(truck, :steer) < 0
    or weights.excess_kg(truck, :drive) < 0
    or weights.excess_kg(truck, :trailer) > 0
}

// Returns the first of from..to that passes a test which all later ones pass too, or else `to`.
fn first_where(from: Int, to: Int, passes: fn(Int) -> Bool) -> Int {
  var low = from, high = to
  while low < high {
    middle = low + (high - low) / 2
    if passes(middle) { high = middle } else { low = middle + 1 }
  }

  low
}
