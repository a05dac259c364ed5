// Works out, before any pallet is placed, where the freight's center has to be on each leg.
//
// What's aboard on a leg is fixed, so the axles' limits come down to a window for its moment. The
// search aims at those windows, and a load that has none is impossible.
import ./axles { Freight }
import ./pallets { Pallet }
import ./plan
import ./stowage { Placed, breadth, depth }
import ./truck { Floor, Mm, Truck, heaviest_kg, longest_mm }

part proofs/windows

const farthest = 4 * longest_mm * heaviest_kg  // No moment that's tried is further from 0.

// The moments that keep every axle within its limits, in the units of Freight.
pub data Window { least: Int, most: Int }

// A hole that might serve the whole trip.
pub data Hole {
  mm: Mm,
  windows: List<Window>,  // For each stop, the leg that leads to it.
}

pub type Impossible =
  | too_big(id: Text)
  | too_much_floor
  | too_heavy(total_kg: Int, max_kg: Int)
  | unbalanced(after_stop: Int)  // In any hole, and wherever the freight stands.
  | no_common_hole

// Whether an axle is outside its limits on one leg, however the pallets are stowed.
spec fn is_unbalanced(truck: Truck, listed: [Pallet], hole_mm: Int, after_stop: Int) -> Bool {
  opaque
  plan.starts_leg(listed, after_stop) and every load: List<Placed> {
    if plan.is_stowage_of(truck.floor, listed, load) {
      not plan.suits_axles(truck, hole_mm, load, after_stop)
    }
  }
}

spec fn fails_some_leg(truck: Truck, listed: [Pallet], hole_mm: Int) -> Bool {
  any after_stop: Int { is_unbalanced(truck, listed, hole_mm, after_stop) }
}

// What each reason tells the planner.
pub spec fn is_true_of(reason: Impossible, truck: Truck, listed: [Pallet]) -> Bool {
  floor = truck.floor
  match reason {
    :too_big(id) => any pallet in listed {
      pallet.id == id and every placed: Placed {
        if placed.pallet == pallet { not stowage.stands_well(floor, placed) }
      }
    }
    :too_much_floor =>
      listed.sum(pallet => pallet.length_mm * pallet.width_mm) > floor.length_mm * floor.width_mm
    :too_heavy(total_kg, max_kg) => {
      total_kg == truck.empty_kg() + listed.sum(pallet => Int(pallet.weight_kg))
        and total_kg > max_kg
        and max_kg == truck.max_total_kg
    }
    :unbalanced(after_stop) => every hole_mm in truck.slider.holes_mm {
      is_unbalanced(truck, listed, hole_mm, after_stop)
    }
    :no_common_hole => every hole_mm in truck.slider.holes_mm {
      fails_some_leg(truck, listed, hole_mm)
    }
  }
}

pub fn can_stand(floor: Floor, pallet: Pallet, is_turned: Bool) -> Bool {
  (pallet.can_turn or not is_turned)
    and depth(pallet, is_turned) <= floor.length_mm
    and breadth(pallet, is_turned) <= floor.width_mm
}

// Returns the holes that are worth searching, or fails if no plan can exist.
pub fn usable_holes(truck: Truck, listed: [Pallet]) -> List<Hole> {
  claim if fails Impossible(reason) { is_true_of(reason, truck, listed) }
  claim if succeeds {
    every hole_mm in truck.slider.holes_mm {
      fails_some_leg(truck, listed, hole_mm) or any hole in result { hole.mm == hole_mm }
    }
  }

  check_room_and_total(truck, listed)

  var holes = truck.slider.holes_mm.map(mm => Hole { mm, windows: [] })
  var is_ruled_out = List.filled(holes.size, false)
  for after_stop in pallets.leg_starts(listed) {
    invariant holes.size == truck.slider.holes_mm.size and is_ruled_out.size == holes.size
    invariant every i in 0..holes.size {
      if is_ruled_out[i] { fails_some_leg(truck, listed, truck.slider.holes_mm[i]) }
    }

    aboard = listed.filter(pallet => pallet.stop > after_stop)
    kg = aboard.sum(pallet => Int(pallet.weight_kg))
    reach = reachable(truck.floor, aboard)

    var suits_any = false
    for at in 0..holes.size {
      invariant suits_any or every i in 0..at {
        is_unbalanced(truck, listed, truck.slider.holes_mm[i], after_stop)
      }

      legal = window(truck, holes[at].mm, kg)
      suits = max(legal.least, reach.least) <= min(legal.most, reach.most)
      prove suits or is_unbalanced(truck, listed, truck.slider.holes_mm[at], after_stop) by {
        if not suits { out_of_reach(truck, listed, holes[at].mm, after_stop, legal) }
      }

      if suits { suits_any = true } else { is_ruled_out[at] = true }
      if kg > 0 { holes[at].windows.push(legal) }
    }

    if not suits_any { fail Impossible.unbalanced(after_stop) }
  }

  var usable = List<Hole>()
  for at, hole in take holes {
    if not is_ruled_out[at] { usable.push(hole) }
  }

  if usable.is_empty() { fail Impossible.no_common_hole }
  usable
}

fn check_room_and_total(truck: Truck, listed: [Pallet]) {
  claim if fails Impossible(reason) { is_true_of(reason, truck, listed) }
  claim if succeeds { listed.sum(pallet => Int(pallet.weight_kg)) <= heaviest_kg }

  floor = truck.floor
  for pallet in listed {
    if not can_stand(floor, pallet, false) and not can_stand(floor, pallet, true) {
      fail Impossible.too_big(pallet.id)
    }
  }

  total_kg = truck.empty_kg() + listed.sum(pallet => Int(pallet.weight_kg))
  if total_kg > truck.max_total_kg { fail Impossible.too_heavy(total_kg, truck.max_total_kg) }

  area = listed.sum(pallet => pallet.length_mm * pallet.width_mm)
  if area > floor.length_mm * floor.width_mm { fail Impossible.too_much_floor }
}

// Returns the moments with every pallet against the front wall, and with every one at the door.
fn reachable(floor: Floor, aboard: [Pallet]) -> Window {
  claim result.least == aboard.sum(pallet => least_moment(pallet))
  claim result.most == aboard.sum(pallet => most_moment(floor, pallet))

  var reach = Window { least: 0, most: 0 }
  for pallet in aboard {
    shortest = if pallet.can_turn {
      min(pallet.length_mm, pallet.width_mm)
    } else {
      pallet.length_mm
    }

    reach.least += pallet.weight_kg * shortest
    reach.most += pallet.weight_kg * (2 * floor.length_mm - shortest)
  }

  reach
}

// As freight moves back, the trailer's axles only gain weight and the tractor's only lose it, so
// each end can be found by halving. If no moment is legal, `least` is above `most`.
fn window(truck: Truck, hole_mm: Mm, kg: Int) -> Window {
  proved require hole_mm > truck.kingpin_mm, 0 <= kg <= heaviest_kg
  claim every moment in 0..=2 * longest_mm * kg {
    if axles.can_carry(truck, hole_mm, kg, moment) { result.least <= moment <= result.most }
  }

  // This is past both ends of any floor, so that a window also shows how much there is to spare.
  far = 4 * longest_mm * kg
  least =
    first_where(-far, far + 1, moment => not is_nose_heavy(truck, hole_mm, Freight { kg, moment }))
  past = first_where(-far, far + 1, moment => is_tail_heavy(truck, hole_mm, Freight { kg, moment }))
  prove -far <= least <= far + 1 and -far <= past <= far + 1

  // An axle is past a limit just ahead of the window, and further forward it's no better.
  prove least == -far or axles.needs_freight_back(truck, hole_mm, kg, least - 1)

  // The same goes for just behind it.
  prove past > far or axles.needs_freight_forward(truck, hole_mm, kg, past)
  prove every moment in -far..=far {
    if axles.can_carry(truck, hole_mm, kg, moment) { least <= moment < past }
  } by {
    axles.what_can_be_carried(truck, hole_mm, kg, moment)
    if moment < least {
      axles.weight_follows_freight(truck, hole_mm, kg, moment, least - 1)
    }

    if moment >= past {
      axles.weight_follows_freight(truck, hole_mm, kg, past, moment)
    }
  }

  Window { least, most: past - 1 }
}

fn is_nose_heavy(truck: Truck, hole_mm: Mm, freight: Freight) -> Bool {
  require hole_mm > truck.kingpin_mm
  require 0 <= freight.kg <= heaviest_kg, -farthest <= freight.moment <= farthest
  claim never panics
  claim result == axles.needs_freight_back(truck, hole_mm, freight.kg, freight.moment)

  weights = axles.weigh(truck, hole_mm, freight)
  proof axles.limits_agree(truck, hole_mm, freight.kg, freight.moment, weights)
  weights.excess_kg(truck, :steer) > 0
    or weights.excess_kg(truck, :drive) > 0
    or weights.excess_kg(truck, :trailer) < 0
}

fn is_tail_heavy(truck: Truck, hole_mm: Mm, freight: Freight) -> Bool {
  require hole_mm > truck.kingpin_mm
  require 0 <= freight.kg <= heaviest_kg, -farthest <= freight.moment <= farthest
  claim never panics
  claim result == axles.needs_freight_forward(truck, hole_mm, freight.kg, freight.moment)

  weights = axles.weigh(truck, hole_mm, freight)
  proof axles.limits_agree(truck, hole_mm, freight.kg, freight.moment, weights)
  weights.excess_kg(truck, :steer) < 0
    or weights.excess_kg(truck, :drive) < 0
    or weights.excess_kg(truck, :trailer) > 0
}

// Returns the first of from..to that passes a test which all later ones pass too, or else `to`.
fn first_where(from: Int, to: Int, passes: fn(Int) -> Bool) -> Int {
  claim result == from or not passes(result - 1)
  claim result >= to or passes(result)

  var low = from, high = to
  while low < high {
    middle = low + (high - low) / 2
    if passes(middle) { high = middle } else { low = middle + 1 }
  }

  low
}
