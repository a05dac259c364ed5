// A load plan that has passed every rule. The search only proposes, and this module decides.
import ./axles { Freight, Weights }
import ./pallets { Pallet }
import ./stowage { Placed }
import ./truck { Floor, Mm, Truck }

pub data Leg {
  after_stop: Int,  // This is 0 at departure.
  total_kg: Int,
  exact: Weights,
  shown: Weights,
}

pub type Plan {
  pub readonly truck: Truck,
  pub readonly hole_mm: Mm,
  pub readonly load: List<Placed>,  // From front to rear, as they can be loaded.
  pub readonly legs: List<Leg>,
}
  claim @truck.slider.holes_mm.has(@hole_mm)
  claim stowage.is_well_stowed(@truck.floor, @load)
  claim every leg in @legs { is_true_and_legal(@truck, @hole_mm, @load, leg) }

  // No leg is left out.
  claim any leg in @legs { leg.after_stop == 0 }
  claim every placed in @load {
    any leg in @legs { leg.after_stop == placed.pallet.stop }
  }

  // Nor is one made up or repeated, and they're in the order that they're driven.
  claim every leg in @legs {
    leg.after_stop == 0 or any placed in @load { placed.pallet.stop == leg.after_stop }
  }
  claim every j in 0..@legs.size {
    every i in 0..j { @legs[i].after_stop < @legs[j].after_stop }
  }

pub spec fn kg_aboard(load: [Placed], after_stop: Int) -> Int {
  load.sum(p => if p.pallet.stop > after_stop { p.pallet.weight_kg } else { 0 })
}

pub spec fn moment_aboard(load: [Placed], after_stop: Int) -> Int {
  load.sum(p => if p.pallet.stop > after_stop { moment_of(p) } else { 0 })
}

pub spec fn moment_of(p: Placed) -> Int { p.pallet.weight_kg * (2 * p.front + stowage.along(p)) }

// Whether the load has just the listed pallets, and keeps the rules of the floor.
pub spec fn is_stowage_of(floor: Floor, listed: [Pallet], load: [Placed]) -> Bool {
  is_permutation(load.map(placed => placed.pallet), listed) and stowage.is_well_stowed(floor, load)
}

pub spec fn starts_leg(listed: [Pallet], after_stop: Int) -> Bool {
  after_stop == 0 or any pallet in listed { pallet.stop == after_stop }
}

pub spec fn suits_axles(truck: Truck, hole_mm: Int, load: [Placed], after_stop: Int) -> Bool {
  axles.can_carry(truck, hole_mm, kg_aboard(load, after_stop), moment_aboard(load, after_stop))
}

// Whether a hole and a load would be an answer, however they were found.
pub spec fn keeps_every_rule(truck: Truck, listed: [Pallet], hole_mm: Int, load: [Placed]) -> Bool {
  truck.slider.holes_mm.any(hole => hole == hole_mm)
    and is_stowage_of(truck.floor, listed, load)
    and truck.empty_kg() + kg_aboard(load, 0) <= truck.max_total_kg
    and every after_stop: Int {
      if starts_leg(listed, after_stop) { suits_axles(truck, hole_mm, load, after_stop) }
    }
}

pub spec fn has_no_plan(truck: Truck, listed: [Pallet]) -> Bool {
  every hole_mm: Int {
    every load: List<Placed> { not keeps_every_rule(truck, listed, hole_mm, load) }
  }
}

spec fn is_true_and_legal(truck: Truck, hole_mm: Int, load: [Placed], leg: Leg) -> Bool {
  kg = kg_aboard(load, leg.after_stop)
  axles.is_balanced(truck, hole_mm, kg, moment_aboard(load, leg.after_stop), leg.exact)
    and axles.is_within_limits(truck, leg.exact)
    and axles.is_rounding_of(leg.shown, leg.exact)
    and axles.is_within_limits(truck, leg.shown)
    and leg.shown.steer + leg.shown.drive + leg.shown.trailer == leg.total_kg
    and leg.total_kg == truck.steer.empty_kg + truck.drive.empty_kg + truck.trailer.empty_kg + kg
    and leg.total_kg <= truck.max_total_kg
}

// Returns what's still on the trailer after a stop.
pub fn freight_aboard(load: [Placed], after_stop: Int) -> Freight {
  claim result.kg == kg_aboard(load, after_stop)
  claim result.moment == moment_aboard(load, after_stop)

  var freight = Freight {}
  for placed in load {
    if placed.pallet.stop <= after_stop { continue }
    freight.kg += placed.pallet.weight_kg
    freight.moment += placed.pallet.weight_kg * (placed.front + placed.rear())
  }

  freight
}

fn legal_leg(truck: Truck, hole_mm: Mm, load: [Placed], after_stop: Int) -> Leg? {
  require hole_mm > truck.kingpin_mm
  claim if result is some(leg) {
    leg.after_stop == after_stop and is_true_and_legal(truck, hole_mm, load, leg)
  }

  freight = freight_aboard(load, after_stop)
  total_kg = truck.empty_kg() + freight.kg
  if total_kg > truck.max_total_kg { return none }

  exact = axles.weigh(truck, hole_mm, freight)
  if exact.first_outside(truck) is not none { return none }
  Leg { after_stop, total_kg, exact, shown: exact.rounded() }
}

// Returns none if the proposal breaks a rule. It has to place the pallets in the list's order.
pub fn Plan.of(truck: Truck, listed: [Pallet], hole_mm: Mm, proposal: [Placed]) -> Plan? {
  claim if result is some(plan) {
    plan.truck == truck and is_permutation(plan.load.map(placed => placed.pallet), listed)
  }

  if proposal.map(placed => placed.pallet) != listed { return none }
  if not truck.slider.holes_mm.has(hole_mm) { return none }

  load = proposal.sorted_by(placed => (placed.front, placed.left))
  if not stowage.follows_rules(truck.floor, load) { return none }

  var legs: List<Leg> = [try legal_leg(truck, hole_mm, load, 0)]
  stops = pallets.stops(listed)
  for done, stop in stops {
    invariant legs.size == done + 1 and legs[0].after_stop == 0
    invariant every at in 0..done { legs[at + 1].after_stop == stops[at] }

    legs.push(try legal_leg(truck, hole_mm, load, stop))
  }

  Plan { truck, hole_mm, load, legs }
}
