// Says how near a search that gave up came to a plan.
import ./annealing { Attempt }
import ./axles { Group }
import ./pallets { Pallet }
import ./plan
import ./puzzle { Puzzle }
import ./rows
import ./stowage { Placed }
import ./truck { Mm, Truck }

// The search gave up, though a plan may exist. This is the worst fault of its best try.
pub type NotFound = too_long(overhang_mm: Int) | axle(after_stop: Int, group: Group, excess_kg: Int)

// Returns the worst fault of an attempt that isn't legal.
pub fn worst_fault(given: Puzzle, best: Attempt) -> NotFound {
  if best.score.overhang_mm > 0 { return :too_long(best.score.overhang_mm) }

  load = rows.place(given.truck.floor, given.pallets, best.slots)
  worst_axle(given.truck, given.pallets, best.score.hole_mm, load)
}

spec fn excess_on(truck: Truck, hole_mm: Mm, load: [Placed], after_stop: Int, group: Group) -> Int {
  axles.weigh(truck, hole_mm, plan.freight_aboard(load, after_stop)).excess_kg(truck, group)
}

fn worst_axle(truck: Truck, listed: [Pallet], hole_mm: Mm, load: [Placed]) -> NotFound {
  require hole_mm > truck.kingpin_mm

  // What's named is so, and no group on any leg is further outside its limits.
  claim result is :axle(after_stop, group, excess_kg)
    and excess_kg == excess_on(truck, hole_mm, load, after_stop, group)
    and every other_stop in pallets.leg_starts(listed) {
      every other: Group {
        excess_on(truck, hole_mm, load, other_stop, other).abs() <= excess_kg.abs()
      }
    }

  var worst_stop = 0, worst_group = Group.steer, worst_kg = 0
  legs = pallets.leg_starts(listed)
  for done, after_stop in legs {
    invariant worst_kg == 0 or worst_kg == excess_on(truck, hole_mm, load, worst_stop, worst_group)
    invariant every at in 0..done {
      every other: Group {
        excess_on(truck, hole_mm, load, legs[at], other).abs() <= worst_kg.abs()
      }
    }

    weights = axles.weigh(truck, hole_mm, plan.freight_aboard(load, after_stop))
    for group in Group.all {
      kg = weights.excess_kg(truck, group)
      if kg.abs() > worst_kg.abs() {
        (worst_stop, worst_group, worst_kg) = (after_stop, group, kg)
      }
    }
  }

  if worst_kg == 0 {
    panic("a sequence that misses a window has every axle within its limits")
  }

  :axle(worst_stop, worst_group, worst_kg)
}
