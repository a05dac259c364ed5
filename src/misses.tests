import random
import ./samples { scattered }
import ./search { scale_reading }
import ./truck { Axle }

// The limits are drawn below and above what a known load weighs, so several are missed at once.
test "the miss that's reported is true, and is the largest of any group on any leg" (seed: u32) {
  known = scattered(seed)
  var rng = random.new(seed), truck = known.truck
  [steer, drive, trailer] = Group.all.map(group => {
    limit = max(known.legs[0].shown.on(group) + rng.between(-400, 200), 0)
    Axle { ..group.axle(truck), min_kg: max(limit - rng.below(1_500), 0), max_kg: limit }
  }) else panic("there are three groups")

  truck = Truck { ..truck, steer, drive, trailer }

  var outside_kg = Map<(Int, Group), F64>()
  for leg in known.legs {
    for at, group in Group.all {
      kg = scale_reading(known, leg.after_stop)[at]
      axle = group.axle(truck)
      outside_kg[(leg.after_stop, group)] = kg - kg.clamp(F64(axle.min_kg), F64(axle.max_kg))
    }
  }

  if outside_kg.all((_, kg) => kg.abs() < 1.0) { return }
  listed = known.load.map(placed => placed.pallet)
  :axle(after_stop, group, excess_kg) = worst_axle(truck, listed, known.hole_mm, known.load) else {
    panic("an axle is named")
  }

  expect (outside_kg[(after_stop, group)] - F64(excess_kg)).abs() <= 1.0
  expect outside_kg.all((_, kg) => kg.abs() < F64(excess_kg.abs() + 1))
}
