// What follows from the laws of balance.
part of axles

// Returns the units of `solution` that make a kilogram.
spec fn solution_per_kg(truck: Truck, hole_mm: Int) -> Int {
  2 * (hole_mm - truck.kingpin_mm) * truck.tractor.wheelbase_mm
}

spec fn solution(truck: Truck, hole_mm: Int, kg: Int, moment: Int, group: Group) -> Int {
  per_kg = solution_per_kg(truck, hole_mm)
  wheelbase = truck.tractor.wheelbase_mm
  fifth_wheel = truck.tractor.fifth_wheel_mm
  on_trailer = 2 * truck.trailer.empty_kg * (truck.slider.weighed_at_mm - truck.kingpin_mm)
    + 2 * truck.slider.weight_kg * (hole_mm - truck.slider.weighed_at_mm)
    + moment
    - 2 * kg * truck.kingpin_mm
  on_kingpin = 2 * (truck.trailer.empty_kg + kg) * (hole_mm - truck.kingpin_mm) - on_trailer
  match group {
    :steer => truck.steer.empty_kg * per_kg + on_kingpin * fifth_wheel
    :drive => truck.drive.empty_kg * per_kg + on_kingpin * (wheelbase - fifth_wheel)
    :trailer => on_trailer * wheelbase
  }
}

proof fn balance_has_one_solution(
  truck: Truck,
  hole_mm: Int,
  kg: Int,
  moment: Int,
  weights: Weights,
) {
  require is_balanced(truck, hole_mm, kg, moment, weights)

  spec scale = solution_per_kg(truck, hole_mm)
  claim weights.trailer * scale == solution(truck, hole_mm, kg, moment, :trailer) * weights.per_kg
  claim weights.steer * scale == solution(truck, hole_mm, kg, moment, :steer) * weights.per_kg
  claim weights.drive * scale == solution(truck, hole_mm, kg, moment, :drive) * weights.per_kg
}

// Two fractions that are equal are on the same side of each limit.
proof fn same_side(a: Int, a_unit: Int, b: Int, b_unit: Int, axle: Axle) {
  require a_unit > 0, b_unit > 0, a * b_unit == b * a_unit

  claim (a > axle.max_kg * a_unit) == (b > axle.max_kg * b_unit)
  claim (a < axle.min_kg * a_unit) == (b < axle.min_kg * b_unit)
}

// Whether an axle is past a limit in a way that only moving the freight back could mend.
pub spec fn needs_freight_back(truck: Truck, hole_mm: Int, kg: Int, moment: Int) -> Bool {
  per_kg = solution_per_kg(truck, hole_mm)
  solution(truck, hole_mm, kg, moment, :steer) > truck.steer.max_kg * per_kg
    or solution(truck, hole_mm, kg, moment, :drive) > truck.drive.max_kg * per_kg
    or solution(truck, hole_mm, kg, moment, :trailer) < truck.trailer.min_kg * per_kg
}

pub spec fn needs_freight_forward(truck: Truck, hole_mm: Int, kg: Int, moment: Int) -> Bool {
  per_kg = solution_per_kg(truck, hole_mm)
  solution(truck, hole_mm, kg, moment, :steer) < truck.steer.min_kg * per_kg
    or solution(truck, hole_mm, kg, moment, :drive) < truck.drive.min_kg * per_kg
    or solution(truck, hole_mm, kg, moment, :trailer) > truck.trailer.max_kg * per_kg
}

// As freight moves back, the trailer's axles only gain weight and the tractor's only lose it.
pub proof fn weight_follows_freight(truck: Truck, hole_mm: Int, kg: Int, fore: Int, aft: Int) {
  require fore <= aft

  claim if needs_freight_back(truck, hole_mm, kg, aft) {
    needs_freight_back(truck, hole_mm, kg, fore)
  }

  claim if needs_freight_forward(truck, hole_mm, kg, fore) {
    needs_freight_forward(truck, hole_mm, kg, aft)
  }
}

// Weights that obey the laws pass the same limits as the solution does, whatever their unit.
pub proof fn limits_agree(truck: Truck, hole_mm: Int, kg: Int, moment: Int, weights: Weights) {
  require hole_mm > truck.kingpin_mm, is_balanced(truck, hole_mm, kg, moment, weights)

  spec unit = weights.per_kg
  claim needs_freight_back(truck, hole_mm, kg, moment)
    == (weights.steer > truck.steer.max_kg * unit
      or weights.drive > truck.drive.max_kg * unit
      or weights.trailer < truck.trailer.min_kg * unit)
  claim needs_freight_forward(truck, hole_mm, kg, moment)
    == (weights.steer < truck.steer.min_kg * unit
      or weights.drive < truck.drive.min_kg * unit
      or weights.trailer > truck.trailer.max_kg * unit)

  balance_has_one_solution(truck, hole_mm, kg, moment, weights)
  scale = solution_per_kg(truck, hole_mm)
  same_side(weights.steer, unit, solution(truck, hole_mm, kg, moment, :steer), scale, truck.steer)
  same_side(weights.drive, unit, solution(truck, hole_mm, kg, moment, :drive), scale, truck.drive)
  same_side(
    weights.trailer,
    unit,
    solution(truck, hole_mm, kg, moment, :trailer),
    scale,
    truck.trailer,
  )
}

pub proof fn what_can_be_carried(truck: Truck, hole_mm: Int, kg: Int, moment: Int) {
  require hole_mm > truck.kingpin_mm, can_carry(truck, hole_mm, kg, moment)

  claim not needs_freight_back(truck, hole_mm, kg, moment)
  claim not needs_freight_forward(truck, hole_mm, kg, moment)

  prove every weights: Weights {
    if is_balanced(truck, hole_mm, kg, moment, weights) and is_within_limits(truck, weights) {
      not needs_freight_back(truck, hole_mm, kg, moment)
        and not needs_freight_forward(truck, hole_mm, kg, moment)
    }
  } by {
    limits_agree(truck, hole_mm, kg, moment, weights)
  }
}
