// What freight puts on each axle.
//
// The trailer is a beam that rests on its kingpin and its axles, and the tractor is a beam that
// carries the kingpin between its steer and drive axles. One weighing of the empty truck stands in
// for the weight and the center of every part but the slider.
import ./truck { Axle, Mm, Truck }

part proofs/axles

// The middle of a pallet may fall on half a millimeter. So `moment` adds up each pallet's weight
// times twice its middle's distance from the front wall.
pub data Freight { kg: Int = 0, moment: Int = 0 }

pub table Group | label: Str {
  steer         | "steer axle"
  drive         | "drive axles"
  trailer       | "trailer axles"
}

pub fn Group.axle(self, truck: Truck) -> Axle {
  match self {
    :steer => truck.steer
    :drive => truck.drive
    :trailer => truck.trailer
  }
}

// The weight on each group, in units of which `per_kg` make a kilogram.
pub data Weights { steer: Int, drive: Int, trailer: Int, per_kg: Int = 1 } where per_kg > 0

pub fn Weights.on(self, group: Group) -> Int {
  match group {
    :steer => @steer
    :drive => @drive
    :trailer => @trailer
  }
}

// The three laws of balance, which have just one solution.
pub spec fn is_balanced(
  truck: Truck,
  hole_mm: Int,
  kg: Int,
  moment: Int,
  weights: Weights,
) -> Bool {
  unit = weights.per_kg
  kingpin_at = truck.kingpin_mm
  drive_at = kingpin_at + truck.tractor.fifth_wheel_mm
  steer_at = drive_at - truck.tractor.wheelbase_mm
  empty_kg = truck.steer.empty_kg + truck.drive.empty_kg + truck.trailer.empty_kg
  empty_moment = truck.steer.empty_kg * steer_at
    + truck.drive.empty_kg * drive_at
    + truck.trailer.empty_kg * truck.slider.weighed_at_mm
    + truck.slider.weight_kg * (hole_mm - truck.slider.weighed_at_mm)

  // The road holds up the whole weight, the whole vehicle doesn't tip, and nor does the tractor
  // about its coupling.
  weights.steer + weights.drive + weights.trailer == (empty_kg + kg) * unit
    and 2 * (weights.steer * steer_at + weights.drive * drive_at + weights.trailer * hole_mm)
      == (2 * empty_moment + moment) * unit
    and (weights.steer - truck.steer.empty_kg * unit) * (kingpin_at - steer_at)
      == (weights.drive - truck.drive.empty_kg * unit) * (drive_at - kingpin_at)
}

// Returns the exact weights, with the slider at `hole_mm`.
pub fn weigh(truck: Truck, hole_mm: Mm, freight: Freight) -> Weights {
  require hole_mm > truck.kingpin_mm
  claim is_balanced(truck, hole_mm, freight.kg, freight.moment, result)

  kingpin = truck.kingpin_mm
  slider = truck.slider
  wheelbase = truck.tractor.wheelbase_mm
  fifth_wheel = truck.tractor.fifth_wheel_mm

  // These two are in kilograms times `span`. The second is what's added to the empty truck's.
  span = 2 * (hole_mm - kingpin)
  on_trailer = 2 * truck.trailer.empty_kg * (slider.weighed_at_mm - kingpin)
    + 2 * slider.weight_kg * (hole_mm - slider.weighed_at_mm)
    + freight.moment
    - 2 * freight.kg * kingpin
  on_kingpin = (truck.trailer.empty_kg + freight.kg) * span - on_trailer

  per_kg = span * wheelbase
  Weights {
    steer: truck.steer.empty_kg * per_kg + on_kingpin * fifth_wheel,
    drive: truck.drive.empty_kg * per_kg + on_kingpin * (wheelbase - fifth_wheel),
    trailer: on_trailer * wheelbase,
    per_kg,
  }
}

pub spec fn is_within_limits(truck: Truck, weights: Weights) -> Bool {
  unit = weights.per_kg
  truck.steer.min_kg * unit <= weights.steer <= truck.steer.max_kg * unit
    and truck.drive.min_kg * unit <= weights.drive <= truck.drive.max_kg * unit
    and truck.trailer.min_kg * unit <= weights.trailer <= truck.trailer.max_kg * unit
}

// Whether freight of this weight and moment leaves every group within its limits.
pub spec fn can_carry(truck: Truck, hole_mm: Int, kg: Int, moment: Int) -> Bool {
  any weights: Weights {
    is_balanced(truck, hole_mm, kg, moment, weights) and is_within_limits(truck, weights)
  }
}

// Returns how far a group is above its maximum, or as a negative number, below its minimum. Any
// part of a kilogram counts as a whole one.
pub fn Weights.excess_kg(self, truck: Truck, group: Group) -> Int {
  claim (result > 0) == (@on(group) > group.axle(truck).max_kg * @per_kg)
  claim (result < 0) == (@on(group) < group.axle(truck).min_kg * @per_kg)
  claim if result > 0 {
    (result - 1) * @per_kg < @on(group) - group.axle(truck).max_kg * @per_kg <= result * @per_kg
  }

  claim if result < 0 {
    result * @per_kg <= @on(group) - group.axle(truck).min_kg * @per_kg < (result + 1) * @per_kg
  }

  axle = group.axle(truck)
  above = @on(group) - axle.max_kg * @per_kg
  below = axle.min_kg * @per_kg - @on(group)
  if above > 0 { above.ceil_div(@per_kg) } else if below > 0 { -below.ceil_div(@per_kg) } else { 0 }
}

// Returns the first group that's outside its limits.
pub fn Weights.first_outside(self, truck: Truck) -> Group? {
  claim (result is none) == is_within_limits(truck, self)

  Group.all.first_where(group => @excess_kg(truck, group) != 0)
}

// Whether `kg` is less than a kilogram from a weight that's in units of 1/`per_kg`.
pub spec fn is_near(kg: Int, exact: Int, per_kg: Int) -> Bool {
  (kg - 1) * per_kg < exact < (kg + 1) * per_kg
}

pub spec fn is_rounding_of(shown: Weights, exact: Weights) -> Bool {
  shown.per_kg == 1
    and is_near(shown.steer, exact.steer, exact.per_kg)
    and is_near(shown.drive, exact.drive, exact.per_kg)
    and is_near(shown.trailer, exact.trailer, exact.per_kg)
}

// Returns whole kilograms. It rounds the running totals, since rounding each weight by itself could
// gain or lose a kilogram.
pub fn Weights.rounded(self) -> Weights {
  claim is_rounding_of(result, self)
  claim is_near(result.steer + result.drive + result.trailer, @steer + @drive + @trailer, @per_kg)

  steer = nearest(@steer, @per_kg)
  tractor = nearest(@steer + @drive, @per_kg)
  total = nearest(@steer + @drive + @trailer, @per_kg)
  Weights { steer, drive: tractor - steer, trailer: total - tractor }
}

fn nearest(amount: Int, unit: Int) -> Int {
  require unit > 0
  claim (2 * result - 1) * unit <= 2 * amount < (2 * result + 1) * unit

  (2 * amount + unit).floor_div(2 * unit)
}
