import ./samples { at, legal_plan, pallet, plan_of, round_truck }
import ./truck { Axle }

test "a plan has a leg for departure and for each stop, and its load runs from the front" {
  plan = legal_plan([at(10_400, 0, stop: 3), at(400, 0, stop: 7)])
  expect plan.load.map(placed => placed.front) == [400, 10_400]
  expect plan.legs.map(leg => (leg.after_stop, leg.shown.drive, leg.shown.trailer, leg.total_kg))
    == [(0, 5_900, 5_400, 16_400), (3, 5_900, 4_400, 15_400), (7, 5_000, 4_400, 14_400)]
}

// The pallet behind the trailer's axles takes 1,080 kg off the drive axles, until it's delivered.
test "an axle that's overloaded only after a delivery spoils a plan" {
  nose = at(400, 0, stop: 2, weight_kg: 11_500)
  expect plan_of([nose, at(12_400, 0, stop: 2, weight_kg: 6_000)]) is not none
  expect plan_of([nose, at(12_400, 0, stop: 1, weight_kg: 6_000)]) is none
}

test "the empty leg counts too" {
  truck = Truck { ..round_truck(), trailer: Axle { empty_kg: 4_400, min_kg: 4_200, max_kg: 9_000 } }
  expect plan_of([at(10_400, 0)], truck, 11_000) is not none
  expect plan_of([at(10_400, 0)], truck, 12_000) is none
}

test "the total may reach its limit, but not pass it" {
  expect plan_of([at(5_000, 0)], Truck { ..round_truck(), max_total_kg: 15_400 }) is not none
  expect plan_of([at(5_000, 0)], Truck { ..round_truck(), max_total_kg: 15_399 }) is none
}

test "a hole that isn't there, an overlap and a missing pallet each spoil a plan" {
  expect plan_of([at(0, 0)], hole_mm: 11_500) is none
  expect plan_of([at(0, 0), at(1, 1)]) is none
  expect Plan.of(round_truck(), [pallet(), pallet()], 11_000, [at(0, 0)]) is none
}
