import ./axles { Group }
import ./plan { Plan }
import ./planted
import ./samples { legal_plan, pallet, round_truck, scattered }
import ./stowage { Placed }
import ./truck { Axle, Tractor }

// 20,000 kg may put 10,000 on the drive axles, and so 11,111 on the kingpin, and 10,600 on the
// trailer's axles. That's a center from 5,444.4 to 6,300 mm.
test "a window that was worked by hand" {
  holes = usable_holes(round_truck(), [pallet(weight_kg: 20_000)])
  expect holes[0].windows == [Window { least: 217_777_778, most: 2 * 20_000 * 6_300 }]
}

type Load = Int where 0 <= it <= 25_000

test "a window has exactly the legal moments" (kg: Load, is_over_drive_axles: Bool) {
  var truck = round_truck()
  if is_over_drive_axles {
    truck.tractor = Tractor { wheelbase_mm: 5_000, fifth_wheel_mm: 0 }
  }

  hole_mm = each(11_000, 12_000)
  legal = window(truck, hole_mm, kg)
  for moment in [0, 14_000 * kg, legal.least - 1, legal.least, legal.most, legal.most + 1] {
    if not 0 <= moment <= 28_000 * kg { continue }
    is_legal = axles.weigh(truck, hole_mm, Freight { kg, moment }).first_outside(truck) is none
    expect is_legal == (legal.least <= moment <= legal.most)
  }
}

test "a pallet that only fits if it's turned has to be allowed to turn" {
  wide = Pallet { ..pallet(), width_mm: 2_501 }
  expect usable_holes(round_truck(), [wide]).size == 2
  expect usable_holes(round_truck(), [Pallet { ..wide, can_turn: false }]) fails :too_big("P")
  expect usable_holes(round_truck(), [Pallet { ..wide, length_mm: 2_501 }]) fails :too_big("P")
}

test "too much weight or area is impossible" {
  expect usable_holes(round_truck(), [pallet(weight_kg: 21_601)]) fails :too_heavy(36_001, 36_000)
  expect usable_holes(round_truck(), List.filled(30, pallet(weight_kg: 1))) fails :too_much_floor
}

test "a load under the total limit may still be too much for the axles" {
  truck = Truck { ..round_truck(), max_total_kg: 40_000 }
  expect usable_holes(truck, [pallet(weight_kg: 23_000)]) fails :unbalanced(0)
}

test "a hole has to suit every leg, including the empty one" {
  var truck = Truck {
    ..round_truck(),
    trailer: Axle { empty_kg: 4_400, min_kg: 4_200, max_kg: 15_000 },
  }

  expect usable_holes(truck, [pallet()]).map(hole => hole.mm) == [11_000]

  // Only the first hole suits the empty truck, and only the second suits a floor full of lead.
  truck.floor.length_mm = 12_400
  slab = Pallet { ..pallet(weight_kg: 20_500), length_mm: 12_400, can_turn: false }
  expect usable_holes(truck, [slab]) fails :no_common_hole

  truck.trailer.min_kg = 4_401
  expect usable_holes(truck, [pallet(stop: 4)]) fails :unbalanced(4)
}

test "a load that has a plan is never called impossible, even with nothing to spare" (seed: u32) {
  load = planted.plant(each(:rows, :lanes), seed, spare_kg: 0)
  expect usable_holes(load.truck, load.listed).size > 0
}

// Returns the plan's truck with every limit, both upper and lower, as tight as the plan allows.
fn tightened(plan: Plan) -> Truck {
  [steer, drive, trailer] = Group.all.map(group => {
    lows = plan.legs.map(leg => leg.exact.on(group).floor_div(leg.exact.per_kg))
    highs = plan.legs.map(leg => leg.exact.on(group).ceil_div(leg.exact.per_kg))
    Axle {
      ..group.axle(plan.truck),
      min_kg: lows.sorted()[0],
      max_kg: highs.sorted().reversed()[0],
    }
  }) else panic("there are three groups")

  Truck { ..plan.truck, steer, drive, trailer, max_total_kg: plan.legs[0].total_kg }
}

fn expect_hole_is_kept(plan: Plan) {
  holes = usable_holes(tightened(plan), plan.load.map(placed => placed.pallet))
  expect holes.any(hole => hole.mm == plan.hole_mm)
}

test "a hole that has a plan is never ruled out, however tight the limits are" (seed: u32) {
  expect_hole_is_kept(scattered(seed))
}

test "a pallet may have to stand at the front wall or the door, whichever way it's turned" {
  (length_mm, width_mm) = each((2_400, 600), (600, 2_400))
  (can_turn, is_turned) = each((true, true), (true, false), (false, false))
  crate = Pallet { ..pallet(weight_kg: 5_000), length_mm, width_mm, can_turn }
  front = each(0, 14_000 - depth(crate, is_turned))
  load = [Placed { pallet: crate, front, left: 0, is_turned }]
  expect_hole_is_kept(legal_plan(load))
}

test "a load may fill the whole floor" {
  slab = Pallet { ..pallet(), length_mm: 14_000, width_mm: 2_500 }
  speck = Pallet { ..pallet(), length_mm: 1, width_mm: 1 }
  expect usable_holes(round_truck(), [slab]).size == 2
  expect usable_holes(round_truck(), [slab, speck]) fails :too_much_floor
}
