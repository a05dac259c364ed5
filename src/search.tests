import ./axles { Group }
import ./page
import ./planted
import ./report
import ./samples { pallet, round_truck }
import ./truck { Floor }

fn on_floor(length_mm: Int, width_mm: Int) -> Truck {
  Truck { ..round_truck(), floor: Floor { length_mm, width_mm } }
}

fn turned_count(plan: Plan) -> Int { plan.load.count(placed => placed.is_turned) }

// Weighs one leg by a second working of the statics, in floating point.
pub fn scale_reading(plan: Plan, after_stop: Int) -> [F64; 3] {
  aboard = plan.load.filter(placed => placed.pallet.stop > after_stop)
  freight = aboard.map(p => (Int(p.pallet.weight_kg), F64(p.front + p.rear()) / 2.0))
  planted.scale_reading(plan.truck, plan.hole_mm, freight)
}

fn expect_true_weights(plan: Plan) {
  for leg in plan.legs {
    reading = scale_reading(plan, leg.after_stop)
    for at, group in Group.all { expect (reading[at] - F64(leg.shown.on(group))).abs() < 1.0 }
  }
}

test "a plan is found where one was planted, with 5 kg and no floor to spare" {
  set_time_limit(120s)
  load = planted.plant(each(:rows, :lanes), each(0..16), spare_kg: 5)
  plan = find_plan(load.truck, load.listed)
  expect_true_weights(plan)
  page.expect_true(report.of_plan(plan), load.truck, load.listed)
}

test "a light load starts at the front wall, and isn't turned for nothing" {
  plan = find_plan(on_floor(14_000, 2_050), List.filled(4, pallet(weight_kg: 300)))
  expect plan.load.map(placed => placed.front) == [0, 0, 1_200, 1_200]
  expect turned_count(plan) == 0
}

test "pallets are turned to fit, unless they mustn't be" {
  light = pallet(weight_kg: 300)
  expect turned_count(find_plan(round_truck(), List.filled(28, light))) == 28
  expect find_plan(
    round_truck(),
    List.filled(24, Pallet { ..light, can_turn: false }),
  ) fails :not_found(:too_long(400))
}

test "where two turned pallets won't fit abreast, one lane is turned" {
  plan = find_plan(on_floor(12_000, 2_300), List.filled(22, pallet(weight_kg: 300)))
  expect turned_count(plan) == 12
}

test "the slider is moved when only another hole will do" {
  slab = Pallet { ..pallet(weight_kg: 20_500), length_mm: 12_400, can_turn: false }
  expect find_plan(on_floor(12_400, 2_500), [slab]).hole_mm == 12_000
}

// At departure, the load behind the trailer's axles would make it legal to start at the front wall.
test "the last stop's freight is set back if it would overload an axle once it's alone" {
  last = Pallet { ..pallet(stop: 2, weight_kg: 12_000), width_mm: 2_500, can_turn: false }
  first = Pallet { ..last, stop: 1, weight_kg: 6_000 }
  plan = find_plan(round_truck(), [first, last])
  expect plan.load[0].pallet.stop == 2 and plan.load[0].front > 1_000
  expect_true_weights(plan)
}

// The heavy crate has to stand back from the nose, but the long one behind it leaves no room.
test "a search that gives up says which axle was over, and when" {
  heavy = Pallet { ..pallet(stop: 2, weight_kg: 12_000), width_mm: 2_500, can_turn: false }
  long = Pallet { ..heavy, stop: 1, weight_kg: 1, length_mm: 12_800 }
  expect find_plan(round_truck(), [heavy, long]) fails :not_found(:axle(0, :steer | :drive, _))
}

test "where it's free to choose, rows go to both walls and a gap is a round number" {
  listed = List.filled_by(8, at => pallet(weight_kg: 2_000 + 10 * at))
  plan = find_plan(round_truck(), listed)
  expect plan.load.all(placed => placed.left == 0 or placed.right() == 2_500)
  expect plan.load[7].rear() > 4_800  // So there's a gap somewhere.
  expect plan.load.all(placed => placed.front % 50 == 0)
}

// Three lanes of 600, 1,000 and 850 mm fill the width, so the middle one is off center.
test "long bundles are loaded in three lanes, one for each stop" {
  bundles = [(3, 600), (2, 1_000), (1, 850)].map(((stop, width_mm)) => Pallet {
    ..pallet(stop),
    length_mm: 6_500,
    width_mm,
  })

  expect_true_weights(find_plan(round_truck(), bundles + bundles))
}
