import ./samples { at, pallet, round_truck }

fn allows(load: [Placed]) -> Bool { follows_rules(round_truck().floor, load) }

test "a pallet may touch the walls and the door, but not pass them" {
  expect allows([at(0, 0), at(12_800, 1_500)])
  expect not allows([each(at(-1, 0), at(0, -1), at(12_801, 0), at(0, 1_501))])
}

test "pallets may touch, but not overlap" {
  expect allows([at(0, 0), at(0, 1_000), at(1_200, 0)])
  expect not allows([at(0, 0), each(at(0, 0), at(0, 999), at(1_199, 999))])
}

test "a later stop's pallet may be beside an earlier one's path, but not in it" {
  expect allows([at(0, 0, stop: 2), at(5_000, 0, stop: 1)])
  expect allows([at(0, 0, stop: 1), at(5_000, 1_000, stop: 2)])
  expect not allows([at(0, 0, stop: 1), at(5_000, 999, stop: 2)])
  expect not allows([at(5_000, 999, stop: 2), at(0, 0, stop: 1)])
}

test "turning swaps a pallet's sides, if it's allowed" {
  turned = Placed { ..at(13_000, 1_300), is_turned: true }
  expect allows([turned])
  expect not allows([Placed { ..turned, left: 1_301 }])
  expect not allows([Placed { ..turned, pallet: Pallet { ..pallet(), can_turn: false } }])
}
