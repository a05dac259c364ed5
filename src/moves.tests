import ./samples { pallet, round_truck }

const floor = round_truck().floor

test "a first sequence has later stops first, and turns pallets only if it's dense" {
  listed = [pallet(stop: 1), pallet(stop: 5), Pallet { ..pallet(stop: 3), can_turn: false }]
  expect first_sequence(floor, listed, false).map(slot => (slot.pallet, slot.is_turned))
    == [(1, false), (2, false), (0, false)]
  expect first_sequence(floor, listed, true).map(slot => slot.is_turned) == [true, false, true]
}

test "no change loses a pallet, or puts it out of turn or the wrong way round" (seed: u16) {
  listed = [
    pallet(stop: 1),
    Pallet { ..pallet(stop: 2), can_turn: false },
    Pallet { ..pallet(stop: 2), length_mm: 3_000 },
    Pallet { ..pallet(stop: 2), width_mm: 3_000 },
    pallet(stop: 2),
    pallet(stop: 3),
  ]

  var slots = first_sequence(floor, listed, each(false, true)), rng = random.new(seed)
  for _ in 0..200 {
    change(floor, listed, edit slots, edit rng)
    if rng.chance(0.2) { move_to_lane(floor, listed, edit slots, edit rng) }
    expect slots.map(slot => slot.pallet).sorted() == [0, 1, 2, 3, 4, 5]
    expect slots.map(slot => -listed[slot.pallet].stop).is_sorted()
    expect slots.all(slot => slot.pallet is not 1 | 2 or not slot.is_turned)
    expect slots.all(slot => slot.pallet != 3 or slot.is_turned)
  }
}
