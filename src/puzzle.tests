import random
import ./moves
import ./rows { Slot }
import ./samples { pallet, round_truck }

// Few sizes and stops, so that many tie, some of them only once they're turned.
fn mixed(seed: Int) -> List<Pallet> {
  var rng = random.new(seed)
  List.filled_by(rng.between(1, 12), at => Pallet {
    ..pallet(rng.between(1, 2), rng.between(1, 3)),
    id: "P{at}",
    length_mm: [800, 1_000, 1_200][rng.below(3)],
    width_mm: [800, 1_000, 1_200][rng.below(3)],
    can_turn: rng.chance(0.7),
  })
}

test "a puzzle's search starts from the very pallets that the list's would" (
  seed: u32,
  is_dense: Bool,
) {
  (truck, listed) = (round_truck(), mixed(seed))
  start = moves.first_sequence(truck.floor, of(truck, listed).pallets, is_dense)
  expect start.map(slot => Slot { ..slot, pallet: sources(listed)[slot.pallet] })
    == moves.first_sequence(truck.floor, listed, is_dense)
}

test "a like pallet makes the same puzzle under any name, and anywhere among unlike ones" (
  seed: u32,
) {
  listed = mixed(seed)
  added = Pallet { ..pallet(), length_mm: 900 }
  renamed = Pallet { ..added, id: "Q", order_name: "SO-1", priority: :must }
  expect of(round_truck(), listed + [added]) == of(round_truck(), [renamed] + listed)
}
