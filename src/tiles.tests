import ./planted
import ./samples { crowded, pallet }

test "one more pallet than a floor takes is too many, though there's area for it" {
  (length_mm, sample, most) = each(
    (16_000, pallet(), 32),
    (13_600, pallet(), 26),
    (16_000, Pallet { ..pallet(), can_turn: false }, 26),
    (16_000, Pallet { ..pallet(), length_mm: 1_300, width_mm: 1_300 }, 12),
  )
  floor = Floor { length_mm, width_mm: 2_500 }
  expect not overflow(floor, List.filled(most, sample))
  expect overflow(floor, List.filled(most + 1, sample))
}

test "a load that's known to fit isn't too many, even with no floor to spare" (seed: u32) {
  load = planted.plant(each(:rows, :lanes), seed, spare_kg: 5)
  expect not overflow(load.truck.floor, load.listed)

  plan = crowded(seed)
  expect not overflow(plan.truck.floor, plan.load.map(placed => placed.pallet))
}
