import ./samples { round_truck }

fn freight_at(kg: Int, middle_mm: Int) -> Freight { Freight { kg, moment: 2 * kg * middle_mm } }

fn shown(hole_mm: Mm, freight: Freight) -> (Int, Int, Int) {
  weights = weigh(round_truck(), hole_mm, freight).rounded()
  (weights.steer, weights.drive, weights.trailer)
}

test "weights that were worked by hand" {
  expect shown(11_000, Freight {}) == (5_000, 5_000, 4_400)
  expect shown(11_000, freight_at(1_000, 1_000)) == (5_100, 5_900, 4_400)
  expect shown(11_000, freight_at(1_000, 6_000)) == (5_050, 5_450, 4_900)
  expect shown(11_000, freight_at(1_000, 11_000)) == (5_000, 5_000, 5_400)
}

test "freight outside the trailer's supports lifts the other end" {
  expect shown(11_000, freight_at(1_000, 13_000)) == (4_980, 4_820, 5_600)
  expect shown(11_000, freight_at(1_000, 500)) == (5_105, 5_945, 4_350)
}

// The body put 3,300 kg on the axles at 10 m, and so puts 3,000 kg on them at 11 m.
test "sliding the axles back moves weight to the tractor" {
  expect shown(12_000, Freight {}) == (5_030, 5_270, 4_100)
}

test "halves don't gain a kilogram" {
  expect Weights { steer: 1, drive: 2, trailer: 1, per_kg: 2 }.rounded()
    == Weights { steer: 1, drive: 1, trailer: 0 }
}

test "a limit may be reached, but not passed by any part of a kilogram" {
  truck = round_truck()
  expect weigh(truck, 11_000, freight_at(10_600, 11_000)).first_outside(truck) is none

  over = weigh(truck, 11_000, Freight { kg: 10_600, moment: 2 * 10_600 * 11_000 + 1 })
  expect over.first_outside(truck) == :trailer
  expect over.excess_kg(truck, :trailer) == 1
}

test "a group below its minimum has a negative excess" {
  weights = Weights { steer: 4_400, drive: 5_000, trailer: 5_000 }
  expect weights.excess_kg(round_truck(), :steer) == -100
}
