import ./samples { pallet }

test "stops are made in rising order, and their numbers may skip" {
  expect stops([pallet(stop: 30), pallet(stop: 5), pallet(stop: 30)]) == [5, 30]
}
