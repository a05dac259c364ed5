import ./planted
import ./samples { pallet, round_truck }
import ./search

test "a load that's soon found gets a plan" {
  set_time_limit(120s)
  load = planted.plant(each(:rows, :lanes), each(0..4), spare_kg: 5)
  listed = load.listed + load.listed.first_items(each(0, 1))
  given = puzzle.of(load.truck, listed) catch _ { return }
  if is_soon_found(given) { expect search.find_plan(load.truck, listed) succeeds }
}

// The first is legal as it starts, and the second only once it's set back from the nose.
test "an easy load is soon found" {
  expect is_soon_found(
    puzzle.of(round_truck(), List.filled(8, pallet(weight_kg: each(300, 2_000))))
  )
}
