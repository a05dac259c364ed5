import ./pallets { Pallet }
import ./samples { at, legal_plan, pallet, round_truck }
import ./stowage
import ./truck { Floor, Mm, Truck }

fn drawn(floor: Floor, load: [Placed], hole_mm: Mm = 11_000) -> Text {
  draw(legal_plan(load, Truck { ..round_truck(), floor }, hole_mm))
}

test "pallets, gaps and supports are drawn where they are" {
  long = Pallet { ..pallet(), length_mm: 10_500, width_mm: 2_500 }
  load = [at(700, 0, stop: 2), at(700, 1_500), Placed { ..at(1_900, 0), pallet: long }]
  lines = drawn(round_truck().floor, load).lines().map(line => "{line}")
  expect lines.first_items(8).join("\n") == """
                                front wall
          0 +-------------------------------------------------+
            |::::::::::::::::::::         ::::::::::::::::::::|
        700 +-------------------+:::::::::+-------------------+
            |     #1 stop 2     |:::::::::|     #2 stop 1     | <- kingpin
            |                   |:::::::::|                   |
      1,900 +-------------------+---------+-------------------+
            |                                                 |
    """
  expect lines[32].ends_with("| <- trailer axles")
  expect lines[41].starts_with(" 14,000 +---") and lines[42].trim() == "door"
}

// The pallet ends at 12,000 mm, just over the axles.
test "a turned pallet is drawn turned, and the axles in the hole that was chosen" {
  long = Pallet { ..pallet(), length_mm: 2_000, width_mm: 12_000 }
  load = [Placed { pallet: long, front: 0, left: 500, is_turned: true }]
  lines = drawn(round_truck().floor, load, hole_mm: 12_000).lines().map(line => "{line}")
  expect lines[34..37].join("\n") == """
            |:::::::::|                                       |
            |:::::::::+---------------------------------------+ <- trailer axles
            |         ::::::::::::::::::::::::::::::::::::::::|
    """
}

type Side = Int where 1 <= it <= 3_000
type Place = Int where 0 <= it <= 2_500

test "every pallet's label is shown whole, however small it is" (
  pieces: List<(Place, Place, Side, Side)>,
) {
  floor = round_truck().floor
  var load = List<Placed>()
  for (front, left, length_mm, width_mm) in pieces.first_items(20) {
    piece = Pallet { ..pallet(weight_kg: 1), length_mm, width_mm }
    load.push(Placed { ..at(front, left), pallet: piece })
    if not stowage.follows_rules(floor, load) { _ = load.pop() }
  }

  picture = drawn(floor, load)
  for number in 1..=load.size { expect picture.count("#{number} stop 1") == 1 }
}
