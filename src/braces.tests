import ./pallets { Pallet }
import ./samples { at, pallet, round_truck }
import ./stowage
import ./truck { Floor }

fn found(load: [Placed], direction: Direction, after_stop: Int = 0) -> List<(Size?, Size?, Int)> {
  on_leg(round_truck(), load, after_stop)
    .filter(gap => gap.direction == direction)
    .map(gap => (gap.before, gap.after, gap.span.size()))
}

test "a lone pallet has a gap on each side" {
  expect found([at(500, 700)], :lengthwise) == [(none, 0, 500), (0, none, 12_300)]
  expect found([at(500, 700)], :sideways) == [(none, 0, 700), (0, none, 800)]
}

test "a gap between two pallets is listed once, and only if it's over the limit" {
  expect found([at(0, 0), at(0, 1_500)], :sideways) == [(0, 1, 500)]
  expect found([at(0, 100), at(0, 1_201)], :sideways) == [(0, 1, 101), (1, none, 299)]
}

test "a corner doesn't hold a pallet" {
  expect found([at(0, 0), at(1_200, 800)], :lengthwise) == [(1, none, 11_600)]
  expect found([at(0, 0), at(1_200, 801)], :lengthwise)
    == [(0, none, 12_800), (none, 1, 1_200), (1, none, 11_600)]
}

test "a delivery opens gaps beside and behind what's left" {
  load = [at(0, 0, stop: 2), at(0, 1_000, stop: 1), at(1_200, 0, stop: 1)]
  expect found(load, :lengthwise, after_stop: 1) == [(0, none, 12_800)]
  expect found(load, :sideways, after_stop: 1) == [(0, none, 1_500)]
  expect on_leg(round_truck(), load, 2).is_empty()
}

// The model slides a pallet a millimeter at a time on a tiny floor. No side is over 5 mm, so any
// contact holds.
type Small = Int where 1 <= it <= 5
type Place = Int where 0 <= it <= 9
type EarlyStop = Int where 1 <= it <= 3

fn free_travel(
  floor: Floor,
  load: [Placed],
  after_stop: Int,
  moving: Int,
  back: Int,
  right: Int,
) -> Int {
  var moved = copy load, steps = 0
  loop {
    moved[moving].front += back
    moved[moving].left += right

    // With one stop for all that's aboard, only a wall or an overlap breaks the rules.
    var aboard = moved.filter(placed => placed.pallet.stop > after_stop)
    for edit placed in aboard { placed.pallet.stop = 1 }
    if not stowage.follows_rules(floor, aboard) { return steps }
    steps += 1
  }
}

test "on every leg, each way that a pallet can slide too far has a brace of that size" (
  drawn: List<(Place, Place, Small, Small, EarlyStop)>,
) {
  floor = Floor { length_mm: 14, width_mm: 12 }
  var load = List<Placed>()
  for (front, left, length_mm, width_mm, stop) in drawn {
    load.push(Placed { ..at(front, left), pallet: Pallet { ..pallet(stop), length_mm, width_mm } })
    if not stowage.follows_rules(floor, load) { _ = load.pop() }
  }

  after_stop = each(0..3)
  gaps = on_leg(Truck { ..round_truck(), floor, max_gap_mm: 1 }, load, after_stop)
  expect gaps.all(gap => gap.span.size() > 1)
  for moving, placed in load {
    if placed.pallet.stop <= after_stop {
      expect gaps.all(gap => gap.before != moving and gap.after != moving)
      continue
    }

    for (back, right) in [(1, 0), (-1, 0), (0, 1), (0, -1)] {
      direction: Direction = if back != 0 { :lengthwise } else { :sideways }
      touching = gaps.filter(gap => {
        gap.direction == direction
          and (if back + right > 0 { gap.before } else { gap.after }) == moving
      })

      travel = free_travel(floor, load, after_stop, moving, back, right)
      if travel > 1 { expect touching.map(gap => gap.span.size()).min() == travel }
    }
  }
}
