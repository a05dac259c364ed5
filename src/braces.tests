import ./pallets { Pallet }
import ./samples { at, legal_plan, pallet, round_truck }
import ./stowage
import ./truck { Floor }

fn found(load: [Placed], direction: Direction, after_stop: Int = 0) -> List<(Size?, Size?, Int)> {
  on_leg(round_truck(), load, after_stop)
    .filter(gap => gap.direction == direction)
    .map(gap => (gap.before, gap.after, gap.span.size()))
}

test "a lone pallet has a gap on each side" {
  expect found([at(500, 700)], :lengthwise) == [(none, 0, 500), (0, none, 12_300)]
  expect found([at(500, 700)], :sideways) == [(none, 0, 700), (0, none, 800)]
}

test "a gap between two pallets is listed once, and only if it's over the limit" {
  expect found([at(0, 0), at(0, 1_500)], :sideways) == [(0, 1, 500)]
  expect found([at(0, 100), at(0, 1_201)], :sideways) == [(0, 1, 101), (1, none, 299)]
}

test "a corner doesn't hold a pallet" {
  expect found([at(0, 0), at(1_200, 800)], :lengthwise) == [(1, none, 11_600)]
  expect found([at(0, 0), at(1_200, 801)], :lengthwise)
    == [(0, none, 12_800), (none, 1, 1_200), (1, none, 11_600)]
}

test "a delivery opens gaps beside and behind what's left" {
  load = [at(0, 0, stop: 2), at(0, 1_000, stop: 1), at(1_200, 0, stop: 1)]
  expect found(load, :lengthwise, after_stop: 1) == [(0, none, 12_800)]
  expect found(load, :sideways, after_stop: 1) == [(0, none, 1_500)]
  expect on_leg(round_truck(), load, 2).is_empty()
}

fn crate(front: Int, left: Int, along: Int, across: Int, stop: Int) -> Placed {
  Placed {
    ..at(front, left),
    pallet: Pallet { ..pallet(stop, 10), length_mm: along, width_mm: across },
  }
}

fn trip_of(load: [Placed]) -> List<Opening> { on_trip(legal_plan(load)) }

fn sideways(gaps: [Gap]) -> List<(Size?, Size?, Int)> {
  gaps
    .filter(gap => gap.direction is :sideways)
    .map(gap => (gap.before, gap.after, gap.span.size()))
}

test "a narrow gap's brace is put back once at each stop where it comes out" {
  ahead = [crate(0, 1_200, 50, 50, 3), crate(50, 1_200, 50, 50, 1), crate(100, 1_200, 50, 50, 1)]
  row = [crate(500, 0, 900, 1_200, 4), crate(500, 1_300, 900, 1_150, 4)]
  trip = trip_of(ahead[..] + row + [crate(2_000, 0, 500, 500, 2)])
  expect sideways(trip[0].narrow) == [(3, 4, 100)]
  expect trip.map(opening => sideways(opening.put_back).count(gap => gap == (3, 4, 100)))
    == [0, 1, 0, 1]
}

test "a brace stays in if none of it is behind a leaving pallet" {
  // The second pallet reaches into the gap beside the first, too little to hold it.
  trip = trip_of([crate(0, 0, 1_000, 1_000, 2), crate(900, 1_500, 1_000, 500, 1)])
  expect sideways(trip[0].wide).has((0, none, 1_500))
  expect trip[1].put_back.is_empty()
}

// To its left, the third pallet has 60 mm to the fourth, which can go 60 mm more, and 110 mm to the
// first. The first has the second nearer.
test "a brace that's in already isn't listed again when its gap becomes the nearest" {
  trip = trip_of([
    crate(0, 0, 1_000, 1_000, 2),
    crate(0, 1_060, 400, 1_380, 2),
    crate(500, 1_110, 1_000, 1_390, 2),
    crate(1_100, 60, 400, 990, 1),
  ])

  expect sideways(trip[0].wide) == [] and sideways(trip[0].narrow) == [(0, 2, 110)]
  expect sideways(trip[1].wide) == []
}

// A crate and a carton have 40 mm in common, and another crate stands between them. It meets too
// little of the first to hold it.
fn with_crate_between(left: Int) -> List<Placed> {
  [crate(0, 0, 500, 1_000, 2), crate(700, left, 500, 1_000, 1), crate(2_000, 960, 500, 200, 1)]
}

test "a brace stays if a millimeter of its width is clear, and otherwise goes to the next thing" {
  expect found(with_crate_between(961), :lengthwise).has((0, 2, 1_500))
  expect found(with_crate_between(960), :lengthwise).filter(gap => gap.0 == 0)
    == [(0, none, 13_500)]
}

// The first and the last have 200 mm in common. The third takes up half of that, and the second
// takes up the rest or all but a millimeter.
test "several pallets may block a brace between them" {
  left = each(900, 901)
  load = [
    crate(0, 0, 500, 1_000, 1),
    crate(700, left, 500, 1_000, 1),
    crate(1_300, 0, 500, 900, 1),
    crate(2_000, 800, 500, 1_000, 1),
  ]

  blocks = blocks_aboard(load, 0, :lengthwise)
  expect is_blocked(between(blocks[0], blocks[3], :lengthwise), blocks) == (left == 900)
}

test "two pallets hold each other once the one between them has left" {
  trip = trip_of([
    crate(0, 0, 1_000, 500, 2),
    crate(960, 700, 1_000, 500, 1),
    crate(960, 1_500, 200, 500, 2),
  ])

  expect sideways(trip[0].wide).filter(gap => gap.0 == 0) == [(0, none, 2_000)]
  expect sideways(trip[1].wide).filter(gap => gap.0 == 0) == [(0, 2, 1_000)]
}

// The model slides a pallet a millimeter at a time on a tiny floor. No side is over 5 mm, so any
// contact holds.
type Small = Int where 1 <= it <= 5
type Place = Int where 0 <= it <= 9
type EarlyStop = Int where 1 <= it <= 3

fn free_travel(
  floor: Floor,
  load: [Placed],
  after_stop: Int,
  moving: Int,
  back: Int,
  right: Int,
) -> Int {
  var moved = copy load, steps = 0
  loop {
    moved[moving].front += back
    moved[moving].left += right

    // With one stop for all that's aboard, only a wall or an overlap breaks the rules.
    var aboard = moved.filter(placed => placed.pallet.stop > after_stop)
    for edit placed in aboard { placed.pallet.stop = 1 }
    if not stowage.follows_rules(floor, aboard) { return steps }
    steps += 1
  }
}

test "on every leg, each way that a pallet can slide too far has a brace of that size" (
  drawn: List<(Place, Place, Small, Small, EarlyStop)>,
) {
  floor = Floor { length_mm: 14, width_mm: 12 }
  var load = List<Placed>()
  for (front, left, length_mm, width_mm, stop) in drawn {
    load.push(Placed { ..at(front, left), pallet: Pallet { ..pallet(stop), length_mm, width_mm } })
    if not stowage.follows_rules(floor, load) { _ = load.pop() }
  }

  after_stop = each(0..3)
  gaps = on_leg(Truck { ..round_truck(), floor, max_gap_mm: 1 }, load, after_stop)
  expect gaps.all(gap => gap.span.size() > 1)
  for moving, placed in load {
    if placed.pallet.stop <= after_stop {
      expect gaps.all(gap => gap.before != moving and gap.after != moving)
      continue
    }

    for (back, right) in [(1, 0), (-1, 0), (0, 1), (0, -1)] {
      direction: Direction = if back != 0 { :lengthwise } else { :sideways }
      touching = gaps.filter(gap => {
        gap.direction == direction
          and (if back + right > 0 { gap.before } else { gap.after }) == moving
      })

      travel = free_travel(floor, load, after_stop, moving, back, right)
      if travel > 1 { expect touching.map(gap => gap.span.size()).min() == travel }
    }
  }
}
