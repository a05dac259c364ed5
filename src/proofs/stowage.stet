// Pallets that are well stowed cover no more area than the floor has. The proof adds up one square
// millimeter at a time, first along a lane and then across the lanes.
part of stowage

// Returns how much of a span lies before `edge`.
spec fn part_before(start: Int, size: Int, edge: Int) -> Int {
  if edge <= start { 0 } else if edge < start + size { edge - start } else { size }
}

// Returns how much of the lane at `y` a pallet covers, ahead of `x`.
spec fn lane_cover(p: Placed, x: Int, y: Int) -> Int {
  if p.left <= y < p.left + across(p) { part_before(p.front, along(p), x) } else { 0 }
}

// Returns how much area a pallet covers to the left of `y`.
spec fn strip_cover(p: Placed, y: Int) -> Int { along(p) * part_before(p.left, across(p), y) }

proof fn square_is_covered_once(floor: Floor, load: [Placed], x: Int, y: Int) {
  require is_well_stowed(floor, load)

  claim load.sum(p => if covers(p, x, y) { 1 } else { 0 }) <= 1

  if load.last() is some(last) {
    rest = load[..load.size - 1]
    square_is_covered_once(floor, rest, x, y)
  }
}

proof fn lane_is_not_overfull(floor: Floor, load: [Placed], x: Int, y: Int) {
  require is_well_stowed(floor, load), x >= 0
  decreases x

  claim load.sum(p => lane_cover(p, x, y)) <= x

  if x > 0 {
    lane_is_not_overfull(floor, load, x - 1, y)
    square_is_covered_once(floor, load, x - 1, y)
    prove load.sum(p => lane_cover(p, x, y))
      == load.sum(p => lane_cover(p, x - 1, y))
        + load.sum(p => if covers(p, x - 1, y) { 1 } else { 0 })
  }
}

proof fn strip_is_not_overfull(floor: Floor, load: [Placed], y: Int) {
  require is_well_stowed(floor, load), y >= 0
  decreases y

  claim load.sum(p => strip_cover(p, y)) <= floor.length_mm * y

  if y > 0 {
    strip_is_not_overfull(floor, load, y - 1)
    lane_is_not_overfull(floor, load, floor.length_mm, y - 1)
    prove every p in load {
      strip_cover(p, y) == strip_cover(p, y - 1) + lane_cover(p, floor.length_mm, y - 1)
    }
  }
}

pub proof fn floor_is_not_overfull(floor: Floor, load: [Placed]) {
  require is_well_stowed(floor, load)

  claim load.sum(p => p.pallet.length_mm * p.pallet.width_mm) <= floor.length_mm * floor.width_mm

  strip_is_not_overfull(floor, load, floor.width_mm)
}
