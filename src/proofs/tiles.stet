// Pallets that are well stowed have no more whole tiles than the floor has. Each pallet is given as
// many of the floor's tiles as it has itself, beginning at the one under its front left corner. The
// proof adds those up one at a time, first along a lane and then across the lanes.
part of tiles

// The tiles from..to of one row or lane.
spec data Run { from: Int, size: Int }

spec fn run_along(p: Placed, tile: Tile) -> Run {
  Run { from: p.front / tile.along_mm, size: stowage.along(p) / tile.along_mm }
}

spec fn run_across(p: Placed, tile: Tile) -> Run {
  Run { from: p.left / tile.across_mm, size: stowage.across(p) / tile.across_mm }
}

spec fn is_in(run: Run, at: Int) -> Bool { run.from <= at < run.from + run.size }

spec fn part_before(run: Run, edge: Int) -> Int { min(max(edge - run.from, 0), run.size) }

spec fn has_tile(p: Placed, tile: Tile, x: Int, y: Int) -> Bool {
  is_in(run_along(p, tile), x) and is_in(run_across(p, tile), y)
}

// Returns how many tiles a pallet has in lane `y`, ahead of row `x`.
spec fn in_lane(p: Placed, tile: Tile, x: Int, y: Int) -> Int {
  if is_in(run_across(p, tile), y) { part_before(run_along(p, tile), x) } else { 0 }
}

// Returns how many tiles a pallet has to the left of lane `y`.
spec fn in_strip(p: Placed, tile: Tile, y: Int) -> Int {
  run_along(p, tile).size * part_before(run_across(p, tile), y)
}

proof fn ends_in_time(start: Int, size: Int, edge: Int, side: Int) {
  require start >= 0, size >= 0, side > 0

  claim if start + size <= edge { start / side + size / side <= edge / side }
}

proof fn share_no_tile(floor: Floor, a: Placed, b: Placed, tile: Tile, x: Int, y: Int) {
  require stowage.stands_well(floor, a), stowage.stands_well(floor, b), stowage.are_clear(a, b)

  claim not (has_tile(a, tile, x, y) and has_tile(b, tile, x, y))

  ends_in_time(a.front, stowage.along(a), b.front, tile.along_mm)
  ends_in_time(b.front, stowage.along(b), a.front, tile.along_mm)
  ends_in_time(a.left, stowage.across(a), b.left, tile.across_mm)
  ends_in_time(b.left, stowage.across(b), a.left, tile.across_mm)
}

proof fn tile_is_given_once(floor: Floor, load: [Placed], tile: Tile, x: Int, y: Int) {
  require stowage.is_well_stowed(floor, load)

  claim load.sum(p => if has_tile(p, tile, x, y) { 1 } else { 0 }) <= 1

  if load.last() is some(last) {
    rest = load[..load.size - 1]
    tile_is_given_once(floor, rest, tile, x, y)
    prove every p in rest { not (has_tile(p, tile, x, y) and has_tile(last, tile, x, y)) } by {
      share_no_tile(floor, p, last, tile, x, y)
    }
  }
}

proof fn lane_has_enough(floor: Floor, load: [Placed], tile: Tile, x: Int, y: Int) {
  require stowage.is_well_stowed(floor, load), x >= 0
  decreases x

  claim load.sum(p => in_lane(p, tile, x, y)) <= x

  if x > 0 {
    lane_has_enough(floor, load, tile, x - 1, y)
    tile_is_given_once(floor, load, tile, x - 1, y)
    prove load.sum(p => in_lane(p, tile, x, y))
      == load.sum(p => in_lane(p, tile, x - 1, y))
        + load.sum(p => if has_tile(p, tile, x - 1, y) { 1 } else { 0 })
  }
}

proof fn strip_has_enough(floor: Floor, load: [Placed], tile: Tile, y: Int) {
  require stowage.is_well_stowed(floor, load), y >= 0
  decreases y

  claim load.sum(p => in_strip(p, tile, y)) <= (floor.length_mm / tile.along_mm) * y

  if y > 0 {
    rows = floor.length_mm / tile.along_mm
    strip_has_enough(floor, load, tile, y - 1)
    lane_has_enough(floor, load, tile, rows, y - 1)
    prove every p in load {
      in_strip(p, tile, y) == in_strip(p, tile, y - 1) + in_lane(p, tile, rows, y - 1)
    } by {
      ends_in_time(p.front, stowage.along(p), floor.length_mm, tile.along_mm)
    }
  }
}

proof fn floor_has_enough(floor: Floor, listed: [Pallet], load: [Placed], tile: Tile) {
  require plan.is_stowage_of(floor, listed, load)

  claim listed.sum(pallet => tile.fewest_under(pallet))
    <= tile.count_in(floor.length_mm, floor.width_mm)

  lanes = floor.width_mm / tile.across_mm
  strip_has_enough(floor, load, tile, lanes)
  prove every p in load { tile.fewest_under(p.pallet) <= in_strip(p, tile, lanes) } by {
    ends_in_time(p.left, stowage.across(p), floor.width_mm, tile.across_mm)
  }

  permutation_sum(load.map(p => p.pallet), listed, pallet => tile.fewest_under(pallet))
}
