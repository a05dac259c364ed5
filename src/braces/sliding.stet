// Finds the gaps that are so wide that a pallet could slide too far into them.
part of braces

// Returns the gaps that are too wide on one leg: first the lengthwise ones, and then the sideways.
fn on_leg(truck: Truck, load: [Placed], after_stop: Int) -> List<Gap> {
  claim if stowage.is_well_stowed(truck.floor, load) { have_clear_width(load, after_stop, result) }
  claim every slide: Slide { is_braced(truck, load, after_stop, result, slide) }
  claim every gap in result { is_needed(truck, load, after_stop, gap) }

  var gaps = List<Gap>()
  for direction in Direction.all { add_gaps(truck, load, after_stop, direction, edit gaps) }
  gaps
}

fn add_gaps(
  truck: Truck,
  load: [Placed],
  after_stop: Int,
  direction: Direction,
  edit gaps: List<Gap>,
) {
  claim every gap in old gaps { gaps.has(gap) }
  claim every gap in gaps {
    (old gaps).has(gap) or is_needed(truck, load, after_stop, gap)
  }

  claim if stowage.is_well_stowed(truck.floor, load) {
    every gap in gaps {
      (old gaps).has(gap) or has_clear_width(load, after_stop, gap)
    }
  }

  claim every slide: Slide {
    if slide.way.direction == direction { is_braced(truck, load, after_stop, gaps, slide) }
  }

  spec back = Way { direction, is_onward: false }
  spec onward = Way { direction, is_onward: true }
  blocks = blocks_aboard(load, after_stop, direction)
  for done, one in blocks {
    invariant every i in 0..done {
      is_braced(truck, load, after_stop, gaps, Slide { at: blocks[i].at, way: back })
        and is_braced(truck, load, after_stop, gaps, Slide { at: blocks[i].at, way: onward })
    }

    [before, after] = gaps_around(truck.floor, one, blocks, direction)
    proof nearest_gap_stops(truck, load, after_stop, back, blocks, one, before)
    proof nearest_gap_stops(truck, load, after_stop, onward, blocks, one, after)
    proof nearest_has_clear_width(truck.floor, load, after_stop, back, blocks, one, before)
    proof nearest_has_clear_width(truck.floor, load, after_stop, onward, blocks, one, after)
    if before.span.size() > truck.max_gap_mm { gaps.push_unique(before) }
    if after.span.size() > truck.max_gap_mm { gaps.push_unique(after) }
  }
}

// Returns the space on each side of a block, up to the nearest thing that would stop it.
fn gaps_around(floor: Floor, one: Block, blocks: [Block], direction: Direction) -> [Gap; 2] {
  proved require every other in blocks { other.face.start < other.face.end }
  proved require one.face.start < one.face.end
  spec back = Way { direction, is_onward: false }
  spec onward = Way { direction, is_onward: true }
  claim is_nearest_gap(floor, back, blocks, one, result[0])
  claim is_nearest_gap(floor, onward, blocks, one, result[1])

  // Only these could hold it, or stand between it and one that does.
  lane = blocks.filter(other => other.face.shared_with(one.face).size() > 0)

  span = one.span
  var before = gap_to_wall(floor, Way { direction, is_onward: false }, one)
  var after = gap_to_wall(floor, Way { direction, is_onward: true }, one)
  for done, other in lane {
    invariant is_gap_ahead(floor, back, blocks, one, before)
    invariant is_gap_ahead(floor, onward, blocks, one, after)

    // None of the blocks so far is nearer on either side, and would hold it.
    invariant every i in 0..done { not is_held_sooner(back, blocks, one, lane[i], before) }
    invariant every i in 0..done { not is_held_sooner(onward, blocks, one, lane[i], after) }

    if not one.meets(other) { continue }
    proof lane_is_enough(one, blocks, lane, between(other, one, direction))
    proof lane_is_enough(one, blocks, lane, between(one, other, direction))
    if before.span.start < other.span.end <= span.start {
      gap = between(other, one, direction)
      if not is_blocked(gap, lane) { before = gap }
    }

    if span.end <= other.span.start < after.span.end {
      gap = between(one, other, direction)
      if not is_blocked(gap, lane) { after = gap }
    }
  }

  [before, after]
}
