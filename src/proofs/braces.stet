// Why the gaps that are found among blocks are those that pallets could slide into.
part of braces

spec fn is_block_of(load: [Placed], after_stop: Int, direction: Direction, one: Block) -> Bool {
  side = other_direction(direction)
  is_aboard(load, after_stop, one.at)
    and one.span.start == start_of(load[one.at], direction)
    and one.span.end == end_of(load[one.at], direction)
    and one.face.start == start_of(load[one.at], side)
    and one.face.end == end_of(load[one.at], side)
}

spec fn are_blocks_of(
  load: [Placed],
  after_stop: Int,
  direction: Direction,
  blocks: [Block],
) -> Bool {
  (every one in blocks { is_block_of(load, after_stop, direction, one) })
    and every i in 0..load.size {
      if is_aboard(load, after_stop, i) {
        any one in blocks { one.at == i }
      }
    }
}

spec fn blocks_meet(a: Block, b: Block) -> Bool {
  5 * (min(a.face.end, b.face.end) - max(a.face.start, b.face.start))
    >= min(a.face.end - a.face.start, b.face.end - b.face.start)
}

spec fn passes_all(blocks: [Block], span: Span, mm: Int) -> Bool {
  every one in blocks { not one.crosses(span, mm) }
}

spec fn is_open(gap: Gap, blocks: [Block]) -> Bool {
  opaque
  any mm in gap.face.start..gap.face.end { passes_all(blocks, gap.span, mm) }
}

// Whether a block that's thrown this way would be held by another.
spec fn is_held(way: Way, blocks: [Block], one: Block, other: Block) -> Bool {
  blocks_meet(one, other) and is_open(gap_to(way, one, other), blocks)
}

proof fn lane_is_enough(one: Block, blocks: [Block], lane: [Block], gap: Gap) {
  require every other in lane { blocks.has(other) }
  require every other in blocks {
    if max(other.face.start, one.face.start) < min(other.face.end, one.face.end) { lane.has(other) }
  }

  require one.face.start <= gap.face.start, gap.face.end <= one.face.end

  claim is_open(gap, lane) == is_open(gap, blocks)
}

proof fn lines_agree(
  load: [Placed],
  after_stop: Int,
  direction: Direction,
  blocks: [Block],
  span: Span,
  mm: Int,
) {
  require are_blocks_of(load, after_stop, direction, blocks)

  claim passes_all(blocks, span, mm)
    == is_clear(load, after_stop, direction, span.start, span.end, mm)
}

proof fn holds_agree(
  load: [Placed],
  after_stop: Int,
  way: Way,
  blocks: [Block],
  one: Block,
  other: Block,
) {
  require are_blocks_of(load, after_stop, way.direction, blocks)
  require is_block_of(load, after_stop, way.direction, one)
  require is_block_of(load, after_stop, way.direction, other)

  claim is_held(way, blocks, one, other)
    == if way.is_onward {
      would_hold(load, after_stop, load[one.at], load[other.at], way.direction)
    } else {
      would_hold(load, after_stop, load[other.at], load[one.at], way.direction)
    }
}

// How far a block is thrown before it reaches another. It's negative unless that lies ahead of it.
spec fn distance(way: Way, one: Block, other: Block) -> Int {
  if way.is_onward { other.span.start - one.span.end } else { one.span.start - other.span.end }
}

// Whether a gap runs from a block to the wall that it's thrown at, or to one that would hold it.
spec fn is_gap_ahead(floor: Floor, way: Way, blocks: [Block], one: Block, gap: Gap) -> Bool {
  some(at) = way.pushed(gap) else return gap == gap_to_wall(floor, way, one)
  gap.span.start <= gap.span.end
    and (if way.is_onward {
      gap.span.end <= far_wall_of(floor, way.direction)
    } else {
      gap.span.start >= 0
    })
    and any other in blocks {
      other.at == at and gap == gap_to(way, one, other) and is_held(way, blocks, one, other)
    }
}

// Whether another block would hold this one before it had crossed a gap.
spec fn is_held_sooner(way: Way, blocks: [Block], one: Block, other: Block, gap: Gap) -> Bool {
  0 <= distance(way, one, other) < gap.span.end - gap.span.start
    and is_held(way, blocks, one, other)
}

spec fn is_nearest_gap(floor: Floor, way: Way, blocks: [Block], one: Block, gap: Gap) -> Bool {
  is_gap_ahead(floor, way, blocks, one, gap)
    and every other in blocks { not is_held_sooner(way, blocks, one, other, gap) }
}

proof fn nearest_gap_stops(
  truck: Truck,
  load: [Placed],
  after_stop: Int,
  way: Way,
  blocks: [Block],
  one: Block,
  gap: Gap,
) {
  require are_blocks_of(load, after_stop, way.direction, blocks)
  require is_block_of(load, after_stop, way.direction, one)
  require is_nearest_gap(truck.floor, way, blocks, one, gap)

  spec slide = Slide { at: one.at, way }
  claim stops(truck.floor, load, after_stop, gap, slide)
  claim if can_slide(truck.floor, load, after_stop, slide, truck.max_gap_mm + 1) {
    gap.span.end - gap.span.start > truck.max_gap_mm
  }
}
