// Why the gaps that are found among blocks are those that pallets could slide into.
part of braces

spec fn is_block_of(load: [Placed], after_stop: Int, direction: Direction, one: Block) -> Bool {
  side = other_direction(direction)
  is_aboard(load, after_stop, one.at)
    and one.span.start == start_of(load[one.at], direction)
    and one.span.end == end_of(load[one.at], direction)
    and one.face.start == start_of(load[one.at], side)
    and one.face.end == end_of(load[one.at], side)
}

spec fn are_blocks_of(
  load: [Placed],
  after_stop: Int,
  direction: Direction,
  blocks: [Block],
) -> Bool {
  (every one in blocks { is_block_of(load, after_stop, direction, one) })
    and every i in 0..load.size {
      if is_aboard(load, after_stop, i) {
        any one in blocks { one.at == i }
      }
    }
}

spec fn blocks_meet(a: Block, b: Block) -> Bool {
  5 * (min(a.face.end, b.face.end) - max(a.face.start, b.face.start))
    >= min(a.face.end - a.face.start, b.face.end - b.face.start)
}

spec fn passes_all(blocks: [Block], span: Span, mm: Int) -> Bool {
  every one in blocks { not one.crosses(span, mm) }
}

spec fn is_open(gap: Gap, blocks: [Block]) -> Bool {
  opaque
  any mm in gap.face.start..gap.face.end { passes_all(blocks, gap.span, mm) }
}

spec fn blocks_hold(blocks: [Block], first: Block, second: Block, direction: Direction) -> Bool {
  blocks_meet(first, second) and is_open(between(first, second, direction), blocks)
}

proof fn lane_is_enough(one: Block, blocks: [Block], lane: [Block], gap: Gap) {
  require every other in lane { blocks.has(other) }
  require every other in blocks {
    if max(other.face.start, one.face.start) < min(other.face.end, one.face.end) { lane.has(other) }
  }

  require one.face.start <= gap.face.start, gap.face.end <= one.face.end

  claim is_open(gap, lane) == is_open(gap, blocks)
}

proof fn lines_agree(
  load: [Placed],
  after_stop: Int,
  direction: Direction,
  blocks: [Block],
  span: Span,
  mm: Int,
) {
  require are_blocks_of(load, after_stop, direction, blocks)

  claim passes_all(blocks, span, mm)
    == is_clear(load, after_stop, direction, span.start, span.end, mm)
}

proof fn holds_agree(
  load: [Placed],
  after_stop: Int,
  direction: Direction,
  blocks: [Block],
  first: Block,
  second: Block,
) {
  require are_blocks_of(load, after_stop, direction, blocks)
  require is_block_of(load, after_stop, direction, first),
    is_block_of(load, after_stop, direction, second)

  claim blocks_hold(blocks, first, second, direction)
    == would_hold(load, after_stop, load[first.at], load[second.at], direction)
}

// Whether a gap runs up to a block from a wall, or from a block that would hold it.
spec fn is_gap_before(one: Block, blocks: [Block], direction: Direction, gap: Gap) -> Bool {
  gap.direction == direction
    and gap.after == one.at
    and gap.span.end == one.span.start
    and gap.span.start >= 0
    and if gap.before is some(at) {
      gap.span.start <= gap.span.end and any other in blocks {
        other.at == at
          and gap == between(other, one, direction)
          and blocks_hold(blocks, other, one, direction)
      }
    } else {
      gap.span.start == 0 and gap.face == one.face
    }
}

// Whether it runs from the nearest such thing.
spec fn is_nearest_before(one: Block, blocks: [Block], direction: Direction, gap: Gap) -> Bool {
  is_gap_before(one, blocks, direction, gap) and every other in blocks {
    not (gap.span.start < other.span.end <= gap.span.end
      and blocks_hold(blocks, other, one, direction))
  }
}

spec fn is_gap_after(
  one: Block,
  blocks: [Block],
  direction: Direction,
  far_wall: Int,
  gap: Gap,
) -> Bool {
  gap.direction == direction
    and gap.before == one.at
    and gap.span.start == one.span.end
    and gap.span.end <= far_wall
    and if gap.after is some(at) {
      gap.span.start <= gap.span.end and any other in blocks {
        other.at == at
          and gap == between(one, other, direction)
          and blocks_hold(blocks, one, other, direction)
      }
    } else {
      gap.span.end == far_wall and gap.face == one.face
    }
}

spec fn is_nearest_after(
  one: Block,
  blocks: [Block],
  direction: Direction,
  far_wall: Int,
  gap: Gap,
) -> Bool {
  is_gap_after(one, blocks, direction, far_wall, gap) and every other in blocks {
    not (gap.span.start <= other.span.start < gap.span.end
      and blocks_hold(blocks, one, other, direction))
  }
}

proof fn nearest_before_stops(
  truck: Truck,
  load: [Placed],
  after_stop: Int,
  direction: Direction,
  blocks: [Block],
  one: Block,
  gap: Gap,
) {
  require are_blocks_of(load, after_stop, direction, blocks),
    is_block_of(load, after_stop, direction, one)
  require is_nearest_before(one, blocks, direction, gap)

  spec slide = Slide { at: one.at, way: Way { direction, is_onward: false } }
  claim stops(truck.floor, load, after_stop, gap, slide)
  claim if can_slide(truck.floor, load, after_stop, slide, truck.max_gap_mm + 1) {
    gap.span.end - gap.span.start > truck.max_gap_mm
  }
}

proof fn nearest_after_stops(
  truck: Truck,
  load: [Placed],
  after_stop: Int,
  direction: Direction,
  blocks: [Block],
  one: Block,
  gap: Gap,
) {
  require are_blocks_of(load, after_stop, direction, blocks),
    is_block_of(load, after_stop, direction, one)
  require is_nearest_after(one, blocks, direction, far_wall_of(truck.floor, direction), gap)

  spec slide = Slide { at: one.at, way: Way { direction, is_onward: true } }
  claim stops(truck.floor, load, after_stop, gap, slide)
  claim if can_slide(truck.floor, load, after_stop, slide, truck.max_gap_mm + 1) {
    gap.span.end - gap.span.start > truck.max_gap_mm
  }
}
