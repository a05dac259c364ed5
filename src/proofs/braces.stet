// Why the gaps that are found among blocks are those that pallets could slide into.
part of braces

spec fn is_block_of(load: [Placed], after_stop: Int, direction: Direction, one: Block) -> Bool {
  side: Direction = if direction is :lengthwise { :sideways } else { :lengthwise }
  is_aboard(load, after_stop, one.at)
    and one.span.start == start_of(load[one.at], direction)
    and one.span.end == end_of(load[one.at], direction)
    and one.face.start == start_of(load[one.at], side)
    and one.face.end == end_of(load[one.at], side)
}

spec fn are_blocks_of(
  load: [Placed],
  after_stop: Int,
  direction: Direction,
  blocks: [Block],
) -> Bool {
  (every one in blocks { is_block_of(load, after_stop, direction, one) })
    and every i in 0..load.size {
      if is_aboard(load, after_stop, i) {
        any one in blocks { one.at == i }
      }
    }
}

spec fn blocks_hold(a: Block, b: Block) -> Bool {
  5 * (min(a.face.end, b.face.end) - max(a.face.start, b.face.start))
    >= min(a.face.end - a.face.start, b.face.end - b.face.start)
}

// Whether a gap runs up to a block from the nearest thing before it that would hold it.
spec fn is_room_before(one: Block, blocks: [Block], direction: Direction, gap: Gap) -> Bool {
  gap.direction == direction
    and gap.after == one.at
    and gap.span.end == one.span.start
    and gap.span.start >= 0
    and (if gap.before is some(at) {
      gap.span.start <= gap.span.end and any other in blocks {
        other.at == at and other.span.end == gap.span.start and blocks_hold(one, other)
      }
    } else {
      gap.span.start == 0
    })
    and every other in blocks {
      not (blocks_hold(one, other) and gap.span.start < other.span.end <= gap.span.end)
    }
}

spec fn is_room_after(
  one: Block,
  blocks: [Block],
  direction: Direction,
  far_wall: Int,
  gap: Gap,
) -> Bool {
  gap.direction == direction
    and gap.before == one.at
    and gap.span.start == one.span.end
    and gap.span.end <= far_wall
    and (if gap.after is some(at) {
      gap.span.start <= gap.span.end and any other in blocks {
        other.at == at and other.span.start == gap.span.end and blocks_hold(one, other)
      }
    } else {
      gap.span.end == far_wall
    })
    and every other in blocks {
      not (blocks_hold(one, other) and gap.span.start <= other.span.start < gap.span.end)
    }
}

proof fn room_before_stops(
  truck: Truck,
  load: [Placed],
  after_stop: Int,
  direction: Direction,
  blocks: [Block],
  one: Block,
  gap: Gap,
) {
  require are_blocks_of(load, after_stop, direction, blocks),
    is_block_of(load, after_stop, direction, one)
  require is_room_before(one, blocks, direction, gap)

  spec slide = Slide { at: one.at, direction, is_onward: false }
  claim stops(truck.floor, load, after_stop, gap, slide)
  claim if can_slide(truck.floor, load, after_stop, slide, truck.max_gap_mm + 1) {
    gap.span.end - gap.span.start > truck.max_gap_mm
  }
}

proof fn room_after_stops(
  truck: Truck,
  load: [Placed],
  after_stop: Int,
  direction: Direction,
  blocks: [Block],
  one: Block,
  gap: Gap,
) {
  require are_blocks_of(load, after_stop, direction, blocks),
    is_block_of(load, after_stop, direction, one)
  require is_room_after(one, blocks, direction, far_wall_of(truck.floor, direction), gap)

  spec slide = Slide { at: one.at, direction, is_onward: true }
  claim stops(truck.floor, load, after_stop, gap, slide)
  claim if can_slide(truck.floor, load, after_stop, slide, truck.max_gap_mm + 1) {
    gap.span.end - gap.span.start > truck.max_gap_mm
  }
}
