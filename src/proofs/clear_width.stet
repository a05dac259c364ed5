// Why every brace has some of its width clear. Between two pallets that's part of the rule. A brace
// only goes to a wall if no pallet holds its own, and then the middle of its width is clear: the
// nearest pallet on that line would meet enough of it, and have nothing in between.
part of braces

spec fn middle_of(one: Block) -> Int { one.face.start + (one.face.end - one.face.start) / 2 }

// Whether nothing but the wall would stop a block.
spec fn is_unheld(throw: Throw, blocks: [Block], one: Block) -> Bool {
  stowage.is_well_stowed(throw.floor, throw.load)
    and are_blocks_of(throw.load, throw.after_stop, throw.way.direction, blocks)
    and is_block_of(throw.load, throw.after_stop, throw.way.direction, one)
    and every other in blocks {
      if distance(throw.way, one, other) >= 0 { not is_held(throw.way, blocks, one, other) }
    }
}

proof fn middle_is_clear(throw: Throw, blocks: [Block], one: Block, other: Block) {
  require is_unheld(throw, blocks, one), blocks.has(other)
  decreases distance(throw.way, one, other)

  spec to_wall = gap_to_wall(throw.floor, throw.way, one)
  claim not other.crosses(to_wall.span, middle_of(one))

  if other.crosses(to_wall.span, middle_of(one)) {
    gap = gap_to(throw.way, one, other)
    if blocks.first_where(each => each.crosses(gap.span, middle_of(one))) is some(nearer) {
      middle_is_clear(throw, blocks, one, nearer)
    } else {
      prove passes_all(blocks, gap.span, middle_of(one))
    }
  }
}

proof fn wall_gap_has_clear_width(throw: Throw, blocks: [Block], one: Block) {
  require is_unheld(throw, blocks, one)

  spec gap = gap_to_wall(throw.floor, throw.way, one)
  claim has_clear_width(throw.load, throw.after_stop, gap)

  prove every other in blocks { not other.crosses(gap.span, middle_of(one)) } by {
    middle_is_clear(throw, blocks, one, other)
  }

  lines_agree(throw.load, throw.after_stop, throw.way.direction, blocks, gap.span, middle_of(one))
}

proof fn open_gap_has_clear_width(load: [Placed], after_stop: Int, blocks: [Block], gap: Gap) {
  require are_blocks_of(load, after_stop, gap.direction, blocks), is_open(gap, blocks)

  claim has_clear_width(load, after_stop, gap)
}

proof fn nearest_has_clear_width(
  floor: Floor,
  load: [Placed],
  after_stop: Int,
  way: Way,
  blocks: [Block],
  one: Block,
  gap: Gap,
) {
  require are_blocks_of(load, after_stop, way.direction, blocks)
  require is_block_of(load, after_stop, way.direction, one)
  require is_nearest_gap(floor, way, blocks, one, gap)

  claim if stowage.is_well_stowed(floor, load) { has_clear_width(load, after_stop, gap) }

  if stowage.is_well_stowed(floor, load) and way.pushed(gap) is none {
    wall_gap_has_clear_width(Throw { floor, load, after_stop, way }, blocks, one)
  }
}

// If any block would hold this one, the line through it is tighter than an open gap to the wall.
proof fn travel_has_clear_width(
  throw: Throw,
  blocks: [Block],
  travels: [Travel],
  braced: [Gap],
  at: Int,
) {
  require stowage.is_well_stowed(throw.floor, throw.load),
    have_clear_width(throw.load, throw.after_stop, braced)
  require are_in_order(throw, blocks), are_travels(throw.floor, throw.way, blocks, travels, braced)
  require 0 <= at < travels.size

  claim has_clear_width(throw.load, throw.after_stop, travels[at].gap)

  way = throw.way
  if travels[at].pushed is not none {
    open_gap_has_clear_width(throw.load, throw.after_stop, blocks, travels[at].gap)
  } else if not braced.has(travels[at].gap) {
    prove every i in 0..at { not is_held(way, blocks, blocks[at], blocks[i]) }

    wall_gap_has_clear_width(throw, blocks, blocks[at])
  }
}

// A delivery only takes pallets away.
proof fn width_stays_clear(load: [Placed], earlier: Int, later: Int, gaps: [Gap]) {
  require earlier <= later, have_clear_width(load, earlier, gaps)

  claim have_clear_width(load, later, gaps)
}
