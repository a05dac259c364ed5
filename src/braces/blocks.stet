// The pallets as they're seen in one direction, and the gaps between them.
part of braces

// A pallet as it's seen when it slides in one direction.
data Block { at: Size, span: Span, face: Span }

fn block(at: Size, placed: Placed, direction: Direction) -> Block {
  along = Span { start: placed.front, end: placed.rear() }
  across = Span { start: placed.left, end: placed.right() }
  match direction {
    :lengthwise => Block { at, span: along, face: across }
    :sideways => Block { at, span: across, face: along }
  }
}

fn blocks_aboard(load: [Placed], after_stop: Int, direction: Direction) -> List<Block> {
  claim are_blocks_of(load, after_stop, direction, result)
  claim result.all_distinct(one => one.at)

  var blocks = List<Block>()
  for at, placed in load {
    if placed.pallet.stop > after_stop { blocks.push(block(at, placed, direction)) }
  }

  blocks
}

// Whether two blocks have at least a fifth of the shorter face in common. With less, one would
// twist past the other's corner. Two that meet hold each other, unless their gap `is_blocked`.
fn Block.meets(self, other: Block) -> Bool {
  claim result == blocks_meet(self, other)

  5 * @face.shared_with(other.face).size() >= min(@face.size(), other.face.size())
}

// Whether the blocks that stand in a gap leave none of its width clear for a brace.
fn is_blocked(gap: Gap, blocks: [Block]) -> Bool {
  claim result == not is_open(gap, blocks)

  var edge = gap.face.start
  while edge < gap.face.end {
    // The blockers so far cover all of the width up to `edge`.
    invariant every mm in gap.face.start..edge { not passes_all(blocks, gap.span, mm) }

    blocker = blocks.first_where(one => one.crosses(gap.span, edge)) else return false
    edge = blocker.face.end
  }

  true
}

// Whether a block stands on the line that runs along `span`, at `mm` in the other direction.
fn Block.crosses(self, span: Span, mm: Int) -> Bool {
  @span.start < span.end and span.start < @span.end and @face.start <= mm < @face.end
}

fn gap_to_wall(floor: Floor, way: Way, one: Block) -> Gap {
  (direction, face) = (way.direction, one.face)
  if way.is_onward {
    end = if direction is :lengthwise { floor.length_mm } else { floor.width_mm }
    Gap { direction, before: one.at, after: none, span: Span { start: one.span.end, end }, face }
  } else {
    end = one.span.start
    Gap { direction, before: none, after: one.at, span: Span { start: 0, end }, face }
  }
}

fn between(first: Block, second: Block, direction: Direction) -> Gap {
  Gap {
    direction,
    before: first.at,
    after: second.at,
    span: Span { start: first.span.end, end: second.span.start },
    face: first.face.shared_with(second.face),
  }
}

fn gap_to(way: Way, one: Block, other: Block) -> Gap {
  if way.is_onward {
    between(one, other, way.direction)
  } else {
    between(other, one, way.direction)
  }
}
