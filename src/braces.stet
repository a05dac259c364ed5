// Finds the gaps that pallets could slide into.
import ./stowage { Placed }
import ./truck { Truck }

pub type Direction = lengthwise | sideways

pub data Span { start: Int, end: Int }

pub fn Span.size(self) -> Int { @end - @start }

fn Span.shared_with(self, other: Span) -> Span {
  Span { start: max(@start, other.start), end: min(@end, other.end) }
}

// A space between two pallets, which are given by their positions in the load. None stands for a
// wall or the door.
pub data Gap {
  direction: Direction,
  before: Size?,  // What's ahead of it, or to its left.
  after: Size?,
  span: Span,  // Where it lies in its direction.
  face: Span,  // Where it lies in the other.
}

// A pallet as it's seen when it slides in one direction.
data Block { at: Size, span: Span, face: Span }

fn block(at: Size, placed: Placed, direction: Direction) -> Block {
  along = Span { start: placed.front, end: placed.rear() }
  across = Span { start: placed.left, end: placed.right() }
  match direction {
    :lengthwise => Block { at, span: along, face: across }
    :sideways => Block { at, span: across, face: along }
  }
}

// A pallet would twist past a corner, so two only hold each other if they meet along at least a
// fifth of the shorter one's side.
fn can_hold(a: Block, b: Block) -> Bool {
  5 * a.face.shared_with(b.face).size() >= min(a.face.size(), b.face.size())
}

// Returns the gaps that need braces on one leg: first the lengthwise ones, and then the sideways.
pub fn on_leg(truck: Truck, load: [Placed], after_stop: Int) -> List<Gap> {
  var gaps = List<Gap>()
  for direction in Direction.all {
    var blocks = List<Block>()
    for at, placed in load {
      if placed.pallet.stop > after_stop { blocks.push(block(at, placed, direction)) }
    }

    far_wall = if direction is :lengthwise { truck.floor.length_mm } else { truck.floor.width_mm }
    for one in blocks {
      for gap in gaps_around(one, blocks, direction, far_wall) {
        if gap.span.size() > truck.max_gap_mm { gaps.push_unique(gap) }
      }
    }
  }

  gaps
}

// Returns the space on each side of a block, up to the nearest thing that would stop it.
fn gaps_around(one: Block, blocks: [Block], direction: Direction, far_wall: Int) -> [Gap; 2] {
  (span, face) = (one.span, one.face)
  var before = Gap {
    direction,
    before: none,
    after: one.at,
    span: Span { start: 0, end: span.start },
    face,
  }

  var after = Gap {
    direction,
    before: one.at,
    after: none,
    span: Span { start: span.end, end: far_wall },
    face,
  }

  for other in blocks {
    if not can_hold(one, other) { continue }
    if before.span.start < other.span.end <= span.start { before = between(other, one, direction) }
    if span.end <= other.span.start < after.span.end { after = between(one, other, direction) }
  }

  [before, after]
}

fn between(first: Block, second: Block, direction: Direction) -> Gap {
  Gap {
    direction,
    before: first.at,
    after: second.at,
    span: Span { start: first.span.end, end: second.span.start },
    face: first.face.shared_with(second.face),
  }
}
