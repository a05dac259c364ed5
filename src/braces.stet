// Finds the gaps that pallets could slide into.
import ./plan { Plan }
import ./stowage { Placed }
import ./truck { Floor, Truck }

part crew, pushing, proofs/braces, proofs/pushing, proofs/room

pub type Direction = lengthwise | sideways

pub data Span { start: Int, end: Int }

pub fn Span.size(self) -> Int { @end - @start }

fn Span.shared_with(self, other: Span) -> Span {
  Span { start: max(@start, other.start), end: min(@end, other.end) }
}

// A space between two pallets, which are given by their positions in the load. None stands for a
// wall or the door.
pub data Gap {
  direction: Direction,
  before: Size?,  // What's ahead of it, or to its left.
  after: Size?,
  span: Span,  // Where it lies in its direction.
  face: Span,  // Where it lies in the other.
}

// A rectangle of the floor.
pub data Area { along: Span, across: Span }

// Returns what a brace in the gap takes up.
pub fn Gap.area(self) -> Area {
  match @direction {
    :lengthwise => Area { along: @span, across: @face }
    :sideways => Area { along: @face, across: @span }
  }
}

// The spec functions from here to `is_braced` say which gaps need braces, in terms of the pallets.
spec fn start_of(p: Placed, direction: Direction) -> Int {
  if direction is :lengthwise { p.front } else { p.left }
}

spec fn end_of(p: Placed, direction: Direction) -> Int {
  if direction is :lengthwise { p.front + stowage.along(p) } else { p.left + stowage.across(p) }
}

spec fn far_wall_of(floor: Floor, direction: Direction) -> Int {
  if direction is :lengthwise { floor.length_mm } else { floor.width_mm }
}

// Whether two pallets would meet along a fifth of either one's side.
spec fn would_meet(a: Placed, b: Placed, direction: Direction) -> Bool {
  side: Direction = if direction is :lengthwise { :sideways } else { :lengthwise }
  shared = min(end_of(a, side), end_of(b, side)) - max(start_of(a, side), start_of(b, side))
  5 * shared >= end_of(a, side) - start_of(a, side)
    or 5 * shared >= end_of(b, side) - start_of(b, side)
}

spec fn is_aboard(load: [Placed], after_stop: Int, at: Int) -> Bool {
  0 <= at < load.size and load[at].pallet.stop > after_stop
}

// Whether no pallet stands on the line that runs from..to, at `mm` in the other direction.
spec fn is_clear(
  load: [Placed],
  after_stop: Int,
  direction: Direction,
  from: Int,
  to: Int,
  mm: Int,
) -> Bool {
  side: Direction = if direction is :lengthwise { :sideways } else { :lengthwise }
  every i in 0..load.size {
    if is_aboard(load, after_stop, i) and start_of(load[i], side) <= mm < end_of(load[i], side) {
      end_of(load[i], direction) <= from or to <= start_of(load[i], direction)
    }
  }
}

// Whether a pallet and one that's behind it, or to its right, would meet, and those that stand
// between them leave some of their shared width clear.
spec fn would_hold(
  load: [Placed],
  after_stop: Int,
  a: Placed,
  b: Placed,
  direction: Direction,
) -> Bool {
  opaque
  side: Direction = if direction is :lengthwise { :sideways } else { :lengthwise }
  near = max(start_of(a, side), start_of(b, side))
  far = min(end_of(a, side), end_of(b, side))
  would_meet(a, b, direction) and any mm in near..far {
    is_clear(load, after_stop, direction, end_of(a, direction), start_of(b, direction), mm)
  }
}

// One of the four ways that a pallet could slide. Onward is toward the door or the right wall.
data Slide { at: Size, direction: Direction, is_onward: Bool }

// Whether a pallet can go that far without passing a wall, or a pallet that would hold it.
spec fn can_slide(floor: Floor, load: [Placed], after_stop: Int, slide: Slide, mm: Int) -> Bool {
  opaque
  if not is_aboard(load, after_stop, slide.at) { return false }
  direction = slide.direction
  p = load[slide.at]
  start = start_of(p, direction)
  end = end_of(p, direction)
  (if slide.is_onward { end + mm <= far_wall_of(floor, direction) } else { start - mm >= 0 })
    and every i in 0..load.size {
      if is_aboard(load, after_stop, i) {
        if slide.is_onward {
          not (end <= start_of(load[i], direction) < end + mm
            and would_hold(load, after_stop, p, load[i], direction))
        } else {
          not (start - mm < end_of(load[i], direction) <= start
            and would_hold(load, after_stop, load[i], p, direction))
        }
      }
    }
}

// Whether a gap runs just from one of the things that it names to the other, and both are there.
spec fn is_between_its_ends(floor: Floor, load: [Placed], after_stop: Int, gap: Gap) -> Bool {
  direction = gap.direction
  (if gap.before is some(at) {
    is_aboard(load, after_stop, at) and gap.span.start == end_of(load[at], direction)
  } else {
    gap.span.start == 0
  })
    and (if gap.after is some(at) {
      is_aboard(load, after_stop, at) and gap.span.end == start_of(load[at], direction)
    } else {
      gap.span.end == far_wall_of(floor, direction)
    })
    and (if gap.before is some(a) and gap.after is some(b) {
      would_hold(load, after_stop, load[a], load[b], direction)
    })
}

// Whether a brace in this gap takes up all the room that a pallet has to slide.
spec fn stops(floor: Floor, load: [Placed], after_stop: Int, gap: Gap, slide: Slide) -> Bool {
  opaque
  gap.direction == slide.direction
    and (if slide.is_onward { gap.before } else { gap.after }) == slide.at
    and is_between_its_ends(floor, load, after_stop, gap)
    and can_slide(floor, load, after_stop, slide, gap.span.end - gap.span.start)
}

spec fn is_needed(truck: Truck, load: [Placed], after_stop: Int, gap: Gap) -> Bool {
  opaque
  gap.span.end - gap.span.start > truck.max_gap_mm
    and any slide: Slide { stops(truck.floor, load, after_stop, gap, slide) }
}

// Whether some gap stops the slide, if that could go too far.
spec fn is_braced(
  truck: Truck,
  load: [Placed],
  after_stop: Int,
  gaps: [Gap],
  slide: Slide,
) -> Bool {
  if can_slide(truck.floor, load, after_stop, slide, truck.max_gap_mm + 1) {
    any gap in gaps { stops(truck.floor, load, after_stop, gap, slide) }
  }
}

// A pallet as it's seen when it slides in one direction.
data Block { at: Size, span: Span, face: Span }

fn block(at: Size, placed: Placed, direction: Direction) -> Block {
  along = Span { start: placed.front, end: placed.rear() }
  across = Span { start: placed.left, end: placed.right() }
  match direction {
    :lengthwise => Block { at, span: along, face: across }
    :sideways => Block { at, span: across, face: along }
  }
}

// A pallet would twist past a corner, so two only hold each other if they meet along at least a
// fifth of the shorter one's side.
fn can_hold(a: Block, b: Block) -> Bool {
  claim result == blocks_meet(a, b)

  5 * a.face.shared_with(b.face).size() >= min(a.face.size(), b.face.size())
}

// Whether the blocks that stand in a gap leave none of its width clear for a brace.
fn is_blocked(gap: Gap, blocks: [Block]) -> Bool {
  claim result == not is_open(gap, blocks)

  var edge = gap.face.start
  while edge < gap.face.end {
    // The blockers so far cover all of the width up to `edge`.
    invariant every mm in gap.face.start..edge { not passes_all(blocks, gap.span, mm) }

    blocker = blocks.first_where(one => one.crosses(gap.span, edge)) else return false
    edge = blocker.face.end
  }

  true
}

// Whether a block stands on the line that runs along `span`, at `mm` in the other direction.
fn Block.crosses(self, span: Span, mm: Int) -> Bool {
  @span.start < span.end and span.start < @span.end and @face.start <= mm < @face.end
}

// The braces to fit before one leg.
pub data Opening {
  after_stop: Int,
  wide: List<Gap>,
  narrow: List<Gap>,    // Each is in a line whose gaps add up to too much.
  put_back: List<Gap>,  // Each had to come out for the delivery.
}

// Returns what to fit before each leg but the last, which has no freight.
pub fn on_trip(plan: Plan) -> List<Opening> {
  spec legs = plan.legs
  claim result.size == legs.size - 1
  claim every placed in plan.load { placed.pallet.stop <= legs[result.size].after_stop }
  claim every at, opening in result {
    opening.after_stop == legs[at].after_stop
      and is_right(plan.truck, plan.load, in_place(plan.load, result[..at]), opening)
  }

  // The crew is never told to fit a brace where pallets stand across its whole width.
  claim every opening in result {
    have_room(plan.load, opening.after_stop, opening.wide + opening.narrow + opening.put_back)
  }

  var openings = List<Opening>(), braced = List<Gap>()
  for done, leg in plan.legs.first_items(plan.legs.size - 1) {
    invariant openings.size == done and braced == in_place(plan.load, openings)

    proof room_stays(plan.load, legs[max(done - 1, 0)].after_stop, leg.after_stop, braced)
    openings.push(start_leg(plan.truck, plan.load, leg.after_stop, edit braced))
  }

  openings
}

pub fn at_departure(plan: Plan) -> List<Gap> {
  var braced = List<Gap>()
  _ = start_leg(plan.truck, plan.load, 0, edit braced)
  braced
}

// Brings `braced` from the braces of the leg before to those of this one, and returns what to fit.
fn start_leg(truck: Truck, load: [Placed], after_stop: Int, edit braced: List<Gap>) -> Opening {
  proved require stowage.is_well_stowed(truck.floor, load)
  proved require have_room(load, after_stop, braced)
  claim result.after_stop == after_stop and is_right(truck, load, old braced, result)
  claim have_room(load, after_stop, braced) and have_room(load, after_stop, result.put_back)
  claim braced == still_in(load, old braced, result) + result.wide + result.narrow

  braced.retain(gap => keeps_its_ends(load, after_stop, gap))
  put_back = braced.filter(gap => comes_out(load, after_stop, gap))

  wide = on_leg(truck, load, after_stop).filter(gap => not braced.has(gap))
  braced += wide

  first_narrow = braced.size
  brace_narrow_gaps(truck, load, after_stop, edit braced)
  Opening { after_stop, wide, narrow: braced[first_narrow..], put_back }
}

fn keeps_its_ends(load: [Placed], after_stop: Int, gap: Gap) -> Bool {
  claim result == has_both_ends(load, after_stop, gap)

  [gap.before, gap.after].all(end => end is not some(at) or load[at].pallet.stop > after_stop)
}

// Whether any of a brace lies straight between the door and a pallet for this stop.
fn comes_out(load: [Placed], stop: Int, gap: Gap) -> Bool {
  claim result == is_in_the_way(load, stop, gap)

  area = gap.area()
  load.any(placed => {
    placed.pallet.stop == stop
      and area.along.end > placed.rear()
      and area.across.start < placed.right()
      and area.across.end > placed.left
  })
}

// Returns the gaps that are too wide on one leg: first the lengthwise ones, and then the sideways.
fn on_leg(truck: Truck, load: [Placed], after_stop: Int) -> List<Gap> {
  claim if stowage.is_well_stowed(truck.floor, load) { have_room(load, after_stop, result) }
  claim every slide: Slide { is_braced(truck, load, after_stop, result, slide) }
  claim every gap in result { is_needed(truck, load, after_stop, gap) }

  var gaps = List<Gap>()
  for direction in Direction.all { add_gaps(truck, load, after_stop, direction, edit gaps) }
  gaps
}

fn add_gaps(
  truck: Truck,
  load: [Placed],
  after_stop: Int,
  direction: Direction,
  edit gaps: List<Gap>,
) {
  claim every gap in old gaps { gaps.has(gap) }
  claim every gap in gaps {
    (old gaps).has(gap) or is_needed(truck, load, after_stop, gap)
  }

  claim if stowage.is_well_stowed(truck.floor, load) {
    every gap in gaps { (old gaps).has(gap) or has_room(load, after_stop, gap) }
  }

  claim every slide: Slide {
    if slide.direction == direction { is_braced(truck, load, after_stop, gaps, slide) }
  }

  blocks = blocks_aboard(load, after_stop, direction)
  for done, one in blocks {
    invariant every i in 0..done {
      is_braced(truck, load, after_stop, gaps, Slide {
        at: blocks[i].at,
        direction,
        is_onward: false,
      })
        and is_braced(truck, load, after_stop, gaps, Slide {
          at: blocks[i].at,
          direction,
          is_onward: true,
        })
    }

    [before, after] = gaps_around(truck.floor, one, blocks, direction)
    proof room_before_stops(truck, load, after_stop, direction, blocks, one, before)
    proof room_after_stops(truck, load, after_stop, direction, blocks, one, after)
    proof nearest_have_room(truck.floor, load, after_stop, direction, blocks, one, before, after)
    if before.span.size() > truck.max_gap_mm { gaps.push_unique(before) }
    if after.span.size() > truck.max_gap_mm { gaps.push_unique(after) }
  }
}

fn blocks_aboard(load: [Placed], after_stop: Int, direction: Direction) -> List<Block> {
  claim are_blocks_of(load, after_stop, direction, result)
  claim result.all_distinct(one => one.at)

  var blocks = List<Block>()
  for at, placed in load {
    if placed.pallet.stop > after_stop { blocks.push(block(at, placed, direction)) }
  }

  blocks
}

// Returns the space on each side of a block, up to the nearest thing that would stop it.
fn gaps_around(floor: Floor, one: Block, blocks: [Block], direction: Direction) -> [Gap; 2] {
  proved require every other in blocks { other.face.start < other.face.end }
  proved require one.face.start < one.face.end
  claim is_room_before(one, blocks, direction, result[0])
  claim is_room_after(one, blocks, direction, far_wall_of(floor, direction), result[1])

  // Only these could hold it, or stand between it and one that does.
  lane = blocks.filter(other => other.face.shared_with(one.face).size() > 0)

  span = one.span
  var before = gap_to_wall(floor, Way { direction, is_onward: false }, one)
  var after = gap_to_wall(floor, Way { direction, is_onward: true }, one)
  for done, other in lane {
    invariant is_gap_before(one, blocks, direction, before)
    invariant is_gap_after(one, blocks, direction, far_wall_of(floor, direction), after)

    // None of the blocks so far is nearer on either side, and would hold it.
    invariant every i in 0..done {
      not (before.span.start < lane[i].span.end <= span.start
        and blocks_hold(blocks, lane[i], one, direction))
    }

    invariant every i in 0..done {
      not (span.end <= lane[i].span.start < after.span.end
        and blocks_hold(blocks, one, lane[i], direction))
    }

    if not can_hold(one, other) { continue }
    proof lane_is_enough(one, blocks, lane, between(other, one, direction))
    proof lane_is_enough(one, blocks, lane, between(one, other, direction))
    if before.span.start < other.span.end <= span.start {
      gap = between(other, one, direction)
      if not is_blocked(gap, lane) { before = gap }
    }

    if span.end <= other.span.start < after.span.end {
      gap = between(one, other, direction)
      if not is_blocked(gap, lane) { after = gap }
    }
  }

  [before, after]
}

fn gap_to_wall(floor: Floor, way: Way, one: Block) -> Gap {
  (direction, face) = (way.direction, one.face)
  if way.is_onward {
    end = if direction is :lengthwise { floor.length_mm } else { floor.width_mm }
    Gap { direction, before: one.at, after: none, span: Span { start: one.span.end, end }, face }
  } else {
    end = one.span.start
    Gap { direction, before: none, after: one.at, span: Span { start: 0, end }, face }
  }
}

fn between(first: Block, second: Block, direction: Direction) -> Gap {
  Gap {
    direction,
    before: first.at,
    after: second.at,
    span: Span { start: first.span.end, end: second.span.start },
    face: first.face.shared_with(second.face),
  }
}
