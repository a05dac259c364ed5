// Braces the lines of narrow gaps along which a pallet could go too far, by pushing others.
part of braces

// One of the four ways that freight could be thrown. Onward is toward the door or the right wall.
data Way { direction: Direction, is_onward: Bool }

// How far a block can go, and how the line that stops it begins.
data Travel {
  mm: Int,
  gap: Gap,
  pushed: Size?,  // The block beyond the gap, by its position among the blocks. None is the wall.
}

// Adds braces until no pallet can go too far in any of the four ways.
fn brace_narrow_gaps(truck: Truck, load: [Placed], after_stop: Int, edit braced: List<Gap>) {
  claim braced.starts_with(old braced)

  for direction in Direction.all {
    for is_onward in [false, true] {
      brace_lines(truck, load, after_stop, Way { direction, is_onward }, edit braced)
    }
  }
}

// Works back from the wall, so a block's travel is known before those of any that could push it.
fn brace_lines(truck: Truck, load: [Placed], after_stop: Int, way: Way, edit braced: List<Gap>) {
  claim braced.starts_with(old braced)

  blocks = blocks_aboard(load, after_stop, way.direction)
    .sorted_by(one => if way.is_onward { -one.span.start } else { one.span.end })

  var travels = List<Travel>()
  while travels.size < blocks.size {
    travel = next_travel(truck.floor, way, blocks, travels, braced)
    travels.push(travel)
    if travel.mm <= truck.max_gap_mm { continue }

    at = widest_in_last_line(travels, braced)
    braced.push(travels[at].gap)

    // That block has less room now, and so may any after it.
    travels.truncate(at)
  }
}

// Returns the travel of the first block that has none yet. Of lines that stop it equally soon, it
// takes the one whose first gap is shortest.
fn next_travel(
  floor: Floor,
  way: Way,
  blocks: [Block],
  travels: [Travel],
  braced: [Gap],
) -> Travel {
  one = blocks[travels.size]
  own_braces = braced.filter(gap => (if way.is_onward { gap.before } else { gap.after }) == one.at)
  to_wall = gap_to_wall(floor, way, one)

  var least = Travel { mm: open_mm(to_wall, own_braces), gap: to_wall, pushed: none }
  for at, travel in travels {
    other = blocks[at]
    if not can_hold(one, other) { continue }
    gap = if way.is_onward {
      between(one, other, way.direction)
    } else {
      between(other, one, way.direction)
    }

    mm = open_mm(gap, own_braces) + travel.mm
    if mm <= least.mm { least = Travel { mm, gap, pushed: at } }
  }

  least
}

fn open_mm(gap: Gap, braced: [Gap]) -> Int {
  if braced.has(gap) { 0 } else { gap.span.size() }
}

// Follows the line that stops the last block, and returns the block that has its widest open gap.
// Of equals, it takes the gap that's nearest the front wall or the left wall.
fn widest_in_last_line(travels: [Travel], braced: [Gap]) -> Size {
  var at = travels.size - 1, widest = at
  while travels[at].pushed is some(next) {
    at = next
    if rank(travels[at].gap, braced) > rank(travels[widest].gap, braced) { widest = at }
  }

  widest
}

fn rank(gap: Gap, braced: [Gap]) -> (Int, Int) { (open_mm(gap, braced), -gap.span.start) }
