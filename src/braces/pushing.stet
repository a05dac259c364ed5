// Braces the lines of narrow gaps along which a pallet could go too far, by pushing others.
part of braces

// How far a block can go, and how the line that stops it begins.
data Travel {
  mm: Int,
  gap: Gap,
  pushed: Size?,  // The block beyond the gap, by its position among the blocks. None is the wall.
}

// Adds braces until no pallet can go too far in any of the four ways.
fn brace_narrow_gaps(truck: Truck, load: [Placed], after_stop: Int, edit braced: List<Gap>) {
  proved require stowage.is_well_stowed(truck.floor, load),
    have_clear_width(load, after_stop, braced)
  claim braced.starts_with(old braced) and have_clear_width(load, after_stop, braced)
  claim are_called_for(truck, load, after_stop, braced, (old braced).size)
  claim every way: Way { is_secure(truck, load, after_stop, way, braced) }

  for done, way in ways {
    invariant every i in 0..done { is_secure(truck, load, after_stop, ways[i], braced) }

    spec earlier = braced
    brace_one_way(truck, load, after_stop, way, edit braced)
    proof stays_secure(truck, load, after_stop, earlier, braced)
  }
}

// Works back from the wall, so a block's travel is known before those of any that could push it.
fn brace_one_way(truck: Truck, load: [Placed], after_stop: Int, way: Way, edit braced: List<Gap>) {
  proved require stowage.is_well_stowed(truck.floor, load),
    have_clear_width(load, after_stop, braced)
  claim braced.starts_with(old braced) and have_clear_width(load, after_stop, braced)
  claim are_called_for(truck, load, after_stop, braced, (old braced).size)
  claim is_secure(truck, load, after_stop, way, braced)

  spec throw = Throw { floor: truck.floor, load, after_stop, way }
  blocks = blocks_from_wall(load, after_stop, way)
  proof blocks_are_in_order(throw, blocks)

  var travels = List<Travel>()
  while travels.size < blocks.size {
    // Each travel so far is exact for the braces so far.
    invariant are_travels(throw.floor, way, blocks, travels, braced)

    // One that's over the limit is never kept.
    invariant every travel in travels { travel.mm <= truck.max_gap_mm }

    travel = next_travel(truck.floor, way, blocks, travels, braced)
    travels.push(travel)
    if travel.mm <= truck.max_gap_mm { continue }

    at = widest_in_last_line(travels, braced)
    proof widest_is_called_for(
      truck,
      load,
      after_stop,
      way,
      blocks,
      travels,
      braced,
      travels[at].gap,
    )
    proof earlier_travels_stand(throw, blocks, travels, braced, at)
    proof travel_has_clear_width(throw, blocks, travels, braced, at)
    braced.push(travels[at].gap)

    // That block can't go as far now, and nor may some that come after it.
    travels.truncate(at)
  }

  proof travels_secure(truck, load, after_stop, way, blocks, travels, braced)
}

fn blocks_from_wall(load: [Placed], after_stop: Int, way: Way) -> List<Block> {
  claim are_blocks_of(load, after_stop, way.direction, result)
  claim result.all_distinct(one => one.at)
  claim every j in 0..result.size {
    every i in 0..j { nearness(way, result[i]) <= nearness(way, result[j]) }
  }

  blocks_aboard(load, after_stop, way.direction)
    .sorted_by(one => if way.is_onward { -one.span.start } else { one.span.end })
}

// Returns the travel of the first block that has none yet. Of lines that stop it equally soon, it
// takes the one whose first gap is shortest.
fn next_travel(
  floor: Floor,
  way: Way,
  blocks: [Block],
  travels: [Travel],
  braced: [Gap],
) -> Travel {
  claim is_travel(floor, way, blocks, travels, braced, result)

  one = blocks[travels.size]
  own_braces = braced.filter(gap => way.pusher(gap) == one.at)
  to_wall = gap_to_wall(floor, way, one)

  var least = Travel { mm: open_mm(to_wall, own_braces), gap: to_wall, pushed: none }

  // The nearest blocks come first, so few gaps have to be searched for blockers.
  for at, travel in reverse travels {
    invariant is_reached(floor, way, blocks, travels, braced, least)
    invariant least.mm <= play(to_wall, braced)
    invariant every i in at..travels.size {
      if is_held(way, blocks, one, blocks[i]) {
        least.mm <= play(gap_to(way, one, blocks[i]), braced) + travels[i].mm
      }
    }

    other = blocks[at]
    if not one.meets(other) { continue }
    gap = gap_to(way, one, other)
    mm = open_mm(gap, own_braces) + travel.mm
    is_sooner = mm < least.mm or (mm == least.mm and least.pushed is none)
    if is_sooner and not is_blocked(gap, blocks) { least = Travel { mm, gap, pushed: at } }
  }

  least
}

fn open_mm(gap: Gap, braced: [Gap]) -> Int {
  if braced.has(gap) { 0 } else { gap.span.size() }
}

// Follows the line that stops the last block, and returns the block that has its widest open gap.
// Of equals, it takes the gap that's nearest the front wall or the left wall.
fn widest_in_last_line(travels: [Travel], braced: [Gap]) -> Size {
  proved require travels.size > 0 and lead_to_the_wall(travels)
  spec line = line_of(travels, travels.size - 1)
  claim result < travels.size and line.has(travels[result].gap)
  claim every gap in line { outranks(travels[result].gap, gap, braced) }

  var at = travels.size - 1, widest = at
  while travels[at].pushed is some(next) {
    invariant line.has(travels[widest].gap)
      and outranks(travels[widest].gap, travels[at].gap, braced)
    invariant every gap in line_of(travels, at) { line.has(gap) }
    invariant every gap in line {
      outranks(travels[widest].gap, gap, braced) or line_of(travels, at).has(gap)
    }

    at = next
    if rank(travels[at].gap, braced) > rank(travels[widest].gap, braced) { widest = at }
  }

  widest
}

fn rank(gap: Gap, braced: [Gap]) -> (Int, Int) { (open_mm(gap, braced), -gap.span.start) }
