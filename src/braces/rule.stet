// What the list of braces has to say, in terms of the pallets. Nothing here runs. It goes from
// which pallets hold each other, to how far one can slide, to how far it can push others, to what a
// crew has fitted, and `is_right` at the end puts those together.
part of braces

spec fn start_of(p: Placed, direction: Direction) -> Int {
  if direction is :lengthwise { p.front } else { p.left }
}

spec fn end_of(p: Placed, direction: Direction) -> Int {
  if direction is :lengthwise { p.front + stowage.along(p) } else { p.left + stowage.across(p) }
}

spec fn other_direction(direction: Direction) -> Direction {
  if direction is :lengthwise { :sideways } else { :lengthwise }
}

spec fn far_wall_of(floor: Floor, direction: Direction) -> Int {
  if direction is :lengthwise { floor.length_mm } else { floor.width_mm }
}

// Whether two pallets would meet along a fifth of either one's side.
spec fn would_meet(a: Placed, b: Placed, direction: Direction) -> Bool {
  side = other_direction(direction)
  shared = min(end_of(a, side), end_of(b, side)) - max(start_of(a, side), start_of(b, side))
  5 * shared >= end_of(a, side) - start_of(a, side)
    or 5 * shared >= end_of(b, side) - start_of(b, side)
}

spec fn is_aboard(load: [Placed], after_stop: Int, at: Int) -> Bool {
  0 <= at < load.size and load[at].pallet.stop > after_stop
}

// Whether no pallet stands on the line that runs from..to, at `mm` in the other direction.
spec fn is_clear(
  load: [Placed],
  after_stop: Int,
  direction: Direction,
  from: Int,
  to: Int,
  mm: Int,
) -> Bool {
  side = other_direction(direction)
  every i in 0..load.size {
    if is_aboard(load, after_stop, i) and start_of(load[i], side) <= mm < end_of(load[i], side) {
      end_of(load[i], direction) <= from or to <= start_of(load[i], direction)
    }
  }
}

// Whether a pallet and one that's behind it, or to its right, would meet, and those that stand
// between them leave some of their shared width clear.
spec fn would_hold(
  load: [Placed],
  after_stop: Int,
  a: Placed,
  b: Placed,
  direction: Direction,
) -> Bool {
  opaque
  side = other_direction(direction)
  near = max(start_of(a, side), start_of(b, side))
  far = min(end_of(a, side), end_of(b, side))
  would_meet(a, b, direction) and any mm in near..far {
    is_clear(load, after_stop, direction, end_of(a, direction), start_of(b, direction), mm)
  }
}

// A pallet, by its position in the load, that's thrown one way.
data Slide { at: Size, way: Way }

// Whether a pallet can go that far without passing a wall, or a pallet that would hold it.
spec fn can_slide(floor: Floor, load: [Placed], after_stop: Int, slide: Slide, mm: Int) -> Bool {
  opaque
  if not is_aboard(load, after_stop, slide.at) { return false }
  direction = slide.way.direction
  p = load[slide.at]
  start = start_of(p, direction)
  end = end_of(p, direction)
  (if slide.way.is_onward { end + mm <= far_wall_of(floor, direction) } else { start - mm >= 0 })
    and every i in 0..load.size {
      if is_aboard(load, after_stop, i) {
        if slide.way.is_onward {
          not (end <= start_of(load[i], direction) < end + mm
            and would_hold(load, after_stop, p, load[i], direction))
        } else {
          not (start - mm < end_of(load[i], direction) <= start
            and would_hold(load, after_stop, load[i], p, direction))
        }
      }
    }
}

// Whether a gap runs just from one of the things that it names to the other, and both are there.
spec fn is_between_its_ends(floor: Floor, load: [Placed], after_stop: Int, gap: Gap) -> Bool {
  direction = gap.direction
  (if gap.before is some(at) {
    is_aboard(load, after_stop, at) and gap.span.start == end_of(load[at], direction)
  } else {
    gap.span.start == 0
  })
    and (if gap.after is some(at) {
      is_aboard(load, after_stop, at) and gap.span.end == start_of(load[at], direction)
    } else {
      gap.span.end == far_wall_of(floor, direction)
    })
    and (if gap.before is some(a) and gap.after is some(b) {
      would_hold(load, after_stop, load[a], load[b], direction)
    })
}

// Whether a brace in this gap takes up all the distance that a pallet could slide.
spec fn stops(floor: Floor, load: [Placed], after_stop: Int, gap: Gap, slide: Slide) -> Bool {
  opaque
  gap.direction == slide.way.direction
    and (if slide.way.is_onward { gap.before } else { gap.after }) == slide.at
    and is_between_its_ends(floor, load, after_stop, gap)
    and can_slide(floor, load, after_stop, slide, gap.span.end - gap.span.start)
}

spec fn is_needed(truck: Truck, load: [Placed], after_stop: Int, gap: Gap) -> Bool {
  opaque
  gap.span.end - gap.span.start > truck.max_gap_mm
    and any slide: Slide { stops(truck.floor, load, after_stop, gap, slide) }
}

// Whether some gap stops the slide, if that could go too far.
spec fn is_braced(
  truck: Truck,
  load: [Placed],
  after_stop: Int,
  gaps: [Gap],
  slide: Slide,
) -> Bool {
  if can_slide(truck.floor, load, after_stop, slide, truck.max_gap_mm + 1) {
    any gap in gaps { stops(truck.floor, load, after_stop, gap, slide) }
  }
}

// The freight that's aboard on one leg, as it's thrown one way.
spec data Throw { floor: Floor, load: List<Placed>, after_stop: Int, way: Way }

// Whether a gap runs from a pallet to a wall or to a pallet that would hold it, and is as broad as
// they have in common.
spec fn is_gap(throw: Throw, gap: Gap) -> Bool {
  load = throw.load
  side = other_direction(gap.direction)
  some(a) = throw.way.pusher(gap) else return false
  b = throw.way.pushed(gap) else a
  gap.direction == throw.way.direction
    and gap.span.start <= gap.span.end
    and is_between_its_ends(throw.floor, load, throw.after_stop, gap)
    and gap.face.start == max(start_of(load[a], side), start_of(load[b], side))
    and gap.face.end == min(end_of(load[a], side), end_of(load[b], side))
}

// How much a gap can close.
spec fn play(gap: Gap, braced: [Gap]) -> Int {
  if braced.has(gap) { 0 } else { gap.span.end - gap.span.start }
}

// Whether each pallet could move by its own amount, with no gap closing by more than its play.
spec fn can_move(throw: Throw, braced: [Gap], moves: [Int]) -> Bool {
  every gap: Gap {
    if is_gap(throw, gap) {
      moved(moves, throw.way.pusher(gap)) - moved(moves, throw.way.pushed(gap)) <= play(gap, braced)
    }
  }
}

spec fn moved(moves: [Int], end: Size?) -> Int {
  if end is some(at) { moves.get(at) else 0 } else { 0 }
}

// Whether no pallet goes too far, however they all move.
spec fn is_secure(truck: Truck, load: [Placed], after_stop: Int, way: Way, braced: [Gap]) -> Bool {
  opaque
  every moves: List<Int> {
    if can_move(Throw { floor: truck.floor, load, after_stop, way }, braced, moves) {
      every at in 0..load.size {
        if is_aboard(load, after_stop, at) { moved(moves, at) <= truck.max_gap_mm }
      }
    }
  }
}

// Whether gaps lead from a pallet to the wall, each from the pallet that the one before pushes.
spec fn is_line(throw: Throw, from: Size?, line: [Gap]) -> Bool {
  gap = line.first() else return from is none
  is_gap(throw, gap)
    and throw.way.pusher(gap) == from
    and is_line(throw, throw.way.pushed(gap), line[1..])
}

// How far a line's first pallet goes before the line is tight.
spec fn slack(line: [Gap], braced: [Gap]) -> Int { line.sum(gap => play(gap, braced)) }

// Whether a line stops its first pallet as soon as any does, and still lets it go too far.
spec fn is_too_slack(throw: Throw, max_gap_mm: Int, braced: [Gap], line: [Gap]) -> Bool {
  first = line.first() else return false
  from = throw.way.pusher(first)
  is_line(throw, from, line) and slack(line, braced) > max_gap_mm and every other: [Gap] {
    if is_line(throw, from, other) { slack(other, braced) >= slack(line, braced) }
  }
}

// Whether one gap has more play than another, or as much and is no further from the near wall.
spec fn outranks(gap: Gap, other: Gap, braced: [Gap]) -> Bool {
  play(gap, braced) > play(other, braced)
    or (play(gap, braced) == play(other, braced) and gap.span.start <= other.span.start)
}

spec data Line { way: Way, gaps: List<Gap> }

spec fn is_called_for(
  truck: Truck,
  load: [Placed],
  after_stop: Int,
  braced: [Gap],
  gap: Gap,
) -> Bool {
  opaque
  any line: Line {
    throw = Throw { floor: truck.floor, load, after_stop, way: line.way }
    is_too_slack(throw, truck.max_gap_mm, braced, line.gaps)
      and line.gaps.has(gap)
      and every other in line.gaps { outranks(gap, other, braced) }
  }
}

// Whether each brace from `first` on is in the widest open gap of a line that the braces before it
// leave too slack.
spec fn are_called_for(
  truck: Truck,
  load: [Placed],
  after_stop: Int,
  braced: [Gap],
  first: Int,
) -> Bool {
  every at, gap in braced {
    if at >= first { is_called_for(truck, load, after_stop, braced[..at], gap) }
  }
}

spec fn has_both_ends(load: [Placed], after_stop: Int, gap: Gap) -> Bool {
  (if gap.before is some(at) { is_aboard(load, after_stop, at) })
    and (if gap.after is some(at) { is_aboard(load, after_stop, at) })
}

// Whether a pallet for this stop runs into a brace on its way to the door.
spec fn is_in_the_way(load: [Placed], stop: Int, gap: Gap) -> Bool {
  opaque
  along = if gap.direction is :lengthwise { gap.span } else { gap.face }
  across = if gap.direction is :lengthwise { gap.face } else { gap.span }
  any p in load {
    p.pallet.stop == stop
      and end_of(p, :lengthwise) < along.end
      and start_of(p, :sideways) < across.end
      and across.start < end_of(p, :sideways)
  }
}

// Whether a brace takes up the square millimeter at (x, y).
spec fn takes_up(gap: Gap, x: Int, y: Int) -> Bool {
  if gap.direction is :lengthwise {
    gap.span.start <= x < gap.span.end and gap.face.start <= y < gap.face.end
  } else {
    gap.face.start <= x < gap.face.end and gap.span.start <= y < gap.span.end
  }
}

// No pallet meets a brace between its place and the door, unless that's counted as in the way.
pub proof fn no_brace_is_overlooked(load: [Placed], at: Size, gap: Gap, x: Int, y: Int) {
  require at < load.size, takes_up(gap, x, y)
  require stowage.passes_over(load[at], x, y), not stowage.covers(load[at], x, y)
  claim is_in_the_way(load, load[at].pallet.stop, gap)
}

// Whether some of a brace's width is clear of pallets, from one of its ends to the other.
spec fn has_clear_width(load: [Placed], after_stop: Int, gap: Gap) -> Bool {
  opaque
  any mm in gap.face.start..gap.face.end {
    is_clear(load, after_stop, gap.direction, gap.span.start, gap.span.end, mm)
  }
}

spec fn have_clear_width(load: [Placed], after_stop: Int, gaps: [Gap]) -> Bool {
  every gap in gaps { has_clear_width(load, after_stop, gap) }
}

// The braces that are in when a crew has made a delivery, and put back those that it was told to.
spec fn still_in(load: [Placed], earlier: [Gap], opening: Opening) -> [Gap] {
  earlier.filter(gap => {
    has_both_ends(load, opening.after_stop, gap)
      and (not is_in_the_way(load, opening.after_stop, gap) or opening.put_back.has(gap))
  })
}

// The braces that are in when a crew has done all that these openings say.
spec fn in_place(load: [Placed], openings: [Opening]) -> [Gap] {
  last = openings.last() else return []
  still_in(load, in_place(load, openings[..openings.size - 1]), last) + last.wide + last.narrow
}

// Whether an opening is right for a crew that arrives with the `earlier` braces in.
spec fn is_right(truck: Truck, load: [Placed], earlier: [Gap], opening: Opening) -> Bool {
  opaque
  stop = opening.after_stop
  fitted = still_in(load, earlier, opening) + opening.wide + opening.narrow

  // A pallet that could slide too far has a brace in, and no wide gap is listed for nothing.
  (every slide: Slide { is_braced(truck, load, stop, fitted, slide) })
    and (every gap in opening.wide { is_needed(truck, load, stop, gap) })
    // Nor can one go too far by pushing others.
    and (every way: Way { is_secure(truck, load, stop, way, fitted) })
    // A narrow gap is braced only in a line whose gaps add up to too much.
    and are_called_for(truck, load, stop, fitted, fitted.size - opening.narrow.size)
    // The braces to put back are just those that came out, and still have both their ends.
    and every gap: Gap {
      opening.put_back.has(gap)
        == (earlier.has(gap) and has_both_ends(load, stop, gap) and is_in_the_way(load, stop, gap))
    }
}
