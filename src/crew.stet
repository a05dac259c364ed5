// Says which braces are in when a crew does as the list says, and what the list has to say.
part of braces

spec fn has_both_ends(load: [Placed], after_stop: Int, gap: Gap) -> Bool {
  (if gap.before is some(at) { is_aboard(load, after_stop, at) })
    and (if gap.after is some(at) { is_aboard(load, after_stop, at) })
}

// Whether a pallet for this stop runs into a brace on its way to the door.
spec fn is_in_the_way(load: [Placed], stop: Int, gap: Gap) -> Bool {
  opaque
  along = if gap.direction is :lengthwise { gap.span } else { gap.face }
  across = if gap.direction is :lengthwise { gap.face } else { gap.span }
  any p in load {
    p.pallet.stop == stop
      and end_of(p, :lengthwise) < along.end
      and start_of(p, :sideways) < across.end
      and across.start < end_of(p, :sideways)
  }
}

// Whether a brace takes up the square millimeter at (x, y).
spec fn takes_up(gap: Gap, x: Int, y: Int) -> Bool {
  if gap.direction is :lengthwise {
    gap.span.start <= x < gap.span.end and gap.face.start <= y < gap.face.end
  } else {
    gap.face.start <= x < gap.face.end and gap.span.start <= y < gap.span.end
  }
}

// No pallet meets a brace between its place and the door, unless that's counted as in the way.
pub proof fn no_brace_is_overlooked(load: [Placed], at: Size, gap: Gap, x: Int, y: Int) {
  require at < load.size, takes_up(gap, x, y)
  require stowage.passes_over(load[at], x, y), not stowage.covers(load[at], x, y)
  claim is_in_the_way(load, load[at].pallet.stop, gap)
}

// Whether some of a brace's width is clear of pallets, from one of its ends to the other.
spec fn has_room(load: [Placed], after_stop: Int, gap: Gap) -> Bool {
  opaque
  any mm in gap.face.start..gap.face.end {
    is_clear(load, after_stop, gap.direction, gap.span.start, gap.span.end, mm)
  }
}

spec fn have_room(load: [Placed], after_stop: Int, gaps: [Gap]) -> Bool {
  every gap in gaps { has_room(load, after_stop, gap) }
}

// The braces that are in when a crew has made a delivery, and put back those that it was told to.
spec fn still_in(load: [Placed], earlier: [Gap], opening: Opening) -> [Gap] {
  earlier.filter(gap => {
    has_both_ends(load, opening.after_stop, gap)
      and (not is_in_the_way(load, opening.after_stop, gap) or opening.put_back.has(gap))
  })
}

// The braces that are in when a crew has done all that these openings say.
spec fn in_place(load: [Placed], openings: [Opening]) -> [Gap] {
  last = openings.last() else return []
  still_in(load, in_place(load, openings[..openings.size - 1]), last) + last.wide + last.narrow
}

// Whether an opening is right for a crew that arrives with the `earlier` braces in.
spec fn is_right(truck: Truck, load: [Placed], earlier: [Gap], opening: Opening) -> Bool {
  opaque
  stop = opening.after_stop
  fitted = still_in(load, earlier, opening) + opening.wide + opening.narrow

  // A pallet that could slide too far has a brace in, and no wide gap is listed for nothing.
  (every slide: Slide { is_braced(truck, load, stop, fitted, slide) })
    and (every gap in opening.wide { is_needed(truck, load, stop, gap) })
    // Nor can one go too far by pushing others.
    and (every way: Way { is_secure(truck, load, stop, way, fitted) })
    // A narrow gap is braced only in a line whose gaps add up to too much.
    and are_called_for(truck, load, stop, fitted, fitted.size - opening.narrow.size)
    // The braces to put back are just those that came out, and still have both their ends.
    and every gap: Gap {
      opening.put_back.has(gap)
        == (earlier.has(gap) and has_both_ends(load, stop, gap) and is_in_the_way(load, stop, gap))
    }
}
