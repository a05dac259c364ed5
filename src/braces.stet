// Lists the braces for each leg of a trip.
//
// braces/rule says what the list has to be. braces/sliding finds the wide gaps, braces/pushing
// finds the narrow ones that add up, and both see the pallets as braces/blocks does.
import ./plan { Plan }
import ./stowage { Placed }
import ./truck { Floor, Truck }

part braces/rule, braces/blocks, braces/sliding, braces/pushing
part proofs/braces, proofs/pushing, proofs/clear_width

pub type Direction = lengthwise | sideways

pub data Span { start: Int, end: Int }

pub fn Span.size(self) -> Int { @end - @start }

fn Span.shared_with(self, other: Span) -> Span {
  Span { start: max(@start, other.start), end: min(@end, other.end) }
}

// A space between two pallets, which are given by their positions in the load. None stands for a
// wall or the door.
pub data Gap {
  direction: Direction,
  before: Size?,  // What's ahead of it, or to its left.
  after: Size?,
  span: Span,  // Where it lies in its direction.
  face: Span,  // Where it lies in the other.
}

// A rectangle of the floor.
pub data Area { along: Span, across: Span }

// Returns what a brace in the gap takes up.
pub fn Gap.area(self) -> Area {
  match @direction {
    :lengthwise => Area { along: @span, across: @face }
    :sideways => Area { along: @face, across: @span }
  }
}

// One of the four ways that freight could be thrown. Onward is toward the door or the right wall.
data Way { direction: Direction, is_onward: Bool }

const ways = [
  Way { direction: :lengthwise, is_onward: false },
  Way { direction: :lengthwise, is_onward: true },
  Way { direction: :sideways, is_onward: false },
  Way { direction: :sideways, is_onward: true },
]

// The pallet that closes a gap when it's thrown this way, and the one that it then pushes.
fn Way.pusher(self, gap: Gap) -> Size? {
  if @is_onward { gap.before } else { gap.after }
}

fn Way.pushed(self, gap: Gap) -> Size? {
  if @is_onward { gap.after } else { gap.before }
}

// The braces to fit before one leg.
pub data Opening {
  after_stop: Int,
  wide: List<Gap>,
  narrow: List<Gap>,    // Each is in a line whose gaps add up to too much.
  put_back: List<Gap>,  // Each had to come out for the delivery.
}

// Returns what to fit before each leg but the last, which has no freight.
pub fn on_trip(plan: Plan) -> List<Opening> {
  spec legs = plan.legs
  claim result.size == legs.size - 1
  claim every placed in plan.load { placed.pallet.stop <= legs[result.size].after_stop }
  claim every at, opening in result {
    opening.after_stop == legs[at].after_stop
      and is_right(plan.truck, plan.load, in_place(plan.load, result[..at]), opening)
  }

  // The crew is never told to fit a brace where pallets stand across its whole width.
  claim every opening in result {
    have_clear_width(
      plan.load,
      opening.after_stop,
      opening.wide + opening.narrow + opening.put_back,
    )
  }

  var openings = List<Opening>(), braced = List<Gap>()
  for done, leg in plan.legs.first_items(plan.legs.size - 1) {
    invariant openings.size == done and braced == in_place(plan.load, openings)

    proof width_stays_clear(plan.load, legs[max(done - 1, 0)].after_stop, leg.after_stop, braced)
    openings.push(start_leg(plan.truck, plan.load, leg.after_stop, edit braced))
  }

  openings
}

pub fn at_departure(plan: Plan) -> List<Gap> {
  var braced = List<Gap>()
  _ = start_leg(plan.truck, plan.load, 0, edit braced)
  braced
}

// Brings `braced` from the braces of the leg before to those of this one, and returns what to fit.
fn start_leg(truck: Truck, load: [Placed], after_stop: Int, edit braced: List<Gap>) -> Opening {
  proved require stowage.is_well_stowed(truck.floor, load)
  proved require have_clear_width(load, after_stop, braced)
  claim result.after_stop == after_stop and is_right(truck, load, old braced, result)
  claim have_clear_width(load, after_stop, braced)
    and have_clear_width(load, after_stop, result.put_back)
  claim braced == still_in(load, old braced, result) + result.wide + result.narrow

  braced.retain(gap => keeps_its_ends(load, after_stop, gap))
  put_back = braced.filter(gap => comes_out(load, after_stop, gap))

  wide = on_leg(truck, load, after_stop).filter(gap => not braced.has(gap))
  braced += wide

  first_narrow = braced.size
  brace_narrow_gaps(truck, load, after_stop, edit braced)
  Opening { after_stop, wide, narrow: braced[first_narrow..], put_back }
}

fn keeps_its_ends(load: [Placed], after_stop: Int, gap: Gap) -> Bool {
  claim result == has_both_ends(load, after_stop, gap)

  [gap.before, gap.after].all(end => end is not some(at) or load[at].pallet.stop > after_stop)
}

// Whether any of a brace lies straight between the door and a pallet for this stop.
fn comes_out(load: [Placed], stop: Int, gap: Gap) -> Bool {
  claim result == is_in_the_way(load, stop, gap)

  area = gap.area()
  load.any(placed => {
    placed.pallet.stop == stop
      and area.along.end > placed.rear()
      and area.across.start < placed.right()
      and area.across.end > placed.left
  })
}
