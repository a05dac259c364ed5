// Where pallets stand on the floor, and the rules about that.
import ./pallets { Pallet }
import ./truck { Floor, Length }

part proofs/stowage

// `front` is measured from the front wall, and `left` from the wall that's on the left of someone
// who looks in at the door.
pub data Placed { pallet: Pallet, front: Int, left: Int, is_turned: Bool }

// Returns how much of the trailer's length a pallet takes.
pub fn depth(pallet: Pallet, is_turned: Bool) -> Length {
  if is_turned { pallet.width_mm } else { pallet.length_mm }
}

// Returns how much of the trailer's width a pallet takes.
pub fn breadth(pallet: Pallet, is_turned: Bool) -> Length { depth(pallet, not is_turned) }

pub fn Placed.rear(self) -> Int { @front + depth(@pallet, @is_turned) }
pub fn Placed.right(self) -> Int { @left + breadth(@pallet, @is_turned) }

pub spec fn along(p: Placed) -> Int {
  if p.is_turned { p.pallet.width_mm } else { p.pallet.length_mm }
}

pub spec fn across(p: Placed) -> Int {
  if p.is_turned { p.pallet.length_mm } else { p.pallet.width_mm }
}

// Whether the pallet stands on the square millimeter at (x, y).
pub spec fn covers(p: Placed, x: Int, y: Int) -> Bool {
  p.front <= x < p.front + along(p) and p.left <= y < p.left + across(p)
}

// Whether the pallet passes over that square on its way to the door.
pub spec fn passes_over(p: Placed, x: Int, y: Int) -> Bool {
  p.front <= x and p.left <= y < p.left + across(p)
}

pub spec fn stands_well(floor: Floor, p: Placed) -> Bool {
  0 <= p.front
    and p.front + along(p) <= floor.length_mm
    and 0 <= p.left
    and p.left + across(p) <= floor.width_mm
    and (p.pallet.can_turn or not p.is_turned)
}

// Two pallets are in different lanes, or else one is ahead of the other and leaves no sooner.
pub spec fn are_clear(a: Placed, b: Placed) -> Bool {
  a.left + across(a) <= b.left
    or b.left + across(b) <= a.left
    or (a.front + along(a) <= b.front and a.pallet.stop >= b.pallet.stop)
    or (b.front + along(b) <= a.front and b.pallet.stop >= a.pallet.stop)
}

pub spec fn is_well_stowed(floor: Floor, load: [Placed]) -> Bool {
  every i in 0..load.size {
    stands_well(floor, load[i]) and every j in 0..i { are_clear(load[j], load[i]) }
  }
}

// The harms that the rules are there to prevent, stated for each point of the floor.
pub proof fn stowing_does_no_harm(floor: Floor, load: [Placed], i: Size, j: Size, x: Int, y: Int) {
  require is_well_stowed(floor, load), i < load.size, j < load.size

  claim if covers(load[i], x, y) { 0 <= x < floor.length_mm and 0 <= y < floor.width_mm }
  claim if covers(load[i], x, y) and covers(load[j], x, y) { i == j }
  claim if passes_over(load[i], x, y) and covers(load[j], x, y) {
    load[j].pallet.stop <= load[i].pallet.stop
  }
}

pub fn follows_rules(floor: Floor, load: [Placed]) -> Bool {
  claim result == is_well_stowed(floor, load)

  for i, placed in load {
    if placed.front < 0 or placed.rear() > floor.length_mm { return false }
    if placed.left < 0 or placed.right() > floor.width_mm { return false }
    if placed.is_turned and not placed.pallet.can_turn { return false }
    for j in 0..i {
      other = load[j]
      shares_lane = other.left < placed.right() and placed.left < other.right()
      if shares_lane and not may_precede(other, placed) and not may_precede(placed, other) {
        return false
      }
    }
  }

  true
}

fn may_precede(ahead: Placed, behind: Placed) -> Bool {
  ahead.rear() <= behind.front and ahead.pallet.stop >= behind.pallet.stop
}
