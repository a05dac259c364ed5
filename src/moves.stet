// The loading sequences that the search starts from, and the small changes that it tries.
//
// Every one keeps later stops first, and every pallet turned a way that it's allowed to stand.
import random { Rng }
import ./pallets { Pallet }
import ./rows { Packing, Slot }
import ./stowage { breadth, depth }
import ./truck { Floor, Mm }
import ./windows { can_stand }

// Returns a sequence with like pallets together. If `is_dense`, each is turned to take least floor.
pub fn first_sequence(floor: Floor, pallets: [Pallet], is_dense: Bool) -> List<Slot> {
  var slots = List.filled_by(pallets.size, at => Slot { pallet: at })
  for edit slot in slots {
    turn(floor, pallets, edit slot, is_dense and is_denser_turned(floor, pallets[slot.pallet]))
  }

  slots.sort_by(slot => {
    pallet = pallets[slot.pallet]
    (-pallet.stop, depth(pallet, slot.is_turned), breadth(pallet, slot.is_turned))
  })

  slots
}

fn is_denser_turned(floor: Floor, pallet: Pallet) -> Bool {
  straight_per_row = floor.width_mm / pallet.width_mm
  turned_per_row = floor.width_mm / pallet.length_mm
  pallet.width_mm * straight_per_row < pallet.length_mm * turned_per_row
}

// Turns the slot's pallet as wanted, unless it can only stand the other way.
fn turn(floor: Floor, pallets: [Pallet], edit slot: Slot, wanted: Bool) {
  slot.is_turned = if can_stand(floor, pallets[slot.pallet], wanted) { wanted } else { not wanted }
}

// Makes one random change. The numbers are percentages.
pub fn change(floor: Floor, pallets: [Pallet], edit slots: List<Slot>, edit rng: Rng) {
  at = rng.below(slots.size)
  (first, end) = same_stop(pallets, slots, at)
  other = rng.between(first, end - 1)
  run_end = min(at + run_size(edit rng, slots.size), slots.size)

  match rng.below(100) {
    0..=24 => {
      swap_pallets(edit slots, at, other)
      for i in [at, other] {
        // The pallet keeps either its own turn or its new place's.
        wanted = if rng.chance(0.5) { slots[i].is_turned } else { slots[at + other - i].is_turned }
        turn(floor, pallets, edit slots[i], wanted)
      }
    }
    25..=44 => {
      // This carries a few pallets, which may be a whole row, forward or back.
      (from, to) = (min(at, other), max(at, other) + 1)
      carried = min(rng.between(1, 3), to - from)
      rotate(edit slots[from..to], if at < other { carried } else { to - from - carried })
    }
    45..=59 => {
      wanted = not slots[at].is_turned
      for edit slot in slots[at..run_end] { turn(floor, pallets, edit slot, wanted) }
    }
    60..=66 => slots[at].starts_row = not slots[at].starts_row
    67..=69 => for edit slot in slots[at..run_end] {
      slot = Slot { pallet: slot.pallet, is_turned: slot.is_turned }
    }
    70..=74 => slots[at].packing = if slots[at].packing is :even { :to_wall } else { :even }
    75..=79 => slots[at].starts_right = not slots[at].starts_right
    else => change_gap(floor, edit slots, at, edit rng)
  }
}

// Puts some pallets of one width in single file, off a wall by the widths of a few others.
pub fn move_to_lane(floor: Floor, pallets: [Pallet], edit slots: [Slot], edit rng: Rng) {
  widths = slots.map(slot => breadth(pallets[slot.pallet], slot.is_turned))
  var inset_mm = 0
  for _ in 0..rng.below(4) { inset_mm += widths[rng.below(slots.size)] }
  packing = Packing.inset(min(inset_mm, floor.width_mm))
  starts_right = rng.chance(0.5)

  first = rng.below(slots.size)
  for at in first..min(first + run_size(edit rng, slots.size), slots.size) {
    if widths[at] != widths[first] { continue }
    slots[at] = Slot { ..slots[at], starts_row: true, packing, starts_right }
    if at + 1 < slots.size { slots[at + 1].starts_row = true }
  }
}

// Returns the range of slots that share a stop with the one at `at`.
fn same_stop(pallets: [Pallet], slots: [Slot], at: Int) -> (Int, Int) {
  stop = pallets[slots[at].pallet].stop
  first = slots.partition_point(slot => pallets[slot.pallet].stop > stop)
  (first, slots.partition_point(slot => pallets[slot.pallet].stop >= stop))
}

// A run is usually no more than a row.
fn run_size(edit rng: Rng, slot_count: Int) -> Int {
  rng.between(1, if rng.chance(0.8) { 3 } else { slot_count })
}

fn swap_pallets(edit slots: [Slot], a: Int, b: Int) {
  (from_a, from_b) = (slots[a], slots[b])
  slots[a] = Slot { ..from_a, pallet: from_b.pallet, is_turned: from_b.is_turned }
  slots[b] = Slot { ..from_b, pallet: from_a.pallet, is_turned: from_a.is_turned }
}

// Moves the first `count` slots to the end.
fn rotate(edit slots: [Slot], count: Int) {
  slots[..count].reverse()
  slots[count..].reverse()
  slots.reverse()
}

// Opens a gap at `at`, or else resizes, closes or moves the next one that's there already.
fn change_gap(floor: Floor, edit slots: [Slot], at: Int, edit rng: Rng) {
  // Steps of every scale, since a window may be meters away and millimeters wide.
  step = rng.between(1, max(floor.length_mm >> rng.between(1, 11), 1))
  open = at + (slots[at..].find_where(slot => slot.gap_mm > 0) else -at)
  gap = slots[open].gap_mm

  match rng.below(7) {
    0 => resize_gap(floor, edit slots[at], step)
    1 | 2 => resize_gap(floor, edit slots[open], step)
    3 => resize_gap(floor, edit slots[open], -step)
    4 => slots[open].gap_mm = 0
    else => {
      moved = if rng.chance(0.5) { gap } else { min(step, gap) }
      resize_gap(floor, edit slots[open], -moved)
      resize_gap(floor, edit slots[rng.below(slots.size)], moved)
    }
  }
}

fn resize_gap(floor: Floor, edit slot: Slot, by_mm: Int) {
  slot.gap_mm = (slot.gap_mm + by_mm).clamp(0, floor.length_mm)
}
