import ./samples { pallet, round_truck }
import ./stowage

// Returns each slot's front and left, for pallets of 1,200 by 1,000 mm on a floor 2,500 mm wide.
fn corners(slots: [Slot]) -> List<(Int, Int)> {
  numbered = List.filled_by(slots.size, at => Slot { ..slots[at], pallet: at })
  place(round_truck().floor, List.filled(slots.size, pallet()), numbered)
    .map(placed => (placed.front, placed.left))
}

const plain = Slot { pallet: 0 }
const turned = Slot { pallet: 0, is_turned: true }

test "a full row goes to both walls, and a lone pallet to the middle" {
  expect corners([plain, plain, plain]) == [(0, 0), (0, 1_500), (1_200, 750)]
  expect corners([plain, Slot { ..plain, starts_row: true }]) == [(0, 750), (1_200, 750)]
}

test "a row can be packed to either wall" {
  lead = Slot { ..plain, packing: :to_wall }
  expect corners([lead, plain]) == [(0, 0), (0, 1_000)]
  expect corners([Slot { ..lead, starts_right: true }, plain]) == [(0, 1_500), (0, 500)]
}

test "a row can stand off either wall, but not past the other" {
  lead = Slot { ..plain, packing: :inset(300) }
  expect corners([lead, plain]) == [(0, 300), (0, 1_300)]
  expect corners([Slot { ..lead, starts_right: true }]) == [(0, 1_200)]
  expect corners([Slot { ..plain, packing: :inset(501) }, plain]) == [(0, 500), (0, 1_500)]
}

test "a gap moves a whole row, and those behind it" {
  expect corners([plain, Slot { ..plain, gap_mm: 300 }, plain, plain])
    == [(300, 0), (300, 1_500), (1_500, 0), (1_500, 1_500)]
}

test "a lane of turned pallets closes up beside a straight one" {
  expect corners([turned, plain, turned, plain]) == [(0, 0), (0, 1_500), (1_000, 0), (1_200, 1_500)]
}

type Side = Int where 1 <= it <= 2_500
type Gap = Int where 0 <= it <= 500
data Drawn { length: Side, width: Side, gap: Gap, flags: (Bool, Bool, Bool), packing: Packing }

test "any sequence that loads later stops first is well stowed on a long floor" (
  drawn: List<Drawn>,
) {
  floor = Floor { length_mm: 100_000, width_mm: 2_500 }
  var listed = List<Pallet>(), slots = List<Slot>()
  for at, one in drawn.first_items(25) {
    (is_turned, starts_row, starts_right) = one.flags
    listed.push(Pallet { ..pallet(stop: 25 - at), length_mm: one.length, width_mm: one.width })
    slots.push(Slot {
      pallet: at,
      is_turned,
      starts_row,
      gap_mm: one.gap,
      packing: one.packing,
      starts_right,
    })
  }

  expect stowage.follows_rules(floor, place(floor, listed, slots))
}
