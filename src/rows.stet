// Turns a loading sequence, which is a list of Slots, into rows on the floor.
//
// Pallets fill a row from one wall to the other, and each is then pushed forward until it meets
// something. So no two overlap, and if later stops are loaded first, none is blocked. But the last
// rows may stick out of the door.
import ./pallets { Pallet }
import ./stowage { Placed, breadth, depth }
import ./truck { Floor, Mm }

// How a row uses the width that it doesn't fill.
pub type Packing =
  | even       // Its pallets go to both walls, or to the middle if there's only one.
  | to_wall    // They all go to the wall that it starts from.
  | inset(Mm)  // They all stand this far off that wall, or as far as there's room for.

// One pallet's turn to be loaded.
pub data Slot {
  pallet: Size,  // Its position among the pallets that are being loaded.
  is_turned: Bool = false,
  starts_row: Bool = false,  // Even if it would fit in the row before.
  gap_mm: Mm = 0,            // Space to leave ahead of its row.

  // These only count for a row's first pallet.
  packing: Packing = :even,
  starts_right: Bool = false,
}

pub data Spot { front: Int, rear: Int, left: Int, right: Int }

pub data Row {
  first: Size,  // The row has the slots first..end.
  end: Size,
  spare_mm: Int,  // The width that it doesn't fill.
  gap_mm: Int,
  reach_mm: Int,  // The rearmost edge of this row and all before it.
}

// The search lays out many sequences, so one Layout's lists are used again for each.
pub type Layout {
  pub readonly spots: List<Spot> = [],  // One for each slot.
  pub readonly rows: List<Row> = [],
}

pub fn Layout.new() -> Layout { Layout {} }

// Each slot's pallet has to be turned so that it fits between the walls.
pub fn Layout.arrange(edit self, floor: Floor, pallets: [Pallet], slots: [Slot]) {
  @spots.clear()
  @rows.clear()
  while @spots.size < slots.size {
    var row = next_row(floor, pallets, slots, @spots.size)
    lead = slots[row.first]
    count = row.end - row.first
    row.reach_mm = @reach_mm()

    var offset = if lead.packing is :inset(mm) { min(Int(mm), row.spare_mm) } else { 0 }
    for at, slot in slots[row.first..row.end] {
      if lead.packing is :even {
        if count == 1 { offset += row.spare_mm / 2 }
        if at == (count + 1) / 2 { offset += row.spare_mm }
      }

      pallet = pallets[slot.pallet]
      width = breadth(pallet, slot.is_turned)
      left = if lead.starts_right { floor.width_mm - offset - width } else { offset }
      front = @free_from(left, left + width) + row.gap_mm
      rear = front + depth(pallet, slot.is_turned)
      @spots.push(Spot { front, rear, left, right: left + width })
      row.reach_mm = max(row.reach_mm, rear)
      offset += width
    }

    @rows.push(row)
  }
}

fn next_row(floor: Floor, pallets: [Pallet], slots: [Slot], first: Size) -> Row {
  var row = Row { first, end: first, spare_mm: floor.width_mm, gap_mm: 0, reach_mm: 0 }
  for slot in slots[first..] {
    width = breadth(pallets[slot.pallet], slot.is_turned)
    if row.end > first and (slot.starts_row or width > row.spare_mm) { break }
    row.end += 1
    row.spare_mm -= width
    row.gap_mm += slot.gap_mm
  }

  row
}

// Returns the rearmost edge of the finished rows between `left` and `right`.
fn Layout.free_from(self, left: Int, right: Int) -> Int {
  var edge = 0
  for _, row in reverse @rows {
    if row.reach_mm <= edge { break }
    for spot in @spots[row.first..row.end] {
      if spot.left < right and left < spot.right { edge = max(edge, spot.rear) }
    }
  }

  edge
}

// Returns how far the load reaches from the front wall.
pub fn Layout.reach_mm(self) -> Int { @rows.last()?.reach_mm else 0 }

// Returns where each of `pallets` stands, at its own position among them.
pub fn place(floor: Floor, pallets: [Pallet], slots: [Slot]) -> List<Placed> {
  var layout = Layout.new()
  layout.arrange(floor, pallets, slots)
  List.filled_by(slots.size, at => at).sorted_by(at => slots[at].pallet).map(at => Placed {
    pallet: pallets[slots[at].pallet],
    front: layout.spots[at].front,
    left: layout.spots[at].left,
    is_turned: slots[at].is_turned,
  })
}
