// All that a search is given.
//
// It has nothing of the pallets' names, orders or priorities, nor of how those of different sizes
// or stops are mixed in the list. So loads of like pallets make one puzzle, which has one answer.
import ./pallets { Pallet }
import ./truck { Truck }
import ./windows { Hole }

pub data Puzzle {
  truck: Truck,
  pallets: List<Pallet>,  // The listed ones, with no names, and sorted as in `sources`.
  holes: List<Hole>,      // Those that are worth searching.
}

// Fails if the load is impossible.
pub fn of(truck: Truck, listed: [Pallet]) -> Puzzle {
  holes = windows.usable_holes(truck, listed)
  pallets =
    sources(listed).map(at => Pallet { ..listed[at], id: "", order_name: "", priority: :blank })
  Puzzle { truck, pallets, holes }
}

// Returns where each of a puzzle's pallets is in the list. Those of one stop and footprint stay
// as they were listed, which is all of the list that `moves.first_sequence` goes by.
pub fn sources(listed: [Pallet]) -> List<Size> {
  List.filled_by(listed.size, at => Size(at)).sorted_by(at => {
    pallet = listed[at]
    (pallet.stop, min(pallet.length_mm, pallet.width_mm), max(pallet.length_mm, pallet.width_mm))
  })
}
