// Shows, without a search, that some loads can't fit on a floor which has the area for them.
//
// Measure the floor and the pallets in whole tiles of any one size, and the pallets still can't
// have more than the floor has. A floor of 16,000 by 2,500 mm has 26 whole tiles of 1,200 by 1,000,
// so it can't take 27 such pallets unturned, though it has the area of 33.
import ./pallets { Pallet }
import ./plan
import ./stowage { Placed }
import ./truck { Floor, Length }

part proofs/tiles

// More would catch only loads of small cartons, which waste little floor.
const most_rows = 40
const most_lanes = 8

data Tile { along_mm: Length, across_mm: Length }

// False only means that a search is needed to tell.
pub fn overflow(floor: Floor, listed: [Pallet]) -> Bool {
  claim if result {
    every load: List<Placed> { not plan.is_stowage_of(floor, listed, load) }
  }

  for along_mm in tile_sides(floor.length_mm, most_rows) {
    for across_mm in tile_sides(floor.width_mm, most_lanes) {
      tile = Tile { along_mm, across_mm }
      needed = listed.sum(pallet => tile.fewest_under(pallet))
      if needed > tile.count_in(floor.length_mm, floor.width_mm) {
        prove every load: List<Placed> { not plan.is_stowage_of(floor, listed, load) } by {
          if plan.is_stowage_of(floor, listed, load) { floor_has_enough(floor, listed, load, tile) }
        }

        return true
      }
    }
  }

  false
}

// Returns a millimeter, and the shortest side that fits into `span_mm` only once, twice and so on.
fn tile_sides(span_mm: Length, most: Size) -> List<Length> {
  [1] + List.filled_by(most, at => Length(span_mm / (at + 2) + 1))
}

fn Tile.count_in(self, along_mm: Length, across_mm: Length) -> Int {
  (along_mm / @along_mm) * (across_mm / @across_mm)
}

fn Tile.fewest_under(self, pallet: Pallet) -> Int {
  straight = @count_in(pallet.length_mm, pallet.width_mm)
  if pallet.can_turn {
    min(straight, @count_in(pallet.width_mm, pallet.length_mm))
  } else {
    straight
  }
}
