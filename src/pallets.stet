// The freight, as the pallet list describes it.
import ./truck { Length, heaviest_kg }

pub type Weight = Int where 1 <= it <= heaviest_kg
pub type Stop = Int where it >= 1  // The lowest number is delivered first.
pub type Rank = Int where it >= 1  // The lowest number is the most urgent.
pub type Priority = must | number(Rank) | blank

pub data Pallet {
  id: Text,
  length_mm: Length,  // Along the trailer, unless the pallet is turned.
  width_mm: Length,
  weight_kg: Weight,
  stop: Stop,
  can_turn: Bool = true,
  order_name: Text = "",  // If this is blank, the pallet is an order of its own.
  priority: Priority = :blank,
}

// Returns the stops in the order that they're made.
pub fn stops(pallets: [Pallet]) -> List<Stop> {
  claim every pallet in pallets {
    any stop in result { stop == pallet.stop }
  }

  claim every stop in result {
    any pallet in pallets { pallet.stop == stop }
  }

  claim every j in 0..result.size {
    every i in 0..j { result[i] < result[j] }
  }

  var found = pallets.map(pallet => pallet.stop)
  found.sort()
  found.dedup()
  found
}

// Returns the stop that each leg comes after, where 0 stands for departure.
pub fn leg_starts(pallets: [Pallet]) -> List<Int> { [0] + stops(pallets).map(stop => Int(stop)) }
