// Trucks and pallets that several modules' tests use.
import ./pallets { Pallet, Stop, Weight }
import ./stowage { Placed }
import ./truck { Axle, Floor, Slider, Tractor, Truck }

// Its round numbers can be worked by hand. In the first hole, the trailer's axles are 10 m behind
// the kingpin, and the steer axle takes a tenth of what's on the kingpin.
pub fn round_truck() -> Truck {
  Truck {
    floor: Floor { length_mm: 14_000, width_mm: 2_500 },
    kingpin_mm: 1_000,
    tractor: Tractor { wheelbase_mm: 5_000, fifth_wheel_mm: 500 },
    slider: Slider { holes_mm: [11_000, 12_000], weight_kg: 1_100, weighed_at_mm: 11_000 },
    steer: Axle { empty_kg: 5_000, min_kg: 4_500, max_kg: 6_500 },
    drive: Axle { empty_kg: 5_000, max_kg: 15_000 },
    trailer: Axle { empty_kg: 4_400, max_kg: 15_000 },
    max_total_kg: 36_000,
  }
}

// A pallet that's 1,200 mm long and 1,000 mm wide.
pub fn pallet(stop: Stop = 1, weight_kg: Weight = 1_000) -> Pallet {
  Pallet { id: "P", length_mm: 1_200, width_mm: 1_000, weight_kg, stop }
}

pub fn at(front: Int, left: Int, stop: Stop = 1, weight_kg: Weight = 1_000) -> Placed {
  Placed { pallet: pallet(stop, weight_kg), front, left, is_turned: false }
}
