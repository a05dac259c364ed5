// A tractor and its trailer, as the truck's file describes them.
//
// A position along the trailer is measured back from the inside of its front wall.
import json { Json }

// These ranges are far beyond any road vehicle. They keep the exact arithmetic inside an Int.
pub const longest_mm = 100_000
pub const heaviest_kg = 1_000_000

pub type Mm = Int where 0 <= it <= longest_mm
pub type Length = Int where 1 <= it <= longest_mm
pub type Kg = Int where 0 <= it <= heaviest_kg

pub data Floor { length_mm: Length, width_mm: Length }

pub data Tractor {
  wheelbase_mm: Length,  // From the steer axle to the middle of the drive axles.
  fifth_wheel_mm: Mm,    // How far the coupling is ahead of the middle of the drive axles.
} where fifth_wheel_mm < wheelbase_mm, "fifth_wheel_mm must be less than wheelbase_mm"

// The sliding rear axles. Each position is that of the middle of the group.
pub data Slider {
  holes_mm: Holes,
  weight_kg: Kg,      // What moves when they slide: axles, wheels and subframe.
  weighed_at_mm: Mm,  // Where they were when the empty truck was weighed.
}

pub type Holes = List<Mm> where it.size > 0, "must list at least one position"

// A group of axles that a scale weighs together.
pub data Axle { empty_kg: Kg, min_kg: Kg = 0, max_kg: Kg }
  where min_kg <= max_kg, "min_kg is above max_kg"

pub data Truck {
  floor: Floor,
  kingpin_mm: Mm,
  tractor: Tractor,
  slider: Slider,
  steer: Axle,
  drive: Axle,
  trailer: Axle,
  max_total_kg: Kg,
  max_gap_mm: Mm = 100,  // A pallet that could move further needs a brace.
}
  where slider.holes_mm.all(hole => hole > kingpin_mm),
    "the slider's holes must be behind the kingpin",
    slider.weighed_at_mm > kingpin_mm, "the slider's weighed_at_mm must be behind the kingpin",
    slider.weight_kg <= trailer.empty_kg, "the slider's weight_kg is above the trailer's empty_kg"

pub Truck is Json

// An unknown name is refused, since a misspelled limit would otherwise be ignored.
pub fn parse(source: [u8]) -> Truck { json.decode_strict<Truck>(source) }

pub fn Truck.empty_kg(self) -> Int { @steer.empty_kg + @drive.empty_kg + @trailer.empty_kg }
