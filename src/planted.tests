// Makes loads that are known to have a plan, by stowing pallets first and then shrinking the floor
// and the limits around them. It calls none of the program's own stowing or weighing.
import random { Rng }
import ./pallets { Pallet }
import ./truck { Axle, Floor, Length, Mm, Slider, Tractor, Truck }

pub data Planted { truck: Truck, listed: List<Pallet> }

const sizes: List<(Length, Length)> = [
  (1_200, 800),
  (1_200, 1_000),
  (1_219, 1_016),
  (1_100, 1_100),
  (800, 600),
  (2_000, 900),
]

const floor_width = 2_480
const holes_mm: List<Mm> = [10_600, 10_900, 11_200, 11_500, 11_800, 12_100]

// Returns the steer, drive and trailer weights, for freight that's given as weights and middles.
pub fn scale_reading(truck: Truck, hole_mm: Int, freight: [(Int, F64)]) -> [F64; 3] {
  kingpin = F64(truck.kingpin_mm)
  span = F64(hole_mm) - kingpin

  // The body is all of the trailer but the slider, which always rests on its own wheels.
  body_on_axles = F64(truck.trailer.empty_kg - truck.slider.weight_kg)
  body_now = body_on_axles * (F64(truck.slider.weighed_at_mm) - kingpin) / span
  var on_axles = body_now + F64(truck.slider.weight_kg), on_kingpin = body_on_axles - body_now
  for (kg, middle) in freight {
    on_axles += F64(kg) * (middle - kingpin) / span
    on_kingpin += F64(kg) * (F64(hole_mm) - middle) / span
  }

  to_steer = on_kingpin * F64(truck.tractor.fifth_wheel_mm) / F64(truck.tractor.wheelbase_mm)
  [
    F64(truck.steer.empty_kg) + to_steer,
    F64(truck.drive.empty_kg) + on_kingpin - to_steer,
    on_axles,
  ]
}

// A pallet's length and width, and whether it's turned.
data Shape { length_mm: Length, width_mm: Length, is_turned: Bool }

fn Shape.along(self) -> Int {
  if @is_turned { @width_mm } else { @length_mm }
}

fn Shape.across(self) -> Int {
  if @is_turned { @length_mm } else { @width_mm }
}

fn depth_of(row: [Shape]) -> Int { row.map(shape => shape.along()).max() else 0 }

fn random_row(edit rng: Rng, kinds: [(Length, Length)]) -> List<Shape> {
  var row = List<Shape>()
  for _ in 0..4 {
    (length_mm, width_mm) = kinds[rng.below(kinds.size)]
    shape = Shape { length_mm, width_mm, is_turned: rng.chance(0.5) }
    if row.sum(each => each.across()) + shape.across() <= floor_width { row.push(shape) }
  }

  row
}

// Returns flush rows of pallets with their middles, and where the last row ends. Each row is the
// fullest of several, so that the load can't be packed much tighter.
fn stow_in_rows(edit rng: Rng) -> (List<(Pallet, F64)>, Int) {
  kinds = rng.sample(sizes, rng.between(1, 4))
  length = rng.between(9_000, 15_000)
  heaviest = rng.between(600, 1_500)
  new_stop_chance = rng.float() * 0.25
  gap_chance = if rng.chance(0.7) { 0.0 } else { 0.15 }
  tries = rng.between(1, 12)

  var stowed = List<(Pallet, F64)>(), front = 0, stop = 100
  while front < length {
    if rng.chance(gap_chance) { front += rng.between(1, 1_500) }
    var candidates = List<List<Shape>>()
    for _ in 0..tries { candidates.push(random_row(edit rng, kinds)) }
    row = candidates.max_by(
      each => each.sum(shape => shape.along() * shape.across()) / depth_of(each)
    ) else panic("there's at least one try")

    for shape in row {
      if rng.chance(new_stop_chance) { stop -= 1 }
      pallet = Pallet {
        id: "P{stowed.size}",
        length_mm: shape.length_mm,
        width_mm: shape.width_mm,
        weight_kg: rng.between(100, heaviest),
        stop,
        can_turn: shape.is_turned or rng.chance(0.8),
      }

      stowed.push((pallet, F64(front) + F64(shape.along()) / 2.0))
    }

    front += depth_of(row)
  }

  (stowed, front)
}

// Like `stow_in_rows`, but for long bundles in three or four lanes that fill the width. Each lane
// has its own stops, so the bundles don't form rows.
fn stow_in_lanes(edit rng: Rng) -> (List<(Pallet, F64)>, Int) {
  var widths = List<Int>()
  while widths.size < 3 or not floor_width - 150 <= widths.sum() <= floor_width {
    if widths.size == 4 { widths.clear() }
    widths.push(50 * rng.between(8, 22))
  }

  var stowed = List<(Pallet, F64)>(), reach = 0
  for width_mm in widths {
    count = rng.between(1, 3)
    length_mm = rng.between(12_000, 13_600) / count
    var stop = rng.between(3, 100)
    for at in 0..count {
      weight_kg = rng.between(200, 5_000 / count)
      pallet = Pallet { id: "P{stowed.size}", length_mm, width_mm, weight_kg, stop }
      stowed.push((pallet, F64(at * length_mm) + F64(length_mm) / 2.0))
      if rng.chance(0.4) { stop -= 1 }
    }

    reach = max(reach, count * length_mm)
  }

  (stowed, reach)
}

pub type Pattern = rows | lanes

// The planted plan has `spare_kg` to spare on the drive and trailer axles, and no floor at all.
pub fn plant(pattern: Pattern, seed: Int, spare_kg: Int) -> Planted {
  var rng = random.new(seed)
  (stowed, length_mm) = match pattern {
    :rows => stow_in_rows(edit rng)
    :lanes => stow_in_lanes(edit rng)
  }

  var truck = Truck {
    floor: Floor { length_mm, width_mm: floor_width },
    kingpin_mm: 900,
    tractor: Tractor { wheelbase_mm: 5_000, fifth_wheel_mm: rng.between(0, 600) },
    slider: Slider { holes_mm, weight_kg: 1_400, weighed_at_mm: 11_500 },
    steer: Axle { empty_kg: 5_000, max_kg: 0 },
    drive: Axle { empty_kg: 5_500, max_kg: 0 },
    trailer: Axle { empty_kg: 4_300, max_kg: 0 },
    max_total_kg: 100_000,
  }

  hole_mm = holes_mm[rng.below(holes_mm.size)]
  var highest = [0.0; 3]
  for after_stop in 0..=100 {
    aboard = stowed.filter(((pallet, _)) => pallet.stop > after_stop)
    freight = aboard.map(((pallet, middle)) => (Int(pallet.weight_kg), middle))
    for group, kg in scale_reading(truck, hole_mm, freight) {
      highest[group] = max(highest[group], kg)
    }
  }

  limits = highest.map(kg => kg.ceil().to_int() else panic("a weight is a number"))
  truck.steer.max_kg = limits[0] + spare_kg
  truck.drive.max_kg = limits[1] + spare_kg
  truck.trailer.max_kg = limits[2] + spare_kg

  var listed = stowed.map(((pallet, _)) => pallet)
  rng.shuffle(edit listed)
  Planted { truck, listed }
}
