// Reads a printed plan as a loader would, and checks it against the truck and the pallet list
// alone. It sees no Plan, and calls none of the program's own stowing, weighing or bracing.
import ./pallets { Pallet }
import ./planted
import ./truck { Truck }

// A line of the loading order.
data Row {
  id: Text,
  stop: Int,
  kg: Int,
  front: Int,
  left: Int,
  along: Int,
  across: Int,
  is_turned: Bool,
}

fn number(word: Str) -> Int {
  word.replace(",", "").to_int() else panic("a number is expected")
}

fn numbers_in(line: Str) -> List<Int> {
  line.words().filter_map(word => word.replace(",", "").to_int())
}

// A table's cells are at least two spaces apart.
fn cells(line: Str) -> List<Text> {
  line.split_text("  ").map(cell => "{cell.trim()}").filter(cell => not cell.is_empty())
}

fn leg_name(after_stop: Int) -> Text {
  if after_stop == 0 { "At departure" } else { "After stop {after_stop}" }
}

pub fn expect_true(page: Str, truck: Truck, listed: [Pallet]) {
  [summary, weights, _, loading, braces] = page.split_text("\n\n").list() else {
    panic("a plan has five parts")
  }

  legs = Set.of([0] + listed.map(pallet => Int(pallet.stop))).keys().sorted()
  hole_mm = read_hole(summary, truck, listed, legs.size - 1)
  rows = read_rows(loading)
  expect_listed(rows, listed)
  expect_stowed(rows, truck)
  expect_weights(weights, truck, hole_mm, rows, legs)
  expect_braces(braces, truck, rows, legs[..legs.size - 1])
}

// Returns the position of the hole that a driver would count to.
fn read_hole(summary: Str, truck: Truck, listed: [Pallet], stop_count: Int) -> Int {
  [totals, slider] = summary.lines() else panic("the summary has two lines")
  expect numbers_in(totals) == [listed.size, listed.sum(p => Int(p.weight_kg)), stop_count]

  holes = truck.slider.holes_mm
  [hole, hole_count, hole_mm] = numbers_in(slider) else panic("the hole is named")
  expect hole_count == holes.size and hole_mm == holes[hole - 1]
  hole_mm
}

fn read_rows(loading: Str) -> List<Row> {
  lines = loading.lines()
  expect cells(lines[1])
    == ["#", "Pallet", "Stop", "kg", "From front", "From left", "Along", "Across", "Turned"]

  var rows = List<Row>()
  for line in lines[2..] {
    [position, id, stop, kg, front, left, along, across, turned] = cells(line) else {
      panic("a pallet has nine cells")
    }

    expect number(position) == rows.size + 1 and turned is "yes" | "no"
    rows.push(Row {
      id,
      stop: number(stop),
      kg: number(kg),
      front: number(front),
      left: number(left),
      along: number(along),
      across: number(across),
      is_turned: turned == "yes",
    })
  }

  rows
}

fn expect_listed(rows: [Row], listed: [Pallet]) {
  expect rows.size == listed.size
  for pallet in listed {
    [row] = rows.filter(row => row.id == pallet.id) else panic("a pallet is printed once")
    expect row.stop == pallet.stop and row.kg == pallet.weight_kg
    expect pallet.can_turn or not row.is_turned
    sides = if row.is_turned { (row.across, row.along) } else { (row.along, row.across) }
    expect sides == (Int(pallet.length_mm), Int(pallet.width_mm))
  }
}

// In each lane, a pallet stands behind those that were loaded before it, and leaves no later.
fn expect_stowed(rows: [Row], truck: Truck) {
  for at, row in rows {
    expect 0 <= row.front <= truck.floor.length_mm - row.along
    expect 0 <= row.left <= truck.floor.width_mm - row.across
    for earlier in rows[..at] {
      if earlier.left < row.left + row.across and row.left < earlier.left + earlier.across {
        expect earlier.front + earlier.along <= row.front and earlier.stop >= row.stop
      }
    }
  }
}

fn expect_weights(weights: Str, truck: Truck, hole_mm: Int, rows: [Row], legs: [Int]) {
  lines = weights.lines().map(line => cells(line))
  expect lines[1] == ["Steer", "Drive", "Trailer", "Total", "Freight's center"]

  groups = [truck.steer, truck.drive, truck.trailer]
  for at, after_stop in legs {
    [name, steer, drive, trailer, total, center] = lines[2 + at] else panic("a leg has six cells")
    expect name == leg_name(after_stop)

    aboard = rows.filter(row => row.stop > after_stop)
    freight = aboard.map(row => (row.kg, F64(row.front) + F64(row.along) / 2.0))
    reading = planted.scale_reading(truck, hole_mm, freight)
    shown = [number(steer), number(drive), number(trailer)]
    for group, axle in groups {
      expect (reading[group] - F64(shown[group])).abs() < 1.0
      expect axle.min_kg <= shown[group] <= axle.max_kg
    }

    expect number(total) == groups.sum(axle => Int(axle.empty_kg)) + aboard.sum(row => row.kg)
    expect shown.sum() == number(total) <= truck.max_total_kg
    expect_center(center, truck, aboard)
  }

  [steer, drive, trailer] = groups
  var limits = "Maximum {steer.max_kg} {drive.max_kg} {trailer.max_kg} {truck.max_total_kg}"
  if groups.any(axle => axle.min_kg > 0) {
    limits += " Minimum {steer.min_kg} {drive.min_kg} {trailer.min_kg}"
  }

  expect lines[2 + legs.size..].map(line => line.join(" ")).join(" ").replace(",", "") == limits
}

fn expect_center(center: Str, truck: Truck, aboard: [Row]) {
  expect (center == "empty") == aboard.is_empty()
  if aboard.is_empty() { return }

  shown_from_left = F64(truck.floor.width_mm) / 2.0 + match center.words().list() {
    ["in", "the", "middle"] => 0.0
    [mm, "mm", "left"] => -F64(number(mm))
    [mm, "mm", "right"] => F64(number(mm))
    else => panic("the freight's center is named")
  }

  moment = aboard.sum(row => F64(row.kg) * (F64(row.left) + F64(row.across) / 2.0))
  expect (moment / F64(aboard.sum(row => row.kg)) - shown_from_left).abs() < 1.0
}

// A brace's ends are positions in the loading order, or none for a wall.
data Brace { is_lengthwise: Bool, before: Int?, after: Int?, mm: Int }

// The lines under one leg's heading.
data Listing { wide: List<Brace>, narrow: List<Brace>, put_back: List<Brace> }

fn read_end(name: Str, wall: Str) -> Int? {
  if name == wall { return none }
  number(name.strip_prefix("#") else panic("a brace meets a pallet or its own wall")) - 1
}

fn read_brace(line: Str) -> Brace {
  [size, direction, ends] = cells(line) else panic("a brace has three cells")
  [before, after] = ends.trim_prefix("between ").split_text(" and ").list() else {
    panic("a brace has two ends")
  }

  expect direction is "lengthwise" | "sideways"
  is_lengthwise = direction == "lengthwise"
  Brace {
    is_lengthwise,
    before: read_end(before, if is_lengthwise { "the front wall" } else { "the left wall" }),
    after: read_end(after, if is_lengthwise { "the door" } else { "the right wall" }),
    mm: number(size.trim_suffix(" mm")),
  }
}

fn read_listing(lines: [Str]) -> Listing {
  narrow_note = " (narrow gaps add up)"
  put_back_note = " (put back)"
  wide = lines.filter(line => not line.ends_with(")"))
  narrow = lines.filter(line => line.ends_with(narrow_note))
  put_back = lines.filter(line => line.ends_with(put_back_note))
  expect lines == wide + narrow + put_back
  Listing {
    wide: wide.map(line => read_brace(line)),
    narrow: narrow.map(line => read_brace(line.trim_suffix(narrow_note))),
    put_back: put_back.map(line => read_brace(line.trim_suffix(put_back_note))),
  }
}

// Every leg that has freight aboard has a heading, which says "none" if no line follows it.
fn read_braces(lines: [Str], legs: [Int]) -> List<Listing> {
  var listings = List<Listing>(), next = 0
  for after_stop in legs {
    heading = lines[next]
    count = lines[next + 1..].find_where(line => not line.starts_with(" ")) else {
      lines.size - next - 1
    }

    expect heading.trim_suffix(" none")
      == if after_stop == 0 { "At departure:" } else { "After stop {after_stop}, add:" }
    expect heading.ends_with(" none") == (count == 0)
    listings.push(read_listing(lines[next + 1..next + 1 + count]))
    next += 1 + count
  }

  expect next == lines.size
  listings
}

// Returns where a pallet starts and ends in one direction.
fn Row.extent(self, is_lengthwise: Bool) -> (Int, Int) {
  if is_lengthwise { (@front, @front + @along) } else { (@left, @left + @across) }
}

// Returns a brace from a pallet to each thing that could stop it, on one side and on one leg.
fn possible_braces(
  truck: Truck,
  rows: [Row],
  after_stop: Int,
  moving: Int,
  is_lengthwise: Bool,
  is_onward: Bool,
) -> List<Brace> {
  (start, end) = rows[moving].extent(is_lengthwise)
  far_wall = if is_lengthwise { truck.floor.length_mm } else { truck.floor.width_mm }
  var stoppers: List<(Int?, Int)> = [(none, if is_onward { far_wall - end } else { start })]
  for at, row in rows {
    (other_start, other_end) = row.extent(is_lengthwise)
    mm = if is_onward { other_start - end } else { start - other_end }
    (a, b) = rows[moving].extent(not is_lengthwise)
    (c, d) = row.extent(not is_lengthwise)
    holds = F64(min(b, d) - max(a, c)) >= F64(min(b - a, d - c)) / 5.0
    if row.stop > after_stop and mm >= 0 and holds { stoppers.push((at, mm)) }
  }

  braces = stoppers.map(((stopper, mm)) => {
    (before, after) = if is_onward { (some(moving), stopper) } else { (stopper, some(moving)) }
    Brace { is_lengthwise, before, after, mm }
  })

  // A wall always holds. Two pallets don't if others leave none of their shared width clear.
  braces.filter(brace => {
    brace.before is none or brace.after is none or brace.has_clear_width(rows, after_stop)
  })
}

// What could stop the pallets as they slide one way, on one leg.
data Sliding {
  is_onward: Bool,
  possible: List<List<Brace>>,  // For each pallet. One that has left has none.
}

fn four_ways(truck: Truck, rows: [Row], after_stop: Int) -> List<Sliding> {
  [(true, true), (true, false), (false, true), (false, false)].map(((is_lengthwise, is_onward)) => {
    var possible = List.filled(rows.size, List<Brace>())
    for at, row in rows {
      if row.stop <= after_stop { continue }
      possible[at] = possible_braces(truck, rows, after_stop, at, is_lengthwise, is_onward)
    }

    Sliding { is_onward, possible }
  })
}

fn Sliding.pushed(self, gap: Brace) -> Int? {
  if @is_onward { gap.after } else { gap.before }
}

// Returns how far a pallet can go before it closes this gap, if the others have gone this far.
fn Sliding.reach(self, gap: Brace, fitted: [Brace], gone: [Int]) -> Int {
  (if fitted.has(gap) { 0 } else { gap.mm }) + (@pushed(gap).map(at => gone[at]) else 0)
}

// Slides each pallet as far as it will go, over and over until none moves. Returns how far each
// went.
fn Sliding.travel(self, fitted: [Brace]) -> List<Int> {
  var gone = List.filled(@possible.size, 0)
  loop {
    earlier = copy gone
    for at, gaps in @possible {
      gone[at] = gaps.map(gap => @reach(gap, fitted, gone)).min() else 0
    }

    if gone == earlier { return gone }
  }
}

// Returns each line of gaps that ends up tight, from a pallet to the wall.
fn Sliding.tight_lines(self, at: Int, fitted: [Brace], gone: [Int]) -> List<List<Brace>> {
  var lines = List<List<Brace>>()
  for gap in @possible[at] {
    if @reach(gap, fitted, gone) != gone[at] { continue }
    if @pushed(gap) is some(next) {
      for rest in @tight_lines(next, fitted, gone) { lines.push([gap] + rest) }
    } else {
      lines.push([gap])
    }
  }

  lines
}

// Returns every gap that the rule for narrow gaps could pick next, whichever line it begins with.
fn Sliding.next_choices(self, fitted: [Brace], max_gap_mm: Int) -> List<Brace> {
  gone = @travel(fitted)
  var choices = List<Brace>()
  for at, mm in gone {
    if mm <= max_gap_mm { continue }
    for line in @tight_lines(at, fitted, gone) {
      from_near_wall = if @is_onward { line } else { line.reversed() }
      open = from_near_wall.filter(gap => not fitted.has(gap))
      choices.push(open.sorted_by(gap => -gap.mm)[0])
    }
  }

  choices
}

// Each pallet that could slide too far has a brace to one of the nearest things, and no other is
// listed.
fn expect_wide_gaps(listed: [Brace], ways: [Sliding], fitted: [Brace], max_gap_mm: Int) {
  var needed = List<Brace>()
  for way in ways {
    for possible in way.possible {
      free_mm = possible.map(brace => brace.mm).min() else continue
      if free_mm <= max_gap_mm { continue }

      shortest = possible.filter(brace => brace.mm == free_mm)
      expect shortest.any(brace => fitted.has(brace))
      needed += shortest
    }
  }

  for brace in listed { expect needed.has(brace) }
}

fn Brace.has_both_ends(self, rows: [Row], after_stop: Int) -> Bool {
  [@before, @after].all(end => end.map(at => rows[at].stop > after_stop) else true)
}

// Returns where a brace starts and ends in one direction. It's as broad as its ends have in common.
fn Brace.extent(self, rows: [Row], is_lengthwise: Bool) -> (Int, Int) {
  if is_lengthwise == @is_lengthwise {
    start = @before.map(at => rows[at].extent(is_lengthwise).1) else 0
    return (start, start + @mm)
  }

  ends = [@before, @after].filter_map(end => end.map(at => rows[at].extent(is_lengthwise)))
  (ends.map(end => end.0).sorted().reversed()[0], ends.map(end => end.1).sorted()[0])
}

// Whether a brace could be fitted, if it were only a millimeter wide. If so, one fits at the near
// edge of its place, or just past a pallet.
fn Brace.has_clear_width(self, rows: [Row], after_stop: Int) -> Bool {
  (start, end) = @extent(rows, @is_lengthwise)
  (near, far) = @extent(rows, not @is_lengthwise)
  taken = rows
    .filter(row => {
      (from, to) = row.extent(@is_lengthwise)
      row.stop > after_stop and from < end and start < to
    })
    .map(row => row.extent(not @is_lengthwise))

  ([near] + taken.map(((_, to)) => to)).any(mm => {
    near <= mm < far and not taken.any(((from, to)) => from <= mm < to)
  })
}

fn Brace.bars(self, rows: [Row], leaving: Row) -> Bool {
  (_, rear) = @extent(rows, is_lengthwise: true)
  (left, right) = @extent(rows, is_lengthwise: false)
  rear > leaving.front + leaving.along
    and left < leaving.left + leaving.across
    and leaving.left < right
}

// Follows the page from leg to leg as a crew would, and keeps track of the braces that are in.
fn expect_braces(text: Str, truck: Truck, rows: [Row], legs: [Int]) {
  lines = text.lines()
  expect numbers_in(lines[0]) == [truck.max_gap_mm]

  var fitted = List<Brace>()
  for leg, listing in read_braces(lines[1..], legs) {
    after_stop = legs[leg]
    ways = four_ways(truck, rows, after_stop)
    fitted.retain(brace => brace.has_both_ends(rows, after_stop))

    leaving = rows.filter(row => row.stop == after_stop)
    taken_out = fitted.filter(brace => leaving.any(row => brace.bars(rows, row)))
    fitted.retain(brace => not taken_out.has(brace))
    expect listing.put_back.all(brace => taken_out.has(brace))
    expect taken_out.all(brace => listing.put_back.has(brace))

    for brace in listing.wide + listing.narrow + listing.put_back {
      expect brace.has_clear_width(rows, after_stop)
    }

    fitted += listing.put_back + listing.wide
    expect_wide_gaps(listing.wide, ways, fitted, truck.max_gap_mm)
    for brace in listing.narrow {
      expect ways.any(way => way.next_choices(fitted, truck.max_gap_mm).has(brace))
      fitted.push(brace)
    }

    for brace in fitted { expect fitted.count(each => each == brace) == 1 }
    for way in ways { expect way.travel(fitted).all(mm => mm <= truck.max_gap_mm) }
  }
}
