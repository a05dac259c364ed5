// What the planner reads: a plan, or why there isn't one.
import unicode { Align }
import ./axles { Group }
import ./braces { Gap }
import ./diagram
import ./fill { Choice, Waiting }
import ./misses { NotFound }
import ./pallets { Pallet }
import ./plan { Leg, Plan }
import ./search { Refusal }
import ./stowage { Placed }
import ./windows { Impossible }

pub fn of_plan(plan: Plan) -> Text {
  claim result.starts_with(summary(plan) + "\n" + weight_table(plan))
  claim result.ends_with(loading_table(plan.load) + "\n" + brace_list(plan))

  floor = "FLOOR AT DEPARTURE (from above; a gap to brace is shown as :::)\n" + diagram.draw(plan)
  [summary(plan), weight_table(plan), floor, loading_table(plan.load), brace_list(plan)].join("\n")
}

fn summary(plan: Plan) -> Text {
  claim any at, mm in plan.truck.slider.holes_mm {
    mm == plan.hole_mm
      and result.ends_with(
        "Rear axles: hole {at + 1} of {plan.truck.slider.holes_mm.size}, {mm.with_commas()} mm from the front wall\n"
      )
  }

  count = plan.load.size.with_noun("pallet", "pallets")
  kg = plan.load.sum(placed => Int(placed.pallet.weight_kg)).with_commas()
  stops = (plan.legs.size - 1).with_noun("stop", "stops")
  holes = plan.truck.slider.holes_mm
  hole = holes.find(plan.hole_mm) else panic("a plan uses one of the slider's holes")
  hole_mm = plan.hole_mm.with_commas()
  "Load plan: {count}, {kg} kg, {stops}\n"
    + "Rear axles: hole {hole + 1} of {holes.size}, {hole_mm} mm from the front wall\n"
}

fn leg_name(after_stop: Int) -> Text {
  if after_stop == 0 { "At departure" } else { "After stop {after_stop}" }
}

spec fn shows_leg(cells: [Text], leg: Leg) -> Bool {
  opaque
  cells.size == 6
    and cells[0]
      == (if leg.after_stop == 0 {
        "At departure".bytes
      } else {
        "After stop ".bytes + signed_decimal(leg.after_stop)
      })
    and cells[1] == decimal_with_commas(leg.shown.steer)
    and cells[2] == decimal_with_commas(leg.shown.drive)
    and cells[3] == decimal_with_commas(leg.shown.trailer)
    and cells[4] == decimal_with_commas(leg.total_kg)
}

fn weight_table(plan: Plan) -> Text {
  claim any aligned(cells, _) returned text {
    result.ends_with(text)
      and cells.size > plan.legs.size
      and every at, leg in plan.legs { shows_leg(cells[at + 1], leg) }
  }

  truck = plan.truck
  var lines: List<List<Text>> = [["", "Steer", "Drive", "Trailer", "Total", "Freight's center"]]
  lines += plan.legs.map(leg => leg_cells(plan, leg))

  limits = Group.all.map(group => group.axle(truck))
  lines.push(["Maximum"] + with_commas(limits.map(axle => Int(axle.max_kg)) + [truck.max_total_kg]))
  if limits.any(axle => axle.min_kg > 0) {
    lines.push(["Minimum"] + with_commas(limits.map(axle => Int(axle.min_kg))))
  }

  "AXLE WEIGHTS (kg)\n" + aligned(lines, text_columns: [0, 5])
}

fn leg_cells(plan: Plan, leg: Leg) -> List<Text> {
  claim shows_leg(result, leg)

  weights = [leg.shown.steer, leg.shown.drive, leg.shown.trailer, leg.total_kg]
  [leg_name(leg.after_stop)] + with_commas(weights) + [sideways_center(plan, leg)]
}

// Says how far the freight's center is from the trailer's center line. No limit applies to it.
fn sideways_center(plan: Plan, leg: Leg) -> Text {
  aboard = plan.load.filter(placed => placed.pallet.stop > leg.after_stop)
  if aboard.is_empty() { return "empty" }

  width = plan.truck.floor.width_mm
  moment = aboard.sum(placed => placed.pallet.weight_kg * (placed.left + placed.right() - width))
  mm = moment / (2 * aboard.sum(placed => Int(placed.pallet.weight_kg)))
  if mm == 0 {
    "in the middle"
  } else {
    "{mm.abs().with_commas()} mm {if mm < 0 { "left" } else { "right" }}"
  }
}

spec fn shows_pallet(cells: [Text], number: Int, p: Placed) -> Bool {
  opaque
  cells.size == 9
    and cells[0] == signed_decimal(number)
    and cells[1] == p.pallet.id
    and cells[2] == signed_decimal(p.pallet.stop)
    and cells[3] == decimal_with_commas(p.pallet.weight_kg)
    and cells[4] == decimal_with_commas(p.front)
    and cells[5] == decimal_with_commas(p.left)
    and cells[6] == decimal_with_commas(stowage.along(p))
    and cells[7] == decimal_with_commas(stowage.across(p))
    and cells[8] == if p.is_turned { "yes" } else { "no" }
}

fn loading_table(load: [Placed]) -> Text {
  claim any aligned(cells, _) returned text {
    result.ends_with(text)
      and cells.size == load.size + 1
      and every at, placed in load { shows_pallet(cells[at + 1], at + 1, placed) }
  }

  var lines: List<List<Text>> = [
    ["#", "Pallet", "Stop", "kg", "From front", "From left", "Along", "Across", "Turned"],
  ]

  lines += List.filled_by(load.size, at => pallet_cells(at + 1, load[at]))
  "LOADING ORDER (mm)\n" + aligned(lines, text_columns: [1, 8])
}

fn pallet_cells(number: Int, placed: Placed) -> List<Text> {
  claim shows_pallet(result, number, placed)

  pallet = placed.pallet
  along = placed.rear() - placed.front
  across = placed.right() - placed.left
  ["{number}", pallet.id, "{pallet.stop}"]
    + with_commas([pallet.weight_kg, placed.front, placed.left, along, across])
    + [if placed.is_turned { "yes" } else { "no" }]
}

// Lines up a table, with every column of numbers to the right.
fn aligned(lines: [List<Text>], text_columns: [Int]) -> Text {
  alignments =
    List.filled_by(lines[0].size, at => if text_columns.has(at) { Align.left } else { Align.right })
  unicode.format_table(lines, alignments)
}

// Lists each brace on the leg that first needs it, and again at each stop where it comes out.
fn brace_list(plan: Plan) -> Text {
  var text = "BRACES (gaps over {plan.truck.max_gap_mm.with_commas()} mm)\n"
  for opening in braces.on_trip(plan) {
    text += "{leg_name(opening.after_stop)}{if opening.after_stop == 0 { "" } else { ", add" }}:"
    lines = brace_lines(opening.wide, "")
      + brace_lines(opening.narrow, " (narrow gaps add up)")
      + brace_lines(opening.put_back, " (put back)")
    text += if lines.is_empty() { " none\n" } else { "\n{lines}" }
  }

  text
}

fn brace_lines(gaps: [Gap], note: Str) -> Text {
  gaps
    .map(gap => "{gap.span.size().with_commas().pad_start(8)} mm  {describe(gap)}{note}\n")
    .join("")
}

fn describe(gap: Gap) -> Text {
  (near_wall, far_wall) = match gap.direction {
    :lengthwise => ("the front wall", "the door")
    :sideways => ("the left wall", "the right wall")
  }

  before = if gap.before is some(at) { "#{at + 1}" } else { near_wall }
  after = if gap.after is some(at) { "#{at + 1}" } else { far_wall }
  "{gap.direction.name.pad_end(10)}  between {before} and {after}"
}

fn with_commas(numbers: [Int]) -> List<Text> { numbers.map(number => number.with_commas()) }

fn in_kg(weight: Int) -> Text { "{weight.with_commas()} kg" }

// Returns the page for the pallets that go, and then what waits.
pub fn of_choice(choice: Choice) -> Text {
  claim result.starts_with(of_plan(choice.plan) + "\n")

  of_plan(choice.plan) + "\n" + left_behind(choice.waiting)
}

fn left_behind(waiting: [Waiting]) -> Text {
  if waiting.is_empty() { return "LEFT BEHIND: none\n" }

  left = waiting.flat_map(entry => entry.pallets)
  "LEFT BEHIND: {left.size.with_noun("pallet", "pallets")}, {weight_of(left)}\n"
    + waiting.map(entry => waiting_lines(entry)).join("")
}

fn waiting_lines(entry: Waiting) -> Text {
  ids = entry.pallets.map(pallet => pallet.id).join(", ")
  order = if entry.order is :named(name) { " (order {name})" } else { "" }
  "{ids}{order}, {weight_of(entry.pallets)}\n  with it, {of_refusal(entry.reason)}\n"
}

fn weight_of(listed: [Pallet]) -> Text { in_kg(listed.sum(pallet => Int(pallet.weight_kg))) }

pub fn of_refusal(refusal: Refusal) -> Text {
  match refusal {
    :impossible(reason) => of_impossible(reason)
    :not_found(reason) => of_not_found(reason)
  }
}

fn of_impossible(reason: Impossible) -> Text {
  "no plan is possible: " + match reason {
    :too_big(id) => "pallet {id} doesn't fit on the floor"
    :too_much_floor => "the pallets cover more area than the floor has"
    :too_heavy(total_kg, max_kg) => {
      "the vehicle would weigh {in_kg(total_kg)}, and its limit is {in_kg(max_kg)}"
    }
    :unbalanced(after_stop) => {
      leg = leg_name(after_stop).lower_ascii()
      "{leg}, an axle is outside its limits wherever the freight and the slider are"
    }
    :no_common_hole => "no one hole of the slider keeps the axles within their limits on every leg"
  }
}

fn of_not_found(reason: NotFound) -> Text {
  flaw = match reason {
    :too_long(overhang_mm) => "was {overhang_mm.with_commas()} mm too long for the floor"
    :axle(after_stop, group, excess_kg) => {
      side = if excess_kg > 0 { "over" } else { "under" }
      leg = leg_name(after_stop).lower_ascii()
      "left the {group.label} {in_kg(excess_kg.abs())} {side} the limit {leg}"
    }
  }

  "no plan was found: the best try {flaw}. A higher --effort searches longer"
}
