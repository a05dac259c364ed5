import ./page
import ./samples { at, crowded, legal_plan, scattered }

fn three_pallets() -> Plan {
  load = [at(400, 0, stop: 2), at(400, 1_500, stop: 1), at(1_600, 0, stop: 1, weight_kg: 500)]
  legal_plan(load)
}

// Two pallets are over the kingpin, and the third puts 60 kg on the trailer's axles.
test "the weights of a plan that was worked by hand" {
  expect summary(three_pallets()) + weight_table(three_pallets()) == """
    Load plan: 3 pallets, 2,500 kg, 2 stops
    Rear axles: hole 1 of 2, 11,000 mm from the front wall
    AXLE WEIGHTS (kg)
                  Steer   Drive  Trailer   Total  Freight's center
    At departure  5,244   7,196    4,460  16,900  150 mm left
    After stop 1  5,100   5,900    4,400  15,400  750 mm left
    After stop 2  5,000   5,000    4,400  14,400  empty
    Maximum       6,500  15,000   15,000  36,000
    Minimum       4,500       0        0

    """
}

test "the loading order" {
  expect loading_table(three_pallets().load) == """
    LOADING ORDER (mm)
    #  Pallet  Stop     kg  From front  From left  Along  Across  Turned
    1  P          2  1,000         400          0  1,200   1,000  no
    2  P          1  1,000         400      1,500  1,200   1,000  no
    3  P          1    500       1,600          0  1,200   1,000  no

    """
}

test "a brace is listed once, on the leg that first needs it" {
  expect brace_list(three_pallets()) == """
    BRACES (gaps over 100 mm)
    At departure:
         400 mm  lengthwise  between the front wall and #1
         400 mm  lengthwise  between the front wall and #2
      12,400 mm  lengthwise  between #2 and the door
      11,200 mm  lengthwise  between #3 and the door
         500 mm  sideways    between #1 and #2
       1,500 mm  sideways    between #3 and the right wall
    After stop 1, add:
      12,400 mm  lengthwise  between #1 and the door
       1,500 mm  sideways    between #1 and the right wall

    """
}

test "a later hole, a turned pallet and freight to the right are printed as they are" {
  load = [Placed { ..at(500, 1_300), is_turned: true }]
  printed = of_plan(legal_plan(load, hole_mm: 12_000))
  expect printed.contains("Rear axles: hole 2 of 2, 12,000 mm from the front wall\n")
  expect printed.contains("At departure  5,130   6,170    4,100  15,400  650 mm right\n")
  expect printed.contains("1  P          1  1,000         500      1,300  1,000   1,200  yes\n")
}

test "the page of any plan keeps the rules, and its hole and positions give its weights" (
  seed: u32,
) {
  plan = scattered(seed)
  page.expect_true(of_plan(plan), plan.truck, plan.load.map(placed => placed.pallet))
}

test "a crew that follows the page of a crowded plan leaves nothing loose" (seed: u32) {
  plan = crowded(seed)
  page.expect_true(of_plan(plan), plan.truck, plan.load.map(placed => placed.pallet))
}

test "a refusal names its leg, and which way the axle misses" {
  expect of_impossible(:unbalanced(7))
    == "no plan is possible: after stop 7, an axle is outside its limits wherever the freight and the slider are"
  expect of_impossible(:no_common_hole)
    == "no plan is possible: no one hole of the slider keeps the axles within their limits on every leg"
  expect of_not_found(:axle(2, :steer, -1_250))
    .contains("the best try left the steer axle 1,250 kg under the limit after stop 2.")
  expect of_not_found(:axle(0, :trailer, 3))
    .contains("the best try left the trailer axles 3 kg over the limit at departure.")
}
