import ./samples { at, round_truck }

fn three_pallets() -> Plan {
  load = [at(400, 0, stop: 2), at(400, 1_500, stop: 1), at(1_600, 0, stop: 1, weight_kg: 500)]
  Plan.of(round_truck(), load.map(placed => placed.pallet), 11_000, load) else panic("it's legal")
}

// Two pallets are over the kingpin, and the third puts 60 kg on the trailer's axles.
test "the weights of a plan that was worked by hand" {
  expect summary(three_pallets()) + weight_table(three_pallets()) == """
    Load plan: 3 pallets, 2,500 kg, 2 stops
    Rear axles: hole 1 of 2, 11,000 mm from the front wall
    AXLE WEIGHTS (kg)
                  Steer   Drive  Trailer   Total  Freight's center
    At departure  5,244   7,196    4,460  16,900  150 mm left
    After stop 1  5,100   5,900    4,400  15,400  750 mm left
    After stop 2  5,000   5,000    4,400  14,400  empty
    Maximum       6,500  15,000   15,000  36,000
    Minimum       4,500       0        0

    """
}

test "the loading order" {
  expect loading_table(three_pallets().load) == """
    LOADING ORDER (mm)
    #  Pallet  Stop     kg  From front  From left  Along  Across  Turned
    1  P          2  1,000         400          0  1,200   1,000  no
    2  P          1  1,000         400      1,500  1,200   1,000  no
    3  P          1    500       1,600          0  1,200   1,000  no

    """
}

test "a brace is listed once, on the leg that first needs it" {
  expect brace_list(three_pallets()) == """
    BRACES (gaps over 100 mm)
    At departure:
         400 mm  lengthwise  between the front wall and #1
         400 mm  lengthwise  between the front wall and #2
      12,400 mm  lengthwise  between #2 and the door
      11,200 mm  lengthwise  between #3 and the door
         500 mm  sideways    between #1 and #2
       1,500 mm  sideways    between #3 and the right wall
    After stop 1, add:
      12,400 mm  lengthwise  between #1 and the door
       1,500 mm  sideways    between #1 and the right wall

    """
}
