// These tests run the real main on a simulated machine.
import server/scenarios { CommandResult, read_file, run_command, start_command, write_file }
import ./page

const example_truck: Str = embed "../examples/truck.json"
const example_pallets: Str = embed "../examples/pallets.csv"
const header = "id,length_mm,width_mm,weight_kg,stop,can_turn\n"
const order_header = "id,length_mm,width_mm,weight_kg,stop,can_turn,order,priority\n"

fn with_examples(scene: fn()) {
  scenarios.run(
    main,
    autostart: false,
    files: [("truck", example_truck), ("pallets", example_pallets)],
    scene,
  )
}

fn run_on(lines: Str) -> CommandResult {
  write_file("list", header + lines)
  run_command("truck list")
}

fn refusal(exit_code: u8, message: Str) -> CommandResult {
  CommandResult { exit_code, stderr: "axleplan: {message}\n" }
}

test "the printed axle weights add up on every leg, and are within the limits" with scenarios {
  with_examples(() => {
    table = run_command("truck pallets").stdout.lines().first_items(9).last_items(4)
    totals = table.map(line => {
      numbers = line.replace(",", "").words().filter_map(word => word.to_int()).filter(n => n > 999)
      [steer, drive, trailer, total] = numbers else panic("a leg has four weights")
      expect steer + drive + trailer == total
      expect 4_000 <= steer <= 5_450 and 4_000 <= drive <= 15_400 and trailer <= 15_400
      total
    })

    expect totals == [34_375, 31_100, 26_710, 14_850]
  })
}

test "the page that's printed is true of the files that were given" with scenarios {
  with_examples(() => {
    // The second list is too heavy for the trailer's axles unless they're slid back.
    list = each(example_pallets, header + "A,13000,2500,21000,4,no\nB,1200,1000,90,2,\n")
    write_file("list", list)
    result = run_command("truck list")
    page.expect_true(result.stdout, truck.parse(example_truck), pallets.parse(list).pallets)
  })
}

// Returns the list of braces without its title, once the whole page has been checked.
fn braces_for(lines: Str) -> Text {
  printed = run_on(lines).stdout
  page.expect_true(printed, truck.parse(example_truck), pallets.parse(header + lines).pallets)
  (_, some(braces)) = printed.cut_text("BRACES (gaps over 100 mm)\n") else panic("it has braces")
  braces.trim_end()
}

// #3 has 100 mm to #2, which has 100 mm to the right wall.
test "a pallet can't go too far by pushing its neighbor" with scenarios {
  with_examples(() => {
    list = "A,1200,1000,3100,2,\nB,1200,800,1300,2,\nC,1100,1100,600,1,\n"
    expect braces_for(list) == """
      At departure:
        15,000 mm  lengthwise  between #2 and the door
        14,100 mm  lengthwise  between #3 and the door
           100 mm  sideways    between #3 and #2 (narrow gaps add up)
      After stop 1, add:
        15,200 mm  lengthwise  between #1 and the door
      """
  })
}

test "a narrow gap that's braced at departure is shaded" with scenarios {
  with_examples(() => {
    printed = run_on("A,1200,1000,3100,2,\nB,1200,800,1300,2,\nC,1100,1100,600,1,\n").stdout
    expect printed.lines()[13..19].join("\n") == """
            0 +-----------------------+-----------------------+-+
              |       #1 stop 2       |                       | |
          800 +---------------------+-+       #2 stop 2       | | <- kingpin
              |      #3 stop 1      |:|                       | |
              |                     |:+-----------------------+ |
              +---------------------+ ::::::::::::::::::::::::: |
      """
  })
}

// #2 has 60 mm to #3, which has 100 mm to the right wall.
test "the widest of the narrow gaps gets the brace" with scenarios {
  with_examples(() => {
    list = "A,1200,800,2750,2,\nB,1140,1140,1150,2,no\nC,1200,1000,1150,2,\nD,1140,1140,2050,3,no\n"
    expect braces_for(list) == """
      At departure:
        14,060 mm  lengthwise  between #3 and the door
        12,720 mm  lengthwise  between #4 and the door
           680 mm  sideways    between the left wall and #1
           680 mm  sideways    between #1 and the right wall
         1,300 mm  sideways    between #4 and the right wall
           100 mm  sideways    between #3 and the right wall (narrow gaps add up)
      After stop 2, add:
        14,860 mm  lengthwise  between #1 and the door
      """
  })
}

// Until stop 1, #3 is braced against #4.
test "narrow gaps may first add up after a delivery" with scenarios {
  with_examples(() => {
    list = "A,1200,1000,1500,1,\nB,1200,800,700,1,\nC,1100,1100,1150,2,no\n"
      + "D,1200,800,1200,3,\nE,1140,1140,2450,1,\nF,1220,1020,2550,3,\n"
    expect braces_for(list) == """
      At departure:
        12,980 mm  lengthwise  between #5 and the door
        12,960 mm  lengthwise  between #6 and the door
           200 mm  sideways    between #3 and #4
           360 mm  sideways    between #6 and #5
      After stop 1, add:
        14,980 mm  lengthwise  between #2 and the door
        14,100 mm  lengthwise  between #3 and the door
           100 mm  sideways    between #3 and #2 (narrow gaps add up)
      After stop 2, add:
        15,200 mm  lengthwise  between #1 and the door
      """
  })
}

// The front row has two gaps of 50 mm.
test "narrow gaps that add up to just the limit need no brace" with scenarios {
  with_examples(() => {
    list = "A,1200,800,2950,3,no\nB,1200,800,2000,2,\nC,2110,1220,1100,1,\nD,1200,800,2750,2,no\n"
    expect braces_for(list) == """
      At departure:
        14,800 mm  lengthwise  between #3 and the door
        12,690 mm  lengthwise  between #4 and the door
         1,280 mm  sideways    between #4 and the right wall
      After stop 1, add:
        14,800 mm  lengthwise  between #1 and the door
        14,800 mm  lengthwise  between #2 and the door
      After stop 2, add:
           850 mm  sideways    between the left wall and #2
           850 mm  sideways    between #2 and the right wall
      """
  })
}

// #3 can only leave through the brace between #4 and the right wall.
test "a sideways brace that comes out for a delivery is put back" with scenarios {
  with_examples(() => {
    list = "A,1150,750,2700,2,no\nB,1880,1290,650,2,\nC,880,950,1300,1,\nD,1200,1000,2650,3,\n"
    expect braces_for(list) == """
      At departure:
        14,120 mm  lengthwise  between #3 and the door
        12,970 mm  lengthwise  between #4 and the door
           260 mm  sideways    between #1 and #3
         1,750 mm  sideways    between #4 and the right wall
      After stop 1, add:
        15,000 mm  lengthwise  between #2 and the door
         1,750 mm  sideways    between #4 and the right wall (put back)
      After stop 2, add:
         1,300 mm  sideways    between the left wall and #2
      """
  })
}

// #3 leaves through the first 180 mm of the brace behind #2.
test "a brace to the door is put back, and one that's clear of the path isn't" with scenarios {
  with_examples(() => {
    list = "A,1200,1000,1300,1,\nB,1220,1020,2400,2,no\nC,1220,1020,500,2,no\n"
    expect braces_for(list) == """
      At departure:
        14,780 mm  lengthwise  between #2 and the door
        13,780 mm  lengthwise  between #3 and the door
           460 mm  sideways    between #2 and the right wall
         1,300 mm  sideways    between #3 and the right wall
      After stop 1, add:
        14,780 mm  lengthwise  between #1 and the door
        14,780 mm  lengthwise  between #2 and the door (put back)
      """
  })
}

// The brace behind #1 ends 1,220 mm from the left wall, just where #3 begins.
test "a brace that only touches the edge of a path stays in" with scenarios {
  with_examples(() => {
    list = "A,1910,910,1700,2,\nB,1220,1020,3050,2,\nC,2130,760,2550,1,no\n"
    expect braces_for(list) == """
      At departure:
        14,980 mm  lengthwise  between #1 and the door
        11,960 mm  lengthwise  between #3 and the door
           370 mm  sideways    between #1 and #2
         1,220 mm  sideways    between the left wall and #3
           520 mm  sideways    between #3 and the right wall
      After stop 1, add:
        14,090 mm  lengthwise  between #2 and the door
      """
  })
}

test "narrow gaps add up lengthwise, and a brace is put back at a later stop" with scenarios {
  with_examples(() => {
    list = "P0,1200,800,2058,5,no\nP1,1100,1100,3914,3,\nP2,1200,800,2455,5,\n"
      + "P3,1200,1000,3284,4,\nP4,1100,1100,2149,5,\nP5,1200,1000,2891,1,\nP6,1200,1000,4350,3,\n"
    expect braces_for(list) == """
      At departure:
         4,066 mm  lengthwise  between the front wall and #1
         1,200 mm  lengthwise  between #1 and #5
         4,066 mm  lengthwise  between the front wall and #2
         7,234 mm  lengthwise  between #7 and the door
           600 mm  sideways    between #2 and the right wall
           700 mm  sideways    between the left wall and #4
           200 mm  sideways    between #5 and #6
           750 mm  sideways    between the left wall and #7
           750 mm  sideways    between #7 and the right wall
           100 mm  lengthwise  between #3 and #6 (narrow gaps add up)
      After stop 1, add:
         8,434 mm  lengthwise  between #5 and the door
         8,534 mm  lengthwise  between #6 and the door
      After stop 3, add:
        10,734 mm  lengthwise  between #1 and the door
         9,634 mm  lengthwise  between #3 and the door
         9,534 mm  lengthwise  between #4 and the door
      After stop 4, add:
         1,700 mm  sideways    between the left wall and #3
        10,734 mm  lengthwise  between #1 and the door (put back)
      """
  })
}

// #6 stands across the 100 mm that #2 and #7 have in common.
test "no lengthwise brace is listed through a pallet" with scenarios {
  with_examples(() => {
    list = spelled_out("A-#,600,400,200,2,no", 4)
      + spelled_out("B-#,500,1100,600,1,no", 3)
      + "C,1100,1100,600,3,\n"
    expect braces_for(list) == """
      At departure:
           500 mm  lengthwise  between #2 and #6
         1,000 mm  lengthwise  between #3 and #7
         1,000 mm  lengthwise  between #4 and #7
        13,900 mm  lengthwise  between #7 and the door
        13,800 mm  lengthwise  between #8 and the door
           200 mm  sideways    between #2 and #3
         1,000 mm  sideways    between #6 and the right wall
           300 mm  sideways    between #8 and #7
      After stop 1, add:
        15,400 mm  lengthwise  between #2 and the door
        15,400 mm  lengthwise  between #3 and the door
        15,400 mm  lengthwise  between #4 and the door
        14,300 mm  lengthwise  between #5 and the door
         2,100 mm  sideways    between #5 and the right wall
      After stop 2, add:
        14,900 mm  lengthwise  between #1 and the door
         1,400 mm  sideways    between #1 and the right wall
      """
  })
}

// #7 stands across the 100 mm that #9 and #8 have in common.
test "no sideways brace is listed or shaded through a pallet" with scenarios {
  with_examples(() => {
    list = spelled_out("A-#,2400,400,50,1,no", 4)
      + spelled_out("B-#,500,1100,200,1,no", 2)
      + "C,600,400,600,3,\n"
      + spelled_out("D-#,800,600,200,1,no", 3)
    expect braces_for(list) == """
      At departure:
         1,500 mm  lengthwise  between #6 and #9
        13,100 mm  lengthwise  between #7 and the door
        12,400 mm  lengthwise  between #9 and the door
        12,300 mm  lengthwise  between #10 and the door
         1,300 mm  sideways    between #9 and #10
      After stop 1, add:
        15,600 mm  lengthwise  between #1 and the door
         1,900 mm  sideways    between #1 and the right wall
      """
    expect run_on(list).stdout.contains("""
        2,800 +---------+-+       |         |       #8 stop 1       |
        2,900 | #9 stop 1 |:::::::+---------+-------+---------------+
      """)
  })
}

// A longer search finds a better plan for this list. If a change to the search makes the two plans
// alike, find another list.
test "--effort sets how long the search runs, and is 1 unless it's given" with scenarios {
  list = header
    + "A,1200,1000,4000,1,\nB,1200,1000,3600,2,\nC,1200,1000,2700,1,\n"
    + "D,1200,1000,3400,1,\nE,1200,800,1600,1,\n"
  (vehicle, listed) = (truck.parse(example_truck), pallets.parse(list).pallets)
  usual = report.of_plan(search.find_plan(vehicle, listed, effort: 1))
  longer = report.of_plan(search.find_plan(vehicle, listed, effort: 2))
  expect longer != usual

  with_examples(() => {
    write_file("list", list)
    expect run_command("truck list").stdout == usual
    expect run_command("truck list --effort 2").stdout == longer
  })
}

test "an impossible load says why, and exits with 1" with scenarios {
  with_examples(() => {
    expect run_on("A,3000,2600,100,1,\n")
      == refusal(1, "no plan is possible: pallet A doesn't fit on the floor")
    expect run_on("A,9000,2500,100,1,\nB,9000,2500,100,1,\n")
      == refusal(1, "no plan is possible: the pallets cover more area than the floor has")
    expect run_on("A,1200,1000,21401,1,\n") == refusal(
      1,
      "no plan is possible: the vehicle would weigh 36,251 kg, and its limit is 36,250 kg",
    )
    expect run_on("A,16000,1000,21000,1,no\n") == refusal(
      1,
      "no plan is possible: at departure, an axle is outside its limits wherever the freight and the slider are",
    )
  })
}

test "a search that gives up says how near it came, and exits with 3" with scenarios {
  with_examples(() => {
    advice = "A higher --effort searches longer"
    expect run_on("A,9000,1300,100,1,\nB,9000,1300,100,1,\n")
      == refusal(3, "no plan was found: the best try was 2,000 mm too long for the floor. {advice}")

    // A's middle is over the kingpin, so the drive axles get 5,550/5,800 of it.
    result = run_on("A,1800,2500,11000,2,no\nB,14200,2500,1,1,no\n")
    expect result.exit_code == 3 and result.stdout == ""
    expect result.stderr.contains("kg over the limit at departure")
  })
}

// A stands over the kingpin. The steer axle is over too, but only by 29 kg.
test "a search that gives up doesn't pass a small excess off as how near it came" with scenarios {
  with_examples(() => {
    expect run_on("A,1800,2500,12500,2,no\nB,14200,2500,1,1,no\n").stderr
      .contains("the best try left the drive axles 1,929 kg over the limit at departure.")
  })
}

test "bad input names its file, and exits with 2" with scenarios {
  with_examples(() => {
    expect run_command("truck x") == refusal(2, "x: no such file or folder")
    expect run_on("A,1,1,1,1,\nA,1,1,1,1,\n") == refusal(2, "list: line 3: A is listed twice")
    expect run_command("pallets truck").stderr.starts_with("axleplan: pallets: ")
    expect run_command(each("", "truck", "pallets truck", "truck pallets --effort 0")).exit_code
      == 2
    expect run_command("--help").stdout.contains("usage")
  })
}

test "a reader that goes away ends the tool with 141" with scenarios {
  with_examples(() => {
    process = start_command("truck pallets")
    process.close_output()
    expect process.wait_for_exit(1m) == 141
  })
}

// A digit often leaves the input valid, but with an odd number in it.
type Damage = cut | byte(u8) | digit(u8)

// Changes one byte of a valid input, or cuts the input short there.
fn damaged(text: Str, position: u16, damage: Damage) -> List<u8> {
  var bytes = copy text.bytes
  at = Int(position) % bytes.size
  match damage {
    :cut => bytes.truncate(at)
    :byte(byte) => bytes[at] = byte
    :digit(number) => {
      next_digit = bytes[at..].find_where(byte => byte.is_digit()) else 0
      bytes[at + next_digit] = '0' + number % 10
    }
  }

  bytes
}

test "damaged input gets a plan or a reason, and never a crash" (
  is_truck: Bool,
  position: u16,
  damage: Damage,
) with scenarios {
  set_time_limit(120s)
  list = header + "A,1200,1000,900,2,no\nB,1200,800,400,1,\n"
  with_examples(() => {
    write_file("list", list)
    if is_truck {
      write_file("truck", damaged(example_truck, position, damage))
    } else {
      write_file("list", damaged(list, position, damage))
    }

    result = run_command("truck list")
    if result.exit_code == 0 {
      expect result.stdout.starts_with("Load plan: ") and result.stderr == ""
    } else {
      expect result.exit_code <= 3 and result.stdout == ""
      expect result.stderr.starts_with("axleplan: ")
    }
  })
}

test "orders and priorities are checked, but don't change the plan for a whole list"
    with scenarios {
  with_examples(() => {
    write_file("orders", order_header + "A,1200,1000,500,1,,SO-1,2\nB,1200,800,900,2,,,must\n")
    expect run_command("truck orders") == run_on("A,1200,1000,500,1,\nB,1200,800,900,2,\n")

    write_file("orders", order_header + "A,1200,1000,500,1,,,1\nB,1200,1000,500,1,,,0\n")
    expect run_command("truck orders")
      == refusal(2, `orders: line 3: priority must be "must", a whole number from 1, or blank`)
  })
}

const full_dock = """
  E,1200,1000,1500,1,,,
  C1,1200,1000,1800,2,,SO-3,2
  C2,1200,1000,1800,2,,SO-3,2
  C3,1200,1000,1800,2,,SO-3,2
  A1,1200,1000,2000,4,,SO-1,must
  A2,1200,1000,2000,4,,SO-1,must
  A3,1200,1000,2000,4,,SO-1,must
  A4,1200,1000,2000,4,,SO-1,must
  B1,1200,1000,1900,3,,SO-2,
  B2,1200,1000,1900,3,,SO-2,
  B3,1200,1000,1900,3,,SO-2,
  B4,1200,1000,1900,3,,SO-2,1
  B5,1200,1000,1300,1,,SO-2,9
  D,1200,1000,2900,1,,,10
  F,1200,1000,100,1,,,

  """

fn fill_from(lines: Str, options: Str = "") -> CommandResult {
  write_file("dock", order_header + lines)
  run_command("truck dock --fill {options}")
}

// Expects the very page that a list of just the pallets in `going` gets, and then `left_behind`.
fn expect_filled(lines: Str, going: Str, left_behind: Str) {
  kept = lines.lines().filter(line => going.words().has(line.cut(',').0))
  write_file("going", order_header + kept.join("\n"))
  alone = run_command("truck going")
  expect alone.exit_code == 0
  expect fill_from(lines) == CommandResult { stdout: "{alone.stdout}\n{left_behind}" }
}

test "--fill loads the urgent orders, and says why each of the others waits" with scenarios {
  with_examples(() => {
    left_behind = """
      LEFT BEHIND: 4 pallets, 5,500 kg
      C1, C2, C3 (order SO-3), 5,400 kg
        with it, no plan is possible: the vehicle would weigh 41,550 kg, and its limit is 36,250 kg
      F, 100 kg
        with it, no plan is possible: at departure, an axle is outside its limits wherever the freight and the slider are

      """
    expect_filled(full_dock, "E A1 A2 A3 A4 B1 B2 B3 B4 B5 D", left_behind)
    expect run_command("truck dock") == refusal(
      1,
      "no plan is possible: the vehicle would weigh 41,650 kg, and its limit is 36,250 kg",
    )
  })
}

test "a list that gets a plan all goes" with scenarios {
  with_examples(() => {
    expect_filled("A,1200,1000,500,1,,,\nB,1200,800,900,2,,,1\n", "A B", "LEFT BEHIND: none\n")
  })
}

// The girder alone overloads the trailer's axles.
test "an order that needs a counterweight gets another chance" with scenarios {
  with_examples(() => {
    dock = "CRATE,1200,1000,2000,1,,,3\nDIE,600,1200,1500,1,,,2\n"
      + "GIRDER,16000,1000,19350,1,no,,{each("1", "must")}\n"
    left_behind = """
      LEFT BEHIND: 1 pallet, 2,000 kg
      CRATE, 2,000 kg
        with it, no plan is possible: the vehicle would weigh 37,700 kg, and its limit is 36,250 kg

      """
    expect_filled(dock, "DIE GIRDER", left_behind)
  })
}

test "a small order follows large ones, and not found stays apart from impossible" with scenarios {
  with_examples(() => {
    write_file("truck", example_truck.replace("16000", "13600"))
    dock = """
      M1,4000,2000,2400,2,no,K-7,1
      VAT,2600,2600,900,3,,,1
      N,4000,2000,2500,1,no,,2
      Q,4000,2000,2600,1,no,Z-1,2
      M2,4000,2000,2400,2,no,K-7,
      R,1200,1000,700,1,,,

      """
    left_behind = """
      LEFT BEHIND: 2 pallets, 3,500 kg
      VAT, 900 kg
        with it, no plan is possible: pallet VAT doesn't fit on the floor
      Q (order Z-1), 2,600 kg
        with it, no plan was found: the best try was 3,400 mm too long for the floor. A higher --effort searches longer

      """
    expect_filled(dock, "M1 N M2 R", left_behind)
  })
}

test "the orders that must go get their own refusal, and its code" with scenarios {
  with_examples(() => {
    preface = "for just the orders that must go, "
    others = each("B,1200,1000,400,2,,,1\n", "")
    heavy =
      List.filled_by(6, at => "A{at},1200,1000,3600,1,,SO-1,{if at == 0 { "MUST" } else { "5" }}\n")
    expect fill_from(heavy.join("") + others) == refusal(
      1,
      preface
        + "no plan is possible: the vehicle would weigh 36,450 kg, and its limit is 36,250 kg",
    )
    expect fill_from("L,9000,1300,100,1,,,must\nM,9000,1300,100,1,,,must\n" + others) == refusal(
      3,
      preface
        + "no plan was found: the best try was 2,000 mm too long for the floor. A higher --effort searches longer",
    )
  })
}

test "if nothing can be taken, the whole list is refused" with scenarios {
  with_examples(() => {
    expect fill_from("A,1200,1000,22000,1,,,\nB,1200,1000,23000,1,,,1\n") == refusal(
      1,
      "no plan is possible: the vehicle would weigh 59,850 kg, and its limit is 36,250 kg",
    )
    expect fill_from("A,9000,1300,100,1,,X,\nB,9000,1300,100,1,,X,\n").exit_code == 3
  })
}

test "--rest writes the list that the second truck takes" with scenarios {
  with_examples(() => {
    write_file("rest", "yesterday's list")
    expect fill_from(full_dock, "--rest rest").stdout.contains("LEFT BEHIND: 4 pallets, 5,500 kg\n")
    expect read_file("rest") == order_header + """
      C1,1200,1000,1800,2,,SO-3,2
      C2,1200,1000,1800,2,,SO-3,2
      C3,1200,1000,1800,2,,SO-3,2
      F,1200,1000,100,1,,,

      """

    second = run_command("truck rest --fill --rest third")
    expect second
      == CommandResult { stdout: run_command("truck rest").stdout + "\nLEFT BEHIND: none\n" }
    expect read_file("third") == order_header
  })
}

test "the rest stays in the list's order, and not the line's" with scenarios {
  with_examples(() => {
    waiting = "A,3000,3000,1,1,,X,\nB,3000,3000,1,1,,,1\nC,1200,1000,1,1,,X,\n"
    expect fill_from("D,1200,1000,1,1,,,\n{waiting}", "--rest rest").exit_code == 0
    expect read_file("rest") == order_header + waiting
  })
}

test "--rest needs --fill, and never replaces an input" with scenarios {
  with_examples(() => {
    expect run_command("truck pallets --rest rest").exit_code == 2 and read_file("rest") is none
    input = each("truck", "pallets")
    expect run_command("truck pallets --fill --rest ./{input}")
      == refusal(2, "--rest ./{input} would replace the input {input}")
    expect read_file("truck") == example_truck and read_file("pallets") == example_pallets
  })
}

test "a refusal leaves the rest's file untouched" with scenarios {
  with_examples(() => {
    write_file("rest", "yesterday's list")
    (lines, exit_code) = each(
      ("A,3000,3000,1,1,,,must\nB,1200,1000,1,1,,,\n", 1),
      ("A,1200,1000,1,1,,,soon\n", 2),
      ("A,9000,1300,100,1,,X,\nB,9000,1300,100,1,,X,\n", 3),
    )
    expect fill_from(lines, "--rest rest").exit_code == exit_code
    expect read_file("rest") == "yesterday's list"
  })
}

test "a rest that can't be written exits with 4, and prints no page" with scenarios {
  with_examples(() => {
    result = fill_from("A,1200,1000,1,1,,,\n", "--rest {each("missing/rest", ".", "dock/rest")}")
    expect result.exit_code == 4 and result.stdout == ""
    expect result.stderr.starts_with("axleplan: the next truck's list can't be written: ")
  })
}

test "the rest isn't replaced if nobody reads the page" with scenarios {
  with_examples(() => {
    write_file("rest", "yesterday's list")
    process = start_command("truck pallets --fill --rest rest")
    process.close_output()
    expect process.wait_for_exit(1m) == 4
    expect read_file("rest") == "yesterday's list"
  })
}

test "the rest is replaced whole or not at all, whatever fails" with scenarios {
  set_time_limit(120s)
  with_examples(() => {
    write_file("rest", "yesterday's list")
    write_file("dock", order_header + "A,1200,1000,1,1,,,\nB,3000,3000,1,1,,,\n")
    scenarios.check_all_or_nothing("truck dock --fill --rest rest")
  })
}

const quantity_header = "id,length_mm,width_mm,weight_kg,stop,quantity\n"

// Returns a line for each number, which is put in place of the # in `line`.
fn spelled_out(line: Str, count: Int) -> Text {
  List.filled_by(count, at => line.replace("#", "{at + 1}") + "\n").join("")
}

test "a list with quantities gets the page of its pallets on a line each" with scenarios {
  with_examples(() => {
    write_file(
      "counted",
      """
        id,length_mm,width_mm,weight_kg,stop,can_turn,quantity
        COIL,1200,1000,1150,3,,11
        PRESS,2200,1400,2400,2,no,
        PUMP,1200,800,640,2,no,3
        VALVE,1200,1000,820,1,,1
        """,
    )

    result = run_command("truck counted")
    expect result.stdout.starts_with("Load plan: 16 pallets, 17,790 kg, 3 stops\n")
    expect result == run_on(
      spelled_out("COIL-#,1200,1000,1150,3,", 11)
        + "PRESS,2200,1400,2400,2,no\n"
        + spelled_out("PUMP-#,1200,800,640,2,no", 3)
        + "VALVE,1200,1000,820,1,\n"
    )
  })
}

test "with no order, some of a line's pallets may wait, and the rest counts them" with scenarios {
  set_time_limit(120s)
  with_examples(() => {
    top = "ID;Quantity;length_mm;width_mm;weight_kg;stop;priority\n"
    write_file("counted", top + "RESIN;20;1219;1016;900;2;\nCAPS;6;1219;1016;900;1;1\n")
    result = run_command("truck counted --fill --rest rest")
    expect result.stdout.starts_with("Load plan: 23 pallets, 20,700 kg, 2 stops\n")
    expect result.stdout.ends_with("""
      LEFT BEHIND: 3 pallets, 2,700 kg
      RESIN-18, 900 kg
        with it, no plan is possible: the vehicle would weigh 36,450 kg, and its limit is 36,250 kg
      RESIN-19, 900 kg
        with it, no plan is possible: the vehicle would weigh 36,450 kg, and its limit is 36,250 kg
      RESIN-20, 900 kg
        with it, no plan is possible: the vehicle would weigh 36,450 kg, and its limit is 36,250 kg

      """)
    expect result == fill_from(
      spelled_out("RESIN-#,1219,1016,900,2,,,", 20) + spelled_out("CAPS-#,1219,1016,900,1,,,1", 6)
    )

    expect read_file("rest") == top + "RESIN;3;1219;1016;900;2;\n"
    expect run_command("truck rest") == run_on(spelled_out("RESIN-#,1219,1016,900,2,", 3))
  })
}

test "an order's lines wait whole, and the second truck takes them as written" with scenarios {
  with_examples(() => {
    top = "id,quantity,length_mm,width_mm,weight_kg,stop,order,priority\n"
    (drums, spares) = ("DRUM,8,1200,1000,1100,1,SO-2,2\n", "SPARES,,1200,800,300,2,SO-2,\n")
    (sheets, bolts) = ("SHEET,10,1200,1000,1500,2,SO-1,must\n", "BOLTS,2,1200,800,700,1,,\n")
    write_file("counted", top + drums + sheets + spares + bolts)
    first = run_command("truck counted --fill --rest rest")
    expect first.stdout.starts_with("Load plan: 12 pallets, 16,400 kg, 2 stops\n")
    expect first.stdout.ends_with("""
      LEFT BEHIND: 9 pallets, 9,100 kg
      DRUM-1, DRUM-2, DRUM-3, DRUM-4, DRUM-5, DRUM-6, DRUM-7, DRUM-8, SPARES (order SO-2), 9,100 kg
        with it, no plan is possible: the vehicle would weigh 40,350 kg, and its limit is 36,250 kg

      """)
    expect read_file("rest") == top + drums + spares

    second = run_command("truck rest --fill")
    expect second.stdout.starts_with("Load plan: 9 pallets, 9,100 kg, 2 stops\n")
    expect second.stdout.ends_with("LEFT BEHIND: none\n")
    expect second
      == fill_from(spelled_out("DRUM-#,1200,1000,1100,1,,,", 8) + "SPARES,1200,800,300,2,,,\n")
  })
}

test "a list with quantities is refused for its pallets, or with the line at fault" with scenarios {
  with_examples(() => {
    bad_quantity = "quantity must be a whole number from 1 to 100, or blank"
    (lines, expected) = each(
      (
        "BOX,400,300,215,1,100\n",
        refusal(
          1,
          "no plan is possible: the vehicle would weigh 36,350 kg, and its limit is 36,250 kg",
        ),
      ),
      (
        "VAT,3000,2600,1,1,2\n",
        refusal(1, "no plan is possible: pallet VAT-1 doesn't fit on the floor"),
      ),
      (
        "COIL,1200,1000,1150,1,2\nPUMP,1200,800,640,1,0\n",
        refusal(2, "list: line 3: {bad_quantity}"),
      ),
      (
        "COIL,1200,1000,1150,1,2\nPUMP,1200,800,640,1,\nBOX,400,300,20,1,101\n",
        refusal(2, "list: line 4: {bad_quantity}"),
      ),
      (
        "COIL,1200,1000,1150,1,3\nCOIL-2,1200,800,640,1,\n",
        refusal(2, "list: line 3: COIL-2 is listed twice"),
      ),
      ("", refusal(2, "list: no pallets are listed")),
    )
    write_file("list", quantity_header + lines)
    expect run_command("truck list") == expected
  })
}

test "--help gives the quantity column" with scenarios {
  with_examples(() => {
    expect run_command("--help").stdout.contains("stop [can_turn, order, priority, quantity]")
  })
}

const named_header = "id,length_mm,width_mm,weight_kg,stop,order\n"

test "an order waits whole, whichever spaces its name was typed with" with scenarios {
  with_examples(() => {
    order = "A,3000,2400,9000,1,\u{a0}SO\u{a0}1\nB,3000,2400,9000,1,SO 1\n"
      + "C,3000,2400,9000,1,SO\u{202f}1 \u{3000}\n"
    write_file("dock", named_header + order + "D\u{a0},1200,1000,500,1,\n")
    expect run_command("truck dock --fill --rest rest").stdout
      == run_on("D,1200,1000,500,1,\n").stdout + """

        LEFT BEHIND: 3 pallets, 27,000 kg
        A, B, C (order SO 1), 27,000 kg
          with it, no plan is possible: the vehicle would weigh 42,350 kg, and its limit is 36,250 kg

        """
    expect read_file("rest") == named_header + order
  })
}

test "pallets whose order is only a no-break space aren't tied together" with scenarios {
  with_examples(() => {
    left_behind = """
      LEFT BEHIND: 1 pallet, 9,000 kg
      C, 9,000 kg
        with it, no plan is possible: the vehicle would weigh 41,850 kg, and its limit is 36,250 kg

      """
    dock = ["A", "B", "C"].map(id => "{id},3000,2400,9000,1,,\u{a0},\n").join("")
    expect_filled(dock, "A B", left_behind)
  })
}

test "an id with a no-break space after it is the same id" with scenarios {
  with_examples(() => {
    expect run_on("A,1200,1000,500,1,\nA\u{a0},1200,1000,500,1,\n")
      == refusal(2, "list: line 3: A is listed twice")
  })
}
