// These tests run the real main on a simulated machine. They try a plain run, and those in
// end_to_end/ use the same helpers for one subject each.
import server/scenarios { CommandResult, run_command, start_command, write_file }
import ./page

pub const example_truck: Str = embed "../examples/truck.json"
pub const example_pallets: Str = embed "../examples/pallets.csv"
pub const header = "id,length_mm,width_mm,weight_kg,stop,can_turn\n"

pub fn with_examples(scene: fn()) {
  scenarios.run(
    main,
    autostart: false,
    files: [("truck", example_truck), ("pallets", example_pallets)],
    scene,
  )
}

pub fn run_on(lines: Str) -> CommandResult {
  write_file("list", header + lines)
  run_command("truck list")
}

// Returns a line for each number, which is put in place of the # in `line`.
pub fn spelled_out(line: Str, count: Int) -> Text {
  List.filled_by(count, at => line.replace("#", "{at + 1}") + "\n").join("")
}

pub fn refusal(exit_code: u8, message: Str) -> CommandResult {
  CommandResult { exit_code, stderr: "axleplan: {message}\n" }
}

test "the printed axle weights add up on every leg, and are within the limits" with scenarios {
  with_examples(() => {
    table = run_command("truck pallets").stdout.lines().first_items(9).last_items(4)
    totals = table.map(line => {
      numbers = line.replace(",", "").words().filter_map(word => word.to_int()).filter(n => n > 999)
      [steer, drive, trailer, total] = numbers else panic("a leg has four weights")
      expect steer + drive + trailer == total
      expect 4_000 <= steer <= 5_450 and 4_000 <= drive <= 15_400 and trailer <= 15_400
      total
    })

    expect totals == [34_375, 31_100, 26_710, 14_850]
  })
}

test "the page that's printed is true of the files that were given" with scenarios {
  with_examples(() => {
    // The second list is too heavy for the trailer's axles unless they're slid back.
    list = each(example_pallets, header + "A,13000,2500,21000,4,no\nB,1200,1000,90,2,\n")
    write_file("list", list)
    result = run_command("truck list")
    page.expect_true(result.stdout, truck.parse(example_truck), sheets.parse(list).pallets)
  })
}

const spreadsheet_page: Str = embed "end_to_end/pages/spreadsheet.txt"

test "a spreadsheet's list is planned, on a truck with wide gaps and no minimums" with scenarios {
  with_examples(() => {
    lenient = example_truck.replace("36250", `36250, "max_gap_mm": 300`)
    write_file("truck", lenient.replace(`"min_kg": 4000, `, ""))
    write_file(
      "list",
      "\u{feff};;;;;\r\nStop; ID ;Weight_KG;width_mm;length_mm;CAN_TURN\r\n"
        + "5;Öl 1;900;1000;1200;\r\n5;\"Öl 2\";950;1000;1200;YES\r\n;;;;;\r\n"
        + "20;TANK;1800;1400;2200;No\r\n20;KIT;300;800;1200;\r\n",
    )
    expect run_command("truck list") == CommandResult { stdout: spreadsheet_page }
  })
}

const longer_search_page: Str = embed "end_to_end/pages/longer_search.txt"

// A longer search finds a better plan for this list. If a change to the search makes the two plans
// alike, find another list.
test "--effort sets how long the search runs, and is 1 unless it's given" with scenarios {
  list = header
    + "A,1200,1000,4000,1,\nB,1200,1000,3600,2,\nC,1200,1000,2700,1,\n"
    + "D,1200,1000,3400,1,\nE,1200,800,1600,1,\n"
  (vehicle, listed) = (truck.parse(example_truck), sheets.parse(list).pallets)
  usual = report.of_plan(search.find_plan(vehicle, listed, effort: 1))
  longer = report.of_plan(search.find_plan(vehicle, listed, effort: 2))
  expect longer != usual and longer == longer_search_page

  with_examples(() => {
    write_file("list", list)
    expect run_command("truck list").stdout == usual
    expect run_command("truck list --effort 2").stdout == longer
  })
}

test "an impossible load says why, and exits with 1" with scenarios {
  with_examples(() => {
    expect run_on("A,3000,2600,100,1,\n")
      == refusal(1, "no plan is possible: pallet A doesn't fit on the floor")
    expect run_on("A,9000,2500,100,1,\nB,9000,2500,100,1,\n")
      == refusal(1, "no plan is possible: the pallets cover more area than the floor has")
    expect run_on("A,1200,1000,21401,1,\n") == refusal(
      1,
      "no plan is possible: the vehicle would weigh 36,251 kg, and its limit is 36,250 kg",
    )
    expect run_on("A,16000,1000,21000,1,no\n") == refusal(
      1,
      "no plan is possible: at departure, an axle is outside its limits wherever the freight and the slider are",
    )
  })
}

// The trailer's axles are too light when they're empty, except in holes where the girder overloads
// them.
test "a load is impossible if each hole fails on some leg" with scenarios {
  with_examples(() => {
    write_file("truck", example_truck.replace("4300,", `4300, "min_kg": 4400,`))
    expect run_on("GIRDER,16000,1000,18000,1,no\n") == refusal(
      1,
      "no plan is possible: no one hole of the slider keeps the axles within their limits on every leg",
    )
  })
}

test "a search that gives up says how near it came, and exits with 3" with scenarios {
  with_examples(() => {
    advice = "A higher --effort searches longer"
    expect run_on("A,9000,1300,100,1,\nB,9000,1300,100,1,\n")
      == refusal(3, "no plan was found: the best try was 2,000 mm too long for the floor. {advice}")

    // A's middle is over the kingpin, so the drive axles get 5,550/5,800 of it.
    result = run_on("A,1800,2500,11000,2,no\nB,14200,2500,1,1,no\n")
    expect result.exit_code == 3 and result.stdout == ""
    expect result.stderr.contains("kg over the limit at departure")
  })
}

// A stands over the kingpin. The steer axle is over too, but only by 29 kg.
test "a search that gives up doesn't pass a small excess off as how near it came" with scenarios {
  with_examples(() => {
    expect run_on("A,1800,2500,12500,2,no\nB,14200,2500,1,1,no\n") == refusal(
      3,
      "no plan was found: the best try left the drive axles 1,929 kg over the limit at departure. A higher --effort searches longer",
    )
  })
}

test "bad input names its file, and exits with 2" with scenarios {
  with_examples(() => {
    expect run_command("truck x") == refusal(2, "x: no such file or folder")
    expect run_on("A,1,1,1,1,\nA,1,1,1,1,\n") == refusal(2, "list: line 3: A is listed twice")
    expect run_command("pallets truck").stderr.starts_with("axleplan: pallets: ")
    expect run_command(each("", "truck", "pallets truck", "truck pallets --effort 0")).exit_code
      == 2
    expect run_command("--help").stdout.contains("usage")
  })
}

test "a reader that goes away ends the tool with 141" with scenarios {
  with_examples(() => {
    process = start_command("truck pallets")
    process.close_output()
    expect process.wait_for_exit(1m) == 141
  })
}

// A digit often leaves the input valid, but with an odd number in it.
type Damage = cut | byte(u8) | digit(u8)

// Changes one byte of a valid input, or cuts the input short there.
fn damaged(text: Str, position: u16, damage: Damage) -> List<u8> {
  var bytes = copy text.bytes
  at = Int(position) % bytes.size
  match damage {
    :cut => bytes.truncate(at)
    :byte(byte) => bytes[at] = byte
    :digit(number) => {
      next_digit = bytes[at..].find_where(byte => byte.is_digit()) else 0
      bytes[at + next_digit] = '0' + number % 10
    }
  }

  bytes
}

test "damaged input gets a plan or a reason, and never a crash" (
  is_truck: Bool,
  position: u16,
  damage: Damage,
) with scenarios {
  set_time_limit(120s)
  list = header + "A,1200,1000,900,2,no\nB,1200,800,400,1,\n"
  with_examples(() => {
    write_file("list", list)
    if is_truck {
      write_file("truck", damaged(example_truck, position, damage))
    } else {
      write_file("list", damaged(list, position, damage))
    }

    result = run_command("truck list")
    if result.exit_code == 0 {
      expect result.stdout.starts_with("Load plan: ") and result.stderr == ""
    } else {
      expect result.exit_code <= 3 and result.stdout == ""
      expect result.stderr.starts_with("axleplan: ")
    }
  })
}
