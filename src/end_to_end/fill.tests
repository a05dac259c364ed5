// The orders that --fill takes, and those that it leaves behind.
import server/scenarios { CommandResult, run_command, write_file }
import ../main { example_truck, refusal, run_on, with_examples }

pub const order_header = "id,length_mm,width_mm,weight_kg,stop,can_turn,order,priority\n"

pub const full_dock = """
  E,1200,1000,1500,1,,,
  C1,1200,1000,1800,2,,SO-3,2
  C2,1200,1000,1800,2,,SO-3,2
  C3,1200,1000,1800,2,,SO-3,2
  A1,1200,1000,2000,4,,SO-1,must
  A2,1200,1000,2000,4,,SO-1,must
  A3,1200,1000,2000,4,,SO-1,must
  A4,1200,1000,2000,4,,SO-1,must
  B1,1200,1000,1900,3,,SO-2,
  B2,1200,1000,1900,3,,SO-2,
  B3,1200,1000,1900,3,,SO-2,
  B4,1200,1000,1900,3,,SO-2,1
  B5,1200,1000,1300,1,,SO-2,9
  D,1200,1000,2900,1,,,10
  F,1200,1000,100,1,,,

  """

pub fn fill_from(lines: Str, options: Str = "") -> CommandResult {
  write_file("dock", order_header + lines)
  run_command("truck dock --fill {options}")
}

// Expects the very page that a list of just the pallets in `going` gets, and then `left_behind`.
pub fn expect_filled(lines: Str, going: Str, left_behind: Str) {
  kept = lines.lines().filter(line => going.words().has(line.cut(',').0))
  write_file("going", order_header + kept.join("\n"))
  alone = run_command("truck going")
  expect alone.exit_code == 0
  expect fill_from(lines) == CommandResult { stdout: "{alone.stdout}\n{left_behind}" }
}

test "orders and priorities are checked, but don't change the plan for a whole list"
    with scenarios {
  with_examples(() => {
    write_file("orders", order_header + "A,1200,1000,500,1,,SO-1,2\nB,1200,800,900,2,,,must\n")
    expect run_command("truck orders") == run_on("A,1200,1000,500,1,\nB,1200,800,900,2,\n")

    write_file("orders", order_header + "A,1200,1000,500,1,,,1\nB,1200,1000,500,1,,,0\n")
    expect run_command("truck orders")
      == refusal(2, `orders: line 3: priority must be "must", a whole number from 1, or blank`)
  })
}

test "--fill loads the urgent orders, and says why each of the others waits" with scenarios {
  with_examples(() => {
    left_behind = """
      LEFT BEHIND: 4 pallets, 5,500 kg
      C1, C2, C3 (order SO-3), 5,400 kg
        with it, no plan is possible: the vehicle would weigh 41,550 kg, and its limit is 36,250 kg
      F, 100 kg
        with it, no plan is possible: at departure, an axle is outside its limits wherever the freight and the slider are

      """
    expect_filled(full_dock, "E A1 A2 A3 A4 B1 B2 B3 B4 B5 D", left_behind)
    expect run_command("truck dock") == refusal(
      1,
      "no plan is possible: the vehicle would weigh 41,650 kg, and its limit is 36,250 kg",
    )
  })
}

test "a list that gets a plan all goes" with scenarios {
  with_examples(() => {
    expect_filled("A,1200,1000,500,1,,,\nB,1200,800,900,2,,,1\n", "A B", "LEFT BEHIND: none\n")
  })
}

// The girder alone overloads the trailer's axles.
test "an order that needs a counterweight gets another chance" with scenarios {
  with_examples(() => {
    dock = "CRATE,1200,1000,2000,1,,,3\nDIE,600,1200,1500,1,,,2\n"
      + "GIRDER,16000,1000,19350,1,no,,{each("1", "must")}\n"
    left_behind = """
      LEFT BEHIND: 1 pallet, 2,000 kg
      CRATE, 2,000 kg
        with it, no plan is possible: the vehicle would weigh 37,700 kg, and its limit is 36,250 kg

      """
    expect_filled(dock, "DIE GIRDER", left_behind)
  })
}

test "a small order follows large ones, and not found stays apart from impossible" with scenarios {
  with_examples(() => {
    write_file("truck", example_truck.replace("16000", "13600"))
    dock = """
      M1,4000,2000,2400,2,no,K-7,1
      VAT,2600,2600,900,3,,,1
      N,4000,2000,2500,1,no,,2
      Q,4000,2000,2600,1,no,Z-1,2
      M2,4000,2000,2400,2,no,K-7,
      R,1200,1000,700,1,,,

      """
    left_behind = """
      LEFT BEHIND: 2 pallets, 3,500 kg
      VAT, 900 kg
        with it, no plan is possible: pallet VAT doesn't fit on the floor
      Q (order Z-1), 2,600 kg
        with it, no plan was found: the best try was 3,400 mm too long for the floor. A higher --effort searches longer

      """
    expect_filled(dock, "M1 N M2 R", left_behind)
  })
}

test "the orders that must go get their own refusal, and its code" with scenarios {
  with_examples(() => {
    preface = "for just the orders that must go, "
    others = each("B,1200,1000,400,2,,,1\n", "")
    heavy =
      List.filled_by(6, at => "A{at},1200,1000,3600,1,,SO-1,{if at == 0 { "MUST" } else { "5" }}\n")
    expect fill_from(heavy.join("") + others) == refusal(
      1,
      preface
        + "no plan is possible: the vehicle would weigh 36,450 kg, and its limit is 36,250 kg",
    )
    expect fill_from("L,9000,1300,100,1,,,must\nM,9000,1300,100,1,,,must\n" + others) == refusal(
      3,
      preface
        + "no plan was found: the best try was 2,000 mm too long for the floor. A higher --effort searches longer",
    )
  })
}

test "if nothing can be taken, the whole list is refused" with scenarios {
  with_examples(() => {
    expect fill_from("A,1200,1000,22000,1,,,\nB,1200,1000,23000,1,,,1\n") == refusal(
      1,
      "no plan is possible: the vehicle would weigh 59,850 kg, and its limit is 36,250 kg",
    )
    expect fill_from("A,9000,1300,100,1,,X,\nB,9000,1300,100,1,,X,\n") == refusal(
      3,
      "no plan was found: the best try was 2,000 mm too long for the floor. A higher --effort searches longer",
    )
  })
}
