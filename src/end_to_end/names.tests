// Ids and orders that were typed with other spaces than the plain one.
import server/scenarios { read_file }
import ../main { refusal, run_on, with_examples }
import ./fill { expect_filled, fill_from, order_header }

test "an order waits whole, whichever spaces its name was typed with" with scenarios {
  with_examples(() => {
    order = "A,3000,2400,9000,1,,\u{a0}SO\u{a0}1,\nB,3000,2400,9000,1,,SO 1,\n"
      + "C,3000,2400,9000,1,,SO\u{202f}1 \u{3000},\n"
    expect fill_from(order + "D\u{a0},1200,1000,500,1,,,\n", "--rest rest").stdout
      == run_on("D,1200,1000,500,1,\n").stdout + """

        LEFT BEHIND: 3 pallets, 27,000 kg
        A, B, C (order SO 1), 27,000 kg
          with it, no plan is possible: the vehicle would weigh 42,350 kg, and its limit is 36,250 kg

        """
    expect read_file("rest") == order_header + order
  })
}

test "pallets whose order is only a no-break space aren't tied together" with scenarios {
  with_examples(() => {
    left_behind = """
      LEFT BEHIND: 1 pallet, 9,000 kg
      C, 9,000 kg
        with it, no plan is possible: the vehicle would weigh 41,850 kg, and its limit is 36,250 kg

      """
    dock = ["A", "B", "C"].map(id => "{id},3000,2400,9000,1,,\u{a0},\n").join("")
    expect_filled(dock, "A B", left_behind)
  })
}

test "an id with a no-break space after it is the same id" with scenarios {
  with_examples(() => {
    expect run_on("A,1200,1000,500,1,\nA\u{a0},1200,1000,500,1,\n")
      == refusal(2, "list: line 3: A is listed twice")
  })
}
