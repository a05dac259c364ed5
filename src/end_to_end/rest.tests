// The next truck's list, which --rest saves.
import server/scenarios { CommandResult, read_file, run_command, start_command, write_file }
import ../main { example_pallets, example_truck, refusal, with_examples }
import ./fill { fill_from, full_dock, order_header }

test "--rest writes the list that the second truck takes" with scenarios {
  with_examples(() => {
    write_file("rest", "yesterday's list")
    expect fill_from(full_dock, "--rest rest").stdout.contains("LEFT BEHIND: 4 pallets, 5,500 kg\n")
    expect read_file("rest") == order_header + """
      C1,1200,1000,1800,2,,SO-3,2
      C2,1200,1000,1800,2,,SO-3,2
      C3,1200,1000,1800,2,,SO-3,2
      F,1200,1000,100,1,,,

      """

    second = run_command("truck rest --fill --rest third")
    expect second
      == CommandResult { stdout: run_command("truck rest").stdout + "\nLEFT BEHIND: none\n" }
    expect read_file("third") == order_header
  })
}

test "the rest stays in the list's order, and not the line's" with scenarios {
  with_examples(() => {
    waiting = "A,3000,3000,1,1,,X,\nB,3000,3000,1,1,,,1\nC,1200,1000,1,1,,X,\n"
    expect fill_from("D,1200,1000,1,1,,,\n{waiting}", "--rest rest").exit_code == 0
    expect read_file("rest") == order_header + waiting
  })
}

test "--rest needs --fill, and never replaces an input" with scenarios {
  with_examples(() => {
    expect run_command("truck pallets --rest rest").exit_code == 2 and read_file("rest") is none
    input = each("truck", "pallets")
    expect run_command("truck pallets --fill --rest ./{input}")
      == refusal(2, "--rest ./{input} would replace the input {input}")
    expect read_file("truck") == example_truck and read_file("pallets") == example_pallets
  })
}

test "a refusal leaves the rest's file untouched" with scenarios {
  with_examples(() => {
    write_file("rest", "yesterday's list")
    (lines, exit_code) = each(
      ("A,3000,3000,1,1,,,must\nB,1200,1000,1,1,,,\n", 1),
      ("A,1200,1000,1,1,,,soon\n", 2),
      ("A,9000,1300,100,1,,X,\nB,9000,1300,100,1,,X,\n", 3),
    )
    expect fill_from(lines, "--rest rest").exit_code == exit_code
    expect read_file("rest") == "yesterday's list"
  })
}

test "a rest that can't be written exits with 4, and prints no page" with scenarios {
  with_examples(() => {
    result = fill_from("A,1200,1000,1,1,,,\n", "--rest {each("missing/rest", ".", "dock/rest")}")
    expect result.exit_code == 4 and result.stdout == ""
    expect result.stderr.starts_with("axleplan: the next truck's list can't be written: ")
  })
}

test "the rest isn't replaced if nobody reads the page" with scenarios {
  with_examples(() => {
    write_file("rest", "yesterday's list")
    process = start_command("truck pallets --fill --rest rest")
    process.close_output()
    expect process.wait_for_exit(1m) == 4
    expect read_file("rest") == "yesterday's list"
  })
}

test "the rest is replaced whole or not at all, whatever fails" with scenarios {
  set_time_limit(120s)
  with_examples(() => {
    write_file("rest", "yesterday's list")
    write_file("dock", order_header + "A,1200,1000,1,1,,,\nB,3000,3000,1,1,,,\n")
    scenarios.check_all_or_nothing("truck dock --fill --rest rest")
  })
}
