// Lines that stand for several like pallets.
import server/scenarios { CommandResult, read_file, run_command, write_file }
import ../main { refusal, run_on, spelled_out, with_examples }
import ./fill { fill_from }

const quantity_header = "id,length_mm,width_mm,weight_kg,stop,quantity\n"

test "a list with quantities gets the page of its pallets on a line each" with scenarios {
  with_examples(() => {
    write_file(
      "counted",
      """
        id,length_mm,width_mm,weight_kg,stop,can_turn,quantity
        COIL,1200,1000,1150,3,,11
        PRESS,2200,1400,2400,2,no,
        PUMP,1200,800,640,2,no,3
        VALVE,1200,1000,820,1,,1
        """,
    )

    result = run_command("truck counted")
    expect result.stdout.starts_with("Load plan: 16 pallets, 17,790 kg, 3 stops\n")
    expect result == run_on(
      spelled_out("COIL-#,1200,1000,1150,3,", 11)
        + "PRESS,2200,1400,2400,2,no\n"
        + spelled_out("PUMP-#,1200,800,640,2,no", 3)
        + "VALVE,1200,1000,820,1,\n"
    )
  })
}

test "with no order, some of a line's pallets may wait, and the rest counts them" with scenarios {
  set_time_limit(120s)
  with_examples(() => {
    top = "ID;Quantity;length_mm;width_mm;weight_kg;stop;priority\n"
    write_file("counted", top + "RESIN;20;1219;1016;900;2;\nCAPS;6;1219;1016;900;1;1\n")
    result = run_command("truck counted --fill --rest rest")
    expect result.stdout.starts_with("Load plan: 23 pallets, 20,700 kg, 2 stops\n")
    expect result.stdout.ends_with("""
      LEFT BEHIND: 3 pallets, 2,700 kg
      RESIN-18, 900 kg
        with it, no plan is possible: the vehicle would weigh 36,450 kg, and its limit is 36,250 kg
      RESIN-19, 900 kg
        with it, no plan is possible: the vehicle would weigh 36,450 kg, and its limit is 36,250 kg
      RESIN-20, 900 kg
        with it, no plan is possible: the vehicle would weigh 36,450 kg, and its limit is 36,250 kg

      """)
    expect result == fill_from(
      spelled_out("RESIN-#,1219,1016,900,2,,,", 20) + spelled_out("CAPS-#,1219,1016,900,1,,,1", 6)
    )

    expect read_file("rest") == top + "RESIN;3;1219;1016;900;2;\n"
    expect run_command("truck rest") == run_on(spelled_out("RESIN-#,1219,1016,900,2,", 3))
  })
}

const five_dies = quantity_header + "DIE,2400,2000,5000,1,5\n"
const four_dies_page: Str = embed "pages/four_dies.txt"
const last_die_page: Str = embed "pages/last_die.txt"

test "if just one of a line's pallets waits, the second truck gives it the line's id"
    with scenarios {
  with_examples(() => {
    write_file("dock", five_dies)
    expect run_command("truck dock --fill --rest rest") == CommandResult { stdout: four_dies_page }
    expect read_file("rest") == quantity_header + "DIE,2400,2000,5000,1,1\n"
    expect run_command("truck rest") == CommandResult { stdout: last_die_page }
  })
}

test "nothing is written or printed if a split line's rest has no folder" with scenarios {
  with_examples(() => {
    write_file("dock", five_dies)
    result = run_command("truck dock --fill --rest missing/rest")
    expect result.exit_code == 4 and result.stdout == "" and read_file("missing/rest") is none
    expect result.stderr.starts_with("axleplan: the next truck's list can't be written: ")
  })
}

test "an order's lines wait whole, and the second truck takes them as written" with scenarios {
  with_examples(() => {
    top = "id,quantity,length_mm,width_mm,weight_kg,stop,order,priority\n"
    (drums, spares) = ("DRUM,8,1200,1000,1100,1,SO-2,2\n", "SPARES,,1200,800,300,2,SO-2,\n")
    (sheets, bolts) = ("SHEET,10,1200,1000,1500,2,SO-1,must\n", "BOLTS,2,1200,800,700,1,,\n")
    write_file("counted", top + drums + sheets + spares + bolts)
    first = run_command("truck counted --fill --rest rest")
    expect first.stdout.starts_with("Load plan: 12 pallets, 16,400 kg, 2 stops\n")
    expect first.stdout.ends_with("""
      LEFT BEHIND: 9 pallets, 9,100 kg
      DRUM-1, DRUM-2, DRUM-3, DRUM-4, DRUM-5, DRUM-6, DRUM-7, DRUM-8, SPARES (order SO-2), 9,100 kg
        with it, no plan is possible: the vehicle would weigh 40,350 kg, and its limit is 36,250 kg

      """)
    expect read_file("rest") == top + drums + spares

    second = run_command("truck rest --fill")
    expect second.stdout.starts_with("Load plan: 9 pallets, 9,100 kg, 2 stops\n")
    expect second.stdout.ends_with("LEFT BEHIND: none\n")
    expect second
      == fill_from(spelled_out("DRUM-#,1200,1000,1100,1,,,", 8) + "SPARES,1200,800,300,2,,,\n")
  })
}

test "a list with quantities is refused for its pallets, or with the line at fault" with scenarios {
  with_examples(() => {
    bad_quantity = "quantity must be a whole number from 1 to 100, or blank"
    (lines, expected) = each(
      (
        "BOX,400,300,215,1,100\n",
        refusal(
          1,
          "no plan is possible: the vehicle would weigh 36,350 kg, and its limit is 36,250 kg",
        ),
      ),
      (
        "VAT,3000,2600,1,1,2\n",
        refusal(1, "no plan is possible: pallet VAT-1 doesn't fit on the floor"),
      ),
      (
        "COIL,1200,1000,1150,1,2\nPUMP,1200,800,640,1,0\n",
        refusal(2, "list: line 3: {bad_quantity}"),
      ),
      (
        "COIL,1200,1000,1150,1,2\nPUMP,1200,800,640,1,\nBOX,400,300,20,1,101\n",
        refusal(2, "list: line 4: {bad_quantity}"),
      ),
      (
        "COIL,1200,1000,1150,1,3\nCOIL-2,1200,800,640,1,\n",
        refusal(2, "list: line 3: COIL-2 is listed twice"),
      ),
      ("", refusal(2, "list: no pallets are listed")),
    )
    write_file("list", quantity_header + lines)
    expect run_command("truck list") == expected
  })
}

test "--help gives the quantity column" with scenarios {
  with_examples(() => {
    expect run_command("--help").stdout.contains("stop [can_turn, order, priority, quantity]")
  })
}
