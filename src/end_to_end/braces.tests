// The braces that the command lists and shades.
import server/scenarios
import ../main { example_truck, header, run_on, spelled_out, with_examples }
import ../page
import ../sheets
import ../truck

// Returns the list of braces without its title, once the whole page has been checked.
fn braces_for(lines: Str) -> Text {
  printed = run_on(lines).stdout
  page.expect_true(printed, truck.parse(example_truck), sheets.parse(header + lines).pallets)
  (_, some(braces)) = printed.cut_text("BRACES (gaps over 100 mm)\n") else panic("it has braces")
  braces.trim_end()
}

// #3 has 100 mm to #2, which has 100 mm to the right wall.
test "a pallet can't go too far by pushing its neighbor" with scenarios {
  with_examples(() => {
    list = "A,1200,1000,3100,2,\nB,1200,800,1300,2,\nC,1100,1100,600,1,\n"
    expect braces_for(list) == """
      At departure:
        15,000 mm  lengthwise  between #2 and the door
        14,100 mm  lengthwise  between #3 and the door
           100 mm  sideways    between #3 and #2 (narrow gaps add up)
      After stop 1, add:
        15,200 mm  lengthwise  between #1 and the door
      """
  })
}

test "a narrow gap that's braced at departure is shaded" with scenarios {
  with_examples(() => {
    printed = run_on("A,1200,1000,3100,2,\nB,1200,800,1300,2,\nC,1100,1100,600,1,\n").stdout
    expect printed.lines()[13..19].join("\n") == """
            0 +-----------------------+-----------------------+-+
              |       #1 stop 2       |                       | |
          800 +---------------------+-+       #2 stop 2       | | <- kingpin
              |      #3 stop 1      |:|                       | |
              |                     |:+-----------------------+ |
              +---------------------+ ::::::::::::::::::::::::: |
      """
  })
}

// #2 has 60 mm to #3, which has 100 mm to the right wall.
test "the widest of the narrow gaps gets the brace" with scenarios {
  with_examples(() => {
    list = "A,1200,800,2750,2,\nB,1140,1140,1150,2,no\nC,1200,1000,1150,2,\nD,1140,1140,2050,3,no\n"
    expect braces_for(list) == """
      At departure:
        14,060 mm  lengthwise  between #3 and the door
        12,720 mm  lengthwise  between #4 and the door
           680 mm  sideways    between the left wall and #1
           680 mm  sideways    between #1 and the right wall
         1,300 mm  sideways    between #4 and the right wall
           100 mm  sideways    between #3 and the right wall (narrow gaps add up)
      After stop 2, add:
        14,860 mm  lengthwise  between #1 and the door
      """
  })
}

// Until stop 1, #3 is braced against #4.
test "narrow gaps may first add up after a delivery" with scenarios {
  with_examples(() => {
    list = "A,1200,1000,1500,1,\nB,1200,800,700,1,\nC,1100,1100,1150,2,no\n"
      + "D,1200,800,1200,3,\nE,1140,1140,2450,1,\nF,1220,1020,2550,3,\n"
    expect braces_for(list) == """
      At departure:
        12,980 mm  lengthwise  between #5 and the door
        12,960 mm  lengthwise  between #6 and the door
           200 mm  sideways    between #3 and #4
           360 mm  sideways    between #6 and #5
      After stop 1, add:
        14,980 mm  lengthwise  between #2 and the door
        14,100 mm  lengthwise  between #3 and the door
           100 mm  sideways    between #3 and #2 (narrow gaps add up)
      After stop 2, add:
        15,200 mm  lengthwise  between #1 and the door
      """
  })
}

// The front row has two gaps of 50 mm.
test "narrow gaps that add up to just the limit need no brace" with scenarios {
  with_examples(() => {
    list = "A,1200,800,2950,3,no\nB,1200,800,2000,2,\nC,2110,1220,1100,1,\nD,1200,800,2750,2,no\n"
    expect braces_for(list) == """
      At departure:
        14,800 mm  lengthwise  between #3 and the door
        12,690 mm  lengthwise  between #4 and the door
         1,280 mm  sideways    between #4 and the right wall
      After stop 1, add:
        14,800 mm  lengthwise  between #1 and the door
        14,800 mm  lengthwise  between #2 and the door
      After stop 2, add:
           850 mm  sideways    between the left wall and #2
           850 mm  sideways    between #2 and the right wall
      """
  })
}

// #3 can only leave through the brace between #4 and the right wall.
test "a sideways brace that comes out for a delivery is put back" with scenarios {
  with_examples(() => {
    list = "A,1150,750,2700,2,no\nB,1880,1290,650,2,\nC,880,950,1300,1,\nD,1200,1000,2650,3,\n"
    expect braces_for(list) == """
      At departure:
        14,120 mm  lengthwise  between #3 and the door
        12,970 mm  lengthwise  between #4 and the door
           260 mm  sideways    between #1 and #3
         1,750 mm  sideways    between #4 and the right wall
      After stop 1, add:
        15,000 mm  lengthwise  between #2 and the door
         1,750 mm  sideways    between #4 and the right wall (put back)
      After stop 2, add:
         1,300 mm  sideways    between the left wall and #2
      """
  })
}

// #3 leaves through the first 180 mm of the brace behind #2.
test "a brace to the door is put back, and one that's clear of the path isn't" with scenarios {
  with_examples(() => {
    list = "A,1200,1000,1300,1,\nB,1220,1020,2400,2,no\nC,1220,1020,500,2,no\n"
    expect braces_for(list) == """
      At departure:
        14,780 mm  lengthwise  between #2 and the door
        13,780 mm  lengthwise  between #3 and the door
           460 mm  sideways    between #2 and the right wall
         1,300 mm  sideways    between #3 and the right wall
      After stop 1, add:
        14,780 mm  lengthwise  between #1 and the door
        14,780 mm  lengthwise  between #2 and the door (put back)
      """
  })
}

// The brace behind #1 ends 1,220 mm from the left wall, just where #3 begins.
test "a brace that only touches the edge of a path stays in" with scenarios {
  with_examples(() => {
    list = "A,1910,910,1700,2,\nB,1220,1020,3050,2,\nC,2130,760,2550,1,no\n"
    expect braces_for(list) == """
      At departure:
        14,980 mm  lengthwise  between #1 and the door
        11,960 mm  lengthwise  between #3 and the door
           370 mm  sideways    between #1 and #2
         1,220 mm  sideways    between the left wall and #3
           520 mm  sideways    between #3 and the right wall
      After stop 1, add:
        14,090 mm  lengthwise  between #2 and the door
      """
  })
}

test "narrow gaps add up lengthwise, and a brace is put back at a later stop" with scenarios {
  with_examples(() => {
    list = "P0,1200,800,2058,5,no\nP1,1100,1100,3914,3,\nP2,1200,800,2455,5,\n"
      + "P3,1200,1000,3284,4,\nP4,1100,1100,2149,5,\nP5,1200,1000,2891,1,\nP6,1200,1000,4350,3,\n"
    expect braces_for(list) == """
      At departure:
         4,066 mm  lengthwise  between the front wall and #1
         1,200 mm  lengthwise  between #1 and #5
         4,066 mm  lengthwise  between the front wall and #2
         7,234 mm  lengthwise  between #7 and the door
           600 mm  sideways    between #2 and the right wall
           700 mm  sideways    between the left wall and #4
           200 mm  sideways    between #5 and #6
           750 mm  sideways    between the left wall and #7
           750 mm  sideways    between #7 and the right wall
           100 mm  lengthwise  between #3 and #6 (narrow gaps add up)
      After stop 1, add:
         8,434 mm  lengthwise  between #5 and the door
         8,534 mm  lengthwise  between #6 and the door
      After stop 3, add:
        10,734 mm  lengthwise  between #1 and the door
         9,634 mm  lengthwise  between #3 and the door
         9,534 mm  lengthwise  between #4 and the door
      After stop 4, add:
         1,700 mm  sideways    between the left wall and #3
        10,734 mm  lengthwise  between #1 and the door (put back)
      """
  })
}

// #6 stands across the 100 mm that #2 and #7 have in common.
test "no lengthwise brace is listed through a pallet" with scenarios {
  with_examples(() => {
    list = spelled_out("A-#,600,400,200,2,no", 4)
      + spelled_out("B-#,500,1100,600,1,no", 3)
      + "C,1100,1100,600,3,\n"
    expect braces_for(list) == """
      At departure:
           500 mm  lengthwise  between #2 and #6
         1,000 mm  lengthwise  between #3 and #7
         1,000 mm  lengthwise  between #4 and #7
        13,900 mm  lengthwise  between #7 and the door
        13,800 mm  lengthwise  between #8 and the door
           200 mm  sideways    between #2 and #3
         1,000 mm  sideways    between #6 and the right wall
           300 mm  sideways    between #8 and #7
      After stop 1, add:
        15,400 mm  lengthwise  between #2 and the door
        15,400 mm  lengthwise  between #3 and the door
        15,400 mm  lengthwise  between #4 and the door
        14,300 mm  lengthwise  between #5 and the door
         2,100 mm  sideways    between #5 and the right wall
      After stop 2, add:
        14,900 mm  lengthwise  between #1 and the door
         1,400 mm  sideways    between #1 and the right wall
      """
  })
}

// #7 stands across the 100 mm that #9 and #8 have in common.
test "no sideways brace is listed or shaded through a pallet" with scenarios {
  with_examples(() => {
    list = spelled_out("A-#,2400,400,50,1,no", 4)
      + spelled_out("B-#,500,1100,200,1,no", 2)
      + "C,600,400,600,3,\n"
      + spelled_out("D-#,800,600,200,1,no", 3)
    expect braces_for(list) == """
      At departure:
         1,500 mm  lengthwise  between #6 and #9
        13,100 mm  lengthwise  between #7 and the door
        12,400 mm  lengthwise  between #9 and the door
        12,300 mm  lengthwise  between #10 and the door
         1,300 mm  sideways    between #9 and #10
      After stop 1, add:
        15,600 mm  lengthwise  between #1 and the door
         1,900 mm  sideways    between #1 and the right wall
      """
    expect run_on(list).stdout.contains("""
        2,800 +---------+-+       |         |       #8 stop 1       |
        2,900 | #9 stop 1 |:::::::+---------+-------+---------------+
      """)
  })
}
