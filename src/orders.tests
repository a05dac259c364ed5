import ./sheets

// Each line has an id, an order and a priority.
fn list(lines: Str) -> List<Pallet> {
  rows = lines.words().map(line => "{line},1,1,1,1\n").join("")
  sheets.parse("id,order,priority,length_mm,width_mm,weight_kg,stop\n{rows}").pallets
}

fn ids(listed: [Pallet]) -> Text { listed.map(pallet => pallet.id).join(" ") }

fn lined_up(lines: Str) -> List<Text> {
  listed = list(lines)
  line_up(listed).map(order => ids(pallets_of(listed, order)))
}

test "priorities are compared as numbers, and blank is after them all" {
  expect lined_up("A,, B,,9223372036854775807 C,,10 D,,9 E,,1") == ["E", "D", "C", "B", "A"]
}

test "an order is as urgent as its most urgent pallet" {
  expect lined_up("A,,2 B,X, C,X,1 D,X,9") == ["B C D", "A"]
}

test "an order with a must pallet isn't in line" {
  expect lined_up("A,X,5 B,,1 C,X,must D,,must") == ["B"]
}

test "of equals, the first pallet decides, and not the most urgent one or the name" {
  expect lined_up("A,Z, B,Y,1 C,,1 D,Z,1") == ["A D", "B", "C"]
}

test "a pallet with no order is alone, even if an order is named like it" {
  expect lined_up("A,, B,A, C,, D,a,") == ["A", "B", "C", "D"]
}

test "what goes stays in the list's order" {
  listed = list("A,X, B,, C,Y, D,X, E,Y, F,,")
  expect ids(without(listed, [:alone("F"), :named("Y")])) == "A B D"
}
