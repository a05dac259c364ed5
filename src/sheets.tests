const header = "id,length_mm,width_mm,weight_kg,stop,can_turn\n"
const order_header = "id,length_mm,width_mm,weight_kg,stop,Order,PRIORITY\n"
const quantity_header = "id,length_mm,width_mm,weight_kg,stop,Quantity\n"

fn refusal(text: Str) -> Text {
  _ = parse(text) catch e { return "{e}" }
  "accepted"
}

test "a list is read" {
  expect parse("{header}A,1200,800,500,2,\nB,1000,900,40,1,No\n").pallets == [
    Pallet { id: "A", length_mm: 1200, width_mm: 800, weight_kg: 500, stop: 2 },
    Pallet { id: "B", length_mm: 1000, width_mm: 900, weight_kg: 40, stop: 1, can_turn: false },
  ]
}

test "a spreadsheet's list is read, in any order of columns and without can_turn" {
  expect parse(
    "\u{feff}Stop; ID ;weight_kg;width_mm;length_mm\r\n3; Å 1 ;500;800;1200\r\n;;;;\r\n"
  ).pallets == [Pallet { id: "Å 1", length_mm: 1200, width_mm: 800, weight_kg: 500, stop: 3 }]
}

test "a line of spaces is skipped, and so is a spreadsheet's empty first row" {
  line = "A,1200,800,500,2,\n"
  expect parse(each("{header}{line} \n", ",,,,,\n{header}{line}")).pallets
    == parse(header + line).pallets
}

type Filler = space | tab | separator

test "blank lines change neither the pallets nor the line that a refusal names" (
  blanks: [List<List<Filler>>; 4],
) {
  separator = each(",", ";", "\t", "|")
  ending = each("\n", "\r\n")
  [top, above_a, above_b, bottom] = blanks.map(lines => {
    lines
      .map(
        line => line
            .map(filler => match filler {
              :space => " "
              :tab => "\t"
              :separator => separator
            })
            .join("")
          + "\n"
      )
      .join("")
  }) else panic("there are four places")

  (a, b) = ("A,1200,800,500,2,\n", "B,1000,900,40,1,no\n")
  list = "{each("", "\u{feff}")}{top}{header}{above_a}{a}{above_b}{b}{bottom}"
  expect parse(list.replace(",", separator).replace("\n", ending)).pallets
    == parse(header + a + b).pallets
  expect refusal((list + a).replace(",", separator).replace("\n", ending))
    == "line {list.count("\n") + 1}: A is listed twice"
}

test "a bad line is refused, with its number" () {
  bad = each(
    "B,0,800,500,1,",
    "B,1200,100001,500,1,",
    "B,1200,800,0,1,",
    "B,1200,800,12.5,1,",
    "B,1200,800,500,0,",
    "B,1200,800,500,1,maybe",
    "B,1200,800",
    " ,1200,800,500,1,",
    "\u{1b}[2J,1200,800,500,1,",
    "\"B\nC\",1200,800,500,1,",
    "A,1200,800,500,1,",
  )
  expect refusal("{header}A,1200,800,500,1,yes\n{bad}\n").contains("line 3")
}

test "of a line's faults, a repeated id is named first, and then each cell in turn" {
  (bad, problem) = each(
    ("A,x,x,x", "A is listed twice"),
    ("B,x,x,x", "can_turn"),
    ("B,,x,x", "priority"),
    ("B,,,x", "quantity"),
  )
  top = "length_mm,width_mm,weight_kg,stop,id,can_turn,priority,quantity\n"
  expect refusal("{top}1,1,1,1,A,,,\n1,1,1,1,{bad}\n").starts_with("line 3: {problem}")
}

test "a column that's misspelled or missing is refused" {
  expect refusal(header.replace("can_turn", "can_trun")).contains(`unknown column "can_trun"`)
  expect refusal("id,length_mm,width_mm,weight_kg\nA,1,1,1\n").contains("stop")
}

test "a no isn't lost to a column that has no name, or that's there twice" {
  expect refusal("id,length_mm,width_mm,weight_kg,stop\nA,1,1,1,1,no\n")
    == "a row has a different number of cells than the header, on line 2"
  expect refusal("CAN_TURN,{header}no,A,1,1,1,1,\n") == "two columns have the same name, on line 1"
}

test "an empty list is refused" { expect refusal(each("", header)) == "no pallets are listed" }

test "an order is read like an id, and a priority is must, a number or blank" {
  lines =
    "A,1,1,1,1, SO 1 ,Must\nB,1,1,1,1,so 1, 007 \nC,1,1,1,1, , \nD,1,1,1,1,,9223372036854775807"
  listed = parse(order_header + lines).pallets
  expect listed.map(pallet => pallet.order_name) == ["SO 1", "so 1", "", ""]
  expect listed.map(pallet => pallet.priority)
    == [:must, :number(7), :blank, :number(Int.max_value())]
}

test "any other priority is refused, with its line" {
  bad = each("0", "-1", "1.5", "1 2", "high", "must!", "\"1\n\"")
  expect refusal("{order_header}A,1,1,1,1,,1\nB,1,1,1,1,,{bad}\n")
    == `line 3: priority must be "must", a whole number from 1, or blank`
}

// Returns a list of lines that differ only in their ids and quantities, which are given as "A*3
// B*".
fn counted(lines: Str) -> Text {
  quantity_header + lines.words().map(line => line.replace("*", ",1,1,1,1,")).join("\n")
}

fn names_in(list: Str) -> Text { parse(list).pallets.map(pallet => pallet.id).join(" ") }

test "a line's pallets are numbered where it stands, unless there's just one" {
  expect names_in(counted("A* COIL*3 B*1 C*+02 D*01")) == "A COIL-1 COIL-2 COIL-3 B C-1 C-2 D"

  most = parse(counted("BOX*100")).pallets.map(pallet => pallet.id)
  expect most.size == 100 and most[8..10] == ["BOX-9", "BOX-10"] and most[99] == "BOX-100"
}

test "a quantity that isn't from 1 to 100 is refused, with its line" {
  bad = each("0", "101", "-1", "+", "3.0", "1e1", "1 2", "must", "٣", "18446744073709551617")
  expect refusal("{quantity_header}A,1,1,1,1, 100 \n\nB,1,1,1,1,{bad}\n")
    == "line 4: quantity must be a whole number from 1 to 100, or blank"
}

test "no id or pallet's name may be on two lines" {
  (lines, name) = each(
    ("COIL*3 COIL-2*", "COIL-2"),
    ("COIL-2* COIL*3", "COIL-2"),
    ("COIL*3 COIL-2*5", "COIL-2"),
    ("COIL-2*5 COIL*3", "COIL-2"),
    ("COIL*3 COIL*", "COIL"),
    ("COIL* COIL*3", "COIL"),
    ("COIL*3 COIL*2", "COIL"),
  )
  expect refusal(counted(lines)) == "line 3: {name} is listed twice"
  expect refusal(counted("COIL-3* COIL-2* COIL*3")) == "line 4: COIL-2 is listed twice"
}

test "a name that only looks like a numbered one is free" {
  expect names_in(counted("A*2 A-3* A-01* a-1* B* B-1*2")) == "A-1 A-2 A-3 A-01 a-1 B B-1-1 B-1-2"
}

// These ids are chosen to clash with each other's pallets, and to have every separator in them.
table LikelyId | written: Str {
  plain        | "A"
  first        | "A-1"
  third        | "A-3"
  nested       | "A-1-2"
  padded       | "A-01"
  other        | "B"
  odd          | "Å,;|\" 1"
}

type SmallCount = Int where 1 <= it <= 12

data Entry { id: LikelyId, count: SmallCount?, is_fixed: Bool }

// Names a line's pallets as the README says, with nothing taken from the code.
fn Entry.names(self) -> List<Text> {
  count = @count else 1
  var names = List<Text>()
  for number in 1..=count {
    names.push(if count == 1 { @id.written } else { "{@id.written}-{number}" })
  }

  names
}

// Returns the entry's line under one id, without a quantity. Each `at` gives different cells.
fn Entry.cells(self, id: Str, at: Int) -> List<Text> {
  ["\"{id.replace("\"", "\"\"")}\"", "{10 + at}", "{20 + at}", "{30 + at}", "{1 + at}"]
    + if @is_fixed { ["no", "\"SO,;|{at}\"", "{40 + at}"] } else { ["", "", ""] }
}

const headings: List<Text> = [
  "id", "length_mm", "width_mm", "weight_kg", "stop", "can_turn", "order", "priority",
]

fn with_quantities(entries: [Entry], column: Size, separator: Str) -> Text {
  var rows = [headings].map(row => row[..column] + ["quantity"] + row[column..])
  for at, entry in entries {
    var cells = entry.cells(entry.id.written, at)
    cells.insert(column, entry.count.map(count => "{count}") else "")
    rows.push(cells)
  }

  rows.map(row => row.join(separator)).join("\n")
}

fn on_a_line_each(entries: [Entry]) -> Text {
  var rows: List<List<Text>> = [headings]
  for at, entry in entries {
    for name in entry.names() { rows.push(entry.cells(name, at)) }
  }

  rows.map(row => row.join(",")).join("\n")
}

fn clashes(entry: Entry, earlier: [Entry]) -> Bool {
  earlier.any(other => {
    other.id == entry.id
      or other.names().any(name => name == entry.id.written or entry.names().has(name))
      or entry.names().has(other.id.written)
  })
}

// Returns the entries that clash with none that was kept before them, and at least one.
fn acceptable(first: Entry, others: [Entry]) -> List<Entry> {
  var kept: List<Entry> = [first]
  for entry in others {
    if not clashes(entry, kept) { kept.push(entry) }
  }

  kept
}

test "a list with quantities is read as its pallets on a line each, unless two lines clash" (
  first: Entry,
  others: List<Entry>,
  last: Entry,
) {
  entries = acceptable(first, others) + [last]
  list = with_quantities(entries, each(0, 3, 8), each(",", ";", "\t", "|"))
  if clashes(last, entries[..entries.size - 1]) {
    expect refusal(list).starts_with("line {entries.size + 1}: {last.id.written}")
    expect refusal(list).ends_with(" is listed twice")
  } else {
    expect parse(list).pallets == parse(on_a_line_each(entries)).pallets
  }
}

test "an order's name can't have a control character" {
  bad = each("\u{1b}[2J", "S\tO", "\"S\nO\"")
  expect refusal("{order_header}A,1,1,1,1,,\nB,1,1,1,1,{bad},\n")
    == "order: can't have a control character, on line 3"
}

// Unicode's category Zs.
const spaces = " \u{a0}\u{1680}\u{2000}\u{2001}\u{2002}\u{2003}\u{2004}\u{2005}\u{2006}\u{2007}\u{2008}\u{2009}\u{200a}\u{202f}\u{205f}\u{3000}"

type WhichSpace = Int where 0 <= it < 17
type Keystroke = letter | tab | space(WhichSpace)

fn typed(name: [Keystroke], is_plain: Bool) -> Text {
  name
    .map(key => match key {
      :letter => "A"
      :tab => "\t"
      :space(which) => if is_plain { " " } else { "{spaces.char_list()[which]}" }
    })
    .join("")
}

test "a list is read, or refused, as it would be with plain spaces in its names" (
  names: List<([Keystroke; 3], [Keystroke; 3], SmallCount)>,
) {
  [pasted, plain] = [false, true].map(is_plain => {
    "id,order,quantity,length_mm,width_mm,weight_kg,stop\n"
      + names
        .map(
          ((id, order, count)) => "{typed(id, is_plain)},{typed(order, is_plain)},{count},1,1,1,1\n"
        )
        .join("")
  }) else panic("there are two lists")

  expect refusal(pasted) == refusal(plain)
  if refusal(plain) == "accepted" {
    expect parse(pasted).pallets == parse(plain).pallets
    expect parse(pasted).excerpt(_ => true) == pasted
  }
}

test "each space is dropped at a name's ends, and is a plain one inside it" {
  space = each(spaces.char_list())
  name = "{space}A{space}{space}1{space}"
  listed = parse("{order_header}{name},1,1,1,1,{name},\nB,1,1,1,1,{space},\n").pallets
  expect listed.map(pallet => (pallet.id, pallet.order_name)) == [("A  1", "A  1"), ("B", "")]
  expect refusal("{order_header}{space},1,1,1,1,,\n") == "id: can't be blank, on line 2"
}

test "any other character in a name is kept, even an invisible one" (drawn: Char) {
  c = each(drawn, '\u{ad}', '\u{180e}', '\u{200b}', '\u{2060}', '\u{2800}', '\u{feff}')
  if spaces.contains("{c}") or c.is_unsafe_to_print() or c is '"' { return }

  name = "{c}A{c}"
  pallet = parse("{order_header}\"{name}\",1,1,1,1,\"{name}\",\n").pallets[0]
  expect pallet.id == name and pallet.order_name == name
}

test "no other column takes a no-break space for a plain one" {
  var cells: List<Text> = ["A", "X", "1", "1", "1", "1", "no", "must", "2"]
  cells[each(2..cells.size)] += "\u{a0}"
  top = "id,order,length_mm,width_mm,weight_kg,stop,can_turn,priority,quantity\n"
  expect refusal(top + cells.join(",")).contains("line 2")
}

test "an excerpt has the header and its pallets' lines as they were written, and no blank ones" {
  top = "\u{feff}Stop; ID ;weight_kg;width_mm;length_mm;Order\r\n"
  (a, b, c) = ("03;\"Å;\"\"1\";5;8;12; SO-1 \r\n", "1;B;5;8;12;\r\n", "+2;=C,1;5;8;12;\"\"")
  sheet = parse(top.replace("Stop", ";;\r\nStop") + "\"\";;;;;\r\n{a} \r\n{b}{c}")
  expect sheet.excerpt(pallet => pallet.id != "B") == "{top}{a}{c}\r\n"
  expect sheet.excerpt(_ => false) == top
}

test "an excerpt reads back as its pallets, whatever their names and the separator" (
  names: List<Text>,
) {
  separator = each(",", ";", "\t", "|")
  first_heading = each("id", "\"id\n\"", "\"id\n\n\"")
  var source = first_heading + ",length_mm,width_mm,weight_kg,stop,order\n".replace(",", separator)
  for at, name in ["A"] + names.filter(name => is_printable(name)) {
    cell = "\"{at}:{name.replace("\"", "\"\"")}\""
    source += [cell, "1", "1", "1", "{1 + at % 2}", cell].join(separator) + "\n"
  }

  sheet = parse(source)
  expect parse(sheet.excerpt(pallet => pallet.stop == 1)).pallets
    == sheet.pallets.filter(pallet => pallet.stop == 1)
}

// An excerpt relies on this.
test "no cell of a pallet's may have a line break" {
  var cells: List<Text> = ["A", "1", "1", "1", "1", "no", "X", "must", "2"]
  at = each(0..cells.size)
  cells[at] = each("\"{cells[at]}\n\"", "\"\n{cells[at]}\"", "\"\n\"")
  expect refusal(header.replace("\n", ",order,priority,quantity\n") + cells.join(","))
    .contains("line 2")
}

test "an excerpt changes just the quantity, and only of a line that loses some pallets" {
  top = "\u{feff}ID; Quantity ;length_mm;width_mm;weight_kg;stop\r\n"
  (a, b, c) = ("\"Å;\"\"4\"; +04 ;04;4;4; 4 \r\n", "=B,1;\"3\";3;3;3;\"3\"\r\n", "C;;1;1;1;1\r\n")
  sheet = parse(top + a + b + c)
  expect sheet.excerpt(_ => true) == top + a + b + c
  expect sheet.excerpt(pallet => pallet.stop == 4) == top + a
  expect sheet.excerpt(pallet => not pallet.id.ends_with("-1") and not pallet.id.ends_with("-2"))
    == top + "\"Å;\"\"4\";2;04;4;4; 4 \r\n" + "=B,1;\"1\";3;3;3;\"3\"\r\n" + c
}

test "an excerpt is a valid list with as many of each line's pallets as were kept" (
  first: Entry,
  others: List<Entry>,
  choices: [Bool; 7],
) {
  (column, separator) = (each(0, 3, 8), each(",", ";", "\t", "|"))
  sheet = parse(with_quantities(acceptable(first, others), column, separator))
  var kept = List<Pallet>()
  for at, pallet in sheet.pallets {
    if at == 0 or choices[at % choices.size] { kept.push(pallet) }
  }

  excerpt = sheet.excerpt(pallet => kept.has(pallet))
  expect parse(excerpt).pallets.map(pallet => Pallet { ..pallet, id: "" })
    == kept.map(pallet => Pallet { ..pallet, id: "" })

  // Each line has its own stop.
  expect excerpt.lines().size == 1 + pallets.stops(kept).size
}
