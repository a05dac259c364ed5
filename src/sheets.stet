// Reads the pallet list's CSV file, and keeps its lines as they were written, for --rest.
import csv
import unicode
import ./pallets { Pallet, Priority, Rank, Stop, Weight }
import ./truck { Length }

pub data BadList { message: Text }

BadList is Shown {
  fn text(self) -> Text { @message }
}

fn bad_line(line_number: Int, problem: Str) -> BadList {
  BadList { message: "line {line_number}: {problem}" }
}

const byte_order_mark = "\u{feff}"
const padding = ascii_set(" \t")
const filler = ascii_set(" \t,;|")

type Quantity = Int where 1 <= it <= 100

// A line stands for `quantity` of its sheet's pallets, beginning at `first`.
data WrittenLine { text: Text, first: Size, quantity: Size }

// A pallet list, with its header and its lines as they were written.
pub type Sheet {
  pub readonly pallets: List<Pallet>,
  header: Text,
  lines: List<WrittenLine>,
  separator: csv.Separator,
  quantity_column: Size?,
}

// Reads a pallet list, which has a header and then a line for each pallet, or for several like
// ones.
pub fn parse(source: Str) -> Sheet {
  // The crew tells pallets apart by name, and so does `--fill` if they have no order.
  claim if succeeds { have_different_names(result.pallets) }

  text = with_blank_lines_emptied(source)
  separator = csv.guess_separator(text)
  var reader = csv.named_reader(text, separator)

  written = text.lines()
  ending = if source.contains("\r\n") { "\r\n" } else { "\n" }
  header = mark_of(source) + header_lines(written, reader.names).join(ending) + ending
  match_columns(edit reader)

  var pallets = List<Pallet>(), lines = List<WrittenLine>(), taken = Set<Text>()
  while reader.next() {
    invariant have_different_names(pallets) and every pallet in pallets { taken.has(pallet.id) }

    if reader.row.all(cell => cell.is_blank()) { continue }
    added = pallets_on(reader.decode<Line>(cell_options), reader.line, edit taken)
    lines.push(WrittenLine {
      text: written[reader.line - 1] + ending,
      first: pallets.size,
      quantity: added.size,
    })

    pallets += added
  }

  if pallets.is_empty() { fail BadList { message: "no pallets are listed" } }
  Sheet { pallets, header, lines, separator, quantity_column: reader.names.find("quantity") }
}

// The CSV reader only skips a line with nothing on it. The lines stay, to keep their numbers.
fn with_blank_lines_emptied(source: Str) -> Text {
  lines = source.trim_prefix(byte_order_mark).lines()
  lines.map(line => if line.trim_chars(filler).is_empty() { "" } else { line }).join("\n")
}

// A spreadsheet may need the byte-order mark to read the names, so an excerpt keeps it.
fn mark_of(source: Str) -> Str {
  if source.starts_with(byte_order_mark) { byte_order_mark } else { "" }
}

// Only the header can be more than a line long, since no cell of a pallet's may have a line break.
fn header_lines(written: [Str], headings: [Text]) -> [Str] {
  top = written.find_where(line => not line.is_empty()) else written.size
  written[top..].first_items(1 + headings.sum(heading => heading.count("\n")))
}

// Names the reader's columns as a Line's fields are, and refuses any other. A misspelled can_turn
// would otherwise be ignored, and its pallets turned.
fn match_columns(edit reader: csv.Reader) {
  reader.rename_columns(name => name.trim().lower_ascii())

  known = csv.column_names<Line>()
  if reader.names.first_where(name => not known.has(name)) is some(name) {
    fail BadList { message: "unknown column \"{name}\": the columns are {known.join(", ")}" }
  }
}

data Line {
  id: Id,
  length_mm: Length,
  width_mm: Length,
  weight_kg: Weight,
  stop: Stop,
  can_turn: Text = "",
  order: OrderName = Name { plain: "" },
  priority: Text = "",
  quantity: Text = "",
}

Line is csv.Csv

const cell_options = csv.RecordOptions {
  allow_missing: ["can_turn", "order", "priority", "quantity"],
  trim_cells: true,
}

// Pasted text has spaces that look like the plain one, so in a name they're all read as that, and
// trimmed as it is in any cell.
data Name { plain: Text }

Name is Shown, FromText {
  fn text(self) -> Text { @plain }

  fn read(cell: Str) -> Name? {
    var spaced = ""
    for c in cell.chars {
      spaced.push_char(if unicode.category(c) is :space_separator { ' ' } else { c })
    }

    Name { plain: spaced.trim_chars(padding) }
  }
}

type Id = Name
  where not it.plain.is_empty(), "can't be blank",
    is_printable(it.plain), "can't have a control character"

type OrderName = Name where is_printable(it.plain), "can't have a control character"

fn is_printable(name: Str) -> Bool {
  not name.chars.any(c => c.is_unsafe_to_print() or c is '\n' | '\t')
}

// Returns the pallets that a line stands for, and adds their names to those that are taken.
fn pallets_on(line: Line, line_number: Int, edit taken: Set<Text>) -> List<Pallet> {
  claim every name in old taken { taken.has(name) }
  claim if succeeds {
    have_different_names(result)
      and every pallet in result { taken.has(pallet.id) and not (old taken).has(pallet.id) }
  }

  // The id is taken even if no pallet has it, since an excerpt may bring its quantity down to 1.
  reserve_name(edit taken, line.id.plain, line_number)

  model = Pallet {
    id: line.id.plain,
    length_mm: line.length_mm,
    width_mm: line.width_mm,
    weight_kg: line.weight_kg,
    stop: line.stop,
    can_turn: parse_can_turn(line.can_turn)
      else fail bad_line(line_number, "can_turn must be yes or no"),
    order_name: line.order.plain,
    priority: parse_priority(line.priority)
      else fail bad_line(line_number, `priority must be "must", a whole number from 1, or blank`),
  }

  quantity = parse_quantity(line.quantity)
    else fail bad_line(line_number, "quantity must be a whole number from 1 to 100, or blank")

  pallets = like_pallets(model, quantity)
  if quantity > 1 { reserve_names(edit taken, pallets, line_number) }
  pallets
}

fn parse_can_turn(cell: Str) -> Bool? {
  match cell.lower_ascii() {
    "" | "yes" => true
    "no" => false
    else => none
  }
}

fn parse_priority(cell: Str) -> Priority? {
  match cell.lower_ascii() {
    "must" => :must
    "" => :blank
    else => :number(try Rank.of(try cell.to_int()))
  }
}

fn parse_quantity(cell: Str) -> Quantity? {
  if cell.is_empty() { 1 } else { Quantity.of(try cell.to_int()) }
}

// Returns copies of a pallet, which are numbered if there are several.
fn like_pallets(model: Pallet, quantity: Quantity) -> List<Pallet> {
  claim result.size == quantity
  claim every pallet in result { Pallet { ..pallet, id: model.id } == model }
  claim every at in 0..result.size {
    result[at].id == if quantity == 1 { model.id } else { "{model.id}-{at + 1}" }
  }

  if quantity == 1 { return [model] }
  List.filled_by(quantity, at => Pallet { ..model, id: "{model.id}-{at + 1}" })
}

spec fn have_different_names(pallets: [Pallet]) -> Bool {
  every j in 0..pallets.size {
    every i in 0..j { pallets[i].id != pallets[j].id }
  }
}

// Adds a line's id, or the name of one of its pallets, to those that are taken.
fn reserve_name(edit taken: Set<Text>, name: Str, line_number: Int) {
  claim fails == (old taken).has(name)
  claim every other: Text {
    taken.has(other) == (other == name or (old taken).has(other))
  }

  if taken.has(name) { fail bad_line(line_number, "{name} is listed twice") }
  taken.add(name)
}

fn reserve_names(edit taken: Set<Text>, pallets: [Pallet], line_number: Int) {
  claim every name in old taken { taken.has(name) }
  claim if succeeds {
    have_different_names(pallets)
      and every pallet in pallets { taken.has(pallet.id) and not (old taken).has(pallet.id) }
  }

  for pallet in pallets { reserve_name(edit taken, pallet.id, line_number) }
}

// Returns a list that has just the pallets which pass a test. A line that keeps only some of its
// pallets gets a lower quantity, so they'll be numbered afresh.
pub fn Sheet.excerpt(self, keeps: fn(Pallet) -> Bool) -> Text {
  var text = @header
  for line in @lines {
    kept = @pallets[line.first..line.first + line.quantity].count(keeps)
    if kept == line.quantity {
      text += line.text
    } else if kept > 0 {
      text += @with_quantity(line.text, kept)
    }
  }

  text
}

fn Sheet.with_quantity(self, line: Str, quantity: Int) -> Text {
  column = @quantity_column else panic("a line of several pallets has a quantity")
  change: csv.Change = :set(1, column, "{quantity}")
  csv.with_changes(line, csv.Writer.for_programs(@separator), [change]) catch _ {
    panic("the line has been read once already")
  }
}
