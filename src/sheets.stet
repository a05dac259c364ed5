// Reads the pallet list's CSV file, and keeps its lines as they were written, for --rest.
import csv
import unicode
import ./pallets { Pallet, Priority, Rank, Stop, Weight }
import ./truck { Length }

type Quantity = Int where 1 <= it <= 100

data Line {
  id: Id,
  length_mm: Length,
  width_mm: Length,
  weight_kg: Weight,
  stop: Stop,
  can_turn: Text = "",
  order: OrderName = "",
  priority: Text = "",
  quantity: Text = "",
}

Line is csv.Csv

type Id = Text
  where not name_in(it).is_empty(), "can't be blank",
    is_printable(name_in(it)), "can't have a control character"

type OrderName = Text where is_printable(name_in(it)), "can't have a control character"

// Pasted text has spaces that look like the plain one, so they're all read as that, and trimmed as
// it is in any cell.
fn name_in(cell: Str) -> Text {
  var plain = ""
  for c in cell.chars {
    plain.push_char(if unicode.category(c) is :space_separator { ' ' } else { c })
  }

  plain.trim_chars(padding)
}

fn is_printable(name: Str) -> Bool {
  not name.chars.any(c => c.is_unsafe_to_print() or c is '\n' | '\t')
}

fn parse_priority(cell: Str) -> Priority? {
  match cell.lower_ascii() {
    "must" => :must
    "" => :blank
    else => :number(try Rank.of(try cell.to_int()))
  }
}

fn parse_quantity(cell: Str) -> Quantity? {
  if cell.is_empty() { 1 } else { Quantity.of(try cell.to_int()) }
}

// Returns the pallets that a line stands for.
fn like_pallets(model: Pallet, quantity: Quantity) -> List<Pallet> {
  claim result.size == quantity
  claim every pallet in result { Pallet { ..pallet, id: model.id } == model }
  claim every at in 0..result.size {
    result[at].id == if quantity == 1 { model.id } else { "{model.id}-{at + 1}" }
  }

  if quantity == 1 { return [model] }
  List.filled_by(quantity, at => Pallet { ..model, id: "{model.id}-{at + 1}" })
}

pub data BadList { message: Text }

BadList is Shown {
  fn text(self) -> Text { @message }
}

const byte_order_mark = "\u{feff}"
const padding = ascii_set(" \t")
const filler = ascii_set(" \t,;|")

// The CSV reader only skips a line with nothing on it. The lines stay, to keep their numbers.
fn with_blank_lines_emptied(source: Str) -> Text {
  lines = source.trim_prefix(byte_order_mark).lines()
  lines.map(line => if line.trim_chars(filler).is_empty() { "" } else { line }).join("\n")
}

// A line stands for `quantity` of its sheet's pallets, beginning at `first`.
data WrittenLine { text: Text, first: Size, quantity: Quantity }

// A pallet list, with its header and its lines as they were written.
pub type Sheet {
  pub readonly pallets: List<Pallet>,
  header: Text,
  lines: List<WrittenLine>,
  separator: csv.Separator,
  quantity_column: Size?,
}

// Returns a list that has just the pallets which pass a test. A line that keeps only some of its
// pallets gets a lower quantity, so they'll be numbered afresh.
pub fn Sheet.excerpt(self, keeps: fn(Pallet) -> Bool) -> Text {
  var text = @header
  for line in @lines {
    kept = @pallets[line.first..line.first + line.quantity].count(keeps)
    if kept == line.quantity {
      text += line.text
    } else if kept > 0 {
      text += @with_quantity(line.text, kept)
    }
  }

  text
}

fn Sheet.with_quantity(self, line: Str, quantity: Int) -> Text {
  column = @quantity_column else panic("a line of several pallets has a quantity")
  change: csv.Change = :set(1, column, "{quantity}")
  csv.with_changes(line, csv.Writer.for_programs(@separator), [change]) catch _ {
    panic("the line has been read once already")
  }
}

spec fn have_different_names(pallets: [Pallet]) -> Bool {
  every j in 0..pallets.size {
    every i in 0..j { pallets[i].id != pallets[j].id }
  }
}

// Adds a line's id, or the name of one of its pallets, to those that are taken.
fn reserve_name(edit taken: Set<Text>, name: Str, line_number: Int) {
  claim fails == (old taken).has(name)
  claim every other: Text {
    taken.has(other) == (other == name or (old taken).has(other))
  }

  if taken.has(name) {
    fail BadList { message: "line {line_number}: {name} is listed twice" }
  }

  taken.add(name)
}

fn reserve_names(edit taken: Set<Text>, pallets: [Pallet], line_number: Int) {
  claim every name in old taken { taken.has(name) }
  claim if succeeds {
    have_different_names(pallets)
      and every pallet in pallets { taken.has(pallet.id) and not (old taken).has(pallet.id) }
  }

  for pallet in pallets { reserve_name(edit taken, pallet.id, line_number) }
}

// Reads a pallet list, which has a header and then a line for each pallet, or for several like
// ones.
pub fn parse(source: Str) -> Sheet {
  // The crew tells pallets apart by name, and so does `--fill` if they have no order.
  claim if succeeds { have_different_names(result.pallets) }

  text = with_blank_lines_emptied(source)
  separator = csv.guess_separator(text)
  var reader = csv.named_reader(text, separator)

  // A spreadsheet may need the byte-order mark to read the names. Only a heading can be more than a
  // line long, since no cell of a pallet's may have a line break.
  written = text.lines()
  mark = if source.starts_with(byte_order_mark) { byte_order_mark } else { "" }
  ending = if source.contains("\r\n") { "\r\n" } else { "\n" }
  header_size = 1 + reader.names.sum(name => name.count("\n"))
  top = written.find_where(line => not line.is_empty()) else written.size
  header = mark + written[top..].first_items(header_size).join(ending) + ending

  reader.rename_columns(name => name.trim().lower_ascii())

  // A misspelled can_turn would otherwise be ignored, and its pallets turned.
  known = csv.column_names<Line>()
  if reader.names.first_where(name => not known.has(name)) is some(name) {
    fail BadList { message: "unknown column \"{name}\": the columns are {known.join(", ")}" }
  }

  options = csv.RecordOptions {
    allow_missing: ["can_turn", "order", "priority", "quantity"],
    trim_cells: true,
  }

  var pallets = List<Pallet>(), lines = List<WrittenLine>(), names = Set<Text>()
  while reader.next() {
    invariant have_different_names(pallets) and every pallet in pallets { names.has(pallet.id) }

    if reader.row.all(cell => cell.is_blank()) { continue }
    line = reader.decode<Line>(options)
    (id, order_name) = (name_in(line.id), name_in(line.order))

    // The id is taken even if no pallet has it, since an excerpt may bring its quantity down to 1.
    reserve_name(edit names, id, reader.line)

    can_turn = match line.can_turn.lower_ascii() {
      "" | "yes" => true
      "no" => false
      else => fail BadList { message: "line {reader.line}: can_turn must be yes or no" }
    }

    priority = parse_priority(line.priority) else fail BadList {
      message: "line {reader.line}: priority must be \"must\", a whole number from 1, or blank",
    }

    quantity = parse_quantity(line.quantity) else fail BadList {
      message: "line {reader.line}: quantity must be a whole number from 1 to 100, or blank",
    }

    lines.push(WrittenLine {
      text: written[reader.line - 1] + ending,
      first: pallets.size,
      quantity,
    })

    Line { length_mm, width_mm, weight_kg, stop, .. } = take line
    model = Pallet { id, length_mm, width_mm, weight_kg, stop, can_turn, order_name, priority }
    added = like_pallets(model, quantity)
    if quantity > 1 { reserve_names(edit names, added, reader.line) }
    pallets += added
  }

  if pallets.is_empty() { fail BadList { message: "no pallets are listed" } }
  Sheet { pallets, header, lines, separator, quantity_column: reader.names.find("quantity") }
}
