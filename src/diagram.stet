// Draws the floor from above, with the front wall at the top.
import ./braces { Area, Span }
import ./plan { Plan }
import ./stowage { Placed }

const usual_columns = 50
const usual_lines = 40
const margin = 8  // Columns for the distances.

// A span has to be at least this many cells from one border to the other.
data Need { span: Span, cells: Int }

// Gives each edge along one axis its line or column. That's to scale, except where something would
// be too small to see.
fn scale(size_mm: Int, usual_cells: Int, needs: [Need], marks: [Int]) -> Map<Int, Int> {
  var edges = needs.flat_map(need => [need.span.start, need.span.end]) + marks + [0, size_mm]
  edges.sort()

  var cell_of = Map<Int, Int>(), cell = 0
  for edge in edges {
    cell = max(cell, (edge * usual_cells + size_mm / 2) / size_mm)
    for need in needs {
      if need.span.end == edge { cell = max(cell, cell_of[need.span.start] + need.cells) }
    }

    cell_of[edge] = cell
  }

  cell_of
}

type Canvas { line_of: Map<Int, Int>, column_of: Map<Int, Int>, cells: List<List<u8>> }

// Returns the top, bottom, left and right borders.
fn Canvas.borders(self, area: Area) -> (Int, Int, Int, Int) {
  (
    @line_of[area.along.start],
    @line_of[area.along.end],
    @column_of[area.across.start],
    @column_of[area.across.end],
  )
}

fn Canvas.fill(edit self, area: Area, ink: u8) {
  (top, bottom, left, right) = @borders(area)
  for line in top..=bottom {
    for column in left..=right { @cells[line][column] = ink }
  }
}

// Neighbors share a border, so a corner that's there already is left alone.
fn Canvas.outline(edit self, area: Area) {
  (top, bottom, left, right) = @borders(area)
  for line in [top, bottom] {
    for column in left..=right { @stroke(line, column, '-') }
  }

  for column in [left, right] {
    for line in top..=bottom {
      @stroke(line, column, if top < line < bottom { '|' } else { '+' })
    }
  }
}

fn Canvas.stroke(edit self, line: Int, column: Int, ink: u8) {
  if @cells[line][column] != '+' { @cells[line][column] = ink }
}

fn Canvas.write(edit self, area: Area, text: Str) {
  (top, bottom, left, right) = @borders(area)
  start = (left + right + 1 - text.size) / 2
  for at, byte in text.bytes { @cells[(top + bottom) / 2][start + at] = byte }
}

fn label(at: Int, placed: Placed) -> Text { "#{at + 1} stop {placed.pallet.stop}" }

fn area_of(placed: Placed) -> Area {
  Area {
    along: Span { start: placed.front, end: placed.rear() },
    across: Span { start: placed.left, end: placed.right() },
  }
}

fn paint(plan: Plan, marks: [Int]) -> Canvas {
  floor = plan.truck.floor
  gaps = braces.at_departure(plan).map(gap => gap.area())
  var down = gaps.map(gap => Need { span: gap.along, cells: 2 })
  var over = gaps.map(gap => Need { span: gap.across, cells: 2 })
  for at, placed in plan.load {
    down.push(Need { span: area_of(placed).along, cells: 2 })
    over.push(Need { span: area_of(placed).across, cells: label(at, placed).size + 1 })
  }

  line_of = scale(floor.length_mm, usual_lines, down, marks)
  column_of = scale(floor.width_mm, usual_columns, over, [])
  blank = List.filled(column_of[floor.width_mm] + 1, u8(' '))
  var canvas = Canvas {
    cells: List.filled(line_of[floor.length_mm] + 1, blank),
    line_of,
    column_of,
  }

  for gap in gaps { canvas.fill(gap, ':') }
  for placed in plan.load { canvas.fill(area_of(placed), ' ') }
  canvas.outline(Area {
    along: Span { start: 0, end: floor.length_mm },
    across: Span { start: 0, end: floor.width_mm },
  })

  for at, placed in plan.load {
    canvas.outline(area_of(placed))
    canvas.write(area_of(placed), label(at, placed))
  }

  canvas
}

// Returns the picture, with distances from the front wall on its left and the axles on its right.
pub fn draw(plan: Plan) -> Text {
  length = plan.truck.floor.length_mm
  supports = [(plan.truck.kingpin_mm, "kingpin"), (plan.hole_mm, "trailer axles")].filter(
    ((mm, _)) => mm <= length
  )
  canvas = paint(plan, supports.map(((mm, _)) => Int(mm)))
  distances = [0] + plan.load.map(placed => placed.front) + [length]

  var text = wall_name(canvas, "front wall")
  for line, cells in canvas.cells {
    distance =
      distances.first_where(mm => canvas.line_of[mm] == line).map(mm => mm.with_commas()) else ""
    text += "{distance.pad_start(margin - 1)} {cells.utf8_lossy()}"
    for (mm, name) in supports {
      if canvas.line_of[mm] == line { text += " <- {name}" }
    }

    text += "\n"
  }

  text + wall_name(canvas, "door")
}

fn wall_name(canvas: Canvas, name: Str) -> Text {
  name.pad_start(margin + (canvas.cells[0].size + name.size) / 2) + "\n"
}
