// Helpers that read a printed report.

pub const no_risk = "No silo runs empty in any of the years."

// Returns the report's line that starts with `start`, with single spaces.
pub fn line_of(report: Str, start: Str) -> Text {
  report.lines()
      .map(line => line.words().list().join(" "))
      .last_where(line => line.starts_with(start))
    else "no such line"
}

pub fn without_heading(report: Str) -> Text {
  report.cut_text("\n\n").1 else panic("a blank line follows the heading")
}

// Returns the cells of each of the report's lines, apart from those in the Boat column.
pub fn without_boat_column(report: Str) -> List<List<Text>> {
  boat_cells: List<Text> = ["on order", "not needed", "new", "new, full"]
  report.lines().map(line => cells_of(line).filter(cell => not boat_cells.has(cell)))
}

// Returns the date, the pen and the sizes of each row in PELLET CHANGES.
pub fn changes_in(report: Str) -> List<Text> {
  report.lines().filter(line => line.contains(" mm to ")).map(line => {
    cells = cells_of(line)
    "{cells[0]} {cells[2]} {cells[3]}"
  })
}

// A call in the report's DELIVERIES, with what it says of each silo.
pub data PrintedCall { date: Text, parts: List<PrintedPart> }
pub data PrintedPart { pellet_mm: Text, kg: Int, risk: F64 }

// Returns the cells of the report's DELIVERIES, with their header.
pub fn delivery_rows(report: Str) -> List<List<Text>> {
  section = report.split_text("\n\n").first_where(text => text.starts_with("DELIVERIES"))
    else panic("the report has no deliveries")
  section.lines()[1..].map(line => cells_of(line))
}

pub fn calls_in(report: Str) -> List<PrintedCall> {
  rows = delivery_rows(report)
  header = rows[0]
  rows[1..].filter(row => row[2] != "no call").map(row => {
    var parts = List<PrintedPart>()
    for at, title in header {
      pellet_mm = title.strip_suffix(" mm") else continue
      kg = number_text(row[at]).to_int() else panic("a load is a number")
      risk = number_text(row[at + 1]).to_float() else panic("a risk is a number")
      parts.push(PrintedPart { pellet_mm, kg, risk })
    }

    PrintedCall { date: row[0], parts }
  })
}

// Returns each call's kg for each silo.
pub fn loads_in(report: Str) -> List<List<Int>> {
  calls_in(report).map(call => call.parts.map(part => part.kg))
}

fn cells_of(line: Str) -> List<Text> {
  line.split_text("  ").map(cell => "{cell.trim()}").filter(cell => not cell.is_empty())
}

fn number_text(cell: Str) -> Text { cell.trim_suffix("%").replace(",", "").replace("-", "0") }
