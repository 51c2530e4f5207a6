// Reads the planner's CSV files, and refuses what's out of range or doesn't fit together.
import csv
import time { Date }
import unicode
import ./appetite { Appetite, Conversion, Percent, Row }
import ./climate { Climate, Reading }
import ./farm { Farm, Kg, Millimetres, Period, Silo }
import ./pen { BookedFish, Booking, FastDays, Grams, Handling, Pen, daily_share_of, share_of }
import ./sea { Celsius }

// The text of each file in the farm's folder.
pub data Files {
  pens: Text,
  silos: Text,
  appetite: Text,
  temperatures: Text,
  handling: Text?,
  ordered: Text? = none,
  booked: Text? = none,
}

pub data Invalid { message: Text }

type Loss = F64 where 0.0 <= it <= 100.0
type Name = Text where not it.is_empty(), "can't be blank"
type Headcount = Int where 1 <= it <= 1_000_000_000

data PenRow {
  pen: Name,
  fish: Headcount,
  weight_g: Grams,
  pellet_mm: Millimetres,
  harvest_g: Grams,
  harvest_fast_days: FastDays,
  monthly_loss_pct: Loss,
  arrives: Date?,
}

const optional_columns: List<Str> = ["arrives"]

data SiloRow { pellet_mm: Millimetres, smallest_fish_g: Grams, capacity_kg: Kg, stock_kg: Kg }
data HandlingRow { pen: Name, date: Date, fast_days: FastDays, loss_pct: Loss }
data OrderRow { date: Date, pellet_mm: Millimetres, kg: Kg }
data BookingRow { pen: Name, date: Date, fish: Text }
data TemperatureRow { date: Date, celsius: Celsius }

// The one cell in a row of appetite.csv that's large enough to have its thousands marked.
data RowWeight { weight_g: Grams }

// The fish in a row of booked.csv, where it isn't `all`.
data RowFish { fish: BookedFish }

PenRow is csv.Csv
SiloRow is csv.Csv
HandlingRow is csv.Csv
OrderRow is csv.Csv
BookingRow is csv.Csv
TemperatureRow is csv.Csv
RowWeight is csv.Csv
RowFish is csv.Csv

fn OrderRow.key(self) -> OrderRow { self }

// A float can't be a key, and the bits of 0 and -0 differ.
fn HandlingRow.key(self) -> (Text, Date, Int, u64) {
  (@pen, @date, @fast_days, @loss_pct.abs().bits())
}

pub fn read_farm(files: Files, start: Date) -> Farm {
  silos = read_silos(files.silos)
  var pens = read_pens(files.pens, silos, start)
  if files.handling is some(text) { add_handlings(edit pens, text, start) }
  if files.booked is some(text) { add_bookings(edit pens, text, start) }
  Farm { pens, silos, appetite: read_appetite(files.appetite) }
}

// Readings after the start are left out, so that an old forecast can be made again.
pub fn read_climate(files: Files, start: Date) -> Climate {
  file = "temperatures.csv"
  var readings = List<Reading>()
  for (_, row) in rows_of<TemperatureRow>(file, files.temperatures) {
    if row.date <= start {
      readings.push(Reading { date: row.date, celsius: row.celsius })
    }
  }

  Climate.of(readings) catch e {
    date = "{e.day} {time.month_names[e.month - 1]}"
    fail invalid(file, "needs two years of readings before the start, and lacks them around {date}")
  }
}

// Fixes the loads of the calls that ordered.csv names. Rows outside the forecast are left out.
pub fn add_orders(edit periods: [Period], text: Str, silos: [Silo], start: Date, boat: Kg) {
  // An order that the boat can't carry never reaches the plan.
  claim if farm.orders_fit(old periods, silos.size, boat) {
    farm.orders_fit(periods, silos.size, boat)
  }

  // An order doesn't move a call.
  claim every at, period in periods {
    period.first_day == (old periods)[at].first_day and period.end_day == (old periods)[at].end_day
  }

  file = "ordered.csv"
  for (line, row) in distinct_rows_of(file, text, OrderRow.key) {
    day = time.days_between(start, row.date)
    edit period = periods.first_where(each => each.first_day <= day < each.end_day) else continue
    if period.first_day != day or period.call is :no_call {
      fail invalid_line(file, line, "the boat doesn't call on {row.date}")
    }

    var load = period.call.ordered_kg(silos.size)
    if load.sum() + row.kg > boat {
      fail invalid_line(file, line, "the load on {row.date} is more than the boat's {boat} kg")
    }

    load[silo_for(silos, row.pellet_mm, file, line)] += row.kg
    period.call = :ordered(load)
  }
}

fn read_silos(text: Str) -> List<Silo> {
  file = "silos.csv"
  var silos = List<Silo>()
  for (line, row) in rows_of<SiloRow>(file, text).sorted_by(((_, row)) => row.pellet_mm) {
    if row.pellet_mm <= 0 { fail invalid_line(file, line, "pellet_mm has to be above 0") }
    if row.stock_kg > row.capacity_kg {
      fail invalid_line(file, line, "stock_kg is above capacity_kg")
    }

    if silos.last() is some(smaller) {
      if smaller.pellet == row.pellet_mm {
        fail invalid_line(file, line, "{row.pellet_mm} mm has a silo already, so add the two up")
      }

      if smaller.smallest_fish >= row.smallest_fish_g {
        fail invalid_line(
          file,
          line,
          "{row.pellet_mm} mm needs larger fish than {smaller.pellet} mm",
        )
      }
    }

    silos.push(Silo {
      pellet: row.pellet_mm,
      smallest_fish: row.smallest_fish_g,
      capacity: row.capacity_kg,
      stock: row.stock_kg,
    })
  }

  silos
}

fn read_pens(text: Str, silos: [Silo], start: Date) -> List<Pen> {
  file = "pens.csv"
  var pens = List<Pen>(), names = Set<Text>()
  for (line, row) in rows_of<PenRow>(file, text) {
    if names.has(row.pen) {
      fail invalid_line(file, line, "pen {row.pen} is listed twice")
    }

    names.add(row.pen)
    pellet = silo_for(silos, row.pellet_mm, file, line)
    if row.weight_g < silos[pellet].smallest_fish {
      message = "{row.pellet_mm} mm pellets are too large for fish of {row.weight_g} g"
      fail invalid_line(file, line, message)
    }

    pens.push(Pen {
      name: row.pen,
      fish: row.fish,
      grams: row.weight_g,
      harvest_grams: row.harvest_g,
      harvest_fast_days: row.harvest_fast_days,
      pellet,
      daily_loss: daily_share_of(row.monthly_loss_pct),
      arrival: max(time.days_between(start, row.arrives else start), 0),
    })
  }

  if pens.is_empty() { fail invalid(file, "has no pens") }
  pens
}

fn silo_for(silos: [Silo], pellet: Millimetres, file: Str, line: Int) -> Size {
  silos.find_where(silo => silo.pellet == pellet)
    else fail invalid_line(file, line, "silos.csv has no silo for {pellet} mm")
}

// Finds the pen that a row names. From the start on, it has to have arrived by the row's day.
fn pen_for(pens: [Pen], name: Str, day: Int, file: Str, line: Int) -> Size {
  at = pens.find_where(pen => pen.name == name)
    else fail invalid_line(file, line, "pens.csv has no pen {name}")
  if 0 <= day < pens[at].arrival {
    fail invalid_line(file, line, "pen {name} hasn't arrived by that date")
  }

  at
}

fn add_handlings(edit pens: [Pen], text: Str, start: Date) {
  file = "handling.csv"
  for (line, row) in distinct_rows_of(file, text, HandlingRow.key) {
    day = time.days_between(start, row.date)
    at = pen_for(pens, row.pen, day, file, line)
    pens[at].handlings.push(Handling {
      day,
      fast_days: row.fast_days,
      loss: share_of(row.loss_pct),
    })
  }
}

// Rows before the start are checked, and then left out.
fn add_bookings(edit pens: [Pen], text: Str, start: Date) {
  file = "booked.csv"
  var lines = Map<(Size, Int), Int>(), last_days = List.filled(pens.size, Int.max_value())
  for (line, (row, fish)) in rows_by<BookingRow, (BookingRow, Booking?)>(file, text, booking_in) {
    booking =
      fish else fail invalid_line(file, line, "fish has to be a whole number above 0, or all")
    day = time.days_between(start, row.date)
    at = pen_for(pens, row.pen, day, file, line)
    if lines.get((at, day)) is some(earlier) {
      fail invalid_line(
        file,
        line,
        "pen {row.pen} is booked on that date already, on line {earlier}",
      )
    }

    lines[(at, day)] = line
    if day < 0 { continue }

    pens[at].bookings[day] = booking
    if booking is :all_fish { last_days[at] = min(last_days[at], day) }
  }

  for (at, day), line in lines {
    if day > last_days[at] {
      emptied = lines[(at, last_days[at])]
      fail invalid_line(
        file,
        line,
        "all of pen {pens[at].name} is booked earlier, on line {emptied}",
      )
    }
  }
}

// Returns the reader's row, and its booking if the fish are valid.
fn booking_in(reader: csv.Reader, options: csv.RecordOptions) -> (BookingRow, Booking?) {
  row = reader.decode<BookingRow>(options)
  if row.fish == "all" { return (row, Booking.all_fish) }

  count = reader.decode<RowFish>(options) catch _ { return (row, none) }
  (row, Booking.fish(count.fish))
}

// The table's header has weight_g and fcr, and then a temperature for each further column.
fn read_appetite(text: Str) -> Appetite {
  file = "appetite.csv"
  (separator, options) = format_of(text)
  body = without_blank_rows(text, separator)
  var temperatures = List<Celsius>(), rows = List<Row>()
  {
    var reader = csv.named_reader(body, separator)
    if reader.names.first_items(2).map(name => name.trim()) != ["weight_g", "fcr"] {
      fail invalid(file, "the first two columns have to be weight_g and fcr")
    }

    for name in reader.names[2..] {
      temperatures.push(Celsius(number_in(name, -2.0, 40.0, file, reader.line)))
    }

    while reader.next() {
      cells = reader.row
      line = reader.line
      weight = reader.decode<RowWeight>(options) catch e { fail invalid(file, "{e}") }
      rows.push(Row {
        grams: weight.weight_g,
        conversion: number_in(cells[1], 0.1, 100.0, file, line),
        percents: cells[2..].map(cell => Percent(number_in(cell, 0.0, 25.0, file, line))),
      })
    }
  } catch csv.ParseError(e) {
    fail invalid(file, "{e}")
  }

  Appetite.new(temperatures, rows) catch e { fail invalid(file, e.message) }
}

fn number_in(cell: Str, low: F64, high: F64, file: Str, line: Int) -> F64 {
  if cell.trim().replace(",", ".").to_float() is some(number) and low <= number <= high {
    return number
  }

  fail invalid_line(file, line, "expected a number from {low} to {high}, but found \"{cell}\"")
}

const blank_row_bytes = ascii_set(",; \t")

// A Norwegian spreadsheet saves its files with semicolons and decimal commas, so those are read
// too.
fn format_of(text: Str) -> (csv.Separator, csv.RecordOptions) {
  // A tab in a blank row mustn't pass for the separator.
  filled_lines = text.lines().filter(line => not line.trim_chars(blank_row_bytes).is_empty())
  separator = csv.guess_separator(filled_lines.join("\n"))
  decimal_mark: csv.DecimalMark? = if separator != ',' and text.has(',') { :comma } else { none }
  (separator, csv.RecordOptions { allow_missing: optional_columns, trim_cells: true, decimal_mark })
}

// Turns each blank row under the header into empty lines, which a reader skips but counts. Left as
// it is, one with too few or too many cells would be refused before we saw it.
fn without_blank_rows(text: Str, separator: csv.Separator) -> Text {
  var lines = text.split('\n').list(), reader = csv.reader(text, separator)
  {
    _ = reader.next()
    while reader.next() {
      if not reader.row.all(cell => cell.is_blank()) { continue }
      line_breaks = reader.row.sum(cell => cell.count("\n"))
      for line in reader.line..=reader.line + line_breaks { lines[line - 1] = "" }
    }
  } catch csv.ParseError(_) {
    // The file's own reader reports this, after any mistake in an earlier row.
  }

  lines.join("\n")
}

// Returns each row with its line number.
fn rows_of<T: csv.Csv + Owned>(file: Str, text: Str) -> List<(Int, T)> {
  rows_by<T, T>(file, text, (reader, options) => reader.decode<T>(options))
}

// The same, for a file that has the columns of `T` and whose rows are read by `decode`.
fn rows_by<T: csv.Csv, R: Owned>(
  file: Str,
  text: Str,
  decode: fn(csv.Reader, csv.RecordOptions) -> R fails csv.RecordError,
) -> List<(Int, R)> {
  (separator, options) = format_of(text)
  body = without_blank_rows(text, separator)
  var rows = List<(Int, R)>()
  var reader = csv.named_reader(body, separator) catch e { fail invalid(file, "{e}") }
  check_header<T>(file, reader.names)
  {
    while reader.next() { rows.push((reader.line, decode(reader, options))) }
  } catch e {
    fail invalid(file, "{e}")
  }

  rows
}

// Reads a file whose rows add up, where one that's pasted twice mustn't count twice.
fn distinct_rows_of<T: csv.Csv + Owned + Equal, K: Key + Copy + Owned>(
  file: Str,
  text: Str,
  key_of: fn(T) -> K,
) -> List<(Int, T)> {
  claim if succeeds {
    every later in 0..result.size {
      every earlier in 0..later { result[earlier].1 != result[later].1 }
    }
  }

  rows = rows_of<T>(file, text)
  var lines = Map<K, Int>()
  for (line, row) in rows {
    key = key_of(row)
    if lines.get(key) is some(earlier) { fail invalid_line(file, line, "repeats line {earlier}") }
    lines[key] = line
  }

  rows
}

// A file's only row would otherwise pass for its header. An empty file needs none.
fn check_header<T: csv.Csv>(file: Str, names: [Text]) {
  if names.all(name => name.is_blank()) { return }
  for column in csv.column_names<T>() {
    if not (optional_columns.has(column) or names.any(name => name.trim() == column)) {
      fail invalid(file, "the first line has to name the columns, and lacks {column}")
    }
  }

  if csv.column_names<T>().has("arrives") { check_spelling_of_arrives(file, names) }
}

// That column is optional, so a misspelt one would pass for one of the planner's own.
fn check_spelling_of_arrives(file: Str, names: [Text]) {
  if names.any(name => name.trim() == "arrives") { return }
  for name in names {
    if unicode.trim(name).lower_ascii().starts_with("arriv") {
      problem = "has to be named arrives, or else something unlike it"
      fail invalid(file, "the column \"{name.trim()}\" {problem}")
    }
  }
}

fn invalid(file: Str, message: Str) -> Invalid { Invalid { message: "{file}: {message}" } }

fn invalid_line(file: Str, line: Int, message: Str) -> Invalid {
  invalid(file, "line {line}: {message}")
}
