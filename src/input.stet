// Makes a farm of the planner's files, and refuses what's out of range or doesn't fit together.
import csv
import time { Date }
import ./appetite { Appetite, AppetiteRow, Conversion, FeedPercent }
import ./boat { Boat }
import ./climate { Climate, Reading }
import ./farm { Farm, Kg, Millimetres, Period, Silo }
import ./pen { BookedFish, Booking, FastDays, Grams, Handling, Pen, daily_share_of, share_of }
import ./sea { Celsius }
import ./sheet as sheets {
  Invalid, Line, OptionalColumn, Sheet, distinct_rows_of, invalid, invalid_line, rows_of,
}

// The text of each file in the farm's folder.
pub data Files {
  pens: Text,
  silos: Text,
  appetite: Text,
  temperatures: Text,
  handling: Text?,
  ordered: Text? = none,
  booked: Text? = none,
}

type Loss = F64 where 0.0 <= it <= 100.0
type Name = Text where not it.is_empty(), "can't be blank"
type Headcount = Int where 1 <= it <= 1_000_000_000

data PenRow {
  pen: Name,
  fish: Headcount,
  weight_g: Grams,
  pellet_mm: Millimetres,
  harvest_g: Grams,
  harvest_fast_days: FastDays,
  monthly_loss_pct: Loss,
  arrives: Date?,
}

const arrives_column = OptionalColumn { name: "arrives", stem: "arriv" }

data SiloRow { pellet_mm: Millimetres, smallest_fish_g: Grams, capacity_kg: Kg, stock_kg: Kg }
data HandlingRow { pen: Name, date: Date, fast_days: FastDays, loss_pct: Loss }
data OrderRow { date: Date, pellet_mm: Millimetres, kg: Kg }
data BookingRow { pen: Name, date: Date, fish: Text }
data TemperatureRow { date: Date, celsius: Celsius }

// The weight in a row of appetite.csv.
data RowWeight { weight_g: Grams }

// The fish in a row of booked.csv, where it isn't `all`.
data RowFish { fish: BookedFish }

PenRow is csv.Csv
SiloRow is csv.Csv
HandlingRow is csv.Csv
OrderRow is csv.Csv
BookingRow is csv.Csv
TemperatureRow is csv.Csv
RowWeight is csv.Csv
RowFish is csv.Csv

fn OrderRow.key(self) -> OrderRow { self }

// A float can't be a key, and the bits of 0 and -0 differ.
fn HandlingRow.key(self) -> (Text, Date, Int, u64) {
  (@pen, @date, @fast_days, @loss_pct.abs().bits())
}

// All that the files say. The periods have the loads that are on order.
pub data Inputs { site: Farm, climate: Climate, periods: List<Period> }

pub fn read_all(files: Files, start: Date, take periods: List<Period>, boat: Boat) -> Inputs {
  site = read_farm(files, start)
  climate = read_climate(files, start)
  if files.ordered is some(text) { add_orders(edit periods, text, site.silos, start, boat) }
  Inputs { site, climate, periods }
}

fn read_farm(files: Files, start: Date) -> Farm {
  silos = read_silos(files.silos)
  var pens = read_pens(files.pens, silos, start)
  if files.handling is some(text) { add_handlings(edit pens, text, start) }
  if files.booked is some(text) { add_bookings(edit pens, text, start) }
  Farm { pens, silos, appetite: read_appetite(files.appetite) }
}

// Readings after the start are left out, so that an old forecast can be made again.
fn read_climate(files: Files, start: Date) -> Climate {
  file = "temperatures.csv"
  var readings = List<Reading>()
  for (_, row) in rows_of<TemperatureRow>(file, files.temperatures) {
    if row.date <= start {
      readings.push(Reading { date: row.date, celsius: row.celsius })
    }
  }

  Climate.of(readings) catch e {
    date = "{e.day} {time.month_names[e.month - 1]}"
    fail invalid(file, "needs two years of readings before the start, and lacks them around {date}")
  }
}

// Fixes the loads of the calls that ordered.csv names. Rows outside the forecast are left out.
fn add_orders(edit periods: [Period], text: Str, silos: [Silo], start: Date, boat: Boat) {
  // An order that the boat can't carry never reaches the plan.
  claim if boat.carries_orders(old periods, silos.size) { boat.carries_orders(periods, silos.size) }

  // An order doesn't move a call.
  claim every at, period in periods {
    period.first_day == (old periods)[at].first_day and period.end_day == (old periods)[at].end_day
  }

  file = "ordered.csv"
  for (line, row) in distinct_rows_of(file, text, OrderRow.key) {
    day = time.days_between(start, row.date)
    edit period = periods.first_where(each => each.first_day <= day < each.end_day) else continue
    if period.first_day != day or period.call is :no_call {
      fail invalid_line(file, line, "the boat doesn't call on {row.date}")
    }

    var load = period.call.ordered_kg(silos.size)
    if load.sum() + row.kg > boat.capacity {
      message = "the load on {row.date} is more than the boat's {boat.capacity} kg"
      fail invalid_line(file, line, message)
    }

    load[silo_for(silos, row.pellet_mm, file, line)] += row.kg
    period.call = :ordered(load)
  }
}

fn read_silos(text: Str) -> List<Silo> {
  file = "silos.csv"
  var silos = List<Silo>()
  for (line, row) in rows_of<SiloRow>(file, text).sorted_by(((_, row)) => row.pellet_mm) {
    if row.pellet_mm <= 0 { fail invalid_line(file, line, "pellet_mm has to be above 0") }
    if row.stock_kg > row.capacity_kg {
      fail invalid_line(file, line, "stock_kg is above capacity_kg")
    }

    if silos.last() is some(smaller) {
      if smaller.pellet == row.pellet_mm {
        fail invalid_line(file, line, "{row.pellet_mm} mm has a silo already, so add the two up")
      }

      if smaller.smallest_fish >= row.smallest_fish_g {
        fail invalid_line(
          file,
          line,
          "{row.pellet_mm} mm needs larger fish than {smaller.pellet} mm",
        )
      }
    }

    silos.push(Silo {
      pellet: row.pellet_mm,
      smallest_fish: row.smallest_fish_g,
      capacity: row.capacity_kg,
      stock: row.stock_kg,
    })
  }

  silos
}

fn read_pens(text: Str, silos: [Silo], start: Date) -> List<Pen> {
  file = "pens.csv"
  var pens = List<Pen>(), names = Set<Text>()
  for (line, row) in rows_of<PenRow>(file, text, optional: [arrives_column]) {
    if names.has(row.pen) {
      fail invalid_line(file, line, "pen {row.pen} is listed twice")
    }

    names.add(row.pen)
    pellet = silo_for(silos, row.pellet_mm, file, line)
    if row.weight_g < silos[pellet].smallest_fish {
      message = "{row.pellet_mm} mm pellets are too large for fish of {row.weight_g} g"
      fail invalid_line(file, line, message)
    }

    pens.push(Pen {
      name: row.pen,
      fish: row.fish,
      grams: row.weight_g,
      harvest_grams: row.harvest_g,
      harvest_fast_days: row.harvest_fast_days,
      pellet,
      daily_loss: daily_share_of(row.monthly_loss_pct),
      arrival: max(time.days_between(start, row.arrives else start), 0),
    })
  }

  if pens.is_empty() { fail invalid(file, "has no pens") }
  pens
}

fn silo_for(silos: [Silo], pellet: Millimetres, file: Str, line: Int) -> Size {
  silos.find_where(silo => silo.pellet == pellet)
    else fail invalid_line(file, line, "silos.csv has no silo for {pellet} mm")
}

// Finds the pen that a row names. From the start on, it has to have arrived by the row's day.
fn pen_for(pens: [Pen], name: Str, day: Int, file: Str, line: Int) -> Size {
  at = pens.find_where(pen => pen.name == name)
    else fail invalid_line(file, line, "pens.csv has no pen {name}")
  if 0 <= day < pens[at].arrival {
    fail invalid_line(file, line, "pen {name} hasn't arrived by that date")
  }

  at
}

fn add_handlings(edit pens: [Pen], text: Str, start: Date) {
  file = "handling.csv"
  for (line, row) in distinct_rows_of(file, text, HandlingRow.key) {
    day = time.days_between(start, row.date)
    at = pen_for(pens, row.pen, day, file, line)
    pens[at].handlings.push(Handling {
      day,
      fast_days: row.fast_days,
      loss: share_of(row.loss_pct),
    })
  }
}

// Rows before the start are checked, and then left out.
fn add_bookings(edit pens: [Pen], text: Str, start: Date) {
  file = "booked.csv"
  sheet = Sheet.open(file, text)
  sheet.check_header<BookingRow>()

  var lines = Map<(Size, Int), Int>(), last_days = List.filled(pens.size, Int.max_value())
  for (line, (row, fish)) in sheet.map_lines(booking_in) {
    booking =
      fish else fail invalid_line(file, line, "fish has to be a whole number above 0, or all")
    day = time.days_between(start, row.date)
    at = pen_for(pens, row.pen, day, file, line)
    if lines.get((at, day)) is some(earlier) {
      fail invalid_line(
        file,
        line,
        "pen {row.pen} is booked on that date already, on line {earlier}",
      )
    }

    lines[(at, day)] = line
    if day < 0 { continue }

    pens[at].bookings[day] = booking
    if booking is :all_fish { last_days[at] = min(last_days[at], day) }
  }

  for (at, day), line in lines {
    if day > last_days[at] {
      emptied = lines[(at, last_days[at])]
      fail invalid_line(
        file,
        line,
        "all of pen {pens[at].name} is booked earlier, on line {emptied}",
      )
    }
  }
}

// Returns the line's row, and its booking if the fish are valid.
fn booking_in(line: Line) -> (BookingRow, Booking?) {
  row = line.decode<BookingRow>()
  if row.fish == "all" { return (row, Booking.all_fish) }

  count = line.decode<RowFish>() catch _ { return (row, none) }
  (row, Booking.fish(count.fish))
}

// The table's header has weight_g and fcr, and then a temperature for each further column.
fn read_appetite(text: Str) -> Appetite {
  file = "appetite.csv"
  sheet = Sheet.open(file, text)
  if sheet.names.first_items(2).map(name => name.trim()) != ["weight_g", "fcr"] {
    fail invalid(file, "the first two columns have to be weight_g and fcr")
  }

  temperatures = sheet.names[2..].map(name => Celsius(sheet.number_in_name(name, -2.0, 40.0)))
  rows = sheet.map_lines(appetite_row_in).map(((_, row)) => row)
  Appetite.new(temperatures, rows) catch e { fail invalid(file, e.message) }
}

// Only the weight can be large enough to have its thousands marked, so it's decoded as in the other
// files, which refuses 1.000 between semicolons. As an fcr or a percentage, that can only be 1.
fn appetite_row_in(line: Line) -> AppetiteRow {
  AppetiteRow {
    grams: line.decode<RowWeight>().weight_g,
    conversion: line.number_in(line.cells()[1], 0.1, 100.0),
    percents: line.cells()[2..].map(cell => FeedPercent(line.number_in(cell, 0.0, 25.0))),
  }
}
