import sim
import ./samples {
  arrivals_header, booked_header, handling_header, monthly_readings, orders_header, pens_header,
  silos_header, start, temperatures_header,
}

const small_boat = Boat { capacity: 100 }

fn good() -> Files {
  Files {
    pens: pens_header + "M1,1000,612.5,7,5000,6,0\n",
    silos: silos_header + "7,500,900,10\n4.5,80,800,0\n",
    appetite: "weight_g,fcr,4,12.5\n100,0.9,0.5,2\n",
    temperatures: monthly_readings([2025, 2026], year => 8 + year - 2025),
    handling: handling_header + "M1,2027-01-11,3,0.5\n",
  }
}

fn refusal(files: Files) -> Text {
  _ = read_farm(files, start) catch e { return e.message }
  _ = read_climate(files, start) catch e { return e.message }
  "accepted"
}

test "a farm is read, with its silos in order of size" {
  read = read_farm(good(), start)
  expect read.silos.map(silo => silo.stock) == [0, 10]
  expect read.pens == [
    Pen {
      name: "M1",
      fish: 1000,
      grams: 612.5,
      harvest_grams: 5000.0,
      harvest_fast_days: 6,
      pellet: 1,
      handlings: [Handling { day: 10, fast_days: 3, loss: 5_000_000 }],
    },
  ]
}

test "a Norwegian spreadsheet's files give the same farm" {
  files = good()
  saved = [files.pens, files.silos, files.appetite].map(text => {
    "\u{feff}" + text.replace(",", ";").replace(".", ",").replace("\n", "\r\n")
  })

  read = read_farm(Files { ..files, pens: saved[0], silos: saved[1], appetite: saved[2] }, start)
  expected = read_farm(files, start)
  expect (read.pens, read.silos) == (expected.pens, expected.silos)
  expect read.appetite.cells == expected.appetite.cells
}

test "readings after the start are left out" {
  files = good()
  later = Files { ..files, temperatures: files.temperatures + "2027-01-02,30\n" }
  expect read_climate(later, start) == read_climate(files, start)
}

test "a sea reading may be repeated" {
  files = good()
  repeated = Files { ..files, temperatures: files.temperatures + "2025-01-01,8\n" }
  expect read_climate(repeated, start) == read_climate(files, start)
}

test "mistakes in pens.csv" {
  (rows, message) = each(
    ("", "has no pens"),
    ("M1,9,499,7,5000,6,1", "line 2: 7.0 mm pellets are too large for fish of 499 g"),
    ("M1,9,600,9,5000,6,1", "line 2: silos.csv has no silo for 9.0 mm"),
    ("M1,9,600,7,5000,6,1\nM1,9,600,7,5000,6,1", "line 3: pen M1 is listed twice"),
    ("M1,9.5,600,7,5000,6,1", "fish: must be a whole number, on line 2"),
    ("M1,9,NaN,7,5000,6,1", "weight_g: must be 1.0 to 100000.0, on line 2"),
    ("M1,9,600,7,5000,6,101", "monthly_loss_pct: must be 0.0 to 100.0, on line 2"),
    ("M1,9,600", "a row has a different number of cells than the header, on line 2"),
  )
  expect refusal(Files { ..good(), pens: pens_header + rows }) == "pens.csv: {message}"
}

fn with_arrival(date: Str) -> Files {
  Files { ..good(), pens: "{arrivals_header}M1,1000,612.5,7,5000,6,0,{date}\n" }
}

test "fish are there already unless they arrive after the start" {
  (date, day) = each(("", 0), (" ", 0), ("2026-05-01", 0), ("2027-01-01", 0), ("2027-01-11", 10))
  expect read_farm(with_arrival(date), start).pens
    == [Pen { ..read_farm(good(), start).pens[0], arrival: day }]
}

test "an arrival has to be a date" {
  message = refusal(with_arrival(each("May", "2026-02-30", "0")))
  expect message.starts_with("pens.csv: arrives: ") and message.ends_with("on line 2")
}

fn any_name_like_arrives() -> Text {
  var name: Text = sim.one_of(["", "", " ", "\u{a0}"])
  for letter in ["a", "r", "r", "i", "v"] {
    if Sim.below(5) == 0 { name.add(letter.upper_ascii()) } else { name.add(letter) }
  }

  name + sim.one_of(["es", "es", "es ", "es\t", "es\u{a0}", "ES", "", "e", "al", "al date", "ée"])
}

test "under any name that begins like arrives, a date is used or else refused" (_seed: Int) {
  name = any_name_like_arrives()
  var files = with_arrival("2027-01-11")
  files.pens = files.pens.replace("arrives", name)
  site = read_farm(files, start) catch e {
    expect name.trim() != "arrives" and e.message.contains(name.trim())
    return
  }

  expect site.pens[0].arrival == 10
}

test "a column of your own may begin like arrives, beside it or in another file" {
  (columns, day) = each(("Arrival,arrives", 10), ("arrives,arrived_by", 4), ("arri,note", 0))
  files = Files {
    ..good(),
    pens: "{pens_header.trim()},{columns}\nM1,1000,612.5,7,5000,6,0,2027-01-05,2027-01-11",
    handling: "{handling_header.trim()},arrival\nM1,2027-01-11,3,0.5,noon",
  }

  expect read_farm(files, start).pens[0].arrival == day
}

test "a handling is refused from the start until its pen arrives" {
  early = "handling.csv: line 2: pen M1 hasn't arrived by that date"
  (date, message) = each(
    ("2026-12-31", "accepted"),
    ("2027-01-01", early),
    ("2027-01-10", early),
    ("2027-01-11", "accepted"),
  )
  handling = "{handling_header}M1,{date},3,0"
  expect refusal(Files { ..with_arrival("2027-01-11"), handling }) == message
}

test "mistakes in silos.csv" {
  (rows, message) = each(
    ("0,80,9,0", "line 2: pellet_mm has to be above 0"),
    ("7,80,9,10", "line 2: stock_kg is above capacity_kg"),
    ("7,80,9,0\n7,90,9,0", "line 3: 7.0 mm has a silo already, so add the two up"),
    ("9,80,9,0\n7,90,9,0", "line 2: 9.0 mm needs larger fish than 7.0 mm"),
  )
  expect refusal(Files { ..good(), silos: silos_header + rows }) == "silos.csv: {message}"
}

test "mistakes in appetite.csv" {
  (appetite, message) = each(
    ("", "the first two columns have to be weight_g and fcr"),
    ("weight_g,fcr,8\n", "the table needs at least one weight and one temperature"),
    ("weight_g,fcr,50\n100,1,1", `line 1: expected a number from -2 to 40, but found "50"`),
    ("weight_g,fcr,8\n100,1,", `line 2: expected a number from 0 to 25, but found ""`),
  )
  expect refusal(Files { ..good(), appetite }) == "appetite.csv: {message}"
}

test "an appetite row's weight with its thousands marked isn't read as a few grams" {
  appetite = each(
    "weight_g,fcr,8\n\"1,000\",1,1\n\"5,000\",1.3,0.3",
    "weight_g;fcr;8\n1.000;1;1\n5.000;1,3;0,3",
    "weight_g;fcr;8\n1.000;1;1\n5.000;1;2",
  )
  expect refusal(Files { ..good(), appetite }).starts_with("appetite.csv: weight_g: ")
}

test "an appetite row's other numbers may have either decimal mark" {
  appetite =
    each("weight_g;fcr;4;12.5\n100;0,9;0.500;2", `weight_g,fcr,4,"12,5"` + "\n100,0.9,\"0,5\",2")
  expect read_farm(Files { ..good(), appetite }, start).appetite.cells
    == read_farm(good(), start).appetite.cells
}

test "a handling of an unknown pen, and too short a record of the sea" {
  expect refusal(Files { ..good(), handling: handling_header + "M2,2027-01-11,3,0" })
    == "handling.csv: line 2: pens.csv has no pen M2"
  expect refusal(Files { ..good(), temperatures: "{temperatures_header}2026-01-01,8" })
    == "temperatures.csv: needs two years of readings before the start, and lacks them around 2 January"
}

// M1 is there from the start, and M2 arrives on 10 January.
fn with_bookings(rows: Str) -> Files {
  files = with_arrival("")
  pens = files.pens + "M2,1000,600,7,5000,6,0,2027-01-10\n"
  Files { ..files, pens, booked: "{booked_header}{rows}" }
}

test "bookings are read in any order, and those before the start are left out" {
  rows = """
    M1,2030-01-01,all
    M2,2027-01-10, 5000000000
    M1,2026-12-30,all
    M1,2026-12-31,7
    M2,2026-12-31,7
    M1,2027-01-01,30.0
    """
  var files = with_bookings(rows)
  if each(true, false) {
    files.booked = files.booked.map(text => text.replace(",", ";").replace(".", ","))
  }

  expect read_farm(files, start).pens.map(pen => pen.bookings) == [
    Map.of_pairs([(Size(0), Booking.fish(30)), (1096, :all_fish)]),
    Map.of_pairs([(Size(9), Booking.fish(5_000_000_000))]),
  ]
}

test "mistakes in booked.csv that are refused whatever the date" {
  date = each("2026-01-01", "2027-01-20", "2040-01-01")
  bad_fish = "line 2: fish has to be a whole number above 0, or all"
  (rows, message) = each(
    ("M1,{date},{each("0", "-5", "2.5", "", "most", "ALL", `"1,000"`)}", bad_fish),
    ("M3,{date},5", "line 2: pens.csv has no pen M3"),
    (
      "M1,{date},5\nM2,{date},5\nM1,{date},{each("5", "6", "all")}",
      "line 4: pen M1 is booked on that date already, on line 2",
    ),
  )
  expect refusal(with_bookings(rows)) == "booked.csv: {message}"
}

test "a booking is refused before its pen arrives, and after its all" {
  (rows, message) = each(
    ("M2,2027-01-01,5", "line 2: pen M2 hasn't arrived by that date"),
    ("M2,2027-01-09,all", "line 2: pen M2 hasn't arrived by that date"),
    ("M1,2027-01-01,all\nM1,2027-01-02,5", "line 3: all of pen M1 is booked earlier, on line 2"),
    ("M1,2040-01-02,5\nM1,2040-01-01,all", "line 2: all of pen M1 is booked earlier, on line 3"),
    ("M2,2027-03-01,all\nM2,2027-02-01,all", "line 2: all of pen M2 is booked earlier, on line 3"),
  )
  expect refusal(with_bookings(rows)) == "booked.csv: {message}"
}

fn calls_after(rows: Str) -> List<farm.Call> {
  var periods = farm.periods(15, 1, 7)
  add_orders(edit periods, "{orders_header}{rows}", samples.silos(), start, small_boat)
  periods.map(period => period.call)
}

test "a call's orders are added up, and those outside the forecast are left out" {
  expect calls_after(
    "2026-12-26,9,70\n2027-01-02,9,60\n2027-01-02,7,30\n2027-01-02,9,10\n2027-01-16,9,5"
  ) == [:no_call, :ordered([0, 30, 70]), :open]
}

test "mistakes in ordered.csv" {
  (rows, problem) = each(
    ("2027-01-01,9,1", "line 2: the boat doesn't call on 2027-01-01"),
    ("2027-01-03,9,1", "line 2: the boat doesn't call on 2027-01-03"),
    ("2027-01-02,12,1", "line 2: silos.csv has no silo for 12.0 mm"),
    (
      "2027-01-02,9,60\n2027-01-02,7,41",
      "line 3: the load on 2027-01-02 is more than the boat's 100 kg",
    ),
    ("2027-01-02,9,60\n2027-01-02,9.0,60", "line 3: repeats line 2"),
  )
  expect calls_after(rows) fails Invalid { message } and message == "ordered.csv: {problem}"
}

// Some rows as they're written, and which of its column's values each cell has.
data Drawn { text: Text = "", picks: List<List<Size>> = [] }

// A column is written as "7=7.0|9", which has two values, and two ways to write the first.
fn any_rows(columns: [Str]) -> Drawn {
  var drawn = Drawn {}
  for _ in 0..Sim.below(9) {
    var cells = List<Text>(), picks = List<Size>()
    for column in columns {
      values = column.split('|').list()
      pick = Sim.below(values.size)
      picks.push(pick)
      cells.push(sim.one_of(values[pick].split('=').list()))
    }

    drawn.text.add("{cells.join(",")}\n")
    drawn.picks.push(picks)
  }

  drawn
}

fn Drawn.first_repeat(self) -> Text? {
  for later, row in @picks {
    if @picks[..later].find(row) is some(earlier) {
      return "line {later + 2}: repeats line {earlier + 2}"
    }
  }

  none
}

test "each order counts once, or else the first repeat is named" (_seed: Int) {
  rows = any_rows(["2027-01-02= 2027-01-02|2026-12-26|2027-01-16", "7=7.0|9", `0|30=30.0="30"`])
  if rows.first_repeat() is some(problem) {
    expect calls_after(rows.text) fails Invalid { message } and message == "ordered.csv: {problem}"
  } else {
    kg = if calls_after(rows.text)[1] is :ordered(load) { load.sum() } else { 0 }
    expect kg == 30 * rows.picks.count(row => row[0] == 0 and row[2] == 1)
  }
}

test "each handling counts once, or else the first repeat is named" (_seed: Int) {
  rows =
    any_rows(["M1= M1 |m1", "2027-01-11|2026-01-11", "3=3.0|0", "0=0.0=-0|0.5=0.50|0.50000000001"])
  files = Files {
    ..good(),
    pens: good().pens + "m1,1000,600,7,5000,6,0\n",
    handling: handling_header + rows.text,
  }

  if rows.first_repeat() is some(problem) {
    expect refusal(files) == "handling.csv: {problem}"
  } else {
    expect read_farm(files, start).pens.sum(pen => pen.handlings.size) == rows.picks.size
  }
}

test "an order with no header above it isn't dropped" {
  var periods = farm.periods(15, 1, 7)
  expect add_orders(
    edit periods,
    "2027-01-02,9,60\n",
    samples.silos(),
    start,
    small_boat,
  ) fails Invalid { message: "ordered.csv: the first line has to name the columns, and lacks date" }
}

// Tries the row up to twice, with and without its header.
fn expect_no_lost_rows<T: csv.Csv + Owned>(header: Str, row: Str, optional: [OptionalColumn] = []) {
  has_header = each(true, false)
  count = each(0..3)
  text = "{header}\n".repeat(Int(has_header)) + "{row}\n".repeat(count)
  rows = rows_of<T>("any.csv", text.replace(",", each(",", ";", ", ")), optional) catch Invalid(_) {
    expect not has_header and count > 0
    return
  }

  expect rows.size == count
}

test "in any file, each row is read or else the file is refused" {
  match each(0..6) {
    0 => expect_no_lost_rows<PenRow>(pens_header.trim(), "M1,1000,612,7,5000,6,0", [arrives_column])
    1 => expect_no_lost_rows<SiloRow>(silos_header.trim(), "7,500,900,10")
    2 => expect_no_lost_rows<HandlingRow>(handling_header.trim(), "M1,2027-01-11,3,1")
    3 => expect_no_lost_rows<OrderRow>(orders_header.trim(), "2027-01-02,9,60")
    4 => expect_no_lost_rows<BookingRow>(booked_header.trim(), "M1,2027-01-11,all")
    else => expect_no_lost_rows<TemperatureRow>(temperatures_header.trim(), "2026-01-01,8")
  }
}

// The text of each of the seven files.
fn good_texts() -> List<Text> {
  Files { pens, silos, appetite, temperatures, handling, .. } = good()
  ordered = "{orders_header}2027-01-02,4.5,60\n"
  booked = "{booked_header}M1,2027-01-20,300\nM1,2027-02-01,all\n"
  [pens, silos, appetite, temperatures, handling else "", ordered, booked]
}

// Returns all that's read from the seven files, or else why they're refused.
fn reading_of(texts: [Text]) -> Text {
  [pens, silos, appetite, temperatures, handling, ordered, booked] =
    texts else panic("there are seven files")
  files = Files { pens, silos, appetite, temperatures, handling, booked }
  var periods = farm.periods(15, 1, 7)
  {
    site = read_farm(files, start)
    add_orders(edit periods, ordered, site.silos, start, small_boat)
    "read {(site.pens, site.silos, site.appetite.cells, read_climate(files, start), periods)}"
  } catch e {
    e.message
  }
}

test "in any file, a blank row is the same as an empty line" (_seed: Int) {
  var with_rows = good_texts(), with_lines = good_texts()
  which = Sim.below(7)
  (separator, mark, ending) = sim.one_of([(",", ".", "\n"), (";", ",", "\r\n")])
  rows = good_texts()[which].lines().map(line => line.replace(",", separator).replace(".", mark))

  // A mistake at the end shows how the lines were counted.
  has_mistake = Sim.below(2) == 0
  (with_rows[which], with_lines[which]) = ("", "")
  for row in rows + if has_mistake { [rows[0]] } else { [] } {
    with_rows[which].add(row + ending)
    with_lines[which].add(row + ending)
    for _ in 0..sim.one_of([0, 1, 3, 25]) {
      width = sim.one_of([rows[0].count(separator) + 1, 1, 2, 9])
      cell = sim.one_of(["", "", " ", "\t", "\u{a0}", `""`, "\"\n\""])
      blank = List.filled(width, "{cell}").join(separator) + ending
      with_rows[which].add(blank)
      with_lines[which].add(ending.repeat(blank.count("\n")))
    }
  }

  expect reading_of(with_rows) == reading_of(with_lines)
  expect reading_of(with_rows).starts_with("read ") == not has_mistake
}

test "in any file, a partly blank row is refused" {
  var texts = good_texts()
  which = each(0..7)
  cells = texts[which].lines()[1].split(',').list().map(cell => "{cell}")
  at = each(0..cells.size)
  is_only_cell = each(true, false)
  row = List.filled_by(cells.size, n => if (n == at) == is_only_cell { copy cells[n] } else { "" })
  line = texts[which].lines().size + 1
  texts[which].add(row.join(","))
  message = reading_of(texts)
  expect message.contains(".csv: ") and message.contains("line {line}")
}

test "a damaged file is read or refused, and never panics" (which: u8, at: u16, byte: u8?) {
  files = good()
  var texts = [files.pens, files.silos, files.appetite, files.temperatures]
  var bytes = copy texts[which % 4].bytes
  index = Int(at) % bytes.size
  if byte is some(new) { bytes[index] = new } else { bytes.truncate(index) }
  texts[which % 4] = bytes.utf8_lossy()
  [pens, silos, appetite, temperatures] = texts
  _ = refusal(Files { ..files, pens, silos, appetite, temperatures })
}
