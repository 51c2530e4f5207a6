// Reads CSV as a planner's spreadsheet saves it, and words each mistake with its file and line.
import csv
import unicode

pub data Invalid { message: Text }

pub fn invalid(file: Str, message: Str) -> Invalid { Invalid { message: "{file}: {message}" } }

pub fn invalid_line(file: Str, line: Int, message: Str) -> Invalid {
  invalid(file, "line {line}: {message}")
}

// A column that a file may lack. A misspelt one would pass for one of the planner's own, so unless
// it's there, any name that begins with `stem` is refused.
pub data OptionalColumn { name: Str, stem: Str }

// Returns each row with its line number.
pub fn rows_of<T: csv.Csv + Owned>(
  file: Str,
  text: Str,
  optional: [OptionalColumn] = [],
) -> List<(Int, T)> {
  sheet = Sheet.open(file, text, optional)
  sheet.check_header<T>()
  sheet.map_lines(line => line.decode<T>())
}

// Reads a file whose rows add up, where one that's pasted twice mustn't count twice.
pub fn distinct_rows_of<T: csv.Csv + Owned + Equal, K: Key + Copy + Owned>(
  file: Str,
  text: Str,
  key_of: fn(T) -> K,
) -> List<(Int, T)> {
  claim if succeeds {
    every later in 0..result.size {
      every earlier in 0..later { result[earlier].1 != result[later].1 }
    }
  }

  rows = rows_of<T>(file, text)
  var lines = Map<K, Int>()
  for (line, row) in rows {
    key = key_of(row)
    if lines.get(key) is some(earlier) { fail invalid_line(file, line, "repeats line {earlier}") }
    lines[key] = line
  }

  rows
}

// A file whose header has been read.
pub type Sheet {
  pub readonly names: List<Text>,
  file: Str,
  optional: [OptionalColumn],
  header_line: Int,
  separator: csv.Separator,
  decimal_mark: csv.DecimalMark?,
  // The whole text, with no blank rows.
  body: Text,
}

pub fn Sheet.open(file: Str, text: Str, optional: [OptionalColumn] = []) -> Sheet {
  (separator, decimal_mark) = format_of(text)
  body = without_blank_rows(text, separator)
  reader = csv.named_reader(body, separator) catch e { fail invalid(file, "{e}") }
  (names, header_line) = (copy reader.names, reader.line)
  Sheet { names, file, optional, header_line, separator, decimal_mark, body }
}

// Refuses a header that lacks a column of `T`, since a file's only row would otherwise pass for its
// header. An empty file needs none.
pub fn Sheet.check_header<T: csv.Csv>(self) {
  if @names.all(name => name.is_blank()) { return }
  for column in csv.column_names<T>() {
    if not (@has_column(column) or @optional.any(each => each.name == column)) {
      fail invalid(@file, "the first line has to name the columns, and lacks {column}")
    }
  }

  for column in @optional {
    if @has_column(column.name) { continue }
    misspelt = @names.first_where(name => unicode.trim(name).lower_ascii().starts_with(column.stem))
      else continue
    problem = "has to be named {column.name}, or else something unlike it"
    fail invalid(@file, "the column \"{misspelt.trim()}\" {problem}")
  }
}

fn Sheet.has_column(self, column: Str) -> Bool { @names.any(name => name.trim() == column) }

// Returns what `read_line` makes of each row under the header, with its line number.
pub fn Sheet.map_lines<R: Owned>(self, read_line: fn(Line) -> R fails Invalid) -> List<(Int, R)> {
  allow_missing = @optional.map(column => column.name)
  options = csv.RecordOptions { allow_missing, trim_cells: true, decimal_mark: @decimal_mark }
  var rows = List<(Int, R)>()
  {
    var reader = csv.named_reader(@body, @separator)
    while reader.next() {
      rows.push((reader.line, read_line(Line { file: @file, reader, options })))
    }
  } catch csv.ParseError(e) {
    fail invalid(@file, "{e}")
  }

  rows
}

// Reads a column's name as a number, with either decimal mark.
pub fn Sheet.number_in_name(self, name: Str, low: F64, high: F64) -> F64 {
  number_in(name, low, high, @file, @header_line)
}

// One row of a sheet.
pub type Line { file: Str, reader: read csv.Reader, options: csv.RecordOptions }

pub fn Line.cells(self) -> [Text] { @reader.row }

pub fn Line.decode<T: csv.Csv + Owned>(self) -> T {
  @reader.decode<T>(@options) catch e { fail invalid(@file, "{e}") }
}

// Reads one of the cells as a number, with either decimal mark.
pub fn Line.number_in(self, cell: Str, low: F64, high: F64) -> F64 {
  number_in(cell, low, high, @file, @reader.line)
}

fn number_in(cell: Str, low: F64, high: F64, file: Str, line: Int) -> F64 {
  if cell.trim().replace(",", ".").to_float() is some(number) and low <= number <= high {
    return number
  }

  fail invalid_line(file, line, "expected a number from {low} to {high}, but found \"{cell}\"")
}

const blank_row_bytes = ascii_set(",; \t")

// A Norwegian spreadsheet saves its files with semicolons and decimal commas, so those are read
// too.
fn format_of(text: Str) -> (csv.Separator, csv.DecimalMark?) {
  // A tab in a blank row mustn't pass for the separator.
  filled_lines = text.lines().filter(line => not line.trim_chars(blank_row_bytes).is_empty())
  separator = csv.guess_separator(filled_lines.join("\n"))
  decimal_mark: csv.DecimalMark? = if separator != ',' and text.has(',') { :comma } else { none }
  (separator, decimal_mark)
}

// Turns each blank row under the header into empty lines, which a reader skips but counts. Left as
// it is, one with too few or too many cells would be refused before we saw it.
fn without_blank_rows(text: Str, separator: csv.Separator) -> Text {
  var lines = text.split('\n').list(), reader = csv.reader(text, separator)
  {
    _ = reader.next()
    while reader.next() {
      if not reader.row.all(cell => cell.is_blank()) { continue }
      line_breaks = reader.row.sum(cell => cell.count("\n"))
      for line in reader.line..=reader.line + line_breaks { lines[line - 1] = "" }
    }
  } catch csv.ParseError(_) {
    // The file's own reader reports this, after any mistake in an earlier row.
  }

  lines.join("\n")
}
