// What the record of the sea does to a report.
import server/scenarios
import ../input { Files }
import ../samples { monthly_readings, temperatures_header }
import ./farms { example, large_boat, one_pen, report_for }
import ./printed { line_of, loads_in }

test "warnings go by the readings up to the start, and change no figure" with scenarios {
  recent = List.filled_by(12, n => 2019 + n)
  var files = Files { ..one_pen(), temperatures: monthly_readings([2017, 2018] + recent, _ => 10) }
  quiet = report_for(files, "{large_boat} --weeks 1 --years 500")
  expect loads_in(quiet) == [[3718]] and not quiet.contains("Warning")

  files.temperatures = monthly_readings([2010] + recent, _ => 10)
  warnings = """
    Warning: only 9 years of sea readings, so the real risks may be several times higher.
    Warning: only 499 possible years, so the real risks may be several times higher.
    """
  warned =
    quiet.replace("500 possible", "499 possible").replace("\n\nPELLET", "\n{warnings}\n\nPELLET")
  expect report_for(files, "{large_boat} --weeks 1 --years 499") == warned
}

test "a last reading on a leap day asks for about as much as its neighbours" with scenarios {
  [earlier, leap, later] = [("02-27", "02-28"), ("02-28", "02-29"), ("02-29", "03-01")].map(
    ((mild, cold)) => {
      var files = example()
      files.temperatures.add("2024-{mild},5.3\n2024-{cold},3.3\n")
      loads_in(report_for(files, "farm --start 2024-03-01 --boat 150000 --weeks 4"))[2].sum()
    }
  ) else panic("there are three loads")

  expect (earlier, later) == (32_471, 27_036)
  expect later <= leap <= earlier
}

// The two years agree until 8 March. The fish eat the same at any temperature above 1 °C.
test "a drop to 9 °C on a leap day doesn't foretell a freezing sea" with scenarios {
  var readings = "{temperatures_header}2028-01-01,12\n2028-02-01,12\n2028-02-28,12\n2028-02-29,9\n"
  for (year, summer) in [(2026, 12.7), (2027, 11.3)] {
    for day in "01-01 02-01 03-01 03-08 10-01 11-01 12-01".words() {
      readings.add("{year}-{day},12\n")
    }

    for day in "03-15 04-01 05-01 06-01 07-01 08-01 09-01".words() {
      readings.add("{year}-{day},{summer}\n")
    }
  }

  files = Files { ..one_pen(), appetite: "weight_g,fcr,0,1\n100,1,0,1\n", temperatures: readings }
  report = report_for(files, "farm --start 2028-03-01 --boat 100000 --weeks 3")
  expect loads_in(report) == [[3718], [7738], [8296]]
  expect line_of(report, "7 mm") == "7 mm 19,752 - - - -"
}
