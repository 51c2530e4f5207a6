// How the command reads a farm's files. src/input.tests has each file's mistakes.
import server/scenarios
import ../input { Files }
import ../samples { handling_header, orders_header, pens_header }
import ./farms {
  example, example_run, example_text, farm_of, large_boat, one_pen, refusal, report_for, run,
  three_weeks, two_sizes,
}
import ./printed { line_of, loads_in }

fn with_semicolons(text: Str) -> Text { text.replace(",", ";").replace(".", ",") }

test "files with semicolons and decimal commas give the same report" with scenarios {
  pens = ["A,100050,1000,7,5000,7,0", "B,50000,300.5,4.5,5000,7,0"]
  files = Files {
    ..farm_of(pens, ["4.5,150,20000,500", "7,500,60000,3500"]),
    handling: "{handling_header}B,2027-01-08,2,2.5",
    ordered: "{orders_header}2027-01-04,4.5,300\n2027-01-04,7,4000",
  }

  norwegian = Files {
    pens: with_semicolons(files.pens),
    silos: with_semicolons(files.silos),
    appetite: with_semicolons(files.appetite),
    temperatures: with_semicolons(files.temperatures),
    handling: files.handling.map(text => with_semicolons(text)),
    ordered: files.ordered.map(text => with_semicolons(text)),
  }

  report = report_for(norwegian, "{large_boat} --weeks 2")
  expect report == report_for(files, "{large_boat} --weeks 2")
  expect loads_in(report) == [[300, 4000], [903, 7456]]
  expect line_of(report, "B 50,000") == "B 50,000 48,750 1,250 0 335"
}

test "a spreadsheet's blank rows are skipped, and count as lines" with scenarios {
  var files = Files {
    ..one_pen(),
    appetite: "weight_g,fcr,10\n100,1,1\n,,\n",
    ordered: "date;pellet_mm;kg\n2027-01-04;7;3000\n;;\n2027-01-04;7;2000\n;;\n",
  }

  expect loads_in(report_for(files, "{large_boat} --weeks 2")) == [[5000], [6456]]

  rows = "2027-01-04,7,3000\n2027-01-11,7,3000\n,,\n2027-01-04,7.0,3000\n"
  files.ordered = orders_header + rows
  expect run(files, "{large_boat} --weeks 2") == refusal("ordered.csv: line 5: repeats line 2")
}

test "a column named Arrives is refused" with scenarios {
  pens = ["A,100050,1000,7,5000,7,0,", "B,20000,800,7,5000,7,0,2027-01-14"]
  files = farm_of(pens, ["7,500,2000,100"], header: "{pens_header.trim()},Arrives\n")
  problem = `the column "Arrives" has to be named arrives, or else something unlike it`
  expect run(files, "{three_weeks} --boat 100000") == refusal("pens.csv: {problem}")
}

test "the example's rows pasted again are refused, and hide no shortage" with scenarios {
  (file, problem) =
    each(("ordered.csv", "line 5: repeats line 2"), ("handling.csv", "line 8: repeats line 2"))
  lines = example_text(file).lines()
  twice = (lines + lines[1..]).join("\n")
  var files = example()
  if file == "ordered.csv" { files.ordered = twice } else { files.handling = twice }
  expect run(files, "{example_run} --weeks 3") == refusal("{file}: {problem}")
}

test "an order whose sizes add up to more than the boat is refused" with scenarios {
  files = Files { ..two_sizes(), ordered: "{orders_header}2027-01-04,7,8000\n2027-01-04,4.5,1001" }
  expect run(files, "farm --start 2027-01-04 --boat 9000 --weeks 1")
    == refusal("ordered.csv: line 3: the load on 2027-01-04 is more than the boat's 9000 kg")
}
