// Which pens move up at a call that's on order.
import sim
import server/scenarios
import ../input { Files }
import ../samples { arrivals_header, orders_header, pens_header, silos_header }
import ./farms {
  example, example_run, example_text, farm_of, large_boat, report_for, small_farm, three_weeks,
}
import ./printed { calls_in, changes_in, line_of, loads_in, no_risk }

const few_years = "{large_boat} --years 3"
const empty_7 = "7,500,100000,0"

// Each pen's row goes as far as its pellet. It's far from harvest, and loses no fish.
fn farm_with_orders(pens: [Str], silos: [Str], orders: [Str]) -> Files {
  Files {
    ..farm_of([], silos),
    pens: pens_header + pens.map(pen => "{pen},5000,7,0").join("\n"),
    ordered: orders_header + orders.join("\n"),
  }
}

test "a load that's on order stays, and the pen waits for its new pellet" with scenarios {
  files = Files { ..small_farm(), ordered: "{orders_header}2027-01-11,7,700" }
  report = report_for(files, "{three_weeks} --boat 1000")
  expect line_of(report, "2027-01-04") == "2027-01-04 2027-W01 new 696 - - - 696 -"
  expect line_of(report, "2027-01-11") == "2027-01-11 2027-W02 on order 700 - - - 700 -"
  expect report.contains("2027-01-18  2027-W03  A    7 mm to 9 mm")
}

test "a pen moves up to feed in stock, whether or not the call is cancelled" with scenarios {
  orders = each("", "2027-01-04,7,10460\n2027-01-11,7,0")
  files = farm_with_orders(["A,100000,1450,7"], [empty_7, "9,1500,100000,30000"], [orders])
  report = report_for(files, "{few_years} --weeks 3")
  expect changes_in(report) == ["2027-01-11 A 7 mm to 9 mm"]
  expect loads_in(report) == [[10_460, 0], [0, 0], [0, 0]]
  expect report.contains(no_risk)
}

test "exactly enough in stock will do, and a kg less won't" with scenarios {
  (stock, date, next_load) = each((11_542, "2027-01-04", 12_375), (11_541, "2027-01-11", 834))
  large = "9,1500,100000,{stock}"
  files = farm_with_orders(["A,100000,1600,7"], [empty_7, large], ["2027-01-04,7,12000"])
  report = report_for(files, "{few_years} --weeks 2")
  expect changes_in(report) == ["{date} A 7 mm to 9 mm"]
  expect loads_in(report) == [[12_000, 0], [0, next_load]]
  expect report.contains(no_risk)
}

test "the stock goes to the pens already on it, and then to the others as listed" with scenarios {
  pens = ["Z,100000,1600,7", "A,100000,1720,7", "M,100000,2100,9"]
  files = farm_with_orders(pens, [empty_7, "9,1500,100000,30000"], ["2027-01-04,7,13000"])
  report = report_for(files, "{few_years} --weeks 2")
  expect changes_in(report) == ["2027-01-04 Z 7 mm to 9 mm", "2027-01-11 A 7 mm to 9 mm"]
  expect loads_in(report) == [[13_000, 0], [0, 38_609]]
  expect report.contains(no_risk)
}

test "a pen that moves up leaves its old silo's stock to a smaller pen" with scenarios {
  silos = ["4.5,150,40000,0", "7,500,100000,5000", "9,1500,100000,12000"]
  files = farm_with_orders(["A,100000,600,4.5", "B,100000,1600,7"], silos, ["2027-01-04,7,0"])
  report = report_for(files, "{few_years} --weeks 2")
  expect changes_in(report) == ["2027-01-04 A 4.5 mm to 7 mm", "2027-01-04 B 7 mm to 9 mm"]
  expect loads_in(report) == [[0, 0, 0], [0, 3970, 11_917]]
  expect report.contains(no_risk)
}

test "an earlier load that's on order counts as stock" with scenarios {
  orders = ["2027-01-04,7,22000", "2027-01-04,9,12000", "2027-01-11,7,0"]
  files = farm_with_orders(["A,100000,1450,7"], [empty_7, "9,1500,100000,0"], orders)
  report = report_for(files, "{few_years} --weeks 3")
  expect changes_in(report) == ["2027-01-11 A 7 mm to 9 mm"]
  expect loads_in(report) == [[22_000, 12_000], [0, 0], [0, 11_239]]
  expect report.contains(no_risk)
}

test "what other pens have eaten by then doesn't count as stock" with scenarios {
  pens = ["A,100000,1450,7", "M,100000,2100,9"]
  orders = ["2027-01-04,7,10460", "2027-01-11,7,12000"]
  files = farm_with_orders(pens, [empty_7, "9,1500,100000,35000"], orders)
  report = report_for(files, "{few_years} --weeks 3")
  expect changes_in(report) == ["2027-01-18 A 7 mm to 9 mm"]
  expect loads_in(report) == [[10_460, 0], [12_000, 0], [0, 25_827]]
  expect report.contains(no_risk)
}

test "feed that didn't fit in its silo doesn't count as stock" with scenarios {
  orders = ["2027-01-04,7,22000", "2027-01-04,9,12000", "2027-01-11,7,0"]
  files = farm_with_orders(["A,100000,1450,7"], [empty_7, "9,1500,11000,0"], orders)
  report = report_for(files, "{few_years} --weeks 2")
  expect changes_in(report).is_empty() and report.contains(no_risk)
}

test "a pen that can't move gets a size in between, from the load or the stock" with scenarios {
  (stock, load) = each((0, 12_000), (12_000, 0))
  silos = ["4.5,150,40000,0", "7,500,100000,{stock}", "9,1500,100000,5000"]
  files = farm_with_orders(["A,100000,1600,4.5"], silos, ["2027-01-04,7,{load}"])
  report = report_for(files, "{few_years} --weeks 1")
  expect changes_in(report) == ["2027-01-04 A 4.5 mm to 7 mm"]
}

// A eats 11,542 kg in the week, and B 1,600 kg on its last day.
test "a pen that arrives before the next call counts against its silo's stock" with scenarios {
  (stock, changes) = each((13_142, 1), (13_141, 0))
  pens = ["A,100000,1600,7,5000,7,0,", "B,99999,1600,9,5000,7,0,2027-01-10"]
  files = Files {
    ..farm_of(pens, [empty_7, "9,1500,100000,{stock}"], header: arrivals_header),
    ordered: "{orders_header}2027-01-04,7,12000",
  }

  report = report_for(files, "{large_boat} --weeks 1")
  expect changes_in(report).size == changes and report.contains(no_risk)
}

test "a load goes to the pens already on its size, and then to the others as listed"
    with scenarios {
  pens = ["Z,100050,1600,7", "A,100050,1720,7", "M,100050,2100,9"]
  orders = ["2027-01-04,7,13000", "2027-01-04,9,28000"]
  files = farm_with_orders(pens, [empty_7, "9,1500,100000,0"], orders)
  report = report_for(files, "{few_years} --weeks 2")
  expect changes_in(report) == ["2027-01-04 Z 7 mm to 9 mm", "2027-01-11 A 7 mm to 9 mm"]
  expect loads_in(report) == [[13_000, 28_000], [0, 40_643]]
  expect report.contains(no_risk)
}

test "a pen moves to a load that won't last, if its own silo is no safer" with scenarios {
  silos = ["7,500,100000,9000", "9,1500,100000,0"]
  files = farm_with_orders(["A,100050,1600,7"], silos, ["2027-01-04,9,1000"])
  report = report_for(files, "{few_years} --weeks 2")
  expect changes_in(report) == ["2027-01-04 A 7 mm to 9 mm"]
  expect loads_in(report) == [[0, 1000], [0, 12_381]]
  expect line_of(report, "9 mm") == "9 mm 13,381 100.0% 10,548 - -"
}

// Z's week fits in the load. A's doesn't as well, but its own silo is empty.
test "a pen that has moved isn't moved back when a later one empties its new silo" with scenarios {
  silos = ["4.5,150,20000,0", "7,500,60000,12000", "9,1500,60000,0"]
  files = farm_with_orders(["Z,100050,1600,7", "A,50020,1700,4.5"], silos, ["2027-01-04,9,12000"])
  report = report_for(files, "{few_years} --weeks 1")
  expect changes_in(report) == ["2027-01-04 Z 7 mm to 9 mm", "2027-01-04 A 4.5 mm to 9 mm"]
  expect line_of(report, "7 mm") == "7 mm - - - - 12,000"
  expect line_of(report, "9 mm") == "9 mm 12,000 100.0% 5,682 - -"
}

test "a pen that's held back from a load gets a size in between" with scenarios {
  silos = ["4.5,150,40000,20000", "7,500,100000,12000", "9,1500,100000,0"]
  files = farm_with_orders(["A,100050,1600,4.5"], silos, ["2027-01-04,9,1000"])
  report = report_for(files, "{few_years} --weeks 2")
  expect changes_in(report) == ["2027-01-04 A 4.5 mm to 7 mm", "2027-01-11 A 7 mm to 9 mm"]
  expect loads_in(report) == [[0, 0, 1000], [0, 0, 11_381]]
  expect report.contains(no_risk)
}

// These calls aren't ordered in date order. The first call brings three weeks of 9 mm for M.
test "a load before a later order counts as stock only once it's on order too" with scenarios {
  pens = ["A,100000,1450,7", "M,100000,2100,9"]
  silos = [empty_7, "9,1500,100000,0"]
  later = "2027-01-11,7,12000\n2027-01-18,7,13000"
  printed = report_for(farm_with_orders(pens, silos, [later]), "{few_years} --weeks 3")
  expect changes_in(printed).is_empty() and printed.contains(no_risk)
  expect loads_in(printed)[0] == [10_460, 48_804]

  files = farm_with_orders(pens, silos, ["2027-01-04,7,10460", "2027-01-04,9,48804", later])
  ordered = report_for(files, "{few_years} --weeks 3")
  expect changes_in(ordered) == ["2027-01-11 A 7 mm to 9 mm"]
  expect line_of(ordered, "2027-01-18") == "2027-01-18 2027-W03 on order 13,000 - - 100.0% 13,000 -"
}

test "the example's M3 waits for a week, if it's heavier than when its feed was ordered"
    with scenarios {
  var files = example()
  files.pens = files.pens.replace("M3,162900,1380", "M3,162900,1410")
  files.ordered =
    example_text("ordered.csv") + "2027-01-25,4.5,7544\n2027-01-25,7,17081\n2027-01-25,9,26119"
  report = report_for(files, "{example_run} --weeks 4")
  expect changes_in(report) == ["2027-02-01 M3 7 mm to 9 mm"]
  expect calls_in(report)[2].parts[2].risk == 1.0
}

// A eats about 6,000 kg in the week and M about 4,000, so each silo often lasts in just some years.
// The risk of staying is from a forecast in which A is too small for 9 mm.
test "no pen moves to a silo that won't last, if its present silo is safer" (seed: u8)
    with scenarios {
  risk = sim.one_of([0, 10, 50])
  command = "farm --start 2027-01-08 --boat 100000 --weeks 1 --years 33 --risk {risk} --seed {seed}"
  (own, larger) = (5000 + Sim.below(2000), 8500 + Sim.below(3000))
  (own_load, load) = (sim.one_of([0, 3000, own]), sim.one_of([0, 1, larger]))
  var files = Files {
    ..example(),
    pens: "{pens_header}A,100000,1600,7,5000,7,0\nM,55000,2100,9,5000,7,0",
    handling: "",
    ordered: "{orders_header}2027-01-08,7,{own_load}\n2027-01-08,9,{load}",
  }

  [report, staying] = [1500, 2000].map(grams => {
    silos = "7,500,100000,{own - own_load}\n9,{grams},100000,{larger - load}"
    files.silos = silos_header + silos
    report_for(files, command)
  }) else panic("there are two reports")

  new_risk = calls_in(report)[0].parts[1].risk
  if not changes_in(report).is_empty() {
    expect new_risk <= F64(risk) or new_risk <= calls_in(staying)[0].parts[0].risk
  }
}
