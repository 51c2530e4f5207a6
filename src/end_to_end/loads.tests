// The boat's loads, with and without bags.
import server/scenarios
import ../input { Files }
import ../samples { orders_header }
import ./farms { farm_of, large_boat, one_pen, report_for, small_farm, three_weeks, two_sizes }
import ./printed { line_of, loads_in, no_risk }

test "a silo can run empty before the boat's first call" with scenarios {
  report = report_for(small_farm(), "{three_weeks} --boat 1000 --first-call 2027-01-06 --every 10")
  expect line_of(report, "2027-01-04") == "2027-01-04 2027-W01 no call - 100.0% - - - -"
  expect report.contains("2027-01-16  2027-W02  A    7 mm to 9 mm")
}

test "a small boat brings feed early, and what it can't bring shows as a risk" with scenarios {
  report = report_for(small_farm(), "{three_weeks} --boat 650")
  expect line_of(report, "2027-01-04") == "2027-01-04 2027-W01 new, full 622 - 28 - 650 -"
  expect line_of(report, "2027-01-11") == "2027-01-11 2027-W02 new, full - - 650 100.0% 650 -"
  expect line_of(report, "9 mm") == "9 mm 793 100.0% 96 - -"
}

test "a call that carries just what the boat can is full, though nothing is short" with scenarios {
  report = report_for(one_pen(), "farm --start 2027-01-04 --boat 7800 --weeks 3")
  expect line_of(report, "2027-01-04") == "2027-01-04 2027-W01 new 4,152 - 4,152 -"
  expect line_of(report, "2027-01-11") == "2027-01-11 2027-W02 new, full 7,800 - 7,800 -"
  expect line_of(report, "2027-01-18") == "2027-01-18 2027-W03 new, full 7,800 - 7,800 -"
  expect report.contains(no_risk)
}

test "two sizes share a full boat in proportion, or as whole bags allow" with scenarios {
  (options, row) = each(
    ("--boat 5534", "722 100.0% 4,812 100.0% 5,534 -"),
    ("--boat 9500 --bag 1000", "1,000 100.0% 8,000 - 9,000 -"),
  )
  report = report_for(two_sizes(), "farm --start 2027-01-04 --weeks 1 {options}")
  expect line_of(report, "2027-01-04") == "2027-01-04 2027-W01 new, full {row}"
}

test "loads are rounded up to whole bags, and the surplus counts against the next" with scenarios {
  expected = """
    Feed forecast from 2027-01-04 to 2027-01-31, over 2,000 possible years
    1 pen, 0 handlings, a boat of 100,000 kg, bags of 15,000 kg, and sea readings up to 2027-01-01
    Warning: only 2 years of sea readings, so the real risks may be several times higher.

    PELLET CHANGES
    None.

    DELIVERIES in kg, and each silo's risk of running empty before the next call
    Date        Week      Boat          7 mm  empty   Total  No room
    2027-01-04  2027-W01  new         15,000      -  15,000        -
    2027-01-11  2027-W02  not needed       -      -       -        -
    2027-01-18  2027-W03  new         15,000      -  15,000        -
    2027-01-25  2027-W04  not needed       -      -       -        -

    SILOS over the whole forecast, in kg for the average year
    Silo  Shipped  Ever empty  Short  Sent back  Left over
    7 mm   30,000           -      -          -      1,353
    No silo runs empty in any of the years.

    HARVEST WEEKS
    Pen  Early (10%)  Likely  Late (90%)
    A    later        later   later

    FISH at the end of each pen's likely year
    Pen  Stocked    Alive  Lost  Harvested  Weight g
    A    100,050  100,050     0          0     1,321

    """
  expect report_for(one_pen(), "{large_boat} --weeks 4 --bag 15000") == expected
}

test "an amount is rounded once, and whole bags and orders stay as they are" with scenarios {
  (stock, order, options, loads, totals) = each(
    (3500, "", "--weeks 3 --bag 500", "4000 7500 8500", "20,000 - - - 248"),
    (3218, "", "--weeks 2 --bag 1000", "4000 8000", "12,000 - - - 262"),
    (3500, "2027-01-04,7,4321", "--weeks 3 --bag 1000", "4321 8000 8000", "20,321 - - - 569"),
    (4000, "2027-01-11,7,0", "--weeks 3 --bag 1000", "11000 0 9000", "20,000 - - - 748"),
  )
  files = Files { ..one_pen(stock: stock), ordered: orders_header + order }
  report = report_for(files, "{large_boat} {options}")
  expect loads_in(report).map(load => "{load[0]}").join(" ") == loads
  expect line_of(report, "7 mm") == "7 mm {totals}"
}

test "each pellet size is rounded by itself" with scenarios {
  files = farm_of(
    ["A,100170,1400,7,5000,7,0", "B,50020,300,4.5,5000,7,0"],
    ["4.5,150,20000,500", "7,500,60000,3500", "9,1500,60000,0"],
  )
  report = report_for(files, "{large_boat} --weeks 3 --bag 750")
  expect loads_in(report) == [[750, 6750, 0], [1500, 0, 11_250], [750, 0, 11_250]]
  expect ["4.5 mm", "7 mm", "9 mm"].map(silo => line_of(report, silo))
    == ["4.5 mm 3,000 - - - 11", "7 mm 6,750 - - - 133", "9 mm 22,500 - - - 25"]
}

test "feed comes early for the room that rounding two sizes takes" with scenarios {
  files = two_sizes(stock_of_small: 1100, stock_of_large: 7300)
  report = report_for(files, "farm --start 2027-01-04 --boat 9000 --weeks 2 --bag 1000")
  expect loads_in(report) == [[1000, 1000], [1000, 7000]]
  expect report.contains(no_risk) and not report.contains("full")
}

test "the part of a bag that doesn't fit in the silo goes back" with scenarios {
  report = report_for(one_pen(capacity: 8100), "{large_boat} --weeks 2 --bag 2000")
  expect line_of(report, "2027-01-11") == "2027-01-11 2027-W02 new 8,000 - 8,000 100.0%"
  expect line_of(report, "7 mm") == "7 mm 12,000 - - 182 362"
}

test "bags of 1 kg change only the heading" with scenarios {
  expect report_for(one_pen(), "{large_boat} --weeks 3 --bag 1")
    == report_for(one_pen(), "{large_boat} --weeks 3").replace(" and sea", " bags of 1 kg, and sea")
}

test "a boat that can carry just one bag brings it" with scenarios {
  (options, kg) = each(("--boat 1", 1), ("--boat 1000 --bag 1000", 1000))
  expect loads_in(report_for(one_pen(), "farm --start 2027-01-04 --weeks 1 {options}")) == [[kg]]
}

test "a call that has to leave a bag ashore is full, and shows its risk" with scenarios {
  (options, row) = each(
    ("--boat 4000 --bag 1000", "new, full 4,000 - 4,000 -"),
    ("--boat 4001 --bag 1000", "new 4,000 - 4,000 -"),
    ("--boat 3999 --bag 1000", "new, full 3,000 100.0% 3,000 -"),
  )
  report = report_for(one_pen(), "farm --start 2027-01-04 --weeks 1 {options}")
  expect line_of(report, "2027-01-04") == "2027-01-04 2027-W01 {row}"
}
