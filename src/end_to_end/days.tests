// Which days a forecast covers: its weeks, and then the days until the boat's next call.
import sim
import server/scenarios
import ../input { Files }
import ../samples { handling_header, orders_header }
import ./farms { any_farm, example, large_boat, one_pen, report_for, small_farm }
import ./printed { delivery_rows, line_of, loads_in }

test "the forecast ends the day before a call, and is lengthened only to get there" with scenarios {
  (options, last, last_row) = each(
    ("--weeks 1", "2027-01-10", "2027-01-04"),
    ("--weeks 1 --first-call 2027-01-07", "2027-01-13", "2027-01-07"),
    ("--weeks 1 --first-call 2027-01-10", "2027-01-16", "2027-01-10"),
    ("--weeks 1 --first-call 2027-01-11", "2027-01-10", "2027-01-04"),
    ("--weeks 2 --first-call 2027-01-08 --every 5", "2027-01-17", "2027-01-13"),
    ("--weeks 156 --first-call 2029-12-30 --every 365", "2030-12-29", "2029-12-30"),
  )
  report = report_for(one_pen(), "{large_boat} --years 3 {options}")
  expect report.starts_with("Feed forecast from 2027-01-04 to {last},")
  expect delivery_rows(report).last() is some(row) and row[0] == last_row
}

test "the example's last load lasts until the next call" with scenarios {
  command = "farm --start 2027-01-08 --first-call 2027-01-14 --boat 150000 --weeks 3"
  report = report_for(Files { ..example(), ordered: none }, command)
  expect loads_in(report)[2].sum() == 52_303
  expect report.starts_with("Feed forecast from 2027-01-08 to 2027-02-03,")
}

test "the added days count for the load, the totals and the fish" with scenarios {
  report = report_for(one_pen(), "{large_boat} --weeks 1 --first-call 2027-01-07")
  expect line_of(report, "2027-01-07") == "2027-01-07 2027-W01 new 6,968 - 6,968 -"
  expect line_of(report, "7 mm") == "7 mm 6,968 - - - -"
  expect line_of(report, "A 100,050") == "A 100,050 100,050 0 0 1,104"
}

test "a handling in the added days counts, and an order for the next call doesn't" with scenarios {
  files = Files {
    ..one_pen(),
    handling: "{handling_header}A,2027-01-20,2,0",
    ordered: "{orders_header}2027-01-25,7,9000",
  }

  report = report_for(files, "{large_boat} --weeks 2 --first-call 2027-01-05 --every 10")
  expect report.contains("to 2027-01-24, over 2,000 possible years\n1 pen, 1 handling,")
  expect loads_in(report) == [[8074], [8052]]
  expect line_of(report, "A 100,050") == "A 100,050 100,050 0 0 1,196"
}

test "a harvest in the added days has its week" with scenarios {
  report = report_for(small_farm(), "farm --start 2027-01-04 --weeks 2 --every 10 --boat 2000")
  expect line_of(report, "A 2027") == "A 2027-W03 2027-W03 2027-W03"
  expect line_of(report, "A 10,000") == "A 10,000 0 0 10,000 1,160"
}

// The boat is so large that no feed comes early, which would depend on how far the forecast goes.
test "no load or risk changes when the forecast looks past the next call" (seed: u8)
    with scenarios {
  (weeks, every_days) = (1 + Sim.below(3), 1 + Sim.below(14))
  command =
    "farm --start 2027-01-01 --first-call 2027-01-{(1 + Sim.below(weeks * 7 + 1)).zero_pad(2)} "
      + "--every {every_days} --boat 10000000 --years 10 --risk 10 --seed {seed}"
  files = any_farm()
  rows = delivery_rows(report_for(files, "{command} --weeks {weeks}"))
  further = delivery_rows(report_for(files, "{command} --weeks {weeks + 4}"))
  expect rows == further[..rows.size]
}
