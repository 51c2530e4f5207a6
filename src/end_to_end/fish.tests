// What handlings, arrivals and bookings do to a pen's fish and its feed.
import server/scenarios
import ../input { Files }
import ../samples { arrivals_header, booked_header, handling_header, orders_header }
import ./farms {
  example, example_run, farm_of, large_boat, refusal, report_for, run, small_farm, three_weeks,
}
import ./printed { line_of, loads_in, without_heading }

const silo_of_7 = "7,500,60000,3500"
const silo_of_smolt = "4.5,100,60000,0"

fn grower_and_smolt() -> Files {
  pens = ["A,100050,1000,7,1020,5,0,", "B,150000,120,4.5,5000,7,0,2027-01-09"]
  farm_of(pens, [silo_of_smolt, silo_of_7], header: arrivals_header)
}

test "a handling's fast puts off the harvest, and its loss is counted" with scenarios {
  files = Files { ..small_farm(), handling: "{handling_header}A,2027-01-10,6,2.5" }
  report = report_for(files, "{three_weeks} --boat 1000")
  expect line_of(report, "2027-01-04") == "2027-01-04 2027-W01 not needed - - - - - -"
  expect line_of(report, "A later") == "A later later later"
  expect line_of(report, "A 10,000") == "A 10,000 9,750 250 0 1,149"
}

test "a pen that loses all its fish has no harvest and no new pellets" with scenarios {
  files = Files { ..small_farm(), handling: "{handling_header}A,2027-01-10,0,100" }
  report = report_for(files, "{three_weeks} --boat 1000")
  expect report.contains("PELLET CHANGES\nNone.\n")
  expect line_of(report, "A all") == "A all lost all lost all lost"
}

test "pens are fed from the morning that they arrive" with scenarios {
  pens = """
    A,100050,1000,7,5000,7,0,
    B,20000,800,7,5000,7,0,2026-09-01
    C,150000,120,4.5,5000,7,3,2027-01-14
    D,10000,600,4.5,5000,7,0,2027-01-13
    E,90000,110,4.5,5000,7,3,2027-01-25
    """
  expected = """
    PELLET CHANGES
    Date        Week      Pen  Change          Lightest g
    2027-01-18  2027-W03  D    4.5 mm to 7 mm         630

    DELIVERIES in kg, and each silo's risk of running empty before the next call
    Date        Week      Boat  4.5 mm  empty    7 mm  empty   Total  No room
    2027-01-04  2027-W01  new        -      -   4,872      -   4,872        -
    2027-01-11  2027-W02  new    1,036      -   8,976      -  10,012        -
    2027-01-18  2027-W03  new    1,342      -  10,078      -  11,420        -

    SILOS over the whole forecast, in kg for the average year
    Silo    Shipped  Ever empty  Short  Sent back  Left over
    4.5 mm    2,378           -      -          -          -
    7 mm     23,926           -      -          -          -
    No silo runs empty in any of the years.

    HARVEST WEEKS
    Pen  Early (10%)  Likely  Late (90%)
    A    later        later   later
    B    later        later   later
    C    later        later   later
    D    later        later   later
    E    later        later   later

    FISH at the end of each pen's likely year
    Pen  Stocked    Alive   Lost  Harvested  Weight g
    A    100,050  100,050      0          0     1,232
    B     20,000   20,000      0          0       985
    C    150,000  148,334  1,666          0       133
    D     10,000   10,000      0          0       676
    E          0        0      0          0       110

    """
  files = farm_of([pens], [silo_of_smolt, silo_of_7], header: arrivals_header)
  expect without_heading(report_for(files, "{large_boat} --weeks 3")) == expected
}

test "a booking after the end has its fast, and defers the harvest weight" with scenarios {
  expected = """
    PELLET CHANGES
    None.

    DELIVERIES in kg, and each silo's risk of running empty before the next call
    Date        Week      Boat      4.5 mm   empty   7 mm  empty  Total  No room
    2027-01-04  2027-W01  on order       -  100.0%  5,000      -  5,000        -
    2027-01-11  2027-W02  new        1,325       -  3,074      -  4,399        -

    SILOS over the whole forecast, in kg for the average year
    Silo    Shipped  Ever empty  Short  Sent back  Left over
    4.5 mm    1,325      100.0%    362          -          -
    7 mm      8,074           -      -          -          -
    If no order is ever revised, some silo runs empty in 100.0% of the years.

    HARVEST WEEKS
    Pen  Early (10%)  Likely  Late (90%)
    A    later        later   later
    B    later        later   later

    FISH at the end of each pen's likely year
    Pen  Stocked    Alive  Lost  Harvested  Weight g
    A    100,050  100,050     0          0     1,115
    B    150,000  150,000     0          0       131

    """
  files = Files {
    ..grower_and_smolt(),
    booked: "{booked_header}A,2027-01-20,all",
    ordered: "{orders_header}2027-01-04,7,5000",
  }

  expect without_heading(report_for(files, "{large_boat} --weeks 2")) == expected
}

test "bookings and handlings that don't fit together are refused" with scenarios {
  (file, text, problem) = each(
    (
      "booked.csv",
      "{booked_header}A,2027-01-12,20000\nB,2027-01-12,20000\nA,2027-01-12,30000",
      "line 4: pen A is booked on that date already, on line 2",
    ),
    (
      "booked.csv",
      "{booked_header}A,2027-06-01,20000\nA,2027-01-12,all",
      "line 2: all of pen A is booked earlier, on line 3",
    ),
    (
      "handling.csv",
      "{handling_header}B,2026-12-01,2,1\nB,2027-01-08,2,1",
      "line 3: pen B hasn't arrived by that date",
    ),
  )
  var files = grower_and_smolt()
  if file == "booked.csv" { files.booked = text } else { files.handling = text }
  expect run(files, "{three_weeks} --boat 100000") == refusal("{file}: {problem}")
}

test "a booked pen eats on past its harvest weight, and keeps its pellet once it fasts"
    with scenarios {
  expected = """
    PELLET CHANGES
    Date        Week      Pen  Change        Lightest g
    2027-01-11  2027-W02  A    7 mm to 9 mm       1,500

    DELIVERIES in kg, and each silo's risk of running empty before the next call
    Date        Week      Boat    7 mm  empty    9 mm  empty   Total  No room
    2027-01-04  2027-W01  new   11,034      -       -      -  11,034        -
    2027-01-11  2027-W02  new        -      -  10,833      -  10,833        -
    2027-01-18  2027-W03  new        -      -   3,237      -   3,237        -

    SILOS over the whole forecast, in kg for the average year
    Silo  Shipped  Ever empty  Short  Sent back  Left over
    7 mm   11,034           -      -          -          -
    9 mm   14,070           -      -          -          -
    No silo runs empty in any of the years.

    HARVEST WEEKS
    Pen  Early (10%)  Likely    Late (90%)
    A    2027-W03     2027-W03  2027-W03
    B    2027-W02     2027-W02  2027-W02

    BOOKED HARVESTS
    Date        Week      Pen  Booked  Harvested  Light g  Likely g  Heavy g
    2027-01-13  2027-W02  B       all     50,000    1,528     1,528    1,528
    2027-01-23  2027-W03  A       all    100,050    1,641     1,641    1,641

    FISH at the end of each pen's likely year
    Pen  Stocked  Alive  Lost  Harvested  Weight g
    A    100,050      0     0    100,050     1,641
    B     50,000      0     0     50,000     1,528

    """
  pens = ["A,100050,1400,7,1450,3,0", "B,50000,1440,7,5000,3,0"]
  files = Files {
    ..farm_of(pens, [silo_of_7, "9,1500,60000,0"]),
    booked: "{booked_header}A,2027-01-23,all\nB,2027-01-13,all",
  }

  expect without_heading(report_for(files, "{large_boat} --weeks 3")) == expected
}

test "fish that remain after the last booking go by their harvest weight" with scenarios {
  expected = """
    PELLET CHANGES
    None.

    DELIVERIES in kg, and each silo's risk of running empty before the next call
    Date        Week      Boat         7 mm  empty  Total  No room
    2027-01-04  2027-W01  new         5,518      -  5,518        -
    2027-01-11  2027-W02  new         5,609      -  5,609        -
    2027-01-18  2027-W03  new         4,065      -  4,065        -
    2027-01-25  2027-W04  not needed      -      -      -        -

    SILOS over the whole forecast, in kg for the average year
    Silo  Shipped  Ever empty  Short  Sent back  Left over
    7 mm   15,192           -      -          -          -
    No silo runs empty in any of the years.

    HARVEST WEEKS
    Pen  Early (10%)  Likely    Late (90%)
    A    2027-W03     2027-W03  2027-W03
    B    2027-W04     2027-W04  2027-W04

    BOOKED HARVESTS
    Date        Week      Pen  Booked  Harvested  Light g  Likely g  Heavy g
    2027-01-09  2027-W01  A    20,000     20,000    1,030     1,030    1,030
    2027-01-16  2027-W02  A    30,000     30,000    1,082     1,082    1,082
    2027-01-16  2027-W02  B    10,000     10,000    1,104     1,104    1,104

    FISH at the end of each pen's likely year
    Pen  Stocked  Alive  Lost  Harvested  Weight g
    A    100,050      0     0    100,050     1,082
    B     60,000      0     0     60,000     1,208

    """
  files = Files {
    ..farm_of(["A,100050,1000,7,1030,2,0", "B,60000,1000,7,1200,2,0"], [silo_of_7]),
    booked: "{booked_header}B,2027-01-16,10000\nA,2027-01-16,30000\nA,2027-01-09,20000",
  }

  expect without_heading(report_for(files, "{large_boat} --weeks 4")) == expected
}

test "a booking takes all that are left if they're fewer, and the next finds none" with scenarios {
  expected = """
    PELLET CHANGES
    None.

    DELIVERIES in kg, and each silo's risk of running empty before the next call
    Date        Week      Boat         7 mm  empty  Total  No room
    2027-01-04  2027-W01  new         2,238      -  2,238        -
    2027-01-11  2027-W02  new         1,921      -  1,921        -
    2027-01-18  2027-W03  not needed      -      -      -        -

    SILOS over the whole forecast, in kg for the average year
    Silo  Shipped  Ever empty  Short  Sent back  Left over
    7 mm    4,159           -      -          -          -
    No silo runs empty in any of the years.

    HARVEST WEEKS
    Pen  Early (10%)  Likely    Late (90%)
    A    2027-W02     2027-W02  2027-W02

    BOOKED HARVESTS
    Date        Week      Pen  Booked  Harvested  Light g  Likely g  Heavy g
    2027-01-04  2027-W01  A        50         50    1,000     1,000    1,000
    2027-01-14  2027-W02  A    95,000     90,000    1,082     1,082    1,082
    2027-01-20  2027-W03  A     1,000          0        -         -        -

    FISH at the end of each pen's likely year
    Pen  Stocked  Alive    Lost  Harvested  Weight g
    A    100,050      0  10,000     90,050     1,082

    """
  bookings = "A,2026-12-20,all\nA,2027-01-04,50\nA,2027-01-14,95000\nA,2027-01-20,1000"
  files = Files {
    ..farm_of(["A,100050,1000,7,5000,1,0"], [silo_of_7]),
    handling: "{handling_header}A,2027-01-06,0,10",
    booked: booked_header + bookings,
  }

  expect without_heading(report_for(files, "{large_boat} --weeks 3")) == expected
}

test "the example's M1 booked for 12 July has a light, a likely and a heavy weight" with scenarios {
  files = Files { ..example(), booked: "{booked_header}M1,2027-07-12,all" }
  report = report_for(files, example_run)
  expect line_of(report, "2027-07-12") == "2027-07-12 2027-W28 M1 all 139,603 5,631 5,847 6,064"
}

test "a pen that loses what a booking left shows as lost, and its harvest still counts"
    with scenarios {
  files = Files {
    ..small_farm(),
    booked: "{booked_header}A,2027-01-04,4000",
    handling: "{handling_header}A,2027-01-04,0,100",
  }

  report = report_for(files, "{large_boat} --weeks 1")
  expect line_of(report, "A all") == "A all lost all lost all lost"
  expect line_of(report, "A 10,000") == "A 10,000 0 6,000 4,000 1,000"
}

test "what a booking left is fed until it's lost on a later day" with scenarios {
  files = Files {
    ..farm_of(["A,100050,1000,7,5000,1,0"], [silo_of_7]),
    booked: "{booked_header}A,2027-01-07,40000",
    handling: "{handling_header}A,2027-01-13,0,100",
  }

  report = report_for(files, "{large_boat} --weeks 2")
  expect loads_in(report) == [[999], [1282]]
  expect line_of(report, "A all") == "A all lost all lost all lost"
  expect line_of(report, "2027-01-07") == "2027-01-07 2027-W01 A 40,000 40,000 1,020 1,020 1,020"
  expect line_of(report, "A 100,050") == "A 100,050 0 60,050 40,000 1,082"
}
