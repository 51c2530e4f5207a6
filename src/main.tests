// These tests run the real main on a simulated machine.
import server/scenarios { CommandResult, run_command, write_file }
import ./end_to_end/printed {
  calls_in, changes_in, delivery_rows, line_of, loads_in, no_risk, without_boat_column,
}
import ./samples {
  arrivals_header, booked_header, handling_header, monthly_readings, orders_header, pens_header,
  silos_header, temperatures_header,
}

// A farm that can be worked out by hand: the sea is always 8 °C, and the fish eat 1% of their
// weight a day and gain all of it.
fn with_farm(scene: fn()) {
  pens = "{pens_header}A,10000,1000,7,1150,3,0\n"
  silos = "{silos_header}7,500,2000,100\n9,1050,2000,0\n"
  scenarios.run(
    main,
    autostart: false,
    files: [
      ("farm/pens.csv", pens),
      ("farm/silos.csv", silos),
      ("farm/appetite.csv", "weight_g,fcr,8\n1000,1,1\n"),
      ("farm/temperatures.csv", monthly_readings([2025, 2026], _ => 8)),
    ],
    scene,
  )
}

const three_weeks = "farm --start 2027-01-04 --weeks 3 --years 3"

// The first week's feed is 10 t × (1.01^7 - 1), or 722 kg, and the second's is 774 kg. The fish
// pass 1,150 g on the 15th day, when they eat 115 kg, and are harvested after three days of
// fasting.
test "a forecast that's worked out by hand" with scenarios {
  expected = """
    Feed forecast from 2027-01-04 to 2027-01-24, over 3 possible years
    1 pen, 0 handlings, a boat of 1,000 kg, and sea readings up to 2027-01-01
    Warning: only 2 years of sea readings, so the real risks may be several times higher.
    Warning: only 3 possible years, so the real risks may be several times higher.

    PELLET CHANGES
    Date        Week      Pen  Change        Lightest g
    2027-01-11  2027-W02  A    7 mm to 9 mm       1,072

    DELIVERIES in kg, and each silo's risk of running empty before the next call
    Date        Week      Boat  7 mm  empty  9 mm  empty  Total  No room
    2027-01-04  2027-W01  new    622      -     -      -    622        -
    2027-01-11  2027-W02  new      -      -   774      -    774        -
    2027-01-18  2027-W03  new      -      -   115      -    115        -

    SILOS over the whole forecast, in kg for the average year
    Silo  Shipped  Ever empty  Short  Sent back  Left over
    7 mm      622           -      -          -          -
    9 mm      889           -      -          -          -
    No silo runs empty in any of the years.

    HARVEST WEEKS
    Pen  Early (10%)  Likely    Late (90%)
    A    2027-W03     2027-W03  2027-W03

    FISH at the end of each pen's likely year
    Pen  Stocked  Alive  Lost  Harvested  Weight g
    A     10,000      0     0     10,000     1,160

    """
  with_farm(() => {
    expect run_command("{three_weeks} --boat 1000") == CommandResult { stdout: expected }
  })
}

test "a small boat brings feed early, and what it can't bring shows as a risk" with scenarios {
  with_farm(() => {
    report = run_command("{three_weeks} --boat 650").stdout
    expect line_of(report, "2027-01-04") == "2027-01-04 2027-W01 new, full 622 - 28 - 650 -"
    expect line_of(report, "2027-01-11") == "2027-01-11 2027-W02 new, full - - 650 100.0% 650 -"
    expect line_of(report, "9 mm") == "9 mm 793 100.0% 96 - -"
  })
}

test "a silo can run empty before the boat's first call" with scenarios {
  with_farm(() => {
    report = run_command("{three_weeks} --boat 1000 --first-call 2027-01-06 --every 10").stdout
    expect line_of(report, "2027-01-04") == "2027-01-04 2027-W01 no call - 100.0% - - - -"
    expect report.contains("2027-01-16  2027-W02  A    7 mm to 9 mm")
  })
}

test "mistakes print one line and no report" with scenarios {
  (arguments, exit_code, message) = each(
    ("--start 2027-01-04 --boat 9 x", 2, `"x/pens.csv": no such file or folder`),
    ("--start 9999-12-01 --boat 9 farm", 1, "--start is too late"),
    ("{three_weeks} --boat 9 --first-call 2027-01-03", 1, "--first-call is before --start"),
    (
      "{three_weeks} --boat 9 --first-call 2027-01-26",
      1,
      "--first-call is more than a day after the last of the --weeks",
    ),
    ("--start 9999-12-20 --weeks 1 --every 13 --boat 9 farm", 1, "--start is too late"),
  )
  with_farm(() => {
    expect run_command(arguments)
      == CommandResult { exit_code: u8(exit_code), stderr: "feedcast: {message}\n" }
  })
}

// Returns a forecast from 4 January for one pen that has three days' feed in stock.
fn run_one_pen(options: Str) -> CommandResult {
  write_file("farm/pens.csv", "{pens_header}A,100050,1000,7,5000,7,0\n")
  write_file("farm/silos.csv", "{silos_header}7,500,60000,3500\n")
  run_command("farm --start 2027-01-04 --boat 100000 {options}")
}

test "loads are rounded up to whole bags, and the surplus counts against the next" with scenarios {
  expected = """
    Feed forecast from 2027-01-04 to 2027-01-31, over 2,000 possible years
    1 pen, 0 handlings, a boat of 100,000 kg, bags of 15,000 kg, and sea readings up to 2027-01-01
    Warning: only 2 years of sea readings, so the real risks may be several times higher.

    PELLET CHANGES
    None.

    DELIVERIES in kg, and each silo's risk of running empty before the next call
    Date        Week      Boat          7 mm  empty   Total  No room
    2027-01-04  2027-W01  new         15,000      -  15,000        -
    2027-01-11  2027-W02  not needed       -      -       -        -
    2027-01-18  2027-W03  new         15,000      -  15,000        -
    2027-01-25  2027-W04  not needed       -      -       -        -

    SILOS over the whole forecast, in kg for the average year
    Silo  Shipped  Ever empty  Short  Sent back  Left over
    7 mm   30,000           -      -          -      1,353
    No silo runs empty in any of the years.

    HARVEST WEEKS
    Pen  Early (10%)  Likely  Late (90%)
    A    later        later   later

    FISH at the end of each pen's likely year
    Pen  Stocked    Alive  Lost  Harvested  Weight g
    A    100,050  100,050     0          0     1,321

    """
  with_farm(() => {
    expect run_one_pen("--weeks 4 --bag 15000") == CommandResult { stdout: expected }
  })
}

// Returns a forecast from 4 January for a pen that eats 7,218 kg, then 7,738 kg and then 8,296 kg.
fn one_pen_report(capacity: Int, stock: Int, options: Str) -> Text {
  write_file("farm/pens.csv", "{pens_header}A,100050,1000,7,5000,7,0\n")
  write_file("farm/silos.csv", "{silos_header}7,500,{capacity},{stock}\n")
  run_command("farm --start 2027-01-04 {options}").stdout
}

test "an amount is rounded once, and whole bags and orders stay as they are" with scenarios {
  (stock, order, options, loads, totals) = each(
    (3500, "", "--weeks 3 --bag 500", "4000 7500 8500", "20,000 - - - 248"),
    (3218, "", "--weeks 2 --bag 1000", "4000 8000", "12,000 - - - 262"),
    (3500, "2027-01-04,7,4321", "--weeks 3 --bag 1000", "4321 8000 8000", "20,321 - - - 569"),
    (4000, "2027-01-11,7,0", "--weeks 3 --bag 1000", "11000 0 9000", "20,000 - - - 748"),
  )
  with_farm(() => {
    write_file("farm/ordered.csv", orders_header + order)
    report = one_pen_report(60_000, stock, "--boat 100000 {options}")
    expect loads_in(report).map(load => "{load[0]}").join(" ") == loads
    expect line_of(report, "7 mm") == "7 mm {totals}"
  })
}

test "each pellet size is rounded by itself" with scenarios {
  with_farm(() => {
    write_file("farm/pens.csv", "{pens_header}A,100170,1400,7,5000,7,0\nB,50020,300,4.5,5000,7,0")
    write_file(
      "farm/silos.csv",
      "{silos_header}4.5,150,20000,500\n7,500,60000,3500\n9,1500,60000,0",
    )
    report = run_command("farm --start 2027-01-04 --boat 100000 --weeks 3 --bag 750").stdout
    expect loads_in(report) == [[750, 6750, 0], [1500, 0, 11_250], [750, 0, 11_250]]
    expect ["4.5 mm", "7 mm", "9 mm"].map(silo => line_of(report, silo))
      == ["4.5 mm 3,000 - - - 11", "7 mm 6,750 - - - 133", "9 mm 22,500 - - - 25"]
  })
}

test "feed comes early for the room that rounding two sizes takes" with scenarios {
  with_farm(() => {
    write_file("farm/pens.csv", "{pens_header}A,100050,1000,7,5000,7,0\nB,50020,300,4.5,5000,7,0")
    write_file("farm/silos.csv", "{silos_header}4.5,150,20000,1100\n7,500,60000,7300")
    report = run_command("farm --start 2027-01-04 --boat 9000 --weeks 2 --bag 1000").stdout
    expect loads_in(report) == [[1000, 1000], [1000, 7000]]
    expect report.contains(no_risk) and not report.contains("full")
  })
}

test "the part of a bag that doesn't fit in the silo goes back" with scenarios {
  with_farm(() => {
    report = one_pen_report(8100, 3500, "--boat 100000 --weeks 2 --bag 2000")
    expect line_of(report, "2027-01-11") == "2027-01-11 2027-W02 new 8,000 - 8,000 100.0%"
    expect line_of(report, "7 mm") == "7 mm 12,000 - - 182 362"
  })
}

test "bags of 1 kg change only the heading" with scenarios {
  with_farm(() => {
    expect run_one_pen("--weeks 3 --bag 1").stdout
      == run_one_pen("--weeks 3").stdout.replace(" and sea", " bags of 1 kg, and sea")
  })
}

test "a bag is a whole number of kg from 1 to 100,000" with scenarios {
  value = each("0", "-1", "100001", "2.5", "x")
  with_farm(() => {
    expect loads_in(run_one_pen("--weeks 1 --bag 100000").stdout) == [[100_000]]
    refused = run_one_pen("--weeks 1 --bag {value}")
    expect refused.exit_code == 2 and refused.stdout == "" and refused.stderr.contains("--bag")
  })
}

test "a boat that can carry nothing is refused" with scenarios {
  (options, name) = each(
    ("--boat 0", "--boat"),
    ("--boat 0 --bag 1000", "--boat"),
    ("--boat 999 --bag 1000", "--bag"),
    ("--boat 3999 --bag 4000", "--bag"),
  )
  with_farm(() => {
    refused = run_command("{three_weeks} {options}")
    expect refused.exit_code == 2 and refused.stdout == ""
    expect refused.stderr.lines()[0].contains(name)
  })
}

test "a boat that can carry just one bag brings it" with scenarios {
  (options, kg) = each(("--boat 1", 1), ("--boat 1000 --bag 1000", 1000))
  with_farm(() => {
    expect loads_in(one_pen_report(60_000, 3500, "--weeks 1 {options}")) == [[kg]]
  })
}

test "a call that has to leave a bag ashore is full, and shows its risk" with scenarios {
  (options, row) = each(
    ("--boat 4000 --bag 1000", "new, full 4,000 - 4,000 -"),
    ("--boat 4001 --bag 1000", "new 4,000 - 4,000 -"),
    ("--boat 3999 --bag 1000", "new, full 3,000 100.0% 3,000 -"),
  )
  with_farm(() => {
    report = one_pen_report(60_000, 3500, "--weeks 1 {options}")
    expect line_of(report, "2027-01-04") == "2027-01-04 2027-W01 {row}"
  })
}
