// A whole report, and the options. end_to_end/ has the command's other tests, by subject.
import server/scenarios { CommandResult }
import ./end_to_end/farms { large_boat, one_pen, report_for, run, small_farm, three_weeks }
import ./end_to_end/printed { loads_in }

test "a forecast that's worked out by hand" with scenarios {
  expected = """
    Feed forecast from 2027-01-04 to 2027-01-24, over 3 possible years
    1 pen, 0 handlings, a boat of 1,000 kg, and sea readings up to 2027-01-01
    Warning: only 2 years of sea readings, so the real risks may be several times higher.
    Warning: only 3 possible years, so the real risks may be several times higher.

    PELLET CHANGES
    Date        Week      Pen  Change        Lightest g
    2027-01-11  2027-W02  A    7 mm to 9 mm       1,072

    DELIVERIES in kg, and each silo's risk of running empty before the next call
    Date        Week      Boat  7 mm  empty  9 mm  empty  Total  No room
    2027-01-04  2027-W01  new    622      -     -      -    622        -
    2027-01-11  2027-W02  new      -      -   774      -    774        -
    2027-01-18  2027-W03  new      -      -   115      -    115        -

    SILOS over the whole forecast, in kg for the average year
    Silo  Shipped  Ever empty  Short  Sent back  Left over
    7 mm      622           -      -          -          -
    9 mm      889           -      -          -          -
    No silo runs empty in any of the years.

    HARVEST WEEKS
    Pen  Early (10%)  Likely    Late (90%)
    A    2027-W03     2027-W03  2027-W03

    FISH at the end of each pen's likely year
    Pen  Stocked  Alive  Lost  Harvested  Weight g
    A     10,000      0     0     10,000     1,160

    """
  expect run(small_farm(), "{three_weeks} --boat 1000") == CommandResult { stdout: expected }
}

test spared_years {
  2000, 1.0 => 20
  1999, 1.0 => 19
  1000, 0.1 => 1
  33, 0.0   => 0
  33, 100.0 => 33
}

test "mistakes print one line and no report" with scenarios {
  (arguments, exit_code, message) = each(
    ("--start 2027-01-04 --boat 9 x", 2, `"x/pens.csv": no such file or folder`),
    ("--start 9999-12-01 --boat 9 farm", 1, "--start is too late"),
    ("{three_weeks} --boat 9 --first-call 2027-01-03", 1, "--first-call is before --start"),
    (
      "{three_weeks} --boat 9 --first-call 2027-01-26",
      1,
      "--first-call is more than a day after the last of the --weeks",
    ),
    ("--start 9999-12-20 --weeks 1 --every 13 --boat 9 farm", 1, "--start is too late"),
  )
  expect run(small_farm(), arguments)
    == CommandResult { exit_code: u8(exit_code), stderr: "feedcast: {message}\n" }
}

test "a bag is a whole number of kg from 1 to 100,000" with scenarios {
  value = each("0", "-1", "100001", "2.5", "x")
  expect loads_in(report_for(one_pen(), "{large_boat} --weeks 1 --bag 100000")) == [[100_000]]
  refused = run(one_pen(), "{large_boat} --weeks 1 --bag {value}")
  expect refused.exit_code == 2 and refused.stdout == "" and refused.stderr.contains("--bag")
}

test "a boat that can carry nothing is refused" with scenarios {
  (options, name) = each(
    ("--boat 0", "--boat"),
    ("--boat 0 --bag 1000", "--boat"),
    ("--boat 999 --bag 1000", "--bag"),
    ("--boat 3999 --bag 4000", "--bag"),
  )
  refused = run(small_farm(), "{three_weeks} {options}")
  expect refused.exit_code == 2 and refused.stdout == ""
  expect refused.stderr.lines()[0].contains(name)
}
