// These tests run the real main on a simulated machine.
import server/scenarios { CommandResult, run_command, write_file }

// A farm that can be worked out by hand: the sea is always 8 °C, and the fish eat 1% of their
// weight a day and gain all of it.
fn with_farm(scene: fn()) {
  var temperatures = "date,celsius\n"
  for month in 0..=24 {
    temperatures.add("{2025 + month / 12}-{(month % 12 + 1).zero_pad(2)}-01,8\n")
  }

  pens = "pen,fish,weight_g,pellet_mm,harvest_g,harvest_fast_days,monthly_loss_pct\n"
    + "A,10000,1000,7,1150,3,0\n"
  silos = "pellet_mm,smallest_fish_g,capacity_kg,stock_kg\n7,500,2000,100\n9,1050,2000,0\n"
  scenarios.run(
    main,
    autostart: false,
    files: [
      ("farm/pens.csv", pens),
      ("farm/silos.csv", silos),
      ("farm/appetite.csv", "weight_g,fcr,8\n1000,1,1\n"),
      ("farm/temperatures.csv", temperatures),
    ],
    scene,
  )
}

const three_weeks = "farm --start 2027-01-04 --weeks 3 --years 3"

// Returns the report's line that starts with `start`, with single spaces.
fn line_of(report: Str, start: Str) -> Text {
  report.lines()
      .map(line => line.words().list().join(" "))
      .last_where(line => line.starts_with(start))
    else "no such line"
}

// The first week's feed is 10 t × (1.01^7 - 1), or 722 kg, and the second's is 774 kg. The fish
// pass 1,150 g on the 15th day, when they eat 115 kg, and are harvested after three days of
// fasting.
test "a forecast that's worked out by hand" with scenarios {
  expected = """
    Feed forecast from 2027-01-04 to 2027-01-24, over 3 possible years
    1 pen, 0 handlings, a boat of 1,000 kg, and sea readings up to 2027-01-01

    PELLET CHANGES
    Date        Week      Pen  Change        Lightest g
    2027-01-11  2027-W02  A    7 mm to 9 mm       1,072

    DELIVERIES in kg, and each silo's risk of running empty before the next call
    Date        Week      Boat  7 mm  empty  9 mm  empty  Total  No room
    2027-01-04  2027-W01  new    622      -     -      -    622        -
    2027-01-11  2027-W02  new      -      -   774      -    774        -
    2027-01-18  2027-W03  new      -      -   115      -    115        -

    SILOS over the whole forecast, in kg for the average year
    Silo  Shipped  Ever empty  Short  Sent back  Left over
    7 mm      622           -      -          -          -
    9 mm      889           -      -          -          -
    No silo runs empty in any of the years.

    HARVEST WEEKS
    Pen  Early (10%)  Likely    Late (90%)
    A    2027-W03     2027-W03  2027-W03

    FISH at the end of each pen's likely year
    Pen  Stocked  Alive  Lost  Harvested  Weight g
    A     10,000      0     0     10,000     1,160

    """
  with_farm(() => {
    expect run_command("{three_weeks} --boat 1000") == CommandResult { stdout: expected }
  })
}

test "a small boat brings feed early, and what it can't bring shows as a risk" with scenarios {
  with_farm(() => {
    report = run_command("{three_weeks} --boat 650").stdout
    expect line_of(report, "2027-01-04") == "2027-01-04 2027-W01 new, full 622 - 28 - 650 -"
    expect line_of(report, "2027-01-11") == "2027-01-11 2027-W02 new, full - - 650 100.0% 650 -"
    expect line_of(report, "9 mm") == "9 mm 793 100.0% 96 - -"
  })
}

test "a silo can run empty before the boat's first call" with scenarios {
  with_farm(() => {
    report = run_command("{three_weeks} --boat 1000 --first-call 2027-01-06 --every 10").stdout
    expect line_of(report, "2027-01-04") == "2027-01-04 2027-W01 no call - 100.0% - - - -"
    expect report.contains("2027-01-16  2027-W02  A    7 mm to 9 mm")
  })
}

test "a load that's on order stays, and the pen waits for its new pellet" with scenarios {
  with_farm(() => {
    write_file("farm/ordered.csv", "date,pellet_mm,kg\n2027-01-11,7,700\n")
    report = run_command("{three_weeks} --boat 1000").stdout
    expect line_of(report, "2027-01-04") == "2027-01-04 2027-W01 new 696 - - - 696 -"
    expect line_of(report, "2027-01-11") == "2027-01-11 2027-W02 on order 700 - - - 700 -"
    expect report.contains("2027-01-18  2027-W03  A    7 mm to 9 mm")
  })
}

test "a handling's fast puts off the harvest, and its loss is counted" with scenarios {
  with_farm(() => {
    write_file("farm/handling.csv", "pen,date,fast_days,loss_pct\nA,2027-01-10,6,2.5\n")
    report = run_command("{three_weeks} --boat 1000").stdout
    expect line_of(report, "2027-01-04") == "2027-01-04 2027-W01 not needed - - - - - -"
    expect line_of(report, "A later") == "A later later later"
    expect line_of(report, "A 10,000") == "A 10,000 9,750 250 0 1,149"
  })
}

test "a pen that loses all its fish has no harvest and no new pellets" with scenarios {
  with_farm(() => {
    write_file("farm/handling.csv", "pen,date,fast_days,loss_pct\nA,2027-01-10,0,100\n")
    report = run_command("{three_weeks} --boat 1000").stdout
    expect report.contains("PELLET CHANGES\nNone.\n")
    expect line_of(report, "A all") == "A all lost all lost all lost"
  })
}

test "mistakes print one line and no report" with scenarios {
  (arguments, exit_code, message) = each(
    ("--start 2027-01-04 --boat 9 x", 2, `"x/pens.csv": no such file or folder`),
    ("--start 9999-12-01 --boat 9 farm", 1, "--start is too late"),
    ("{three_weeks} --boat 9 --first-call 2027-01-03", 1, "--first-call is before --start"),
  )
  with_farm(() => {
    expect run_command(arguments)
      == CommandResult { exit_code: u8(exit_code), stderr: "feedcast: {message}\n" }
  })
}
