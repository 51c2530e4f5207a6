// The command: reads a farm's folder, and prints its forecast.
import cli
import io
import system
import time { Date }
import ./boat { Bag, Boat }
import ./demand { TooMuchFeed }
import ./farm { Kg }
import ./input { Files }
import ./planning
import ./report
import ./sea { Outlook }
import ./sheet { Invalid }

// Forecasts a salmon farm's feed over many possible sea temperature years, and plans the boat's
// loads.
data Options {
  folder: cli.File,     // has pens.csv, silos.csv, appetite.csv and temperatures.csv
  start: Date,          // the morning that the counts, weights and stocks are from
  capacity: Capacity,   // the most that the boat carries
  bag: Bag?,            // rounds new loads up to whole bags of this size
  first_call: Date?,    // the boat's first call, which is otherwise the start
  every: Interval = 7,  // days between calls
  weeks: Weeks = 52,    // how far to look ahead, and then on until the next call
  years: Years = 2000,  // how many possible years to try
  risk: Risk = 1,       // the accepted risk that a silo runs empty before the next call
  seed: Int = 1,        // picks the possible years
} where (bag else 1) <= capacity, "--bag is heavier than the boat can carry"

Options is cli.Cli {
  folder as "FOLDER",
  start as "--start DATE",
  capacity as "--boat KG",
  bag as "--bag KG",
  first_call as "--first-call DATE",
  every as "--every DAYS",
  risk as "--risk PERCENT"
}

type Capacity = Int where 1 <= it <= 1_000_000_000
type Interval = Int where 1 <= it <= 365

// Memory grows with both of these. Three years is longer than salmon stay at sea, and risks are
// printed to one part in a thousand.
type Weeks = Int where 1 <= it <= 156
type Years = Int where 1 <= it <= 100_000

type Percent = Decimal(1)
type Risk = Percent where 0 <= it <= 100

fn Options.first_call_day(self) -> Int { time.days_between(@start, @first_call else @start) }

fn Options.boat(self) -> Boat { Boat { capacity: @capacity, bag: @bag else 1 } }

fn read_files(folder: Path) -> Files {
  Files {
    pens: io.read_text("{folder}/pens.csv"),
    silos: io.read_text("{folder}/silos.csv"),
    appetite: io.read_text("{folder}/appetite.csv"),
    temperatures: io.read_text("{folder}/temperatures.csv"),
    handling: read_if_there("{folder}/handling.csv"),
    ordered: read_if_there("{folder}/ordered.csv"),
    booked: read_if_there("{folder}/booked.csv"),
  }
}

// A link is there even if its file is gone, so it fails and doesn't pass for no file.
fn read_if_there(path: Path) -> Text? {
  if io.exists(path) { io.read_text(path) } else { none }
}

fn forecast_text(options: Options, files: Files) -> Text {
  // No plan is made for a boat that can't bring any feed.
  claim before planning.run(_, _, _, _, planned_for, _) { planned_for.bag <= planned_for.capacity }

  // The loads that are printed are within the capacity that was given.
  claim before report.loads(_, periods, plan, _, _) {
    plan.fits(periods, options.boat())
      and every load in plan.loads { load.sum() <= options.capacity }
  }

  // Those that aren't on order are whole bags of the size that was given.
  claim before report.loads(_, periods, plan, _, _) {
    every at, load in plan.loads {
      if options.bag is some(bag) and at < periods.size and periods[at].call is :open {
        every kg in load { kg % bag == 0 }
      }
    }
  }

  // Every load and risk that's printed is for all the days until the boat's next call.
  claim before report.loads(_, periods, _, _, _) {
    farm.last_until_calls(periods, options.first_call_day(), options.every)
  }

  // The risks that are printed are those of replaying the loads, out of all the years.
  claim before report.loads(silos, _, plan, years, _) { plan.is_replayed(silos, years) }
  claim before report.silo_risks(silos, plan, years) { plan.is_replayed(silos, years) }

  // The pellet changes that are printed were made for the farm whose sizes they're printed with.
  claim before report.pellet_changes(site, grown, _) { identical(grown.growth.setting.farm, site) }

  Options { start, years, .. } = options
  boat = options.boat()
  least_days = options.weeks * 7
  first_call = Size.of(options.first_call_day())
    else fail Invalid { message: "--first-call is before --start" }
  if first_call > least_days {
    fail Invalid { message: "--first-call is more than a day after the last of the --weeks" }
  }

  var periods = farm.periods(least_days, first_call, options.every)
  days = periods[periods.size - 1].end_day
  last = start.plus_days(days - 1) else fail Invalid { message: "--start is too late" }
  dates = start.through(last)

  site = input.read_farm(files, start)
  climate = input.read_climate(files, start)
  if files.ordered is some(text) {
    input.add_orders(edit periods, text, site.silos, start, boat)
  }

  spared = years * options.risk.units / 1000
  outlook = Outlook.new(climate, dates, options.seed)
  (grown, plan) = planning.run(site, outlook, periods, years, boat, spared)

  handlings = site.pens.sum(pen => pen.handlings.count(handling => 0 <= handling.day < days))
  bags = if options.bag is some(kg) { "bags of {kg.with_commas()} kg, " } else { "" }
  heading = "Feed forecast from {start} to {last}, over {years.with_noun("possible year", "possible years")}\n"
    + "{site.pens.size.with_noun("pen", "pens")}, {handlings.with_noun("handling", "handlings")}, "
    + "a boat of {boat.capacity.with_commas()} kg, {bags}and sea readings up to {climate.latest_date}\n"
    + report.warnings(climate.years_of_readings, years)
  [
    heading,
    report.pellet_changes(site, grown, dates),
    report.loads(site.silos, periods, plan, years, dates),
    report.silo_risks(site.silos, plan, years),
    report.harvests(site.pens, grown, dates),
  ].join("\n")
}

fn refuse(message: Str) -> u8 { io.report(1, "feedcast: {system.unquoted_line(message)}") }

fn main() -> u8 {
  options = cli.read<Options>("feedcast") catch e { return cli.report(e) }
  files = read_files(options.folder.path()) catch e { return io.report(2, "feedcast: {e}") }
  text = forecast_text(options, files) catch e {
    return match e {
      Invalid(invalid) => refuse(invalid.message)
      TooMuchFeed(_) =>
        refuse("the pens would eat a million tonnes from one silo between two calls")
    }
  }

  io.with_stdout(add => add(text)) catch e { return io.report(3, "feedcast: output was lost: {e}") }
  0
}
