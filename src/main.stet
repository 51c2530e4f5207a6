// The command: reads a farm's folder, and prints its forecast.
import cli
import io
import system
import time { Date }
import ./boat { Bag, Boat }
import ./demand { TooMuchFeed }
import ./farm { Period }
import ./input { Files, Inputs }
import ./planning
import ./report
import ./sea { Outlook }
import ./sheet { Invalid }

// Forecasts a salmon farm's feed over many possible sea temperature years, and plans the boat's
// loads.
data Options {
  folder: cli.File,     // has pens.csv, silos.csv, appetite.csv and temperatures.csv
  start: Date,          // the morning that the counts, weights and stocks are from
  capacity: Capacity,   // the most that the boat carries
  bag: Bag?,            // rounds new loads up to whole bags of this size
  first_call: Date?,    // the boat's first call, which is otherwise the start
  every: Interval = 7,  // days between calls
  weeks: Weeks = 52,    // how far to look ahead, and then on until the next call
  years: Years = 2000,  // how many possible years to try
  risk: Risk = 1,       // the accepted risk that a silo runs empty before the next call
  seed: Int = 1,        // picks the possible years
} where (bag else 1) <= capacity, "--bag is heavier than the boat can carry"

Options is cli.Cli {
  folder as "FOLDER",
  start as "--start DATE",
  capacity as "--boat KG",
  bag as "--bag KG",
  first_call as "--first-call DATE",
  every as "--every DAYS",
  risk as "--risk PERCENT"
}

type Capacity = Int where 1 <= it <= 1_000_000_000
type Interval = Int where 1 <= it <= 365

// Memory grows with both of these. Three years is longer than salmon stay at sea, and risks are
// printed to one part in a thousand.
type Weeks = Int where 1 <= it <= 156
type Years = Int where 1 <= it <= 100_000

type Percent = Decimal(1)
type Risk = Percent where 0 <= it <= 100

fn Options.first_call_day(self) -> Int { time.days_between(@start, @first_call else @start) }

fn Options.boat(self) -> Boat { Boat { capacity: @capacity, bag: @bag else 1 } }

// Returns the forecast's periods and the date of each of its days, or refuses dates that don't fit
// together.
fn Options.calendar(self) -> (List<Period>, List<Date>) {
  claim if succeeds {
    farm.last_until_calls(result.0, @first_call_day(), @every)
      and every period in result.0 { period.call is not :ordered(_) }
  }

  least_days = @weeks * 7
  first_call = Size.of(@first_call_day())
    else fail Invalid { message: "--first-call is before --start" }
  if first_call > least_days {
    fail Invalid { message: "--first-call is more than a day after the last of the --weeks" }
  }

  periods = farm.periods(least_days, first_call, @every)
  days = periods[periods.size - 1].end_day
  last = @start.plus_days(days - 1) else fail Invalid { message: "--start is too late" }
  (periods, @start.through(last))
}

// Returns the most years in which a silo may run empty. A risk's units are tenths of a percent, or
// thousandths of the years. It rounds down, since one more year would be above the accepted risk.
fn spared_years(years: Years, risk: Risk) -> Size {
  claim result * 1000 <= years * risk.units < (result + 1) * 1000

  years * risk.units / 1000
}

fn read_files(folder: Path) -> Files {
  Files {
    pens: io.read_text("{folder}/pens.csv"),
    silos: io.read_text("{folder}/silos.csv"),
    appetite: io.read_text("{folder}/appetite.csv"),
    temperatures: io.read_text("{folder}/temperatures.csv"),
    handling: read_if_there("{folder}/handling.csv"),
    ordered: read_if_there("{folder}/ordered.csv"),
    booked: read_if_there("{folder}/booked.csv"),
  }
}

// A link is there even if its file is gone, so it fails and doesn't pass for no file.
fn read_if_there(path: Path) -> Text? {
  if io.exists(path) { io.read_text(path) } else { none }
}

fn forecast_text(options: Options, files: Files) -> Text {
  // No plan is made for a boat that can't bring any feed.
  claim before planning.run(_, _, _, _, planned_for, _) { planned_for.bag <= planned_for.capacity }

  // The loads that are printed are within the capacity that was given.
  claim before report.loads(_, periods, plan, _, _) {
    plan.fits(periods, options.boat())
      and every load in plan.loads { load.sum() <= options.capacity }
  }

  // Those that aren't on order are whole bags of the size that was given.
  claim before report.loads(_, periods, plan, _, _) {
    every at, load in plan.loads {
      if options.bag is some(bag) and at < periods.size and periods[at].call is :open {
        every kg in load { kg % bag == 0 }
      }
    }
  }

  // Every load and risk that's printed is for all the days until the boat's next call.
  claim before report.loads(_, periods, _, _, _) {
    farm.last_until_calls(periods, options.first_call_day(), options.every)
  }

  // The risks that are printed are those of replaying the loads, out of all the years.
  claim before report.loads(silos, _, plan, years, _) { plan.is_replayed(silos, years) }
  claim before report.silo_risks(silos, plan, years) { plan.is_replayed(silos, years) }

  // The pellet changes that are printed were made for the farm whose sizes they're printed with.
  claim before report.pellet_changes(site, grown, _) { identical(grown.growth.setting.farm, site) }

  Options { start, years, risk, seed, .. } = options
  boat = options.boat()
  (calls, dates) = options.calendar()
  Inputs { site, climate, periods } = input.read_all(files, start, calls, boat)
  outlook = Outlook.new(climate, dates, seed)
  (grown, plan) = planning.run(site, outlook, periods, years, boat, spared_years(years, risk))
  [
    report.heading(site.pens, climate, boat, options.bag is not none, years, dates),
    report.pellet_changes(site, grown, dates),
    report.loads(site.silos, periods, plan, years, dates),
    report.silo_risks(site.silos, plan, years),
    report.harvests(site.pens, grown, dates),
  ].join("\n")
}

fn refuse(message: Str) -> u8 { io.report(1, "feedcast: {system.unquoted_line(message)}") }

fn main() -> u8 {
  options = cli.read<Options>("feedcast") catch e { return cli.report(e) }
  files = read_files(options.folder.path()) catch e { return io.report(2, "feedcast: {e}") }
  text = forecast_text(options, files) catch e {
    return match e {
      Invalid(invalid) => refuse(invalid.message)
      TooMuchFeed(_) =>
        refuse("the pens would eat a million tonnes from one silo between two calls")
    }
  }

  io.with_stdout(add => add(text)) catch e { return io.report(3, "feedcast: output was lost: {e}") }
  0
}
