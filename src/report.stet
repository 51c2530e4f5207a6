// Writes the forecast and the plan as tables. `dates` has the date of each day of the forecast.
import parallel
import time { Date }
import unicode { Align }
import ./boat { Boat }
import ./booked
import ./climate { Climate }
import ./deliveries { Plan }
import ./farm { Farm, Period, Silo }
import ./forecast { Forecast, Outcome }
import ./pen { Pen }
import ./setting as settings { Setting }

// With fewer than these, risks have come out several times too low on records of a known sea.
const enough_years_of_readings = 10
const enough_possible_years = 500

// `names_bags` says whether to give the bag's size, which is left out unless the planner chose it.
pub fn heading(
  pens: [Pen],
  climate: Climate,
  boat: Boat,
  names_bags: Bool,
  years: Size,
  dates: [Date],
) -> Text {
  (first, last) = (dates[0], dates[dates.size - 1])
  handlings = pens.sum(pen => pen.handlings.count(handling => 0 <= handling.day < dates.size))
  bags = if names_bags { "bags of {boat.bag.with_commas()} kg, " } else { "" }
  "Feed forecast from {first} to {last}, over {years.with_noun("possible year")}\n"
    + "{pens.size.with_noun("pen")}, {handlings.with_noun("handling")}, "
    + "a boat of {boat.capacity.with_commas()} kg, {bags}"
    + "and sea readings up to {climate.latest_date}\n"
    + warnings(climate.years_of_readings, years)
}

// Returns a line for each thing that the risks have too little of to rest on.
fn warnings(years_of_readings: Size, possible_years: Size) -> Text {
  var text = ""
  if years_of_readings < enough_years_of_readings {
    text.add(warning("{years_of_readings.with_noun("year")} of sea readings"))
  }

  if possible_years < enough_possible_years {
    text.add(warning(possible_years.with_noun("possible year")))
  }

  text
}

fn warning(amount: Str) -> Text {
  "Warning: only {amount}, so the real risks may be several times higher.\n"
}

pub fn pellet_changes(farm: Farm, forecast: Forecast, dates: [Date]) -> Text {
  var rows = List<List<Text>>()
  for at, pen in farm.pens {
    var from = pen.pellet
    for change in forecast.pellets.changes[at] {
      date = dates[change.day]
      sizes = "{size_of(farm.silos[from])} to {size_of(farm.silos[change.pellet])}"
      rows.push(["{date}", week_of(date), pen.name, sizes, grams_text(change.lightest)])
      from = change.pellet
    }
  }

  if rows.is_empty() { return "PELLET CHANGES\nNone.\n" }
  rows.sort_by(row => row[0][..])
  section("PELLET CHANGES", ["Date", "Week", "Pen", "Change", "Lightest g"], 4, rows)
}

pub fn loads(silos: [Silo], periods: [Period], plan: Plan, years: Size, dates: [Date]) -> Text {
  var header: List<Text> = ["Date", "Week", "Boat"]
  for silo in silos { header.append([size_of(silo), "empty"]) }
  header.append(["Total", "No room"])

  var rows = List<List<Text>>()
  for at, period in periods {
    date = dates[period.first_day]
    total = plan.loads[at].sum()
    status = match period.call {
      :no_call => "no call"
      :ordered(_) => "on order"
      :open if plan.full_calls.has(at) => "new, full"
      :open => if total == 0 { "not needed" } else { "new" }
    }

    var row: List<Text> = ["{date}", week_of(date), status], full_years = 0
    for silo, trouble in plan.troubles[at] {
      row.append([kg_text(plan.loads[at][silo]), percent(trouble.empty_years, years)])
      full_years = max(full_years, trouble.full_years)
    }

    rows.push(row + [kg_text(total), percent(full_years, years)])
  }

  section(
    "DELIVERIES in kg, and each silo's risk of running empty before the next call",
    header,
    3,
    rows,
  )
}

pub fn silo_risks(silos: [Silo], plan: Plan, years: Size) -> Text {
  var rows = List<List<Text>>()
  for at, silo in silos {
    totals = plan.stocks.totals(at)
    rows.push([
      size_of(silo),
      kg_text(plan.loads.sum(load => load[at])),
      percent(totals.empty_years, years),
      kg_text(totals.short_kg.ceil_div(years)),
      kg_text(totals.sent_back_kg.ceil_div(years)),
      kg_text(totals.left_kg.ceil_div(years)),
    ])
  }

  troubled = plan.stocks.troubled_years()
  summary = if troubled == 0 {
    "No silo runs empty in any of the years."
  } else {
    "If no order is ever revised, some silo runs empty in {percent(troubled, years)} of the years."
  }

  header: List<Text> = ["Silo", "Shipped", "Ever empty", "Short", "Sent back", "Left over"]
  section("SILOS over the whole forecast, in kg for the average year", header, 1, rows)
    + "{summary}\n"
}

// One pen's outcomes in the years that are 10%, 50% and 90% of the way from fastest to slowest.
data Prospects { early: Outcome, likely: Outcome, late: Outcome }

pub fn harvests(pens: [Pen], forecast: Forecast, dates: [Date]) -> Text {
  var weeks = List<List<Text>>(), counts = List<List<Text>>()
  for at, prospects in parallel.filled_by(pens.size, at => prospects_of(at, forecast)) {
    Prospects { early, likely, late } = prospects
    weeks.push([pens[at].name] + [early, likely, late].map(outcome => harvest_week(outcome, dates)))

    tally = likely.tally
    numbers = [tally.stocked, tally.alive, tally.lost, tally.harvested].map(n => n.with_commas())
    counts.push([pens[at].name] + numbers + [grams_text(likely.grams)])
  }

  header: List<Text> = ["Pen", "Stocked", "Alive", "Lost", "Harvested", "Weight g"]
  section("HARVEST WEEKS", ["Pen", "Early (10%)", "Likely", "Late (90%)"], 4, weeks)
    + "\n"
    + booked_harvests(forecast.growth.setting, dates)
    + section("FISH at the end of each pen's likely year", header, 1, counts)
}

// Returns the section and the blank line after it, or nothing if no booking is within the forecast.
fn booked_harvests(setting: Setting, dates: [Date]) -> Text {
  taken = booked.harvests(setting)
  if taken.is_empty() { return "" }

  var rows = List<List<Text>>()
  for at, weights in booked.weights(setting, taken, ranks_for([90, 50, 10], setting.years)) {
    booked.Harvest { day, pen, booking, fish } = taken[at]
    name = setting.farm.pens[pen].name
    asked = match booking {
      :all_fish => "all"
      :fish(count) => count.with_commas()
    }

    row: List<Text> = ["{dates[day]}", week_of(dates[day]), name, asked, fish.with_commas()]
    rows.push(row + weights.map(grams => if fish == 0 { "-" } else { grams_text(grams) }))
  }

  header: List<Text> = [
    "Date", "Week", "Pen", "Booked", "Harvested", "Light g", "Likely g", "Heavy g",
  ]
  section("BOOKED HARVESTS", header, 3, rows) + "\n"
}

// For each percentage, returns the last rank of the fewest years that make it up.
fn ranks_for(percents: [Int], years: Size) -> List<Size> {
  percents.map(share => Size((years * share).ceil_div(100) - 1))
}

fn prospects_of(at: Size, forecast: Forecast) -> Prospects {
  ranks = ranks_for([10, 50, 90], forecast.growth.setting.years)
  [early, likely, late] = forecast.ranked_outcomes(at, ranks) else panic("there are three shares")
  Prospects { early, likely, late }
}

fn harvest_week(outcome: Outcome, dates: [Date]) -> Text {
  if outcome.harvest_day is some(day) { return week_of(dates[day]) }
  if outcome.tally.alive == 0 and outcome.tally.stocked > 0 { "all lost" } else { "later" }
}

// The first `words` columns are aligned left, and the rest are numbers.
fn section(title: Str, take header: List<Text>, words: Size, take rows: List<List<Text>>) -> Text {
  alignments = List.filled_by(header.size, at => if at < words { Align.left } else { Align.right })
  rows.insert(0, header)
  "{title}\n{unicode.format_table(rows, alignments)}"
}

fn percent(count: Int, years: Size) -> Text {
  if count == 0 { return "-" }
  tenths = thousandths(count, years)
  "{tenths / 10}.{tenths % 10}%"
}

// Rounds up, so that a risk never reads as less than it is.
fn thousandths(count: Int, years: Size) -> Int {
  require count >= 0, years > 0
  claim (result - 1) * years < count * 1000 <= result * years

  (count * 1000).ceil_div(years)
}

fn week_of(date: Date) -> Text {
  (year, week) = date.iso_week()
  "{year}-W{week.zero_pad(2)}"
}

fn size_of(silo: Silo) -> Text { "{silo.pellet.text().without_trailing_zeros()} mm" }

fn kg_text(kg: Int) -> Text {
  if kg == 0 { "-" } else { kg.with_commas() }
}

fn grams_text(grams: F32) -> Text { grams.floor().to_fixed(0).with_commas() }
