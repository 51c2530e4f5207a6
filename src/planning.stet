// Runs the forecast and plans its loads as it goes, so that little of the demand has to be kept.
//
// Demand is needed for longer only where feed has to come early. A trial with a few years guesses
// where that is. A wrong guess costs time and memory, but `deliveries.plan` never lets it change a
// load.
import parallel
import ./boat { Boat }
import ./deliveries { NeededEarlier, Plan }
import ./demand { Demand, TooMuchFeed }
import ./farm { Farm, Kg, Period }
import ./forecast { Forecast }
import ./lists
import ./rows
import ./sea { Outlook }

const trial_years = rows.years_per_batch
const trial_deviations = deviations_for(1.0 / F64(trial_years))

// With up to this many years, all the demand is small enough to keep.
const few_years = 4096

// `spared` is the number of years in which a silo may run empty at the accepted risk.
pub fn run(
  farm: Farm,
  outlook: Outlook,
  periods: [Period],
  years: Size,
  boat: Boat,
  spared: Size,
) -> (Forecast, Plan) fails TooMuchFeed {
  claim if succeeds { result.1.fits(periods, boat) }
  claim if succeeds { result.1.is_replayed(farm.silos, years) }
  claim if succeeds { result.0.is_for(farm, outlook, years) }

  (forecast, is_break) = if years <= few_years {
    (Forecast.new(farm, outlook, periods, years), no_breaks(periods))
  } else {
    parallel.both_complete(
      () => Forecast.new(farm, outlook, periods, years),
      () => {
        guess_breaks(farm, outlook, periods, years, boat, spared) catch TooMuchFeed(_) {
          no_breaks(periods)
        }
      },
    )
  }

  run_with_guess(forecast, farm, outlook, periods, boat, spared, is_break)
}

fn no_breaks(periods: [Period]) -> List<Bool> { List.filled(periods.size, false) }

// The forecast has to be a new one.
fn run_with_guess(
  take forecast: Forecast,
  farm: Farm,
  outlook: Outlook,
  periods: [Period],
  boat: Boat,
  spared: Size,
  is_break: [Bool],
) -> (Forecast, Plan) {
  proved require forecast.is_for(farm, outlook, forecast.growth.setting.years)
  claim if succeeds { result.1.fits(periods, boat) }
  claim if succeeds {
    result.1.is_replayed(farm.silos, old forecast.growth.setting.years)
  }

  claim if succeeds {
    result.0.is_for(farm, outlook, old forecast.growth.setting.years)
  }

  years = forecast.growth.setting.years
  run_with_breaks(forecast, farm, periods, boat, spared, is_break) catch NeededEarlier(_) {
    again = Forecast.new(farm, outlook, periods, years)
    run_with_breaks(again, farm, periods, boat, spared, no_breaks(periods)) catch NeededEarlier(_) {
      never_refused()
    }
  }
}

// No call can get here, since a plan without breaks is never refused.
fn never_refused() -> never {
  proved require false

  panic("a plan without breaks is never refused")
}

fn run_with_breaks(
  take forecast: Forecast,
  farm: Farm,
  periods: [Period],
  boat: Boat,
  spared: Size,
  is_break: [Bool],
) -> (Forecast, Plan) {
  claim if succeeds { result.1.fits(periods, boat) }
  claim if succeeds {
    result.1.is_replayed(farm.silos, old forecast.growth.setting.years)
  }

  claim if succeeds {
    identical(result.0.growth.setting, old forecast.growth.setting)
  }

  claim if not is_break.has(true) { never fails NeededEarlier }

  plan = deliveries.plan(
    farm.silos,
    periods,
    forecast.growth.setting.years,
    boat,
    spared,
    is_break,
    (at, edit demand) => { forecast.run_period(periods[at], spared, edit demand) },
  )

  (forecast, plan)
}

// Returns for each period whether the later ones are likely to need nothing from it.
fn guess_breaks(
  farm: Farm,
  outlook: Outlook,
  periods: [Period],
  years: Size,
  boat: Boat,
  spared: Size,
) -> List<Bool> {
  // Late years make a long tail near harvest, so a risk too rare for the trial gets more margin.
  normal = deviations_for(F64(min(spared + 1, years)) / F64(years))
  deviations = normal + (normal - trial_deviations).max_ignoring_nan(0.0)
  var trial = Forecast.new(farm, outlook, periods, trial_years), hungry = List<F64>()
  var demand = Demand.new(trial_years), in_use = List<List<Size>>()
  for period in periods {
    trial.run_period(period, spared * trial_years / years, edit demand)
    hungry.push(high_estimate(demand, deviations))
    in_use.push(lists.positions_where(farm.silos.size, silo => demand.most[silo] > 0))
  }

  room = F64(farm.silos.sum(silo => Int(silo.capacity)))
  first_open = periods.find_where(period => period.call is :open) else periods.size
  var is_break = List.filled(periods.size, true), early = 0.0, sizes = Set<Size>()
  for at in reverse first_open + 1..periods.size {
    // A call brings the sizes that are eaten until the next, and any that come early.
    if early == 0.0 { sizes.clear() }
    sizes.extend(in_use[at])

    // An order may be for other silos than those that need it, so it isn't counted on.
    brought = if periods[at].call is :open { F64(boat.sure_kg(sizes.size)) } else { 0.0 }
    early = (early + hungry[at] - brought).clamp(0.0, room + 1.0)
    is_break[at - 1] = early == 0.0
  }

  is_break
}

// A normal distribution has less than this share beyond so many standard deviations. It errs on the
// high side by about a half, which is the guess's margin.
fn deviations_for(share: F64) -> F64 { (-2.0 * share.ln()).sqrt().max_ignoring_nan(1.0) }

// Returns the kg that the trial's silos give, if each gives `deviations` more than its mean.
fn high_estimate(demand: Demand, deviations: F64) -> F64 {
  var total = 0.0
  for silo, most in demand.most {
    if most == 0 { continue }

    amounts = demand.part(0, silo)
    mean = F64(amounts.sum(kg => Int(kg))) / F64(trial_years)
    variance = amounts.sum(kg => (F64(kg) - mean).powi(2)) / F64(trial_years)

    // Near appetite's peak the upper tail is short, which the trial's hungriest year shows.
    beyond_most = deviations - trial_deviations + 0.75
    spread = variance.sqrt()
    total += (mean + deviations * spread).min_ignoring_nan(F64(most) + beyond_most * spread)
  }

  total
}
