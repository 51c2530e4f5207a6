# feedcast

A salmon farm has to order its feed weeks before anyone knows how warm the sea will be, and so how hungry the fish will be. feedcast is a command for the planner who places those orders. It grows every pen through thousands of possible years of sea temperatures, and prints what the feed boat should bring at each call. It also says when each pen should change pellet size, how likely each silo is to run empty, and when the fish are likely to be harvested.

## Try it
The folder example/ has a made-up farm with six pens. These commands build the program, and plan for a boat that carries 150,000 kg and calls every Monday from 11 January. `--start` is the morning that the farm's counts, weights and stocks are from.

    stet build -o tmp/feedcast
    tmp/feedcast example --start 2027-01-08 --first-call 2027-01-11 --boat 150000

The report covers a year, and this is part of it:

    Feed forecast from 2027-01-08 to 2028-01-09, over 2,000 possible years
    6 pens, 6 handlings, a boat of 150,000 kg, and sea readings up to 2027-01-04
    Warning: only 5 years of sea readings, so the real risks may be several times higher.

    PELLET CHANGES
    Date        Week      Pen  Change          Lightest g
    2027-02-01  2027-W05  M3   7 mm to 9 mm         1,513
    2027-02-15  2027-W07  M5   4.5 mm to 7 mm         508
    ...

    DELIVERIES in kg, and each silo's risk of running empty before the next call
    Date        Week      Boat      4.5 mm  empty    7 mm  empty     9 mm  empty    Total  No room
    2027-01-08  2027-W01  no call        -      -       -      -        -      -        -        -
    2027-01-11  2027-W02  on order       -      -       -      -   20,000      -   20,000        -
    2027-01-18  2027-W03  on order   5,000   0.6%   9,000  11.2%        -   0.2%   14,000        -
    2027-01-25  2027-W04  new        7,544   1.0%  17,081   1.0%   26,119   1.0%   50,744        -
    2027-02-01  2027-W05  new        7,739   1.0%   7,799   1.0%   36,791   1.0%   52,329        -
    ...

    HARVEST WEEKS
    Pen  Early (10%)  Likely    Late (90%)
    M1   2027-W24     2027-W25  2027-W26
    M2   2027-W27     2027-W28  2027-W29
    ...

The calls on 11 and 18 January are on order already, so the next order to place is for 25 January. It's 7,544 kg of 4.5 mm, 17,081 kg of 7 mm and 26,119 kg of 9 mm, and with that each silo runs empty in just 1% of the possible years. The report also shows that the order for 18 January is on the small side, since the 7 mm silo runs empty that week in 11.2% of the years. Pen M3 should change to 9 mm on 1 February.

## The weekly routine
Begin by copying example/, and putting your own farm's numbers in its files. Then, each week:

1. Put this morning's counts, mean weights and pellet sizes in pens.csv, and the stocks in silos.csv. Add the new sea readings, and any new handlings or booked harvests.
2. Run the command, with this morning as `--start` and the boat's next call as `--first-call`.
3. Read the `empty` columns of the calls that are on order. A high risk there means that you may have to find feed elsewhere.
4. Order the next few calls as they're printed, and change the pens' pellets on the dates that are given.
5. Enter those loads in ordered.csv, in date order and with no gap. Enter a call that's `not needed` as 0 kg.

Order only the next few weeks. The later loads assume that you never run it again, so they carry a surplus for a hungry year. If you order the first calls as printed, however many, and their risks were within the accepted risk, the same run then differs only in its Boat column.

## Reading the report
| Column | Means |
|-|-|
| Boat | `new` is a load to order, and `new, full` is one that takes all the boat's room. `not needed` is a call with nothing to bring, `on order` is a load from ordered.csv, and `no call` is the days before the first call. |
| empty | The share of years in which that silo runs empty before the next call. Risks are rounded up, and `-` is none of the years. |
| No room | The share of years in which part of the load doesn't fit, for the silo where that's likeliest |
| Short, Sent back | The feed that has to be found elsewhere, and the feed that didn't fit |
| Early, Likely, Late | The week in which a pen's last fish are harvested, by booking or by weight, that 10%, 50% and 90% of the years meet. `later` is after the forecast's end. |
| Booked, Harvested | The fish that a booking asks for, and those that it gets. BOOKED HARVESTS is printed only if a booking falls within the forecast. In FISH, Harvested includes booked fish, so a pen can have both alive and harvested. |
| Light g, Likely g, Heavy g | The pen's mean weight on a booking's morning that 90%, 50% and 10% of the years reach, rounded down. They're `-` if the booking finds no fish. |

A warning under the heading says that the risks rest on fewer than 10 years of readings, or on fewer than 500 possible years. Neither changes a figure or the exit code. The years of readings are the days up to and including the start that have a reading or lie in a gap that's filled, divided by 365 and rounded.

## Options
`--start` and `--boat` are required. By default the boat calls weekly from the start, the forecast covers 52 weeks and 2,000 possible years, and each load accepts a 1% risk of an empty silo. `--help` has the options that change those. `--bag KG`, a whole number from 1 to 100,000, gives the loads in whole bags of that size. A boat of 0 kg is refused, and so is a bag that's heavier than the boat's capacity. The same input and `--seed` always give the same report.

If the weeks end between two calls, the forecast runs on to the day before the next one, and the heading gives that day. The added days count like any others, but an order for that next call is outside the forecast. A `--first-call` is refused if it's before the start, or more than a day after the weeks' last day.

The command exits with 1 for a mistake in a file or dates that don't fit together, with 2 for a wrong option or a file that can't be read, and with 3 if output was lost.

## The farm's folder
The files are CSV in UTF-8, with commas or with semicolons and decimal commas, and each one's first line names its columns. A row under that whose cells are all blank is skipped. Dates are written as 2027-01-08. The example has every file but booked.csv.

| File | Columns | A row is |
|-|-|-|
| pens.csv | pen, fish, weight_g, pellet_mm, harvest_g, harvest_fast_days, monthly_loss_pct, and arrives if you like | a pen, with its mean weight and its pellet at the start, or when it arrives |
| silos.csv | pellet_mm, smallest_fish_g, capacity_kg, stock_kg | a pellet size, the least mean weight that it suits, with any margin for runts, and its silo, which all the pens share |
| appetite.csv | weight_g, fcr, and a column for each temperature | a weight, its feed conversion ratio, and the percent of its weight that a fish eats in a day |
| temperatures.csv | date, celsius | a reading. It takes two whole years of them, at least monthly |
| handling.csv, if any | pen, date, fast_days, loss_pct | a delousing, a grading or the like |
| ordered.csv, if any | date, pellet_mm, kg | part of a load that's on order, and can't be changed |
| booked.csv, if any | pen, date, fish | a harvest that's booked, of a whole number of fish above 0, or of `all` |

Any row in ordered.csv fixes that call's whole load, so a row of 0 kg cancels a call. Rows in ordered.csv and handling.csv add up. But one whose values all equal an earlier row's is refused, whatever its date, so enter two equal parts of a load as one. A column of your own doesn't tell such rows apart.

An optional file that's listed in the folder but can't be read, such as a link to a file that's gone, exits with 2. If pens.csv has no `arrives`, a column whose name begins with `arriv`, in any capitals, exits with 1.

### Arrivals
`arrives` is a date or a blank. A blank, or a date up to the start, means that the fish are there already. Otherwise the row describes them on that morning, and until then the pen isn't fed, doesn't grow, loses nothing, changes no pellet and isn't harvested. The loads cover its first feed. A pen that arrives after the forecast shows `later`, counts of 0 and its given weight. A pen's next generation needs its own name.

### Bookings
    pen,date,fish
    M1,2027-06-14,60000
    M1,2027-07-12,all

- On that morning, after any arrival and before feeding, that many fish are harvested, or all that are left if they're fewer. The mean weight stays the same.
- The whole pen fasts for its `harvest_fast_days` before the date. Fish that remain may eat on the date itself.
- Booked fish are promised, so `harvest_g` doesn't apply before a pen's last booking: it goes on eating, growing and changing pellet. From that morning on, fish that remain go by `harvest_g` as usual. If they have that weight already, their fast begins that morning.
- A pen changes no pellet once it's fasting for `all`.
- Bookings before the start are left out. One after the forecast's end still has its fast, and still defers `harvest_g`.

A bad value, an unknown pen and a second booking for one pen and date are refused, whatever the date. Among rows dated from the start on, so are a booking after its pen's `all`, and a booking or a handling before its pen arrives.

## How it forecasts
- **The sea.** Your readings give each day's normal, its spread between years, and how long a warm or cold spell lasts. Each possible year starts from the latest reading and drifts at random.
- **The fish.** Each day they eat what the table gives for their weight and the sea, and gain that divided by the fcr. They aren't fed on the day of a handling, or for its `fast_days` before it. On reaching `harvest_g` they fast for `harvest_fast_days`, and are harvested the next morning.
- **Pellets.** A pen moves up at the first call at which its fish are large enough in every one of the years. No pen moves before the first call. At a call that's on order, even a cancelled one, it moves only if the new size's silo would last, or if the load brings that size and the pen's present silo is no safer:
  - A silo lasts if it feeds this pen, and those already on that size, until the next call, within the accepted risk. Exactly enough will do.
  - The present silo is safer if it would run empty before the next call in fewer of the years, feeding this pen and all that are still on that size. On a tie, the pen moves.
  - For this decision, both silos are followed from their starting stock with only the loads on order, as if the calls that aren't on order brought nothing. It looks no further than the next call, and a later shortage shows as a risk.
  - The largest size is settled first, and within a size the pens are taken as pens.csv lists them. Each pen that moves counts against the next, and isn't moved back if a later one then makes the silo run empty. One that's held back may still get a size in between.
- **Loads.** One plan serves all the years. Each load is the least that lasts until the next call at the accepted risk. If the pens may eat more than later calls carry, feed comes early. That's shared among the silos in proportion. If a call can't carry what's needed now, the silos share the boat in proportion, and the report shows the higher risk.
- **Bags.** With `--bag`, each pellet size's amount at a call that isn't on order, with any feed that comes early, is rounded up to whole bags. One bag size serves all the pellets, and the report is still in kg. Loads on order stay as you entered them.
  - The surplus stays in the silo and counts against later loads, so a call may become `not needed`. What doesn't fit in the silo goes back by the kg.
  - The boat's capacity comes first. If the rounded load is above it, bags are left ashore until it fits: early feed first, and then the bags that the fish need least of. The call shows `new, full`, and any shortage shows as a risk.
  - Feed comes early for what a later call's whole bags can't hold, and for the room that rounding several sizes may take there. It's shared among the silos like other early feed.

## Limits
### The risks can be too low
- They cover only the sea's temperature, and not errors in your counts or tables, or a late boat.
- They're counted on the years that the plan was made for, so with few `--years` they come out too low.
- They take your readings to show how the sea behaves, and a short record can make them several times too low.
- Monthly readings, or few years of one season, can understate the risk with no warning. So can a record that copies one year, since the copies count as years.

### Some mistakes go unnoticed
- Don't mark thousands. A `harvest_g` of `5.200` is read as 5.2 g.
- A mistyped year goes unnoticed, since rows outside the forecast are allowed.
- So does a misspelt column or file, if it's optional. `arives` passes for a column of your own, and orders.csv isn't read.

### Some files are refused
- A record of just 24 monthly readings is refused, since it stops a month short of two years. Gaps between readings are filled by a line, but those above 31 days aren't filled.
- A link that leads out of the farm's folder is refused, so two farms can't share a file that way.

### Each run starts afresh
- A pen that was booked out before the start is still fed. Take it out of pens.csv, along with its rows in the other files.
- A fast for `harvest_g` begins again at each run. Book the harvest to fix its date.

### The plan isn't always the best one
- A pen may move to a size whose bag stays ashore, or whose silo can hold nothing. The shortage then shows as a risk.
- Early feed is shared among the silos whatever they hold, so more may come early than was needed, and now and then too little.
- No feed comes early for calls beyond the forecast, so look well past the calls that you order.
- If you leave a gap in ordered.csv, the loads that you add there later start to count as stock for the calls after it. That may change which pens move up at those calls, and one may then move to feed that was meant for other pens' later weeks.

## What's proved, and what's tested
What's proved holds for every input, while what's tested has only been tried on some. `stet prove --thorough` checks the proofs, and `stet test --thorough --scripts` runs the tests.

A *plain run* grows one pen through one possible year, a day at a time (src/plain.stet). The program grows many years at once, one in each SIMD *lane*, and several proofs compare the two.

These rules are proved, for every run that ends in a report:
- **The fish.** On every morning, a pen's fish that have arrived equal those alive, lost and harvested, in whole numbers.
- **Bookings.** A booking takes exactly the fish booked, or all that are left, on its date. No pen is harvested by weight before its arrival or its last booking. How many fish have been lost by then, and the rows of BOOKED HARVESTS with their weights, are only tested.
- **The boat.** No load is above `--boat`, a load that's on order isn't changed, and nothing comes without a call. The boat can carry at least one bag, or 1 kg without `--bag`.
- **Bags.** With `--bag`, every load that isn't on order is a whole number of bags of each size. The rounding takes each amount up to the next whole bag, if the boat can carry them all. If it can't, no size gets more than that, and the boat has no room for another bag. Which bags are left ashore is only tested.
- **Repeated rows.** The check on ordered.csv and handling.csv never lets through two rows with the same values. That each row goes through it and then counts once, and that it refuses only repeats, are only tested.
- **The days.** The rows of DELIVERIES follow each other from the start, and each one, the last included, covers all the days until the boat's next call.
- **Pellets.** No pen's pellet is too large for the mean weight of its fish, on any day of any of the years, and no pen moves to a smaller one. None changes before it arrives, or once it's fasting for `all`. The weight that's printed with a change is at most the pen's in every year. That it's exactly the lightest, and that a pen moves as soon as it may, are only tested.
- **The lanes.** In every year, each pen has exactly the weight, the days of growth and the feed between two calls that a plain run gives it.
- **Fasts.** A pen eats nothing before it arrives, on the day of a handling, while it fasts for a handling or a booking, or once it has its harvest weight on a day when that applies. Only the fish that are alive after the morning's booking are fed.
- **Harvest days.** The early, likely and late days are those that sorting the plain runs by harvest day would give. A pen is harvested after its days of fasting, which begin on its first morning at the harvest weight, or at its arrival or last booking if that's later. That the three are taken at 10%, 50% and 90%, the day on which bookings or losses leave a pen no fish, and the printed weight are only tested.
- **Risks.** The years that count as empty or as having no room are exactly those found by replaying the printed loads, one year at a time (src/replay.stet). So are the silos' totals, and the years in which any silo runs empty. A risk is rounded up.
- **What a silo needs.** The need that's worked out for a silo is the least that feeds its fish, and keeps any early feed that there's room for, in all but the accepted number of years. If a full silo would meet the accepted risk, that amount does too.

Those rules share three gaps, which are only tested:
- **That a printed load is enough.** Rounding `--risk` down to a whole number of years is proved. But no proof covers handing that number to the plan, choosing how much comes early, or getting from the silos' needs to the amounts that are rounded and printed, which includes sharing the boat. A load that's too small would still show its risk.
- **What's eaten from each silo.** Risks and needs are proved for a given number of kg from each silo, between two calls, in each year. That this number is the feed of just those days, for just the pens on that pellet, isn't proved.
- **What a lane and a plain run both rely on.** That's the appetite table, the formula for the sea, the days on which `harvest_g` applies, and that the fish are fed on every day when they aren't fasting. A mistake there would change both alike.

The proofs don't rule out a panic. These are checked as the program runs, though bad input is refused before it gets to them: each pen's first pellet fits it, each order fits the boat, and the periods follow each other.

These are only tested too:
- Reading the files, the climate, the warnings, the Boat column, and writing the numbers into the report.
- That a large site's reports don't change, which test/site.sh checks by checksums, and that the example prints what's shown above.
- Which pens move at a call that's on order, and that none moves to a silo that won't last if its present one is safer.
- That with room in the silos, and no calls on order, rounding to bags leaves none empty after a call that wasn't full.
- That the guess under Speed never changes a load.
- That ordering calls as printed changes only the Boat column. Generated farms are run again with their printed loads on order, starting with no orders, with any first orders, and with orders that leave gaps. The first two are also run in bags.

In the tests, whole forecasts are compared with a day-by-day model, the loads with a plain plan, and the risks with a replay of the loads. The tests in src/end_to_end/ run the whole command on a simulated machine. The scripts in test/ run the built program, with the processor's real vector instructions.

The claims are beside the code, src/setting.stet has the plain runs that they refer to, and src/proofs/ has the lemmas.

## Speed
The years are grown 128 at a time with AVX2 or AVX-512, on all cores, and the loads are planned as the fish grow. These times are for four cores with AVX-512. With only AVX2, large runs take about twice as long.

| Run | Time | Memory |
|-|-|-|
| The example | 8 ms | 4 MB |
| The example with 100,000 years | 55 ms | 12 MB |
| 16 pens for 78 weeks, with a boat every four days and 100,000 years (test/site.sh) | 0.15 s | 24 MB |
| 24 pens at the options' limits: 156 weeks, a daily boat and 100,000 years | 0.4 s | 80 MB |
| The same with arrivals and 3,400 bookings (test/booked.sh) | 1.7 s | 80 MB |

Every year's feed is kept only for the calls where feed may have to come early, because the boat can't keep up or a later call is on order. If that's all of them, the options' limits take 200 MB or more. A trial of 128 years guesses which calls those are. If it's wrong, the forecast is made again with every call kept, which takes up to twice as long and gives the same report.

If a booking falls within the forecast, the fish are grown a second time, up to the last such booking, to find their weights.

A move at a call that's on order is judged over all the years. With every call on order, a run takes about a quarter longer for that, or twice as long if pens are held back at nearly all of them.

An appetite table with a row for every 50 g takes about five times as long as the example's. So does a very high `--risk` with every call on order.
