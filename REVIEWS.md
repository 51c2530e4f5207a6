# Reviews

## 2027-01-08, at 6150552
One small bug, in finding the files. None in the forecast's arithmetic.

### What was tried
- 3,000 drawn farms with arrivals, bookings, handlings and bags, in a constant sea, against a day-by-day model that was written for this review. Counts, weights, pellet changes, harvest weeks, loads and empty silos all agreed, to within rounding.
- 4,813 reruns of drawn farms with their first calls ordered as printed, with bags, small boats and risks from 0 to 100%. Only the Boat column changed.
- Each of the example's files with a BOM, other line ends and separators, quotes, extra columns, blank rows, its rows twice, and cut short. Also marked thousands, odd pen names, dates in the years 1 and 9999, links, wrong values of `--bag`, and a full disk for the output.
- Large runs. At the options' limits, 500 pens took 10 s, and 100 pens with every call cancelled and `--risk 99` took 38 s. Thirty years of hourly readings took 0.2 s. Nothing panicked.

Below, "the example" is a copy of example/, run with `--start 2027-01-08 --first-call 2027-01-11 --boat 150000`.

### Bug: a broken link for ordered.csv passes for no orders
- **Input.** In the example, replace ordered.csv with a link to a file in the same folder that has since been renamed: `rm ordered.csv; ln -s gone.csv ordered.csv`.
- **Right answer.** Exit with 2 and name ordered.csv. README.md gives 2 for a file that can't be read, and the folder does list this one.
- **What it did.** It exited with 0 and no warning, and planned as if nothing were on order. 2027-01-11 reads `not needed` though 20,000 kg is coming, and 2027-01-18 asks for a `new` load of 33,971 kg on a call that's booked. The real risk of 11.2% for 7 mm at that call reads 1.0%.

### For the owner to decide
The first three are shortages that could have been avoided, and the report does show their risk. Their farms use the example's temperatures.csv, an appetite.csv of `weight_g,fcr,10` and `100,100,1`, and `--start 2027-01-08 --boat 10000`. Every pen has a `harvest_g` of 9000, and no fast or losses. Silos are given as their rows.

1. **A pen is told to move to a pellet whose bag is left ashore.** README.md says that a pen moves at the first call that can bring the new size. Should it wait if the plan brings none?
   - Pens: A, 142,000 fish of 1,000 g on 4.5 mm, and B, 1,000 of 1,600 g on 7 mm. Silos: `4.5,100,50000,100`, `7,1200,50000,5000` and `9,1500,50000,0`. Run with `--bag 1000 --weeks 3`.
   - B moves to 9 mm on the first day. No 9 mm ever comes, so that silo is empty in 100% of the years at all three calls, while 5,000 kg of 7 mm lies unused. With the same three loads in ordered.csv, B stays on 7 mm and no silo runs empty.
2. **A call is `not needed`, and the next one is short because of rounding.** This is the open question in NOTES.md.
   - Pens: 60,000 fish of 1,000 g on 7 mm, and 40,000 of 2,000 g on 9 mm, both arriving on 2027-01-15. Silos: `7,500,50000,0` and `9,1500,50000,0`. Run with `--bag 1000 --weeks 2`.
   - The first call brings nothing, and the second leaves 7 mm short by 202 kg in every year. One bag at the first call would avoid it. Without `--bag`, nothing is short.
3. **Too little feed comes early, even without bags,** as README.md warns.
   - Pens: 70,000 fish of 1,000 g on 7 mm, arriving on 2027-01-15, and 80,000 of 2,000 g on 9 mm. Silos: `7,500,14000,0` and `9,1500,14000,14000`. Run with `--weeks 3`.
   - The first call brings 8,807 kg, with room to spare, and both silos run empty after the third. Loads of 9,807 kg of 7 mm, and then 10,000 and 9,636 kg of 9 mm, would last. This is rare: of 2,825 small drawn farms that ran short, 6 needn't have.
4. **A column named `Arrives` or `arrival` is ignored without a word,** since it passes for one of your own. In the example without handling.csv, give M6 an `Arrives` of 2027-05-01. It's fed from January, and ends at 4,676 g where `arrives` gives 3,169 g. An `Ordered.csv` is passed over in the same way, where file names have case. Should near misses be refused?
5. **A `harvest_g` with its thousands marked is read as a few grams.** With `5.200` for 5200 in the example, M1 and M2 get no feed, and are harvested after their fast, at 2,850 and 2,400 g. The same goes for `5,200` in a file with semicolons. There's no warning.
6. **Any amount of a size on order moves a pen to it.** A pen of 150,000 fish of 1,600 g, with 90,000 kg of 7 mm in stock, moves to an empty 9 mm silo because 1,000 kg of that is on order. It runs empty in 100% of the years, which the report shows.
7. **A record that copies one year gives no warning,** as README.md says. With the example's 2025 copied twelve times, and no orders or handlings, some silo runs empty in just 0.3% of the years.
8. **Some monthly records are refused,** with "needs two years of readings". That happens to 24 readings on the first of each month, and to three years of first Mondays, which can be 35 days apart. README.md asks for two years, "at least monthly".
9. **A link that leads out of the folder is refused,** with exit 2, so two farms can't share one temperatures.csv that way. The message speaks of package.stet, and README.md doesn't mention the limit.
10. **A boat that can carry nothing isn't refused.** With `--boat 0`, every call reads `not needed`, even beside a risk of 100%. With a bag that's larger than the boat, every call reads `new, full` and brings nothing. Pens still move up in both.
