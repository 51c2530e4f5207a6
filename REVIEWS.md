# Reviews

## 2027-01-08, at 6150552
One small bug, in finding the files. None in the forecast's arithmetic.

### What was tried
- 3,000 drawn farms with arrivals, bookings, handlings and bags, in a constant sea, against a day-by-day model that was written for this review. Counts, weights, pellet changes, harvest weeks, loads and empty silos all agreed, to within rounding.
- 4,813 reruns of drawn farms with their first calls ordered as printed, with bags, small boats and risks from 0 to 100%. Only the Boat column changed.
- Each of the example's files with a BOM, other line ends and separators, quotes, extra columns, blank rows, its rows twice, and cut short. Also marked thousands, odd pen names, dates in the years 1 and 9999, links, wrong values of `--bag`, and a full disk for the output.
- Large runs. At the options' limits, 500 pens took 10 s, and 100 pens with every call cancelled and `--risk 99` took 38 s. Thirty years of hourly readings took 0.2 s. Nothing panicked.

Below, "the example" is a copy of example/, run with `--start 2027-01-08 --first-call 2027-01-11 --boat 150000`.

### Bug: a broken link for ordered.csv passes for no orders
- **Input.** In the example, replace ordered.csv with a link to a file in the same folder that has since been renamed: `rm ordered.csv; ln -s gone.csv ordered.csv`.
- **Right answer.** Exit with 2 and name ordered.csv. README.md gives 2 for a file that can't be read, and the folder does list this one.
- **What it did.** It exited with 0 and no warning, and planned as if nothing were on order. 2027-01-11 reads `not needed` though 20,000 kg is coming, and 2027-01-18 asks for a `new` load of 33,971 kg on a call that's booked. The real risk of 11.2% for 7 mm at that call reads 1.0%.

### For the owner to decide
The first three are shortages that could have been avoided, and the report does show their risk. Their farms use the example's temperatures.csv, an appetite.csv of `weight_g,fcr,10` and `100,100,1`, and `--start 2027-01-08 --boat 10000`. Every pen has a `harvest_g` of 9000, and no fast or losses. Silos are given as their rows.

1. **A pen is told to move to a pellet whose bag is left ashore.** README.md says that a pen moves at the first call that can bring the new size. Should it wait if the plan brings none?
   - Pens: A, 142,000 fish of 1,000 g on 4.5 mm, and B, 1,000 of 1,600 g on 7 mm. Silos: `4.5,100,50000,100`, `7,1200,50000,5000` and `9,1500,50000,0`. Run with `--bag 1000 --weeks 3`.
   - B moves to 9 mm on the first day. No 9 mm ever comes, so that silo is empty in 100% of the years at all three calls, while 5,000 kg of 7 mm lies unused. With the same three loads in ordered.csv, B stays on 7 mm and no silo runs empty.
2. **A call is `not needed`, and the next one is short because of rounding.** This is the open question in NOTES.md.
   - Pens: 60,000 fish of 1,000 g on 7 mm, and 40,000 of 2,000 g on 9 mm, both arriving on 2027-01-15. Silos: `7,500,50000,0` and `9,1500,50000,0`. Run with `--bag 1000 --weeks 2`.
   - The first call brings nothing, and the second leaves 7 mm short by 202 kg in every year. One bag at the first call would avoid it. Without `--bag`, nothing is short.
3. **Too little feed comes early, even without bags,** as README.md warns.
   - Pens: 70,000 fish of 1,000 g on 7 mm, arriving on 2027-01-15, and 80,000 of 2,000 g on 9 mm. Silos: `7,500,14000,0` and `9,1500,14000,14000`. Run with `--weeks 3`.
   - The first call brings 8,807 kg, with room to spare, and both silos run empty after the third. Loads of 9,807 kg of 7 mm, and then 10,000 and 9,636 kg of 9 mm, would last. This is rare: of 2,825 small drawn farms that ran short, 6 needn't have.
4. **A column named `Arrives` or `arrival` is ignored without a word,** since it passes for one of your own. In the example without handling.csv, give M6 an `Arrives` of 2027-05-01. It's fed from January, and ends at 4,676 g where `arrives` gives 3,169 g. An `Ordered.csv` is passed over in the same way, where file names have case. Should near misses be refused?
5. **A `harvest_g` with its thousands marked is read as a few grams.** With `5.200` for 5200 in the example, M1 and M2 get no feed, and are harvested after their fast, at 2,850 and 2,400 g. The same goes for `5,200` in a file with semicolons. There's no warning.
6. **Any amount of a size on order moves a pen to it.** A pen of 150,000 fish of 1,600 g, with 90,000 kg of 7 mm in stock, moves to an empty 9 mm silo because 1,000 kg of that is on order. It runs empty in 100% of the years, which the report shows.
7. **A record that copies one year gives no warning,** as README.md says. With the example's 2025 copied twelve times, and no orders or handlings, some silo runs empty in just 0.3% of the years.
8. **Some monthly records are refused,** with "needs two years of readings". That happens to 24 readings on the first of each month, and to three years of first Mondays, which can be 35 days apart. README.md asks for two years, "at least monthly".
9. **A link that leads out of the folder is refused,** with exit 2, so two farms can't share one temperatures.csv that way. The message speaks of package.stet, and README.md doesn't mention the limit.
10. **A boat that can carry nothing isn't refused.** With `--boat 0`, every call reads `not needed`, even beside a risk of 100%. With a bag that's larger than the boat, every call reads `new, full` and brings nothing. Pens still move up in both.

## 2027-01-08, second review, at b26fdbd
One bug, in the sea's first weeks after a leap day. The code hasn't changed since the review above, so its bug and its points still stand.

### What was tried
The review above modelled a constant sea. This one looked at a sea that varies, and at how it's learned from the readings.
- 1,500 drawn farms with up to 4,500 possible years, orders, arrivals, bookings, handlings and bags. A scratch build printed each year's temperatures, and a model that was written for this review grew the fish through them and replayed the printed loads. Pellet changes, risks, silo totals, harvest weeks and booked weights all agreed. No `new` load was above the accepted risk where a full silo would have met it. A build without AVX-512 gave the same reports.
- 4,000 drawn farms with 4,097 to 30,000 years, where the program guesses which calls to keep. A build that never guesses gave the same reports. The 2,046 without `--bag` matched bb22b63, from before that option. 2,712 were run again with their first calls ordered as printed, and only the Boat column changed.
- Records of a known sea, from 2 to 40 years long, read daily, weekly or monthly, and with gaps, a trend, a faulty last reading or a last reading around a leap day.
- Spaces in column names, blank columns, notes that hold separators and line breaks, mixed decimal marks, other encodings and odd numbers. Each was read rightly or refused, except that a no-break space after `arrives` hides that column, as in point 4 above.
- 135,000 handlings, an appetite table of 8,000 by 221, and 30 silos. None took over 2 s, and nothing panicked.

### Bug: a last reading on 29 February sends the forecast's sea far past it
- **Input.** Add the rows `2024-02-28,5.3` and `2024-02-29,3.3` to the example's temperatures.csv. Run with `--start 2024-03-01 --boat 150000 --weeks 4`.
- **Right answer.** About 30,000 kg on 2024-03-15. A leap day is a day like its neighbours, and the same two readings ask for 32,471 kg if they're dated a day earlier, and 27,036 kg if a day later. Keeping them and adding `2024-03-01,3.3`, which says that the cold has lasted, asks for 27,866 kg.
- **What it did.** The call on 2024-03-15 reads `not needed`, with a risk of 0.1% for each silo. The possible years average about 1.7 °C colder in mid-March than with either neighbouring date. With the first three calls ordered as printed, adding that reading for 1 March turns the 0.1% into 89.5%, 92.9% and 91.5%. The only warning is the one for a short record, which all these runs have.
- **How far it reaches.** A drop of one degree, to 4.3, asks for 19,791 kg against 33,320 and 29,326 kg, and a rise asks for too much. It takes a jump on that day that's large beside the spread between years. Drawn seas that change smoothly showed little difference. The next leap day is in 2028.

### For the owner to decide
"The example" is run as in the review above. The drawn seas in 11 and 12 have a spread of 1 °C, and a correlation of 0.97 from one day to the next. For each of 40, the first six weekly loads of the example's pens were planned from the thinner record, put on order, and run again with the fuller one. The risks are those for 9 mm.

11. **A record with few winters gets no warning.** Twenty years of weekly readings from May to October, with only the last two years whole, count as more than 10 years. But a January forecast rests on two winters. A printed risk of 1% was up to 80% with all the winters, though usually 1 to 3%. Should the warning go by the thinnest season?
12. **Monthly readings understate the next weeks' risk,** with no warning. With 20 years of readings 30 days apart, a printed 1% in the second and third weeks was usually 3% with the daily readings, and up to 10.5%. Weekly readings gave 1.4%, and up to 2.5%.
13. **A mistyped year passes without a word,** since rows outside the forecast are allowed. Should the heading count them?
    - In the example, book `M1,2072-06-14,60000` for 2027-06-14. M1 is never harvested and grows to 14,440 g, and 5,180,581 kg of 9 mm is shipped where 3,259,613 kg would do. No line mentions the booking.
    - An order that's dated January 2026 for January 2027 is dropped, and its feed is asked for again.
14. **A pen that was booked out before the start is still fed,** as README.md implies. With `M1,2027-01-07,all` in the example, M1 eats until June. Its `fish` can't be set to 0, and taking it out of pens.csv means deleting its past bookings and handlings too.
15. **Pens move to a silo that can hold nothing.** Add `12,3000,0,0` to the example's silos.csv, as for a silo that's out of use. All six pens are told to move to 12 mm, and none of it is ever shipped. From 2027-11-15 the calls read `not needed`, beside a risk of 100%.
16. **A fast for harvest begins again at each run.** Give the example's M1 5,250 g, and leave out ordered.csv and `--first-call`. It's harvested in week 2 with `--start 2027-01-08`, and in week 3 with `--start 2027-01-11`. Only a booking holds the date.
