# Notes

## Rules that must always hold
1. Every fish is accounted for: on every morning, the fish that have arrived equal those alive, lost and harvested, in whole numbers.
2. In every possible year, a booking takes exactly the fish booked, or all that are left, on its date.
3. Fish aren't fed before they arrive, after they're harvested, or while they fast for a handling, a booking or harvest.
4. No pen is given pellets that are too large for its fish, in any simulated year.
5. At a call that's on order, no pen moves to a silo that won't last, if its present silo is safer. Each pen is judged at its turn, and one that has moved isn't moved back.
6. The boat is never asked to carry more than it can. With `--bag`, every load that isn't on order is a whole number of bags of each pellet size.
7. The risk of an empty silo is never hidden. Every printed load and risk, the last included, covers all the days until the boat's next call, and the risk is the share of simulated years in which the printed loads fall short.
8. Ordering the first calls as printed, however many, changes only the Boat column, if their risks were within the accepted risk. This covers calls that are ordered in date order.
9. An order or a handling that's given twice is never counted twice.
10. Each SIMD lane gives exactly what a plain run of the same year gives.

## Other rules
### The files
- Two silos of one pellet size have to be entered as one.
- A pen whose present pellet is too large for it is refused, and so is an order that's above the boat's capacity or not on a day that the boat calls.
- Orders outside the forecast, handlings before it and readings after its start are left out. A handling after its end still has its fast.
- A blank row may have any number of cells, and spaces in them. It's split by its file's separator, so `;;` is refused in a file with commas.
- In booked.csv, `all` is written in small letters.
- In appetite.csv, a weight has to use its file's decimal mark, and `1.000` between semicolons is refused. The other numbers may use either mark.

### The sea
- Several readings on one date are averaged. The sea stays between -2 and 40 °C, in steps of a tenth.
- A last reading on 29 February counts toward the normal and the spread as its year's 1 March. An earlier leap day stays out of both.
- Where the years' readings agree almost exactly, so do the possible years, and they start near the normal rather than at the latest reading.
- How long a warm or cold spell lasts is measured between readings 30 days apart. If those aren't clearly alike (a correlation of 0.25), it's measured over the most days for which they are.

### The fish
- The boat and any booking come in the morning, before the feeding. The day's losses, including a handling's, come after it.
- Losses don't depend on the sea. Each pen has one rate for a month of 30 days, and each handling has its own loss. Losses before the start or the pen's arrival aren't counted, so the fish stocked are those in the pen then.
- Appetite is interpolated between the table's rows and columns, and beyond them the edge holds. A row's fcr holds up to the next row.
- Fish keep growing when a silo runs empty. The forecast assumes that the farm finds emergency feed.
- A booking that finds no fish still has its row. A pen that's partly harvested by a booking, and then loses the rest, shows `all lost` in HARVEST WEEKS.

### Pellets
- A pen may skip a size. It makes no change once it has no fish, or once it's past its bookings and has its harvest weight in every year. It may change on the morning that it arrives, and during the fast for a number of fish, even if that number will empty it.
- A pen that arrives between two calls counts against its silo's stock at the first of them, when another pen asks to move up to that silo.

### Loads
- Feed is rounded up to a whole kg for each silo between two calls.
- If even a full silo can't meet the accepted risk, the load lasts or fills the silo in all but the accepted number of years.
- Feed that doesn't fit in its silo goes back with the boat, and isn't put in another. Feed that's left when the last pen moves up a size stays in its silo.
- Bags are left ashore one at a time, each from the size that then lacks the fewest kg of its feed until the next call. Ties go to the size that then lacks least of its whole amount, and then to the smallest pellet.
- The room that's kept for rounding at a later call is a bag less 1 kg, for each size but one that's eaten then or has to come early. It's kept at every such call, whatever earlier bags left over.
