# Notes

## Open questions
- **Should a pen be moved back if a later pen makes its new silo run empty?** At a call that's on order, one pen may move because the silo lasts with it, and the next because its own silo is no safer. The new silo then doesn't last, though the first pen's old one might have. The ticket takes the pens in turn, so today both move, and the shortage shows as a risk.
- **Should a jump on an earlier leap day count like one on any other day?** It's measured against a spread that leaves it out, so it makes warm and cold spells seem shorter. In the example, a dip of 2 °C on 2024-02-29 turns a risk of 11.2% into 12.3%, where either neighbouring day gives 11.4%. The ticket names only a last reading, and keeps every other answer, so this is unchanged.

## Rules that must always hold
1. Every fish is accounted for: on every morning, the fish that have arrived equal those alive, lost and harvested, in whole numbers.
2. The boat is never asked to carry more than it can.
3. No pen is given pellets that are too large for its fish, in any simulated year.
4. Each SIMD lane gives exactly what a plain run of the same year gives.
5. Fish aren't fed before they arrive, after they're harvested, or while they fast for a handling, a booking or harvest.
6. The risk of an empty silo is never hidden: it's the share of simulated years in which the printed loads fall short.
7. Ordering the first calls as printed, however many, changes only the Boat column, if their risks were within the accepted risk. This covers calls that are ordered in date order.
8. Every printed load and risk, the last included, covers all the days until the boat's next call.
9. An order or a handling that's given twice is never counted twice.
10. In every possible year, a booking takes exactly the fish booked, or all that are left, on its date.
11. The rules for arrivals and bookings change neither the report nor the speed for a farm that has none.
12. With `--bag`, every load that isn't on order is a whole number of bags of each pellet size.
13. Without `--bag`, the rules for bags change neither the report nor the speed.
14. At a call that's on order, no pen moves to a silo that won't last, if its present silo is safer. Each pen is judged at its turn.

## Other rules
- The pens share one silo for each pellet size. Two silos of one size are entered as one.
- A pellet's least weight is for the pen's mean, so any margin for runts belongs in that weight.
- Fish keep growing when a silo runs empty. The forecast assumes that the farm finds emergency feed.
- Losses don't depend on the sea. Each pen has one monthly rate, and each handling has its own loss.
- The fish stocked are those in the pen at the start, or on the morning that they arrive. Earlier losses aren't counted.
- The boat comes in the morning, before the day's feeding, and losses come after it. A month of losses is 30 days.
- A pen never moves to a smaller pellet, and may skip a size. It makes no change before it arrives, once it has no fish or is fasting for `all`, or once it's past its bookings and has its harvest weight in every year. It may change on the morning that it arrives, and during the fast for a number of fish, even if that number will empty it.
- A pen that arrives between two calls counts against its silo's stock at the first of them, when another pen asks to move up to that silo.
- A booking comes before that day's handling and losses. One that finds no fish still has its row, and `all` is written in small letters.
- A pen that's partly harvested by a booking, and then loses the rest, shows `all lost` in HARVEST WEEKS.
- A column of your own doesn't tell two equal rows apart.
- A pen whose present pellet is too large for it is refused, and so is an order that's above the boat's capacity or not on a day that the boat calls.
- Any row in ordered.csv fixes that call's whole load, so a row of 0 kg cancels a call.
- Orders outside the forecast, handlings before it and readings after its start are left out. A handling after its end still has its fast.
- A blank row may have any number of cells, and spaces in them. It's split by its file's separator, so `;;` is refused in a file with commas.
- Appetite is interpolated between the table's rows and columns, and beyond them the edge holds. A row's fcr holds up to the next row.
- Several readings on one date are averaged, and gaps of up to 31 days are filled by a line. The sea stays between -2 and 40 °C, in steps of a tenth.
- A last reading on 29 February counts toward the normal and the spread as its year's 1 March. An earlier leap day doesn't count toward them.
- Where the years' readings agree almost exactly, so do the possible years, and they start near the normal rather than at the latest reading.
- How long a spell lasts is measured between readings 30 days apart. If those aren't clearly alike (a correlation of 0.25), it's measured over the most days for which they are.
- Feed is rounded up to a whole kg for each silo between two calls.
- Bags are left ashore one at a time, each from the size that then lacks the fewest kg of its feed until the next call. Ties go to the size that then lacks least of its whole amount, and then to the smallest pellet.
- The room that's kept for rounding at a later call is a bag less 1 kg, for each size but one that's eaten then or has to come early. It's kept at every such call, whatever earlier bags left over.
- If even a full silo can't meet the accepted risk, the load lasts or fills the silo in all but the accepted number of years.
- Feed that doesn't fit in its silo goes back with the boat, and isn't put in another. Feed that's left when the last pen moves up a size stays in its silo.
