# Notes

## Open questions
SPEC.md is a brief, so these were decided without the owner.

- **Whose silos are they?** The pens share a feed barge, which has one silo for each pellet size. Two silos of one size are entered as one.
- **When is a pellet too large?** The planner gives each size the least mean weight that a pen must have. A pen changes size only when it has that weight in every simulated year, so the date is safe but late in a warm year. Any margin for a pen's runts belongs in that weight.
- **Do fish stop growing when a silo runs empty?** No. The forecast assumes that the farm finds emergency feed, and reports how much.
- **Do losses depend on the sea?** No. The brief names no such table, so each pen has one monthly rate, and each handling has its own loss.

## Rules that must always hold
1. Every fish is accounted for: the fish stocked equal those alive, lost and harvested, in whole numbers.
2. The boat is never asked to carry more than it can.
3. No pen is given pellets that are too large for its fish, in any simulated year.
4. Each SIMD lane gives exactly what a plain run of the same year gives.
5. Fish aren't fed while they fast for a handling or for harvest.
6. The risk of an empty silo is never hidden: it's the share of simulated years in which the printed loads fall short.

## Other rules
- The fish stocked are those in the pen at the start. Earlier losses aren't counted.
- The boat comes in the morning, before the day's feeding, and losses come after it. A month of losses is 30 days.
- A pen never moves to a smaller pellet, and may skip a size. It makes no change once it has no fish, or has its harvest weight in every year.
- A pen whose present pellet is too large for it is refused, and so is an order that's above the boat's capacity or not on a day that the boat calls.
- Any row in ordered.csv fixes that call's whole load, so a row of 0 kg cancels a call.
- Orders outside the forecast, handlings before it and readings after its start are left out. A handling after its end still has its fast.
- Appetite is interpolated between the table's rows and columns, and beyond them the edge holds. A row's fcr holds up to the next row.
- Several readings on one date are averaged, and gaps of up to 31 days are filled by a line. The sea stays between -2 and 40 °C, in steps of a tenth.
- Feed is rounded up to a whole kg for each silo between two calls. The last load only lasts to the forecast's end.
- Feed that doesn't fit in its silo goes back with the boat, and isn't put in another. Feed that's left when the last pen moves up a size stays in its silo.
