# Notes

## Open questions
SPEC.md is a brief, so these were decided without the owner.

- **Whose silos are they?** The pens share a feed barge, which has one silo for each pellet size. Two silos of one size are entered as one.
- **When is a pellet too large?** The planner gives each size the least mean weight that a pen must have. A pen changes size only when it has that weight in every simulated year, so the date is safe but late in a warm year. Any margin for a pen's runts belongs in that weight.
- **Do fish stop growing when a silo runs empty?** No. The forecast assumes that the farm finds emergency feed, and reports how much.
- **Do losses depend on the sea?** No. The brief names no such table, so each pen has one monthly rate, and each handling has its own loss.

## Rules that must always hold
1. Every fish is accounted for: the fish stocked equal those alive, lost and harvested, in whole numbers.
2. The boat is never asked to carry more than it can.
3. No pen is given pellets that are too large for its fish, in any simulated year.
4. Each SIMD lane gives exactly what a plain run of the same year gives.
5. Fish aren't fed while they fast for a handling or for harvest.
6. The risk of an empty silo is never hidden: it's the share of simulated years in which the printed loads fall short.
