# Notes

## Open questions about the spec
None.

## Rules that must always hold
These hold for plain charts and for overviews, split or not, unless a rule names one kind. Rules about distances hold to within the tolerance that README.md states.

1. No two circles in the same group overlap, or come closer than the padding I asked for.
2. Every circle stays inside its group's, with the padding to spare, and the whole chart is on my canvas.
3. A leaf or any other solid circle with twice the total has twice the area, whatever kinds the two are and whichever groups they're in.
4. Every positive leaf is shown exactly once. In a plain chart it has one circle, and in an overview it's counted in one solid circle if it's within the start.
5. I'm never offered a label that sticks out of its circle, whether it's centered or a title.
6. A title is centered left to right on its circle, and is never nearer to the circle's top than the inset.
7. Zooming to a group puts it in the middle of the canvas, as large as will fit.
8. With a smallest radius and a level to spare, a start that has weight is open, unless the padding doesn't fit its split. So a reader who keeps opening circles reaches every positive leaf, exactly once.
9. Weights in exactly the same proportions give the same plain chart.

## Other rules that a user would notice
### Trees and charts
- A leaf that has both a bad weight and a bad parent is refused for its weight.
- The same tree, canvas and padding always give the same chart.
- Padding that's too crowded for the smallest leaves is refused without trying larger ones, so a chart's own `padding` may be refused if it's asked for.
- The search for a scale stops at the first rearrangement that it closes in on. With a padding near the most that fits, leaves have had a fifth of the radius that one more unit of padding gives them.
- A small group isn't always as tight as it could be. Nine equal leaves cover 45% of their group, where seven cover 78%.
- A tree with no positive leaf packs whatever its padding, with a `unit_radius` of 0.
- The tolerance is between a circle and its own group. Rounding can add up against a group that's tens of thousands of levels above it, but not against the canvas.
- A circle with less than 1e-10 of its group's radius is given up to that much room, so its gaps are wider by as much.
- A leaf that's over 1e500 times lighter than the heaviest still has a circle, but its radius may round to zero.

### Labels and titles
- A label whose corners just touch the rim fits.
- A `LabelSize` that's negative or not a number is the caller's bug, and panics.
- A large inset can put a title below its circle's center.
- A bad inset is refused before anything is measured, even if there would be no title.

### Overviews
- A request with several faults is refused for the first, in the order canvas, padding, cut-off or radius, levels, start and total. `pack` also names the canvas before the padding.
- A total is its members' totals added up as floats, in id order. So leaves of 0.1 and 0.2 make a group that isn't small at a cut-off of 0.30000000000000004.
- Unless it's split, an overview's circles are in the order of their ids, and a rest circle comes just after its group. A rest circle is placed before any leaf or group of its own size.
- A closed start has no gaps, so it fits any padding, and reports the padding that was asked for as its gap.
- A start with no weight has a `unit_radius` of 0, whatever the padding. A smallest radius gives it an infinite cut-off.
- The start's own total is a candidate for the cut-off, so a start that has to stay closed usually reports that, and not infinity. Totals below the last level are candidates too. Zero isn't one.
- A start that the chosen cut-off closes is split even if a lower one that the search passed over would have served. Only the start is ever split.
- The padding fits a split just when `pack` accepts it for leaves of the runs' totals. No split into fewer runs is tried.
- A rest circle belongs to any tree that begins with the very nodes that its overview was made from. So it can still be opened after nodes are added, and it keeps its members, but it's refused by a tree that was rebuilt with another name or weight.
- An opened rest circle is an open or closed group with its group's id, and stands for that group. To open it again, keep the start, since that id would open the whole group.
