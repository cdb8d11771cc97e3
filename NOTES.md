# Notes

## Open questions about the spec
None.

## Rules that must always hold
1. No two circles in the same group overlap, or come closer than the padding I asked for.
2. Every circle stays inside its group's, with the padding to spare, and the whole chart is on my canvas.
3. A leaf with twice the weight has twice the area, whichever groups the two are in.
4. In a plain chart, every leaf with a positive weight has exactly one circle.
5. I'm never offered a label that sticks out of its circle, whether it's centered or a title.
6. Zooming to a group puts it in the middle of the canvas, as large as will fit.
7. In an overview, every positive leaf within the start is counted in exactly one solid circle.
8. A solid circle with twice the total has twice the area, whatever its kind.
9. An overview's circles keep rules 1, 2, 5, 6 and 10, as any chart's do.
10. A title is centered left to right on its circle, and is never nearer to the circle's top than the inset.
11. With a smallest radius and a level to spare, a start that has weight is open, unless the padding doesn't fit its split. So a reader who keeps opening circles reaches every positive leaf, exactly once.
12. A split overview keeps rules 7, 8 and 9, as any overview does.
13. Weights in exactly the same proportions give the same plain chart.

Rules about distances hold to within the tolerance that README.md states.

## Other rules that a user would notice
- The same tree, canvas and padding always give the same chart. Siblings of equal size are placed in the order they were added.
- Padding that can't fit is refused, and never quietly reduced. No other sizes are tried first, though larger leaves have packed with up to 10% more, so a chart's own `padding` may be refused if it's asked for.
- The search for a scale stops at the first rearrangement that it closes in on. With a padding near the most that fits, leaves have had a fifth of the radius that one more unit of padding gives them.
- A small group isn't always as tight as it could be. Nine equal leaves cover 45% of their group, where seven cover 78%.
- The package has no fonts, so the caller measures each label.
- A tree with no positive leaf packs to a chart with no circles, whatever its padding, with a `unit_radius` of 0. It has no view to zoom to.
- With no padding, a group with one member has the same circle as that member.
- A chart that would break rule 1 or 2 is never returned. That would be a bug in the package, and `pack` panics.
- The tolerance is between a circle and its own group. Rounding can add up against a group that's tens of thousands of levels above it, but not against the canvas.
- A positive padding under 1e-50 of the root's radius is raised to about that.
- A circle with less than 1e-10 of its group's radius is given up to that much room, so its gaps are wider by as much.
- A leaf that's over 1e500 times lighter than the heaviest still has a circle, but its radius may round to zero.
- A label whose corners just touch the rim fits. A `LabelSize` that's negative or not a number is the caller's bug, and panics.
- A title goes as high as rules 5 and 10 allow. So a wide one sits lower than its inset, with its top corners on the rim, and a large inset can put one below the circle's center. If no height keeps both rules, there's no title.
- A bad inset is refused before anything is measured, even if there would be no title.
- A total is its members' totals added up as floats, in id order. So leaves of 0.1 and 0.2 make a group that isn't small at a cut-off of 0.30000000000000004.
- Unless it's split, an overview's circles are in the order of their ids, and a rest circle comes just after its group. A rest circle is placed before any leaf or group of its own size.
- A closed start has no gaps, so it fits any padding, and reports the padding that was asked for as its gap.
- A start with no weight has a `unit_radius` of 0, whatever the padding. A smallest radius gives it an infinite cut-off.
- The start's own total is a candidate for the cut-off, so a start that has to stay closed usually reports that, and not infinity. Totals below the last level are candidates too. Zero isn't one.
- A start is split whenever the chosen cut-off closes it, even if a lower one that the search passed over would have served. Only the start is ever split.
- The padding fits a split just when `pack` accepts it for leaves of the runs' totals. No split into fewer runs is tried.
- A rest circle belongs to any tree that begins with the very nodes that its overview was made from. So it can still be opened after nodes are added, and it keeps its members, but it's refused by a tree that was rebuilt with another name or weight.
- An opened rest circle is an open or closed group with its group's id, and stands for that group. To open it again, keep the start, since that id would open the whole group.
