# Notes

## Open questions about the spec
- **What if the padding can't fit?** A thousand circles can't be 20 apart on a canvas of 100. Packing fails and names the most padding that it accepts. It doesn't quietly use less. That's the gap when the leaves are dots, and larger leaves have packed with up to 8% more, so a chart's own `padding` may be refused if it's asked for. Should `pack` search other sizes before it refuses? That would be slower, and could still miss one.
- **Is the padding exact?** Leaf areas, even gaps and a full canvas can't always all be exact, since a small change of scale can rearrange a group. The padding gives way, and only upward: the chart has one gap throughout, which is at least what was asked, and reports it. The search for a scale stops at the first rearrangement that it closes in on, so with a padding near the most that fits, leaves have had a fifth of the radius that one more unit of padding gives them. Is it worth packing more times to look past that?
- **How tight must a small group be?** The spec doesn't say, and the front isn't the best for every count. Nine equal leaves cover 45% of their group, which is as large as for thirteen, where seven cover 78%. Trying several orders for small groups would be tighter, and would change most charts.
- **Who knows a label's size?** The package has no fonts, so the caller measures each label.

## Rules that must always hold
1. No two circles in the same group overlap, or come closer than the padding I asked for.
2. Every circle stays inside its group's, with the padding to spare, and the whole chart is on my canvas.
3. A leaf with twice the weight has twice the area, whichever groups the two are in.
4. Every leaf with a positive weight has exactly one circle.
5. I'm never offered a label that sticks out of its circle.
6. Zooming to a group puts it in the middle of the canvas, as large as will fit.

Rules about distances hold to within the tolerance that README.md states.

## Other rules that a user would notice
- The same tree, canvas and padding always give the same chart. Siblings of equal size are placed in the order they were added.
- A tree with no positive leaf packs to a chart with no circles, whatever its padding, with a `unit_radius` of 0. It has no view to zoom to.
- With no padding, a group with one member has the same circle as that member.
- A chart that would break rule 1 or 2 is never returned. That would be a bug in the package, and `pack` panics.
- The tolerance is between a circle and its own group. Rounding can add up against a group that's tens of thousands of levels above it, but not against the canvas.
- A positive padding under 1e-50 of the root's radius is raised to about that.
- A circle with less than 1e-10 of its group's radius is given up to that much room, so its gaps are wider by as much.
- A leaf that's over 1e500 times lighter than the heaviest still has a circle, but its radius may round to zero.
- A label whose corners just touch the rim fits. A `LabelSize` that's negative or not a number is the caller's bug, and panics.
