# Reviews

## 2027-01-07, of the package with overviews and titles
**No bug found.**

### What was tried
All of it through callers that aren't committed.
- **Charts:** about a million generated trees of up to 400 leaves, with ties, near ties, zeros, weights from 1e-304 to 1e304, very thin canvases, and paddings from none to just the most that a refusal names. Comparing every pair found no overlap and no circle outside its group. Nothing panicked, and the widest gap was 13% over the padding.
- **Large charts:** 26 mixes of 100,000 weights, such as giants among specks, took under a second each. A million leaves took up to 12 seconds near the most padding. A tree 300,000 levels deep stayed inside its root.
- **Overviews:** about 320,000 at a smallest radius, opening groups and rest circles as a reader would. Totals, counts and the chosen cut-off kept the rules. A rest circle still opened after its tree grew, and another tree refused it.
- **Titles and views:** those overviews' titles, whole and zoomed, agreed with a separate formula. A view that isn't a number, an infinite box, a zoom past `max_zoom` and odd arguments to the demo all did no harm.

### For the owner to decide
Each of these keeps the rules as they're written, but could hurt a user.
1. **A large group may never open, even if no two of its members are equal.** Take 70,000 leaves weighing 1 to 70,000, or 30,000 weighing 30,000 to 59,999, on 900 by 900 with padding 2 and a smallest radius of 3. The overview is one closed circle, and opening it gives the same again, so a reader never reaches a leaf. README.md and NOTES.md warn of this only for equal members.
2. **A start can stay closed though a cut-off that opens it serves.** Leaves of 1000, 1001, 1002 and 1003, on 800 by 600 with no padding and a smallest radius of 110, give one closed circle at cut-off 4006. Cut-off 1002 serves, and gives four circles. The rule allows either, since 1003 doesn't serve. About 50 of the generated overviews passed over a lower cut-off that serves, and one tree stayed closed that way.
3. **Choosing a cut-off is slow if most of a huge tree will show.** A million leaves in one group, with log-normal weights (sigma 1.5), on 9000 by 9000 with padding 1 and a smallest radius of 1, took 81 seconds. Giving the chosen cut-off took 5, and so did `pack`. At a radius of 3 on 900 by 900, where the owner asked for seconds, it does take seconds.
4. **A group and its only member get titles on the same spot.** With no padding, a root with one leaf has both at (400, 17), for 60 by 14 at inset 10 on 800 by 600. Titles may lie over each other, but a chain of folders with one member each would be unreadable.
5. **A little more padding can give far larger leaves,** as NOTES.md says and the owner has accepted. Leaves of 65, 2, 1, 1, 2, 1, 2, 2, 1, 1, 1, 1, 65, 2 and 1, on 800 by 600, have 5.8 times the radius at padding 94 that they have at 93.

## 2027-01-07, a second review, of what the first didn't try
**No bug found.**

### What was tried
All of it through callers that aren't committed.
- **Real folders:** trees of 9,000, 17,000 and 50,000 files and folders, opening every closed group and rest circle down to the leaves. At padding 2 and radius 3 on 900 by 900, each positive leaf was reached exactly once, within five openings that each took under half a second.
- **Other programs:** an importer whose `measure` counts, caches, prints or calls a port ran, proved and released. The compiler refuses a caller that forges or edits a tree's nodes, a chart or a rest circle. JavaScript and Wasm builds gave the native build's charts, labels, titles and overviews for 2,012 trees of up to 70,000 leaves.
- **One change at a time,** on about 40,000 trees: adding weightless nodes or multiplying the weights by 1,024 moved no circle, turning the canvas kept the scale, and cut-off 0 gave the plain chart. A rest circle was refused by a tree that differed in one name, parent or kind.
- **Deep zooms:** in about 890,000 views of trees whose weights span 30 orders of magnitude, no circle crossed a sibling or its group's rim by as much as a quarter of a unit, on 800 by 600.
- **Searches for a worst case:** over 30 million small charts, each changed a little from the worst so far, found no panic, no circle that stands apart from its siblings, and no group looser than nine equal leaves. About 19,000 groups of two to five tiers of sizes, with up to 140,000 leaves, took under half a second each.
- **The demo:** zoomed to each of its 58 names, it prints well-formed SVG that shows that name.

### For the owner to decide
These keep the rules too, and are numbered on from the first review's.

6. **Case 1 happens in a real folder.** At padding 4 and radius 5 on 800 by 600, a reader of the largest tree above comes to a rest circle of 17,625 files that only ever opens as one closed circle. That's 38% of the tree's files, and none of them can be reached at that radius.
7. **A circle that has to be opened can be too small to see or click.** Take a leaf of 4e9 beside a group of ten leaves of 400, on 900 by 900 with padding 2 and a smallest radius of 3. The group is closed, with a radius of 0.45. In the largest real tree's first overview, at those settings, 50 of the 445 closed groups and rest circles had a radius under 0.5, and the least was 0.03. README.md says that some circles can be smaller than the radius, but not that there's no lower limit.
8. **The weights' unit can change the chart.** On 800 by 600 with padding 2, 35 equal leaves have a radius of 39.2 if each weighs 1, 3 or 100, but 36.7 if each weighs 10. Dividing every weight by 100, as from cents to dollars, changed the leaves' radii by 1% to 6% in about one generated tree in 900.
9. **Three figures that README.md and NOTES.md give as the worst seen can be passed.**
   - A gap was 17% over its padding, where they say 15%. Take the list 2, 2, 3, 2, 2, 3, 2, 2, 2, with a group for each number, whose leaves weigh that number times each in the list. On 800 by 600, a padding of 11.047785572291831 gives a gap of 12.92.
   - A refused tree had room for 10% more padding, where they say 8%. Leaves of 1, 1, 1, 1, 3, 260, 1, 2 and 1 are refused above 109.8 on 800 by 600, but a scratch copy that tried larger leaves packed them at 121.2.
   - An overview of a million leaves took 24 seconds, where they say 17, at radius 3 on 900 by 900 with no padding. Its tree has 10,000 chains of 99 groups, with a leaf under 1 in each group and one of 10,000 to 20,000 at each chain's end. With padding 2 it took 4.
