# Reviews

## 2027-01-07, of the package with overviews and titles
**No bug found.**

### What was tried
All of it through callers that aren't committed.
- **Charts:** about a million generated trees of up to 400 leaves, with ties, near ties, zeros, weights from 1e-304 to 1e304, very thin canvases, and paddings from none to just the most that a refusal names. Comparing every pair found no overlap and no circle outside its group. Nothing panicked, and the widest gap was 13% over the padding.
- **Large charts:** 26 mixes of 100,000 weights, such as giants among specks, took under a second each. A million leaves took up to 12 seconds near the most padding. A tree 300,000 levels deep stayed inside its root.
- **Overviews:** about 320,000 at a smallest radius, opening groups and rest circles as a reader would. Totals, counts and the chosen cut-off kept the rules. A rest circle still opened after its tree grew, and another tree refused it.
- **Titles and views:** those overviews' titles, whole and zoomed, agreed with a separate formula. A view that isn't a number, an infinite box, a zoom past `max_zoom` and odd arguments to the demo all did no harm.

### For the owner to decide
Each of these keeps the rules as they're written, but could hurt a user.
1. **A large group may never open, even if no two of its members are equal.** Take 70,000 leaves weighing 1 to 70,000, or 30,000 weighing 30,000 to 59,999, on 900 by 900 with padding 2 and a smallest radius of 3. The overview is one closed circle, and opening it gives the same again, so a reader never reaches a leaf. README.md and NOTES.md warn of this only for equal members.
2. **A start can stay closed though a cut-off that opens it serves.** Leaves of 1000, 1001, 1002 and 1003, on 800 by 600 with no padding and a smallest radius of 110, give one closed circle at cut-off 4006. Cut-off 1002 serves, and gives four circles. The rule allows either, since 1003 doesn't serve. About 50 of the generated overviews passed over a lower cut-off that serves, and one tree stayed closed that way.
3. **Choosing a cut-off is slow if most of a huge tree will show.** A million leaves in one group, with log-normal weights (sigma 1.5), on 9000 by 9000 with padding 1 and a smallest radius of 1, took 81 seconds. Giving the chosen cut-off took 5, and so did `pack`. At a radius of 3 on 900 by 900, where the owner asked for seconds, it does take seconds.
4. **A group and its only member get titles on the same spot.** With no padding, a root with one leaf has both at (400, 17), for 60 by 14 at inset 10 on 800 by 600. Titles may lie over each other, but a chain of folders with one member each would be unreadable.
5. **A little more padding can give far larger leaves,** as NOTES.md says and the owner has accepted. Leaves of 65, 2, 1, 1, 2, 1, 2, 2, 1, 1, 1, 1, 65, 2 and 1, on 800 by 600, have 5.8 times the radius at padding 94 that they have at 93.
