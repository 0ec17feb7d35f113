# Notes

## Rules that must always hold
1. Panels never overlap, and there's always a gutter between them.
2. An edit that would squeeze a panel away is refused, and an edit that's refused changes nothing.
3. Reading order lists every panel once, taking the upper or right side of each cut first. For a new "/", that's the half on the side of the panel's top right corner. Sliding or turning a cut never changes the order, so a turn is refused if the side that's read first would be neither the upper nor the right one.
4. A balloon's centre is always inside its panel. No cut or rejoin loses a balloon, and no slide or turn transfers one to another panel.
5. A pushed balloon never goes further than its centre had to, plus its own longer side, with distances rounded up.
6. I'm warned of every balloon near the binding, of every two-page picture whose pages don't face each other, of every cut that would be read the other way round if drawn afresh, and of nothing else.
7. A book that I save always opens again, as the same book, in this version and every later one.
8. No id is given out twice, even after going back.
9. Going back lists just the pages that are new, or whose side, panels, balloons, gutters or pictures changed.
10. No call, and no bytes however damaged or forged, give me a book that breaks a rule. Nor do they end the drawing program or hang it, unless memory runs out.

## Other rules
**Cuts and rejoins**
- A cut that misses its panel is refused as `would_squeeze`.
- A cut that's at most 45° from level gets the row gutter, and a steeper one the column gutter. The gutter is centred on the line, and measured at right angles to it.
- A panel's top right corner is compared exactly with the line of a "/", and not with its gutter. So a corner that the gutter takes away still decides which half is first.
- A turn that would both squeeze a panel away and be a `backward_turn` is refused as `would_squeeze`. If it would squeeze several, it names the one that's read first.
- The half of a cut panel that's read first keeps its id, and so does the first of two rejoined panels.
- A page that has given out all 2^63 of its ids refuses more cuts and balloons as `out_of_range`.
- Two panels that share a border but aren't read one after the other can't be rejoined, since that could reorder the panels between them. Rejoin those first. That includes the middle and the last of three strips between "/" cuts, if the middle one is read first.
- A rejoin that would trim a corner is refused as `no_whole_border`, however small the sliver, and even if no third panel touches the cut. That can happen where two cuts fan out from one point of the frame, so that their gutters overlap.
- An outline may start at any of its corners, and an edit may change which, even for a panel that keeps its shape.

**Balloons and pictures**
- A balloon counts as the box around it. It may stick out of its panel.
- A push goes to the nearest whole-number position, so it may not leave a slanted cut at quite a right angle. How far the centre had to go is measured to a whole-number position too. Sliding or turning the cut back doesn't bring the balloon back.
- A push ignores other balloons, since letterers often overlap them on purpose. So two can land on the same spot, with no warning.
- A balloon whose centre is exactly on a new cut goes to the side that's read first.
- A panel's balloons are listed in the order that they were added, and a rejoin puts the earlier panel's first.
- The book is bound on the right. A balloon that only touches the binding zone isn't warned of.
- A two-page picture names its right page and its left page. It may be added while they don't face, and is then warned of. One that's added twice is listed once, in its first place.

**Saves**
- A save records which ids have been given out, also on pages that are gone. So after going back, a book saves to other bytes than the save it went back to, if it has given out an id that the save hadn't.
- Going back lists a page if anything that `panels` or `gutters` returns for it differs, even just a gutter's `through` or the corner that an outline starts at. A page isn't listed for moving to another place on the same side, even if that splits its picture, or for a change in the order of the pictures.
- The id of a panel, a cut or a balloon on a page that's gone is refused as `unknown_page`.
- A save that's damaged is refused as that, even if it also has a later version number or another format.
- A forged save is accepted if its book breaks no rule, even if no calls could have made that book. So a "/" may have either side first. And if it says that a page has used up its ids, going back to it leaves that page without any for good.
