# Reviews

## 2027-01-08, after turning a cut was added (8b77765)
**No bug found.**

### What I tried
All of it was through the C++ class, on a release that was built as README.md says.
- README.md's examples, and the header in C++20, in two files and in a shared library.
- About 6,700 random books of 120 steps each: cuts, slides, turns, rejoins, balloons, pages, pictures, saves and goings back. The formats were B5, two tiny ones, two of 1,000,000 square and one of 1,000,000 by 20, and most used a coarse grid, for ties. A separate checker judged the outlines, overlaps, areas, lists of pushed balloons and of pages to redraw, warnings and fresh ids. Each turn was repeated with its points swapped, and each refusal had to leave the save as it was. A fifth of it ran with the address and undefined-behaviour sanitizers on the C++ side.
- About 200,000 forged saves with good checksums. Each was refused, or saved to the same bytes again and could be edited. Also an empty save, one doubled, one cut short at every length, and arguments at the ends of 64 bits.
- Large books. One of 10,000 pages goes back in 0.6 s. A turn takes 0.8 s around a 500-sided panel, and 60 ms over 10,000 balloons. A rejoin among 1,000 strips takes 0.2 s.

### For the owner to decide
README.md or NOTES.md allows each of these, but each could hurt a user. Each starts from one blank page of README.md's B5 format.

1. **A turn can leave the left or the lower panel read first, with no warning.** Cut through (0,1200) and (1820,1200), and turn onto (900,2400) and (901,170). The page is two columns, upright to the eye, and the left one is first. Or cut through (900,0) and (900,2570), and turn onto (120,1201) and (1700,1200). It's two tiers, and the lower is first, though a new cut on that line reads the upper first. The ticket asks for the order to stay, and a "/" may have either side first, but a reader would go the other way. Should there be a warning?
2. **Some borders can't be straightened.** In either page of item 1, turning the last tenth of a millimetre, to upright or to level, is refused as `backward_turn`, which the ticket doesn't have. It also happens with no earlier turn: cut through (1000,2400) and (1750,200), and turn onto (1300,0) and (1300,2570). README.md's advice, to turn the other way round in steps, makes the two panels change places. This is the open question in NOTES.md.
3. **Pushed balloons can hide each other.** Cut through (0,1200) and (1820,1200), add balloons of 240 by 300 at (900,700) and (900,1050), and slide to (0,600). Both land on (900,420). They're listed as pushed, but there's no warning, and sliding back leaves them there.
4. **A balloon can be left across a gutter, unlisted.** With that cut and a balloon of 240 by 380 at (900,900), slide to (0,930). Nothing is listed, and the balloon reaches 130 into the lower panel. One unit further, it jumps by 191.
5. **Two panels that have a whole border to themselves can't always be rejoined.** With that cut, cut the upper panel through (120,700) and (700,170). The two large panels are refused as `not_consecutive`, since the corner is read between them. Or cut it through (120,1200) and (1700,500) instead: the wedge and the lower panel are refused as `no_whole_border`. The way round is to rejoin and redraw the other cut, which loses a panel's id.
6. **Going back accepts another book's save,** if the format is the same, and replaces the whole book. The ids coincide, so artwork that's kept by id lands in the wrong panels.
7. **Going back can change the book and list nothing.** That's so when it only takes away a two-page picture, or the last page. A caller that redraws just the listed pages goes on showing them.
8. **A forged save can stop a page's edits for good.** Go back to one that gives the page 2^63 − 1 as its next number, and then to a good save. A cut on that page is still refused as `out_of_range`.
