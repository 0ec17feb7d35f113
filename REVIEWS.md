# Reviews

## 2027-01-08, after turning a cut was added (8b77765)
**No bug found.**

### What I tried
All of it was through the C++ class, on a release that was built as README.md says.
- README.md's examples, and the header in C++20, in two files and in a shared library.
- About 6,700 random books of 120 steps each: cuts, slides, turns, rejoins, balloons, pages, pictures, saves and goings back. The formats were B5, two tiny ones, two of 1,000,000 square and one of 1,000,000 by 20, and most used a coarse grid, for ties. A separate checker judged the outlines, overlaps, areas, lists of pushed balloons and of pages to redraw, warnings and fresh ids. Each turn was repeated with its points swapped, and each refusal had to leave the save as it was. A fifth of it ran with the address and undefined-behaviour sanitizers on the C++ side.
- About 200,000 forged saves with good checksums. Each was refused, or saved to the same bytes again and could be edited. Also an empty save, one doubled, one cut short at every length, and arguments at the ends of 64 bits.
- Large books. One of 10,000 pages goes back in 0.6 s. A turn takes 0.8 s around a 500-sided panel, and 60 ms over 10,000 balloons. A rejoin among 1,000 strips takes 0.2 s.

### For the owner to decide
README.md or NOTES.md allows each of these, but each could hurt a user. Each starts from one blank page of README.md's B5 format.

1. **A turn can leave the left or the lower panel read first, with no warning.** Cut through (0,1200) and (1820,1200), and turn onto (900,2400) and (901,170). The page is two columns, upright to the eye, and the left one is first. Or cut through (900,0) and (900,2570), and turn onto (120,1201) and (1700,1200). It's two tiers, and the lower is first, though a new cut on that line reads the upper first. The ticket asks for the order to stay, and a "/" may have either side first, but a reader would go the other way. Should there be a warning?
2. **Some borders can't be straightened.** In either page of item 1, turning the last tenth of a millimetre, to upright or to level, is refused as `backward_turn`, which the ticket doesn't have. It also happens with no earlier turn: cut through (1000,2400) and (1750,200), and turn onto (1300,0) and (1300,2570). README.md's advice, to turn the other way round in steps, makes the two panels change places. This is the open question in NOTES.md.
3. **Pushed balloons can hide each other.** Cut through (0,1200) and (1820,1200), add balloons of 240 by 300 at (900,700) and (900,1050), and slide to (0,600). Both land on (900,420). They're listed as pushed, but there's no warning, and sliding back leaves them there.
4. **A balloon can be left across a gutter, unlisted.** With that cut and a balloon of 240 by 380 at (900,900), slide to (0,930). Nothing is listed, and the balloon reaches 130 into the lower panel. One unit further, it jumps by 191.
5. **Two panels that have a whole border to themselves can't always be rejoined.** With that cut, cut the upper panel through (120,700) and (700,170). The two large panels are refused as `not_consecutive`, since the corner is read between them. Or cut it through (120,1200) and (1700,500) instead: the wedge and the lower panel are refused as `no_whole_border`. The way round is to rejoin and redraw the other cut, which loses a panel's id.
6. **Going back accepts another book's save,** if the format is the same, and replaces the whole book. The ids coincide, so artwork that's kept by id lands in the wrong panels.
7. **Going back can change the book and list nothing.** That's so when it only takes away a two-page picture, or the last page. A caller that redraws just the listed pages goes on showing them.
8. **A forged save can stop a page's edits for good.** Go back to one that gives the page 2^63 − 1 as its next number, and then to a good save. A cut on that page is still refused as `out_of_range`.

## 2027-01-08, a second look at the same code (9c5e1c1)
**No bug found.**

### What I tried
I looked where the review above didn't, through the C++ class on a release.
- **Refusals and gutters.** About 3,000 random pages of 60 calls each, with many lines through existing corners. A model in exact fractions, which read each save as SAVE-FORMAT.md says, judged every panel's and gutter's outline, each slide's and turn's refusal and the panel that it named, and which rejoins are accepted. Where two consecutive panels alone lay along their cut, a rejoin was refused only if another gutter ran into it.
- **The version before turning** (15acf9a). It opened the save before each of those calls but the turns, and gave the same answer, panels and bytes. A slide takes as long in both.
- **The host.** Each rounding mode, floating-point traps, a static link with `-ffast-math`, a stack of 128 KB, eight threads with a book each, and a book that's handed between threads. Valgrind found no leak or bad access, and no race in the library. Memory levelled off over a million calls.
- **Slow input.** Saves of 200,000 balloons whose ids were chosen to collide open as fast as any. About 4,800 pushes into thin slanted panels, on a page of 1,000,000 square, found none that takes long. But the worst take 60 to 90 ms here, where README.md says about 25: with gutters of 1 and a `smallest_panel` of 3, cut through (0,0) and (1000000,1000000), cut the lower half through (-250000,0) and (750000,1000000), add a balloon of 8 by 2 at (437500,562500), and slide the second cut to (-7,0).

The generated manga.h lists "No id comes free again" as not proved. It is proved: in a scratch copy whose `go_back` forgot the book's own ids, `stet prove` failed on that claim.

### For the owner to decide
These go on from the eight above, and start from the same blank page. The documents allow each.

9. **Cutting off a corner can give the corner the panel's id.** Cut through (1300,170) and (1700,570). The small triangle is read first, so it keeps the id, and the other 98% of the panel gets a new one. Artwork that's kept by id goes to the triangle.
10. **A small slide can throw a balloon across the page.** Cut through (120,320) and (1700,700), add a balloon of 240 by 380 at (300,320), and slide up by 2 mm, to (120,300). The balloon lands on (1408,360), 11 cm to the right, since only that end of the wedge holds all of it. It's listed as pushed, but it may now be by another speaker, or be read before another balloon.
11. **A tenth of a millimetre can reverse a new cut's reading order.** Cut through (120,170) and (1700,2400), and cut the lower left half through (700,2400) and (700,170): its right part is read first. End that cut at (701,170) instead, and its left part is, since the triangle's "top right corner" is at the page's top left. A hand-drawn upright cut could go either way. This is item 1 without a turn.
12. **Pages that look the same can turn differently.** Make three tiers, with cuts at y = 800 and y = 1600, and turn the upper cut onto (120,800) and (1700,2000). If the upper cut was made first, it crosses the whole page and shortens the lower. If it was made second, it stops at the lower. The bottom tier loses a corner in the one case, and is untouched in the other.
13. **A refusal's text can seem to name the wrong panel.** On the ticket's tier page, slide the first cut to (0,2350). The text says "that would squeeze panel 2 away", but that's the id's number, and the panel is read third. The demo labels panels by reading order, so an artist would look at the wrong one.
14. **The frame isn't mirrored on facing pages.** Give the frame a left of 60 and a right of 1600, for a wide margin at a left page's binding. On a right page the narrow margin is at the binding, and the panels reach 120 into its zone. Only balloons are warned of.

## What the owner decided
Cases 1, 7, 10 and 13 are mended: a cut that's read backwards is warned of, going back lists a picture's pages, a pushed balloon stays near, and the refusal's text has no number. A page that's gone (case 7) is still not listed. The refusal in case 2 is a rule now, and README.md has other advice for it. The other cases stay as they are.
