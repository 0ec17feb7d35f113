# The layout of a save

This is version 1. A *number* is a signed 64-bit integer, in two's complement, with its lowest byte first. A *list* is a number that counts its items, and then the items. There's no padding.

## The envelope
Every later version keeps this part, so that an older library can tell a later save from a damaged one.

| Offset | Bytes | What |
|-|-|-|
| 0 | 8 | `MANGASAV` in ASCII |
| 8 | 8 | The version, a number from 1 up |
| 16 | 8 | *n*, a number: the size of the contents in bytes |
| 24 | *n* | The contents |
| 24 + *n* | 4 | The CRC-32 of all the bytes before it, lowest byte first. It's that of zip, PNG and Python's `zlib.crc32` |

Nothing follows. If all of that is right and the version is above 1, the save is refused as `later_version`, whatever its contents. Anything else that departs from this page is refused as `damaged`.

## The contents
These are all numbers, in this order, with none left over.

1. **The format:** `width`, `height`, the frame's `left`, `top`, `right` and `bottom`, `row_gutter`, `column_gutter`, `smallest_panel`, `binding_zone`, and `first_page`, which is 0 for left or 1 for right.
2. **A list of next numbers.** Page ids are given out from 1 up, and this has an item for each one so far, in that order, even if the page is no longer in the book. So the next page's id is one more than the count. The item is the number that the page's next cut or balloon will get, and is at least 2. A page's first panel is number 1, and a cut's second panel gets the same number as the cut.
3. **A list of pages,** in reading order.
4. **A list of pictures,** in the order that they were added.

| Item | Its numbers |
|-|-|
| Page | Its id, and a list of its panels in reading order |
| Panel | Its id's number, a list of its borders, and a list of its balloons in order |
| Border | Its cut's id's number, *a*, *b*, *x*, *y*, and the side of the cut that the panel is on: 0 for the first, or 1 for the second |
| Balloon | Its id's number, its centre's x and y, its width and its height |
| Picture | The id of its right page, and that of its left |

### Borders
A page's cuts form a tree: one cut divides the frame, and each of its two sides is either a panel or is divided again. A panel's borders are all the cuts on the way down to it, outermost first, even those that it doesn't touch. So a cut is repeated, with the same five numbers, in every panel under it. That keeps a save about as large as its book is in memory, so a small one can't ask for a huge book.

A cut runs through (*x*, *y*). The direction (*a*, *b*) is at right angles to it, and points to its first side, with x to the right and y down. The cut has the row gutter if |*a*| ≤ |*b*|, and otherwise the column gutter.

For a cut from one point to another that's (*dx*, *dy*) away, the library takes (*a*, *b*) = ±(*dy*, −*dx*) × 2 × ⌊2,000,000 / max(|*dx*|, |*dy*|)⌋. A turn does the same, unless it's onto a parallel line, which keeps (*a*, *b*). Another program may use any length that the ranges below allow, such as (0, −4,000,000) for a level cut.

A point (*px*, *py*) is on the first side, clear of the gutter, if *a*(*px* − *x*) + *b*(*py* − *y*) ≥ ⌈gutter × ⌈√(*a*² + *b*²)⌉ / 2⌉. For the second side, negate *a* and *b*.

## What has to hold
**The format** is one that a new book accepts:
- The width, the height and both gutters are from 1 to 1,000,000, and `binding_zone` is from 0 to the width.
- The frame is within the page. `smallest_panel` is at least 3, and at most the frame's width and its height.

**Ids**
- A page's id is from 1 to the count of next numbers, and no two pages have the same one.
- The number of a panel, a cut or a balloon is at least 1, and less than its page's next number. No two panels of a page have the same one, nor two cuts, nor two balloons.
- A picture names two different pages that are in the book, and no picture is listed twice.

**The panels are the leaves of one tree,** with each cut's first side listed first:
- A page has at least one panel. The first has only borders of side 0, and the last only of side 1.
- A panel and the next start with the same borders, if any. Then they have the same cut, with side 0 in the one and side 1 in the next. Any further borders have side 1 in the one, and side 0 in the next.

**Shapes**
- Every x and y is from −1,000,000 to 1,000,000. A balloon's width and height are from 1 to 1,000,000.
- The greater of |*a*| and |*b*| is from 2,000,000 to 4,000,000. The first side is the upper or the right one: *b* < 0 or *a* > 0.
- What a panel's borders leave of the frame has room for a circle as wide as `smallest_panel`.
- A balloon's centre is in its panel, or on its edge.

## An example
These are the contents for one B5 page, cut through (0, 800) and (1820, 800), with a balloon in its upper panel.

    1820 2570  120 170 1700 2400  60 25 150 180 0     the format
    1  4                                              one page id so far, whose next number is 4
    1                                                 one page
      1 2                                             page 1, of two panels
        1   1  2 0 -3996720 0 800 0                   panel 1, on the first side of cut 2,
            1  3 900 500 240 380                        with balloon 3
        2   1  2 0 -3996720 0 800 1                   panel 2, on its second side,
            0                                           with no balloons
    0                                                 no pictures
