# manga

A library for C++ drawing programs that lays out the pages of a manga. It cuts panels along straight lines, slides and rejoins cuts, and inserts pages. It keeps the gutters, the speech balloons and the right-to-left reading order consistent as it does, and warns of balloons near the binding and of two-page pictures that no longer face each other. The drawing program keeps the artwork.

## Using it
```cpp
#include <iostream>

#include "manga.hpp"

int main() {
  manga::Format format{};  // B5, in tenths of a millimetre
  format.width = 1820;
  format.height = 2570;
  format.frame = {120, 170, 1700, 2400};
  format.row_gutter = 60;
  format.column_gutter = 25;
  format.smallest_panel = 150;
  format.binding_zone = 180;
  format.first_page = manga_PageSide_left;

  manga::Book book(format);
  auto page = book.insert_page(0);
  auto split = book.cut(book.panels(page).at(0).id, {0, 900}, {1820, 750});
  book.add_balloon(split.first, {{900, 500}, 240, 380});

  try {
    book.slide(split.cut, {0, 1200});
    book.slide(split.cut, {0, 100});
  } catch (const manga::Refused &refused) {
    std::cout << refused.what() << '\n';  // that would squeeze panel 1 away
  }

  for (const auto &panel : book.panels(page)) {  // In reading order
    for (auto corner : panel.outline) std::cout << corner.x << ',' << corner.y << ' ';
    std::cout << "with " << panel.balloons.size() << " balloon(s)\n";
  }
}
```
Save that as example.cpp, and build it from this folder:

    stet release manga.stet --lib c -o dist/c
    c++ -std=c++17 -Idist/c -Ihosts/cpp example.cpp dist/c/libmanga.a -o dist/example

hosts/cpp/demo.cpp builds the same way, and writes an SVG of two facing pages as they're edited.

| Call | What it does |
|-|-|
| `insert_page(position)` | Inserts a page of one panel after that many others |
| `cut(panel, from, to)` | Cuts a panel along the line through two points |
| `slide(cut, through)` | Moves a cut, without turning it, to run through a point. Returns the balloons that it pushed |
| `rejoin(one, other)` | Joins two panels that are read one after the other, and have a whole cut to themselves |
| `add_balloon`, `place_balloon`, `remove_balloon` | Edit a panel's balloons |
| `add_picture`, `remove_picture` | Say which pairs of pages share a picture |
| `panels(page)`, `gutters(page)` | Return outlines, which are convex and clockwise |
| `reading_order()`, `list_pages()` | List all the panels, and all the pages with their sides |
| `warnings()` | Lists the balloons near the binding, and the pictures whose pages don't face |

Positions are whole numbers in any unit, from the page's top left corner, and at most 1,000,000 from 0. A refused call throws `manga::Refused` and changes nothing. The generated dist/c/manga.h describes each call and each field of the format, and NOTES.md has the smaller rules.

## What's proved
- Panels never overlap. Any two have all their corners on opposite sides of a cut, at least its gutter apart, and inside the frame.
- Every panel's borders leave room for a circle as wide as `smallest_panel`, to within a millionth of a unit. A refused edit changes nothing.
- `reading_order` lists every panel of the book once. On a page, everything on the upper or right side of a cut comes before everything on its other side.
- After a slide, every panel has the balloons that it had before. A cut gives each balloon to the half on its side of the line, and a rejoin keeps both panels' balloons.
- The warnings are exactly the balloons that reach into the binding zone, and the pictures whose pages don't face each other.

These are checked on every call, and it's proved that no edit skips the check:
- A balloon's centre is inside its own panel, and so in no other.
- A rejoin covers both panels, and leaves every other panel's outline alone.

## What's only tested
Random edits are compared with a plain model, for these:
- An outline fills all the room that its cuts leave, and the panels and gutters add up to the frame.
- An edit is refused only when it has to be.
- Only the balloons that had to move did, and the call lists just those.
- The calls that list panels, gutters and the reading order give them in the page's order, with exact corners turned into doubles.

Example tests cover where a pushed balloon lands, the checks on a format, the order of pages in `reading_order`, and the C++ class. The process aborts if memory runs out, or if one of the library's checks on its own geometry fails, which no test has made happen.
