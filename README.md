# manga

A library for C++ drawing programs that lays out the pages of a manga. It cuts panels along straight lines, slides, turns and rejoins cuts, and inserts pages. It keeps the gutters, the speech balloons and the right-to-left reading order consistent as it does, and warns of balloons near the binding, of two-page pictures that no longer face each other, and of cuts that are read backwards. A book can be saved as bytes, opened again, and taken back to a save. The drawing program keeps the artwork, and the saves.

## Using it
```cpp
#include <iostream>

#include "manga.hpp"

int main() {
  manga::Format format{};  // B5, in tenths of a millimetre
  format.width = 1820;
  format.height = 2570;
  format.frame = {120, 170, 1700, 2400};
  format.row_gutter = 60;
  format.column_gutter = 25;
  format.smallest_panel = 150;
  format.binding_zone = 180;
  format.first_page = manga_PageSide_left;

  manga::Book book(format);
  auto page = book.insert_page(0);
  auto split = book.cut(book.panels(page).at(0).id, {0, 900}, {1820, 750});
  book.add_balloon(split.first, {{900, 500}, 240, 380});

  try {
    book.slide(split.cut, {0, 1200});
    book.slide(split.cut, {0, 100});
  } catch (const manga::Refused &refused) {
    std::cout << refused.what() << '\n';  // that would squeeze a panel away
  }

  for (const auto &panel : book.panels(page)) {  // In reading order
    for (auto corner : panel.outline) std::cout << corner.x << ',' << corner.y << ' ';
    std::cout << "with " << panel.balloons.size() << " balloon(s)\n";
  }
}
```
Save that as example.cpp, and build it from this folder:

    stet release manga.stet --lib c -o dist/c
    c++ -std=c++17 -Idist/c -Ihosts/cpp example.cpp dist/c/libmanga.a -o dist/example

hosts/cpp/demo.cpp builds the same way, and writes an SVG of two facing pages as they're edited.

| Call | What it does |
|-|-|
| `insert_page(position)` | Inserts a page of one panel after that many others |
| `cut(panel, from, to)` | Cuts a panel along the line through two points |
| `slide(cut, through)` | Moves a cut, without turning it, to run through a point. Returns the balloons that it pushed |
| `turn(cut, from, to)` | Moves a cut onto the line through two points. Returns the balloons that it pushed |
| `rejoin(one, other)` | Joins two panels that are read one after the other, and have a whole cut to themselves |
| `add_balloon`, `place_balloon`, `remove_balloon` | Edit a panel's balloons |
| `add_picture`, `remove_picture` | Say which pairs of pages share a picture |
| `list_pictures()` | Lists those pictures, in the order that they were added |
| `panels(page)`, `gutters(page)` | Return outlines, which are convex and clockwise |
| `reading_order()`, `list_pages()` | List all the panels, and all the pages with their sides |
| `format()` | Returns the format that the book was started with |
| `warnings()` | Lists the balloons near the binding, the pictures whose pages don't face, and the cuts that are read backwards |
| `save()` | Returns the whole book as bytes |
| `Book::open(bytes)` | Makes the book that was saved |
| `go_back(bytes)` | Makes this book read as a saved one did. Returns the pages to redraw |

Positions are whole numbers in any unit, from the page's top left corner, and at most 1,000,000 from 0. A refused call throws `manga::Refused` and changes nothing. Running out of memory ends the process. The generated dist/c/manga.h describes each call and each field of the format, and NOTES.md has the smaller rules.

The ids of pages, panels, cuts and balloons have `==`, `!=`, `<` and `std::hash`, so they can be the keys of a `std::map` or a `std::unordered_map` for a whole book. The order that `<` gives needn't be reading order.

## Turning a cut
```cpp
auto pushed = book.turn(split.cut, {0, 1000}, {1820, 1400});  // The border now falls to the right
```
The cut turns the shorter way round, and each panel stays on its own side of it. The cut and the panels keep their ids, each panel keeps its balloons, and the reading order is as it was. Cuts that end on it keep their own lines, and grow or shrink to meet it. Balloons stay or are pushed as in a slide, and turning onto a parallel line is just a slide.

The cut takes the gutter that a new cut along that line would get, and the gutter reads back as running through the first point. Otherwise the order of the points doesn't matter.

| Refusal | When |
|-|-|
| `unknown_cut`, `out_of_range`, `no_line`, `would_squeeze` | As for a slide or a cut |
| `quarter_turn` | The line is at exactly a right angle to the cut, so there's no shorter way round. Turn it in two steps |
| `backward_turn` | The side that's read first would be neither the upper nor the right one. That's when a "/" that's read from its upper left turns to upright or beyond, or one that's read from its lower right turns to level or beyond. Rejoin its panels and cut again, and the second panel then gets a new id. See "Which half is read first" |

## Saving and undoing
These lines go on from the first example.
```cpp
manga::Bytes before = book.save();  // When a drag begins
book.slide(split.cut, {0, 450});    // This pushes the balloon
manga::Bytes after = book.save();

for (auto changed : book.go_back(before)) {  // Undo, and the balloon is back where it began
  std::cout << "redraw page " << changed.number << '\n';
}
book.go_back(after);  // Redo

try {
  manga::Book opened = manga::Book::open(after);  // Another day, from the drawing program's file
  std::cout << "pages are " << opened.format().height << " high\n";
} catch (const manga::Refused &refused) {
  std::cout << refused.what() << '\n';
}
```
A save is the same on any machine, and every later version of the library will open it. SAVE-FORMAT.md gives its layout. An opened book is the saved one, down to the ids that it will give out next.

`go_back` takes a save that's earlier or later. It lists, in reading order, the pages that weren't in the book just before, those whose side, panels, balloons or gutters now read back differently, and those of each picture that it adds or takes away. A page that's gone isn't listed, so ask `list_pages()` again after going back.

Nothing new ever gets an id that this book or the saved one gave out, so artwork can be kept by id, also for what was undone.

| Refusal | When |
|-|-|
| `damaged` | The bytes aren't a save, were cut short, added to or changed, or describe a book that breaks a rule. Nothing is repaired |
| `later_version` | The save is intact, but of a later version. Keep the file, and update the program |
| `other_format` | `go_back` was given a save whose format differs in any field |

**The library can't tell whose save it is.** `go_back` accepts any save of the same format, and separate books, or copies of one that were edited apart, can give different things the same id. So only go back to a book's own saves, and undo with `go_back`, since `open` knows nothing of the ids that were given out after the save.

## Which half is read first
A level cut is read upper half first, and an upright one right half first. If a cut falls to the right, its upper right half is first.

For a "/", which rises to the right, it's the half on the same side of the line as the panel's top right corner. That's the corner, of the panel's own outline just before the cut, whose x minus y is greatest. If the line runs through such a corner, or between two that tie, the upper half is first up to 45° from level, and the right half beyond.

The side is settled when the cut is made, and no later slide, turn, cut or rejoin changes it.

So an edit can leave a "/" that's read backwards: its other side would be first if it were drawn afresh on its line, across the area that it now divides. That area is the frame, less what the cuts that it's nested in take off, gutters included. `warnings().backward_cuts` lists those cuts, page by page in the order of the gutters, also in a book that was opened.

To cure that warning, or to get a line that's refused as a `backward_turn`, rejoin the cut's two panels and cut again. If other cuts are in the way of that, rejoin those first. The second panel then gets a new id, and so does the cut. The first panel's id goes to the half that's now read first, which is on the other side of the line, so move any artwork that's kept by id. Each balloon goes to the half that its centre is in.

## What's proved
**Panels**
- Panels stay inside the frame, and never overlap. Any two are on opposite sides of some cut, at least its gutter apart.
- Panels leave no hole: only a gutter can keep a point of the frame out of every panel.
- A panel's outline is closed, convex and clockwise, and fills all the room that its cuts leave.
- Every panel's borders leave room for a circle as wide as `smallest_panel`. A cut, a slide or a turn that leaves each panel that room is accepted, unless it's a quarter turn or a backward one. Across a slanted cut, that width and the gutter's are right to a millionth of their size.
- `reading_order` lists every panel of the book once, page by page. Of the panels that a cut divides, all those on its first side come before the rest.
- A cut's first side is its upper or right one. For a "/", that can be either side, however nearly upright or level it is. So a left panel can come before a right one, or a lower before an upper, especially after a turn. It's warned of if a new cut there would be read the other way.
- Every new cut gets the first side that "Which half is read first" gives it, ties included. So when a "/" is made, the half that's read second doesn't have the panel's top right corner, or has at most one of two that tie. A slide or a turn can give it that corner later.
- Sliding or turning a cut never changes the reading order.
- A turn puts the cut on the line through its two points, by less than a quarter turn, with the gutter for that slope. Each panel keeps its id and its side of the cut, and no other cut's line moves. Onto a parallel line, it does what a slide does. Swapping the points doesn't move the gutter's edges.
- `panels` lists a page's panels in reading order, each with its own balloons. `gutters` names the cut between each panel and the next, and `list_pages` gives the pages in order, on alternate sides.

**Balloons**
- A balloon's id is in just one place in the book. Its centre is inside that panel, and in no other.
- After a slide or a turn, every panel has the balloons that it had before. A cut gives each balloon to the half on its side of the line, and a rejoin keeps both panels' balloons and moves none.
- A cut, a slide or a turn leaves a balloon where it is if its centre is still in its panel. Otherwise it lands on the nearest whole-number position that holds all of it, or if there's none or that's too far, its middle half, quarter and so on.
- A pushed balloon never goes further than its centre had to, plus its own longer side, with both distances rounded up to whole units. Only a position beyond that counts as too far.
- Adding, placing or removing a balloon does just that, and leaves all the others as they were. It's refused only for an unknown id, a number out of range, or a centre outside the panel.

**The book**
- A refused edit changes nothing. An edit to one page leaves the other pages, their order and the pictures alone. An inserted page is blank, and changes no other page or picture. Adding or removing a picture changes no page, and keeps the other pictures.
- The warnings are exactly the balloons that reach into the binding zone, the pictures whose pages don't face each other, and the cuts that would be read the other way round if drawn afresh. A cut that was just made is never warned of.
- No call panics, overflows or loops forever, whatever bytes it's given. A page that has used up its 2^63 ids refuses further cuts and balloons instead.

**Saves**
- In this version of the library, a save always opens again as the very same book, so later calls answer alike and it saves to the same bytes.
- Any book that opens, from whatever bytes, keeps the rules above on where panels and balloons lie, and on reading each cut's first side first. Its pictures each name two of its pages, and it will never give out an id that it holds. Opening checks those rules on every call, and it's proved that the checks are enough.
- Going back to a save of the same format is accepted, and gives the saved book's pages, panels, cuts, balloons and pictures, with their ids. It lists just the pages that are new, read back differently, or gain or lose a picture, once each and in reading order. A save of another format is refused, and a refusal changes nothing.
- A new page, panel, cut or balloon never gets an id that the book has given out. No call frees an id, and going back adds all those that the saved book had given out. A book from `open` knows only the ids that were given out before its save.

A rejoin is refused unless the joined panel covers both of the old ones, and every other panel keeps its shape. That's checked on every call, and it's proved that no rejoin skips the check. Which rejoins are accepted is only tested.

The proofs stop at the library's C interface, and at exact corners, before they're turned into doubles. The process still aborts if memory runs out, or if a caller goes around `manga::Book` and passes a `PageSide` or a `Refusal` that's none of their cases.

## What's only tested
Random calls of every kind, on books of several pages and among saves and goings back, are compared with a plain model, for these:
- The outlines that come back as doubles are those of the panels and gutters, and add up to the frame.
- A rejoin of two consecutive panels is refused only if one of them doesn't reach their cut, or another gutter runs into it.
- A cut, a slide or a turn lists just the balloons that it moved.
- A refused turn gives the right reason, and `would_squeeze` names a panel that would be squeezed.
- The id of a page, panel, cut or balloon that's gone is refused as unknown.
- The warnings come in order, and `list_pictures` gives the pictures in the order that they were added.

Example tests cover which formats are accepted, which reason a refusal gives, and the C++ class, including ids as keys across pages, and several threads that read one book at once. They also cover that a save follows SAVE-FORMAT.md, that the one in tests/version_1.save still opens, and that a save is refused if it's cut short, added to, changed in any one byte or forged, and isn't repaired.

## Speed
A slide and reading the page back take about 15 microseconds on a B5 page of nine panels, and pushing a balloon adds a few. A turn takes as long as a slide. The search for a pushed balloon's place is longest if it misses fitting between two slanted cuts that are parallel, or nearly so, by less than a unit. On a page that's 1,000,000 units high, that takes up to about 200 milliseconds for each such balloon, and more for each further cut that its panel is nested in. It takes less in proportion on a smaller page.

A volume of 200 pages, each of nine panels and eight balloons, saves to 420 KB in under a millisecond, and opens or goes back in about 10. Its warnings take about 1. The time and memory that opening takes depend on the bytes that are there, and not on the counts that they claim.

An edit's time can grow with the cube of how deeply the cuts are nested. Around a panel of 125 sides, a slide, a turn or a rejoin takes about 20 milliseconds, and around one of 500 sides, a second. Opening, going back or listing the warnings takes about as long for each such page, and the second one saves to 6 MB.
