# manga

This library lays out the pages of a manga for a drawing program that's written in C++. The program asks it to divide pages into panels along straight lines, and to move or remove those borders when a scene's pacing changes. The library works out each panel's shape, keeps each speech balloon in its panel, and lists the panels in right-to-left reading order. It also warns of what would print or read badly, and it can save a book and undo changes. The drawing program keeps the artwork, and the saves.

## The words used here
- The **frame** is the rectangle of each page that its panels fill. A new page has one panel, which is the whole frame.
- A **cut** is a straight line that divides one panel in two. It can later *slide*, which keeps its angle, or *turn* onto another line. To *rejoin* its two panels removes it.
- A **gutter** is the blank strip along a cut, which keeps the panels apart.
- A **push** is how the library moves a balloon back into its own panel, when a cut has left the balloon's centre outside.
- A **"/"** is a cut that rises to the right, as that character does.
- A panel is **squeezed away** if it has no room left for a circle as wide as the format's `smallest_panel`.

## A first program
This program cuts a page in two, adds a balloon, slides the cut over it, and then undoes the slide.
```cpp
#include <iostream>

#include "manga.hpp"

void print_page(const manga::Book &book, manga::PageId page) {
  for (const auto &panel : book.panels(page)) {  // In reading order
    std::cout << "  panel";
    for (auto corner : panel.outline) std::cout << ' ' << corner.x << ',' << corner.y;
    for (auto balloon : panel.balloons) {
      std::cout << " with a balloon at " << balloon.oval.centre.x << ',' << balloon.oval.centre.y;
    }
    std::cout << '\n';
  }
}

int main() {
  manga::Format format{};  // B5, in tenths of a millimetre
  format.width = 1820;
  format.height = 2570;
  format.frame = {120, 170, 1700, 2400};  // Left, top, right and bottom
  format.row_gutter = 60;                 // Between an upper and a lower panel
  format.column_gutter = 25;              // Between a right and a left panel
  format.smallest_panel = 150;
  format.binding_zone = 180;  // A balloon this near to the bound edge is warned of
  format.first_page = manga_PageSide_left;

  manga::Book book(format);
  auto page = book.insert_page(0);
  auto split = book.cut(book.panels(page).at(0).id, {0, 1200}, {1820, 1200});
  book.add_balloon(split.first, {{900, 900}, 240, 380});  // Its centre, width and height
  manga::Bytes before = book.save();

  auto pushed = book.slide(split.cut, {0, 700});
  std::cout << "The slide pushed " << pushed.size() << " balloon:\n";
  print_page(book, page);

  try {
    book.slide(split.cut, {0, 100});
  } catch (const manga::Refused &refused) {
    std::cout << "Refused: " << refused.what() << '\n';
  }

  auto changed = book.go_back(before);
  std::cout << "Going back changed " << changed.size() << " page:\n";
  print_page(book, page);
}
```
Save that as example.cpp in this folder, and then build and run it:
```sh
stet release manga.stet --lib c -o dist/c
c++ -std=c++17 -Idist/c -Ihosts/cpp example.cpp dist/c/libmanga.a -o dist/example
dist/example
```
The program prints this:
```text
The slide pushed 1 balloon:
  panel 120,170 1700,170 1700,670 120,670 with a balloon at 900,480
  panel 1700,730 1700,2400 120,2400 120,730
Refused: that would squeeze a panel away
Going back changed 1 page:
  panel 120,170 1700,170 1700,1170 120,1170 with a balloon at 900,900
  panel 1700,1230 1700,2400 120,2400 120,1230
```
hosts/cpp/demo.cpp builds in the same way, and writes an SVG of two facing pages as they're edited.

## The calls
| Call | What it does |
|-|-|
| `insert_page(position)` | Inserts a page of one panel after that many others. |
| `cut(panel, from, to)` | Cuts a panel along the line through two points. |
| `slide(cut, through)` | Slides a cut to run through a point, and returns the balloons that it pushed. |
| `turn(cut, from, to)` | Turns a cut onto the line through two points, and returns the balloons that it pushed. |
| `rejoin(one, other)` | Joins two panels that are read one after the other, and have a whole cut to themselves. |
| `add_balloon`, `place_balloon`, `remove_balloon` | Edit a panel's balloons. |
| `add_picture`, `remove_picture`, `list_pictures()` | Record and list the pictures that run across two pages. |
| `panels(page)`, `gutters(page)` | Return outlines, which are convex and clockwise. |
| `reading_order()`, `list_pages()` | List all the panels, and all the pages with their sides. |
| `warnings()` | Lists the balloons near the binding, the pictures whose pages don't face each other, and the cuts that are [read backwards](#which-half-is-read-first). |
| `format()` | Returns the format that the book was started with. |
| `save()`, `Book::open(bytes)` | Turn the whole book into bytes, and those bytes into a book. |
| `go_back(bytes)` | Makes this book read as a saved one did, and returns the pages to redraw. |

Positions are whole numbers in any unit. They're measured from the page's top left corner, and are at most 1,000,000 from 0. The frame is in the same place on every page: it isn't mirrored on facing pages, so a wide margin at a left page's binding is at a right page's outer edge.

A call that's refused throws `manga::Refused`, and changes nothing. The ids of pages, panels, cuts and balloons can be the keys of a `std::map` or a `std::unordered_map` for a whole book, though `<` needn't give reading order. The generated dist/c/manga.h describes each call, and NOTES.md has the smaller rules.

## Sliding and turning
When a cut moves, it keeps its id, and each panel keeps its own id, its balloons and its side of the cut. Other cuts keep their own lines, and those that end on it grow or shrink to meet it.

The order in which two cuts were made decides which stops at the other, since a new cut is *nested* in those that made its panel, and stays on its side of them. Suppose that a page has three tiers, and you turn the upper cut down past the lower one. If the upper cut was made first, it crosses the whole page and shortens the lower. If it was made second, it stops at the lower.

A turn goes the shorter way round. The cut takes the gutter that a new cut along that line would get, and reads back as running through the first point. Turning onto a parallel line is exactly a slide to that point. Two refusals are a turn's own:
- A `quarter_turn` is onto a line at exactly a right angle to the cut, so there's no shorter way round. Turn it in two steps.
- A `backward_turn` would leave the side that's read first neither the upper nor the right one. That's when a "/" that's read from its upper left turns to upright or beyond, or one that's read from its lower right turns to level or beyond. The next section says what to do instead.

## Which half is read first
A level cut is read upper half first, and an upright one right half first. If a cut falls to the right, its upper right half is first.

For a "/", the first half is the one on the same side of the line as the panel's top right corner. That's the corner, of the panel's own outline just before the cut, whose x minus y is greatest. If the line runs through that corner, or between two that tie, the upper half is first up to 45° from level, and the right half beyond.

That is settled when the cut is made, so a later edit can leave a "/" that's **read backwards**: its other side would be first if it were drawn afresh across the area that it now divides. That area is the frame, less what the cuts that it's nested in take off, gutters included. `warnings()` lists such cuts page by page, in the order of the gutters.

To cure that warning, or to reach a line that's refused as a `backward_turn`, rejoin the cut's two panels and cut again. If other cuts are in the way, rejoin those first. The cut and the second panel then get new ids, and each balloon goes to the half that its centre is in. The first panel's id goes to the half that's now read first, which is across the line, so the drawing program has to move any artwork that it keeps by id.

## Saving and undoing
A save is the same on any machine, and every later version of the library will open it. SAVE-FORMAT.md gives its layout.

`go_back` takes an earlier save to undo, or a later one to redo. It lists the pages that are new, those whose side, panels, balloons or gutters now read back differently, and those of each picture that it adds or takes away. A page that's gone isn't listed, so ask `list_pages()` again afterwards. Nothing new ever gets an id that this book or the saved one gave out, so you can keep artwork by id, even for what was undone.

Bytes are refused as `damaged` if they aren't an intact save, or describe a book that breaks a rule. Nothing is repaired. A save is refused as `later_version` if a newer library wrote it, so keep the file and update the program. `go_back` refuses it as `other_format` if any field of its format differs.

**The library can't tell whose save it is.** Separate books, or copies of one that were edited apart, can give different things the same id. So only go back to a book's own saves. Undo with `go_back` and not with `open`, which knows nothing of the ids that were given out after the save.

## What's proved
The library is written in Stet, whose compiler proves these statements for every input. `stet prove` checks them.

**Panels**
- Panels stay inside the frame and never overlap. Any two are on opposite sides of some cut, at least its gutter apart, and only a gutter can keep a point of the frame out of every panel.
- A panel's outline is closed, convex and clockwise, and fills all the room that its cuts leave.
- No panel is squeezed away. A cut, a slide or a turn that leaves each panel its room is accepted, if its id and points are good and it's no `quarter_turn` or `backward_turn`. Across a slanted cut, that room and the gutter are right to a millionth of their size.
- A turn puts the cut on the line through its two points, by less than a quarter turn, with the gutter for that slope. Each panel keeps its id and its side, and no other cut's line moves. Onto a parallel line it does what a slide does, and swapping its points doesn't move the gutter's edges.

**Reading order**
- `reading_order` lists every panel once, page by page. Of the panels that a cut divides, those on its first side come before the rest. Sliding or turning a cut never changes the order.
- Every new cut gets the first side that "Which half is read first" gives it. A cut's first side is always its upper or right one, but for a "/" that can be either side, however nearly upright or level it is.
- `panels` lists a page's panels in that order, each with its own balloons. `gutters` names the cut between each panel and the next, and `list_pages` gives the pages in order, on alternate sides.

**Balloons**
- Each balloon is in just one panel. Its centre is inside that panel, and in no other.
- After a slide or a turn, every panel has the balloons that it had before. A cut gives each balloon to the half on its side of the line, and a rejoin keeps both panels' balloons and moves none.
- A balloon is only pushed if its centre is no longer in its panel. It lands on the nearest whole-number position that holds all of it, or if there's none or that's too far, its middle half, quarter and so on. Too far means further than its centre had to go, plus its own longer side, with both distances rounded up. No push goes too far.
- Adding, placing or removing a balloon leaves all the others as they were. It's refused only for an unknown id, a number out of range, or a centre outside the panel.

**The book**
- A refused edit changes nothing. An edit to one page leaves the other pages, their order and the pictures alone. An inserted page is blank, and changes no other page or picture. Adding or removing a picture changes no page, and keeps the other pictures.
- The warnings are exactly the balloons that reach into the binding zone, the pictures whose pages don't face each other, and the cuts that are read backwards. A cut that was just made is never warned of.
- No call panics, overflows or loops forever, whatever bytes it's given. A page that has used up its 2^63 ids refuses further cuts and balloons instead.

**Saves**
- In this version of the library, a save always opens again as the very same book.
- Any book that opens, from whatever bytes, keeps the rules above on where panels and balloons lie, and on reading each cut's first side first. Its pictures each name two of its pages, and it will never give out an id that it holds. Opening checks those rules on every call, and it's proved that the checks are enough.
- Going back to a save of the same format is accepted, and gives the saved book's pages, panels, cuts, balloons and pictures, with their ids. It lists just the pages that "Saving and undoing" says, once each and in reading order. A save of another format is refused.
- Nothing new gets an id that the book has given out. No id comes free again, and going back adds all those that the saved book had given out. The generated manga.h lists "No id comes free again" as not proved, though breaking it does fail the proof.

A rejoin is refused unless the joined panel covers both of the old ones, and every other panel keeps its shape. That's checked on every call, and it's proved that no rejoin skips the check.

The proofs stop at the library's C interface, and at exact corners, before they're turned into doubles. The process still aborts if memory runs out, or if a caller goes around `manga::Book` and passes a `PageSide` or a `Refusal` that's none of their cases.

## What's only tested
`stet test --scripts` runs the tests. They compare random calls of every kind with a plain model, to check these:
- The outlines that come back as doubles are those of the panels and gutters, and add up to the frame.
- A rejoin of two consecutive panels is refused only if one of them doesn't reach their cut, or another gutter runs into it.
- A cut, a slide or a turn lists just the balloons that it moved.
- A refused turn gives the right reason, and `would_squeeze` names a panel that would be squeezed.
- The id of a page, panel, cut or balloon that's gone is refused as unknown.
- The warnings come in order, and `list_pictures` gives the pictures in the order that they were added.

Example tests cover which formats are accepted, which reason a refusal gives, the program above, and the C++ class, including ids as keys and several threads that read one book at once. They also check that a save follows SAVE-FORMAT.md, that tests/version_1.save still opens, and that a save is refused if it's cut short, added to, changed in any one byte or forged to break a rule.

## Speed
On a B5 page of nine panels, a slide or a turn and reading the page back take about 15 microseconds, and pushing a balloon adds a few. A book of 200 such pages, with eight balloons each, saves to 420 KB in under a millisecond. It opens or goes back in about 10 milliseconds, and its warnings take about 1. The time and memory that opening takes depend on the bytes that are there, and not on the counts that they claim.

Two things can be slow:
- A push is slowest if the balloon misses fitting between two nearly parallel slanted cuts by less than a unit. On a page that's 1,000,000 units high, each such push takes up to about 200 milliseconds, and more for each further cut that its panel is nested in. It takes less in proportion on a smaller page.
- An edit's time can grow with the cube of how deeply the cuts are nested. Around a panel of 125 sides, a slide, a turn or a rejoin takes about 20 milliseconds, and around one of 500 sides, it takes a second. Opening, going back or listing the warnings takes about as long for each such page, and the larger one saves to 6 MB.
