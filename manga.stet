// Lays out the pages of a manga: panels, gutters, speech balloons and reading order.
//
// Positions are whole numbers in a unit of the caller's choice, such as pixels. They're measured
// from a page's top left corner, with x to the right and y down.

pub module

part book/conversions, book/warnings, book/terms, book/book_lemmas
part save/contents, save/going_back, save/next_numbers

// A panic would cost the drawing program its book.
must not panic
must terminate

import ./layout/balloon
import ./layout/cut { Cut }
import ./layout/geometry { Coordinate, Length, Rectangle, Shape }
import ./layout/ids
import ./layout/page { Page, blank_next_number }
import ./layout/panel { Panel }
import ./layout/refusal
import ./layout/sheet { PanelSize, Sheet }
import ./save/envelope
import ./save/pages { pages_numbers, put_pages, read_pages }
import ./save/reader { Reader }

pub type PageId = ids.PageId
pub type PanelId = ids.PanelId
pub type CutId = ids.CutId
pub type BalloonId = ids.BalloonId
pub type Split = page.Split
pub type Refusal = refusal.Refusal

// No size may be larger than this, and no coordinate further from 0.
export const max_coordinate = geometry.max_coordinate

// What callers pass in has plain Ints, since a C call with a number outside its type's range is
// stopped like a panic, and a stray drag of the mouse should only be refused.
pub data Point { x: Int, y: Int }
pub data Frame { left: Int, top: Int, right: Int, bottom: Int }

pub type PageSide = left | right

pub data Format {
  width: Int,
  height: Int,
  // The part of each page that its panels fill.
  frame: Frame,
  // The width of the gutter between an upper and a lower panel. It's at least 1.
  row_gutter: Int,
  // The width of the gutter between a right and a left panel. It's at least 1.
  column_gutter: Int,
  // Every panel keeps room for a circle this wide. It's at least 3.
  smallest_panel: Int,
  // A balloon that comes closer than this to the bound edge is warned of.
  binding_zone: Int,
  // Where the first page lies in the open book. It's usually on the left.
  first_page: PageSide,
}

pub data PagePlace { id: PageId, side: PageSide }

// A corner of an outline. Slanted cuts meet between whole numbers.
pub data Vertex { x: F64, y: F64 }

// Where a balloon is. It counts as the whole box around it, whatever shape it's drawn in.
pub data Oval { centre: Point, width: Int, height: Int }
pub data Balloon { id: BalloonId, oval: Oval }

// An outline is convex, and runs clockwise.
pub data PanelLayout { id: PanelId, outline: List<Vertex>, balloons: List<Balloon> }

// The blank strip along a cut. Sliding the cut back to `through` puts it where it is now.
pub data Gutter { cut: CutId, through: Point, outline: List<Vertex> }

// A picture that's drawn across two pages: the one with its right half, and the one with its left.
pub data Picture { right: PageId, left: PageId }

pub data Warnings {
  // In reading order.
  near_binding: List<BalloonId>,
  // Those whose halves don't face each other, in the order that they were added.
  split_pictures: List<Picture>,
  // Those whose other side would be read first if they were drawn afresh, across the area that they
  // now divide. They're listed page by page, in the order of the gutters.
  backward_cuts: List<CutId>,
}

// A book that's bound on the right, and read from right to left.
pub type Book {
  sheet: Sheet,
  first_page: PageSide,
  pages: List<Page> = [],
  pictures: List<Picture> = [],
  // An item for each page id that has been given out, from 1 up. While that page is out of the
  // book, this is the number of its next id. A page that's in the book keeps its own count, so its
  // item only holds its place. That's always `blank_next_number`, since a save has just the page's
  // count, and has to open as the very same book.
  reserved: List<Int> = [],
}
  claim every j in 0..@pages.size {
    1 <= @pages[j].id.number <= @reserved.size and every i in 0..j { @pages[i].id != @pages[j].id }
  }
  claim every each_page in @pages { each_page.sheet == @sheet }
  claim @sheet.is_on_its_page()
  claim every number in @reserved { number >= blank_next_number }
  claim every each_page in @pages { @reserved[each_page.id.number - 1] == blank_next_number }
  claim every j in 0..@pictures.size {
    every i in 0..j { @pictures[i] != @pictures[j] }
  }
  claim every picture in @pictures {
    picture.right != picture.left
      and any each_page in @pages { each_page.id == picture.right }
      and any each_page in @pages { each_page.id == picture.left }
  }
  // **No id comes free again,** even by going back.
  claim every method { @has_used_ids_of(old self) }

// Says in English why a call was refused.
export fn explain(reason: Refusal) -> Text { "{reason}" }

// Starts a book that has no pages.
export fn Book.new(format: Format) -> Book fails Refusal {
  claim if succeeds {
    result.format() == format and result.pages.is_empty() and result.pictures.is_empty()
  }

  Book { sheet: format.sheet() else fail :bad_format, first_page: format.first_page }
}

// Returns the format that the book was started with.
export fn Book.format(self) -> Format {
  Rectangle { left, top, right, bottom } = @sheet.frame
  Format {
    width: @sheet.width,
    height: @sheet.height,
    frame: Frame { left, top, right, bottom },
    row_gutter: @sheet.row_gutter,
    column_gutter: @sheet.column_gutter,
    smallest_panel: @sheet.smallest_panel,
    binding_zone: @sheet.binding_zone,
    first_page: @first_page,
  }
}

// Returns the whole book as bytes, which are the same on any machine. SAVE-FORMAT.md gives their
// layout.
export fn Book.save(self) -> List<u8> {
  claim @is_saved_in(result)

  envelope.seal(@contents())
}

// Makes the book that was saved. It's refused as `damaged`, or as of a `later_version`.
export fn Book.open(bytes: [u8]) -> Book fails Refusal {
  // **A save always opens again,** as the very same book. So every later call answers alike.
  claim every saved: Book {
    if saved.is_saved_in(bytes) { succeeds and result == saved }
  }

  read_book(envelope.unseal(bytes))
}

// Makes the book read as a saved one did, whether that's earlier or later. No id that either of
// them has given out is given out again. Returns the pages to redraw, in reading order. It's
// refused as `open` is, or if the save is of an `other_format`.
export fn Book.go_back(edit self, bytes: [u8]) -> List<PageId> fails Refusal {
  claim if fails { identical(self, old self) }
  claim every saved: Book {
    if saved.is_saved_in(bytes) {
      succeeds == has_same_format(old self, saved)
        and if succeeds { @reads_as(saved) and @has_used_ids_of(saved) }
    }
  }

  claim if succeeds { lists_changes(result, old self, self) }

  @go_back_to(Book.open(bytes))
}

// Inserts a page that has one panel, after `position` other pages.
export fn Book.insert_page(edit self, position: Int) -> PageId fails Refusal {
  claim fails == not 0 <= position <= old @pages.size
  claim if fails { identical(self, old self) }
  claim if succeeds {
    @pages[position].id == result
      and @pages[position].is_blank()
      and @pages.without(position) == old @pages
  }

  claim if succeeds { not (old self).has_used_page(result) }
  claim has_same_format(old self, self) and @pictures == old @pictures

  if not 0 <= position <= @pages.size { fail :out_of_range }
  id = PageId { number: @reserved.size + 1 }
  @reserved.push(blank_next_number)
  @pages.insert(position, Page.new(id, @sheet))
  id
}

// Lists the pages in reading order.
export fn Book.list_pages(self) -> List<PagePlace> {
  claim result.size == @pages.size
  claim every at, place in result {
    place.id == @pages[at].id and (place.side == @first_page) == (at % 2 == 0)
  }

  List.filled_by(@pages.size, at => PagePlace { id: @pages[at].id, side: @side_at(at) })
}

// Lists a page's panels in reading order.
export fn Book.panels(self, page_id: PageId) -> List<PanelLayout> fails Refusal {
  claim succeeds == @has_page(page_id)
  claim if succeeds {
    @position(page_id) returns at
      and result.size == @pages[at].panels.size
      and every k, panel in @pages[at].panels {
        result[k].shows(panel) and identical(result[k].outline, outline(panel.shape))
      }
  }

  panels_of(@pages[@position(page_id)])
}

// Lists a page's gutters. The nth is that of the cut that parts the nth panel from the next.
export fn Book.gutters(self, page_id: PageId) -> List<Gutter> fails Refusal {
  claim succeeds == @has_page(page_id)
  claim if succeeds {
    @position(page_id) returns at
      and result.size == @pages[at].panels.size - 1
      and every k, gutter in result {
        any cut: Cut {
          @pages[at].is_parted_by(cut, k)
            and gutter.cut == cut.id
            and gutter.through.equals(cut.through)
        }
      }
  }

  gutters_of(@pages[@position(page_id)])
}

// Lists all the book's panels in reading order.
export fn Book.reading_order(self) -> List<PanelId> {
  // **Every panel once.**
  claim every id: PanelId {
    result.has(id) == any each_page in @pages {
      any panel in each_page.panels { panel.id == id }
    }
  }

  claim every j in 0..result.size {
    every i in 0..j { result[i] != result[j] }
  }

  // **Page by page, and the upper or right side of each cut first.**
  claim every j in 0..result.size {
    every i in 0..j { @is_read_before(result[i], result[j]) }
  }

  @pages.flat_map(each_page => each_page.panels.map(panel => panel.id))
}

// Cuts a panel in two along the whole line through two points, which may be anywhere on that line.
// Each balloon goes to the side that its centre is on.
export fn Book.cut(edit self, panel: PanelId, from: Point, to: Point) -> Split fails Refusal {
  claim if fails { identical(self, old self) }
  claim changes_only(panel.page, old self, self)
  claim if succeeds {
    @position(panel.page) returns at
      and result.first == panel
      and page.is_cut((old @pages)[at], @pages[at], from.checked(), to.checked(), result)
  }

  claim if succeeds {
    not (old self).has_used(result.cut.page, result.cut.number)
      and not (old self).has_used(result.second.page, result.second.number)
  }

  // A cut that was just made is never warned of.
  claim if succeeds {
    every each_page in @pages { not each_page.has_backward_cut(result.cut) }
  }

  claim if from.checked() returns start
      and to.checked() returns end
      and any each_page in old @pages { each_page.can_cut(panel, start, end) } {
    succeeds
  }

  @pages[@position(panel.page)].cut(panel, from.checked(), to.checked())
}

// Moves a cut, without turning it, so that it runs through a point. Cuts that end on it grow or
// shrink to meet it. A balloon whose centre it passes is pushed back into its own panel, and the
// result lists those.
export fn Book.slide(edit self, cut: CutId, through: Point) -> List<BalloonId> fails Refusal {
  claim if fails { identical(self, old self) }
  claim changes_only(cut.page, old self, self)
  claim if succeeds {
    @position(cut.page) returns at
      and page.is_cut_slid((old @pages)[at], @pages[at], cut, through.checked())
  }

  // **No balloon is transferred,** on this page or any other.
  claim @pages.size == old @pages.size
  claim every at in 0..@pages.size { page.keeps_its_balloons((old @pages)[at], @pages[at]) }

  // **The reading order never changes.**
  claim @reading_order() == (old self).reading_order()

  claim if through.checked() returns point
      and (old self).position(cut.page) returns at
      and (old @pages)[at].can_slide(cut, point) {
    succeeds
  }

  @pages[@position(cut.page)].slide(cut, through.checked())
}

// Moves a cut onto the whole line through two points, the shorter way round, with each panel
// staying on its own side. It takes the gutter of a new cut along that line, and is otherwise like
// a slide. It's refused as a `quarter_turn` if there's no shorter way, or as a `backward_turn` if
// the side that's read first would be neither the upper nor the right one.
export fn Book.turn(edit self, cut: CutId, from: Point, to: Point) -> List<BalloonId>
    fails Refusal {
  claim if fails { identical(self, old self) }
  claim changes_only(cut.page, old self, self)
  claim if succeeds {
    @position(cut.page) returns at
      and page.is_cut_turned((old @pages)[at], @pages[at], cut, from.checked(), to.checked())
  }

  // **No balloon is transferred,** on this page or any other.
  claim @pages.size == old @pages.size
  claim every at in 0..@pages.size { page.keeps_its_balloons((old @pages)[at], @pages[at]) }

  // **The reading order never changes.**
  claim @reading_order() == (old self).reading_order()

  claim if from.checked() returns start
      and to.checked() returns end
      and (old self).position(cut.page) returns at
      and (old @pages)[at].can_turn(cut, start, end) {
    succeeds
  }

  @pages[@position(cut.page)].turn(cut, from.checked(), to.checked())
}

// Joins two panels that are read one after the other, and that have the whole of one cut to
// themselves. Returns the id of the one that was read first, which the joined panel keeps.
export fn Book.rejoin(edit self, one: PanelId, other: PanelId) -> PanelId fails Refusal {
  claim if fails { identical(self, old self) }
  claim changes_only(one.page, old self, self)
  claim if succeeds {
    @position(one.page) returns at
      and page.is_rejoined((old @pages)[at], @pages[at], one, other, result)
  }

  at = @position(one.page)
  if @position(other.page) != at { fail :not_consecutive }
  @pages[at].rejoin(one, other)
}

// Adds a balloon after a panel's others. Its centre has to be in the panel, but the rest may stick
// out.
export fn Book.add_balloon(edit self, panel: PanelId, oval: Oval) -> BalloonId fails Refusal {
  claim if fails { identical(self, old self) }
  claim changes_only(panel.page, old self, self)
  claim if succeeds {
    @position(panel.page) returns at
      and page.is_balloon_added((old @pages)[at], @pages[at], panel, result, oval.checked())
  }

  claim if succeeds { not (old self).has_used(result.page, result.number) }
  claim succeeds
    == (oval.checked() returns stored
      and any each_page in old @pages { each_page.can_add_balloon(panel, stored.centre) })

  @pages[@position(panel.page)].add_balloon(panel, oval.checked())
}

// Moves or resizes a balloon within its panel.
export fn Book.place_balloon(edit self, id: BalloonId, oval: Oval) fails Refusal {
  claim if fails { identical(self, old self) }
  claim changes_only(id.page, old self, self)
  claim if succeeds {
    @position(id.page) returns at
      and page.is_balloon_placed((old @pages)[at], @pages[at], id, oval.checked())
  }

  claim succeeds
    == (oval.checked() returns stored
      and any each_page in old @pages { each_page.can_place_balloon(id, stored.centre) })

  @pages[@position(id.page)].place_balloon(id, oval.checked())
}

export fn Book.remove_balloon(edit self, id: BalloonId) fails Refusal {
  claim if fails { identical(self, old self) }
  claim changes_only(id.page, old self, self)
  claim if succeeds {
    @position(id.page) returns at and page.is_balloon_removed((old @pages)[at], @pages[at], id)
  }

  claim succeeds == any each_page in old @pages { each_page.has_balloon(id) }

  @pages[@position(id.page)].remove_balloon(id)
}

// Records that a picture runs across two pages, whether or not they face each other yet.
export fn Book.add_picture(edit self, picture: Picture) fails Refusal {
  claim if fails { identical(self, old self) } else { @pictures.has(picture) }
  claim has_same_format(old self, self) and @pages == old @pages
  claim @pictures == old @pictures or @pictures == old @pictures + [picture]
  claim succeeds
    == (picture.right != picture.left and @has_page(picture.right) and @has_page(picture.left))

  if @position(picture.right) == @position(picture.left) { fail :same_page }
  if not @pictures.has(picture) { @pictures.push(picture) }
}

export fn Book.remove_picture(edit self, picture: Picture) fails Refusal {
  claim if fails { identical(self, old self) }
  claim has_same_format(old self, self) and @pages == old @pages
  claim every other: Picture {
    @pictures.has(other) == (other != picture and (old @pictures).has(other))
  }

  claim succeeds == (old @pictures).has(picture)

  _ = @pictures.remove(@pictures.find(picture) else fail :unknown_picture)
}

// Lists the two-page pictures in the order that they were added.
export fn Book.list_pictures(self) -> List<Picture> {
  claim result == @pictures

  @pictures
}

// Lists what would print or read badly, with the book as it stands.
export fn Book.warnings(self) -> Warnings {
  // The halves face each other if the right one is on a right page, and the left one is next.
  claim every picture: Picture {
    result.split_pictures.has(picture)
      == (@pictures.has(picture) and not any at in 1..@pages.size {
        @pages[at - 1].id == picture.right
          and @pages[at].id == picture.left
          and @side_at(at) == :left
      })
  }

  claim every id: BalloonId {
    result.near_binding.has(id) == any at in 0..@pages.size { @has_in_zone(at, id) }
  }

  // **Every cut that's read backwards,** and no other.
  claim every id: CutId {
    result.backward_cuts.has(id) == any each_page in @pages { each_page.has_backward_cut(id) }
  }

  Warnings {
    near_binding: @near_binding(),
    split_pictures: @split_pictures(),
    backward_cuts: @backward_cuts(),
  }
}

fn Book.position(self, id: PageId) -> Size fails Refusal {
  claim if succeeds { result < @pages.size and @pages[result].id == id }

  @pages.find_where(page => page.id == id) else fail :unknown_page
}

fn Book.side_at(self, position: Size) -> PageSide {
  claim (position % 2 == 0) == (result == @first_page)

  if (position % 2 == 0) == (@first_page == :left) { :left } else { :right }
}
