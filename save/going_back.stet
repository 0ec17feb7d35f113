// Going back to a save, once it has been opened.

part of manga

fn Book.go_back_to(edit self, take saved: Book) -> List<PageId> fails Refusal {
  claim succeeds == has_same_format(old self, old saved)
  claim if fails { identical(self, old self) }
  claim if succeeds { @reads_as(old saved) and @has_used_ids_of(old saved) }

  // **Just the pages to redraw,** in reading order.
  claim if succeeds { lists_changes(result, old self, self) }

  if saved.format() != @format() { fail :other_format }
  saved.skip_ids_of(self)
  changed = saved.pages_changed_from(self)
  self = saved
  changed
}

spec fn lists_changes(ids: [PageId], before: Book, after: Book) -> Bool {
  ids == range_list(0, after.pages.size)
    .filter(at => not is_drawn_in(before, after, at))
    .map(at => after.pages[at].id)
}

// The earlier book had the page that's at this position, on the same side and with the same
// pictures, and it read back alike.
spec fn is_drawn_in(before: Book, after: Book, at: Int) -> Bool {
  opaque

  0 <= at < after.pages.size and any was_at, was in before.pages {
    was.id == after.pages[at].id
      and (at - was_at) % 2 == 0
      and panels_of(was) == panels_of(after.pages[at])
      and gutters_of(was) == gutters_of(after.pages[at])
      and has_same_pictures(was.id, before, after)
  }
}

spec fn has_same_pictures(id: PageId, before: Book, after: Book) -> Bool {
  every picture: Picture {
    if picture.right == id or picture.left == id {
      before.pictures.has(picture) == after.pictures.has(picture)
    }
  }
}

// Counts another book's ids as given out here too, even those of pages that this one lacks.
fn Book.skip_ids_of(edit self, other: Book) {
  claim @reads_as(old self) and @has_used_ids_of(other)

  numbers = greater_of_each(@next_numbers(), other.next_numbers())
  for edit each_page in @pages { each_page.skip_ids_below(numbers[each_page.id.number - 1]) }
  @reserved = reserved_beside(@pages, numbers)
}

fn greater_of_each(numbers: [Int], others: [Int]) -> List<Int> {
  List.filled_by(max(numbers.size, others.size), at => {
    if at >= numbers.size { return others[at] }
    if at >= others.size { return numbers[at] }
    max(numbers[at], others[at])
  })
}

// Lists the pages that the other book lacks, or that read back differently or have other pictures
// there.
fn Book.pages_changed_from(self, other: Book) -> List<PageId> {
  proved require has_same_format(other, self)
  claim lists_changes(result, other, self)

  var positions = Map<PageId, Size>()
  for at, each_page in other.pages {
    invariant every id, k in positions { k < at and other.pages[k].id == id }
    invariant every k in 0..at { positions.get(other.pages[k].id) == k }

    positions[each_page.id] = at
  }

  gaining = pages_of_extra(@pictures, other.pictures)
  losing = pages_of_extra(other.pictures, @pictures)
  var changed = List<PageId>()
  for at, each_page in @pages {
    invariant changed
      == range_list(0, at).filter(k => not is_drawn_in(other, self, k)).map(k => @pages[k].id)

    is_unchanged = positions.get(each_page.id) is some(other_at)
      and other.side_at(other_at) == @side_at(at)
      and read_alike(other.pages[other_at], each_page)
      and not (gaining.has(each_page.id) or losing.has(each_page.id))
    prove is_unchanged == is_drawn_in(other, self, at)
    if not is_unchanged { changed.push(each_page.id) }
  }

  changed
}

// Returns the pages of each picture that the others lack.
fn pages_of_extra(pictures: [Picture], others: [Picture]) -> Set<PageId> {
  claim every id: PageId {
    result.has(id) == any picture in pictures {
      (picture.right == id or picture.left == id) and not others.has(picture)
    }
  }

  known = Set.of(others)
  var ids = Set<PageId>()
  for picture in pictures {
    if known.has(picture) { continue }
    ids.add(picture.right)
    ids.add(picture.left)
  }

  ids
}

// This compares what a caller sees, since pages whose cuts are nested differently can look alike.
fn read_alike(one: Page, other: Page) -> Bool {
  panels_of(one) == panels_of(other) and gutters_of(one) == gutters_of(other)
}
