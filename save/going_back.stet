// What going back to a save takes from the book that it replaces.

part of manga

// Counts another book's ids as given out here too, even those of pages that this one lacks.
fn Book.reserve(edit self, next_numbers: [Int]) {
  for at, number in next_numbers {
    if at < @reserved.size {
      @reserved[at] = max(@reserved[at], number)
    } else {
      @reserved.push(number)
    }
  }

  for edit each_page in @pages { each_page.skip_ids_below(@reserved[each_page.id.number - 1]) }
}

// Lists the pages that the other book lacks, or that read back differently there.
fn Book.pages_changed_from(self, other: Book) -> List<PageId> {
  var positions = Map<PageId, Size>()
  for at, each_page in other.pages { positions[each_page.id] = at }

  var changed = List<PageId>()
  for at, each_page in @pages {
    is_unchanged = positions.get(each_page.id) is some(other_at)
      and other.side_at(other_at) == @side_at(at)
      and read_alike(other.pages[other_at], each_page)
    if not is_unchanged { changed.push(each_page.id) }
  }

  changed
}

// This compares what a caller sees, since pages whose cuts are nested differently can look alike.
fn read_alike(one: Page, other: Page) -> Bool {
  panels_of(one) == panels_of(other) and gutters_of(one) == gutters_of(other)
}
