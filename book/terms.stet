// The terms that the exports' claims are written in. None of this runs.

part of manga

spec fn Book.has_page(self, id: PageId) -> Bool {
  any each_page in @pages { each_page.id == id }
}

// The format, the pictures, the order of the pages and every other page are as they were.
spec fn changes_only(id: PageId, before: Book, after: Book) -> Bool {
  has_same_format(before, after)
    and after.pictures == before.pictures
    and after.pages.size == before.pages.size
    and every at, was in before.pages {
      after.pages[at].id == was.id and (was.id == id or after.pages[at] == was)
    }
}

spec fn has_same_format(before: Book, after: Book) -> Bool {
  after.sheet == before.sheet and after.first_page == before.first_page
}

// The books differ in nothing but the ids that they've used.
spec fn Book.reads_as(self, other: Book) -> Bool {
  has_same_format(other, self)
    and @pictures == other.pictures
    and @pages.size == other.pages.size
    and every at, each_page in @pages {
      each_page.id == other.pages[at].id and each_page.panels == other.pages[at].panels
    }
}

spec fn Book.is_read_before(self, earlier: PanelId, later: PanelId) -> Bool {
  any at, each_page in @pages {
    each_page.id == later.page
      and (each_page.is_read_before(earlier, later)
        or any before in 0..at { @pages[before].id == earlier.page })
  }
}

// The page has been given its id, and so won't be inserted afresh.
spec fn Book.has_used_page(self, id: PageId) -> Bool { 1 <= id.number <= @reserved.size }

// The page, whether or not it's in the book, has given out this number or passed over it.
spec fn Book.has_used(self, id: PageId, number: Int) -> Bool {
  @has_used_page(id)
    and (number < @reserved[id.number - 1]
      or any each_page in @pages { each_page.id == id and number < each_page.next_number })
}

spec fn Book.has_used_ids_of(self, other: Book) -> Bool {
  every id: PageId {
    (@has_used_page(id) or not other.has_used_page(id))
      and every number: Int { @has_used(id, number) or not other.has_used(id, number) }
  }
}
