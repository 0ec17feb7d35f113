// What follows from a book's rules, for the ids in it.

part of manga

// Every id that a caller can read from a book counts as used.
pub proof fn ids_in_the_book_are_used(book: Book) {
  claim every each_page in book.pages {
    book.has_used_page(each_page.id) and every panel in each_page.panels {
      book.has_used(panel.id.page, panel.id.number)
        and every border in panel.borders {
          book.has_used(border.cut.id.page, border.cut.id.number)
        }
        and every stored in panel.balloons { book.has_used(stored.id.page, stored.id.number) }
    }
  }
}

// **Every balloon once.** No id is in two places, anywhere in the book.
pub proof fn balloons_have_one_place(
  book: Book,
  one: BalloonPlace,
  other: BalloonPlace,
  id: BalloonId,
) {
  require book.has_balloon_at(one, id), book.has_balloon_at(other, id)
  claim one == other
}

pub spec data BalloonPlace { page: Int, panel: Int, balloon: Int }

spec fn Book.has_balloon_at(self, place: BalloonPlace, id: BalloonId) -> Bool {
  @pages.get(place.page) is some(its_page)
    and its_page.panels.get(place.panel) is some(its_panel)
    and its_panel.balloons.get(place.balloon) is some(stored)
    and stored.id == id
}
