// A save has one next number for each page id. A book keeps those of its own pages in the pages,
// and the rest in `reserved`. These convert between the two.

part of manga

// For each page id that has been given out, from 1 up, returns the number of that page's next id.
fn Book.next_numbers(self) -> List<Int> {
  claim @has_next_numbers(result)

  var numbers = @reserved
  for each_page in @pages { numbers[each_page.id.number - 1] = each_page.next_number }
  numbers
}

spec fn Book.has_next_numbers(self, numbers: [Int]) -> Bool {
  are_alike_but_for(@pages, numbers, @reserved)
    and every each_page in @pages { numbers[each_page.id.number - 1] == each_page.next_number }
}

// Returns what a book of these pages has to reserve, to have these next numbers.
fn reserved_beside(pages: [Page], take numbers: List<Int>) -> List<Int> {
  proved require every each_page in pages { 1 <= each_page.id.number <= numbers.size }
  claim are_alike_but_for(pages, result, old numbers)
  claim every each_page in pages { result[each_page.id.number - 1] == blank_next_number }

  for each_page in pages { numbers[each_page.id.number - 1] = blank_next_number }
  numbers
}

spec fn are_alike_but_for(pages: [Page], numbers: [Int], others: [Int]) -> Bool {
  numbers.size == others.size and every at in 0..numbers.size {
    numbers[at] == others[at] or any each_page in pages { each_page.id.number == at + 1 }
  }
}
