// Makes each of the library's calls from C++, and tries it at sizes beyond any real book's.
#include <algorithm>
#include <chrono>
#include <cmath>
#include <cstdio>
#include <cstdlib>
#include <map>
#include <memory>
#include <thread>
#include <unordered_map>

#include "manga.hpp"

#define EXPECT(condition) expect(condition, #condition, __LINE__)
#define EXPECT_REFUSED(call, why) EXPECT(refusal([&] { call; }).reason.kind == manga_Refusal_##why)

namespace {

void expect(bool is_true, const char *condition, int line) {
  if (is_true) return;
  std::fprintf(stderr, "tests.cpp:%d: failed: %s\n", line, condition);
  std::exit(1);
}

template <class Call>
manga::Refused refusal(Call call) {
  try {
    call();
  } catch (const manga::Refused &refused) {
    return refused;
  }
  std::fprintf(stderr, "failed: a call should have been refused\n");
  std::exit(1);
}

manga::Format square_pages(int64_t size) {
  manga::Format format{};
  format.width = format.height = size;
  format.frame = {0, 0, size, size};
  format.row_gutter = 20;
  format.column_gutter = 10;
  format.smallest_panel = 50;
  format.binding_zone = 100;
  format.first_page = manga_PageSide_left;
  return format;
}

manga::PanelId first_panel(const manga::Book &book, manga::PageId page) {
  return book.panels(page).at(0).id;
}

void cut_slide_and_rejoin() {
  manga::Book book(square_pages(1000));
  auto page = book.insert_page(0);
  auto balloon = book.add_balloon(first_panel(book, page), {{500, 400}, 99, 99});
  auto split = book.cut(first_panel(book, page), {0, 500}, {1000, 500});
  EXPECT(split.moved.empty());
  EXPECT(book.reading_order() == (std::vector{split.first, split.second}));

  EXPECT(book.slide(split.cut, {0, 300}) == std::vector{balloon});
  auto panels = book.panels(page);
  EXPECT(panels.at(0).balloons.at(0).oval.centre.y == 240 && panels.at(1).balloons.empty());
  EXPECT(panels.at(0).outline.size() == 4);
  for (auto corner : panels.at(0).outline) EXPECT(corner.y == 0 || corner.y == 290);

  auto gutter = book.gutters(page).at(0);
  EXPECT(gutter.cut == split.cut && gutter.through.y == 300 && gutter.outline.size() == 4);
  for (auto corner : gutter.outline) EXPECT(corner.y == 290 || corner.y == 310);

  EXPECT(book.rejoin(split.second, split.first) == split.first);
  EXPECT(book.gutters(page).empty() && book.panels(page).at(0).balloons.at(0).id == balloon);
}

void turn_a_cut() {
  manga::Book book(square_pages(1000));
  auto page = book.insert_page(0);
  auto split = book.cut(first_panel(book, page), {0, 500}, {1000, 500});
  auto balloon = book.add_balloon(split.first, {{900, 400}, 99, 99});
  EXPECT(book.turn(split.cut, {600, 0}, {400, 1000}) == std::vector{balloon});
  EXPECT(book.reading_order() == (std::vector{split.first, split.second}));
  EXPECT(book.panels(page).at(0).balloons.at(0).oval.centre.x < 500);
  EXPECT(book.gutters(page).at(0).cut == split.cut && book.gutters(page).at(0).through.x == 600);
  EXPECT(book.warnings().backward_cuts == std::vector{split.cut});

  auto save = book.save();
  EXPECT_REFUSED(book.turn(split.cut, {0, 400}, {1000, 600}), quarter_turn);
  EXPECT_REFUSED(book.turn(split.cut, {500, 0}, {500, 1000}), backward_turn);
  EXPECT_REFUSED(book.turn(split.cut, {0, 0}, {INT64_MAX, INT64_MIN}), out_of_range);
  EXPECT(book.save() == save);
}

void refusals_leave_the_book_usable() {
  EXPECT_REFUSED(manga::Book(manga::Format{}), bad_format);
  auto no_side = square_pages(1000);
  no_side.first_page = 2;
  EXPECT_REFUSED(manga::Book{no_side}, bad_format);

  manga::Book book(square_pages(1000));
  auto page = book.insert_page(0);
  auto split = book.cut(first_panel(book, page), {500, 0}, {500, 1000});
  auto squeezed = refusal([&] { book.slide(split.cut, {10, 0}); });
  EXPECT(squeezed.reason.kind == manga_Refusal_would_squeeze);
  EXPECT(squeezed.reason.would_squeeze == split.second);
  EXPECT(std::string(squeezed.what()) == "that would squeeze a panel away");

  EXPECT_REFUSED(book.slide(split.cut, {INT64_MAX, INT64_MIN}), out_of_range);
  EXPECT_REFUSED(book.insert_page(INT64_MIN), out_of_range);
  EXPECT_REFUSED(book.panels({INT64_MAX}), unknown_page);
  EXPECT_REFUSED(book.add_balloon(split.first, {{100, 100}, 10, 10}), outside_panel);
  EXPECT(book.gutters(page).at(0).through.x == 500);
}

void warnings_follow_the_pages() {
  manga::Book book(square_pages(1000));
  book.insert_page(0);
  manga::Picture picture{book.insert_page(1), book.insert_page(2)};
  book.add_picture(picture);
  EXPECT(book.list_pictures() == std::vector{picture});
  auto balloon = book.add_balloon(first_panel(book, picture.right), {{900, 500}, 100, 100});
  EXPECT(book.warnings().near_binding.empty() && book.warnings().split_pictures.empty());

  book.insert_page(1);
  EXPECT(book.list_pages().at(2).id == picture.right);
  EXPECT(book.list_pages().at(2).side == manga_PageSide_left);
  EXPECT(book.warnings().near_binding == std::vector{balloon});
  EXPECT(book.warnings().split_pictures == std::vector{picture});

  book.place_balloon(balloon, {{500, 500}, 100, 100});
  book.remove_picture(picture);
  EXPECT(book.list_pictures().empty());
  EXPECT(book.warnings().near_binding.empty() && book.warnings().split_pictures.empty());

  book.remove_balloon(balloon);
  EXPECT_REFUSED(book.remove_balloon(balloon), unknown_balloon);
}

void save_open_and_go_back() {
  manga::Book book(square_pages(1000));
  auto page = book.insert_page(0);
  auto split = book.cut(first_panel(book, page), {0, 500}, {1000, 500});
  auto balloon = book.add_balloon(split.first, {{500, 400}, 99, 99});
  auto before = book.save();
  book.slide(split.cut, {0, 300});
  auto added = book.insert_page(1);
  auto after = book.save();

  auto opened = std::make_unique<manga::Book>(manga::Book::open(after));
  EXPECT(opened->save() == after && opened->format().height == 1000);
  EXPECT(opened->reading_order() == book.reading_order());

  EXPECT(book.go_back(before) == std::vector{page});
  auto restored = book.panels(page).at(0).balloons.at(0);
  EXPECT(restored.id == balloon && restored.oval.centre.y == 400);
  EXPECT_REFUSED(book.panels(added), unknown_page);
  EXPECT(book.go_back(after) == (std::vector{page, added}));
}

void bad_saves_are_refused() {
  manga::Book book(square_pages(1000));
  book.insert_page(0);
  auto save = book.save();
  auto changed = save;
  changed.at(40) ^= 1;
  manga::Bytes later{'M', 'A', 'N', 'G', 'A', 'S', 'A', 'V', 2, 0, 0,    0,    0,    0,
                     0,   0,   0,   0,   0,   0,   0,   0,   0, 0, 0xe1, 0xf2, 0xaf, 0x2f};

  for (const auto &bytes : {manga::Bytes{}, changed}) {
    EXPECT_REFUSED(manga::Book::open(bytes), damaged);
    EXPECT_REFUSED(book.go_back(bytes), damaged);
  }
  EXPECT_REFUSED(manga::Book::open(later), later_version);
  EXPECT_REFUSED(book.go_back(later), later_version);
  EXPECT_REFUSED(book.go_back(manga::Book(square_pages(1001)).save()), other_format);
  EXPECT(book.save() == save);
}

template <class Map>
void expect_an_entry_each(const std::vector<typename Map::key_type> &ids) {
  Map artwork;
  for (size_t i = 0; i < ids.size(); i++) artwork[ids[i]] = i;
  EXPECT(artwork.size() == ids.size());
  for (size_t i = 0; i < ids.size(); i++) EXPECT(artwork.at(ids[i]) == i);
}

template <class Id>
void expect_distinct_keys(const std::vector<Id> &ids) {
  expect_an_entry_each<std::map<Id, size_t>>(ids);
  expect_an_entry_each<std::unordered_map<Id, size_t>>(ids);
  for (size_t i = 0; i < ids.size(); i++) {
    for (size_t j = 0; j < ids.size(); j++) {
      Id a = ids[i], b = ids[j];
      EXPECT((a == b) == (i == j) && (a != b) == (i != j));
      EXPECT((a < b) + (b < a) == (i == j ? 0 : 1));
      EXPECT((std::hash<Id>{}(a) == std::hash<Id>{}(b)) == (i == j));
    }
  }
}

// The two pages get the same edits, so their ids differ in nothing but the page.
void ids_are_keys_across_pages() {
  manga::Book book(square_pages(1000));
  std::vector pages{book.insert_page(0), book.insert_page(1)};
  expect_distinct_keys(pages);

  std::vector<manga::CutId> cuts;
  std::vector<manga::BalloonId> balloons;
  for (int y : {600, 300}) {
    for (auto page : pages) {
      cuts.push_back(book.cut(first_panel(book, page), {0, y}, {1000, y}).cut);
      balloons.push_back(book.add_balloon(first_panel(book, page), {{500, 100}, 100, 100}));
    }
    EXPECT(book.reading_order().size() == pages.size() + cuts.size());
    expect_distinct_keys(book.reading_order());
    expect_distinct_keys(cuts);
    expect_distinct_keys(balloons);
  }
}

void several_threads_read_at_once() {
  manga::Book book(square_pages(1000));
  auto page = book.insert_page(0);
  auto split = book.cut(first_panel(book, page), {0, 400}, {1000, 600});
  auto balloon = book.add_balloon(split.first, {{900, 200}, 100, 100});
  auto save = book.save();

  std::vector<std::thread> readers;
  for (int count = 0; count < 4; count++) {
    readers.emplace_back([&] {
      for (int round = 0; round < 10000; round++) {
        EXPECT(book.reading_order() == (std::vector{split.first, split.second}));
        EXPECT(book.panels(page).at(0).balloons.at(0).id == balloon);
        EXPECT(book.gutters(page).at(0).cut == split.cut);
        EXPECT(book.warnings().near_binding == std::vector{balloon});
        EXPECT(book.save() == save);
      }
    });
  }
  for (auto &reader : readers) reader.join();
}

// Each has nine panels and eight balloons.
void add_pages(manga::Book &book, int page_count) {
  for (int count = 0; count < page_count; count++) {
    auto panel = first_panel(book, book.insert_page(count / 2));
    for (int y = 200; y < 1000; y += 200) {
      auto tier = book.cut(panel, {0, y - 20}, {1000, y + 20});
      auto halves = book.cut(tier.first, {480, y - 200}, {520, y});
      book.add_balloon(halves.first, {{950, y - 100}, 60, 90});
      book.add_balloon(halves.second, {{50, y - 100}, 60, 90});
      panel = tier.second;
    }
  }
}

void expect_to_reopen(manga::Book &book) {
  auto save = book.save();
  auto opened = manga::Book::open(save);
  EXPECT(opened.reading_order() == book.reading_order() && opened.save() == save);
  EXPECT(book.go_back(save).empty());
}

void a_long_book() {
  manga::Book book(square_pages(1000));
  add_pages(book, 5000);
  EXPECT(book.reading_order().size() == 5000 * 9);
  EXPECT(book.warnings().near_binding.size() == 5000 * 4);
  EXPECT(book.warnings().backward_cuts.empty());
  expect_to_reopen(book);
}

// Takes the best of several tries, since the machine may be busy.
template <class Call>
double seconds_for(Call call) {
  double best = INFINITY;
  for (int count = 0; count < 10; count++) {
    auto start = std::chrono::steady_clock::now();
    call();
    std::chrono::duration<double> taken = std::chrono::steady_clock::now() - start;
    best = std::min(best, taken.count());
  }
  return best;
}

void a_volume_takes_under_a_tenth_of_a_second() {
  manga::Book book(square_pages(1000));
  add_pages(book, 200);
  auto save = book.save();
  EXPECT(seconds_for([&] { book.save(); }) < 0.1);
  EXPECT(seconds_for([&] { manga::Book::open(save); }) < 0.1);
  EXPECT(seconds_for([&] { book.go_back(save); }) < 0.1);
  EXPECT(seconds_for([&] { book.warnings(); }) < 0.1);
}

// Each cut shaves the rim of what the last one left, so the middle panel ends up with 500 sides.
void deeply_nested_cuts_on_the_largest_page() {
  auto format = square_pages(manga_max_coordinate);
  format.row_gutter = format.column_gutter = 1;
  format.smallest_panel = 3;
  manga::Book book(format);
  auto page = book.insert_page(0);
  auto middle = first_panel(book, page);
  std::vector<manga::Split> splits;
  for (int count = 0; count < 500; count++) {
    double x = std::cos(count * 2 * M_PI / 500), y = std::sin(count * 2 * M_PI / 500);
    manga::Point from{std::lround(500000 + 400000 * x), std::lround(500000 + 400000 * y)};
    manga::Point to{from.x - std::lround(90000 * y), from.y + std::lround(90000 * x)};
    splits.push_back(book.cut(middle, from, to));
    bool is_middle_first = std::abs(x) <= std::abs(y) ? y > 0 : x < 0;
    if ((to.x - from.x) * (to.y - from.y) < 0) {
      // Each "/" is made while the top right corner is still where the first cut left it.
      is_middle_first = (899999.5 - from.x) * x + (0 - from.y) * y < 0;
    }
    middle = is_middle_first ? splits.back().first : splits.back().second;
  }

  EXPECT(book.warnings().backward_cuts.empty());
  book.slide(splits.front().cut, {900001, 0});
  book.turn(splits.front().cut, {899999, -manga_max_coordinate}, {900001, manga_max_coordinate});
  EXPECT(book.gutters(page).size() == 500);
  for (const auto &panel : book.panels(page)) {
    if (panel.id == middle) EXPECT(panel.outline.size() == 500);
  }

  book.rejoin(splits.back().first, splits.back().second);
  EXPECT(book.panels(page).size() == 500);
  expect_to_reopen(book);
}

// This is the longest search for a place: the balloon misses fitting by a hair in every row.
void a_balloon_in_a_sliver_across_the_largest_page() {
  auto format = square_pages(manga_max_coordinate);
  format.row_gutter = 1;
  manga::Book book(format);
  auto page = book.insert_page(0);
  auto upper = book.cut(first_panel(book, page), {0, 0}, {1000, 1000});
  auto lower = book.cut(upper.second, {0, 1000}, {1000, 2000});
  auto balloon = book.add_balloon(lower.first, {{500000, 500901}, 50, 50});

  // The panel has 1 <= y - x <= 99, so the balloon's middle half stops at y - x = 74.
  EXPECT(book.slide(lower.cut, {0, 100}) == std::vector{balloon});
  auto centre = book.panels(page).at(1).balloons.at(0).oval.centre;
  EXPECT(centre.y - centre.x == 74 && std::abs(centre.x + centre.y - 1000901) == 1);
}

}  // namespace

int main() {
  cut_slide_and_rejoin();
  turn_a_cut();
  refusals_leave_the_book_usable();
  warnings_follow_the_pages();
  save_open_and_go_back();
  bad_saves_are_refused();
  ids_are_keys_across_pages();
  several_threads_read_at_once();
  a_long_book();
  a_volume_takes_under_a_tenth_of_a_second();
  deeply_nested_cuts_on_the_largest_page();
  a_balloon_in_a_sliver_across_the_largest_page();
}
