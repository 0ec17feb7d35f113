// Lays out two facing pages, changes their pacing, and writes each stage to standard output as SVG.
// Panels are numbered in reading order, and a balloon that's near the binding is red.
#include <algorithm>
#include <iostream>

#include "manga.hpp"

namespace {

// B5 paper, in tenths of a millimetre.
constexpr int page_width = 1820, page_height = 2570;
constexpr int stage_count = 3, stage_width = 2 * page_width + 200, caption_height = 250;

manga::Format b5() {
  manga::Format format{};
  format.width = page_width;
  format.height = page_height;
  format.frame = {120, 170, page_width - 120, page_height - 170};
  format.row_gutter = 60;
  format.column_gutter = 25;
  format.smallest_panel = 150;
  format.binding_zone = 180;
  format.first_page = manga_PageSide_right;
  return format;
}

void draw_text(double x, double y, const std::string &text) {
  std::cout << "<text x='" << x << "' y='" << y << "'>" << text << "</text>\n";
}

void draw_panel(const manga::Panel &panel, int number) {
  manga::Vertex sum{};
  std::cout << "<polygon fill='#e4e9f0' stroke='black' points='";
  for (auto corner : panel.outline) {
    std::cout << corner.x << ',' << corner.y << ' ';
    sum = {sum.x + corner.x, sum.y + corner.y};
  }
  std::cout << "'/>\n";
  draw_text(sum.x / panel.outline.size(), sum.y / panel.outline.size() + 40, std::to_string(number));
}

void draw_balloon(const manga::Balloon &balloon, const manga::Warnings &warnings) {
  bool is_near = std::count(warnings.near_binding.begin(), warnings.near_binding.end(), balloon.id);
  std::cout << "<ellipse stroke='black' fill='" << (is_near ? "#f66" : "white") << "' cx='"
            << balloon.oval.centre.x << "' cy='" << balloon.oval.centre.y << "' rx='"
            << balloon.oval.width / 2.0 << "' ry='" << balloon.oval.height / 2.0 << "'/>\n";
}

// Draws the book's first two pages.
void draw_stage(const manga::Book &book, int stage, const std::string &caption) {
  int left = 100 + stage * stage_width, number = 0;
  draw_text(left + page_width, 160, caption);
  for (auto page : {book.list_pages().at(0), book.list_pages().at(1)}) {
    int x = left + (page.side == manga_PageSide_right ? page_width : 0);
    std::cout << "<g transform='translate(" << x << ' ' << caption_height << ")'>\n<rect width='"
              << page_width << "' height='" << page_height << "' fill='white' stroke='#999'/>\n";
    auto panels = book.panels(page.id);
    for (const auto &panel : panels) draw_panel(panel, ++number);
    for (const auto &panel : panels) {
      for (const auto &balloon : panel.balloons) draw_balloon(balloon, book.warnings());
    }
    std::cout << "</g>\n";
  }
}

}  // namespace

int main() {
  std::cout << "<svg xmlns='http://www.w3.org/2000/svg' viewBox='0 0 " << stage_count * stage_width
            << ' ' << page_height + 2 * caption_height << "' stroke-width='10' font-size='120' "
            << "font-family='sans-serif' text-anchor='middle'>\n";

  manga::Book book(b5());
  auto right = book.insert_page(0), left = book.insert_page(1);
  book.add_picture({right, left});

  auto opening = book.cut(book.panels(right).at(0).id, {0, 900}, {page_width, 750});
  auto tiers = book.cut(opening.second, {0, 1550}, {page_width, 1750});
  auto glance = book.cut(tiers.first, {1000, 800}, {800, 1700});
  book.add_balloon(opening.first, {{1590, 420}, 240, 380});
  book.add_balloon(glance.first, {{1500, 1060}, 220, 340});
  book.add_balloon(glance.second, {{340, 1130}, 220, 340});

  auto reveal = book.cut(book.panels(left).at(0).id, {0, 1900}, {page_width, 1400});
  book.cut(reveal.second, {700, 1700}, {900, 2400});
  book.add_balloon(reveal.first, {{1400, 520}, 320, 480});
  draw_stage(book, 0, "First draft");

  auto pushed = book.slide(opening.cut, {0, 1150});
  book.rejoin(glance.first, glance.second);
  std::cerr << "The slide pushed " << pushed.size() << " balloon(s).\n";
  try {
    book.slide(opening.cut, {0, 1900});
  } catch (const manga::Refused &refused) {
    std::cerr << "Refused: " << refused.what() << ".\n";
  }
  draw_stage(book, 1, "A cut slid down, and two panels rejoined");

  book.insert_page(0);
  auto warnings = book.warnings();
  std::cerr << "After a new first page: " << warnings.near_binding.size()
            << " balloon(s) near the binding, " << warnings.split_pictures.size()
            << " split picture(s).\n";
  draw_stage(book, 2, "A page inserted before them");
  std::cout << "</svg>\n";
}
