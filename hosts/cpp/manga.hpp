// The library as a C++17 class. Results are ordinary values that need no freeing, and a refusal is
// an exception. The generated manga.h describes each call.
#pragma once

#include <cstdint>
#include <functional>
#include <stdexcept>
#include <string>
#include <utility>
#include <vector>

// Without this the C types are hidden, and g++ warns about every class that has one as a field.
#ifndef STET_HIDES_NOTHING
#define STET_HIDES_NOTHING
#endif
#include "manga.h"

namespace manga {

using Balloon = manga_Balloon;
using BalloonId = manga_BalloonId;
using Bytes = std::vector<uint8_t>;
using CutId = manga_CutId;
using Format = manga_Format;
using Oval = manga_Oval;
using PageId = manga_PageId;
using PagePlace = manga_PagePlace;
using PanelId = manga_PanelId;
using Picture = manga_Picture;
using Point = manga_Point;
using Vertex = manga_Vertex;

struct Panel {
  PanelId id;
  std::vector<Vertex> outline;
  std::vector<Balloon> balloons;
};

struct Gutter {
  CutId cut;
  Point through;
  std::vector<Vertex> outline;
};

struct Split {
  CutId cut;
  PanelId first, second;
  std::vector<BalloonId> moved;
};

struct Warnings {
  std::vector<BalloonId> near_binding;
  std::vector<Picture> split_pictures;
  std::vector<CutId> backward_cuts;
};

namespace detail {

// Frees a result of the library's, even if copying it throws.
template <class T>
struct Owned {
  T value;
  void (*drop)(T *);

  Owned(T result, void (*drop_result)(T *)) : value(result), drop(drop_result) {}
  Owned(const Owned &) = delete;
  ~Owned() { drop(&value); }
};

template <class List>
auto items(const List &list) {
  return std::vector(list.data, list.data + list.size);
}

inline std::string explain(const manga_Refusal &reason) {
  Owned text(manga_explain(&reason), manga_drop_Text);
  return std::string(text.value.data, text.value.size);
}

// Ids are compared and hashed by this alone. Each page numbers its own panels, cuts and balloons, so
// a number means nothing without its page.
using IdKey = std::pair<int64_t, int64_t>;
inline IdKey key(PageId id) { return {id.number, 0}; }
inline IdKey key(PanelId id) { return {id.page.number, id.number}; }
inline IdKey key(CutId id) { return {id.page.number, id.number}; }
inline IdKey key(BalloonId id) { return {id.page.number, id.number}; }

template <class Id>
struct IdHash {
  size_t operator()(Id id) const noexcept {
    auto [page, number] = key(id);
    // Both are usually small, so a large odd factor spreads the pages apart.
    return std::hash<uint64_t>{}(uint64_t(page) * 0x9e3779b97f4a7c15 + uint64_t(number));
  }
};

}  // namespace detail

// The call changed nothing, and the book can still be used.
struct Refused : std::runtime_error {
  manga_Refusal reason;

  explicit Refused(const manga_Refusal &why) : runtime_error(detail::explain(why)), reason(why) {}
};

// Several threads may call a Book's const methods at once, but an edit needs it to itself.
class Book {
 public:
  explicit Book(const Format &format) {
    // A side is just a byte in C, and the library would abort on one that's neither.
    if (format.first_page != manga_PageSide_left && format.first_page != manga_PageSide_right) {
      throw Refused({manga_Refusal_bad_format, {}});
    }
    book_ = checked(manga_Book_new(&format)).ok;
  }

  static Book open(const Bytes &save) {
    return Book(Opened{}, checked(manga_Book_open({save.data(), save.size()})).ok);
  }

  // This lets an opened book go into a std::unique_ptr, say. The other is left with no pages.
  Book(Book &&other) : Book(other.format()) { std::swap(book_, other.book_); }

  Book(const Book &) = delete;
  Book &operator=(const Book &) = delete;
  ~Book() { manga_drop_Book(&book_); }

  PageId insert_page(int64_t position) {
    return checked(manga_Book_insert_page(&book_, position)).ok;
  }

  Split cut(PanelId panel, Point from, Point to) {
    detail::Owned split(checked(manga_Book_cut(&book_, &panel, &from, &to)).ok, manga_drop_Split);
    return {split.value.cut, split.value.first, split.value.second, detail::items(split.value.moved)};
  }

  // Returns the balloons that the cut pushed.
  std::vector<BalloonId> slide(CutId cut, Point through) {
    auto moved = checked(manga_Book_slide(&book_, &cut, &through)).ok;
    return detail::items(detail::Owned(moved, manga_drop_BalloonIdList).value);
  }

  // Returns the balloons that the cut pushed.
  std::vector<BalloonId> turn(CutId cut, Point from, Point to) {
    auto moved = checked(manga_Book_turn(&book_, &cut, &from, &to)).ok;
    return detail::items(detail::Owned(moved, manga_drop_BalloonIdList).value);
  }

  PanelId rejoin(PanelId one, PanelId other) {
    return checked(manga_Book_rejoin(&book_, &one, &other)).ok;
  }

  BalloonId add_balloon(PanelId panel, Oval oval) {
    return checked(manga_Book_add_balloon(&book_, &panel, &oval)).ok;
  }

  void place_balloon(BalloonId id, Oval oval) {
    checked(manga_Book_place_balloon(&book_, &id, &oval));
  }

  void remove_balloon(BalloonId id) { checked(manga_Book_remove_balloon(&book_, &id)); }
  void add_picture(Picture picture) { checked(manga_Book_add_picture(&book_, &picture)); }
  void remove_picture(Picture picture) { checked(manga_Book_remove_picture(&book_, &picture)); }

  // Returns the pages to redraw, in reading order.
  std::vector<PageId> go_back(const Bytes &save) {
    auto changed = checked(manga_Book_go_back(&book_, {save.data(), save.size()})).ok;
    return detail::items(detail::Owned(changed, manga_drop_PageIdList).value);
  }

  Bytes save() const {
    detail::Owned bytes(manga_Book_save(&book_), manga_drop_U8List);
    return detail::items(bytes.value);
  }

  Format format() const { return manga_Book_format(&book_); }

  std::vector<PagePlace> list_pages() const {
    detail::Owned list(manga_Book_list_pages(&book_), manga_drop_PagePlaceList);
    return detail::items(list.value);
  }

  std::vector<Picture> list_pictures() const {
    detail::Owned list(manga_Book_list_pictures(&book_), manga_drop_PictureList);
    return detail::items(list.value);
  }

  std::vector<Panel> panels(PageId page) const {
    detail::Owned list(checked(manga_Book_panels(&book_, &page)).ok, manga_drop_PanelLayoutList);
    std::vector<Panel> result;
    for (const auto &panel : detail::items(list.value)) {
      result.push_back({panel.id, detail::items(panel.outline), detail::items(panel.balloons)});
    }
    return result;
  }

  std::vector<Gutter> gutters(PageId page) const {
    detail::Owned list(checked(manga_Book_gutters(&book_, &page)).ok, manga_drop_GutterList);
    std::vector<Gutter> result;
    for (const auto &gutter : detail::items(list.value)) {
      result.push_back({gutter.cut, gutter.through, detail::items(gutter.outline)});
    }
    return result;
  }

  std::vector<PanelId> reading_order() const {
    detail::Owned list(manga_Book_reading_order(&book_), manga_drop_PanelIdList);
    return detail::items(list.value);
  }

  Warnings warnings() const {
    detail::Owned found(manga_Book_warnings(&book_), manga_drop_Warnings);
    return {detail::items(found.value.near_binding), detail::items(found.value.split_pictures),
            detail::items(found.value.backward_cuts)};
  }

 private:
  // The tag keeps a format in braces from being taken for a handle.
  struct Opened {};
  Book(Opened, const manga_Book &book) : book_(book) {}

  // Every call's result has `ok` as its first case, and `failed` as its second.
  template <class Result>
  static Result checked(const Result &result) {
    if (result.kind == manga_NothingOrRefusal_failed) throw Refused(result.failed);
    return result;
  }

  manga_Book book_;
};

}  // namespace manga

// These stand beside the C types, so that std::find and std::map can see them. The order that < gives
// needn't be reading order.
#define MANGA_ID_AS_KEY(Id)                                                                     \
  inline bool operator==(Id a, Id b) { return manga::detail::key(a) == manga::detail::key(b); } \
  inline bool operator!=(Id a, Id b) { return manga::detail::key(a) != manga::detail::key(b); } \
  inline bool operator<(Id a, Id b) { return manga::detail::key(a) < manga::detail::key(b); }   \
  template <>                                                                                   \
  struct std::hash<Id> : manga::detail::IdHash<Id> {}

MANGA_ID_AS_KEY(manga_PageId);
MANGA_ID_AS_KEY(manga_PanelId);
MANGA_ID_AS_KEY(manga_CutId);
MANGA_ID_AS_KEY(manga_BalloonId);
#undef MANGA_ID_AS_KEY

inline bool operator==(manga_Picture a, manga_Picture b) { return a.right == b.right && a.left == b.left; }
