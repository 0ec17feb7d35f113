// Compares random edits with the plain model in model/.

import manga { Format, Frame, PageSide }
import ./helpers { format }
import ./model/run { expect_random_run }

const tiny = Format {
  width: 25,
  height: 35,
  frame: Frame { left: 0, top: 0, right: 25, bottom: 35 },
  row_gutter: 1,
  column_gutter: 1,
  smallest_panel: 3,
  binding_zone: 0,
  first_page: :left,
}

const largest = Format {
  width: 1_000_000,
  height: 1_000_000,
  frame: Frame { left: 0, top: 0, right: 1_000_000, bottom: 1_000_000 },
  row_gutter: 9999,
  column_gutter: 1,
  smallest_panel: 3,
  binding_zone: 0,
  first_page: :left,
}

test "random edits agree with the model" {
  set_time_limit(120s)
  expect_random_run(each(format, tiny, largest), seed: each(0..60), steps: 150, weights: [
    (:cut, 4),
    (:slide, 3),
    (:rejoin, 1),
    (:add_balloon, 2),
  ])
}

// A crowded page refuses most turns, so this one keeps to a few panels.
test "random turns agree with the model" {
  set_time_limit(120s)
  expect_random_run(each(format, tiny, largest), seed: each(0..30), steps: 150, weights: [
    (:cut_or_rejoin, 2),
    (:slide, 1),
    (:turn, 7),
    (:add_balloon, 2),
  ])
}

test "every kind of call, all over a growing book, agrees with the model" {
  set_time_limit(120s)
  paper = Format { ..each(format, tiny, largest), first_page: each(PageSide.all) }
  expect_random_run(paper, seed: each(0..12), steps: 300, weights: [
    (:insert_page, 1),
    (:cut, 10),
    (:slide, 12),
    (:rejoin, 4),
    (:add_balloon, 15),
    (:place_balloon, 8),
    (:remove_balloon, 3),
    (:add_picture, 3),
    (:remove_picture, 2),
    (:turn, 8),
    (:use_gone_ids, 2),
  ])
}

test "edits among saves, reopenings and goings back agree with the model" {
  set_time_limit(120s)
  expect_random_run(each(format, tiny, largest), seed: each(0..20), steps: 300, weights: [
    (:insert_page, 2),
    (:cut, 9),
    (:slide, 4),
    (:rejoin, 2),
    (:add_balloon, 6),
    (:place_balloon, 1),
    (:remove_balloon, 1),
    (:add_picture, 2),
    (:remove_picture, 1),
    (:save, 4),
    (:go_back, 3),
    (:reopen, 2),
    (:turn, 4),
    (:use_gone_ids, 3),
  ])
}
