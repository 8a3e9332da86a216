// How far a press of "next" moves the strip.

import ./carousel { Carousel, Options }
import ./samples { Sample, fitted, phone, thumbnails }
import ./shown { frames, widths_in_view }

// For each press of "next", how far the picture after the first large one moves.
fn moves(carousel: Carousel) -> List<Int> {
  rests = carousel.resting_offsets()
  List.filled_by(rests.size - 1, n => {
    frames(carousel, rests[n])[n + 1].x - frames(carousel, rests[n + 1])[n + 1].x
  })
}

test "a row that's a few units short of all large slots doesn't stall near its ends" {
  carousel = fitted(thumbnails, 1264)
  expect moves(carousel) == [65] + List.filled(9, 129) + [17, 65]
  expect widths_in_view(carousel, 0) == List.filled(8, 121) + [104, 56, 56]
}

test "in any container, at most two presses of next move the strip by little" {
  (large_width, medium_width, small_width): (Int, Int?, Int) =
    each((120, none, 56), (186, none, 56), (200, 180, 40), (200, none, 40))
  options = Options { ..phone, item_count: each(5, 20), large_width, medium_width, small_width }

  for container_width in 240..=1920 {
    carousel = fitted(options, container_width)
    distances = moves(carousel)
    expect distances.count(distance => distance < carousel.pattern.large_width - small_width) <= 2
    expect distances.count(distance => distance <= 1) <= 1
  }
}

test "the press that brings the last picture out of its sliver moves the strip" {
  carousel = fitted(thumbnails, 367)
  expect moves(carousel).last_items(3) == [135, 23, 71]
  expect widths_in_view(carousel, 0) == [127, 104, 56, 56]
}

test "a step may be exactly the least step" {
  carousel = fitted(thumbnails, 360)
  expect widths_in_view(carousel, 0) == [120, 104, 56, 56] and moves(carousel).min() == 16
}

test "items that only just overflow keep their one tiny step" {
  carousel = Carousel(Options { ..thumbnails, item_count: 3, container_width: 375 })
  expect widths_in_view(carousel, 0) == [120, 120, 119] and moves(carousel) == [1]
}

test "close sizes with many slots keep their tiny step, unless the unit is finer" {
  pixels = Options { ..phone, item_count: 50, large_width: 64, small_width: 48 }
  expect moves(fitted(pixels, 1183)).min() == 1
  expect widths_in_view(fitted(pixels, 1272), 0) == List.filled(16, 65) + [48, 48]

  finer = Carousel(Options {
    ..pixels,
    container_width: 75_712,
    large_width: 4096,
    small_width: 3072,
    gap: 512,
  })

  expect widths_in_view(finer, 0) == List.filled(14, 4109) + [3850, 3072, 3072]
  expect moves(finer).min() == 259
}

fn expect_no_tiny_step(options: Options) {
  carousel = Carousel(options)
  pattern = carousel.pattern
  difference = pattern.large_width - options.small_width
  if pattern.large_count + pattern.medium_count == options.item_count { return }
  if pattern.slot_count() > difference { return }

  medium_width = options.medium_width else ((options.small_width + options.large_width) / 2)
  least_step = min((options.large_width - medium_width) / 2, difference / 4)
  expect moves(carousel).all(distance => distance >= least_step)
}

test "every press of next moves the strip by at least the least step" (sample: Sample) {
  expect_no_tiny_step(sample.options())
}

test "no press of next is under the least step, in any container from a phone to a desktop" {
  (large_width, medium_width, small_width): (Int, Int?, Int) =
    each((120, none, 56), (120, 110, 56), (186, none, 56), (200, none, 40))
  options = Options { ..phone, item_count: each(5, 20), large_width, medium_width, small_width }

  for container_width in 240..=1920 { expect_no_tiny_step(Options { ..options, container_width }) }
}
