// Which pattern is chosen for a container.

import ./carousel { Carousel, Options }
import ./samples { Sample, fitted, gallery, phone, thumbnails }
import ./search { Choice }
import ./shown { widths_in_view }

// The slots' widths at the start of the strip, as a caller sees them.
fn widths(options: Options) -> List<Int> { widths_in_view(Carousel(options), 0) }

// How many slivers there are.

test "a narrow container loses its medium slot, and then its slivers" {
  options = each(phone, gallery)
  expect widths(Options { ..options, container_width: 360 }) == [176, 80, 40, 40]
  expect widths(Options { ..options, container_width: 320 }) == [224, 40, 40]

  // The medium width of 120 is small enough to be the least large width.
  expect widths(Options { ..options, container_width: 216 }) == [120, 40, 40]
  expect widths(Options { ..options, container_width: 215 }) == [167, 40]
  expect widths(Options { ..options, container_width: 167 }) == [167]
  expect widths(Options { ..options, container_width: 1 }) == [1]
}

test "a sliver is used as soon as it leaves the least large width" {
  (container_width, row): (Int, List<Int>) = each(
    (191, [191]),
    (192, [144, 40]),
    (239, [191, 40]),
    (240, [144, 40, 40]),
    (435, [339, 40, 40]),
    (436, [340, 40, 40]),
  )

  expect widths(Options { ..gallery, container_width, large_width: 640 }) == row
}

test "slivers always leave one picture for the large slot" {
  options = Options { ..phone, container_width: 360, large_width: 640 }
  expect widths(Options { ..options, item_count: 3 }) == [264, 40, 40]
  expect widths(Options { ..options, item_count: 2 }) == [312, 40]
  expect widths(Options { ..options, item_count: 1 }) == [360]
}

test "slivers aren't needed when every item has a slot" {
  expect widths(Options { ..phone, item_count: 2 }) == [200, 192]
  expect widths(Options { ..phone, item_count: 2, container_width: 401 }) == [200, 193]
  expect widths(Options { ..phone, item_count: 3, container_width: 540 }) == [200, 200, 124]
}

test "too few items keep their preferred width" {
  count = each(0..=3)
  expect widths(Options { ..phone, item_count: count, container_width: each(616, 617, 5000) })
    == List.filled(count, 200)
}

// How the slots give way.

test "medium slots give way, so that the large ones keep their width" {
  expect widths(phone) == [200, 96, 40, 40]
  expect widths(Options { ..phone, container_width: 561 }) == [200, 125, 124, 40, 40]
  expect widths(Options { ..phone, container_width: 840 }) == [200, 200, 200, 120, 40, 40]
}

test "one medium slot takes up a slight overflow, so resizing doesn't change the rests" {
  container_width = each(1000..1032)
  expect widths(Options { ..phone, item_count: 5, container_width })
    == [200, 200, 200, 200, container_width - 832]
}

test "beside a sliver, a medium slot stops at halfway even if no item is hidden" {
  options = Options {
    ..phone,
    item_count: 3,
    container_width: 55,
    large_width: 25,
    medium_width: 20,
    small_width: 3,
    gap: 2,
  }

  // A row of 25, 23 and 3 would have a nearer medium width, but 23 is past halfway.
  expect widths(options) == [25, 13, 13]
  expect_the_best_choice(options)
}

test "the container is filled even when the sizes are too close for medium slots to give way" {
  options = Options { ..phone, item_count: 30, large_width: 42, gap: 0, container_width: 303 }
  expect widths(options) == [45, 45, 45, 45, 43, 40, 40]
  expect widths(Options { ..options, container_width: 291 }) == [43, 43, 43, 41, 41, 40, 40]
  expect widths(Options { ..options, container_width: 333 }) == [43, 42, 42, 42, 42, 42, 40, 40]
}

test "one slot gives way for all those that are a unit short, unless it would be a sliver" {
  options = Options { ..phone, item_count: 30, large_width: 44, medium_width: 43, gap: 0 }
  expect widths(Options { ..options, container_width: 298 }) == [44, 44, 44, 44, 42, 40, 40]
  expect widths(Options { ..options, container_width: 297 }) == [44, 44, 44, 44, 41, 40, 40]
  expect widths(Options { ..options, container_width: 296 }) == [44, 43, 43, 43, 43, 40, 40]
}

test "the large slots shrink by a unit, where a medium one would otherwise be a sliver" {
  options = Options {
    ..phone,
    item_count: 21,
    container_width: 85,
    large_width: 12,
    medium_width: 6,
    small_width: 5,
  }

  expect widths(options) == [11, 11, 7, 6, 5, 5]

  // Three slots of 21 would be as near, but have no medium one.
  close = Options { ..options, large_width: 20, medium_width: 12, small_width: 11, gap: 0 }
  expect widths(close) == [19, 19, 13, 12, 11, 11]
}

test "the large slots grow by a unit, where a medium one would otherwise be as wide" {
  options = Options {
    ..phone,
    item_count: 27,
    container_width: 205,
    large_width: 17,
    small_width: 7,
    gap: 6,
  }

  expect widths(options) == List.filled(7, 18) + [11, 7, 7]
}

// Ties.

test "of two even shares that are as near, the one with the nearer medium width wins" {
  options = Options {
    ..phone,
    item_count: 26,
    container_width: 91,
    large_width: 8,
    small_width: 4,
    gap: 2,
  }

  expect widths(options) == [7] + List.filled(9, 6) + [4, 4]
}

test "a long row takes the nearest pattern, and of two that tie, the one that's tried first" {
  options = Options { ..phone, item_count: 20, large_width: 64, small_width: 48 }
  expect widths(Options { ..options, container_width: 820 }) == List.filled(9, 64) + [60, 48, 48]
  expect widths(Options { ..options, container_width: 821 })
    == List.filled(8, 65) + [59, 58, 48, 48]

  // Eight of 65 with two of 59 would be just as near to both preferred widths.
  expect widths(Options { ..options, container_width: 822 }) == List.filled(9, 65) + [53, 48, 48]
}

// The least step.

test "the large width gives way, where a medium slot would be within the least step of it" {
  expect widths(Options { ..thumbnails, large_width: 186, container_width: 493 })
    == [171, 89, 89, 56, 56]
  expect widths(Options { ..phone, item_count: 20, container_width: 1713 })
    == List.filled(7, 201) + [154, 40, 40]
}

test "a row with no medium slot has no tiny step" {
  expect widths(Options { ..thumbnails, container_width: 376 }) == [120, 120, 56, 56]
}

test "a medium width near the large one makes the least step small" {
  options = Options { ..thumbnails, medium_width: 110 }
  expect widths(Options { ..options, container_width: 371 }) == [120, 115, 56, 56]
  expect widths(Options { ..options, container_width: 375 }) == [124, 115, 56, 56]
}

test "a tiny step stays only if there are more slots than a large one is wider than a sliver" {
  options = Options { ..thumbnails, large_width: 60, small_width: 48, gap: 0 }
  expect widths(Options { ..options, container_width: 755 }) == List.filled(10, 60) + [59, 48, 48]
  expect widths(Options { ..options, container_width: 695 })
    == List.filled(8, 61) + [56, 55, 48, 48]
}

test "slots that are a unit short are judged after one has given way for them all" {
  options = Options { ..thumbnails, large_width: 9, medium_width: 2, small_width: 1 }

  // The least step is 2, which a row of 9, 8 and 8 would miss.
  expect widths(Options { ..options, container_width: 59 }) == [9, 9, 7, 1, 1]
}

// Flicker.

test "several large slots need a medium one, unless they have the preferred width" {
  expect widths(Options { ..thumbnails, container_width: 498 }) == [125, 125, 104, 56, 56]
  expect widths(Options { ..thumbnails, container_width: 504 }) == [120, 120, 120, 56, 56]
}

test "large slots need no medium one if there are more slots than one is wider than a sliver" {
  options = Options { ..thumbnails, large_width: 60, small_width: 48, gap: 0 }
  expect widths(Options { ..options, container_width: 828 }) == List.filled(12, 61) + [48, 48]

  // Eleven of 61 would fit too, but that makes just 13 slots.
  expect widths(Options { ..options, container_width: 767 })
    == List.filled(9, 62) + [57, 56, 48, 48]
}

test "the row keeps one large slot through a drag, apart from an exact fit" {
  for width in 360..=383 {
    expect widths(Options { ..thumbnails, container_width: width })
      == if width == 376 { [120, 120, 56, 56] } else { [width - 240, 104, 56, 56] }
  }

  for width in 385..=403 {
    expect widths(Options { ..thumbnails, container_width: width }) == [width - 288, 72, 72, 56, 56]
  }
}

test "five pictures don't start and stop looping through a drag" {
  options = Options { ..thumbnails, item_count: 5, loops: true }
  for container_width in 360..=383 { expect fitted(options, container_width).lap() is not none }

  for container_width in 385..=403 { expect fitted(options, container_width).lap() is none }
}

// This says nothing of how a pattern is chosen, so it would notice any rule that caused a flicker.
test "only an exact fit differs from both neighboring containers, from a phone to a desktop" {
  (large_width, small_width) = each((120, 56), (120, 40), (160, 56), (186, 56), (200, 40))
  unit = each(1, 64)
  options = Options {
    ..phone,
    item_count: each(5, 8, 20),
    large_width: large_width * unit,
    small_width: small_width * unit,
    gap: 8 * unit,
    loops: true,
  }

  carousels = List.filled_by(1680 * unit, n => {
    Carousel(Options { ..options, container_width: 240 * unit + n })
  })

  // What a user would notice is the number of large slots, and whether the strip loops.
  looks = carousels.map(carousel => (carousel.pattern.large_count, carousel.lap() is none))
  for n in 1..looks.size - 1 {
    if looks[n - 1] == looks[n + 1] and looks[n] != looks[n - 1] {
      pattern = carousels[n].pattern
      expect pattern.medium_count == 0 and pattern.large_width == options.large_width
    }
  }
}

// Searches.

fn expect_the_best_choice(options: Options) {
  count = options.item_count
  if count * options.large_width + (count - 1) * options.gap < options.container_width { return }

  pattern = best_pattern(options.checked())
  chosen = Choice {
    slivers: pattern.small_count,
    larges: pattern.large_count,
    large_width: pattern.large_width,
    medium_widths: copy widths(options)[pattern.large_count..][..pattern.medium_count],
  }

  choices = search.choices(options)
  best_rank = choices.map(choice => search.rank(options, choice)).min()
  winners = choices.filter(choice => search.rank(options, choice) == best_rank)
  expect winners.map(winner => search.as_shown(options, winner)).has(chosen)
}

test "the pattern is an allowed one, and a search finds none better" (sample: Sample) {
  expect_the_best_choice(sample.options())
}

// Rounding matters most when the sizes are close, and few drawn samples meet such a case.
test "a search finds no better pattern in any small container" {
  small_width = each(1, 5)
  medium_width = small_width + each(1, 2, 5, 17)
  large_width = medium_width + each(1, 2, 4, 7)
  options = Options {
    ..phone,
    item_count: each(3, 6, 12),
    large_width,
    medium_width,
    small_width,
    gap: each(0, 2, 8),
  }

  for container_width in 1..=120 {
    expect_the_best_choice(Options { ..options, container_width })
  }
}

test "a search finds no better pattern at the sizes of real screens" {
  (large_width, medium_width, small_width): (Int, Int?, Int) =
    each((120, none, 56), (200, 180, 40), (640, none, 40))
  options = Options { ..phone, item_count: each(5, 20), large_width, medium_width, small_width }

  for container_width in 240..=1920 by 41 {
    expect_the_best_choice(Options { ..options, container_width })
  }
}

// The full search never looks at a row that the least step rules out, so it can't tell what that
// rule costs. This tries those that have two slivers and equal medium slots that stop at halfway.
test "the least step rules out no ordinary row that has a nearer large width" (sample: Sample) {
  request = sample.options().checked()
  error = (best_pattern(request).large_width - request.large_width).abs()

  for mediums in 1..=2 {
    for larges in 1..=request.item_count - mediums - 2 {
      for medium in request.small_width..request.large_width {
        if not request.small_width <= 2 * medium - request.medium_width <= request.large_width {
          continue
        }

        gaps = (larges + mediums + 1) * request.gap
        rest = request.container_width - gaps - 2 * request.small_width - mediums * medium
        large = rest / larges
        is_ruled_out = 0 < large - medium < search.least_step(sample.options(), large)
        if rest % larges == 0 and large >= request.medium_width and is_ruled_out {
          expect error <= (large - request.large_width).abs()
        }
      }
    }
  }
}
