// How a resize keeps the user's place.

import ./carousel { Carousel, Options }
import ./samples { Sample, banners, far, fitted, gallery, offsets_to_try, phone, thumbnails }
import ./shown { first_large, widths_in_view }

// Between strips with ends.

test "widening a window a unit at a time leaves the strip where it was" {
  var strip = fitted(gallery, 840), offset = 2080
  for container_width in [841, 842, 843, 844, 845, 846, 846] {
    resized = fitted(gallery, container_width)
    offset = resized.rest_after_resize(strip, offset)
    expect offset == 2080
    strip = resized
  }
}

test "widening a unit at a time stays at the last picture" {
  expect fitted(thumbnails, 367).max_offset() == 2565
  expect fitted(thumbnails, 368).rest_after_resize(fitted(thumbnails, 367), 2565) == 2584
  expect fitted(thumbnails, 369).rest_after_resize(fitted(thumbnails, 368), 2584) == 2603

  (width, offset) = each((367, 2565), (368, 2584), (369, 2603))
  expect fitted(thumbnails, width).current_index(offset) == 19
}

test "a resize starts from the nearest rest, and a tie goes to the later one" {
  strip = fitted(gallery, 840)
  expect [2080, 2183, 2184, -5].map(offset => fitted(gallery, 360).rest_after_resize(strip, offset))
    == [1840, 1840, 2024, 0]
}

test "a resize takes the last rest if too few pictures follow, and that becomes the place" {
  expect fitted(gallery, 840).rest_after_resize(fitted(gallery, 400), 2080) == 2080
  expect fitted(gallery, 840).rest_after_resize(fitted(gallery, 400), 3952) == 3536
  expect fitted(gallery, 400).rest_after_resize(fitted(gallery, 840), 3536) == 3536
}

test "a resize that also removes the picture at the place takes the last rest" {
  strip = Carousel(gallery)
  expect Carousel(Options { ..gallery, item_count: 5 }).rest_after_resize(strip, 2080) == 832
  expect Carousel(Options { ..gallery, item_count: 0 }).rest_after_resize(strip, 2080) == 0
}

test "with no pictures, a resize leads to 0" {
  empty = Options { ..gallery, item_count: 0 }
  offset = each(Int.min_value(), 0, 2080, Int.max_value())
  expect fitted(empty, 840).rest_after_resize(fitted(empty, 400), offset) == 0
}

// To or from a loop.

test "a resize keeps the picture, whether it keeps, starts or stops the looping" {
  strip = fitted(banners, 400)
  expect fitted(banners, 420).rest_after_resize(strip, -208) == -208
  expect fitted(banners, 360).rest_after_resize(strip, -208) == 1288
  expect fitted(banners, 1280).lap() is none
  expect fitted(banners, 1280).rest_after_resize(strip, -208) == 624
  expect Carousel(Options { ..banners, item_count: 5 }).rest_after_resize(strip, -208) == 832
  expect fitted(banners, 360).rest_after_resize(fitted(banners, 1280), 416) == 368
}

test "a resize only stays in its lap if the count and the distance between rests are the same" {
  strip = fitted(banners, 400)
  expect fitted(banners, 1000).rest_after_resize(strip, 3500) == 3536
  expect Carousel(Options { ..banners, item_count: 9 }).rest_after_resize(strip, 3500) == 208
  expect Carousel(phone).rest_after_resize(strip, 3500) == 208

  // The lap is as long, but it's divided among more pictures.
  finer = Carousel(Options { ..banners, item_count: 16, large_width: 96, container_width: 374 })
  expect finer.lap() == strip.lap() and finer.rest_after_resize(strip, 3500) == 104

  // The end of a lap is nearest to the first picture.
  expect fitted(banners, 360).rest_after_resize(strip, 1663) == 0
}

test "a resize at a very far rest leads to the same one in the first lap" {
  expect fitted(banners, 420).rest_after_resize(fitted(banners, 400), far - 160) == far - 160
  expect fitted(banners, 420).rest_after_resize(fitted(banners, 400), far + 48) == 1456
}

test "a resize between a loop and no pictures leads to 0" {
  empty = Carousel(Options { ..banners, item_count: 0 })
  expect Carousel(banners).rest_after_resize(empty, 416) == 0
  expect empty.rest_after_resize(Carousel(banners), -208) == 0
}

// Either kind.

test "a new gap keeps the picture, and moves the offset" {
  resized = Carousel(Options { ..phone, gap: 12 })
  expect widths_in_view(resized, 0) == [200, 84, 40, 40]
  expect resized.rest_after_resize(Carousel(phone), 624) == 636
  expect Carousel(Options { ..banners, gap: 12 }).rest_after_resize(Carousel(banners), -208) == 1484
}

test "a resize matches a search for the rest that keeps the picture first" (a: Sample, b: Sample) {
  strip = each(a.with_ends(), a.looping())
  offsets = offsets_to_try(strip)
  places = offsets.map(offset => first_large(strip, strip.nearest_rest(offset)) else 0)

  with_same_count = Sample { ..b, item_count: a.item_count }
  for resized in [with_same_count.with_ends(), b.with_ends(), a.looping(), b.looping()] {
    has_same_rests = strip.lap() is not none
      and resized.lap() is not none
      and (strip.item_count, strip.step()) == (resized.item_count, resized.step())

    rests = resized.resting_offsets()
    firsts = rests.map(rest => first_large(resized, rest))
    for n, offset in offsets {
      same_place = firsts.find_where(first => first == places[n]).map(at => rests[at])
      expect resized.rest_after_resize(strip, offset)
        == if has_same_rests {
          strip.nearest_rest(offset)
        } else {
          same_place else resized.max_offset()
        }
    }
  }
}
