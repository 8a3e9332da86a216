// Where the items are at each offset. The other subjects have files of their own: fit.tests,
// rests.tests, presses.tests, resizing.tests and cropping.tests.

import ./samples { Sample, banners, far, fitted, gallery, largest, most, phone }
import ./shown { frames, span, used_width, widths_in_view }

// The index and width of each picture in view.
fn pictures(carousel: Carousel, offset: Int) -> List<(Int, Int)> {
  carousel.visible_items(offset).map(item => (item.index, item.frame.width))
}

fn starts(carousel: Carousel, offset: Int) -> List<Int> {
  carousel.visible_items(offset).map(item => item.frame.x)
}

test "bad options are refused" {
  expect Carousel(Options { ..phone, item_count: -1 }) fails :out_of_range(_)
  expect fitted(phone, 0) fails :out_of_range(_)
}

// At rest.

test "items move through the slots, and the pattern shifts near each end" {
  carousel = Carousel(phone)
  expect carousel.resting_offsets().map(offset => widths_in_view(carousel, offset)) == [
    [200, 96, 40, 40],
    [40, 200, 96, 40],
    [40, 200, 96, 40],
    [40, 200, 96, 40],
    [40, 200, 96, 40],
    [40, 200, 96, 40],
    [40, 96, 200, 40],
    [40, 40, 96, 200],
  ]
}

test "every container from a watch to a desktop is filled at every rest" {
  item_count = each(8, 9, 12, 30)
  for container_width in 1..=1600 {
    carousel = Carousel(Options { ..phone, item_count, container_width })
    expect carousel.resting_offsets().all(offset => used_width(carousel, offset) == container_width)
  }
}

test "a phone gets a sliver at each edge, even if the large width suits a desktop" {
  options = Options { ..gallery, large_width: 640 }
  carousel = fitted(options, 360)
  expect widths_in_view(carousel, 0) == [264, 40, 40]
  expect carousel.next_rest(0) == 272 and widths_in_view(carousel, 272) == [40, 264, 40]
  expect carousel.max_offset() == 5168 and widths_in_view(carousel, 5168) == [40, 40, 264]

  wider = fitted(options, 390)
  expect widths_in_view(wider, wider.next_rest(0)) == [40, 294, 40]
}

test "at every rest, an edge that hides pictures has a sliver if there's room" {
  small_width = each(1, 3)
  gap = each(0, 2)
  medium_width = each(4, 15, 16, 40)
  item_count = each(2, 3, 4, 9)
  options = Options { ..phone, item_count, large_width: 50, medium_width, small_width, gap }
  least_large = min(medium_width, 3 * (small_width + gap))

  for container_width in 1..=120 {
    carousel = fitted(options, container_width)
    has_room_for_one = container_width - (small_width + gap) >= least_large
    has_room_for_two = container_width - 2 * (small_width + gap) >= least_large
    for offset in carousel.resting_offsets() {
      items = carousel.visible_items(offset)
      left = items[0]
      right = items[items.size - 1]
      if has_room_for_two and left.index > 0 { expect left.visible.width == small_width }
      if has_room_for_one and right.index < item_count - 1 {
        expect right.visible.width == small_width
      }
    }
  }
}

// Scrolling.

test "halfway between two rests, each item is halfway between two slots" {
  expect widths_in_view(Carousel(phone), 104) == [120, 148, 68, 40]
  expect widths_in_view(Carousel(phone), 312) == [40, 120, 148, 68, 40]
  expect Carousel(phone).frame(0, 312) == Rect { x: -24, y: 0, width: 40, height: 120 }
}

test "an offset beyond an end is taken as that end" {
  carousel = Carousel(phone)
  expect frames(carousel, each(-1, Int.min_value())) == frames(carousel, 0)
  expect frames(carousel, each(1457, Int.max_value())) == frames(carousel, 1456)
}

test "at an edge that has no sliver, an item shrinks to one as it slides out" {
  carousel = fitted(gallery, 215)
  expect [0, 100, 175].map(offset => frames(carousel, offset)[0])
    == [span(0, 167), span(-27, 94), span(-48, 40)]
}

test "one unit of scrolling moves each edge left by at most one unit" (sample: Sample) {
  carousel = sample.with_ends()
  for offset in -1..=carousel.max_offset() {
    after = frames(carousel, offset + 1)
    for index, frame in frames(carousel, offset) {
      expect 0 <= frame.x - after[index].x <= 1
      expect 0 <= (frame.x + frame.width) - (after[index].x + after[index].width) <= 1
    }
  }
}

// Which items are in view.

test "a hidden item has a frame but isn't visible, and a missing one has neither" {
  carousel = Carousel(phone)
  expect carousel.frame(7, 0) == span(552, 40) and carousel.item(7, 0) is none
  missing = each(-1, 8, Int.max_value())
  expect carousel.frame(missing, 0) is none and carousel.item(missing, 0) is none
  expect Carousel(Options { ..phone, item_count: 0 }).visible_items(0).is_empty()
}

test "a container that's narrower than a sliver shows pictures at its own width" {
  carousel = fitted(phone, 30)
  expect carousel.resting_offsets() == [0, 38, 76, 114, 152, 190, 228, 266]
  expect carousel.visible_items(19).map(item => (item.index, item.frame, item.mask))
    == [(0, span(-19, 30), span(19, 11)), (1, span(19, 30), span(0, 11))]
}

test "a container that falls in a gap shows nothing" {
  carousel = fitted(phone, 1)
  expect pictures(carousel, 0) == [(0, 1)] and pictures(carousel, 9) == [(1, 1)]
  expect carousel.visible_items(each(1, 8)).is_empty()
}

test "the visible items match a look at every item" (sample: Sample) {
  carousel = sample.with_ends()
  indexes = List.filled_by(carousel.item_count, index => index)
  for offset in 0..=carousel.max_offset() {
    expect carousel.visible_items(offset)
      == indexes.filter_map(index => carousel.item(index, offset))
  }
}

// Whether a strip loops.

test "a strip doesn't loop unless it's asked to" {
  expect Carousel(phone).lap() is none
  expect widths_in_view(Carousel(phone), 0) == [200, 96, 40, 40]
}

test "one more picture than slots is enough to loop" {
  carousel = Carousel(Options { ..banners, item_count: 5 })
  expect carousel.lap() == 1040
  expect carousel.visible_items(104).map(item => item.index) == [4, 0, 1, 2, 3]
}

test "as many pictures as slots don't loop" {
  carousel = Carousel(Options { ..banners, item_count: 4 })
  expect carousel.lap() is none
  expect pictures(carousel, -208) == [(0, 200), (1, 96), (2, 40), (3, 40)]
  expect carousel.next_rest(624) == 624
}

test "asking to loop keeps the pattern, and changes nothing without a spare item" (sample: Sample) {
  plain = sample.with_ends()
  asked = Carousel(Options { ..sample.options(), loops: true })
  expect asked.pattern == plain.pattern
  if sample.item_count > plain.pattern.slot_count() {
    expect asked.lap() == sample.item_count * plain.step()
  } else {
    expect asked == plain
  }
}

// What a loop shows.

test "in a looping strip, the first picture follows the last" {
  carousel = Carousel(banners)
  expect carousel.lap() == 1664
  expect pictures(carousel, each(0, 1664, -1664)) == [(7, 40), (0, 200), (1, 96), (2, 40)]
  expect pictures(carousel, each(1456, -208)) == [(6, 40), (7, 200), (0, 96), (1, 40)]
  expect carousel.resting_offsets() == [0, 208, 416, 624, 832, 1040, 1248, 1456]
  expect carousel.max_offset() == 1456
}

test "the last picture gives way to the first like any other" {
  offset = each(1560, -104)
  expect pictures(Carousel(banners), offset) == [(6, 40), (7, 120), (0, 148), (1, 68), (2, 40)]
  expect starts(Carousel(banners), offset) == [-24, 24, 152, 308, 384]
}

test "hidden pictures queue on the right, and scrolling back brings the last one to the left" {
  carousel = Carousel(banners)
  expect frames(carousel, 0)[3..7] == [span(408, 40), span(456, 40), span(504, 40), span(552, 40)]
  expect carousel.frame(6, -1) == span(-47, 40)
}

test "a loop's two medium slots flank the large one" {
  carousel = fitted(banners, 561)
  expect pictures(carousel, 0) == [(6, 40), (7, 125), (0, 200), (1, 124), (2, 40)]
  expect starts(carousel, 0) == [0, 48, 181, 389, 521]
}

test "a strip with room for one sliver loops" {
  carousel = Carousel(Options { ..banners, item_count: 3, container_width: 200 })
  expect carousel.lap() == 480
  expect pictures(carousel, -160) == [(2, 152), (0, 40)]
  expect frames(carousel, 80) == [span(-24, 96), span(80, 96), span(184, 40)]
}

test "two pictures loop in a container that has no sliver" {
  carousel = Carousel(Options { ..banners, item_count: 2, container_width: 167 })
  expect carousel.lap() == 350
  expect frames(carousel, 100) == [span(-27, 94), span(75, 113)]
}

test "a loop shows the middle of a long strip that repeats its pictures" (sample: Sample) {
  carousel = sample.looping()
  lap = carousel.lap() else return
  count = carousel.item_count
  long = Carousel { ..carousel, item_count: 8 * count, loops: false }

  for offset in -lap - 1..=lap + 1 {
    items = long.visible_items(offset + 4 * lap)
    expect carousel.visible_items(offset)
      == items.map(item => Item { ..item, index: item.index % count })

    // The queue is led by the picture that was leftmost at the rest behind.
    leader = long.visible_items((offset + 4 * lap) / long.step() * long.step())[0].index
    for index in leader..leader + count {
      expect carousel.frame(index % count, offset) == long.frame(index, offset + 4 * lap)
    }
  }
}

// The limits.

test "the largest options work at both ends and in the middle" {
  carousel = Carousel(Options {
    ..largest,
    large_width: each(most / 7, most),
    small_width: each(1, most / 8),
    gap: each(0, most / 9, most),
  })

  index = each(0, most / 2, most - 1)
  offset = carousel.rest_for(index) else panic("the item exists")
  expect used_width(carousel, offset) == most
  expect carousel.item(index, offset)?.visible.width == carousel.pattern.large_width
  expect carousel.item(index, offset - 1) is not none
  expect carousel.rest_after_resize(carousel, offset) == offset
}

test "the largest options loop, at any offset" {
  carousel = Carousel(Options {
    ..largest,
    large_width: each(most / 7, most),
    small_width: each(1, most / 8),
    gap: each(0, most),
    loops: true,
  })

  index = each(0, most / 2, most - 1)
  from = each(Int.min_value(), -far, -1, far, Int.max_value())
  offset = carousel.rest_for(index, from) else panic("the item exists")
  expect used_width(carousel, offset) == most
  expect carousel.item(index, offset)?.visible.width == carousel.pattern.large_width
  expect carousel.previous_rest(from) < carousel.next_rest(from)

  tapped = carousel.rest_for_dot(index, from) else panic("the dot exists")
  expect carousel.dot_count() == most and carousel.current_index(tapped) == index
}

test "the greatest offset and the greatest count loop too" {
  expect Carousel(banners).visible_items(Int.max_value()) == Carousel(banners).visible_items(1151)
  expect Carousel(Options { ..banners, item_count: 1_000_000_000 })
      .visible_items(0)
      .map(item => item.index)
    == [999_999_999, 0, 1, 2]
}
