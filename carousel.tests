import ./samples { Sample, banners, desktop, fitted, gallery, largest, most, phone, thumbnails }
import ./shown { frames, widths_in_view }

test "the strip rests once for each item that can be the first large one" {
  width = each(840, 1000)  // Both have three large slots.
  expect fitted(phone, width).resting_offsets() == [0, 208, 416, 624, 832, 1040]
  expect fitted(phone, width).max_offset() == 1040
  expect fitted(Options { ..phone, item_count: each(0..=4) }, width).resting_offsets() == [0]
}

test "bad options are refused" {
  expect Carousel(Options { ..phone, item_count: -1 }) fails :out_of_range(_)
  expect fitted(phone, 0) fails :out_of_range(_)
}

test "an item is brought to full size by the shortest scroll" {
  carousel = fitted(phone, each(840, 1000))
  expect carousel.rest_for(4) == 416
  expect carousel.rest_for(4, from: 600) == 624
  expect carousel.rest_for(4, from: 1040) == 832
  expect carousel.rest_for(0, from: 1040) == 0 and carousel.rest_for(7) == 1040
  expect carousel.rest_for(each(-1, 8)) is none
}

test "after a pull past an end, the way back leads to that end" {
  carousel = Carousel(phone)
  expect carousel.next_rest(each(-50, -1, Int.min_value())) == 0
  expect carousel.previous_rest(each(1457, 1506, Int.max_value())) == 1456
  expect carousel.next_rest(0) == 208 and carousel.previous_rest(1456) == 1248
  expect carousel.next_rest(1506) == 1456 and carousel.previous_rest(-50) == 0

  looping = Carousel(Options { ..phone, loops: true })
  expect looping.next_rest(-50) == 0 and looping.previous_rest(-50) == -208
}

// Offsets that reach two steps beyond each end, or beyond a lap in each direction.
fn offsets_to_try(carousel: Carousel) -> List<Int> {
  reach = (carousel.item_count + 2) * carousel.step()
  List.filled_by(2 * reach + 1, n => n - reach)
}

// Every rest, or enough of a loop's to surround `offsets_to_try`.
fn rests_to_search(carousel: Carousel) -> List<Int> {
  rests = carousel.resting_offsets()
  lap = carousel.lap() else return rests
  [-3, -2, -1, 0, 1, 2, 3].flat_map(laps => rests.map(rest => laps * lap + rest))
}

// A tie goes to the later one.
fn nearest(rests: [Int], from: Int) -> Int? { rests.min_by(rest => ((rest - from).abs(), -rest)) }

test "the nearest, next and previous rests match a search of them all" (sample: Sample) {
  carousel = each(sample.with_ends(), sample.looping())
  rests = rests_to_search(carousel)
  for offset in offsets_to_try(carousel) {
    expect carousel.nearest_rest(offset) == nearest(rests, offset)
    expect carousel.next_rest(offset)
      == (rests.first_where(rest => rest > offset) else rests.last())
    expect carousel.previous_rest(offset)
      == (rests.last_where(rest => rest < offset) else rests.first())
  }
}

test "the rest for an item matches a search of those that show it in full" (sample: Sample) {
  carousel = each(sample.with_ends(), sample.looping())
  for index in 0..carousel.item_count {
    in_full = rests_to_search(carousel).filter(rest => {
      carousel.item(index, rest)?.visible.width == carousel.pattern.large_width
    })

    for from in offsets_to_try(carousel) {
      expect carousel.rest_for(index, from) == nearest(in_full, from)
    }
  }
}

test "items move through the slots, and the pattern shifts near each end" {
  carousel = Carousel(phone)
  expect carousel.resting_offsets().map(offset => widths_in_view(carousel, offset)) == [
    [200, 96, 40, 40],
    [40, 200, 96, 40],
    [40, 200, 96, 40],
    [40, 200, 96, 40],
    [40, 200, 96, 40],
    [40, 200, 96, 40],
    [40, 96, 200, 40],
    [40, 40, 96, 200],
  ]
}

test "halfway between two rests, each item is halfway between two slots" {
  expect widths_in_view(Carousel(phone), 104) == [120, 148, 68, 40]
  expect widths_in_view(Carousel(phone), 312) == [40, 120, 148, 68, 40]
  expect Carousel(phone).frame(0, 312) == Rect { x: -24, y: 0, width: 40, height: 120 }
}

test "an offset beyond an end is taken as that end" {
  carousel = Carousel(phone)
  expect frames(carousel, each(-1, Int.min_value())) == frames(carousel, 0)
  expect frames(carousel, each(1457, Int.max_value())) == frames(carousel, 1456)
}

test "one unit of scrolling moves each edge left by at most one unit" (sample: Sample) {
  carousel = sample.with_ends()
  for offset in -1..=carousel.max_offset() {
    after = frames(carousel, offset + 1)
    for index, frame in frames(carousel, offset) {
      expect 0 <= frame.x - after[index].x <= 1
      expect 0 <= (frame.x + frame.width) - (after[index].x + after[index].width) <= 1
    }
  }
}

fn span(x: Int, width: Int) -> Rect { Rect { x, y: 0, width, height: 120 } }

test "a mask shows the middle of the content" {
  expect Carousel(phone).visible_items(0).map(item => item.mask)
    == [span(0, 200), span(52, 96), span(80, 40), span(80, 40)]
}

test "an item that hangs over an edge is cut there, and so is its mask" {
  items = Carousel(phone).visible_items(312)
  expect items.first() == Item {
    index: 0,
    frame: span(-24, 40),
    visible: span(0, 16),
    mask: span(104, 16),
    content_x: -104,
  }

  expect items.last() == Item {
    index: 4,
    frame: span(384, 40),
    visible: span(384, 16),
    mask: span(80, 16),
    content_x: 304,
  }
}

test "a hidden item has a frame but isn't visible, and a missing one has neither" {
  carousel = Carousel(phone)
  expect carousel.frame(7, 0) == span(552, 40) and carousel.item(7, 0) is none
  missing = each(-1, 8, Int.max_value())
  expect carousel.frame(missing, 0) is none and carousel.item(missing, 0) is none
  expect Carousel(Options { ..phone, item_count: 0 }).visible_items(0).is_empty()
}

test "the visible items match a look at every item" (sample: Sample) {
  carousel = sample.with_ends()
  indexes = List.filled_by(carousel.item_count, index => index)
  for offset in 0..=carousel.max_offset() {
    expect carousel.visible_items(offset)
      == indexes.filter_map(index => carousel.item(index, offset))
  }
}

fn used_width(carousel: Carousel, offset: Int) -> Int {
  items = carousel.visible_items(offset)
  items.sum(item => item.frame.width) + (items.size - 1) * carousel.pattern.gap
}

test "every container from a watch to a desktop is filled at every rest" {
  item_count = each(8, 9, 12, 30)
  for container_width in 1..=1600 {
    carousel = Carousel(Options { ..phone, item_count, container_width })
    expect carousel.resting_offsets().all(offset => used_width(carousel, offset) == container_width)
  }
}

test "the largest options work at both ends and in the middle" {
  carousel = Carousel(Options {
    ..largest,
    large_width: each(most / 7, most),
    small_width: each(1, most / 8),
    gap: each(0, most / 9, most),
  })

  index = each(0, most / 2, most - 1)
  offset = carousel.rest_for(index) else panic("the item exists")
  expect used_width(carousel, offset) == most
  expect carousel.item(index, offset)?.visible.width == carousel.pattern.large_width
  expect carousel.item(index, offset - 1) is not none
  expect carousel.rest_after_resize(carousel, offset) == offset
}

test "widening a window a unit at a time leaves the strip where it was" {
  var strip = fitted(gallery, 840), offset = 2080
  for container_width in [841, 842, 843, 844, 845, 846, 846] {
    resized = fitted(gallery, container_width)
    offset = resized.rest_after_resize(strip, offset)
    expect offset == 2080
    strip = resized
  }
}

test "a resize starts from the nearest rest, and a tie goes to the later one" {
  expect [2080, 2183, 2184, -5].map(
    offset => fitted(gallery, 360).rest_after_resize(fitted(gallery, 840), offset)
  ) == [1840, 1840, 2024, 0]
}

test "a resize takes the last rest if too few pictures follow, and that becomes the place" {
  expect fitted(gallery, 840).rest_after_resize(fitted(gallery, 400), 2080) == 2080
  expect fitted(gallery, 840).rest_after_resize(fitted(gallery, 400), 3952) == 3536
  expect fitted(gallery, 400).rest_after_resize(fitted(gallery, 840), 3536) == 3536
}

test "a resize that also removes the picture at the place takes the last rest" {
  expect Carousel(Options { ..gallery, item_count: 5 })
      .rest_after_resize(fitted(gallery, 400), 2080)
    == 832
  expect Carousel(Options { ..gallery, item_count: 0 })
      .rest_after_resize(fitted(gallery, 400), 2080)
    == 0
}

test "with no pictures, a resize leads to 0" {
  offset = each(Int.min_value(), 0, 2080, Int.max_value())
  expect fitted(Options { ..gallery, item_count: 0 }, 840)
      .rest_after_resize(Carousel(Options { ..gallery, item_count: 0 }), offset)
    == 0
}

// Reads the first large picture off what's shown.
fn first_large(carousel: Carousel, offset: Int) -> Int? {
  items = carousel.visible_items(offset)
  items.first_where(item => item.visible.width == carousel.pattern.large_width)?.index
}

test "the strip is at its first picture before the start, and its last after the end" {
  expect Carousel(phone).current_index(-105) == 0 and Carousel(phone).current_index(5000) == 7
  expect Carousel(Options { ..gallery, item_count: 0 }).current_index(each(-1, 0, 5000)) is none
}

test "the strip is at the first large picture of the nearest rest" (sample: Sample) {
  carousel = each(sample.with_ends(), sample.looping())
  for offset in offsets_to_try(carousel) {
    expect carousel.current_index(offset) == first_large(carousel, carousel.nearest_rest(offset))
  }
}

test "a phone gets a sliver at each edge, even if the large width suits a desktop" {
  carousel = fitted(Options { ..gallery, large_width: 640 }, 360)
  expect widths_in_view(carousel, 0) == [264, 40, 40]
  expect carousel.next_rest(0) == 272 and widths_in_view(carousel, 272) == [40, 264, 40]
  expect carousel.max_offset() == 5168 and widths_in_view(carousel, 5168) == [40, 40, 264]

  wider = fitted(Options { ..gallery, large_width: 640 }, 390)
  expect widths_in_view(wider, wider.next_rest(0)) == [40, 294, 40]
}

test "at an edge that has no sliver, an item shrinks to one as it slides out" {
  carousel = fitted(gallery, 215)
  expect [0, 100, 175].map(offset => frames(carousel, offset)[0])
    == [span(0, 167), span(-27, 94), span(-48, 40)]
}

test "at every rest, an edge that hides pictures has a sliver if there's room" {
  small_width = each(1, 3)
  gap = each(0, 2)
  medium_width = each(4, 15, 16, 40)
  item_count = each(2, 3, 4, 9)
  options = Options { ..phone, item_count, large_width: 50, medium_width, small_width, gap }
  least_large = min(medium_width, 3 * (small_width + gap))

  for container_width in 1..=120 {
    carousel = fitted(options, container_width)
    has_room_for_one = container_width - (small_width + gap) >= least_large
    has_room_for_two = container_width - 2 * (small_width + gap) >= least_large
    for offset in carousel.resting_offsets() {
      items = carousel.visible_items(offset)
      left = items[0]
      right = items[items.size - 1]
      if has_room_for_two and left.index > 0 { expect left.visible.width == small_width }
      if has_room_for_one and right.index < item_count - 1 {
        expect right.visible.width == small_width
      }
    }
  }
}

// For each press of "next", how far the picture after the first large one moves.
fn moves(carousel: Carousel) -> List<Int> {
  rests = carousel.resting_offsets()
  List.filled_by(rests.size - 1, n => {
    frames(carousel, rests[n])[n + 1].x - frames(carousel, rests[n + 1])[n + 1].x
  })
}

test "a row that's a few units short of all large slots doesn't stall near its ends" {
  carousel = fitted(thumbnails, 1264)
  expect moves(carousel) == [65] + List.filled(9, 129) + [17, 65]
  expect widths_in_view(carousel, 0) == List.filled(8, 121) + [104, 56, 56]
}

test "in any container, at most two presses of next move the strip by little" {
  (large_width, medium_width, small_width): (Int, Int?, Int) =
    each((120, none, 56), (186, none, 56), (200, 180, 40), (200, none, 40))
  options = Options { ..phone, item_count: each(5, 20), large_width, medium_width, small_width }

  for container_width in 240..=1920 {
    carousel = fitted(options, container_width)
    distances = moves(carousel)
    expect distances.count(distance => distance < carousel.pattern.large_width - small_width) <= 2
    expect distances.count(distance => distance <= 1) <= 1
  }
}

test "the press that brings the last picture out of its sliver moves the strip" {
  carousel = fitted(thumbnails, 367)
  expect moves(carousel).last_items(3) == [135, 23, 71]
  expect widths_in_view(carousel, 0) == [127, 104, 56, 56]
}

test "a step may be exactly the least step" {
  carousel = fitted(thumbnails, 360)
  expect widths_in_view(carousel, 0) == [120, 104, 56, 56] and moves(carousel).min() == 16
}

test "items that only just overflow keep their one tiny step" {
  carousel = Carousel(Options { ..thumbnails, item_count: 3, container_width: 375 })
  expect widths_in_view(carousel, 0) == [120, 120, 119] and moves(carousel) == [1]
}

test "close sizes with many slots keep their tiny step, unless the unit is finer" {
  pixels = Options { ..phone, item_count: 50, large_width: 64, small_width: 48 }
  expect moves(fitted(pixels, 1183)).min() == 1
  expect widths_in_view(fitted(pixels, 1272), 0) == List.filled(16, 65) + [48, 48]

  finer = Carousel(Options {
    ..pixels,
    container_width: 75_712,
    large_width: 4096,
    small_width: 3072,
    gap: 512,
  })

  expect widths_in_view(finer, 0) == List.filled(14, 4109) + [3850, 3072, 3072]
  expect moves(finer).min() == 259
}

fn expect_no_tiny_step(options: Options) {
  carousel = Carousel(options)
  pattern = carousel.pattern
  difference = pattern.large_width - options.small_width
  if pattern.large_count + pattern.medium_count == options.item_count { return }
  if pattern.slot_count() > difference { return }

  medium_width = options.medium_width else ((options.small_width + options.large_width) / 2)
  least_step = min((options.large_width - medium_width) / 2, difference / 4)
  expect moves(carousel).all(distance => distance >= least_step)
}

test "every press of next moves the strip by at least the least step" (sample: Sample) {
  expect_no_tiny_step(sample.options())
}

test "no press of next is under the least step, in any container from a phone to a desktop" {
  (large_width, medium_width, small_width): (Int, Int?, Int) =
    each((120, none, 56), (120, 110, 56), (186, none, 56), (200, none, 40))
  options = Options { ..phone, item_count: each(5, 20), large_width, medium_width, small_width }

  for container_width in 240..=1920 { expect_no_tiny_step(Options { ..options, container_width }) }
}

// The index and width of each picture in view.
fn pictures(carousel: Carousel, offset: Int) -> List<(Int, Int)> {
  carousel.visible_items(offset).map(item => (item.index, item.frame.width))
}

fn starts(carousel: Carousel, offset: Int) -> List<Int> {
  carousel.visible_items(offset).map(item => item.frame.x)
}

test "in a looping strip, the first picture follows the last" {
  carousel = Carousel(banners)
  expect carousel.lap() == 1664
  expect pictures(carousel, each(0, 1664, -1664)) == [(7, 40), (0, 200), (1, 96), (2, 40)]
  expect pictures(carousel, each(1456, -208)) == [(6, 40), (7, 200), (0, 96), (1, 40)]
  expect carousel.resting_offsets() == [0, 208, 416, 624, 832, 1040, 1248, 1456]
  expect carousel.max_offset() == 1456
}

test "a strip doesn't loop unless it's asked to" {
  expect Carousel(phone).lap() is none
  expect widths_in_view(Carousel(phone), 0) == [200, 96, 40, 40]
}

test "the last picture gives way to the first like any other" {
  offset = each(1560, -104)
  expect pictures(Carousel(banners), offset) == [(6, 40), (7, 120), (0, 148), (1, 68), (2, 40)]
  expect starts(Carousel(banners), offset) == [-24, 24, 152, 308, 384]
}

test "hidden pictures queue on the right, and scrolling back brings the last one to the left" {
  carousel = Carousel(banners)
  expect frames(carousel, 0)[3..7] == [span(408, 40), span(456, 40), span(504, 40), span(552, 40)]
  expect carousel.frame(6, -1) == span(-47, 40)
}

test "one more picture than slots is enough to loop" {
  carousel = Carousel(Options { ..banners, item_count: 5 })
  expect carousel.lap() == 1040
  expect carousel.visible_items(104).map(item => item.index) == [4, 0, 1, 2, 3]
}

test "as many pictures as slots don't loop" {
  carousel = Carousel(Options { ..banners, item_count: 4 })
  expect carousel.lap() is none
  expect pictures(carousel, -208) == [(0, 200), (1, 96), (2, 40), (3, 40)]
  expect carousel.next_rest(624) == 624
}

test "asking to loop keeps the pattern, and changes nothing without a spare item" (sample: Sample) {
  plain = sample.with_ends()
  asked = Carousel(Options { ..sample.options(), loops: true })
  expect asked.pattern == plain.pattern
  if sample.item_count > plain.pattern.slot_count() {
    expect asked.lap() == sample.item_count * plain.step()
  } else {
    expect asked == plain
  }
}

test "a strip with room for one sliver loops" {
  carousel = Carousel(Options { ..banners, item_count: 3, container_width: 200 })
  expect carousel.lap() == 480
  expect pictures(carousel, -160) == [(2, 152), (0, 40)]
  expect frames(carousel, 80) == [span(-24, 96), span(80, 96), span(184, 40)]
}

test "the greatest offset and the greatest count loop too" {
  expect Carousel(banners).visible_items(Int.max_value()) == Carousel(banners).visible_items(1151)
  expect Carousel(Options { ..banners, item_count: 1_000_000_000 })
      .visible_items(0)
      .map(item => item.index)
    == [999_999_999, 0, 1, 2]
}

test "a loop shows the middle of a long strip that repeats its pictures" (sample: Sample) {
  carousel = sample.looping()
  lap = carousel.lap() else return
  count = carousel.item_count
  long = Carousel { ..carousel, item_count: 8 * count, loops: false }

  for offset in -lap - 1..=lap + 1 {
    items = long.visible_items(offset + 4 * lap)
    expect carousel.visible_items(offset)
      == items.map(item => Item { ..item, index: item.index % count })

    // The queue is led by the picture that was leftmost at the rest behind.
    leader = long.visible_items((offset + 4 * lap) / long.step() * long.step())[0].index
    for index in leader..leader + count {
      expect carousel.frame(index % count, offset) == long.frame(index, offset + 4 * lap)
    }
  }
}

test "a looping strip's rests go on past both ends, and a tie goes to the greater offset" {
  carousel = Carousel(banners)
  expect carousel.next_rest(1456) == 1664 and carousel.previous_rest(0) == -208
  expect carousel.nearest_rest(-104) == 0 and carousel.current_index(-104) == 0
  expect carousel.nearest_rest(-105) == -208 and carousel.current_index(-105) == 7
}

test "a picture is brought to full size by the shorter way around" {
  carousel = Carousel(banners)
  expect [7, 5, 4].map(index => carousel.rest_for(index, from: 0)) == [-208, -624, 832]
  expect carousel.rest_for(4, from: -1) == -832
  expect carousel.rest_for(1, from: 3328) == 3536
  expect carousel.rest_for(each(-1, 8), from: 0) is none

  wide = Carousel(Options { ..desktop, loops: true })
  expect [2, 5, 6].map(index => wide.rest_for(index, from: 0)) == [0, 624, -416]
}

const far = 4_000_000_000_000_000_000

test "only an offset that's very far from zero is moved into the first lap" {
  carousel = Carousel(banners)
  expect carousel.next_rest(far) == far + 48 and carousel.previous_rest(-far) == -far - 48
  expect carousel.next_rest(Int.max_value()) == 1248

  (offset, moved) =
    each((far + 1, 1409), (-far - 1, 255), (Int.max_value(), 1151), (Int.min_value(), 512))
  expect carousel.nearest_rest(offset) == carousel.nearest_rest(moved)
  expect carousel.next_rest(offset) == carousel.next_rest(moved)
  expect carousel.previous_rest(offset) == carousel.previous_rest(moved)
  expect carousel.rest_for(3, from: offset) == carousel.rest_for(3, from: moved)
  expect carousel.rest_for_dot(3, from: offset) == carousel.rest_for_dot(3, from: moved)
  expect carousel.current_index(offset) == carousel.current_index(moved)
}

test "the largest options loop, at any offset" {
  carousel = Carousel(Options {
    ..largest,
    large_width: each(most / 7, most),
    small_width: each(1, most / 8),
    gap: each(0, most),
    loops: true,
  })

  index = each(0, most / 2, most - 1)
  from = each(Int.min_value(), -far, -1, far, Int.max_value())
  offset = carousel.rest_for(index, from) else panic("the item exists")
  expect used_width(carousel, offset) == most
  expect carousel.item(index, offset)?.visible.width == carousel.pattern.large_width
  expect carousel.previous_rest(from) < carousel.next_rest(from)

  tapped = carousel.rest_for_dot(index, from) else panic("the dot exists")
  expect carousel.dot_count() == most and carousel.current_index(tapped) == index
}

test "a resize keeps the picture, whether it keeps, starts or stops the looping" {
  strip = fitted(banners, 400)
  expect fitted(banners, 420).rest_after_resize(strip, -208) == -208
  expect fitted(banners, 360).rest_after_resize(strip, -208) == 1288
  expect fitted(banners, 1280).lap() is none
    and fitted(banners, 1280).rest_after_resize(strip, -208) == 624
  expect Carousel(Options { ..banners, item_count: 5 }).rest_after_resize(strip, -208) == 832
  expect fitted(banners, 360).rest_after_resize(fitted(banners, 1280), 416) == 368
}

test "a resize only stays in its lap if the count and the distance between rests are the same" {
  strip = fitted(banners, 400)
  expect fitted(banners, 1000).rest_after_resize(strip, 3500) == 3536
  expect Carousel(Options { ..banners, item_count: 9 }).rest_after_resize(strip, 3500) == 208
  expect Carousel(phone).rest_after_resize(strip, 3500) == 208

  // The lap is as long, but it's divided among more pictures.
  finer = Carousel(Options { ..banners, item_count: 16, large_width: 96, container_width: 374 })
  expect finer.lap() == strip.lap() and finer.rest_after_resize(strip, 3500) == 104

  // The end of a lap is nearest to the first picture.
  expect fitted(banners, 360).rest_after_resize(strip, 1663) == 0
}

test "a resize at a very far rest leads to the same one in the first lap" {
  expect fitted(banners, 420).rest_after_resize(fitted(banners, 400), far - 160) == far - 160
  expect fitted(banners, 420).rest_after_resize(fitted(banners, 400), far + 48) == 1456
}

test "a resize between a loop and no pictures leads to 0" {
  expect fitted(banners, 400).rest_after_resize(Carousel(Options { ..banners, item_count: 0 }), 416)
    == 0
  expect Carousel(Options { ..banners, item_count: 0 })
      .rest_after_resize(fitted(banners, 400), -208)
    == 0
}

test "a resize matches a search for the rest that keeps the picture first" (a: Sample, b: Sample) {
  strip = each(a.with_ends(), a.looping())
  offsets = offsets_to_try(strip)
  places = offsets.map(offset => first_large(strip, strip.nearest_rest(offset)) else 0)

  with_same_count = Sample { ..b, item_count: a.item_count }
  for resized in [with_same_count.with_ends(), b.with_ends(), a.looping(), b.looping()] {
    has_same_rests = strip.lap() is not none
      and resized.lap() is not none
      and (strip.item_count, strip.step()) == (resized.item_count, resized.step())

    rests = resized.resting_offsets()
    firsts = rests.map(rest => first_large(resized, rest))
    for n, offset in offsets {
      same_place = firsts.find_where(first => first == places[n]).map(at => rests[at])
      expect resized.rest_after_resize(strip, offset)
        == if has_same_rests {
          strip.nearest_rest(offset)
        } else {
          same_place else resized.max_offset()
        }
    }
  }
}

test "widening a unit at a time stays at the last picture" {
  expect fitted(thumbnails, 367).max_offset() == 2565
  expect fitted(thumbnails, 368).rest_after_resize(fitted(thumbnails, 367), 2565) == 2584
  expect fitted(thumbnails, 369).rest_after_resize(fitted(thumbnails, 368), 2584) == 2603

  (width, offset) = each((367, 2565), (368, 2584), (369, 2603))
  expect fitted(thumbnails, width).current_index(offset) == 19
}

// Where a picture's mask starts, how wide it is, and where its content is.
fn crop(carousel: Carousel, index: Int, offset: Int, focus: Int) -> (Int, Int, Int) {
  item = carousel.item(index, offset, Focus(focus)) else panic("the picture isn't in view")
  (item.mask.x, item.mask.width, item.content_x)
}

test "a sliver is cropped around its focus, or around its middle if it has none" {
  carousel = Carousel(phone)
  expect carousel.frame(2, 0) == span(312, 40)
  expect crop(carousel, 2, 0, focus: 25) == (30, 40, 282)
  expect crop(carousel, 2, 0, focus: 50) == (80, 40, 232)
  expect carousel.item(2, 0) == carousel.item(2, 0, Focus(50))
}

test "each picture has its own focus" {
  carousel = Carousel(phone)
  expect carousel.frame(1, 0) == span(208, 96)
  expect crop(carousel, 1, 0, focus: 30) == (12, 96, 196)
  expect crop(carousel, 3, 0, focus: 80) == (140, 40, 220)
}

test "the container's edge cuts off a frame that's cropped around a focus" {
  carousel = Carousel(phone)
  expect carousel.frame(0, 260) == span(-12, 40)
  expect crop(carousel, 0, 260, focus: 25) == (42, 28, -42)
  expect crop(carousel, 4, 260, focus: 75) == (130, 4, 266)
}

test "a crop's start is rounded down" {
  expect Carousel(phone).frame(2, 101) == span(285, 67)
  expect crop(Carousel(phone), 2, 101, focus: 70) == (106, 67, 179)
}

test "a focus is a percentage of the actual large width" {
  carousel = fitted(phone, 360)
  expect carousel.pattern.large_width == 176 and carousel.frame(3, 0) == span(320, 40)
  expect crop(carousel, 3, 0, focus: 33) == (38, 40, 282)
  expect crop(carousel, 3, 0, focus: 67) == (97, 40, 223)
}

test "a looping strip is cropped around a focus in every lap" {
  offset = each(0, 1664, -1664)
  expect Carousel(banners).frame(7, offset) == span(0, 40)
  expect crop(Carousel(banners), 7, offset, focus: 80) == (140, 40, -140)
}

test "a crop stops at its picture's edge" {
  carousel = Carousel(phone)
  expect crop(carousel, 2, 0, focus: each(0..=10)) == (0, 40, 312)
  expect crop(carousel, 2, 0, focus: 11) == (2, 40, 310)
  expect crop(carousel, 2, 0, focus: 89) == (158, 40, 154)
  expect crop(carousel, 2, 0, focus: each(90..=100)) == (160, 40, 152)
}

test "a picture at full size shows whole, whatever its focus" {
  expect crop(Carousel(phone), 0, 0, focus: each(0..=100)) == (0, 200, 0)
}

test "a picture covers all of its frame, even the part that's outside the container" {
  expect crop(Carousel(phone), 0, 260, focus: each(0, 5)) == (12, 28, -12)
  expect crop(Carousel(phone), 4, 260, focus: each(95, 100)) == (160, 4, 236)
}

test "a focus brings no hidden or missing picture into view" {
  expect Carousel(phone).item(each(-1, 7, 8), 0, Focus(each(0, 100))) is none
}

test "a crop matches a search of those inside the picture" (sample: Sample, focus: Focus) {
  carousel = each(sample.with_ends(), sample.looping())
  large_width = carousel.pattern.large_width
  for offset in -1..=carousel.max_offset() + carousel.step() {
    for plain in carousel.visible_items(offset) {
      // It's the last one whose center isn't past the focus, or the first if they all are.
      width = plain.frame.width
      start = List
          .filled_by(large_width - width + 1, x => x)
          .last_where(x => 100 * (x + x + width) <= 2 * focus.percent * large_width)
        else 0

      expect carousel.item(plain.index, offset, focus) == Item {
        ..plain,
        mask: Rect { ..plain.mask, x: start + plain.visible.x - plain.frame.x },
        content_x: plain.frame.x - start,
      }
    }
  }
}

test "the largest options are cropped around a focus" {
  carousel = Carousel(Options { ..largest, loops: true })
  expect carousel.pattern.large_width == 999_999_996
  expect [0, 99, 100].map(focus => crop(carousel, most - 1, 0, focus).0)
    == [0, 989_999_995, 999_999_994]
}

test "there's a page dot for each rest, and a tap lights it" {
  carousel = Carousel(desktop)
  from = each(0, -50, 700, 1040, Int.min_value(), Int.max_value())
  (dot, rest) = each((3, 624), (2, 416), (5, 1040))
  expect carousel.rest_for_dot(dot, from) == rest and carousel.current_index(rest) == dot
  expect carousel.dot_count() == 6 and carousel.rest_for_dot(each(-1, 6), from) is none
}

test "a strip that doesn't scroll has one page dot, or none if it has no pictures" {
  two = Carousel(Options { ..desktop, item_count: 2 })
  expect two.dot_count() == 1 and two.rest_for_dot(0, from: 500) == 0

  empty = Carousel(Options { ..desktop, item_count: 0, loops: each(false, true) })
  expect empty.dot_count() == 0 and empty.rest_for_dot(0, from: 0) is none
}

test "in a loop, a page dot leads the shorter way around, and a tie goes to the greater offset" {
  carousel = Carousel(Options { ..desktop, loops: true })
  expect carousel.dot_count() == 8
  expect [0, 2, 7, 4].map(dot => carousel.rest_for_dot(dot, from: 3328)) == [3328, 3744, 3120, 4160]
  expect carousel.rest_for_dot(4, from: 3327) == 2496
  expect carousel.rest_for_dot(each(-1, 8), from: 3328) is none
}

test "the page dots match a search of the rests that light them" (sample: Sample) {
  carousel = each(sample.with_ends(), sample.looping())
  rests = rests_to_search(carousel)
  expect Set.of(rests.filter_map(rest => carousel.current_index(rest)))
    == Set.of(List.filled_by(carousel.dot_count(), dot => dot))

  for dot in -1..=carousel.item_count {
    lit = rests.filter(rest => carousel.current_index(rest) == dot)
    for from in offsets_to_try(carousel) {
      expect carousel.rest_for_dot(dot, from) == nearest(lit, from)
    }
  }
}

test "a new gap keeps the picture, and moves the offset" {
  resized = Carousel(Options { ..phone, gap: 12 })
  expect widths_in_view(resized, 0) == [200, 84, 40, 40]
  expect resized.rest_after_resize(Carousel(phone), 624) == 636
  expect Carousel(Options { ..banners, gap: 12 }).rest_after_resize(Carousel(banners), -208) == 1484
}

test "a container that's narrower than a sliver shows pictures at its own width" {
  carousel = fitted(phone, 30)
  expect carousel.resting_offsets() == [0, 38, 76, 114, 152, 190, 228, 266]
  expect carousel.visible_items(19).map(item => (item.index, item.frame, item.mask))
    == [(0, span(-19, 30), span(19, 11)), (1, span(19, 30), span(0, 11))]
}

test "a container that falls in a gap shows nothing" {
  carousel = fitted(phone, 1)
  expect pictures(carousel, 0) == [(0, 1)] and pictures(carousel, 9) == [(1, 1)]
  expect carousel.visible_items(each(1, 8)).is_empty()
}

test "two pictures loop in a container that has no sliver" {
  carousel = Carousel(Options { ..banners, item_count: 2, container_width: 167 })
  expect carousel.lap() == 350
  expect frames(carousel, 100) == [span(-27, 94), span(75, 113)]
}

test "in a loop of two, the other page dot is a tie, which goes to the greater offset" {
  carousel = Carousel(Options { ..banners, item_count: 2, container_width: 167 })
  expect carousel.rest_for_dot(1, from: 0) == 175 and carousel.rest_for_dot(0, from: -175) == 0
}

test "in an odd lap, one way around to a page dot is always the shorter" {
  carousel = Carousel(Options { ..banners, item_count: 3, container_width: 215 })
  expect carousel.lap() == 525
  expect carousel.rest_for_dot(0, from: 262) == 0 and carousel.rest_for_dot(0, from: 263) == 525
}

test "a strip with too few pictures to loop has the page dots of one with ends" {
  carousel = fitted(banners, 1280)
  expect carousel.lap() is none and carousel.dot_count() == 4 and carousel.current_index(5000) == 3
  expect carousel.rest_for_dot(0, from: 5000) == 0 and carousel.rest_for_dot(4, from: 5000) is none
}

test "a loop's two medium slots flank the large one" {
  carousel = fitted(banners, 561)
  expect pictures(carousel, 0) == [(6, 40), (7, 125), (0, 200), (1, 124), (2, 40)]
  expect starts(carousel, 0) == [0, 48, 181, 389, 521]
}
