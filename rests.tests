// Where the strip rests, and which rest a drag, a flick, a picture or a page dot leads to.

import ./carousel { Carousel, Options }
import ./samples { Sample, banners, desktop, far, fitted, gallery, offsets_to_try, phone }
import ./shown { first_large }

// Every rest, or enough of a loop's to surround `offsets_to_try`.
fn rests_to_search(carousel: Carousel) -> List<Int> {
  rests = carousel.resting_offsets()
  lap = carousel.lap() else return rests
  [-3, -2, -1, 0, 1, 2, 3].flat_map(laps => rests.map(rest => laps * lap + rest))
}

// A tie goes to the later one.
fn nearest(rests: [Int], from: Int) -> Int? { rests.min_by(rest => ((rest - from).abs(), -rest)) }

// Drags and flicks.

test "the strip rests once for each item that can be the first large one" {
  width = each(840, 1000)  // Both have three large slots.
  expect fitted(phone, width).resting_offsets() == [0, 208, 416, 624, 832, 1040]
  expect fitted(phone, width).max_offset() == 1040
  expect fitted(Options { ..phone, item_count: each(0..=4) }, width).resting_offsets() == [0]
}

test "after a pull past an end, the way back leads to that end" {
  carousel = Carousel(phone)
  expect carousel.next_rest(each(-50, -1, Int.min_value())) == 0
  expect carousel.previous_rest(each(1457, 1506, Int.max_value())) == 1456
  expect carousel.next_rest(0) == 208 and carousel.previous_rest(1456) == 1248
  expect carousel.next_rest(1506) == 1456 and carousel.previous_rest(-50) == 0

  looping = Carousel(Options { ..phone, loops: true })
  expect looping.next_rest(-50) == 0 and looping.previous_rest(-50) == -208
}

test "a looping strip's rests go on past both ends, and a tie goes to the greater offset" {
  carousel = Carousel(banners)
  expect carousel.next_rest(1456) == 1664 and carousel.previous_rest(0) == -208
  expect carousel.nearest_rest(-104) == 0 and carousel.current_index(-104) == 0
  expect carousel.nearest_rest(-105) == -208 and carousel.current_index(-105) == 7
}

test "only an offset that's very far from zero is moved into the first lap" {
  carousel = Carousel(banners)
  expect carousel.next_rest(far) == far + 48 and carousel.previous_rest(-far) == -far - 48
  expect carousel.next_rest(Int.max_value()) == 1248

  (offset, moved) =
    each((far + 1, 1409), (-far - 1, 255), (Int.max_value(), 1151), (Int.min_value(), 512))
  expect carousel.nearest_rest(offset) == carousel.nearest_rest(moved)
  expect carousel.next_rest(offset) == carousel.next_rest(moved)
  expect carousel.previous_rest(offset) == carousel.previous_rest(moved)
  expect carousel.rest_for(3, from: offset) == carousel.rest_for(3, from: moved)
  expect carousel.rest_for_dot(3, from: offset) == carousel.rest_for_dot(3, from: moved)
  expect carousel.current_index(offset) == carousel.current_index(moved)
}

test "the nearest, next and previous rests match a search of them all" (sample: Sample) {
  carousel = each(sample.with_ends(), sample.looping())
  rests = rests_to_search(carousel)
  for offset in offsets_to_try(carousel) {
    expect carousel.nearest_rest(offset) == nearest(rests, offset)
    expect carousel.next_rest(offset)
      == (rests.first_where(rest => rest > offset) else rests.last())
    expect carousel.previous_rest(offset)
      == (rests.last_where(rest => rest < offset) else rests.first())
  }
}

// The rest for a picture.

test "an item is brought to full size by the shortest scroll" {
  carousel = fitted(phone, each(840, 1000))
  expect carousel.rest_for(4) == 416
  expect carousel.rest_for(4, from: 600) == 624
  expect carousel.rest_for(4, from: 1040) == 832
  expect carousel.rest_for(0, from: 1040) == 0 and carousel.rest_for(7) == 1040
  expect carousel.rest_for(each(-1, 8)) is none
}

test "a picture is brought to full size by the shorter way around" {
  carousel = Carousel(banners)
  expect [7, 5, 4].map(index => carousel.rest_for(index, from: 0)) == [-208, -624, 832]
  expect carousel.rest_for(4, from: -1) == -832
  expect carousel.rest_for(1, from: 3328) == 3536
  expect carousel.rest_for(each(-1, 8), from: 0) is none

  wide = Carousel(Options { ..desktop, loops: true })
  expect [2, 5, 6].map(index => wide.rest_for(index, from: 0)) == [0, 624, -416]
}

test "the rest for an item matches a search of those that show it in full" (sample: Sample) {
  carousel = each(sample.with_ends(), sample.looping())
  for index in 0..carousel.item_count {
    in_full = rests_to_search(carousel).filter(rest => {
      carousel.item(index, rest)?.visible.width == carousel.pattern.large_width
    })

    for from in offsets_to_try(carousel) {
      expect carousel.rest_for(index, from) == nearest(in_full, from)
    }
  }
}

// The picture that the strip is at.

test "the strip is at its first picture before the start, and its last after the end" {
  expect Carousel(phone).current_index(-105) == 0 and Carousel(phone).current_index(5000) == 7
  expect Carousel(Options { ..gallery, item_count: 0 }).current_index(each(-1, 0, 5000)) is none
}

test "the strip is at the first large picture of the nearest rest" (sample: Sample) {
  carousel = each(sample.with_ends(), sample.looping())
  for offset in offsets_to_try(carousel) {
    expect carousel.current_index(offset) == first_large(carousel, carousel.nearest_rest(offset))
  }
}

// Page dots.

test "there's a page dot for each rest, and a tap lights it" {
  carousel = Carousel(desktop)
  from = each(0, -50, 700, 1040, Int.min_value(), Int.max_value())
  (dot, rest) = each((3, 624), (2, 416), (5, 1040))
  expect carousel.rest_for_dot(dot, from) == rest and carousel.current_index(rest) == dot
  expect carousel.dot_count() == 6 and carousel.rest_for_dot(each(-1, 6), from) is none
}

test "a strip that doesn't scroll has one page dot, or none if it has no pictures" {
  two = Carousel(Options { ..desktop, item_count: 2 })
  expect two.dot_count() == 1 and two.rest_for_dot(0, from: 500) == 0

  empty = Carousel(Options { ..desktop, item_count: 0, loops: each(false, true) })
  expect empty.dot_count() == 0 and empty.rest_for_dot(0, from: 0) is none
}

test "a strip with too few pictures to loop has the page dots of one with ends" {
  carousel = fitted(banners, 1280)
  expect carousel.lap() is none and carousel.dot_count() == 4 and carousel.current_index(5000) == 3
  expect carousel.rest_for_dot(0, from: 5000) == 0 and carousel.rest_for_dot(4, from: 5000) is none
}

test "in a loop, a page dot leads the shorter way around, and a tie goes to the greater offset" {
  carousel = Carousel(Options { ..desktop, loops: true })
  expect carousel.dot_count() == 8
  expect [0, 2, 7, 4].map(dot => carousel.rest_for_dot(dot, from: 3328)) == [3328, 3744, 3120, 4160]
  expect carousel.rest_for_dot(4, from: 3327) == 2496
  expect carousel.rest_for_dot(each(-1, 8), from: 3328) is none
}

test "in a loop of two, the other page dot is a tie, which goes to the greater offset" {
  carousel = Carousel(Options { ..banners, item_count: 2, container_width: 167 })
  expect carousel.rest_for_dot(1, from: 0) == 175 and carousel.rest_for_dot(0, from: -175) == 0
}

test "in an odd lap, one way around to a page dot is always the shorter" {
  carousel = Carousel(Options { ..banners, item_count: 3, container_width: 215 })
  expect carousel.lap() == 525
  expect carousel.rest_for_dot(0, from: 262) == 0 and carousel.rest_for_dot(0, from: 263) == 525
}

test "the page dots match a search of the rests that light them" (sample: Sample) {
  carousel = each(sample.with_ends(), sample.looping())
  rests = rests_to_search(carousel)
  expect Set.of(rests.filter_map(rest => carousel.current_index(rest)))
    == Set.of(List.filled_by(carousel.dot_count(), dot => dot))

  for dot in -1..=carousel.item_count {
    lit = rests.filter(rest => carousel.current_index(rest) == dot)
    for from in offsets_to_try(carousel) {
      expect carousel.rest_for_dot(dot, from) == nearest(lit, from)
    }
  }
}
