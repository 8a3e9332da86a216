import ./samples { Sample, phone }

// It has three large slots, a medium one and two slivers.
const tablet = Options { ..phone, container_width: 840 }

test "the strip rests once for each item that can be the first large one" {
  expect Carousel(tablet).resting_offsets() == [0, 208, 416, 624, 832, 1040]
  expect Carousel(tablet).max_offset() == 1040
  expect Carousel(Options { ..tablet, item_count: each(0..=4) }).resting_offsets() == [0]
}

test "bad options are refused" {
  expect Carousel(Options { ..phone, item_count: -1 }) fails :out_of_range(_)
}

test "an item is brought to full size by the shortest scroll" {
  carousel = Carousel(tablet)
  expect carousel.rest_for(4) == 416
  expect carousel.rest_for(4, from: 600) == 624
  expect carousel.rest_for(4, from: 1040) == 832
  expect carousel.rest_for(0, from: 1040) == 0 and carousel.rest_for(7) == 1040
  expect carousel.rest_for(each(-1, 8)) is none
}

test "the nearest, next and previous rests match a search of them all" (sample: Sample) {
  carousel = Carousel(sample.options())
  rests = carousel.resting_offsets()
  end = carousel.max_offset()
  for offset in -2..=end + 2 {
    expect carousel.nearest_rest(offset) == rests.min_by(rest => ((rest - offset).abs(), -rest))
    expect carousel.next_rest(offset) == (rests.first_where(rest => rest > max(offset, 0)) else end)
    expect carousel.previous_rest(offset)
      == (rests.last_where(rest => rest < min(offset, end)) else 0)
  }
}
