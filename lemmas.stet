// Facts about items' edges, which the carousel's claims are proved from.

part of carousel

// From one stop to the next, either every item moves up a slot or the pattern shifts by one.
proof fn travel_is_at_most_a_step(carousel: Carousel, index: Count, stop: Count) {
  require stop < carousel.last_stop()
  claim 0
    <= carousel.resting_edge(index, stop) - carousel.resting_edge(index, stop + 1)
    <= carousel.step()

  shift = carousel.shift(stop)
  slot = index - carousel.first_shown(stop)
  if carousel.shift(stop + 1) == shift {
    // The item travels the width of the slot that it moves into, and a gap.
    slots.slot_has_its_width(carousel.pattern, shift, slot - 1)
  } else {
    slots.shifting_moves_edges_left(carousel.pattern, shift, slot)
  }
}

// Either every item moves up a slot, or one side slot takes the place of the first large one.
proof fn a_step_moves_by_the_slot_that_crosses(carousel: Carousel, stop: Count) {
  require stop < carousel.last_stop()

  spec pattern = carousel.pattern
  spec shift = carousel.shift(stop)
  spec mediums_crossed = shift - min(pattern.small_count, 1)
  claim carousel.move_after(stop)
    == if carousel.shift(stop + 1) == shift {
      carousel.step()
    } else if mediums_crossed == 0 and pattern.medium_count > 0 {
      pattern.large_width - pattern.medium_width - pattern.medium_extra
    } else if 0 < mediums_crossed < pattern.medium_count {
      pattern.large_width - pattern.medium_width
    } else {
      pattern.large_width - pattern.small_width
    }

  index_splits(stop, 0, carousel.step())
  index_splits(stop + 1, 0, carousel.step())
}

// The shortest step is the one where the widest side slot crosses the large ones.
proof fn no_step_is_under_the_widest_crossing(carousel: Carousel) {
  spec pattern = carousel.pattern
  spec widest = if pattern.medium_count > 0 {
    pattern.medium_width + pattern.medium_extra
  } else {
    pattern.small_width
  }

  claim every n in 0..carousel.item_count {
    if n * carousel.step() < carousel.max_offset() {
      carousel.move_after(n) >= pattern.large_width - widest
    }
  } by {
    if n < carousel.last_stop() { a_step_moves_by_the_slot_that_crosses(carousel, n) }
  }
}

// Rounding two edges can't take the width between them outside the range of its resting widths.
proof fn width_is_between_the_sizes(carousel: Carousel, index: Count, offset: Int) {
  require index < carousel.item_count

  spec width =
    carousel.edge(index + 1, offset) - carousel.edge(index, offset) - carousel.pattern.gap
  claim carousel.pattern.small_width <= width <= carousel.pattern.large_width

  stop = carousel.stop_behind(offset)
  past_stop = carousel.within_strip(offset) % carousel.step()
  slots.slot_has_its_width(
    carousel.pattern,
    carousel.shift(stop),
    index - carousel.first_shown(stop),
  )
  if past_stop > 0 {
    next = stop + 1
    slots.slot_has_its_width(
      carousel.pattern,
      carousel.shift(next),
      index - carousel.first_shown(next),
    )
    left = carousel.resting_edge(index, stop) - carousel.resting_edge(index, next)
    right = carousel.resting_edge(index + 1, stop) - carousel.resting_edge(index + 1, next)
    scaling_brings_closer(min(left, right), max(left, right), past_stop, carousel.step())
  }
}

proof fn scaling_brings_closer(low: Int, high: Int, part: Int, whole: Int) {
  require 0 <= low <= high, 0 <= part <= whole, whole > 0
  claim 0 <= high * part / whole - low * part / whole <= high - low
}

proof fn edges_are_in_order(carousel: Carousel, offset: Int, earlier: Count, later: Count) {
  require earlier <= later <= carousel.item_count
  claim carousel.edge(earlier, offset) <= carousel.edge(later, offset)

  if earlier < later {
    edges_are_in_order(carousel, offset, earlier, later - 1)
    width_is_between_the_sizes(carousel, later - 1, offset)
  }
}

proof fn edge_moves_by_at_most_one(carousel: Carousel, index: Count, offset: Int) {
  require 0 <= offset < carousel.max_offset()
  claim 0 <= carousel.edge(index, offset) - carousel.edge(index, offset + 1) <= 1

  step = carousel.step()
  stop = offset / step
  past_stop = offset % step
  travel = carousel.resting_edge(index, stop) - carousel.resting_edge(index, stop + 1)
  travel_is_at_most_a_step(carousel, index, stop)
  scaling_brings_closer(past_stop, past_stop + 1, travel, step)
  if past_stop + 1 < step {
    index_splits(stop, past_stop + 1, step)
  } else {
    index_splits(stop + 1, 0, step)
  }
}

proof fn edge_moves_steadily(carousel: Carousel, index: Count, stop: Count, past: Int) {
  require stop < carousel.last_stop(), 0 <= past < carousel.step()

  spec step = carousel.step()
  spec from = carousel.edge(index, stop * step)
  spec to = carousel.edge(index, stop * step + step)
  claim from - carousel.edge(index, stop * step + past) == (from - to) * past / step

  index_splits(stop, 0, step)
  index_splits(stop, past, step)
  index_splits(stop + 1, 0, step)
  prove from == carousel.resting_edge(index, stop)
  prove to == carousel.resting_edge(index, stop + 1)
}

proof fn edge_follows_the_scroll(carousel: Carousel, index: Count, from: Int, to: Int) {
  require from <= to
  claim 0 <= carousel.edge(index, from) - carousel.edge(index, to) <= to - from
  decreases to - from

  if from < to {
    edge_follows_the_scroll(carousel, index, from + 1, to)
    if 0 <= from < carousel.max_offset() { edge_moves_by_at_most_one(carousel, index, from) }
  }
}

// At rest, the items in the slots reach exactly across the pattern. Between rests, they and the
// item after them reach at least that far.
proof fn slots_span_the_pattern(carousel: Carousel, offset: Int) {
  spec first = carousel.first_shown(carousel.stop_behind(offset))
  spec end = first + carousel.pattern.slot_count()
  spec reach = carousel.pattern.width() + carousel.pattern.gap

  claim end <= carousel.item_count and carousel.edge(first, offset) <= 0
  claim if end < carousel.item_count { carousel.edge(end + 1, offset) >= reach }
  claim if carousel.rests_at(offset) {
    carousel.edge(first, offset) == 0 and carousel.edge(end, offset) == reach
  }

  stop = carousel.stop_behind(offset)
  edge_is_between_its_rests(carousel, first, offset)
  if end < carousel.item_count {
    // The item that's coming in gets no farther than the last slot.
    edge_is_between_its_rests(carousel, end + 1, offset)
    slots.slot_has_its_width(
      carousel.pattern,
      carousel.shift(stop + 1),
      carousel.pattern.slot_count(),
    )
  }
}

proof fn edge_is_between_its_rests(carousel: Carousel, index: Count, offset: Int) {
  spec stop = carousel.stop_behind(offset)
  claim carousel.resting_edge(index, min(stop + 1, carousel.last_stop()))
    <= carousel.edge(index, offset)
    <= carousel.resting_edge(index, stop)

  if stop < carousel.last_stop() { travel_is_at_most_a_step(carousel, index, stop) }
}

proof fn only_items_near_the_slots_show(carousel: Carousel, index: Count, offset: Int) {
  require index < carousel.item_count

  spec first = carousel.first_shown(carousel.stop_behind(offset))
  spec end = first + carousel.pattern.slot_count()
  claim first <= index <= end or carousel.item(index, offset) is none

  slots_span_the_pattern(carousel, offset)
  if index < first { edges_are_in_order(carousel, offset, index + 1, first) }
  if index > end { edges_are_in_order(carousel, offset, end + 1, index) }
}

proof fn only_whole_items_show_at_rest(carousel: Carousel, index: Count, offset: Int) {
  require index < carousel.item_count

  spec first = carousel.first_shown(carousel.stop_behind(offset))
  spec end = first + carousel.pattern.slot_count()
  claim if carousel.rests_at(offset) {
    if first <= index < end {
      carousel.item(index, offset) is some(item) and item.visible == item.frame
    } else {
      carousel.item(index, offset) is none
    }
  }

  // The outer slots touch the container's edges, so the order of the edges settles the rest.
  slots_span_the_pattern(carousel, offset)
  if index < first {
    edges_are_in_order(carousel, offset, index + 1, first)
  } else {
    edges_are_in_order(carousel, offset, first, index)
  }

  if index < end {
    edges_are_in_order(carousel, offset, index + 1, end)
  } else {
    edges_are_in_order(carousel, offset, end, index)
  }
}

proof fn only_slivers_reach_the_edges(carousel: Carousel, index: Count, stop: Count) {
  require index < carousel.item_count, stop <= carousel.last_stop()
  require carousel.pattern.small_count == 2

  spec pattern = carousel.pattern
  spec shift = carousel.shift(stop)
  spec slot = index - carousel.first_shown(stop)
  spec left = carousel.resting_edge(index, stop)
  spec right = carousel.resting_edge(index + 1, stop) - pattern.gap
  claim if 0 <= slot < pattern.slot_count() { left >= 0 and right <= carousel.container_width }
  claim if slot < min(shift, 1)
      or slot >= pattern.slot_count() - min(pattern.side_count() - shift, 1) {
    right - left == pattern.small_width
  }

  if 0 <= slot < pattern.slot_count() { slots.slots_lie_within_the_row(pattern, shift, slot) }
}

proof fn large_slots_show_whole_items(carousel: Carousel, index: Count, stop: Count) {
  require stop <= carousel.last_stop(), stop <= index < stop + carousel.pattern.large_count

  spec offset = stop * carousel.step()
  claim carousel.rests_at(offset)
  claim carousel.item(index, offset) is some(item)
    and item.mask.width == carousel.pattern.large_width

  only_whole_items_show_at_rest(carousel, index, offset)
  slots.slot_has_its_width(
    carousel.pattern,
    carousel.shift(stop),
    index - carousel.first_shown(stop),
  )
}

proof fn only_large_slots_show_whole_items(carousel: Carousel, index: Count, offset: Int) {
  spec stop = offset / carousel.step()
  claim if carousel.rests_at(offset) and carousel.shows_in_full(index, offset) {
    stop <= index < stop + carousel.pattern.large_count
  }

  if carousel.rests_at(offset) and index < carousel.item_count {
    only_whole_items_show_at_rest(carousel, index, offset)
    slots.slots_are_in_order(
      carousel.pattern,
      carousel.shift(stop),
      index - carousel.first_shown(stop),
    )
  }
}

proof fn large_slots_start_at_the_stop(carousel: Carousel, stop: Count) {
  require stop <= carousel.last_stop()

  spec offset = stop * carousel.step()
  claim carousel.is_first_large(stop, offset)

  prove every index in stop..stop + carousel.pattern.large_count {
    carousel.shows_in_full(index, offset)
  }

  prove every index in 0..carousel.item_count {
    if carousel.shows_in_full(index, offset) { stop <= index < stop + carousel.pattern.large_count }
  } by {
    only_large_slots_show_whole_items(carousel, index, offset)
  }
}
