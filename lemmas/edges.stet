// Where the items' edges are at one offset, and so which items are in view.

part of carousel

// From one stop to the next, either every item moves up a slot or the pattern shifts by one.
proof fn travel_is_at_most_a_step(carousel: Carousel, position: Int, stop: Count) {
  require stop < carousel.last_stop_or_lap_end(), carousel.has_edge(position, stop)
  claim 0
    <= carousel.resting_edge(position, stop) - carousel.resting_edge(position, stop + 1)
    <= carousel.step()

  shift = carousel.shift(stop)
  slot = position - carousel.first_slot_position(stop)
  if carousel.shift(stop + 1) == shift {
    // The item travels the width of the slot that it moves into, and a gap.
    slots.slot_has_its_width(carousel.pattern, shift, slot - 1)
  } else {
    slots.shifting_moves_edges_left(carousel.pattern, shift, slot)
  }
}

proof fn edge_is_between_its_rests(carousel: Carousel, position: Int, offset: Int) {
  spec stop = carousel.stop_behind(offset)

  require carousel.has_edge(position, stop)

  claim carousel.resting_edge(position, min(stop + 1, carousel.last_stop_or_lap_end()))
    <= carousel.edge(position, offset)
    <= carousel.resting_edge(position, stop)

  if stop < carousel.last_stop_or_lap_end() { travel_is_at_most_a_step(carousel, position, stop) }
}

proof fn an_item_rests_at_its_edge(carousel: Carousel, index: Count, stop: Count) {
  require stop <= carousel.last_stop(), index < carousel.item_count, carousel.has_item(index, stop)

  spec offset = stop * carousel.step()
  claim carousel.frame(index, offset) is some(frame)
    and frame.x == carousel.resting_edge(index, stop)

  prove carousel.within_strip(offset) == offset
}

// Rounding two edges can't take the width between them outside the range of its resting widths.
proof fn width_is_between_the_sizes(carousel: Carousel, position: Int, offset: Int) {
  require carousel.has_item(position, carousel.stop_behind(offset))

  spec width =
    carousel.edge(position + 1, offset) - carousel.edge(position, offset) - carousel.pattern.gap
  claim carousel.pattern.small_width <= width <= carousel.pattern.large_width

  stop = carousel.stop_behind(offset)
  past_stop = carousel.within_strip(offset) % carousel.step()
  slots.slot_has_its_width(
    carousel.pattern,
    carousel.shift(stop),
    position - carousel.first_slot_position(stop),
  )
  if past_stop > 0 {
    next = stop + 1
    slots.slot_has_its_width(
      carousel.pattern,
      carousel.shift(next),
      position - carousel.first_slot_position(next),
    )
    left = carousel.resting_edge(position, stop) - carousel.resting_edge(position, next)
    right = carousel.resting_edge(position + 1, stop) - carousel.resting_edge(position + 1, next)
    scaling_brings_closer(min(left, right), max(left, right), past_stop, carousel.step())
  }
}

proof fn edges_are_in_order(carousel: Carousel, offset: Int, earlier: Int, later: Int) {
  spec stop = carousel.stop_behind(offset)

  require earlier <= later, carousel.has_edge(earlier, stop), carousel.has_edge(later, stop)

  claim carousel.edge(earlier, offset) <= carousel.edge(later, offset)

  decreases later - earlier

  if earlier < later {
    edges_are_in_order(carousel, offset, earlier, later - 1)
    width_is_between_the_sizes(carousel, later - 1, offset)
  }
}

// At rest, the items in the slots reach exactly across the pattern. Between rests, they and the
// item after them reach at least that far.
proof fn slots_span_the_pattern(carousel: Carousel, offset: Int) {
  spec stop = carousel.stop_behind(offset)
  spec first = carousel.first_slot_position(stop)
  spec end = first + carousel.pattern.slot_count()
  spec reach = carousel.pattern.width() + carousel.pattern.gap

  claim carousel.has_edge(first, stop) and carousel.has_edge(end, stop)
  claim carousel.edge(first, offset) <= 0
  claim if carousel.has_item(end, stop) { carousel.edge(end + 1, offset) >= reach }
  claim if carousel.rests_at(offset) {
    carousel.edge(first, offset) == 0 and carousel.edge(end, offset) == reach
  }

  edge_is_between_its_rests(carousel, first, offset)
  if carousel.has_item(end, stop) {
    // The item that's coming in gets no farther than the last slot.
    edge_is_between_its_rests(carousel, end + 1, offset)
    slots.slot_has_its_width(
      carousel.pattern,
      carousel.shift(stop + 1),
      carousel.pattern.slot_count(),
    )
  }
}

proof fn only_items_near_the_slots_show(carousel: Carousel, index: Count, offset: Int) {
  require index < carousel.item_count

  spec position = carousel.position_at_offset(index, offset)
  spec first = carousel.first_slot_position(carousel.stop_behind(offset))
  spec end = first + carousel.pattern.slot_count()
  claim first <= position <= end or carousel.item(index, offset) is none

  slots_span_the_pattern(carousel, offset)
  if position < first { edges_are_in_order(carousel, offset, position + 1, first) }
  if position > end { edges_are_in_order(carousel, offset, end + 1, position) }
}

proof fn only_whole_items_show_at_rest(carousel: Carousel, index: Count, offset: Int) {
  require index < carousel.item_count

  spec position = carousel.position_at_offset(index, offset)
  spec first = carousel.first_slot_position(carousel.stop_behind(offset))
  spec end = first + carousel.pattern.slot_count()
  claim if carousel.rests_at(offset) {
    if first <= position < end {
      carousel.item(index, offset) is some(item) and item.visible == item.frame
    } else {
      carousel.item(index, offset) is none
    }
  }

  // The outer slots touch the container's edges, so the order of the edges settles the rest.
  slots_span_the_pattern(carousel, offset)
  if position < first {
    edges_are_in_order(carousel, offset, position + 1, first)
  } else {
    edges_are_in_order(carousel, offset, first, position)
  }

  if position < end {
    edges_are_in_order(carousel, offset, position + 1, end)
  } else {
    edges_are_in_order(carousel, offset, end, position)
  }
}

proof fn only_slivers_reach_the_edges(carousel: Carousel, position: Int, stop: Count) {
  require stop <= carousel.last_stop_or_lap_end(),
    -slots.limit <= position - carousel.first_slot_position(stop) < slots.limit
  require carousel.pattern.small_count == 2

  spec pattern = carousel.pattern
  spec shift = carousel.shift(stop)
  spec slot = position - carousel.first_slot_position(stop)
  spec left = carousel.resting_edge(position, stop)
  spec right = carousel.resting_edge(position + 1, stop) - pattern.gap
  claim if 0 <= slot < pattern.slot_count() { left >= 0 and right <= carousel.container_width }
  claim if slot < min(shift, 1)
      or slot >= pattern.slot_count() - min(pattern.side_count() - shift, 1) {
    right - left == pattern.small_width
  }

  if 0 <= slot < pattern.slot_count() { slots.slots_lie_within_the_row(pattern, shift, slot) }
}
