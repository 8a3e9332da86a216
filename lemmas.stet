// Facts about items' edges, which the carousel's claims are proved from.

part of carousel

// The last stop that the strip moves toward. In a loop, that's the one after `last_stop`, where the
// next lap starts.
spec fn Carousel.last_stop_or_lap_end(self) -> Int {
  if @loops { @item_count } else { @last_stop() }
}

spec fn Carousel.position_at_offset(self, index: Count, offset: Int) -> Int {
  @position_at_stop(index, @stop_behind(offset))
}

// What moving_edge gives for an offset, in terms of the edges at rest.
spec fn Carousel.edge(self, position: Int, offset: Int) -> Int {
  stop = @stop_behind(offset)
  past_stop = @within_strip(offset) % @step()
  from = @resting_edge(position, stop)
  if past_stop == 0 { return from }
  from - (from - @resting_edge(position, stop + 1)) * past_stop / @step()
}

spec fn Carousel.resting_edge(self, position: Int, stop: Count) -> Int {
  @pattern.edge(@shift(stop), position - @first_slot_position(stop))
}

// Whether some offset could lead to this scroll.
spec fn Carousel.is_scroll(self, scroll: Scroll) -> Bool {
  scroll.stop <= @last_stop()
    and (scroll.past_stop == 0
      or (scroll.stop < @last_stop_or_lap_end() and 0 < scroll.past_stop < @step()))
    and scroll.shift == @shift(scroll.stop)
    and scroll.next_shift == @shift(min(scroll.stop + 1, @last_stop()))
}

// The position of the item whose rank is 0, from a stop until the next. In a strip with ends, that
// item may be hidden.
spec fn Carousel.leftmost_position(self, stop: Count) -> Int {
  if @loops { @first_slot_position(stop) } else { 0 }
}

spec fn Carousel.has_item(self, position: Int, stop: Count) -> Bool {
  0 <= position - @leftmost_position(stop) < @item_count
}

// The position after the last item has an edge too, which gives that item its width.
spec fn Carousel.has_edge(self, position: Int, stop: Count) -> Bool {
  0 <= position - @leftmost_position(stop) <= @item_count
}

// Like std's division_is_unique, for numbers of either sign.
proof fn floor_division_is_unique(n: Int, divisor: Int, quotient: Int, remainder: Int) {
  require 0 <= remainder < divisor, n == quotient * divisor + remainder
  claim n.floor_div(divisor) == quotient and n.floor_mod(divisor) == remainder
}

// Moving an offset into the first lap takes whole laps off its stop, and leaves the rest alone.
proof fn laps_are_whole_stops(carousel: Carousel, offset: Int) {
  require carousel.loops

  spec step = carousel.step()
  claim carousel.stop_behind(offset) == offset.floor_div(step).floor_mod(carousel.item_count)
  claim carousel.within_strip(offset) % step == offset.floor_mod(step)

  count = carousel.item_count
  laps = offset.floor_div(count * step)
  stop = carousel.stop_behind(offset)
  floor_division_is_unique(offset, step, laps * count + stop, carousel.within_strip(offset) % step)
}

proof fn a_rest_is_at_a_stop(carousel: Carousel, offset: Int) {
  claim if carousel.rests_at(offset) { carousel.within_strip(offset) % carousel.step() == 0 }
}

proof fn positions_follow_the_ranks(carousel: Carousel, index: Count, offset: Int) {
  require index < carousel.item_count
  claim carousel.position_at_offset(index, offset)
    == carousel.leftmost_position(carousel.stop_behind(offset)) + carousel.rank(index, offset)
  claim 0 <= carousel.rank(index, offset) < carousel.item_count
  claim carousel.index_at(carousel.position_at_offset(index, offset)) == index

  if carousel.loops {
    count = carousel.item_count
    stops = offset.floor_div(carousel.step())
    slot = index - carousel.first_slot_position(carousel.stop_behind(offset))
    laps_are_whole_stops(carousel, offset)
    floor_division_is_unique(
      index + carousel.pattern.usual_shift() - stops,
      count,
      slot.floor_div(count) - stops.floor_div(count),
      slot.floor_mod(count),
    )
  }
}

proof fn each_position_has_an_item(carousel: Carousel, position: Int, offset: Int) {
  require carousel.has_item(position, carousel.stop_behind(offset))
  claim 0 <= carousel.index_at(position) < carousel.item_count
  claim carousel.position_at_offset(carousel.index_at(position), offset) == position
}

// From one stop to the next, either every item moves up a slot or the pattern shifts by one.
proof fn travel_is_at_most_a_step(carousel: Carousel, position: Int, stop: Count) {
  require stop < carousel.last_stop_or_lap_end(), carousel.has_edge(position, stop)
  claim 0
    <= carousel.resting_edge(position, stop) - carousel.resting_edge(position, stop + 1)
    <= carousel.step()

  shift = carousel.shift(stop)
  slot = position - carousel.first_slot_position(stop)
  if carousel.shift(stop + 1) == shift {
    // The item travels the width of the slot that it moves into, and a gap.
    slots.slot_has_its_width(carousel.pattern, shift, slot - 1)
  } else {
    slots.shifting_moves_edges_left(carousel.pattern, shift, slot)
  }
}

// Either every item moves up a slot, or one side slot takes the place of the first large one.
proof fn a_step_moves_by_the_slot_that_crosses(carousel: Carousel, stop: Count) {
  require stop < carousel.last_stop()

  spec pattern = carousel.pattern
  spec shift = carousel.shift(stop)
  spec mediums_crossed = shift - min(pattern.small_count, 1)
  claim carousel.move_after(stop)
    == if carousel.shift(stop + 1) == shift {
      carousel.step()
    } else if mediums_crossed == 0 and pattern.medium_count > 0 {
      pattern.large_width - pattern.medium_width - pattern.medium_extra
    } else if 0 < mediums_crossed < pattern.medium_count {
      pattern.large_width - pattern.medium_width
    } else {
      pattern.large_width - pattern.small_width
    }

  an_item_rests_at_its_edge(carousel, stop + 1, stop)
  an_item_rests_at_its_edge(carousel, stop + 1, stop + 1)
  prove carousel.move_after(stop)
    == carousel.resting_edge(stop + 1, stop) - carousel.resting_edge(stop + 1, stop + 1)
}

proof fn an_item_rests_at_its_edge(carousel: Carousel, index: Count, stop: Count) {
  require stop <= carousel.last_stop(), index < carousel.item_count, carousel.has_item(index, stop)

  spec offset = stop * carousel.step()
  claim carousel.frame(index, offset) is some(frame)
    and frame.x == carousel.resting_edge(index, stop)

  prove carousel.within_strip(offset) == offset
}

// The shortest step is the one where the widest side slot crosses the large ones.
proof fn no_step_is_under_the_widest_crossing(carousel: Carousel) {
  spec pattern = carousel.pattern
  spec widest = if pattern.medium_count > 0 {
    pattern.medium_width + pattern.medium_extra
  } else {
    pattern.small_width
  }

  claim every n in 0..carousel.item_count {
    if n * carousel.step() < carousel.max_offset() {
      carousel.move_after(n) >= pattern.large_width - widest
    }
  } by {
    if n < carousel.last_stop() { a_step_moves_by_the_slot_that_crosses(carousel, n) }
  }
}

// Rounding two edges can't take the width between them outside the range of its resting widths.
proof fn width_is_between_the_sizes(carousel: Carousel, position: Int, offset: Int) {
  require carousel.has_item(position, carousel.stop_behind(offset))

  spec width =
    carousel.edge(position + 1, offset) - carousel.edge(position, offset) - carousel.pattern.gap
  claim carousel.pattern.small_width <= width <= carousel.pattern.large_width

  stop = carousel.stop_behind(offset)
  past_stop = carousel.within_strip(offset) % carousel.step()
  slots.slot_has_its_width(
    carousel.pattern,
    carousel.shift(stop),
    position - carousel.first_slot_position(stop),
  )
  if past_stop > 0 {
    next = stop + 1
    slots.slot_has_its_width(
      carousel.pattern,
      carousel.shift(next),
      position - carousel.first_slot_position(next),
    )
    left = carousel.resting_edge(position, stop) - carousel.resting_edge(position, next)
    right = carousel.resting_edge(position + 1, stop) - carousel.resting_edge(position + 1, next)
    scaling_brings_closer(min(left, right), max(left, right), past_stop, carousel.step())
  }
}

proof fn scaling_brings_closer(low: Int, high: Int, part: Int, whole: Int) {
  require 0 <= low <= high, 0 <= part <= whole, whole > 0
  claim 0 <= high * part / whole - low * part / whole <= high - low
}

proof fn edges_are_in_order(carousel: Carousel, offset: Int, earlier: Int, later: Int) {
  spec stop = carousel.stop_behind(offset)

  require earlier <= later, carousel.has_edge(earlier, stop), carousel.has_edge(later, stop)

  claim carousel.edge(earlier, offset) <= carousel.edge(later, offset)

  decreases later - earlier

  if earlier < later {
    edges_are_in_order(carousel, offset, earlier, later - 1)
    width_is_between_the_sizes(carousel, later - 1, offset)
  }
}

proof fn edge_moves_by_at_most_one(carousel: Carousel, index: Count, offset: Int) {
  require not carousel.loops, index <= carousel.item_count, 0 <= offset < carousel.max_offset()
  claim 0 <= carousel.edge(index, offset) - carousel.edge(index, offset + 1) <= 1

  step = carousel.step()
  stop = offset / step
  past_stop = offset % step
  travel = carousel.resting_edge(index, stop) - carousel.resting_edge(index, stop + 1)
  travel_is_at_most_a_step(carousel, index, stop)
  scaling_brings_closer(past_stop, past_stop + 1, travel, step)
  if past_stop + 1 < step {
    index_splits(stop, past_stop + 1, step)
  } else {
    index_splits(stop + 1, 0, step)
  }
}

proof fn edge_moves_steadily(carousel: Carousel, index: Count, stop: Count, past: Int) {
  require not carousel.loops, index <= carousel.item_count
  require stop < carousel.last_stop(), 0 <= past < carousel.step()

  spec step = carousel.step()
  spec from = carousel.edge(index, stop * step)
  spec to = carousel.edge(index, stop * step + step)
  claim from - carousel.edge(index, stop * step + past) == (from - to) * past / step

  index_splits(stop, 0, step)
  index_splits(stop, past, step)
  index_splits(stop + 1, 0, step)
  prove from == carousel.resting_edge(index, stop)
  prove to == carousel.resting_edge(index, stop + 1)
}

proof fn edge_follows_the_scroll(carousel: Carousel, index: Count, from: Int, to: Int) {
  require not carousel.loops, index <= carousel.item_count, from <= to
  claim 0 <= carousel.edge(index, from) - carousel.edge(index, to) <= to - from
  decreases to - from

  if from < to {
    edge_follows_the_scroll(carousel, index, from + 1, to)
    if 0 <= from < carousel.max_offset() { edge_moves_by_at_most_one(carousel, index, from) }
  }
}

// In a loop, where the left edge of a slot has got to, on its way to the slot before.
spec fn Carousel.gliding_edge(self, slot: Int, past: Int) -> Int {
  from = @pattern.edge(@pattern.usual_shift(), slot)
  from - (from - @pattern.edge(@pattern.usual_shift(), slot - 1)) * past / @step()
}

proof fn a_looping_frame_follows_from_its_rank(carousel: Carousel, index: Count, offset: Int) {
  require carousel.loops, index < carousel.item_count

  spec rank = carousel.rank(index, offset)
  spec past = offset.floor_mod(carousel.step())
  claim carousel.frame(index, offset) is some(frame)
    and frame.x == carousel.gliding_edge(rank, past)
    and frame.x + frame.width + carousel.pattern.gap == carousel.gliding_edge(rank + 1, past)

  laps_are_whole_stops(carousel, offset)
  positions_follow_the_ranks(carousel, index, offset)
}

// Each rest moves an item up the queue, or from its front to its back.
proof fn ranks_count_down(carousel: Carousel, index: Count, from: Int, to: Int) {
  spec passed = carousel.rests_passed(from, to)

  require carousel.loops, 0 <= passed <= 1

  spec rank = carousel.rank(index, from)
  claim carousel.rank(index, to)
    == if rank >= passed { rank - passed } else { carousel.item_count - 1 }
}

proof fn a_unit_reaches_at_most_one_rest(carousel: Carousel, offset: Int) {
  spec step = carousel.step()
  spec past = offset.floor_mod(step)
  claim carousel.rests_passed(offset, offset + 1) == if past + 1 < step { 0 } else { 1 }
  claim (offset + 1).floor_mod(step) == if past + 1 < step { past + 1 } else { 0 }
}

proof fn gliding_edge_moves_by_at_most_one(carousel: Carousel, slot: Count, past: Int) {
  require 0 <= past < carousel.step()
  claim 0 <= carousel.gliding_edge(slot, past) - carousel.gliding_edge(slot, past + 1) <= 1
  claim if past + 1 == carousel.step() {
    carousel.gliding_edge(slot, past + 1)
      == carousel.pattern.edge(carousel.pattern.usual_shift(), slot - 1)
  }

  shift = carousel.pattern.usual_shift()
  slots.slot_has_its_width(carousel.pattern, shift, slot - 1)
}

// Whether both sides of an item move left from one offset to another, and no farther than the
// scroll.
spec fn Carousel.follows_the_scroll(self, index: Count, from: Int, to: Int) -> Bool {
  @frame(index, from) is some(a)
    and @frame(index, to) is some(b)
    and 0 <= a.x - b.x <= to - from
    and 0 <= (a.x + a.width) - (b.x + b.width) <= to - from
}

proof fn a_looping_item_moves_by_at_most_one(carousel: Carousel, index: Count, offset: Int) {
  require carousel.loops, index < carousel.item_count, offset < Int.max_value()
  require carousel.rests_passed(offset, offset + 1) <= carousel.rank(index, offset)
  claim carousel.follows_the_scroll(index, offset, offset + 1)

  rank = carousel.rank(index, offset)
  past = offset.floor_mod(carousel.step())
  a_unit_reaches_at_most_one_rest(carousel, offset)
  ranks_count_down(carousel, index, offset, offset + 1)
  a_looping_frame_follows_from_its_rank(carousel, index, offset)
  a_looping_frame_follows_from_its_rank(carousel, index, offset + 1)
  gliding_edge_moves_by_at_most_one(carousel, rank, past)
  gliding_edge_moves_by_at_most_one(carousel, rank + 1, past)
}

proof fn a_looping_item_follows_the_scroll(carousel: Carousel, index: Count, from: Int, to: Int) {
  require carousel.loops, index < carousel.item_count, from <= to
  require carousel.rests_passed(from, to) <= carousel.rank(index, from)
  claim carousel.follows_the_scroll(index, from, to)
  decreases to - from

  if from < to {
    a_unit_reaches_at_most_one_rest(carousel, from)
    a_looping_item_moves_by_at_most_one(carousel, index, from)
    a_looping_item_follows_the_scroll(carousel, index, from + 1, to)
  }
}

// At rest, the items in the slots reach exactly across the pattern. Between rests, they and the
// item after them reach at least that far.
proof fn slots_span_the_pattern(carousel: Carousel, offset: Int) {
  spec stop = carousel.stop_behind(offset)
  spec first = carousel.first_slot_position(stop)
  spec end = first + carousel.pattern.slot_count()
  spec reach = carousel.pattern.width() + carousel.pattern.gap

  claim carousel.has_edge(first, stop) and carousel.has_edge(end, stop)
  claim carousel.edge(first, offset) <= 0
  claim if carousel.has_item(end, stop) { carousel.edge(end + 1, offset) >= reach }
  claim if carousel.rests_at(offset) {
    carousel.edge(first, offset) == 0 and carousel.edge(end, offset) == reach
  }

  edge_is_between_its_rests(carousel, first, offset)
  if carousel.has_item(end, stop) {
    // The item that's coming in gets no farther than the last slot.
    edge_is_between_its_rests(carousel, end + 1, offset)
    slots.slot_has_its_width(
      carousel.pattern,
      carousel.shift(stop + 1),
      carousel.pattern.slot_count(),
    )
  }
}

proof fn edge_is_between_its_rests(carousel: Carousel, position: Int, offset: Int) {
  spec stop = carousel.stop_behind(offset)

  require carousel.has_edge(position, stop)

  claim carousel.resting_edge(position, min(stop + 1, carousel.last_stop_or_lap_end()))
    <= carousel.edge(position, offset)
    <= carousel.resting_edge(position, stop)

  if stop < carousel.last_stop_or_lap_end() { travel_is_at_most_a_step(carousel, position, stop) }
}

proof fn only_items_near_the_slots_show(carousel: Carousel, index: Count, offset: Int) {
  require index < carousel.item_count

  spec position = carousel.position_at_offset(index, offset)
  spec first = carousel.first_slot_position(carousel.stop_behind(offset))
  spec end = first + carousel.pattern.slot_count()
  claim first <= position <= end or carousel.item(index, offset) is none

  slots_span_the_pattern(carousel, offset)
  if position < first { edges_are_in_order(carousel, offset, position + 1, first) }
  if position > end { edges_are_in_order(carousel, offset, end + 1, position) }
}

proof fn only_whole_items_show_at_rest(carousel: Carousel, index: Count, offset: Int) {
  require index < carousel.item_count

  spec position = carousel.position_at_offset(index, offset)
  spec first = carousel.first_slot_position(carousel.stop_behind(offset))
  spec end = first + carousel.pattern.slot_count()
  claim if carousel.rests_at(offset) {
    if first <= position < end {
      carousel.item(index, offset) is some(item) and item.visible == item.frame
    } else {
      carousel.item(index, offset) is none
    }
  }

  // The outer slots touch the container's edges, so the order of the edges settles the rest.
  slots_span_the_pattern(carousel, offset)
  if position < first {
    edges_are_in_order(carousel, offset, position + 1, first)
  } else {
    edges_are_in_order(carousel, offset, first, position)
  }

  if position < end {
    edges_are_in_order(carousel, offset, position + 1, end)
  } else {
    edges_are_in_order(carousel, offset, end, position)
  }
}

proof fn only_slivers_reach_the_edges(carousel: Carousel, position: Int, stop: Count) {
  require stop <= carousel.last_stop_or_lap_end(),
    -slots.limit <= position - carousel.first_slot_position(stop) < slots.limit
  require carousel.pattern.small_count == 2

  spec pattern = carousel.pattern
  spec shift = carousel.shift(stop)
  spec slot = position - carousel.first_slot_position(stop)
  spec left = carousel.resting_edge(position, stop)
  spec right = carousel.resting_edge(position + 1, stop) - pattern.gap
  claim if 0 <= slot < pattern.slot_count() { left >= 0 and right <= carousel.container_width }
  claim if slot < min(shift, 1)
      or slot >= pattern.slot_count() - min(pattern.side_count() - shift, 1) {
    right - left == pattern.small_width
  }

  if 0 <= slot < pattern.slot_count() { slots.slots_lie_within_the_row(pattern, shift, slot) }
}

proof fn just_the_large_slots_show_whole_items(carousel: Carousel, index: Count, rest: Int) {
  require index < carousel.item_count
  claim if carousel.rests_at(rest) {
    carousel.shows_in_full(index, rest)
      == carousel.is_large_at(index, rest.floor_div(carousel.step()))
  }

  if carousel.rests_at(rest) {
    stop = carousel.stop_behind(rest)
    shift = carousel.shift(stop)
    slot = carousel.position_at_offset(index, rest) - carousel.first_slot_position(stop)
    a_rest_is_at_a_stop(carousel, rest)
    positions_follow_the_ranks(carousel, index, rest)
    only_whole_items_show_at_rest(carousel, index, rest)
    slots.slots_are_in_order(carousel.pattern, shift, slot)
    prove carousel.shows_in_full(index, rest)
      == (shift <= slot < shift + carousel.pattern.large_count)
    if carousel.loops {
      remainder_moves(index + shift - rest.floor_div(carousel.step()), -shift, carousel.item_count)
    }
  }
}

// Adding less than the divisor adds as much to the remainder, unless that wraps around.
proof fn remainder_moves(n: Int, added: Int, divisor: Int) {
  require divisor > 0, -divisor <= added <= divisor

  spec sum = n.floor_mod(divisor) + added
  spec wraps = if sum < 0 { -1 } else if sum < divisor { 0 } else { 1 }
  claim (n + added).floor_mod(divisor) == sum - wraps * divisor
}

proof fn a_run_starts_and_ends_at_rests(carousel: Carousel, index: Count, end: Int) {
  spec step = carousel.step()
  spec count = carousel.item_count

  require carousel.loops, end.floor_mod(count * step) == index * step

  claim end % step == 0 and (end - (carousel.pattern.large_count - 1) * step) % step == 0

  stop = index + end.floor_div(count * step) * count
  floor_division_is_unique(end, step, stop, 0)
  floor_division_is_unique(
    end - (carousel.pattern.large_count - 1) * step,
    step,
    stop - carousel.pattern.large_count + 1,
    0,
  )
}

// An item is at full size for the rests that lead up to one where it's the first large one, and for
// those that are whole laps from them.
proof fn a_loop_shows_whole_items_in_runs(carousel: Carousel, index: Count, end: Int, rest: Int) {
  spec step = carousel.step()
  spec count = carousel.item_count

  require carousel.loops, index < count, end.floor_mod(count * step) == index * step
  require Int.min_value() <= rest <= Int.max_value()

  claim if carousel.rests_at(rest) {
    carousel.shows_in_full(index, rest)
      == ((end - rest).floor_mod(count * step) <= (carousel.pattern.large_count - 1) * step)
  }

  if carousel.rests_at(rest) {
    stops = index - rest.floor_div(step)
    laps = end.floor_div(count * step) + stops.floor_div(count)
    floor_division_is_unique(end - rest, count * step, laps, stops.floor_mod(count) * step)
    just_the_large_slots_show_whole_items(carousel, index, rest)
  }
}

proof fn what_a_stop_shows_in_full(carousel: Carousel, index: Count, stop: Int) {
  spec offset = stop * carousel.step()

  require index < carousel.item_count, Int.min_value() <= offset <= Int.max_value()
  require carousel.loops or 0 <= stop <= carousel.last_stop()

  claim carousel.rests_at(offset)
  claim carousel.shows_in_full(index, offset) == carousel.is_large_at(index, stop)

  floor_division_is_unique(offset, carousel.step(), stop, 0)
  just_the_large_slots_show_whole_items(carousel, index, offset)
}

proof fn large_slots_start_at_the_stop(carousel: Carousel, stop: Int) {
  spec offset = stop * carousel.step()

  require Int.min_value() <= offset <= Int.max_value()
  require carousel.loops or 0 <= stop <= carousel.last_stop()

  spec first = carousel.index_at(stop)
  claim carousel.is_first_large(first, offset)

  prove every index in 0..carousel.item_count {
    carousel.shows_in_full(index, offset) == carousel.is_large_at(index, first)
  } by {
    what_a_stop_shows_in_full(carousel, index, stop)
    if carousel.loops {
      count = carousel.item_count
      floor_division_is_unique(
        index - stop,
        count,
        (index - first).floor_div(count) - stop.floor_div(count),
        (index - first).floor_mod(count),
      )
    }
  }
}

// In a loop, a page dot is lit at the same place in every lap.
proof fn a_rest_lights_its_dot(carousel: Carousel, rest: Int) {
  spec step = carousel.step()

  require carousel.loops, Int.min_value() <= rest <= Int.max_value()

  claim if carousel.rests_at(rest) {
    carousel.current_index(rest) is some(dot)
      and dot * step == rest.floor_mod(carousel.item_count * step)
  }

  if carousel.rests_at(rest) {
    laps_are_whole_stops(carousel, rest)
    start = carousel.search_start(rest)
    floor_division_is_unique(start + step / 2, step, start.floor_div(step), step / 2)
    prove carousel.current_index(rest) == carousel.stop_behind(rest)
  }
}

// `lit` is the dot's own rest, or in a loop any that's whole laps from it.
proof fn a_dot_is_lit_once_in_a_lap(carousel: Carousel, dot: Count, lit: Int, rest: Int) {
  spec step = carousel.step()

  require dot < carousel.dot_count(), Int.min_value() <= rest <= Int.max_value()
  require dot * step == if carousel.lap() is some(lap) { lit.floor_mod(lap) } else { lit }

  claim carousel.rests_at(lit)
  claim if carousel.rests_at(rest) {
    (carousel.current_index(rest) == dot)
      == if carousel.lap() is some(lap) { (lit - rest).floor_mod(lap) == 0 } else { rest == lit }
  }

  if carousel.lap() is some(lap) {
    a_run_starts_and_ends_at_rests(carousel, dot, lit)
    a_rest_lights_its_dot(carousel, rest)
    remainder_moves(lit - rest.floor_div(lap) * lap, -rest.floor_mod(lap), lap)
    floor_division_is_unique(
      lit - rest.floor_div(lap) * lap,
      lap,
      lit.floor_div(lap) - rest.floor_div(lap),
      dot * step,
    )
  }
}

// Of runs that are whole laps apart, take the one whose middle is within half a lap. An offset in
// any other is no nearer than one of this one's ends.
proof fn no_other_run_is_nearer(end: Int, length: Int, lap: Int, from: Int, other: Int) {
  require 0 <= length < lap, -lap < 2 * (end - from) - length <= lap
  claim if (end - other).floor_mod(lap) <= length {
    end - length <= other <= end
      or is_preferred(end, over: other, from)
      or is_preferred(end - length, over: other, from)
  }
}

// The promises and fit.stet each work out the room in their own way.
proof fn fit_agrees_on_the_room(options: Options) {
  require options.is_valid()

  spec request = options.checked()
  claim slivers_to_show(options) == fit.wanted_slivers(request)
  claim every larges in 1..=options.item_count {
    every mediums in 0..=2 {
      fit.leaves_room_for(request, larges, mediums)
        == fills_at_the_preferred_width(options, larges, mediums)
    }
  }
}
