// The package's rules that compare several calls or several items, stated in terms of the calls
// that a user makes. Nothing else depends on this file, which is only here for its proofs.

part of carousel

// Overlap.

// An item starts at least a gap after any whose rank is lower, and just one gap after its neighbor.
pub proof fn items_never_overlap(carousel: Carousel, offset: Int, earlier: Count, later: Count) {
  spec apart = carousel.rank(later, offset) - carousel.rank(earlier, offset)

  require earlier < carousel.item_count, later < carousel.item_count, apart > 0

  claim carousel.frame(earlier, offset) is some(a)
    and carousel.frame(later, offset) is some(b)
    and b.x - (a.x + a.width) >= carousel.pattern.gap
    and if apart == 1 { b.x - (a.x + a.width) == carousel.pattern.gap }

  positions_follow_the_ranks(carousel, earlier, offset)
  positions_follow_the_ranks(carousel, later, offset)
  edges_are_in_order(
    carousel,
    offset,
    carousel.position_at_offset(earlier, offset) + 1,
    carousel.position_at_offset(later, offset),
  )
}

// The same without ranks, so that it holds even if `rank` is wrong: no two items share any space.
pub proof fn any_two_items_are_apart(carousel: Carousel, offset: Int, one: Count, other: Count) {
  require one < other < carousel.item_count

  claim carousel.frame(one, offset) is some(a)
    and carousel.frame(other, offset) is some(b)
    and max(b.x - (a.x + a.width), a.x - (b.x + b.width)) >= carousel.pattern.gap

  if carousel.rank(one, offset) < carousel.rank(other, offset) {
    items_never_overlap(carousel, offset, one, other)
  } else {
    items_never_overlap(carousel, offset, other, one)
  }
}

// The order of the items at rest.

// Which items show at the nth rest, and how wide each item is there, whether or not it shows.
pub proof fn items_rest_in_the_order_of_the_slots(carousel: Carousel, n: Int, index: Count) {
  spec offset = n * carousel.step()

  require Int.min_value() <= offset <= Int.max_value()
  require carousel.rests_at(offset), index < carousel.item_count

  // Two slivers usually rest one at each edge, with half of the medium slots on the left, rounded
  // down. Otherwise the large slots usually come first. Side slots only cross for lack of items.
  spec pattern = carousel.pattern
  spec usually_before = if pattern.small_count == 2 { 1 + pattern.medium_count / 2 } else { 0 }
  spec before = if carousel.loops {
    usually_before
  } else {
    max(min(usually_before, n), n + pattern.slot_count() - carousel.item_count)
  }

  spec slot = if carousel.loops {
    (index - n + before).floor_mod(carousel.item_count)
  } else {
    index - n + before
  }

  claim (carousel.item(index, offset) is not none) == (0 <= slot < pattern.slot_count())
  claim carousel.frame(index, offset) is some(frame)
    and frame.width == pattern.slot_width(before, slot)
    and if slot == 0 { frame.x == 0 }

  floor_division_is_unique(offset, carousel.step(), n, 0)
  a_rest_is_at_a_stop(carousel, offset)
  positions_follow_the_ranks(carousel, index, offset)
  only_whole_items_show_at_rest(carousel, index, offset)
  slots.slots_are_in_order(pattern, before, slot)
}

// At rest, widths rise toward the large slots and fall after them, apart from one odd unit.
pub proof fn no_item_rests_between_wider_ones(
  carousel: Carousel,
  offset: Int,
  left: Count,
  middle: Count,
  right: Count,
) {
  require carousel.rests_at(offset), max(left, max(middle, right)) < carousel.item_count
  require carousel.rank(left, offset) < carousel.rank(middle, offset) < carousel.rank(right, offset)

  claim carousel.frame(left, offset) is some(a)
    and carousel.frame(middle, offset) is some(b)
    and carousel.frame(right, offset) is some(c)
    and b.width >= min(a.width, c.width) - carousel.pattern.medium_extra

  n = offset.floor_div(carousel.step())
  items_rest_in_the_order_of_the_slots(carousel, n, left)
  items_rest_in_the_order_of_the_slots(carousel, n, middle)
  items_rest_in_the_order_of_the_slots(carousel, n, right)
}

// If the first item is hidden, a sliver rests at the left edge, and likewise for the last item and
// the right edge. A looping strip always hints at both, and a pattern with one sliver only on the
// right.
pub proof fn slivers_hint_at_hidden_items(carousel: Carousel, offset: Int) {
  require carousel.rests_at(offset)

  spec sliver = carousel.pattern.small_width
  claim if carousel.pattern.small_count == 2
      and (carousel.loops or carousel.item(0, offset) is none) {
    any index in 0..carousel.item_count {
      carousel.frame(index, offset) is some(frame) and frame.width == sliver and frame.x == 0
    }
  }

  claim if carousel.pattern.small_count >= 1
      and (carousel.loops or carousel.item(carousel.item_count - 1, offset) is none) {
    any index in 0..carousel.item_count {
      carousel.frame(index, offset) is some(frame)
        and frame.width == sliver
        and frame.x + sliver == carousel.container_width
    }
  }

  // With a slot for every item, there's nothing to hint at.
  claim if carousel.pattern.slot_count() == carousel.item_count {
    every index in 0..carousel.item_count { carousel.item(index, offset) is not none }
  }

  stop = carousel.stop_behind(offset)
  first = carousel.first_slot_position(stop)
  last = first + carousel.pattern.slot_count() - 1

  // The first and last slots are at the container's edges, so an item is hidden just when it's
  // outside them. Then that side has enough items for its sliver to stay where it usually is.
  slots_span_the_pattern(carousel, offset)
  slots.slot_has_its_width(carousel.pattern, carousel.shift(stop), 0)
  slots.slot_has_its_width(carousel.pattern, carousel.shift(stop), last - first)
  prove every index in 0..carousel.item_count {
    (carousel.item(index, offset) is not none)
      == (first <= carousel.position_at_offset(index, offset) <= last)
  } by {
    only_whole_items_show_at_rest(carousel, index, offset)
  }

  // Each `any` needs an index. The first slot's item is the one for the left edge.
  a_rest_is_at_a_stop(carousel, offset)
  if carousel.loops {
    each_position_has_an_item(carousel, first, offset)
    each_position_has_an_item(carousel, last, offset)
  }

  prove if carousel.frame(carousel.index_at(first), offset) is some(frame) { frame.x == 0 }

  // The slots span the pattern, so the last slot's item is the one for the right edge.
  prove if carousel.frame(carousel.index_at(last), offset) is some(frame) {
    frame.x + frame.width == carousel.pattern.width()
  }
}

// Scrolling.

// Scrolling forward moves both sides of an item to the left, and no farther than the scroll. In a
// looping strip, that's until the rest at which it has left on the left.
pub proof fn items_never_jump(carousel: Carousel, index: Count, from: Int, to: Int, focus: Focus) {
  require index < carousel.item_count, from <= to
  require not carousel.loops or carousel.rests_passed(from, to) <= carousel.rank(index, from)

  claim carousel.frame(index, from) is some(a)
    and carousel.frame(index, to) is some(b)
    and 0 <= a.x - b.x <= to - from
    and 0 <= (a.x + a.width) - (b.x + b.width) <= to - from

  claim if carousel.item(index, from, focus) is some(a)
      and carousel.item(index, to, focus) is some(b) {
    0 <= a.content_x - b.content_x <= to - from
  }

  if carousel.loops {
    a_looping_item_follows_the_scroll(carousel, index, from, to)
  } else {
    edge_follows_the_scroll(carousel, index, from, to)
    edge_follows_the_scroll(carousel, index + 1, from, to)
  }
}

// A loop's one jump is never seen. A unit of scrolling moves an item that's in view by at most a
// unit, and shows or hides at most a unit of one that comes or goes.
pub proof fn nothing_in_view_jumps(carousel: Carousel, index: Count, offset: Int, focus: Focus) {
  require index < carousel.item_count, offset < Int.max_value()

  spec before = carousel.item(index, offset, focus)
  spec after = carousel.item(index, offset + 1, focus)
  claim if before is some(a) and after is some(b) {
    0 <= a.frame.x - b.frame.x <= 1
      and 0 <= (a.frame.x + a.frame.width) - (b.frame.x + b.frame.width) <= 1
      and 0 <= a.content_x - b.content_x <= 1
  }

  claim if before is some(a) and after is none { a.visible.x == 0 and a.visible.width == 1 }
  claim if before is none and after is some(b) { b.visible.x == carousel.container_width - 1 }

  if carousel.loops and carousel.rests_passed(offset, offset + 1) > carousel.rank(index, offset) {
    a_unit_reaches_at_most_one_rest(carousel, offset)
    the_item_that_has_left_joins_the_queue(carousel, index, offset + 1)
  } else {
    items_never_jump(carousel, index, offset, offset + 1, focus)
  }
}

// This is that jump. A unit before a rest, the leftmost item is within a unit of a sliver's place
// beyond the left edge. At the rest it's hidden, and last in the queue.
pub proof fn the_item_that_has_left_joins_the_queue(carousel: Carousel, index: Count, rest: Int) {
  require carousel.loops, carousel.rests_at(rest), rest > Int.min_value()
  require index < carousel.item_count, carousel.rank(index, rest - 1) == 0

  claim carousel.frame(index, rest - 1) is some(frame)
    and 0 <= frame.x + frame.width + carousel.pattern.gap <= 1
  claim carousel.item(index, rest) is none and carousel.rank(index, rest) == carousel.item_count - 1

  // Its rank wraps around to the last, which has no slot, since a loop has more items than slots.
  ranks_count_down(carousel, index, rest - 1, rest)
  step = carousel.step()
  floor_division_is_unique(rest - 1, step, rest.floor_div(step) - 1, step - 1)
  a_looping_frame_follows_from_its_rank(carousel, index, rest - 1)
  gliding_edge_moves_by_at_most_one(carousel, 1, step - 1)
  positions_follow_the_ranks(carousel, index, rest)
  only_whole_items_show_at_rest(carousel, index, rest)
}

// Between two rests, both sides of an item move steadily from one slot to the next, to within the
// unit that's lost to rounding. A looping strip's leftmost item heads for a sliver's place beyond
// the left edge.
pub proof fn items_move_steadily(carousel: Carousel, index: Count, rest: Int, past: Int) {
  spec step = carousel.step()

  require index < carousel.item_count, carousel.rests_at(rest), 0 <= past < step
  require rest + step <= if carousel.loops { Int.max_value() } else { carousel.max_offset() }

  spec sliver = carousel.pattern.small_width
  spec destination = if carousel.loops and carousel.rank(index, rest) == 0 {
    some(Rect {
      x: -sliver - carousel.pattern.gap,
      y: 0,
      width: sliver,
      height: carousel.item_height,
    })
  } else {
    carousel.frame(index, rest + step)
  }

  claim carousel.frame(index, rest) is some(a)
    and carousel.frame(index, rest + past) is some(b)
    and destination is some(c)
    and a.x - b.x == (a.x - c.x) * past / step
    and (a.x + a.width) - (b.x + b.width) == ((a.x + a.width) - (c.x + c.width)) * past / step

  if carousel.loops {
    stop = rest.floor_div(step)
    floor_division_is_unique(rest, step, stop, 0)
    floor_division_is_unique(rest + past, step, stop, past)
    floor_division_is_unique(rest + step, step, stop + 1, 0)
    ranks_count_down(carousel, index, rest, rest + step)
    a_looping_frame_follows_from_its_rank(carousel, index, rest)
    a_looping_frame_follows_from_its_rank(carousel, index, rest + past)
    a_looping_frame_follows_from_its_rank(carousel, index, rest + step)

    // The item sets out from the slot of its rank, and heads for the one before.
    rank = carousel.rank(index, rest)
    pattern = carousel.pattern
    prove carousel.frame(index, rest) is some(a)
      and a.x == pattern.edge(pattern.usual_shift(), rank)
      and a.x + a.width + pattern.gap == pattern.edge(pattern.usual_shift(), rank + 1)
      and destination is some(c)
      and c.x == pattern.edge(pattern.usual_shift(), rank - 1)
      and c.x + c.width + pattern.gap == a.x
  } else {
    edge_moves_steadily(carousel, index, rest / step, past)
    edge_moves_steadily(carousel, index + 1, rest / step, past)
  }
}

// With a sliver for each edge, an item is a sliver whenever any of it is outside the container.
pub proof fn items_slide_in_and_out_as_slivers(carousel: Carousel, index: Count, offset: Int) {
  require index < carousel.item_count, carousel.pattern.small_count == 2

  claim carousel.frame(index, offset) is some(frame)
    and (frame.width == carousel.pattern.small_width
      or (frame.x >= 0 and frame.x + frame.width <= carousel.container_width))

  // Either the item is a sliver at the stops on both sides, or it's inside the container at both.
  stop = carousel.stop_behind(offset)
  next = min(stop + 1, carousel.last_stop_or_lap_end())
  position = carousel.position_at_offset(index, offset)
  only_slivers_reach_the_edges(carousel, position, stop)
  only_slivers_reach_the_edges(carousel, position, next)

  // And each of its sides stays between where it is at those two stops.
  edge_is_between_its_rests(carousel, position, offset)
  edge_is_between_its_rests(carousel, position + 1, offset)
}

// A press of "next".

// Every step moves the strip. Away from the ends, a large item moves exactly as far as the scroll.
pub proof fn large_items_keep_up_with_the_scroll(carousel: Carousel, n: Count) {
  require n * carousel.step() < carousel.max_offset()

  spec pattern = carousel.pattern
  claim carousel.step() == pattern.large_width + pattern.gap
  claim carousel.move_after(n) >= 1
  claim if pattern.side_count() <= n < carousel.item_count - pattern.slot_count() {
    carousel.move_after(n) == carousel.step()
  }

  a_step_moves_by_the_slot_that_crosses(carousel, n)
}

// With no ends, there are no short steps: the item that becomes the first large one always moves
// as far as the scroll.
pub proof fn a_loop_keeps_up_with_the_scroll(carousel: Carousel, rest: Int) {
  spec step = carousel.step()

  require carousel.loops, carousel.rests_at(rest), rest + step <= Int.max_value()

  spec index = (rest / step + 1).floor_mod(carousel.item_count)
  claim carousel.frame(index, rest) is some(a)
    and carousel.frame(index, rest + step) is some(b)
    and a.x - b.x == step

  stop = rest / step
  count = carousel.item_count
  shift = carousel.pattern.usual_shift()
  floor_division_is_unique(rest, step, stop, 0)
  floor_division_is_unique(rest + step, step, stop + 1, 0)
  floor_division_is_unique(index + shift - stop, count, -(stop + 1).floor_div(count), shift + 1)
  ranks_count_down(carousel, index, rest, rest + step)
  a_looping_frame_follows_from_its_rank(carousel, index, rest)
  a_looping_frame_follows_from_its_rank(carousel, index, rest + step)
  slots.slot_has_its_width(carousel.pattern, shift, shift)
}

// Of the steps from one rest to the next, at most two move the strip by less than the difference
// between a large slot and a sliver, and at most one by just a unit.
pub proof fn the_strip_does_not_stall(carousel: Carousel, a: Count, b: Count, c: Count) {
  spec difference = carousel.pattern.large_width - carousel.pattern.small_width

  require difference >= carousel.pattern.slot_count()
  require a < b <= c, c * carousel.step() < carousel.max_offset()

  spec farthest = max(carousel.move_after(a), carousel.move_after(b))
  claim farthest > 1
  claim if b < c { max(farthest, carousel.move_after(c)) >= difference }

  // A short step is a medium slot crossing, and only one of those is within a unit of large.
  a_step_moves_by_the_slot_that_crosses(carousel, a)
  a_step_moves_by_the_slot_that_crosses(carousel, b)

  // A third short step would need a third medium slot, which `has_few_mediums` rules out.
  a_step_moves_by_the_slot_that_crosses(carousel, c)
}

// Cropping.

// No other call takes a focus, so the frames and the rests can't depend on one.
pub proof fn a_focus_only_changes_which_part_shows(
  carousel: Carousel,
  index: Int,
  offset: Int,
  focus: Focus,
) {
  spec plain = carousel.item(index, offset)
  spec focused = carousel.item(index, offset, focus)
  claim (focused is none) == (plain is none)
  claim if plain is some(a) and focused is some(b) {
    b == Item { ..a, mask: Rect { ..a.mask, x: b.mask.x }, content_x: b.content_x }
  }

  // Giving no focus is the same as giving 50.
  claim if focus.percent == 50 { focused == plain }
}

// Looping.

// Asking to loop never changes the pattern, and changes nothing at all if the strip can't loop.
pub proof fn looping_keeps_the_pattern(options: Options) {
  require options.is_valid()

  spec plain = Options { ..options, loops: false }
  claim Carousel(options).pattern == Carousel(plain).pattern
  claim if Carousel(options).lap() is none { Carousel(options) == Carousel(plain) }
}

pub proof fn every_lap_shows_the_same(
  carousel: Carousel,
  index: Int,
  a: Int,
  b: Int,
  laps: Int,
  focus: Focus,
) {
  require carousel.lap() is some(lap) and b == a + laps * lap

  claim carousel.frame(index, a) == carousel.frame(index, b)
  claim carousel.item(index, a, focus) == carousel.item(index, b, focus)

  lap = carousel.item_count * carousel.step()
  floor_division_is_unique(b, lap, a.floor_div(lap) + laps, a.floor_mod(lap))
}

pub proof fn hidden_items_wait_as_slivers_on_the_right(
  carousel: Carousel,
  index: Count,
  rest: Int,
) {
  require carousel.loops, carousel.rests_at(rest), index < carousel.item_count
  require carousel.item(index, rest) is none

  spec pattern = carousel.pattern
  spec ahead = carousel.rank(index, rest) - pattern.slot_count()
  claim ahead >= 0
  claim carousel.frame(index, rest) is some(frame)
    and frame.width == pattern.small_width
    and frame.x
      == carousel.container_width + pattern.gap + ahead * (pattern.small_width + pattern.gap)

  positions_follow_the_ranks(carousel, index, rest)
  only_whole_items_show_at_rest(carousel, index, rest)
  a_looping_frame_follows_from_its_rank(carousel, index, rest)
  prove carousel.gliding_edge(pattern.slot_count() + ahead, 0)
    == pattern.edge(pattern.usual_shift(), pattern.slot_count() + ahead)
  slots.hidden_slots_are_slivers(pattern, pattern.usual_shift(), ahead)
}

// Resizing.

// The place is the first large item at the nearest rest. It's the first large one after a resize
// too, unless too few items follow it.
pub proof fn resizing_keeps_the_place(strip: Carousel, resized: Carousel, offset: Int) {
  spec stop = strip.nearest_rest(offset) / strip.step()
  spec place = if strip.loops { stop.floor_mod(strip.item_count) } else { stop }
  spec rest = resized.rest_after_resize(strip, offset)
  claim strip.is_first_large(place, strip.nearest_rest(offset))
  claim if place + (if resized.loops { 1 } else { resized.pattern.large_count })
      <= resized.item_count {
    resized.is_first_large(place, rest)
  } else {
    rest == resized.max_offset()
  }

  // Even at the last rest, the item that the user was at is at full size, unless it's gone.
  claim if strip.item_count > 0 { place < strip.item_count }
  claim if place < resized.item_count { resized.shows_in_full(place, rest) }

  // The nearest rest is a whole number of steps, so dividing gives back its stop.
  floor_division_is_unique(strip.nearest_rest(offset), strip.step(), strip.nearest_stop(offset), 0)
  prove stop == strip.nearest_stop(offset)
  large_slots_start_at_the_stop(strip, stop)
  large_slots_start_at_the_stop(resized, min(place, resized.last_stop()))
  if resized.loops and resized.step() == strip.step() {
    large_slots_start_at_the_stop(resized, stop)
  }
}

pub proof fn resizing_around_the_same_large_slots_moves_nothing(
  strip: Carousel,
  resized: Carousel,
  offset: Int,
) {
  require strip.item_count == resized.item_count, strip.pattern.gap == resized.pattern.gap
  require strip.pattern.large_count == resized.pattern.large_count
  require strip.pattern.large_width == resized.pattern.large_width
  require strip.loops == resized.loops
  require strip.rests_at(offset), strip.brought_near(offset) == offset

  claim resized.rest_after_resize(strip, offset) == offset
}
