// How far the items' edges move from one offset to another.

part of carousel

// Either every item moves up a slot, or one side slot takes the place of the first large one.
proof fn a_step_moves_by_the_slot_that_crosses(carousel: Carousel, stop: Count) {
  require stop < carousel.last_stop()

  spec pattern = carousel.pattern
  spec shift = carousel.shift(stop)
  spec mediums_crossed = shift - min(pattern.small_count, 1)
  claim carousel.move_after(stop)
    == if carousel.shift(stop + 1) == shift {
      carousel.step()
    } else if mediums_crossed == 0 and pattern.medium_count > 0 {
      pattern.large_width - pattern.medium_width - pattern.medium_extra
    } else if 0 < mediums_crossed < pattern.medium_count {
      pattern.large_width - pattern.medium_width
    } else {
      pattern.large_width - pattern.small_width
    }

  an_item_rests_at_its_edge(carousel, stop + 1, stop)
  an_item_rests_at_its_edge(carousel, stop + 1, stop + 1)
  prove carousel.move_after(stop)
    == carousel.resting_edge(stop + 1, stop) - carousel.resting_edge(stop + 1, stop + 1)
}

// In a strip with ends.

proof fn edge_moves_by_at_most_one(carousel: Carousel, index: Count, offset: Int) {
  require not carousel.loops, index <= carousel.item_count, 0 <= offset < carousel.max_offset()
  claim 0 <= carousel.edge(index, offset) - carousel.edge(index, offset + 1) <= 1

  step = carousel.step()
  stop = offset / step
  past_stop = offset % step
  travel = carousel.resting_edge(index, stop) - carousel.resting_edge(index, stop + 1)
  travel_is_at_most_a_step(carousel, index, stop)
  scaling_brings_closer(past_stop, past_stop + 1, travel, step)
  if past_stop + 1 < step {
    index_splits(stop, past_stop + 1, step)
  } else {
    index_splits(stop + 1, 0, step)
  }
}

proof fn edge_moves_steadily(carousel: Carousel, index: Count, stop: Count, past: Int) {
  require not carousel.loops, index <= carousel.item_count
  require stop < carousel.last_stop(), 0 <= past < carousel.step()

  spec step = carousel.step()
  spec from = carousel.edge(index, stop * step)
  spec to = carousel.edge(index, stop * step + step)
  claim from - carousel.edge(index, stop * step + past) == (from - to) * past / step

  index_splits(stop, 0, step)
  index_splits(stop, past, step)
  index_splits(stop + 1, 0, step)
  prove from == carousel.resting_edge(index, stop)
  prove to == carousel.resting_edge(index, stop + 1)
}

proof fn edge_follows_the_scroll(carousel: Carousel, index: Count, from: Int, to: Int) {
  require not carousel.loops, index <= carousel.item_count, from <= to
  claim 0 <= carousel.edge(index, from) - carousel.edge(index, to) <= to - from
  decreases to - from

  if from < to {
    edge_follows_the_scroll(carousel, index, from + 1, to)
    if 0 <= from < carousel.max_offset() { edge_moves_by_at_most_one(carousel, index, from) }
  }
}

// In a loop.

// In a loop, where the left edge of a slot has got to, on its way to the slot before.
spec fn Carousel.gliding_edge(self, slot: Int, past: Int) -> Int {
  from = @pattern.edge(@pattern.usual_shift(), slot)
  from - (from - @pattern.edge(@pattern.usual_shift(), slot - 1)) * past / @step()
}

// Whether both sides of an item move left from one offset to another, and no farther than the
// scroll.
spec fn Carousel.follows_the_scroll(self, index: Count, from: Int, to: Int) -> Bool {
  @frame(index, from) is some(a)
    and @frame(index, to) is some(b)
    and 0 <= a.x - b.x <= to - from
    and 0 <= (a.x + a.width) - (b.x + b.width) <= to - from
}

proof fn a_looping_frame_follows_from_its_rank(carousel: Carousel, index: Count, offset: Int) {
  require carousel.loops, index < carousel.item_count

  spec rank = carousel.rank(index, offset)
  spec past = offset.floor_mod(carousel.step())
  claim carousel.frame(index, offset) is some(frame)
    and frame.x == carousel.gliding_edge(rank, past)
    and frame.x + frame.width + carousel.pattern.gap == carousel.gliding_edge(rank + 1, past)

  laps_are_whole_stops(carousel, offset)
  positions_follow_the_ranks(carousel, index, offset)
}

proof fn gliding_edge_moves_by_at_most_one(carousel: Carousel, slot: Count, past: Int) {
  require 0 <= past < carousel.step()
  claim 0 <= carousel.gliding_edge(slot, past) - carousel.gliding_edge(slot, past + 1) <= 1
  claim if past + 1 == carousel.step() {
    carousel.gliding_edge(slot, past + 1)
      == carousel.pattern.edge(carousel.pattern.usual_shift(), slot - 1)
  }

  shift = carousel.pattern.usual_shift()
  slots.slot_has_its_width(carousel.pattern, shift, slot - 1)
}

proof fn a_looping_item_moves_by_at_most_one(carousel: Carousel, index: Count, offset: Int) {
  require carousel.loops, index < carousel.item_count, offset < Int.max_value()
  require carousel.rests_passed(offset, offset + 1) <= carousel.rank(index, offset)
  claim carousel.follows_the_scroll(index, offset, offset + 1)

  rank = carousel.rank(index, offset)
  past = offset.floor_mod(carousel.step())
  a_unit_reaches_at_most_one_rest(carousel, offset)
  ranks_count_down(carousel, index, offset, offset + 1)
  a_looping_frame_follows_from_its_rank(carousel, index, offset)
  a_looping_frame_follows_from_its_rank(carousel, index, offset + 1)
  gliding_edge_moves_by_at_most_one(carousel, rank, past)
  gliding_edge_moves_by_at_most_one(carousel, rank + 1, past)
}

proof fn a_looping_item_follows_the_scroll(carousel: Carousel, index: Count, from: Int, to: Int) {
  require carousel.loops, index < carousel.item_count, from <= to
  require carousel.rests_passed(from, to) <= carousel.rank(index, from)
  claim carousel.follows_the_scroll(index, from, to)
  decreases to - from

  if from < to {
    a_unit_reaches_at_most_one_rest(carousel, from)
    a_looping_item_moves_by_at_most_one(carousel, index, from)
    a_looping_item_follows_the_scroll(carousel, index, from + 1, to)
  }
}
