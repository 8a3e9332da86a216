// How offsets, stops, positions and ranks follow from one another.

part of carousel

// Moving an offset into the first lap takes whole laps off its stop, and leaves the rest alone.
proof fn laps_are_whole_stops(carousel: Carousel, offset: Int) {
  require carousel.loops

  spec step = carousel.step()
  claim carousel.stop_behind(offset) == offset.floor_div(step).floor_mod(carousel.item_count)
  claim carousel.within_strip(offset) % step == offset.floor_mod(step)

  count = carousel.item_count
  laps = offset.floor_div(count * step)
  stop = carousel.stop_behind(offset)
  floor_division_is_unique(offset, step, laps * count + stop, carousel.within_strip(offset) % step)
}

proof fn a_rest_is_at_a_stop(carousel: Carousel, offset: Int) {
  claim if carousel.rests_at(offset) { carousel.within_strip(offset) % carousel.step() == 0 }
}

proof fn a_unit_reaches_at_most_one_rest(carousel: Carousel, offset: Int) {
  spec step = carousel.step()
  spec past = offset.floor_mod(step)
  claim carousel.rests_passed(offset, offset + 1) == if past + 1 < step { 0 } else { 1 }
  claim (offset + 1).floor_mod(step) == if past + 1 < step { past + 1 } else { 0 }
}

proof fn positions_follow_the_ranks(carousel: Carousel, index: Count, offset: Int) {
  require index < carousel.item_count
  claim carousel.position_at_offset(index, offset)
    == carousel.leftmost_position(carousel.stop_behind(offset)) + carousel.rank(index, offset)
  claim 0 <= carousel.rank(index, offset) < carousel.item_count
  claim carousel.index_at(carousel.position_at_offset(index, offset)) == index

  if carousel.loops {
    count = carousel.item_count
    stops = offset.floor_div(carousel.step())
    slot = index - carousel.first_slot_position(carousel.stop_behind(offset))
    laps_are_whole_stops(carousel, offset)
    floor_division_is_unique(
      index + carousel.pattern.usual_shift() - stops,
      count,
      slot.floor_div(count) - stops.floor_div(count),
      slot.floor_mod(count),
    )
  }
}

proof fn each_position_has_an_item(carousel: Carousel, position: Int, offset: Int) {
  require carousel.has_item(position, carousel.stop_behind(offset))
  claim 0 <= carousel.index_at(position) < carousel.item_count
  claim carousel.position_at_offset(carousel.index_at(position), offset) == position
}

// Each rest moves an item up the queue, or from its front to its back.
proof fn ranks_count_down(carousel: Carousel, index: Count, from: Int, to: Int) {
  spec passed = carousel.rests_passed(from, to)

  require carousel.loops, 0 <= passed <= 1

  spec rank = carousel.rank(index, from)
  claim carousel.rank(index, to)
    == if rank >= passed { rank - passed } else { carousel.item_count - 1 }
}
