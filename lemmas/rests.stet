// Which items a rest shows at full size, which page dot it lights, and which such rest is nearest.

part of carousel

proof fn just_the_large_slots_show_whole_items(carousel: Carousel, index: Count, rest: Int) {
  require index < carousel.item_count
  claim if carousel.rests_at(rest) {
    carousel.shows_in_full(index, rest)
      == carousel.is_large_at(index, rest.floor_div(carousel.step()))
  }

  if carousel.rests_at(rest) {
    stop = carousel.stop_behind(rest)
    shift = carousel.shift(stop)
    slot = carousel.position_at_offset(index, rest) - carousel.first_slot_position(stop)
    a_rest_is_at_a_stop(carousel, rest)
    positions_follow_the_ranks(carousel, index, rest)
    only_whole_items_show_at_rest(carousel, index, rest)
    slots.slots_are_in_order(carousel.pattern, shift, slot)
    prove carousel.shows_in_full(index, rest)
      == (shift <= slot < shift + carousel.pattern.large_count)
    if carousel.loops {
      remainder_moves(index + shift - rest.floor_div(carousel.step()), -shift, carousel.item_count)
    }
  }
}

proof fn what_a_stop_shows_in_full(carousel: Carousel, index: Count, stop: Int) {
  spec offset = stop * carousel.step()

  require index < carousel.item_count, Int.min_value() <= offset <= Int.max_value()
  require carousel.loops or 0 <= stop <= carousel.last_stop()

  claim carousel.rests_at(offset)
  claim carousel.shows_in_full(index, offset) == carousel.is_large_at(index, stop)

  floor_division_is_unique(offset, carousel.step(), stop, 0)
  just_the_large_slots_show_whole_items(carousel, index, offset)
}

proof fn large_slots_start_at_the_stop(carousel: Carousel, stop: Int) {
  spec offset = stop * carousel.step()

  require Int.min_value() <= offset <= Int.max_value()
  require carousel.loops or 0 <= stop <= carousel.last_stop()

  spec first = carousel.index_at(stop)
  claim carousel.is_first_large(first, offset)

  prove every index in 0..carousel.item_count {
    carousel.shows_in_full(index, offset) == carousel.is_large_at(index, first)
  } by {
    what_a_stop_shows_in_full(carousel, index, stop)
    if carousel.loops {
      count = carousel.item_count
      floor_division_is_unique(
        index - stop,
        count,
        (index - first).floor_div(count) - stop.floor_div(count),
        (index - first).floor_mod(count),
      )
    }
  }
}

proof fn a_run_starts_and_ends_at_rests(carousel: Carousel, index: Count, end: Int) {
  spec step = carousel.step()
  spec count = carousel.item_count

  require carousel.loops, end.floor_mod(count * step) == index * step

  claim end % step == 0 and (end - (carousel.pattern.large_count - 1) * step) % step == 0
}

// An item is at full size for the rests that lead up to one where it's the first large one, and for
// those that are whole laps from them.
proof fn a_loop_shows_whole_items_in_runs(carousel: Carousel, index: Count, end: Int, rest: Int) {
  spec step = carousel.step()
  spec count = carousel.item_count

  require carousel.loops, index < count, end.floor_mod(count * step) == index * step
  require Int.min_value() <= rest <= Int.max_value()

  claim if carousel.rests_at(rest) {
    carousel.shows_in_full(index, rest)
      == ((end - rest).floor_mod(count * step) <= (carousel.pattern.large_count - 1) * step)
  }

  if carousel.rests_at(rest) {
    stops = index - rest.floor_div(step)
    laps = end.floor_div(count * step) + stops.floor_div(count)
    floor_division_is_unique(end - rest, count * step, laps, stops.floor_mod(count) * step)
    just_the_large_slots_show_whole_items(carousel, index, rest)
  }
}

// Of runs that are whole laps apart, take the one whose middle is within half a lap. An offset in
// any other is no nearer than one of this one's ends.
proof fn no_other_run_is_nearer(end: Int, length: Int, lap: Int, from: Int, other: Int) {
  require 0 <= length < lap, -lap < 2 * (end - from) - length <= lap
  claim if (end - other).floor_mod(lap) <= length {
    end - length <= other <= end
      or is_preferred(end, over: other, from)
      or is_preferred(end - length, over: other, from)
  }
}

// In a loop, a page dot is lit at the same place in every lap.
proof fn a_rest_lights_its_dot(carousel: Carousel, rest: Int) {
  spec step = carousel.step()

  require carousel.loops, Int.min_value() <= rest <= Int.max_value()

  claim if carousel.rests_at(rest) {
    carousel.current_index(rest) is some(dot)
      and dot * step == rest.floor_mod(carousel.item_count * step)
  }

  if carousel.rests_at(rest) {
    laps_are_whole_stops(carousel, rest)
    start = carousel.search_start(rest)
    floor_division_is_unique(start + step / 2, step, start.floor_div(step), step / 2)
    prove carousel.current_index(rest) == carousel.stop_behind(rest)
  }
}

// Given one rest that lights a dot, the others that do are whole laps from it.
proof fn a_dot_is_lit_once_in_a_lap(carousel: Carousel, dot: Count, lit: Int, rest: Int) {
  spec step = carousel.step()

  require dot < carousel.dot_count(), Int.min_value() <= rest <= Int.max_value()
  require dot * step == if carousel.lap() is some(lap) { lit.floor_mod(lap) } else { lit }

  claim carousel.rests_at(lit)
  claim if carousel.rests_at(rest) {
    (carousel.current_index(rest) == dot)
      == if carousel.lap() is some(lap) { (lit - rest).floor_mod(lap) == 0 } else { rest == lit }
  }

  if carousel.lap() is some(lap) {
    a_rest_lights_its_dot(carousel, rest)
    remainder_moves(lit - rest.floor_div(lap) * lap, -rest.floor_mod(lap), lap)
    floor_division_is_unique(
      lit - rest.floor_div(lap) * lap,
      lap,
      lit.floor_div(lap) - rest.floor_div(lap),
      dot * step,
    )
  }
}
