// Facts about items' edges, which the carousel's claims are proved from.

part of carousel

// From one stop to the next, either every item moves up a slot or the pattern shifts by one.
proof fn travel_is_at_most_a_step(carousel: Carousel, index: Count, stop: Count) {
  require stop < carousel.last_stop()
  claim 0
    <= carousel.resting_edge(index, stop) - carousel.resting_edge(index, stop + 1)
    <= carousel.step()

  shift = carousel.shift(stop)
  slot = index - carousel.first_shown(stop)
  if carousel.shift(stop + 1) == shift {
    slots.slot_has_its_width(carousel.pattern, shift, slot - 1)
  } else {
    slots.shifting_moves_edges_left(carousel.pattern, shift, slot)
  }
}
