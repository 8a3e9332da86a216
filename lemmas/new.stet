// What leads from fit.stet's claims to the promises of `Carousel.new`.

part of carousel

// The promises and fit.stet each work out the room in their own way.
proof fn fit_agrees_on_the_room(options: Options) {
  require options.is_valid()

  spec request = options.checked()
  claim slivers_to_show(options) == fit.wanted_slivers(request)
  claim every larges in 1..=options.item_count {
    every mediums in 0..=2 {
      fit.leaves_room_for(request, larges, mediums)
        == fills_at_the_preferred_width(options, larges, mediums)
    }
  }
}

// The shortest step is the one where the widest side slot crosses the large ones.
proof fn no_step_is_under_the_widest_crossing(carousel: Carousel) {
  spec pattern = carousel.pattern
  spec widest = if pattern.medium_count > 0 {
    pattern.medium_width + pattern.medium_extra
  } else {
    pattern.small_width
  }

  claim every n in 0..carousel.item_count {
    if n * carousel.step() < carousel.max_offset() {
      carousel.move_after(n) >= pattern.large_width - widest
    }
  } by {
    if n < carousel.last_stop() { a_step_moves_by_the_slot_that_crosses(carousel, n) }
  }
}
