// What `Carousel.new` promises of the carousel that it makes from valid options, with a function
// for each promise. They check fit.stet, so they're written from the options, and mustn't call it.

part of carousel

spec fn keeps_the_options(options: Options, carousel: Carousel) -> Bool {
  carousel.item_count == options.item_count
    and carousel.container_width == options.container_width
    and carousel.item_height == options.item_height
    and carousel.pattern.gap == options.gap
}

// It loops if it's asked to and has more items than slots, and then it's always filled.
spec fn loops_if_asked_and_able(options: Options, carousel: Carousel) -> Bool {
  if options.loops and options.item_count > carousel.pattern.slot_count() {
    carousel.lap() == options.item_count * carousel.step() and carousel.is_filled()
  } else {
    carousel.lap() is none
  }
}

// Items that would span the container at the preferred large width are enough to fill it. Fewer
// keep that width, and each has a large slot, so the strip doesn't scroll.
spec fn is_filled_given_enough_items(options: Options, carousel: Carousel) -> Bool {
  span = options.item_count * options.large_width + (options.item_count - 1) * options.gap
  if span >= options.container_width { return carousel.is_filled() }

  not carousel.is_filled()
    and carousel.pattern.large_width == options.large_width
    and carousel.pattern.large_count == options.item_count
    and carousel.max_offset() == 0
}

// Slivers aren't given up while there's room for them and items to hint at.
spec fn hints_at_hidden_items(options: Options, pattern: Pattern) -> Bool {
  if pattern.slot_count() >= options.item_count { return true }

  pattern.small_count >= room_for_slivers(options)
    and pattern.small_width == min(options.small_width, options.container_width)
}

// This holds even in a pattern that has medium slots and no slivers, so a medium slot is always
// wider than the slivers that were asked for.
spec fn keeps_the_sliver_width(options: Options, pattern: Pattern) -> Bool {
  pattern.side_count() == 0 or pattern.small_width == options.small_width
}

// One or two medium slots go about halfway to another size, or up to the large one if every item
// is large or medium. Otherwise the large width is an even share of the room, rounded up.
spec fn mediums_stop_about_halfway(options: Options, pattern: Pattern) -> Bool {
  widest = if has_a_wide_slot_for_every_item(options, pattern) {
    options.large_width - 1
  } else {
    widest_medium(options)
  }

  pattern.is_even_share()
    or (pattern.medium_count <= 2 and pattern.mediums_are_about(narrowest_medium(options), widest))
}

// The large width only goes under the medium one to make way for slivers, and then a single large
// slot takes all that they leave.
spec fn keeps_the_large_slots_wide(options: Options, pattern: Pattern) -> Bool {
  slivers = slivers_to_show(options)
  if slivers == 0 or width_beside(options, slivers) >= preferred_medium(options) {
    return pattern.large_width >= min(preferred_medium(options), options.container_width)
  }

  pattern.small_count == slivers
    and pattern.small_width == options.small_width
    and pattern.medium_count == 0
    and pattern.large_count == 1
    and pattern.large_width == width_beside(options, slivers) >= least_large_width(options)
}

// The medium slots give way first, so the large width only changes if they can't.
spec fn keeps_the_large_width_if_it_can(options: Options, pattern: Pattern) -> Bool {
  every larges in 1..=options.item_count {
    every mediums in 0..=2 {
      if fills_at_the_preferred_width(options, larges, mediums) {
        pattern.large_width == options.large_width
      }
    }
  }
}

// Every step from one rest to the next moves the strip by at least the least step.
spec fn no_press_looks_dead(options: Options, carousel: Carousel) -> Bool {
  if is_exempt(options, carousel.pattern) { return true }

  least_step = min(
    (options.large_width - preferred_medium(options)) / 2,
    (carousel.pattern.large_width - options.small_width) / 4,
  )

  every n in 0..options.item_count {
    if n * carousel.step() < carousel.max_offset() { carousel.move_after(n) >= least_step }
  }
}

// Several large slots have a medium one with them, or else the preferred width.
spec fn obeys_the_rule_against_flicker(options: Options, pattern: Pattern) -> Bool {
  if is_exempt(options, pattern) or pattern.large_count <= 1 { return true }

  pattern.medium_count > 0 or pattern.large_width == options.large_width
}

// The rest of this file defines the terms that the promises use.

// The last two promises leave out a pattern if the items only just overflow, or if its sizes are
// less than a unit apart for each slot.
spec fn is_exempt(options: Options, pattern: Pattern) -> Bool {
  has_a_wide_slot_for_every_item(options, pattern)
    or pattern.slot_count() > pattern.large_width - options.small_width
}

// Whether every item has a large or medium slot.
spec fn has_a_wide_slot_for_every_item(options: Options, pattern: Pattern) -> Bool {
  pattern.large_count + pattern.medium_count == options.item_count
}

spec fn preferred_medium(options: Options) -> Int {
  options.medium_width else ((options.small_width + options.large_width) / 2)
}

// This is halfway from the preferred medium width to a sliver's.
spec fn narrowest_medium(options: Options) -> Int {
  preferred_medium(options) - (preferred_medium(options) - options.small_width) / 2
}

// This is halfway from the preferred medium width to the large one.
spec fn widest_medium(options: Options) -> Int {
  preferred_medium(options) + (options.large_width - preferred_medium(options)) / 2
}

spec fn least_large_width(options: Options) -> Int {
  min(preferred_medium(options), 3 * (options.small_width + options.gap))
}

// What's left of the container once some slivers and their gaps have their share.
spec fn width_beside(options: Options, slivers: Int) -> Int {
  options.container_width - slivers * (options.small_width + options.gap)
}

// How many slivers, up to two, would leave the least large width.
spec fn room_for_slivers(options: Options) -> Int {
  if width_beside(options, 2) >= least_large_width(options) { return 2 }
  if width_beside(options, 1) >= least_large_width(options) { 1 } else { 0 }
}

// One item is always kept for a large slot.
spec fn slivers_to_show(options: Options) -> Int {
  min(room_for_slivers(options), max(options.item_count - 1, 0))
}

// Whether these slots and the slivers can fill the container, with the large ones at the preferred
// width and the medium ones no more than halfway to another size.
spec fn fills_at_the_preferred_width(options: Options, larges: Int, mediums: Int) -> Bool {
  slivers = slivers_to_show(options)
  gaps = (larges + mediums - 1) * options.gap
  left_over = width_beside(options, slivers) - gaps - larges * options.large_width
  slivers + larges + mediums <= options.item_count
    and mediums * narrowest_medium(options) <= left_over <= mediums * widest_medium(options)
}
