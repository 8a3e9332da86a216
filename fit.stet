// Chooses the pattern that fills a container with slots nearest to the preferred widths.
//
// The slivers keep their width. The medium slots stretch or shrink first, and the large ones only
// make up what those can't.

import ./options { Request }
import ./pattern { Count, Length, Pattern }

type UpToTwo = Int where 0 <= it <= 2

// Whether the items would span the container if all were at the preferred large width.
pub fn has_enough_items(request: Request) -> Bool {
  request.item_count * (request.large_width + request.gap) - request.gap >= request.container_width
}

// Whether a pattern fills the container exactly, has an item for each slot, and hints at the rest.
pub spec fn fits(request: Request, pattern: Pattern) -> Bool {
  pattern.gap == request.gap
    and pattern.width() == request.container_width
    and pattern.large_count >= 1
    and pattern.has_distinct_sizes()
    and mediums_give_way_by_half(request, pattern)
    and (pattern.large_width >= request.medium_width
      or (pattern.large_count == 1
        and pattern.medium_count == 0
        and pattern.small_count == wanted_slivers(request)))
    and pattern.small_width == min(request.small_width, request.container_width)
    and pattern.slot_count() <= request.item_count
    and (pattern.slot_count() == request.item_count
      or pattern.small_count == wanted_slivers(request))
}

// Whether the medium slots are an even share, or else one or two that give way no more than they
// may.
spec fn mediums_give_way_by_half(request: Request, pattern: Pattern) -> Bool {
  pattern.is_even_share()
    or (pattern.medium_count <= 2
      and pattern.mediums_are_about(
        (request.small_width + request.medium_width + 1) / 2,
        if pattern.large_count + pattern.medium_count == request.item_count {
          request.large_width - 1
        } else {
          (request.medium_width + request.large_width) / 2
        },
      ))
}

// Whether this many large slots can keep the preferred width beside the wanted slivers, with the
// medium slots giving way by no more than half.
pub spec fn leaves_room_for(request: Request, larges: Count, mediums: UpToTwo) -> Bool {
  slivers = wanted_slivers(request)
  left_over = request.container_width
    + request.gap
    - slivers * (request.small_width + request.gap)
    - larges * (request.large_width + request.gap)
    - mediums * request.gap

  larges >= 1
    and slivers + larges + mediums <= request.item_count
    and mediums * ((request.small_width + request.medium_width + 1) / 2)
      <= left_over
      <= mediums * ((request.medium_width + request.large_width) / 2)
}

pub spec fn keeps_large_width_if_it_can(
  request: Request,
  pattern: Pattern,
  mediums: UpToTwo,
) -> Bool {
  every larges: Count {
    if leaves_room_for(request, larges, mediums) { pattern.large_width == request.large_width }
  }
}

pub fn best_pattern(request: Request) -> Pattern {
  claim if has_enough_items(request) {
    fits(request, result) and result.has_few_mediums()
  } else {
    result.slot_count() == result.large_count == request.item_count
      and result.large_width == request.large_width
      and result.gap == request.gap
  }

  claim not has_tiny_step(request, result) and not lacks_a_medium(request, result)
  claim every mediums in 0..=2 { keeps_large_width_if_it_can(request, result, mediums) }

  if not has_enough_items(request) {
    return without_mediums(request, 0, request.item_count, request.large_width)
  }

  // One large slot can always take whatever the slivers leave. If that's under the preferred medium
  // width, no other pattern fits.
  wanted = wanted_slivers(request)
  var best = without_mediums(request, wanted, 1, room(request, wanted, 1))

  for slivers in 0..=wanted {
    for mediums in 0..3 {
      // Slivers can only be left out if no item is hidden.
      most = request.item_count - slivers
      fitting = if slivers == wanted { slots_that_fit(request, slivers, mediums) } else { most }

      // The counts that are tried below include any that could keep the preferred large width.
      prove every larges: Count {
        if slivers == wanted and leaves_room_for(request, larges, mediums) {
          fitting <= larges + mediums <= fitting + 1
        }
      } by {
        room_is_only_left_near_the_fit(request, larges, mediums)
      }

      // If an even share comes out exactly, one more slot may give the same large width along with
      // medium slots, which wins a tie.
      most_added = if mediums == 0 { 2 } else { 1 }
      for added in 0..most_added + 1 {
        // Once the preferred large width has been found, no later pattern displaces it.
        invariant every done in 0..mediums {
          slivers < wanted or keeps_large_width_if_it_can(request, best, done)
        }

        // Until then, any count of large slots that could keep it is still to be tried.
        invariant every larges: Count {
          if slivers == wanted and leaves_room_for(request, larges, mediums) {
            best.large_width == request.large_width
              or fitting + added <= larges + mediums <= fitting + 1
          }
        }

        proof candidate_keeps_large_width(request, min(fitting + added, most), mediums)
        pattern = candidate(request, slivers, min(fitting + added, most), mediums) else continue
        if misfit(request, pattern) < misfit(request, best) { best = pattern }
      }
    }
  }

  with_shortfall_in_one_slot(request, best)
}

// Slots that are a unit short would each have a rest where nothing seems to move. So one of them
// gives way for all, unless that would make it a sliver.
fn with_shortfall_in_one_slot(request: Request, pattern: Pattern) -> Pattern {
  require pattern.small_width <= request.small_width
  require pattern.large_count + pattern.medium_count <= request.item_count
  claim if fits(request, pattern) { fits(request, result) and result.has_few_mediums() }
  claim result.large_width == pattern.large_width

  short = if pattern.medium_width == pattern.large_width - 1 { pattern.medium_count } else { 0 }
  medium_width = pattern.large_width - short
  if short < 2 or medium_width <= request.small_width { return pattern }

  Pattern { ..pattern, large_count: pattern.large_count + short - 1, medium_count: 1, medium_width }
}

// Where a medium slot crosses the large ones, the strip only moves by the difference in their
// widths. Under the least step, that looks like the end of the strip.
pub fn has_tiny_step(request: Request, pattern: Pattern) -> Bool {
  if pattern.medium_count == 0 or may_have_tiny_steps(request, pattern) { return false }

  spread = pattern.large_width - request.small_width
  least_step = min((request.large_width - request.medium_width) / 2, spread / 4)
  pattern.large_width - (pattern.medium_width + pattern.medium_extra) < least_step
}

// Several large slots only fill a container by themselves if they divide its room exactly. A unit
// less would leave a tiny step, so such a row would come and go during a resize. That's only worth
// it for the preferred width.
pub fn lacks_a_medium(request: Request, pattern: Pattern) -> Bool {
  pattern.large_count > 1
    and pattern.medium_count == 0
    and pattern.large_width != request.large_width
    and not may_have_tiny_steps(request, pattern)
}

// The least step's two exemptions: the items only just overflow, or the sizes are too close for
// this many slots.
fn may_have_tiny_steps(request: Request, pattern: Pattern) -> Bool {
  pattern.large_count + pattern.medium_count == request.item_count
    or pattern.slot_count() > pattern.large_width - request.small_width
}

// Lower is better. The large width matters most, then having a medium slot, and then its width.
fn misfit(request: Request, pattern: Pattern) -> (Int, Bool, Int) {
  (
    (pattern.large_width - request.large_width).abs(),
    pattern.medium_count == 0,
    (pattern.medium_width - request.medium_width).abs(),
  )
}

// How narrow a large slot may get to make way for slivers. The medium width alone won't do, since
// it may have been chosen for a much wider container.
fn least_large_width(request: Request) -> Int {
  min(request.medium_width, 3 * (request.small_width + request.gap))
}

// One for each edge, unless that would leave a large slot less than its least width.
pub fn wanted_slivers(request: Request) -> UpToTwo {
  spare = request.container_width - least_large_width(request)
  min(spare / (request.small_width + request.gap), request.item_count - 1).clamp(0, 2)
}

// How many large and medium slots fit beside the slivers, at their preferred widths.
fn slots_that_fit(request: Request, slivers: UpToTwo, mediums: UpToTwo) -> Int {
  spare = room(request, slivers, mediums) - mediums * request.medium_width
  mediums + spare / (request.large_width + request.gap)
}

// The width that the large and medium slots share, once the slivers and gaps have theirs.
fn room(request: Request, slivers: UpToTwo, slots: Count) -> Int {
  request.container_width - slivers * request.small_width - (slivers + slots - 1) * request.gap
}

// Shares the room among `slots` large and medium slots, or returns none if it's too much or too
// little for them.
fn candidate(request: Request, slivers: UpToTwo, slots: Int, mediums: UpToTwo) -> Pattern? {
  require slivers + slots <= request.item_count
  require slivers + slots == request.item_count or slivers == wanted_slivers(request)
  claim if result is some(pattern) { fits(request, pattern) }
  claim if result is some(pattern) {
    not has_tiny_step(request, with_shortfall_in_one_slot(request, pattern))
  }

  if slots <= mediums { return none }
  larges = slots - mediums
  shared = room(request, slivers, slots)

  if mediums == 0 {
    // If the room doesn't divide evenly, the slots that come out a unit short count as medium.
    even_width = shared.ceil_div(slots)
    short = even_width * slots - shared
    return with_mediums(request, slivers, slots - short, even_width, short)
  }

  // A medium slot gives way as far as halfway to either of the other sizes. But if the items only
  // just overflow the container, it takes up even a small difference, so that the large slots keep
  // their width.
  narrowest = (request.small_width + request.medium_width).ceil_div(2)
  widest = if slots == request.item_count {
    request.large_width - 1
  } else {
    (request.medium_width + request.large_width) / 2
  }

  left_over = shared - larges * request.large_width
  excess = left_over - left_over.clamp(mediums * narrowest, mediums * widest)

  // The medium slots also take what can't be divided among the large ones. If that would make them
  // reach another size, or leave a tiny step, the large ones give one more unit each.
  large_width = request.large_width + excess / larges
  with_mediums(request, slivers, larges, large_width, mediums)
    else with_mediums(request, slivers, larges, large_width + excess.sign(), mediums)
}

// Gives the medium slots exactly what the others leave. Returns none if they wouldn't be between
// the other sizes or would leave a tiny step, or if the large slots lack a medium one or are
// narrower than the preferred medium width.
fn with_mediums(
  request: Request,
  slivers: UpToTwo,
  larges: Count,
  large_width: Int,
  mediums: Count,
) -> Pattern? {
  require larges >= 1, larges + mediums <= request.item_count

  // Only one medium slot can take an extra unit, so more than two have to come out equal.
  proved require mediums <= 2
    or room(request, slivers, larges + mediums)
      == larges * large_width + mediums * (large_width - 1)
  claim if result is some(pattern) { pattern.width() == request.container_width }

  if not request.medium_width <= large_width <= request.container_width { return none }
  pattern = without_mediums(request, slivers, larges, large_width)
  left_over = room(request, slivers, larges + mediums) - larges * large_width
  if mediums == 0 {
    return if left_over == 0 and not lacks_a_medium(request, pattern) { pattern } else { none }
  }

  medium_width = left_over / mediums
  medium_extra = left_over % mediums
  if medium_width <= request.small_width or medium_width + medium_extra >= large_width {
    return none
  }

  filled = Pattern { ..pattern, medium_count: mediums, medium_width, medium_extra }
  if has_tiny_step(request, with_shortfall_in_one_slot(request, filled)) { none } else { filled }
}

fn without_mediums(
  request: Request,
  slivers: UpToTwo,
  larges: Count,
  large_width: Length,
) -> Pattern {
  // A container can be narrower than a sliver, and no item may be wider than its picture.
  small_width = min(request.small_width, large_width)

  Pattern {
    large_count: larges,
    large_width,
    medium_count: 0,
    medium_width: small_width,
    medium_extra: 0,
    small_count: slivers,
    small_width,
    gap: request.gap,
  }
}

// Medium slots give way by less than a large slot in all, so only two counts of slots can be
// filled.
proof fn room_is_only_left_near_the_fit(request: Request, larges: Count, mediums: UpToTwo) {
  spec fitting = slots_that_fit(request, wanted_slivers(request), mediums)
  claim if leaves_room_for(request, larges, mediums) { fitting <= larges + mediums <= fitting + 1 }
}

proof fn candidate_keeps_large_width(request: Request, slots: Int, mediums: UpToTwo) {
  claim if mediums < slots <= request.item_count
      and leaves_room_for(request, slots - mediums, mediums) {
    candidate(request, wanted_slivers(request), slots, mediums) is some(pattern)
      and pattern.large_width == request.large_width
  }

  // What's left over is in the medium slots' range, so there's no excess for the large ones to
  // take.
  if mediums < slots <= request.item_count and leaves_room_for(request, slots - mediums, mediums) {
    slivers = wanted_slivers(request)
    larges = slots - mediums
    shared = room(request, slivers, slots)
    left_over = shared - larges * request.large_width
    prove mediums * ((request.small_width + request.medium_width + 1) / 2)
      <= left_over
      <= mediums * ((request.medium_width + request.large_width) / 2)
    prove with_mediums(request, slivers, larges, request.large_width, mediums) is some(pattern)
      and pattern.large_width == request.large_width
    if mediums == 0 { division_is_unique(shared, slots, request.large_width, 0) }
  }
}
