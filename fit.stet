// Chooses the pattern that fills a container with slots nearest to the preferred widths.
//
// The slivers keep their width. The medium slots stretch or shrink first, and the large ones only
// make up what those can't.
//
// `best_pattern` tries a few rows of two kinds, which `even_share` and `giving_way` build.
// `is_allowed` says which of them may be chosen, and `misfit` which is the best.

import ./options { Request }
import ./pattern { Count, Length, Pattern }

type UpToTwo = Int where 0 <= it <= 2
type OneOrTwo = Int where 1 <= it <= 2

// Whether the items would span the container if all were at the preferred large width.
fn has_enough_items(request: Request) -> Bool {
  request.item_count * (request.large_width + request.gap) - request.gap >= request.container_width
}

pub fn best_pattern(request: Request) -> Pattern {
  claim if has_enough_items(request) {
    fits(request, result) and result.has_few_mediums()
  } else {
    result.slot_count() == result.large_count == request.item_count
      and result.large_width == request.large_width
      and result.gap == request.gap
  }

  claim is_exempt(request, result)
    or not (has_tiny_step(request, result) or would_flicker(request, result))
  claim every mediums in 0..=2 { keeps_large_width_if_it_can(request, result, mediums) }

  if not has_enough_items(request) {
    return without_mediums(request, 0, request.item_count, request.large_width)
  }

  // One large slot can always take whatever the slivers leave. If that's under the preferred medium
  // width, no other pattern fits.
  wanted = wanted_slivers(request)
  var best = without_mediums(request, wanted, 1, room(request, wanted, 1))

  // The order matters, since of two patterns that tie, the one that's tried first wins.
  for slivers in 0..=wanted {
    best = best_even_share(request, slivers, best)
    best = best_giving_way(request, slivers, 1, best)
    best = best_giving_way(request, slivers, 2, best)
  }

  with_shortfall_in_one_slot(request, best)
}

// The best of `rival` and the even shares beside these slivers.
fn best_even_share(request: Request, slivers: UpToTwo, rival: Pattern) -> Pattern {
  require slivers <= wanted_slivers(request)
  claim is_no_worse(request, result, rival)
  claim if slivers == wanted_slivers(request) { keeps_large_width_if_it_can(request, result, 0) }

  // The counts on both sides of the preferred width are tried, and then one more. If a share comes
  // out exactly, that one may give the same large width along with medium slots, which wins a tie.
  fewest = fewest_slots(request, slivers, 0)
  proof only_two_counts_keep_the_large_width(request, 0)

  var best = rival
  for slots in fewest..min(fewest + 2, request.item_count - slivers) + 1 {
    invariant every larges: Count {
      if slivers == wanted_slivers(request) and leaves_room_for(request, larges, 0) {
        best.large_width == request.large_width or larges >= slots
      }
    }

    proof an_exact_share_keeps_the_large_width(request, slots)
    pattern = even_share(request, slivers, slots) else continue
    if misfit(request, pattern) < misfit(request, best) { best = pattern }
  }

  best
}

// The best of `rival` and the patterns in which this many medium slots give way. This and
// `giving_way` are inline so that they divide by a constant.
inline fn best_giving_way(
  request: Request,
  slivers: UpToTwo,
  mediums: OneOrTwo,
  rival: Pattern,
) -> Pattern {
  require slivers <= wanted_slivers(request)
  claim is_no_worse(request, result, rival)
  claim if slivers == wanted_slivers(request) {
    keeps_large_width_if_it_can(request, result, mediums)
  }

  // The counts on both sides of the preferred widths are tried.
  fewest = fewest_slots(request, slivers, mediums)
  proof only_two_counts_keep_the_large_width(request, mediums)

  var best = rival
  for slots in fewest..min(fewest + 1, request.item_count - slivers) + 1 {
    invariant every larges: Count {
      if slivers == wanted_slivers(request) and leaves_room_for(request, larges, mediums) {
        best.large_width == request.large_width or larges + mediums >= slots
      }
    }

    proof giving_way_keeps_the_large_width(request, slots, mediums)
    pattern = giving_way(request, slivers, slots, mediums) else continue
    if misfit(request, pattern) < misfit(request, best) { best = pattern }
  }

  best
}

// Lower is better. The large width matters most, then having a medium slot, and then its width.
fn misfit(request: Request, pattern: Pattern) -> (Int, Bool, Int) {
  (
    (pattern.large_width - request.large_width).abs(),
    pattern.medium_count == 0,
    (pattern.medium_width - request.medium_width).abs(),
  )
}

inline fn if_allowed(request: Request, row: Pattern?) -> Pattern? {
  pattern = try row
  if is_allowed(request, pattern) { pattern } else { none }
}

// Whether a row that fills the container may be chosen over one large slot and the slivers. The
// rules about steps and flicker (9 and 14 in NOTES.md) judge it as it would be shown.
fn is_allowed(request: Request, pattern: Pattern) -> Bool {
  require pattern.small_width <= request.small_width
  require pattern.large_count + pattern.medium_count <= request.item_count

  if pattern.large_width < request.medium_width { return false }
  shown = with_shortfall_in_one_slot(request, pattern)
  is_exempt(request, shown) or not (has_tiny_step(request, shown) or would_flicker(request, shown))
}

// The rules about steps and flicker don't apply if the items only just overflow, or if the sizes
// are too close for this many slots.
fn is_exempt(request: Request, pattern: Pattern) -> Bool {
  pattern.large_count + pattern.medium_count == request.item_count
    or pattern.slot_count() > pattern.large_width - request.small_width
}

// Where a medium slot crosses the large ones, the strip only moves by the difference in their
// widths. Under the least step, that looks like the end of the strip.
fn has_tiny_step(request: Request, pattern: Pattern) -> Bool {
  if pattern.medium_count == 0 { return false }

  spread = pattern.large_width - request.small_width
  least_step = min((request.large_width - request.medium_width) / 2, spread / 4)
  pattern.large_width - (pattern.medium_width + pattern.medium_extra) < least_step
}

// Several large slots only fill a container by themselves if they divide its room exactly. A unit
// less would leave a tiny step, so such a row would come and go during a resize. That's only worth
// it for the preferred width.
fn would_flicker(request: Request, pattern: Pattern) -> Bool {
  pattern.large_count > 1
    and pattern.medium_count == 0
    and pattern.large_width != request.large_width
}

// Shares the room evenly among `slots` slots, or returns none if that isn't allowed. If it doesn't
// divide exactly, those that come out a unit short count as medium.
fn even_share(request: Request, slivers: UpToTwo, slots: Int) -> Pattern? {
  require slivers + slots <= request.item_count
  require slivers + slots == request.item_count or slivers == wanted_slivers(request)
  claim if result is some(pattern) { fits(request, pattern) and is_allowed(request, pattern) }

  if slots <= 0 { return none }
  shared = room(request, slivers, slots)
  large_width = shared.ceil_div(slots)
  short = large_width * slots - shared
  if_allowed(request, filled_row(request, slivers, slots - short, large_width, short))
}

// Shares the room among `slots` slots, of which the medium ones give way first and the large ones
// make up the rest. Returns none if that isn't allowed.
inline fn giving_way(
  request: Request,
  slivers: UpToTwo,
  slots: Int,
  mediums: OneOrTwo,
) -> Pattern? {
  require slivers + slots <= request.item_count
  require slivers + slots == request.item_count or slivers == wanted_slivers(request)
  claim if result is some(pattern) { fits(request, pattern) and is_allowed(request, pattern) }

  if slots <= mediums { return none }
  larges = slots - mediums

  // A medium slot gives way as far as halfway to either of the other sizes. But if the items only
  // just overflow the container, it takes up even a small difference, so that the large slots keep
  // their width.
  narrowest = (request.small_width + request.medium_width).ceil_div(2)
  widest = if slots == request.item_count {
    request.large_width - 1
  } else {
    (request.medium_width + request.large_width) / 2
  }

  left_over = room(request, slivers, slots) - larges * request.large_width
  excess = left_over - left_over.clamp(mediums * narrowest, mediums * widest)

  // The medium slots also take what can't be divided among the large ones. If that would make them
  // reach another size, or leave a tiny step, the large ones give one more unit each.
  large_width = request.large_width + excess / larges
  fallback_width = large_width + excess.sign()
  if_allowed(request, filled_row(request, slivers, larges, large_width, mediums))
    else if_allowed(request, filled_row(request, slivers, larges, fallback_width, mediums))
}

// Gives the medium slots exactly what the others leave. Returns none if there's no such row, with
// its sizes in order.
fn filled_row(
  request: Request,
  slivers: UpToTwo,
  larges: Count,
  large_width: Int,
  mediums: Count,
) -> Pattern? {
  require larges >= 1, larges + mediums <= request.item_count

  // Only one medium slot can take an extra unit, so more than two have to come out equal.
  proved require mediums <= 2
    or room(request, slivers, larges + mediums)
      == larges * large_width + mediums * (large_width - 1)
  claim if result is some(pattern) { pattern.width() == request.container_width }

  // The lower limit only saves time, since `is_allowed` would refuse such a row.
  if not request.medium_width <= large_width <= request.container_width { return none }
  pattern = without_mediums(request, slivers, larges, large_width)
  left_over = room(request, slivers, larges + mediums) - larges * large_width
  if mediums == 0 {
    return if left_over == 0 { pattern } else { none }
  }

  medium_width = left_over / mediums
  medium_extra = left_over % mediums
  if medium_width <= request.small_width or medium_width + medium_extra >= large_width {
    return none
  }

  Pattern { ..pattern, medium_count: mediums, medium_width, medium_extra }
}

fn without_mediums(
  request: Request,
  slivers: UpToTwo,
  larges: Count,
  large_width: Length,
) -> Pattern {
  // A container can be narrower than a sliver, and no item may be wider than its picture.
  small_width = min(request.small_width, large_width)

  Pattern {
    large_count: larges,
    large_width,
    medium_count: 0,
    medium_width: small_width,
    medium_extra: 0,
    small_count: slivers,
    small_width,
    gap: request.gap,
  }
}

// Slots that are a unit short would each have a rest where nothing seems to move. So one of them
// gives way for all, unless that would make it a sliver.
fn with_shortfall_in_one_slot(request: Request, pattern: Pattern) -> Pattern {
  require pattern.small_width <= request.small_width
  require pattern.large_count + pattern.medium_count <= request.item_count
  claim if fits(request, pattern) { fits(request, result) and result.has_few_mediums() }
  claim result.large_width == pattern.large_width

  short = if pattern.medium_width == pattern.large_width - 1 { pattern.medium_count } else { 0 }
  medium_width = pattern.large_width - short
  if short < 2 or medium_width <= request.small_width { return pattern }

  Pattern { ..pattern, large_count: pattern.large_count + short - 1, medium_count: 1, medium_width }
}

// How narrow a large slot may get to make way for slivers. The medium width alone won't do, since
// it may have been chosen for a much wider container.
fn least_large_width(request: Request) -> Int {
  min(request.medium_width, 3 * (request.small_width + request.gap))
}

// One for each edge, unless that would leave a large slot less than its least width.
pub fn wanted_slivers(request: Request) -> UpToTwo {
  spare = request.container_width - least_large_width(request)
  min(spare / (request.small_width + request.gap), request.item_count - 1).clamp(0, 2)
}

// The fewest large and medium slots that are worth trying. Slivers can only be left out if no item
// is hidden.
fn fewest_slots(request: Request, slivers: UpToTwo, mediums: UpToTwo) -> Int {
  most = request.item_count - slivers
  if slivers < wanted_slivers(request) {
    most
  } else {
    min(slots_that_fit(request, slivers, mediums), most)
  }
}

// How many large and medium slots fit beside the slivers, at their preferred widths.
fn slots_that_fit(request: Request, slivers: UpToTwo, mediums: UpToTwo) -> Int {
  spare = room(request, slivers, mediums) - mediums * request.medium_width
  mediums + spare / (request.large_width + request.gap)
}

// The width that the large and medium slots share, once the slivers and gaps have theirs.
fn room(request: Request, slivers: UpToTwo, slots: Count) -> Int {
  request.container_width - slivers * request.small_width - (slivers + slots - 1) * request.gap
}

// The rest of this file has the terms that the claims above use, and then their lemmas.

// Whether a pattern fills the container exactly, has an item for each slot, and hints at the rest.
spec fn fits(request: Request, pattern: Pattern) -> Bool {
  pattern.gap == request.gap
    and pattern.width() == request.container_width
    and pattern.large_count >= 1
    and pattern.has_distinct_sizes()
    and mediums_give_way_by_half(request, pattern)
    and (pattern.large_width >= request.medium_width
      or (pattern.large_count == 1
        and pattern.medium_count == 0
        and pattern.small_count == wanted_slivers(request)))
    and pattern.small_width == min(request.small_width, request.container_width)
    and pattern.slot_count() <= request.item_count
    and (pattern.slot_count() == request.item_count
      or pattern.small_count == wanted_slivers(request))
}

// The narrowest and the widest that a medium slot may get by giving way. These two are for claims,
// so the code works out its own.
spec fn halfway_to_a_sliver(request: Request) -> Int {
  (request.small_width + request.medium_width + 1) / 2
}

spec fn halfway_to_large(request: Request) -> Int {
  (request.medium_width + request.large_width) / 2
}

// Whether the medium slots are an even share, or else one or two that give way no more than they
// may.
spec fn mediums_give_way_by_half(request: Request, pattern: Pattern) -> Bool {
  widest = if pattern.large_count + pattern.medium_count == request.item_count {
    request.large_width - 1
  } else {
    halfway_to_large(request)
  }

  pattern.is_even_share()
    or (pattern.medium_count <= 2
      and pattern.mediums_are_about(halfway_to_a_sliver(request), widest))
}

// Whether this many large slots can keep the preferred width beside the wanted slivers, with the
// medium slots giving way by no more than half.
pub spec fn leaves_room_for(request: Request, larges: Count, mediums: UpToTwo) -> Bool {
  slivers = wanted_slivers(request)
  left_over = request.container_width
    + request.gap
    - slivers * (request.small_width + request.gap)
    - larges * (request.large_width + request.gap)
    - mediums * request.gap

  larges >= 1
    and slivers + larges + mediums <= request.item_count
    and mediums * halfway_to_a_sliver(request) <= left_over <= mediums * halfway_to_large(request)
}

spec fn keeps_large_width_if_it_can(request: Request, pattern: Pattern, mediums: UpToTwo) -> Bool {
  every larges: Count {
    if leaves_room_for(request, larges, mediums) { pattern.large_width == request.large_width }
  }
}

// Whether a pattern is the rival, or an allowed one whose large width is at least as near.
spec fn is_no_worse(request: Request, pattern: Pattern, rival: Pattern) -> Bool {
  pattern == rival
    or (fits(request, pattern)
      and is_allowed(request, pattern)
      and (pattern.large_width - request.large_width).abs()
        <= (rival.large_width - request.large_width).abs())
}

// Medium slots give way by less than a large slot in all, so only two counts of slots can be
// filled.
proof fn only_two_counts_keep_the_large_width(request: Request, mediums: UpToTwo) {
  spec fitting = slots_that_fit(request, wanted_slivers(request), mediums)
  claim every larges: Count {
    if leaves_room_for(request, larges, mediums) { fitting <= larges + mediums <= fitting + 1 }
  }
}

proof fn an_exact_share_keeps_the_large_width(request: Request, slots: Int) {
  claim if 0 < slots <= request.item_count and leaves_room_for(request, slots, 0) {
    even_share(request, wanted_slivers(request), slots) is some(pattern)
      and pattern.large_width == request.large_width
  }

  if 0 < slots <= request.item_count and leaves_room_for(request, slots, 0) {
    division_is_unique(room(request, wanted_slivers(request), slots), slots, request.large_width, 0)
  }
}

// What's left over is in the medium slots' range, so there's no excess for the large ones to take.
proof fn giving_way_keeps_the_large_width(request: Request, slots: Int, mediums: OneOrTwo) {
  claim if mediums < slots <= request.item_count
      and leaves_room_for(request, slots - mediums, mediums) {
    giving_way(request, wanted_slivers(request), slots, mediums) is some(pattern)
      and pattern.large_width == request.large_width
  }

  if mediums < slots <= request.item_count and leaves_room_for(request, slots - mediums, mediums) {
    slivers = wanted_slivers(request)
    larges = slots - mediums
    left_over = room(request, slivers, slots) - larges * request.large_width
    prove mediums * halfway_to_a_sliver(request) <= left_over <= mediums * halfway_to_large(request)
    prove filled_row(request, slivers, larges, request.large_width, mediums) is some(pattern)
      and pattern.large_width == request.large_width
      and is_allowed(request, pattern)
  }
}
