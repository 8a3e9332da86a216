// Fits large, medium and sliver-sized items across a carousel, and gives each one's size and mask
// as the strip scrolls.
//
// A Carousel holds no scroll position. The caller keeps an offset, which runs from 0 to
// `max_offset()`. Any other offset shows the same as the nearer of those two, unless the strip
// loops. Then it has no ends, and every offset counts.
//
// layout.stet explains the words stop, slot, index, position and rank, and terms.stet defines what
// the claims use. The rules that compare several calls are in proved.stet.

pub module

must not panic

part layout, promises, proved, terms
part lemmas/arithmetic, lemmas/edges, lemmas/motion, lemmas/new, lemmas/positions, lemmas/rests

import ./fit
import ./focus as subject
import ./options as input
import ./pattern as slots

pub type Options = input.Options
pub type InvalidOptions = input.InvalidOptions
pub type OutOfRange = input.OutOfRange
pub type Focus = subject.Focus
pub type InvalidFocus = subject.InvalidFocus
pub type Pattern = slots.Pattern
pub type Count = slots.Count
pub type Gap = slots.Gap
pub type Length = slots.Length

pub data Rect { x: Int, y: Int, width: Int, height: Int }

// An item that's in view. Its content is always laid out at the pattern's large width, and cropped
// to its frame. To draw it, copy the content's `mask` to the container's `visible`.
pub data Item {
  index: Int,

  // The whole item, which may hang over the container's edge. Round the corners of this one.
  frame: Rect,

  // The part of the frame that's inside the container.
  visible: Rect,

  // The part of the content that shows, measured from the content's top left corner.
  mask: Rect,

  // The content's left edge in the container, for callers that place it and then clip it.
  content_x: Int,
}

pub type Carousel {
  pub readonly item_count: Count,
  pub readonly container_width: Length,
  pub readonly item_height: Length,
  pub readonly pattern: Pattern,
  loops: Bool,
}
  claim @pattern.slot_count() <= @item_count
  claim if @loops { @pattern.slot_count() < @item_count }
  claim @pattern.has_distinct_sizes()
  claim @pattern.has_few_mediums()

  // Either the slots fill the container, or every item is large and there's room to spare.
  claim (@pattern.width() == @container_width and @pattern.large_count >= 1)
    or (@pattern.width() < @container_width and @pattern.large_count == @item_count)

// Chooses the slots. It takes constant time, so make a new Carousel whenever an option changes.
pub fn Carousel.new(options: Options) -> Carousel fails InvalidOptions {
  claim succeeds == options.is_valid()

  // promises.stet defines each of these.
  claim if succeeds { keeps_the_options(options, result) }
  claim if succeeds { loops_if_asked_and_able(options, result) }
  claim if succeeds { is_filled_given_enough_items(options, result) }
  claim if succeeds { hints_at_hidden_items(options, result.pattern) }
  claim if succeeds { keeps_the_sliver_width(options, result.pattern) }
  claim if succeeds { mediums_stop_about_halfway(options, result.pattern) }
  claim if succeeds { keeps_the_large_slots_wide(options, result.pattern) }
  claim if succeeds { keeps_the_large_width_if_it_can(options, result.pattern) }
  claim if succeeds { no_press_looks_dead(options, result) }
  claim if succeeds { obeys_the_rule_against_flicker(options, result.pattern) }

  request = options.checked()
  pattern = fit.best_pattern(request)
  carousel = Carousel {
    item_count: request.item_count,
    container_width: request.container_width,
    item_height: request.item_height,
    pattern,

    // Between two rests, one more item is in view than there are slots, and none may show twice.
    loops: options.loops and request.item_count > pattern.slot_count(),
  }

  proof fit_agrees_on_the_room(options)
  proof no_step_is_under_the_widest_crossing(carousel)
  carousel
}

// The items that are in view, from left to right, each cropped around its middle. It spends no time
// on the hidden ones.
pub fn Carousel.visible_items(self, offset: Int) -> List<Item> {
  claim every item in result { @item(item.index, offset) == item }
  claim every i in 1..result.size {
    @rank(result[i - 1].index, offset) < @rank(result[i].index, offset)
  }

  claim every index in 0..@item_count {
    if @item(index, offset) is some(item) { result.has(item) }
  }

  // No item is in view twice, and each is wholly to the left of those after it.
  claim every later in 0..result.size {
    every earlier in 0..later {
      result[earlier].index != result[later].index
        and result[earlier].frame.x + result[earlier].frame.width <= result[later].frame.x
    }
  }

  // At rest, nothing is cut off, and the widths and gaps add up to the container's width.
  spec is_resting_full = @is_filled() and @rests_at(offset)
  claim if is_resting_full {
    result.all(item => item.visible == item.frame)
      and result.sum(item => item.frame.width) + (result.size - 1) * @pattern.gap
        == @container_width
  }

  // Between two stops, one item may be coming in while another leaves.
  first = @first_slot_position(@stop_behind(offset))
  spanned = first + @pattern.slot_count() + 1
  end = if @loops { spanned } else { min(spanned, @item_count) }

  prove every index in 0..@item_count {
    first <= @position_at_offset(index, offset) < end or @item(index, offset) is none
  } by {
    only_items_near_the_slots_show(self, index, offset)
  }

  proof slots_span_the_pattern(self, offset)

  var items = List<Item>()
  for position in first..end {
    invariant every item in items {
      @item(item.index, offset) == item
        and @rank(item.index, offset) < position - @leftmost_position(@stop_behind(offset))
    }

    // Each new item's rank is above all those so far, so adding it keeps them in order.
    invariant every i in 1..items.size {
      @rank(items[i - 1].index, offset) < @rank(items[i].index, offset)
    }

    invariant every item in items { item.frame.x + item.frame.width <= @edge(position, offset) }

    // Each new item starts at that edge, so it's to the right of them all and can't be one of them.
    invariant every later in 0..items.size {
      every earlier in 0..later {
        items[earlier].index != items[later].index
          and items[earlier].frame.x + items[earlier].frame.width <= items[later].frame.x
      }
    }

    invariant every done in 0..@item_count {
      if @position_at_offset(done, offset) < position and @item(done, offset) is some(item) {
        items.has(item)
      }
    }

    invariant if is_resting_full {
      items.all(item => item.visible == item.frame)
        and items.sum(item => item.frame.width) + items.size * @pattern.gap
          == @edge(min(position, first + @pattern.slot_count()), offset)
    }

    index = @index_at(position)
    proof each_position_has_an_item(self, position, offset)
    proof positions_follow_the_ranks(self, index, offset)
    proof only_whole_items_show_at_rest(self, index, offset)
    if @item(index, offset) is some(item) { items.push(item) }
  }

  items
}

// One item, cropped around its focus, or none if it's out of view or there's no such item.
pub fn Carousel.item(self, index: Int, offset: Int, focus: Focus = subject.middle) -> Item? {
  claim (result is not none)
    == (@frame(index, offset) is some(frame) and -frame.width < frame.x < @container_width)
  claim if result is some(item) { item.index == index and @frame(index, offset) == item.frame }
  claim if result is some(Item { frame, visible, .. }) {
    visible.x == max(frame.x, 0)
      and visible.x + visible.width == min(frame.x + frame.width, @container_width)
      and visible.height == frame.height == @item_height
  }

  // The content is cropped and never stretched, and the mask stays inside it.
  claim if result is some(Item { visible, mask, content_x, .. }) {
    visible == Rect { ..mask, x: visible.x }
      and visible.x == content_x + mask.x
      and mask.is_inside(@pattern.large_width, @item_height)
      and visible.is_inside(@container_width, @item_height)
  }

  // Around the middle, the frame crops as much from each side, and any odd unit from the right.
  claim if focus.percent == 50 and result is some(Item { frame, content_x, .. }) {
    0 <= (content_x + @pattern.large_width - (frame.x + frame.width)) - (frame.x - content_x) <= 1
  }

  // The crop starts half the frame's width to the left of the focus, rounded down, unless that
  // would take it past an edge of the content. The point is in hundredths of a unit.
  spec point = focus.percent * @pattern.large_width
  claim if result is some(Item { frame, content_x, .. }) {
    start = frame.x - content_x
    center = 100 * start + 50 * frame.width
    0 <= start <= @pattern.large_width - frame.width
      and (center <= point or start == 0)
      and (point < center + 100 or start + frame.width == @pattern.large_width)
  }

  // The subject isn't lost: a whole frame shows its focus, to within a unit.
  claim if result is some(Item { frame, mask, .. })
      and 0 <= frame.x <= @container_width - frame.width {
    100 * mask.x <= point < 100 * (mask.x + mask.width + 1)
  }

  frame = try @frame(index, offset)
  left = max(frame.x, 0)
  right = min(frame.x + frame.width, @container_width)
  if right <= left { return none }

  visible = Rect { ..frame, x: left, width: right - left }
  content_x = frame.x - focus.crop_start(@pattern.large_width, frame.width)
  Item { index, frame, visible, mask: Rect { ..visible, x: left - content_x }, content_x }
}

// An item's rectangle, measured from the container's top left corner, whether or not it's in view.
// It's none if there's no such item.
pub fn Carousel.frame(self, index: Int, offset: Int) -> Rect? {
  claim (result is not none) == (0 <= index < @item_count)
  claim if result is some(frame) { @pattern.small_width <= frame.width <= @pattern.large_width }
  claim if result is some(frame) { frame.y == 0 and frame.height == @item_height }
  claim if result is some(frame) {
    position = @position_at_offset(index, offset)
    frame.x == @edge(position, offset)
      and frame.x + frame.width + @pattern.gap == @edge(position + 1, offset)
  }

  if not 0 <= index < @item_count { return none }
  scroll = @scroll(offset)
  position = @position_at_stop(index, scroll.stop)
  proof width_is_between_the_sizes(self, position, offset)
  x = @moving_edge(position, scroll)
  width = @moving_edge(position + 1, scroll) - @pattern.gap - x
  Rect { x, y: 0, width, height: @item_height }
}

// The distance from one resting offset to the next.
pub fn Carousel.step(self) -> Int { @pattern.large_width + @pattern.gap }

// How far a looping strip scrolls before it repeats, or none if it doesn't loop.
pub fn Carousel.lap(self) -> Int? {
  if @loops { @item_count * @step() } else { none }
}

// The last resting offset of the strip, or of its first lap if it loops.
pub fn Carousel.max_offset(self) -> Int { @last_stop() * @step() }

// Every offset where the strip can rest, in order. At the nth, item n is the first large one. A
// looping strip lists those of its first lap.
pub fn Carousel.resting_offsets(self) -> List<Int> {
  claim every stop, offset in result { offset == stop * @step() and @rests_at(offset) }
  claim result.last() == @max_offset()
  claim if @loops { result.size == @item_count }

  List.filled_by(@last_stop() + 1, stop => stop * @step())
}

// The resting offset to settle at when a drag ends. A tie goes to the later one.
pub fn Carousel.nearest_rest(self, offset: Int) -> Int {
  claim @rests_at(result)
  claim every rest: Int {
    if @rests_at(rest) {
      is_preferred(result, over: rest, from: @brought_near(offset))
    }
  }

  @nearest_stop(offset) * @step()
}

// The first resting offset after this offset, or the strip's end if there's none.
pub fn Carousel.next_rest(self, offset: Int) -> Int {
  spec from = @brought_near(offset)
  claim @rests_at(result)
  claim if @loops or from < @max_offset() { result > from } else { result == @max_offset() }
  claim every rest: Int {
    if @rests_at(rest) and rest > from { result <= rest }
  }

  @stop_reached(offset, plus: @step()) * @step()
}

// The last resting offset before this offset, or the strip's start if there's none.
pub fn Carousel.previous_rest(self, offset: Int) -> Int {
  spec from = @brought_near(offset)
  claim @rests_at(result)
  claim if @loops or from > 0 { result < from } else { result == 0 }
  claim every rest: Int {
    if @rests_at(rest) and rest < from { result >= rest }
  }

  @stop_reached(offset, plus: -1) * @step()
}

// The resting offset nearest to `from` at which an item is at full size. A tie goes to the later
// one. It's none if there's no such item.
pub fn Carousel.rest_for(self, index: Int, from: Int = 0) -> Int? {
  claim (result is not none) == (0 <= index < @item_count)
  claim if result is some(offset) {
    @rests_at(offset)
      and @item(index, offset) is some(item)
      and item.mask.width == @pattern.large_width
  }

  claim if result is some(offset) {
    every rest: Int {
      if @rests_at(rest) and @shows_in_full(index, rest) {
        is_preferred(offset, over: rest, from: @brought_near(from))
      }
    }
  }

  if not 0 <= index < @item_count { return none }

  // The item is large for a run of stops, which ends where it's the first large one.
  if @loops { return @looping_rest_for(index, from) }
  stop = @nearest_stop(from).clamp(index - @pattern.large_count + 1, index)
  proof what_a_stop_shows_in_full(self, index, stop)
  prove every rest: Int {
    if @rests_at(rest) and @shows_in_full(index, rest) {
      is_preferred(stop * @step(), over: rest, from: from)
    }
  } by {
    just_the_large_slots_show_whole_items(self, index, rest)
  }

  stop * @step()
}

// An item is large for a run of rests in every lap, which ends where it's the first large one. This
// is a function of its own so that `rest_for` stays small enough to be inlined.
fn Carousel.looping_rest_for(self, index: Count, from: Int) -> Int {
  require @loops, index < @item_count
  claim @rests_at(result) and @shows_in_full(index, result)
  claim every rest: Int {
    if @rests_at(rest) and @shows_in_full(index, rest) {
      is_preferred(result, over: rest, from: @brought_near(from))
    }
  }

  length = (@pattern.large_count - 1) * @step()
  end = @end_of_nearest_run(index * @step(), length, from)
  nearest = @nearest_rest(from).clamp(end - length, end)

  proof a_run_starts_and_ends_at_rests(self, index, end)
  proof a_loop_shows_whole_items_in_runs(self, index, end, nearest)
  prove every rest: Int {
    if @rests_at(rest) and @shows_in_full(index, rest) {
      is_preferred(nearest, over: rest, from: @brought_near(from))
    }
  } by {
    a_loop_shows_whole_items_in_runs(self, index, end, rest)
    no_other_run_is_nearer(end, length, @item_count * @step(), @brought_near(from), rest)
  }

  nearest
}

// The item that the strip is at, which is also the page dot that's lit. That's the first large one
// at the nearest rest, or none if there are no items.
pub fn Carousel.current_index(self, offset: Int) -> Int? {
  claim (result is none) == (@item_count == 0)
  claim if result is some(index) {
    0 <= index < @item_count and @is_first_large(index, @nearest_rest(offset))
  }

  claim if result is some(index) { index < @dot_count() }

  proof large_slots_start_at_the_stop(self, @nearest_stop(offset))
  if @item_count == 0 { none } else { @index_at(@nearest_stop(offset)) }
}

// How many page dots to draw. There's one for each rest, or for each of the first lap's in a loop,
// and none if there are no items. The one that's lit is `current_index`.
pub fn Carousel.dot_count(self) -> Int {
  claim if @item_count == 0 { result == 0 } else { (result - 1) * @step() == @max_offset() }

  if @item_count == 0 { 0 } else { @last_stop() + 1 }
}

// Where a tap on a page dot leads, which is the rest nearest to `from` at which that dot is lit. A
// tie goes to the later one. It's none if there's no such dot.
pub fn Carousel.rest_for_dot(self, dot: Int, from: Int) -> Int? {
  claim (result is not none) == (0 <= dot < @dot_count())
  claim if result is some(offset) { @rests_at(offset) and @current_index(offset) == dot }
  claim if result is some(offset) {
    every rest: Int {
      if @rests_at(rest) and @current_index(rest) == dot {
        is_preferred(offset, over: rest, from: @brought_near(from))
      }
    }
  }

  if not 0 <= dot < @dot_count() { return none }

  // A dot is lit at just one rest in a lap, so its run has no length.
  nearest = @end_of_nearest_run(dot * @step(), 0, from)

  proof a_dot_is_lit_once_in_a_lap(self, dot, nearest, nearest)
  prove every rest: Int {
    if @rests_at(rest) and @current_index(rest) == dot {
      is_preferred(nearest, over: rest, from: @brought_near(from))
    }
  } by {
    a_dot_is_lit_once_in_a_lap(self, dot, nearest, rest)
    if @lap() is some(lap) {
      no_other_run_is_nearer(nearest, 0, lap, @brought_near(from), rest)
    }
  }

  nearest
}

// The offset that keeps the user's place, when this carousel replaces one that was at `offset`.
// The place is the first large item at the nearest rest. It's the first large one here too, unless
// too few items follow it, and then the strip takes its last rest (its first lap's, if it loops).
pub fn Carousel.rest_after_resize(self, previous: Carousel, offset: Int) -> Int {
  claim @rests_at(result)

  // With the same rests as before, a looping strip stays in its lap. Any other goes to the first.
  claim if @lap() is not none and @lap() == previous.lap() and @step() == previous.step() {
    result == previous.nearest_rest(offset)
  } else {
    result == min((previous.current_index(offset) else 0) * @step(), @max_offset())
  }

  stop = previous.nearest_stop(offset)
  if @loops
      and previous.loops
      and @item_count == previous.item_count
      and @step() == previous.step() {
    return stop * @step()
  }

  min(previous.index_at(stop), @last_stop()) * @step()
}
