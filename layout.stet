// Finds the stop for an offset, and where each item is from one stop to the next. Most of what sets
// a loop apart from a strip with ends is here.
//
// Five kinds of number are easy to mix up:
// - A stop is the number of a rest, so stop n is at offset `n * step()`. In the first lap, item n
//   is the first large one there. A loop's stops go on in both directions.
// - A slot is a place in the pattern, counted from 0 at the container's left edge. Hidden items are
//   in slots before 0, or after the pattern's last.
// - An index is the caller's number for an item. It never changes.
// - A position is an item's place along the strip. It's the same as the index, except that a loop
//   adds or subtracts the item count where that's needed to queue the hidden items on the right.
// - A rank is how many items are to the left of this one, hidden or not. Only claims use it.
//
// These are the numbers for six items, with a pattern of four slots that starts with a sliver:
//
//                  with ends, at stop 2           looping, at stop 0
//     index         0  [1] [  2  ] [3] [4]  5     [5] [  0  ] [1] [2]  3   4
//     position      0   1     2     3   4   5     -1     0     1   2   3   4
//     rank          0   1     2     3   4   5      0     1     2   3   4   5
//     slot         -1   0     1     2   3   4      0     1     2   3   4   5

part of carousel

// A rest is found within a lap of its offset, and up to this far from zero, that can't overflow.
const far_offset = 4_000_000_000_000_000_000

// A looping strip is laid out in its first lap, which has a stop for each item.
fn Carousel.last_stop(self) -> Count {
  @item_count - if @loops { 1 } else { @pattern.large_count }
}

// The last stop at or before an offset.
fn Carousel.stop_behind(self, offset: Int) -> Count {
  claim result <= @last_stop()

  @within_strip(offset) / @step()
}

fn Carousel.nearest_stop(self, offset: Int) -> Int { @stop_reached(offset, plus: @step() / 2) }

// The last stop at or before `offset + plus`, or the first if there's none. Unlike `stop_behind`,
// it may be in any lap of a loop.
fn Carousel.stop_reached(self, offset: Int, plus: Int) -> Int {
  require -1 <= plus <= @step()

  if @loops { return (@search_start(offset) + plus).floor_div(@step()) }
  (offset.clamp(-plus, @max_offset() - plus) + plus) / @step()
}

// The offset that a loop's rests are found from. Callers animate to a rest, so it stays in its lap
// if it can.
fn Carousel.search_start(self, offset: Int) -> Int {
  if -far_offset <= offset <= far_offset { offset } else { @within_strip(offset) }
}

// Takes the shorter way around to a run of offsets, from `end - length` to `end`. A loop has that
// run in every lap, and this returns the end of the one that's nearest to `from`, or the later of
// two. A strip with ends has only the one.
inline fn Carousel.end_of_nearest_run(self, end: Int, length: Int, from: Int) -> Int {
  proved require 0 <= end <= @max_offset(), 0 <= length <= @max_offset()

  // The nearest run is the one whose middle is within half a lap.
  claim if @lap() is some(lap) {
    result.floor_mod(lap) == end and -lap < 2 * (result - @search_start(from)) - length <= lap
  } else {
    result == end
  }

  lap = @lap() else return end
  laps = (@search_start(from) - end + (lap + length) / 2).floor_div(lap)
  end + laps * lap
}

// The offset that shows the same, between the strip's ends or in its first lap.
fn Carousel.within_strip(self, offset: Int) -> Int {
  if @lap() is some(lap) { offset.floor_mod(lap) } else { offset.clamp(0, @max_offset()) }
}

// An item's position, from a stop until the next.
fn Carousel.position_at_stop(self, index: Count, stop: Count) -> Int {
  if not @loops { return index }
  first = @first_slot_position(stop)
  first + (index - first).floor_mod(@item_count)
}

fn Carousel.index_at(self, position: Int) -> Int {
  if @loops { position.floor_mod(@item_count) } else { position }
}

// How far the strip has scrolled, and the pattern's shift at the stops on either side. It's worked
// out once for both of an item's edges.
data Scroll {
  stop: Count,
  past_stop: Int where 0 <= it < 2 * slots.limit,
  shift: Count,
  next_shift: Count,
}

inline fn Carousel.scroll(self, offset: Int) -> Scroll {
  scrolled = @within_strip(offset)
  stop = scrolled / @step()
  Scroll {
    stop,
    past_stop: scrolled % @step(),
    shift: @shift(stop),
    next_shift: @shift(min(stop + 1, @last_stop())),
  }
}

// An item's left edge, which moves steadily from its place at one stop to its place at the next.
// Edges are rounded and widths follow from them, so that rounding never changes a gap.
fn Carousel.moving_edge(self, position: Int, scroll: Scroll) -> Int {
  proved require @is_scroll(scroll), @has_edge(position, scroll.stop)

  from = @pattern.edge(scroll.shift, position - scroll.stop + scroll.shift)
  if scroll.past_stop == 0 { return from }
  proof travel_is_at_most_a_step(self, position, scroll.stop)
  to = @pattern.edge(scroll.next_shift, position - (scroll.stop + 1) + scroll.next_shift)
  prove from == @resting_edge(position, scroll.stop)
    and to == @resting_edge(position, scroll.stop + 1)
  travel = from - to
  prove 0 <= travel <= @step()
  from - travel * scroll.past_stop / @step()
}

// The position of the item that's in slot 0 at a stop. In a strip with ends, hidden items may be to
// its left.
fn Carousel.first_slot_position(self, stop: Count) -> Int {
  require @loops or stop <= @last_stop()

  stop - @shift(stop)
}

// Near an end, one side of the large slots runs out of items, so its slots cross to the other.
fn Carousel.shift(self, stop: Count) -> Count {
  require @loops or stop <= @last_stop()

  if @loops { return @pattern.usual_shift() }
  items_after = @last_stop() - stop
  @pattern.usual_shift().clamp(@pattern.side_count() - items_after, stop)
}
