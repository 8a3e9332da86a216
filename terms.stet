// The terms that claims use, in carousel.stet, promises.stet and proved.stet alike. Some look like
// copies of the code that they check. They have to stay apart from it, or one slip would change
// both.

part of carousel

// Terms for what a caller sees.

pub spec fn Rect.is_inside(self, width: Int, height: Int) -> Bool {
  0 <= @x < @x + @width <= width and 0 <= @y < @y + @height <= height
}

pub spec fn Carousel.is_filled(self) -> Bool { @pattern.width() == @container_width }

// How many items are to the left of this one. In a looping strip, the item in the first slot at the
// rest behind leads them all, and the first item follows the last.
pub spec fn Carousel.rank(self, index: Int, offset: Int) -> Int {
  if not @loops { return index }
  (index + @pattern.usual_shift() - offset.floor_div(@step())).floor_mod(@item_count)
}

pub spec fn Carousel.shows_in_full(self, index: Int, offset: Int) -> Bool {
  @item(index, offset) is some(item) and item.mask.width == @pattern.large_width
}

// Whether an item is in a large slot at a stop, which in a looping strip may be in any lap.
spec fn Carousel.is_large_at(self, index: Int, stop: Int) -> Bool {
  0
    <= (if @loops { (index - stop).floor_mod(@item_count) } else { index - stop })
    < @pattern.large_count
}

// Whether the large slots hold this item and the ones that follow it, and no other is at full size.
spec fn Carousel.is_first_large(self, first: Int, offset: Int) -> Bool {
  every index in 0..@item_count { @shows_in_full(index, offset) == @is_large_at(index, first) }
}

// How far the item after the first large one moves, from the nth rest to the next.
spec fn Carousel.move_after(self, n: Count) -> Int {
  if @frame(n + 1, n * @step()) is some(a) and @frame(n + 1, (n + 1) * @step()) is some(b) {
    a.x - b.x
  } else {
    0
  }
}

// Terms for rests.

pub spec fn Carousel.rests_at(self, offset: Int) -> Bool {
  (@loops or 0 <= offset <= @max_offset()) and offset % @step() == 0
}

// How many rests a looping strip reaches after one offset, up to and including another.
spec fn Carousel.rests_passed(self, from: Int, to: Int) -> Int {
  to.floor_div(@step()) - from.floor_div(@step())
}

// An offset, moved by whole laps into the first lap if it's very far from zero.
pub spec fn Carousel.brought_near(self, offset: Int) -> Int {
  if @lap() is some(lap) and offset.abs() > 4_000_000_000_000_000_000 {
    offset.floor_mod(lap)
  } else {
    offset
  }
}

// Whether an offset is nearer to `from` than another one is, or as near and no earlier.
pub spec fn is_preferred(offset: Int, over: Int, from: Int) -> Bool {
  distance = (offset - from).abs()
  distance < (over - from).abs() or (distance == (over - from).abs() and offset >= over)
}

// Terms for the workings of layout.stet.

// The last stop that the strip moves toward. In a loop, that's the one after `last_stop`, where the
// next lap starts.
spec fn Carousel.last_stop_or_lap_end(self) -> Int {
  if @loops { @item_count } else { @last_stop() }
}

spec fn Carousel.position_at_offset(self, index: Count, offset: Int) -> Int {
  @position_at_stop(index, @stop_behind(offset))
}

// The position of the item whose rank is 0, from a stop until the next. In a strip with ends, that
// item may be hidden.
spec fn Carousel.leftmost_position(self, stop: Count) -> Int {
  if @loops { @first_slot_position(stop) } else { 0 }
}

spec fn Carousel.has_item(self, position: Int, stop: Count) -> Bool {
  0 <= position - @leftmost_position(stop) < @item_count
}

// The position after the last item has an edge too, which gives that item its width.
spec fn Carousel.has_edge(self, position: Int, stop: Count) -> Bool {
  0 <= position - @leftmost_position(stop) <= @item_count
}

spec fn Carousel.resting_edge(self, position: Int, stop: Count) -> Int {
  @pattern.edge(@shift(stop), position - @first_slot_position(stop))
}

// What moving_edge gives for an offset, in terms of the edges at rest.
spec fn Carousel.edge(self, position: Int, offset: Int) -> Int {
  stop = @stop_behind(offset)
  past_stop = @within_strip(offset) % @step()
  from = @resting_edge(position, stop)
  if past_stop == 0 { return from }
  from - (from - @resting_edge(position, stop + 1)) * past_stop / @step()
}

// Whether some offset could lead to this scroll.
spec fn Carousel.is_scroll(self, scroll: Scroll) -> Bool {
  scroll.stop <= @last_stop()
    and (scroll.past_stop == 0
      or (scroll.stop < @last_stop_or_lap_end() and 0 < scroll.past_stop < @step()))
    and scroll.shift == @shift(scroll.stop)
    and scroll.next_shift == @shift(min(scroll.stop + 1, @last_stop()))
}
