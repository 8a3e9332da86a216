// Reads what a carousel shows, by the calls that a user has.

import ./carousel { Carousel, Rect }

pub fn frames(carousel: Carousel, offset: Int) -> List<Rect> {
  List.filled_by(carousel.item_count, index => carousel.frame(index, offset) else panic("no frame"))
}

pub fn widths_in_view(carousel: Carousel, offset: Int) -> List<Int> {
  frames(carousel, offset)
    .filter(frame => frame.x < carousel.container_width and frame.x + frame.width > 0)
    .map(frame => frame.width)
}

// The width of the items in view and the gaps between them.
pub fn used_width(carousel: Carousel, offset: Int) -> Int {
  items = carousel.visible_items(offset)
  items.sum(item => item.frame.width) + (items.size - 1) * carousel.pattern.gap
}

// Reads the first large picture off what's shown.
pub fn first_large(carousel: Carousel, offset: Int) -> Int? {
  items = carousel.visible_items(offset)
  items.first_where(item => item.visible.width == carousel.pattern.large_width)?.index
}

// A rectangle that's as tall as the samples' items.
pub fn span(x: Int, width: Int) -> Rect { Rect { x, y: 0, width, height: 120 } }
