// Reads what a carousel shows, by the calls that a user has.

import ./carousel { Carousel, Rect }

pub fn frames(carousel: Carousel, offset: Int) -> List<Rect> {
  List.filled_by(carousel.item_count, index => carousel.frame(index, offset) else panic("no frame"))
}

pub fn widths_in_view(carousel: Carousel, offset: Int) -> List<Int> {
  frames(carousel, offset)
    .filter(frame => frame.x < carousel.container_width and frame.x + frame.width > 0)
    .map(frame => frame.width)
}
