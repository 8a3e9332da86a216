// The package's rules, stated in terms of the calls that a user makes. This file is only here for
// its proofs.

part of carousel

pub proof fn items_never_overlap(carousel: Carousel, offset: Int, earlier: Count, later: Count) {
  require earlier < later < carousel.item_count

  claim carousel.frame(earlier, offset) is some(a)
    and carousel.frame(later, offset) is some(b)
    and b.x - (a.x + a.width) >= carousel.pattern.gap
    and if later == earlier + 1 { b.x - (a.x + a.width) == carousel.pattern.gap }

  edges_are_in_order(carousel, offset, earlier + 1, later)
}

// Scrolling forward moves both sides of an item to the left, and no farther than the scroll.
pub proof fn items_never_jump(carousel: Carousel, index: Count, from: Int, to: Int) {
  require index < carousel.item_count, from <= to

  claim carousel.frame(index, from) is some(a)
    and carousel.frame(index, to) is some(b)
    and 0 <= a.x - b.x <= to - from
    and 0 <= (a.x + a.width) - (b.x + b.width) <= to - from

  claim if carousel.item(index, from) is some(a) and carousel.item(index, to) is some(b) {
    0 <= a.content_x - b.content_x <= to - from
  }

  edge_follows_the_scroll(carousel, index, from, to)
  edge_follows_the_scroll(carousel, index + 1, from, to)
}
