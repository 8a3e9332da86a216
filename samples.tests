// Options and carousels that the tests share.

import ./carousel { Carousel, Options }

// The row is 200, 96, 40, 40, and the rests are 208 apart, up to 1456.
pub const phone = Options {
  item_count: 8,
  container_width: 400,
  item_height: 120,
  large_width: 200,
  small_width: 40,
  gap: 8,
}

// It has three large slots.
pub const desktop = Options { ..phone, container_width: 1000 }

pub const gallery = Options { ..phone, item_count: 20 }
pub const thumbnails = Options { ..gallery, large_width: 120, small_width: 56 }

// A lap is 1664.
pub const banners = Options { ..phone, loops: true }

// The largest length or count.
pub const most = 1_000_000_000

// A loop's offset is moved into the first lap if it's any farther from zero than this.
pub const far = 4_000_000_000_000_000_000

pub const largest = Options {
  item_count: most,
  container_width: most,
  item_height: most,
  large_width: most,
  small_width: 2,
}

// A carousel with these options, in a container of another width.
pub fn fitted(options: Options, container_width: Int) -> Carousel {
  Carousel(Options { ..options, container_width })
}

// Generates valid options that are small enough to try at every offset.
pub data Sample {
  item_count: Int where 0 <= it <= 14,
  container_width: Int where 1 <= it <= 240,
  small_width: Int where 1 <= it <= 12,
  up_to_medium: Int where 1 <= it <= 20,
  up_to_large: Int where 1 <= it <= 20,
  gap: Int where 0 <= it <= 12,
  has_default_medium: Bool,
}

pub fn Sample.options(self) -> Options {
  Options {
    item_count: @item_count,
    container_width: @container_width,
    item_height: 30,
    large_width: @small_width + @up_to_medium + @up_to_large,
    medium_width: if @has_default_medium { none } else { @small_width + @up_to_medium },
    small_width: @small_width,
    gap: @gap,
  }
}

pub fn Sample.with_ends(self) -> Carousel { Carousel(@options()) }

// A strip that's asked to loop, and nearly always has enough items to.
pub fn Sample.looping(self) -> Carousel {
  slot_count = Carousel(Options { ..@options(), item_count: 1000 }).pattern.slot_count()
  item_count = if slot_count < 14 { max(@item_count, slot_count + 1) } else { @item_count }
  Carousel(Options { ..@options(), item_count, loops: true })
}

// Offsets that reach two steps beyond each end, or beyond a lap in each direction.
pub fn offsets_to_try(carousel: Carousel) -> List<Int> {
  reach = (carousel.item_count + 2) * carousel.step()
  List.filled_by(2 * reach + 1, n => n - reach)
}
