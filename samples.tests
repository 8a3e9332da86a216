// Options that the tests share.

import ./options { Options }

pub const phone = Options {
  item_count: 8,
  container_width: 400,
  item_height: 120,
  large_width: 200,
  small_width: 40,
  gap: 8,
}

pub const thumbnails = Options { ..phone, item_count: 20, large_width: 120, small_width: 56 }

// Generates valid options that are small enough to try at every offset.
pub data Sample {
  item_count: Int where 0 <= it <= 14,
  container_width: Int where 1 <= it <= 240,
  small_width: Int where 1 <= it <= 12,
  up_to_medium: Int where 1 <= it <= 20,
  up_to_large: Int where 1 <= it <= 20,
  gap: Int where 0 <= it <= 12,
  has_default_medium: Bool,
}

pub fn Sample.options(self) -> Options {
  Options {
    item_count: @item_count,
    container_width: @container_width,
    item_height: 30,
    large_width: @small_width + @up_to_medium + @up_to_large,
    medium_width: if @has_default_medium { none } else { @small_width + @up_to_medium },
    small_width: @small_width,
    gap: @gap,
  }
}
