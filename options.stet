// What a caller asks for, and the one place where it's checked.

import ./pattern { Count, Gap, Length, limit }

// Lengths are whole numbers in any one unit, such as pixels or 64ths of a pixel.
pub data Options {
  item_count: Int,
  container_width: Int,
  item_height: Int,

  // The preferred widths. A medium slot's is halfway between the other two unless it's given.
  large_width: Int,
  medium_width: Int? = none,
  small_width: Int,
  gap: Int = 0,

  // Whether the first item follows the last. That needs more items than slots.
  loops: Bool = false,
}

pub data OutOfRange { option: Text, value: Int, least: Int }

pub type InvalidOptions = out_of_range(OutOfRange) | widths_out_of_order

InvalidOptions is Shown {
  fn text(self) -> Text {
    match self {
      :out_of_range(bad) => "{bad.option} is {bad.value}, but must be from {bad.least} to {limit}"
      :widths_out_of_order => "the widths must satisfy small_width < medium_width < large_width"
    }
  }
}

// Options that have been checked.
internal data Request {
  item_count: Count,
  container_width: Length,
  item_height: Length,
  large_width: Length,
  medium_width: Length,
  small_width: Length,
  gap: Gap,
} where small_width < medium_width < large_width

pub spec fn Options.is_valid(self) -> Bool {
  0 <= @item_count <= 1_000_000_000
    and 0 <= @gap <= 1_000_000_000
    and 1 <= @container_width <= 1_000_000_000
    and 1 <= @item_height <= 1_000_000_000
    and 1 <= @small_width < (@medium_width else (@small_width + 1)) < @large_width <= 1_000_000_000
}

internal fn Options.checked(self) -> Request {
  claim succeeds == @is_valid()

  large_width = in_range("large_width", @large_width, least: 1)
  small_width = in_range("small_width", @small_width, least: 1)
  medium_width = @medium_width else ((small_width + large_width) / 2)

  // Slots that can't be told apart would give no hint of what's beyond the edge.
  if not small_width < medium_width < large_width { fail InvalidOptions.widths_out_of_order }

  Request {
    item_count: in_range("item_count", @item_count, least: 0),
    container_width: in_range("container_width", @container_width, least: 1),
    item_height: in_range("item_height", @item_height, least: 1),
    large_width,
    medium_width,
    small_width,
    gap: in_range("gap", @gap, least: 0),
  }
}

fn in_range(option: Str, value: Int, least: Int) -> Int {
  claim if succeeds { result == value and least <= result <= limit }

  if not least <= value <= limit {
    fail InvalidOptions.out_of_range(OutOfRange { option, value, least })
  }

  value
}
