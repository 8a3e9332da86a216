// Prints an SVG of one carousel at a series of offsets, from the start of its strip to the end, or
// through one lap. Its arguments, all optional, are the container's width, the number of pictures
// and the word "loop".

import carousel { Carousel, Item, Options }
import markup

const margin = 16
const label_width = 80
const rows_per_step = 2

fn main() -> u8 {
  options = options_from_arguments() else {
    Log.line("usage: demo [CONTAINER_WIDTH [ITEM_COUNT [loop]]]")
    return 2
  }

  Console.print(filmstrip(Carousel(options)).text())
  0
}

fn options_from_arguments() -> Options? {
  (container_width, item_count, loops) = match Env.args() {
    [] => (600, 7, false)
    [width] => (try width.to_int(), 7, false)
    [width, count] => (try width.to_int(), try count.to_int(), false)
    [width, count, "loop"] => (try width.to_int(), try count.to_int(), true)
    else => return none
  }

  Options {
    item_count,
    container_width,
    item_height: 90,
    large_width: 190,
    small_width: 40,
    gap: 8,
    loops,
  }
}

fn filmstrip(strip: Carousel) -> Html {
  row_height = strip.item_height + margin
  row_count = (strip.lap() else strip.max_offset()) / strip.step() * rows_per_step + 1
  rows = List.filled_by(row_count, n => {
    row(strip, n * strip.step() / rows_per_step, top: margin + n * row_height)
  })

  """
    <svg xmlns="http://www.w3.org/2000/svg" font-family="sans-serif" font-size="13"
      width="{label_width + strip.container_width + margin}" height="{margin + row_count * row_height}">
    <rect width="100%" height="100%" fill="white"/>
    {rows}</svg>
    """
}

fn row(strip: Carousel, offset: Int, top: Int) -> Html {
  label = if strip.nearest_rest(offset) == offset { "rest {offset}" } else { "{offset}" }
  cards = strip.visible_items(offset).map(item => card(strip, item, top))

  """
    <text x="{label_width - 12}" y="{top + strip.item_height / 2}" text-anchor="end">{label}</text>
    <svg x="{label_width}" y="{top}" width="{strip.container_width}" height="{strip.item_height}">
    {cards}</svg>
    """
}

// Places the picture at full size, and clips it to the item's frame.
fn card(strip: Carousel, item: Item, row_top: Int) -> Html {
  frame = item.frame

  """
    <clipPath id="clip{row_top}-{item.index}">
      <rect x="{frame.x}" y="{frame.y}" width="{frame.width}" height="{frame.height}" rx="16"/>
    </clipPath>
    <g clip-path="url(#clip{row_top}-{item.index})">
      <svg x="{item.content_x}" width="{strip.pattern.large_width}" height="{frame.height}"
        viewBox="0 0 200 100" preserveAspectRatio="xMidYMid slice">{landscape(item.index)}</svg>
    </g>
    """
}

// Stands in for a photo.
fn landscape(index: Int) -> Html {
  hue = (200 + index * 47) % 360

  """
    <rect width="200" height="100" fill="hsl({hue} 75% 78%)"/>
    <circle cx="100" cy="36" r="17" fill="#fff8e1"/>
    <text x="100" y="42" font-size="17" text-anchor="middle" fill="hsl({hue} 45% 28%)">{index}</text>
    <path d="M0 70 35 35 80 75 120 62 160 28 200 66V100H0Z" fill="hsl({hue} 40% 52%)"/>
    <path d="M0 88Q50 62 100 82T200 78V100H0Z" fill="hsl({hue} 45% 32%)"/>
    """
}
