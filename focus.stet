// Where a picture's subject is, and which part of the picture a frame shows for it.

import ./pattern { Length }

type Percent = Int where 0 <= it <= 100

// A point across a picture, as a percentage of its width from its left edge.
pub type Focus { pub readonly percent: Percent }

pub const middle = Focus { percent: 50 }

pub data InvalidFocus { value: Int }

InvalidFocus is Shown {
  fn text(self) -> Text { "focus is {@value}, but must be from 0 to 100" }
}

pub fn Focus.new(percent: Int) -> Focus fails InvalidFocus {
  claim succeeds == (0 <= percent <= 100)
  claim if succeeds { result.percent == percent }

  Focus { percent: Percent.of(percent) else fail InvalidFocus { value: percent } }
}

// How far into the picture a frame's crop starts. It's centered on the focus, but stops at the
// picture's edges, since there's nothing beyond them to show.
internal fn Focus.crop_start(self, picture_width: Length, frame_width: Length) -> Int {
  require frame_width <= picture_width

  // The rest gives the same for the middle, but would add a tenth to the time that an item takes.
  if self == middle { return (picture_width - frame_width) / 2 }

  // This is in hundredths of a unit, so that only the answer is rounded.
  centered = @percent * picture_width - 50 * frame_width
  centered.floor_div(100).clamp(0, picture_width - frame_width)
}
