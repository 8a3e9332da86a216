// Which part of a picture shows.

import ./carousel { Carousel, Focus, Item, Options, Rect }
import ./samples { Sample, banners, fitted, largest, most, phone }
import ./shown { span }

// With no focus.

test "a mask shows the middle of the content" {
  expect Carousel(phone).visible_items(0).map(item => item.mask)
    == [span(0, 200), span(52, 96), span(80, 40), span(80, 40)]
}

test "an item that hangs over an edge is cut there, and so is its mask" {
  items = Carousel(phone).visible_items(312)
  expect items.first() == Item {
    index: 0,
    frame: span(-24, 40),
    visible: span(0, 16),
    mask: span(104, 16),
    content_x: -104,
  }

  expect items.last() == Item {
    index: 4,
    frame: span(384, 40),
    visible: span(384, 16),
    mask: span(80, 16),
    content_x: 304,
  }
}

// Around a focus.

// Where a picture's mask starts, how wide it is, and where its content is.
fn crop(carousel: Carousel, index: Int, offset: Int, focus: Int) -> (Int, Int, Int) {
  item = carousel.item(index, offset, Focus(focus)) else panic("the picture isn't in view")
  (item.mask.x, item.mask.width, item.content_x)
}

test "a sliver is cropped around its focus, or around its middle if it has none" {
  carousel = Carousel(phone)
  expect carousel.frame(2, 0) == span(312, 40)
  expect crop(carousel, 2, 0, focus: 25) == (30, 40, 282)
  expect crop(carousel, 2, 0, focus: 50) == (80, 40, 232)
  expect carousel.item(2, 0) == carousel.item(2, 0, Focus(50))
}

test "each picture has its own focus" {
  carousel = Carousel(phone)
  expect carousel.frame(1, 0) == span(208, 96)
  expect crop(carousel, 1, 0, focus: 30) == (12, 96, 196)
  expect crop(carousel, 3, 0, focus: 80) == (140, 40, 220)
}

test "the container's edge cuts off a frame that's cropped around a focus" {
  carousel = Carousel(phone)
  expect carousel.frame(0, 260) == span(-12, 40)
  expect crop(carousel, 0, 260, focus: 25) == (42, 28, -42)
  expect crop(carousel, 4, 260, focus: 75) == (130, 4, 266)
}

test "a crop's start is rounded down" {
  expect Carousel(phone).frame(2, 101) == span(285, 67)
  expect crop(Carousel(phone), 2, 101, focus: 70) == (106, 67, 179)
}

test "a focus is a percentage of the actual large width" {
  carousel = fitted(phone, 360)
  expect carousel.pattern.large_width == 176 and carousel.frame(3, 0) == span(320, 40)
  expect crop(carousel, 3, 0, focus: 33) == (38, 40, 282)
  expect crop(carousel, 3, 0, focus: 67) == (97, 40, 223)
}

test "a looping strip is cropped around a focus in every lap" {
  offset = each(0, 1664, -1664)
  expect Carousel(banners).frame(7, offset) == span(0, 40)
  expect crop(Carousel(banners), 7, offset, focus: 80) == (140, 40, -140)
}

test "a crop stops at its picture's edge" {
  carousel = Carousel(phone)
  expect crop(carousel, 2, 0, focus: each(0..=10)) == (0, 40, 312)
  expect crop(carousel, 2, 0, focus: 11) == (2, 40, 310)
  expect crop(carousel, 2, 0, focus: 89) == (158, 40, 154)
  expect crop(carousel, 2, 0, focus: each(90..=100)) == (160, 40, 152)
}

test "a picture at full size shows whole, whatever its focus" {
  expect crop(Carousel(phone), 0, 0, focus: each(0..=100)) == (0, 200, 0)
}

test "a picture covers all of its frame, even the part that's outside the container" {
  expect crop(Carousel(phone), 0, 260, focus: each(0, 5)) == (12, 28, -12)
  expect crop(Carousel(phone), 4, 260, focus: each(95, 100)) == (160, 4, 236)
}

test "a focus brings no hidden or missing picture into view" {
  expect Carousel(phone).item(each(-1, 7, 8), 0, Focus(each(0, 100))) is none
}

test "a crop matches a search of those inside the picture" (sample: Sample, focus: Focus) {
  carousel = each(sample.with_ends(), sample.looping())
  large_width = carousel.pattern.large_width
  for offset in -1..=carousel.max_offset() + carousel.step() {
    for plain in carousel.visible_items(offset) {
      // It's the last one whose center isn't past the focus, or the first if they all are.
      width = plain.frame.width
      start = List
          .filled_by(large_width - width + 1, x => x)
          .last_where(x => 100 * (x + x + width) <= 2 * focus.percent * large_width)
        else 0

      expect carousel.item(plain.index, offset, focus) == Item {
        ..plain,
        mask: Rect { ..plain.mask, x: start + plain.visible.x - plain.frame.x },
        content_x: plain.frame.x - start,
      }
    }
  }
}

test "the largest options are cropped around a focus" {
  carousel = Carousel(Options { ..largest, loops: true })
  expect carousel.pattern.large_width == 999_999_996
  expect [0, 99, 100].map(focus => crop(carousel, most - 1, 0, focus).0)
    == [0, 989_999_995, 999_999_994]
}
