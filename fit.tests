import ./options { Options }
import ./samples { Sample, phone }

// The slots' widths at the start of the strip.
fn widths(options: Options) -> List<Int> {
  pattern = best_pattern(options.checked())
  List.filled_by(pattern.slot_count(), slot => {
    pattern.edge(0, slot + 1) - pattern.edge(0, slot) - pattern.gap
  })
}

test "medium slots give way, so that the large ones keep their width" {
  expect widths(phone) == [200, 96, 40, 40]
  expect widths(Options { ..phone, container_width: 561 }) == [200, 125, 124, 40, 40]
  expect widths(Options { ..phone, container_width: 840 }) == [200, 200, 200, 120, 40, 40]
}

test "a narrow container loses its medium slot, and then its slivers" {
  expect widths(Options { ..phone, container_width: 360 }) == [176, 80, 40, 40]
  expect widths(Options { ..phone, container_width: 320 }) == [224, 40, 40]
  expect widths(Options { ..phone, container_width: 216 }) == [120, 40, 40]
  expect widths(Options { ..phone, container_width: 215 }) == [167, 40]
  expect widths(Options { ..phone, container_width: 167 }) == [167]
  expect widths(Options { ..phone, container_width: 1 }) == [1]
}

test "slivers aren't needed when every item has a slot" {
  expect widths(Options { ..phone, item_count: 2 }) == [200, 192]
  expect widths(Options { ..phone, item_count: 2, container_width: 401 }) == [200, 193]
  expect widths(Options { ..phone, item_count: 3, container_width: 540 }) == [200, 200, 124]
}

test "one medium slot takes up a slight overflow, so resizing doesn't change the rests" {
  container_width = each(1000..1032)
  expect widths(Options { ..phone, item_count: 5, container_width })
    == [200, 200, 200, 200, container_width - 832]
}

test "the container is filled even when the sizes are too close for medium slots to give way" {
  options = Options { ..phone, item_count: 30, large_width: 42, gap: 0, container_width: 303 }
  expect widths(options) == [45, 45, 45, 45, 43, 40, 40]
  expect widths(Options { ..options, container_width: 291 }) == [43, 43, 43, 41, 41, 40, 40]
  expect widths(Options { ..options, container_width: 333 }) == [43, 42, 42, 42, 42, 42, 40, 40]
}

test "too few items keep their preferred width" {
  count = each(0..=3)
  expect widths(Options { ..phone, item_count: count, container_width: each(616, 617, 5000) })
    == List.filled(count, 200)
}

// Tries every pattern that has two slivers, and up to two equal medium slots that give way by no
// more than they should.
test "a search finds no large width that's nearer to the preferred one" (sample: Sample) {
  request = sample.options().checked()
  error = (best_pattern(request).large_width - request.large_width).abs()

  for mediums in 0..=2 {
    for larges in 1..=request.item_count - mediums - 2 {
      for medium in request.small_width..request.large_width {
        if not request.small_width <= 2 * medium - request.medium_width <= request.large_width {
          continue
        }

        gaps = (larges + mediums + 1) * request.gap
        rest = request.container_width - gaps - 2 * request.small_width - mediums * medium
        large = rest / larges
        if rest % larges == 0 and large > medium and large >= request.medium_width {
          expect error <= (large - request.large_width).abs()
        }
      }
    }
  }
}
