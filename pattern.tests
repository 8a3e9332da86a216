fn sample(mediums: Int, slivers: Int) -> Pattern {
  Pattern {
    large_count: 2,
    large_width: 90,
    medium_count: mediums,
    medium_width: 50,
    medium_extra: 0,
    small_count: slivers,
    small_width: 10,
    gap: 4,
  }
}

fn widths(pattern: Pattern, shift: Int) -> List<Int> {
  List.filled_by(pattern.slot_count(), slot => {
    pattern.edge(shift, slot + 1) - pattern.edge(shift, slot) - pattern.gap
  })
}

test "the large slots move from the left edge to the right, a slot at a time" {
  pattern = sample(1, 2)
  expect widths(pattern, 0) == [90, 90, 50, 10, 10]
  expect widths(pattern, 1) == [10, 90, 90, 50, 10]
  expect widths(pattern, 2) == [10, 50, 90, 90, 10]
  expect widths(pattern, 3) == [10, 10, 50, 90, 90]
  expect pattern.usual_shift() == 1
}

test "two medium slots usually flank the large ones, and the first takes an odd unit" {
  pattern = Pattern { ..sample(2, 2), medium_extra: 1 }
  expect widths(pattern, pattern.usual_shift()) == [10, 51, 90, 90, 50, 10]
}

test "a lone sliver is usually on the right" {
  pattern = sample(0, 1)
  expect widths(pattern, pattern.usual_shift()) == [90, 90, 10]
  expect widths(pattern, 1) == [10, 90, 90]
}

test "the row goes on as slivers beyond both edges" {
  pattern = sample(0, 0)
  expect [-2, -1, 0, 1, 2, 3].map(slot => pattern.edge(0, slot)) == [-28, -14, 0, 94, 188, 202]
}
