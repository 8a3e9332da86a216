import ./samples { phone }

fn refusal(options: Options) -> Text? {
  _ = options.checked() catch e { return "{e}" }
  none
}

test "the medium width is halfway between the others unless it's given" {
  expect phone.checked().medium_width == 120
  expect Options { ..phone, medium_width: 90 }.checked().medium_width == 90
}

test "a number that's out of range is named" {
  expect refusal(Options { ..phone, gap: -1 }) == "gap is -1, but must be from 0 to 1000000000"
  expect refusal(Options { ..phone, container_width: 0 })
    == "container_width is 0, but must be from 1 to 1000000000"
  expect refusal(Options { ..phone, item_count: 1_000_000_001 })
    == "item_count is 1000000001, but must be from 0 to 1000000000"
}

test "the three widths must differ, in order" {
  options = each(
    Options { ..phone, small_width: 300 },
    Options { ..phone, small_width: 199 },
    Options { ..phone, medium_width: 40 },
    Options { ..phone, medium_width: 200 },
  )

  expect options.checked() fails :widths_out_of_order
}
