fn refusal(percent: Int) -> Text? {
  _ = Focus(percent) catch e { return "{e}" }
  none
}

test "a focus is from 0 to 100" {
  percent = each(0..=100)
  expect Focus(percent).percent == percent
}

test "any other number is refused, with the range" {
  percent = each(-1, 101, Int.min_value(), Int.max_value())
  expect refusal(percent) == "focus is {percent}, but must be from 0 to 100"
}
