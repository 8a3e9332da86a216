test "there's a row for each rest, and one between each pair" {
  options = Options {
    item_count: 3,
    container_width: 300,
    item_height: 90,
    large_width: 190,
    small_width: 40,
  }

  svg = filmstrip(Carousel(options)).text()
  expect svg.count(">rest ") == 3
  expect svg.count("<clipPath") == 5 * 3
}

test "a looping strip is drawn through a whole lap" {
  options = Options {
    item_count: 4,
    container_width: 300,
    item_height: 90,
    large_width: 190,
    small_width: 40,
    loops: true,
  }

  svg = filmstrip(Carousel(options)).text()
  expect svg.count(">rest ") == 5 and svg.contains(">rest 880<")
  expect svg.count("<clipPath") == 5 * 3 + 4 * 4
}
