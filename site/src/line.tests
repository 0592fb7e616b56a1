test "a line's temperatures aren't rounded into the pliable range" {
  expect Line { layers: 3, coldest: 9.97, warmest: 18.02 }.range_in_words() == "9.9 to 18.1 °C"
  expect Line { layers: 3, coldest: 10, warmest: 17.96 }.range_in_words() == "10.0 to 18.0 °C"
}

test "more layers than can be counted aren't given as an exact number" {
  line = Line { layers: 531_441, coldest: 12, warmest: 12 }
  expect line.layers_in_words() == "531,441 layers"
  expect Line { ..line, layers: Int.max_value() }.layers_in_words() == "over 9 quintillion layers"
}
