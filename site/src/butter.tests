test "butter that's just out of the pliable range isn't rounded into it" {
  expect reading(18.02) == "18.1 °C, soft" and reading(9.98) == "9.9 °C, brittle"
}
