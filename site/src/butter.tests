test "butter that's just out of the pliable range isn't rounded into it" {
  expect reading(18.02) == "18.1 °C, soft" and reading(9.98) == "9.9 °C, brittle"
}

test "the figure is within a tenth, and from 10 to 18 exactly when the butter is called pliable" {
  for hundredths in 0..3000 {
    said = reading(F32(hundredths) / 100)
    figure = said.cut(' ').0.to_float() else panic("a reading starts with its figure")
    expect (said, said.ends_with("pliable")) == (said, 10 <= figure <= 18)
    expect (figure - F64(hundredths) / 100).abs() < 0.1
  }
}
