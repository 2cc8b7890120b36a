test "an amount reads back as it was written" (measure: Measure, reading: Reading) {
  on_scale = reading % (measure.top + 1)
  expect measure.parse_amount(measure.amount(on_scale)) == on_scale
}

test "a space before the unit and a decimal place are optional" {
  expect Measure.weight.parse_amount(each("120g", "120 g")) == 120
  expect Measure.blemish.parse_amount(each("2%", "2 %", "2.0%")) == 20
}

test "an amount needs its unit, and has to be a reading that the grader can give" {
  expect Measure.weight.parse_amount(each("120", "g", "1 kg", "120.5 g", "-1 g", "65536 g")) is none
  expect Measure.color.parse_amount(each("", "101", "7 0", "99999999999999999999999")) is none
  expect Measure.blemish.parse_amount(each("0.5", "2.55%", ".5%", "2.%", "100.1%", "%")) is none
}
