test "a probability is never printed as 0 or 1" (probability: Probability) {
  expect percent(probability) is not "0.00%" | "100.00%"
}

test "extreme values" {
  expect percent(0.00004) == "<0.01%" and percent(0.99996) == ">99.99%"
  expect seconds(1.5e40) == "1.5e+34 s" and seconds(F64.infinity()) == "over 1e+302 s"
}
