fn over(numerator: Int, denominator: Int) -> Fraction {
  Fraction { numerator: Integer.from_int(numerator), denominator: Integer.from_int(denominator) }
}

test "a fraction is shown in its lowest terms" {
  expect over(134, 6).mixed_number() == "22 1/3"
  expect over(2, 4).mixed_number() == "1/2"
  expect over(12, 4).mixed_number() == "3"
  expect over(0, 4).mixed_number() == "0"
  expect over(2_049_001, 2_048).mixed_number() == "1,000 1,001/2,048"
}
