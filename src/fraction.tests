fn over(numerator: Int, denominator: Int) -> Fraction {
  Fraction { numerator: Integer.from_int(numerator), denominator: Integer.from_int(denominator) }
}

test "a fraction is shown in its lowest terms" {
  expect over(134, 6).mixed_number() == "22 1/3"
  expect over(2, 4).mixed_number() == "1/2"
  expect over(12, 4).mixed_number() == "3"
  expect over(0, 4).mixed_number() == "0"
  expect over(2_049_001, 2_048).mixed_number() == "1,000 1,001/2,048"
}

test "what's shown reads back as the same amount" (numerator: u32, denominator: u8) {
  (top, bottom) = (Int(numerator), Int(denominator) + 1)
  var whole = 0, part = 0, of = 1
  for word in over(top, bottom).mixed_number().words() {
    (before, after) = word.cut('/')
    if after is some(below) {
      (part, of) = (figure(before), figure(below))
    } else {
      whole = figure(before)
    }
  }

  expect (whole * of + part) * bottom == top * of
  expect part < of and part.gcd(of) == 1
}

fn figure(text: Str) -> Int { text.replace(",", "").to_int() else panic("not a number") }
