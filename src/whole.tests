test "arithmetic agrees with big integers" (a: Int, b: Int, factor: Int) {
  expected = Integer.from_int(b).mul_int(factor).add_int(a)
  sum = Whole.small(a).plus_times(:small(b), factor)
  expect sum.to_integer() == expected and sum.sign() == expected.sign()
}

test "the largest sum of small products doesn't overflow" {
  lowest = Whole.small(Int.min_value())
  expect combine(lowest, lowest, lowest, lowest, :small(1)).to_integer()
    == Integer.from_int(1).shl(127)
}

test "a number that shrinks becomes small again" {
  huge = Whole.of(Integer.from_int(1).shl(2000))
  expect combine(huge, :small(5), huge, :small(-8), huge) is :small(-3)
  expect huge.times(-1).estimate() == -F64.infinity()
}
