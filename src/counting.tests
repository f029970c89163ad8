import ./examples { nats, post_office }

test "equal weights count duty days" {
  argument = Argument(post_office(), nats([1, 1, 1, 1, 1, 1, 1]))
  expect "{argument.needed} / {argument.most_earned}" == "105 / 5"
  expect argument.bound == 21
}

test "better weights give a better bound, which is rounded up" {
  argument = Argument(post_office(), nats([1, 0, 1, 1, 0, 1, 0]))
  expect argument.earnings == nats([3, 3, 3, 3, 2, 3, 3])
  expect "{argument.needed} / {argument.most_earned}" == "67 / 3"
  expect argument.bound == 23
}

test "weights of zero show nothing" {
  expect Argument(post_office(), nats([0, 0, 0, 0, 0, 0, 0])).bound == 0
}

test "weights may be any size" {
  weights = nats([1, 0, 1, 1, 0, 1, 0]).map(weight => weight.shl(200))
  expect Argument(post_office(), weights).bound == 23
}
