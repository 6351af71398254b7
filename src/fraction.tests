const zero = Fraction.whole(0)
const one = Fraction.whole(1)

test "a fraction is printed in lowest terms" {
  half = mean(zero, one)
  expect "{mean(zero, zero)} {mean(one, one)} {half}" == "0 1 1/2"
  expect "{mean(half, one)}" == "3/4"
  expect "{mean(mean(half, one), mean(half, zero))}" == "1/2"
}

test "nothing is lost beyond 64 bits" {
  var tiny = one
  for _ in 0..70 { tiny = mean(tiny, zero) }
  expect "{tiny}" == "1/1180591620717411303424"
  expect "{mean(tiny, one)}" == "1180591620717411303425/2361183241434822606848"
}

test "sums and multiples are exact, and in lowest terms" {
  half = mean(zero, one)
  eighth = mean(zero, mean(zero, half))
  expect "{half.plus(eighth)} {eighth.plus(half)} {half.plus(half)}" == "5/8 5/8 1"
  expect "{eighth.times(0)} {eighth.times(6)} {eighth.times(24)}" == "0 3/4 3"
  expect "{eighth.times(23).rounded_down()}" == "2"
}

test "a difference far beyond 64 bits is noticed" {
  var tiny = one
  for _ in 0..70 { tiny = mean(tiny, zero) }
  more = one.plus(tiny)
  expect more.compare(one) == 1 and one.compare(more) == -1 and more.compare(more) == 0
  expect more.minus(tiny) == one and one.minus(more) is none
}
