import ./fraction { mean }

test "a kinship limit is a fraction or a decimal" {
  expect KinshipLimit.read(each("1/8", "2/16", "0.125")) == half_siblings
  expect KinshipLimit.read("1") == KinshipLimit { top: 1, bottom: 1 }
  expect KinshipLimit.read(each("0", "0/8", "1/0", "9/8", "-1/-8", "12.5", "1/", "")) is none
}

test "a kinship right on the limit is too close" {
  half = mean(Fraction.whole(0), Fraction.whole(1))
  expect KinshipLimit { top: 1, bottom: 2 }.is_too_close(half)
  expect not KinshipLimit { top: 500_000_001, bottom: 1_000_000_000 }.is_too_close(half)
}

test "a share right on the limit is allowed" {
  expect not exceeds(Share { part: 1, whole: 5 }, 20)
    and exceeds(Share { part: 1, whole: 5 }, 19.99)
  expect not exceeds(Share { part: 0, whole: 0 }, 0)
}
