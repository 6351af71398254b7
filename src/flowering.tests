fn period(start: Str, end: Str) -> Period? {
  Period.between(Date.read(start) else panic("a date"), Date.read(end) else panic("a date"))
}

test "a period runs forward, for less than a year" {
  expect period("2026-05-10", "2026-05-10") == Period { first: 510, last: 510 }
  expect period("2026-12-20", "2027-01-10") == Period { first: 1220, last: 110 }
  expect period("2026-05-10", "2027-05-09") == Period { first: 510, last: 509 }
  expect period("2026-05-10", "2027-05-10") is none
  expect period("2026-05-10", "2026-05-09") is none
  expect period("2026-05-10", "2025-05-20") is none
}

test "one common day is an overlap, even across New Year" {
  may = Period { first: 501, last: 531 }
  summer = Period { first: 1220, last: 110 }
  expect may.overlaps(Period { first: 531, last: 610 })
  expect not may.overlaps(Period { first: 601, last: 610 })
  expect summer.overlaps(Period { first: 110, last: 120 })
  expect not summer.overlaps(Period { first: 111, last: 1219 })
  expect not summer.overlaps(may)
}
