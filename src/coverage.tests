import ./helpers/samples { day, stay }

test "a warranty runs through the eve of its anniversary, or the end of a month that has none" {
  expect original_end(day("2026-03-10"), 12) == day("2027-03-09")
  expect original_end(day("2026-01-01"), 12) == day("2026-12-31")
  expect original_end(day("2026-01-28"), 1) == day("2026-02-27")
  expect original_end(day("2026-01-31"), 1) == day("2026-02-28")
  expect original_end(day("2024-02-29"), 12) == day("2025-02-28")
  expect original_end(day("2023-03-01"), 12) == day("2024-02-29")
  expect original_end(day("2026-03-10"), 0) == day("2026-03-09")
}

test "a sale on any of a month's last days runs through the end of a shorter month" {
  expect original_end(day(each("2026-01-29", "2026-01-30", "2026-02-01")), 1) == day("2026-02-28")
  expect original_end(day("2028-01-29"), 1) == day("2028-02-28")
  expect original_end(day("2028-01-30"), 1) == day("2028-02-29")
  expect original_end(day("2026-10-31"), 6) == day("2027-04-30")
  expect original_end(day("2080-02-29"), 240) == day("2100-02-28")  // 2100 isn't a leap year.
}

// Without any stays, this warranty runs through March 9, 2027.
fn payer(reported_on: Str, stays: [Stay], months: Months = 12) -> Payer {
  judge(day(reported_on), day("2026-03-10"), months, stays).payer
}

test "the day of the sale and the end date are both covered" {
  expect payer(each("2026-03-10", "2027-03-09"), []) is :warranty
  expect payer(each("2026-03-09", "2027-03-10", "9999-12-31"), []) is :customer
}

test "a fault is covered by the days that an earlier stay added, and no more" {
  stays = [stay("2026-06-01", "2026-06-03")]
  expect payer("2027-03-12", stays) is :warranty
  expect payer("2027-03-13", stays) is :customer
}

test "a fault that's found in the workshop is covered if the machine arrived in time" {
  expect payer("2027-06-01", [stay("2027-03-09")]) is :warranty
  expect payer("2027-06-01", [stay("2027-03-10")]) is :customer
}

test "a fault's own stay doesn't bring it under warranty" {
  expect payer("2027-03-10", [stay("2027-03-10", "2027-03-20")]) is :customer
}

test "a fault's end date counts the workshop days through the eve of its report" {
  stays = [stay("2026-06-01", each("2026-06-05", ""))]
  ends = ["2026-06-01", "2026-06-02", "2026-06-06"].map(
    reported_on => judge(day(reported_on), day("2026-03-10"), 12, stays).coverage.ends_on
  )
  expect ends == [day("2027-03-09"), day("2027-03-10"), day("2027-03-14")]
}

test "a warranty of no months covers nothing" {
  expect payer(each("2026-03-10", "2026-03-11"), [stay("2026-03-10")], months: 0) is :customer
}

test "an open stay counts through today" {
  stays = [stay("2026-06-01")]
  expect as_of(day("2026-06-01"), day("2026-03-10"), 12, stays).ends_on == day("2027-03-10")
  expect as_of(day("2026-06-05"), day("2026-03-10"), 12, stays).ends_on == day("2027-03-14")
}

test "the working is in order, and tells an overlap from a stay that was too late" {
  stays = [
    stay("2027-05-01", "2027-05-02"), stay("2026-06-04", "2026-06-07"),
    stay("2026-06-01", "2026-06-05"), stay("2026-06-02", "2026-06-02"),
  ]
  steps = as_of(day("2027-06-01"), day("2026-03-10"), 12, stays).steps
  expect steps.map(step => "{step.added} of {step.days}, {step.is_too_late}, {step.ends_on}") == [
    "5 of 5, false, 2027-03-14",
    "0 of 1, false, 2027-03-14",
    "2 of 4, false, 2027-03-16",
    "0 of 2, true, 2027-03-16",
  ]
}

test "the working copes with a tie, a stay in the added days, and late stays that overlap" {
  stays = [
    stay("2027-03-09", "2027-03-10"), stay("2027-03-09", "2027-03-12"),
    stay("2027-03-13", "2027-03-13"),
    stay("2027-03-15", "2027-03-16"), stay("2027-03-16", "2027-03-18"),
  ]
  steps = as_of(day("2027-06-01"), day("2026-03-10"), 12, stays).steps
  expect steps.map(step => "{step.added} of {step.days}, {step.is_too_late}, {step.ends_on}") == [
    "2 of 2, false, 2027-03-11",
    "2 of 4, false, 2027-03-13",
    "1 of 1, false, 2027-03-14",
    "0 of 2, true, 2027-03-14",
    "0 of 3, true, 2027-03-14",
  ]
}

test "coverage is ending soon for its last 30 days" {
  year = as_of(day("2027-01-01"), day("2026-03-10"), 12, [])
  expect year.standing(day("2027-02-07")).status is :covered
  expect year.standing(day(each("2027-02-08", "2027-03-09"))).status is :ending_soon
  expect year.standing(day("2027-03-10")).status is :ended
}
