// Most of these use a warranty for days 1 to 10.

fn spans(stays: [(Int, Int)]) -> List<Span> { stays.map(((first, last)) => Span { first, last }) }

fn end_after(stays: [(Int, Int)]) -> Int { extend(1, 10, spans(stays)).last_day }

test "a stay adds its first day, its last, and those between" {
  expect end_after([]) == 10
  expect end_after([(4, 4)]) == 11
  expect end_after([(4, 6)]) == 13
}

test "a day that's in several stays is added once" {
  expect end_after([(2, 5), (4, 7)]) == 16
  expect end_after([(2, 5), (5, 7)]) == 16
  expect end_after([(2, 5), (2, 5)]) == 14
  expect end_after([(6, 9), (3, 4), (2, 8)]) == 18
}

test "a stay that begins on the last covered day counts in full, and one a day later not at all" {
  expect end_after([(10, 29)]) == 30
  expect end_after([(11, 29)]) == 10
}

test "a stay counts if an earlier one has kept the coverage going" {
  expect end_after([(13, 14), (4, 6)]) == 15
  expect end_after([(14, 15), (4, 6)]) == 13
}

test "no stay gives coverage to a machine that had none" {
  expect extend(1, 0, spans([(each(0, 1, 2), 5)])).last_day == 0
}

type FewDays = Int where 0 <= it <= 12
type EarlyDay = Int where -3 <= it <= 40

test "it agrees with crossing days off a calendar" (
  length: FewDays,
  drawn: List<(EarlyDay, FewDays)>,
) {
  stays = drawn.map(((first, more)) => Span { first, last: first + more })
  var day = 0, days_left: Int = length
  while days_left > 0 {
    day += 1
    if not stays.any(stay => stay.first <= day <= stay.last) { days_left -= 1 }
  }

  expect extend(1, length, stays).last_day == day
}
