// Adding a machine's days in the workshop back to a warranty. Days are plain numbers here, and
// coverage.stet turns them into dates.
//
// Think of a warranty as a stock of days. Each day at the customer's home uses one up, and a day in
// the workshop doesn't. The machine is covered for as long as there's one left. `has_days_left`
// says just that, and `extend` is proved to agree with it.
import time { Date }

// The days of a stay that are counted, which include both ends. The stay may have gone on for
// longer, so its own `left_on` is carried along for the working.
pub data Span { first: Int, last: Int, left_on: Date? = none } where first <= last

// What one stay did to the end date. A stay that began too late adds nothing, and one that overlaps
// an earlier stay adds only the rest of its days.
pub data Step { stay: Span, is_too_late: Bool, added: Int, last_day: Int }

pub data Extension { last_day: Int, steps: List<Step> }

pub spec fn is_in_workshop(stays: [Span], day: Int) -> Bool {
  any stay in stays { stay.first <= day <= stay.last }
}

// How many of the days from `start` up to `day`, but not including it, the machine spent at home.
pub spec fn days_at_home(stays: [Span], start: Int, day: Int) -> Int {
  claim result >= 0
  decreases max(0, day - start)

  if day <= start { return 0 }
  days_at_home(stays, start, day - 1) + (if is_in_workshop(stays, day - 1) { 0 } else { 1 })
}

pub spec fn has_days_left(stays: [Span], start: Int, length: Int, day: Int) -> Bool {
  days_at_home(stays, start, day) < length
}

// The working has a line for each stay, in this order.
pub spec fn by_arrival(stays: [Span]) -> [Span] { stays.sorted_by(stay => stay.first) }

// How many of a stay's days, from `start` on, are in none of the `earlier` stays.
pub spec fn new_days(stay: Span, earlier: [Span], start: Int) -> Int {
  days_at_home(earlier, max(stay.first, start), stay.last + 1)
}

// Works out the last covered day of a warranty of `length` days, one stay at a time.
pub fn extend(start: Int, length: Size, stays: [Span]) -> Extension {
  claim every day: Int {
    if day >= start {
      (day <= result.last_day) == has_days_left(stays, start, length, day)
    }
  }

  // The working that's shown has a line for each stay, and adds up.
  claim result.steps.size == stays.size
  claim result.last_day == start + length - 1 + result.steps.sum(step => step.added)

  // A stay is too late if no day was left when it began. Otherwise it adds those of its days that
  // no line above it has, and moves the end date on by as many.
  claim every at, step in result.steps {
    step.stay == by_arrival(stays)[at]
      and step.is_too_late == not has_days_left(stays, start, length, step.stay.first)
      and step.added
        == (if step.is_too_late { 0 } else { new_days(step.stay, by_arrival(stays)[..at], start) })
      and step.last_day
        == step.added + (if at == 0 { start + length - 1 } else { result.steps[at - 1].last_day })
  }

  // No stay, however odd, costs the customer any of the warranty that they bought.
  claim result.last_day >= start + length - 1

  var last_day = start + length - 1, first_uncounted = start, steps = List<Step>()
  in_order = stays.sorted_by(stay => stay.first)
  for at, stay in in_order {
    // The days that have been used and those that are left make up the whole warranty.
    invariant days_at_home(stays, start, first_uncounted) + last_day + 1 - first_uncounted == length

    // Each earlier stay has been counted to its end, or else was too late.
    invariant every i in 0..at {
      in_order[i].last < first_uncounted or max(in_order[i].first, first_uncounted) > last_day
    }

    // Counting has got as far as the end of some earlier stay.
    invariant first_uncounted == start
      or any earlier in in_order[..at] { earlier.last + 1 == first_uncounted }
    invariant start <= first_uncounted <= last_day or start == first_uncounted == last_day + 1

    // The lines so far are right. The end date never moves again after a stay that's too late.
    invariant steps.size == at
    invariant last_day == (if at == 0 { start + length - 1 } else { steps[at - 1].last_day })
    invariant every i, step in steps { step.stay == in_order[i] }
    invariant every step in steps { step.is_too_late == (max(step.stay.first, start) > last_day) }
    invariant every i, step in steps {
      step.added == (if step.is_too_late { 0 } else { new_days(step.stay, in_order[..i], start) })
    }

    invariant every i, step in steps {
      step.last_day
        == step.added + (if i == 0 { start + length - 1 } else { steps[i - 1].last_day })
    }

    first_new = max(stay.first, first_uncounted)
    is_too_late = first_new > last_day
    added = if is_too_late { 0 } else { max(0, stay.last + 1 - first_new) }
    prove if not is_too_late { added == new_days(stay, in_order[..at], start) } by {
      only_the_rest_is_new(stay, in_order[..at], start, first_uncounted)
    }

    if added > 0 {
      // The machine was at home until this stay began.
      proof days_at_home_use_it_up(stays, start, first_uncounted, first_new)

      // The stay itself uses up nothing.
      proof workshop_days_are_free(stays, start, first_new, stay.last + 1)
      first_uncounted = stay.last + 1
      last_day += added
    }

    steps.push(Step { stay, is_too_late, added, last_day })
  }

  proof runs_out_after(stays, start, length, first_uncounted, last_day)
  Extension { last_day, steps }
}

// All that matters is which days were spent in the workshop, and not how many stays include each.
pub proof fn same_days_count_the_same(stays: [Span], other_stays: [Span], start: Int, to: Int) {
  require every day in start..to {
    is_in_workshop(stays, day) == is_in_workshop(other_stays, day)
  }

  claim days_at_home(stays, start, to) == days_at_home(other_stays, start, to)
  decreases max(0, to - start)

  if start < to { same_days_count_the_same(stays, other_stays, start, to - 1) }
}

// Once coverage has ended, stays that begin from then on don't bring it back for any later day.
pub proof fn never_revived(
  stays: [Span],
  more_stays: [Span],
  start: Int,
  length: Int,
  ended: Int,
  day: Int,
) {
  require not has_days_left(stays, start, length, ended) and ended <= day
  require every stay in stays { more_stays.has(stay) }
  require every stay in more_stays { stays.has(stay) or stay.first >= ended }
  claim not has_days_left(more_stays, start, length, day)
}

// ## Lemmas

proof fn days_at_home_use_it_up(stays: [Span], start: Int, from: Int, to: Int) {
  require start <= from <= to
    and every stay in stays { stay.last < from or stay.first >= to or from == to }
  claim days_at_home(stays, start, to) == days_at_home(stays, start, from) + to - from
  decreases to - from

  if from < to { days_at_home_use_it_up(stays, start, from, to - 1) }
}

proof fn workshop_days_are_free(stays: [Span], start: Int, from: Int, to: Int) {
  require from <= to and any stay in stays { stay.first <= from and to <= stay.last + 1 }
  claim days_at_home(stays, start, to) == days_at_home(stays, start, from)
  decreases to - from

  if from < to { workshop_days_are_free(stays, start, from, to - 1) }
}

// If the earlier stays all began by a stay's first day, then its new days are those after the last
// of them ended.
proof fn only_the_rest_is_new(stay: Span, earlier: [Span], start: Int, first_uncounted: Int) {
  require start <= first_uncounted
  require every other in earlier { other.first <= stay.first and other.last < first_uncounted }
  require first_uncounted == start or any other in earlier { other.last + 1 == first_uncounted }
  claim new_days(stay, earlier, start) == max(0, stay.last + 1 - max(stay.first, first_uncounted))

  (from, to) = (max(stay.first, start), stay.last + 1)
  if from < min(first_uncounted, to) {
    workshop_days_are_free(earlier, from, from, min(first_uncounted, to))
  }
}

// If the days from `from` through `last_day` are spent at home, and use up just what was left, then
// `last_day` is the last covered day.
proof fn runs_out_after(stays: [Span], start: Int, length: Int, from: Int, last_day: Int) {
  require start <= from <= last_day or start == from == last_day + 1
  require every stay in stays { stay.last < from or max(stay.first, from) > last_day }
  require days_at_home(stays, start, from) + last_day + 1 - from == length
  claim every day: Int {
    if day >= start {
      (day <= last_day) == has_days_left(stays, start, length, day)
    }
  }

  days_at_home_use_it_up(stays, start, from, last_day + 1)
}
