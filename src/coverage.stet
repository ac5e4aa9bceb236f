// When a warranty ends, how that date was reached, and who pays for a fault.
import time { Date, DayNumber }
import ./extension { Span, by_arrival, has_days_left, is_in_workshop, new_days }
import ./records { Months, Stay }

// One line of the working. `first` and `last` are its stay's true dates, so an open one has no
// `last`. `days` is as much of the stay as had happened by then.
pub data Step { first: Date, last: Date?, days: Int, added: Int, is_too_late: Bool, ends_on: Date }

// The warranty for either parts or labor. Both end dates are covered days.
pub data Coverage { months: Months, original_end: Date, steps: List<Step>, ends_on: Date }

pub type Payer = warranty | customer

// Who pays, and the coverage as it stood when the fault was reported.
pub data Verdict { payer: Payer, coverage: Coverage }

// Whether `date` comes before the day on which `months` whole months have passed since the sale.
spec fn is_within_months(date: Date, sold_on: Date, months: Int) -> Bool {
  months_on = (date.year - sold_on.year) * 12 + date.month - sold_on.month
  months_on < months or (months_on == months and date.day < sold_on.day)
}

spec fn is_original_end(end: Date, sold_on: Date, months: Int) -> Bool {
  every date: Date {
    (date.day_number() <= end.day_number()) == is_within_months(date, sold_on, months)
  }
}

// The last covered day, before any workshop days are added. With no months, it's the day before the
// sale.
pub fn original_end(sold_on: Date, months: Months) -> Date {
  claim is_original_end(result, sold_on, months)

  // Whatever the day of the sale, no month is worth less than February or more than January.
  claim 28 * months <= result.day_number() + 1 - sold_on.day_number() <= 31 * months

  anniversary = sold_on.plus_months(months) else panic("no sale is in the future")
  is_short_month = anniversary.day < sold_on.day
  if is_short_month { anniversary } else { Date.from_day_number(anniversary.day_number() - 1) }
}

// Nobody's warranty ends sooner because they bought later, or bought more months.
pub proof fn more_is_never_less(sold_on: Date, months: Months, later: Date, more_months: Months) {
  require sold_on <= later and months <= more_months
  claim if original_end(sold_on, months) returns end
      and original_end(later, more_months) returns other_end {
    end <= other_end
  }
}

fn length_in_days(sold_on: Date, months: Months) -> Size {
  original_end(sold_on, months).day_number() + 1 - sold_on.day_number()
}

spec fn includes(stay: Stay, day: Int) -> Bool {
  stay.arrived_on.day_number() <= day
    and (if stay.left_on is some(left_on) { day <= left_on.day_number() } else { true })
}

// As much of each stay as had happened by the end of the day `through`.
spec fn stays_so_far(stays: [Stay], through: Int) -> [Span] {
  claim every day: Int {
    is_in_workshop(result, day) == (day <= through and any stay in stays { includes(stay, day) })
  }

  stays.filter(stay => stay.arrived_on.day_number() <= through).map(stay => Span {
    first: stay.arrived_on.day_number(),
    last: if stay.left_on is some(left_on) { min(left_on.day_number(), through) } else { through },
    left_on: stay.left_on,
  })
}

// The days that the machine had spent in the workshop by the end of the day `through`.
fn workshop_days(stays: [Stay], through: Int) -> List<Span> {
  claim result == stays_so_far(stays, through)

  var spans = List<Span>()
  for stay in stays {
    first = stay.arrived_on.day_number()
    last = min(stay.left_on?.day_number() else through, through)
    if first <= last { spans.push(Span { first, last, left_on: stay.left_on }) }
  }

  spans
}

fn counted_through(sold_on: Date, months: Months, stays: [Stay], through: Int) -> Coverage {
  claim result.follows_from(sold_on, months, stays, through)

  extended = extension.extend(
    sold_on.day_number(),
    length_in_days(sold_on, months),
    workshop_days(stays, through),
  )

  var steps = List<Step>()
  for at, step in extended.steps {
    invariant steps.sum(it => it.added) == extended.steps[..at].sum(it => it.added)
    invariant steps.size == at and every i, line in steps { says_the_same(line, extended.steps[i]) }

    steps.push(dated(step))
  }

  Coverage {
    months,
    original_end: original_end(sold_on, months),
    steps,
    ends_on: Date.from_day_number(extended.last_day),
  }
}

spec fn says_the_same(line: Step, step: extension.Step) -> Bool {
  (line.first.day_number(), line.last) == (step.stay.first, step.stay.left_on)
    and line.days == step.stay.last + 1 - step.stay.first
    and (line.added, line.is_too_late) == (step.added, step.is_too_late)
    and line.ends_on.day_number() == step.last_day
}

fn dated(step: extension.Step) -> Step {
  claim says_the_same(result, step)

  Step {
    first: Date.from_day_number(step.stay.first),
    last: step.stay.left_on,
    days: step.stay.last + 1 - step.stay.first,
    added: step.added,
    is_too_late: step.is_too_late,
    ends_on: Date.from_day_number(step.last_day),
  }
}

spec fn Coverage.adds_up(self) -> Bool {
  @ends_on.day_number() == @original_end.day_number() + @steps.sum(step => step.added)
}

// The line at `at` gives its stay's true dates, and its length so far. It's too late just if no day
// of the warranty was left when the stay began. If not, it adds the days that no line above it has,
// so the rest of its days are its overlap.
spec fn Coverage.has_right_line(self, at: Int, spans: [Span], start: Int, length: Int) -> Bool {
  require 0 <= at < @steps.size == spans.size

  (step, stay) = (@steps[at], by_arrival(spans)[at])
  end_before = if at == 0 { @original_end } else { @steps[at - 1].ends_on }
  step.first.day_number() == stay.first
    and step.last == stay.left_on
    and step.days == stay.last + 1 - stay.first
    and step.is_too_late == not has_days_left(spans, start, length, stay.first)
    and step.added
      == (if step.is_too_late { 0 } else { new_days(stay, by_arrival(spans)[..at], start) })
    and step.ends_on.day_number() == end_before.day_number() + step.added
}

// This is the coverage that these months give, with the workshop days up to `through` added back.
pub spec fn Coverage.follows_from(
  self,
  sold_on: Date,
  months: Int,
  stays: [Stay],
  through: Int,
) -> Bool {
  start = sold_on.day_number()
  length = @original_end.day_number() + 1 - start
  spans = stays_so_far(stays, through)
  ends_when_used_up = every day: Int {
    if day >= start {
      (day <= @ends_on.day_number()) == has_days_left(spans, start, length, day)
    }
  }

  @months == months
    and is_original_end(@original_end, sold_on, months)
    and ends_when_used_up
    and @ends_on.day_number() >= @original_end.day_number()
    and @adds_up()
    and @steps.size == spans.size
    and every at in 0..@steps.size { @has_right_line(at, spans, start, length) }
}

// The coverage with every workshop day so far added back, including today's.
pub fn as_of(today: Date, sold_on: Date, months: Months, stays: [Stay]) -> Coverage {
  claim result.follows_from(sold_on, months, stays, today.day_number())

  counted_through(sold_on, months, stays, today.day_number())
}

pub table Status | label: Str {
  covered        | "Covered"
  ending_soon    | "Ending soon"
  ended          | "Ended"
  not_included   | "Not included"
}

// `days_left` includes today, so it's 0 on the day after the end, and negative from then on.
pub data Standing { status: Status, days_left: Int, ends_on: Date }

const ending_soon_days = 30

pub spec fn Standing.sums_up(self, coverage: Coverage, today: Date) -> Bool {
  @ends_on == coverage.ends_on
    and today.day_number() + @days_left - 1 == @ends_on.day_number()
    and match @status {
      :not_included => coverage.months == 0
      :ended => coverage.months > 0 and @ends_on < today
      :ending_soon => coverage.months > 0 and 1 <= @days_left <= 30
      :covered => coverage.months > 0 and @days_left > 30
    }
}

pub fn Coverage.standing(self, today: Date) -> Standing {
  claim result.sums_up(self, today)

  days_left = @ends_on.day_number() + 1 - today.day_number()
  status: Status = match days_left {
    _ if @months == 0 => :not_included
    left if left <= 0 => :ended
    left if left <= ending_soon_days => :ending_soon
    else => :covered
  }

  Standing { status, days_left, ends_on: @ends_on }
}

spec fn is_covered_on(day: DayNumber, start: Int, length: Int, stays: [Stay]) -> Bool {
  day >= start and has_days_left(stays_so_far(stays, day - 1), start, length, day)
}

// The end date is the one that the workshop days before the report give, and the warranty pays
// exactly if that day was covered.
pub spec fn Verdict.follows_from(
  self,
  reported_on: Date,
  sold_on: Date,
  months: Int,
  stays: [Stay],
) -> Bool {
  (start, reported) = (sold_on.day_number(), reported_on.day_number())
  length = @coverage.original_end.day_number() + 1 - start
  @coverage.follows_from(sold_on, months, stays, reported - 1)
    and (@payer is :warranty) == is_covered_on(reported, start, length, stays)
}

// `stays` are all of the machine's, and not just this fault's.
pub fn judge(reported_on: Date, sold_on: Date, months: Months, stays: [Stay]) -> Verdict {
  claim result.follows_from(reported_on, sold_on, months, stays)

  reported = reported_on.day_number()
  coverage = counted_through(sold_on, months, stays, reported - 1)
  is_covered = sold_on.day_number() <= reported <= coverage.ends_on.day_number()
  Verdict { payer: if is_covered { :warranty } else { :customer }, coverage }
}

// Nothing that happens from the day of a report onward changes who pays. So a slow repair can't
// cost a customer their claim, and a fault's own stay can't bring it under warranty.
pub proof fn only_earlier_days_matter(
  reported: DayNumber,
  start: Int,
  length: Int,
  stays: [Stay],
  others: [Stay],
) {
  require every day in start..reported {
    (any stay in stays { includes(stay, day) }) == (any stay in others { includes(stay, day) })
  }

  claim is_covered_on(reported, start, length, stays)
    == is_covered_on(reported, start, length, others)
}
