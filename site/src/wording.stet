// Phrases that several screens use.
import locale
import time { Date }
import ../../src/documents { Line, Money }
import ../../src/records { Stay }

pub fn days(count: Int) -> Text { count.with_noun("day", "days") }
pub fn months(count: Int) -> Text { count.with_noun("month", "months") }
pub fn money(amount: Money) -> Text { locale.number(amount, decimals: 2) }

pub fn document_name(line: Line) -> Text {
  if line.is_credit_note { "Credit note {line.number}" } else { "Bill {line.number}" }
}

pub fn bills_out_of_date(count: Int) -> Text {
  "{count.with_noun("bill is", "bills are")} out of date"
}

// This counts both ends.
pub fn days_from(first: Date, last: Date) -> Text {
  days(last.day_number() + 1 - first.day_number())
}

pub fn date_range(first: Date, end: Date?) -> Text {
  last = end else return "since {locale.date(first)}"
  if first == last { return locale.date(last) }
  start = locale.date(first, if first.year == last.year { :month_and_day } else { :medium })
  "{start} – {locale.date(last)}"
}

pub fn stay_dates(stay: Stay) -> Text { date_range(stay.arrived_on, stay.left_on) }
