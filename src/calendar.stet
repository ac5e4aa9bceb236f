// The repair desk's date, which goes by the server's time zone.
import calls
import time { Date }
import server/backend { ServerZone }

pub fn today(now: Moment, zone: ServerZone) -> Date { zone.to_local(now).date }

// `event` begins a sentence, as in "A sale".
pub fn check_has_happened(event: Str, date: Date, current_date: Date) {
  if date > current_date { fail calls.invalid("{event} can't be dated after today.") }
}
