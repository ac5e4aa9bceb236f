// How much of a warranty is left, and how its end date was reached.
import locale
import time { Date }
import ../../src/coverage { Coverage, Standing, Status, Step }
import ./wording

pub view CoverageCard(title: Str, sold_on: Date, coverage: Coverage, standing: Standing) {
  <article class="card coverage" aria-label={title}>
    <header>
      <h2>{title}</h2>
      <span class="badge {tone(standing.status)}">{standing.status.label}</span>
    </header>
    if standing.status is :not_included {
      <p class="muted">"The sale came with no warranty for this."</p>
    } else {
      <p class="remaining" class.muted={standing.status is :ended}>{remaining(standing)}</p>
      <Working sold_on={sold_on} coverage={coverage}/>
    }
  </article>
}

pub table tone(status: Status) -> Literal {
  :covered                => "success"
  :ending_soon            => "warning"
  :ended or :not_included => "muted"
}

pub fn remaining(standing: Standing) -> Text {
  match standing.days_left {
    0 => "Ended yesterday"
    1 => "Ends today"
    left if left > 0 => "{wording.days(left)} left"
    left => "Ended {wording.days(1 - left)} ago"
  }
}

// The sum that gives an end date, with a line for each stay.
pub view Working(sold_on: Date, coverage: Coverage, is_for_report: Bool = false) {
  <ol class="working">
    <li>
      <span>"{wording.months(coverage.months)} from {locale.date(sold_on)}"</span>
      <span class="date">{locale.date(coverage.original_end)}</span>
    </li>
    for i, step in coverage.steps key i {
      <li>
        <span>"Workshop, {wording.date_range(step.first, step.last)}"</span>
        <span class="added" class.nothing={step.added == 0}>"+{wording.days(step.added)}"</span>
        <span class="date">{locale.date(step.ends_on)}</span>
        if step.last is none { <small>"Still in the workshop"</small> }
        if is_for_report and is_cut_short(step) {
          <small>"Only the days before the report count"</small>
        }
        if shortfall(step) is some(reason) { <small>{reason}</small> }
      </li>
    }
    <li class="total">
      <span>
        if is_for_report { "End date when reported" } else { "Last covered day" }
      </span>
      <span class="date">{locale.date(coverage.ends_on)}</span>
    </li>
  </ol>
}

// Whether only its first days count. Of a stay that began too late, none do.
fn is_cut_short(step: Step) -> Bool {
  if step.is_too_late { return false }
  last = step.last else return true
  step.days < last.day_number() + 1 - step.first.day_number()
}

// Says why a stay didn't add all of its days.
fn shortfall(step: Step) -> Text? {
  spec overlap = step.days - step.added
  claim (result == "Began after the coverage had ended") == step.is_too_late
  claim (result is none) == (not step.is_too_late and overlap == 0)
  claim if not step.is_too_late and overlap > 0 {
    result == "Overlaps an earlier stay by {wording.days(overlap)}"
  }

  if step.is_too_late { return "Began after the coverage had ended" }
  if step.added == step.days { return none }
  "Overlaps an earlier stay by {wording.days(step.days - step.added)}"
}
