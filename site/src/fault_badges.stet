// Who pays for a fault, and whether it has been billed.
import icons { Icon }
import ../../src/coverage { Payer }
import ../../src/documents { Billing }

pub view PayerBadge(payer: Payer) {
  match payer {
    :warranty => <span class="badge success"><Icon name={icons.shield_check}/>"Warranty pays"</span>
    :customer => <span class="badge danger"><Icon name={icons.wallet}/>"Customer pays"</span>
  }
}

pub view BillingMark(billing: Billing) {
  <span class="status billing {tone(billing)}">{billing.label}</span>
}

table tone(billing: Billing) -> Literal {
  :not_closed  => "muted"
  :billed      => "success"
  :out_of_date => "warning"
}
