// What each dealership was billed in a calendar month. With no month, that's the present one.
import fields
import time { YearMonth }
import server/backend { Now, ServerZone, User }
import ./access { Viewer }
import ./calendar
import ./dealerships
import ./documents { Line, Money, Shares }
import ./state { State }

pub data Statement {
  dealership: Text,
  month: YearMonth,
  lines: List<Line>,  // by number
  totals: Shares,
  owed: Money,
}

export query get(
  user: User,
  db: State,
  now: Now,
  zone: ServerZone,
  dealership_id: Text,
  month: YearMonth?,
) -> Statement {
  chosen = month else calendar.today(now, zone).year_month()
  statement(db, access.viewer_for(db, user), dealership_id, chosen)
}

fn statement(db: State, viewer: Viewer, dealership_id: Text, month: YearMonth) -> Statement {
  lines = access.documents_in(db, viewer, dealership_id, month).map(it => it.line())
  totals = Shares {
    parts: lines.sum(it => it.shares.parts),
    labor: lines.sum(it => it.shares.labor),
    customer: lines.sum(it => it.shares.customer),
  }

  dealership = dealerships.name_of(db, dealership_id)
  Statement { dealership, month, lines, totals, owed: totals.parts + totals.labor }
}

pub data Debt { key dealership_id: Text, dealership: Text, owed: Money }

pub Debt is fields.Fields

pub data Overview { month: YearMonth, debts: List<Debt> }

export query overview(
  user: User,
  db: State,
  now: Now,
  zone: ServerZone,
  month: YearMonth?,
) -> Overview {
  viewer = access.viewer_for(db, user)
  chosen = month else calendar.today(now, zone).year_month()
  var debts = List<Debt>()
  for shop in access.dealerships_in_overview(db, viewer) {
    owed = statement(db, viewer, shop.id, chosen).owed
    debts.push(Debt { dealership_id: shop.id, dealership: shop.name, owed })
  }

  Overview { month: chosen, debts }
}
