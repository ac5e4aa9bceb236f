// What each dealership was billed in a calendar month. With no month, that's the present one.
import fields
import time { YearMonth }
import server/backend { Now, ServerZone, User }
import ./access { Viewer }
import ./calendar
import ./dealerships
import ./documents { Document, Line, Money, Shares }
import ./roles
import ./state { State }

pub data Statement {
  dealership: Text,
  month: YearMonth,
  lines: List<Line>,  // by number
  totals: Shares,
  owed: Money,
}

export query get(
  user: User,
  db: State,
  now: Now,
  zone: ServerZone,
  dealership_id: Text,
  month: YearMonth?,
) -> Statement {
  claim succeeds
    == (access.may_see_rows_of(user, db, dealership_id)
      and db.dealerships.row(dealership_id) is not none)
  claim if succeeds {
    result.month == (month else zone.to_local(now).date.year_month())
      and result.is_right_for(db, dealership_id)
  }

  chosen = month else calendar.today(now, zone).year_month()
  statement(db, access.viewer_for(db, user), dealership_id, chosen)
}

fn statement(db: State, viewer: Viewer, dealership_id: Text, month: YearMonth) -> Statement {
  claim if succeeds {
    result.month == month and result.is_right_for(db, dealership_id)
  }

  lines = access.documents_in(db, viewer, dealership_id, month).map(it => it.line())
  totals = Shares {
    parts: lines.sum(it => it.shares.parts),
    labor: lines.sum(it => it.shares.labor),
    customer: lines.sum(it => it.shares.customer),
  }

  dealership = dealerships.name_of(db, dealership_id)
  Statement { dealership, month, lines, totals, owed: totals.parts + totals.labor }
}

pub data Debt { key dealership_id: Text, dealership: Text, owed: Money }

pub Debt is fields.Fields

pub data Overview { month: YearMonth, debts: List<Debt> }

export query overview(
  user: User,
  db: State,
  now: Now,
  zone: ServerZone,
  month: YearMonth?,
) -> Overview {
  claim if succeeds { roles.with_rank(user.role) is :technician | :admin }
  claim if succeeds {
    every debt in result.debts { debt.is_right_for(db, result.month) }
  }

  viewer = access.viewer_for(db, user)
  chosen = month else calendar.today(now, zone).year_month()
  var debts = List<Debt>()
  for shop in access.dealerships_in_overview(db, viewer) {
    owed = statement(db, viewer, shop.id, chosen).owed
    debts.push(Debt { dealership_id: shop.id, dealership: shop.name, owed })
  }

  Overview { month: chosen, debts }
}

// ## What the claims mean by a right answer

spec fn Statement.is_right_for(self, db: State, dealership_id: Text) -> Bool {
  has_each_line = any due: List<Document> {
    access.are_all_documents_in(due, db, dealership_id, @month)
      and @lines.size == due.size
      and every i, line in @lines { line.is_right_for(due[i]) }
  }

  has_each_line
    and @totals.parts == @lines.sum(it => it.shares.parts)
    and @totals.labor == @lines.sum(it => it.shares.labor)
    and @totals.customer == @lines.sum(it => it.shares.customer)
    and @owed == @totals.parts + @totals.labor
}

spec fn Debt.is_right_for(self, db: State, month: YearMonth) -> Bool {
  any shown: Statement {
    shown.is_right_for(db, @dealership_id) and (shown.month, shown.owed) == (month, @owed)
  }
}
