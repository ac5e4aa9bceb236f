// What each dealership was billed in a calendar month. With no month, that's the present one.
import fields
import time { YearMonth }
import server/backend { Now, ServerZone, User }
import ./access { Viewer }
import ./calendar
import ./dealerships
import ./documents { Document, Line, Money, Shares }
import ./out_of_date { is_out_of_date, is_right_mark }
import ./roles
import ./state { State }

pub data Statement {
  dealership: Text,
  month: YearMonth,
  lines: List<Line>,  // by number
  totals: Shares,
  owed: Money,
  out_of_date: Set<Int>,  // those bills' numbers
}

export query get(
  user: User,
  db: State,
  now: Now,
  zone: ServerZone,
  dealership_id: Text,
  month: YearMonth?,
) -> Statement {
  claim succeeds
    == (access.may_see_rows_of(user, db, dealership_id)
      and db.dealerships.row(dealership_id) is not none)
  claim if succeeds {
    result.month == (month else zone.to_local(now).date.year_month())
      and result.is_right_for(db, dealership_id)
  }

  chosen = month else calendar.today(now, zone).year_month()
  statement(db, access.viewer_for(db, user), dealership_id, chosen)
}

fn statement(db: State, viewer: Viewer, dealership_id: Text, month: YearMonth) -> Statement {
  claim if succeeds {
    result.month == month and result.is_right_for(db, dealership_id)
  }

  due = access.documents_in(db, viewer, dealership_id, month)
  lines = due.map(it => it.line())
  totals = Shares {
    parts: lines.sum(it => it.shares.parts),
    labor: lines.sum(it => it.shares.labor),
    customer: lines.sum(it => it.shares.customer),
  }

  dealership = dealerships.name_of(db, dealership_id)
  Statement {
    dealership,
    month,
    lines,
    totals,
    owed: totals.parts + totals.labor,
    out_of_date: out_of_date_among(db, viewer, due),
  }
}

fn out_of_date_among(db: State, viewer: Viewer, due: [Document]) -> Set<Int> {
  claim are_right_marks(result, db, due)

  Set.of(due.filter(it => is_out_of_date(db, viewer, it)).map(it => it.number))
}

pub data Debt { key dealership_id: Text, dealership: Text, owed: Money, out_of_date_count: Int }

pub Debt is fields.Fields

pub data Overview { month: YearMonth, debts: List<Debt> }

export query overview(
  user: User,
  db: State,
  now: Now,
  zone: ServerZone,
  month: YearMonth?,
) -> Overview {
  claim if succeeds { roles.with_rank(user.role) is :technician | :admin }
  claim if succeeds {
    every debt in result.debts { debt.is_right_for(db, result.month) }
  }

  viewer = access.viewer_for(db, user)
  chosen = month else calendar.today(now, zone).year_month()
  var debts = List<Debt>()
  for shop in access.dealerships_in_overview(db, viewer) {
    Statement { owed, out_of_date, .. } = statement(db, viewer, shop.id, chosen)
    debts.push(Debt {
      dealership_id: shop.id,
      dealership: shop.name,
      owed,
      out_of_date_count: out_of_date.size,
    })
  }

  Overview { month: chosen, debts }
}

// ## What the claims mean by a right answer

spec fn Statement.is_right_for(self, db: State, dealership_id: Text) -> Bool {
  has_each_line = any due: List<Document> {
    access.are_all_documents_in(due, db, dealership_id, @month)
      and @lines.size == due.size
      and are_right_marks(@out_of_date, db, due)
      and every i, line in @lines { line.is_right_for(due[i]) }
  }

  has_each_line
    and @totals.parts == @lines.sum(it => it.shares.parts)
    and @totals.labor == @lines.sum(it => it.shares.labor)
    and @totals.customer == @lines.sum(it => it.shares.customer)
    and @owed == @totals.parts + @totals.labor
}

// These are the numbers of just those documents that are out of date.
spec fn are_right_marks(numbers: Set<Int>, db: State, due: [Document]) -> Bool {
  (every document in due {
    numbers.has(document.number) or is_right_mark(false, db, document)
  })
    and every number in numbers {
      any document in due {
        document.number == number and is_right_mark(true, db, document)
      }
    }
}

spec fn Debt.is_right_for(self, db: State, month: YearMonth) -> Bool {
  any shown: Statement {
    shown.is_right_for(db, @dealership_id)
      and (shown.month, shown.owed, shown.out_of_date.size) == (month, @owed, @out_of_date_count)
  }
}
