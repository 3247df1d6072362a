// The routes that turn a bill into a statement. They load its records, have sheet.stet work it out,
// and save or show the result.
import error
import format
import json { Json }
import sql { Row }
import server/db { Page, Tx }
import server/http { Created }
import server/row
import server/row_ids { Id }
import server/verbs { Verbs }
import ./access { Bearer, Manager, Statements }
import ./apportion { Terms }
import ./bills { Bill }
import ./ignored { Ignored }
import ./inputs { Paging }
import ./loading
import ./locks
import ./occupancy { Period }
import ./sheet { ApartmentLine, ChargeLine, Sheet, Summary }

// The largest statement has a charge for each day of each of a thousand apartments.
const whole_statement = http.Options { cpu: 10s, time_limit: 3m }

// The database ends a transaction that's idle for 3 s, and a busy machine can take longer than that
// to work out a large statement. A building of up to this many apartments keeps that limit, since
// it's also how soon a lost connection lets go of its locks.
const most_in_small_building = 100

fn allow_long_idle(edit tx: Tx) {
  _ = tx.one<Text>("select set_config('idle_in_transaction_session_timeout', '30s', true)")
}

pub fn add_routes(edit router: http.Router<Bearer>) {
  router.with(whole_statement, group => {
    group.query("GET /bills/:id/preview", preview)
    group.change("POST /bills/:id/statements", issue)
    group.query("GET /statements/:id", show_statement)
  })

  router.query("GET /bills/:id/statements", list_statements)
  router.change("POST /statements/:id/withdraw", withdraw)
}

fn sheet_for(manager: Manager, edit tx: Tx, bill: Bill) -> Sheet {
  rows = loading.apartment_rows(manager, edit tx, bill)
  if rows.size > most_in_small_building { allow_long_idle(edit tx) }

  apartments = loading.with_history(manager, edit tx, bill, rows)
  if apartments.is_empty() {
    fail error.conflict("The building has no apartments to charge.", code: "no_apartments")
  }

  terms = Terms {
    period: Period { first_day: bill.first_day, last_day: bill.last_day },
    total: bill.total_cents,
    fixed_percent: bill.fixed_percent,
    estimate_cap: bill.estimate_cap_percent,
    month_weights: bill.month_weights,
  }

  sheet.draw_up(terms, apartments)
}

data Preview is Json { sheet: format.Flat<Sheet>, ignored: format.Flat<Ignored> }

// Shows what a statement would say if it were issued now, and the readings that it would ignore.
fn preview(manager: Manager, edit tx: Tx, id: Int) -> Preview {
  bill = error.found(tx.find<Bill>(access.bills(manager), id))
  left_out = ignored.by_bill(manager, edit tx, bill)
  Preview { sheet: format.Flat(sheet_for(manager, edit tx, bill)), ignored: format.Flat(left_out) }
}

data Heading is Row {
  id: Id<Statements>,
  bill_id: Int,
  issued_by: Int,
  issued_at: Moment,
  withdrawn_at: Moment?,
  summary: Summary,
}

Heading is Json { writes_null = true }
Heading is row_ids.Searchable { skip summary }  // It's part of the same row.

data NewStatement is Row { bill_id: Int, issued_by: Int, summary: Summary }
data NewLine is Row { statement_id: Int, line: ApartmentLine }
data NewCharge is Row { statement_id: Int, charge: ChargeLine }

fn issue(manager: Manager, edit tx: Tx, id: Int) -> Created<Heading> {
  bill = locks.lock_records(manager, edit tx, id)
  Sheet { summary, apartments, charges } = take sheet_for(manager, edit tx, bill)
  locks.lock_tenants(manager, edit tx, charges)

  statements = access.statements(manager)
  tx.insert(statements, NewStatement { bill_id: id, issued_by: manager.account_id, summary })

  heading = row.required(
    tx.one<Heading>("select * from {statements} where bill_id = {id} and withdrawn_at is null")
  )

  statement_id = heading.id.value
  _ = tx.insert_all(access.lines(manager), apartments.map(line => NewLine { statement_id, line }))
  _ = tx.insert_all(
    access.all_charges(manager),
    charges.map(charge => NewCharge { statement_id, charge }),
  )
  Created(heading)
}

fn list_statements(manager: Manager, edit tx: Tx, id: Int, paging: Paging) -> Page<Heading> {
  _ = error.found(tx.find<Bill>(access.bills(manager), id))
  tx.page<Heading>(access.statements(manager).where("bill_id = {id}"), "id", paging.page())
}

data Statement is Json {
  heading: format.Flat<Heading>,
  apartments: List<ApartmentLine>,
  charges: List<ChargeLine>,
}

fn show_statement(manager: Manager, edit tx: Tx, id: Int) -> Statement {
  Statement {
    heading: format.Flat(error.found(tx.find<Heading>(access.statements(manager), id))),
    apartments: tx.all<ApartmentLine>(
      "select * from {access.lines(manager)} where statement_id = {id} order by apartment_id"
    ),
    charges: tx.all<ChargeLine>(
      "select * from {access.all_charges(manager)} where statement_id = {id} order by id"
    ),
  }
}

// A withdrawn statement stays on record, but its charges no longer count, and its bill can be
// corrected and issued again.
fn withdraw(manager: Manager, edit tx: Tx, id: Int) -> Heading {
  statements = access.statements(manager)
  tx.execute(
    "update {statements} set withdrawn_at = now() where id = {id} and withdrawn_at is null"
  )
  error.found(tx.find<Heading>(statements, id))
}
