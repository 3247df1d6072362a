// The routes that turn a bill into a statement.
import error
import format
import json { Json }
import sql { Row }
import time { Date }
import server/db { Page, Tx }
import server/http { Created }
import server/row
import server/row_ids { Id }
import server/verbs { Verbs }
import ./access { Bearer, Manager, Statements }
import ./apportion { Apartment, Terms }
import ./bills { Bill }
import ./inputs { Paging }
import ./measures { Area, Reading }
import ./occupancy { Period, Tenancy }
import ./property { Building }
import ./sheet { ApartmentLine, ChargeLine, Sheet, Summary }
import ./stretches { Interim }

// The largest statement has a charge for each day of each of a thousand apartments.
const whole_statement = http.Options { cpu: 10s, time_limit: 3m }

pub fn add_routes(edit router: http.Router<Bearer>) {
  router.with(whole_statement, group => {
    group.query("GET /bills/:id/preview", preview)
    group.change("POST /bills/:id/statements", issue)
    group.query("GET /statements/:id", show_statement)
  })

  router.query("GET /bills/:id/statements", list_statements)
  router.change("POST /statements/:id/withdraw", withdraw)
}

data ApartmentRow is Row { id: Int, owner_id: Int, label: Text, area: Area, units: Reading? }
data InterimRow is Row { apartment_id: Int, interim: Interim }
data TenancyRow is Row { apartment_id: Int, tenancy: Tenancy }

// The database ends a transaction that's idle for 3 s, and a busy machine can take longer than that
// to work out a large statement. Small ones keep that limit, since it's also how soon a lost
// connection lets go of its locks.
fn allow_time_for(edit tx: Tx, apartments: Int) {
  if apartments > 100 {
    _ = tx.one<Text>("select set_config('idle_in_transaction_session_timeout', '30s', true)")
  }
}

// Ties for a leftover cent go by these three orders, so a bill always divides the same way.
fn load_apartments(manager: Manager, edit tx: Tx, bill: Bill) -> List<Apartment> {
  apartments = access.apartments(manager).where("building_id = {bill.building_id}")
  rows = tx.all<ApartmentRow>("""
    select apartment.*, reading.units from {apartments}
    left join {access.readings_for_billing(manager)}
      on reading.apartment_id = apartment.id and reading.year = {bill.year}
    order by apartment.id
    """)
  allow_time_for(edit tx, rows.size)

  var interim = Map<Int, List<Interim>>()
  for found in tx.all<InterimRow>("""
    select interim_reading.* from {access.interim_for_billing(manager)}
    join {apartments} on apartment.id = interim_reading.apartment_id
    where interim_reading.year = {bill.year}
    order by interim_reading.apartment_id, interim_reading.day
    """) {
    interim.get_or_insert(found.apartment_id, []).push(found.interim)
  }

  var tenancies = Map<Int, List<Tenancy>>()
  for found in tx.all<TenancyRow>("""
    select tenancy.* from {access.tenancies(manager)}
    join {apartments} on apartment.id = tenancy.apartment_id
    where tenancy.first_day <= {bill.last_day}
      and (tenancy.last_day is null or tenancy.last_day >= {bill.first_day})
    order by tenancy.first_day
    """) {
    tenancies.get_or_insert(found.apartment_id, []).push(found.tenancy)
  }

  rows.map(row => Apartment {
    id: row.id,
    owner_id: row.owner_id,
    label: row.label,
    area: row.area,
    reading: row.units,
    interim: interim.swap_remove(row.id) else [],
    tenancies: tenancies.swap_remove(row.id) else [],
  })
}

fn sheet_for(manager: Manager, edit tx: Tx, bill: Bill) -> Sheet {
  apartments = load_apartments(manager, edit tx, bill)
  if apartments.is_empty() {
    fail error.conflict("The building has no apartments to charge.", code: "no_apartments")
  }

  terms = Terms {
    period: Period { first_day: bill.first_day, last_day: bill.last_day },
    total: bill.total_cents,
    fixed_percent: bill.fixed_percent,
    estimate_cap: bill.estimate_cap_percent,
    month_weights: bill.month_weights,
  }

  sheet.draw_up(terms, apartments)
}

data IgnoredReading is Json, Row { apartment_id: Int, year: Int, day: Date, units: Reading }

// The interim readings that may have been meant for the bill, but have the wrong year or day for
// it. One is dated in its own year or the one before, so only three years need to be searched.
fn ignored_by(manager: Manager, bill: Bill) -> sql.Rows<IgnoredReading> {
  """
    select apartment_id, year, day, units from {access.interim_for_billing(manager)}
    join {access.apartments(manager)} on apartment.id = interim_reading.apartment_id
    where building_id = {bill.building_id} and year between {bill.year - 1} and {bill.year + 1}
      and (year = {bill.year}) <> (day between {bill.first_day} and {bill.last_day})
    """
}

data Preview is Json {
  sheet: format.Flat<Sheet>,
  ignored_readings: List<IgnoredReading>,
  ignored_count: Int,
}

// Shows what a statement would say if it were issued now, and the readings that it would ignore.
fn preview(manager: Manager, edit tx: Tx, id: Int) -> Preview {
  bill = error.found(tx.find<Bill>(access.bills(manager), id))
  ignored = ignored_by(manager, bill)
  ignored_count = row.required(tx.one<Int>("select count(*) from {ignored} ignored"))
  ignored_readings = tx.all<IgnoredReading>(
    "select * from {ignored} ignored order by apartment_id, day, year limit 200"
  )

  Preview { sheet: format.Flat(sheet_for(manager, edit tx, bill)), ignored_readings, ignored_count }
}

data Heading is Row {
  id: Id<Statements>,
  bill_id: Int,
  issued_by: Int,
  issued_at: Moment,
  withdrawn_at: Moment?,
  summary: Summary,
}

Heading is Json { writes_null = true }
Heading is row_ids.Searchable { skip summary }  // It's part of the same row.

data NewStatement is Row { bill_id: Int, issued_by: Int, summary: Summary }
data NewLine is Row { statement_id: Int, line: ApartmentLine }
data NewCharge is Row { statement_id: Int, charge: ChargeLine }

// Holds the bill, its building's readings and its apartments still until the commit. The tenancies
// are then read by one query, so a statement shows all of the records as they were at one moment.
fn lock_records(manager: Manager, edit tx: Tx, bill_id: Int) -> Bill {
  bill = error.found(tx.find_for_update<Bill>(access.bills(manager), bill_id))

  // Whoever changes a reading or adds an apartment takes this lock too.
  _ = tx.find_for_update<Building>(access.buildings(manager), bill.building_id)
  _ = tx.all<Int>(
    "select id from {access.apartments(manager)} where building_id = {bill.building_id} for share"
  )
  bill
}

// A tenant's charges are numbered in order of id, so they have to be committed in that order.
// Statements that share a tenant therefore take turns, from before their charges get ids.
fn lock_tenants(manager: Manager, edit tx: Tx, charges: [ChargeLine]) {
  ids = Set.of(charges.filter_map(charge => charge.tenant_id)).keys()
  _ = tx.all<Int>(
    "select id from {access.accounts(manager)} where id = any({ids}) order by id for no key update"
  )
}

fn issue(manager: Manager, edit tx: Tx, id: Int) -> Created<Heading> {
  bill = lock_records(manager, edit tx, id)
  Sheet { summary, apartments, charges } = take sheet_for(manager, edit tx, bill)
  lock_tenants(manager, edit tx, charges)

  statements = access.statements(manager)
  tx.insert(statements, NewStatement { bill_id: id, issued_by: manager.account_id, summary })

  heading = row.required(
    tx.one<Heading>("select * from {statements} where bill_id = {id} and withdrawn_at is null")
  )

  statement_id = heading.id.value
  _ = tx.insert_all(access.lines(manager), apartments.map(line => NewLine { statement_id, line }))
  _ = tx.insert_all(
    access.all_charges(manager),
    charges.map(charge => NewCharge { statement_id, charge }),
  )
  Created(heading)
}

fn list_statements(manager: Manager, edit tx: Tx, id: Int, paging: Paging) -> Page<Heading> {
  _ = error.found(tx.find<Bill>(access.bills(manager), id))
  tx.page<Heading>(access.statements(manager).where("bill_id = {id}"), "id", paging.page())
}

data Statement is Json {
  heading: format.Flat<Heading>,
  apartments: List<ApartmentLine>,
  charges: List<ChargeLine>,
}

fn show_statement(manager: Manager, edit tx: Tx, id: Int) -> Statement {
  Statement {
    heading: format.Flat(error.found(tx.find<Heading>(access.statements(manager), id))),
    apartments: tx.all<ApartmentLine>(
      "select * from {access.lines(manager)} where statement_id = {id} order by apartment_id"
    ),
    charges: tx.all<ChargeLine>(
      "select * from {access.all_charges(manager)} where statement_id = {id} order by id"
    ),
  }
}

// A withdrawn statement stays on record, but its charges no longer count, and its bill can be
// corrected and issued again.
fn withdraw(manager: Manager, edit tx: Tx, id: Int) -> Heading {
  statements = access.statements(manager)
  tx.execute(
    "update {statements} set withdrawn_at = now() where id = {id} and withdrawn_at is null"
  )
  error.found(tx.find<Heading>(statements, id))
}
