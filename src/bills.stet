// The routes for a building's heating bills. A bill belongs to the year in which its period ends.
import error
import json { Json }
import sql { Row }
import time { Date }
import server/db { Page, Tx }
import server/http { Created }
import server/row
import server/verbs { Verbs }
import ./access { Bearer, Manager }
import ./inputs { Day, Paging }
import ./money { Cents, Percent }
import ./property { Building }
import ./seasons { MonthWeights }

pub fn add_routes(edit router: http.Router<Bearer>) {
  router.change("POST /buildings/:id/bills", add_bill)
  router.query("GET /buildings/:id/bills", list_bills)
  router.change("PUT /bills/:id", replace_bill)
  router.change("DELETE /bills/:id", delete_bill)
}

data NewBill is Json {
  first_day: Day,
  last_day: Day,
  total_cents: Cents,
  fixed_percent: Percent,
  estimate_cap_percent: Percent,
  month_weights: MonthWeights?,
}

pub data Bill is Row {
  id: Int,
  building_id: Int,
  year: Int,
  first_day: Date,
  last_day: Date,
  total_cents: Cents,
  fixed_percent: Percent,
  estimate_cap_percent: Percent,
  month_weights: MonthWeights?,
}

pub Bill is Json { writes_null = true }

fn check_period(new: NewBill) {
  if not (0 <= time.days_between(new.first_day, new.last_day) < 366) {
    fail error.with_field(error.bad_request("must end a period of 1 to 366 days"), "last_day")
  }
}

type WeightsColumn {}

// A statement can't be given an optional list.
fn weights_of(new: NewBill) -> sql.Fragment<WeightsColumn> {
  if new.month_weights is some(weights) { "{weights}::integer[]" } else { "null" }
}

fn add_bill(manager: Manager, edit tx: Tx, id: Int, new: NewBill) -> Created<Bill> {
  _ = error.found(tx.find<Building>(access.buildings(manager), id))
  check_period(new)
  Created(row.required(tx.execute_one<Bill>("""
    insert into {access.bills(manager)}
      (building_id, first_day, last_day, total_cents, fixed_percent, estimate_cap_percent,
        month_weights)
    values ({id}, {new.first_day}, {new.last_day}, {new.total_cents}, {new.fixed_percent},
      {new.estimate_cap_percent}, {weights_of(new)})
    returning *
    """)))
}

fn list_bills(manager: Manager, edit tx: Tx, id: Int, paging: Paging) -> Page<Bill> {
  _ = error.found(tx.find<Building>(access.buildings(manager), id))
  tx.page<Bill>(access.bills(manager).where("building_id = {id}"), "year, id", paging.page())
}

fn replace_bill(manager: Manager, edit tx: Tx, id: Int, new: NewBill) -> Bill {
  check_period(new)
  error.found(tx.execute_one<Bill>("""
    update {access.bills(manager)}
    set first_day = {new.first_day}, last_day = {new.last_day}, total_cents = {new.total_cents},
      fixed_percent = {new.fixed_percent}, estimate_cap_percent = {new.estimate_cap_percent},
      month_weights = {weights_of(new)}
    where id = {id} returning *
    """))
}

fn delete_bill(manager: Manager, edit tx: Tx, id: Int) {
  tx.must_change("delete from {access.bills(manager)} where id = {id}")
}
