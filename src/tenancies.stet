// The routes that say who rents an apartment, and when. The database refuses two tenancies that
// share a day.
import error
import json { Json }
import sql { Row }
import time { Date }
import server/db { Page, Tx }
import server/http { Created }
import server/row
import server/verbs { Verbs }
import ./access { Bearer, Manager, Role }
import ./inputs { Day, Paging }
import ./property { Apartment }

pub fn add_routes(edit router: http.Router<Bearer>) {
  router.change("POST /apartments/:id/tenancies", add_tenancy)
  router.query("GET /apartments/:id/tenancies", list_tenancies)
  router.change("PUT /tenancies/:id", replace_tenancy)
  router.change("DELETE /tenancies/:id", delete_tenancy)
}

data NewTenancy is Json { tenant_id: Int, first_day: Day, last_day: Day? }

data Tenancy is Row { id: Int, apartment_id: Int, tenant_id: Int, first_day: Date, last_day: Date? }
Tenancy is Json { writes_null = true }

fn check_tenancy(manager: Manager, edit tx: Tx, new: NewTenancy) {
  if new.last_day is some(last_day) and last_day < new.first_day {
    fail error.with_field(error.bad_request("can't be before first_day"), "last_day")
  }

  role = tx.one<Role>("select role from {access.accounts(manager)} where id = {new.tenant_id}")
  if role != :tenant {
    fail error.with_field(error.bad_request("isn't a tenant's account"), "tenant_id")
  }
}

fn add_tenancy(manager: Manager, edit tx: Tx, id: Int, new: NewTenancy) -> Created<Tenancy> {
  _ = error.found(tx.find<Apartment>(access.apartments(manager), id))
  check_tenancy(manager, edit tx, new)
  Created(row.required(tx.execute_one<Tenancy>("""
    insert into {access.tenancies(manager)} (apartment_id, tenant_id, first_day, last_day)
    values ({id}, {new.tenant_id}, {new.first_day}, {new.last_day}) returning *
    """)))
}

fn list_tenancies(manager: Manager, edit tx: Tx, id: Int, paging: Paging) -> Page<Tenancy> {
  _ = error.found(tx.find<Apartment>(access.apartments(manager), id))
  tenancies = access.tenancies(manager).where("apartment_id = {id}")
  tx.page<Tenancy>(tenancies, "first_day, id", paging.page())
}

fn replace_tenancy(manager: Manager, edit tx: Tx, id: Int, new: NewTenancy) -> Tenancy {
  check_tenancy(manager, edit tx, new)
  error.found(tx.execute_one<Tenancy>("""
    update {access.tenancies(manager)}
    set tenant_id = {new.tenant_id}, first_day = {new.first_day}, last_day = {new.last_day}
    where id = {id} returning *
    """))
}

fn delete_tenancy(manager: Manager, edit tx: Tx, id: Int) {
  tx.must_change("delete from {access.tenancies(manager)} where id = {id}")
}
