// The locks that issuing a statement takes, in order. Changes run at read committed, so nothing
// else holds its records still. races.tests tries them.
import error
import server/db { Tx }
import ./access { Manager }
import ./bills { Bill }
import ./property { Building }
import ./sheet { ChargeLine }

// Holds the bill, its building's readings and its apartments still until the commit. The tenancies
// are then read by one query, so a statement shows all of the records as they were at one moment.
pub fn lock_records(manager: Manager, edit tx: Tx, bill_id: Int) -> Bill {
  bill = error.found(tx.find_for_update<Bill>(access.bills(manager), bill_id))

  // Whoever changes a reading or adds an apartment takes this lock too.
  _ = tx.find_for_update<Building>(access.buildings(manager), bill.building_id)
  _ = tx.all<Int>(
    "select id from {access.apartments(manager)} where building_id = {bill.building_id} for share"
  )
  bill
}

// A tenant's charges are numbered in order of id, so they have to be committed in that order.
// Statements that share a tenant therefore take turns, from before their charges get ids.
pub fn lock_tenants(manager: Manager, edit tx: Tx, charges: [ChargeLine]) {
  ids = Set.of(charges.filter_map(charge => charge.tenant_id)).keys()
  _ = tx.all<Int>(
    "select id from {access.accounts(manager)} where id = any({ids}) order by id for no key update"
  )
}
