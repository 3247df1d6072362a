// The routes that turn a bill into a statement.
import error
import sql { Row }
import server/db { Tx }
import server/http
import server/verbs { Verbs }
import ./access { Manager }
import ./apportion { Apartment, Terms }
import ./bills { Bill }
import ./estimates { Area, Reading }
import ./occupancy { Period, Tenancy }
import ./sheet { Sheet }

pub fn add_routes(edit router: http.Router<Text>) {
  router.query("GET /bills/:id/preview", preview)
}

data ApartmentRow is Row { id: Int, owner_id: Int, label: Text, area: Area, units: Reading? }
data TenancyRow is Row { apartment_id: Int, tenancy: Tenancy }

// Ties for a leftover cent go by these two orders, so a bill always divides the same way.
fn load_apartments(manager: Manager, edit tx: Tx, bill: Bill) -> List<Apartment> {
  apartments = access.apartments(manager).where("building_id = {bill.building_id}")
  rows = tx.all<ApartmentRow>("""
    select apartment.*, reading.units from {apartments}
    left join {access.readings_for_billing(manager)}
      on reading.apartment_id = apartment.id and reading.year = {bill.year}
    order by apartment.id
    """)

  var tenancies = Map<Int, List<Tenancy>>()
  for found in tx.all<TenancyRow>("""
    select tenancy.* from {access.tenancies(manager)}
    join {apartments} on apartment.id = tenancy.apartment_id
    where tenancy.first_day <= {bill.last_day}
      and (tenancy.last_day is null or tenancy.last_day >= {bill.first_day})
    order by tenancy.first_day
    """) {
    tenancies.get_or_insert(found.apartment_id, []).push(found.tenancy)
  }

  rows.map(row => Apartment {
    id: row.id,
    owner_id: row.owner_id,
    label: row.label,
    area: row.area,
    reading: row.units,
    tenancies: tenancies.swap_remove(row.id) else [],
  })
}

fn sheet_for(manager: Manager, edit tx: Tx, bill_id: Int) -> Sheet {
  bill = error.found(tx.find<Bill>(access.bills(manager), bill_id))
  apartments = load_apartments(manager, edit tx, bill)
  if apartments.is_empty() {
    fail error.conflict("The building has no apartments to charge.", code: "no_apartments")
  }

  terms = Terms {
    period: Period { first_day: bill.first_day, last_day: bill.last_day },
    total: bill.total_cents,
    fixed_percent: bill.fixed_percent,
    estimate_cap: bill.estimate_cap_percent,
  }

  sheet.draw_up(terms, apartments)
}

// Shows what a statement would say if it were issued now.
fn preview(manager: Manager, edit tx: Tx, id: Int) -> Sheet { sheet_for(manager, edit tx, id) }
