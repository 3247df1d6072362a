// Loads the records that a bill is divided by. Ties for a leftover cent go by the orders here, so a
// bill always divides the same way.
import sql { Row }
import server/db { Tx }
import ./access { Manager }
import ./apportion { Apartment }
import ./bills { Bill }
import ./measures { Area, Reading }
import ./occupancy { Tenancy }
import ./stretches { Interim }

// An apartment with its reading for the year, but not yet its interim readings or tenancies.
pub data ApartmentRow is Row { id: Int, owner_id: Int, label: Text, area: Area, units: Reading? }

data InterimRow is Row { apartment_id: Int, interim: Interim }
data TenancyRow is Row { apartment_id: Int, tenancy: Tenancy }

pub fn apartment_rows(manager: Manager, edit tx: Tx, bill: Bill) -> List<ApartmentRow> {
  tx.all<ApartmentRow>("""
    select apartment.*, reading.units from {apartments_of(manager, bill)}
    left join {access.readings_for_billing(manager)}
      on reading.apartment_id = apartment.id and reading.year = {bill.year}
    order by apartment.id
    """)
}

// Adds each apartment's interim readings and tenancies. It can have hundreds of each.
pub fn with_history(
  manager: Manager,
  edit tx: Tx,
  bill: Bill,
  rows: [ApartmentRow],
) -> List<Apartment> {
  apartments = apartments_of(manager, bill)
  var interim = tx.all<InterimRow>("""
    select interim_reading.* from {access.interim_for_billing(manager)}
    join {apartments} on apartment.id = interim_reading.apartment_id
    where interim_reading.year = {bill.year}
    order by interim_reading.apartment_id, interim_reading.day
    """)
    .group_by(found => found.apartment_id)

  var tenancies = tx.all<TenancyRow>("""
    select tenancy.* from {access.tenancies(manager)}
    join {apartments} on apartment.id = tenancy.apartment_id
    where tenancy.first_day <= {bill.last_day}
      and (tenancy.last_day is null or tenancy.last_day >= {bill.first_day})
    order by tenancy.first_day
    """)
    .group_by(found => found.apartment_id)

  rows.map(row => Apartment {
    id: row.id,
    owner_id: row.owner_id,
    label: row.label,
    area: row.area,
    reading: row.units,
    interim: (interim.swap_remove(row.id) else []).map(found => found.interim),
    tenancies: (tenancies.swap_remove(row.id) else []).map(found => found.tenancy),
  })
}

fn apartments_of(manager: Manager, bill: Bill) -> access.All<access.Apartments> {
  access.apartments(manager).where("building_id = {bill.building_id}")
}
