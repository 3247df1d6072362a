// The routes for meter readers. A reading is how much an apartment used in one billing year.
import error
import json { Json }
import sql { Row }
import server/db { Page, Tx }
import server/http
import server/verbs { Verbs }
import ./access { Bearer, Door, Reader }
import ./estimates { Reading }
import ./inputs { Paging, Year }
import ./property { Building }

pub fn add_routes(edit router: http.Router<Bearer>) {
  router.query("GET /buildings/:id/readings/:year", list_readings)
  router.change("PUT /apartments/:id/readings/:year", submit_reading)
  router.change("DELETE /apartments/:id/readings/:year", delete_reading)
}

data EntryRow is Row {
  apartment_id: Int,
  label: Text,
  units: Reading?,
  read_by: Int?,
  submitted_at: Moment?,
}

// `read_by` is left out for a meter reader, since an account's id counts the tenants' accounts too.
data Entry {
  apartment_id: Int,
  label: Text,
  units: Reading?,
  read_by: Int??,
  submitted_at: Moment?,
}

Entry is Json { writes_null = true }

fn EntryRow.shown_to(self, reader: Reader) -> Entry {
  Entry {
    apartment_id: @apartment_id,
    label: @label,
    units: @units,
    read_by: if reader.is_manager { some(@read_by) } else { none },
    submitted_at: @submitted_at,
  }
}

// Lists every apartment, so that a reader sees which are still to be read.
fn list_readings(reader: Reader, edit tx: Tx, id: Int, year: Year, paging: Paging) -> Page<Entry> {
  _ = error.found(tx.find<Building>(access.buildings_to_read(reader), id))
  entries: sql.Rows<EntryRow> = """
    select door.id as apartment_id, door.label, reading.units, reading.read_by, reading.submitted_at
    from {access.doors(reader)} door
    left join {access.readings(reader)} on reading.apartment_id = door.id and reading.year = {year}
    where door.building_id = {id}
    """
  page = tx.page<EntryRow>(entries, "apartment_id", paging.page())
  Page { items: page.items.map(entry => entry.shown_to(reader)), next: page.next }
}

data NewReading is Json { units: Reading }

// The database refuses a change to a reading once that year's statement has been issued.
fn submit_reading(reader: Reader, edit tx: Tx, id: Int, year: Year, new: NewReading) {
  _ = error.found(tx.find<Door>(access.doors(reader), id))
  tx.execute("""
    insert into {access.readings(reader)} (apartment_id, year, units, read_by)
    values ({id}, {year}, {new.units}, {reader.account_id})
    on conflict (apartment_id, year) do update
    set units = excluded.units, read_by = excluded.read_by, submitted_at = now()
    """)
}

fn delete_reading(reader: Reader, edit tx: Tx, id: Int, year: Year) {
  tx.must_change(
    "delete from {access.readings(reader)} where apartment_id = {id} and year = {year}"
  )
}
