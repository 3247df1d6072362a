// The routes for meter readers. A reading is how much an apartment used in one billing year, and
// an interim reading is how much of that it had used by the end of some day.
import error
import format
import json { Json }
import sql { Row }
import time { Date }
import server/db { Page, Tx }
import server/http
import server/verbs { Verbs }
import ./access { Bearer, Door, Reader }
import ./inputs { Day, Paging, Year }
import ./measures { Reading }
import ./property { Building }

pub fn add_routes(edit router: http.Router<Bearer>) {
  // The largest page has two years of daily readings for each of 200 apartments.
  router.with(http.Options { cpu: 2s }, group => {
    group.query("GET /buildings/:id/readings/:year", list_readings)
  })

  router.change("PUT /apartments/:id/readings/:year", submit_reading)
  router.change("DELETE /apartments/:id/readings/:year", delete_reading)
  router.change("PUT /apartments/:id/readings/:year/:day", submit_interim)
  router.change("DELETE /apartments/:id/readings/:year/:day", delete_interim)
}

// A reading of either kind, with who sent it and when. All three are none if it's missing, and the
// last two for an interim reading from before they were recorded.
data Submission is Row { units: Reading?, read_by: Int?, submitted_at: Moment? }

data SubmissionView { units: Reading?, read_by: Int??, submitted_at: Moment? }
SubmissionView is Json { writes_null = true }

// `read_by` is left out for a meter reader, since an account's id counts the tenants' accounts too.
fn Submission.shown_to(self, reader: Reader) -> format.Flat<SubmissionView> {
  read_by: Int?? = if reader.is_manager { some(@read_by) } else { none }
  format.Flat(SubmissionView { units: @units, read_by, submitted_at: @submitted_at })
}

data EntryRow is Row { apartment_id: Int, label: Text, submission: Submission }
data InterimEntryRow is Row { apartment_id: Int, day: Date, submission: Submission }

data Entry is Json {
  apartment_id: Int,
  label: Text,
  submission: format.Flat<SubmissionView>,
  interim: List<InterimEntry>,
}

data InterimEntry is Json { day: Date, submission: format.Flat<SubmissionView> }

fn EntryRow.shown_to(self, reader: Reader, interim: [InterimEntryRow]) -> Entry {
  Entry {
    apartment_id: @apartment_id,
    label: @label,
    submission: @submission.shown_to(reader),
    interim: interim.map(row => InterimEntry {
      day: row.day,
      submission: row.submission.shown_to(reader),
    }),
  }
}

// Lists every apartment, so that a reader sees which are still to be read.
fn list_readings(reader: Reader, edit tx: Tx, id: Int, year: Year, paging: Paging) -> Page<Entry> {
  _ = error.found(tx.find<Building>(access.buildings_to_read(reader), id))
  entries: sql.Rows<EntryRow> = """
    select door.id as apartment_id, door.label, reading.units, reading.read_by, reading.submitted_at
    from {access.doors(reader)} door
    left join {access.readings(reader)} on reading.apartment_id = door.id and reading.year = {year}
    where door.building_id = {id}
    """
  page = tx.page<EntryRow>(entries, "apartment_id", paging.page())
  ids = page.items.map(entry => entry.apartment_id)
  var interim = tx.all<InterimEntryRow>("""
    select * from {access.interim_readings(reader)}
    where apartment_id = any({ids}) and year = {year} order by apartment_id, day
    """)
    .group_by(row => row.apartment_id)

  items = page.items.map(entry => {
    entry.shown_to(reader, interim.swap_remove(entry.apartment_id) else [])
  })

  Page { items, next: page.next }
}

data NewReading is Json { units: Reading }

// The database refuses a change to a reading of either kind once that year's statement has been
// issued, or if it would make the apartment's readings fall.
fn submit_reading(reader: Reader, edit tx: Tx, id: Int, year: Year, new: NewReading) {
  _ = error.found(tx.find<Door>(access.doors(reader), id))
  tx.execute("""
    insert into {access.readings(reader)} (apartment_id, year, units, read_by)
    values ({id}, {year}, {new.units}, {reader.account_id})
    on conflict (apartment_id, year) do update
    set units = excluded.units, read_by = excluded.read_by, submitted_at = now()
    """)
}

fn delete_reading(reader: Reader, edit tx: Tx, id: Int, year: Year) {
  tx.must_change(
    "delete from {access.readings(reader)} where apartment_id = {id} and year = {year}"
  )
}

// The day doesn't depend on any bill or tenancy, since a refusal would tell a reader about those.
fn interim_day(day: Date, year: Year) -> Day {
  if day.year >= 1 and year - 1 <= day.year <= year { return day }
  fail error.with_field(error.bad_request("must be a day of that year or the one before"), "day")
}

fn submit_interim(reader: Reader, edit tx: Tx, id: Int, year: Year, day: Date, new: NewReading) {
  _ = error.found(tx.find<Door>(access.doors(reader), id))
  tx.execute("""
    insert into {access.interim_readings(reader)}
      (apartment_id, year, day, units, read_by, submitted_at)
    values ({id}, {year}, {interim_day(day, year)}, {new.units}, {reader.account_id}, now())
    on conflict (apartment_id, year, day) do update
    set units = excluded.units, read_by = excluded.read_by, submitted_at = now()
    """)
}

fn delete_interim(reader: Reader, edit tx: Tx, id: Int, year: Year, day: Date) {
  tx.must_change("""
    delete from {access.interim_readings(reader)}
    where apartment_id = {id} and year = {year} and day = {interim_day(day, year)}
    """)
}
