// Finds the interim readings that a bill ignores, for its preview. That's rule 12 in NOTES.md.
import json { Json }
import sql { Row }
import time { Date }
import server/db { Tx }
import server/row
import ./access { Manager }
import ./bills { Bill }
import ./measures { Reading }

pub data IgnoredReading is Json, Row { apartment_id: Int, year: Int, day: Date, units: Reading }

// The first 200 of them, and how many there are in all.
pub data Ignored is Json { ignored_readings: List<IgnoredReading>, ignored_count: Int }

// The interim readings that may have been meant for the bill, but have the wrong year or day for
// it. One is dated in its own year or the one before, so only three years need to be searched.
fn rows_for(manager: Manager, bill: Bill) -> sql.Rows<IgnoredReading> {
  """
    select apartment_id, year, day, units from {access.interim_for_billing(manager)}
    join {access.apartments(manager)} on apartment.id = interim_reading.apartment_id
    where building_id = {bill.building_id} and year between {bill.year - 1} and {bill.year + 1}
      and (year = {bill.year}) <> (day between {bill.first_day} and {bill.last_day})
    """
}

pub fn by_bill(manager: Manager, edit tx: Tx, bill: Bill) -> Ignored {
  ignored = rows_for(manager, bill)
  ignored_count = row.required(tx.one<Int>("select count(*) from {ignored} ignored"))
  ignored_readings = tx.all<IgnoredReading>(
    "select * from {ignored} ignored order by apartment_id, day, year limit 200"
  )

  Ignored { ignored_readings, ignored_count }
}
