// The routes that show who owes what. They count only the statements that are in force.
import json { Json }
import sql { Row }
import server/db { Page }
import server/http { SignedIn }
import server/verbs { Verbs }
import ./access
import ./estimates { Area, Units }
import ./inputs { Paging }
import ./sheet { Summary }

pub fn add_routes(edit router: http.Router<Text>) {
  router.read("GET /my/charges", list_own_charges)
}

// The share of the whole apartment, for the whole period.
pub data OwnApartment {
  label: Text,
  area: Area,
  units: Units?,
  is_estimated: Bool,
  fixed_cents: Int,
  variable_cents: Int,
}

pub OwnApartment is Json { writes_null = true }

pub OwnApartment is Row {
  fixed_cents as "line_fixed"
  variable_cents as "line_variable"
}

// A tenant's charge, with the figures that it came from. It names no other apartment or person.
pub data OwnCharge is Json {
  id: Int,
  statement_id: Int,
  issued_at: Moment,
  year: Int,
  building: Text,
  days: Int,
  fixed_cents: Int,
  variable_cents: Int,
  total_cents: Int,
  apartment: OwnApartment,
  summary: Summary,
}

// The summary has the columns with the plain names.
pub OwnCharge is Row {
  fixed_cents as "charge_fixed"
  variable_cents as "charge_variable"
  total_cents as "charge_total"
}

fn list_own_charges(caller: SignedIn<Text>, paging: Paging) -> Page<OwnCharge> {
  db.page<OwnCharge>(access.own_charges(caller), "id desc", paging.page())
}
