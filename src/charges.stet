// The routes that show who owes what. They count only the statements that are in force.
import json { Json }
import sql { Row }
import server/db { Page }
import server/http
import server/verbs { Verbs }
import ./access { AccountHolder, Bearer, Manager }
import ./inputs { Paging, Year }
import ./measures { Area, Units }
import ./settlement { StretchShare }
import ./sheet { Summary }

pub fn add_routes(edit router: http.Router<Bearer>) {
  router.read("GET /my/charges", list_own_charges)
  router.read("GET /vacancy-charges/:year", list_vacancy_totals)
}

// The share of the whole apartment, for the whole period.
pub data OwnApartment {
  label: Text,
  area: Area,
  units: Units?,
  is_estimated: Bool,
  fixed_cents: Int,
  variable_cents: Int,
}

pub OwnApartment is Json { writes_null = true }

pub OwnApartment is Row {
  fixed_cents as "line_fixed"
  variable_cents as "line_variable"
}

// A tenant's charge, with the figures that it came from. It names no other apartment or person.
pub data OwnCharge is Json {
  number: Int,
  issued_at: Moment,
  year: Int,
  building: Text,
  days: Int,
  fixed_cents: Int,
  variable_cents: Int,
  total_cents: Int,
  stretches: json.AsText<List<StretchShare>>,
  apartment: OwnApartment,
  summary: Summary,
}

// The summary has the columns with the plain names.
pub OwnCharge is Row {
  fixed_cents as "charge_fixed"
  variable_cents as "charge_variable"
  total_cents as "charge_total"
}

fn list_own_charges(caller: AccountHolder, paging: Paging) -> Page<OwnCharge> {
  db.page<OwnCharge>(access.own_charges(caller), "number desc", paging.page())
}

data VacancyTotal is Json, Row {
  owner_id: Int,
  name: Text,
  buildings: Int,
  vacant_days: Int,
  fixed_cents: Int,
  variable_cents: Int,
  total_cents: Int,
}

// Totals each owner's charges over all buildings, in one query. Owners with none are left out.
fn list_vacancy_totals(manager: Manager, year: Year, paging: Paging) -> Page<VacancyTotal> {
  totals: sql.Rows<VacancyTotal> = """
    select owner.id as owner_id, owner.name, count(distinct bill.building_id) as buildings,
      sum(charge.days) as vacant_days,
      sum(charge.fixed_cents)::bigint as fixed_cents,
      sum(charge.variable_cents)::bigint as variable_cents,
      sum(charge.total_cents)::bigint as total_cents
    from {access.owners(manager)}
    join {access.all_charges(manager)} on charge.owner_id = owner.id
    join {access.statements(manager)} on statement.id = charge.statement_id
    join {access.bills(manager)} on bill.id = statement.bill_id
    where bill.year = {year} and statement.withdrawn_at is null
    group by owner.id, owner.name
    """
  db.page<VacancyTotal>(totals, "owner_id", paging.page())
}
