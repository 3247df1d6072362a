// Who is calling, and which rows they may reach. A SQL statement takes each table from one of these
// functions, and each of them asks for a caller who may use those rows.
part ended_tokens

import error
import json { Json }
import keys
import sql { Row }
import server/auth
import server/db { Tx }
import server/http { SignedIn }
import server/row_ids { Id }
import server/tables
import server/verbs
import ./charges { OwnCharge }

// ## Callers

// In order of rank, since the library knows a role by its number.
pub type Role = tenant | reader | manager
pub Role is Json
pub Role is Row

// Whose token a request has. The admin's is a setting. Every other is stored, as its hash.
pub type Bearer { account_id: Int, token_hash: [u8; 32]? }

// The first migration adds this account, which is a manager.
const admin_id = 1

data TokenOwner is Row { id: Int, role: Role }

pub fn sign_in(request: http.SignInRequest, admin_token: keys.Key) -> auth.SignIn<Bearer> {
  proof = auth.verify_key("ADMIN_TOKEN", request.bearer(), admin_token) catch e {
    return auth.key_unavailable(e)
  }

  if proof is not none {
    return auth.by_proof_lookup_with_id(
      proof,
      _ => :found(Bearer { account_id: admin_id, token_hash: none }, Int(Role.manager)),
      bearer => "{bearer.account_id}",
    )
  }

  auth.by_hash_with_id(
    request.bearer(),
    hash => {
      owner = Accounts.whole().find_by_token<TokenOwner>("token_hash", hash) else return :unknown
      :found(Bearer { account_id: owner.id, token_hash: hash }, Int(owner.role))
    },
    bearer => "{bearer.account_id}",
  )
}

// Someone whose role is at least `least`, and whose token is still in force.
pub check Caller<least> { pub account_id: Int, pub is_manager: Bool }

pub type AccountHolder = Caller<0>
pub type Reader = Caller<1>  // A manager may do all that a meter reader can.
pub type Manager = Caller<2>
claim (Int(Role.tenant), Int(Role.reader), Int(Role.manager)) == (0, 1, 2)

pub Caller<least> is verbs.Caller<Bearer> {
  role = least
  checks = ["token in force"]

  fn admit(take by: SignedIn<Bearer>, _given: (), edit tx: Tx) -> Caller<least> {
    hold_token(edit tx, by.id)
    Caller { account_id: by.id.account_id, is_manager: by.role == Int(Role.manager) }
  }
}

// ## Tables
// A change that replies with a row's text needs that row's `Id`, which a line for `row_ids.Table`
// allows.

pub type Accounts {}

Accounts is tables.Shared {
  name = "account"
  fixed = ["role"]
}

pub Accounts is row_ids.Table {
  Key = Int
  fn column() -> row_ids.Column { Accounts.whole().ids_in("id") }
}

pub type Owners {}
Owners is tables.Shared { name = "owner" }

pub Owners is row_ids.Table {
  Key = Int
  fn column() -> row_ids.Column { Owners.whole().ids_in("id") }
}

pub type Buildings {}
Buildings is tables.Shared { name = "building" }

pub Buildings is row_ids.Table {
  Key = Int
  fn column() -> row_ids.Column { Buildings.whole().ids_in("id") }
}

pub type Apartments {}

Apartments is tables.Shared {
  name = "apartment"
  fixed = ["building_id"]
}

pub Apartments is row_ids.Table {
  Key = Int
  fn column() -> row_ids.Column { Apartments.whole().ids_in("id") }
}

pub type Tenancies {}

Tenancies is tables.Shared {
  name = "tenancy"
  fixed = ["apartment_id"]
}

pub type Readings {}

Readings is tables.Shared {
  name = "reading"
  fixed = ["apartment_id", "year"]
}

pub type InterimReadings {}

InterimReadings is tables.Shared {
  name = "interim_reading"
  fixed = ["apartment_id", "year", "day"]
}

pub type Bills {}

Bills is tables.Shared {
  name = "bill"
  fixed = ["building_id"]
}

pub type Statements {}
Statements is tables.Shared { name = "statement" }

pub Statements is row_ids.Table {
  Key = Int
  fn column() -> row_ids.Column { Statements.whole().ids_in("id") }
}

fn statements_in_force() -> sql.Rows<Statements> {
  Statements.rows().where("withdrawn_at is null").read_only()
}

pub type Lines {}
Lines is tables.Shared { name = "statement_line" }

pub type Charges {}
Charges is tables.Shared { name = "charge" }

// ## What a manager reaches

pub type All<T> = sql.Writable<T, sql.Everyone>

pub fn accounts(_: Manager) -> All<Accounts> { Accounts.rows() }
pub fn owners(_: Manager) -> All<Owners> { Owners.rows() }
pub fn buildings(_: Manager) -> All<Buildings> { Buildings.rows() }
pub fn apartments(_: Manager) -> All<Apartments> { Apartments.rows() }
pub fn tenancies(_: Manager) -> All<Tenancies> { Tenancies.rows() }
pub fn bills(_: Manager) -> All<Bills> { Bills.rows() }
pub fn readings_for_billing(_: Manager) -> sql.Rows<Readings> { Readings.rows().read_only() }

pub fn interim_for_billing(_: Manager) -> sql.Rows<InterimReadings> {
  InterimReadings.rows().read_only()
}

pub fn statements(_: Manager) -> All<Statements> { Statements.rows() }
pub fn lines(_: Manager) -> All<Lines> { Lines.rows() }
pub fn all_charges(_: Manager) -> All<Charges> { Charges.rows() }

// ## What a meter reader reaches

pub fn buildings_to_read(_: Reader) -> sql.Rows<Buildings> { Buildings.rows().read_only() }
pub fn readings(_: Reader) -> All<Readings> { Readings.rows() }
pub fn interim_readings(_: Reader) -> All<InterimReadings> { InterimReadings.rows() }

// All that a reader learns about an apartment.
pub data Door is Row { id: Int, building_id: Int, label: Text }

pub fn doors(_: Reader) -> sql.Rows<Door> {
  "select id, building_id, label from {Apartments.rows()}"
}

// ## What a tenant reaches

// A charge's id, or its statement's, would tell a tenant how many other people have been charged.
// So their own charges are numbered instead, including any withdrawn, which keeps each one's
// number.
pub fn own_charges(caller: AccountHolder) -> sql.Rows<OwnCharge> {
  """
    select charge.number, statement.issued_at, bill.year, building.name as building,
      charge.days, charge.fixed_cents as charge_fixed, charge.variable_cents as charge_variable,
      charge.total_cents as charge_total, charge.stretches,
      line.label, line.area, line.units, line.is_estimated, line.fixed_cents as line_fixed,
      line.variable_cents as line_variable,
      statement.first_day, statement.last_day, statement.total_cents, statement.fixed_percent,
      statement.estimate_cap_percent, statement.month_weights,
      statement.fixed_cents, statement.variable_cents,
      statement.total_area, statement.estimated_area, statement.total_units,
      statement.area_only_reason, statement.explanation
    from (
      select charge.*, row_number() over (order by charge.id) as number from {Charges.rows()}
      where charge.tenant_id = {caller.account_id}) charge
    join {statements_in_force()} on statement.id = charge.statement_id
    join {Lines.rows()} line
      on line.statement_id = charge.statement_id and line.apartment_id = charge.apartment_id
    join {Bills.rows()} on bill.id = statement.bill_id
    join {Buildings.rows()} on building.id = bill.building_id
    """
}
