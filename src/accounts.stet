// Managers add the accounts of tenants, meter readers and other managers, and hand out their
// tokens.
import json { Json }
import sql { Row }
import server/auth
import server/db { Page, Tx }
import server/http { Created }
import server/row
import server/row_ids { Id }
import server/verbs { Verbs }
import ./access { Accounts, Bearer, Manager, Role }
import ./inputs { Name, Paging }

pub fn add_routes(edit router: http.Router<Bearer>) {
  router.change("POST /accounts", add_account)
  router.read("GET /accounts", list_accounts)

  // These wait for whatever the token is doing, which for a statement may be three minutes.
  router.with(http.Options { time_limit: 4m }, group => {
    // A token is never stored, so a retry can't be sent the same one. It gets a new one.
    group.change("POST /accounts/:id/token", replace_token, key: :ignored)
    group.change("DELETE /accounts/:id/token", revoke_token)
  })
}

data NewAccount is Json { name: Name, role: Role }
data Account is Json, Row { id: Id<Accounts>, name: Text, role: Role }

fn add_account(manager: Manager, edit tx: Tx, new: NewAccount) -> Created<Account> {
  Created(row.required(tx.execute_one<Account>("""
    insert into {access.accounts(manager)} (name, role) values ({new.name}, {new.role})
    returning *
    """)))
}

fn list_accounts(manager: Manager, paging: Paging) -> Page<Account> {
  db.page<Account>(access.accounts(manager), "id", paging.page())
}

fn replace_token(manager: Manager, edit tx: Tx, id: Int) -> http.Response {
  token = auth.new_token()
  access.change_token(manager, edit tx, id, token.hash)
  http.json_with_token(201, "token", token)
}

fn revoke_token(manager: Manager, edit tx: Tx, id: Int) {
  access.change_token(manager, edit tx, id, none)
}
