// Rule 13 in NOTES.md: once a token is said to have ended, nothing more is read or saved with it.
//
// `sign_in` runs when a request's headers arrive, so its token can end at any time after that.
// Three things then shut it out:
// 1. `hold_token` checks it again before the handler runs, and holds a shared lock on it until the
//    transaction ends. Every `Caller` does that.
// 2. `change_token` ends it under the same lock, so it waits for any change that's under way.
// 3. `RecheckAfterRead` checks it once more after a read, since the lock isn't enough for those.
//
// The admin's token is a setting, so it can't end while the server runs.
part of access

fn hold_token(edit tx: Tx, bearer: Bearer) {
  hash = bearer.token_hash else return
  _ = tx.one<Text>("select pg_advisory_xact_lock_shared({token_lock(bearer.account_id)})::text")
  _ = tx.one<Int>(account_with_token(hash)) else fail token_ended()
}

// Ends the account's token, and gives it the one with this hash, if any. It waits for the
// transactions that hold the old one, and holds off any more until the commit.
pub fn change_token(manager: Manager, edit tx: Tx, account_id: Int, hash: [u8; 32]?) {
  if account_id == admin_id {
    fail error.conflict(
      "The admin's token is the setting ADMIN_TOKEN. Change that instead.",
      code: "token_is_a_setting",
    )
  }

  _ = tx.one<Text>("select pg_advisory_xact_lock({token_lock(account_id)})::text")
  tx.must_change("update {accounts(manager)} set token_hash = {hash} where id = {account_id}")
}

// The usual order of a request's steps, but a read is only answered if its token is still in force
// afterward. A `query`'s snapshot is from before its wait for the token's lock, so it misses a
// token that ended meanwhile, and a `read` lets go of the lock before it reads.
pub data RecheckAfterRead {}

pub RecheckAfterRead is http.Order<Bearer> {
  fn answer(
    self,
    edit arrived: http.Arrived<Bearer>,
    steps: http.OrderSteps<Bearer>,
  ) -> http.Response {
    arrived.require_path()
    route = arrived.require_route()
    if route.writes { return arrived.run(steps, route) }

    hash = arrived.caller()?.token_hash else return arrived.run(steps, route)
    reply = arrived.run(steps, route) catch e {
      check_in_force(hash)  // Even a 404 says something about the records.
      fail e
    }

    check_in_force(hash)
    reply
  }
}

fn check_in_force(hash: [u8; 32]) {
  _ = db.one<Int>(account_with_token(hash)) else fail token_ended()
}

fn account_with_token(hash: [u8; 32]) -> sql.Statement<Int> {
  "select id from {Accounts.rows()} where token_hash = {hash}"
}

fn token_ended() -> error.Error { error.new(401, code: "token_ended") }

type LockKey {}

// It's an advisory lock, since a stream of shared locks on a row could keep a revocation waiting.
fn token_lock(account_id: Int) -> sql.Fragment<LockKey> {
  "hashtextextended(current_schema() || ' token', {account_id})"
}
