// Scenes in which something happens while a statement is being issued.
import keys { KeyChecks }
import sql
import tasks
import server/db { Tx }
import server/scenarios
import server/test_db
import ./scenes { added, manager, post_statement, with_server }

with scenarios
with Keys, KeyChecks = scenes.secrets()

// Starts each of the actors a little after the last. Any that pauses goes on once all have begun.
fn one_after_another(actors: Int, act: concurrent fn(Int)) {
  tasks.each_index(actors + 1, at => {
    _ = tasks.sleep(200ms * at)
    if at > 0 { return act(at - 1) }

    var nothing = ()
    with db.Pool = db.new_pool(), db.Db = test_db.of_scene() {
      db.long_snapshot(edit nothing, (tx, _) => {
        _ = tx.one<Text>("select pg_advisory_xact_lock(0)::text")
        _ = tasks.sleep(200ms * (actors + 1))
      })
    }
  })
}

// A transaction can't sleep, so it waits for the lock above.
fn pause(edit tx: Tx) {
  _ = tx.one<Text>("select pg_advisory_xact_lock_shared(0)::text")
}

// Saves a write as psql would, and pauses before its commit.
fn save_slowly(write: sql.Statement) {
  with db.Pool = db.new_pool(), db.Db = test_db.of_scene() {
    db.read_committed(tx => {
      tx.execute(write)
      pause(edit tx)
    })
  }
}

test "a reading that another program is saving doesn't slip past a statement" {
  with_server(() => {
    bill = scenes.set_up_elm()
    one_after_another(2, at => match at {
      0 => save_slowly("insert into reading values (3, 2026, 700, 1)")
      else => _ = added(post_statement(bill))
    })

    expect manager().get("/statements/1").json_at("apartments.2.units") == "700.00"
  })
}
