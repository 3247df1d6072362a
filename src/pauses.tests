// Helpers that make requests and transactions overlap in a chosen order.
import sql
import tasks
import server/db { Tx }
import server/test_db

// A transaction can't sleep, so it pauses by waiting for a lock. This holds that lock.
pub fn hold_pause(length: Duration) {
  var nothing = ()
  with db.Pool = db.new_pool(), db.Db = test_db.of_scene() {
    db.long_snapshot(edit nothing, (tx, _) => {
      _ = tx.one<Text>("select pg_advisory_xact_lock(0)::text")
      _ = tasks.sleep(length)
    })
  }
}

// Waits until `hold_pause` is over.
pub fn pause(edit tx: Tx) {
  _ = tx.one<Text>("select pg_advisory_xact_lock_shared(0)::text")
}

// Starts each of the actors a little after the last. A pause ends a while after all have begun.
pub fn one_after_another(actors: Int, extra_pause: Duration = 0s, act: concurrent fn(Int)) {
  gap = 200ms
  tasks.each_index(actors + 1, at => {
    _ = tasks.sleep(gap * at)
    if at == 0 { hold_pause(gap * (actors + 1) + extra_pause) } else { act(at - 1) }
  })
}

// Saves a write as psql would, and pauses before its commit.
pub fn save_slowly(write: sql.Statement) {
  with db.Pool = db.new_pool(), db.Db = test_db.of_scene() {
    db.read_committed(tx => {
      tx.execute(write)
      pause(edit tx)
    })
  }
}

// Where issuing the first bill's statement pauses: once it has read the records, or saved it all.
pub type Stage = drawn_up | saved

pub fn pause_first_bill(stage: Stage) {
  with db.Pool = db.new_pool(), db.Db = test_db.of_scene() {
    _ = db.execute("""
      create function pause() returns trigger language plpgsql
      as 'begin perform pg_advisory_xact_lock_shared(0); return new; end'
      """)
    _ = db.execute(match stage {
      :drawn_up => """
        create trigger pause before insert on statement
        for each row when (new.bill_id = 1) execute function pause()
        """
      :saved => """
        create constraint trigger pause after insert on statement initially deferred
        for each row when (new.bill_id = 1) execute function pause()
        """
    })
  }
}
