// Scenes in which changes to the records race with a statement, or with each other. Those in which
// a token ends are in ended_tokens.tests.
import json
import keys { KeyChecks }
import sql
import tasks
import server/db { Tx }
import server/scenarios { TestClient }
import server/test_db
import ./pauses { Stage, one_after_another, pause, pause_first_bill, save_slowly }
import ./scenes { TestBill, added, manager, post_apartment, post_bill, post_statement, with_server }

with scenarios
with Keys, KeyChecks = scenes.secrets()

test "a reading that another program is saving doesn't slip past a statement" {
  with_server(() => {
    bill = scenes.set_up_elm()
    one_after_another(2, at => match at {
      0 => save_slowly("insert into reading values (3, 2026, 700, 1)")
      else => _ = added(post_statement(bill))
    })

    id = manager().get("/bills/{bill}/statements").int_at("items.0.id")
    expect manager().get("/statements/{id}").json_at("apartments.2.units") == "700.00"
  })
}

type Level = read_committed | serializable
type Timing = writes_first | begins_first | writes_meanwhile

// Another program changes a reading, unless that's refused because they're frozen.
fn change_reading(write: sql.Statement, level: Level, timing: Timing) {
  with db.Pool = db.new_pool(), db.Db = test_db.of_scene() {
    match level {
      :read_committed => db.read_committed(tx => write_with_pause(edit tx, write, timing))
      :serializable => db.transaction(tx => write_with_pause(edit tx, write, timing))
    } catch e {
      expect e.operator_message().contains("readings_are_frozen")
    }
  }
}

fn write_with_pause(edit tx: Tx, write: sql.Statement, timing: Timing) {
  if timing == :begins_first { pause(edit tx) }
  tx.execute(write)
  if timing == :writes_first { pause(edit tx) }
}

test "a statement in force has the readings that are on record, however another program races it" {
  set_time_limit(120s)
  with_server(() => {
    bill = scenes.set_up_elm()
    (level, timing) = (each(Level.all), each(Timing.all))
    write: sql.Statement = each(
      "insert into reading values (3, 2026, 700, 1)",
      "update reading set units = 1 where apartment_id = 1",
      "delete from reading where apartment_id = 1",
    )

    is_meanwhile = timing == :writes_meanwhile
    if is_meanwhile { pause_first_bill(each(Stage.all)) }
    one_after_another(3, at => match at {
      0 => if not is_meanwhile { change_reading(write, level, timing) }
      1 => _ = added(post_statement(bill))
      else => if is_meanwhile { change_reading(write, level, timing) }
    })

    expect test_db.rows("select apartment_id, units from reading order by 1") == test_db.rows(
      "select apartment_id, units from statement_line where not is_estimated order by 1"
    )
  })
}

test "of two readings that would fall together, the second to arrive is refused" {
  set_time_limit(120s)
  with_server(() => {
    scenes.add_first_apartment()
    pair = each("two interim", "the year's first", "the year's second")
    one_after_another(2, at => if at > 0 {
      reply = match pair {
        "two interim" => scenes.put_interim(manager(), 1, "2026-06-01", "599")
        "the year's first" => scenes.put_interim(manager(), 1, "2026-06-01", "601")
        else => scenes.put_reading(manager(), 1, "599")
      }

      expect reply.text_at("code") == "readings_out_of_order"
    } else if pair == "the year's first" {
      save_slowly("insert into reading values (1, 2026, 600, 1)")
    } else {
      save_slowly("insert into interim_reading values (1, 2026, '2026-04-30', 600)")
    })
  })
}

test "when three readings that all clash arrive at once, just one is saved" {
  with_server(() => {
    scenes.add_first_apartment()
    statuses = simulate(only: [], () => tasks.map_index(3, at => match at {
      0 => scenes.put_interim(manager(), 1, "2026-04-30", "600").status()
      1 => scenes.put_interim(manager(), 1, "2026-06-01", "500").status()
      else => scenes.put_reading(manager(), 1, "400").status()
    }))

    expect statuses.sorted() == [204, 409, 409]
  })
}

test "work on another building neither waits for a statement nor makes it start again" {
  set_time_limit(120s)
  with_server(() => {
    bill = scenes.set_up_elm()
    (oak, eve) = (scenes.add_building("Oak"), scenes.add_account("Eve", "tenant"))
    (apartment, other_bill) = (added(post_apartment(oak, 1, "A", "80")), added(post_bill(oak)))
    work = each("reading", "interim", "tenancy", "apartment", "bill", "statement")

    pause_first_bill(each(Stage.all))
    one_after_another(2, at => match at {
      // An attempt that's rolled back uses up an id.
      0 => expect added(post_statement(bill)) == 1
      else => {
        reply = match work {
          "reading" => scenes.put_reading(manager(), apartment, "5")
          "interim" => scenes.put_interim(manager(), apartment, "2026-04-30", "5")
          "tenancy" => scenes.post_tenancy(apartment, eve, "2026-01-01")
          "apartment" => post_apartment(oak, 1, "B", "80")
          "bill" => manager().put("/bills/{other_bill}", json.encode(TestBill { total_cents: 5 }))
          else => post_statement(other_bill)
        }

        expect reply.status() < 300
        expect manager().get("/bills/{bill}/statements").int_at("items.size") == 0
      }
    })
  })
}

test "a statement shows the records as they were at one moment" {
  set_time_limit(120s)
  with_server(() => {
    bill = scenes.set_up_elm()
    spare = added(post_apartment(1, 1, "D", "40"))
    change = each("sale", "new apartment", "deletion", "reading", "interim", "correction")

    // The statement waits after it has read the apartments, and before it reads the tenancies.
    one_after_another(3, at => match at {
      0 => save_slowly("lock table tenancy")
      1 => _ = added(post_statement(bill))
      else => {
        _ = match change {
          "sale" => manager().put("/apartments/2", scenes.apartment_json(1, "B", "100"))
          "new apartment" => post_apartment(1, 1, "E", "40")
          "deletion" => manager().delete("/apartments/{spare}")
          "reading" => scenes.put_reading(manager(), 1, "700")
          "interim" => scenes.put_interim(manager(), 1, "2026-04-30", "100")
          else => manager().put("/bills/{bill}", json.encode(TestBill { total_cents: 5 }))
        }

        // It's too late to be on the statement, so it has to come after it.
        expect manager().get("/bills/{bill}/statements").int_at("items.size") == 1
      }
    })
  })
}

test "when a building's last apartment is added twice at once, only one is saved" {
  with_server(() => {
    scenes.add_first_apartment()
    with db.Pool = db.new_pool(), db.Db = test_db.of_scene() {
      _ = db.execute("""
        insert into apartment (building_id, owner_id, label, area)
        select 1, 1, n::text, 50 from generate_series(2, 999) n
        """)
    }

    // Both can count the apartments, but neither can add one until the pause is over.
    one_after_another(3, at => match at {
      0 => save_slowly("lock table apartment in share mode")
      1 => _ = added(post_apartment(1, 1, "B", "50"))
      else => expect post_apartment(1, 1, "C", "50").text_at("code") == "building_full"
    })
  })
}

// Gives Ann, of Elm, an apartment in Oak too, and returns Oak's bill.
fn set_up_oak() -> Int {
  oak = scenes.add_building("Oak")
  _ = added(scenes.post_tenancy(added(post_apartment(oak, 1, "A", "80")), 2, "2026-01-01"))
  added(post_bill(oak))
}

test "a tenant's charge keeps its number when two buildings are billed at once" {
  with_server(() => {
    (elm, oak, ann) = (scenes.set_up_elm(), set_up_oak(), scenes.sign_in(2))
    pause_first_bill(:saved)
    one_after_another(2, at => {
      _ = added(post_statement(if at == 0 { elm } else { oak }))
      if at == 1 {
        newest = ann.get("/my/charges").json_at("items.0")
        _ = tasks.sleep(5s)
        expect ann.get("/my/charges").body.contains(newest)
      }
    })
  })
}

// Looks at a tenant's list for a while, and fails if a number comes to mean another charge.
fn watch_numbers(tenant: TestClient) {
  var seen = Map<Int, Text>()
  for _ in 0..20 {
    listed = tenant.get("/my/charges")
    for at in 0..listed.int_at("items.size") {
      charge = listed.json_at("items.{at}")
      expect seen.get_or_insert(listed.int_at("items.{at}.number"), copy charge) == charge
    }

    _ = tasks.sleep(100ms)
  }
}

test "a tenant's number never comes to mean another charge, however statements overlap" {
  set_time_limit(120s)
  with_server(() => {
    (elm, oak, ann) = (scenes.set_up_elm(), set_up_oak(), scenes.sign_in(2))
    next_year = added(post_bill(1, TestBill { first_day: "2027-01-01", last_day: "2027-12-31" }))
    (other, is_corrected) = (each(oak, next_year), each(false, true))

    pause_first_bill(each(Stage.all))
    one_after_another(3, at => match at {
      0 => watch_numbers(ann)
      1 => _ = added(post_statement(elm))
      else => {
        statement = added(post_statement(other))
        if is_corrected {
          scenes.withdraw(statement)
          _ = added(post_statement(other))
        }
      }
    })

    expect ann.get("/my/charges").int_at("items.size") == 2
  })
}
