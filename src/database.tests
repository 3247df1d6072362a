// Writes that no route makes today, sent straight to the database, as a faulty route would.
import json
import keys { KeyChecks }
import sql
import server/scenarios
import server/test_db
import ./database
import ./main
import ./scenes { added, manager, post_statement, with_server }
import ./sheet { Sheet, Summary }

with scenarios
with Keys, KeyChecks = scenes.secrets()

// Returns what the log would say about a write that the database refuses.
fn outcome(write: sql.Statement) -> Text {
  with db.Pool = db.new_pool(), db.Db = test_db.of_scene() {
    _ = db.execute(write) catch e { return e.operator_message() }
  }

  "it was saved"
}

// Tries to save the first bill's statement, with a mistake in it.
fn issue_with(mistake: fn(edit Sheet)) -> Text {
  var sheet = json.decode<Sheet>(manager().get("/bills/1/preview").body)
  mistake(edit sheet)
  outcome("""
    with saved as (
      insert into statement (bill_id, issued_by, first_day, last_day, total_cents, fixed_percent,
        estimate_cap_percent, fixed_cents, variable_cents, total_area, estimated_area, total_units,
        area_only_reason, explanation)
      select 1, 1, first_day, last_day, total_cents, fixed_percent, estimate_cap_percent,
        fixed_cents, variable_cents, total_area, estimated_area, total_units, area_only_reason,
        explanation
      from json_populate_record(null::statement, {json.encode(sheet.summary)}::text::json)
      returning id
    ), lines as (
      insert into statement_line
      select saved.id, apartment_id, label, area, units, is_estimated, compared_with, fixed_cents,
        variable_cents
      from saved,
        json_populate_recordset(null::statement_line, {json.encode(sheet.apartments)}::text::json)
    )
    insert into charge (statement_id, apartment_id, tenant_id, owner_id, days, fixed_cents,
      variable_cents, total_cents)
    select saved.id, apartment_id, tenant_id, owner_id, days, fixed_cents, variable_cents,
      fixed_cents + variable_cents
    from saved, json_populate_recordset(null::charge, {json.encode(sheet.charges)}::text::json)
    """)
}

// Elm's charges are, in order, Ann's on A, then Bo's, Cy's and the owner's on B, and Di's on C.

test "a statement's lines have to add up to it" {
  with_server(() => {
    _ = scenes.set_up_elm()
    fixed_cent_added = issue_with(sheet => {
      sheet.apartments[0].fixed_cents += 1
      sheet.charges[0].fixed_cents += 1
    })

    variable_cent_lost = issue_with(sheet => {
      sheet.apartments[0].variable_cents -= 1
      sheet.charges[0].variable_cents -= 1
    })

    for refusal in [
      fixed_cent_added,
      variable_cent_lost,
      issue_with(sheet => sheet.summary.total_area += 0.01),
      issue_with(sheet => sheet.summary.estimated_area -= 0.01),
      issue_with(sheet => sheet.summary.total_units = 1799.99),
      issue_with(sheet => sheet.apartments[2].units = 500.01),
    ] {
      expect refusal.contains("lines_make_up_statement")
    }

    expect issue_with(_ => {}) == "it was saved"
  })
}

test "an apartment's charges have to add up to its line, and to the days of the period" {
  with_server(() => {
    _ = scenes.set_up_elm()
    fixed_cent_moved = issue_with(sheet => {
      sheet.charges[0].fixed_cents -= 1
      sheet.charges[4].fixed_cents += 1
    })

    variable_cent_moved = issue_with(sheet => {
      sheet.apartments[0].variable_cents -= 1
      sheet.apartments[2].variable_cents += 1
    })

    for refusal in [
      fixed_cent_moved,
      variable_cent_moved,
      issue_with(sheet => sheet.charges[0].fixed_cents += 1),
      issue_with(sheet => sheet.charges[0].variable_cents -= 1),
      issue_with(sheet => sheet.charges[3].days += 1),
      issue_with(sheet => sheet.charges[3].days -= 1),
    ] {
      expect refusal.contains("charges_make_up_lines")
    }
  })
}

test "nothing can be added to a statement later, even if it costs nothing" {
  with_server(() => {
    statement = added(post_statement(scenes.set_up_elm()))
    if each(false, true) { scenes.withdraw(statement) }

    expect outcome("""
      insert into charge
        (statement_id, apartment_id, owner_id, days, fixed_cents, variable_cents, total_cents)
      values (1, 1, 1, 1, 0, 0, 0)
      """)
      .contains("charges_make_up_lines")

    _ = added(scenes.post_apartment(1, 1, "D", "40"))
    expect outcome("""
      with line as (insert into statement_line values (1, 4, 'D', 40, 0, true, '\{}', 0, 0))
      insert into charge
        (statement_id, apartment_id, owner_id, days, fixed_cents, variable_cents, total_cents)
      values (1, 4, 1, 365, 0, 0, 0)
      """)
      .contains("lines_make_up_statement")
  })
}

test "the database itself refuses to alter a statement" {
  with_server(() => {
    _ = added(post_statement(scenes.set_up_elm()))
    free = scenes.TestBill { first_day: "2025-01-01", last_day: "2025-12-31", total_cents: 0 }
    _ = added(post_statement(added(scenes.post_bill(1, free))))

    expect outcome("update charge set tenant_id = 3 where tenant_id = 2")
      .contains("charge_is_final")
    expect outcome("delete from charge").contains("charge_is_kept")
    expect outcome("update statement_line set units = 1").contains("line_is_final")
    expect outcome("update statement set explanation = 'none'")
      .contains("statement_is_only_withdrawn")
    expect outcome("""
      update statement set withdrawn_at = now(), month_weights = array_fill(1, array[12])
      """)
      .contains("statement_weights_are_final")
    expect outcome("""
      insert into charge
        (statement_id, apartment_id, owner_id, days, fixed_cents, variable_cents, total_cents)
      values (1, 1, 1, 1, 1, 0, 1)
      """)
      .contains("charges_make_up_lines")

    // The second statement's charges are all zero, so it would add up without one of them.
    expect outcome("delete from charge where statement_id = 2 and tenant_id = 2")
      .contains("charge_is_kept")

    expect outcome("update statement set withdrawn_at = now()") == "it was saved"
    expect test_db.rows("select id from statement where withdrawn_at is not null").size == 2
    expect outcome("update statement set withdrawn_at = null")
      .contains("statement_is_only_withdrawn")
  })
}

fn add_reading(apartment: Int, year: Int) -> Text {
  outcome("insert into reading values ({apartment}, {year}, 5, 1)")
}

test "a year's readings are frozen while its statement is in force, and no others are" {
  with_server(() => {
    statement = added(post_statement(scenes.set_up_elm()))
    later = added(scenes.post_apartment(1, 1, "D", "40"))
    elsewhere = added(scenes.post_apartment(scenes.add_building("Oak"), 1, "A", "40"))
    expect add_reading(later, 2025) == "it was saved"
    expect add_reading(elsewhere, 2026) == "it was saved"

    before = test_db.rows("select * from reading order by apartment_id, year")
    for refusal in [
      add_reading(3, 2026),
      add_reading(later, 2026),
      outcome("update reading set units = 1 where apartment_id = 1"),
      outcome("update reading set read_by = 2 where apartment_id = 1"),
      outcome("delete from reading where apartment_id = 1"),
      outcome("update reading set year = 2020 where apartment_id = 1"),
      outcome("update reading set year = 2026 where apartment_id = {later}"),
    ] {
      expect refusal.contains("readings_are_frozen")
    }

    expect test_db.rows("select * from reading order by apartment_id, year") == before

    scenes.withdraw(statement)
    expect add_reading(3, 2026) == "it was saved"
    expect outcome("update reading set units = 1") == "it was saved"
    expect outcome("delete from reading") == "it was saved"
  })
}

test "a statement that's over the cap has to go by area, and say why" {
  with_server(() => {
    bill = scenes.set_up_elm()
    at_cap_by_use = json.decode<Sheet>(manager().get("/bills/{bill}/preview").body)
    bill_with_lower_cap = json.encode(scenes.TestBill { estimate_cap_percent: 24 })
    expect manager().put("/bills/{bill}", bill_with_lower_cap).status() == 200

    by_use = issue_with(sheet => {
      sheet = at_cap_by_use
      sheet.summary.estimate_cap_percent = 24
    })

    by_use_with_reason = issue_with(sheet => {
      sheet = at_cap_by_use
      sheet.summary.estimate_cap_percent = 24
      sheet.summary.area_only_reason = :estimates_over_cap
      sheet.summary.explanation = "It went by area."
    })

    for refusal in [
      by_use,
      by_use_with_reason,
      issue_with(sheet => sheet.summary.area_only_reason = :no_use),
      issue_with(sheet => sheet.summary.explanation = none),
    ] {
      expect refusal.contains("cap_is_kept")
    }

    expect issue_with(_ => {}) == "it was saved"
  })
}

test "an upgrade ends a token that was stored for the admin, and no other" {
  before = database.Migrations.steps[..21]  // up to cap_is_kept
  tokens: Sql = """
    update account set token_hash = sha256('stored');
    insert into account (name, role, token_hash) values ('Max', 'manager', sha256('kept'))
    """
  test_db.run(main.main, before, inserts: [tokens], () => {
    expect scenes.with_token("admin", "stored").get("/accounts").status() == 401
    expect scenes.with_token("Max", "kept").get("/accounts").status() == 200
    expect outcome("update account set token_hash = sha256('again') where id = 1")
      .contains("admin_has_no_stored_token")
  })
}

test "an upgrade names nobody for an old interim reading, and leaves its statement as it was" {
  before = database.Migrations.steps[..30]  // up to add_charge_stretches
  records: Sql = """
    insert into owner (name) values ('Olga');
    insert into building (name) values ('Elm');
    insert into apartment (building_id, owner_id, label, area) values (1, 1, 'A', 50);
    insert into interim_reading values (1, 2026, '2026-12-31', 100);
    insert into bill
      (building_id, first_day, last_day, total_cents, fixed_percent, estimate_cap_percent)
    values (1, '2026-01-01', '2026-12-31', 1000, 30, 25);
    with saved as (
      insert into statement (bill_id, issued_by, first_day, last_day, total_cents, fixed_percent,
        estimate_cap_percent, fixed_cents, variable_cents, total_area, estimated_area, total_units)
      values (1, 1, '2026-01-01', '2026-12-31', 1000, 30, 25, 300, 700, 50, 0, 100)
    ), line as (insert into statement_line values (1, 1, 'A', 50, 100, false, '\{}', 300, 700))
    insert into charge (statement_id, apartment_id, owner_id, days, fixed_cents, variable_cents,
      total_cents, stretches)
    values (1, 1, 1, 365, 300, 700, 1000, '[\{"first_day": "2026-01-01", "last_day": "2026-12-31",
      "units": 100, "is_estimated": false, "stretch_cents": 700, "days": 365,
      "variable_cents": 700}]')
    """
  test_db.run(main.main, before, inserts: [records], () => {
    expect scenes.shown(1) == json.decode<Sheet>(manager().get("/bills/1/preview").body)
    expect manager().get("/buildings/1/readings/2026").json_at("items.0.interim")
      == `[{"day":"2026-12-31","units":100.00,"read_by":null,"submitted_at":null}]`
    expect scenes.put_interim(manager(), 1, "2026-12-31", "99").text_at("code") == "already_issued"
  })
}
