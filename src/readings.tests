import keys { KeyChecks }
import server/scenarios { Reply }
import ./scenes { manager, put_interim, put_reading, sign_in, with_server }

with scenarios
with Keys, KeyChecks = scenes.secrets()

test "a reader submits, corrects and removes a reading, and sees which are missing" {
  with_server(() => {
    scenes.add_first_apartment()
    _ = scenes.added(scenes.post_apartment(1, 1, "B", "70"))
    reader = sign_in(scenes.add_account("Rex", "reader"))
    expect put_reading(scenes.manager(), 1, "999").status() == 204
    expect put_reading(reader, 1, "120.5").status() == 204
    expect put_reading(reader, 2, "7", year: 2025).status() == 204

    listed = reader.get("/buildings/1/readings/2026")
    expect listed.json_at("items.0.units") == "120.50" and not listed.contains("read_by")
    expect listed.json_at("items.1")
      == `{"apartment_id":2,"label":"B","units":null,"submitted_at":null,"interim":[]}`

    audited = scenes.manager().get("/buildings/1/readings/2026")
    expect audited.int_at("items.0.read_by") == 2
    expect audited.json_at("items.1")
      == `{"apartment_id":2,"label":"B","units":null,"read_by":null,"submitted_at":null,"interim":[]}`

    expect reader.delete("/apartments/1/readings/2026").status() == 204
    expect reader.get("/buildings/1/readings/2026").json_at("items.0.units") == "null"
    expect reader.delete("/apartments/2/readings/2026").status() == 404
  })
}

test "a reading needs a reader, an apartment, a year and a possible amount" {
  with_server(() => {
    scenes.add_first_apartment()
    expect put_reading(sign_in(scenes.add_account("Ann", "tenant")), 1, "5").status() == 403

    reader = sign_in(scenes.add_account("Rex", "reader"))
    expect put_reading(reader, 2, "5").status() == 404
    expect put_reading(reader, 1, "5", year: 10_000).status() == 404
    for units in ["-1", "10000000.01", "0.001", "null"] {
      expect put_reading(reader, 1, units).text_at("field") == "units"
    }
  })
}

test "a reader submits, corrects and removes interim readings, which are listed by date" {
  with_server(() => {
    scenes.add_first_apartment()
    _ = scenes.added(scenes.post_apartment(1, 1, "B", "70"))
    reader = sign_in(scenes.add_account("Rex", "reader"))
    expect put_interim(manager(), 1, "2026-09-30", "999").status() == 204
    expect put_interim(reader, 1, "2026-09-30", "640.5").status() == 204
    expect put_interim(reader, 1, "2026-04-30", "600").status() == 204

    // Other years and other apartments have their own order.
    expect put_interim(reader, 1, "2026-04-30", "7000", year: 2027).status() == 204
    expect put_interim(reader, 2, "2026-04-30", "9000").status() == 204

    listed = reader.get("/buildings/1/readings/2026?limit=1")
    expect listed.json_at("items.0.units") == "null"
    expect scenes.first_interim(listed)
      == `[{"day":"2026-04-30","units":600.00},{"day":"2026-09-30","units":640.50}]`

    expect reader.delete("/apartments/1/readings/2026/2026-04-30").status() == 204
    expect reader.delete("/apartments/1/readings/2026/2026-04-30").status() == 404
    for (list, interim) in [
      ("2026", `[{"day":"2026-09-30","units":640.50}]`),
      ("2027", `[{"day":"2026-04-30","units":7000.00}]`),
    ] {
      expect scenes.first_interim(reader.get("/buildings/1/readings/{list}")) == interim
    }

    next_page = reader.get("/buildings/1/readings/2026?after={listed.text_at("next")}")
    expect scenes.first_interim(next_page) == `[{"day":"2026-04-30","units":9000.00}]`
    expect manager().delete("/apartments/2").status() == 409
  })
}

test "an interim reading needs a reader, an apartment, a day near its year and a possible amount" {
  with_server(() => {
    scenes.add_first_apartment()
    tenant = sign_in(scenes.add_account("Ann", "tenant"))
    expect put_interim(tenant, 1, "2026-04-30", "5").status() == 403
    expect tenant.delete("/apartments/1/readings/2026/2026-04-30").status() == 403

    reader = sign_in(scenes.add_account("Rex", "reader"))
    expect put_interim(reader, 2, "2026-04-30", "5").status() == 404
    expect put_interim(reader, 1, "2026-02-29", "5").status() == 404
    for units in ["-1", "10000000.01", "0.001", "null"] {
      expect put_interim(reader, 1, "2026-04-30", units).text_at("field") == "units"
    }

    for (year, day) in [(2026, "2024-12-31"), (2026, "2027-01-01"), (1, "0000-12-31")] {
      expect put_interim(reader, 1, day, "5", year).status() == 400
      expect reader.delete("/apartments/1/readings/{year}/{day}").status() == 400
    }

    for (year, day) in [
      (2026, "2025-01-01"),
      (2026, "2026-12-31"),
      (1, "0001-01-01"),
      (9999, "9999-12-31"),
    ] {
      expect put_interim(reader, 1, day, "10000000", year).status() == 204
    }
  })
}

test "an apartment's readings may stay level, but never fall" {
  with_server(() => {
    scenes.add_first_apartment()
    expect put_interim(manager(), 1, "2026-04-30", "600").status() == 204
    expect put_reading(manager(), 1, "1000").status() == 204

    before = manager().get("/buildings/1/readings/2026").body
    for refusal in [
      put_interim(manager(), 1, "2026-06-01", "599.99"),
      put_interim(manager(), 1, "2026-03-01", "600.01"),
      put_interim(manager(), 1, "2026-12-01", "1000.01"),
      put_interim(manager(), 1, "2026-04-30", "1000.01"),
      put_reading(manager(), 1, "599"),
    ] {
      expect refusal.status() == 409 and refusal.text_at("code") == "readings_out_of_order"
    }

    expect manager().get("/buildings/1/readings/2026").body == before
    expect put_interim(manager(), 1, "2026-06-01", "600").status() == 204
    expect put_interim(manager(), 1, "2026-04-30", "550").status() == 204
    expect put_reading(manager(), 1, "600").status() == 204

    expect manager().delete("/apartments/1/readings/2026").status() == 204
    expect put_reading(manager(), 1, "599").text_at("code") == "readings_out_of_order"
  })
}

test "a statement freezes its building's interim readings for that year" {
  with_server(() => {
    bill = scenes.set_up_elm()
    elsewhere = scenes.added(scenes.post_apartment(scenes.add_building("Oak"), 1, "A", "40"))
    expect put_interim(manager(), 1, "2026-04-30", "100").status() == 204
    _ = scenes.added(scenes.post_statement(bill))
    for refusal in [
      put_interim(manager(), 1, "2026-04-30", "101"),
      put_interim(manager(), 1, "2026-05-01", "99"),
      put_interim(manager(), 3, "2025-04-30", "1"),
      manager().delete("/apartments/1/readings/2026/2026-04-30"),
    ] {
      expect refusal.status() == 409 and refusal.text_at("code") == "already_issued"
    }

    expect put_interim(manager(), 1, "2026-04-30", "5", year: 2027).status() == 204
    expect put_interim(manager(), elsewhere, "2026-04-30", "5").status() == 204
  })
}

test "a manager sees who sent an interim reading and when, and a reader only when" {
  with_server(() => {
    scenes.add_first_apartment()
    (rex, max) = (scenes.add_account("Rex", "reader"), scenes.add_account("Max", "manager"))
    reader = sign_in(rex)
    for (account, client) in [(rex, reader), (max, sign_in(max))] {
      scenarios.wait(1h)
      expect put_interim(client, 1, "2026-12-31", "100").status() == 204

      audited = manager().get("/buildings/1/readings/2026")
      expect audited.int_at("items.0.interim.0.read_by") == account
      expect audited.is_time_near("items.0.interim.0.submitted_at", 0s)

      at = audited.json_at("items.0.interim.0.submitted_at")
      expect reader.get("/buildings/1/readings/2026").json_at("items.0.interim")
        == "[\{\"day\":\"2026-12-31\",\"units\":100.00,\"submitted_at\":{at}\}]"
    }
  })
}

table Slot | path: Str {
  for_year | "2026"
  at_move  | "2026/2026-04-30"
  at_end   | "2026/2026-12-31"
}

data Write { slot: Slot, is_by_reader: Bool, is_deletion: Bool }

// Returns where the first apartment's list shows this reading, if it does.
fn Slot.place_in(self, listed: Reply) -> Text? {
  if self == :for_year {
    return if listed.json_at("items.0.units") == "null" { none } else { "items.0" }
  }

  List
    .filled_by(Size(listed.int_at("items.0.interim.size")), at => "items.0.interim.{at}")
    .first_where(place => @path.ends_with(listed.text_at("{place}.day")))
}

test "every reading on record names whoever last sent it, and when" (writes: List<Write>) {
  set_time_limit(120s)
  with_server(() => {
    scenes.add_first_apartment()
    (rex, max) = (scenes.add_account("Rex", "reader"), scenes.add_account("Max", "manager"))
    (reader, colleague) = (sign_in(rex), sign_in(max))
    var sent = Map<Slot, (Int, Moment)>()
    for write in writes {
      scenarios.wait(1m)
      (account, client) = if write.is_by_reader { (rex, reader) } else { (max, colleague) }
      path = "/apartments/1/readings/{write.slot.path}"
      if write.is_deletion {
        expect (client.delete(path).status() == 204) == (sent.swap_remove(write.slot) is not none)
      } else {
        expect client.put(path, `{"units":100}`).status() == 204
        sent[write.slot] = (account, Clock.now())
      }

      listed = manager().get("/buildings/1/readings/2026")
      expect Slot.all.count(slot => slot.place_in(listed) is not none) == sent.size
      for slot, (sender, at) in sent {
        place = slot.place_in(listed) else panic("a reading that was sent is listed")
        expect listed.int_at("{place}.read_by") == sender
        expect listed.is_time_near("{place}.submitted_at", at - Clock.now())
      }

      expect not reader.get("/buildings/1/readings/2026").contains("read_by")
    }
  })
}
