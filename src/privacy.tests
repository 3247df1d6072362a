// Each test plays a scene in two worlds that differ only in something that the outsider mustn't
// see. They then try every route, and have to get the same bytes back in both.
import json
import keys { KeyChecks }
import server/scenarios { Reply }
import server/two_worlds
import ./scenes { TestBill, added, manager, post_bill, post_statement, sign_in, with_server }

with scenarios
with Keys, KeyChecks = scenes.secrets()

fn bill_for(year: Int) -> TestBill {
  TestBill { first_day: "{year}-01-01", last_day: "{year}-12-31" }
}

fn expect_done(reply: Reply) { expect 200 <= reply.status() < 300 }

// With three inputs in their path, the search would try more forms of these than one run has room
// for. So each scene sends them itself, and those replies are compared.
const sent_by_scene: [Str] = [
  "PUT /apartments/:id/readings/:year/:day",
  "DELETE /apartments/:id/readings/:year/:day",
]

// The outsider is Cy, who has had apartment B since May.
test "a tenant can't tell anything about other tenants, owners, apartments' readings or buildings" {
  set_time_limit(10m)
  two_worlds.run(with_server, worlds => {
    bill = scenes.set_up_elm()
    cy = sign_in(4)
    expect_done(scenes.put_reading(manager(), 3, "500"))
    expect_done(scenes.put_interim(manager(), 2, "2026-05-26", "400"))

    _ = worlds.secretly(owner: manager(), outsiders: [cy], () => {
      // Two other people had Cy's apartment before, in place of Bo.
      expect_done(manager().put("/tenancies/2", scenes.tenancy_json(2, "2020-01-01", "2026-01-31")))
      _ = added(
        scenes.post_tenancy(2, scenes.add_account("Eve", "tenant"), "2026-02-01", "2026-03-14")
      )

      // The meter was also read at that move, and so was a neighbor's.
      expect_done(scenes.put_interim(manager(), 2, "2026-01-31", "100"))
      expect_done(scenes.put_interim(manager(), 1, "2026-06-30", "200"))

      // Someone else read Cy's meter.
      rex = sign_in(scenes.add_account("Rex", "reader"))
      expect_done(scenes.put_interim(rex, 2, "2026-05-26", "400"))
      expect_done(scenes.put_reading(rex, 2, "1000"))

      // Next door has another owner and no tenant, and the neighbors used each other's heat.
      expect_done(manager().put("/apartments/1", scenes.apartment_json(2, "Z", "50")))
      expect_done(manager().delete("/tenancies/1"))
      expect_done(scenes.put_reading(manager(), 1, "500"))
      expect_done(scenes.put_reading(manager(), 3, "300"))

      // Another building has been billed.
      oak = scenes.add_building("Oak")
      _ = added(
        scenes.post_tenancy(added(scenes.post_apartment(oak, 2, "A", "80")), 3, "2026-04-01")
      )
      post_statement(added(post_bill(oak)))
    })

    _ = added(post_statement(bill))
    _ = added(post_statement(added(post_bill(1, bill_for(2027)))))

    first_page = cy.get("/my/charges?limit=1")
    expect cy.get("/my/charges?after={first_page.text_at("next")}").int_at("items.0.year") == 2026
    for path in ["/apartments/1", "/apartments/1/readings/2026", "/bills/2", "/tenancies/1"] {
      expect cy.delete(path).status() == 403
    }

    for apartment in [1, 2, 4] {
      expect scenes.put_interim(cy, apartment, "2026-03-14", "400").status() == 403
      expect cy.delete("/apartments/{apartment}/readings/2026/2026-03-14").status() == 403
    }

    // A route that the scene has called is only tried in the forms that it used, and in these.
    worlds.also_get(["/my/charges", "/my/charges?after=nonsense"])
  }, except: sent_by_scene)
}

// A reader is meant to learn that a year's statement is in force, since that closes its readings.
test "a meter reader can't tell anything about tenants, owners or money" {
  set_time_limit(10m)
  two_worlds.run(with_server, worlds => {
    bill = scenes.set_up_elm()
    rex = sign_in(scenes.add_account("Rex", "reader"))

    _ = worlds.secretly(owner: manager(), outsiders: [rex], () => {
      // There's another owner and another tenant, and C is empty.
      expect_done(
        manager().put("/apartments/1", scenes.apartment_json(scenes.add_owner("Oscar"), "A", "55"))
      )
      _ = added(
        scenes.post_tenancy(2, scenes.add_account("Eve", "tenant"), "2026-04-01", "2026-04-30")
      )
      expect_done(manager().delete("/tenancies/4"))

      // Next year has a bill, and this year's is withdrawn and then goes by area.
      _ = added(post_bill(1, bill_for(2027)))
      scenes.withdraw(added(post_statement(bill)))
      other = TestBill {
        first_day: "2026-02-01",
        total_cents: 777,
        fixed_percent: 50,
        estimate_cap_percent: 0,
      }

      manager().put("/bills/{bill}", json.encode(other))
    })

    // A colleague's id depends on how many accounts there are.
    token =
      manager().post("/accounts/{scenes.add_account("Ria", "reader")}/token", "").text_at("token")
    expect_done(scenes.put_reading(scenes.with_token("Ria", token), 1, "310"))
    expect_done(scenes.put_interim(scenes.with_token("Ria", token), 1, "2026-04-30", "110"))

    // In one world, these days are outside the bill's period and the apartment has no tenant.
    expect_done(scenes.put_interim(rex, 3, "2026-01-15", "20"))
    expect scenes.put_interim(rex, 3, "2026-01-16", "19").text_at("code") == "readings_out_of_order"
    _ = added(post_statement(bill))

    expect scenes.put_reading(rex, 3, "700").text_at("code") == "already_issued"
    expect rex.delete("/apartments/1/readings/2026").text_at("code") == "already_issued"
    expect rex.delete("/apartments/3/readings/2026/2026-01-15").text_at("code") == "already_issued"
    expect_done(scenes.put_reading(rex, 3, "700", year: 2027))
    for apartment in 2..=4 {
      for day in ["2025-12-31", "2026-04-30", "2027-06-30"] {
        _ = scenes.put_interim(rex, apartment, day, "5", year: 2027)
        _ = rex.delete("/apartments/{apartment}/readings/2027/{day}")
      }
    }

    for path in ["/apartments/1", "/bills/2", "/tenancies/4"] {
      expect rex.delete(path).status() == 403
    }

    for list in ["/buildings", "/buildings/1/readings/2026", "/buildings/1/readings/2027"] {
      worlds.also_get(["{list}", "{list}?limit=1"])
    }

    worlds.also_get(["/my/charges"])
  }, except: sent_by_scene)
}
