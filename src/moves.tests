// Whole bills with a move, through the server. Each is 10,000.00 with 30% fixed, for apartments A
// to D of 50 m² each. B, C and D were let throughout and read 1,000, and the moves are in A.
import json
import keys { KeyChecks }
import server/scenarios
import ./scenes { TestBill, added, manager, post_statement, with_server }
import ./sheet { Sheet }

with scenarios
with Keys, KeyChecks = scenes.secrets()

const plain = TestBill { total_cents: 1_000_000 }
const weighted = TestBill { ..plain, month_weights: scenes.month_weights }

// Their accounts.
const ann = 2
const bob = 3

// What happened in A. Each interim reading is a day and its units.
data Move {
  ann_leaves: Text? = "2026-04-30",
  bob_comes: Text = "2026-05-01",
  interim: List<(Text, Int)> = [],
  reading: Int? = 1000,
  year: Int = 2026,
}

fn set_up(bill: TestBill, move: Move) {
  scenes.add_first_apartment()
  expect (scenes.add_account("Ann", "tenant"), scenes.add_account("Bob", "tenant")) == (ann, bob)
  if move.ann_leaves is some(day) { _ = added(scenes.post_tenancy(1, ann, "2020-01-01", day)) }
  _ = added(scenes.post_tenancy(1, bob, move.bob_comes))
  for (day, units) in move.interim {
    expect scenes.put_interim(manager(), 1, day, "{units}", move.year).status() == 204
  }

  if move.reading is some(units) {
    expect scenes.put_reading(manager(), 1, "{units}", move.year).status() == 204
  }

  neighbor = scenes.add_account("Cy", "tenant")
  for label in ["B", "C", "D"] {
    id = added(scenes.post_apartment(1, 1, label, "50"))
    _ = added(scenes.post_tenancy(id, neighbor, "2020-01-01"))
    expect scenes.put_reading(manager(), id, "1000", move.year).status() == 204
  }

  _ = added(scenes.post_bill(1, bill))
}

fn shown(statement: Int) -> Sheet {
  json.decode<Sheet>(manager().get("/statements/{statement}").body)
}

// Issues the first statement, which has to say what its preview did.
fn settle(bill: TestBill, move: Move) -> Sheet {
  set_up(bill, move)
  previewed = json.decode<Sheet>(manager().get("/bills/1/preview").body)
  expect shown(added(post_statement(1))) == previewed
  previewed
}

const unread = Move { interim: [("2026-04-30", 2500)], reading: none }

test "with no reading for the year, only the last stretch is estimated" {
  with_server(() => {
    issued = settle(weighted, unread)
    line = issued.apartments[0]
    expect line.units == 2970 and line.is_estimated and line.variable_cents == 348_241
    expect line.compared_with == [2, 3, 4]
  })
}

test "without weights, the last stretch is estimated by its days" {
  with_server(() => { expect settle(plain, unread).apartments[0].units == 3171.23 })
}

test "an apartment that has only interim readings counts wholly toward the cap" {
  with_server(() => {
    issued = settle(TestBill { ..weighted, estimate_cap_percent: 24 }, unread)
    expect issued.summary.area_only_reason == :estimates_over_cap
    expect issued.charges[..2].map(charge => charge.total_cents) == [82_192, 167_808]
  })
}

test "an apartment that has only interim readings is nobody's comparable, and needs its own" {
  with_server(() => {
    set_up(TestBill { ..weighted, estimate_cap_percent: 100 }, unread)
    for id in 2..=4 {
      expect manager().delete("/apartments/{id}/readings/2026").status() == 204
    }

    issued = shown(added(post_statement(1)))
    expect issued.summary.area_only_reason == :nothing_to_compare
    expect issued.apartments.all(line => line.units is none)
  })
}
