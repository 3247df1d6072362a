// Whole bills whose estimates follow the month weights, through the server. A has no reading for
// the year.
import keys { KeyChecks }
import server/scenarios
import ./flats { Flat, beside_usual, empty, estimate_for, let, plain, settle, usual, weighted }
import ./measures { Units }
import ./scenes { TestBill, with_server }

with scenarios
with Keys, KeyChecks = scenes.secrets()

const winter = let("2020-01-01", "2026-04-30", reading: none)
const summer = let("2026-05-01", "2026-09-30", reading: none)

test "a winter tenant is estimated by the weight of their days, if the bill has weights" {
  with_server(() => {
    (bill, units, cents) =
      each<(TestBill, Units, Int)>((weighted, 530, 105_099), (plain, 328.77, 69_136))
    issued = settle(bill, beside_usual(winter))
    expect estimate_for("A", issued) == (units, [2, 3, 4])
    expect issued.charges[..2].map(charge => (Int(charge.fixed_cents), Int(charge.variable_cents)))
      == [(24_658, cents), (50_342, 0)]
  })
}

test "a summer tenant is estimated at less, although they stayed for longer" {
  with_server(() => {
    issued = settle(weighted, beside_usual(summer))
    expect estimate_for("A", issued) == (110, [2, 3, 4])
    expect issued.charges[0].variable_cents == 24_759
  })
}

test "each comparable counts by its own area and lived weight" {
  with_server(() => {
    issued = settle(weighted, [
      let("2026-10-15", "2030-12-31", reading: none, area: 60),
      let("2026-09-01", "2030-12-31", reading: 420),
      Flat { area: 80, reading: 1500 },
      Flat { area: 70, reading: 1100 },
    ])

    expect estimate_for("A", issued) == (346.23, [2, 4, 3])
    expect issued.apartments[0].variable_cents == 71_998
  })
}

test "an interim reading replaces part of a seasonal estimate" {
  with_server(() => {
    moved = Flat {
      tenancies: [("2020-01-01", "2026-04-30"), ("2026-10-01", "2030-12-31")],
      interim: [("2026-04-30", 600)],
      reading: none,
    }

    issued = settle(weighted, beside_usual(moved))
    expect estimate_for("A", issued) == (960, [2, 3, 4])
    expect issued.charges[..2].map(charge => Int(charge.variable_cents)) == [106_061, 63_636]
    expect issued.charges[1].stretches.value.map(share => (share.units.units, share.is_estimated))
      == [(36_000, true)]
  })
}

test "the seasons make no difference to an apartment that was let all year" {
  with_server(() => {
    issued = settle(each(plain, weighted), beside_usual(Flat { reading: none }))
    expect estimate_for("A", issued) == (1000, [2, 3, 4])
  })
}

test "nor do they to one that stood empty" {
  with_server(() => {
    issued = settle(each(plain, weighted), [empty(none), empty(300), usual, usual])
    expect estimate_for("A", issued) == (300, [2])
  })
}

test "lived days are weighed by the calendar, in a period that spans a leap February" {
  with_server(() => {
    bill = TestBill { ..weighted, first_day: "2027-07-01", last_day: "2028-06-30" }
    issued = settle(bill, beside_usual(let("2020-01-01", "2028-02-14", reading: none)))
    expect estimate_for("A", issued) == (658.41, [2, 3, 4])
    expect issued.charges[0].variable_cents == 125_980
  })
}

test "an apartment that was read on the last day is a comparable, and isn't counted toward the cap" {
  with_server(() => {
    read_at_the_end = Flat { interim: [("2026-12-31", 1600)], reading: none }
    issued = settle(weighted, [winter, read_at_the_end, usual, usual])
    expect estimate_for("A", issued) == (636, [2, 3, 4])
    expect issued.summary.estimated_area == 50
  })
}

test "month weights never change which apartments are compared, or their order" {
  with_server(() => {
    // By weight, B would be the nearest and D too light. By days, B is too short and D the nearest.
    issued = settle(each(plain, weighted), [
      winter,
      let("2026-01-01", "2026-02-28", reading: 320),
      usual,
      Flat { ..summer, reading: 110 },
    ])

    expect estimate_for("A", issued).1 == [4, 3]
  })
}

test "a summer's readings are never more than doubled for a winter tenant" {
  with_server(() => {
    neighbor = Flat { ..summer, reading: 110 }

    // By weight alone it would be 530, but rule 6 in NOTES.md has to hold.
    issued = settle(weighted, [winter, neighbor, neighbor, neighbor])
    expect estimate_for("A", issued) == (220, [2, 3, 4])
  })
}

test "a vacant last stretch is estimated at zero, but still needs comparables" {
  with_server(() => {
    left = Flat { ..winter, interim: [("2026-04-30", 600)] }
    (neighbor, units) = each<(Flat, Units?)>((usual, 600), (empty(1000), none))
    issued = settle(weighted, [left, neighbor, neighbor, neighbor])
    expect issued.apartments[0].units == units
    expect issued.summary.area_only_reason == if units is none { :nothing_to_compare } else { none }
    expect issued.charges[1].owner_id == 1 and issued.charges[1].variable_cents == 0
  })
}

test "a winter tenant is estimated at zero from summer lets that used nothing" {
  with_server(() => {
    neighbor = Flat { ..summer, reading: 0 }
    issued = settle(weighted, [winter, neighbor, neighbor, neighbor, usual])
    expect estimate_for("A", issued) == (0, [2, 3, 4])
  })
}
