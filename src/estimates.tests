fn meter(apartment_id: Int, area: Area, reading: Reading?, lived_days: LivedDays = 365) -> Meter {
  Meter { apartment_id, area, lived_days, lived_weight: lived_days, reading }
}

fn Meter.weighing(self, lived_weight: LivedWeight) -> Meter { Meter { ..self, lived_weight } }

fn estimated(units: Units, take compared_with: List<Int>) -> Basis {
  :estimated(Estimate { units, compared_with })
}

test "an estimate comes from the three nearest in floor area, and a tie goes to the lower id" {
  building = [
    meter(5, 70, 9999),
    meter(1, 200, 9999),
    meter(2, 50, 400),
    meter(3, 60, 700),
    meter(4, 50, 500),
    meter(6, 60, none),
  ]

  // 1,600 units on 160 square meters is 10 on each.
  expect basis_for(building[5], building) == estimated(600, [3, 2, 4])
  expect basis_for(building[2], building) == :metered(400)
}

test "an estimate covers only the days that the apartment was lived in" {
  building = [meter(1, 50, 730)]
  expect basis_for(meter(2, 50, none, 100), building) == estimated(200, [1])
  expect basis_for(meter(2, 50, none, 0), building) == estimated(0, [])
}

test "an apartment that was lived in for as long is a better match than one of the same size" {
  building = [meter(1, 50, 300, 364), meter(2, 80, 800), meter(3, 80, 800), meter(4, 80, 800)]
  expect basis_for(meter(5, 50, none), building) == estimated(500, [2, 3, 4])
}

test "a comparable was lived in for at least half as many days" {
  expect basis_for(meter(2, 50, none, 366), [meter(1, 50, 100, 183)]) == estimated(200, [1])
  expect basis_for(meter(2, 50, none, 365), [meter(1, 50, 100, 182)]) == :unknown
  expect basis_for(meter(2, 50, none, 2), [meter(1, 50, 100, 1)]) == estimated(200, [1])
  expect basis_for(meter(2, 50, none, 1), [meter(1, 50, 100, 0)]) == :unknown
  expect basis_for(meter(2, 50, none, 1), [meter(1, 50, 365, 365)]) == estimated(1, [1])
}

test "a stay that's too short takes no place among the three, however near it is" {
  building = [meter(1, 50, 9999, 49), meter(2, 50, 365), meter(3, 50, 365), meter(4, 50, 365)]
  expect basis_for(meter(5, 50, none, 100), building) == estimated(100, [2, 3, 4])
}

test "empty and unread apartments aren't comparable with one that was lived in" {
  building = [meter(1, 50, 20, 0), meter(2, 50, none), meter(3, 50, none)]
  expect basis_for(building[1], building) == :unknown
}

test "an empty apartment's estimate is to the nearest hundredth, with a half rounded up" {
  expect basis_for(meter(2, 50, none, 0), [meter(1, 100, 0.01, 0)]) == estimated(0.01, [1])
  expect basis_for(meter(2, 49.99, none, 0), [meter(1, 100, 0.01, 0)]) == estimated(0, [1])
}

test "an empty apartment isn't estimated from another estimate" {
  building = [meter(1, 50, none, 0), meter(2, 50, none, 0), meter(3, 100, 400, 0)]
  expect basis_for(building[1], building) == estimated(200, [3])
}

test "an estimate goes by lived weight, and is to the nearest hundredth with a half rounded up" {
  building = [meter(1, 50, 0.01).weighing(1000)]
  expect basis_for(meter(2, 50, none, 1).weighing(500), building) == estimated(0.01, [1])
  expect basis_for(meter(2, 50, none, 365).weighing(499), building) == estimated(0, [1])
}

test "the seasons take an estimate up to twice the highest reading for each m², and no further" {
  // The highest reading is the second's, but for each square meter it's the first's.
  building = [meter(1, 30, 100, 100).weighing(1000), meter(2, 90, 140, 100).weighing(1000)]
  own = meter(3, 50, none, 100)
  expect basis_for(own.weighing(3333), building) == estimated(333.30, [1, 2])
  expect basis_for(own.weighing(each(3334, 1_000_000)), building) == estimated(333.33, [1, 2])
  expect basis_for(meter(3, 40, none, 100).weighing(9999), building) == estimated(266.67, [1, 2])
}

test "the largest estimate fits" {
  building = List.filled_by(3, at => meter(at + 1, 1, 10_000_000, 183))
  expect basis_for(meter(4, 10_000, none, 366), building).units() == 200_000_000_000

  heaviest = meter(4, 10_000, none, 366).weighing(366 * seasons.heaviest_day)
  expect basis_for(heaviest, building).units() == 200_000_000_000

  empty = List.filled_by(3, at => meter(at + 1, 1, 10_000_000, 0))
  expect basis_for(meter(4, 10_000, none, 0), empty).units() == 100_000_000_000
}

test "a huge estimate is still right to the hundredth" {
  building = [meter(1, 1.02, 9_999_999.98, 183)]
  expect basis_for(meter(2, 9834.75, none), building).units() == 192311354485.19
}

// Every day weighs at least 1, and `apportion.meter_of` is proved to keep to that.
type RealMeter = Meter where it.lived_days <= it.lived_weight

// Compares use for each square meter and unit of lived weight, exactly. Each use is in hundredths.
fn is_no_warmer(a: Meter, a_used: Int, b: Meter, b_used: Int) -> Bool {
  i128(a_used) * (b.area.units * b.lived_weight) <= i128(b_used) * (a.area.units * a.lived_weight)
}

test "nobody is estimated to use more than every neighbor, or less unless they're held back" (
  drawn: RealMeter,
  neighbors: [RealMeter],
  has_seasons: Bool,
) {
  weighed = numbered(neighbors)
  own = if has_seasons { drawn } else { drawn.weighing(drawn.lived_days) }
  others = weighed.map(other => if has_seasons { other } else { other.weighing(other.lived_days) })
  :estimated(estimate) = basis_for(own, others) else return
  if own.lived_days == 0 { return }

  // Rounding may move the estimate by a hundredth.
  (least, most) = (estimate.units.units - 1, estimate.units.units + 1)
  lived_in = others.filter(other => other.lived_days > 0)
  is_held_back = has_seasons and estimate.compared_with.all(id => {
    others[id].reading is some(used) and is_no_more_by_area(others[id], 2 * used.units, own, most)
  })

  expect is_held_back
    or lived_in.any(
      other => other.reading is some(used) and is_no_warmer(other, used.units, own, most)
    )
  expect lived_in.any(
    other => other.reading is some(used) and is_no_warmer(own, least, other, used.units)
  )
}

// Gives each apartment its position as its id.
fn numbered(drawn: [RealMeter]) -> List<Meter> {
  List.filled_by(drawn.size, at => Meter { ..drawn[at], apartment_id: at })
}

// Compares use for each square meter, exactly. Each use is in hundredths.
fn is_no_more_by_area(a: Meter, a_used: Int, b: Meter, b_used: Int) -> Bool {
  i128(a_used) * b.area.units <= i128(b_used) * a.area.units
}

test "a short stay is never scaled up to a long one" (own: RealMeter, others: [RealMeter]) {
  building = numbered(others)
  :estimated(estimate) = basis_for(Meter { ..own, reading: none }, building) else return
  sources = estimate.compared_with.map(id => building[id])
  expect sources.all(other => 2 * other.lived_days >= own.lived_days)

  // Rounding may add a hundredth.
  expect estimate.units == 0 or sources.any(other => {
    other.reading is some(used)
      and is_no_more_by_area(own, estimate.units.units - 1, other, 2 * used.units)
  })
}

test "an empty apartment is estimated to use as much as the empty ones that were read" (
  area: Area,
  others: [RealMeter],
) {
  (own, building) = (meter(-1, area, none, 0), numbered(others))
  :estimated(estimate) = basis_for(own, building) else panic("an empty apartment has an estimate")
  expect estimate.compared_with.all(id => building[id].lived_days == 0)

  empty = building.filter(other => other.reading is not none and other.lived_days == 0)
  if empty.is_empty() {
    expect estimate.units == 0
    return
  }

  // Rounding may move the estimate by a hundredth.
  (least, most) = (estimate.units.units - 1, estimate.units.units + 1)
  expect empty.any(
    other => other.reading is some(used) and is_no_more_by_area(other, used.units, own, most)
  )
  expect empty.any(
    other => other.reading is some(used) and is_no_more_by_area(own, least, other, used.units)
  )
}
