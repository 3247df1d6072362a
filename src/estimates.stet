// Says how much heat each apartment used, by estimating the readings that are missing.
part proofs/estimates

import ./measures { Area, Reading, Units }
import ./seasons

pub type LivedDays = Int where 0 <= it <= 366
pub type LivedWeight = Int where 0 <= it <= 366 * seasons.heaviest_day

// `lived_weight` is what the lived days weigh together. Without month weights, that's their number.
pub data Meter {
  apartment_id: Int,
  area: Area,
  lived_days: LivedDays,
  lived_weight: LivedWeight,
  reading: Reading?,
}

// `compared_with` has the ids of the apartments that it's based on.
pub data Estimate { units: Units, compared_with: List<Int> }

// What an apartment's use goes by. An estimate is for the whole period.
pub type Basis = metered(Reading) | estimated(Estimate) | unknown

pub fn Basis.units(self) -> Units? {
  match self {
    :metered(reading) => reading
    :estimated(estimate) => estimate.units
    :unknown => none
  }
}

// ## What an estimate has to be
// These follow REFERENCE.md's words, and share nothing with the code below.

spec fn Meter.used(self) -> Int {
  if @reading is some(reading) { reading.units } else { 0 }
}

// An apartment that stood empty has no lived weight, so it goes by its area alone.
spec fn Meter.lived_weight_or_one(self) -> Int {
  if @lived_days > 0 { @lived_weight } else { 1 }
}

// Square meters times lived weight, or just square meters if it stood empty.
spec fn Meter.heated(self) -> Int { @area.units * @lived_weight_or_one() }

// True if `meter` may be estimated from this apartment.
spec fn Meter.can_stand_for(self, meter: Meter) -> Bool {
  @reading is not none
    and (@lived_days == 0) == (meter.lived_days == 0)
    and @lived_days >= meter.lived_days.ceil_div(2)
}

// True if `a` is more like `meter` than `b` is.
spec fn is_nearer(meter: Meter, a: Meter, b: Meter) -> Bool {
  (days_a, days_b) =
    ((a.lived_days - meter.lived_days).abs(), (b.lived_days - meter.lived_days).abs())
  (area_a, area_b) =
    ((a.area.units - meter.area.units).abs(), (b.area.units - meter.area.units).abs())
  if days_a != days_b {
    days_a < days_b
  } else if area_a != area_b {
    area_a < area_b
  } else {
    a.apartment_id < b.apartment_id
  }
}

// The nearest has the rank 0.
spec fn rank(meter: Meter, other: Meter, building: [Meter]) -> Int {
  building.count(each => each.can_stand_for(meter) and is_nearer(meter, each, other))
}

spec fn is_among_nearest(meter: Meter, other: Meter, building: [Meter]) -> Bool {
  other.can_stand_for(meter) and rank(meter, other, building) < 3
}

pub spec fn names_the_nearest(compared_with: [Int], meter: Meter, building: [Meter]) -> Bool {
  nearest = building.filter(other => is_among_nearest(meter, other, building))
  is_permutation(compared_with, nearest.map(other => other.apartment_id))
    and nearest.all(other => compared_with.get(rank(meter, other, building)) == other.apartment_id)
}

// True if `units` is more than twice this apartment's reading for each square meter, once that's
// been scaled to `meter` and rounded.
spec fn Meter.is_more_than_doubled_by(self, units: Int, meter: Meter) -> Bool {
  (2 * units - 1) * @area.units > 4 * @used() * meter.area.units
}

// True if `units` is what the sources used for each square meter and unit of lived weight, times
// this one's area and lived weight, to the nearest hundredth. It stops at twice their highest
// reading for each square meter, which only matters if one has under half of its lived weight.
spec fn is_scaled_from(units: Int, meter: Meter, sources: [Meter]) -> Bool {
  heated = sources.sum(other => other.heated())
  error = units * heated - sources.sum(other => other.used()) * meter.heated()
  is_held_back = sources.all(other => other.is_more_than_doubled_by(units + 1, meter))
    and sources.any(other => 2 * other.lived_weight_or_one() < meter.lived_weight_or_one())
  sources.any(other => not other.is_more_than_doubled_by(units, meter))
    and 2 * error <= heated
    and (-heated < 2 * error or is_held_back)
}

// True if `units` is scaled from the three nearest apartments, and `compared_with` names just
// those, nearest first. For an empty apartment the weights are left out, and with none to go by
// it's zero.
spec fn is_estimate_for(
  units: Units,
  compared_with: [Int],
  meter: Meter,
  building: [Meter],
) -> Bool {
  if not building.any(other => other.can_stand_for(meter)) {
    return meter.lived_days == 0 and units == 0 and compared_with.size == 0
  }

  nearest = building.filter(other => is_among_nearest(meter, other, building))
  names_the_nearest(compared_with, meter, building) and is_scaled_from(units.units, meter, nearest)
}

pub spec fn has_nothing_to_compare(meter: Meter, building: [Meter]) -> Bool {
  meter.reading is none
    and meter.lived_days > 0
    and not building.any(other => other.can_stand_for(meter))
}

// ## What an estimate must never do
// These don't depend on how its apartments are chosen, or on how their readings are combined.

// Rule 6 in NOTES.md. True if the estimate comes from no apartment that was lived in for less than
// half as many days. For each square meter, it's at most twice one of their readings, before it's
// rounded up.
spec fn is_not_blown_up(
  units: Units,
  compared_with: [Int],
  meter: Meter,
  building: [Meter],
) -> Bool {
  sources = building.filter(other => compared_with.has(other.apartment_id))
  sources.all(other => 2 * other.lived_days >= meter.lived_days)
    and (units == 0 or sources.any(other => {
      (2 * units.units - 1) * other.area.units <= 4 * other.used() * meter.area.units
    }))
}

// Rule 7. True if an empty apartment's estimate comes only from others that stood empty. For each
// square meter it's between the lowest and the highest of those that were read, apart from
// rounding.
spec fn is_like_other_empty_ones(
  units: Units,
  compared_with: [Int],
  meter: Meter,
  building: [Meter],
) -> Bool {
  sources = building.filter(other => compared_with.has(other.apartment_id))
  empty = building.filter(other => other.reading is not none and other.lived_days == 0)
  sources.all(other => other.lived_days == 0)
    and if empty.size == 0 {
      units == 0
    } else {
      empty.any(
        other => (2 * units.units + 1) * other.area.units > 2 * other.used() * meter.area.units
      )
        and empty.any(
          other => (2 * units.units - 1) * other.area.units <= 2 * other.used() * meter.area.units
        )
    }
}

// ## Both together

// True if this is the right estimate for the whole period. A short stay next door is never scaled
// up to a long one, and an empty apartment doesn't get off more lightly because nobody read it.
pub spec fn is_fair_estimate(
  units: Units,
  compared_with: [Int],
  meter: Meter,
  building: [Meter],
) -> Bool {
  is_estimate_for(units, compared_with, meter, building)
    and is_not_blown_up(units, compared_with, meter, building)
    and if meter.lived_days == 0 {
      is_like_other_empty_ones(units, compared_with, meter, building)
    }
}

// ## Estimating

const most_comparables = 3

// A year's reading can't tell on which days the heat was used, so a much shorter stay says little
// about a long one, and no stay says what an empty apartment uses.
fn Meter.is_comparable_with(self, meter: Meter) -> Bool {
  if @reading is none { return false }
  if meter.lived_days == 0 { @lived_days == 0 } else { 2 * @lived_days >= meter.lived_days }
}

// What use is taken to be in proportion to. Empty apartments are only compared with each other, so
// a plain area is never mixed with a weighted one.
fn Meter.weighted_area(self) -> Int {
  if @lived_days == 0 { @area.units } else { @area.units * @lived_weight }
}

// Twice this apartment's reading for each square meter, over `meter`'s area, in hundredths.
fn Meter.doubled_for(self, meter: Meter) -> Int {
  claim not @is_more_than_doubled_by(result, meter) and @is_more_than_doubled_by(result + 1, meter)

  reading = @reading else panic("a comparable was read")
  reading.units.mul_div(2 * meter.area.units, @area.units, :half_up)
    else panic("the limits on areas and readings keep this in range")
}

// Returns the comparable apartments that are most like this one: first in how many days they were
// lived in, and then in floor area.
fn comparables(meter: Meter, building: [Meter]) -> List<Meter> {
  claim result.is_empty() == not building.any(other => other.is_comparable_with(meter))
  claim every other in result { other.can_stand_for(meter) }
  claim if building.all_distinct(other => other.apartment_id) {
    is_permutation(result, building.filter(other => is_among_nearest(meter, other, building)))
      and every at, other in result { rank(meter, other, building) == at }
  }

  var others = building.filter(other => other.is_comparable_with(meter))
  others.sort_by(other => {
    days_apart = (other.lived_days - meter.lived_days).abs()
    (days_apart, (other.area.units - meter.area.units).abs(), other.apartment_id)
  })

  proof nearest_come_first(meter, building, others)
  others.truncate(most_comparables)
  others
}

// Comparables are chosen by plain days, so the seasons could scale a summer's reading up to many
// times itself. Rule 6 in NOTES.md allows only twice.
fn scale(meter: Meter, others: [Meter]) -> Units {
  proved require not others.is_empty() and every other in others { other.can_stand_for(meter) }
  claim is_scaled_from(result.units, meter, others)

  proof sum_same(others, other => other.weighted_area(), other => other.heated())
  used = others.sum(other => (other.reading else panic("a comparable was read")).units)
  their_area = others.sum(other => other.weighted_area())
  in_proportion = (i128(used) * meter.weighted_area()).div_round(their_area, :half_up)
    else panic("every day has weight")
  proof sources_bound_it(in_proportion, meter, others)
  most = others.map(other => other.doubled_for(meter)).max() else panic("there's a comparable")
  Units.units(Int(min(in_proportion, i128(most))))
}

// An apartment with no reading is taken to have used as much, for each square meter and each unit
// of lived weight, as its comparables did together. One that stood empty goes by area alone.
pub fn basis_for(meter: Meter, building: [Meter]) -> Basis {
  // A reading is never replaced by an estimate, and an estimate never passes for a reading.
  claim if meter.reading is some(reading) {
    result == :metered(reading)
  } else {
    result is not :metered(_)
  }

  claim (result is :unknown) == has_nothing_to_compare(meter, building)

  claim if building.all_distinct(other => other.apartment_id) and result is :estimated(estimate) {
    is_fair_estimate(estimate.units, estimate.compared_with, meter, building)
  } by {
    if result is :estimated(estimate) {
      right_estimate_wrongs_nobody(estimate.units, estimate.compared_with, meter, building)
    }
  }

  if meter.reading is some(reading) { return :metered(reading) }

  others = comparables(meter, building)
  if others.is_empty() {
    if meter.lived_days > 0 { return :unknown }
    return :estimated(Estimate { units: 0, compared_with: [] })
  }

  spec nearest = building.filter(other => is_among_nearest(meter, other, building))
  proof permutation_map(others, nearest, other => other.apartment_id)
  units = scale(meter, others)
  :estimated(Estimate { units, compared_with: others.map(other => other.apartment_id) })
}
