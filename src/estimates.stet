// Says how much heat each apartment used, by estimating the readings that are missing.

// In square meters. With the limit on a reading, this range keeps every estimate within an Int.
pub type Area = Decimal(2) where 1 <= it <= 10_000

// In whatever unit a building's meters count, such as kWh.
pub type Units = Decimal(2) where it >= 0
pub type Reading = Units where it <= 10_000_000

pub type LivedDays = Int where 0 <= it <= 366

pub data Meter { apartment_id: Int, area: Area, lived_days: LivedDays, reading: Reading? }

// `compared_with` has the ids of the apartments that it's based on.
pub data Estimate { units: Units, compared_with: List<Int> }

pub type Usage = metered(Reading) | estimated(Estimate) | unknown

pub fn Usage.units(self) -> Units? {
  match self {
    :metered(reading) => reading
    :estimated(estimate) => estimate.units
    :unknown => none
  }
}

const most_comparables = 3

fn Meter.is_comparable(self) -> Bool { @reading is not none and @lived_days > 0 }
fn Meter.area_days(self) -> Int { @area.units * @lived_days }

// Returns the apartments that were read and lived in, and are most like this one: first in how many
// days they were lived in, and then in floor area.
fn comparables(meter: Meter, building: [Meter]) -> List<Meter> {
  claim result.is_empty() == not building.any(other => other.is_comparable())

  var others = building.filter(other => other.is_comparable())
  others.sort_by(other => {
    days_apart = (other.lived_days - meter.lived_days).abs()
    (days_apart, (other.area.units - meter.area.units).abs(), other.apartment_id)
  })

  others.truncate(most_comparables)
  others
}

// An apartment with no reading is taken to have used as much, for each square meter and each day
// that it was lived in, as its comparables did together.
pub fn usage_of(meter: Meter, building: [Meter]) -> Usage {
  // A reading is never replaced by an estimate, and an estimate never passes for a reading.
  claim if meter.reading is some(reading) {
    result == :metered(reading)
  } else {
    result is not :metered(_)
  }

  claim (result is :unknown)
    == (meter.reading is none
      and meter.lived_days > 0
      and building.all(other => other.reading is none or other.lived_days == 0))

  if meter.reading is some(reading) { return :metered(reading) }
  if meter.lived_days == 0 { return :estimated(Estimate { units: 0, compared_with: [] }) }

  others = comparables(meter, building)
  if others.is_empty() { return :unknown }

  used = others.sum(other => (other.reading else panic("a comparable was read")).units)
  units = used.mul_div(meter.area_days(), others.sum(other => other.area_days()), :half_up)
    else panic("the limits on areas and readings keep an estimate in range")
  :estimated(Estimate {
    units: Units.units(units),
    compared_with: others.map(other => other.apartment_id),
  })
}
