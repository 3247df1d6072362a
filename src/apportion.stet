// Divides a building's bill among its apartments, and then among their tenants and owners.
import json { Json }
import sql { Row }
import ./estimates { LivedDays, LivedWeight, Meter, Basis }
import ./measures { Area, Reading, Units }
import ./money { Cents, Percent, is_split }
import ./occupancy { Period, Stay, Tenancy, are_stays_for, let_during, stays_in }
import ./seasons { MonthWeights, is_weight_for }
import ./settlement { Charge, are_charges_for, is_use_shared }
import ./stretches { Interim, Stretch, are_stretches_for }

// What the manager supplies. `estimate_cap` is a percentage of the building's floor area.
pub data Terms {
  period: Period,
  total: Cents,
  fixed_percent: Percent,
  estimate_cap: Percent,
  month_weights: MonthWeights?,
}

pub data Apartment {
  id: Int,
  owner_id: Int,
  label: Text,
  area: Area,
  reading: Reading?,
  interim: List<Interim>,
  tenancies: List<Tenancy>,
}

// What the meter says for the whole period. If the year's reading is missing, an interim reading on
// the period's last day stands in for it.
pub fn Apartment.final_reading(self, period: Period) -> Reading? {
  claim if @reading is not none {
    result == @reading
  } else if result is some(units) {
    @interim.any(each => each.day == period.last_day and each.units == units)
  } else {
    @interim.all(each => each.day != period.last_day)
  }

  @reading else @interim.last_where(each => each.day == period.last_day)?.units
}

pub fn Apartment.is_unread(self, period: Period) -> Bool {
  claim result == (@reading is none and @interim.all(each => each.day != period.last_day))

  @final_reading(period) is none
}

// Why a whole bill is divided by floor area.
pub type AreaOnlyReason = estimates_over_cap | nothing_to_compare | no_use
pub AreaOnlyReason is Json
pub AreaOnlyReason is Row

// One apartment's share. `units` is its use, and `basis` is what that was worked out from. They
// differ where interim readings have replaced some of an estimate.
pub data Line {
  basis: Basis,
  units: Units?,
  fixed: Cents,
  variable: Cents,
  stretches: List<Stretch>,
  charges: List<Charge>,
}

pub spec fn Line.charged(self) -> Int { @charges.sum(charge => charge.fixed + charge.variable) }

// True if the line's two shares go to the apartment's own tenants and owner. Its use goes by its
// stretches, and it has none of those if the bill goes by area.
pub spec fn Line.is_settled(self, apartment: Apartment, terms: Terms, is_by_use: Bool) -> Bool {
  stays = @charges.map(charge => charge.stay)
  are_stays_for(stays, terms.period, apartment.owner_id, apartment.tenancies)
    and are_charges_for(@charges, stays, @fixed, @variable)
    and is_use_shared(
      @charges,
      @stretches,
      let_during(terms.period, apartment.tenancies),
      terms.month_weights,
    )
    and if is_by_use {
      @units is some(units)
        and are_stretches_for(
          @stretches,
          terms.period,
          apartment.interim,
          units,
          apartment.is_unread(terms.period),
          @variable,
        )
    } else {
      @stretches.size == 0
    }
}

// There's a line for each apartment, in the same order.
pub data Apportionment {
  fixed: Cents,
  variable: Cents,
  area_only_reason: AreaOnlyReason?,
  lines: List<Line>,
}

pub spec fn is_over_cap(apartments: [Apartment], terms: Terms) -> Bool {
  unread = apartments.sum(each => if each.is_unread(terms.period) { each.area.units } else { 0 })
  unread * 10_000 > terms.estimate_cap.units * apartments.sum(each => each.area.units)
}

// The next two are in hundredths of a square meter.
pub fn total_area(apartments: [Apartment]) -> Int { apartments.sum(each => each.area.units) }

pub fn unread_area(apartments: [Apartment], period: Period) -> Int {
  apartments.sum(each => if each.is_unread(period) { each.area.units } else { 0 })
}

// An unknown use counts as nothing, but then the bill isn't divided by use.
pub fn hundredths_of(used: Units?) -> Int {
  if used is some(units) { units.units } else { 0 }
}

// True if the apartment's use is what its interim readings and this estimate make together.
pub spec fn rests_on(units: Units, estimate: Units, apartment: Apartment, terms: Terms) -> Bool {
  stretches.is_completed_by(
    units, estimate, terms.period, apartment.interim, apartment.tenancies, terms.month_weights,
  )
}

pub spec fn is_use_from(used: Units?, basis: Basis, apartment: Apartment, terms: Terms) -> Bool {
  match basis {
    :metered(reading) => used == reading
    :estimated(estimate) =>
      used is some(units) and rests_on(units, estimate.units, apartment, terms)
    :unknown => used is none
  }
}

fn use_from(basis: Basis, apartment: Apartment, terms: Terms) -> Units? {
  claim is_use_from(result, basis, apartment, terms)

  :estimated(estimate) = basis else return basis.units()
  stretches.complete(
    estimate.units, terms.period, apartment.interim, apartment.tenancies, terms.month_weights,
  )
}

fn area_only_reason(apartments: [Apartment], uses: [Units?], terms: Terms) -> AreaOnlyReason? {
  unread = unread_area(apartments, terms.period)
  if unread * 10_000 > terms.estimate_cap.units * total_area(apartments) {
    :estimates_over_cap
  } else if uses.any(used => used is none) {
    :nothing_to_compare
  } else if uses.all(used => hundredths_of(used) == 0) {
    :no_use
  } else {
    none
  }
}

pub fn meter_of(apartment: Apartment, period: Period, weights: MonthWeights?) -> Meter {
  claim result.apartment_id == apartment.id and result.area == apartment.area
  claim result.reading == apartment.final_reading(period)
  claim result.lived_days == occupancy.days_let(apartment.tenancies, period)
  claim result.lived_weight == occupancy.weight_let(apartment.tenancies, period, weights)
  claim is_weight_for(result.lived_weight, result.lived_days, weights)

  stays = stays_in(period, apartment.owner_id, apartment.tenancies)
  proof occupancy.stays_add_up(stays, period, apartment.owner_id, apartment.tenancies)
  Meter {
    apartment_id: apartment.id,
    area: apartment.area,
    lived_days: LivedDays(stays.sum(stay => stay.lived_days())),
    lived_weight: LivedWeight(occupancy.lived_weight(apartment.tenancies, period, weights)),
    reading: apartment.final_reading(period),
  }
}

pub fn apportion(terms: Terms, apartments: [Apartment]) -> Apportionment {
  proved require not apartments.is_empty()
  proved require apartments.strictly_sorted((a, b) => a.id < b.id)

  // The two parts, the apartments' shares of each, and the charges all add up to the bill.
  claim result.fixed + result.variable == terms.total
  claim result.lines.sum(line => line.fixed) == result.fixed
  claim result.lines.sum(line => line.variable) == result.variable
  claim result.lines.sum(line => line.charged()) == terms.total

  // The whole bill goes by area only with a reason, and always if estimates are over the cap.
  claim result.fixed
    == if result.area_only_reason is none {
      money.percent_of(terms.total, terms.fixed_percent)
    } else {
      terms.total
    }

  claim (result.area_only_reason == :estimates_over_cap) == is_over_cap(apartments, terms)

  claim (result.area_only_reason is none)
    == (not is_over_cap(apartments, terms)
      and result.lines.all(line => line.basis is not :unknown)
      and result.lines.any(line => hundredths_of(line.units) > 0))

  claim (result.area_only_reason == :nothing_to_compare)
    == (not is_over_cap(apartments, terms) and result.lines.any(line => line.basis is :unknown))

  // The fixed part follows floor area, and the rest follows use.
  claim result.lines.size == apartments.size
  claim is_split(
    result.lines.map(line => line.fixed),
    result.fixed,
    apartments.map(apartment => apartment.area.units),
  )

  claim if result.area_only_reason is none {
    used = result.lines.map(line => hundredths_of(line.units))
    is_split(result.lines.map(line => line.variable), result.variable, used)
  } else {
    result.lines.all(line => line.variable == 0)
  }

  claim every at, line in result.lines {
    if apartments[at].final_reading(terms.period) is some(reading) {
      line.basis == :metered(reading)
    }
  }

  // `meter_of` already claims the part about readings, but repeating it spares callers a long
  // search.
  claim every at, line in result.lines {
    building = apartments.map(apartment => meter_of(apartment, terms.period, terms.month_weights))
    (line.basis is :metered(_)) != apartments[at].is_unread(terms.period)
      and building[at].reading == apartments[at].final_reading(terms.period)
      and (line.basis is :unknown) == estimates.has_nothing_to_compare(building[at], building)
      and if line.basis is :estimated(estimate) {
        estimates.is_fair_estimate(estimate.units, estimate.compared_with, building[at], building)
      }
  }

  claim every at, line in result.lines {
    is_use_from(line.units, line.basis, apartments[at], terms)
  }

  // Each share goes to that apartment's own tenants and owner.
  claim every at, line in result.lines {
    line.is_settled(apartments[at], terms, is_by_use: result.area_only_reason is none)
  }

  meters = apartments.map(apartment => meter_of(apartment, terms.period, terms.month_weights))
  prove meters.all_distinct(meter => meter.apartment_id)
  bases = meters.map(meter => estimates.basis_for(meter, meters))
  uses = List.filled_by(apartments.size, at => use_from(bases[at], apartments[at], terms))
  reason = area_only_reason(apartments, uses, terms)

  fixed = if reason is none {
    money.percent_of(terms.total, terms.fixed_percent)
  } else {
    terms.total
  }

  variable = terms.total - fixed
  fixed_shares = money.split(fixed, apartments.map(apartment => apartment.area.units))
  hundredths = uses.map(used => hundredths_of(used))
  variable_shares: List<Cents> = if reason is none {
    money.split(variable, hundredths)
  } else {
    List.filled(apartments.size, 0)
  }

  lines = List.filled_by(apartments.size, at => {
    by_use: Cents? = if reason is none { variable_shares[at] } else { none }
    line_for(apartments[at], terms, bases[at], uses[at], fixed_shares[at], by_use)
  })

  // These two spare the prover a long search.
  prove every at, line in lines {
    line.is_settled(apartments[at], terms, is_by_use: reason is none)
  }

  prove every at, line in lines { line.basis == bases[at] and line.units == uses[at] }

  prove lines.map(line => line.fixed) == fixed_shares
  prove lines.map(line => line.variable) == variable_shares
  prove lines.map(line => hundredths_of(line.units)) == hundredths
  prove lines.sum(line => hundredths_of(line.units)) == hundredths.sum()
  proof sum_same(lines, line => line.charged(), line => line.fixed + line.variable)
  Apportionment { fixed, variable, area_only_reason: reason, lines }
}

// `by_use` is the apartment's variable share, or none if the bill goes by area.
fn line_for(
  apartment: Apartment,
  terms: Terms,
  take basis: Basis,
  units: Units?,
  fixed: Cents,
  by_use: Cents?,
) -> Line {
  proved require if by_use is some(cents) { units is some(used) and (used > 0 or cents == 0) }
  claim result.basis == basis and result.units == units
  claim result.fixed == fixed and result.variable == (by_use else 0)
  claim result.charged() == result.fixed + result.variable
  claim result.is_settled(apartment, terms, is_by_use: by_use is not none)

  cut: List<Stretch> = if by_use is some(cents) and units is some(used) {
    stretches.cut_up(
      terms.period,
      apartment.interim,
      used,
      apartment.is_unread(terms.period),
      cents,
    )
  } else {
    []
  }

  stays = stays_in(terms.period, apartment.owner_id, apartment.tenancies)
  let = apartment.tenancies.filter(tenancy => tenancy.touches(terms.period))
  charges = settlement.charges_for(stays, let, fixed, cut, terms.month_weights)
  Line { basis, units, fixed, variable: by_use else 0, stretches: cut, charges }
}
