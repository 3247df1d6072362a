// Lays out an apportioned bill as a statement shows and stores it.
part proofs/sheet

import json { Json }
import sql { Row }
import time { Date }
import ./apportion { Apartment, AreaOnlyReason, Line, Terms }
import ./estimates { Meter }
import ./measures { Area, Units }
import ./money { Cents, Percent }
import ./occupancy { Days, Payer, Period, Stay, Tenancy, are_stays_for, days_covered, days_let }
import ./seasons { MonthWeights }
import ./settlement { Charge, StretchShare, are_charges_for, is_use_shared }
import ./stretches { Stretch, are_stretches_for }

pub type TotalArea = Decimal(2)

// The figures for the whole building. The last three fields depend on how the bill was divided:
// it has `total_units` if it went by use, and otherwise a reason and an explanation.
pub data Summary is Row {
  first_day: Date,
  last_day: Date,
  total_cents: Cents,
  fixed_percent: Percent,
  estimate_cap_percent: Percent,
  month_weights: MonthWeights?,
  fixed_cents: Cents,
  variable_cents: Cents,
  total_area: TotalArea,
  estimated_area: TotalArea,
  total_units: Units?,
  area_only_reason: AreaOnlyReason?,
  explanation: Text?,
}

pub Summary is Json { writes_null = true }

pub data ApartmentLine is Row {
  apartment_id: Int,
  label: Text,
  area: Area,
  units: Units?,
  is_estimated: Bool,
  compared_with: List<Int>,
  fixed_cents: Cents,
  variable_cents: Cents,
}

pub ApartmentLine is Json { writes_null = true }

// Either a tenant pays it, or an owner does for vacant days.
pub data ChargeLine is Json, Row {
  apartment_id: Int,
  tenant_id: Int?,
  owner_id: Int?,
  days: Days,
  fixed_cents: Cents,
  variable_cents: Cents,
  total_cents: Int,
  stretches: json.AsText<List<StretchShare>>,
}

pub data Sheet is Json {
  summary: Summary,
  apartments: List<ApartmentLine>,
  charges: List<ChargeLine>,
}

// ## What a statement has to say

spec fn Summary.repeats(self, terms: Terms, apartments: [Apartment]) -> Bool {
  (@first_day, @last_day) == (terms.period.first_day, terms.period.last_day)
    and @total_cents == terms.total
    and (@fixed_percent, @estimate_cap_percent) == (terms.fixed_percent, terms.estimate_cap)
    and @month_weights == terms.month_weights
    and @total_area.units == apartments.sum(each => each.area.units)
    and @estimated_area.units
      == apartments.sum(each => if each.is_unread(terms.period) { each.area.units } else { 0 })
}

spec fn ApartmentLine.used(self) -> Int {
  if @units is some(units) { units.units } else { 0 }
}

// True if the line has the meter's reading, or else rests on its estimate if one can be made.
spec fn ApartmentLine.shows_use_of(
  self,
  apartment: Apartment,
  terms: Terms,
  meter: Meter,
  building: [Meter],
) -> Bool {
  if meter.reading is some(reading) {
    not @is_estimated and @units == reading and @compared_with.size == 0
  } else if estimates.has_nothing_to_compare(meter, building) {
    @is_estimated and @units is none and @compared_with.size == 0
  } else {
    @is_estimated and @units is some(units) and any estimate: Units {
      estimates.is_fair_estimate(estimate, @compared_with, meter, building)
        and apportion.rests_on(units, estimate, apartment, terms)
    }
  }
}

// What a charge means to someone who reads the statement.
spec fn ChargeLine.as_read(self) -> Charge {
  payer: Payer = if @tenant_id is some(id) { :tenant(id) } else { :owner(@owner_id else 0) }
  Charge {
    stay: Stay { payer, days: @days },
    fixed: @fixed_cents,
    variable: @variable_cents,
    shares: @stretches.value,
  }
}

spec fn charges_on(apartment: Apartment, charges: [ChargeLine]) -> [ChargeLine] {
  charges.filter(charge => charge.apartment_id == apartment.id)
}

// True if these are the apartment's stretches, and its charges share them.
spec fn ApartmentLine.is_shared_by(
  self,
  charges: [Charge],
  cut: [Stretch],
  apartment: Apartment,
  terms: Terms,
) -> Bool {
  @units is some(units)
    and are_stretches_for(
      cut,
      terms.period,
      apartment.interim,
      units,
      apartment.is_unread(terms.period),
      @variable_cents,
    )
    and is_use_shared(
      charges,
      cut,
      occupancy.let_during(terms.period, apartment.tenancies),
      terms.month_weights,
    )
}

// Nobody pays for a day that wasn't theirs, no day is charged twice or left out, an owner never
// pays for a tenant's heat, and only its owner pays for an apartment that stood empty.
spec fn is_nobody_wronged(charges: [ChargeLine], apartment: Apartment, period: Period) -> Bool {
  charges.sum(charge => charge.days) == period.days()
    and every id: Int {
      charges.sum(charge => if charge.tenant_id == id { charge.days } else { 0 })
        == apartment.tenancies.sum(each => if each.tenant_id == id {
          days_covered(each, period)
        } else {
          0
        })
    }
    and every charge in charges {
      if charge.owner_id is some(id) {
        id == apartment.owner_id
          and charge.variable_cents == charge.stretches.value.sum(share => share.variable_cents)
          and every share in charge.stretches.value {
            occupancy.let_during(period, apartment.tenancies)
              .all(tenancy => share.is_apart_from(tenancy))
          }
      } else {
        days_let(apartment.tenancies, period) > 0
      }
    }
}

// True if a reading says what the apartment had used by the end of that day, in hundredths. That's
// nothing before the period, and the final reading from its last day on.
spec fn was_read(apartment: Apartment, period: Period, day: Int, units: Int) -> Bool {
  if day < period.first_day.day_number() { return units == 0 }
  if day >= period.last_day.day_number() {
    return apartment.final_reading(period) is some(reading) and reading.units == units
  }

  apartment.interim.any(each => each.day.day_number() == day and each.units.units == units)
}

// True if the payer is charged in full for just that much metered use, and no other charge has a
// stretch with any of the tenancy's days.
spec fn pays_alone_for(used: Int, payer: Int, tenancy: Tenancy, charges: [Charge]) -> Bool {
  charges.get(payer) is some(own)
    and own.shares.sum(share => share.units.units) == used
    and own.variable == own.shares.sum(share => share.stretch_cents)
    and own.shares.all(share => not share.is_estimated)
    and every other, charge in charges {
      other == payer or charge.shares.all(share => share.is_apart_from(tenancy))
    }
}

// If the meter was read just before my first day and on my last, I pay for the use between those
// readings alone, and nobody else pays for it.
spec fn is_meter_honored(charges: [Charge], apartment: Apartment, period: Period) -> Bool {
  let = occupancy.let_during(period, apartment.tenancies)
  every payer, tenancy in let {
    every before: Int {
      every after: Int {
        if was_read(apartment, period, tenancy.first_day.day_number() - 1, before)
            and was_read(
              apartment,
              period,
              (tenancy.last_day else period.last_day).day_number(),
              after,
            ) {
          pays_alone_for(after - before, payer, tenancy, charges)
        }
      }
    }
  }
}

spec fn are_all_read(charges: [ChargeLine]) -> Bool {
  every charge in charges { charge.stretches.value.all(share => not share.is_estimated) }
}

// ## Drawing one up

fn explain(reason: AreaOnlyReason, estimated: TotalArea, total: TotalArea, cap: Percent) -> Text {
  cause: Text = match reason {
    :estimates_over_cap =>
      "Estimates would cover {estimated} of {total} m², which is more than the cap of {cap}%"
    :nothing_to_compare =>
      "A reading is missing, and no apartment that was read was lived in long enough "
        + "to estimate it from"
    :no_use => "The readings show no use at all"
  }

  "{cause}, so the whole bill is divided by floor area."
}

fn apartment_line(apartment: Apartment, line: Line) -> ApartmentLine {
  ApartmentLine {
    apartment_id: apartment.id,
    label: apartment.label,
    area: apartment.area,
    units: line.units,
    is_estimated: line.basis is not :metered(_),
    compared_with: if line.basis is :estimated(estimate) { estimate.compared_with } else { [] },
    fixed_cents: line.fixed,
    variable_cents: line.variable,
  }
}

fn charge_line(apartment_id: Int, charge: Charge) -> ChargeLine {
  claim result.as_read() == charge

  ChargeLine {
    apartment_id,
    tenant_id: if charge.stay.payer is :tenant(id) { id } else { none },
    owner_id: if charge.stay.payer is :owner(id) { id } else { none },
    days: charge.stay.days,
    fixed_cents: charge.fixed,
    variable_cents: charge.variable,
    total_cents: charge.fixed + charge.variable,
    stretches: json.AsText(charge.shares),
  }
}

fn charge_lines(apartments: [Apartment], lines: [Line]) -> List<ChargeLine> {
  require apartments.size == lines.size
  proved require apartments.strictly_sorted((a, b) => a.id < b.id)
  claim every at, apartment in apartments {
    charges_on(apartment, result)
      == lines[at].charges.map(charge => charge_line(apartment.id, charge))
  }

  claim every charge in result {
    apartments.any(apartment => apartment.id == charge.apartment_id)
      and (charge.tenant_id is none) != (charge.owner_id is none)
      and charge.total_cents == charge.fixed_cents + charge.variable_cents
  }

  claim result.sum(charge => charge.total_cents) == lines.sum(line => line.charged())

  var charges = List<ChargeLine>()
  for at, line in lines {
    invariant every i, apartment in apartments {
      charges_on(apartment, charges)
        == if i < at {
          lines[i].charges.map(charge => charge_line(apartment.id, charge))
        } else {
          []
        }
    }

    charges.append(line.charges.map(charge => charge_line(apartments[at].id, charge)))
  }

  charges
}

pub fn draw_up(terms: Terms, apartments: [Apartment]) -> Sheet {
  proved require not apartments.is_empty()

  // Ties go by this order, and a charge names its apartment by its id.
  require every at in 1..apartments.size { apartments[at - 1].id < apartments[at].id }

  claim result.summary.fixed_cents + result.summary.variable_cents == terms.total
  claim result.charges.sum(charge => charge.total_cents) == terms.total

  // Over the cap, the statement has no variable part, and says why.
  claim if apportion.is_over_cap(apartments, terms) {
    result.summary.variable_cents == 0
      and result.summary.area_only_reason == :estimates_over_cap
      and result.summary.explanation is not none
  }

  claim result.summary.repeats(terms, apartments)

  // It gives a reason whenever it goes by area, and only one that's true.
  claim (result.summary.explanation is none) == (result.summary.area_only_reason is none)
  claim result.summary.area_only_reason
    == if apportion.is_over_cap(apartments, terms) {
      :estimates_over_cap
    } else if result.apartments.any(line => line.units is none) {
      :nothing_to_compare
    } else if result.apartments.all(line => line.used() == 0) {
      :no_use
    } else {
      none
    }

  claim result.summary.fixed_cents
    == if result.summary.area_only_reason is none {
      money.percent_of(terms.total, terms.fixed_percent)
    } else {
      terms.total
    }

  // Each apartment has a line, with its own area and use.
  claim result.apartments.size == apartments.size
  claim every at, line in result.apartments {
    (line.apartment_id, line.area) == (apartments[at].id, apartments[at].area)
      and line.label == apartments[at].label
  }

  claim every at, line in result.apartments {
    building =
      apartments.map(apartment => apportion.meter_of(apartment, terms.period, terms.month_weights))
    line.shows_use_of(apartments[at], terms, building[at], building)
  }

  // If my meter was read on the period's last day, my use isn't estimated.
  claim every at, apartment in apartments {
    line = result.apartments[at]
    if apartment.reading is not none
        or apartment.interim.any(each => each.day == terms.period.last_day) {
      not line.is_estimated
        and line.compared_with.size == 0
        and are_all_read(charges_on(apartment, result.charges))
    }
  }

  // The lines divide the fixed part by area, and the rest by use.
  claim money.is_split(
    result.apartments.map(line => line.fixed_cents),
    result.summary.fixed_cents,
    apartments.map(apartment => apartment.area.units),
  )
  claim if result.summary.area_only_reason is none {
    used = result.apartments.map(line => line.used())
    result.summary.total_units is some(total)
      and total.units == used.sum()
      and money.is_split(
        result.apartments.map(line => line.variable_cents),
        result.summary.variable_cents,
        used,
      )
  } else {
    result.summary.total_units is none and result.apartments.all(line => line.variable_cents == 0)
  }

  // Each charge is on one of these apartments, and has one payer.
  claim every charge in result.charges {
    apartments.any(apartment => apartment.id == charge.apartment_id)
      and (charge.tenant_id is none) != (charge.owner_id is none)
      and charge.total_cents == charge.fixed_cents + charge.variable_cents
  }

  // An apartment's charges go to its own tenants and owner, and add up to its own line.
  claim every at, apartment in apartments {
    line = result.apartments[at]
    charges = charges_on(apartment, result.charges).map(charge => charge.as_read())
    stays = charges.map(charge => charge.stay)
    are_stays_for(stays, terms.period, apartment.owner_id, apartment.tenancies)
      and are_charges_for(charges, stays, line.fixed_cents, line.variable_cents)
  }

  // They pay for use stretch by stretch, and have no stretches if the bill goes by area.
  claim every at, apartment in apartments {
    charges = charges_on(apartment, result.charges).map(charge => charge.as_read())
    if result.summary.area_only_reason is none {
      any cut: List<Stretch> {
        result.apartments[at].is_shared_by(charges, cut, apartment, terms)
      }
    } else {
      charges.all(charge => charge.shares.size == 0)
    }
  }

  claim every apartment in apartments {
    is_nobody_wronged(charges_on(apartment, result.charges), apartment, terms.period)
  }

  // That tenancies don't overlap is left to the database.
  claim every apartment in apartments {
    charges = charges_on(apartment, result.charges).map(charge => charge.as_read())
    if result.summary.area_only_reason is none
        and occupancy.never_overlap(apartment.tenancies, terms.period) {
      is_meter_honored(charges, apartment, terms.period)
    }
  }

  divided = apportion.apportion(terms, apartments)
  reason = divided.area_only_reason
  total_area = TotalArea.units(apportion.total_area(apartments))
  estimated_area = TotalArea.units(apportion.unread_area(apartments, terms.period))
  total_units = Units.units(divided.lines.sum(line => apportion.hundredths_of(line.units)))
  summary = Summary {
    first_day: terms.period.first_day,
    last_day: terms.period.last_day,
    total_cents: terms.total,
    fixed_percent: terms.fixed_percent,
    estimate_cap_percent: terms.estimate_cap,
    month_weights: terms.month_weights,
    fixed_cents: divided.fixed,
    variable_cents: divided.variable,
    total_area,
    estimated_area,
    total_units: if reason is none { total_units } else { none },
    area_only_reason: reason,
    explanation: reason.map(why => explain(why, estimated_area, total_area, terms.estimate_cap)),
  }

  lines = List.filled_by(apartments.size, at => apartment_line(apartments[at], divided.lines[at]))
  prove lines.map(line => line.fixed_cents) == divided.lines.map(line => line.fixed)
  prove lines.map(line => line.variable_cents) == divided.lines.map(line => line.variable)
  prove every at, line in lines {
    (line.units is none) == (divided.lines[at].basis is :unknown)
      and line.used() == apportion.hundredths_of(divided.lines[at].units)
  }

  charges = charge_lines(apartments, divided.lines)
  prove every at, apartment in apartments {
    read = charges_on(apartment, charges).map(charge => charge.as_read())
    read == divided.lines[at].charges
  }

  prove every at, apartment in apartments {
    is_nobody_wronged(charges_on(apartment, charges), apartment, terms.period)
  } by {
    right_charges_wrong_nobody(
      charges_on(apartment, charges),
      apartment,
      terms.period,
      terms.month_weights,
      divided.lines[at],
    )
  }

  prove every at, line in divided.lines {
    if reason is none {
      lines[at].is_shared_by(line.charges, line.stretches, apartments[at], terms)
    }
  }

  prove every at, line in divided.lines {
    if reason is none and occupancy.never_overlap(apartments[at].tenancies, terms.period) {
      is_meter_honored(line.charges, apartments[at], terms.period)
    }
  } by {
    settled_line_honors_meter(line, apartments[at], terms)
  }

  prove every at, apartment in apartments {
    if not apartment.is_unread(terms.period) { are_all_read(charges_on(apartment, charges)) }
  } by {
    read_line_has_no_estimate(
      charges_on(apartment, charges),
      divided.lines[at],
      apartment,
      terms,
      reason is none,
    )
  }

  Sheet { summary, apartments: lines, charges }
}
