// Lays out an apportioned bill as a statement shows and stores it. sheet_rules.stet says what
// the claims here mean.
part sheet_rules, proofs/sheet

import json { Json }
import sql { Row }
import time { Date }
import ./apportion { Apartment, Apportionment, AreaOnlyReason, Line, Terms }
import ./estimates { Meter }
import ./measures { Area, Units }
import ./money { Cents, Percent }
import ./occupancy { Days, Payer, Period, Stay, Tenancy, are_stays_for, days_covered, days_let }
import ./seasons { MonthWeights }
import ./settlement { Charge, StretchShare, are_charges_for, is_use_shared }
import ./stretches { Stretch, are_stretches_for }

pub type TotalArea = Decimal(2)

// The figures for the whole building. The last three fields depend on how the bill was divided:
// it has `total_units` if it went by use, and otherwise a reason and an explanation.
pub data Summary is Row {
  first_day: Date,
  last_day: Date,
  total_cents: Cents,
  fixed_percent: Percent,
  estimate_cap_percent: Percent,
  month_weights: MonthWeights?,
  fixed_cents: Cents,
  variable_cents: Cents,
  total_area: TotalArea,
  estimated_area: TotalArea,
  total_units: Units?,
  area_only_reason: AreaOnlyReason?,
  explanation: Text?,
}

pub Summary is Json { writes_null = true }

pub data ApartmentLine is Row {
  apartment_id: Int,
  label: Text,
  area: Area,
  units: Units?,
  is_estimated: Bool,
  compared_with: List<Int>,
  fixed_cents: Cents,
  variable_cents: Cents,
}

pub ApartmentLine is Json { writes_null = true }

// Either a tenant pays it, or an owner does for vacant days.
pub data ChargeLine is Json, Row {
  apartment_id: Int,
  tenant_id: Int?,
  owner_id: Int?,
  days: Days,
  fixed_cents: Cents,
  variable_cents: Cents,
  total_cents: Int,
  stretches: json.AsText<List<StretchShare>>,
}

pub data Sheet is Json {
  summary: Summary,
  apartments: List<ApartmentLine>,
  charges: List<ChargeLine>,
}

// The claims are in the order of README.md's list of what's proved, and the numbers are those of
// the rules in NOTES.md.
pub fn draw_up(terms: Terms, apartments: [Apartment]) -> Sheet {
  proved require not apartments.is_empty()

  // Ties go by this order, and a charge names its apartment by its id.
  require every at in 1..apartments.size { apartments[at - 1].id < apartments[at].id }

  // The bill: rules 1 to 3.
  claim result.adds_up_to(terms.total)
  claim result.goes_by_area_with_reason(terms, apartments)
  claim result.summary.repeats(terms, apartments)
  claim result.follows_area_and_use(apartments)

  // Readings and estimates: rules 6, 7 and 11. Rule 10 is `weights_change_no_comparables`.
  claim result.has_line_for_each(apartments)
  claim result.estimates_no_read_meter(terms.period, apartments)
  claim result.has_right_uses(
    terms,
    apartments,
    apartments.map(each => apportion.meter_of(each, terms.period, terms.month_weights)),
  )

  // Who pays: rules 1, 2, 4, 7 and 8.
  claim result.charges_right_payers(terms.period, apartments)
  claim result.wrongs_nobody(terms.period, apartments)
  claim result.shares_use_by_stretch(terms, apartments)
  claim result.honors_meters(terms.period, apartments)

  divided = apportion.apportion(terms, apartments)
  drawn = Sheet {
    summary: summary_of(terms, apartments, divided),
    apartments: apartment_lines(apartments, divided.lines),
    charges: charge_lines(apartments, divided.lines),
  }

  proof settled_lines_are_charged_rightly(drawn, terms, apartments, divided.lines)
  drawn
}

fn summary_of(terms: Terms, apartments: [Apartment], divided: Apportionment) -> Summary {
  reason = divided.area_only_reason
  total_area = TotalArea.units(apportion.total_area(apartments))
  estimated_area = TotalArea.units(apportion.unread_area(apartments, terms.period))
  total_units = Units.units(divided.lines.sum(line => apportion.hundredths_of(line.units)))
  Summary {
    first_day: terms.period.first_day,
    last_day: terms.period.last_day,
    total_cents: terms.total,
    fixed_percent: terms.fixed_percent,
    estimate_cap_percent: terms.estimate_cap,
    month_weights: terms.month_weights,
    fixed_cents: divided.fixed,
    variable_cents: divided.variable,
    total_area,
    estimated_area,
    total_units: if reason is none { total_units } else { none },
    area_only_reason: reason,
    explanation: reason.map(why => explain(why, estimated_area, total_area, terms.estimate_cap)),
  }
}

fn explain(reason: AreaOnlyReason, estimated: TotalArea, total: TotalArea, cap: Percent) -> Text {
  cause: Text = match reason {
    :estimates_over_cap =>
      "Estimates would cover {estimated} of {total} m², which is more than the cap of {cap}%"
    :nothing_to_compare =>
      "A reading is missing, and no apartment that was read was lived in long enough "
        + "to estimate it from"
    :no_use => "The readings show no use at all"
  }

  "{cause}, so the whole bill is divided by floor area."
}

fn apartment_line(apartment: Apartment, line: Line) -> ApartmentLine {
  ApartmentLine {
    apartment_id: apartment.id,
    label: apartment.label,
    area: apartment.area,
    units: line.units,
    is_estimated: line.basis is not :metered(_),
    compared_with: if line.basis is :estimated(estimate) { estimate.compared_with } else { [] },
    fixed_cents: line.fixed,
    variable_cents: line.variable,
  }
}

fn apartment_lines(apartments: [Apartment], lines: [Line]) -> List<ApartmentLine> {
  require apartments.size == lines.size
  claim result.size == lines.size
  claim every at, line in result { line == apartment_line(apartments[at], lines[at]) }
  claim result.map(line => line.fixed_cents) == lines.map(line => line.fixed)
  claim result.map(line => line.variable_cents) == lines.map(line => line.variable)
  claim result.map(line => line.used()) == lines.map(line => apportion.hundredths_of(line.units))

  List.filled_by(apartments.size, at => apartment_line(apartments[at], lines[at]))
}

fn charge_line(apartment_id: Int, charge: Charge) -> ChargeLine {
  claim result.as_read() == charge

  ChargeLine {
    apartment_id,
    tenant_id: if charge.stay.payer is :tenant(id) { id } else { none },
    owner_id: if charge.stay.payer is :owner(id) { id } else { none },
    days: charge.stay.days,
    fixed_cents: charge.fixed,
    variable_cents: charge.variable,
    total_cents: charge.fixed + charge.variable,
    stretches: json.AsText(charge.shares),
  }
}

fn charge_lines(apartments: [Apartment], lines: [Line]) -> List<ChargeLine> {
  require apartments.size == lines.size
  proved require apartments.strictly_sorted((a, b) => a.id < b.id)
  claim every at, apartment in apartments {
    charges_on(apartment, result)
      == lines[at].charges.map(charge => charge_line(apartment.id, charge))
  }

  claim every at, apartment in apartments {
    plain_charges_on(apartment, result) == lines[at].charges
  }

  claim have_one_payer_each(result, apartments)
  claim result.sum(charge => charge.total_cents) == lines.sum(line => line.charged())

  var charges = List<ChargeLine>()
  for at, line in lines {
    invariant every i, apartment in apartments {
      charges_on(apartment, charges)
        == if i < at {
          lines[i].charges.map(charge => charge_line(apartment.id, charge))
        } else {
          []
        }
    }

    charges.append(line.charges.map(charge => charge_line(apartments[at].id, charge)))
  }

  charges
}
