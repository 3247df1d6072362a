// Lays out an apportioned bill as a statement shows and stores it.
import json { Json }
import sql { Row }
import time { Date }
import ./apportion { Apartment, AreaOnlyReason, Line, Terms }
import ./estimates { Area, Units }
import ./money { Cents, Percent }
import ./occupancy { Charge }

pub type TotalArea = Decimal(2)

// The figures for the whole building. The last three fields depend on how the bill was divided:
// it has `total_units` if it went by use, and otherwise a reason and an explanation.
pub data Summary is Row {
  first_day: Date,
  last_day: Date,
  total_cents: Cents,
  fixed_percent: Percent,
  estimate_cap_percent: Percent,
  fixed_cents: Cents,
  variable_cents: Cents,
  total_area: TotalArea,
  estimated_area: TotalArea,
  total_units: Units?,
  area_only_reason: AreaOnlyReason?,
  explanation: Text?,
}

pub Summary is Json { writes_null = true }

pub data ApartmentLine is Row {
  apartment_id: Int,
  label: Text,
  area: Area,
  units: Units?,
  is_estimated: Bool,
  compared_with: List<Int>,
  fixed_cents: Cents,
  variable_cents: Cents,
}

pub ApartmentLine is Json { writes_null = true }

// Either a tenant pays it, or an owner does for vacant days.
pub data ChargeLine is Json, Row {
  apartment_id: Int,
  tenant_id: Int?,
  owner_id: Int?,
  days: Int,
  fixed_cents: Cents,
  variable_cents: Cents,
  total_cents: Int,
}

pub data Sheet is Json {
  summary: Summary,
  apartments: List<ApartmentLine>,
  charges: List<ChargeLine>,
}

fn explain(reason: AreaOnlyReason, estimated: TotalArea, total: TotalArea, cap: Percent) -> Text {
  cause: Text = match reason {
    :estimates_over_cap =>
      "Estimates would cover {estimated} of {total} m², which is more than the cap of {cap}%"
    :nothing_to_compare =>
      "A reading is missing, and no occupied apartment has one to estimate it from"
    :no_use => "The readings show no use at all"
  }

  "{cause}, so the whole bill is divided by floor area."
}

fn apartment_line(apartment: Apartment, line: Line) -> ApartmentLine {
  ApartmentLine {
    apartment_id: apartment.id,
    label: apartment.label,
    area: apartment.area,
    units: line.usage.units(),
    is_estimated: line.usage is not :metered(_),
    compared_with: if line.usage is :estimated(estimate) { estimate.compared_with } else { [] },
    fixed_cents: line.fixed,
    variable_cents: line.variable,
  }
}

fn charge_line(apartment_id: Int, charge: Charge) -> ChargeLine {
  ChargeLine {
    apartment_id,
    tenant_id: if charge.stay.payer is :tenant(id) { id } else { none },
    owner_id: if charge.stay.payer is :owner(id) { id } else { none },
    days: charge.stay.days,
    fixed_cents: charge.fixed,
    variable_cents: charge.variable,
    total_cents: charge.fixed + charge.variable,
  }
}

fn charge_lines(apartments: [Apartment], lines: [Line]) -> List<ChargeLine> {
  require apartments.size == lines.size
  claim result.sum(charge => charge.total_cents) == lines.sum(line => line.charged())

  var charges = List<ChargeLine>()
  for at, line in lines {
    charges.append(line.charges.map(charge => charge_line(apartments[at].id, charge)))
  }

  charges
}

pub fn draw_up(terms: Terms, apartments: [Apartment]) -> Sheet {
  proved require not apartments.is_empty()

  // Ties go by this order, and a charge names its apartment by its id.
  require every at in 1..apartments.size { apartments[at - 1].id < apartments[at].id }

  claim result.summary.fixed_cents + result.summary.variable_cents == terms.total
  claim result.charges.sum(charge => charge.total_cents) == terms.total

  // Over the cap, the statement has no variable part, and says why.
  claim if apportion.is_over_cap(apartments, terms.estimate_cap) {
    result.summary.variable_cents == 0
      and result.summary.area_only_reason == :estimates_over_cap
      and result.summary.explanation is not none
  }

  prove apartments.strictly_sorted((a, b) => a.id < b.id)
  divided = apportion.apportion(terms, apartments)
  reason = divided.area_only_reason
  total_area = TotalArea.units(apportion.total_area(apartments))
  estimated_area = TotalArea.units(apportion.unread_area(apartments))
  total_units = Units.units(divided.lines.sum(line => apportion.weight(line.usage)))
  summary = Summary {
    first_day: terms.period.first_day,
    last_day: terms.period.last_day,
    total_cents: terms.total,
    fixed_percent: terms.fixed_percent,
    estimate_cap_percent: terms.estimate_cap,
    fixed_cents: divided.fixed,
    variable_cents: divided.variable,
    total_area,
    estimated_area,
    total_units: if reason is none { total_units } else { none },
    area_only_reason: reason,
    explanation: reason.map(why => explain(why, estimated_area, total_area, terms.estimate_cap)),
  }

  Sheet {
    summary,
    apartments: List.filled_by(
      apartments.size,
      at => apartment_line(apartments[at], divided.lines[at]),
    ),
    charges: charge_lines(apartments, divided.lines),
  }
}
