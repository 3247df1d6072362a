// Lemmas for the claims in sheet.stet.
part of sheet

proof fn right_uses_have_same_comparables(
  one: Sheet,
  other: Sheet,
  terms: Terms,
  reweighed: Terms,
  apartments: [Apartment],
  a: [Meter],
  b: [Meter],
) {
  require one.has_right_uses(terms, apartments, a)
    and other.has_right_uses(reweighed, apartments, b)
  require estimates.are_same_but_for_weights(a, b) and a.all_distinct(meter => meter.apartment_id)
  claim one.apartments.map(line => line.compared_with)
    == other.apartments.map(line => line.compared_with)

  (lines, others) = (one.apartments, other.apartments)
  prove every at, line in lines { line.compared_with == others[at].compared_with } by {
    prove line.shows_use_of(apartments[at], terms, a[at], a)
    if a[at].reading is none {
      estimates.weights_change_no_names(at, a, b, line.compared_with, others[at].compared_with)
    }
  }
}

proof fn settled_lines_are_charged_rightly(
  drawn: Sheet,
  terms: Terms,
  apartments: [Apartment],
  lines: [Line],
) {
  spec is_by_use = drawn.summary.area_only_reason is none

  require drawn.apartments.size == apartments.size and lines.size == apartments.size
  require have_one_payer_each(drawn.charges, apartments)
  require every at, line in lines {
    shown = drawn.apartments[at]
    (shown.units, shown.fixed_cents, shown.variable_cents)
      == (line.units, line.fixed, line.variable)
  }

  require every at, apartment in apartments {
    plain_charges_on(apartment, drawn.charges) == lines[at].charges
  }

  require every at, line in lines { line.is_settled(apartments[at], terms, is_by_use) }
  require every at, line in lines {
    if apartments[at].final_reading(terms.period) is some(reading) { line.units == reading }
  }

  claim drawn.charges_right_payers(terms.period, apartments)
  claim drawn.wrongs_nobody(terms.period, apartments)
  claim drawn.shares_use_by_stretch(terms, apartments)
  claim drawn.honors_meters(terms.period, apartments)
  claim every apartment in apartments {
    if not apartment.is_unread(terms.period) { are_all_read(charges_on(apartment, drawn.charges)) }
  }

  prove every at, apartment in apartments {
    is_nobody_wronged(charges_on(apartment, drawn.charges), apartment, terms.period)
  } by {
    right_charges_wrong_nobody(
      charges_on(apartment, drawn.charges),
      apartment,
      terms.period,
      terms.month_weights,
      lines[at],
    )
  }

  prove every at, line in lines {
    if is_by_use {
      drawn.apartments[at].is_shared_by(line.charges, line.stretches, apartments[at], terms)
    }
  }

  prove every at, line in lines {
    if is_by_use and occupancy.never_overlap(apartments[at].tenancies, terms.period) {
      is_meter_honored(line.charges, apartments[at], terms.period)
    }
  } by {
    settled_line_honors_meter(line, apartments[at], terms)
  }

  prove every at, apartment in apartments {
    if not apartment.is_unread(terms.period) { are_all_read(charges_on(apartment, drawn.charges)) }
  } by {
    read_line_has_no_estimate(
      charges_on(apartment, drawn.charges),
      lines[at],
      apartment,
      terms,
      is_by_use,
    )
  }
}

proof fn right_charges_wrong_nobody(
  charges: [ChargeLine],
  apartment: Apartment,
  period: Period,
  weights: MonthWeights?,
  line: Line,
) {
  spec stays = line.charges.map(charge => charge.stay)
  spec let = occupancy.let_during(period, apartment.tenancies)

  require charges.map(charge => charge.as_read()) == line.charges
  require every charge in charges { (charge.tenant_id is none) != (charge.owner_id is none) }
  require are_stays_for(stays, period, apartment.owner_id, apartment.tenancies)
  require are_charges_for(line.charges, stays, line.fixed, line.variable)
  require is_use_shared(line.charges, line.stretches, let, weights)

  claim is_nobody_wronged(charges, apartment, period)

  occupancy.stays_add_up(stays, period, apartment.owner_id, apartment.tenancies)

  prove charges.map(charge => Int(charge.days)) == stays.map(stay => Int(stay.days))
  prove every id: Int {
    charges.sum(charge => if charge.tenant_id == id { charge.days } else { 0 })
      == stays.sum(stay => if stay.payer == :tenant(id) { stay.days } else { 0 })
  } by {
    prove charges.map(charge => if charge.tenant_id == id { Int(charge.days) } else { 0 })
      == stays.map(stay => if stay.payer == :tenant(id) { Int(stay.days) } else { 0 })
  }

  prove every at, charge in charges {
    if charge.owner_id is some(id) {
      id == apartment.owner_id
        and charge.variable_cents == charge.stretches.value.sum(share => share.variable_cents)
        and every share in charge.stretches.value {
          let.all(tenancy => share.is_apart_from(tenancy))
        }
    }
  } by {
    prove if charge.owner_id is some(id) {
      stays[at].payer == :owner(id) and stays[at].lived_days() == 0
    }

    prove at == let.size and charge.as_read() == line.charges[at]
    settlement.owner_shares_no_tenants_day(line.charges[at].shares, line.stretches, let)
  }
}

proof fn read_line_has_no_estimate(
  charges: [ChargeLine],
  line: Line,
  apartment: Apartment,
  terms: Terms,
  is_by_use: Bool,
) {
  require charges.map(charge => charge.as_read()) == line.charges
  require line.is_settled(apartment, terms, is_by_use) and not apartment.is_unread(terms.period)
  claim are_all_read(charges)

  prove every stretch in line.stretches { not stretch.is_estimated }
  prove every at, charge in charges {
    charge.stretches.value.all(share => not share.is_estimated)
  } by {
    prove charge.stretches.value == line.charges[at].shares
  }
}

// How many stretches are over once that reading has been taken.
spec fn ended_by(day: Int, apartment: Apartment, period: Period, units: Int) -> Int {
  cuts = stretches.cuts_of(apartment.interim, period)
  if day < period.first_day.day_number() { return 0 }
  at = cuts.find_where(each => each.day.day_number() == day and each.units.units == units)
  (at else cuts.size) + 1
}

proof fn reading_ends_a_stretch(
  apartment: Apartment,
  period: Period,
  day: Int,
  used: Int,
  units: Units,
) {
  spec cuts = stretches.cuts_of(apartment.interim, period)
  spec count = ended_by(day, apartment, period, used)

  require was_read(apartment, period, day, used)
  require if apartment.final_reading(period) is some(reading) { reading == units }

  claim 0 <= count <= cuts.size + 1
  claim stretches.end_after(count, cuts, period)
    == min(max(day, period.first_day.day_number() - 1), period.last_day.day_number())
  claim stretches.used_after(count, cuts, units) == used
  claim count <= cuts.size or not apartment.is_unread(period)
}

proof fn read_tenant_pays_alone(
  line: Line,
  apartment: Apartment,
  terms: Terms,
  units: Units,
  payer: Int,
  before: Int,
  after: Int,
) {
  spec period = terms.period
  spec let = occupancy.let_during(period, apartment.tenancies)

  require 0 <= payer < let.size <= line.charges.size <= let.size + 1
  require are_stretches_for(
    line.stretches,
    period,
    apartment.interim,
    units,
    apartment.is_unread(period),
    line.variable,
  )
  require is_use_shared(line.charges, line.stretches, let, terms.month_weights)
  require if apartment.final_reading(period) is some(reading) { reading == units }
  require occupancy.never_overlap(apartment.tenancies, period)
  require was_read(apartment, period, let[payer].first_day.day_number() - 1, before)
  require was_read(
    apartment,
    period,
    (let[payer].last_day else period.last_day).day_number(),
    after,
  )

  claim pays_alone_for(after - before, payer, let[payer], line.charges)

  (tenancy, cut, shares) = (let[payer], line.stretches, line.charges[payer].shares)
  eve = tenancy.first_day.day_number() - 1
  last = (tenancy.last_day else period.last_day).day_number()
  from = ended_by(eve, apartment, period, before)
  to = ended_by(last, apartment, period, after)

  // Each reading is at an end of a stretch, so the tenancy is just those from `from` up to `to`.
  reading_ends_a_stretch(apartment, period, eve, before, units)
  reading_ends_a_stretch(apartment, period, last, after, units)
  stretches.adjoining_are_in_order(cut)
  occupancy.count_covered(tenancy, period.first_day.day_number(), period.last_day.day_number() + 1)
  prove cut[from].period.first_day.day_number() == max(eve + 1, period.first_day.day_number())
  prove cut[to - 1].period.last_day.day_number() == min(last, period.last_day.day_number())
  prove from < to
  prove every at in from..to { settlement.has_alone(payer, cut[at], let) } by {
    settlement.inside_is_had_alone(cut[at], period, apartment.tenancies, payer)
  }

  prove every at, stretch in cut {
    from <= at < to or days_covered(tenancy, stretch.period) == 0
  }

  settlement.own_run_is_paid_in_full(line.charges, cut, let, terms.month_weights, payer, from, to)
  stretches.run_is_between_readings(
    cut,
    period,
    apartment.interim,
    units,
    apartment.is_unread(period),
    line.variable,
    from,
    to,
  )
  prove shares.map(share => share.units.units) == cut[from..to].map(stretch => stretch.units.units)
  sum_same(shares, share => share.variable_cents, share => share.stretch_cents)
  prove shares.all(share => not share.is_estimated)
  prove every other, charge in line.charges {
    if other != payer { charge.shares.all(share => share.is_apart_from(tenancy)) }
  } by {
    settlement.others_keep_apart(charge.shares, other, cut, let, payer)
  }
}

proof fn settled_line_honors_meter(line: Line, apartment: Apartment, terms: Terms) {
  spec period = terms.period

  require line.is_settled(apartment, terms, is_by_use: true)
  require if apartment.final_reading(period) is some(reading) { line.units == reading }
  require occupancy.never_overlap(apartment.tenancies, period)

  claim is_meter_honored(line.charges, apartment, period)

  prove every payer, tenancy in occupancy.let_during(period, apartment.tenancies) {
    every before: Int {
      every after: Int {
        if was_read(apartment, period, tenancy.first_day.day_number() - 1, before)
            and was_read(
              apartment,
              period,
              (tenancy.last_day else period.last_day).day_number(),
              after,
            ) {
          pays_alone_for(after - before, payer, tenancy, line.charges)
        }
      }
    }
  } by {
    read_tenant_pays_alone(line, apartment, terms, line.units else 0, payer, before, after)
  }
}
