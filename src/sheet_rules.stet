// What a statement has to say. Each section defines the claims that `draw_up` makes under the same
// heading, in the same order, and then the terms that they use. The rules are those in NOTES.md.
part of sheet

// ## The bill

// Rule 1. `Cents` keeps any amount from being negative.
spec fn Sheet.adds_up_to(self, total: Cents) -> Bool {
  @summary.fixed_cents + @summary.variable_cents == total
    and @charges.sum(charge => charge.total_cents) == total
}

// Rule 3. True if the whole bill is fixed exactly when there's a reason, and the summary gives the
// first that applies, with an explanation.
spec fn Sheet.goes_by_area_with_reason(self, terms: Terms, apartments: [Apartment]) -> Bool {
  reason: AreaOnlyReason? = if apportion.is_over_cap(apartments, terms) {
    :estimates_over_cap
  } else if @apartments.any(line => line.units is none) {
    :nothing_to_compare
  } else if @apartments.all(line => line.used() == 0) {
    :no_use
  } else {
    none
  }

  @summary.area_only_reason == reason
    and (@summary.explanation is none) == (reason is none)
    and @summary.fixed_cents
      == if reason is none {
        money.percent_of(terms.total, terms.fixed_percent)
      } else {
        terms.total
      }
}

spec fn Summary.repeats(self, terms: Terms, apartments: [Apartment]) -> Bool {
  (@first_day, @last_day) == (terms.period.first_day, terms.period.last_day)
    and @total_cents == terms.total
    and (@fixed_percent, @estimate_cap_percent) == (terms.fixed_percent, terms.estimate_cap)
    and @month_weights == terms.month_weights
    and @total_area.units == apartments.sum(each => each.area.units)
    and @estimated_area.units
      == apartments.sum(each => if each.is_unread(terms.period) { each.area.units } else { 0 })
}

// Rule 2. True if the lines divide the fixed part by area, and the rest by use.
spec fn Sheet.follows_area_and_use(self, apartments: [Apartment]) -> Bool {
  areas = apartments.map(apartment => apartment.area.units)
  used = @apartments.map(line => line.used())
  money.is_split(@apartments.map(line => line.fixed_cents), @summary.fixed_cents, areas)
    and if @summary.area_only_reason is none {
      @summary.total_units is some(total)
        and total.units == used.sum()
        and money.is_split(
          @apartments.map(line => line.variable_cents),
          @summary.variable_cents,
          used,
        )
    } else {
      @summary.total_units is none and @apartments.all(line => line.variable_cents == 0)
    }
}

spec fn ApartmentLine.used(self) -> Int {
  if @units is some(units) { units.units } else { 0 }
}

// ## Readings and estimates

spec fn Sheet.has_line_for_each(self, apartments: [Apartment]) -> Bool {
  @apartments.size == apartments.size and every at, line in @apartments {
    (line.apartment_id, line.area) == (apartments[at].id, apartments[at].area)
      and line.label == apartments[at].label
  }
}

// Rule 11: if my meter was read on the period's last day, my use isn't estimated.
spec fn Sheet.estimates_no_read_meter(self, period: Period, apartments: [Apartment]) -> Bool {
  @apartments.size == apartments.size and every at, apartment in apartments {
    line = @apartments[at]
    if apartment.reading is not none or apartment.interim.any(each => each.day == period.last_day) {
      not line.is_estimated
        and line.compared_with.size == 0
        and are_all_read(charges_on(apartment, @charges))
    }
  }
}

// Rules 6 and 7, by way of `estimates.is_fair_estimate`. `building` has each apartment's meter.
spec fn Sheet.has_right_uses(
  self,
  terms: Terms,
  apartments: [Apartment],
  building: [Meter],
) -> Bool {
  @apartments.size == apartments.size
    and building.size == apartments.size
    and every at, line in @apartments {
      line.shows_use_of(apartments[at], terms, building[at], building)
    }
}

// Rule 10: month weights never change which apartments mine is compared with, or their order.
// Nothing needs to call this, since its claim is proved for every input. It isn't a lemma, since
// one couldn't suppose that its calls of `meter_of` return.
pub fn weights_change_no_comparables(
  terms: Terms,
  month_weights: MonthWeights?,
  apartments: [Apartment],
) -> Bool {
  proved require not apartments.is_empty() and apartments.strictly_sorted((a, b) => a.id < b.id)
  claim result

  reweighed = Terms { ..terms, month_weights }
  (one, other) = (draw_up(terms, apartments), draw_up(reweighed, apartments))
  a = apartments.map(each => apportion.meter_of(each, terms.period, terms.month_weights))
  b = apartments.map(each => apportion.meter_of(each, reweighed.period, reweighed.month_weights))
  proof right_uses_have_same_comparables(one, other, terms, reweighed, apartments, a, b)
  one.apartments.map(line => line.compared_with) == other.apartments.map(line => line.compared_with)
}

// True if the line has the meter's reading, or else rests on its estimate if one can be made.
spec fn ApartmentLine.shows_use_of(
  self,
  apartment: Apartment,
  terms: Terms,
  meter: Meter,
  building: [Meter],
) -> Bool {
  if meter.reading is some(reading) {
    not @is_estimated and @units == reading and @compared_with.size == 0
  } else if estimates.has_nothing_to_compare(meter, building) {
    @is_estimated and @units is none and @compared_with.size == 0
  } else {
    @is_estimated and @units is some(units) and any estimate: Units {
      estimates.is_fair_estimate(estimate, @compared_with, meter, building)
        and apportion.rests_on(units, estimate, apartment, terms)
    }
  }
}

spec fn are_all_read(charges: [ChargeLine]) -> Bool {
  every charge in charges { charge.stretches.value.all(share => not share.is_estimated) }
}

// ## Who pays

// Rule 2. True if an apartment's charges go to its own tenants and owner, and add up to its own
// line.
spec fn Sheet.charges_right_payers(self, period: Period, apartments: [Apartment]) -> Bool {
  have_one_payer_each(@charges, apartments)
    and @apartments.size == apartments.size
    and every at, apartment in apartments {
      line = @apartments[at]
      charges = plain_charges_on(apartment, @charges)
      stays = charges.map(charge => charge.stay)
      are_stays_for(stays, period, apartment.owner_id, apartment.tenancies)
        and are_charges_for(charges, stays, line.fixed_cents, line.variable_cents)
    }
}

// The harms that rules 2, 4 and 7 forbid.
spec fn Sheet.wrongs_nobody(self, period: Period, apartments: [Apartment]) -> Bool {
  every apartment in apartments {
    is_nobody_wronged(charges_on(apartment, @charges), apartment, period)
  }
}

// Rule 1, for stretches. True if the charges pay for use stretch by stretch, and have no stretches
// if the bill goes by area.
spec fn Sheet.shares_use_by_stretch(self, terms: Terms, apartments: [Apartment]) -> Bool {
  @apartments.size == apartments.size and every at, apartment in apartments {
    charges = plain_charges_on(apartment, @charges)
    if @summary.area_only_reason is none {
      any cut: List<Stretch> { @apartments[at].is_shared_by(charges, cut, apartment, terms) }
    } else {
      charges.all(charge => charge.shares.size == 0)
    }
  }
}

// Rule 8: if the meter was read just before my first day and on my last, I pay for the use between
// those readings alone, and nobody else pays for it. That tenancies don't overlap is left to the
// database.
spec fn Sheet.honors_meters(self, period: Period, apartments: [Apartment]) -> Bool {
  every apartment in apartments {
    if @summary.area_only_reason is none and occupancy.never_overlap(apartment.tenancies, period) {
      is_meter_honored(plain_charges_on(apartment, @charges), apartment, period)
    }
  }
}

// True if each charge is on one of these apartments, has one payer, and totals its two parts.
spec fn have_one_payer_each(charges: [ChargeLine], apartments: [Apartment]) -> Bool {
  every charge in charges {
    apartments.any(apartment => apartment.id == charge.apartment_id)
      and (charge.tenant_id is none) != (charge.owner_id is none)
      and charge.total_cents == charge.fixed_cents + charge.variable_cents
  }
}

// What a charge means to someone who reads the statement.
spec fn ChargeLine.as_read(self) -> Charge {
  payer: Payer = if @tenant_id is some(id) { :tenant(id) } else { :owner(@owner_id else 0) }
  Charge {
    stay: Stay { payer, days: @days },
    fixed: @fixed_cents,
    variable: @variable_cents,
    shares: @stretches.value,
  }
}

spec fn charges_on(apartment: Apartment, charges: [ChargeLine]) -> [ChargeLine] {
  charges.filter(charge => charge.apartment_id == apartment.id)
}

spec fn plain_charges_on(apartment: Apartment, charges: [ChargeLine]) -> [Charge] {
  charges_on(apartment, charges).map(charge => charge.as_read())
}

// Nobody pays for a day that wasn't theirs, no day is charged twice or left out, an owner never
// pays for a tenant's heat, and only its owner pays for an apartment that stood empty.
spec fn is_nobody_wronged(charges: [ChargeLine], apartment: Apartment, period: Period) -> Bool {
  charges.sum(charge => charge.days) == period.days()
    and every id: Int {
      charges.sum(charge => if charge.tenant_id == id { charge.days } else { 0 })
        == apartment.tenancies.sum(each => if each.tenant_id == id {
          days_covered(each, period)
        } else {
          0
        })
    }
    and every charge in charges {
      if charge.owner_id is some(id) {
        id == apartment.owner_id
          and charge.variable_cents == charge.stretches.value.sum(share => share.variable_cents)
          and every share in charge.stretches.value {
            occupancy.let_during(period, apartment.tenancies)
              .all(tenancy => share.is_apart_from(tenancy))
          }
      } else {
        days_let(apartment.tenancies, period) > 0
      }
    }
}

// True if these are the apartment's stretches, and its charges share them.
spec fn ApartmentLine.is_shared_by(
  self,
  charges: [Charge],
  cut: [Stretch],
  apartment: Apartment,
  terms: Terms,
) -> Bool {
  @units is some(units)
    and are_stretches_for(
      cut,
      terms.period,
      apartment.interim,
      units,
      apartment.is_unread(terms.period),
      @variable_cents,
    )
    and is_use_shared(
      charges,
      cut,
      occupancy.let_during(terms.period, apartment.tenancies),
      terms.month_weights,
    )
}

spec fn is_meter_honored(charges: [Charge], apartment: Apartment, period: Period) -> Bool {
  let = occupancy.let_during(period, apartment.tenancies)
  every payer, tenancy in let {
    every before: Int {
      every after: Int {
        if was_read(apartment, period, tenancy.first_day.day_number() - 1, before)
            and was_read(
              apartment,
              period,
              (tenancy.last_day else period.last_day).day_number(),
              after,
            ) {
          pays_alone_for(after - before, payer, tenancy, charges)
        }
      }
    }
  }
}

// True if a reading says what the apartment had used by the end of that day, in hundredths. That's
// nothing before the period, and the final reading from its last day on.
spec fn was_read(apartment: Apartment, period: Period, day: Int, units: Int) -> Bool {
  if day < period.first_day.day_number() { return units == 0 }
  if day >= period.last_day.day_number() {
    return apartment.final_reading(period) is some(reading) and reading.units == units
  }

  apartment.interim.any(each => each.day.day_number() == day and each.units.units == units)
}

// True if the payer is charged in full for just that much metered use, and no other charge has a
// stretch with any of the tenancy's days.
spec fn pays_alone_for(used: Int, payer: Int, tenancy: Tenancy, charges: [Charge]) -> Bool {
  charges.get(payer) is some(own)
    and own.shares.sum(share => share.units.units) == used
    and own.variable == own.shares.sum(share => share.stretch_cents)
    and own.shares.all(share => not share.is_estimated)
    and every other, charge in charges {
      other == payer or charge.shares.all(share => share.is_apart_from(tenancy))
    }
}
