// Lemmas for the claims in sheet.stet.
part of sheet

proof fn right_charges_wrong_nobody(
  charges: [ChargeLine],
  apartment: Apartment,
  period: Period,
  weights: MonthWeights?,
  line: Line,
) {
  spec stays = line.charges.map(charge => charge.stay)
  spec let = occupancy.let_during(period, apartment.tenancies)

  require charges.map(charge => charge.as_read()) == line.charges
  require every charge in charges { (charge.tenant_id is none) != (charge.owner_id is none) }
  require are_stays_for(stays, period, apartment.owner_id, apartment.tenancies)
  require are_charges_for(line.charges, stays, line.fixed, line.variable)
  require is_use_shared(line.charges, line.stretches, let, weights)

  claim is_nobody_wronged(charges, apartment, period)

  occupancy.stays_add_up(stays, period, apartment.owner_id, apartment.tenancies)

  prove charges.map(charge => Int(charge.days)) == stays.map(stay => Int(stay.days))
  prove every id: Int {
    charges.sum(charge => if charge.tenant_id == id { charge.days } else { 0 })
      == stays.sum(stay => if stay.payer == :tenant(id) { stay.days } else { 0 })
  } by {
    prove charges.map(charge => if charge.tenant_id == id { Int(charge.days) } else { 0 })
      == stays.map(stay => if stay.payer == :tenant(id) { Int(stay.days) } else { 0 })
  }

  prove every at, charge in charges {
    if charge.owner_id is some(id) {
      id == apartment.owner_id
        and charge.variable_cents == charge.stretches.value.sum(share => share.variable_cents)
        and every share in charge.stretches.value {
          let.all(tenancy => share.is_apart_from(tenancy))
        }
    }
  } by {
    prove if charge.owner_id is some(id) {
      stays[at].payer == :owner(id) and stays[at].lived_days() == 0
    }

    prove at == let.size and charge.as_read() == line.charges[at]
    settlement.owner_shares_no_tenants_day(line.charges[at].shares, line.stretches, let)
  }
}
