// Lemmas for the claims in sheet.stet.
part of sheet

proof fn right_charges_wrong_nobody(
  charges: [ChargeLine],
  apartment: Apartment,
  period: Period,
  line: Line,
) {
  spec stays = line.charges.map(charge => charge.stay)

  require charges.map(charge => charge.as_read()) == line.charges
  require every charge in charges { (charge.tenant_id is none) != (charge.owner_id is none) }
  require are_stays_for(stays, period, apartment.owner_id, apartment.tenancies)
  require are_charges_for(line.charges, stays, line.fixed, line.variable)

  claim is_nobody_wronged(charges, apartment, period)

  occupancy.stays_add_up(stays, period, apartment.owner_id, apartment.tenancies)

  prove charges.map(charge => Int(charge.days)) == stays.map(stay => Int(stay.days))
  prove every id: Int {
    charges.sum(charge => if charge.tenant_id == id { charge.days } else { 0 })
      == stays.sum(stay => if stay.payer == :tenant(id) { stay.days } else { 0 })
  } by {
    prove charges.map(charge => if charge.tenant_id == id { Int(charge.days) } else { 0 })
      == stays.map(stay => if stay.payer == :tenant(id) { Int(stay.days) } else { 0 })
  }

  prove every at, charge in charges {
    if charge.owner_id is some(id) {
      id == apartment.owner_id
        and (charge.variable_cents == 0 or days_let(apartment.tenancies, period) == 0)
    }
  } by {
    prove if charge.owner_id is some(id) {
      stays[at].payer == :owner(id) and stays[at].lived_days() == 0
    }
  }
}
