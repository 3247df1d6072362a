// Lemmas for the claims in occupancy.stet.
part of occupancy

pub proof fn stays_add_up(stays: [Stay], period: Period, owner_id: Int, tenancies: [Tenancy]) {
  require are_stays_for(stays, period, owner_id, tenancies)
  claim stays.sum(stay => stay.days) == period.days()
  claim stays.sum(stay => stay.lived_days()) == days_let(tenancies, period)
  claim every stay in stays { stay.payer is :tenant(_) or stay.payer == :owner(owner_id) }

  // Each tenant answers for exactly the days of their own tenancies, so the owner has the rest.
  claim every id: Int {
    stays.sum(stay => if stay.payer == :tenant(id) { stay.days } else { 0 })
      == tenancies.sum(each => if each.tenant_id == id { days_covered(each, period) } else { 0 })
  }

  let = tenancies.filter(tenancy => days_covered(tenancy, period) > 0)
  prove let.sum(each => days_covered(each, period)) == days_let(tenancies, period)
  prove stays[..let.size].sum(stay => stay.days) == days_let(tenancies, period)
  prove every id: Int {
    stays.sum(stay => if stay.payer == :tenant(id) { stay.days } else { 0 })
      == let.sum(each => if each.tenant_id == id { days_covered(each, period) } else { 0 })
  } by {
    prove stays[..let.size].sum(stay => if stay.payer == :tenant(id) { stay.days } else { 0 })
      == let.sum(each => if each.tenant_id == id { days_covered(each, period) } else { 0 })
  }
}

proof fn weigh_covered(tenancy: Tenancy, first: Int, last: Int, weights: MonthWeights?) {
  require first <= last + 1
  decreases last + 1 - first

  spec end = if tenancy.last_day is some(day) { min(day.day_number(), last) } else { last }
  claim weight_covered(tenancy, first, last, weights)
    == weight_of_days(max(tenancy.first_day.day_number(), first), end, weights)

  if first <= last { weigh_covered(tenancy, first, last - 1, weights) }
}
