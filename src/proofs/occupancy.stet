// Lemmas for the claims in occupancy.stet.
part of occupancy

pub proof fn stays_add_up(stays: [Stay], period: Period, owner_id: Int, tenancies: [Tenancy]) {
  require are_stays_for(stays, period, owner_id, tenancies)
  claim stays.sum(stay => stay.days) == period.days()
  claim stays.sum(stay => stay.lived_days()) == days_let(tenancies, period)
  claim every id: Int {
    stays.sum(stay => if stay.payer == :tenant(id) { stay.days } else { 0 })
      == tenancies.sum(each => if each.tenant_id == id { days_covered(each, period) } else { 0 })
  }

  let = tenancies.filter(tenancy => days_covered(tenancy, period) > 0)
  prove let.sum(each => days_covered(each, period)) == days_let(tenancies, period)
  prove stays[..let.size].sum(stay => stay.days) == days_let(tenancies, period)
  prove every id: Int {
    stays.sum(stay => if stay.payer == :tenant(id) { stay.days } else { 0 })
      == let.sum(each => if each.tenant_id == id { days_covered(each, period) } else { 0 })
  } by {
    prove stays[..let.size].sum(stay => if stay.payer == :tenant(id) { stay.days } else { 0 })
      == let.sum(each => if each.tenant_id == id { days_covered(each, period) } else { 0 })
  }
}
