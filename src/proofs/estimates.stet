// Lemmas for the claims in estimates.stet.
part of estimates

// In a sorted list with no ties, an apartment's position is the number that are nearer.
proof fn nearest_come_first(meter: Meter, building: [Meter], ranked: [Meter]) {
  require is_permutation(ranked, building.filter(other => other.can_stand_for(meter)))
  require ranked.sorted((a, b) => is_nearer(meter, a, b))
  claim if building.all_distinct(other => other.apartment_id) {
    nearest = building.filter(other => is_among_nearest(meter, other, building))
    is_permutation(ranked[..min(ranked.size, 3)], nearest)
  }

  if building.all_distinct(other => other.apartment_id) {
    usable = building.filter(other => other.can_stand_for(meter))
    size = min(ranked.size, 3)
    prove usable.all_distinct(other => other.apartment_id)
    permutation_distinct(ranked, usable, other => other.apartment_id)
    prove every at, other in ranked { is_among_nearest(meter, other, building) == (at < 3) } by {
      prove ranked[..at].count(each => is_nearer(meter, each, other)) == at
      prove ranked[at..].count(each => is_nearer(meter, each, other)) == 0
      prove building.count(each => each.can_stand_for(meter) and is_nearer(meter, each, other))
        == at
    }

    filter_all(ranked[..size], other => is_among_nearest(meter, other, building))
    filter_none(ranked[size..], other => is_among_nearest(meter, other, building))
    prove ranked.filter(other => is_among_nearest(meter, other, building)) == ranked[..size]
  }
}

// If every source read less than half of the estimate for each square meter, so would all of them
// together, and at most doubling their days couldn't make that up.
proof fn estimate_is_not_blown_up(
  units: Units,
  compared_with: [Int],
  meter: Meter,
  building: [Meter],
) {
  require building.all_distinct(other => other.apartment_id)
  require is_estimate_for(units, compared_with, meter, building)
  claim is_not_blown_up(units, compared_with, meter, building)

  if meter.lived_days > 0 {
    nearest = building.filter(other => is_among_nearest(meter, other, building))
    names_just_the_nearest(compared_with, meter, building)
    if units != 0 { one_reads_at_least_half(units.units, meter, nearest) }
  }
}

proof fn names_just_the_nearest(compared_with: [Int], meter: Meter, building: [Meter]) {
  spec nearest = building.filter(other => is_among_nearest(meter, other, building))

  require building.all_distinct(other => other.apartment_id)
  require is_permutation(compared_with, nearest.map(other => other.apartment_id))

  claim building.filter(other => compared_with.has(other.apartment_id)) == nearest

  permutation_has_same_items(compared_with, nearest.map(other => other.apartment_id))
  filter_same(
    building,
    other => compared_with.has(other.apartment_id),
    other => is_among_nearest(meter, other, building),
  )
}

proof fn one_reads_at_least_half(units: Int, meter: Meter, sources: [Meter]) {
  spec used = sources.sum(other => other.used())
  spec heated = sources.sum(other => other.area.units * other.lived_days)

  require units > 0 and meter.lived_days > 0 and heated > 0
  require every other in sources { 2 * other.lived_days >= meter.lived_days }
  require (2 * units - 1) * heated <= 2 * used * (meter.area.units * meter.lived_days)

  claim sources.any(
    other => (2 * units - 1) * other.area.units <= 4 * other.used() * meter.area.units
  )

  one_is_at_least_average(sources, 2 * units - 1, 2 * meter.area.units * meter.lived_days)
}

proof fn one_is_at_least_average(sources: [Meter], a: Int, b: Int) {
  require sources.size > 0
  require a * sources.sum(other => other.area.units * other.lived_days)
    <= b * sources.sum(other => other.used())
  claim sources.any(other => a * (other.area.units * other.lived_days) <= b * other.used())

  last = sources[sources.size - 1]
  if sources.size > 1 and a * (last.area.units * last.lived_days) > b * last.used() {
    one_is_at_least_average(sources[..sources.size - 1], a, b)
  }
}
