// Lemmas for the claims in estimates.stet.
part of estimates

// In a sorted list with no ties, an apartment's position is the number that are nearer.
proof fn nearest_come_first(meter: Meter, building: [Meter], ranked: [Meter]) {
  require is_permutation(ranked, building.filter(other => other.can_stand_for(meter)))
  require ranked.sorted((a, b) => is_nearer(meter, a, b))
  claim if building.all_distinct(other => other.apartment_id) {
    nearest = building.filter(other => is_among_nearest(meter, other, building))
    is_permutation(ranked[..min(ranked.size, 3)], nearest)
      and every at, other in ranked { rank(meter, other, building) == at }
  }

  if building.all_distinct(other => other.apartment_id) {
    usable = building.filter(other => other.can_stand_for(meter))
    size = min(ranked.size, 3)
    prove usable.all_distinct(other => other.apartment_id)
    prove every at, other in ranked { rank(meter, other, building) == at } by {
      prove ranked[..at].count(each => is_nearer(meter, each, other)) == at
      prove ranked[at..].count(each => is_nearer(meter, each, other)) == 0
    }

    filter_none(ranked[size..], other => is_among_nearest(meter, other, building))
  }
}

proof fn right_estimate_wrongs_nobody(
  units: Units,
  compared_with: [Int],
  meter: Meter,
  building: [Meter],
) {
  require building.all_distinct(other => other.apartment_id)
  require is_estimate_for(units, compared_with, meter, building)
  claim is_not_blown_up(units, compared_with, meter, building)
  claim if meter.lived_days == 0 {
    is_like_other_empty_ones(units, compared_with, meter, building)
  }

  if building.any(other => other.can_stand_for(meter)) {
    nearest = building.filter(other => is_among_nearest(meter, other, building))
    names_just_the_nearest(compared_with, meter, building)
    if meter.lived_days == 0 { sources_bound_it(units.units, meter, nearest) }
  }
}

proof fn names_just_the_nearest(compared_with: [Int], meter: Meter, building: [Meter]) {
  spec nearest = building.filter(other => is_among_nearest(meter, other, building))

  require building.all_distinct(other => other.apartment_id)
  require is_permutation(compared_with, nearest.map(other => other.apartment_id))

  claim building.filter(other => compared_with.has(other.apartment_id)) == nearest

  filter_same(
    building,
    other => compared_with.has(other.apartment_id),
    other => is_among_nearest(meter, other, building),
  )
}

// Before rounding, an estimate is an average of its sources, so one is as high and one as low.
proof fn sources_bound_it(units: Int, meter: Meter, sources: [Meter]) {
  spec heated = sources.sum(other => other.heated())
  spec error = units * heated - sources.sum(other => other.used()) * meter.heated()

  require -heated < 2 * error <= heated
  require every other in sources { other.can_stand_for(meter) }

  claim if sources.all(other => 2 * other.lived_weight_or_one() >= meter.lived_weight_or_one()) {
    sources.any(other => not other.is_more_than_doubled_by(units, meter))
  }

  claim if meter.lived_days == 0 {
    sources.any(other => (2 * units + 1) * other.area.units > 2 * other.used() * meter.area.units)
      and sources.any(
        other => (2 * units - 1) * other.area.units <= 2 * other.used() * meter.area.units
      )
  }

  one_is_on_the_same_side(sources, 2 * units - 1, 2 * meter.heated())
  one_is_on_the_same_side(sources, 2 * units + 1, 2 * meter.heated())
  prove every other in sources {
    if 0 < meter.lived_weight_or_one() <= 2 * other.lived_weight_or_one()
        and (2 * units - 1) * other.heated() <= 2 * meter.heated() * other.used() {
      (2 * units - 1) * other.area.units <= 4 * other.used() * meter.area.units
    }
  } by {
    at_most_doubled(
      (2 * units - 1) * other.area.units,
      2 * other.used() * meter.area.units,
      other.lived_weight_or_one(),
      meter.lived_weight_or_one(),
    )
  }
}

proof fn at_most_doubled(a: Int, b: Int, short: Int, long: Int) {
  require b >= 0 and 0 < long <= 2 * short
  claim if a * short <= b * long { a <= 2 * b }
}

// Whichever side of the rate `used / heated` the sources are on together, one of them is there too.
proof fn one_is_on_the_same_side(sources: [Meter], used: Int, heated: Int) {
  spec is_above =
    used * sources.sum(other => other.heated()) <= heated * sources.sum(other => other.used())

  require sources.size > 0

  claim sources.any(other => (used * other.heated() <= heated * other.used()) == is_above)

  if sources.size > 1 {
    one_is_on_the_same_side(sources[..sources.size - 1], used, heated)
  }
}

pub spec fn Meter.is_same_but_for_weight(self, other: Meter) -> Bool {
  (@apartment_id, @area, @lived_days, @reading)
    == (other.apartment_id, other.area, other.lived_days, other.reading)
}

pub spec fn are_same_but_for_weights(a: [Meter], b: [Meter]) -> Bool {
  a.size == b.size and every at, meter in a { meter.is_same_but_for_weight(b[at]) }
}

// Two right estimates for the same apartment name the same others, whatever the days weigh.
pub proof fn weights_change_no_names(
  at: Int,
  a: [Meter],
  b: [Meter],
  from_a: [Int],
  from_b: [Int],
) {
  require are_same_but_for_weights(a, b) and 0 <= at < a.size
  require a.all_distinct(other => other.apartment_id)
  require names_the_nearest(from_a, a[at], a)
  require names_the_nearest(from_b, b[at], b)
  claim from_a == from_b

  prove every i in 0..a.size { rank(a[at], a[i], a) == rank(b[at], b[i], b) } by {
    prove a.map(each => each.can_stand_for(a[at]) and is_nearer(a[at], each, a[i]))
      == b.map(each => each.can_stand_for(b[at]) and is_nearer(b[at], each, b[i]))
  }

  prove a.map(other => is_among_nearest(a[at], other, a))
    == b.map(other => is_among_nearest(b[at], other, b))
  prove a.map(other => Int(is_among_nearest(a[at], other, a)))
    == b.map(other => Int(is_among_nearest(b[at], other, b)))
  prove a.count(other => is_among_nearest(a[at], other, a))
    == b.count(other => is_among_nearest(b[at], other, b))
  prove from_a.size == a.count(other => is_among_nearest(a[at], other, a))
  prove from_b.size == b.count(other => is_among_nearest(b[at], other, b))

  if a.any(other => other.can_stand_for(a[at])) {
    nearest = a.filter(other => is_among_nearest(a[at], other, a))
    prove nearest.map(other => other.apartment_id).all_distinct(id => id)
    permutation_distinct(from_a, nearest.map(other => other.apartment_id), id => id)
    prove every other in nearest { from_b.get(rank(a[at], other, a)) == other.apartment_id }

    prove every place, id in from_a { from_b[place] == id } by {
      prove nearest.any(other => other.apartment_id == id)
    }
  }
}
