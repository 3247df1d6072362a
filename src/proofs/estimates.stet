// Lemmas for the claims in estimates.stet.
part of estimates

// In a sorted list with no ties, an apartment's position is the number that are nearer.
proof fn nearest_come_first(meter: Meter, building: [Meter], ranked: [Meter]) {
  require is_permutation(ranked, building.filter(other => other.was_read_and_lived_in()))
  require ranked.sorted((a, b) => is_nearer(meter, a, b))
  claim if building.all_distinct(other => other.apartment_id) {
    nearest = building.filter(other => is_among_nearest(meter, other, building))
    is_permutation(ranked[..min(ranked.size, 3)], nearest)
  }

  if building.all_distinct(other => other.apartment_id) {
    usable = building.filter(other => other.was_read_and_lived_in())
    size = min(ranked.size, 3)
    prove usable.all_distinct(other => other.apartment_id)
    permutation_distinct(ranked, usable, other => other.apartment_id)
    prove every at, other in ranked { is_among_nearest(meter, other, building) == (at < 3) } by {
      prove ranked[..at].count(each => is_nearer(meter, each, other)) == at
      prove ranked[at..].count(each => is_nearer(meter, each, other)) == 0
      prove building.count(each => each.was_read_and_lived_in() and is_nearer(meter, each, other))
        == at
    }

    filter_all(ranked[..size], other => is_among_nearest(meter, other, building))
    filter_none(ranked[size..], other => is_among_nearest(meter, other, building))
    prove ranked.filter(other => is_among_nearest(meter, other, building)) == ranked[..size]
  }
}
