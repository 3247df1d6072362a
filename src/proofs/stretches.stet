// Lemmas for the claims in stretches.stet.
part of stretches

proof fn uses_add_up(uses: [Int], cuts: [Interim], units: Units) {
  require every at, used in uses {
    used == used_after(at + 1, cuts, units) - used_after(at, cuts, units)
  }

  claim uses.sum() == used_after(uses.size, cuts, units)

  if uses.size > 0 { uses_add_up(uses[..uses.size - 1], cuts, units) }
}

proof fn adjoining_are_in_order(stretches: [Stretch]) {
  require every at in 1..stretches.size {
    stretches[at].period.first_day.day_number()
      == stretches[at - 1].period.last_day.day_number() + 1
  }

  claim are_in_order(stretches)

  if stretches.size > 1 {
    earlier = stretches[..stretches.size - 1]
    adjoining_are_in_order(earlier)
  }
}
