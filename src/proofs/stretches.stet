// Lemmas for the claims in stretches.stet.
part of stretches

proof fn uses_add_up(uses: [Int], cuts: [Interim], units: Units) {
  require every at, used in uses {
    used == used_after(at + 1, cuts, units) - used_after(at, cuts, units)
  }

  claim uses.sum() == used_after(uses.size, cuts, units)

  if uses.size > 0 { uses_add_up(uses[..uses.size - 1], cuts, units) }
}

pub proof fn adjoining_are_in_order(stretches: [Stretch]) {
  require every at in 1..stretches.size {
    stretches[at].period.first_day.day_number()
      == stretches[at - 1].period.last_day.day_number() + 1
  }

  claim are_in_order(stretches)

  if stretches.size > 1 {
    earlier = stretches[..stretches.size - 1]
    adjoining_are_in_order(earlier)
  }
}

// The stretches from `from` up to `to` lie between two readings, and have the use between them.
pub proof fn run_is_between_readings(
  stretches: [Stretch],
  period: Period,
  interim: [Interim],
  units: Units,
  is_estimated: Bool,
  cents: Int,
  from: Int,
  to: Int,
) {
  spec cuts = cuts_of(interim, period)

  require are_stretches_for(stretches, period, interim, units, is_estimated, cents)
  require 0 <= from <= to <= stretches.size
  decreases to - from

  claim stretches[from..to].sum(stretch => stretch.units.units)
    == used_after(to, cuts, units) - used_after(from, cuts, units)

  if from < to {
    run_is_between_readings(stretches, period, interim, units, is_estimated, cents, from, to - 1)
  }
}
