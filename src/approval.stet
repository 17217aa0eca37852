// Decides whether a customer has to be asked. It looks only at the two schedules, over their whole
// lives, and not at how one was made from the other.
import ./prices { Prices, total }
import ./projection { Schedule }
import ./translation { Translation }

pub data Concerns {
  earlier_cycle: Size?,  // the first cycle by whose start the customer has paid more in all
  dearer_cycle: Size?,   // the first cycle that costs more than the one that it replaces
}

pub fn Concerns.need_approval(self) -> Bool {
  @earlier_cycle is not none or @dearer_cycle is not none
}

pub fn concerns(translation: Translation) -> Concerns {
  claim if not result.need_approval() { is_harmless(translation) }

  // No reason is left out, since a customer can only approve what they're told.
  claim if result.earlier_cycle is none { is_never_ahead(translation) }
  claim if result.dearer_cycle is none { is_never_dearer(translation) }

  // Nobody is held without cause.
  claim if result.earlier_cycle is some(cycle) { is_ahead_at(translation, cycle) }
  claim if result.dearer_cycle is some(cycle) {
    translation.after.prices.at(cycle) > translation.before.prices.at(cycle)
  }

  before = translation.before.prices
  after = translation.after.prices
  dearer_cycle = first_dearer(before, after)

  // No new cycle starts with the customer behind, so a dearer one always puts them ahead.
  starts_ahead = translation.bridge_kobo + after.at(0) > before.at(0)
  earlier_cycle: Size? = if starts_ahead { 0 } else { dearer_cycle }
  proof ahead_by_totals(translation, earlier_cycle else 0)
  Concerns { earlier_cycle, dearer_cycle }
}

pub spec fn is_harmless(translation: Translation) -> Bool {
  is_never_dearer(translation) and is_never_ahead(translation)
}

// No charge is larger than the one that it replaces.
spec fn is_never_dearer(translation: Translation) -> Bool {
  every cycle: Size {
    translation.after.prices.at(cycle) <= translation.before.prices.at(cycle)
  }
}

// There's no day by which the customer has paid more in all than they would have.
spec fn is_never_ahead(translation: Translation) -> Bool {
  every count: Size, rank: Int {
    if count > 0 { not is_ahead(translation, count, rank) }
  }
}

pub proof fn a_concern_is_a_harm(translation: Translation) {
  require translation.after.cadence.start(0) succeeds
  claim if concerns(translation).need_approval() { not is_harmless(translation) }
}

// The customer has paid more in all by the day on which this new cycle starts.
spec fn is_ahead_at(translation: Translation, cycle: Size) -> Bool {
  every count: Size {
    if count > cycle {
      is_ahead(translation, count, translation.after.cadence.start_rank(cycle))
    }
  }
}

proof fn ahead_by_totals(translation: Translation, cycle: Size) {
  spec before = translation.before
  spec after = translation.after
  claim if translation.bridge_kobo + total(after.prices, cycle) + after.prices.at(cycle)
      > total(before.prices, cycle) + before.prices.at(cycle) {
    is_ahead_at(translation, cycle)
  }

  rank = after.cadence.start_rank(cycle)
  prove every count: Size {
    paid_by(before, count, rank) == total(before.prices, min(count, cycle + 1))
      and paid_by(after, count, rank) == total(after.prices, min(count, cycle + 1))
  } by {
    paid_during(before, cycle, count, rank)
    paid_during(after, cycle, count, rank)
  }
}

proof fn paid_during(schedule: Schedule, cycle: Size, count: Size, rank: Int) {
  require schedule.cadence.start_rank(cycle) <= rank < schedule.cadence.start_rank(cycle + 1)
  claim paid_by(schedule, count, rank) == total(schedule.prices, min(count, cycle + 1))

  if count > 0 { paid_during(schedule, cycle, count - 1, rank) }
}

spec fn is_ahead(translation: Translation, count: Size, rank: Int) -> Bool {
  bridge = if translation.before.cadence.start_rank(0) <= rank {
    translation.bridge_kobo
  } else {
    0
  }

  bridge + paid_by(translation.after, count, rank) > paid_by(translation.before, count, rank)
}

// How much of the first `count` cycles has been charged by the end of the day with this rank.
spec fn paid_by(schedule: Schedule, count: Size, rank: Int) -> Int {
  if count == 0 { return 0 }
  last = count - 1
  charge = if schedule.cadence.start_rank(last) <= rank { schedule.prices.at(last) } else { 0 }
  paid_by(schedule, last, rank) + charge
}

fn first_dearer(before: Prices, after: Prices) -> Size? {
  claim if result is some(cycle) { after.at(cycle) > before.at(cycle) }
  claim every cycle: Size {
    if prices.is_before(cycle, result) { after.at(cycle) <= before.at(cycle) }
  }

  var first: Size = 0
  while after.at(first) <= before.at(first) {
    invariant every cycle in 0..first { after.at(cycle) <= before.at(cycle) }

    first = try prices.sooner(before.next_change(first), after.next_change(first))
  }

  first
}
