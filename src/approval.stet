// Decides whether a customer has to be asked. It looks only at the two schedules, over their whole
// lives, and not at how one was made from the other.
import ./prices { Prices }
import ./projection { Schedule }
import ./translation { Translation }

pub data Concerns {
  is_earlier: Bool,     // The bridge and cycle 0 come to more than the old cycle 0.
  dearer_cycle: Size?,  // the first cycle that costs more than the one that it replaces
}

pub fn Concerns.need_approval(self) -> Bool { @is_earlier or @dearer_cycle is not none }

pub fn concerns(translation: Translation) -> Concerns {
  claim if not result.need_approval() { is_harmless(translation) }

  // No reason is left out, since a customer can only approve what they're told.
  claim if not result.is_earlier { is_never_ahead(translation) }
  claim if result.dearer_cycle is none { is_never_dearer(translation) }

  // Nobody is held without cause.
  claim if result.is_earlier {
    every count: Size {
      if count > 0 {
        is_ahead(translation, count, translation.after.cadence.start_rank(0))
      }
    }
  }

  claim if result.dearer_cycle is some(cycle) {
    translation.after.prices.at(cycle) > translation.before.prices.at(cycle)
  }

  before = translation.before.prices
  after = translation.after.prices
  Concerns {
    is_earlier: translation.bridge_kobo + after.at(0) > before.at(0),
    dearer_cycle: first_dearer(before, after),
  }
}

pub spec fn is_harmless(translation: Translation) -> Bool {
  is_never_dearer(translation) and is_never_ahead(translation)
}

// No charge is larger than the one that it replaces.
spec fn is_never_dearer(translation: Translation) -> Bool {
  every cycle: Size {
    translation.after.prices.at(cycle) <= translation.before.prices.at(cycle)
  }
}

// There's no day by which the customer has paid more in all than they would have.
spec fn is_never_ahead(translation: Translation) -> Bool {
  every count: Size, rank: Int {
    if count > 0 { not is_ahead(translation, count, rank) }
  }
}

pub proof fn a_concern_is_a_harm(translation: Translation) {
  require translation.after.cadence.start(0) succeeds
  claim if concerns(translation).need_approval() { not is_harmless(translation) }
}

spec fn is_ahead(translation: Translation, count: Size, rank: Int) -> Bool {
  bridge = if translation.before.cadence.start_rank(0) <= rank {
    translation.bridge_kobo
  } else {
    0
  }

  bridge + paid_by(translation.after, count, rank) > paid_by(translation.before, count, rank)
}

// How much of the first `count` cycles has been charged by the end of the day with this rank.
spec fn paid_by(schedule: Schedule, count: Size, rank: Int) -> Int {
  if count == 0 { return 0 }
  last = count - 1
  charge = if schedule.cadence.start_rank(last) <= rank { schedule.prices.at(last) } else { 0 }
  paid_by(schedule, last, rank) + charge
}

fn first_dearer(before: Prices, after: Prices) -> Size? {
  claim if result is some(cycle) { after.at(cycle) > before.at(cycle) }
  claim every cycle: Size {
    if prices.is_before(cycle, result) { after.at(cycle) <= before.at(cycle) }
  }

  var first: Size = 0
  while after.at(first) <= before.at(first) {
    invariant every cycle in 0..first { after.at(cycle) <= before.at(cycle) }

    first = try prices.sooner(before.next_change(first), after.next_change(first))
  }

  first
}
