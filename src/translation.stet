// Moves a schedule onto one of the new platform's billing days.
//
// If the day moves, every old cycle is cut in two at the new day. The first part of cycle 0 is the
// bridge. Each new cycle is the second part of one old cycle and the first part of the next, and
// costs what those parts did. Where the price is steady, that's the same price as before.
import time { epoch_day }
import ./agreement { Kobo }
import ./billing_days { BillingDays }
import ./calendar { Cadence }
import ./prices { Prices, total }
import ./projection { Schedule }

// With a free bridge the first part of a cycle costs nothing, so charges are delayed, but not
// split.
pub type Bridging = prorated | free

// The bridge is charged on the day that `before` starts, and lasts until `after` starts.
pub type Translation {
  pub readonly before: Schedule,
  pub readonly bridge_kobo: Kobo,
  pub readonly after: Schedule,
}
  claim every cycle: Size {
    @before.cadence.start_rank(cycle)
      <= @after.cadence.start_rank(cycle)
      < @before.cadence.start_rank(cycle + 1)
  }
  claim if @before.cadence.start_rank(0) == @after.cadence.start_rank(0) { @bridge_kobo == 0 }
  // No new cycle starts with the customer behind what they would have paid.
  claim every count: Size {
    @bridge_kobo + total(@after.prices, count) >= total(@before.prices, count)
  }

// The first part of a cycle. It's measured in cycle 0 and used for all of them, since a share that
// followed the length of each month would leave no two cycles with the same price.
pub data Share { days: Size, cycle_days: Size } where days < cycle_days <= 366

pub fn Share.of(self, price: Kobo) -> Kobo {
  claim result * @cycle_days <= price * @days < (result + 1) * @cycle_days

  price * @days / @cycle_days
}

pub fn first_part(before: Cadence, after: Cadence, bridging: Bridging) -> Share {
  claim if succeeds and (bridging == :free or before == after) { result.days == 0 }
  claim if succeeds {
    result.cycle_days == epoch_day(before.last_day(0)) - epoch_day(before.start(0)) + 1
      and if bridging == :prorated {
        result.days == epoch_day(after.start(0)) - epoch_day(before.start(0))
      }
  }

  start = before.start(0)
  days = match bridging {
    :prorated => time.days_between(start, after.start(0))
    :free => 0
  }

  Share { days, cycle_days: time.days_between(start, before.last_day(0)) + 1 }
}

pub fn translate(before: Schedule, days: BillingDays, bridging: Bridging) -> Translation {
  claim if before.cadence.fits_calendar(1) { succeeds }
  claim if succeeds {
    result.before == before
      and result.after.cadence == days.fit(before.cadence)
      and result.after.cycles == before.cycles
  }

  claim if succeeds {
    is_split(result, first_part(before.cadence, result.after.cadence, bridging))
  }

  // No kobo is added or lost. The bridge and any number of new cycles cost what that many old
  // cycles did, plus the part of the next one that they cover. After a fixed term, that part is 0.
  claim if succeeds {
    every count: Size {
      result.bridge_kobo + total(result.after.prices, count)
        == total(before.prices, count)
          + first_part(before.cadence, result.after.cadence, bridging).of(before.prices.at(count))
    }
  }

  claim if succeeds and (bridging == :free or result.after.cadence == before.cadence) {
    result.bridge_kobo == 0
      and every cycle: Size { result.after.prices.at(cycle) == before.prices.at(cycle) }
  }

  cadence = days.fit(before.cadence)
  share = first_part(before.cadence, cadence, bridging)
  after = Schedule { cadence, prices: realign(before.prices, share), cycles: before.cycles }
  bridge_kobo = share.of(before.prices.at(0))
  prove every count: Size {
    bridge_kobo + total(after.prices, count)
      == total(before.prices, count) + share.of(before.prices.at(count))
  } by {
    parts_add_up(before.prices, after.prices, share, count)
  }

  Translation { before, bridge_kobo, after }
}

pub spec fn is_split(translation: Translation, share: Share) -> Bool {
  translation.bridge_kobo == share.of(translation.before.prices.at(0))
    and every cycle in 0..Size.largest() {
      translation.after.prices.at(cycle) == blend(translation.before.prices, share, cycle)
    }
}

// Only a fixed term's last cycle can take a share from a cycle that's after the term.
pub proof fn a_term_changes_only_its_last_price(
  fixed: Translation,
  open: Translation,
  share: Share,
  term: Size,
) {
  require is_split(fixed, share) and is_split(open, share)
  require every cycle in 0..term {
    open.before.prices.at(cycle) == fixed.before.prices.at(cycle)
  }

  claim every cycle in 0..term - 1 { open.after.prices.at(cycle) == fixed.after.prices.at(cycle) }
}

proof fn parts_add_up(before: Prices, after: Prices, share: Share, count: Size) {
  require every cycle in 0..count { after.at(cycle) == blend(before, share, cycle) }
  claim share.of(before.at(0)) + total(after, count)
    == total(before, count) + share.of(before.at(count))

  if count > 0 { parts_add_up(before, after, share, count - 1) }
}

fn blend(prices: Prices, share: Share, cycle: Size) -> Int {
  prices.at(cycle) - share.of(prices.at(cycle)) + share.of(prices.at(cycle + 1))
}

// A new price can only begin at an old change, or at the cycle before one.
fn realign(prices: Prices, share: Share) -> Prices {
  claim every cycle in 0..Size.largest() { result.at(cycle) == blend(prices, share, cycle) }

  var realigned = Prices.new(), first: Size = 0
  loop {
    invariant every cycle in 0..first { realigned.at(cycle) == blend(prices, share, cycle) }

    realigned.set_from(first, blend(prices, share, first))
    next = prices.next_change(first) else return realigned
    first = max(next - 1, first + 1)
  }
}
