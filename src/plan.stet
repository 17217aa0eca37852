// The new platform's plans. They have no dates, so customers on different days can share one.
import codec
import json { Json }
import sha256
import ./agreement { Kobo, Name }
import ./calendar { CycleMonths }
import ./prices { is_before, total }
import ./projection { Schedule }

// A phase with no count of cycles lasts forever. If the last phase has one, the plan ends with it.
pub data Phase { cycles: Size?, price_kobo: Kobo }
pub data Plan { merchant: Name, every_months: CycleMonths, phases: List<Phase> }

pub Phase is Json
pub Plan is Json

pub fn Plan.new(merchant: Name, schedule: Schedule) -> Plan {
  claim result.merchant == merchant and result.every_months == schedule.cadence.every_months
  claim result.follows(schedule)
  claim if schedule.cycles is some(term) { cost(result.phases) == total(schedule.prices, term) }

  var phases = List<Phase>(), first: Size = 0
  while is_before(first, schedule.cycles) {
    invariant length(phases) == first and phases.all(phase => phase.cycles is not none)
    invariant if schedule.cycles is some(term) { first <= term }
    invariant cost(phases) == total(schedule.prices, first)
    invariant every cycle: Size {
      price_in(phases, cycle) == if cycle < first { some(schedule.prices.at(cycle)) } else { none }
    }

    end = prices.sooner(schedule.prices.next_change(first), schedule.cycles)
    phases.push(Phase {
      cycles: end.map(next => next - first),
      price_kobo: schedule.prices.at(first),
    })

    proof prices.steady_total(schedule.prices, first, end else first)
    first = end else break
  }

  Plan { merchant, every_months: schedule.cadence.every_months, phases }
}

// The id comes from the terms, so it means the same plan in every run, whatever the export's order.
pub fn Plan.id(self) -> Text {
  // No term is left out, since the whole plan can be read back from the text that's hashed.
  claim result == id_for(@terms()) and json.try_decode<Plan>(@terms()) == self

  id_for(@terms())
}

fn Plan.terms(self) -> Text { json.encode(self) }

fn id_for(terms: Str) -> Text { "plan_{codec.hex(sha256.sha256(terms)[..12])}" }

// The plan has the schedule's cycles at the schedule's prices, and no others.
pub spec fn Plan.follows(self, schedule: Schedule) -> Bool {
  every cycle: Size {
    price_in(@phases, cycle)
      == if is_before(cycle, schedule.cycles) { some(schedule.prices.at(cycle)) } else { none }
  }
}

// The plan has the schedule's cycles at the schedule's prices, and may go on after them.
pub spec fn Plan.covers(self, schedule: Schedule) -> Bool {
  every cycle: Size {
    if is_before(cycle, schedule.cycles) { price_in(@phases, cycle) == schedule.prices.at(cycle) }
  }
}

// What the plan charges for its first cycles. It charges nothing after its end.
pub spec fn Plan.total(self, count: Size) -> Int {
  if count == 0 { 0 } else { @total(count - 1) + (price_in(@phases, count - 1) else 0) }
}

spec fn price_in(phases: [Phase], cycle: Size) -> Kobo? {
  last = try phases.last()
  earlier = phases[..phases.size - 1]
  if cycle < length(earlier) { return price_in(earlier, cycle) }
  if last.cycles is some(count) and cycle >= length(earlier) + count {
    none
  } else {
    last.price_kobo
  }
}

spec fn length(phases: [Phase]) -> Int { phases.sum(phase => phase.cycles else 0) }

// What the phases that have an end come to.
pub spec fn cost(phases: [Phase]) -> Int {
  phases.sum(phase => (phase.cycles else 0) * phase.price_kobo)
}
