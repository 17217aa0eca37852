// Sets an agreement's upcoming charges under the two engines side by side.
import time { Date }
import ./agreement { Kobo }
import ./calendar { PastCalendar }
import ./migration { Move }
import ./projection { Schedule }

// A charge is made on the first of the days that it covers. A free cycle is a charge of 0.
pub data Charge {
  date: Date,
  through: Date?,  // none if the cycle outlasts the calendar
  kobo: Kobo,
}

// A day on which either engine charges. The totals run from the cutover to the end of that day.
pub data Row { date: Date, before: Charge?, after: Charge?, total_before: i128, total_after: i128 }

// Compares this many cycles of each schedule, or as many as the calendar has, and the bridge.
pub fn compare(move: Move, cycles: Size) -> List<Row> {
  // How far ahead someone looks has no say in whether an agreement is moved.
  claim never fails

  var before = charges(move.translation.before, cycles, move.enrollment.ends_on)
  var after = charges(move.translation.after, cycles, move.enrollment.ends_on)
  if move.enrollment.bridge is some(bridge) {
    after.push_front(Charge { date: bridge.from, through: bridge.through, kobo: bridge.price_kobo })
  }

  var rows = List<Row>(), total_before: i128 = 0, total_after: i128 = 0
  while earliest(before.first(), after.first()) is some(date) {
    old_charge = take_due(edit before, date)
    new_charge = take_due(edit after, date)
    total_before += old_charge?.kobo else 0
    total_after += new_charge?.kobo else 0
    rows.push(Row { date, before: old_charge, after: new_charge, total_before, total_after })
  }

  rows
}

fn charges(schedule: Schedule, cycles: Size, ends_on: Date?) -> Deque<Charge> {
  var upcoming = Deque<Charge>()
  for cycle in 0..min(cycles, schedule.cycles else cycles) {
    date = schedule.cadence.start(cycle) catch PastCalendar(_) { break }
    through = if schedule.cycles == cycle + 1 {
      ends_on
    } else {
      some(schedule.cadence.last_day(cycle)) catch PastCalendar(_) { none }
    }

    upcoming.push_back(Charge { date, through, kobo: schedule.prices.at(cycle) })
  }

  upcoming
}

fn earliest(a: read Charge?, b: read Charge?) -> Date? {
  first = a else return b?.date
  if b is some(second) and second.date < first.date { second.date } else { first.date }
}

fn take_due(edit upcoming: Deque<Charge>, date: Date) -> Charge? {
  if upcoming.first()?.date == date { upcoming.pop_front() } else { none }
}
