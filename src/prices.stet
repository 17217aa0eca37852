// A price for every cycle, held as the few cycles at which it changes.
import ./agreement { Kobo }

pub data Change { cycle: Size, price: Kobo }

pub type Prices { pub readonly changes: List<Change> = [] }
  claim every i in 0..@changes.size, j in 0..i { @changes[j].cycle < @changes[i].cycle }

// Every cycle is free until a price is set.
pub fn Prices.new() -> Prices { Prices {} }

pub fn Prices.at(self, cycle: Size) -> Kobo {
  @changes.last_where(change => change.cycle <= cycle)?.price else 0
}

// Sets the price of this cycle and all that follow. A price that's already in force adds no change,
// so the same prices always have the same changes.
pub fn Prices.set_from(edit self, first: Size, price: Kobo) {
  require @changes.all(change => change.cycle < first)
  claim every cycle: Size {
    @at(cycle) == if cycle >= first { price } else { (old self).at(cycle) }
  }

  claim @changes.all(change => change.cycle <= first)

  if @at(first) != price { @changes.push(Change { cycle: first, price }) }
}

// The next cycle that has another price, or none if this price lasts forever.
pub fn Prices.next_change(self, after: Size) -> Size? {
  claim if result is some(next) { next > after }
  claim every cycle: Size {
    if after <= cycle and is_before(cycle, result) { @at(cycle) == @at(after) }
  }

  @changes.first_where(change => change.cycle > after)?.cycle
}

// An end of none is never reached.
pub fn is_before(cycle: Size, end: Size?) -> Bool {
  claim result == not (end is some(first_outside) and cycle >= first_outside)

  if end is some(last) { cycle < last } else { true }
}

pub fn sooner(a: Size?, b: Size?) -> Size? {
  if a is some(cycle) and is_before(cycle, b) { a } else { b }
}

// What the first cycles cost.
pub spec fn total(prices: Prices, count: Size) -> Int {
  if count == 0 { 0 } else { total(prices, count - 1) + prices.at(count - 1) }
}

// It takes a step for each change of price, however many cycles there are.
pub fn Prices.sum_first(self, count: Size) -> i128 {
  claim result == total(self, count)

  var sum: i128 = 0, first: Size = 0
  while first < count {
    end = min(@next_change(first) else count, count)
    proof steady_total(self, first, end)
    sum += i128(end - first) * @at(first)
    first = end
  }

  sum
}

pub proof fn steady_total(prices: Prices, first: Size, end: Size) {
  require first <= end, every cycle in first..end { prices.at(cycle) == prices.at(first) }
  claim total(prices, end) == total(prices, first) + (end - first) * prices.at(first)

  if first < end { steady_total(prices, first, end - 1) }
}
