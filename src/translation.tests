import ./samples { translated }

// The bridge's price, and then those of the first four cycles.
fn amounts(translation: Translation) -> List<Int> {
  [Int(translation.bridge_kobo)]
    + List.filled_by(4, cycle => Int(translation.after.prices.at(cycle)))
}

const may_pause = `"pauses":[{"from":"2027-05-01","through":"2027-05-31"}]`

test "an agreement on a billing day keeps its prices" {
  expect amounts(translated("2027-04-15", may_pause)) == [0, 300_000, 0, 300_000, 300_000]
}

test "a bridge costs its share of the first cycle, rounded down" {
  expect amounts(translated("2027-04-21")) == [100_000, 300_000, 300_000, 300_000, 300_000]
  expect translated("2027-03-21").bridge_kobo == 106_451  // 11 days of 31
}

test "paused days stay free when the dates move" {
  expect amounts(translated("2027-04-21", may_pause))
    == [100_000, 200_000, 100_000, 300_000, 300_000]
}

test "a fixed term's last cycle gives back what the bridge took" {
  expect amounts(translated("2027-03-21", `"cycles":2`)) == [106_451, 300_000, 193_549, 0, 0]
}

test "a free bridge only delays the charges" {
  expect amounts(translated("2027-04-21", may_pause, :free)) == [0, 300_000, 0, 300_000, 300_000]
}
