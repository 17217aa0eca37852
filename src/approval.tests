import ./samples { translated }

const no_concerns = Concerns { earlier_cycle: none, dearer_cycle: none }
const first_is_half = `"discounts":[{"from":"2027-04-01","through":"2027-04-30","percent":50}]`

test "an agreement that keeps its dates needs no approval" {
  expect concerns(translated("2027-04-15", first_is_half)) == no_concerns
}

test "a paid bridge brings the next payment forward" {
  expect concerns(translated("2027-04-21")) == Concerns { earlier_cycle: 0, dearer_cycle: none }
}

test "a cycle that reaches past a discount costs more than the one that it replaces" {
  expect concerns(translated("2027-04-21", first_is_half))
    == Concerns { earlier_cycle: 0, dearer_cycle: 0 }
}

test "a dearer cycle is found however far ahead it is" {
  pause = `"pauses":[{"from":"2027-04-01","through":"3027-03-31"}]`
  expect concerns(translated("2027-04-21", pause))
    == Concerns { earlier_cycle: 11_999, dearer_cycle: 11_999 }
}

test "a last cycle that's split in two charges nothing early" {
  expect concerns(translated("2027-04-21", `"cycles":1`)) == no_concerns
}

test "a free bridge needs no approval" {
  expect concerns(translated("2027-04-21", first_is_half, :free)) == no_concerns
}
