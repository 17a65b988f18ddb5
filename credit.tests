const month = 30 * 24 * 3600
const small = Tier { below: 99.9, percent_of_fee: 10 }
const large = Tier { below: 99, percent_of_fee: 25 }

test "availability is rounded down" {
  expect availability(0, month) == 100
  expect availability(1, month) == 99.99996
  expect availability(month, month) == 0
}

test "exactly meeting a promise earns nothing, and one more second down earns the tier" {
  expect best_tier([small, large], availability(2592, month)) is none
  expect best_tier([small, large], availability(2593, month)) == small
  expect best_tier([small, large], availability(25_920, month)) == small
  expect best_tier([small, large], availability(25_921, month)) == large
}

test "the best tier wins, in any order, even if a lower one pays less" {
  stingy = Tier { below: 50, percent_of_fee: 5 }
  expect best_tier([large, stingy, small], 10) == large
  expect best_tier([], 10) is none
}

test "of two tiers that pay the same, the lower is named" {
  twin = Tier { below: 99.5, percent_of_fee: 10 }
  expect best_tier([small, twin], 0) == twin
  expect best_tier([twin, small], 0) == twin
}
