fn cream(condition: Condition = :sealed, reason: Reason = :unwanted) -> Item {
  Item { product: "cream", condition, reason }
}

const recent = Facts { age: 0, has_receipt: true }

fn best(item: Item, facts: Facts, policy: Policy = Policy {}) -> Remedy? {
  Remedy.all.filter(remedy => policy.allows(remedy, item, facts)).last()
}

test "each window includes its last day" {
  expect best(cream(), Facts { ..recent, age: 30 }) == :refund
  expect best(cream(), Facts { ..recent, age: each(31, 60) }) == :exchange
  expect best(cream(), Facts { ..recent, age: 61 }) == :nothing
  expect best(cream(reason: :faulty), Facts { ..recent, age: 365 }) == :refund
  expect best(cream(reason: :faulty), Facts { ..recent, age: 366 }) == :nothing
}

test "each setting caps its own case" {
  cap = each(Remedy.all)
  expect best(cream(:opened), recent, Policy { opened: cap }) == cap
  expect best(cream(:used), recent, Policy { used: cap }) == cap
  expect best(cream(), Facts { ..recent, has_receipt: false }, Policy { no_receipt: cap }) == cap
  expect best(cream(), Facts { ..recent, rest_of_set: :nothing }, Policy { broken_set: cap }) == cap
  expect best(cream(), Facts { ..recent, rest_of_set: cap }, Policy { broken_set: :nothing }) == cap
}

test "every obstacle is named, and a fault lifts them" {
  facts = Facts { age: 40, has_receipt: false, rest_of_set: :nothing, gift_needs_it: true }
  expect Policy {}.obstacles(:refund, cream(:opened), facts)
    == [:too_late, :opened, :no_receipt, :broken_set, :gift_kept]
  expect Policy {}.obstacles(:exchange, cream(:used), facts) == [:used]
  expect Policy {}.obstacles(:refund, cream(each(Condition.all), :faulty), facts).is_empty()
}

test "a gift is exchanged only if it's faulty" {
  expect best(cream(), Facts { ..recent, is_gift: true }) == :nothing
  expect best(cream(:opened, :faulty), Facts { ..recent, is_gift: true }) == :exchange
}

test "a gift is taken back in a condition that could be refunded" {
  expect Policy {}.takes_gift_back(cream())
  expect not Policy {}.takes_gift_back(cream(each(:opened, :used)))
  expect Policy {}.takes_gift_back(cream(:opened, :faulty))
  expect not Policy {}.takes_gift_back(Item { ..cream(:opened, :faulty), prefers_exchange: true })
  expect Policy { opened: :refund }.takes_gift_back(cream(:opened))
}

test "a policy whose windows are out of order is refused" {
  expect json.decode_strict<Policy>(`{"opened":"refund"}`) == Policy { opened: :refund }
  expect json.decode_strict<Policy>(`{"faulty_days":10}`) fails json.Error { .. }
}
