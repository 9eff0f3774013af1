// A price is the cost of the next plan.
part of proved

// In any state, a mirror's price is the cost of the ordinary plan that's made next. `price` only
// reads the array, so it can't have changed that plan.
pub fn price_then_plan(edit array: DirtyArray<Int>, mirror: MirrorId) -> Bool {
  proved require array.has_mirror(mirror)
  claim succeeds and result

  price = array.price(mirror)
  array.plan(mirror).cost == price
}

// In any state, a budget that meets the price buys all that's dirty, at that price.
pub fn price_then_plan_within(edit array: DirtyArray<Int>, mirror: MirrorId, budget: i128) -> Bool {
  proved require array.has_mirror(mirror)
  claim succeeds and result

  price = array.price(mirror)
  if budget < price { return true }
  plan = array.plan(mirror, budget)

  // The ranges that were priced cover any front of the line, so nothing can be left.
  prove plan.left == 0
  plan.left == 0 and plan.cost == price
}
