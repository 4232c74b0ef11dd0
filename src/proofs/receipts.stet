// The lemmas behind the claims on receipts.
part of receipts

proof fn shares_add_up(was: [Price], shares: [Money], now: [Price]) {
  require was.size == shares.size, now.size == shares.size
  require every at in 0..was.size { now[at].units == was[at].units - shares[at].units }
  claim now.sum(price => price.units)
    == was.sum(price => price.units) - shares.sum(share => share.units)

  if was.size > 0 {
    shares_add_up(was[..was.size - 1], shares[..was.size - 1], now[..was.size - 1])
  }
}

// A group of different units has no more that pass a test than the whole basket has.
proof fn group_counts_less(lines: [Line], positions: [Size], passes: fn(Line) -> Bool) {
  require every later in 0..positions.size {
    every earlier in 0..later { positions[earlier] != positions[later] }
  }

  claim positions.count(at => at < lines.size and passes(lines[at])) <= lines.count(passes)

  if lines.size > 0 {
    last = lines.size - 1
    group_counts_less(lines[..last], positions, passes)
    prove positions.count(at => at < lines.size and passes(lines[at]))
      <= positions.count(at => at < last and passes(lines[..last][at]))
        + (if passes(lines[last]) { positions.count(at => at == last) } else { 0 })
  }
}

spec fn count_from(prices: [Price], floor: Price) -> Int { prices.count(price => price >= floor) }

spec fn is_rising(prices: [Price]) -> Bool {
  every later in 0..prices.size {
    every earlier in 0..later { prices[earlier] <= prices[later] }
  }
}

proof fn rank_by_count(prices: [Price], at: Int, floor: Price) {
  require is_rising(prices), 0 <= at < prices.size
  claim (prices[at] >= floor) == (count_from(prices, floor) >= prices.size - at)
}

proof fn dearer_sum_to_more(low: [Price], high: [Price]) {
  require low.size == high.size, every at in 0..low.size { low[at] <= high[at] }
  claim low.sum(price => price.units) <= high.sum(price => price.units)

  if low.size > 0 {
    dearer_sum_to_more(low[..low.size - 1], high[..low.size - 1])
  }
}

proof fn dearer_save_more(deal: Deal, group: [Price], high: [Price]) {
  require group.size == high.size, is_rising(high), not deal.reduces_last_part()
  require every at in 0..group.size { group.sorted()[at] <= high[at] }
  claim deal.cents_due(group) <= deal.cents_due(high)

  low = group.sorted()
  prove high.sorted() == high
  dearer_sum_to_more(low, high)
}

proof fn sorting_keeps_count(prices: [Price], floor: Price) {
  claim count_from(prices.sorted(), floor) == count_from(prices, floor)
}

spec fn open_prices(lines: [Line], offer: Offer) -> [Price] {
  lines.filter(line => is_open_to(line, offer)).map(line => line.price)
}

proof fn group_is_among(lines: [Line], offer: Offer, positions: [Size], floor: Price) {
  require is_group(lines, offer, positions), every at in positions { is_open_to(lines[at], offer) }
  claim count_from(prices_at(lines, positions), floor)
    <= count_from(open_prices(lines, offer), floor)

  group_counts_less(lines, positions, line => is_open_to(line, offer) and line.price >= floor)
}

// No group saves more than the dearest units that are open to the offer.
proof fn dearest_save_most(lines: [Line], offer: Offer, positions: [Size], open: [Price]) {
  require is_group(lines, offer, positions), every at in positions { is_open_to(lines[at], offer) }
  require open == open_prices(lines, offer).sorted()
  claim open.size >= positions.size
    and if not offer.deal.reduces_last_part() {
      offer.deal.cents_due(prices_at(lines, positions))
        <= offer.deal.cents_due(open[open.size - positions.size..])
    }

  group = prices_at(lines, positions).sorted()
  group_is_among(lines, offer, positions, 0)
  spare = open.size - positions.size
  prove spare >= 0
  prove every at in 0..group.size { group[at] <= open[spare..][at] } by {
    group_is_among(lines, offer, positions, group[at])
    sorting_keeps_count(open_prices(lines, offer), group[at])
    rank_by_count(group, at, group[at])
    rank_by_count(open, spare + at, group[at])
  }

  if not offer.deal.reduces_last_part() {
    dearer_save_more(offer.deal, prices_at(lines, positions), open[spare..])
  }
}

spec fn stakes_in(deal: Deal, prices: [Price]) -> Int {
  range_list(0, prices.size).sum(place => deal.stake(place, prices[place]))
}

proof fn stakes_by_reward(deal: Deal, prices: [Price]) {
  require prices.size <= deal.quantity
  claim stakes_in(deal, prices) == match deal.reward {
    :percent_off(_, cheapest) if cheapest < deal.quantity => count_from(prices, 0.01)
    :percent_off_last(_, last) =>
      prices[min(max(deal.quantity - last, 0), prices.size)..].sum(price => price.units)
    else => prices.sum(price => price.units)
  }

  if prices.size > 0 { stakes_by_reward(deal, prices[..prices.size - 1]) }
}

// If the cheapest few of a group cost anything, so do the dearest of those and all above it.
proof fn few_are_free(prices: [Price], cheapest: Int) {
  require 0 < cheapest <= prices.size, prices.sorted()[..cheapest].sum(price => price.units) > 0
  claim count_from(prices, 0.01) > prices.size - cheapest

  rank_by_count(prices.sorted(), cheapest - 1, 0.01)
}

proof fn saving_takes_stakes(deal: Deal, prices: [Price], stakes: Int) {
  require prices.size == deal.quantity, deal.cents_due(prices) > 0
  require stakes_in(deal, prices) <= stakes
  claim deal.saves_at(stakes)

  stakes_by_reward(deal, prices)
  if deal.reward is :percent_off(percent, cheapest) {
    reduced = prices.sorted()[..min(cheapest, prices.size)].sum(price => price.units)
    prove reduced * percent.units >= 50_00
    if cheapest < deal.quantity {
      few_are_free(prices, cheapest)
    } else {
      prove reduced == prices.sum(price => price.units)
      prove stakes * percent.units >= reduced * percent.units
    }
  }
}

proof fn reordering_keeps_group(lines: [Line], offer: Offer, positions: [Size], set: [Size]) {
  require is_group(lines, offer, positions), is_permutation(set, positions)
  claim is_group(lines, offer, set)
}
