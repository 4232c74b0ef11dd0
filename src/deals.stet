// What a deal takes off one set of units, however it was worded.

pub type Money = Decimal(2)

// These bounds are far beyond any shelf, and keep every sum exact.
pub type Price = Money where 0 <= it <= 1_000_000
pub type Quantity = Int where 1 <= it <= 1_000_000

pub type Hundredths = Decimal(2)
pub type Percent = Hundredths where 0 <= it <= 100

// A deal applies to exactly `quantity` units at a time, which may be different products.
pub data Deal { quantity: Quantity, reward: Reward }

pub type Reward =
  | pay(Price)                                 // for the units together
  | save(Price)                                // on the units together
  | percent_off(Percent, cheapest: Quantity)   // on that many of the units, cheapest first
  | percent_off_last(Percent, last: Quantity)  // on the units in that many of a set's last places

// Whether it matters which unit is in which place.
pub fn Deal.reduces_last_part(self) -> Bool { @reward is :percent_off_last(_, _) }

// Sorts the deal's parts, as far as their order makes no difference.
pub fn Deal.in_standard_order<T: Ordered + Owned>(self, take parts: List<T>) -> List<T> {
  movable = if @reduces_last_part() { parts.size - 1 } else { parts.size }
  parts[..movable].sort()
  parts
}

// What the deal's words promise on units that have these prices, in cents.
pub spec fn Deal.cents_due(self, prices: [Price]) -> Int {
  total = prices.sum(price => price.units)
  match @reward {
    :pay(amount) => max(total - amount.units, 0)
    :save(amount) => min(amount.units, total)
    :percent_off(percent, cheapest) => {
      reduced = prices.sorted()[..min(cheapest, prices.size)].sum(price => price.units)
      (reduced * percent.units + 50_00) / 100_00
    }
    :percent_off_last(percent, last) => {
      reduced = prices[max(prices.size - last, 0)..].sum(price => price.units)
      (reduced * percent.units + 50_00) / 100_00
    }
  }
}

// Returns what the deal takes off units that have these prices. Half a cent goes to the shopper.
pub fn Deal.saving(self, prices: [Price]) -> Money {
  claim result.units == @cents_due(prices)

  // A deal never adds to the bill, and never pays the shopper.
  claim 0 <= result <= prices.sum()

  total: Money = prices.sum()
  match @reward {
    :pay(amount) => total - min(amount, total)
    :save(amount) => min(amount, total)
    :percent_off(percent, cheapest) => {
      reduced: Money = prices.sorted().first_items(cheapest).sum()
      reduced.mul_div(percent.units, 100_00, :half_up) else never
    }
    :percent_off_last(percent, last) => {
      reduced: Money = prices.last_items(last).sum()
      reduced.mul_div(percent.units, 100_00, :half_up) else never
    }
  }
}

// What a unit at this price and in this place counts toward the deal saving anything.
pub fn Deal.stake(self, place: Size, price: Price) -> Size {
  match @reward {
    :percent_off(_, cheapest) if cheapest < @quantity => if price > 0 { 1 } else { 0 }
    :percent_off_last(_, last) if place < @quantity - last => 0
    else => price.units
  }
}

// Whether a set whose stakes add up to this saves anything. It doesn't allow for a percentage of
// only the cheapest units being rounded to nothing, since a deal with parts always makes them free.
pub fn Deal.saves_at(self, stakes: Int) -> Bool {
  match @reward {
    :pay(amount) => stakes > amount.units
    :save(amount) => stakes > 0 and amount > 0
    :percent_off(_, cheapest) if cheapest < @quantity => stakes > @quantity - cheapest
    :percent_off(percent, _) | :percent_off_last(percent, _) =>
      i128(stakes) * percent.units >= 50_00
  }
}
