// Plants one known fault in the rule of a large deal, and says what has to be blamed for it.
import ./blame { Cause }
import ./deals { Deal, Price }
import ./drawn { DrawnStore }
import ./model { Row }
import ./receipts { Offer, ProductId }

pub type Fault = left_out | split_in_two | in_wrong_part | dearer | limited | missing | plain

pub const of_multibuys: List<Fault> = [:left_out, :split_in_two, :dearer, :limited, :missing]
pub const of_sets: List<Fault> = [:left_out, :in_wrong_part, :dearer, :limited, :missing, :plain]

fn without(take row: Row, odd_ones: [ProductId]) -> Row {
  row.products.retain(product => not odd_ones.has(product))
  for edit part in row.part_products { part.retain(product => not odd_ones.has(product)) }
  row
}

fn with_next_parts(take row: Row, odd_ones: [ProductId]) -> Row {
  var moved = without(row, odd_ones).part_products
  for part, products in row.part_products {
    moved[(part + 1) % moved.size].extend(products.filter(product => odd_ones.has(product)))
  }

  Row { ..row, part_products: moved }
}

// Returns a store whose rules copy its labels, except that the first has the fault. That one is a
// deal for a fixed price. A fault in its products is about the `odd_ones`, and one that limits it
// gives it this `limit`.
pub fn plant(
  prices: [Price],
  labels: [Row],
  fault: Fault,
  odd_ones: [ProductId],
  limit: Int,
) -> DrawnStore {
  label = labels[0]
  :offer(offer) = label.terms else panic("the first label is an offer")
  :pay(price) = offer.deal.reward else panic("the first label has a fixed price")
  var rules = copy labels
  match fault {
    :left_out => rules[0] = without(label, odd_ones)
    :split_in_two => {
      rules[0] = without(label, odd_ones)
      rules.push(Row { ..label, products: odd_ones })
    }
    :in_wrong_part => rules[0] = with_next_parts(label, odd_ones)
    :dearer => {
      deal = Deal { ..offer.deal, reward: :pay(price + 0.01) }
      rules[0].terms = :offer(Offer { ..offer, deal })
    }
    :limited => rules[0].terms = :offer(Offer { ..offer, limit })
    :missing => rules.remove(0)
    :plain => rules[0] = Row {
      products: label.products,
      terms: :offer(Offer { ..offer, part_sizes: [] }),
    }
  }

  DrawnStore { prices, labels, rules }
}

pub fn Fault.is_named_by(self, cause: Cause) -> Bool {
  match self {
    :left_out | :split_in_two => cause is :falls_short(0, _, :products)
    :in_wrong_part | :plain => cause == :falls_short(0, 0, :parts)
    :dearer => cause == :falls_short(0, 0, :amount)
    :limited => cause == :falls_short(0, 0, :limit)
    :missing => cause == :unmatched(0)
  }
}
