// The limits on how many baskets an audit tries, and how large they get.
import ./receipts { Offer }

const default_max_items = 24
const max_bulk_items = 100
pub const default_max_baskets = 1000

// A trial prices up to a thousand baskets, so each gets a hundredth of the work that `price`
// allows.
pub const default_max_work = 200_000

// How far to search in one trial. `max_work` limits the pricing of each basket.
pub data Effort {
  max_items: Int? = none,  // caps every basket, if it's given
  max_baskets: Int = default_max_baskets,
  max_work: Int = default_max_work,
}

// Whether the offer's one use, or its first use past its limit, is too large for a mixed basket but
// still worth trying.
fn is_bulk(offer: Offer) -> Bool {
  [1, (offer.limit else 0) + 1].any(
    uses => default_max_items < uses * offer.deal.quantity <= max_bulk_items
  )
}

pub fn Effort.max_mixed_items(self) -> Int { @max_items else default_max_items }

// How far a full set of a deal with parts may be repeated.
pub fn Effort.max_set_items(self) -> Int { @max_items else max_bulk_items }

// How far a product that has these offers may be sampled.
pub fn Effort.max_sampled_items(self, offers: [Offer]) -> Int {
  @max_items else if offers.any(is_bulk) { max_bulk_items } else { default_max_items }
}

// Returns an effort that tries the same baskets of up to this size, and if it can, no larger ones.
pub fn Effort.up_to(self, size: Int) -> Effort {
  Effort { ..self, max_items: if size <= @max_mixed_items() { size } else { @max_items } }
}
