import random
import ./deals { Deal, Money }
import ./fixtures { january }

fn listing_of(take terms: Terms, products: [ProductId]) -> Listing {
  Listing { name: "L", line_number: 2, wording: "", terms, products: Set.of(products) }
}

fn two_for_three() -> Listing {
  listing_of(:offer(Offer { id: 0, deal: Deal { quantity: 2, reward: :pay(3) } }), [0, 1])
}

fn book_of(take listings: List<Listing>) -> Book { Book(listings, [2.00, 2.25, 2.50]) }

fn Book.total(self, basket: [ProductId], day: Int = 1, take card: Text? = none) -> Money {
  @ring_up(basket, Visit { date: january(day), card }).total()
}

test "an offer covers only its products" {
  book = book_of([two_for_three()])
  expect book.total([0, 1]) == 3
  expect book.total([0, 2]) == 4.50
}

test "an offer runs from its first day through its last" {
  book = book_of([Listing { ..two_for_three(), starts: january(4), ends: january(10) }])
  expect [3, 4, 10, 11].map(day => book.total([0, 0], day)) == [4, 3, 3, 4]
}

test "a loyalty offer takes any one of its cards" {
  book = book_of([Listing { ..two_for_three(), cards: ["silver", "gold"] }])
  expect book.total([0, 0], card: "gold") == 3
  expect book.total([0, 0], card: "bronze") == 4
  expect book.total([0, 0]) == 4
}

test "the lowest listed regular price replaces the catalog's, even if it's higher" {
  book = book_of([listing_of(:regular_price(2.20), [0]), listing_of(:regular_price(2.10), [0])])
  expect book.total([0, 1]) == 4.35
}

test "a shuffled basket has the same total" (seed: u64) {
  var rng = random.new(seed), basket: List<ProductId> = [0, 0, 0, 1, 1, 2]
  rng.shuffle(edit basket)
  expect book_of([two_for_three()]).total(basket) == 10.50
}
