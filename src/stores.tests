import random
import ./drawn

test "a total from the files is the model's, on every day and with every card" (seed: u64) {
  var rng = random.new(seed)
  for _ in 0..5 {
    rows = drawn.sound_store(edit rng)
    store = rows.write(edit rng).load()
    for shopper in drawn.all_shoppers() {
      basket = rows.draw_basket(edit rng, 5)
      comparison = store.compare(basket, drawn.visit_of(shopper))
      expected = rows.total(:shelf, basket, shopper)
      expect comparison.shelf.total() == expected and comparison.checkout.total() == expected
    }
  }
}
