// A store's three files, once they're read, and what a basket comes to on each side.
import ./books { Book, Listing, Visit }
import ./catalog { Catalog }
import ./deals { Money }
import ./pricing
import ./receipts { ListingId, ProductId, Receipt }

pub table Side | title: Str | noun: Str {
  shelf        | "Shelf"    | "label"
  checkout     | "Checkout" | "rule"
}

pub fn Side.other(self) -> Side {
  if self == :shelf { :checkout } else { :shelf }
}

// Names a label or a rule, which is a row of one side's file.
pub data RowId { side: Side, id: ListingId }

pub data Store { catalog: Catalog, shelf: Book, checkout: Book }

pub fn Store.book(self, side: Side) -> read Book {
  match side {
    :shelf => @shelf
    :checkout => @checkout
  }
}

pub fn Store.listing(self, row: RowId) -> read Listing { @book(row.side).listings[row.id] }

// Returns each loyalty card that a label or a rule asks for.
pub fn Store.cards(self) -> List<Text> {
  Set.of(Side.all.flat_map(side => @book(side).listings.flat_map(listing => listing.cards))).keys()
}

// A basket that was priced both ways. Only `Store.compare` can make one, and nothing can change it.
pub type Comparison {
  pub readonly basket: List<ProductId>,
  pub readonly visit: Visit,
  pub readonly shelf: Receipt,
  pub readonly checkout: Receipt,
}

pub fn Store.compare(self, basket: [ProductId], visit: Visit) -> Comparison {
  claim if succeeds { result.basket == basket and result.visit == visit }
  claim if succeeds { result.shelf == @shelf.ring_up(basket, visit) }
  claim if succeeds { result.checkout == @checkout.ring_up(basket, visit) }

  Comparison {
    basket,
    visit,
    shelf: @shelf.ring_up(basket, visit),
    checkout: @checkout.ring_up(basket, visit),
  }
}

// Whether this store charges the same two totals for a basket that was priced in another.
pub fn Store.confirms(self, sample: Comparison) -> Bool {
  claim if result {
    @shelf.ring_up(sample.basket, sample.visit).cents() == sample.shelf.cents()
      and @checkout.ring_up(sample.basket, sample.visit).cents() == sample.checkout.cents()
  }

  real = @compare(sample.basket, sample.visit) catch pricing.TooManyChoices(_) { return false }
  real.shelf.total() == sample.shelf.total() and real.checkout.total() == sample.checkout.total()
}

pub fn Comparison.receipt(self, side: Side) -> read Receipt {
  claim result == if side == :shelf { @shelf } else { @checkout }

  match side {
    :shelf => @shelf
    :checkout => @checkout
  }
}

// Returns none if the two sides charge the same.
pub fn Comparison.cheaper_side(self) -> Side? {
  claim match result {
    some(:shelf) => @shelf.cents() < @checkout.cents()
    some(:checkout) => @checkout.cents() < @shelf.cents()
    none => @shelf.cents() == @checkout.cents()
  }

  if @shelf.total() == @checkout.total() { return none }
  if @shelf.total() < @checkout.total() { :shelf } else { :checkout }
}

pub fn Comparison.difference(self) -> Money {
  claim result.units
    == max(@shelf.cents(), @checkout.cents()) - min(@shelf.cents(), @checkout.cents())

  (@checkout.total() - @shelf.total()).abs()
}
