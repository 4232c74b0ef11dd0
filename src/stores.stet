// A store's three files, once they're read.
import ./books { Book }
import ./catalog { Catalog }

pub table Side | title: Str | noun: Str {
  shelf        | "Shelf"    | "label"
  checkout     | "Checkout" | "rule"
}

pub fn Side.other(self) -> Side {
  if self == :shelf { :checkout } else { :shelf }
}

pub data Store { catalog: Catalog, shelf: Book, checkout: Book }

pub fn Store.book(self, side: Side) -> read Book {
  match side {
    :shelf => @shelf
    :checkout => @checkout
  }
}
