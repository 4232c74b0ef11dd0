// The products that the store sells, and the names that labels and rules call them by.
import unicode { name_key }
import ./deals { Price }
import ./receipts { ProductId }
import ./sheets { Row }
import ./wording

pub data Product { sku: Text, name: Text, price: Price }

pub type Catalog {
  pub readonly products: List<Product> = [],
  skus: Map<Text, ProductId> = Map(),
  groups: Map<Text, List<ProductId>> = Map(),
}

pub fn Catalog.ids(self) -> List<ProductId> { List.filled_by(@products.size, product => product) }

pub fn Catalog.find_sku(self, sku: Str) -> ProductId? { @skus.get(name_key(sku)) }

// Returns the products that a SKU or a group's name stands for.
pub fn Catalog.find_all(self, name: Str) -> List<ProductId>? {
  if @find_sku(name) is some(product) { return [product] }
  @groups.get(name_key(name))
}

fn Catalog.add(edit self, row: Row) {
  sku = row.required("sku")
  if @find_all(sku) is not none { fail row.mistake("\"{sku}\" is already a SKU or a group") }
  price = row.optional("price", "whole cents from 0.00 to 1000000.00", wording.parse_price)
    else fail row.mistake("price is blank")

  product = @products.size
  @skus[name_key(sku)] = product
  @products.push(Product { sku, name: row.cell("name"), price })
  for group in sheets.entries(row.cell("groups")) {
    if @find_sku(group) is not none { fail row.mistake("the group \"{group}\" is also a SKU") }
    @groups.get_or_insert(name_key(group), []).push(product)
  }
}

pub fn parse(text: Str) -> Catalog {
  var catalog = Catalog {}
  sheets.each_row(text, ["sku", "name", "price"], ["groups"], row => catalog.add(row))
  catalog
}
