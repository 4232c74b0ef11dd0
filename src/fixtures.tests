// Helpers for building small stores in tests.
import time { Date }
import ./catalog
import ./listings
import ./stores { Store }

pub fn january(day: Int) -> Date { Date.of(2027, 1, day) else panic("that's a date") }

// The text of a store's three files.
pub data Files { products: Text, labels: Text, rules: Text }

pub fn Files.load(self) -> Store {
  stocked = catalog.parse(@products)
  Store {
    shelf: listings.parse(@labels, stocked),
    checkout: listings.parse(@rules, stocked),
    catalog: stocked,
  }
}

// A row may stop short of the last column.
fn sheet_of(rows: [Str]) -> Text {
  "id,products,offer,limit,layer,excludes,loyalty,starts,ends\n"
    + rows.map(row => row + ",".repeat(8 - row.count(","))).join("\n")
}

// Takes a whole catalog, and rows that have the columns of `sheet_of`.
pub fn files_of(products: Str, labels: [Str], rules: [Str]) -> Files {
  Files { products, labels: sheet_of(labels), rules: sheet_of(rules) }
}

// The products A, B and C cost $2, and D costs $3.
pub const four_products = "sku,name,price,groups\nA,,2,all\nB,,2,all\nC,,2,all\nD,,3,all"

pub fn store_of(labels: [Str], rules: [Str]) -> Store {
  files_of(four_products, labels, rules).load()
}

pub const pantry = "sku,name,price\nRAMEN,Ramen,0.50\nSOUP,Soup,1.50\nRICE,Rice,3.00\n"

pub const aisles = """
  sku,name,price,groups
  MILK,Milk,1.50,dairy
  YOG,Yogurt,2.00,dairy
  BRIE,Brie,4.00,dairy
  LOAF,Loaf,2.50,bakery
  CAKE,Cake,6.00,bakery
  WRAP,Wrap,3.50,lunch
  COLA,Cola,1.80,drink
  JUICE,Juice,2.20,drink
  SOAP,Soap,3.00,home
  FOIL,Foil,2.40,home
  """
