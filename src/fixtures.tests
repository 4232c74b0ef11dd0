// Helpers for building small stores in tests.
import time { Date }
import ./catalog
import ./listings
import ./stores { Store }

pub fn january(day: Int) -> Date { Date.of(2027, 1, day) else panic("that's a date") }

const products = "sku,name,price,groups\nA,,2,all\nB,,2,all\nC,,2,all\nD,,3,all"

// A row may stop short of the last column.
pub fn sheet_of(rows: [Str]) -> Text {
  "id,products,offer,limit,layer,excludes,loyalty,starts,ends\n"
    + rows.map(row => row + ",".repeat(8 - row.count(","))).join("\n")
}

// The products A, B and C cost $2, and D costs $3.
pub fn store_of(labels: [Str], rules: [Str]) -> Store {
  stocked = catalog.parse(products)
  Store {
    shelf: listings.parse(sheet_of(labels), stocked),
    checkout: listings.parse(sheet_of(rules), stocked),
    catalog: stocked,
  }
}
