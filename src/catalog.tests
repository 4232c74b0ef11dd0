fn mistake_in(text: Str) -> Text {
  _ = parse(text) catch invalid { return "{invalid.line_number}: {invalid.message}" }
  "accepted"
}

test "products are found by SKU or group, as a spreadsheet saves them" {
  catalog = parse(
    "\u{feff}Price, SKU ,Name,Groups\r\n$2,A1,\"Oats, rolled\",Cereal; organic\r\n,,,\r\n1.5,b2,Bran,cereal\r\n"
  )
  expect catalog.products[0] == Product { sku: "A1", name: "Oats, rolled", price: 2 }
  expect catalog.find_sku("B2") == 1
  expect catalog.find_all("CEREAL") is some([0, 1])
  expect catalog.find_all("a1") is some([0])
  expect catalog.find_sku("cereal") is none
}

test "a mistake in the header is refused" {
  expect mistake_in("") == "1: there's no column named sku"
  expect mistake_in("sku,name,price,group")
    == `1: unknown column "group": the optional ones are groups and note`
  expect mistake_in("sku,name,price,note") == "accepted"
}

test "a mistake in a row is reported with its line" {
  start = "sku,name,price,groups\nA,Oats,1,cereal\n"
  expect mistake_in("{start}a,Bran,1,") == `3: "a" is already a SKU or a group`
  expect mistake_in("{start}cereal,Bran,1,") == `3: "cereal" is already a SKU or a group`
  expect mistake_in("{start}B,Bran,1,a") == `3: the group "a" is also a SKU`
  expect mistake_in("{start},Bran,1,") == "3: sku is blank"
  expect mistake_in("{start}B,Bran,,") == "3: price is blank"
  expect mistake_in("{start}B,Bran,1.995,")
    == `3: price must be whole cents from 0.00 to 1000000.00, not "1.995"`
  expect mistake_in("{start}B,\"Bran,1,") == "3: a quote isn't closed"
}
