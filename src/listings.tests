import server/scenarios { CommandResult }
import ./deals { Deal }
import ./fixtures { files_of, pantry }
import ./main { nothing_found, refusal, run_audit, run_on }

const products =
  "sku,name,price,groups\nA,,2,yogurt\nB,,2,yogurt\nC,,2,yogurt\nD,,2,Health + Beauty; 2 x 4"

const header = "id,products,offer,starts,ends,loyalty,limit,layer,excludes\n"

fn listings_of(rows: Str) -> List<Listing> {
  parse(header + rows, catalog.parse(products)).listings
}

fn mistake_in(row: Str) -> Text {
  _ = listings_of("L1,A,$1,,,,,,\n{row}") catch invalid {
    return "{invalid.line_number}: {invalid.message}"
  }

  "accepted"
}

test "every column is read" {
  listings = listings_of(
    "L1,yogurt; D except B; C,3/$5,2027-01-04,2027-01-10,Silver; Gold,2,3,l3\n"
      + "L2,A,$1.89,,,No,,,\nL3,A,bogo,,,,,,"
  )

  deal = Deal { quantity: 3, reward: :pay(5) }
  expect listings[0] == Listing {
    name: "L1",
    line_number: 2,
    wording: "3/$5",
    terms: :offer(Offer { id: 0, deal, limit: 2, layer: 3, excluded: [2] }),
    products: Set.of([0, 3]),
    starts: Date.of(2027, 1, 4),
    ends: Date.of(2027, 1, 10),
    cards: ["silver", "gold"],
  }

  expect listings[1].terms == :regular_price(1.89) and listings[1].cards.is_empty()
}

test "a mistake is reported with its line" {
  expect mistake_in("l1,A,$1,,,,,,") == `3: the id "l1" is used twice`
  expect mistake_in("L2,kefir,$1,,,,,,") == `3: no SKU or group is named "kefir"`
  expect mistake_in("L2,A except yogurt,$1,,,,,,") == "3: it covers no products"
  expect mistake_in("L2,A,bargain,,,,,,").starts_with(`3: can't understand "bargain"`)
  expect mistake_in("L2,A,$1,2027-02-30,,,,,")
    == `3: starts must be a date such as 2027-01-31, not "2027-02-30"`
  expect mistake_in("L2,A,$1,2027-02-02,2027-02-01,,,,") == "3: it ends before it starts"
  expect mistake_in("L2,A,bogo,,,,0,,")
    == `3: limit must be a whole number from 1 to 1000000, not "0"`
  expect mistake_in("L2,A,bogo,,,,,,L3") == `3: it excludes "L3", which isn't an id in this file`
  expect mistake_in("L2,A,$1,,,,2,,")
    == `3: a regular price has no limit, layer or excludes: for a sale, write "now $1.00"`
}

test "an offer can't exclude a regular price, above it or below it" {
  refusal = `it excludes "L1", which is a regular price: for a sale, write that one as "now $1.00"`
  expect mistake_in("L2,A,10% off,,,,,,L1") == "3: {refusal}"
  expect mistake_in("L2,A,10% off,,,,,,L3\nL3,A,$1,,,,,,") == "3: {refusal.replace("L1", "L3")}"
}

// Returns none if the cell is refused.
fn cards_in(cell: Str) -> List<Text>? {
  listings = listings_of("L1,A,bogo,,,{cell},,,") catch invalid {
    expect invalid.line_number == 2 and invalid.message.starts_with("loyalty")
    return none
  }

  listings[0].cards
}

const flags: List<Text> = ["No", "None", "n", "False", "All", "y", "Yes", "True"]

test "a flag by itself means everyone or is refused, however it's written" {
  at = each(0..flags.size)
  word = each(flags[at], flags[at].lower_ascii(), flags[at].upper_ascii())
  expected: List<Text>? = if at < 5 { some([]) } else { none }
  expect cards_in(each("{word}", " {word} ", "{word};", "; {word}")) == expected
}

test "a flag is refused anywhere in a list" {
  flag = each(flags)
  other = each(flags + ["member", "silver; gold"])
  expect cards_in(each("{flag}; {other}", "{other};{flag.upper_ascii()}")) is none
}

test "every other word is a card's name" {
  name = each("0", "1", "f", "t", "any", "n/a", "no card", "yes club", "allstar", "everyone")
  expect cards_in(name) == [Text(name)] and cards_in("gold; {name}") == ["gold", Text(name)]
}

test "a loyalty flag that says no isn't taken for a card" with scenarios {
  labels = ["L1,SOUP,now $1", "L2,RICE,$1 off,,,,ALL"]
  rules = ["R1,SOUP,now $1,,,,N", "R2,RICE,now $2,,,,False"]
  files = files_of(pantry, labels, rules)
  expect run_audit(files) == CommandResult { stdout: nothing_found }
}

test "both commands refuse a loyalty flag that doesn't name a card" with scenarios {
  (cell, message) = each(
    ("Y", `loyalty is "y", which doesn't say which card: write the card's name`),
    ("member; no", `loyalty lists "no", which isn't a card: write only the cards' names`),
  )
  sound = ["X,SOUP,now $1,,,,member"]
  flagged = "X,SOUP,now $1,,,,{cell}"
  files = files_of(pantry, sound, [flagged])
  expect run_audit(files) == refusal("r:2: {message}")
  expect run_on(files, "price p r l SOUP") == refusal("r:2: {message}")
}

test "each part has its own count, list and exceptions" {
  cell = each("yogurt except A + 2 x A; D + 2 x 2 x 4", "B;C; +  Two  X  a;d  + 2 x D except A")
  listing = listings_of("L1,{cell},meal deal $5,,,,,,")[0]
  deal = Deal { quantity: 5, reward: :pay(5) }
  expect listing.terms == :offer(Offer { id: 0, deal, part_sizes: [1, 2, 2] })
  expect listing.part_products.map(part => part.keys()) == [[1, 2], [0, 3], [3]]
  expect listing.products == Set.of([0, 1, 2, 3])
}

test "a cell that reads as a plain list has no parts" {
  cell = each("health + beauty", "A; Health + Beauty except A", "2 x 4")
  listing = listings_of("L1,{cell},bogo,,,,,,")[0]
  expect listing.products.keys() == [3] and listing.part_products.is_empty()
  expect mistake_in("L2,Health + Beauty; E,bogo,,,,,,") == `3: no SKU or group is named "E"`
}

test "a mistake in a deal with parts is reported with its line" {
  expect mistake_in("L2,A + {each("B except yogurt", "; + B")},meal deal $5,,,,,,")
    == "3: it covers no products"
  name = each("E", "0 x B", "2x B", "B+C", "B +")
  expect mistake_in("L2,A + {name},meal deal $5,,,,,,") == "3: no SKU or group is named \"{name}\""
  expect mistake_in("L2,A + 2 x B,bogo,,,,,,")
    == `3: "bogo" doesn't fit these parts: write it like meal deal $5, 3 for $5 or buy 1 get 2 free`
  expect mistake_in("L2,A; B,meal deal $5,,,,,,")
    == `3: "meal deal $5" needs parts: write the products like main + snack + drink`
}

fn plain_list(text: Str) -> List<ProductId> {
  parse_plain_list(text, catalog.parse(products)).keys()
}

test "a plain list is read as a cell is" {
  expect plain_list(" Yogurt; d except b ") == [0, 2, 3]
  expect plain_list("Health + Beauty") == [3]
}

test "a plain list can't have an unknown name or parts, or be empty" {
  (text, message) = each(
    ("yogurt; diary", `no SKU or group is named "diary"`),
    ("yogurt except E", `no SKU or group is named "E"`),
    ("yogurt + D", "it can't have parts: write it like dairy; bakery except CAKE"),
    ("A except yogurt", "it covers no products"),
    (" ; ", "it covers no products"),
    ("", "it covers no products"),
  )
  expect plain_list(text) fails InvalidList { message }
}
