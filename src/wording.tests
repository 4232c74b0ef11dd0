import server/scenarios { CommandResult }
import ./fixtures { files_of, four_products }
import ./main { run_audit }

fn deal(quantity: Quantity, reward: Reward) -> Meaning { :deal(Deal { quantity, reward }) }

test "an amount alone is a regular price" {
  expect parse(each("$0.99", "0.99", "$.99", "99c", "99¢", "99 cents")) == :regular_price(0.99)
}

test "so many for an amount" {
  wording = each("3 for $5", "3/$5.00", "Three for five dollars", " 3  FOR 5.00! ")
  expect parse(wording) == deal(3, :pay(5))
}

test "free and reduced units" {
  wording = each("3 for 2", "3 for the price of 2", "Buy two, get one free")
  expect parse(wording) == deal(3, :percent_off(100, 1))
  expect parse("BOGO") == deal(2, :percent_off(100, 1))
  expect parse("buy 1 get 1 half price") == deal(2, :percent_off(50, 1))
  expect parse("buy 3 get 2 25% off") == deal(5, :percent_off(25, 2))
}

test "reductions" {
  expect parse(each("12.5% off", "save 12.5%")) == deal(1, :percent_off(12.5, 1))
  expect parse(each("$1 off", "save one dollar")) == deal(1, :save(1))
  expect parse(each("now $1.49", "Sale 1.49")) == deal(1, :pay(1.49))
  expect parse("half price") == deal(1, :percent_off(50, 1))
  expect parse("buy 5 save $5") == deal(5, :save(5))
  expect parse("buy 6, save 10%") == deal(6, :percent_off(10, 6))
}

test "what's unclear or out of range is refused" {
  wording = each(
    "",
    "$",
    ".",
    "5",
    "off",
    "3 for 5",
    "3 for 3",
    "0 for $5",
    "3 for $-5",
    "3 for $5 on Mondays",
    "$1.999",
    "$1e2",
    "$1,99",
    "$1000000.01",
    "0.99c",
    "101% off",
    "buy 1 get 0 free",
    "buy 1000000 get 1 free",
    "99999999999999999999 for $1",
  )
  expect parse(wording) is none
}

test "no wording crashes the reader" (wording: Text) { _ = parse(wording) }

test "a wording that ends in full stops means what it does without them, or is refused as it is" {
  start = each("", "3 for ", "3/", "now ", "save ", "buy 3 save ", "buy 2 get 1 ", "meal deal ")
  end = each("", "2", "5", "two", "$2", "1.50", "99c", "10%", "2 dollars", "$1 off", "free", "2!")
  for parts in [List<Quantity>(), [2, 1]] {
    for stops in [".", "...", " .", ". .", ".!", "\u{a0}."] {
      expect parse(start + end + stops, parts) == parse(start + end, parts)
    }
  }
}

test "with parts, a wording is for just as many units as they take" {
  expect parse(each("Meal deal $5", "meal deal, five dollars!", "3/$5"), [1, 2]) == deal(3, :pay(5))
  expect parse("buy 3 save $1", [1, 2]) == deal(3, :save(1))
  expect parse("buy 3 save 10%", [1, 2]) == deal(3, :percent_off(10, 3))
  expect parse("3 for 2", [1, 2]) == deal(3, :percent_off(100, 1))
}

test "with parts, it's the last one that you get" {
  expect parse("BOGO", [1, 1]) == deal(2, :percent_off_last(100, 1))
  expect parse("buy 1 get 2 half price", [1, 2]) == deal(3, :percent_off_last(50, 2))
}

test "a wording that doesn't fit the parts is refused" {
  wording = each(
    "$5",
    "now $5",
    "10% off",
    "2 for $5",
    "4 for 3",
    "bogo",
    "buy 2 get 1 free",
    "meal deal",
    "meal deal 5",
  )
  expect parse(wording, [1, 2]) is none
  expect parse("meal deal $5") is none and parse("meal deal $5", [1_000_000, 1]) is none
}

test "a full stop doesn't turn a count of units into dollars" with scenarios {
  labels = ["L1,A,3 for 2.", "L2,B,3 for $2", "L3,C,3 for $5.", "L4,D,buy 2 get 1 free."]
  rules = ["R1,A,3 for 2", "R2,B,3 for 2.", "R3,C,3/$5.00", "R4,D,3 for 2"]
  stdout = """
    Overcharge of $2.00: rule R2 takes off less than label L2
      label     L2 (line 3) "3 for $2"
      rule      R2 (line 3) "3 for 2."
      basket    3 x B, on 2027-01-08 with no card
      shelf     $2.00 = $6.00 - $4.00 (L2)
      checkout  $4.00 = $6.00 - $2.00 (R2)

    Found 1 overcharge and 0 undercharges on 2027-01-08.

    """
  files = files_of(four_products, labels, rules)
  expect run_audit(files) == CommandResult { exit_code: 1, stdout }
}
