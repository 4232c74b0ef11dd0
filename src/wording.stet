// Reads the words on a label or in a rule, such as "three for five dollars" or "3/$5".
import unicode
import ./deals { Deal, Money, Percent, Price, Quantity, Reward }

pub type Meaning = regular_price(Price) | deal(Deal)

const number_words: List<Text> = [
  "one", "two", "three", "four", "five", "six", "seven", "eight", "nine", "ten", "eleven", "twelve",
]

pub fn parse_quantity(word: Str) -> Quantity? {
  if number_words.find_where(name => name == word) is some(at) { return Quantity.of(at + 1) }
  Quantity.of(try word.parse_digits(10))
}

// Reads digits with at most two decimal places, and no sign or exponent.
fn parse_number(word: Str) -> Money? {
  if not word.bytes.all(byte => byte.is_digit() or byte == '.') { return none }
  Money.read(word)
}

// Reads a cell that can only hold a price, so its dollar sign is optional.
pub fn parse_price(word: Str) -> Price? { Price.of(try parse_number(word.trim_prefix("$"))) }

fn parse_cents(word: Str) -> Price? { Price.of(Money.units(try parse_quantity(word))) }

// A bare whole number isn't an amount, since the 2 in "3 for 2" counts units.
fn parse_amount(words: [Str]) -> Price? {
  match words {
    [number, "dollar" | "dollars"] => Price.of(Money(try parse_quantity(number)))
    [number, "cent" | "cents"] => parse_cents(number)
    [word] if word.starts_with("$") or word.has('.') => parse_price(word)
    [word] => parse_cents(try (word.strip_suffix("c") else word.strip_suffix("¢")))
    else => none
  }
}

fn parse_percent(word: Str) -> Percent? {
  number = try parse_number(try word.strip_suffix("%"))
  Percent.of(deals.Hundredths.units(number.units))
}

// Reads the "20%" or the "$1" that comes off `quantity` units.
fn parse_reduction(words: [Str], quantity: Quantity) -> Deal? {
  if words is [word] and parse_percent(word) is some(percent) {
    return Deal { quantity, reward: :percent_off(percent, quantity) }
  }

  Deal { quantity, reward: :save(try parse_amount(words)) }
}

// Reads what follows "3 for".
fn parse_multibuy(quantity: Quantity, words: [Str]) -> Deal? {
  if parse_amount(words) is some(amount) { return Deal { quantity, reward: :pay(amount) } }

  paid = match words {
    [number] | ["the", "price", "of", number] => try parse_quantity(number)
    else => return none
  }

  Deal { quantity, reward: :percent_off(100, try Quantity.of(quantity - paid)) }
}

// Reads what follows "buy 2 get 1". With parts, it's the last one that's reduced.
fn parse_buy_get(
  bought: Quantity,
  reduced: Quantity,
  words: [Str],
  part_sizes: [Quantity],
) -> Deal? {
  percent: Percent = match words {
    ["free"] => 100
    ["half", "price" | "off"] => 50
    [word, "off"] => try parse_percent(word)
    else => return none
  }

  reward: Reward = match part_sizes.last() {
    none => :percent_off(percent, reduced)
    some(last) if last == reduced => :percent_off_last(percent, reduced)
    some(_) => return none
  }

  Deal { quantity: try Quantity.of(bought + reduced), reward }
}

fn parse_deal(words: [Str], part_sizes: [Quantity]) -> Deal? {
  match words {
    ["bogo"] => parse_buy_get(1, 1, ["free"], part_sizes)
    ["meal", "deal", ..] => Deal {
      quantity: try Quantity.of(part_sizes.sum()),
      reward: :pay(try parse_amount(words[2..])),
    }
    ["half", "price" | "off"] => parse_reduction(["50%"], 1)
    ["buy", bought, "get", reduced, ..] =>
      parse_buy_get(try parse_quantity(bought), try parse_quantity(reduced), words[4..], part_sizes)
    ["buy", number, "save", ..] => parse_reduction(words[3..], try parse_quantity(number))
    [number, "for", ..] => parse_multibuy(try parse_quantity(number), words[2..])
    ["save", ..] => parse_reduction(words[1..], 1)
    ["now" | "sale", ..] => Deal { quantity: 1, reward: :pay(try parse_amount(words[1..])) }
    [.., "off"] => parse_reduction(words[..words.size - 1], 1)
    else => none
  }
}

// Returns none unless every word is understood, since a skipped one could change a total. If the
// offer has parts, the wording has to be for just as many units as they take.
pub fn parse(wording: Str, part_sizes: [Quantity] = []) -> Meaning? {
  // A full stop at the end would otherwise pass for a decimal point.
  (phrase, _) = unicode.split_suffix_where(wording, char => char is '.' | '!' or char.is_space())
  plain = phrase.lower_ascii().replace("/", " for ").replace(", ", " ").replace("!", " ")
  words = plain.words().list()
  if part_sizes.is_empty() and parse_amount(words) is some(price) { return :regular_price(price) }
  deal = try parse_deal(words, part_sizes)
  if part_sizes.is_empty() or deal.quantity == part_sizes.sum() { :deal(deal) } else { none }
}
