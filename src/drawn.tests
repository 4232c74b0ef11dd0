// Draws stores at random, and writes them as the three files that a supermarket would supply.
import random { Rng }
import ./books { Terms, Visit }
import ./deals { Deal, Hundredths, Money, Price, Quantity, Reward }
import ./fixtures { Files, january }
import ./model { Row, Shopper }
import ./receipts { ListingId, Offer, ProductId }
import ./stores { Side }

// A label and a rule in the same position have the same id.
pub data DrawnStore { prices: List<Price>, labels: List<Row>, rules: List<Row> }

pub fn DrawnStore.rows(self, side: Side) -> edit List<Row> {
  match side {
    :shelf => @labels
    :checkout => @rules
  }
}

// Returns the model's total.
pub fn DrawnStore.total(self, side: Side, basket: [ProductId], shopper: Shopper) -> Money {
  Money.units(model.total(@prices, @rows(side), basket, shopper))
}

pub const last_day = 3
const cards: List<Text> = ["silver", "gold"]

pub fn all_shoppers() -> List<Shopper> {
  List
    .filled_by(last_day, at => at + 1)
    .flat_map(day => [Shopper { day }] + cards.map(card => Shopper { day, card }))
}

pub fn visit_of(shopper: Shopper) -> Visit {
  Visit { date: january(shopper.day), card: shopper.card }
}

pub fn pick<T: Copy>(edit rng: Rng, choices: [T]) -> T { choices[rng.below(choices.size)] }

// There are few prices, so that products often tie.
fn draw_price(edit rng: Rng) -> Price {
  pick<Price>(edit rng, [0.99, 1.05, 1.99, 1.99, 2.50, 3.33])
}

fn draw_deal(edit rng: Rng) -> Deal {
  quantity = rng.between(1, 3)
  percent: Hundredths = pick<Hundredths>(edit rng, [10, 12.5, 25, 50, 100])
  reward: Reward = match rng.below(3) {
    0 => :pay(Money.units(rng.between(50, 200) * quantity))
    1 => :save(Money.units(rng.between(1, 120)))
    else => :percent_off(percent, rng.between(1, quantity))
  }

  Deal { quantity, reward }
}

fn draw_terms(edit rng: Rng, id: ListingId, row_count: Size) -> Terms {
  if rng.chance(0.2) { return :regular_price(draw_price(edit rng)) }
  :offer(Offer {
    id,
    deal: draw_deal(edit rng),
    limit: Quantity.of(rng.between(-3, 2)),
    layer: pick(edit rng, [1, 1, 2, 3]),
    excluded: if rng.chance(0.2) { [rng.below(row_count)] } else { [] },
  })
}

fn draw_row(edit rng: Rng, id: ListingId, row_count: Size, product_count: Size) -> Row {
  everything: List<ProductId> = List.filled_by(product_count, product => product)
  starts = rng.between(-4, last_day)
  ends = rng.between(max(starts, 1), 3 * last_day)
  Row {
    products: rng.sample(everything, rng.between(1, product_count)).sorted(),
    terms: draw_terms(edit rng, id, row_count),
    starts: if starts >= 1 { starts } else { none },
    ends: if ends <= last_day { ends } else { none },
    cards: rng.sample(cards, pick(edit rng, [0, 0, 0, 0, 1, 2])),
  }
}

// A file that excludes a regular price is refused.
fn DrawnStore.drop_exclusions_of_tags(edit self) {
  is_tag = List.filled_by(
    @labels.size,
    id => Side.all.any(side => @rows(side)[id].terms is :regular_price(_)),
  )
  for side in Side.all {
    for edit row in @rows(side) {
      if edit row.terms is :offer(offer) { offer.excluded.retain(id => not is_tag[id]) }
    }
  }
}

// Draws a store with up to four products and four labels, whose rules are a copy of its labels.
pub fn sound_store(edit rng: Rng) -> DrawnStore {
  prices = List.filled_by(rng.between(1, 4), _ => draw_price(edit rng))
  row_count = rng.between(1, 4)
  labels = List.filled_by(row_count, id => draw_row(edit rng, id, row_count, prices.size))
  var rows = DrawnStore { prices, rules: labels, labels }
  rows.drop_exclusions_of_tags()
  rows
}

// Draws one cell of a label or a rule again, which may leave it as it was.
fn DrawnStore.slip(edit self, edit rng: Rng, id: ListingId) {
  other = draw_row(edit rng, id, @labels.size, @prices.size)
  edit row = @rows(pick(edit rng, Side.all))[id]
  match rng.below(8) {
    0 => row.products = other.products
    1 => row = Row { ..row, starts: other.starts, ends: other.ends }
    2 => row.cards = other.cards
    cell => if (row.terms, other.terms) is (:offer(offer), :offer(changed)) {
      row.terms = :offer(match cell {
        3 => Offer { ..offer, limit: changed.limit }
        4 => Offer { ..offer, layer: changed.layer }
        5 => Offer { ..offer, excluded: changed.excluded }
        else => Offer { ..offer, deal: changed.deal }
      })
    } else {
      row.terms = other.terms
    }
  }
}

// Gives the offer up to four parts, and a reward that can be worded with them.
pub fn with_parts(edit rng: Rng, offer: Offer) -> Offer {
  var part_sizes = List<Quantity>.filled(rng.between(2, min(offer.deal.quantity, 4)), 1)
  for _ in part_sizes.size..offer.deal.quantity { part_sizes[rng.below(part_sizes.size)] += 1 }
  reward: Reward = match offer.deal.reward {
    :percent_off(percent, cheapest) if cheapest < offer.deal.quantity => if rng.chance(0.3) {
      :percent_off(100, cheapest)
    } else {
      :percent_off_last(percent, part_sizes[part_sizes.size - 1])
    }
    else => offer.deal.reward
  }

  Offer { ..offer, deal: Deal { ..offer.deal, reward }, part_sizes }
}

// Most often, divides a multi-buy's products among parts, which may overlap.
fn Row.divide(edit self, seed: Int) {
  var rng = random.new(u64(seed))
  :offer(offer) = copy @terms else return
  if offer.deal.quantity == 1 or rng.chance(0.2) { return }

  divided = with_parts(edit rng, offer)
  @terms = :offer(divided)
  var parts = divided.part_sizes.map(_ => List.filled(1, pick(edit rng, @products)))
  for product in @products {
    if not parts.any(part => part.has(product)) or rng.chance(0.2) {
      parts[rng.below(parts.size)].push_unique(product)
    }
  }

  @part_products = parts.map(part => part.sorted())
}

// Divides each label and its rule alike, apart from up to `slips` rules.
fn DrawnStore.divide(edit self, edit rng: Rng, slips: Size) {
  slipped = List.filled_by(slips, _ => rng.below(@labels.size))
  for id in 0..@labels.size {
    seed = rng.below(1_000_000)
    @labels[id].divide(seed)
    @rules[id].divide(if slipped.has(id) { seed + 1 } else { seed })
  }
}

pub fn faulty_store(edit rng: Rng, slips: Size, has_parts: Bool = false) -> DrawnStore {
  var rows = sound_store(edit rng)
  for _ in 0..slips { rows.slip(edit rng, rng.below(rows.labels.size)) }
  rows.drop_exclusions_of_tags()
  if has_parts { rows.divide(edit rng, rng.between(0, slips)) }
  rows
}

pub fn DrawnStore.draw_basket(self, edit rng: Rng, max_size: Size) -> List<ProductId> {
  List.filled_by(rng.between(1, max_size), _ => rng.below(@prices.size))
}

fn amount_words(edit rng: Rng, amount: Price) -> Text {
  pick<Text>(edit rng, ["${amount}", "{amount}", "{amount.units}c", "{amount.units} cents"])
}

// Returns one of the ways that README.md gives to word the deal.
fn wording_of(edit rng: Rng, offer: Offer) -> Text {
  deal = offer.deal
  count = deal.quantity
  var wordings = List<Text>()
  match deal.reward {
    :pay(price) => {
      amount = amount_words(edit rng, price)
      wordings = ["{count} for {amount}", "{count}/{amount}"]
      if count == 1 { wordings.extend(["Now {amount}", "sale {amount}"]) }
      if offer.has_parts() { wordings.push("Meal deal {amount}") }
    }
    :save(price) => {
      amount = amount_words(edit rng, price)
      wordings = ["buy {count} save {amount}"]
      if count == 1 { wordings.extend(["{amount} off", "Save {amount}"]) }
    }
    :percent_off(percent, reduced) if reduced == count => {
      wordings = ["buy {count} save {percent}%"]
      if count == 1 { wordings.extend(["{percent}% off", "save {percent}%"]) }
      if count == 1 and percent == 50 { wordings.push("half price") }
    }
    :percent_off(_, reduced) if offer.has_parts() => wordings = ["{count} for {count - reduced}"]
    :percent_off(percent, reduced) | :percent_off_last(percent, reduced) => {
      bought = count - reduced
      wordings = ["buy {bought} get {reduced} {percent}% off"]
      if percent == 100 and not offer.has_parts() { wordings.push("{count} for {bought}") }
      if percent == 100 { wordings.push("buy {bought} get {reduced} free") }
      if percent == 100 and count == 2 { wordings.push("BOGO") }
    }
  }

  pick(edit rng, wordings)
}

// Names the products one by one, or as the exceptions to a group.
fn products_cell(edit rng: Rng, products: [ProductId], product_count: Size) -> Text {
  if rng.chance(0.5) { return products.map(product => "P{product}").join("; ") }
  others =
    List.filled_by(product_count, product => product).filter(other => not products.has(other))
  if others.is_empty() { "all" } else { "all except {others.map(other => "p{other}").join(";")}" }
}

// Writes the parts in any order, except that one which is reduced stays last.
fn parts_cell(edit rng: Rng, row: Row, offer: Offer, product_count: Size) -> Text {
  var parts = List.filled_by(row.part_products.size, part => {
    count = if offer.part_sizes[part] > 1 or rng.chance(0.2) {
      "{offer.part_sizes[part]} x "
    } else {
      ""
    }

    count + products_cell(edit rng, row.part_products[part], product_count)
  })

  movable = if offer.deal.reward is :percent_off_last(_, _) { parts.size - 1 } else { parts.size }
  rng.shuffle(edit parts[..movable])
  parts.join(" + ")
}

fn loyalty_cell(edit rng: Rng, names: [Text]) -> Text {
  if not names.is_empty() { return names.join(";").upper_ascii() }
  pick<Text>(edit rng, ["", "no", "None", "N", "false", "ALL"])
}

fn sheet_of(edit rng: Rng, rows: [Row], product_count: Size) -> Text {
  var text = "id,products,starts,ends,loyalty,offer,limit,layer,excludes\n"
  for id, row in rows {
    dates = [row.starts, row.ends].map(day => day.map(number => "{january(number)}") else "")
    terms = match row.terms {
      :regular_price(price) => "{amount_words(edit rng, price)},,,"
      :offer(offer) => [
        wording_of(edit rng, offer),
        offer.limit.map(limit => "{limit}") else "",
        "{offer.layer}",
        offer.excluded.map(other => "x{other}").join(";"),
      ].join(",")
    }

    products = match row.terms {
      :offer(offer) if offer.has_parts() => parts_cell(edit rng, row, offer, product_count)
      else => products_cell(edit rng, row.products, product_count)
    }

    text.add("X{id},{products},{dates.join(",")},{loyalty_cell(edit rng, row.cards)},{terms}\n")
  }

  text
}

// The products are P0, P1 and so on, and the rows are X0, X1 and so on.
pub fn DrawnStore.write(self, edit rng: Rng) -> Files {
  var products = "sku,name,price,groups\n"
  for product, price in @prices { products.add("P{product},,{price},all\n") }
  Files {
    products,
    labels: sheet_of(edit rng, @labels, @prices.size),
    rules: sheet_of(edit rng, @rules, @prices.size),
  }
}

// Draws some of the products, and most often just one, so that rows are often set aside.
pub fn DrawnStore.draw_survey(self, edit rng: Rng) -> List<ProductId> {
  everything: List<ProductId> = List.filled_by(@prices.size, product => product)
  rng.sample(everything, min(pick(edit rng, [1, 1, 2, 3]), @prices.size))
}

// Returns the positions of a side's rows that cover none of these products.
pub fn DrawnStore.outside(self, side: Side, surveyed: [ProductId]) -> List<ListingId> {
  List
    .filled_by(@rows(side).size, id => ListingId(id))
    .filter(id => not @rows(side)[id].products.any(product => surveyed.has(product)))
}

// Blanks these rows of a drawn file, and takes them out of its last column, the exclusions.
pub fn without_rows(sheet: Str, ids: [ListingId]) -> Text {
  var text = ""
  for line in sheet.lines() {
    (cells, excludes) = line.cut_last(',')
    if ids.any(id => line.starts_with("X{id},")) {
      text.add(",,,,,,,,\n")
    } else {
      text.add("{cells},{if ids.any(id => excludes == "x{id}") { "" } else { excludes else "" }}\n")
    }
  }

  text
}
