# Notes

## Open questions about the spec
None.

## Rules that must always hold
1. Every reported basket really comes to the two totals shown, in whole cents.
2. No unit counts toward two offers that exclude each other.
3. The order in which I scan my basket never changes a total.
4. Offers that are worded differently but charge the same aren't flagged.
5. I only get an offer on its products, on its dates, with its loyalty card and within its limit.
6. Each unit is charged once, never above its regular price and never below zero.
7. If a trial basket is overcharged, I'm told, and the label or rule that's named is at fault.
8. An audit exits with 0 only if it found no disagreement and cut nothing short.
9. No total is ever a guess: it's the lowest that the offers allow, or the basket is refused.
10. A deal with parts is only given on a full set: each part is filled with its own products, and no
    unit fills two places. Every other rule for a multi-buy holds for it too.
11. Giving `--surveyed`, once or more, never loses an overcharge on a basket of surveyed products. If the
    whole audit shows one, the survey shows that basket, or another of surveyed products with the same cause.

## Other rules that a user would notice
### Reading the files
- SKUs, groups, ids, cards and loyalty flags match whatever their case.
- A stray semicolon doesn't make a list, so `no;` means everyone. `no; none` is a list, and is refused.
- A part that begins like `2 x` always has a count, so a group called `2 x 4` is written `1 x 2 x 4` there.
- The first mistake stops the run, and one in the files comes before one in `--surveyed`. Prices go up to
  $1,000,000, and quantities to 1,000,000.

### Pricing
- The products of an offer mix and match, and the free or reduced units are the cheapest of each group.
  With parts, they mix within a part, and a unit that fits several goes where the total comes out lowest.
- A percentage is rounded each time that it's used, and half a cent goes to the shopper. So `10% off`
  rounds on each unit, and `buy 6 save 10%` once for the six.
- A saving is shared over all the units of its group or set, even a free one, before a higher layer
  applies. Odd cents go to the largest remainders, and then in catalog order, whatever the order of the
  parts. Between units of one product at one price, they go where the total comes out lowest.
- An offer that would save nothing isn't used. A sale that makes no difference in the end, as under
  "2 for $2", is left off a receipt that's quick to find. A larger one may show it, as may one of over eight
  units that has a deal with parts.
- Any twelve units get their total under one multi-buy or deal with parts, alone or stacked on one
  single-unit sale with no limit.
- A basket whose offers combine in too many ways gets no total. `price` refuses it past 20 million steps,
  which take a few seconds. `audit` gives up on it at `--max-work`, or after twice that for one product under
  a sale and a multi-buy. These are the most units, all of different products, that `price` took when we
  measured it. Repeats of a product usually allow more.

  | Offers on every unit, lowest layer first | Units |
  |-|-|
  | One multi-buy of 3 to 6 units, alone or on "$1 off" | 15 |
  | The same, of 2 or 7 units | 16 |
  | The same, of 12 units | 22 |
  | A meal deal of three parts on "$1 off", with a third of the units in each | 18 |
  | "$1 off" with a limit of 6, and "buy 6 save 10%" | 11 |
  | "$1 off", "buy 6 save 10%" and "5% off" | 11 |
  | "3 for 2" and "buy 2 save 10%" | 8 |
  | "3 for 2", "buy 1 get 1 50% off" and "buy 3 save $4" | 6 |

### Findings and blame
- A cause is reported once, with its smallest trial basket. Two wrong price tags are two causes, even if
  they have the same price.
- A product that's in none of a rule's parts is reported as left out. If the rule has all of the basket's
  products but they don't fill its parts, it "has different parts". If they fill them with units to
  spare, it "takes off less".
- A finding's basket may not show every product in its left-out list. A multi-buy that's split over several
  rules is reported as one of them leaving out all the other products, since they only mix in one rule.
- A rule isn't blamed for one label over a term that it shares with another label of the same amount,
  such as a members' discount's card. The first label is then said to have no rule.
- Offers only fail "when they're combined" if each is honored by a rule of its own, and those rules are the
  ones listed. A rule that saves as much as several labels on a product belongs to the one whose terms are
  most like its own. It serves another too only if its limit has room for both, or that one adds nothing.
- A price that one side has as a tag and the other reaches by a discount is only blamed if nothing else
  explains the basket, as when a multi-buy stacks on the tag but not on the discount.

### Sampling
- An offer whose terms are the very same on both sides isn't named as partly tried, however many units it
  takes. But if a deal with parts is named, so is any on the other side that has no other products.
- A bulk offer whose products ring up differently is named as partly tried, since most of its mixes stop at
  24 units. Products that ring up alike count as one.
- In a sampled set, the dearest products are those with the highest regular price. If others are dearest
  after sales, sets are tried with those too.
- An offer that has been blamed is still tried in its stacks, even if that's slow.

### Surveys
- A row that's set aside only shows in the working of a total, and not in another row's "not with". A
  product that it charges right isn't listed as left out.
- Where the whole audit would blame a rule that's set aside, the survey blames a kept rule or says that
  there's none, so it can give one cause for two baskets. There, only a kept label can excuse a kept rule by
  sharing its term.
- An overcharge that the whole audit shows on surveyed products takes the place of one with the same cause
  on other products.
- If a kept row's basket from another aisle has other totals at the real prices, the row is judged at those,
  and is named as partly tried if that's cut short. A sampled row also gets an overcharge in another aisle
  that only the whole store's samples find, unless its offer or price is already reported.
