# Notes

## Open questions about the spec
- When deals overlap, does the checkout give the shopper the cheapest mix? We assume so, for the
  shelf too. A checkout that goes by priority can overcharge in ways that we won't find.
- Is an offer that stacks worked out from the regular price or from the reduced one? We take the
  reduced one.
- Does "3 for $5" make a single unit $1.67, as it does in some stores? We say no: it takes all three.

## Rules that must always hold
1. Every reported basket really comes to the two totals shown, in whole cents.
2. No unit counts toward two offers that exclude each other.
3. The order in which I scan my basket never changes a total.
4. Offers that are worded differently but charge the same aren't flagged.
5. I only get an offer on its products, on its dates, with its loyalty card and within its limit.
6. Each unit is charged once, never above its regular price and never below zero.
7. If a trial basket is overcharged, I'm told, and the label or rule that's named is at fault.
