// Lists the products that a label or a rule leaves out.
//
// A finding has one basket, but its list has each product that's charged wrong for that cause on
// any visit. So while the trials run, `Evidence` notes where else the cause was seen. When they're
// done, `with_lists` tries the other products in those baskets.
import parallel
import time { Date }
import ./books { Visit }
import ./findings { Finding }
import ./pricing
import ./receipts { ListingId, ProductId }
import ./stores { Side, Store }

// A finding that has no list yet, and what it takes to make one.
pub type Evidence {
  pub readonly finding: Finding,
  // If an offer falls short, each visit's first basket of each size that showed it, smallest first.
  sightings: Map<Visit, List<List<ProductId>>>,
}

pub fn Evidence.new(take finding: Finding) -> Evidence {
  var sightings = Map<Visit, List<List<ProductId>>>()
  if finding.cause is :falls_short(_, _, _) {
    sightings[finding.sample.visit] = [finding.sample.basket]
  }

  Evidence { finding, sightings }
}

// Takes in where the same cause was seen by other trials, and keeps its own finding.
pub fn Evidence.add_sightings(edit self, other: Evidence) {
  for visit, baskets in other.sightings {
    edit known = @sightings.get_or_insert(visit, [])
    known.extend(baskets)
    known.sort_by(basket => basket.size)
    known.dedup_by(basket => basket.size)
  }
}

// Takes in later evidence of the same cause, and its finding if that has a smaller basket.
pub fn Evidence.merge(edit self, take later: Evidence) {
  @add_sightings(later)
  if later.finding.sample.basket.size < @finding.sample.basket.size {
    @finding = take later.finding
  }
}

// Repeats each sighting on the `days` that follow it, up to the next one that was `visited`. A day
// that had nothing new for the trials may still show more that's left out.
pub fn Evidence.cover_skipped_days(edit self, days: [Date], visited: Set<Date>) {
  for visit, baskets in copy @sightings {
    for date in days[days.partition_point(day => day <= visit.date)..] {
      if visited.has(date) { break }
      @sightings[Visit { ..visit, date }] = baskets
    }
  }
}

// What a list is checked against.
pub trait Witness {
  // Whether the basket costs less on that side, or may do so.
  is_cheaper(self, side: Side, basket: [ProductId], visit: Visit) -> Bool

  // Returns the visit whose findings hold for this one too.
  tried_as(self, visit: Visit) -> Visit
}

pub Store is Witness {
  fn is_cheaper(self, side: Side, basket: [ProductId], visit: Visit) -> Bool {
    comparison = @compare(basket, visit) catch pricing.TooManyChoices(_) { return true }
    comparison.cheaper_side() == side
  }

  fn tried_as(self, visit: Visit) -> Visit { visit }
}

// Returns, for each visit, the counterparts that fall short of the offer on products that they
// have.
fn other_faults(
  found: [Evidence],
  cheaper: Side,
  offer: ListingId,
  witness: any Witness,
) -> Map<Visit, List<ListingId>> {
  var faults = Map<Visit, List<ListingId>>()
  for other in found {
    :falls_short(its_offer, counterpart, gap) = other.finding.cause else continue
    if other.finding.cheaper != cheaper or its_offer != offer or gap == :products { continue }
    for visit, _ in other.sightings {
      faults.get_or_insert(witness.tried_as(visit), []).push(counterpart)
    }
  }

  faults
}

// Returns the offer's products that its counterpart lacks, if that's the cause. A multi-buy needs
// them all in one place, so that they mix. Any other offer only needs those that, on some visit,
// are charged differently and have no finding of their own among those that were `found`.
fn Evidence.list(self, store: Store, found: [Evidence], witness: any Witness) -> List<ProductId> {
  :falls_short(offer, counterpart, :products) = @finding.cause else return []
  cheaper = @finding.cheaper
  listing = store.book(cheaper).listings[offer]
  dearer = store.book(cheaper.other())
  lacking = listing.products.difference(dearer.listings[counterpart].products)
  if listing.is_multibuy() { return lacking.keys() }

  faults = other_faults(found, cheaper, offer, witness)
  var listed = Set.of(@finding.sample.basket)
  for visit, samples in @sightings {
    if listed.has_all(lacking) { break }

    var explained = Set<ProductId>()
    if faults.get(witness.tried_as(visit)) is some(ids) {
      for id in ids { explained.add_all(dearer.listings[id].products) }
    }

    for sample in samples {
      // If the witness finds nothing wrong with a sample, a larger one takes over.
      is_confirmed = witness.is_cheaper(cheaper, sample, visit)
      if is_confirmed { listed.extend(sample) }
      rest =
        lacking.keys().filter(product => not listed.has(product) and not explained.has(product))
      shown = parallel.map(rest, product => {
        alone = List.filled(sample.size, product)
        mixed = sample.map(unit => if lacking.has(unit) { product } else { unit })
        witness.is_cheaper(cheaper, alone, visit)
          or (mixed != alone and witness.is_cheaper(cheaper, mixed, visit))
      })

      for at, product in rest {
        if shown[at] { listed.add(product) }
      }

      if is_confirmed { break }
    }
  }

  lacking.keys().filter(product => listed.has(product))
}

// Returns an audit's findings in the same order, each with its list.
pub fn with_lists(store: Store, found: [Evidence], witness: any Witness) -> List<Finding> {
  found.map(evidence => evidence.finding.with_left_out(evidence.list(store, found, witness)))
}
