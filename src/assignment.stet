// Finds the most that units can be worth in the places of a set, if each place takes a different
// unit. Trying every way would take exponential time.

// Whether each place has a unit of its own, that may fill it.
pub spec fn is_assignment(chosen: [Size], units: Size, worth: fn(Size, Size) -> Size?) -> Bool {
  (every place in 0..chosen.size {
    chosen[place] < units and worth(place, chosen[place]) is not none
  })
    and (every later in 0..chosen.size {
      every earlier in 0..later { chosen[earlier] != chosen[later] }
    })
}

pub spec fn total_worth(chosen: [Size], worth: fn(Size, Size) -> Size?) -> Int {
  range_list(0, chosen.size).sum(place => worth(place, chosen[place]) else 0)
}

// Splits each worth into a rate for the place and a premium for the unit, by the Hungarian method,
// and returns the rates. The places are filled one at a time. Each lowers rates and raises premiums
// until a chain of moves that lose nothing ends at a free unit.
fn rates_of(places: Size, units: Size, worth: fn(Size, Size) -> Int) -> List<Int> {
  claim result.size == places

  var rates = List.filled(places, 0), premiums = List.filled(units, 0)
  var holders = List<Size?>.filled(units, none)
  for place in 0..places {
    // For each unit, the least that reaching it would lose, and the unit before it in that chain.
    var losses = List.filled(units, Int.max_value()), before = List<Size?>.filled(units, none)
    var unreached = List.filled_by(units, unit => Size(unit)), reached = List<(Size, Size)>()
    var mover = place, last: Size? = none
    loop {
      for unit in unreached {
        loss = rates[mover] + premiums[unit] - worth(mover, unit)
        if loss >= losses[unit] { continue }
        losses[unit] = loss
        before[unit] = last
      }

      nearest = unreached.find_min_by(unit => (losses[unit], holders[unit] is not none))
        else panic("there are as many units as places")
      next = unreached.swap_remove(nearest)
      step = losses[next]
      rates[place] -= step
      for (unit, holder) in reached {
        rates[holder] -= step
        premiums[unit] += step
      }

      for unit in unreached { losses[unit] -= step }
      last = next
      mover = holders[next] else break
      reached.push((next, mover))
    }

    while last is some(unit) {
      last = before[unit]
      holders[unit] = if last is some(vacated) { holders[vacated] } else { place }
    }
  }

  rates
}

// Returns the most by which the unit's worth in any place exceeds that place's rate.
fn premium_of(unit: Size, rates: [Int], worth: fn(Size, Size) -> Size?) -> Int {
  claim result >= 0
  claim every place, rate in rates {
    if worth(place, unit) is some(amount) { amount <= rate + result }
  }

  var premium = 0
  for place, rate in rates {
    if worth(place, unit) is some(amount) { premium = max(premium, amount - rate) }
  }

  premium
}

// Returns the highest total, or a negative number if the places can't all be filled.
// `worth(place, unit)` is none if the unit can't fill that place.
pub fn best_total(places: Size, units: Size, worth: fn(Size, Size) -> Size?) -> Int {
  require places <= units
  claim every chosen: List<Size> {
    if chosen.size == places and is_assignment(chosen, units, worth) {
      total_worth(chosen, worth) <= result
    }
  }

  var highest = 0
  for place in 0..places {
    for unit in 0..units { highest = max(highest, worth(place, unit) else 0) }
  }

  // One unit in a wrong place costs more than all the others can make up.
  penalty = -1 - places * highest
  rates = rates_of(places, units, (place, unit) => worth(place, unit) else penalty)

  // With any rates at all, no assignment is worth more than this. With these, the best one is worth
  // just as much.
  premiums = List.filled_by(units, unit => premium_of(unit, rates, worth))
  prove every chosen: List<Size> {
    if chosen.size == places and is_assignment(chosen, units, worth) {
      total_worth(chosen, worth) <= rates.sum() + premiums.sum()
    }
  } by {
    stays_within(chosen, rates, premiums, worth)
  }

  rates.sum() + premiums.sum()
}

// Each unit takes its premium with it, so it's counted at most once.
proof fn stays_within(
  chosen: [Size],
  rates: [Int],
  premiums: [Int],
  worth: fn(Size, Size) -> Size?,
) {
  require chosen.size == rates.size, is_assignment(chosen, premiums.size, worth)
  require every premium in premiums { premium >= 0 }
  require every place in 0..chosen.size {
    (worth(place, chosen[place]) else 0) <= rates[place] + premiums[chosen[place]]
  }

  claim total_worth(chosen, worth) <= rates.sum() + premiums.sum()

  if chosen.size > 0 {
    last = chosen.size - 1
    stays_within(chosen[..last], rates[..last], premiums.with_item_at(chosen[last], 0), worth)
  }
}
