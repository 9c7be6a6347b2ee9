// How an outing's cost is split among its supporters.
//
// Everyone pays the same fare, except that someone who has less pays all that they have. A purse is
// what one member can put toward the outing, so it's empty for a member who didn't tick it.
import ./club { Cents, max_members }

// What the purses raise if nobody pays more than `fare`.
fn raised(purses: [Cents], fare: Int) -> Int { purses.sum(purse => min(purse, fare)) }

// The lowest fare that covers the cost, or none if emptying every purse wouldn't.
pub fn lowest_fare(purses: [Cents], cost: Cents) -> Cents? {
  proved require purses.size <= max_members
  claim (result is none) == (purses.sum() < cost)
  claim if result is some(fare) { is_lowest_fare(purses, cost, fare) }
  claim never panics

  // Most purses are empty, and leaving those out makes the search several times quicker.
  filled = purses.filter(purse => purse > 0)
  prove every fare: Cents { capped_sum(filled, fare) == capped_sum(purses, fare) }
  if raised(filled, cost) < cost { return none }

  var low: Cents = 0, high = cost
  while low < high {
    middle = (low + high) / 2
    if raised(filled, middle) >= cost { high = middle } else { low = middle + 1 }
  }

  high
}

pub spec fn is_lowest_fare(purses: [Int], cost: Cents, fare: Cents) -> Bool {
  capped_sum(purses, fare) >= cost and (fare == 0 or capped_sum(purses, fare - 1) < cost)
}

pub spec fn capped_sum(purses: [Int], cap: Int) -> Int { purses.sum(purse => min(purse, cap)) }

// What each purse pays. A fare is rounded up to a cent, so it can raise a few cents too many. The
// first members who would pay it in full are each let off one of those.
pub fn split(purses: [Cents], cost: Cents, fare: Cents) -> List<Cents> {
  proved require purses.size <= max_members and is_lowest_fare(purses, cost, fare)
  claim result.sum() == cost and is_even_split(purses, fare, result)
  claim never panics

  var payments = List<Cents>(), spare = raised(purses, fare) - cost
  for at, purse in purses {
    invariant payments.sum() + capped_sum(purses[at..], fare) - spare == cost
    invariant 0
      <= spare
      <= capped_sum(purses[at..], fare) - capped_sum(purses[at..], max(fare - 1, 0))
    invariant spare == 0 or every payment in payments { payment < fare }

    if purse >= fare and spare > 0 {
      payments.push(fare - 1)
      spare -= 1
    } else {
      payments.push(min(purse, fare))
    }
  }

  payments
}

// Everyone pays the fare, a cent less, or all that they have. Those who are let off the cent come
// before those who aren't, and someone does pay the fare in full.
pub spec fn is_even_split(purses: [Int], fare: Int, payments: [Cents]) -> Bool {
  payments.size == purses.size
    and every i, purse in purses { min(purse, fare - 1) <= payments[i] <= min(purse, fare) }
    and every i, purse in purses {
      every j in 0..i {
        if payments[j] == fare { payments[i] == min(purse, fare) }
      }
    }
    and (fare == 0 or any payment in payments { payment == fare })
}
