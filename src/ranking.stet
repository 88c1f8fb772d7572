// Which fix to try first: the one with the best chance of success for each minute that it takes.
import ./checklist
import ./checklist { Checklist, Preparation }
import ./values { Minutes }

// How a fix's attempts have ended.
pub data Record { worked: u32 = 0, failed: u32 = 0 }

// A chance of `good` in `all`. It's kept as a fraction, so that rounding can't swap two fixes.
pub data Chance { good: Int, all: Int } where 0 < good < all

// Every fix starts with half a chance, as if it had worked once and failed once. So one lucky try
// doesn't make it certain, and one failure doesn't rule it out.
pub fn Record.chance(self) -> Chance {
  claim result.good == @worked + 1 and result.all == @worked + @failed + 2

  // An untried fix is at one half: below any that has mostly worked, above any that has mostly
  // failed.
  claim (2 * result.good > result.all) == (@worked > @failed)
  claim (2 * result.good < result.all) == (@worked < @failed)

  Chance { good: Int(@worked) + 1, all: Int(@worked) + @failed + 2 }
}

pub data Candidate {
  id: Text,
  working_minutes: Minutes,
  preparations: List<Text>,
  record: Record,
  put_back_minutes: Size = 0,
}

// A fix as it's offered. `steps` come before it, and `minutes` is what it would take from here.
pub data Offer { id: Text, steps: List<Preparation>, record: Record, minutes: Size }
  where minutes > 0

pub fn offer(listed: Checklist, in_place: [Text], fix: Candidate) -> Offer {
  claim result.id == fix.id and result.record == fix.record

  // Neither a fix's record nor what's in place takes a step off it.
  claim every step in listed {
    if fix.preparations.has(step.id) { result.steps.has(step) }
  }

  claim checklist.needs_come_first(result.steps)

  claim result.minutes
    == fix.working_minutes
      + fix.put_back_minutes
      + result.steps.filter(step => not in_place.has(step.id)).sum(step => step.details.minutes)
  claim if result.steps.all(step => in_place.has(step.id)) {
    result.minutes == fix.working_minutes + fix.put_back_minutes
  }

  steps = checklist.steps_for(listed, fix.preparations)
  to_prepare = steps.filter(step => not in_place.has(step.id)).sum(step => step.details.minutes)
  minutes = fix.working_minutes + to_prepare + fix.put_back_minutes
  Offer { id: fix.id, steps, record: fix.record, minutes }
}

// Fixes that tie go quickest first, and then stay in the order that they were given in.
pub fn best_first(take offers: List<Offer>) -> List<Offer> {
  claim is_permutation(result, old offers)
  claim every later in 0..result.size {
    every earlier in 0..later { not does_more_per_minute(result[later], result[earlier]) }
  }

  // Of two with the same success per minute, the quicker goes first.
  claim every later in 0..result.size {
    every earlier in 0..later {
      does_more_per_minute(result[earlier], result[later])
        or result[earlier].minutes <= result[later].minutes
    }
  }

  // Nobody is sent to a fix while a quicker one with as good a record waits further down.
  claim every later in 0..result.size {
    every earlier in 0..later { not is_plainly_better(result[later], result[earlier]) }
  }

  prove every a in offers {
    every b in offers {
      every c in offers {
        not goes_before(a, c) or goes_before(a, b) or goes_before(b, c)
      }
    }
  } by {
    order_is_consistent(a, b, c)
  }

  // This is what the sort needs, in order to promise anything.
  prove is_strict_weak_order(offers, goes_before)
  offers.sort_with(goes_before)
  offers
}

fn goes_before(a: Offer, b: Offer) -> Bool {
  claim result
    == (does_more_per_minute(a, b) or (not does_more_per_minute(b, a) and a.minutes < b.minutes))

  (chance_a, chance_b) = (a.record.chance(), b.record.chance())
  score_a = i128(chance_a.good) * chance_b.all * b.minutes
  score_b = i128(chance_b.good) * chance_a.all * a.minutes
  score_a > score_b or (score_a == score_b and a.minutes < b.minutes)
}

// (successes + 1) / (attempts + 2) / minutes is higher for `a`, with the divisions multiplied out.
pub spec fn does_more_per_minute(a: Offer, b: Offer) -> Bool {
  opaque
  (a.record.worked + 1) * ((b.record.worked + b.record.failed + 2) * b.minutes)
    > (b.record.worked + 1) * ((a.record.worked + a.record.failed + 2) * a.minutes)
}

spec fn is_plainly_better(a: Offer, b: Offer) -> Bool {
  a.minutes < b.minutes
    and a.record.worked >= b.record.worked
    and a.record.failed <= b.record.failed
}

// A sort needs to know that there's no circle of fixes, each better than the next.
proof fn order_is_consistent(a: Offer, b: Offer, c: Offer) {
  claim if goes_before(a, c) { goes_before(a, b) or goes_before(b, c) }

  (x, y, z) = (a.record.chance(), b.record.chance(), c.record.chance())
  fractions_chain(x.good, x.all * a.minutes, y.good, y.all * b.minutes, z.good, z.all * c.minutes)
}

// If a/p <= b/q <= c/r, then a/p <= c/r, and they're only equal if all three are.
proof fn fractions_chain(a: Int, p: Int, b: Int, q: Int, c: Int, r: Int) {
  require p > 0 and q > 0 and r > 0
  claim if a * q <= b * p and b * r <= c * q {
    a * r <= c * p and (a * r < c * p or (a * q == b * p and b * r == c * q))
  }
}
