// Searches for the plan with the most outfits. Finding the very best is too slow in general, so it
// keeps the best that it sees in a fixed amount of work. Nothing here is trusted, since plan.stet
// checks the answer.
import ./auction { Auction }
import ./draft { Draft }
import ./fairness
import ./plan { Plan, Request, Stock }
import ./promise { Promise }

pub data Assembled {
  plan: Plan,
  most_possible: Int,  // No plan has more outfits than this.
}

const turns_per_attempt = 10

// Each cycle of the auction is another chance, and a small drive has the time for more of them.
fn attempts_for(people: Size) -> Int {
  cycles = (5_000 / (people + 1)).clamp(1, 15)
  cycles * auction.turns_per_cycle / turns_per_attempt
}

// The requests have to be in the order that they came in.
pub fn assemble(requests: [Request], stock: Stock, promises: [Promise] = []) -> Assembled {
  claim plan.is_valid(result.plan.outfits, requests, stock)

  var sale = Auction(Draft(requests, stock))
  var best = sale.draft(), most_possible = sale.most_possible()
  for _ in 0..attempts_for(requests.size) {
    if best.outfit_count() == most_possible { break }
    for _ in 0..turns_per_attempt { sale.take_bids() }
    most_possible = min(most_possible, sale.most_possible())
    attempt = sale.draft()
    if attempt.outfit_count() > best.outfit_count() { best = attempt }
  }

  if best.outfit_count() < most_possible {
    promised = promise.keep(promises, requests, stock)
    if promised.outfit_count() > best.outfit_count() { best = promised }
  }

  fairness.settle(edit best)
  checked = Plan.checked(best.outfits(requests), requests, stock)
    else panic("the planner proposed outfits that break a rule")
  Assembled { plan: checked, most_possible }
}
