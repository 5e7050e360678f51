// Searches for the plan with the most outfits. Finding the very best is too slow in general, so it
// keeps the best that it sees in a fixed amount of work. Nothing here is trusted, since plan.stet
// checks the answer.
import ./auction
import ./draft { Draft }
import ./fairness
import ./plan { Plan, Request, Stock }
import ./promise { Promise }

pub data Assembled {
  plan: Plan,
  most_possible: Int,  // No plan has more outfits than this.
}

// The requests have to be in the order that they came in.
pub fn assemble(requests: [Request], stock: Stock, promises: [Promise] = []) -> Assembled {
  claim plan.is_valid(result.plan.outfits, requests, stock)

  // Each cycle of the auction is another chance, and a small drive has the time for more of them.
  cycles = (5_000 / (requests.size + 1)).clamp(1, 15)
  (sold, most_possible) = auction.run(Draft(requests, stock), cycles)

  var best = sold
  if best.outfit_count() < most_possible {
    promised = promise.keep(promises, requests, stock)
    if promised.outfit_count() > best.outfit_count() { best = promised }
  }

  fairness.settle(edit best)
  checked = Plan.checked(best.outfits(requests), requests, stock)
    else panic("the planner proposed outfits that break a rule")
  Assembled { plan: checked, most_possible }
}
